// The figures that the page shows, which the player copies here from the world.
import widgets/toasts
import ../inspection { Inspection }
import ../painting { Painting }
import ../rules/grid { JunctionId }
import ../rules/census { Census }
import ../rules/rush_hour
import ../rules/trips { Traffic }
import ../run { Run, Setup }
import ../world { Sample, World }

pub var census = Census.empty()
pub var run = Run(Setup { painting: Painting.first() })
pub var layout = Painting.first()
pub var history: List<Sample> = []
pub var inspection: Inspection? = none
pub var can_undo = false
pub var held_traffic: Traffic? = none

// It's none unless the viewer is riding along with a car.
pub var blocks_to_go: Size? = none

// The traffic that there would be if the viewer left it alone.
pub var wave = rush_hour.traffic_at(0)

pub fn inspect(world: World, watched: JunctionId) {
  @blocks_to_go = world.ride?.lanes_left().size
  seen = Inspection.of(world.city, world.ride?.next_junction() else watched)
  if @inspection != seen { @inspection = seen }
}

pub fn read(world: World) {
  for place in world.census.locked {
    if not @census.locked.has(place) {
      toasts.show("A ring of gridlock has closed in {place.title}.", kind: :warning)
    }
  }

  if @census != world.census { @census = world.census }
  if @run != world.run { @run = world.run }
  if @history != world.history { @history = world.history }
  @layout = Painting.of(world.city)
  @can_undo = not world.strokes.latest.is_empty()
  @held_traffic = world.held_traffic
  @wave = rush_hour.traffic_at(world.city.ticks)
}
