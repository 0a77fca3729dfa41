// The figures that the page shows, which the player copies here from the world.
import widgets/toasts
import ../inspection { Inspection }
import ../rules/grid { JunctionId }
import ../rules/census { Census }
import ../rules/rush_hour
import ../world { Sample, World }

pub var census = Census.empty()
pub var history: List<Sample> = []
pub var inspection: Inspection? = none

// The traffic that there would be if the viewer left it alone.
pub var wave = rush_hour.traffic_at(0)

pub fn inspect(world: World, id: JunctionId) {
  seen = Inspection.of(world.city, id)
  if @inspection != seen { @inspection = seen }
}

pub fn read(world: World) {
  for place in world.census.locked {
    if not @census.locked.has(place) {
      toasts.show("{place.title} has locked solid.", kind: :warning)
    }
  }

  if @census != world.census { (@census, @history) = (world.census, world.history) }
  @wave = rush_hour.traffic_at(world.city.ticks)
}
