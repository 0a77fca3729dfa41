// The figures that the page shows, which the player copies here from the world.
import widgets/toasts
import ../rules/census { Census }
import ../world { World }

pub var census = Census.empty()

pub fn read(world: World) {
  for place in world.census.locked {
    if not @census.locked.has(place) {
      toasts.show("{place.title} has locked solid.", kind: :warning)
    }
  }

  @census = world.census
}
