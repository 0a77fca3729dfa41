// The steps by which a roundabout is proved, one entrance at a time.
part of right_of_way

// What has happened once the entrances in `first..end` have had their turn, and no others.
pub spec fn gives_way_from(
  before: Streets,
  after: Streets,
  id: JunctionId,
  met: Circle,
  left: Circle,
  first: Int,
  end: Int,
) -> Bool {
  keeps_cars_elsewhere(before, after, id)
    and left.closure == met.closure
    and (every place: Place { place % 3 == 1 or left.places[place] == met.places[place] })
    and every heading: Heading {
      if first <= Int(heading) < end {
        gives_way_at(before, after, id, met, left, heading)
      } else {
        left.places[entrance_for(heading)] == met.places[entrance_for(heading)]
          and every turn: Turn {
            from = grid.lane_for(id, Movement { heading, turn })
            after.lanes[from] == before.lanes[from]
          }
      }
    }
}

// Cars that enter only use up room and gaps. So whoever could go later could have gone at first,
// and whoever had to wait still does.
pub proof fn adds_entrance(
  before: Streets,
  between: Streets,
  after: Streets,
  id: JunctionId,
  met: Circle,
  midway: Circle,
  left: Circle,
  done: Int,
) {
  require 0 <= done < 4
  require gives_way_from(before, between, id, met, midway, 0, done)
  require gives_way_from(between, after, id, midway, left, done, done + 1)
  claim gives_way_from(before, after, id, met, left, 0, done + 1)

  uses_up_room(before, between, id)
  uses_up_room(between, after, id)
  uses_up_gaps(met, midway)
  uses_up_gaps(midway, left)
}

proof fn uses_up_room(before: Streets, after: Streets, id: JunctionId) {
  require keeps_cars_elsewhere(before, after, id)
  claim every from: LaneId {
    every passage: Passage {
      if grid.junction_of(from) == id
          and after.lanes[from] == before.lanes[from]
          and is_ready(after, from, passage) {
        is_ready(before, from, passage)
      }
    }
  }
}

proof fn uses_up_gaps(met: Circle, left: Circle) {
  require left.closure == met.closure
  require every place: Place { place % 3 == 1 or left.places[place] == met.places[place] }
  require every heading: Heading {
    left.places[entrance_for(heading)] >= met.places[entrance_for(heading)]
  }

  claim every heading: Heading {
    if has_gap(left, heading) { has_gap(met, heading) }
  }
}
