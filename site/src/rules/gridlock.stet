// Finds the rings of gridlock, and the queues that are stuck behind them.
import ./district { District }
import ./grid { LaneId }
import ./streets { Streets, is_ring }

pub type Ring = List<LaneId>

// A lane is stuck if it's on a ring, or waits for one through a chain of full lanes.
pub type Gridlock { pub readonly rings: List<Ring>, pub readonly is_stuck: List<Bool> }

pub fn Gridlock.has_ring_in(self, place: District) -> Bool {
  @rings.any(ring => ring.any(id => district.of_lane(id) == place))
}

// The full lane that this one's front car is waiting for.
fn blocker(streets: Streets, id: LaneId) -> LaneId? {
  next = try streets.lane_after(id)
  if streets.lanes[next].is_full() { next } else { none }
}

// A lane waits for one other at most. So a chain of them either ends, runs into an earlier chain,
// or runs into itself, and then it has found a ring.
pub fn find(streets: Streets) -> Gridlock {
  claim every ring in result.rings { is_ring(streets, ring) }

  var rings = List<Ring>()
  var is_stuck = List.filled(grid.lane_count, false), is_seen = List.filled(grid.lane_count, false)
  for start in 0..grid.lane_count {
    if is_seen[start] or blocker(streets, start) is none { continue }
    chain = follow(streets, start, edit is_seen)
    met = blocker(streets, chain[chain.size - 1]) else continue
    if chain.find(met) is some(at) {
      rings.push(chain[at..])
    } else if not is_stuck[met] {
      continue
    }

    for id in chain { is_stuck[id] = true }
  }

  Gridlock { rings, is_stuck }
}

// The lanes that `start` is waiting for, in order, up to one that has been seen already.
fn follow(streets: Streets, start: LaneId, edit is_seen: [Bool]) -> List<LaneId> {
  claim result.size > 0
  claim every i in 1..result.size { blocker(streets, result[i - 1]) == result[i] }

  var chain: List<LaneId> = [start]
  is_seen[start] = true
  while blocker(streets, chain[chain.size - 1]) is some(next) and not is_seen[next] {
    chain.push(next)
    is_seen[next] = true
  }

  chain
}
