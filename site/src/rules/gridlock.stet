// Finds the rings of gridlock, and the queues that are stuck behind them.
import ./district { District }
import ./grid { LaneId }
import ./streets { Streets, is_ring }

part proofs/gridlock

pub type Ring = List<LaneId>

// A lane is stuck if it's on a ring, or waits for one through a chain of full lanes.
pub type Gridlock { pub readonly rings: List<Ring>, pub readonly is_stuck: List<Bool> }

pub fn Gridlock.has_ring_in(self, place: District) -> Bool {
  @rings.any(ring => ring.any(id => district.of_lane(id) == place))
}

pub fn Gridlock.locked_districts(self) -> List<District> {
  District.all.filter(place => @has_ring_in(place))
}

// The full lane that this one's front car is waiting for.
fn blocker(streets: Streets, id: LaneId) -> LaneId? {
  next = try streets.lane_after(id)
  if streets.lanes[next].is_full() { next } else { none }
}

// Each ring on the streets is among these, though it may begin at another of its lanes.
pub spec fn has_every_ring(rings: [Ring], streets: Streets) -> Bool {
  every ring: Ring {
    if is_ring(streets, ring) {
      any found in rings { covers(found, ring) }
    }
  }
}

spec fn covers(found: [LaneId], ring: [LaneId]) -> Bool {
  every id in ring { found.has(id) }
}

// A lane waits for one other at most. So a chain of them either ends, runs into an earlier chain,
// or runs into itself, and then it has found a ring.
pub fn find(streets: Streets) -> Gridlock {
  claim every ring in result.rings { is_ring(streets, ring) }
  claim has_every_ring(result.rings, streets)

  var rings = List<Ring>()
  var is_stuck = List.filled(grid.lane_count, false), is_seen = List.filled(grid.lane_count, false)
  for start in 0..grid.lane_count {
    // A ring has been found by the time that any of its lanes has been seen or passed over.
    invariant every ring: Ring {
      if is_ring(streets, ring) and (any id in ring { id < start or is_seen[id] }) {
        any found in rings { covers(found, ring) }
      }
    }

    if is_seen[start] or blocker(streets, start) is none { continue }
    chain = follow(streets, start, edit is_seen)
    prove every ring: Ring { ends_on_ring(streets, ring, chain) } by {
      meets_ring(streets, ring, chain)
    }

    met = blocker(streets, chain[chain.size - 1]) else continue
    if chain.find(met) is some(at) {
      rings.push(chain[at..])
    } else if not is_stuck[met] {
      continue
    }

    for id in chain { is_stuck[id] = true }
  }

  Gridlock { rings, is_stuck }
}

// The lanes that `start` is waiting for, in order, up to one that has been seen already.
fn follow(streets: Streets, start: LaneId, edit is_seen: [Bool]) -> List<LaneId> {
  claim result.size > 0
  claim every i in 1..result.size { blocker(streets, result[i - 1]) == result[i] }
  claim if blocker(streets, result[result.size - 1]) is some(met) { is_seen[met] }
  claim every id in 0..is_seen.size {
    is_seen[id] == ((old is_seen)[id] or any each in result { each == id })
  }

  var chain: List<LaneId> = [start]
  is_seen[start] = true
  while blocker(streets, chain[chain.size - 1]) is some(next) and not is_seen[next] {
    chain.push(next)
    is_seen[next] = true
  }

  chain
}
