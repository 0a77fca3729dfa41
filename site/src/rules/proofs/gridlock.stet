// The steps by which the search is proved to miss no ring.
part of gridlock

// Each lane waits for just one other, so a chain of waits that gets onto a ring never leaves it.
proof fn stays_on_ring(streets: Streets, ring: [LaneId], chain: [LaneId], end: Int) {
  require is_ring(streets, ring) and 0 <= end < chain.size
  require every i in 1..chain.size { blocker(streets, chain[i - 1]) == chain[i] }
  claim every i in 0..=end {
    if ring.has(chain[i]) { ring.has(chain[end]) }
  }

  if end > 0 { stays_on_ring(streets, ring, chain, end - 1) }
}

// For the same reason, two rings that share a lane share them all.
proof fn shares_all(streets: Streets, ring: [LaneId], other: [LaneId]) {
  require is_ring(streets, ring) and is_ring(streets, other)
  claim if (any id in ring { other.has(id) }) { covers(other, ring) }

  prove every end in 0..ring.size {
    every i in 0..=end {
      if other.has(ring[i]) { other.has(ring[end]) }
    }
  } by {
    stays_on_ring(streets, other, ring, end)
  }

  prove if other.has(ring[ring.size - 1]) { other.has(ring[0]) }
}

// A chain that touches a ring ends by meeting that ring, so the ring that it closes is the same
// one.
spec fn ends_on_ring(streets: Streets, ring: [LaneId], chain: [LaneId]) -> Bool {
  if not is_ring(streets, ring) or not (any id in ring { chain.has(id) }) { return true }
  met = blocker(streets, chain[chain.size - 1]) else return false
  ring.has(met) and if chain.find(met) is some(at) { covers(chain[at..], ring) } else { true }
}

proof fn meets_ring(streets: Streets, ring: [LaneId], chain: [LaneId]) {
  require chain.size > 0
  require every i in 1..chain.size { blocker(streets, chain[i - 1]) == chain[i] }
  claim ends_on_ring(streets, ring, chain)

  if not is_ring(streets, ring) { return }
  stays_on_ring(streets, ring, chain, chain.size - 1)
  if blocker(streets, chain[chain.size - 1]) is some(met) and chain.find(met) is some(at) {
    shares_all(streets, ring, chain[at..])
  }
}
