// Where each column is, for claims to refer to.
part of places

// No chunk starts before an earlier one, or holds more columns than it has places.
spec fn are_in_order(starts: [u32], bits: ChunkBits) -> Bool {
  every j in 0..starts.size {
    every i in 0..j { 0 <= Int(starts[j]) - starts[i] <= (j << bits) - (i << bits) }
  }
}

pub spec fn Places.chunk(self, x: Int) -> Int {
  opaque

  claim 0 <= result < @starts.size - 1
  claim if 0 <= x < @width { @starts[result] <= x < @starts[result + 1] }

  max((@starts.find_where(start => start > x) else 0) - 1, 0)
}

pub spec fn Places.place(self, x: Int) -> Int {
  claim if 0 <= x < @width { x <= result < @count and result - x <= @count - @width }
  claim if 0 <= x < @width { result >> @chunk_bits == @chunk(x) } by { cases @chunk_bits }

  (@chunk(x) << @chunk_bits) + x - @starts[@chunk(x)]
}

pub spec fn Places.has_run(self, start: Int, run: Run) -> Bool {
  every x in start..start + run.count {
    @chunk(x) == run.chunk and @place(x) == run.place + x - start
  }
}

// So no two columns share a place.
pub proof fn places_rise(places: Places, x: Int, later: Int) {
  about places.place(x), places.place(later)

  require 0 <= x <= later < places.width

  claim places.place(later) - places.place(x) >= later - x, places.chunk(x) <= places.chunk(later)
}

proof fn chunk_is_near(places: Places, x: Int) {
  require 0 <= x < places.width
  claim 0 <= places.chunk(x) - (x >> places.chunk_bits) <= 15
}

proof fn counts_low_bits(lanes: u16, count: Int) {
  require 0 <= count <= 15, every k in 0..16 { has_lane(lanes, k) == (k < count) }
  claim lanes.count_ones() == count
}
