// Where a band's columns are stored. A column's x counts the columns that are left, and its *place*
// is where its details and cost are. Places are in chunks, so that closing a gap moves only part of
// one chunk, and leaves a hole at its end.
import ./columns { Column, column_of, has_lane, lanes_where, load, store }
import ./tiling { Span }

part proofs/places

// A chunk has 2 to this power of places.
pub type ChunkBits = Int where 1 <= it <= 6

// Holes never add up to more chunks than this, so one vector has all the chunks that x can be in.
const most_empty_chunks = 15

pub type Places {
  pub readonly width: Size,
  pub readonly count: Size,  // With the holes.
  pub readonly chunk_bits: ChunkBits,
  // Each chunk's first x. For 16 or more after the last, the width.
  pub readonly starts: List<u32>,
}
  claim 0 <= @count - @width <= most_empty_chunks << @chunk_bits
  claim @starts.size % 16 == 0, @starts.size >= 16, (@starts.size - 16) << @chunk_bits >= @count
  claim @starts[0] == 0, are_in_order(@starts, @chunk_bits)
  claim every chunk, start in @starts {
    min(chunk << @chunk_bits, @count) - (@count - @width) <= start <= @width
  }

// Its columns are in the first places, with no holes.
pub fn Places.new(width: Size, chunk_bits: ChunkBits) -> Places {
  claim result.width == width, result.count == width, result.chunk_bits == chunk_bits

  size = (width.ceil_div(1 << chunk_bits) + 16).round_up(16)
  starts = List.filled_by(size, chunk => u32(min(chunk << chunk_bits, width)))
  Places { width, count: width, chunk_bits, starts }
}

pub inline fn Places.chunks(self) -> Int { @count.ceil_div(1 << @chunk_bits) }

// Whether it's time to close the holes.
pub inline fn Places.is_sparse(self) -> Bool {
  @count - @width >= min(@width / 8 + 1, most_empty_chunks << @chunk_bits)
}

inline fn Places.chunk_of(self, x: Int) -> Int {
  claim if 0 <= x < @width { result == @chunk(x) }

  (first, column) = (x >> @chunk_bits, u32(x))
  starts: Column = load(@starts, first + 1)
  passed = lanes_where(k => starts[k] <= column)
  prove if x < @width { first + passed.count_ones() == @chunk(x) } by {
    chunk_is_near(self, x)
    counts_low_bits(passed, @chunk(x) - first)
  }

  first + passed.count_ones()
}

pub inline fn Places.place_of(self, x: Int) -> Int {
  claim if 0 <= x < @width { result == @place(x) }

  chunk = @chunk_of(x)
  (chunk << @chunk_bits) + x - @starts[chunk]
}

// Some columns that are next to each other in memory.
pub data Run { chunk: Int, place: Int, count: Size }

// Returns the run that starts at x, which is in the given chunk or just past its end.
pub inline fn Places.run_in(self, chunk: Int, x: Int, end: Int) -> Run {
  claim result.chunk == chunk, x + result.count == min(Int(@starts[chunk + 1]), end)
  claim result.place == (chunk << @chunk_bits) + x - @starts[chunk]
  claim if @starts[chunk] <= x { @has_run(x, result) }

  place = (chunk << @chunk_bits) + x - @starts[chunk]
  Run { chunk, place, count: min(Int(@starts[chunk + 1]), end) - x }
}

// Passes each run to `visit`, after its first x.
pub inline fn Places.each_run(self, span: Span, visit: fn(Int, Run)) {
  require 0 <= span.start <= span.end <= @width

  var chunk = @chunk_of(span.start), x = span.start
  while x < span.end {
    invariant span.start <= x <= span.end
    invariant x == span.end or (0 <= chunk < @starts.size and @starts[chunk] <= x)

    run = @run_in(chunk, x, span.end)
    visit(x, run)
    (chunk, x) = (chunk + 1, x + run.count)
  }
}

// Forgets column x, which is in the given chunk. The rest of that chunk moves down a place.
pub inline fn Places.drop(edit self, x: Int, chunk: Int) {
  require @starts[chunk] <= x < @starts[chunk + 1]
  require @count - @width < most_empty_chunks << @chunk_bits
  claim @width == old @width - 1, @count == old @count, @chunk_bits == old @chunk_bits
  claim every later in 0..@width {
    before = if later < x { later } else { later + 1 }
    @chunk(later) == (old self).chunk(before)
      and @place(later) == (old self).place(before) - Int(later >= x and @chunk(later) == chunk)
  }

  column = u32(x)
  for at in chunk.round_down(16)..@starts.size by 16 {
    invariant every i, start in @starts { start == (old @starts)[i] - Int(chunk < i < at) }

    starts: Column = load(@starts, at)
    store(edit @starts, at, column_of(k => if starts[k] > column {
      starts[k] - 1
    } else {
      starts[k]
    }))
  }

  @width -= 1
  prove every i, start in @starts { start == (old @starts)[i] - Int(chunk < i) }
}

// Closes the holes in a list that has `n` items for each place.
pub inline fn Places.pack<T: Plain, n>(self, edit items: [T]) {
  claim every x in 0..@width {
    every k in 0..n {
      identical(items.get(n * x + k), (old items).get(n * @place(x) + k))
    }
  }

  for chunk in 0..@chunks() {
    invariant every at in n * Int(@starts[chunk])..items.size {
      identical(items[at], (old items)[at])
    }

    invariant every x in 0..Int(@starts[chunk]) {
      every k in 0..n {
        identical(items.get(n * x + k), (old items).get(n * @place(x) + k))
      }
    }

    start = Int(@starts[chunk])
    run = @run_in(chunk, start, @width)
    items.copy_items(n * run.place, n * start, n * run.count)
  }
}
