// Overwrites costs a vector at a time, and keeps track of which columns that changed.
import ./columns { Column, blank_column, column_of, greatest, least, load, store }
import ./dimensions { Position }
import ./tiling { Span, no_span }

// Each lane has the first column that changed in it, and the one after the last.
pub type Changes { firsts: Column = [u32.max_value(); 16], ends: Column = blank_column }

pub inline fn Changes.new() -> Changes { Changes {} }

pub spec fn Changes.has(self, x: Int) -> Bool {
  any k in 0..16 { @firsts[k] <= x < @ends[k] }
}

pub inline fn Changes.span(self) -> Span {
  claim every x: Int {
    if @has(x) { result.has(x) }
  }

  end = greatest(@ends)
  if end == 0 { no_span } else { Span { start: least(@firsts), end } }
}

// Copies `count` costs, the first of which is for column `start`. Both lists need 15 more.
pub inline fn Changes.overwrite(
  edit self,
  edit stored: [u32],
  given: [u32],
  start: Int,
  count: Size,
) {
  claim every i, cost in stored {
    cost == if i < count { given[i] } else { (old stored)[i] }
  }

  claim every i in 0..count { stored[i] == (old stored)[i] or @has(start + i) }
  claim every x: Int {
    if (old self).has(x) { @has(x) }
  }

  end = u32(start + count)
  for at in 0..count by 16 {
    invariant every i, cost in stored {
      cost == if i < min(at, count) { given[i] } else { (old stored)[i] }
    }

    invariant every i in 0..at {
      stored[i] == (old stored)[i] or @firsts[i % 16] <= start + i < @ends[i % 16]
    }

    before: Column = load(stored, at)
    wanted: Column = load(given, at)
    first = Position(start + at)
    xs = column_of(k => first + u32(k))
    merged = column_of(k => if xs[k] < end { wanted[k] } else { before[k] })
    store(edit stored, at, merged)
    (firsts, ends) = (@firsts, @ends)
    @firsts = column_of(k => if merged[k] != before[k] { min(firsts[k], xs[k]) } else { firsts[k] })
    @ends = column_of(k => if merged[k] != before[k] {
      max(ends[k], first + u32(k + 1))
    } else {
      ends[k]
    })
  }
}
