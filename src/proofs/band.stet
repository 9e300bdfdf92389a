// What a band's lists mean, for its claims.
part of band

spec fn Band.cost_at(self, x: Int) -> u32 { @costs.get(@places.place(x)) else 0 }

spec fn Band.has_high_at(self, x: Int) -> Bool { @has_high.get(@places.chunk(x)) else false }

spec fn Band.detail_at(self, row: Int, x: Int) -> u16 {
  stored_detail(@low, @high, @has_high_at(x), row, @places.place(x))
}

// Its stored details, and the stored costs above them.
pub spec fn Band.grid(self) -> Grid {
  opaque

  claim result.width() == @places.width
  claim every x in 0..@places.width { result.entry[x] == @cost_at(x) }
  claim every row in 1..=band_rows {
    every x in 0..@places.width { result.detail(row, x) == @detail_at(row, x) }
  }

  Grid {
    entry: range_list(0, @places.width).map(x => @cost_at(x)),
    details: range_list(0, @places.width)
      .map(x => { range_list(1, band_rows + 1).map(row => @detail_at(row, x)) }),
  }
}

// The window has the costs and the low plane of the columns from `start` up to `end`.
spec fn Band.has_shown_low(self, window: Window, start: Int, end: Int) -> Bool {
  window.size == end - start and every i in 0..window.size {
    window.entry[i] == @cost_at(start + i) and every row in 1..=band_rows {
      plane_byte(window.low, row, i) == plane_byte(@low, row, @places.place(start + i))
    }
  }
}

// The window has their high plane up to `end`, and zeros after that.
spec fn Band.has_shown_high(self, window: Window, start: Int, end: Int) -> Bool {
  every i in 0..window.size {
    every row in 1..=band_rows {
      plane_byte(window.high, row, i)
        == if start + i < end and @has_high_at(start + i) {
          plane_byte(@high, row, @places.place(start + i))
        } else {
          0
        }
    }
  }
}
