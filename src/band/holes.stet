// Closes the gaps that a band's lost columns leave.
part of band

inline fn Band.drop_column(edit self, x: Int, place: Int) {
  claim @width() == old @width() - 1
  claim if (old self).is_stored() and place == (old @places).place(x) {
    @is_stored() and @has_columns_of(old self, x)
  }

  chunk = place >> @places.chunk_bits
  after = Int(@places.starts[chunk + 1]) - x - 1
  @places.drop(x, chunk)
  shift_down(edit @costs[place..], edit @low[plane_words * place..], after)
  if @has_high[chunk] {
    @high.copy_items(plane_words * (place + 1), plane_words * place, plane_words * after)
  }

  spec is_ready = (old self).is_stored() and place == (old @places).place(x)
  prove every later in 0..@width() {
    if is_ready {
      @has_words_of(old self, later, if later < x { later } else { later + 1 })
    }
  }

  prove every later in 0..@width() {
    if is_ready {
      @slot(later) == (old self).slot(if later < x { later } else { later + 1 })
    }
  }
}

// Gives each of the first `count` places the cost and the low plane of the next one.
inline fn shift_down(edit costs: [u32], edit low: [u16], count: Int) {
  claim every i in 0..costs.size {
    costs.get(i) == (old costs).get(if i < count { i + 1 } else { i })
  }

  claim every at in 0..low.size {
    low.get(at) == (old low).get(if at < plane_words * count { at + plane_words } else { at })
  }

  for done in 0..count by 16 {
    left = u32(count - done)
    own: Column = load(costs, done)
    next: Column = load(costs, done + 1)
    store(edit costs, done, column_of(k => if u32(k) < left { next[k] } else { own[k] }))
    words: [u16; 16 * plane_words] = load(low, plane_words * done)
    var moved: [u16; 16 * plane_words] = load(low, plane_words * (done + 1))
    left_words = u16(plane_words * (count - done))
    for k in 0..16 * plane_words {
      moved[k] = if u16(k) < left_words { moved[k] } else { words[k] }
    }

    store(edit low, plane_words * done, moved)
  }
}

fn Band.close_holes(edit self) {
  claim @width() == old @width()
  claim if (old self).is_stored() { @is_stored() and @has_columns_of(old self, @width()) }

  @places.pack<u32, 1>(edit @costs)
  @places.pack<u16, plane_words>(edit @low)
  if not @high.is_empty() { @places.pack<u16, plane_words>(edit @high) }
  @places = Places.new(@width(), @places.chunk_bits)
  @find_high()
  prove every x in 0..@width() { @places.place(x) == x and @has_words_of(old self, x, x) }
  prove every x in 0..@width() {
    if (old self).is_stored() { @slot(x) == (old self).slot(x) }
  }

  prove if (old self).is_stored() { @has_planes() and @has_columns_of(old self, @width()) }
  if @colors.size - @width() >= min(@width(), farthest_slot / 2) { @pack_pixels() }
}

// Notes which chunks have a high plane, once there are no holes.
fn Band.find_high(edit self) {
  proved require @places.count == @width()
  claim @knows_high(), @has_high.size == @places.chunks()

  if @high.is_empty() {
    @has_high = List.filled(@places.chunks(), false)
    return
  }

  (words, chunk_words) = (@high[..plane_words * @width()], plane_words << @places.chunk_bits)
  @has_high =
    List.filled_by(@places.chunks(), chunk => has_any(words, chunk * chunk_words, chunk_words))
}

// Whether any of the `count` words from `start` on isn't zero. The list may end sooner.
simd fn has_any(words: [u16], start: Int, count: Int) -> Bool {
  claim result or every at in start..min(start + count, words.size) { words[at] == 0 }

  words[start..min(start + count, words.size)].any(word => word != 0)
}

// Frees the memory of the pixels that are gone.
fn Band.pack_pixels(edit self) {
  proved require @places.count == @width()
  claim if (old self).has_planes() { @is_stored() and @has_columns_of(old self, @width()) }

  slots = @slots()
  @colors = slots.map(slot => @colors[slot])
  @protected = slots.map(slot => @protected[slot])
  for x in 0..@width() {
    invariant every at, word in @low {
      word
        == if at % plane_words == slot_word and at / plane_words < x {
          u16.wrap(at / plane_words)
        } else {
          (old @low)[at]
        }
    }

    @low[plane_words * x + slot_word] = u16.wrap(x)
  }

  prove every x in 0..@width() {
    @places.place(x) == x and if (old self).has_planes() { @slot(x) == x }
  }
}
