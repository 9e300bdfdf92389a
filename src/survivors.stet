// Which pixels of a picture no seam has taken. Seams clear bits here, so pixels never have to move.
import parallel
import ./grid { Side }
import ./seams { Seam }

// A bit for each pixel. Each row starts a new word, and has `width` bits set.
pub type Survivors { pub readonly width: Size, words_per_row: Int, words: List<u64> }
  where words_per_row > 0

// The original columns of the two survivors on each side of a seam, from left to right. An entry
// that would be outside the picture means nothing.
pub type Flanks = [u32; 4]

pub fn Survivors.new(width: Side, height: Side) -> Survivors {
  var row = List.filled(width / 64, u64.max_value())
  if width % 64 > 0 { row.push((u64(1) << (width % 64)) - 1) }
  Survivors { width, words_per_row: row.size, words: row.repeat(height) }
}

// Calls `visit` with the original column of each pixel that seams took from row y, from the left.
pub inline fn Survivors.each_taken(self, y: Size, original_width: Side, visit: fn(Int)) {
  for i, word in @words.chunk(y, @words_per_row) {
    var taken = ~word
    while taken != 0 {
      x = 64 * i + taken.trailing_zeros()
      if x >= original_width { return }
      visit(x)
      taken &= taken - 1
    }
  }
}

const rows_per_pass = 128

// Takes a seam, whose columns count only survivors. Returns each row's flanks.
pub fn Survivors.remove(edit self, seam: Seam) -> List<Flanks> {
  require seam.size * @words_per_row == @words.size, @width > 0

  (width, words_per_row) = (@width, @words_per_row)
  var flanks = List.filled(seam.size, [u32(0); 4])
  edit words = @words[..]
  parallel.each_index(seam.size.ceil_div(rows_per_pass), pass => {
    remove_from_rows(
      edit words.chunk_up_to(pass, rows_per_pass * words_per_row),
      seam.chunk_up_to(pass, rows_per_pass),
      width,
      edit flanks.chunk_up_to(pass, rows_per_pass),
    )
  })

  @width -= 1
  flanks
}

// It's `simd` for the sake of the instruction that counts bits.
simd fn remove_from_rows(edit words: [u64], seam: [Int], width: Size, edit flanks: [Flanks]) {
  words_per_row = words.size / seam.size
  for y, x in seam {
    edit row = words.chunk(y, words_per_row)
    first = max(x - 2, 0)
    var i = 0, skipped = first
    while skipped >= row[i].count_ones() {
      skipped -= row[i].count_ones()
      i += 1
    }

    var rest = without_lowest_bits(row[i], skipped)
    for near in first..min(x + 3, width) {
      while rest == 0 {
        i += 1
        rest = row[i]
      }

      bit = rest.trailing_zeros()
      rest &= rest - 1
      if near == x {
        row[i] &= ~(u64(1) << bit)
      } else {
        flanks[y][near - x + if near < x { 2 } else { 1 }] = u32(64 * i + bit)
      }
    }
  }
}

// Clears the lowest `count` of the bits that are set, by a binary search.
inline fn without_lowest_bits(word: u64, count: Int) -> u64 {
  require 0 <= count < word.count_ones()

  var below = 0
  for half in [32, 16, 8, 4, 2, 1] {
    below += if (word & ((u64(1) << (below + half)) - 1)).count_ones() <= count { half } else { 0 }
  }

  word & ~((u64(1) << below) - 1)
}

test "it agrees with a plain list of columns" (picks: List<u16>) {
  width = each(1, 63, 64, 65, 200)
  var survivors = Survivors.new(width, 1), columns = List.filled_by(width, x => x)

  // Always taking the middle one empties whole words.
  for turn in 0..width {
    x = Int(picks.get(turn) else u16(columns.size / 2)) % columns.size
    flanks = survivors.remove([x])[0]
    columns.remove(x)
    for k in 0..4 {
      if columns.get(x - 2 + k) is some(column) { expect flanks[k] == column }
    }

    var taken = List<Int>()
    survivors.each_taken(0, width, column => taken.push(column))
    expect taken
      == List.filled_by(width, column => column).filter(column => not columns.has(column))
  }
}
