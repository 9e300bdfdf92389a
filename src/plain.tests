// Seam carving in the slow and obvious way, for tests to compare with. It's written from README.md,
// and imports nothing, so that it shares no logic with the program.

pub data Pixel { color: u32, is_protected: Bool = false }
pub type Rows = List<List<Pixel>>

// A fully transparent pixel counts as transparent black.
pub fn Pixel.as_seen(self) -> Pixel {
  if @color.le_bytes()[3] == 0 { Pixel { ..self, color: 0 } } else { self }
}

pub fn detail(rows: Rows, x: Int, y: Int) -> Int {
  own = rows[y][x].color.le_bytes()
  var total = 0
  for (near_x, near_y) in [(x - 1, y), (x + 1, y), (x, y - 1), (x, y + 1)] {
    if 0 <= near_y < rows.size and 0 <= near_x < rows[0].size {
      other = rows[near_y][near_x].color.le_bytes()
      for channel in 0..4 { total += (Int(own[channel]) - Int(other[channel])).abs() }
    }
  }

  total
}

// Returns the cheapest path's cost for each pixel, or none if every path to it is blocked.
pub fn costs(rows: Rows) -> List<List<Int?>> {
  var all = List<List<Int?>>()
  for y, row in rows {
    next = List<Int?>.filled_by(row.size, x => {
      if row[x].is_protected { return none }
      if y == 0 { return detail(rows, x, y) }
      above = try [x - 1, x, x + 1].filter_map(near => all[y - 1].get(near) else none).min()
      above + detail(rows, x, y)
    })

    all.push(next)
  }

  all
}

pub fn cheapest_seam(rows: Rows) -> List<Int>? {
  all = costs(rows)
  width = rows[0].size
  var seam = List<Int>()
  for row in reverse all {
    open = List
      .filled_by(width, x => x)
      .filter(x => row[x] is not none and (seam.is_empty() or (x - seam[0]).abs() <= 1))
    best = try open.min_by(x => (row[x] else 0, if width % 2 == 0 { x } else { -x }))
    seam.insert(0, best)
  }

  seam
}

// Tries every seam that goes on from a pixel, and returns the lowest cost.
pub fn lowest_cost_from(rows: Rows, x: Int, y: Int) -> Int? {
  if y == rows.size { return 0 }
  pixel = try rows[y].get(x)
  if pixel.is_protected { return none }
  rest = try [x - 1, x, x + 1].filter_map(next => lowest_cost_from(rows, next, y + 1)).min()
  detail(rows, x, y) + rest
}

pub fn remove_seam(edit rows: Rows, seam: [Int]) {
  for y, x in seam { rows[y].remove(x) }
}

// Returns the picture at a width, or at the width where protection stopped it.
pub fn toward_width(take rows: Rows, width: Int) -> Rows {
  while rows[0].size > width { remove_seam(edit rows, cheapest_seam(rows) else return rows) }
  while rows[0].size < width {
    var left = copy rows, columns = rows.map(row => List.filled_by(row.size, x => x))
    for _ in 0..min(width - rows[0].size, max(rows[0].size / 2, 1)) {
      seam = cheapest_seam(left) else break
      remove_seam(edit left, seam)
      for y, x in seam { columns[y].remove(x) }
    }

    if left == rows { return rows }
    for y, edit row in rows {
      for x in reverse 0..row.size {
        if not columns[y].has(x) { row.insert(x, row[x]) }
      }
    }
  }

  rows
}

pub fn transposed(rows: Rows) -> Rows { List.filled_by(rows[0].size, x => rows.map(row => row[x])) }

fn width_then_height(rows: Rows, width: Int, height: Int) -> Rows? {
  resized = toward_width(rows, width)
  if resized[0].size != width { return none }
  result = transposed(toward_width(transposed(resized), height))
  if result.size == height { result } else { none }
}

// Returns none if protection prevents the size.
pub fn reshape(rows: Rows, width: Int, height: Int) -> Rows? {
  width_then_height(rows, width, height)
    else width_then_height(transposed(rows), height, width).map(result => transposed(result))
}

fn nearest(total: Int, count: Int) -> Int { total / count + Int(2 * (total % count) >= count) }

// Cuts a side into `from * to` equal parts. Returns, for each new pixel, how many of its parts are
// in each old one.
fn parts_covered(from: Int, to: Int) -> List<Map<Int, Int>> {
  var counts = List.filled(to, Map<Int, Int>())
  for part in 0..from * to { counts[part / from].increment(part / to) }
  counts
}

// Each pixel comes with its area.
fn averaged(covered: [(Pixel, Int)]) -> Pixel {
  parts = covered.map(((pixel, area)) => (pixel.color.le_bytes(), area))
  var color: u32 = 0
  for channel in 0..4 {
    var total = 0, weights = 0
    for (bytes, area) in parts {
      weight = if channel == 3 { area } else { area * bytes[3] }
      total += weight * bytes[channel]
      weights += weight
    }

    if weights > 0 { color |= u32(nearest(total, weights)) << (8 * channel) }
  }

  Pixel { color, is_protected: covered.any(((pixel, _)) => pixel.is_protected) }.as_seen()
}

pub fn scaled(rows: Rows, width: Int, height: Int) -> Rows {
  columns = parts_covered(rows[0].size, width)
  parts_covered(rows.size, height).map(down => columns.map(across => {
    var covered = List<(Pixel, Int)>()
    for y, tall in down {
      for x, wide in across { covered.push((rows[y][x], tall * wide)) }
    }

    averaged(covered)
  }))
}

// Returns each try's width and height, largest first.
pub fn tries(w: Int, h: Int, width: Int, height: Int) -> List<(Int, Int)> {
  whole = 8 * w * h  // This stands for a scale of 1.
  ratios = [min(whole / w * width, whole), min(whole / h * height, whole)].sorted()
  var found = List<(Int, Int)>()
  for step in 0..9 {
    scale = ratios[1] - (ratios[1] - ratios[0]) / 8 * step
    found.push_unique((max(nearest(w * scale, whole), 1), max(nearest(h * scale, whole), 1)))
  }

  found
}

// Returns the width and the height of each connected protected area.
fn area_sizes(take rows: Rows) -> List<(Int, Int)> {
  var sizes = List<(Int, Int)>()
  for i in 0..rows.size * rows[0].size {
    var todo = [(i % rows[0].size, i / rows[0].size)].list(), xs = Set<Int>(), ys = Set<Int>()
    while todo.pop() is some((x, y)) {
      if not (0 <= y < rows.size and 0 <= x < rows[y].size and rows[y][x].is_protected) { continue }
      rows[y][x].is_protected = false
      xs.add(x)
      ys.add(y)
      todo.extend([(x - 1, y), (x + 1, y), (x, y - 1), (x, y + 1)])
    }

    if not xs.is_empty() { sizes.push((xs.size, ys.size)) }
  }

  sizes
}

fn is_crowded(rows: Rows, width: Int, height: Int) -> Bool {
  area_sizes(rows).any(((wide, tall)) => {
    (rows[0].size > width and F64(wide) > 0.75 * F64(width))
      or (rows.size > height and F64(tall) > 0.75 * F64(height))
  })
}

// Returns the scaled copy that a size is made from, or none if protection prevents it.
pub fn chosen_try(rows: Rows, width: Int, height: Int) -> Rows? {
  copies = tries(rows[0].size, rows.size, width, height).map(((w, h)) => scaled(rows, w, h))
  for scaled_copy in copies.sorted_by(each => is_crowded(each, width, height)) {
    if reshape(scaled_copy, width, height) is not none { return scaled_copy }
  }

  none
}
