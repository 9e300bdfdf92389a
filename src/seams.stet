// What a seam costs, and which one wins a tie.
import ./columns { Column }
import ./dimensions { max_side }
import ./details { max_detail, off_limits }

// The cost of a cell that no allowed path reaches.
pub const blocked: u32 = 1 << 31

// Even the dearest seam of the tallest picture isn't mistaken for a blocked one.
claim max_side * max_detail < blocked

// Returns the cost of the cheapest path from the top row to a cell, given those of the three cells
// above it.
pub inline fn path_cost(detail: u16, left: u32, middle: u32, right: u32) -> u32 {
  claim if detail == off_limits { result == blocked }
  claim if detail != off_limits {
    result == min(min(left, min(middle, right)) + detail, blocked)
  }

  above = min(min(left, middle), min(right, blocked))
  if detail == off_limits { blocked } else { min(above + detail, blocked) }
}

// It has an x inside the picture for each row, and moves by at most one from row to row.
pub spec fn is_connected(seam: [Int], width: Int) -> Bool {
  every y, x in seam { 0 <= x < width and (y == 0 or -1 <= x - seam[y - 1] <= 1) }
}

// The same, for the part of a seam that's in a band's lanes.
pub spec fn is_seam(lanes: Column, width: Int) -> Bool {
  (every k in 0..16 { lanes[k] < width })
    and every k in 1..16 { -1 <= Int(lanes[k]) - lanes[k - 1] <= 1 }
}

// Returns the x that a pixel had before a seam took the one at `taken` from its row.
pub spec fn x_before(x: Int, taken: Int) -> Int {
  if x < taken { x } else { x + 1 }
}

pub type Lean = left | right

// Ties go left and right in turn, so that a plain background is trimmed evenly on both sides.
pub fn lean_for(width: Int) -> Lean {
  if width % 2 == 0 { :left } else { :right }
}

// Returns the position of the lowest cost, or none if they're all blocked.
pub inline fn cheapest(costs: [u32], lean: Lean) -> Int? {
  claim (result is none) == every cost in costs { cost >= blocked }
  claim if result is some(at) {
    0 <= at < costs.size and costs[at] < blocked and every cost in costs { costs[at] <= cost }
  }

  claim if result is some(at) {
    every other in 0..costs.size {
      if costs[other] == costs[at] {
        if lean is :left { at <= other } else { at >= other }
      }
    }
  }

  var best = 0, lowest = blocked
  for at, cost in costs {
    invariant if lowest < blocked { 0 <= best < at and costs[best] == lowest }

    wins = if lean is :left { cost < lowest } else { cost <= lowest }
    best = if wins { at } else { best }
    lowest = min(lowest, cost)
  }

  if lowest < blocked { best } else { none }
}

test cheapest {
  [5, 3, 3, 4], :left        => 1
  [5, 3, 3, 4], :right       => 2
  [blocked, blocked], :right => none
}
