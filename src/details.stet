// The measure of detail that seams avoid, for a whole column of a band at once.
import ./columns { Column, column_of }

// Four channels can each differ by 255 from four neighbors.
pub const max_detail = 4 * 255 * 4

// Stands for the detail of a pixel that no seam may cross.
pub const off_limits: u16 = 0xffff

// How much two pixels differ in each lane, as two sums, each of two channels.
pub type Differences = [Difference; 32]
pub type Difference = u16 where it <= 2 * 255

type Sum = u16 where it <= max_detail / 2

pub const no_differences: Differences = [0; 32]

spec fn channel_distance(a: u32, b: u32, channel: Int) -> Int {
  require 0 <= channel < 4

  (Int(u8.wrap(a >> (8 * channel))) - Int(u8.wrap(b >> (8 * channel)))).abs()
}

// How much two colors differ, in red, green, blue and alpha.
pub spec fn distance(a: u32, b: u32) -> Int {
  opaque

  claim 0 <= result <= 4 * 255, a != b or result == 0

  channel_distance(a, b, 0)
    + channel_distance(a, b, 1)
    + channel_distance(a, b, 2)
    + channel_distance(a, b, 3)
}

pub proof fn distance_is_mutual(a: u32, b: u32) {
  about distance(a, b)
  claim distance(a, b) == distance(b, a)
}

// A pixel's detail, as README.md defines it, given its column and those on either side.
pub spec fn detail_in(left: Column, own: Column, right: Column, lane: Int) -> Int {
  require 1 <= lane <= 14
  claim 0 <= result <= max_detail

  distance(own[lane], left[lane])
    + distance(own[lane], right[lane])
    + distance(own[lane], own[lane - 1])
    + distance(own[lane], own[lane + 1])
}

pub spec fn are_differences(sums: Differences, a: Column, b: Column) -> Bool {
  every k in 0..16 { sums[2 * k] + sums[2 * k + 1] == distance(a[k], b[k]) }
}

pub inline fn differences(a: Column, b: Column) -> Differences {
  claim are_differences(result, a, b)

  var bytes = [u8(0); 64]
  for k in 0..64 {
    (x, y) = (u8.wrap(a[k / 4] >> (8 * (k % 4))), u8.wrap(b[k / 4] >> (8 * (k % 4))))
    bytes[k] = max(x, y) - min(x, y)
  }

  var sums = no_differences
  for k in 0..32 { sums[k] = u16(bytes[2 * k]) + u16(bytes[2 * k + 1]) }
  sums
}

// Returns how much each pixel differs from its four neighbors, given its `differences` from those
// on the left and right. Lanes 0 and 15 mean nothing.
pub inline fn details_of(colors: Column, left: Differences, right: Differences) -> Column {
  // So no pixel is mistaken for one that's off limits.
  claim every detail in result { detail <= max_detail }
  claim every before: Column, after: Column {
    if are_differences(left, before, colors) and are_differences(right, colors, after) {
      every lane in 1..=14 { result[lane] == detail_in(before, colors, after, lane) }
    }
  }

  below = differences(colors, column_of(k => colors[(k + 1) % 16]))
  var sums = [Sum(0); 32]
  for k in 0..32 {
    sums[k] = left[k] + right[k] + below[k] + below[(k + 30) % 32]
  }

  var details = [u32(0); 16]
  for k in 0..16 { details[k] = u32(sums[2 * k]) + u32(sums[2 * k + 1]) }
  details
}
