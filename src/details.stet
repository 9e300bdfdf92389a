// The measure of detail that seams avoid, for a whole column of a band at once.
import ./columns { Column, column_of }

// Four channels can each differ by 255 from four neighbors.
pub const max_detail = 4 * 255 * 4

// Stands for the detail of a pixel that no seam may cross.
pub const off_limits: u16 = 0xffff

// Returns how much two pixels differ in each lane, as two sums of 16 bits, each of two channels.
pub inline fn differences(a: Column, b: Column) -> Column {
  var bytes = [u8(0); 64]
  for k in 0..64 {
    (x, y) = (u8.wrap(a[k / 4] >> (8 * (k % 4))), u8.wrap(b[k / 4] >> (8 * (k % 4))))
    bytes[k] = max(x, y) - min(x, y)
  }

  var sums = [u16(0); 32]
  for k in 0..32 { sums[k] = u16(bytes[2 * k]) + u16(bytes[2 * k + 1]) }
  column_of(k => u32(sums[2 * k]) | (u32(sums[2 * k + 1]) << 16))
}

// Returns how much each pixel differs from its four neighbors, given its `differences` from those
// on the left and right. Lanes 0 and 15 mean nothing.
pub inline fn details_of(colors: Column, left: Column, right: Column) -> Column {
  below = differences(colors, column_of(k => colors[(k + 1) % 16]))
  above = column_of(k => below[(k + 15) % 16])
  sums = column_of(k => left[k] +% right[k] +% above[k] +% below[k])
  column_of(k => (sums[k] & 0xffff) + (sums[k] >> 16))
}
