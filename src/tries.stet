// A *try* is a size that the picture is scaled to, for one requested size to be carved from.
import ./dimensions { Dimensions }
import ./scale { rounded_quotient }

const steps = 8

type Step = Int where 0 <= it <= steps

// Returns a size's tries, largest first.
fn tries_for(original: Dimensions, size: Dimensions) -> List<Dimensions> {
  var tries = List.filled_by(steps + 1, step => try_at(original, size, step))
  tries.dedup()
  tries
}

// The scales go in equal steps from the larger of the two sides' ratios down to the smaller. They
// stay exact as fractions over `steps * original.width * original.height`.
fn try_at(original: Dimensions, size: Dimensions, step: Step) -> Dimensions {
  across = min(size.width, original.width) * original.height
  down = min(size.height, original.height) * original.width
  scale = (steps - step) * max(across, down) + step * min(across, down)
  Dimensions {
    width: max(rounded_quotient(scale, steps * original.height), 1),
    height: max(rounded_quotient(scale, steps * original.width), 1),
  }
}
