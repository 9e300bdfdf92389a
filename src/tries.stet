// A *try* is a size that the picture is scaled to, for one requested size to be carved from.
import parallel
import ./areas { Areas }
import ./dimensions { Dimensions, Side }
import ./reshape
import ./scale { rounded_quotient }
import ./wallpaper { Wallpaper }

const steps = 8

type Step = Int where 0 <= it <= steps

// Returns a size's tries, largest first.
fn tries_for(original: Dimensions, size: Dimensions) -> List<Dimensions> {
  var tries = List.filled_by(steps + 1, step => try_at(original, size, step))
  tries.dedup()
  tries
}

// The scales go in equal steps from the larger of the two sides' ratios down to the smaller. They
// stay exact as fractions over `steps * original.width * original.height`.
fn try_at(original: Dimensions, size: Dimensions, step: Step) -> Dimensions {
  across = min(size.width, original.width) * original.height
  down = min(size.height, original.height) * original.width
  ratio = (steps - step) * max(across, down) + step * min(across, down)
  Dimensions {
    width: max(rounded_quotient(ratio, steps * original.height), 1),
    height: max(rounded_quotient(ratio, steps * original.width), 1),
  }
}

// Would the subjects of a try of size `start` leave too little room around them?
fn is_crowded(subjects: Areas, start: Dimensions, size: Dimensions) -> Bool {
  crowds(start.width, size.width, subjects.widest)
    or crowds(start.height, size.height, subjects.tallest)
}

fn crowds(from: Side, to: Side, subject: Int) -> Bool { from > to and 4 * subject > 3 * to }

type Prospect = roomy | crowded | ruled_out

fn prospect_of(picture: Wallpaper, start: Dimensions, size: Dimensions) -> Prospect {
  mask = scale.scaled_mask(picture, start)
  subjects = areas.measure_mask(mask.map(band => band[..]))
  if reshape.is_ruled_out(subjects, start, size) { return :ruled_out }
  if is_crowded(subjects, start, size) { :crowded } else { :roomy }
}

// `order` has the tries to carve until one reaches the size. If none does, `largest` explains why.
data Plan { size: Dimensions, largest: Dimensions, order: List<Dimensions> }

// Only the mask is scaled for this, so a try that isn't carved costs little.
fn plan_for(picture: Wallpaper, size: Dimensions) -> Plan {
  tries = tries_for(picture.size(), size)
  prospects = parallel.map(tries, start => prospect_of(picture, start, size))
  var order = List<Dimensions>()
  for wanted in [Prospect.roomy, Prospect.crowded] {
    for i, start in tries {
      if prospects[i] == wanted { order.push(start) }
    }
  }

  // Even if it's ruled out, it has to be carved to see how far it gets.
  order.push_unique(tries[0])
  Plan { size, largest: tries[0], order }
}
