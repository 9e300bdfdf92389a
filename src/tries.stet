// Carves each size from a scaled copy of the picture. A *try* is a size that the copy may have.
import parallel
import ./areas { Areas }
import ./dimensions { Dimensions, Side, is_affordable }
import ./reshape { Outcome }
import ./scale { rounded_quotient }
import ./shortcuts
import ./wallpaper { Viewed, Wallpaper }

// Does what `reshape.reshape` does, with each size's first try that reaches it. `finish` is also
// told which try that was.
pub fn reshape_scaled<T: Owned>(
  picture: Wallpaper,
  sizes: [Dimensions],
  threads: Int,
  finish: pure fn(Viewed, Dimensions) -> T,
) -> Map<Dimensions, Outcome<T>> {
  require threads > 0
  proved require every size in sizes { is_affordable(picture.size(), size) }

  plans = Set.of(sizes).keys().map(size => plan_for(picture, size))
  prove every plan in plans { plan.suits(picture.size()) }
  var outcomes = Map<Dimensions, Outcome<T>>()

  // Each size gets the try at this rank in its order, until one reaches it.
  for rank in 0..=steps {
    waiting =
      plans.filter(plan => rank < plan.order.size and outcomes.get(plan.size) is not some(:made(_)))

    prove every plan in waiting { plan.suits(picture.size()) and rank < plan.order.size }

    // Sizes with the same try share its seams. Only one scaled copy is kept at a time.
    for try_size, group in waiting.group_by(plan => plan.order[rank]) {
      prove every plan in group {
        plan.suits(picture.size()) and plan.order.get(rank) == try_size
      }

      prove group[0].order[rank] == try_size
      var tried = reshape.reshape(
        scale.scaled(picture, try_size),
        proof_only(picture.size()),
        group.map(plan => plan.size),
        threads,
        transposed => finish(transposed, try_size),
      )

      for plan in group {
        outcome = tried.swap_remove(plan.size) else panic("every size has an outcome")
        if outcome is :made(_) or try_size == plan.largest { outcomes[plan.size] = outcome }
      }
    }
  }

  outcomes
}

const steps = 8

type Step = Int where 0 <= it <= steps

// It enlarges neither side, and some one scale gives each of them to within a pixel.
spec fn is_in_proportion(try_size: Dimensions, original: Dimensions) -> Bool {
  try_size.fits_in(original)
    and (try_size.width - 1) * original.height < (try_size.height + 1) * original.width
    and (try_size.height - 1) * original.width < (try_size.width + 1) * original.height
}

// The size has the original's exact shape, and is no larger.
spec fn is_miniature(size: Dimensions, original: Dimensions) -> Bool {
  size.fits_in(original) and size.width * original.height == size.height * original.width
}

// Returns a size's tries, largest first.
fn tries_for(original: Dimensions, size: Dimensions) -> List<Dimensions> {
  claim result.size > 0, every try_size in result { is_in_proportion(try_size, original) }
  claim if is_miniature(size, original) {
    every try_size in result { try_size == size }
  }

  var tries = List.filled_by(steps + 1, step => try_at(original, size, step))
  tries.dedup()
  tries
}

// The scales go in equal steps from the larger of the two sides' ratios down to the smaller. They
// stay exact as fractions over `steps * original.width * original.height`.
fn try_at(original: Dimensions, size: Dimensions, step: Step) -> Dimensions {
  claim is_in_proportion(result, original)
  claim if is_miniature(size, original) { result == size }

  across = min(size.width, original.width) * original.height
  down = min(size.height, original.height) * original.width
  ratio = (steps - step) * max(across, down) + step * min(across, down)
  Dimensions {
    width: max(rounded_quotient(ratio, steps * original.height), 1),
    height: max(rounded_quotient(ratio, steps * original.width), 1),
  }
}

// Would the subjects of a try leave too little room around them?
fn is_crowded(subjects: Areas, try_size: Dimensions, size: Dimensions) -> Bool {
  crowds(try_size.width, size.width, subjects.widest)
    or crowds(try_size.height, size.height, subjects.tallest)
}

fn crowds(from: Side, to: Side, subject: Int) -> Bool { from > to and 4 * subject > 3 * to }

type Prospect = roomy | crowded | ruled_out

fn prospect_of(picture: Wallpaper, try_size: Dimensions, size: Dimensions) -> Prospect {
  mask = scale.scaled_mask(picture, try_size)
  subjects = areas.measure_mask(mask.map(band => band[..]))
  if shortcuts.is_ruled_out(subjects, try_size, size) { return :ruled_out }
  if is_crowded(subjects, try_size, size) { :crowded } else { :roomy }
}

// `order` has the tries to carve until one reaches the size. If none does, `largest` explains why.
data Plan { size: Dimensions, largest: Dimensions, order: List<Dimensions> }

spec fn Plan.suits(self, original: Dimensions) -> Bool {
  is_affordable(original, @size)
    and every try_size in @order { is_in_proportion(try_size, original) }
}

// Only the mask is scaled for this, so a try that isn't carved costs little.
fn plan_for(picture: Wallpaper, size: Dimensions) -> Plan {
  claim result.size == size, result.order.has(result.largest)
  claim every try_size in result.order { is_in_proportion(try_size, picture.size()) }
  claim if is_miniature(size, picture.size()) {
    every try_size in result.order { try_size == size }
  }

  tries = tries_for(picture.size(), size)
  prospects = parallel.map(tries, try_size => prospect_of(picture, try_size, size))
  var order = List<Dimensions>()
  for wanted in [Prospect.roomy, Prospect.crowded] {
    for i, try_size in tries {
      if prospects[i] == wanted { order.push(try_size) }
    }
  }

  // Even if it's ruled out, it has to be carved to see how far it gets.
  order.push_unique(tries[0])
  Plan { size, largest: tries[0], order }
}
