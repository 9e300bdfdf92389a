// What a mask's areas say about a size, without any carving.
import ./areas { Areas }
import ./dimensions { Dimensions, Side }
import ./obstacle { Obstacle }

// Which orders a size has to be carved in. If it's `foreseen`, carving would only find that
// obstacle.
pub type Route = foreseen(Obstacle) | width_first | either_order

pub fn route_for(subjects: Areas, original: Dimensions, size: Dimensions) -> Route {
  // Other areas could stop the carving sooner, so with those it's carved to see how far it gets.
  if subjects.count == 1 and obstacle_alone(subjects, original, size) is some(obstacle) {
    return :foreseen(obstacle)
  }

  if may_need_other_order(subjects, original, size) { :either_order } else { :width_first }
}

// Whatever other areas there are, one of them stops this size in both orders.
pub fn is_ruled_out(subjects: Areas, original: Dimensions, size: Dimensions) -> Bool {
  obstacle_alone(subjects, original, size) is not none
}

// Returns where the widest or the tallest area would stop the carving, if it were the only one. A
// straight seam is allowed for as long as there's a column or a row beside it, and after that none
// is.
fn obstacle_alone(subjects: Areas, original: Dimensions, size: Dimensions) -> Obstacle? {
  if is_stopped(original.width, size.width, subjects.widest) {
    Obstacle {
      at: Dimensions { width: subjects.widest, height: original.height },
      direction: :vertical,
    }
  } else if is_stopped(original.height, size.height, subjects.tallest) {
    Obstacle {
      at: Dimensions { width: size.width, height: subjects.tallest },
      direction: :horizontal,
    }
  } else {
    none
  }
}

fn is_stopped(from: Side, to: Side, subject: Int) -> Bool {
  to < subject or (subject == from and to > from)
}

// The order can only matter between separate areas, and no order makes room for one that's too big.
fn may_need_other_order(subjects: Areas, original: Dimensions, size: Dimensions) -> Bool {
  subjects.count > 1
    and size.width != original.width
    and size.height != original.height
    and size.width >= subjects.widest
    and size.height >= subjects.tallest
}
