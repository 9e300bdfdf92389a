// Makes a wallpaper at each requested size.
import parallel
import ./areas { Areas }
import ./dimensions { Dimensions, Side, is_affordable }
import ./wallpaper { Viewed, Wallpaper }
import ./widths { Resizer }

pub table Direction | words: Str {
  vertical          | "top-to-bottom"
  horizontal        | "left-to-right"
}

// The picture had got to this size when every seam in one direction crossed a protected pixel.
pub data Obstacle { at: Dimensions, direction: Direction }

pub type Outcome<T> = made(T) | prevented(Obstacle)

// Changes the width and then the height. Where protection prevents that, it tries the other order,
// since a change of height can open a way between protected areas.
//
// Each picture is passed to `finish` as soon as it's made, transposed. At most `threads` jobs run
// at once. `unscaled` is the size that the picture was read at, which the limit goes by.
pub fn reshape<T: Owned>(
  take picture: Wallpaper,
  unscaled: ProofOnly<Dimensions>,
  sizes: [Dimensions],
  threads: Int,
  finish: pure fn(Viewed) -> T,
) -> Map<Dimensions, Outcome<T>> {
  require threads > 0
  proved require picture.size().fits_in(unscaled)
  proved require every size in sizes { is_affordable(unscaled, size) }

  protected_count = picture.with_view(view => view.protected_count())
  subjects = areas.measure(picture)
  start = picture.size()
  to_carve = sizes.filter(size => foreseen_obstacle(subjects, start, size) is none)
  may_retry = to_carve.filter(size => may_need_other_order(subjects, start, size))
  original = if may_retry.is_empty() { none } else { some(picture.duplicate()) }
  var outcomes =
    width_first(picture, to_carve, threads, turned => finish(checked(turned, protected_count)))
  for size in sizes {
    if foreseen_obstacle(subjects, start, size) is some(obstacle) {
      outcomes[size] = :prevented(obstacle)
    }
  }

  retries = may_retry.filter(size => outcomes[size] is :prevented(_)).map(size => size.transposed())
  if not retries.is_empty() and original is some(kept) {
    retried = width_first(
      kept.transposed(),
      retries,
      threads,
      upright => upright.transposed().with_view(turned => finish(checked(turned, protected_count))),
    )
    for size, outcome in take retried {
      if outcome is :made(_) { outcomes[size.transposed()] = outcome }
    }
  }

  outcomes
}

// No seam has a protected pixel. This makes sure that none was lost in the steps around them.
fn checked(picture: Viewed, protected_count: Int) -> read Viewed {
  if picture.protected_count() != protected_count { panic("a protected pixel was lost or added") }
  picture
}

// With just one protected area, a straight seam is allowed for as long as there's a column or a row
// beside it, and after that none is. So where carving would stop is known without carving.
fn foreseen_obstacle(subjects: Areas, start: Dimensions, size: Dimensions) -> Obstacle? {
  if subjects.count != 1 { return none }
  if is_stopped(start.width, size.width, subjects.widest) {
    Obstacle {
      at: Dimensions { width: subjects.widest, height: start.height },
      direction: :vertical,
    }
  } else if is_stopped(start.height, size.height, subjects.tallest) {
    Obstacle {
      at: Dimensions { width: size.width, height: subjects.tallest },
      direction: :horizontal,
    }
  } else {
    none
  }
}

// Whatever other areas there are, one of them stops this size in both orders.
pub fn is_ruled_out(subjects: Areas, start: Dimensions, size: Dimensions) -> Bool {
  is_stopped(start.width, size.width, subjects.widest)
    or is_stopped(start.height, size.height, subjects.tallest)
}

fn is_stopped(from: Side, to: Side, subject: Int) -> Bool {
  to < subject or (subject == from and to > from)
}

// The order can only matter between separate areas, and no order makes room for one that's too big.
fn may_need_other_order(subjects: Areas, start: Dimensions, size: Dimensions) -> Bool {
  subjects.count > 1
    and size.width != start.width
    and size.height != start.height
    and size.width >= subjects.widest
    and size.height >= subjects.tallest
}

// Sizes share the work on their widths. As soon as a width is reached, its heights are a job of
// their own. A left-to-right seam is a top-to-bottom one of the transposed picture.
type Job = next_width(Resizer) | heights(Wallpaper)

type Agenda<T> { jobs: List<Job>, outcomes: List<(Dimensions, Outcome<T>)> = [] }

fn width_first<T: Owned>(
  take picture: Wallpaper,
  sizes: [Dimensions],
  threads: Int,
  finish: pure fn(Viewed) -> T,
) -> Map<Dimensions, Outcome<T>> {
  height = picture.height
  first = Resizer.new(picture, sizes.map(size => size.width))
  done = parallel.work_through(
    Agenda<T> { jobs: [:next_width(first)] },
    threads,
    (edit agenda) => agenda.jobs.pop(),
    (take job) => match take job {
      :next_width(resizer) => next_width<T>(resizer, sizes, height)
      :heights(turned) => Agenda { jobs: [], outcomes: with_heights(turned, sizes, finish) }
    },
    (edit agenda, take more) => {
      agenda.jobs.append(take more.jobs)
      agenda.outcomes.append(take more.outcomes)
    },
  )

  var outcomes = Map<Dimensions, Outcome<T>>()
  for (size, outcome) in take done.outcomes { outcomes[size] = outcome }
  outcomes
}

fn next_width<T: Owned>(take resizer: Resizer, sizes: [Dimensions], height: Side) -> Agenda<T> {
  var more = Agenda<T> { jobs: [] }
  (width, attempt) = resizer.next(view => view.transposed()) else return more
  match take attempt {
    :made(turned) => more.jobs.push(:heights(turned))
    :stuck(stuck_width) => for size in sizes.filter(size => size.width == width) {
      at = Dimensions { width: stuck_width, height }
      more.outcomes.push((size, :prevented(Obstacle { at, direction: :vertical })))
    }
  }

  // This is taken first, since every later job waits for it.
  if not resizer.is_done() { more.jobs.push(:next_width(resizer)) }
  more
}

fn with_heights<T: Owned>(
  take turned: Wallpaper,
  sizes: [Dimensions],
  finish: pure fn(Viewed) -> T,
) -> List<(Dimensions, Outcome<T>)> {
  width = turned.height
  heights = sizes.filter(size => size.width == width).map(size => size.height)
  var resizer = Resizer.new(turned, heights), outcomes = List<(Dimensions, Outcome<T>)>()
  loop {
    (height, attempt) = resizer.next(finish) else break
    outcome: Outcome<T> = match take attempt {
      :made(finished) => :made(finished)
      :stuck(stuck_height) => :prevented(Obstacle {
        at: Dimensions { width, height: stuck_height },
        direction: :horizontal,
      })
    }

    outcomes.push((Dimensions { width, height }, outcome))
  }

  outcomes
}
