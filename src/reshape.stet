// Makes a wallpaper at each requested size.
import parallel
import ./areas
import ./dimensions { Dimensions, Side, is_affordable }
import ./obstacle { Obstacle }
import ./shortcuts
import ./wallpaper { Viewed, Wallpaper }
import ./widths { Resizer }

pub type Outcome<T> = made(T) | prevented(Obstacle)

// Changes the width and then the height. Where protection prevents that, it tries the other order,
// since a change of height can open a way between protected areas.
//
// Each picture is passed to `finish` as soon as it's made, transposed. At most `threads` jobs run
// at once. `unscaled` is the size that the picture was read at, which the limit goes by.
pub fn reshape<T: Owned>(
  take picture: Wallpaper,
  unscaled: ProofOnly<Dimensions>,
  sizes: [Dimensions],
  threads: Int,
  finish: pure fn(Viewed) -> T,
) -> Map<Dimensions, Outcome<T>> {
  require threads > 0
  proved require picture.size().fits_in(unscaled)
  proved require every size in sizes { is_affordable(unscaled, size) }

  subjects = areas.measure(picture)
  routes = Map.of(sizes, size => (size, shortcuts.route_for(subjects, picture.size(), size)))
  to_carve = sizes.filter(size => routes[size] is not :foreseen(_))
  may_retry = sizes.filter(size => routes[size] is :either_order)

  protected_count = picture.with_view(view => view.protected_count())
  var outcomes = carve(picture, to_carve, may_retry, threads, transposed => {
    finish(checked(transposed, protected_count))
  })

  for size, route in routes {
    if route is :foreseen(obstacle) { outcomes[size] = :prevented(obstacle) }
  }

  outcomes
}

// No seam has a protected pixel. This makes sure that none was lost in the steps around them.
fn checked(picture: Viewed, protected_count: Int) -> read Viewed {
  if picture.protected_count() != protected_count { panic("a protected pixel was lost or added") }
  picture
}

// Carves each size with its width first. One that's prevented, and is among `may_retry`, is then
// carved with its height first. If that's prevented too, the first obstacle is the one that's kept.
fn carve<T: Owned>(
  take picture: Wallpaper,
  sizes: [Dimensions],
  may_retry: [Dimensions],
  threads: Int,
  finish: pure fn(Viewed) -> T,
) -> Map<Dimensions, Outcome<T>> {
  if may_retry.is_empty() { return width_first(picture, sizes, threads, finish) }

  spare = picture.duplicate()
  var outcomes = width_first(picture, sizes, threads, finish)
  retries = may_retry.filter(size => outcomes[size] is :prevented(_))
  for (size, made) in take height_first(spare, retries, threads, finish) {
    outcomes[size] = :made(made)
  }

  outcomes
}

// Returns just the sizes that this order reaches.
fn height_first<T: Owned>(
  picture: Wallpaper,
  sizes: [Dimensions],
  threads: Int,
  finish: pure fn(Viewed) -> T,
) -> List<(Dimensions, T)> {
  var reached = List<(Dimensions, T)>()
  if sizes.is_empty() { return reached }
  outcomes = width_first(
    picture.transposed(),
    sizes.map(size => size.transposed()),
    threads,
    upright => upright.transposed().with_view(finish),
  )

  for size, outcome in take outcomes {
    if take outcome is :made(made) { reached.push((size.transposed(), made)) }
  }

  reached
}

// Sizes share the work on their widths. As soon as a width is reached, its heights are a job of
// their own. A left-to-right seam is a top-to-bottom one of the transposed picture.
type Job = next_width(Resizer) | heights(Wallpaper)

type Agenda<T> { jobs: List<Job>, outcomes: List<(Dimensions, Outcome<T>)> = [] }

fn width_first<T: Owned>(
  take picture: Wallpaper,
  sizes: [Dimensions],
  threads: Int,
  finish: pure fn(Viewed) -> T,
) -> Map<Dimensions, Outcome<T>> {
  height = picture.height
  first = Resizer.new(picture, sizes.map(size => size.width))
  done = parallel.work_through(
    Agenda<T> { jobs: [:next_width(first)] },
    threads,
    (edit agenda) => agenda.jobs.pop(),
    (take job) => match take job {
      :next_width(resizer) => next_width<T>(resizer, sizes, height)
      :heights(transposed) => Agenda { jobs: [], outcomes: with_heights(transposed, sizes, finish) }
    },
    (edit agenda, take more) => {
      agenda.jobs.append(take more.jobs)
      agenda.outcomes.append(take more.outcomes)
    },
  )

  var outcomes = Map<Dimensions, Outcome<T>>()
  for (size, outcome) in take done.outcomes { outcomes[size] = outcome }
  outcomes
}

fn next_width<T: Owned>(take resizer: Resizer, sizes: [Dimensions], height: Side) -> Agenda<T> {
  var more = Agenda<T> { jobs: [] }
  (width, attempt) = resizer.next(view => view.transposed()) else return more
  match take attempt {
    :made(transposed) => more.jobs.push(:heights(transposed))
    :stuck(stuck_width) => for size in sizes.filter(size => size.width == width) {
      at = Dimensions { width: stuck_width, height }
      more.outcomes.push((size, :prevented(Obstacle { at, direction: :vertical })))
    }
  }

  // This is taken first, since every later job waits for it.
  if not resizer.is_done() { more.jobs.push(:next_width(resizer)) }
  more
}

fn with_heights<T: Owned>(
  take transposed: Wallpaper,
  sizes: [Dimensions],
  finish: pure fn(Viewed) -> T,
) -> List<(Dimensions, Outcome<T>)> {
  width = transposed.height
  heights = sizes.filter(size => size.width == width).map(size => size.height)
  var resizer = Resizer.new(transposed, heights), outcomes = List<(Dimensions, Outcome<T>)>()
  loop {
    (height, attempt) = resizer.next(finish) else break
    outcome: Outcome<T> = match take attempt {
      :made(finished) => :made(finished)
      :stuck(stuck_height) => :prevented(Obstacle {
        at: Dimensions { width, height: stuck_height },
        direction: :horizontal,
      })
    }

    outcomes.push((Dimensions { width, height }, outcome))
  }

  outcomes
}
