// Makes a wallpaper at each requested size.
import parallel
import ./dimensions { Dimensions }
import ./grid { Grid, Side }
import ./wallpaper { Color, Wallpaper }
import ./widths { with_widths }

pub table Direction | words: Str {
  vertical          | "top-to-bottom"
  horizontal        | "left-to-right"
}

// The picture had got to this size when every seam in one direction crossed a protected pixel.
pub data Obstacle { at: Dimensions, direction: Direction }

pub type Outcome = made(Grid<Color>) | prevented(Obstacle)

// Changes the width and then the height. Where protection prevents that, it tries the other order,
// since a change of height can open a way between protected areas.
pub fn reshape(picture: Wallpaper, sizes: [Dimensions]) -> Map<Dimensions, Outcome> {
  var outcomes = width_first(picture, sizes)
  retries = sizes.filter(size => {
    outcomes[size] is :prevented(_)
      and size.width != picture.width()
      and size.height != picture.height()
  })

  if retries.is_empty() { return outcomes }
  for size, outcome in width_first(picture.transposed(), retries.map(size => size.transposed())) {
    if outcome is :made(colors) { outcomes[size.transposed()] = :made(colors.transposed()) }
  }

  outcomes
}

// Sizes share the work on their widths. Then each width's heights are a job of their own.
fn width_first(picture: Wallpaper, sizes: [Dimensions]) -> Map<Dimensions, Outcome> {
  widths = Set.of(sizes.map(size => size.width)).keys()
  attempts = with_widths(picture, widths)
  by_width = parallel.map(widths, width => {
    heights = Set.of(sizes.filter(size => size.width == width).map(size => size.height)).keys()
    match attempts[width] {
      :made(resized) => with_heights(resized, heights)
      :stuck(stuck_width) => {
        at = Dimensions { width: stuck_width, height: picture.height() }
        heights.map(height => (height, Outcome.prevented(Obstacle { at, direction: :vertical })))
      }
    }
  })

  var outcomes = Map<Dimensions, Outcome>()
  for i, results in take by_width {
    for (height, outcome) in take results {
      outcomes[Dimensions { width: widths[i], height }] = outcome
    }
  }

  outcomes
}

// A left-to-right seam is a top-to-bottom one of the transposed picture.
fn with_heights(picture: Wallpaper, heights: [Side]) -> List<(Side, Outcome)> {
  if heights == [picture.height()] { return [(picture.height(), :made(picture.colors))] }
  with_widths(picture.transposed(), heights).map((height, attempt) => match attempt {
    :made(turned) => (height, Outcome.made(turned.colors.transposed()))
    :stuck(stuck_height) => {
      at = Dimensions { width: picture.width(), height: stuck_height }
      (height, Outcome.prevented(Obstacle { at, direction: :horizontal }))
    }
  })
}
