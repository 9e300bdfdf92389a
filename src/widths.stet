// Makes a picture narrower or wider, by removing or duplicating top-to-bottom seams.
import ./band
import ./carver { Carver, Options }
import ./dimensions { Side }
import ./wallpaper { Viewed, Wallpaper }

// `stuck` has the width at which every seam crossed a protected pixel.
pub type Attempt<T> = made(T) | stuck(Side)

// A picture needs no cost table if its only width is the one that it has.
type Source = unchanged(Wallpaper) | carved(Carver)

// Makes a picture at each of several widths. They all use the first seams of one sequence, so a
// dozen widths take as long as the one that needs most seams.
pub type Resizer {
  original_width: Side,
  todo: List<Side>,  // The one that needs fewest seams is last.
  source: Source,

  // The widths that this round can't reach all get the same seams, and go on from there.
  farther: List<Side> = [],
  widened: Wallpaper? = none,
}

pub fn Resizer.new(take picture: Wallpaper, widths: [Side]) -> Resizer {
  original_width = picture.width
  todo = Set.of(widths).keys().sorted_by(width => -seams_for(original_width, width))
  if todo.all(width => width == original_width) {
    return Resizer { original_width, todo, source: :unchanged(picture) }
  }

  growths =
    todo.filter(width => width > original_width).map(width => seams_for(original_width, width))
  options = Options { band: band.Options { seams_to_keep: growths.max() else 0 } }
  Resizer { original_width, todo, source: :carved(Carver.new(picture, options)) }
}

// A round duplicates at most half of the columns. If it took them all, it would stretch the subject
// as much as the background.
fn seams_for(original: Side, width: Side) -> Size {
  // No round overshoots, and each makes progress unless protection stops it.
  claim result <= (width - original).abs(), (result == 0) == (width == original)

  if width <= original { original - width } else { min(width - original, max(original / 2, 1)) }
}

// Returns one of the widths, with what `use` makes of the picture at that width, until there are
// none left.
pub fn Resizer.next<T: Owned>(edit self, use: fn(Viewed) -> T) -> (Side, Attempt<T>)? {
  while @todo.pop() is some(width) {
    attempt = @attempt(width, use)
    if @todo.all(later => later <= @original_width) and edit @source is :carved(carver) {
      carver.forget_seams()
    }

    if @todo.is_empty() and take @widened.take() is some(widened) {
      self = Resizer.new(widened, @farther.take())
    }

    if take attempt is some(outcome) { return (width, outcome) }
  }

  none
}

pub fn Resizer.is_done(self) -> Bool { @todo.is_empty() }

// Returns none if the width has to wait for the next round.
fn Resizer.attempt<T: Owned>(edit self, width: Side, use: fn(Viewed) -> T) -> Attempt<T>? {
  if @source is :unchanged(picture) { return some(:made(picture.with_view(use))) }
  :carved(carver) = edit @source else panic("that's the only other case")
  while @original_width - carver.width < seams_for(@original_width, width) {
    if not carver.take_seam() { break }
  }

  taken = @original_width - carver.width
  if width == carver.width { return some(:made(carver.with_view(use))) }

  if width < @original_width or taken == 0 { return some(:stuck(carver.width)) }
  if @original_width + taken == width { return some(:made(carver.widened().with_view(use))) }

  if @widened is none { @widened = carver.widened() }
  @farther.push(width)
  none
}
