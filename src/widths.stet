// Makes a picture narrower or wider, by removing or duplicating top-to-bottom seams.
import ./band
import ./carver { Carver, Options }
import ./dimensions { Side }
import ./wallpaper { Viewed, Wallpaper }

// `stuck` has the width at which every seam crossed a protected pixel.
pub type Attempt<T> = made(T) | stuck(Side)

// Makes a picture at each of several widths. They all use the first seams of one sequence, so a
// dozen widths take as long as the one that needs most seams.
pub type Resizer {
  original_width: Side,
  protected_count: Int,
  todo: List<Side>,      // The one that needs fewest seams is last.
  carver: Carver?,       // It's none if no width needs a seam.
  original: Wallpaper?,  // It's kept only while a width needs it.

  // The widths that this round can't reach all get the same seams, and go on from there.
  farther: List<Side> = [],
  widened: Wallpaper? = none,
}

pub fn Resizer.new(take picture: Wallpaper, widths: [Side]) -> Resizer {
  (original_width, protected_count) =
    (picture.width, picture.with_view(view => view.protected_count()))
  todo = Set.of(widths).keys().sorted_by(width => -seams_for(original_width, width))
  if todo.all(width => width == original_width) {
    return Resizer { original_width, protected_count, todo, carver: none, original: picture }
  }

  grows = todo.any(width => width > original_width)
  original = if grows { some(picture.duplicate()) } else { none }
  carver = Carver.new(picture, Options { band: band.Options { keeps_origins: grows } })
  Resizer { original_width, protected_count, todo, carver, original }
}

// A round duplicates at most half of the columns. If it took them all, it would stretch the subject
// as much as the background.
fn seams_for(original: Side, width: Side) -> Size {
  // No round overshoots, and each makes progress unless protection stops it.
  claim result <= (width - original).abs(), (result == 0) == (width == original)

  if width <= original { original - width } else { min(width - original, max(original / 2, 1)) }
}

// Returns one of the widths, with what `use` makes of the picture at that width, until there are
// none left.
pub fn Resizer.next<T: Owned>(edit self, use: fn(Viewed) -> T) -> (Side, Attempt<T>)? {
  while @todo.pop() is some(width) {
    attempt = @attempt(width, use)
    if @todo.all(later => later <= @original_width) and edit @carver is some(carver) {
      carver.forget_origins()
      @original = none
    }

    if @todo.is_empty() {
      @carver = none
      if @widened.take() is some(widened) { self = Resizer.new(widened, @farther.take()) }
    }

    if take attempt is some(outcome) { return (width, outcome) }
  }

  none
}

pub fn Resizer.is_done(self) -> Bool { @todo.is_empty() }

// Returns none if the width has to wait for the next round.
fn Resizer.attempt<T: Owned>(edit self, width: Side, use: fn(Viewed) -> T) -> Attempt<T>? {
  edit carver = @carver else {
    unchanged = @original else panic("without a carver, the original is kept")
    return some(:made(unchanged.with_view(use)))
  }

  while @original_width - carver.width < seams_for(@original_width, width) {
    if not carver.take_seam() { break }
  }

  (taken, protected_count) = (@original_width - carver.width, @protected_count)
  if width == carver.width {
    return some(:made(carver.with_view(view => use(checked(view, protected_count)))))
  }

  if width < @original_width or taken == 0 { return some(:stuck(carver.width)) }
  original = @original else panic("the original is kept for a wider picture")
  if @original_width + taken == width {
    return some(
      :made(carver.widened(original).with_view(view => use(checked(view, protected_count))))
    )
  }

  if @widened is none {
    widened = carver.widened(original)
    widened.with_view(view => { _ = checked(view, protected_count) })
    @widened = widened
  }

  @farther.push(width)
  none
}

// The tables never offer a protected pixel. This makes sure, from the mask itself: a seam that took
// one would leave fewer, or more if it was duplicated.
fn checked(picture: Viewed, protected_count: Int) -> read Viewed {
  if picture.protected_count() != protected_count { panic("a seam took a protected pixel") }
  picture
}
