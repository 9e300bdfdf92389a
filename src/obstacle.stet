// Where protection stopped the carving of a size.
import ./dimensions { Dimensions }

pub table Direction | words: Str {
  vertical          | "top-to-bottom"
  horizontal        | "left-to-right"
}

// The picture had got to this size when every seam in one direction crossed a protected pixel.
pub data Obstacle { at: Dimensions, direction: Direction }
