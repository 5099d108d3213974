// What's known of the columns that the rest of a line needs, when not all of it has been read.

// `most` is none if no place where the line could end is known.
pub data Bounds { least: Int = 0, most: Int? = none }

pub spec fn Bounds.hold(self, columns: Int) -> Bool {
  @least <= columns and if @most is some(most) { columns <= most }
}

// The bounds where a line ends.
pub fn Bounds.zero() -> Bounds { Bounds { most: 0 } }

pub fn Bounds.plus(self, width: Int) -> Bounds {
  Bounds { least: @least + width, most: @most.map(most => most + width) }
}

// The bounds for a line that can go either way.
pub fn Bounds.narrower(self, other: Bounds) -> Bounds {
  most = if @most is some(a) and other.most is some(b) { min(a, b) } else { @most else other.most }
  Bounds { least: min(@least, other.least), most }
}
