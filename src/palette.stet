// The colors that the screens share.
import extra/tui { Color, Style }
import ./cast { Cat }

pub const plain = Style {}
pub const faint = Style { dim: true }
pub const strong = Style { bold: true }
pub const chosen = Style { reverse: true }
pub const bad = Style { color: :red, bold: true }
pub const timber = Style { color: :yellow, bold: true }
pub const good = Style { color: :green }

// The background of an hour in which there was a standoff.
pub const standoff = Color.numbered(52)

// Each cat has a color, which is also the color of its scent.
pub table coat(cat: Cat) -> Color {
  :admiral => :numbered(33)
  :biscuit => :numbered(178)
  :clem    => :numbered(208)
  :duchess => :numbered(170)
  :eric    => :numbered(37)
  :fig     => :numbered(105)
}

pub fn for_cat(cat: Cat) -> Style { Style { color: coat(cat), bold: true } }
