// The styles that the screens share. None of them relies on color alone.
import extra/tui { Run, Style }

pub const plain = Style {}
pub const faded = Style { dim: true }
pub const heading = Style { bold: true }
pub const wanted = Style { color: :cyan, bold: true }
pub const good = Style { color: :green, bold: true }
pub const caution = Style { color: :yellow, bold: true }
pub const bad = Style { color: :red, bold: true }
pub const worn_out = Style { color: :red, dim: true }

pub fn run(text: Str, style: Style = plain) -> Run { Run { text, style } }
