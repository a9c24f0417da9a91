// The colors that the screens share. Each is backed by a mark or a word, for terminals without any.
import extra/tui { Style }

pub const plain = Style {}
pub const muted = Style { dim: true }
pub const heading = Style { bold: true }
pub const accent = Style { color: :cyan, bold: true }
pub const good = Style { color: :green }
pub const work = Style { color: :yellow }
pub const bad = Style { color: :red, bold: true }
pub const current = Style { color: :cyan, bold: true, underline: true }
