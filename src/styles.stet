// Color only repeats what the words say, so nothing is lost without it.
import extra/tui { Style }

pub const plain = Style {}
pub const strong = Style { bold: true }
pub const muted = Style { dim: true }
pub const good = Style { color: :green }
pub const pending = Style { color: :yellow }
pub const alarm = Style { color: :red, bold: true }
