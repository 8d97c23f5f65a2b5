import extra/tui { Style }

pub const plain = Style {}
pub const muted = Style { dim: true }
pub const strong = Style { bold: true }
pub const done = Style { color: :green }
pub const attention = Style { color: :yellow, bold: true }
pub const alarm = Style { color: :red, bold: true }

pub fn attention_if(is_needed: Bool) -> Style {
  if is_needed { attention } else { plain }
}
