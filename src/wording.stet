// Turns a screen's rows into styled text.
import extra/tui { Run, Style }
import ./page { Element, Page }
import ./screens { Row }

pub const muted = Style { dim: true }
pub const warning = Style { color: :yellow }
const plain = Style {}
const matched = Style { color: :green, bold: true }

// A deeper element shows its depth as a number, so that it stays on the screen.
const max_indent = 16
const preview_bytes = 60

fn run(text: Str, style: Style = Style {}) -> Run { Run { text, style } }

// The start of an element's own text, to recognize it by.
fn preview(element: Element) -> Text {
  text = element.text.trim()
  if text.is_empty() or element.tag is "style" | "script" { return "" }
  start = text.first_bytes(preview_bytes).words().list().join(" ")
  if text.size > preview_bytes { "  “{start}…”" } else { "  “{start}”" }
}

fn branch(element: Element, is_match: Bool) -> List<Run> {
  indent = "  ".repeat(min(element.depth, max_indent))
  depth = if element.depth > max_indent { "{element.depth}: " } else { "" }
  [
    run(indent + depth, muted),
    run(element.label(), if is_match { matched } else { plain }),
    run(if is_match { " ●" } else { "" }, matched),
    run(preview(element), muted),
  ]
}

pub fn runs_of(page: Page, row: Row) -> List<Run> {
  match row {
    :branch(at, is_match) => branch(page.elements[at], is_match)
  }
}
