// Presses keys and reads the screen, as a tester would. A Session runs the view with no terminal.
import extra/term_ui as ui
import extra/tui { Frame }
import ../app { App }
import ../document { Document }
import ../samples
import ../view

pub const up = "\x1b[A"
pub const down = "\x1b[B"
pub const right = "\x1b[C"
pub const left = "\x1b[D"
pub const escape = "\x1b"

pub data Tester { app: App, session: ui.Session }

// Starts in the tree.
pub fn Tester.new(take document: Document) -> Tester {
  Tester { app: App.new(document), session: ui.Session.new((100, 30)) }
}

// Starts on the first element that the selector finds, on a terminal with room for all its rows.
pub fn Tester.at(selector: Str, source: Str, name: Str = "page.html") -> Tester {
  var tester = Tester.new(samples.document_of(source, name: name))
  tester.session.resize((200, 100))
  _ = tester.press("/{selector}\r\r")
  tester
}

pub fn Tester.at_paragraph(css: Str) -> Tester { Tester.at("p", paragraph_page(css)) }

// A page with one sheet and one paragraph. `after_style` is any markup that comes between them.
pub fn paragraph_page(css: Str, attributes: Str = "", after_style: Str = "") -> Text {
  "<html><style>{css}</style>{after_style}<body><p {attributes}>x</p></body></html>"
}

pub fn Tester.press(edit self, keys: Str) -> Frame {
  @session.send_keys(keys, uses_alt: false)
  @session.render((edit provider) => with ui.View = edit provider { view.show(edit @app) })
}

pub fn Tester.rows(edit self, keys: Str = "") -> List<Text> { body(@press(keys)) }

pub fn title(frame: Frame) -> Text { frame.text().lines()[0].trim() }

// The lines that follow one of the screen's two separators.
fn below_separator(frame: Frame, number: Size) -> List<Text> {
  lines = frame.text().lines().map(line => copy line)
  lines.split_where(line => line.starts_with("──"))[number]
}

// The rows of the list, with each wide gap inside a row written as " | ".
pub fn body(frame: Frame) -> List<Text> {
  var rows = List<Text>()
  for line in below_separator(frame, 1) {
    indent = line[..line.size - line.trim_start().size]
    cells = line.split_text("  ").map(cell => cell.trim()).filter(cell => not cell.is_empty())
    if not cells.is_empty() { rows.push(indent + cells.join(" | ")) }
  }

  rows
}

pub fn selection(frame: Frame) -> Text { ui.highlighted_text(frame).words().list().join(" ") }

// The sentences below the list, without the line of keys.
pub fn detail(frame: Frame) -> Text {
  below_separator(frame, 2)[..view.detail_rows].join(" ").words().list().join(" ")
}

pub fn first_columns(rows: [Text]) -> List<Text> { rows.map(row => copy row.cut_text(" | ").0) }

// The rows that aren't indented under another.
pub fn headings(rows: [Text]) -> List<Text> { rows.filter(row => not row.starts_with(" ")) }

// The names of the properties that the rows list.
pub fn property_names(rows: [Text]) -> List<Text> {
  rows.filter_map(row => {
    (name, value) = row.cut(':')
    if value is none or name.contains(" ") { none } else { copy name }
  })
}

// The names of those that have something left out.
pub fn marked_names(rows: [Text]) -> List<Text> {
  property_names(rows.filter(row => row.ends_with(" left out)")))
}

// What a property's heading should be if it has this many items left out.
pub fn with_mark(heading: Str, left_out: Int) -> Text {
  if left_out > 0 { "{heading} ({left_out} left out)" } else { heading }
}
