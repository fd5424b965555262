// Types into the built program, PROGRAM, on a terminal of its own. The page has 100,000 elements,
// a branch that's 2,000 deep, and 10,000 rules in a linked sheet, each with an invalid declaration.
// One skipped block is 100,000 deep. Other pages have a selector that's 32 deep, 10,000 fonts,
// 100,000 siblings, and as many elements, attributes and wrapped lines in XHTML.
import exec
import io
import net
import settings
import tasks
import extra/tui

fn write_files() {
  var markup = "<html><link rel=stylesheet href=big.css><body>\n"
  for row in 0..50_000 {
    markup.add("<p class=c{row % 10_000}><b>row {row}</b></p>\n")
  }

  markup.add("<div>".repeat(2000) + "<em>deep</em>" + "</div>".repeat(2000) + "</body></html>")
  io.save("page.html", markup)

  var css = `body { color: teal } div { margin: 0 } div:hover { color: red }`
  for class in 0..10_000 {
    css.add("\nbody .c{class} > b \{ color: navy; top: {class}px; color: bluish }")
  }

  css.add("@media screen \{".repeat(100_000) + "top: 0" + "}".repeat(100_000))

  io.save("big.css", css)
  io.save("last.css", `html > body { color: olive }`)
}

// Types `keys`, and plays the output on `screen`, a terminal emulator, until that shows `text`.
fn press(terminal: net.Conn, edit screen: tui.Pane, keys: Str, text: Str) {
  terminal.add(keys.bytes)
  while not screen.frame(0).text().contains(text) {
    output = tasks.limit_waits(30s, () => terminal.next()) catch _ { none }
    _ = screen.push(output else panic("it didn't show {text}, but {screen.frame(0).text()}"))
  }
}

fn press_quickly(terminal: net.Conn, edit screen: tui.Pane, keys: Str, text: Str) {
  start = Clock.monotonic()
  press(terminal, edit screen, keys, text)
  if Clock.monotonic() - start >= 1s { panic("it took a second or more to show {text}") }
}

fn program() -> Command { settings.program("PROGRAM") else panic("PROGRAM isn't set") }

// Starts the program, lets `use` type into it, and then quits.
fn with_program<E>(command: Command, use: fn(net.Conn, edit tui.Pane) fails E) {
  options = exec.Start {
    input: :terminal,
    output: :terminal,
    rows: 24,
    columns: 80,
    input_permit: exec.any_input(),
  }

  :started(child) = exec.start(command, options) else panic("it didn't start")
  terminal = Exec.stream(child, :input) else panic("it has no terminal")
  var screen = tui.Pane.new(80, 24, 0)
  use(terminal, edit screen)
  terminal.add("q".bytes)

  // Read to the end, since it can't end while the terminal's buffer is full.
  while tasks.limit_waits(10s, () => terminal.next()) is not none {}
  if not exec.wait_for_end(child) is :exited(0) { panic("it didn't end cleanly") }
}

fn browse_large_page(terminal: net.Conn, edit screen: tui.Pane) {
  press(terminal, edit screen, "", "10002 unsupported")
  press(terminal, edit screen, "/.c7 b", "5 matches")
  press(terminal, edit screen, "\r\r", "top: 7px (1 left out)")
  press(terminal, edit screen, "\x1b[B\r", "Matches 5 elements")
  press(terminal, edit screen, "/\x15div em\r\r", "color: olive ██ (1 left out)")
  press(terminal, edit screen, "\x1b[B", "2,001 levels up")
  press(terminal, edit screen, "\r", "html › body")
  press(terminal, edit screen, "r", "10,004 rules")
  press(terminal, edit screen, "u", ":hover isn't supported")
}

// The selector has to narrow the tree, open its last match and open its rule in a second each.
fn browse_siblings(selector: Str, matches: Str) {
  io.save("page.html", "<ul>" + "<li></li>".repeat(99_998) + "<li id=y></li><li id=z></li></ul>")
  io.save("last.css", "{selector} \{ color: teal }")
  with_program("{program()} page.html last.css", (terminal, edit screen) => {
    (start, last) = (selector[..selector.size - 1], selector[selector.size - 1..])
    press(terminal, edit screen, "", "Selector:")
    press(terminal, edit screen, "/{start}", start)
    press_quickly(terminal, edit screen, last, "{matches} matches")
    press(terminal, edit screen, "\r\x1b[F", "li#y")
    press_quickly(terminal, edit screen, "\r", "color: teal")
    press_quickly(terminal, edit screen, "\x1b[B\r", "Matches {matches} elements")
  })
}

// The rule's selector is nested as deep as one can be, which is the most stack that matching takes.
fn browse_nested() {
  io.save("page.html", "<div>".repeat(2000) + "<em></em>" + "</div>".repeat(2000))
  io.save(
    "last.css",
    ":is(div :not(:not(div :where(".repeat(8) + "em" + "))))".repeat(8) + ` { top: 1px }`,
  )
  with_program("{program()} page.html last.css", (terminal, edit screen) => {
    press(terminal, edit screen, "", "Selector:")
    press(terminal, edit screen, "/em\r\r", "top: 1px")
    press(terminal, edit screen, "\x1b[B\r", "Matches 1 element")
  })
}

// The list has 100,000 children, and 10,000 fonts that compete for each of 19 properties.
fn browse_resets() {
  io.save("page.html", "<ul>" + "<li></li>".repeat(100_000) + "</ul>")
  io.save("last.css", `ul, ul:hover { font: 1em a }`.repeat(10_000) + `li { font: 2em b }`)
  with_program("{program()} page.html last.css", (terminal, edit screen) => {
    press(terminal, edit screen, "", "Selector:")
    press(terminal, edit screen, "\r", "font-family: a (10000 left out)")
    press(terminal, edit screen, "\x1b[F\r", "Only reset: 17 more, 17 with something left out")
    press(terminal, edit screen, "a", "font-stretch: normal")
    press(terminal, edit screen, "\x1b[D", "<li> at page.html:1")
    press(terminal, edit screen, "a\r", "Only reset: 17 more")
  })
}

// The last element has 100,000 attributes, and its style is wrapped over 100,000 lines.
fn browse_xhtml() {
  attributes = List.filled_by(100_000, at => " a{at}='&#133;\t'").join("")
  style = "top: 0;\n".repeat(100_000) + "color: teal"
  io.save(
    "page.xht",
    "<名前>" + "<élève a='b\tc'/>".repeat(100_000) + "<_z{attributes} style='{style}'/></名前>",
  )
  io.save("last.css", "")
  with_program("{program()} page.xht last.css", (terminal, edit screen) => {
    press(terminal, edit screen, "", "Selector:")
    press(terminal, edit screen, "/élève[a='b c']", "100,000 matches")
    press(terminal, edit screen, "\x15_z\r\r\x1b[B", "color: teal } at page.xht:100001")
  })
}

fn main() {
  write_files()
  with_program("{program()} page.html last.css", browse_large_page)
  browse_nested()
  browse_resets()
  browse_xhtml()
  browse_siblings("li ~ li", "99,999")
  browse_siblings("li:nth-last-of-type(2n)", "50,000")
}
