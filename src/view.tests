// A Session runs the view with no terminal.
import ./page

test "the page is shown as a tree, and the arrows move through it" {
  var app = App.new(page.parse("<body><p id=a><b></b></p></body>"))
  var session = ui.Session.new((40, 10))
  session.send_keys("\x1b[B")
  frame = session.render((edit provider) => with ui.View = edit provider { show(edit app) })
  expect frame.text().lines()[..3].map(line => line.trim_end()) == ["body", "  p#a", "    b"]
  expect ui.highlighted_text(frame).trim() == "p#a"
}
