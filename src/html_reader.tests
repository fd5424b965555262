import ./page_builder { NotWellFormed }

// Lists each element's label after a dash for each of its ancestors.
fn outline(source: Str) -> Text {
  parse(source).elements.map(element => "-".repeat(element.depth) + element.label()).join(" ")
}

test "elements are listed in document order, below their parents" {
  source =
    "<!doctype html><html><body id=b><P class=' x\ty'>a<br>b</P><!-- <i> --><hr></body></html>"
  expect outline(source) == "html -body#b --p.x.y ---br --hr"
  expect parse(source).elements.map(element => element.parent) == [none, 0, 1, 2, 1]
}

test "an element has its own text, and the lines of its start tag" {
  element = parse("<div>\n<p\n  id=a>x &amp; <b>y</b>z</p></div>").elements[1]
  expect element.text == "x & z" and element.line == 2 and element.text_line == 3
}

test "XHTML's empty elements are read" {
  source = `<?xml version="1.0"?><html><script src="a"/><div/><br></br><p>a</p></html>`
  expect outline(source) == "html -script -div -br -p"
}

test "what's in a script or a template is no part of the tree" {
  expect outline("<p><script>a<b</script><template><i><b></b></i></template><u></u></p>")
    == "p -script -template -u"
}

test "a page that isn't well formed is refused, with the line" {
  expect parse("<div>\n<p>\n</div>") fails NotWellFormed {
    line: 3,
    message: "found </div>, but <p> from line 2 is still open",
  }

  expect parse("<div>\n<p>") fails NotWellFormed { line: 2, message: "<p> is never closed" }
  expect parse("<p></p></p>") fails NotWellFormed { line: 1, message: "</p> closes nothing" }
  expect parse("<p></p>\n<b></b>") fails NotWellFormed {
    line: 2,
    message: "<b> is outside the root element",
  }

  expect parse("words") fails NotWellFormed { line: 1, message: "there are no elements" }
}

table Piece | text: Str {
  open_div  | "<div>"
  close_div | "</div>"
  open_p    | "<p class=a>"
  close_p   | "</p>"
  line      | "<br/>"
  words     | "é &amp; \n"
}

test "any markup is either refused or has one root" (pieces: List<Piece>, noise: Text) {
  source = "<html>" + pieces.map(piece => piece.text).join("") + noise + "</html>"
  page = parse(source) catch NotWellFormed(_) { return }
  expect page.elements.count(element => element.parent is none) == 1
}
