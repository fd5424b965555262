// Hiding what a shorthand only resets, and showing it with `a`.
import ./tester {
  Tester, body, down, escape, first_columns, headings, marked_names, property_names, selection,
  title, up,
}

const body_font = `body{font:16px/1.5 Georgia, serif}`

test "what a font only resets is counted in one row, after the properties and before the children" {
  var tester = Tester.at_paragraph(body_font)
  font = "    ✓ font: 16px/1.5 Georgia, serif | (0,0,1) body | wins | page.html:1"
  titles: List<Text> = ["font-family: Georgia, serif", "font-size: 16px", "line-height: 1.5"]
  more = "Only reset: 16 more (press a)"
  expect tester.rows()
    == titles.flat_map(heading => [heading, "  ↑ inherited from body", font]) + [more]
  expect tester.rows("p")
    == titles.flat_map(heading => [heading, font]) + [more, "Children", "  p | “x” | page.html:1"]
}

test "pressing a shows the resets on every element, even one that's gone back to, and hides them again" {
  var tester = Tester.at_paragraph(body_font)
  var frame = tester.press(down.repeat(3) + "a")
  expect property_names(body(frame)).size == 19 and body(frame).size == 57
  expect not frame.text().contains("Only reset") and selection(frame) == "font-size: 16px"
  expect property_names(tester.rows("p")).size == 19
  frame = tester.press("a" + escape)
  expect title(frame) == "html › body › p" and selection(frame) == "font-size: 16px"
  expect property_names(body(frame)) == ["font-family", "font-size", "line-height"]
}

test "showing or hiding resets keeps the selected row if it's there, and otherwise goes to the top" {
  var tester = Tester.at_paragraph(body_font)
  top = "font-family: Georgia, serif"
  expect selection(tester.press(down.repeat(9))) == "Only reset: 16 more (press a)"
  expect selection(tester.press("\ra")) == top
  expect selection(tester.press(down.repeat(6))) == "font-stretch: normal"
  expect selection(tester.press("paa" + escape)) == "font-stretch: normal"
  expect selection(tester.press(each("a", "pa" + escape))) == top

  // Each property has this same row, so it's known by the heading above it.
  expect selection(tester.press(down.repeat(7) + "a")) == "↑ inherited from body"
  expect selection(tester.press(up)) == "line-height: 1.5"
}

table Resets | css: Str                                     | listed: Str                                    | unlisted: Int {
  normal     | `p{font:italic normal 12px/normal serif}`    | "font-family font-size font-style line-height" | 15
  beaten     | `p{font:12px serif; font-weight:bold}`       | "font-family font-size font-weight"            | 16
  overridden | `body{font:12px serif} p{font-style:italic}` | "font-family font-size font-style"             | 16
  side       | `p{border-top:none}`                         | "border-top-style"                             | 2
}

test "a property is listed if a shorthand has a word for it, or it has another declaration" {
  resets = each(Resets.all)
  var tester = Tester.at_paragraph(resets.css)
  expect property_names(tester.rows()).join(" ") == resets.listed
  expect tester.rows().last() == "Only reset: {resets.unlisted} more (press a)"
  expect property_names(tester.rows("a")).size == resets.listed.words().count() + resets.unlisted
}

test "a background and a border list what they have words for" {
  var tester = Tester.at_paragraph(`p{background:white; border:1px solid; margin:0}`)
  sides = ["bottom", "left", "right", "top"]
  expect property_names(tester.rows())
    == ["background-color"]
      + sides.flat_map(side => ["border-{side}-style", "border-{side}-width"])
      + sides.map(side => "margin-{side}")
  expect tester.rows().last() == "Only reset: 17 more (press a)"
}

test "a reset that lost isn't under its property, until that's opened" {
  var tester = Tester.at_paragraph(`p{font:12px serif; font-weight:bold}`)
  bold = "    ✓ bold | (0,0,1) p | wins | page.html:1"
  expect tester.rows()[4..] == ["font-weight: bold", bold, "Only reset: 16 more (press a)"]
  expect tester.rows(down.repeat(4) + "\r" + each("", "a"))[2..]
    == [bold, "    ✗ font: 12px serif | (0,0,1) p | earlier | page.html:1"]

  // Only an element's screen takes the key.
  expect tester.rows(escape).size == 7
}

test "an inherited reset that lost isn't under its property" {
  var tester = Tester.at_paragraph(`body{font:12px serif} p{font-style:italic}`)
  expect tester.rows()[6..] == [
    "font-style: italic",
    "    ✓ italic | (0,0,1) p | wins | page.html:1",
    "Only reset: 16 more (press a)",
  ]
}

test "pressing a changes nothing where nothing is reset" {
  (css, count) =
    each((`p{font:inherit}`, 19), (`p{font:caption}`, 19), (`p{background:url(a.png)}`, 9))
  var tester = Tester.at_paragraph(css)
  frame = tester.press(down)
  expect property_names(body(frame)).size == count and not frame.text().contains("Only reset")
  after = tester.press("a")
  expect after.text() == frame.text() and selection(after) == selection(frame)
}

test "the Only reset row says that a property that it counts has something left out" {
  var tester = Tester.at_paragraph(`body{font:12px serif} @media screen{p{font-weight:bold}}`)
  expect property_names(tester.rows()) == ["font-family", "font-size"]
    and marked_names(tester.rows()) == []
  expect tester.rows().last() == "Only reset: 17 more, 1 with something left out (press a)"
  expect marked_names(tester.rows("a")) == ["font-weight"]
}

test "the Only reset row doesn't count a listed property's mark" {
  var tester = Tester.at_paragraph(`body{font:12px serif} @media screen{p{font-size:9px}}`)
  expect tester.rows().has("font-size: 12px (1 left out)")
  expect tester.rows().last() == "Only reset: 17 more (press a)"
}

test "the Only reset row counts a property once, whatever is left out of it" {
  (css, count) = each(
    (
      `body{font:12px serif} body:hover{font-weight:bold; font-style:italic} p{font-weight:heavy}`,
      2,
    ),
    (`@import "x.css"; body{font:12px serif}`, 17),
  )
  var tester = Tester.at_paragraph(css)
  expect tester.rows().last() == "Only reset: 17 more, {count} with something left out (press a)"
}

test "the property whose inherited value led to a screen is listed, even if it's only reset" {
  var tester = Tester.at_paragraph(`body{font:12px serif} p{font-style:inherit}`)
  expect first_columns(tester.rows()[6..9])
    == ["font-style: normal", "    ✓ inherit", "  ↑ inherited from body"]

  font = "    ✓ font: 12px serif | (0,0,1) body | wins | page.html:1"
  titles: List<Text> = ["font-style: normal", "font-family: serif", "font-size: 12px"]
  expected = titles.flat_map(heading => [heading, font])
    + ["Only reset: 16 more (press a)", "Children", "  p | “x” | page.html:1"]
  expect tester.rows(down.repeat(8) + "\r") == expected
  expect tester.rows("a")[..2] == expected[..2] and tester.rows("a") == expected
  expect title(tester.press(down + "\r")) == "Rule at page.html:1: body"
  expect tester.rows(escape) == expected

  rows = tester.rows(each(escape + "p", "t" + up + "\r"))
  expect title(tester.press("")) == "html › body"
    and property_names(rows) == ["font-family", "font-size"]
  expect rows.has("Only reset: 17 more (press a)")
}

test "a beaten inherited reset leads to its property, which stays when resets are hidden again" {
  var tester = Tester.at_paragraph(`body{font:12px serif} p{font-style:italic}`)
  beaten = (try tester.rows("a").find("font-style: italic")) + 2
  expect selection(tester.press(down.repeat(beaten))).ends_with("only inherited from body")
  frame = tester.press("\r")
  expect title(frame) == "html › body" and body(frame)[0] == "font-style: normal"
  expect headings(tester.rows("a")) == [
    "font-style: normal",
    "font-family: serif",
    "font-size: 12px",
    "Only reset: 16 more (press a)",
    "Children",
  ]
}

test "the key a is a letter while a selector is being typed" {
  var tester = Tester.at_paragraph(`p{border-top:none}`)
  expect title(tester.press("/a")).starts_with("Selector: pa")
  expect tester.rows("\x7f\r\r").last() == "Only reset: 2 more (press a)"
}
