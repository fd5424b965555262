// What the screens show of a shorthand whose value is split, and of one whose value can't be.
import ./tester { Tester, headings, title }

test "a font whose size is math or has a sign is valid, but isn't split" {
  font = each("math serif", "+12px serif")
  var tester = Tester.at_paragraph("p\{font:{font}}")
  listed = headings(tester.rows())
  expect listed.size == 19 and listed.all(row => row.ends_with(": as set by font: {font}"))
  expect title(tester.press("u")) == "Nothing is unsupported or was skipped"
}

test "a font whose size is another keyword is split" {
  var tester = Tester.at_paragraph(`p{font:large serif}`)
  expect headings(tester.rows())
    == ["font-family: serif", "font-size: large", "Only reset: 17 more (press a)"]
}

test "a background or a border with a system color isn't split" {
  (declaration, count) = each(("background: Canvas", 9), ("border-top: 1px solid ButtonFace", 3))
  var tester = Tester.at_paragraph("p\{{declaration}}")
  listed = headings(tester.rows())
  expect listed.size == count and listed.all(row => row.ends_with(": as set by {declaration}"))
}

test "a background that's currentColor is split" {
  var tester = Tester.at_paragraph(`p{background:currentColor}`)
  expect headings(tester.rows())
    == ["background-color: currentColor", "Only reset: 8 more (press a)"]
}
