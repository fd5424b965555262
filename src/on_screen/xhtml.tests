// What the screens show of an XHTML page, where that differs from HTML.
import ../document
import ./tester { Tester, detail, headings, property_names, title }

table Wrapping | file: Str | gap: Str | is_one_space: Bool {
  lf           | "p.xht"   | "\n"     | true
  cr_lf        | "p.xht"   | "\r\n"   | true
  tab          | "p.xht"   | "\t"     | true
  reference    | "p.xht"   | "&#10;"  | false
  indented     | "p.xht"   | "\n "    | false
  in_html      | "p.html"  | "\n"     | false
}

test "in XHTML, a line break or a tab that's written in an attribute is one space" {
  wrapping = each(Wrapping.all)
  (file, css) = (wrapping.file, `p{color:red} [title="a b"]{color:green}`)
  page = "<html><style>{css}</style><p title=\"a{wrapping.gap}b\">x</p></html>"
  var tester = Tester.at("p", page, file)
  if wrapping.is_one_space {
    expect tester.rows() == [
      "color: green ██",
      "    ✓ green | (0,1,0) [title=\"a b\"] | wins | {file}:1",
      "    ✗ red | (0,0,1) p | fewer classes | {file}:1",
    ]
  } else {
    expect tester.rows() == ["color: red ██", "    ✓ red | (0,0,1) p | wins | {file}:1"]
  }
}

test "in XHTML, a style attribute that's wrapped in a string keeps its declarations and lines" {
  page = `
    <html><style>body{color:red}</style><body><p style="font-family:'Times New
    Roman'; color:green">x</p>
    <b>y</b></body></html>
    `
  var tester = Tester.at("p", page, "p.xht")
  expect tester.rows() == [
    "color: green ██",
    "    ✓ green | style attribute | wins | p.xht:2",
    "    ✗ red | only inherited from body",
    "font-family: 'Times New Roman'",
    "    ✓ 'Times New Roman' | style attribute | wins | p.xht:1",
  ]
  expect tester.rows("u") == []
  expect detail(tester.press("/\x7fb\r")) == "<b> at p.xht:3"
}

test "in XHTML, a reference is the character that it numbers, and no attribute hides another" {
  (selector, attributes) = each(
    (`[title="\85"]`, `title="&#133;"`),
    (`[title=b]`, `TITLE="a" title="b"`),
    (`[TITLE=a]`, `TITLE="a" title="b"`),
    (`.b`, `CLASS="a" class="b"`),
  )
  page = "<html><style>{selector}\{color:green}</style><p {attributes}/></html>"
  var tester = Tester.at("p", page, "p.xht")
  expect tester.rows()[0] == "color: green ██"
}

test "in XHTML, an element's name needn't begin with an ASCII letter" {
  name = each("élève", "_a", "名前")
  css = "doc\{color:red} {name}\{color:green}"
  page = "<doc><style>{css}</style><{name}><p>x</p></{name}></doc>"
  var tester = Tester.at("p", page, "p.xml")
  expect title(tester.press("")) == "doc › {name} › p"
  expect tester.rows()[..2] == ["color: green ██", "  ↑ inherited from {name}"]
  expect title(tester.press("/\x7f{name}")).ends_with(" 1 match")
}

test "in XHTML, the root's name needn't begin with an ASCII letter" {
  page = `<名前><style>名前{color:green}</style><p>x</p></名前>`
  var tester = Tester.at("p", page, "p.xml")
  expect tester.rows()[..2] == ["color: green ██", "  ↑ inherited from 名前"]
}

test "in HTML, a tag whose name doesn't begin with an ASCII letter is only text" {
  page = `<html><style>html{color:green} élève{color:red}</style><élève><p>x</p></élève></html>`
  var tester = Tester.at("p", page, "p.html")
  expect tester.rows()[..2] == ["color: green ██", "  ↑ inherited from html"]
}

test "of ID and id, XHTML goes by the one in lower case and keeps both, and HTML has just the first" {
  page = `<html><style>#a{top:1px} #b{left:1px} [id=a]{right:1px}</style><p ID="a" id="b"/></html>`
  (file, path, listed) =
    each(("p.xht", "html › p#b", "left right"), ("p.html", "html › p#a", "right top"))
  var tester = Tester.at("p", page, file)
  expect title(tester.press("")) == path and property_names(tester.rows()).join(" ") == listed
}

test "an xml-stylesheet instruction that's skipped for its media is left out of what it declares" {
  page = `
    <?xml-stylesheet href="a.css" media="print"?>
    <html><style>p{color:green; top:0}</style><p/></html>
    `
  var tester = Tester.new(document.parse("p.xht", page, _ => `p{color:red}`))
  expect headings(tester.rows("/p\r\r")) == ["color: green ██ (1 left out)", "top: 0"]
  expect tester.rows("u") == ["<?xml-stylesheet> a.css | media=“print” isn't supported | p.xht:1"]
}
