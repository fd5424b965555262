// The layout of each screen, and the keys that lead between them. on_screen/ has the tests of what
// the screens say about each topic.
import ./on_screen/tester {
  Tester, body, detail, down, escape, left, paragraph_page, right, selection, title, up,
}
import ./samples

const sample = `
  <html>
    <body>
      <div id="main"><p class="note">Read <em>this</em></p></div>
      <p>Footer</p>
    </body>
  </html>
  `

const sample_css = `
  body { color: gray !important; font-size: 12px }
  #main p { color: navy }
  p.note, a:hover { color: teal }
  p { color: red !important; width: inherit }
  * > body { font-size: 14px }
  em, body { font-size: inherit }
  html body { font-size: 16px }
  `

fn on_sample(css: Str = sample_css) -> Tester { Tester.new(samples.document_of(sample, css)) }

test "the page is shown as a tree, and the arrows move through it" {
  var tester = on_sample()
  frame = tester.press(down + down)
  expect body(frame) == [
    "html",
    "  body",
    "    div#main",
    "      p.note | “Read”",
    "        em | “this”",
    "    p | “Footer”",
  ]
  expect selection(frame) == "div#main"
}

test "the tree narrows to the matches and their ancestors as a selector is typed" {
  var tester = on_sample()
  expect tester.press("/p").text().contains("2 matches")
  frame = tester.press(".note")
  expect body(frame) == ["html", "  body", "    div#main", "      p.note ● | “Read”"]
  expect selection(tester.press("\r")) == "p.note ● “Read”"
  expect selection(tester.press(up)) == "div#main"
  expect body(tester.press(escape)).size == 6
}

test "q is a letter while a selector is being typed" {
  var tester = on_sample()
  expect tester.press("/q").text().contains("0 matches") and not tester.session.has_quit()
  expect body(tester.press(escape + "q")).size == 6 and tester.session.has_quit()
}

test "an unsupported filter says so, and matches nothing" {
  var tester = on_sample()
  frame = tester.press("/p:hover")
  expect body(frame) == [] and frame.text().contains("matches nothing: :hover isn't supported")
}

test "a deep element stays on the screen" {
  var tester = Tester.new(samples.document_of("<b>".repeat(99) + "<i></i>" + "</b>".repeat(99)))
  expect selection(tester.press("/i\r")).starts_with("99: i ●")
}

test "the tree shows up to 60 bytes of an element's text, in whole characters" {
  (text, shown) =
    each(("é".repeat(30), "é".repeat(30)), ("a" + "é".repeat(30), "a" + "é".repeat(29) + "…"))
  var tester = Tester.new(samples.document_of("<p>{text}</p>"))
  expect tester.rows() == ["p | “{shown}”"]
}

test "an element shows each property's winner above those it beat" {
  var tester = on_sample()
  frame = tester.press("/.note\r\r")
  expect title(frame) == "html › body › div#main › p.note"
  expect body(frame) == [
    "color: red ██",
    "    ✓ red !important | (0,0,1) p | wins | a.css:4",
    "    ✗ navy | (1,0,1) #main p | not important | a.css:2",
    "    ✗ teal | (0,1,1) p.note | not important | a.css:3",
    "    ✗ gray !important | only inherited from body",
    "font-size: 16px",
    "  ↑ inherited from body",
    "    ✓ 16px | (0,0,2) html body | wins | a.css:7",
    "    ✗ inherit | (0,0,1) body | fewer tags | a.css:6",
    "    ✗ 14px | (0,0,1) * > body | fewer tags | a.css:5",
    "    ✗ 12px | (0,0,1) body | fewer tags | a.css:1",
    "width: its initial value",
    "    ✓ inherit | (0,0,1) p | wins, inherits | a.css:4",
    "Children",
    "  em | “this” | page.html:3",
  ]
}

test "a transparent color has no swatch" {
  var tester = Tester.at_paragraph(`p{color:transparent}`)
  expect tester.rows()[0] == "color: transparent"
}

test "an inherited value leads to the ancestor responsible, and Esc leads back" {
  var tester = on_sample()
  expect selection(tester.press("/em\r\r" + down.repeat(7))) == "↑ inherited from body"
  frame = tester.press("\r")
  expect title(frame) == "html › body" and selection(frame) == "font-size: 16px"
  expect selection(tester.press(escape)) == "↑ inherited from body"
  expect selection(tester.press(escape)) == "em ● “this”"
}

test "an element leads to its children and its parent" {
  var tester = on_sample()
  expect body(tester.press("\r"))[0] == "No declaration reaches this element."
  expect title(tester.press(down + down + "\r")) == "html › body"
  expect title(tester.press("p")) == "html"
  expect title(tester.press("t")).words().list().join(" ") == "Selector: 1 unsupported or skipped"
  expect title(tester.press("/em\r\rp")) == "html › body › div#main › p.note"
}

test "the right arrow opens a row, the left goes back a screen, and the root has no parent" {
  var tester = Tester.new(samples.document_of(paragraph_page(`body{color:green}`)))
  expect selection(tester.press(down.repeat(3))) == "p “x”"
  expect title(tester.press(right)) == "html › body › p"
  expect title(tester.press(down + right)) == "html › body"
  expect title(tester.press("p")) == "html" and title(tester.press("p")) == "html"
  expect title(tester.press(left)) == "html › body"
  frame = tester.press(left)
  expect title(frame) == "html › body › p" and selection(frame) == "↑ inherited from body"
  expect title(tester.press(left)) == "Selector:"
}

test "a declaration opens into its rule, and that into the elements that it matches" {
  var tester = on_sample()
  frame = tester.press("/.note\r\r" + down + "\r")
  expect title(frame) == "Rule at a.css:4: p"
  expect body(frame) == [
    "Matches 2 elements",
    "  p.note | “Read” | page.html:3",
    "  p | “Footer” | page.html:4",
    "Selectors",
    "  p | (0,0,1)",
    "Declarations",
    "  color: red !important",
    "  width: inherit",
  ]
  expect title(tester.press(down + "\r")) == "html › body › p"
}

test "every rule can be opened, even a style attribute or one that matches nothing" {
  var tester = Tester.new(samples.document_of(`<p style="top: 0"></p>`, `b { top: 1px }`))
  expect body(tester.press("r"))
    == [`style attribute of p { top: 0 } | page.html:1`, `b { top: 1px } | a.css:1`]
  expect body(tester.press("\r"))[..2] == ["Matches 1 element", "  p | page.html:1"]
  expect body(tester.press(escape + down + "\r"))[0] == "Matches 0 elements"
}

test "unsupported selectors are counted and listed, and lead to their rules" {
  var tester = on_sample()
  expect tester.press("").text().contains("1 unsupported or skipped")
  expect body(tester.press("u")) == ["a:hover | :hover isn't supported | a.css:3"]
  expect body(tester.press("\r"))[..5] == [
    "Matches 1 element",
    "  p.note | “Read” | page.html:3",
    "Selectors",
    "  p.note | (0,1,1)",
    "  a:hover | never matches: :hover isn't supported",
  ]
}

test "a property opens into every rule that competed, on the element and above it" {
  var tester = on_sample(sample_css.replace("a:hover", "p:hover"))
  frame = tester.press("/em\r\r\r")
  expect title(frame) == "color of … › body › div#main › p.note › em"
  expect body(frame) == [
    "Declarations, nearest first. This property is inherited.",
    "  em | “this” | page.html:3",
    "  p.note | “Read” | page.html:3",
    "    ✓ red !important | (0,0,1) p | wins | a.css:4",
    "    ✗ navy | (1,0,1) #main p | not important | a.css:2",
    "    ✗ teal | (0,1,1) p.note | not important | a.css:3",
    "  body | page.html:2",
    "    · gray !important | (0,0,1) body | wins only there | a.css:1",
    "Left out, though they might have set color",
    "p:hover | :hover isn't supported | a.css:3",
  ]
}

test "a shorthand is shown as written, below the part of it that won" {
  var tester = Tester.new(
    samples.document_of("<p></p>", `p { font-weight: bold; font: 1em a; outline: auto }`)
  )
  tester.session.resize((100, 60))
  rows = body(tester.press("\r"))
  at = try rows.find("font-weight: normal")
  expect rows[at + 1..at + 3] == [
    "    ✓ font: 1em a | (0,0,1) p | wins | a.css:1",
    "    ✗ bold | (0,0,1) p | earlier | a.css:1",
  ]
  expect rows.has("outline-color: as set by outline: auto")
}

test "the selected row is explained in full" {
  var tester = on_sample()
  expect detail(tester.press("/.note\r")) == `<p class="note"> at page.html:3`
  expect detail(tester.press("\r" + down + down))
    == `It lost to p, whose declaration is important, which counts before specificity. #main p { color: navy } at a.css:2`
  expect detail(tester.press(down + down)).starts_with("A declaration on the element always beats")
  expect detail(tester.press(down + down))
    == "The ancestor responsible for font-size is body, 2 levels up."
  expect detail(tester.press(down + down)).contains("more tags: (0,0,2) beats (0,0,1)")
}

test "no run of keys panics, at any size" (choices: List<u8>, columns: u8, rows: u8) {
  var tester = on_sample(sample_css + `div { font: 1em a }`)
  tester.session.resize((Int(columns), Int(rows) % 40))
  keys = [
    "\r",
    "\r",
    down,
    down,
    down,
    up,
    "\x1b[F",
    escape,
    "p",
    "r",
    "u",
    "t",
    "/",
    "*",
    ">",
    "a",
  ]
  for choice in choices.first_items(40) {
    _ = tester.press(keys[choice % keys.size])
    screen = tester.app.screen
    expect screen.selected < screen.rows.size or screen.rows.is_empty()
    expect (screen.place is none) == tester.app.trail.is_empty()
  }
}
