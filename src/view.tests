import random
import system { FakeDisk }
import ./crowds
import ./explain
import ./model { World }
import ./model_screens { Screen }
import ./on_screen/tester {
  Tester, body, detail, down, escape, first_columns, headings, marked_names, paragraph_page,
  property_names, selection, title, up, with_mark,
}
import ./samples
import ./screens { Inheritance }

with Fs, Disk, FileInfo, FileControl = FakeDisk.new()

const sample = `
  <html>
    <body>
      <div id="main"><p class="note">Read <em>this</em></p></div>
      <p>Footer</p>
    </body>
  </html>
  `

const sample_css = `
  body { color: gray !important; font-size: 12px }
  #main p { color: navy }
  p.note, a:hover { color: teal }
  p { color: red !important; width: inherit }
  * > body { font-size: 14px }
  em, body { font-size: inherit }
  html body { font-size: 16px }
  `

fn on_sample(css: Str = sample_css) -> Tester { Tester.new(samples.document_of(sample, css)) }

test "the page is shown as a tree, and the arrows move through it" {
  var tester = on_sample()
  frame = tester.press(down + down)
  expect body(frame) == [
    "html",
    "  body",
    "    div#main",
    "      p.note | “Read”",
    "        em | “this”",
    "    p | “Footer”",
  ]
  expect selection(frame) == "div#main"
}

test "the tree narrows to the matches and their ancestors as a selector is typed" {
  var tester = on_sample()
  expect tester.press("/p").text().contains("2 matches")
  frame = tester.press(".note")
  expect body(frame) == ["html", "  body", "    div#main", "      p.note ● | “Read”"]
  expect selection(tester.press("\r")) == "p.note ● “Read”"
  expect selection(tester.press(up)) == "div#main"
  expect body(tester.press(escape)).size == 6
}

test "q is a letter while a selector is being typed" {
  var tester = on_sample()
  expect tester.press("/q").text().contains("0 matches") and not tester.session.has_quit()
  expect body(tester.press(escape + "q")).size == 6 and tester.session.has_quit()
}

test "an unsupported filter says so, and matches nothing" {
  var tester = on_sample()
  frame = tester.press("/p:hover")
  expect body(frame) == [] and frame.text().contains("matches nothing: :hover isn't supported")
}

test "a deep element stays on the screen" {
  var tester = Tester.new(samples.document_of("<b>".repeat(99) + "<i></i>" + "</b>".repeat(99)))
  expect selection(tester.press("/i\r")).starts_with("99: i ●")
}

test "an element shows each property's winner above those it beat" {
  var tester = on_sample()
  frame = tester.press("/.note\r\r")
  expect title(frame) == "html › body › div#main › p.note"
  expect body(frame) == [
    "color: red ██",
    "    ✓ red !important | (0,0,1) p | wins | a.css:4",
    "    ✗ navy | (1,0,1) #main p | not important | a.css:2",
    "    ✗ teal | (0,1,1) p.note | not important | a.css:3",
    "    ✗ gray !important | only inherited from body",
    "font-size: 16px",
    "  ↑ inherited from body",
    "    ✓ 16px | (0,0,2) html body | wins | a.css:7",
    "    ✗ inherit | (0,0,1) body | fewer tags | a.css:6",
    "    ✗ 14px | (0,0,1) * > body | fewer tags | a.css:5",
    "    ✗ 12px | (0,0,1) body | fewer tags | a.css:1",
    "width: its initial value",
    "    ✓ inherit | (0,0,1) p | wins, inherits | a.css:4",
    "Children",
    "  em | “this” | page.html:3",
  ]
}

test "an inherited value leads to the ancestor responsible, and Esc leads back" {
  var tester = on_sample()
  expect selection(tester.press("/em\r\r" + down.repeat(7))) == "↑ inherited from body"
  frame = tester.press("\r")
  expect title(frame) == "html › body" and selection(frame) == "font-size: 16px"
  expect selection(tester.press(escape)) == "↑ inherited from body"
  expect selection(tester.press(escape)) == "em ● “this”"
}

test "an element leads to its children and its parent" {
  var tester = on_sample()
  expect body(tester.press("\r"))[0] == "No declaration reaches this element."
  expect title(tester.press(down + down + "\r")) == "html › body"
  expect title(tester.press("p")) == "html"
  expect title(tester.press("t")).words().list().join(" ") == "Selector: 1 unsupported or skipped"
  expect title(tester.press("/em\r\rp")) == "html › body › div#main › p.note"
}

test "a declaration opens into its rule, and that into the elements that it matches" {
  var tester = on_sample()
  frame = tester.press("/.note\r\r" + down + "\r")
  expect title(frame) == "Rule at a.css:4: p"
  expect body(frame) == [
    "Matches 2 elements",
    "  p.note | “Read” | page.html:3",
    "  p | “Footer” | page.html:4",
    "Selectors",
    "  p | (0,0,1)",
    "Declarations",
    "  color: red !important",
    "  width: inherit",
  ]
  expect title(tester.press(down + "\r")) == "html › body › p"
}

test "every rule can be opened, even a style attribute or one that matches nothing" {
  var tester = Tester.new(samples.document_of(`<p style="top: 0"></p>`, `b { top: 1px }`))
  expect body(tester.press("r"))
    == [`style attribute of p { top: 0 } | page.html:1`, `b { top: 1px } | a.css:1`]
  expect body(tester.press("\r"))[..2] == ["Matches 1 element", "  p | page.html:1"]
  expect body(tester.press(escape + down + "\r"))[0] == "Matches 0 elements"
}

test "unsupported selectors are counted and listed, and lead to their rules" {
  var tester = on_sample()
  expect tester.press("").text().contains("1 unsupported or skipped")
  expect body(tester.press("u")) == ["a:hover | :hover isn't supported | a.css:3"]
  expect body(tester.press("\r"))[..5] == [
    "Matches 1 element",
    "  p.note | “Read” | page.html:3",
    "Selectors",
    "  p.note | (0,1,1)",
    "  a:hover | never matches: :hover isn't supported",
  ]
}

test "a property opens into every rule that competed, on the element and above it" {
  var tester = on_sample(sample_css.replace("a:hover", "p:hover"))
  frame = tester.press("/em\r\r\r")
  expect title(frame) == "color of … › body › div#main › p.note › em"
  expect body(frame) == [
    "Declarations, nearest first. This property is inherited.",
    "  em | “this” | page.html:3",
    "  p.note | “Read” | page.html:3",
    "    ✓ red !important | (0,0,1) p | wins | a.css:4",
    "    ✗ navy | (1,0,1) #main p | not important | a.css:2",
    "    ✗ teal | (0,1,1) p.note | not important | a.css:3",
    "  body | page.html:2",
    "    · gray !important | (0,0,1) body | wins only there | a.css:1",
    "Left out, though they might have set color",
    "p:hover | :hover isn't supported | a.css:3",
  ]
}

test "a shorthand is shown as written, below the part of it that won" {
  var tester = Tester.new(
    samples.document_of("<p></p>", `p { font-weight: bold; font: 1em a; outline: auto }`)
  )
  tester.session.resize((100, 60))
  rows = body(tester.press("\r"))
  at = try rows.find("font-weight: normal")
  expect rows[at + 1..at + 3] == [
    "    ✓ font: 1em a | (0,0,1) p | wins | a.css:1",
    "    ✗ bold | (0,0,1) p | earlier | a.css:1",
  ]
  expect rows.has("outline-color: as set by outline: auto")
}

test "an invalid value is listed, and the rest of its rule applies" {
  var tester = Tester.at_paragraph(`p{color:green} p{color:bluish; font-weight:bold}`)
  expect tester.rows() == [
    "color: green ██ (1 left out)",
    "    ✓ green | (0,0,1) p | wins | page.html:1",
    "font-weight: bold",
    "    ✓ bold | (0,0,1) p | wins | page.html:1",
  ]
  expect tester.rows("u") == ["color:bluish | invalid value | page.html:1"]
}

test "an inherited value shows through invalid ones, even if they're important or inline" {
  page = paragraph_page(`body{color:green} p{color:#ff !important}`, `style="color:'red'"`)
  var tester = Tester.at("p", page)
  expect tester.rows()[..2] == ["color: green ██ (2 left out)", "  ↑ inherited from body"]
  frame = tester.press(down + "\r")
  expect title(frame) == "html › body" and body(frame)[0] == "color: green ██"
}

test "an invalid font sets none of its longhands" {
  var tester = Tester.at_paragraph(
    `p{font:bold 20px serif} p{font:12px} p{font-size:-1px; font-size:12; font-weight:1001}`
  )
  rows = tester.rows()
  expect rows.has("font-size: 20px (3 left out)") and rows.has("font-weight: bold (2 left out)")
  expect rows.has("font-family: serif (1 left out)")
  expect tester.rows("u").size == 4
}

test "a valid value competes, and so does one that isn't judged" {
  var tester = Tester.at_paragraph(`
    p{color:RebeccaPurple; color:#0F08; color:ButtonFace; color:rgb(1,2); font:caption;
    font-size:0; font-size:1.5REM; font-weight:550.5; font-style:oblique 10deg; width:bluish}
    `)
  rows = tester.rows()
  expect first_columns(rows[..5]) == [
    "color: rgb(1,2)",
    "    ✓ rgb(1,2)",
    "    ✗ ButtonFace",
    "    ✗ #0F08",
    "    ✗ RebeccaPurple",
  ]
  expect rows.has("font-size: 1.5REM") and rows.has("width: bluish")
  expect tester.rows("u") == []
}

test "an unknown pseudo-class or pseudo-element drops its whole rule" {
  var tester = Tester.at_paragraph(`p{color:green} p, a:bogus{color:red} p, a::hover{color:red}`)
  expect tester.rows()[0] == "color: green ██ (4 left out)"
  expect tester.rows("\r")[4..] == [
    "p | malformed: it shares a list with a malformed selector | page.html:1",
    "a:bogus | malformed: CSS has no :bogus | page.html:1",
    "p | malformed: it shares a list with a malformed selector | page.html:1",
    "a::hover | malformed: CSS has no ::hover | page.html:1",
  ]
}

test "a known one leaves the rest of its list alone" {
  var tester = Tester.at_paragraph(`p{color:green} p, a:HOVER, a:before, a::-webkit-x{color:red}`)
  expect tester.rows()[0] == "color: red ██" and tester.rows("u").size == 3
}

test "a class, an id, an attribute or a combinator after a pseudo-element drops its rule" {
  selector = each(
    "a::before.x",
    "a::before#x",
    "a:before[x]",
    "a::before:hover.x",
    "a:first-line b",
    "a::after > b",
  )
  var tester = Tester.at_paragraph("p\{color:green} p, {selector}\{color:red}")
  expect tester.rows()
    == ["color: green ██ (2 left out)", "    ✓ green | (0,0,1) p | wins | page.html:1"]
  skipped = tester.rows("u")
  expect skipped.size == 2 and skipped[1].starts_with("{selector} | malformed: ")
}

test "a pseudo-class or a pseudo-element after one leaves the rest of its list alone" {
  var tester = Tester.at_paragraph(
    `p{color:red} p, a::before:hover, a::before::marker, a > b::after {color:green}`
  )
  expect tester.rows() == [
    "color: green ██",
    "    ✓ green | (0,0,1) p | wins | page.html:1",
    "    ✗ red | (0,0,1) p | earlier | page.html:1",
  ]
  expect tester.rows("u") == [
    "a::before:hover | ::before isn't supported | page.html:1",
    "a::before::marker | ::before isn't supported | page.html:1",
    "a > b::after | ::after isn't supported | page.html:1",
  ]
}

test "a skipped block is left out of the properties that it declares, and adds none" {
  var tester = Tester.at_paragraph(`
    p{color:red; font-family:G; top:0}
    @media screen{p{color:green} b{color:blue} @supports (top:0){p{font:12px serif}}}
    @font-face{font-family:F}
    `)
  expect headings(tester.rows())
    == ["color: red ██ (1 left out)", "font-family: G (1 left out)", "top: 0"]
  media = "@media screen | @media isn't supported | page.html:2"
  expect tester.rows("\r")[3..] == ["Left out, though they might have set color", media]
  expect tester.rows(escape + down + down + "\r")[4..] == [media]
}

test "an import, all and an unreadable link are left out of every property" {
  page = paragraph_page(
    `@import "x.css"; p{color:green; top:0} div{all:unset}`,
    after_style: "<link rel=stylesheet href=gone.css>",
  )
  var tester = Tester.at("p", page)
  expect headings(tester.rows()) == ["color: green ██ (3 left out)", "top: 0 (3 left out)"]
  expect tester.rows(each("", down + down) + "\r")[4..] == [
    `@import "x.css" | @import isn't supported | page.html:1`,
    "all:unset | the all shorthand isn't supported | page.html:1",
    "<link> gone.css | there are no files | page.html:1",
  ]
}

test "a sheet that's skipped for its media, and a steep angle, are left out" {
  page = paragraph_page(
    `p{color:red; top:0; font-style:oblique 90deg; font-style:oblique 0.3turn}`,
    after_style: `<style media="(min-width:1px)">p{color:green}</style>`,
  )
  var tester = Tester.at("p", page)
  expect headings(tester.rows())
    == ["color: red ██ (1 left out)", "font-style: oblique 90deg (1 left out)", "top: 0"]
  expect tester.rows("\r")[4..]
    == ["<style> | media=“(min-width:1px)” isn't supported | page.html:1"]
}

table Doubt           | css: Str                                        | count: Int {
  invalid_elsewhere   | `b { color: bluish }`                           | 0
  invalid_twice_over  | `html, body, p { color: bluish }`               | 1
  invalid_and_refused | `p:hover { color: bluish }`                     | 0
  malformed           | `p { color: red !ie; color }`                   | 0
  any_case            | `@MEDIA x { b { COLOR: red } }`                 | 1
  after_a_block       | `@media x { a { top: 0 } @page { top: 0 } ; b { c { top: 0 } color: red } }` | 1
  unclosed            | `@media x { b { color: red`                     | 1
  invalid_inside      | `@media x { b { color: bluish } }`              | 1
  only_in_a_head      | `@supports (color: red) { color:hover { top: 0 } }` | 0
  only_in_a_value     | `@media x { b { content: "; color: red"; --a: { color: red }; top: (; color: red) } }` | 0
  in_other_blocks     | `@media x { @keyframes a { to { color: red } } } @page { @media x { color: red } }` | 0
  no_block            | `@layer color; @namespace color; @charset "a";` | 0
  unread_for_media    | `</style><link rel=stylesheet media=print href=a.css><style>` | 1
  not_css_for_media   | `</style><style media=print type=text/less>p { color: red }` | 0
  hidden_for_media    | `</style><style media=print><!-- @page { color: red } -->` | 0
  import_for_media    | `</style><style media=print><![CDATA[<!-- @IMPORT "a"; -->]]>` | 1
  quoted_for_media    | `</style><style media=print>p { content: "@import" } /* @import */` | 0
}

test "only what declares a property is left out of it" {
  doubt = each(Doubt.all)
  var tester = Tester.at_paragraph("p \{ color: green } {doubt.css}")
  expect tester.rows()[0] == with_mark("color: green ██", doubt.count)
  expect tester.rows("\r").size == if doubt.count > 0 { 4 + doubt.count } else { 3 }
}

table Warning            | selectors: Str        | count: Int {
  all_names              | "P#a.b.c:hover"       | 1
  other_tag              | "a#a.b.c:hover"       | 0
  second_id              | "p#a#z:hover"         | 0
  other_class            | "p.b.C:hover"         | 0
  after_the_pseudo       | "p:hover.z"           | 0
  ancestor               | "body::before"        | 1
  on_two_elements        | "body.b:hover"        | 0
  sibling_of_an_ancestor | "style:hover"         | 0
  no_names               | "[z]:root:hover"      | 1
  earlier_step           | "z:hover > p"         | 1
  not_last_step          | "p:hover > z"         | 0
  after_a_column         | "p || z"              | 0
  in_parentheses         | "p:has(z#z.z)"        | 1
  namespace              | "n|z.z"               | 1
  attribute_namespace    | "z[n|z]"              | 1
  earlier_namespace      | "n|p z"               | 0
  inner_namespace        | "z:not(n|p)"          | 0
  malformed_rule         | "z, z:hover, z:bogus" | 3
}

test "an unsupported selector warns just where its last step could be" {
  warning = each(Warning.all)
  css = "p \{ color: green } {warning.selectors} \{ color: red }"
  var tester = Tester.at("p", paragraph_page(css, "id=a class='b c'"))
  expect tester.rows()[0] == with_mark("color: green ██", warning.count)
  expect tester.rows("u").size == max(warning.count, 1)
}

fn list_with(css: Str) -> Text { samples.list_page.replace("CSS", css) }

test "logic competes with its own specificity, and opens into what it matches" {
  css = `li:is(#zz, .x){color:green} li.x.y{color:red} :where(#a){color:blue} li:not(.q, ul > #b){top:0}`
  var tester = Tester.at("#a", list_with(css))
  expect tester.rows() == [
    "color: green ██",
    "    ✓ green | (1,0,1) li:is(#zz, .x) | wins | page.html:1",
    "    ✗ red | (0,2,1) li.x.y | fewer ids | page.html:1",
    "    ✗ blue | (0,0,0) :where(#a) | fewer ids | page.html:1",
    "top: 0",
    "    ✓ 0 | (1,0,2) li:not(.q, ul > #b) | wins | page.html:1",
  ]
  expect first_columns(tester.rows(down.repeat(5) + "\r")[..4])
    == ["Matches 3 elements", "  li#a.x.y", "  li#c.x", "  li#d"]
  expect tester.rows("u") == []
}

test "an unsupported member warns, and doesn't match even through :not()" {
  (selector, count) = each(("#f", 2), ("h1", 1))
  css = `body{color:green} p:not(:hover), :is(p, :has(a)){color:red}`
  var tester = Tester.at(selector, list_with(css))
  expect tester.rows()[..2] == [with_mark("color: green ██", count), "  ↑ inherited from body"]
  expect tester.rows("\r").last() == ":is(p, :has(a)) | :has isn't supported | page.html:1"
  expect tester.rows("r" + down + "\r")[0] == "Matches 0 elements"
}

test "a bad member is ignored by :is(), and drops the rule of a :not()" {
  css = `p:is(p, :bogus, #f::before){color:green} p, :not(:bogus){color:red} p, li:nth-child(2 n){color:red}`
  var tester = Tester.at("#f", list_with(css))
  expect tester.rows() == [
    "color: green ██ (4 left out)",
    "    ✓ green | (0,0,2) p:is(p, :bogus, #f::before) | wins | page.html:1",
  ]
  expect first_columns(tester.rows("u")) == ["p", ":not(:bogus)", "p", "li:nth-child(2 n)"]
}

test "a supported filter that finds nothing has no complaint" {
  var tester = Tester.new(samples.document_of(list_with("")))
  text = tester.press("/h1 + p").text()
  expect text.contains("0 matches") and not text.contains("matches nothing")
}

test "a hover warns on the elements that it names, and inside them" {
  (id, doubts): (Text, List<Text>) = each(
    ("#f", []),
    ("#b", ["ul:hover"]),
    ("#a", ["li.x:focus", "ul:hover"]),
    ("#e", ["a:hover", "ul:hover"]),
  )
  css = `body{color:black} a:hover{color:red} li.x:focus{color:red} ul:hover{color:red}`
  var tester = Tester.at(id, list_with(css))
  expect tester.rows()[0] == with_mark("color: black ██", doubts.size)
  expect first_columns(tester.rows("\r").filter(row => row.contains("isn't"))) == doubts
  expect tester.rows("u").size == 3
}

test "no value or name pushes the mark off a narrow screen" {
  long = each("a", "字").repeat(each(25, 50, 53, 54, 55, 500))
  declaration = each("font-family: {long}", "--{long}: 0", "font: calc(1) {long} 1")
  var tester = Tester.at_paragraph("@import 'a'; p \{ {declaration} }")
  tester.session.resize((80, 24))
  expect tester.rows()[0].contains(" (1 left out)")
  expect tester.rows(down)[0].contains(" (1 left out)")
}

table Wrapping | file: Str | gap: Str | is_one_space: Bool {
  lf           | "p.xht"   | "\n"     | true
  cr_lf        | "p.xht"   | "\r\n"   | true
  tab          | "p.xht"   | "\t"     | true
  reference    | "p.xht"   | "&#10;"  | false
  indented     | "p.xht"   | "\n "    | false
  in_html      | "p.html"  | "\n"     | false
}

test "in XHTML, a line break or a tab that's written in an attribute is one space" {
  wrapping = each(Wrapping.all)
  (file, css) = (wrapping.file, `p{color:red} [title="a b"]{color:green}`)
  page = "<html><style>{css}</style><p title=\"a{wrapping.gap}b\">x</p></html>"
  var tester = Tester.at("p", page, file)
  if wrapping.is_one_space {
    expect tester.rows() == [
      "color: green ██",
      "    ✓ green | (0,1,0) [title=\"a b\"] | wins | {file}:1",
      "    ✗ red | (0,0,1) p | fewer classes | {file}:1",
    ]
  } else {
    expect tester.rows() == ["color: red ██", "    ✓ red | (0,0,1) p | wins | {file}:1"]
  }
}

test "in XHTML, a style attribute that's wrapped in a string keeps its declarations and lines" {
  page = `
    <html><style>body{color:red}</style><body><p style="font-family:'Times New
    Roman'; color:green">x</p>
    <b>y</b></body></html>
    `
  var tester = Tester.at("p", page, "p.xht")
  expect tester.rows() == [
    "color: green ██",
    "    ✓ green | style attribute | wins | p.xht:2",
    "    ✗ red | only inherited from body",
    "font-family: 'Times New Roman'",
    "    ✓ 'Times New Roman' | style attribute | wins | p.xht:1",
  ]
  expect tester.rows("u") == []
  expect detail(tester.press("/\x7fb\r")) == "<b> at p.xht:3"
}

test "in XHTML, a reference is the character that it numbers, and no attribute hides another" {
  (selector, attributes) = each(
    (`[title="\85"]`, `title="&#133;"`),
    (`[title=b]`, `TITLE="a" title="b"`),
    (`[TITLE=a]`, `TITLE="a" title="b"`),
    (`.b`, `CLASS="a" class="b"`),
  )
  page = "<html><style>{selector}\{color:green}</style><p {attributes}/></html>"
  var tester = Tester.at("p", page, "p.xht")
  expect tester.rows()[0] == "color: green ██"
}

test "in XHTML, an element's name needn't begin with an ASCII letter" {
  name = each("élève", "_a", "名前")
  css = "doc\{color:red} {name}\{color:green}"
  page = "<doc><style>{css}</style><{name}><p>x</p></{name}></doc>"
  var tester = Tester.at("p", page, "p.xml")
  expect title(tester.press("")) == "doc › {name} › p"
  expect tester.rows()[..2] == ["color: green ██", "  ↑ inherited from {name}"]
  expect title(tester.press("/\x7f{name}")).ends_with(" 1 match")
}

test "in XHTML, nor need the root's" {
  page = `<名前><style>名前{color:green}</style><p>x</p></名前>`
  var tester = Tester.at("p", page, "p.xml")
  expect tester.rows()[..2] == ["color: green ██", "  ↑ inherited from 名前"]
}

test "in HTML, such a name is only text" {
  page = `<html><style>html{color:green} élève{color:red}</style><élève><p>x</p></élève></html>`
  var tester = Tester.at("p", page, "p.html")
  expect tester.rows()[..2] == ["color: green ██", "  ↑ inherited from html"]
}

const body_font = `body{font:16px/1.5 Georgia, serif}`

test "what a font only resets is counted in one row, after the properties and before the children" {
  var tester = Tester.at_paragraph(body_font)
  font = "    ✓ font: 16px/1.5 Georgia, serif | (0,0,1) body | wins | page.html:1"
  titles: List<Text> = ["font-family: Georgia, serif", "font-size: 16px", "line-height: 1.5"]
  more = "Only reset: 16 more (press a)"
  expect tester.rows()
    == titles.flat_map(heading => [heading, "  ↑ inherited from body", font]) + [more]
  expect tester.rows("p")
    == titles.flat_map(heading => [heading, font]) + [more, "Children", "  p | “x” | page.html:1"]
}

test "a shows the resets on every element, even one that's gone back to, and hides them again" {
  var tester = Tester.at_paragraph(body_font)
  var frame = tester.press(down.repeat(3) + "a")
  expect property_names(body(frame)).size == 19 and body(frame).size == 57
  expect not frame.text().contains("Only reset") and selection(frame) == "font-size: 16px"
  expect property_names(tester.rows("p")).size == 19
  frame = tester.press("a" + escape)
  expect title(frame) == "html › body › p" and selection(frame) == "font-size: 16px"
  expect property_names(body(frame)) == ["font-family", "font-size", "line-height"]
}

test "the selection stays on its row if that's still there, and otherwise goes to the top" {
  var tester = Tester.at_paragraph(body_font)
  top = "font-family: Georgia, serif"
  expect selection(tester.press(down.repeat(9))) == "Only reset: 16 more (press a)"
  expect selection(tester.press("\ra")) == top
  expect selection(tester.press(down.repeat(6))) == "font-stretch: normal"
  expect selection(tester.press("paa" + escape)) == "font-stretch: normal"
  expect selection(tester.press(each("a", "pa" + escape))) == top

  // Each property has this same row, so it's known by the heading above it.
  expect selection(tester.press(down.repeat(7) + "a")) == "↑ inherited from body"
  expect selection(tester.press(up)) == "line-height: 1.5"
}

table Resets | css: Str                                     | listed: Str                                    | unlisted: Int {
  normal     | `p{font:italic normal 12px/normal serif}`    | "font-family font-size font-style line-height" | 15
  beaten     | `p{font:12px serif; font-weight:bold}`       | "font-family font-size font-weight"            | 16
  overridden | `body{font:12px serif} p{font-style:italic}` | "font-family font-size font-style"             | 16
  side       | `p{border-top:none}`                         | "border-top-style"                             | 2
}

test "a property is listed if a shorthand has a word for it, or it has another declaration" {
  resets = each(Resets.all)
  var tester = Tester.at_paragraph(resets.css)
  expect property_names(tester.rows()).join(" ") == resets.listed
  expect tester.rows().last() == "Only reset: {resets.unlisted} more (press a)"
  expect property_names(tester.rows("a")).size == resets.listed.words().count() + resets.unlisted
}

test "a background and a border list what they have words for" {
  var tester = Tester.at_paragraph(`p{background:white; border:1px solid; margin:0}`)
  sides = ["bottom", "left", "right", "top"]
  expect property_names(tester.rows())
    == ["background-color"]
      + sides.flat_map(side => ["border-{side}-style", "border-{side}-width"])
      + sides.map(side => "margin-{side}")
  expect tester.rows().last() == "Only reset: 17 more (press a)"
}

test "a reset that lost isn't under its property, until that's opened" {
  var tester = Tester.at_paragraph(`p{font:12px serif; font-weight:bold}`)
  bold = "    ✓ bold | (0,0,1) p | wins | page.html:1"
  expect tester.rows()[4..] == ["font-weight: bold", bold, "Only reset: 16 more (press a)"]
  expect tester.rows(down.repeat(4) + "\r" + each("", "a"))[2..]
    == [bold, "    ✗ font: 12px serif | (0,0,1) p | earlier | page.html:1"]

  // Only an element's screen takes the key.
  expect tester.rows(escape).size == 7
}

test "an inherited reset that lost isn't under its property" {
  var tester = Tester.at_paragraph(`body{font:12px serif} p{font-style:italic}`)
  expect tester.rows()[6..] == [
    "font-style: italic",
    "    ✓ italic | (0,0,1) p | wins | page.html:1",
    "Only reset: 16 more (press a)",
  ]
}

test "a changes nothing where nothing is reset" {
  (css, count) =
    each((`p{font:inherit}`, 19), (`p{font:caption}`, 19), (`p{background:url(a.png)}`, 9))
  var tester = Tester.at_paragraph(css)
  frame = tester.press(down)
  expect property_names(body(frame)).size == count and not frame.text().contains("Only reset")
  after = tester.press("a")
  expect after.text() == frame.text() and selection(after) == selection(frame)
}

test "the Only reset row says that a property that it counts has something left out" {
  var tester = Tester.at_paragraph(`body{font:12px serif} @media screen{p{font-weight:bold}}`)
  expect property_names(tester.rows()) == ["font-family", "font-size"]
    and marked_names(tester.rows()) == []
  expect tester.rows().last() == "Only reset: 17 more, 1 with something left out (press a)"
  expect marked_names(tester.rows("a")) == ["font-weight"]
}

test "it doesn't count a listed property's mark" {
  var tester = Tester.at_paragraph(`body{font:12px serif} @media screen{p{font-size:9px}}`)
  expect tester.rows().has("font-size: 12px (1 left out)")
  expect tester.rows().last() == "Only reset: 17 more (press a)"
}

test "it counts each property once, whatever is left out of it" {
  (css, count) = each(
    (
      `body{font:12px serif} body:hover{font-weight:bold; font-style:italic} p{font-weight:heavy}`,
      2,
    ),
    (`@import "x.css"; body{font:12px serif}`, 17),
  )
  var tester = Tester.at_paragraph(css)
  expect tester.rows().last() == "Only reset: 17 more, {count} with something left out (press a)"
}

test "the property whose inherited value led to a screen is listed, even if it's only reset" {
  var tester = Tester.at_paragraph(`body{font:12px serif} p{font-style:inherit}`)
  expect first_columns(tester.rows()[6..9])
    == ["font-style: normal", "    ✓ inherit", "  ↑ inherited from body"]

  font = "    ✓ font: 12px serif | (0,0,1) body | wins | page.html:1"
  titles: List<Text> = ["font-style: normal", "font-family: serif", "font-size: 12px"]
  expected = titles.flat_map(heading => [heading, font])
    + ["Only reset: 16 more (press a)", "Children", "  p | “x” | page.html:1"]
  expect tester.rows(down.repeat(8) + "\r") == expected
  expect tester.rows("a")[..2] == expected[..2] and tester.rows("a") == expected
  expect title(tester.press(down + "\r")) == "Rule at page.html:1: body"
  expect tester.rows(escape) == expected

  rows = tester.rows(each(escape + "p", "t" + up + "\r"))
  expect title(tester.press("")) == "html › body"
    and property_names(rows) == ["font-family", "font-size"]
  expect rows.has("Only reset: 17 more (press a)")
}

test "a is a letter while a selector is being typed" {
  var tester = Tester.at_paragraph(`p{border-top:none}`)
  expect title(tester.press("/a")).starts_with("Selector: pa")
  expect tester.rows("\x7f\r\r").last() == "Only reset: 2 more (press a)"
}

test "the selected row is explained in full" {
  var tester = on_sample()
  expect detail(tester.press("/.note\r")) == `<p class="note"> at page.html:3`
  expect detail(tester.press("\r" + down + down))
    == `It lost to p, whose declaration is important, which counts before specificity. #main p { color: navy } at a.css:2`
  expect detail(tester.press(down + down)).starts_with("A declaration on the element always beats")
  expect detail(tester.press(down + down))
    == "The ancestor responsible for font-size is body, 2 levels up."
  expect detail(tester.press(down + down)).contains("more tags: (0,0,2) beats (0,0,1)")
}

test "no run of keys panics, at any size" (choices: List<u8>, columns: u8, rows: u8) {
  var tester = on_sample(sample_css + `div { font: 1em a }`)
  tester.session.resize((Int(columns), Int(rows) % 40))
  keys = [
    "\r",
    "\r",
    down,
    down,
    down,
    up,
    "\x1b[F",
    escape,
    "p",
    "r",
    "u",
    "t",
    "/",
    "*",
    ">",
    "a",
  ]
  for choice in choices.first_items(40) {
    _ = tester.press(keys[choice % keys.size])
    screen = tester.app.screen
    expect screen.selected < screen.rows.size or screen.rows.is_empty()
    expect (screen.place is none) == tester.app.trail.is_empty()
  }
}

// Presses the keys, on a terminal with room for all that the model expects, and compares the two.
fn Tester.expect_screen(
  edit self,
  keys: Str,
  world: World,
  screen: Screen,
  shows_resets: Bool = false,
) {
  lines = model_screens.lines_of(world, screen, shows_resets)
  longest = lines.map(line => line.text.size).max() else 0
  @session.resize((max(200, 3 * longest), lines.size + 10))  // A selector has a third of a row.
  expect body(@press(keys)) == lines.map(line => line.text)
  for at, line in lines {
    expect details.of_row(@app.document.value, @app.screen.rows[at]).contains(line.detail)
  }
}

test "every screen on a walk through a crowded page says what the model does" (seed: u64) {
  run_as_written()
  world = World.new(crowds.plan(seed))
  var tester = Tester.new(samples.load_world(world))
  var rng = random.new(~seed)

  filter = List.filled_by(rng.between(1, 2), _ => crowds.pattern(edit rng))
  typed = filter.map(pattern => pattern.text()).join(", ")
  tester.expect_screen("/{typed}\r", world, :tree(filter))
  tester.expect_screen("u", world, :skipped)
  tester.expect_screen(escape, world, :tree(filter))
  tester.expect_screen(escape, world, :tree([]))

  var screen: Screen = :tree([]), shows_resets = false
  for _ in 0..12 {
    lines = model_screens.lines_of(world, screen, shows_resets)
    row = rng.below(lines.size)
    next = lines[row].opens else screen
    tester.app.select(row)
    tester.expect_screen("\r", world, next, shows_resets)

    if rng.chance(0.4) {
      if next is :element(_, _) { shows_resets = not shows_resets }
      tester.expect_screen("a", world, next, shows_resets)
    }

    // Some rules lead nowhere, so it sometimes goes back.
    if next != screen and rng.chance(0.3) {
      tester.expect_screen(escape, world, screen, shows_resets)
    } else {
      screen = next
    }
  }
}

// The screen begins with the property, and the very declaration that was said to be inherited.
fn App.shows_source_of(self, passed: Inheritance) -> Bool {
  [:property(element, name, _, _), :competitor(winner), ..] = @screen.rows.value else return false
  (element, name) == (passed.ancestor, passed.property)
    and winner.is_source
    and (winner.entry.rule, winner.entry.declaration)
      == (passed.entry.rule, passed.entry.declaration)
}

test "every inherited value opens into the declaration that's responsible for it" (seed: u64) {
  run_as_written()
  var app = App.new(samples.load_world(World.new(crowds.plan(seed))))
  loaded = app.document
  for at in 0..loaded.page.elements.size {
    for row in screens.rows_of(loaded.value, :element(at, none)) {
      :inheritance(passed) = row else continue
      app.open(try row.target())
      expect app.shows_source_of(passed)

      // The choice is changed here, on the way back, and for the next one that's opened.
      app.toggle_resets()
      expect app.shows_source_of(passed)
      app.open(:element(at, none))
      app.toggle_resets()
      app.go_back()
      expect app.shows_source_of(passed)
      app.toggle_resets()
      app.go_back()
    }
  }
}

test "typing a rule's selector finds just the elements that it opens into" (seed: u64) {
  run_as_written()
  var app = App.new(samples.load_world(World.new(crowds.plan(seed))))
  loaded = app.document
  for rule in loaded.styles.rules {
    if rule.subject is :attribute_of(_) { continue }
    app.set_filter(wording.subject_of(loaded.value, rule))
    expect app.screen.rows.filter_map(row => if row is :branch(at, true) { at } else { none })
      == explain.elements_of(loaded.page, rule)
  }
}
