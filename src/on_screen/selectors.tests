// What the screens show of selectors that are supported, unsupported or malformed.
import ../samples
import ./tester { Tester, down, first_columns, paragraph_page, with_mark }

fn list_with(css: Str) -> Text { samples.list_page.replace("CSS", css) }

test "an unknown pseudo-class or pseudo-element drops its whole rule" {
  var tester = Tester.at_paragraph(`p{color:green} p, a:bogus{color:red} p, a::hover{color:red}`)
  expect tester.rows()[0] == "color: green ██ (4 left out)"
  expect tester.rows("\r")[4..] == [
    "p | malformed: it shares a list with a malformed selector | page.html:1",
    "a:bogus | malformed: CSS has no :bogus | page.html:1",
    "p | malformed: it shares a list with a malformed selector | page.html:1",
    "a::hover | malformed: CSS has no ::hover | page.html:1",
  ]
}

test "an unsupported pseudo-class or pseudo-element that CSS has leaves the rest of its list alone" {
  var tester = Tester.at_paragraph(`p{color:green} p, a:HOVER, a:before, a::-webkit-x{color:red}`)
  expect tester.rows()[0] == "color: red ██" and tester.rows("u").size == 3
}

test "a class, an id, an attribute or a combinator after a pseudo-element drops its rule" {
  selector = each(
    "a::before.x",
    "a::before#x",
    "a:before[x]",
    "a::before:hover.x",
    "a:first-line b",
    "a::after > b",
  )
  var tester = Tester.at_paragraph("p\{color:green} p, {selector}\{color:red}")
  expect tester.rows()
    == ["color: green ██ (2 left out)", "    ✓ green | (0,0,1) p | wins | page.html:1"]
  skipped = tester.rows("u")
  expect skipped.size == 2 and skipped[1].starts_with("{selector} | malformed: ")
}

test "a pseudo that follows a pseudo-element leaves the rest of its list alone" {
  var tester = Tester.at_paragraph(
    `p{color:red} p, a::before:hover, a::before::marker, a > b::after {color:green}`
  )
  expect tester.rows() == [
    "color: green ██",
    "    ✓ green | (0,0,1) p | wins | page.html:1",
    "    ✗ red | (0,0,1) p | earlier | page.html:1",
  ]
  expect tester.rows("u") == [
    "a::before:hover | ::before isn't supported | page.html:1",
    "a::before::marker | ::before isn't supported | page.html:1",
    "a > b::after | ::after isn't supported | page.html:1",
  ]
}

table Warning            | selectors: Str        | count: Int {
  all_names              | "P#a.b.c:hover"       | 1
  other_tag              | "a#a.b.c:hover"       | 0
  second_id              | "p#a#z:hover"         | 0
  other_class            | "p.b.C:hover"         | 0
  after_the_pseudo       | "p:hover.z"           | 0
  ancestor               | "body::before"        | 1
  on_two_elements        | "body.b:hover"        | 0
  sibling_of_an_ancestor | "style:hover"         | 0
  no_names               | "[z]:root:hover"      | 1
  earlier_step           | "z:hover > p"         | 1
  not_last_step          | "p:hover > z"         | 0
  after_a_column         | "p || z"              | 0
  in_parentheses         | "p:has(z#z.z)"        | 1
  namespace              | "n|z.z"               | 1
  attribute_namespace    | "z[n|z]"              | 1
  earlier_namespace      | "n|p z"               | 0
  inner_namespace        | "z:not(n|p)"          | 0
  malformed_rule         | "z, z:hover, z:bogus" | 3
}

test "an unsupported selector warns just where its last step could be" {
  warning = each(Warning.all)
  css = "p \{ color: green } {warning.selectors} \{ color: red }"
  var tester = Tester.at("p", paragraph_page(css, "id=a class='b c'"))
  expect tester.rows()[0] == with_mark("color: green ██", warning.count)
  expect tester.rows("u").size == max(warning.count, 1)
}

test ":is(), :not() and :where() compete with their own specificity, and open into their matches" {
  css = `li:is(#zz, .x){color:green} li.x.y{color:red} :where(#a){color:blue} li:not(.q, ul > #b){top:0}`
  var tester = Tester.at("#a", list_with(css))
  expect tester.rows() == [
    "color: green ██",
    "    ✓ green | (1,0,1) li:is(#zz, .x) | wins | page.html:1",
    "    ✗ red | (0,2,1) li.x.y | fewer ids | page.html:1",
    "    ✗ blue | (0,0,0) :where(#a) | fewer ids | page.html:1",
    "top: 0",
    "    ✓ 0 | (1,0,2) li:not(.q, ul > #b) | wins | page.html:1",
  ]
  expect first_columns(tester.rows(down.repeat(5) + "\r")[..4])
    == ["Matches 3 elements", "  li#a.x.y", "  li#c.x", "  li#d"]
  expect tester.rows("u") == []
}

test "an unsupported member of :is() or :not() warns, and its selector matches nothing" {
  (selector, count) = each(("#f", 2), ("h1", 1))
  css = `body{color:green} p:not(:hover), :is(p, :has(a)){color:red}`
  var tester = Tester.at(selector, list_with(css))
  expect tester.rows()[..2] == [with_mark("color: green ██", count), "  ↑ inherited from body"]
  expect tester.rows("\r").last() == ":is(p, :has(a)) | :has isn't supported | page.html:1"
  expect tester.rows("r" + down + "\r")[0] == "Matches 0 elements"
}

test "a bad member is ignored by :is(), and drops the rule of a :not()" {
  css = `p:is(p, :bogus, #f::before){color:green} p, :not(:bogus){color:red} p, li:nth-child(2 n){color:red}`
  var tester = Tester.at("#f", list_with(css))
  expect tester.rows() == [
    "color: green ██ (4 left out)",
    "    ✓ green | (0,0,2) p:is(p, :bogus, #f::before) | wins | page.html:1",
  ]
  expect first_columns(tester.rows("u")) == ["p", ":not(:bogus)", "p", "li:nth-child(2 n)"]
}

test "a supported filter that finds nothing has no complaint" {
  var tester = Tester.new(samples.document_of(list_with("")))
  text = tester.press("/h1 + p").text()
  expect text.contains("0 matches") and not text.contains("matches nothing")
}

test "a selector with :hover or :focus warns on the elements that it names, and inside them" {
  (id, doubts): (Text, List<Text>) = each(
    ("#f", []),
    ("#b", ["ul:hover"]),
    ("#a", ["li.x:focus", "ul:hover"]),
    ("#e", ["a:hover", "ul:hover"]),
  )
  css = `body{color:black} a:hover{color:red} li.x:focus{color:red} ul:hover{color:red}`
  var tester = Tester.at(id, list_with(css))
  expect tester.rows()[0] == with_mark("color: black ██", doubts.size)
  expect first_columns(tester.rows("\r").filter(row => row.contains("isn't"))) == doubts
  expect tester.rows("u").size == 3
}
