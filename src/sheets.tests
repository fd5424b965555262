fn read_sheet(css: Str) -> Styles {
  var styles = Styles.new()
  styles.add_sheet(Location { file: "a.css", line: 1 }, css)
  styles
}

fn declarations_of(css: Str) -> List<Text> {
  read_sheet(css).rules.flat_map(rule => rule.declarations).map(declaration => {
    "{declaration.property}={declaration.value}" + if declaration.is_important { "!" } else { "" }
  })
}

fn skipped_in(css: Str) -> List<Text> {
  read_sheet(css).skipped.map(item => "{item.location.line} {item.text}: {item.reason}")
}

test "rules and declarations keep their order and their lines" {
  rules = read_sheet("\u{feff}p \{ color: red }\n\n/* b */ b \{\n  top: 0;;\n  top: 1px\n}").rules
  expect rules.map(rule => rule.location.text()) == ["a.css:1", "a.css:3"]
  expect rules[0].subject == :selectors(selector_parser.parse("p"))
  expect rules[1].declarations.map(
    each => (each.property, each.value, each.is_important, each.line)
  ) == [("top", "0", false, 4), ("top", "1px", false, 5)]
}

test "importance is read however it's spaced, but not from a string" {
  expect declarations_of(`p { A: b!important; c: d ! /**/ IMPORTANT ; e: "!important" }`)
    == ["a=b!", "c=d!", `e="!important"`]
}

test "a value may hold semicolons and braces" {
  expect declarations_of(`p { a: ";}"; b: url(data:x;y); --C: {d; e}; --f: }`)
    == [`a=";}"`, "b=url(data:x;y)", "--C=\{d; e}", "--f="]
}

test "HTML's comment markers are ignored, and the end of a sheet closes its last rule" {
  expect declarations_of("<!--p \{ a: b }--> q \{ c: d") == ["a=b", "c=d"]
  expect skipped_in("<!--p \{ a: b }--> q \{ c: d") == []
}

test "an HTML comment's marker inside a rule isn't a space" {
  expect skipped_in(`<!-- --> div --> p { a: b } q { <!-- c: d; e: f }`)
    == ["1 div --> p: malformed: didn't expect -->", "1 <!-- c: d: malformed: expected a property"]
}

test "a bad declaration is listed, and its neighbors are kept" {
  css = "p \{ a: b; c; d:; *e: f; g: h !ie; i: 'j\n; b \{ k: l } m: n }"
  expect declarations_of(css) == ["a=b", "m=n"]
  expect skipped_in(css) == [
    "1 c: malformed: expected a colon",
    "1 d:: malformed: expected a value",
    "1 *e: f: malformed: expected a property",
    "1 g: h !ie: malformed: only “important” may follow !",
    "1 i: 'j: malformed: a string isn't closed",
    "2 b: nested rules aren't supported",
  ]
}

test "all is listed, since we don't know every property" {
  expect skipped_in(`p { all: unset }`) == ["1 all: unset: the all shorthand isn't supported"]
}

test "an at-rule is listed, and nothing in it applies" {
  css =
    "@charset 'utf-8'; @import 'b.css';\n@media print \{ p \{ a: b } q \{ c: d } } p \{ e: f } q"
  expect declarations_of(css) == ["e=f"]
  expect skipped_in(css) == [
    "1 @import 'b.css': @import isn't supported",
    "2 @media print: @media isn't supported",
    "2 q: malformed: expected \{",
  ]
}

test "each refused selector is listed, with its rule" {
  styles = read_sheet("p \{}\nh1, a:hover, b || i \{ a: b }")
  expect styles.skipped.map(item => (item.text, item.rule())) == [("a:hover", 1), ("b || i", 1)]
}

test "a stray semicolon spoils the rule after it, as in a browser" {
  expect skipped_in("p \{}; q \{ a: b }") == ["1 ; q: malformed: didn't expect ;"]
}

table Piece | text: Str {
  open      | "\{"
  close     | "}"
  semicolon | ";"
  colon     | ":"
  comma     | ","
  bracket   | "("
  bang      | "!"
  name      | "a"
  custom    | "--a"
  at_rule   | "@a"
  space     | " "
}

test "in any sheet, the listed selectors are exactly the refused ones" (
  pieces: List<Piece>,
  noise: Text,
) {
  styles = read_sheet(pieces.map(piece => piece.text).join("") + noise)
  var refused = List<(Text, Size?)>()
  for at, rule in styles.rules {
    :selectors(list) = rule.subject else panic("a sheet has no style attributes")
    for selector in list {
      if selector.form is :refused(_) { refused.push((selector.text, at)) }
    }
  }

  expect styles.skipped
      .filter(item => item.rule() is not none)
      .map(item => (item.text, item.rule()))
    == refused
}
