fn kinds(css: Str) -> List<Kind> { read(css).map(token => token.kind) }

test "names, ids, numbers and symbols are told apart" {
  expect kinds("a.b-c #d") == [:name("a"), :symbol('.'), :name("b-c"), :space, :id("d")]
  expect kinds("--x,-y,-1px")
    == [:name("--x"), :symbol(','), :name("-y"), :symbol(','), :dimension("-1", "px")]
  expect kinds(`+.5e1.5%1\%`) == [:number("+.5e1"), :percentage(".5"), :dimension("1", "%")]
  expect kinds("#1a@MEDIA") == [:hash("1a"), :at_rule("media")]
}

test "escapes are decoded" {
  expect kinds(`md\:é`) == [:name("md:é")]
  expect kinds(`#\31 0`) == [:id("10")]
  expect kinds(`\0000411\0 \110000`) == [:name("A1\u{fffd}\u{fffd}")]

  // Only one of CSS's own spaces ends an escape, and a no-break space is part of the name.
  expect kinds("\\61\r\nb\\61\u{a0}b") == [:name("aba\u{a0}b")]
}

test "punctuation inside a comment, a string or a url isn't punctuation" {
  expect kinds("a/* ; } */.") == [:name("a"), :symbol('.')]
  expect kinds(`"/*;\"" '}'`) == [:string(`/*;"`), :space, :string("}")]
  expect kinds("url(a/*;'b);") == [:unquoted_url, :symbol(';')]
  expect kinds(`url(a\);b);`) == [:unquoted_url, :symbol(';')]
  expect kinds("url(')')") == [:name("url"), :symbol('('), :string(")"), :symbol(')')]
  expect kinds("a/* b") == [:name("a")]
}

test "a string that isn't closed ends with its line" {
  expect kinds("'a\nb") == [:unclosed_string, :space, :name("b")]
  expect kinds("'a\\{each("\n", "\r\n", "\r")}b'") == [:string("ab")]
}

test "lines are counted through comments" {
  expect read("a/*\n\n*/b\r\nc", 10).map(token => token.line) == [10, 12, 12, 13]
}

test "a list is split only outside brackets" {
  parts = split_list(read(" a  /**/ b , :is(c, [d)]) ,"))
  expect parts.map(part => text_of(part)) == ["a b", ":is(c, [d)])", ""]
}

test "nothing but comments is lost" (css: Text) {
  kept = read(css).map(token => token.source).join("")
  expect kept == css or css.contains("/*")
}

table Piece | text: Str {
  name      | "a"
  number    | "1"
  dot       | "."
  hash      | "#"
  minus     | "-"
  percent   | "%"
  comma     | ","
  space     | " "
  comment   | "/* a */"
}

fn sources(css: Str) -> List<Text> {
  read(css).filter(token => token.kind is not :space).map(token => token.source)
}

test "a number ends with its unit" {
  expect sources("1.5e+3px-2.5.5%-1e+a#00f+1")
    == ["1.5e+3px-2", ".5", ".5%", "-1e", "+", "a", "#00f", "+1"]
}

test "the text that's shown for some CSS reads as the same tokens" (pieces: List<Piece>) {
  css = pieces.map(piece => piece.text).join("")
  expect sources(text_of(read(css))) == sources(css)
}
