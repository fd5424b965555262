import ./values as judged

fn never_has_a_word(shorthand: Str, longhand: Longhand) -> Bool {
  shorthand is "font" | "border" and (reset_by_font + reset_by_border).has(longhand.property)
}

// Leaves out the longhands that a shorthand has no words for, which have a test of their own.
fn values(property: Str, value: Str) -> Text {
  longhands =
    expand(property, tokens.read(value)).filter(each => not never_has_a_word(property, each))
  longhands.map(longhand => longhand.value else "?").join("|")
}

fn names(property: Str) -> Text {
  expand(property, tokens.read("0")).map(longhand => longhand.property).join(" ")
}

test "a shorthand sets each of its longhands, and any other property sets itself" {
  expect names("font").words().list()[..7].join(" ")
    == "font-style font-variant-caps font-weight font-stretch font-size font-family line-height"
  expect names("border-color")
    == "border-top-color border-right-color border-bottom-color border-left-color"
  expect names("border-left") == "border-left-width border-left-style border-left-color"
  expect names("margin") == "margin-top margin-right margin-bottom margin-left"
  expect names("padding") == "padding-top padding-right padding-bottom padding-left"
  expect names("inset") == "top right bottom left"
  expect names("border")
    == ["top", "right", "bottom", "left", "image"].map(side => names("border-{side}")).join(" ")
  expect names("border-width") == names("border-color").replace("color", "width")
  expect names("border-style") == names("border-color").replace("color", "style")
  expect names("border-radius")
    == "border-top-left-radius border-top-right-radius border-bottom-right-radius border-bottom-left-radius"
  expect names("outline") == "outline-width outline-style outline-color"
  expect names("column-rule") == "column-rule-width column-rule-style column-rule-color"
  expect names("background").replace("background-", "")
    == "color image position-x position-y size repeat attachment origin clip"
  expect names("list-style") == "list-style-type list-style-position list-style-image"
  expect names("text-decoration").replace("text-decoration-", "") == "line style color thickness"
  expect names("overflow") == "overflow-x overflow-y" and names("gap") == "row-gap column-gap"
  expect names("flex") == "flex-grow flex-shrink flex-basis"
  expect names("flex-flow") == "flex-direction flex-wrap"
  expect names("margin-inline") == "margin-inline"
  expect names("color") == "color" and values("color", "rgb(1,  2, 3)") == "rgb(1, 2, 3)"
}

test "font resets the parts that it leaves out" {
  expect values("font", "12px serif") == "normal|normal|normal|normal|12px|serif|normal"
  expect values("font", `700 normal italic 1.5em / 2 "A / B", Times New Roman`)
    == `italic|normal|700|normal|1.5em|"A / B", Times New Roman|2`
  expect values("font", "small-caps condensed large/1.2 bold")
    == "normal|small-caps|normal|condensed|large|bold|1.2"
}

test "what a shorthand has no words for gets its initial value" {
  (property, value, expected) = each(
    ("font", "1em a", "normal auto normal auto none" + " normal".repeat(7)),
    ("border", "0", "none 100% 1 0 stretch"),
  )
  resets = expand(property, tokens.read(value)).filter(each => never_has_a_word(property, each))
  expect resets.map(longhand => longhand.value else "?").join(" ") == expected
}

test "a font-variant is split only if it's one of CSS 2.1's" {
  expect values("font-variant", "small-caps") == "small-caps" + "|normal".repeat(6)
  expect values("font-variant", "oldstyle-nums") == "?|?|?|?|?|?|?"
}

test "a font that we can't split isn't guessed at" {
  value = each(
    "menu",
    "12px",
    "bold serif",
    "bold bold 1em a",
    "1em a/2 b",
    "1em/",
    "var(--f) a",
    "oblique 9deg 1em a",
  )
  expect values("font", value) == "?|?|?|?|?|?|?"
}

test "a shorthand's parts needn't have spaces between them" {
  expect values("font", `12px/1.5"A B", serif`)
    == `normal|normal|normal|normal|12px|"A B", serif|1.5`
  expect values("margin", "1px/**/2px") == "1px|2px|1px|2px"
  expect values("margin", "10%-5%") == "10%|-5%|10%|-5%"
}

test "a font's weight or slant isn't taken for its size" {
  expect values("font", "550.5 12px serif") == "normal|normal|550.5|normal|12px|serif|normal"
  expect values("font", each("oblique 0.1rad 12px a", "calc(400) large a")) == "?|?|?|?|?|?|?"
}

test "a value with an escaped keyword, a system color, math or a signed size is valid but unsplit" {
  (property, value) = each(
    ("font", `\69talic 1em a`),
    ("font", "math a"),
    ("font", "+1em a"),
    ("background", `r\65 d`),
    ("background", "Canvas"),
  )
  judged_as = if property == "font" { "font" } else { "background-color" }
  expect not judged.is_invalid(judged_as, tokens.read(value))
  expect values(property, value).starts_with("?|?|")
}

test "a font that isn't judged is split even if its size, its width or its family is wrong" {
  (width, size, family) =
    each(("x-condensed", "1em", "a"), ("normal", "1zz", "a"), ("normal", "1em", "default,,a"))
  expect judged.is_invalid("font", tokens.read("{width} {size}/1 {family}"))
  expect values("font", "{width} {size}/calc(1) {family}")
    == "normal|normal|normal|{width}|{size}|{family}|calc(1)"
}

test "a comment doesn't join two words into one" {
  expect values("color", "re/* a */d") == "re/**/d"
}

test "sides go clockwise" {
  expect values("margin", "1") == "1|1|1|1" and values("margin", "1 2") == "1|2|1|2"
  expect values("padding", "1 calc(2 + 2) 3") == "1|calc(2 + 2)|3|calc(2 + 2)"
  expect values("inset", "1 2 3 4") == "1|2|3|4" and values("margin", "1 2 3 4 5") == "?|?|?|?"
  expect values("margin", each("1,2", "1 / 2")) == "?|?|?|?"
}

test "a border's parts come in any order" {
  expect values("border-top", "red thin") == "thin|none|red"
  expect values("border", "solid 1px") == "1px|solid|currentcolor|".repeat(4).trim_suffix("|")
  expect values("border-top", "1px 2px") == "?|?|?"
}

test "a border's widths, styles and colors go clockwise, and a column's rule is like a side" {
  expect values(each("border-width", "border-style", "border-color"), "a b c") == "a|b|c|b"
  expect values("column-rule", "red thin") == "thin|none|red"
  expect values("column-rule", "solid") == "medium|solid|currentcolor"
}

test "a background is split only if it's just a color" {
  expect values("background", "#0f0") == "#0f0|none|0%|0%|auto|repeat|scroll|padding-box|border-box"
  expect values("background", "url(a) red").starts_with("?|?|")
}

test "a keyword such as inherit goes to every longhand" {
  keyword = each("inherit", "Initial", "unset", "revert", "revert-layer")
  expect values("list-style", keyword) == "{keyword}|{keyword}|{keyword}"
}

// The longhands that a declaration does more than reset.
fn worded(property: Str, value: Str) -> Text {
  longhands = expand(property, tokens.read(value)).filter(each => not each.is_reset)
  longhands.map(longhand => longhand.property).join(" ")
}

test "a font only resets what it has no word for, and a normal before its size is for nothing" {
  expect worded("font", each("12px serif", "normal NORMAL normal normal 12px normal"))
    == "font-size font-family"
  expect worded("font", "italic normal 12px/normal serif")
    == "font-style font-size font-family line-height"
  expect worded("font", "condensed 400 small-caps medium a")
    == "font-variant-caps font-weight font-stretch font-size font-family"
}

test "a background or a border only resets what it has no word for, whatever the word's value" {
  expect worded("background", each("white", "transparent")) == "background-color"
  side = each("border-top", "border-right", "border-bottom", "border-left")
  expect worded(side, "none") == "{side}-style"
  expect worded(side, "currentcolor medium") == "{side}-width {side}-color"
  expect worded("border", "0") == names("border-width")
  expect worded("border", "1px solid red") + " " + names("border-image") == names("border")
}

test "a keyword, a value that can't be split and any other shorthand reset nothing" {
  (property, value) = each(
    ("font", "inherit"),
    ("font", "caption"),
    ("font", "oblique 9deg 1em a"),
    ("background", "initial"),
    ("background", "url(a.png)"),
    ("border", "unset"),
    ("border", "var(--a) solid"),
    ("border-top", "1px 2px"),
    ("border-width", "0"),
    ("column-rule", "solid"),
    ("font-variant", "small-caps"),
    ("outline", "solid"),
    ("margin", "0"),
    ("font-weight", "normal"),
  )
  expect worded(property, value) == names(property)
}

type Gap = space | comment | nothing

// CSS needs no gap after a bracket, a quote or a `%`, or before a quote, a `#` or a `+`.
fn joined(parts: [Text], gaps: [Gap]) -> Text {
  var text = ""
  for at, part in parts {
    can_touch = text.is_empty()
      or text[text.size - 1] is ')' | '"' | '%' | '/'
      or part[0] is '"' | '#' | '+' | '/'
    text.add(match gaps[at] {
      :nothing if can_touch => ""
      :comment => "/* a */"
      else => " "
    })

    text.add(part)
  }

  text
}

table Length | text: Str {
  zero       | "0"
  pixels     | "12px"
  fraction   | ".5em"
  exponent   | "1.5e+1px"
  percent    | "10%"
  signed     | "+2px"
  negative   | "-5%"
  calculated | "calc((1px + 2%) / 2)"
}

test "each side gets the length that was written for it" (sides: [Length; 4], gaps: [Gap; 4]) {
  parts = sides.map(side => copy side.text)
  expect values("margin", joined(parts, gaps)) == parts.join("|")
}

test "each part of a border gets what was written for it" (gaps: [Gap; 3]) {
  parts: List<Text> = [each("0", ".5em", "thin"), "solid", each("#00f", "#f00", "rgb(1 2 3)")]
  order = each([0, 1, 2], [0, 2, 1], [1, 0, 2], [1, 2, 0], [2, 0, 1], [2, 1, 0])
  expect values("border-top", joined(order.map(at => parts[at]), gaps)) == parts.join("|")
}

// What may come before a font's size, and the style and weight that it gives if we can split it.
table Lead | text: Str       | style_to_weight: Str? {
  normal   | "normal"        | "normal|normal|normal"
  keywords | "bold italic"   | "italic|normal|bold"
  whole    | "400"           | "normal|normal|400"
  fraction | "550.5"         | "normal|normal|550.5"
  sum      | "calc(400)"     | none
  degrees  | "oblique 9DEG"  | none
  radians  | "oblique .1rad" | none
  turns    | "oblique 0turn" | none
}

table FontSize | text: Str {
  pixels       | "12px"
  percent      | "10%"
  keyword      | "large"
  calculated   | "calc(1em / 2)"
}

table Family | text: Str {
  generic    | "serif"
  quoted     | `"A / B",serif`
  words      | "Times New Roman, serif"
}

test "each part of a font gets what was written for it, or else none does" (
  lead: Lead,
  size: FontSize,
  line_height: Length?,
  family: Family,
  gaps: [Gap; 5],
) {
  var parts: List<Text> = [lead.text, size.text]
  if line_height is some(height) { parts += ["/", height.text] }
  parts.push(family.text)
  expect values("font", joined(parts, gaps)) == match lead.style_to_weight {
    some(start) => "{start}|normal|{size.text}|{family.text}|{line_height?.text else "normal"}"
    none => "?|?|?|?|?|?|?"
  }
}
