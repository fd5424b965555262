// A shorthand such as `font` competes for each of the longhands that it sets, even those that it
// doesn't mention. keywords.stet says how splitting a value differs from judging it.
import ./keywords { Slot }
import ./tokens { Token, is_one_of }

// `value` is none if we can't tell which words of the shorthand are this property's. `is_reset`
// says that a font, a background or a border has no word for it, and so only resets it.
pub data Longhand { property: Text, value: Text?, is_reset: Bool = false }

// A longhand's share of a shorthand's value.
data Part { value: Text, is_reset: Bool }

fn given(value: Str) -> Part { Part { value, is_reset: false } }

fn reset_to(value: Str) -> Part { Part { value, is_reset: true } }

const sides: List<Text> = ["top", "right", "bottom", "left"]
const line_parts: List<Text> = ["width", "style", "color"]

const other_variants: List<Text> =
  prefixed("font-variant", "alternates east-asian emoji ligatures numeric position")

fn prefixed(prefix: Str, parts: Str) -> List<Text> { parts.words().map(part => "{prefix}-{part}") }

// A shorthand has no words for these, but sets them to their initial values.
const reset_by_font: List<(Text, Text)> = [
  ("font-feature-settings", "normal"),
  ("font-kerning", "auto"),
  ("font-language-override", "normal"),
  ("font-optical-sizing", "auto"),
  ("font-size-adjust", "none"),
  ("font-variation-settings", "normal"),
] + other_variants.map(name => (name, "normal"))

const reset_by_border: List<(Text, Text)> = [
  ("border-image-source", "none"),
  ("border-image-slice", "100%"),
  ("border-image-width", "1"),
  ("border-image-outset", "0"),
  ("border-image-repeat", "stretch"),
]

// A name that was repeated would have its declaration compete with itself.
type Names = List<Text>
  where every later in 0..it.size {
    every earlier in 0..later { it[earlier] != it[later] }
  }

// Returns an empty list for a property that isn't a shorthand.
fn longhands_of(property: Str) -> Names {
  match property {
    "font" => prefixed("font", "style variant-caps weight stretch size family")
      + ["line-height"]
      + reset_by_font.map(reset => reset.0)
    "font-variant" => prefixed(property, "caps") + other_variants
    "font-synthesis" => prefixed(property, "weight style small-caps position")
    "margin" | "padding" => sides.map(side => "{property}-{side}")
    "inset" => sides
    "border" => sides.flat_map(side => line_parts.map(part => "border-{side}-{part}"))
      + reset_by_border.map(reset => reset.0)
    "border-image" => reset_by_border.map(reset => reset.0)
    "border-width" | "border-style" | "border-color" =>
      sides.map(side => property.replace("-", "-{side}-"))
    "border-top" | "border-right" | "border-bottom" | "border-left" | "outline" | "column-rule" => {
      line_parts.map(part => "{property}-{part}")
    }
    "border-radius" =>
      prefixed("border", "top-left-radius top-right-radius bottom-right-radius bottom-left-radius")
    "background" =>
      prefixed(property, "color image position-x position-y size repeat attachment origin clip")
    "background-position" => prefixed(property, "x y")
    "list-style" => prefixed(property, "type position image")
    "text-decoration" => prefixed(property, "line style color thickness")
    "overflow" => prefixed(property, "x y")
    "gap" => ["row-gap", "column-gap"]
    "flex" => prefixed(property, "grow shrink basis")
    "flex-flow" => prefixed("flex", "direction wrap")
    else => []
  }
}

pub fn properties_set_by(property: Str) -> List<Text> {
  names = longhands_of(property)
  if names.is_empty() { [property] } else { names }
}

// The values go clockwise from the top, and a missing one copies the opposite side's.
fn split_sides(words: [Text]) -> List<Text>? {
  if words.any(word => word is "," | "/") { return none }
  match words {
    [all] => [all, all, all, all]
    [vertical, horizontal] => [vertical, horizontal, vertical, horizontal]
    [top, horizontal, bottom] => [top, horizontal, bottom, horizontal]
    [top, right, bottom, left] => [top, right, bottom, left]
    else => none
  }
}

// One that has a sign doesn't count.
fn is_number_or_length(word: Str) -> Bool { word.get(0) is some('0'..='9' | '.') }

// Returns the position in `line_parts` that this word is for.
fn line_part_of(word: Str) -> Size? {
  if is_number_or_length(word) or is_one_of(word, "thin medium thick") { return 0 }
  if is_one_of(word, "none hidden dotted dashed solid double groove ridge inset outset") {
    return 1
  }

  if keywords.is_color(word) { 2 } else { none }
}

// Gives each word to its part, and the defaults to the others. Returns none if a word has no part,
// or two have the same one.
fn assign(words: [Text], defaults: [Text], part_of: fn(Str) -> Size?) -> List<Part>? {
  var parts = defaults.map(value => reset_to(value))
  for word in words {
    at = try part_of(word)
    if not parts[at].is_reset { return none }
    parts[at] = given(word)
  }

  parts
}

fn split_line(words: [Text]) -> List<Part>? {
  assign(words, ["medium", "none", "currentcolor"], line_part_of)
}

// Any word that ends as a width's keyword does is taken for one.
fn slot_of(word: Str) -> Slot? {
  if keywords.slot_of(word) is some(slot) { return slot }
  if keywords.is_numeric_weight(word) { return :weight }

  lower = word.lower_ascii()
  if lower.ends_with("condensed") or lower.ends_with("expanded") { :width } else { none }
}

// An angle is an oblique style's. A call such as calc() may be a weight, if a size could follow it.
fn is_font_size(word: Str, later: [Text]) -> Bool {
  is_angle = ["deg", "rad", "turn"].any(unit => word.lower_ascii().ends_with(unit))
  (is_number_or_length(word) and not is_angle)
    or (word.ends_with(")") and not later.any(other => keywords.is_font_size(other)))
    or keywords.is_font_size(word)
}

// This is looser than the test in values.stet, which a font that has a call in it never gets.
fn could_be_families(written: [Token]) -> Bool {
  not written.is_empty()
    and written.all(token => token.kind is :name(_) | :string(_) | :symbol(',') | :space)
}

// Reads: style, variant, weight and stretch in any order, then size, `/` line height and family.
fn split_font(written: [Token], words: [Text]) -> List<Part>? {
  size_at = try words.find_where(word => slot_of(word) is none and not is_one_of(word, "normal"))
  if not is_font_size(words[size_at], words[size_at + 1..]) { return none }

  has_line_height = words.get(size_at + 1) == "/"
  line_height = if has_line_height { given(try words.get(size_at + 2)) } else { reset_to("normal") }
  family = tokens.after_words(written, size_at + if has_line_height { 3 } else { 1 })
  if not could_be_families(family) { return none }

  slotted = words[..size_at].filter(word => not is_one_of(word, "normal"))
  parts = try assign(
    slotted,
    ["normal", "normal", "normal", "normal"],
    word => Size(Int(try slot_of(word))),
  )
  parts
    + [given(words[size_at]), given(tokens.text_of(family)), line_height]
    + reset_by_font.map(reset => reset_to(reset.1))
}

// Returns a part for each longhand, in the order of `longhands_of`.
fn split(property: Str, written: [Token]) -> List<Part>? {
  // What var() stands for could be any of the parts, or several.
  if written.any(token => token.kind is :name(name) and is_one_of(name, "var")) { return none }

  words = tokens.words_of(written)
  match property {
    "font" => split_font(written, words)
    "font-variant" if words is [caps] and is_one_of(caps, "normal small-caps") =>
      [given(caps)] + other_variants.map(_ => given("normal"))
    "margin" | "padding" | "inset" | "border-width" | "border-style" | "border-color" =>
      (try split_sides(words)).map(value => given(value))
    "border-top" | "border-right" | "border-bottom" | "border-left" => split_line(words)
    "column-rule" => (try split_line(words)).map(part => given(part.value))
    "border" => {
      line = try split_line(words)
      sides.flat_map(_ => line) + reset_by_border.map(reset => reset_to(reset.1))
    }
    "background" if words is [color] and keywords.is_color(color) => {
      initial = ["none", "0%", "0%", "auto", "repeat", "scroll", "padding-box", "border-box"]
      [given(color)] + initial.map(value => reset_to(value))
    }
    else => none
  }
}

pub spec fn has_no_repeats(longhands: [Longhand]) -> Bool {
  every later in 0..longhands.size {
    every earlier in 0..later { longhands[earlier].property != longhands[later].property }
  }
}

// Returns all that a declaration sets, which is just its own property unless that's a shorthand.
pub fn expand(property: Str, written: [Token]) -> List<Longhand> {
  claim result.size > 0 and has_no_repeats(result)

  value = tokens.text_of(written)
  names = longhands_of(property)
  if names.is_empty() { return [Longhand { property, value }] }
  if tokens.keyword_of(written) is some(keyword) and keywords.is_css_wide(keyword) {
    return names.map(name => Longhand { property: name, value })
  }

  parts =
    split(property, written) else return names.map(name => Longhand { property: name, value: none })
  List.filled_by(names.size, at => Longhand {
    property: names[at],
    value: parts[at].value,
    is_reset: parts[at].is_reset,
  })
}
