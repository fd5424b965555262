// A shorthand such as `font` competes for each of the longhands that it sets, even those that it
// doesn't mention. keywords.stet says how splitting a value differs from judging it.
import ./keywords { Slot }
import ./tokens { Token, is_one_of }

// `value` is none if we can't tell which words of the shorthand are this property's. `is_reset`
// says that a font, a background or a border has no word for it, and so only resets it.
pub data Longhand { property: Text, value: Text?, is_reset: Bool = false }

const sides: List<Text> = ["top", "right", "bottom", "left"]
const line_parts: List<Text> = ["width", "style", "color"]

const other_variants: List<Text> =
  prefixed("font-variant", "alternates east-asian emoji ligatures numeric position")

fn prefixed(prefix: Str, parts: Str) -> List<Text> { parts.words().map(part => "{prefix}-{part}") }

// A shorthand has no words for these, but sets them to their initial values.
const reset_by_font: List<Text> = prefixed(
  "font",
  "feature-settings kerning language-override optical-sizing size-adjust variation-settings",
) + other_variants

const reset_by_border: List<Text> = prefixed("border-image", "source slice width outset repeat")

// A name that was repeated would have its declaration compete with itself.
type Names = List<Text>
  where every later in 0..it.size {
    every earlier in 0..later { it[earlier] != it[later] }
  }

const border_longhands: Names =
  sides.flat_map(side => line_parts.map(part => "border-{side}-{part}")) + reset_by_border

// Returns an empty list for a property that isn't a shorthand.
fn longhands_of(property: Str) -> Names {
  match property {
    "font" => prefixed("font", "style variant-caps weight stretch size family")
      + ["line-height"]
      + reset_by_font
    "font-variant" => prefixed(property, "caps") + other_variants
    "font-synthesis" => prefixed(property, "weight style small-caps position")
    "margin" | "padding" => sides.map(side => "{property}-{side}")
    "inset" => sides
    "border" => border_longhands
    "border-image" => reset_by_border
    "border-width" | "border-style" | "border-color" =>
      sides.map(side => property.replace("-", "-{side}-"))
    "border-top" | "border-right" | "border-bottom" | "border-left" | "outline" | "column-rule" => {
      line_parts.map(part => "{property}-{part}")
    }
    "border-radius" =>
      prefixed("border", "top-left-radius top-right-radius bottom-right-radius bottom-left-radius")
    "background" =>
      prefixed(property, "color image position-x position-y size repeat attachment origin clip")
    "background-position" => prefixed(property, "x y")
    "list-style" => prefixed(property, "type position image")
    "text-decoration" => prefixed(property, "line style color thickness")
    "overflow" => prefixed(property, "x y")
    "gap" => ["row-gap", "column-gap"]
    "flex" => prefixed(property, "grow shrink basis")
    "flex-flow" => prefixed("flex", "direction wrap")
    else => []
  }
}

pub fn properties_set_by(property: Str) -> List<Text> {
  names = longhands_of(property)
  if names.is_empty() { [property] } else { names }
}

// What a longhand gets if its shorthand's value is split, and has no word for it.
fn initial_value(longhand: Str) -> Str {
  match longhand {
    "font-kerning" | "font-optical-sizing" | "background-size" => "auto"
    "font-size-adjust" | "background-image" | "border-image-source" => "none"
    "background-position-x" | "background-position-y" => "0%"
    "background-repeat" => "repeat"
    "background-attachment" => "scroll"
    "background-origin" => "padding-box"
    "background-clip" => "border-box"
    "border-image-slice" => "100%"
    "border-image-width" => "1"
    "border-image-outset" => "0"
    "border-image-repeat" => "stretch"
    _ if longhand.starts_with("font-") or longhand == "line-height" => "normal"
    _ if longhand.ends_with("-width") => "medium"
    _ if longhand.ends_with("-style") => "none"
    _ if longhand.ends_with("-color") => "currentcolor"
    else => panic("each longhand that a split can leave out has an initial value here")
  }
}

// The part of a shorthand's value that's for one longhand.
data Share { longhand: Text, value: Text }

// The values go clockwise from the top, and a missing one copies the opposite side's.
fn split_sides(words: [Text], longhand_for: fn(Str) -> Text) -> List<Share>? {
  if words.size > 4 or words.any(word => word is "," | "/") { return none }
  top = try words.first()
  right = words.get(1) else top
  bottom = words.get(2) else top
  left = words.get(3) else right
  [
    Share { longhand: longhand_for("top"), value: top },
    Share { longhand: longhand_for("right"), value: right },
    Share { longhand: longhand_for("bottom"), value: bottom },
    Share { longhand: longhand_for("left"), value: left },
  ]
}

// Gives each word to its longhand. Returns none if a word has none, or two have the same one.
fn assign(words: [Text], longhand_for: fn(Str) -> Text?) -> List<Share>? {
  var shares = List<Share>()
  for word in words {
    longhand = try longhand_for(word)
    if shares.any(share => share.longhand == longhand) { return none }
    shares.push(Share { longhand, value: word })
  }

  shares
}

// One that has a sign doesn't count.
fn is_number_or_length(word: Str) -> Bool { word.get(0) is some('0'..='9' | '.') }

// Returns the one of `line_parts` that this word is for.
fn line_part_of(word: Str) -> Str? {
  if is_number_or_length(word) or is_one_of(word, "thin medium thick") { return "width" }
  if is_one_of(word, "none hidden dotted dashed solid double groove ridge inset outset") {
    return "style"
  }

  if keywords.is_color(word) { "color" } else { none }
}

// `line` is a shorthand such as border-top.
fn split_line(line: Str, words: [Text]) -> List<Share>? {
  assign(words, word => "{line}-{try line_part_of(word)}")
}

// The words are read once, as a width, a style and a color, and every side gets those.
fn split_border(words: [Text]) -> List<Share>? {
  parts = try assign(words, word => copy try line_part_of(word))
  sides.flat_map(side => parts.map(part => Share {
    ..part,
    longhand: "border-{side}-{part.longhand}",
  }))
}

table longhand_in(slot: Slot) -> Str {
  :style   => "font-style"
  :variant => "font-variant-caps"
  :weight  => "font-weight"
  :width   => "font-stretch"
}

// Any word that ends as a width's keyword does is taken for one.
fn slot_of(word: Str) -> Slot? {
  if keywords.slot_of(word) is some(slot) { return slot }
  if keywords.is_numeric_weight(word) { return :weight }

  lower = word.lower_ascii()
  if lower.ends_with("condensed") or lower.ends_with("expanded") { :width } else { none }
}

// An angle is an oblique style's. A call such as calc() may be a weight, if a size could follow it.
fn is_font_size(word: Str, later: [Text]) -> Bool {
  is_angle = ["deg", "rad", "turn"].any(unit => word.lower_ascii().ends_with(unit))
  (is_number_or_length(word) and not is_angle)
    or (word.ends_with(")") and not later.any(other => keywords.is_font_size(other)))
    or keywords.is_font_size(word)
}

// This is looser than the test in values.stet, which a font that has a call in it never gets.
fn could_be_families(written: [Token]) -> Bool {
  not written.is_empty()
    and written.all(token => token.kind is :name(_) | :string(_) | :symbol(',') | :space)
}

// Reads: style, variant, weight and stretch in any order, then size, `/` line height and family.
fn split_font(written: [Token], words: [Text]) -> List<Share>? {
  size_at = try words.find_where(word => slot_of(word) is none and not is_one_of(word, "normal"))
  if not is_font_size(words[size_at], words[size_at + 1..]) { return none }

  has_line_height = words.get(size_at + 1) == "/"
  family = tokens.after_words(written, size_at + if has_line_height { 3 } else { 1 })
  if not could_be_families(family) { return none }

  slotted = words[..size_at].filter(word => not is_one_of(word, "normal"))
  var shares = try assign(slotted, word => copy longhand_in(try slot_of(word)))
  shares.push(Share { longhand: "font-size", value: words[size_at] })
  if has_line_height {
    shares.push(Share { longhand: "line-height", value: words[size_at + 2] })
  }

  shares.push(Share { longhand: "font-family", value: tokens.text_of(family) })
  shares
}

// Returns a share for each longhand that the value has a word for, in any order.
fn split(property: Str, written: [Token]) -> List<Share>? {
  // What var() stands for could be any of the parts, or several.
  if written.any(token => token.kind is :name(name) and is_one_of(name, "var")) { return none }

  words = tokens.words_of(written)
  match property {
    "font" => split_font(written, words)
    "font-variant" if words is [caps] and is_one_of(caps, "normal small-caps") => [
      Share { longhand: "font-variant-caps", value: caps },
    ]
    "margin" | "padding" => split_sides(words, side => "{property}-{side}")
    "inset" => split_sides(words, side => side)
    "border-width" | "border-style" | "border-color" =>
      split_sides(words, side => "border-{side}-{property.trim_prefix("border-")}")
    "border-top" | "border-right" | "border-bottom" | "border-left" | "column-rule" =>
      split_line(property, words)
    "border" => split_border(words)
    "background" if words is [color] and keywords.is_color(color) => [
      Share { longhand: "background-color", value: color },
    ]
    else => none
  }
}

// These are said to only reset a longhand that they have no word for. Any other is said to set it.
fn can_only_reset(shorthand: Str) -> Bool {
  shorthand is "font" | "background" | "border"
    or shorthand is "border-top" | "border-right" | "border-bottom" | "border-left"
}

pub spec fn has_no_repeats(longhands: [Longhand]) -> Bool {
  every later in 0..longhands.size {
    every earlier in 0..later { longhands[earlier].property != longhands[later].property }
  }
}

// Returns all that a declaration sets, which is just its own property unless that's a shorthand.
pub fn expand(property: Str, written: [Token]) -> List<Longhand> {
  claim result.size > 0 and has_no_repeats(result)

  names = longhands_of(property)
  if names.is_empty() {
    return [Longhand { property, value: tokens.text_of(written) }]
  }

  if tokens.keyword_of(written) is some(keyword) and keywords.is_css_wide(keyword) {
    value = tokens.text_of(written)
    return names.map(name => Longhand { property: name, value })
  }

  shares =
    split(property, written) else return names.map(name => Longhand { property: name, value: none })
  is_reset = can_only_reset(property)
  names.map(name => match shares.first_where(share => share.longhand == name) {
    some(share) => Longhand { property: name, value: share.value }
    none => Longhand { property: name, value: copy initial_value(name), is_reset }
  })
}
