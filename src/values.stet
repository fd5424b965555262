// Judges the values of colors and fonts, as a browser does before it lets a declaration compete.
// keywords.stet says how this differs from splitting a shorthand's value.
import math { pi }
import ./keywords { Slot }
import ./tokens { Kind, Token, is_one_of }

const system_colors = `
  accentcolor accentcolortext activetext buttonborder buttonface buttontext canvas canvastext field
  fieldtext graytext highlight highlighttext linktext mark marktext selecteditem selecteditemtext
  visitedtext
  `

const deprecated_colors = `
  activeborder activecaption appworkspace background buttonhighlight buttonshadow captiontext
  inactiveborder inactivecaption inactivecaptiontext infobackground infotext menu menutext scrollbar
  threeddarkshadow threedface threedhighlight threedlightshadow threedshadow window windowframe
  windowtext
  `

const length_units = `
  px em rem pt pc in cm mm q ex rex cap rcap ch rch ic ric lh rlh vw vh vi vb vmin vmax
  svw svh svi svb svmin svmax lvw lvh lvi lvb lvmin lvmax dvw dvh dvi dvb dvmin dvmax
  cqw cqh cqi cqb cqmin cqmax
  `

const system_fonts = "caption icon menu message-box small-caption status-bar"
const generic_families = "serif sans-serif monospace cursive fantasy system-ui"

fn is_keyword(kind: Kind, list: Str) -> Bool { kind is :name(name) and is_one_of(name, list) }

fn is_css_wide(kind: Kind) -> Bool {
  kind is :name(name) and keywords.is_css_wide(name.lower_ascii())
}

fn is_color(kind: Kind) -> Bool {
  match kind {
    :id(digits) | :hash(digits) =>
      digits.size is 3 | 4 | 6 | 8 and digits.bytes.all(byte => byte.to_digit(16) is not none)
    // With escapes, a name could spell something else that the library takes, such as #fff.
    :name(name) => (name.bytes.all(byte => byte.is_letter()) and keywords.is_color(name))
      or is_one_of(name, system_colors)
      or is_one_of(name, deprecated_colors)
    else => false
  }
}

// These go by the digits, since a float can't hold every number that CSS can write.
fn is_zero(number: Str) -> Bool {
  not number.lower_ascii().cut('e').0.bytes.any(byte => byte is '1'..='9')
}

fn is_negative(number: Str) -> Bool { number.starts_with("-") and not is_zero(number) }

// A length or a percentage that isn't negative.
fn is_extent(kind: Kind) -> Bool {
  match kind {
    :number(number) => is_zero(number)
    :percentage(number) => not is_negative(number)
    :dimension(number, unit) => not is_negative(number) and is_one_of(unit, length_units)
    else => false
  }
}

fn is_size(kind: Kind) -> Bool {
  is_extent(kind)
    or (kind is :name(name) and keywords.is_font_size(name))
    or is_keyword(kind, "math")
}

fn is_line_height(kind: Kind) -> Bool {
  is_extent(kind)
    or is_keyword(kind, "normal")
    or (kind is :number(number) and not is_negative(number))
}

fn slot_of(kind: Kind) -> Slot? {
  match kind {
    :name(name) => keywords.slot_of(name)
    :number(number) if keywords.is_numeric_weight(number) => :weight
    else => none
  }
}

// `normal` fits every slot.
fn fits_slot(kind: Kind, slot: Slot) -> Bool { is_keyword(kind, "normal") or slot_of(kind) == slot }

table right_angle(unit: Str) -> F64? {
  "deg"  => 90.0
  "grad" => 100.0
  "rad"  => pi / 2.0
  "turn" => 0.25
  else   => none
}

// An angle from -90 to 90 degrees.
fn is_slant(kind: Kind) -> Bool {
  kind is :dimension(number, unit)
    and right_angle(unit) is some(limit)
    and number.to_float() is some(angle)
    and angle.abs() <= limit
}

// Returns what follows the font style that the value begins with, if it begins with one.
fn after_style(value: [Kind]) -> [Kind]? {
  first = try value.first()
  if not fits_slot(first, :style) { return none }

  has_angle = is_keyword(first, "oblique") and value.get(1) is some(next) and is_slant(next)
  if has_angle { value[2..] } else { value[1..] }
}

fn is_family(words: [Kind]) -> Bool {
  match words {
    [] => false
    [:string(_)] => true
    [only] if is_keyword(only, "default") => false  // CSS reserves it.
    [first, _, ..] if is_keyword(first, generic_families) => false
    else => words.all(word => word is :name(_) and not is_css_wide(word))
  }
}

// The end of a font: a size, perhaps `/` and a line height, and then the families.
fn is_size_and_families(value: [Kind]) -> Bool {
  families = match value {
    [size, :symbol('/'), height, ..] if is_size(size) and is_line_height(height) => value[3..]
    [size, ..] if is_size(size) => value[1..]
    else => return false
  }

  families.split_where(kind => kind is :symbol(',')).all(family => is_family(family))
}

fn is_font(value: [Kind]) -> Bool {
  if value is [only] { return is_keyword(only, system_fonts) }

  var rest = value, given = List<Slot>()
  for _ in Slot.all {
    first = rest.first() else return false
    if not is_keyword(first, "normal") {
      slot = slot_of(first) else break
      if given.has(slot) { return false }
      given.push(slot)
    }

    rest = after_style(rest) else rest[1..]
  }

  is_size_and_families(rest)
}

// A space or a comment before the bracket makes it no function.
fn has_function(written: [Token]) -> Bool {
  for at, token in written {
    is_called =
      written.get(at + 1) is some(next) and next.is_symbol('(') and not next.follows_comment
    if token.kind is :unquoted_url or (token.kind is :name(_) and is_called) { return true }
  }

  false
}

// It's false for a value that isn't judged. `written` doesn't have the `!important`.
pub fn is_invalid(property: Str, written: [Token]) -> Bool {
  value = written.filter_map(token => if token.kind is :space { none } else { token.kind })
  fits = match property {
    "color" | "background-color" => value is [only] and is_color(only)
    "font-size" => value is [only] and is_size(only)
    "font-weight" => value is [only] and fits_slot(only, :weight)
    "font-style" => after_style(value) is some([])
    "font" => is_font(value)
    else => return false
  }

  not (fits or (value is [only] and is_css_wide(only)) or has_function(written))
}
