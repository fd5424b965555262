// The lists of names are from memory of CSS Color 4, Values 4 and Fonts 4.
import ./sheets { Location, Styles }

// A declaration either competes or is listed as invalid, and the one after it is kept either way.
fn is_kept(declaration: Str) -> Bool {
  var styles = Styles.new()
  styles.add_sheet(Location { file: "a.css", line: 1 }, "p \{ {declaration}; top: 0 }")
  outcome = (styles.rules[0].declarations.size, styles.skipped.map(item => item.reason).join(", "))
  expect outcome == (2, "") or outcome == (1, "invalid value")
  outcome.0 == 2
}

// Neither case nor importance has any bearing.
fn verdict(property: Str, value: Str) -> Bool {
  kept = is_kept("{property}: {value}")
  expect is_kept("{property}:/**/{value} !important".upper_ascii()) == kept
  kept
}

const named_colors = `
  aliceblue antiquewhite aqua aquamarine azure beige bisque black blanchedalmond blue blueviolet
  brown burlywood cadetblue chartreuse chocolate coral cornflowerblue cornsilk crimson cyan darkblue
  darkcyan darkgoldenrod darkgray darkgreen darkgrey darkkhaki darkmagenta darkolivegreen darkorange
  darkorchid darkred darksalmon darkseagreen darkslateblue darkslategray darkslategrey darkturquoise
  darkviolet deeppink deepskyblue dimgray dimgrey dodgerblue firebrick floralwhite forestgreen
  fuchsia gainsboro ghostwhite gold goldenrod gray green greenyellow grey honeydew hotpink indianred
  indigo ivory khaki lavender lavenderblush lawngreen lemonchiffon lightblue lightcoral lightcyan
  lightgoldenrodyellow lightgray lightgreen lightgrey lightpink lightsalmon lightseagreen
  lightskyblue lightslategray lightslategrey lightsteelblue lightyellow lime limegreen linen magenta
  maroon mediumaquamarine mediumblue mediumorchid mediumpurple mediumseagreen mediumslateblue
  mediumspringgreen mediumturquoise mediumvioletred midnightblue mintcream mistyrose moccasin
  navajowhite navy oldlace olive olivedrab orange orangered orchid palegoldenrod palegreen
  paleturquoise palevioletred papayawhip peachpuff peru pink plum powderblue purple rebeccapurple red
  rosybrown royalblue saddlebrown salmon sandybrown seagreen seashell sienna silver skyblue slateblue
  slategray slategrey snow springgreen steelblue tan teal thistle tomato turquoise violet wheat white
  whitesmoke yellow yellowgreen
  `

const other_colors = `
  transparent currentColor
  AccentColor AccentColorText ActiveText ButtonBorder ButtonFace ButtonText Canvas CanvasText Field
  FieldText GrayText Highlight HighlightText LinkText Mark MarkText SelectedItem SelectedItemText
  VisitedText
  ActiveBorder ActiveCaption AppWorkspace Background ButtonHighlight ButtonShadow CaptionText
  InactiveBorder InactiveCaption InactiveCaptionText InfoBackground InfoText Menu MenuText Scrollbar
  ThreeDDarkShadow ThreeDFace ThreeDHighlight ThreeDLightShadow ThreeDShadow Window WindowFrame
  WindowText
  `

const wide = "inherit initial unset revert revert-layer"

table Judged       | property: Str      | keywords: Str {
  color            | "color"            | "{named_colors} {other_colors}"
  background_color | "background-color" | "{named_colors} {other_colors}"
  size             | "font-size"        | "xx-small x-small small medium large x-large xx-large xxx-large larger smaller math"
  weight           | "font-weight"      | "normal bold bolder lighter"
  style            | "font-style"       | "normal italic oblique"
  font             | "font"             | "caption icon menu message-box small-caption status-bar"
}

expect named_colors.words().count() == 148

test "a property takes its own keywords, each alone, and no other property's" {
  judged = each(Judged.all)
  own = "{judged.keywords} {wide}".lower_ascii()
  for word in "{Judged.all.map(other => other.keywords).join(" ")} {wide} none auto".words() {
    expect verdict(judged.property, word) == own.words().has(word.lower_ascii())
  }

  for word in own.words() {
    expect verdict(judged.property, "\\{Int(word[0]).hex(6)}{word[1..]}")
    for spoiled in ["{word}ish", "'{word}'", "{word} {word}", "{word},", "({word})", "{word}\\ "] {
      expect not verdict(judged.property, spoiled)
    }
  }
}

table Digit | text: Str | is_hex: Bool {
  zero      | "0"       | true
  nine      | "9"       | true
  e         | "e"       | true
  f         | "F"       | true
  escaped   | `\61 `    | true
  g         | "g"       | false
  minus     | "-"       | false
}

test "a hex color has 3, 4, 6 or 8 hex digits" (digits: [Digit; 9]) {
  for count in 1..=9 {
    written = digits[..count].map(digit => digit.text).join("")
    expect verdict("color", "#{written}")
      == (count is 3 | 4 | 6 | 8 and digits[..count].all(digit => digit.is_hex))
    expect verdict("color", "#{"0".repeat(count)}") == (count is 3 | 4 | 6 | 8)
    expect not verdict("color", written) and not verdict("color", "\\#{written}")
  }
}

const angles = "deg grad rad turn"

// `slants` has the units in which it's no more than a right angle.
table Number    | text: Str | sign: Int | is_weight: Bool | slants: Str {
  zero          | "0"       | 0         | false           | angles
  long_zero     | "+0.00e5" | 0         | false           | angles
  negative_zero | "-0"      | 0         | false           | angles
  fraction      | ".99"     | 1         | false           | "deg grad rad"
  one           | "1"       | 1         | true            | "deg grad rad"
  signed        | "+550.5"  | 1         | true            | ""
  thousand      | "1e3"     | 1         | true            | ""
  over          | "1000.01" | 1         | false           | ""
  huge          | "1e999"   | 1         | false           | ""
  tiny          | "1e-999"  | 1         | false           | angles
  negative      | "-400"    | -1        | false           | ""
  just_negative | "-.01"    | -1        | false           | angles
}

const lengths = `
  % px cm mm Q in pt pc em rem ex rex cap rcap ch rch ic ric lh rlh vw svw lvw dvw vh svh lvh dvh vi
  svi lvi dvi vb svb lvb dvb vmin svmin lvmin dvmin vmax svmax lvmax dvmax cqw cqh cqi cqb cqmin
  cqmax \70x
  `

test "a number is valid only in its range, and with the right kind of unit" {
  number = each(Number.all)
  for unit in "{lengths} {angles} s fr dpi pxx px- \\% .".words().list() + ["", " px"] {
    value = "{number.text}{unit}"
    is_size = if unit == "" {
      number.sign == 0
    } else {
      number.sign >= 0 and lengths.words().has(unit)
    }

    expect verdict("font-size", value) == is_size
    expect verdict("font-weight", value) == (unit == "" and number.is_weight)
    expect verdict("font-style", "oblique {value}") == number.slants.words().has(unit)
    expect not verdict("font-style", value) and not verdict("font-style", "italic {value}")
    expect verdict("font", "1em/{value} a")
      == (is_size or (unit is "" | " px" and number.sign >= 0))
  }
}

test "an oblique angle goes as far as a right angle, either way and in any unit" {
  sign = each("", "+", "-")
  (inside, outside) = each(
    ("90deg", "90.001deg"),
    ("9e1deg", "360deg"),
    ("100grad", "100.001grad"),
    ("1.5707963rad", "1.5707964rad"),
    (".25turn", ".2501turn"),
  )
  (property, rest) = each(("font-style", ""), ("font", " 1em serif"))
  expect verdict(property, "oblique {sign}{inside}{rest}")
  expect not verdict(property, "oblique {sign}{outside}{rest}")
}

// What may come before a font's size. There are four slots, and `normal` fills any of them.
table Lead | text: Str        | slot: Int? {
  normal   | "normal"         | none
  italic   | "italic"         | 0
  oblique  | "oblique"        | 0
  slanted  | "oblique -10deg" | 0
  caps     | "small-caps"     | 1
  bold     | "bolder"         | 2
  number   | "550.5"          | 2
  narrow   | "semi-condensed" | 3
  wide     | "ultra-expanded" | 3
}

test "before its size, a font has a style, a variant, a weight and a width at most once each" (
  drawn: [Lead; 5],
) {
  for count in 0..=5 {
    leads = drawn[..count]
    slots = leads.filter_map(lead => lead.slot)
    expect verdict("font", "{leads.map(lead => lead.text).join(" ")} 0 serif")
      == (count <= 4 and Set.of(slots).size == slots.size)
  }
}

test "a font is valid only if each of its parts is" {
  leads = [
    ("", true),
    ("bold oblique", true),
    ("1001", false),
    ("very-condensed", false),
    ("menu", false),
  ]
  sizes = [
    ("12px", true),
    ("0", true),
    ("larger", true),
    ("", false),
    ("12", false),
    ("-1%", false),
  ]
  heights = [("", true), ("/normal", true), (" / 1.5", true), ("/1/1", false), ("/bold", false)]
  for (lead, has_lead) in leads {
    for (size, has_size) in sizes {
      for (height, has_height) in heights {
        expect verdict("font", "{lead} {size}{height} serif")
          == (has_lead and has_size and has_height)
        expect not verdict("font", "normal {lead} {size}{height}")
      }
    }
  }
}

table Family | text: Str         | is_valid: Bool {
  generic    | "sans-serif"      | true
  words      | "Noto/**/Serif"   | true
  keywords   | "bold large menu" | true
  quoted     | "'inherit, 1'"    | true
  escaped    | `\31 0`           | true
  empty      | ""                | false
  numbered   | "Hawaii 5-0"      | false
  mixed      | "'Lucida' Grande" | false
  strings    | "'a' 'b'"         | false
  slash      | "Red/Black"       | false
  generics   | "cursive serif"   | false
  reserved   | "default"         | false
  wide       | "initial"         | false
  with_wide  | "a revert-layer"  | false
}

test "a font ends in a list of families" {
  (first, second) = (each(Family.all), each(Family.all))
  expect verdict("font", "1em {first.text}") == first.is_valid
  expect verdict("font", "1em {first.text} ,{second.text}") == (first.is_valid and second.is_valid)
}

test "a value with a function in it isn't judged" {
  property = each(Judged.all).property
  for call in ["rgb(1,2)", "var(--a)", "-1 bogus() inherit", "[calc(1)]", "url(a)", "url('a')"] {
    expect verdict(property, call)
  }

  for lookalike in ["rgb (1,2,3)", "rgb/**/(1,2,3)", "'rgb(1,2,3)'", `rgb\(1\,2\,3\)`, "1a(2)"] {
    expect not verdict(property, lookalike)
  }
}

test "no other property is judged" {
  property = each("width", "background", "border-color", "font-family", "line-height", "--color")
  expect verdict(property, each("bluish", "-1", "inherit inherit"))
}
