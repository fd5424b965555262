// The words of CSS that both values.stet and shorthands.stet need. The first judges a value by its
// tokens, and the second splits a value by its words as they were written. Each adds to these
// words, and they don't add the same ones:
//
//                    To judge a value                     To split one
//   Escapes          are decoded                          are left in, so `r\65 d` is no color
//   A color          may be a system color, like Canvas   may be a call, like rgb(1 2 3)
//   A font's size    may be `math`, or have a sign        may be a call, or have any unit but angles
//   A font's width   is one of the eight here             is any word that ends as they do
//   A family         is checked in full                   is any names, strings and commas
//
// So a valid value may not be split, and one that has a call in it, and so isn't judged, may be
// split though it's wrong. Both show on the screen.
import colors
import ./tokens { is_one_of }

// Every property takes these, but only alone.
pub fn is_css_wide(lower_case: Str) -> Bool {
  lower_case is "inherit" | "initial" | "unset" | "revert" | "revert-layer"
}

// The library takes a color's name, its hex digits, or a call such as rgb(1 2 3).
pub fn is_color(word: Str) -> Bool {
  colors.parse(word) is not none or is_one_of(word, "currentcolor")
}

pub fn is_font_size(word: Str) -> Bool {
  is_one_of(word, "xx-small x-small small medium large x-large xx-large xxx-large smaller larger")
}

// These may come before a font's size, once each and in any order. `normal` stands for any of them.
pub type Slot = style | variant | weight | width

pub fn slot_of(word: Str) -> Slot? {
  match word.lower_ascii() {
    "italic" | "oblique" => :style
    "small-caps" => :variant
    "bold" | "bolder" | "lighter" => :weight
    "ultra-condensed" | "extra-condensed" | "condensed" | "semi-condensed" => :width
    "ultra-expanded" | "extra-expanded" | "expanded" | "semi-expanded" => :width
    else => none
  }
}

pub fn is_numeric_weight(number: Str) -> Bool {
  number.to_float() is some(weight) and 1.0 <= weight <= 1000.0
}
