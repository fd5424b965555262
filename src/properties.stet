// What CSS says about each property.
import ./cascade { Effect }
import ./sheets

// The prefixes are of families whose members are all inherited.
const inherited_prefixes: List<Text> = [
  "font-", "list-style-", "text-emphasis-", "text-wrap-", "stroke-", "fill-", "ruby-", "speak-",
  "glyph-orientation-", "-webkit-text-stroke-",
]

const inherited_names: List<Text> = [
  "-webkit-text-fill-color", "-webkit-text-size-adjust", "-webkit-text-stroke", "accent-color",
  "azimuth", "border-collapse", "border-spacing", "caption-side", "caret-color", "caret-shape",
  "clip-rule", "color", "color-interpolation", "color-interpolation-filters", "color-profile",
  "color-rendering", "color-scheme", "cursor", "direction", "dominant-baseline", "elevation",
  "empty-cells", "fill", "forced-color-adjust", "hanging-punctuation", "hyphenate-character",
  "hyphenate-limit-chars", "hyphens", "image-orientation", "image-rendering", "kerning",
  "letter-spacing", "line-break", "line-height", "marker", "marker-end", "marker-mid",
  "marker-side", "marker-start", "math-depth", "math-shift", "math-style", "orphans",
  "overflow-wrap", "paint-order", "pitch", "pitch-range", "pointer-events", "print-color-adjust",
  "quotes", "richness", "scrollbar-color", "shape-rendering", "speak", "speech-rate", "stress",
  "stroke", "tab-size", "text-align", "text-align-all", "text-align-last", "text-anchor",
  "text-autospace", "text-combine-upright", "text-decoration-skip-ink", "text-emphasis",
  "text-indent", "text-justify", "text-orientation", "text-rendering", "text-shadow",
  "text-size-adjust", "text-spacing-trim", "text-transform", "text-underline-offset",
  "text-underline-position", "text-wrap", "visibility", "voice-family", "volume", "white-space",
  "white-space-collapse", "widows", "word-break", "word-spacing", "word-wrap", "writing-mode",
]

pub fn is_inherited(property: Str) -> Bool {
  sheets.is_custom(property)
    or inherited_names.any(name => name == property)
    or inherited_prefixes.any(prefix => property.starts_with(prefix))
}

// With no browser's defaults to go back to, `revert` is the same as `unset`.
pub fn effect_of(property: Str, keyword: Text?) -> Effect {
  match keyword else "" {
    "inherit" => :takes_parents
    "initial" => :takes_initial
    "unset" | "revert" | "revert-layer" => if is_inherited(property) {
      :takes_parents
    } else {
      :takes_initial
    }
    "currentcolor" if property == "color" => :takes_parents
    else => :sets_value
  }
}

expect is_inherited("color") and is_inherited("font-size") and is_inherited("--brand")
expect not is_inherited("background-color") and not is_inherited("text-decoration")

expect effect_of("width", "inherit") == :takes_parents
  and effect_of("color", "initial") == :takes_initial

expect effect_of("color", "unset") == :takes_parents
  and effect_of("width", "unset") == :takes_initial

expect effect_of("color", "currentcolor") == :takes_parents
  and effect_of("fill", "currentcolor") == :sets_value
