// The claims and the code share `is_inherited`, so only tests can check it. These are the longhands
// of CSS 2.1.
const inherited_in_css2 = `
  border-collapse border-spacing caption-side color cursor direction empty-cells font-family
  font-size font-style font-variant font-weight letter-spacing line-height list-style-image
  list-style-position list-style-type orphans quotes text-align text-indent text-transform
  visibility white-space widows word-spacing
  azimuth elevation pitch pitch-range richness speak speak-header speak-numeral speak-punctuation
  speech-rate stress voice-family volume
  `

const others_in_css2 = `
  background-attachment background-color background-image background-position background-repeat
  border-top-color border-right-style border-bottom-width border-left-color bottom clear clip
  content counter-increment counter-reset display float height left margin-top max-height max-width
  min-height min-width outline-color outline-style outline-width overflow-x padding-left
  page-break-after page-break-before page-break-inside position right table-layout
  text-decoration-line top unicode-bidi vertical-align width z-index
  cue-after cue-before pause-after pause-before play-during
  `

test "the properties of CSS 2.1 are inherited just if it says so" {
  expect inherited_in_css2.words().filter(name => not is_inherited(name)) == []
  expect others_in_css2.words().filter(name => is_inherited(name)) == []
}

// The presentation attributes of SVG 1.1, and later properties for the look of text.
const inherited_since = `
  clip-rule color-interpolation color-interpolation-filters color-profile color-rendering fill
  fill-opacity fill-rule glyph-orientation-horizontal glyph-orientation-vertical image-rendering
  kerning marker-end marker-mid marker-start pointer-events shape-rendering stroke stroke-dasharray
  stroke-dashoffset stroke-linecap stroke-linejoin stroke-miterlimit stroke-opacity stroke-width
  text-anchor text-rendering writing-mode
  accent-color caret-color caret-shape color-scheme font-kerning font-palette font-synthesis-weight
  font-variant-caps hyphens line-break overflow-wrap tab-size text-align-all text-align-last
  text-autospace text-decoration-skip-ink text-emphasis-color text-justify text-shadow
  text-spacing-trim text-underline-offset text-wrap-mode white-space-collapse word-break
  -webkit-text-fill-color -webkit-text-size-adjust -webkit-text-stroke -webkit-text-stroke-color
  -webkit-text-stroke-width
  `

const others_since = `
  alignment-baseline baseline-shift clip-path filter flood-color flood-opacity lighting-color mask
  opacity stop-color stop-opacity
  background-clip initial-letter marker-offset text-decoration-color text-decoration-style
  text-decoration-thickness text-overflow
  `

test "SVG's properties, and the later ones for text, are inherited just if their standards say so" {
  expect inherited_since.words().filter(name => not is_inherited(name)) == []
  expect others_since.words().filter(name => is_inherited(name)) == []
}
