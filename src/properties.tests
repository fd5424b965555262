// The claims and the code share `is_inherited`, so only tests can check it. These are the longhands
// of CSS 2.1, apart from those for speech.
const inherited_in_css2 = `
  border-collapse border-spacing caption-side color cursor direction empty-cells font-family
  font-size font-style font-variant font-weight letter-spacing line-height list-style-image
  list-style-position list-style-type orphans quotes text-align text-indent text-transform
  visibility white-space widows word-spacing
  `

const others_in_css2 = `
  background-attachment background-color background-image background-position background-repeat
  border-top-color border-right-style border-bottom-width border-left-color bottom clear clip
  content counter-increment counter-reset display float height left margin-top max-height max-width
  min-height min-width outline-color outline-style outline-width overflow-x padding-left
  page-break-after page-break-before page-break-inside position right table-layout
  text-decoration-line top unicode-bidi vertical-align width z-index
  `

test "the properties of CSS 2.1 are inherited just if it says so" {
  expect inherited_in_css2.words().filter(name => not is_inherited(name)) == []
  expect others_in_css2.words().filter(name => is_inherited(name)) == []
}
