// The pseudo-classes and pseudo-elements that CSS's standards and their drafts define.
import ./tokens { is_one_of }

const classes = `
  active active-view-transition active-view-transition-type any-link autofill blank buffering checked
  current default defined dir disabled empty enabled first first-child first-of-type focus
  focus-visible focus-within fullscreen future has has-slotted heading high-value host host-context
  hover in-range indeterminate interest-source interest-target invalid is lang last-child
  last-of-type left link local-link low-value matches modal muted not nth-child nth-col
  nth-last-child nth-last-col nth-last-of-type nth-of-type only-child only-of-type open optimal-value
  optional out-of-range past paused picture-in-picture placeholder-shown playing popover-open
  read-only read-write required right root scope seeking stalled state target target-after
  target-before target-current target-within unchecked user-invalid user-valid valid visited
  volume-locked where xr-overlay
  `

const elements = `
  backdrop checkmark clear-icon color-swatch column cue cue-region details-content field-component
  field-separator field-text file-selector-button footnote-call footnote-marker grammar-error
  highlight marker nth-fragment part picker picker-icon placeholder reveal-icon scroll-button
  scroll-marker scroll-marker-group search-text selection slider-fill slider-thumb slider-track
  slotted spelling-error step-control step-down step-up target-text view-transition
  view-transition-group view-transition-group-children view-transition-image-pair view-transition-new
  view-transition-old
  `

pub fn is_class(name: Str) -> Bool { is_one_of(name, classes) }

// CSS 2 wrote these pseudo-elements with one colon, so they take one or two.
pub fn is_old_element(name: Str) -> Bool { is_one_of(name, "before after first-line first-letter") }

// Selectors 4 has every browser accept any name that begins with -webkit-.
pub fn is_element(name: Str) -> Bool {
  is_one_of(name, elements) or is_old_element(name) or name.lower_ascii().starts_with("-webkit-")
}
