// Builds a page from the tags and the text that a reader finds, and checks that they nest.
import html
import ./page { Element, Instruction, Page }

pub data NotWellFormed { line: Int, message: Text }

// The lines on which a start tag begins, has its style attribute's value, and ends.
// `style_breaks` is as in Element.
pub data TagLines { first: Int, style: Int, last: Int, style_breaks: List<Size>? = none }

// `find_style` returns where the style attribute's value begins in the tag. Most tags are on one
// line, and then it isn't called.
pub fn lines_of(tag: Str, first: Int, find_style: fn() -> Size?) -> TagLines {
  last = first + tag.count("\n")
  if last == first { return TagLines { first, style: first, last } }
  TagLines { first, style: first + tag[..find_style() else 0].count("\n"), last }
}

// As much of a page as has been read.
type Draft { elements: List<Element> = [], instructions: List<Instruction> = [] }
  claim page.are_parents_first(@elements)

// Returns the new element's position.
fn Draft.add(edit self, tag: html.Tag, parent: Size?, lines: TagLines) -> Size {
  require if parent is some(at) { at < @elements.size }

  if parent is some(at) { @elements[at].is_empty = false }
  @elements.push(Element {
    tag: tag.name,
    attributes: tag.attributes,
    classes: page.words_of(tag.get("class") else ""),
    parent,
    depth: if parent is some(at) { @elements[at].depth + 1 } else { 0 },
    line: lines.first,
    text_line: lines.last,
    style_line: lines.style,
    style_breaks: lines.style_breaks,
  })

  @elements.size - 1
}

fn Draft.add_text(edit self, at: Size, text: Str, is_content: Bool) {
  @elements[at].text.add(text)
  if is_content { @elements[at].is_empty = false }
}

// `position` is none for what's inside a <template>, which is no part of the tree.
type OpenTag { name: Text, line: Int, position: Size? }

pub type Builder { draft: Draft = Draft {}, open: List<OpenTag> = [] }

pub fn Builder.new() -> Builder { Builder {} }

pub fn Builder.is_before_root(self) -> Bool { @draft.elements.is_empty() }

pub fn Builder.instruction(edit self, take instruction: Instruction) {
  @draft.instructions.push(instruction)
}

pub fn Builder.start(edit self, tag: html.Tag, lines: TagLines, has_end_tag: Bool) {
  line = lines.first
  position: Size? = match @open.last() {
    none if @is_before_root() => @draft.add(tag, none, lines)
    none => fail NotWellFormed { line, message: "<{tag.name}> is outside the root element" }
    some(outer) if outer.name == "template" or outer.position is none => none
    some(outer) => @draft.add(tag, outer.position, lines)
  }

  if has_end_tag { @open.push(OpenTag { name: tag.name, line, position }) }
}

pub fn Builder.end(edit self, name: Str, line: Int) {
  inner = @open.pop() else fail NotWellFormed { line, message: "</{name}> closes nothing" }
  if inner.name != name {
    message = "found </{name}>, but <{inner.name}> from line {inner.line} is still open"
    fail NotWellFormed { line, message }
  }
}

// Padding only keeps later text on its line, so it doesn't stop an element from being empty.
pub fn Builder.text(edit self, text: Str, is_padding: Bool = false) {
  inner = @open.last() else return
  is_content = not (text.is_empty() or is_padding or inner.name == "template")
  if inner.position is some(at) { @draft.add_text(at, text, is_content) }
}

pub fn Builder.finish(take self) -> Page {
  if @open.last() is some(inner) {
    fail NotWellFormed { line: inner.line, message: "<{inner.name}> is never closed" }
  }

  if @is_before_root() {
    fail NotWellFormed { line: 1, message: "there are no elements" }
  }

  Draft { elements, instructions } = take @draft
  Page.new(elements, instructions)
}
