// Reads a well-formed page into a tree of elements.
import html
import scan
import html/scan as html_scan
import ./siblings { Among, End, Rank }
import ./xml

pub data Element {
  tag: Text,
  attributes: List<(Text, Text)> = [],
  classes: List<Text> = [],
  parent: Size? = none,
  depth: Size = 0,
  line: Int = 1,                     // where its start tag begins
  text_line: Int = 1,                // where its start tag ends
  style_line: Int = 1,               // where its style attribute's value begins
  style_breaks: List<Size>? = none,  // in XML, where the file's lines end in that value
  text: Text = "",                   // without the text of its children
  is_empty: Bool = true,             // It has no child element and no text.
}

// The elements are in document order, and each is known by its position.
pub type Page {
  pub readonly elements: List<Element>,
  pub readonly instructions: List<Element>,  // XML's, before the root. Each tag begins with ?.
  pub readonly previous: List<Size?>,        // each element's previous sibling
  child_ranks: List<Rank>,
  type_ranks: List<Rank>,
}
  claim are_parents_first(@elements)
  claim @previous.size == @elements.size
  claim every at, previous in @previous { siblings.is_previous(@elements, at, previous) }
  claim siblings.are_ranks(@child_ranks, @elements, :children)
  claim siblings.are_ranks(@type_ranks, @elements, :of_type)

// A parent comes before its children, so following parents always ends at the root.
spec fn are_parents_first(elements: [Element]) -> Bool {
  every at, element in elements {
    if element.parent is some(parent) { parent < at }
  }
}

// As much of a page as has been read.
type Draft { elements: List<Element> = [], instructions: List<Element> = [] }
  claim are_parents_first(@elements)

// Unlike HTML, XML has no void elements, and reads a <style> or a <script> like any other.
pub type Syntax = html | xml

pub data NotWellFormed { line: Int, message: Text }

const whitespace = ascii_set(" \t\n\r\x0c")

pub fn Element.attribute(self, name: Str) -> Str? {
  from self

  (try @attributes.first_where(((key, _)) => key == name)).1
}

// Names the element as a selector would, as in `p#intro.note`.
pub fn Element.label(self) -> Text {
  var label = @tag
  if @attribute("id") is some(id) { label.add("#{id}") }
  for class in @classes { label.add(".{class}") }
  label
}

// Splits the value of an attribute such as `class` or `rel`.
pub fn words_of(value: Str) -> List<Text> {
  var words = List<Text>()
  for word in value.split_in(whitespace) {
    if not word.is_empty() { words.push(word) }
  }

  words
}

// The lines on which a start tag begins, has its style attribute's value, and ends.
data TagLines { first: Int, style: Int, last: Int, style_breaks: List<Size>? = none }

fn lines_of_tag(written: Str, first: Int) -> TagLines {
  last = first + written.count("\n")
  if last == first { return TagLines { first, style: first, last } }

  // The tokenizer doesn't say where an attribute is.
  var attributes = List<html_scan.Attribute>()
  _ = html_scan.tag(written.bytes, 1, edit attributes)
  style = attributes.first_where(each => {
    written[each.name_start..each.name_end].equals_no_case_ascii("style")
  })

  TagLines { first, style: first + written[..style?.value_start else 0].count("\n"), last }
}

// Returns the new element's position.
fn Draft.add(edit self, tag: html.Tag, parent: Size?, lines: TagLines) -> Size {
  require if parent is some(at) { at < @elements.size }

  if parent is some(at) { @elements[at].is_empty = false }
  @elements.push(Element {
    tag: tag.name,
    attributes: tag.attributes,
    classes: words_of(tag.get("class") else ""),
    parent,
    depth: if parent is some(at) { @elements[at].depth + 1 } else { 0 },
    line: lines.first,
    text_line: lines.last,
    style_line: lines.style,
    style_breaks: lines.style_breaks,
  })

  @elements.size - 1
}

fn Draft.add_text(edit self, at: Size, text: Str, is_content: Bool) {
  @elements[at].text.add(text)
  if is_content { @elements[at].is_empty = false }
}

// `position` is none for what's inside a <template>, which is no part of the tree.
type OpenTag { name: Text, line: Int, position: Size? }

// An instruction such as <?xml-stylesheet href="a.css"?> is written like a start tag.
fn Draft.add_instruction(edit self, written: Str, line: Int) {
  if html.tokenizer("<{written}>").first() is some(:start(tag)) {
    @instructions.push(Element { tag: "?{tag.name}", attributes: tag.attributes, line })
  }
}

type Builder { syntax: Syntax, page: Draft = Draft {}, open: List<OpenTag> = [] }

fn Builder.is_void(self, name: Str) -> Bool { @syntax is :html and html.is_void(name) }

fn Builder.start(edit self, tag: html.Tag, lines: TagLines) {
  line = lines.first
  position: Size? = match @open.last() {
    none if @page.elements.is_empty() => @page.add(tag, none, lines)
    none => fail NotWellFormed { line, message: "<{tag.name}> is outside the root element" }
    some(outer) if outer.name == "template" or outer.position is none => none
    some(outer) => @page.add(tag, outer.position, lines)
  }

  if not tag.is_self_closing and not @is_void(tag.name) {
    @open.push(OpenTag { name: tag.name, line, position })
  }
}

fn Builder.end(edit self, name: Str, line: Int) {
  if @is_void(name) { return }  // A page in the style of XHTML may write <br></br>.
  inner = @open.pop() else fail NotWellFormed { line, message: "</{name}> closes nothing" }
  if inner.name != name {
    message = "found </{name}>, but <{inner.name}> from line {inner.line} is still open"
    fail NotWellFormed { line, message }
  }
}

fn Builder.text(edit self, text: Str, is_padding: Bool = false) {
  inner = @open.last() else return
  is_content = not (text.is_empty() or is_padding or inner.name == "template")
  if inner.position is some(at) { @page.add_text(at, text, is_content) }
}

// The parts of XML that hold no tags, whatever is in them.
table Section | opener: Str | closer: Str {
  cdata       | "<![CDATA[" | "]]>"
  comment     | "<!--"      | "-->"
  instruction | "<?"        | "?>"
}

// Reads the section that `rest` begins with, and returns its size.
fn Builder.section(edit self, section: Section, rest: Str, line: Int) -> Int {
  (inside, some(after)) = rest.trim_prefix(section.opener).cut_text(section.closer)
    else fail NotWellFormed { line, message: "{section.opener} is never closed" }
  match section {
    :cdata => @text(inside)
    :instruction if @page.elements.is_empty() => @page.add_instruction(inside, line)
    // The rules that follow it in a <style> stay on their lines.
    :comment | :instruction => @text("\n".repeat(inside.count("\n")), is_padding: true)
  }

  rest.size - after.size
}

// Reads the tag that `rest` begins with, and returns its size.
fn Builder.xml_tag(edit self, rest: Str, line: Int) -> Int {
  is_end = rest.starts_with("</")
  name_start = if is_end { 2 } else { 1 }
  var as_in_html = List<html_scan.Attribute>()
  found = html_scan.tag(rest.bytes, name_start, edit as_in_html) else return rest.size
  name = rest[name_start..found.name_end].lower_ascii()
  if is_end {
    @end(name, line)
    return found.end
  }

  written = rest[..found.end]
  attributes = xml.attributes_of(written, found.name_end, distinct: as_in_html.size)
  style = attributes.first_where(each => each.name.equals_no_case_ascii("style"))
  tag = html.Tag {
    name,
    attributes: attributes.map(each => (each.name.lower_ascii(), each.value())),
    is_self_closing: found.is_self_closing,
  }

  @start(tag, TagLines {
    first: line,
    style: line + written[..style?.start else 0].count("\n"),
    last: line + written.count("\n"),
    style_breaks: style?.breaks(),
  })

  found.end
}

// Reads the markup or the text that `rest` begins with, and returns its size.
fn Builder.xml_piece(edit self, rest: Str, line: Int) -> Int {
  if Section.all.first_where(each => rest.starts_with(each.opener)) is some(section) {
    return @section(section, rest, line)
  }

  if (rest.strip_prefix("</") else rest.strip_prefix("<")) is some(name) and xml.starts_name(name) {
    return @xml_tag(rest, line)
  }

  if rest.starts_with("<!") and @page.elements.is_empty() {
    return xml.declaration_size(rest)
      else fail NotWellFormed { line, message: "<! is never closed" }
  }

  // XML has no other markup that begins so. It's passed over, as in HTML.
  if rest.starts_with("<!") or rest.starts_with("</") {
    return rest.size - (rest.cut('>').1 else "").size
  }

  size = 1 + rest.bytes[1..].find_or_end('<')
  @text(xml.unescape(rest[..size]))
  size
}

fn Builder.read_xml(edit self, source: Str) {
  lines = scan.LineIndex.new(source)
  var at = 0
  while at < source.size { at += @xml_piece(source[at..], lines.line_at(at)) }
}

// A new tokenizer skips a byte order mark, but inside a page that's text like any other.
fn Builder.tokens_afresh(edit self, rest: Str) -> html.Tokenizer {
  from rest

  if rest.starts_with("\u{feff}") { @text("\u{feff}") }
  html.tokenizer(rest)
}

fn Builder.read_html(edit self, source: Str) {
  lines = scan.LineIndex.new(source)
  var tokens = html.tokenizer(source), start = 0
  loop {
    at = start + tokens.position
    line = lines.line_at(at)
    token = tokens.next() else return
    end = start + tokens.position
    match token {
      :start(tag) => {
        @start(tag, lines_of_tag(source[at..end], line))

        // Starting afresh keeps the tokenizer from taking what follows <script/> for a script.
        if tag.is_self_closing and not tag.foreign {
          start = end
          tokens = @tokens_afresh(source[start..])
        }
      }
      :end(name) => @end(name, line)
      :text(text) => @text(text)
      :comment(_) => {}
    }
  }
}

fn Builder.finish(take self) -> Page {
  if @open.last() is some(inner) {
    fail NotWellFormed { line: inner.line, message: "<{inner.name}> is never closed" }
  }

  if @page.elements.is_empty() {
    fail NotWellFormed { line: 1, message: "there are no elements" }
  }

  Draft { elements, instructions } = take @page
  Page {
    previous: siblings.previous_of(elements),
    child_ranks: siblings.ranks_of(elements, :children),
    type_ranks: siblings.ranks_of(elements, :of_type),
    elements,
    instructions,
  }
}

pub fn parse(written: Str, syntax: Syntax = :html) -> Page {
  source = html_scan.normalize_text(written)  // Every line now ends in LF.
  var builder = Builder { syntax }
  match syntax {
    :html => builder.read_html(source)
    :xml => builder.read_xml(source)
  }

  builder.finish()
}

pub fn Page.position(self, element: Size, among: Among, end: End) -> Int {
  require element < @elements.size
  claim result == siblings.position_of(@elements, element, among, end)

  rank = if among is :children { @child_ranks[element] } else { @type_ranks[element] }
  if end is :first { rank.from_first } else { rank.from_last }
}

// Returns the element and then its ancestors, so the root is last.
pub fn Page.lineage(self, element: Size) -> List<Size> {
  require element < @elements.size
  claim result.size > 0 and result[0] == element
  claim @is_lineage(result)

  var lineage: List<Size> = [element], top = element
  while @elements[top].parent is some(parent) {
    invariant lineage.size > 0 and lineage[0] == element and lineage[lineage.size - 1] == top

    lineage.push(parent)
    top = parent
  }

  lineage
}

pub spec fn Page.has_all(self, positions: [Size]) -> Bool {
  every at in positions { at < @elements.size }
}

// Each one is the parent of the one before, and the last has no parent.
pub spec fn Page.is_lineage(self, lineage: [Size]) -> Bool {
  every at, member in lineage {
    member < @elements.size and @elements[member].parent == lineage.get(at + 1)
  }
}

// `outer` is `inner`, or one of its ancestors.
pub spec fn Page.is_within(self, inner: Size, outer: Size) -> Bool {
  decreases inner
  claim if result { outer <= inner }

  if inner >= @elements.size { return false }
  inner == outer or (@elements[inner].parent is some(parent) and @is_within(parent, outer))
}

// Says of each element whether it's marked, or has a marked one inside it.
pub fn Page.with_ancestors(self, is_marked: [Bool]) -> List<Bool> {
  require is_marked.size == @elements.size
  claim result.size == @elements.size
  claim every outer, is_kept in result {
    is_kept == any inner in 0..@elements.size { is_marked[inner] and @is_within(inner, outer) }
  }

  var kept = copy is_marked
  for at, element in reverse @elements {
    // A parent comes before its children, so it has heard from them all by the time it's reached.
    invariant every done in at..kept.size {
      if kept[done] and @elements[done].parent is some(parent) { kept[parent] }
    }

    if kept[at] and element.parent is some(parent) {
      prove every inner in 0..kept.size {
        if @is_within(inner, at) { @is_within(inner, parent) }
      }

      kept[parent] = true
    }
  }

  prove every inner in 0..kept.size, outer in 0..kept.size {
    if kept[inner] and @is_within(inner, outer) { kept[outer] }
  }

  kept
}

// No element is its own ancestor.
pub proof fn lineage_never_repeats(page: Page, lineage: [Size]) {
  require page.is_lineage(lineage)
  claim every far in 0..lineage.size {
    every near in 0..far { lineage[far] < lineage[near] }
  }
}
