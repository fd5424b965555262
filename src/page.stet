// The tree of a page's elements. html_reader.stet and xml_reader.stet read one from its text.
import ./siblings { Among, End, Rank }

pub data Element {
  tag: Text,
  attributes: List<(Text, Text)> = [],
  classes: List<Text> = [],
  parent: Size? = none,
  depth: Size = 0,
  line: Int = 1,                     // where its start tag begins
  text_line: Int = 1,                // where its start tag ends
  style_line: Int = 1,               // where its style attribute's value begins
  style_breaks: List<Size>? = none,  // in XML, where the file's lines end in that value
  text: Text = "",                   // without the text of its children
  is_empty: Bool = true,             // It has no child element and no text.
}

// XML's processing instruction, such as <?xml-stylesheet href="a.css"?>. `target` is in lower case.
pub data Instruction { target: Text, attributes: List<(Text, Text)>, line: Int }

// The elements are in document order, and each is known by its position.
pub type Page {
  pub readonly elements: List<Element>,
  pub readonly instructions: List<Instruction>,  // those before the root
  pub readonly previous: List<Size?>,            // each element's previous sibling
  child_ranks: List<Rank>,
  type_ranks: List<Rank>,
}
  claim are_parents_first(@elements)
  claim @previous.size == @elements.size
  claim every at, previous in @previous { siblings.is_previous(@elements, at, previous) }
  claim siblings.are_ranks(@child_ranks, @elements, :children)
  claim siblings.are_ranks(@type_ranks, @elements, :of_type)

// A parent comes before its children, so following parents always ends at the root.
pub spec fn are_parents_first(elements: [Element]) -> Bool {
  every at, element in elements {
    if element.parent is some(parent) { parent < at }
  }
}

pub fn Page.new(take elements: List<Element>, take instructions: List<Instruction>) -> Page {
  proved require are_parents_first(elements)

  Page {
    previous: siblings.previous_of(elements),
    child_ranks: siblings.ranks_of(elements, :children),
    type_ranks: siblings.ranks_of(elements, :of_type),
    elements,
    instructions,
  }
}

const whitespace = ascii_set(" \t\n\r\x0c")

pub fn value_in(attributes: [(Text, Text)], name: Str) -> Str? {
  from attributes

  (try attributes.first_where(((key, _)) => key == name)).1
}

pub fn Element.attribute(self, name: Str) -> Str? {
  from self

  value_in(@attributes, name)
}

// Names the element as a selector would, as in `p#intro.note`.
pub fn Element.label(self) -> Text {
  var label = @tag
  if @attribute("id") is some(id) { label.add("#{id}") }
  for class in @classes { label.add(".{class}") }
  label
}

// Splits the value of an attribute such as `class` or `rel`.
pub fn words_of(value: Str) -> List<Text> {
  var words = List<Text>()
  for word in value.split_in(whitespace) {
    if not word.is_empty() { words.push(word) }
  }

  words
}

pub fn Page.position(self, element: Size, among: Among, end: End) -> Int {
  require element < @elements.size
  claim result == siblings.position_of(@elements, element, among, end)

  rank = if among is :children { @child_ranks[element] } else { @type_ranks[element] }
  if end is :first { rank.from_first } else { rank.from_last }
}

// Returns the element and then its ancestors, so the root is last.
pub fn Page.lineage(self, element: Size) -> List<Size> {
  require element < @elements.size
  claim result.size > 0 and result[0] == element
  claim @is_lineage(result)

  var lineage: List<Size> = [element], top = element
  while @elements[top].parent is some(parent) {
    invariant lineage.size > 0 and lineage[0] == element and lineage[lineage.size - 1] == top

    lineage.push(parent)
    top = parent
  }

  lineage
}

pub spec fn Page.has_all(self, positions: [Size]) -> Bool {
  every at in positions { at < @elements.size }
}

// Each one is the parent of the one before, and the last has no parent.
pub spec fn Page.is_lineage(self, lineage: [Size]) -> Bool {
  every at, member in lineage {
    member < @elements.size and @elements[member].parent == lineage.get(at + 1)
  }
}

// `outer` is `inner`, or one of its ancestors.
pub spec fn Page.is_within(self, inner: Size, outer: Size) -> Bool {
  decreases inner
  claim if result { outer <= inner }

  if inner >= @elements.size { return false }
  inner == outer or (@elements[inner].parent is some(parent) and @is_within(parent, outer))
}

// Says of each element whether it's marked, or has a marked one inside it.
pub fn Page.with_ancestors(self, is_marked: [Bool]) -> List<Bool> {
  require is_marked.size == @elements.size
  claim result.size == @elements.size
  claim every outer, is_kept in result {
    is_kept == any inner in 0..@elements.size { is_marked[inner] and @is_within(inner, outer) }
  }

  var kept = copy is_marked
  for at, element in reverse @elements {
    // A parent comes before its children, so it has heard from them all by the time it's reached.
    invariant every done in at..kept.size {
      if kept[done] and @elements[done].parent is some(parent) { kept[parent] }
    }

    if kept[at] and element.parent is some(parent) {
      prove every inner in 0..kept.size {
        if @is_within(inner, at) { @is_within(inner, parent) }
      }

      kept[parent] = true
    }
  }

  prove every inner in 0..kept.size, outer in 0..kept.size {
    if kept[inner] and @is_within(inner, outer) { kept[outer] }
  }

  kept
}

// No element is its own ancestor.
pub proof fn lineage_never_repeats(page: Page, lineage: [Size]) {
  require page.is_lineage(lineage)
  claim every far in 0..lineage.size {
    every near in 0..far { lineage[far] < lineage[near] }
  }
}
