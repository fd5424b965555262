// A slow, plain cascade, written from the spec. It calls none of the program's code, and can write
// itself out as a page and a sheet for the program to read.

pub type Tag = div | p
pub type Class = a | b
pub type Value = own | inherit | initial
pub type Property = color | width  // Only color is inherited.

pub data Setting { property: Property, value: Value, is_important: Bool }

// An element goes inside the one before it, after `closes` of the open ones have been closed.
pub data Node { tag: Tag, class: Class?, has_id: Bool, closes: Closes, style: Setting? }
type Closes = Int where 0 <= it <= 2

pub type Simple = anything | tag(Tag) | class(Class) | both(Tag, Class) | id | hover
pub data Pattern { subject: Simple, above: Above }
pub type Above = nothing | parent(Simple) | ancestor(Simple) | two(far: Simple, near: Simple)
pub data Block { first: Pattern, second: Pattern?, setting: Setting }

pub data World { nodes: List<Node>, blocks: List<Block> }

pub fn World.parent(self, at: Size) -> Size? {
  if at == 0 { return none }
  var parent = at - 1
  for _ in 0..@nodes[at].closes { parent = @parent(parent) else 0 }
  parent
}

fn World.ancestors(self, at: Size) -> List<Size> {
  parent = @parent(at) else return []
  var ancestors: List<Size> = [parent]
  ancestors + @ancestors(parent)
}

fn Simple.text(self) -> Text {
  match self {
    :anything => "*"
    :tag(tag) => tag.name
    :class(class) => ".{class.name}"
    :both(tag, class) => "{tag.name}.{class.name}"
    :id => "#x"
    :hover => ":hover"
  }
}

// No pattern has ten of anything, so one number can stand for the three parts.
fn Simple.weight(self) -> Int {
  match self {
    :anything => 0
    :tag(_) => 1
    :class(_) | :hover => 10
    :both(_, _) => 11
    :id => 100
  }
}

fn Simple.fits(self, node: Node) -> Bool {
  match self {
    :anything => true
    :tag(tag) => node.tag == tag
    :class(class) => node.class == class
    :both(tag, class) => node.tag == tag and node.class == class
    :id => node.has_id
    :hover => false
  }
}

fn Pattern.text(self) -> Text {
  start = match @above {
    :nothing => ""
    :parent(simple) => "{simple.text()} > "
    :ancestor(simple) => "{simple.text()} "
    :two(far, near) => "{far.text()} > {near.text()} "
  }

  start + @subject.text()
}

// Returns the pattern's weight if it matches.
fn World.weigh(self, pattern: Pattern, at: Size) -> Int? {
  (is_placed, weight) = match pattern.above {
    :nothing => (true, 0)
    :parent(simple) => (@has_parent(at, simple), simple.weight())
    :ancestor(simple) => (@ancestors(at).any(up => simple.fits(@nodes[up])), simple.weight())
    :two(far, near) => (
      @ancestors(at).any(up => near.fits(@nodes[up]) and @has_parent(up, far)),
      far.weight() + near.weight(),
    )
  }

  if is_placed and pattern.subject.fits(@nodes[at]) {
    weight + pattern.subject.weight()
  } else {
    none
  }
}

fn World.has_parent(self, at: Size, simple: Simple) -> Bool {
  @parent(at) is some(parent) and simple.fits(@nodes[parent])
}

fn Block.patterns(self) -> List<Pattern> {
  if @second is some(second) { [@first, second] } else { [@first] }
}

pub fn World.weight_of(self, block: Block, at: Size) -> Int? {
  block.patterns().filter_map(pattern => @weigh(pattern, at)).max()
}

// Each declaration has a line of its own, so a location such as a.css:3 names it.
pub data Named { name: Text, value: Value, strength: Int }

pub fn World.ranked(self, at: Size, property: Property) -> List<Named> {
  var found = List<Named>()
  for order, block in @blocks {
    if block.setting.property == property and @weight_of(block, at) is some(weight) {
      found.push(block.setting.named("a.css:{order + 1}", weight * 1000 + order))
    }
  }

  if @nodes[at].style is some(setting) and setting.property == property {
    found.push(setting.named("page.html:{at + 1}", 1_000_000))
  }

  found.sorted_by(named => -named.strength)
}

fn Setting.named(self, name: Str, strength: Int) -> Named {
  Named { name, value: @value, strength: strength + if @is_important { 10_000_000 } else { 0 } }
}

// The element that's responsible for the value, and its declaration.
pub fn World.source(self, at: Size, property: Property) -> (Size, Text)? {
  if @ranked(at, property).first() is some(winner) {
    if winner.value is not :inherit { return (at, winner.name) }
  } else if property is :width {
    return none
  }

  @source(try @parent(at), property)
}

fn Setting.text(self) -> Text {
  "{@property.name}: {@value.name}" + if @is_important { " !important" } else { "" }
}

pub fn World.css(self) -> Text {
  @blocks
    .map(block => {
      "{block.patterns().map(pattern => pattern.text()).join(", ")} \{ {block.setting.text()} }\n"
    })
    .join("")
}

fn World.markup_of(self, at: Size) -> Text {
  node = @nodes[at]
  var markup = "<{node.tag.name}"
  if node.class is some(class) { markup.add(" class={class.name}") }
  if node.has_id { markup.add(" id=x") }
  if node.style is some(setting) { markup.add(" style='{setting.text()}'") }
  markup.add(">\n")
  for child in at + 1..@nodes.size {
    if @parent(child) == at { markup.add(@markup_of(child)) }
  }

  markup + "</{node.tag.name}>"
}

pub fn World.markup(self) -> Text { @markup_of(0) }
