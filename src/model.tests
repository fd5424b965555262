// A slow, plain cascade, written from the spec. It calls none of the program's code, and can write
// itself out as a page and its sheets for the program to read.

pub type Tag = div | p
pub type Class = a | b
pub type Language = en | fr
pub type Value = own | inherit | initial | unset | invalid

const main_font_parts =
  "font-family font-size font-stretch font-style font-variant-caps font-weight line-height"

const finer_font_parts = `
  font-feature-settings font-kerning font-language-override font-optical-sizing font-size-adjust
  font-variant-alternates font-variant-east-asian font-variant-emoji font-variant-ligatures
  font-variant-numeric font-variant-position font-variation-settings
  `

// What a declaration may name, and the properties that it then sets.
pub table Name | text: Str     | sets: Str {
  color        | "color"       | "color"
  font         | "font"        | "{main_font_parts} {finer_font_parts}"
  font_size    | "font-size"   | "font-size"
  line_height  | "line-height" | "line-height"
  overflow     | "overflow"    | "overflow-x overflow-y"
  overflow_x   | "overflow-x"  | "overflow-x"
  everything   | "all"         | ""
}

// In the order that an element lists them.
pub const all_properties: List<Text> =
  "color {main_font_parts} overflow-x overflow-y {finer_font_parts}".words().map(word => copy word)

pub fn is_inherited(property: Str) -> Bool { not property.starts_with("overflow") }

pub data Setting { name: Name, value: Value, is_important: Bool }

// A font's own value has words for just its size and its family.
pub fn Setting.only_resets(self, property: Str) -> Bool {
  @name is :font and @value is :own and property is not "font-size" | "font-family"
}

// The _ stands for the step's names.
pub table Unsupported | text: Str              | what: Str {
  hover               | "_:hover"              | ":hover"
  nth_of              | "_:nth-child(1 of .a)" | ":nth-child(… of …)"
  has                 | "_:has(i, .z)"         | ":has"
  before              | "_::before"            | "::before"
  namespace           | "*|_"                  | "a namespace"
  column              | "* || _"               | "the || combinator"
}

pub data Names { tag: Tag?, has_id: Bool, class: Class? }

type Term = Int where -3 <= it <= 3

pub type Position = first | last | only | nth(a: Term, b: Term) | nth_last(a: Term, b: Term)

pub table Connective | text: Str {
  either             | ":is"
  neither            | ":not"
  quietly            | ":where"
}

pub type Simple =
  | anything
  | tag(Tag)
  | class(Class)
  | both(Tag, Class)
  | id
  | has_language
  | language(Language)
  | language_prefix
  | language_in_any_case(Language)
  | root
  | position(Position, of_type: Bool)
  | logic(Connective, Names, first: Pattern, second: Pattern?)
  | unsupported(Unsupported, Names)

pub table Joint | text: Str {
  inside        | " "
  child         | " > "
  next          | " + "
  later         | " ~ "
}

pub data Pattern { subject: Simple, before: Before }
pub type Before = nothing | joined(Pattern, Joint)

pub table Wrapper | head: Str                | holds_styles: Bool {
  rule            | "b:hover"                | true
  media           | "@media screen"          | true
  supports        | "@supports (color: red)" | true
  layer           | "@layer base"            | true
  container       | "@container (width > 0)" | true
  scope           | "@scope (.z)"            | true
  keyframes       | "@keyframes fade"        | false
  font_face       | "@font-face"             | false
}

// A block that's skipped, perhaps with another inside it.
pub data Group { outer: Wrapper, inner: Wrapper?, settings: List<Setting> }

// A rule, and what's skipped before it and inside it.
pub data Block {
  has_import: Bool,
  before: Group?,
  first: Pattern,
  second: Pattern?,
  settings: List<Setting>,
  nested: Group?,
}

// A <style> or a <link> has a sheet in place of children. A link's may also be on the command line.
pub type Kind =
  | plain(Tag)
  | style(List<Block>)
  | link(List<Block>, is_also_named: Bool)
  | broken_link

// An element goes inside the one before it, after `closes` of the open ones have been closed.
pub data Node {
  kind: Kind,
  is_for_print: Bool,
  class: Class?,
  has_id: Bool,
  language: Language?,
  closes: Closes,
  style: List<Setting>,
}

type Closes = Int where 0 <= it <= 2

// What a test draws. `named` is the sheets that are only on the command line.
pub data Plan { root: Node, nodes: List<Node>, named: List<List<Block>> }

const max_nodes = 8
const max_named = 2
const max_blocks = 10
const max_settings = 3

// Each rule and each declaration has a line of its own, so a location such as 1.css:3 names it.
pub data Declared { location: Text, setting: Setting, value: Text }
pub data Rule { location: Text, patterns: List<Pattern>, owner: Size?, declared: List<Declared> }

// Why something takes no part. `rule` is a position in the world's rules.
pub type Cause =
  | refused(rule: Size, subject: Simple)
  | invalid(Name, rule: Size)
  | declares(List<Name>)
  | could_set_anything

pub data Omission { text: Text, reason: Text, location: Text, cause: Cause }

// `lines` has the line of each node, and `named` is the command line. `rules` and `omissions` are
// in source order.
pub data World {
  nodes: List<Node>,
  lines: List<Int> = [],
  files: Map<Text, Text> = Map(),
  named: List<Text> = [],
  rules: List<Rule> = [],
  omissions: List<Omission> = [],
}

pub fn World.parent(self, at: Size) -> Size? {
  if at == 0 { return none }
  var parent = at - 1
  if @nodes[parent].kind is not :plain(_) { parent = @parent(parent) else 0 }
  for _ in 0..@nodes[at].closes { parent = @parent(parent) else 0 }
  parent
}

pub fn World.ancestors(self, at: Size) -> List<Size> {
  parent = @parent(at) else return []
  var ancestors: List<Size> = [parent]
  ancestors + @ancestors(parent)
}

pub fn World.everyone(self) -> List<Size> { List.filled_by(@nodes.size, at => at) }

pub fn Node.tag(self) -> Text {
  match @kind {
    :plain(tag) => tag.name
    :style(_) => "style"
    :link(_, _) | :broken_link => "link"
  }
}

fn Names.text(self) -> Text {
  (@tag?.name else "*")
    + (if @has_id { "#x" } else { "" })
    + (@class.map(class => ".{class.name}") else "")
}

fn Position.text(self, kind: Str) -> Text {
  match self {
    :first => ":first-{kind}"
    :last => ":last-{kind}"
    :only => ":only-{kind}"
    :nth(a, b) => ":nth-{kind}({a}n+{b})".replace("+-", "-")
    :nth_last(a, b) => ":nth-last-{kind}({a}n+{b})".replace("+-", "-")
  }
}

// What's written inside the parentheses.
fn Simple.listed(self) -> List<Pattern> {
  :logic(_, _, first, second) = self else return []
  if second is some(other) { [first, other] } else { [first] }
}

// Those of them that have no pseudo-element.
fn Simple.members(self) -> List<Pattern> {
  @listed().filter(member => not member.parts().any(part => part is :unsupported(:before, _)))
}

fn list_text(patterns: [Pattern]) -> Text { patterns.map(pattern => pattern.text()).join(", ") }

fn Simple.text(self) -> Text {
  match self {
    :anything => "*"
    :tag(tag) => tag.name
    :class(class) => ".{class.name}"
    :both(tag, class) => "{tag.name}.{class.name}"
    :id => "#x"
    :has_language => "[lang]"
    :language(language) => "[lang={language.name}]"
    :language_prefix => "[lang^=e]"
    :language_in_any_case(language) => "[lang={language.name.upper_ascii()} i]"
    :root => ":root"
    :position(position, of_type) => position.text(if of_type { "of-type" } else { "child" })
    // The model has no malformed :not(), so only :is() gets to see a bad member.
    :logic(:neither, names, _, _) if @members().size < @listed().size =>
      "{names.text()}:not(:is({list_text(@listed())}))"
    :logic(connective, names, _, _) => "{names.text()}{connective.text}({list_text(@listed())})"
    :unsupported(form, names) => form.text.replace("_", names.text())
  }
}

// No pattern has a thousand of anything, so one number can stand for the three parts.
pub const class_weight = 1000
pub const id_weight = 1000 * class_weight
pub const attribute_weight = 1000 * id_weight
pub const important_weight = 10 * attribute_weight

fn Names.weight(self) -> Int {
  (if @tag is none { 0 } else { 1 })
    + (if @class is none { 0 } else { class_weight })
    + (if @has_id { id_weight } else { 0 })
}

fn Simple.weight(self) -> Int {
  match self {
    :anything | :unsupported(_, _) => 0
    :tag(_) => 1
    :class(_) | :has_language | :language(_) | :root => class_weight
    :language_prefix | :language_in_any_case(_) | :position(_, _) => class_weight
    :both(_, _) => class_weight + 1
    :id => id_weight
    :logic(:quietly, names, _, _) => names.weight()
    :logic(_, names, _, _) => names.weight() + (@members().map(each => each.weight()).max() else 0)
  }
}

fn Position.picks(self, row: [Size], at: Size) -> Bool {
  match self {
    :first => row.first() == at
    :last => row.last() == at
    :only => row.size == 1
    :nth(a, b) => List.filled_by(2 * max_nodes, n => a * n + b).any(nth => row.get(nth - 1) == at)
    :nth_last(a, b) => Position.nth(a, b).picks(row.reversed(), at)
  }
}

fn Node.has_names(self, names: Names) -> Bool {
  (names.tag is none or names.tag?.name == @tag())
    and (@has_id or not names.has_id)
    and (names.class is none or names.class == @class)
}

fn World.fits(self, simple: Simple, at: Size) -> Bool {
  node = @nodes[at]
  match simple {
    :anything => true
    :tag(tag) => node.tag() == tag.name
    :class(class) => node.class == class
    :both(tag, class) => node.tag() == tag.name and node.class == class
    :id => node.has_id
    :has_language => node.language is not none
    :language(language) | :language_in_any_case(language) => node.language == language
    :language_prefix => node.language == :en
    :root => at == 0
    :position(position, of_type) => position.picks(
      @siblings(at).filter(other => not of_type or @nodes[other].tag() == node.tag()),
      at,
    )
    :logic(connective, names, _, _) => node.has_names(names)
      and simple.members().any(member => @matches(member, at)) != (connective is :neither)
    :unsupported(_, _) => false
  }
}

// The element has the tag, the id and the class that the last step names.
pub fn World.could_be(self, subject: Simple, at: Size) -> Bool {
  node = @nodes[at]
  match subject {
    :tag(_) | :class(_) | :both(_, _) | :id => @fits(subject, at)
    :unsupported(:namespace, _) => true
    :unsupported(_, names) | :logic(_, names, _, _) => node.has_names(names)
    else => true
  }
}

pub fn Pattern.text(self) -> Text {
  :joined(start, joint) = @before else return @subject.text()
  start.text() + joint.text + @subject.text()
}

pub fn Pattern.parts(self) -> List<Simple> {
  :joined(start, _) = @before else return [@subject]
  start.parts() + [@subject]
}

// A combinator follows a pseudo-element.
fn Pattern.is_malformed(self) -> Bool {
  @before is :joined(start, _) and start.parts().any(part => part is :unsupported(:before, _))
}

pub fn is_dropped(list: [Pattern]) -> Bool { list.any(pattern => pattern.is_malformed()) }

pub fn Pattern.problem_in(self, list: [Pattern]) -> Text? {
  if @is_malformed() {
    return "malformed: only pseudo-classes and pseudo-elements may follow ::before"
  }

  if @problem() is some(problem) { return problem }
  if is_dropped(list) { "malformed: it shares a list with a malformed selector" } else { none }
}

fn Pattern.problem(self) -> Text? {
  for part in @parts() {
    if part is :unsupported(form, _) { return "{form.what} isn't supported" }
    for member in part.members() {
      if member.problem() is some(problem) { return problem }
    }
  }

  none
}

pub fn Pattern.weight(self) -> Int { @parts().sum(simple => simple.weight()) }

// It includes the element itself.
fn World.siblings(self, at: Size) -> List<Size> {
  @everyone().filter(other => @parent(other) == @parent(at))
}

pub fn World.matches(self, pattern: Pattern, at: Size) -> Bool {
  if pattern.problem() is not none or not @fits(pattern.subject, at) { return false }
  :joined(start, joint) = pattern.before else return true
  candidates = match joint {
    :inside | :child => @ancestors(at)
    :next | :later => @siblings(at).filter(other => other < at).reversed()
  }

  count = if joint is :child | :next { 1 } else { candidates.size }
  candidates.first_items(count).any(other => @matches(start, other))
}

pub fn World.matches_list(self, list: [Pattern], at: Size) -> Bool {
  not is_dropped(list) and list.any(pattern => @matches(pattern, at))
}

pub fn World.applies(self, rule: Rule, at: Size) -> Bool {
  rule.owner == at or @matches_list(rule.patterns, at)
}

// A declaration on one element. `pattern` is none for a style attribute.
pub data Candidate { rule: Rule, pattern: Pattern?, declared: Declared }

// The digits are importance, a style attribute, ids, classes and tags.
pub fn Candidate.strength(self) -> Int {
  (@pattern?.weight() else attribute_weight)
    + if @declared.setting.is_important { important_weight } else { 0 }
}

// The winner is first.
pub fn World.ranked(self, at: Size, property: Str) -> List<Candidate> {
  var found = List<Candidate>()
  for rule in @rules {
    if not @applies(rule, at) { continue }
    matched = rule.patterns.filter(each => @matches(each, at))
    pattern = matched.sorted_by(each => -each.weight()).first()
    for declared in rule.declared {
      if declared.setting.name.sets.words().has(property) {
        found.push(Candidate { rule, pattern, declared })
      }
    }
  }

  found.sorted_by(candidate => candidate.strength()).reversed()
}

pub fn Candidate.defers(self, property: Str) -> Bool {
  value = @declared.setting.value
  value is :inherit or (value is :unset and is_inherited(property))
}

// The element that's responsible for the value. Its winner is the declaration.
pub fn World.source(self, at: Size, property: Str) -> Size? {
  if @ranked(at, property).first() is some(winner) {
    if not winner.defers(property) { return at }
  } else if not is_inherited(property) {
    return none
  }

  @source(try @parent(at), property)
}

// Adds a line to a file, and returns its location.
fn World.write(edit self, file: Str, line: Str) -> Text {
  edit text = @files.get_or_insert(file, "")
  text.add("{line}\n")
  "{file}:{text.count("\n")}"
}

fn World.omit(edit self, text: Str, reason: Str, location: Str, take cause: Cause) {
  @omissions.push(Omission { text, reason, location, cause })
}

fn World.write_settings(edit self, file: Str, settings: [Setting]) -> List<Declared> {
  var declared = List<Declared>()
  for setting in settings.first_items(max_settings) {
    number = "{@rules.size}{declared.size}"
    own = match setting.name {
      :color => "#{number.pad_start(6, '0')}"
      :font => "{number}px serif"
      else => "{number}px"
    }

    value = match setting.value {
      :own => own
      :invalid => "bogus{number}"
      else => setting.value.name
    }

    importance = if setting.is_important { " !important" } else { "" }
    text = "{setting.name.text}: {value}{importance}"
    location = @write(file, "{text};")
    if setting.name is :everything {
      @omit(text, "the all shorthand isn't supported", location, :could_set_anything)
    } else if setting.value is not :invalid {
      declared.push(Declared { location, setting, value })
    } else if setting.name is :line_height | :overflow | :overflow_x {
      // These aren't judged.
      declared.push(Declared { location, setting: Setting { ..setting, value: :own }, value })
    } else {
      @omit(text, "invalid value", location, :invalid(setting.name, @rules.size))
    }
  }

  declared
}

fn names_of(settings: [Setting]) -> List<Name> {
  settings.first_items(max_settings).map(setting => setting.name)
}

fn Group.names(self) -> List<Name> {
  if @outer.holds_styles and @inner?.holds_styles != false { names_of(@settings) } else { [] }
}

fn World.write_group(edit self, file: Str, group: Group, reason: Str) {
  settings = group.settings.first_items(max_settings)
  var body = settings.map(setting => "{setting.name.text}: {setting.value.name}").join("; ")
  if group.inner is some(inner) { body = "{inner.head} \{ {body} }" }

  location = @write(file, "{group.outer.head} \{ {body} }")
  @omit(group.outer.head, reason, location, :declares(group.names()))
}

fn World.write_sheet(edit self, file: Str, blocks: [Block]) {
  _ = @write(file, "")
  for block in blocks.first_items(max_blocks) {
    if block.has_import {
      line = @write(file, "@import 'a';")
      @omit("@import 'a'", "@import isn't supported", line, :could_set_anything)
    }

    if block.before is some(group) and group.outer is not :rule {
      @write_group(file, group, "{group.outer.head.cut(' ').0} isn't supported")
    }

    var patterns: List<Pattern> = [block.first]
    if block.second is some(second) { patterns.push(second) }
    location = @write(file, list_text(patterns) + " \{")
    for pattern in patterns {
      reason = pattern.problem_in(patterns) else continue
      subject: Simple = if is_dropped(patterns) { :anything } else { pattern.subject }
      @omit(pattern.text(), reason, location, :refused(@rules.size, subject))
    }

    declared = @write_settings(file, block.settings)
    if block.nested is some(group) { @write_group(file, group, "nested rules aren't supported") }
    _ = @write(file, "}")
    @rules.push(Rule { location, patterns, owner: none, declared })
  }
}

// Writes a sheet that takes no part, and says what it might have set.
fn World.write_unused_sheet(edit self, file: Str, blocks: [Block]) -> Cause {
  var used = copy self
  used.write_sheet(file, blocks)
  @files = used.files

  var names = List<Name>()
  for block in blocks.first_items(max_blocks) {
    if block.has_import { return :could_set_anything }
    if block.before is some(group) and group.outer is not :rule { names += group.names() }
    names += names_of(block.settings)
    if block.nested is some(group) { names += group.names() }
  }

  :declares(names)
}

fn World.write_element(edit self, at: Size) {
  node = @nodes[at]
  var start = "<{node.tag()}"
  if node.class is some(class) { start.add(" class={class.name}") }
  if node.has_id { start.add(" id=x") }
  if node.language is some(language) { start.add(" lang={language.name}") }
  if node.kind is :link(_, _) | :broken_link { start.add(" rel=stylesheet href={at}.css") }
  if node.is_for_print { start.add(" media=print") }

  location = @write("page.html", start + if node.style.is_empty() { ">" } else { " style='" })
  @lines.push(@files["page.html"].count("\n"))
  if not node.style.is_empty() {
    declared = @write_settings("page.html", node.style)
    _ = @write("page.html", "'>")
    @rules.push(Rule { location, patterns: [], owner: at, declared })
  }

  for_print = "media=“print” isn't supported"
  match node.kind {
    :style(blocks) if node.is_for_print => {
      cause = @write_unused_sheet("page.html", blocks)
      @omit("<style>", for_print, location, cause)
    }
    :link(blocks, _) if node.is_for_print => {
      cause = @write_unused_sheet("{at}.css", blocks)
      @omit("<link> {at}.css", for_print, location, cause)
    }
    :broken_link if node.is_for_print =>
      @omit("<link> {at}.css", for_print, location, :could_set_anything)
    :style(blocks) => @write_sheet("page.html", blocks)
    :link(blocks, is_also_named) => {
      @write_sheet("{at}.css", blocks)
      if is_also_named { @named.push("{at}.css") }
    }
    :broken_link => {
      reason = "can't read ./{at}.css: no such file or folder"
      @omit("<link> {at}.css", reason, location, :could_set_anything)
    }
    :plain(_) => for child in @everyone().filter(other => @parent(other) == at) {
      @write_element(child)
    }
  }

  _ = @write("page.html", "</{node.tag()}>")
}

pub fn World.new(plan: Plan) -> World {
  var world = World { nodes: [Node { ..plan.root, kind: :plain(:div) }] }
  world.nodes.extend(plan.nodes.first_items(max_nodes))
  world.write_element(0)
  for at, blocks in plan.named.first_items(max_named) {
    world.write_sheet("named-{at}.css", blocks)
    world.named.push("named-{at}.css")
  }

  world
}
