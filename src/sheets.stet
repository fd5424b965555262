// Reads style sheets and style attributes into rules, and lists whatever it can't use.
import ./selector_parser
import ./selectors { Outline, Selector }
import ./shorthands { Longhand }
import ./tokens { Token }
import ./values

pub data Location { file: Text, line: Int }

// `property` and `value` are as written, and `sets` is what it competes for.
pub type Declaration {
  pub readonly property: Text,
  pub readonly value: Text,
  pub readonly keyword: Text?,  // the value, if it's one name, as `tokens.keyword_of` reads it
  pub readonly is_important: Bool,
  pub readonly line: Int,
  pub readonly sets: List<Longhand>,
}
  claim @sets.size > 0 and shorthands.has_no_repeats(@sets)

pub fn Declaration.longhand(self, name: Str) -> read Longhand? {
  from self

  @sets.first_where(longhand => longhand.property == name)
}

// A style attribute is kept as a rule for its one element.
pub type Subject = selectors(List<Selector>) | attribute_of(element: Size)

pub data Rule { location: Location, subject: Subject, declarations: List<Declaration> }

// Which properties something that's skipped might have set.
pub type Bearing =
  | nothing
  | refused_selector(rule: Size, Outline)  // those that its rule sets, where it could match
  | invalid_value(rule: Size, List<Text>)  // these, where its rule applies
  | block(List<Text>)                      // these, on any element
  | every_property

// Something that takes no part in the cascade.
pub data Skipped { location: Location, text: Text, reason: Text, bearing: Bearing }

// The rule of a refused selector.
pub fn Skipped.rule(self) -> Size? {
  if @bearing is :refused_selector(at, _) { at } else { none }
}

// Both lists are in source order.
pub type Styles { pub readonly rules: List<Rule> = [], pub readonly skipped: List<Skipped> = [] }
  // Every refused selector is listed, with its rule.
  claim every at, rule in @rules { is_listed(rule.subject, at, @skipped) }

pub spec fn is_listed(subject: Subject, position: Int, skipped: [Skipped]) -> Bool {
  :selectors(list) = subject else return true
  every selector in list {
    if selector.form is :refused(_) {
      any item in skipped { item.rule() == position and item.text == selector.text }
    }
  }
}

pub fn Styles.new() -> Styles { Styles {} }

pub fn Location.text(self) -> Text { "{@file}:{@line}" }

pub fn is_custom(property: Str) -> Bool { property.starts_with("--") }

pub fn Styles.skip(edit self, location: Location, text: Str, reason: Str, take bearing: Bearing) {
  @skipped.push(Skipped { location, text, reason, bearing })
}

// A rule or a declaration: the tokens before its `{` or `;`, and those inside its braces.
type Statement { line: Int, head: [Token], block: [Token]? }

// Inside a block, only a custom property's value may have braces. Any others begin a block.
fn is_custom_declaration(rest: [Token]) -> Bool {
  rest.first()?.kind is some(:name(name)) and is_custom(name)
}

// At the top of a sheet, a semicolon ends only an at-rule. The end of the input closes a block.
fn split_statements(written: [Token], is_top_level: Bool) -> List<Statement> {
  var statements = List<Statement>(), rest = tokens.trim(written)
  while rest.first() is some(first) {
    // Old pages hide their sheets in an HTML comment. CSS ignores its markers only between rules.
    if is_top_level and first.kind is :html_comment_marker {
      rest = tokens.trim(rest[1..])
      continue
    }

    ends_at_semicolon = not is_top_level or first.kind is :at_rule(_)
    ends_at_brace = is_top_level or not is_custom_declaration(rest)
    head_end = tokens.find_outside(rest, token => {
      (ends_at_semicolon and token.is_symbol(';')) or (ends_at_brace and token.is_symbol('{'))
    })

    var block: [Token]? = none, end = head_end
    if rest.get(head_end) is some(stop) and stop.is_symbol('{') {
      inside = rest[head_end + 1..]
      size = tokens.find_outside(inside, token => token.is_symbol('}'))
      block = inside[..size]
      end += size + 1
    }

    head = tokens.trim(rest[..head_end])
    if not head.is_empty() or block is not none {
      statements.push(Statement { line: first.line, head, block })
    }

    rest = tokens.trim(rest[min(end + 1, rest.size)..])
  }

  statements
}

type Unusable { reason: Text, bearing: Bearing = :nothing }

// A declaration that's well formed, though its value may be invalid.
type Parts { property: Text, value: [Token], is_important: Bool }

fn split_declaration(head: [Token]) -> Parts {
  colon = head.find_where(token => token.is_symbol(':')) else head.size
  written_name = tokens.trim(head[..colon]).map(token => token.kind)
  [:name(name)] = written_name else fail Unusable { reason: "malformed: expected a property" }
  if colon == head.size { fail Unusable { reason: "malformed: expected a colon" } }

  after = head[colon + 1..]
  bang = tokens.find_outside(after, token => token.is_symbol('!'))
  is_important = bang < after.size
  if is_important and tokens.keyword_of(after[bang + 1..]) != "important" {
    fail Unusable { reason: "malformed: only “important” may follow !" }
  }

  if after.any(token => token.kind is :unclosed_string) {
    fail Unusable { reason: "malformed: a string isn't closed" }
  }

  value = tokens.trim(after[..bang])
  if value.is_empty() and not is_custom(name) {
    fail Unusable { reason: "malformed: expected a value" }
  }

  property = if is_custom(name) { copy name } else { name.lower_ascii() }
  Parts { property, value, is_important }
}

// A nested rule holds styles for elements, and so do some at-rules. Others, such as @font-face and
// @keyframes, only borrow the properties' names.
fn holds_styles(head: [Token]) -> Bool {
  some(:at_rule(name)) = head.first()?.kind else return true
  name is "media" | "supports" | "layer" | "container" | "scope"
}

fn bearing_of_block(head: [Token], block: [Token]) -> Bearing {
  if holds_styles(head) { bearing_of_styles(block) } else { :nothing }
}

// Finds what a skipped block declares. It steps into an inner block and doesn't recurse, so that
// any depth takes one pass.
fn bearing_of_styles(block: [Token]) -> Bearing {
  var properties = Set<Text>(), rest = tokens.trim(block)
  while not rest.is_empty() {
    ends_at_brace = not is_custom_declaration(rest)
    end = tokens.find_outside(rest, token => {
      token.is_symbol(';') or token.is_symbol('}') or (ends_at_brace and token.is_symbol('{'))
    })

    inner_head = rest[..end]
    opens_block = rest.get(end) is some(stop) and stop.is_symbol('{')
    rest = tokens.trim(rest[min(end + 1, rest.size)..])
    if not opens_block {
      parts = split_declaration(inner_head) catch Unusable(_) { continue }
      if parts.property == "all" { return :every_property }
      properties.extend(shorthands.properties_set_by(parts.property))
    } else if not holds_styles(inner_head) {
      rest = rest[tokens.find_outside(rest, token => token.is_symbol('}'))..]
    }
  }

  :block(properties.keys())
}

fn read_tokens(css: Str, first_line: Int = 1) -> List<Token> {
  tokens.read(css.trim_prefix("\u{feff}"), first_line)
}

// What a whole sheet that's skipped might have set.
pub fn bearing_of_sheet(css: Str) -> Bearing {
  var written = read_tokens(css)
  written.retain(token => token.kind is not :html_comment_marker)
  has_import = split_statements(written, is_top_level: true)
    .any(statement => { statement.head.first()?.kind is some(:at_rule("import")) })

  if has_import { :every_property } else { bearing_of_styles(written) }
}

// `rule` is the position of the rule that it's in.
fn parse_declaration(statement: Statement, rule: Size) -> Declaration {
  if statement.block is some(block) {
    bearing = bearing_of_block(statement.head, block)
    fail Unusable { reason: "nested rules aren't supported", bearing }
  }

  Parts { property, value, is_important } = split_declaration(statement.head)
  if property == "all" {
    fail Unusable { reason: "the all shorthand isn't supported", bearing: :every_property }
  }

  if values.is_invalid(property, value) {
    properties = shorthands.properties_set_by(property)
    fail Unusable { reason: "invalid value", bearing: :invalid_value(rule, properties) }
  }

  Declaration {
    property,
    value: tokens.text_of(value),
    keyword: tokens.keyword_of(value),
    is_important,
    line: statement.line,
    sets: shorthands.expand(property, value),
  }
}

fn Styles.add_rule(edit self, location: Location, take subject: Subject, block: [Token]) {
  proved require is_listed(subject, @rules.size, @skipped)

  var declarations = List<Declaration>()
  for statement in split_statements(block, is_top_level: false) {
    declaration = parse_declaration(statement, @rules.size) catch unusable {
      @skip(
        Location { ..location, line: statement.line },
        tokens.text_of(statement.head),
        unusable.reason,
        unusable.bearing,
      )
      continue
    }

    declarations.push(declaration)
  }

  @rules.push(Rule { location, subject, declarations })
}

fn Styles.add_statement(edit self, location: Location, statement: Statement) {
  text = tokens.text_of(statement.head)
  if statement.head.first()?.kind is some(:at_rule(name)) {
    bearing: Bearing = match statement.block {
      _ if name == "import" => :every_property
      some(block) => bearing_of_block(statement.head, block)
      none => :nothing
    }

    if name != "charset" { @skip(location, text, "@{name} isn't supported", bearing) }
    return
  }

  block = statement.block else return @skip(location, text, "malformed: expected \{", :nothing)
  list = selector_parser.parse_list(statement.head)
  for selector in list {
    if selector.form is :refused(problem) {
      @skipped.push(Skipped {
        location,
        text: selector.text,
        reason: problem.text(),
        bearing: :refused_selector(@rules.size, selector.outline),
      })
    }
  }

  @add_rule(location, :selectors(list), block)
}

// Adds a sheet after all the earlier ones. `start` is where its text begins.
pub fn Styles.add_sheet(edit self, start: Location, css: Str) {
  written = read_tokens(css, start.line)
  for statement in split_statements(written, is_top_level: true) {
    @add_statement(Location { ..start, line: statement.line }, statement)
  }
}

// `breaks` is as for `tokens.read`.
pub fn Styles.add_attribute(
  edit self,
  start: Location,
  element: Size,
  css: Str,
  breaks: [Size]? = none,
) {
  @add_rule(start, :attribute_of(element), tokens.read(css, start.line, breaks))
}
