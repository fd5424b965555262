// Reads selectors, and tells those that we support from those that are unsupported or malformed.
import ./combinators { Combinator }
import ./comparisons { Comparison, Operator }
import ./formulas { Formula }
import ./pseudos
import ./selectors { Condition, Connective, Logic, Selector, Step, outline_of }
import ./siblings { Among, End }
import ./small_set { Argument, State, Verdict, judge, judge_selector, worse }
import ./tokens { Kind, Token }

const max_nesting = 32

// The parser's only failure.
type Malformed { why: Text }

// The parser reads on past what we lack, since a mistake after that still spoils the list. Each
// member of a list in parentheses has a parser of its own, one `depth` further in.
type Parser { rest: [Token], depth: Size = 0, first_lacked: Text? = none }

// What follows a step's tag is a run of these. We lack the last three.
type Component =
  | condition(Condition)
  | logic(Logic)
  | namespaced_attribute
  | pseudo_element(written: Text)
  | other_lacked

spec fn Parser.so_far(self) -> Verdict {
  if @first_lacked is none { :supported } else { :unsupported }
}

// What the whole selector is, if the rest is read from this state. `had_element` says whether a
// pseudo-element has been read.
spec fn Parser.outlook_given(self, state: State, had_element: Bool) -> Verdict {
  worse(@so_far(), judge(state, @rest, @depth, had_element))
}

// Most of the parser only runs before any pseudo-element.
spec fn Parser.outlook(self, state: State) -> Verdict { @outlook_given(state, had_element: false) }

fn Parser.lack(edit self, what: Str) {
  claim @first_lacked is not none

  if @first_lacked is none { @first_lacked = copy what }
}

fn Parser.next(edit self) -> Kind? {
  kind = (try @rest.first()).kind
  @rest = @rest[1..]
  kind
}

fn Parser.is_at(self, char: Char, ahead: Size = 0) -> Bool {
  @rest.get(ahead) is some(token) and token.is_symbol(char)
}

fn Parser.eat(edit self, char: Char) -> Bool {
  is_next = @is_at(char)
  if is_next { @rest = @rest[1..] }
  is_next
}

fn Parser.skip_spaces(edit self) {
  claim @rest.first()?.kind is not some(:space)
  claim every state: State, had_element: Bool {
    if small_set.state_after(state, :space) == state {
      judge(state, @rest, @depth, had_element) == judge(state, old @rest, @depth, had_element)
    }
  }

  while @rest.first()?.kind is some(:space) { @rest = @rest[1..] }
}

fn Parser.is_at_name_or_star(self, ahead: Size) -> Bool {
  @rest.get(ahead)?.kind is some(:name(_) | :symbol('*'))
}

// Passes over `svg|`, `*|` or `|` before a tag or an attribute, and says whether there was one.
fn Parser.eat_namespace(edit self) -> Bool {
  bar = if @is_at_name_or_star(0) { 1 } else { 0 }
  is_next = @is_at('|', bar) and @is_at_name_or_star(bar + 1)
  if is_next {
    @lack("a namespace")
    @rest = @rest[bar + 1..]
  }

  is_next
}

// Reads what follows an attribute's name, such as `^= "a" i`.
fn Parser.comparison(edit self) -> Comparison? {
  require @rest.first()?.kind is not some(:space | :symbol(']'))
  claim (old self).outlook(:attribute) == if result is none { :malformed } else { @outlook(:flag) }
  claim if result is not none { @rest.first()?.kind is not some(:space) }

  signed = Operator.all.first_where(each => each.sign is some(sign) and @is_at(sign))
  if signed is not none { @rest = @rest[1..] }
  if not @eat('=') { return none }
  @skip_spaces()
  some(:name(value) | :string(value)) = @next() else return none
  @skip_spaces()
  ignores_case = @rest.first()?.kind is some(:name("i" | "I"))
  if ignores_case or @rest.first()?.kind is some(:name("s" | "S")) {
    @rest = @rest[1..]
    @skip_spaces()
  }

  Comparison { operator: signed else :equals, value, ignores_case }
}

// Reads what follows `[`.
fn Parser.attribute(edit self) -> Component {
  claim (old self).outlook(:bracket) == if succeeds { @outlook(:step) } else { :malformed }
  claim if succeeds { result is not :pseudo_element(_) }

  malformed = Malformed { why: "expected [name] or [name=value]" }
  @skip_spaces()
  has_namespace = @eat_namespace()
  some(:name(name)) = @next() else fail malformed
  @skip_spaces()
  condition: Condition = if @is_at(']') {
    :has_attribute(name.lower_ascii())
  } else {
    :attribute_is(name.lower_ascii(), @comparison() else fail malformed)
  }

  if not @eat(']') { fail malformed }
  if has_namespace { :namespaced_attribute } else { :condition(condition) }
}

const first_only = Formula { step: 0, offset: 1 }

// The supported pseudo-classes that take no argument.
table plain_pseudo_class(name: Str) -> Condition? {
  "root"               => :root
  "empty"              => :empty
  "link" or "any-link" => :link
  "first-child"        => :nth(:children, :first, first_only)
  "last-child"         => :nth(:children, :last, first_only)
  "only-child"         => :only(:children)
  "first-of-type"      => :nth(:of_type, :first, first_only)
  "last-of-type"       => :nth(:of_type, :last, first_only)
  "only-of-type"       => :only(:of_type)
  else                 => none
}

table nth_pseudo_class(name: Str) -> (Among, End)? {
  "nth-child"        => (:children, :first)
  "nth-last-child"   => (:children, :last)
  "nth-of-type"      => (:of_type, :first)
  "nth-last-of-type" => (:of_type, :last)
  else               => none
}

table logical_pseudo_class(name: Str) -> Connective? {
  "is"    => :any_of
  "not"   => :none_of
  "where" => :weightless
  else    => none
}

// Reads what follows `(`, and returns what's inside the parentheses.
fn Parser.enclosed(edit self) -> [Token] {
  size = tokens.find_closer(@rest) else fail Malformed { why: "( isn't closed" }
  inside = @rest[..size]
  @rest = @rest[size + 1..]
  inside
}

// Reads what follows the name of a pseudo-class that must have an argument.
fn Parser.argument(edit self, name: Str) -> [Token] {
  if not @is_at('(') or @rest[0].follows_comment {
    fail Malformed { why: "expected ( after :{name}" }
  }

  @rest = @rest[1..]
  @enclosed()
}

// Reads a list of selectors that's inside parentheses. One that forgives leaves out its bad
// members.
fn Parser.members(edit self, list: [Token], forgives: Bool) -> List<List<Step>> fails Malformed {
  claim @rest == old @rest and @depth == old @depth
  claim worse((old self).so_far(), small_set.judge_list(list, forgives, @depth))
    == if succeeds { @so_far() } else { :malformed }

  if @depth >= max_nesting {
    @lack("nesting more than {max_nesting} deep")
    return []
  }

  var members = List<List<Step>>()
  listed = tokens.split_list(list)
  for at, written in listed {
    invariant forgives
      or every done in 0..at { judge_selector(listed[done], @depth + 1) is not :malformed }

    invariant (@first_lacked is not none)
      == (old @first_lacked is not none
        or any done in 0..at { judge_selector(listed[done], @depth + 1) is :unsupported })

    var inner = Parser { rest: written, depth: @depth + 1 }
    steps = inner.steps() catch problem {
      if forgives { continue }
      fail problem
    }

    if inner.first_lacked is some(what) { @lack(what) }
    members.push(steps)
  }

  members
}

// Reads the argument of a pseudo-class such as `:nth-child`.
fn Parser.nth(edit self, name: Str, among: Among, end: End, inside: [Token]) -> Component {
  spec argument = if among is :children { Argument.formula_or_of } else { Argument.formula }
  claim if succeeds { result is not :pseudo_element(_) }
  claim @rest == old @rest and @depth == old @depth
  claim worse((old self).so_far(), small_set.judge_argument(argument, inside, @depth))
    == if succeeds { @so_far() } else { :malformed }

  of = inside.find_where(token => token.kind is :name(word) and word.equals_no_case_ascii("of"))
  malformed = Malformed { why: "expected An+B, odd or even in :{name}()" }
  formula = formulas.parse(inside[..of else inside.size]) else fail malformed
  at = of else return :condition(:nth(among, end, formula))
  if among is :of_type { fail malformed }
  @lack(":{name}(… of …)")
  _ = @members(inside[at + 1..], forgives: false)
  :other_lacked
}

// Reads what follows the name of a pseudo-class or pseudo-element that we lack.
fn Parser.lacked_pseudo(edit self, colons: Str, name: Str) -> Component {
  is_element = if colons == ":" { pseudos.is_old_element(name) } else { pseudos.is_element(name) }
  if not (is_element or (colons == ":" and pseudos.is_class(name))) {
    fail Malformed { why: "CSS has no {colons}{name}" }
  }

  if is_element and @depth > 0 {
    fail Malformed { why: "{colons}{name} can't be inside parentheses" }
  }

  @lack("{colons}{name}")
  if @eat('(') { _ = @enclosed() }
  if is_element { :pseudo_element("{colons}{name}") } else { :other_lacked }
}

// Reads what follows `:`.
fn Parser.pseudo(edit self) -> Component {
  claim every had_element: Bool {
    (old self).outlook_given(:colon, had_element)
      == if succeeds {
        @outlook_given(:step, had_element or result is :pseudo_element(_))
      } else {
        :malformed
      }
  }

  claim @depth == old @depth

  colons = if @eat(':') { "::" } else { ":" }
  some(:name(name)) = @next() else fail Malformed { why: "expected a name after {colons}" }
  if colons == ":" {
    lower = name.lower_ascii()
    if plain_pseudo_class(lower) is some(condition) { return :condition(condition) }
    if nth_pseudo_class(lower) is some((among, end)) {
      inside = @argument(name)
      return @nth(name, among, end, inside)
    }

    if logical_pseudo_class(lower) is some(connective) {
      list = @argument(name)
      return :logic(Logic.new(connective, @members(list, forgives: connective is not :none_of)))
    }
  }

  @lacked_pseudo(colons, name)
}

// Reads the rest of the selector, which may have only pseudo-classes and pseudo-elements.
fn Parser.after_pseudo_element(edit self, element: Str) {
  claim (old self).outlook_given(:step, had_element: true)
    == if succeeds { @so_far() } else { :malformed }
  claim @depth == old @depth
  claim if succeeds { @rest.is_empty() }

  var latest = copy element
  while not @rest.is_empty() {
    invariant (old self).outlook_given(:step, had_element: true)
      == @outlook_given(:step, had_element: true)

    if not @eat(':') {
      fail Malformed { why: "only pseudo-classes and pseudo-elements may follow {latest}" }
    }

    if @pseudo() is :pseudo_element(next) { latest = next }
  }
}

fn Parser.component(edit self) -> Component {
  require not @is_at_step_end()
  claim (old self).outlook(:step)
    == if succeeds {
      @outlook_given(:step, had_element: result is :pseudo_element(_))
    } else {
      :malformed
    }

  claim @depth == old @depth

  written = @rest[0].source
  match @next() {
    some(:id(id)) => :condition(:id(id))
    some(:symbol('.')) => {
      some(:name(class)) = @next() else fail Malformed { why: "expected a class after ." }
      :condition(:class(class))
    }
    some(:symbol('[')) => @attribute()
    some(:symbol(':')) => @pseudo()
    some(:symbol('&')) => {
      @lack("&")
      :other_lacked
    }
    some(:symbol('#')) => fail Malformed { why: "expected an id after #" }
    else => fail Malformed { why: "didn't expect {written}" }
  }
}

fn Parser.is_at_column(self) -> Bool { @is_at('|') and @is_at('|', 1) }

fn Parser.is_at_step_end(self) -> Bool {
  @rest.first()?.kind is none | some(:space | :symbol('>' | '+' | '~')) or @is_at_column()
}

fn Parser.step(edit self, combinator: Combinator) -> Step {
  claim (old self).outlook(:nothing) == if succeeds { @outlook(:step) } else { :malformed }
  claim @depth == old @depth
  claim if succeeds { @is_at_step_end() }

  if @is_at_step_end() { fail Malformed { why: "expected a tag, a class or an id" } }

  var conditions = List<Condition>(), logic = List<Logic>()
  var has_namespace = @eat_namespace()
  if @rest[0].kind is :name(tag) {
    conditions.push(:tag(tag.lower_ascii()))
    @rest = @rest[1..]
  } else {
    _ = @eat('*')
  }

  while not @is_at_step_end() {
    invariant (old self).outlook(:nothing) == @outlook(:step)

    match @component() {
      :condition(condition) => conditions.push(condition)
      :logic(list) => logic.push(list)
      :namespaced_attribute => has_namespace = true
      :pseudo_element(element) => @after_pseudo_element(element)
      :other_lacked => {}
    }
  }

  // With a namespace, we can't tell which elements the step's names stand for, so it keeps none.
  // Its selector is unsupported, and then has an outline that any element fits.
  if has_namespace { conditions.clear() }
  Step { combinator, conditions, logic }
}

// Reads what's between two steps.
fn Parser.combinator(edit self) -> Combinator {
  require @is_at_step_end() and not @rest.is_empty()
  claim (old self).outlook(:step) == if succeeds { @outlook(:nothing) } else { :malformed }

  @skip_spaces()
  combinator: Combinator = if @eat('>') {
    :child
  } else if @eat('+') {
    :next_sibling
  } else if @eat('~') {
    :later_sibling
  } else {
    :descendant
  }

  if combinator is :descendant and @is_at_column() {
    @lack("the || combinator")
    @rest = @rest[2..]
  }

  @skip_spaces()
  combinator
}

fn Parser.steps(edit self) -> List<Step> {
  claim (old self).outlook(:nothing) == if succeeds { @so_far() } else { :malformed }
  claim @depth == old @depth

  var steps: List<Step> = [@step(:descendant)]
  while not @rest.is_empty() {
    invariant (old self).outlook(:nothing) == @outlook(:step)

    combinator = @combinator()
    steps.push(@step(combinator))
  }

  steps
}

fn parse_one(written: [Token]) -> Selector {
  claim (result.form is :supported(_)) == small_set.has(written)
  claim (result.form is :refused(:malformed(_))) == small_set.is_malformed(written)

  text = tokens.text_of(written)
  var parser = Parser { rest: written }
  steps = parser.steps() catch problem { return Selector.refused(text, :malformed(problem.why)) }

  if parser.first_lacked is some(what) {
    return Selector.refused(text, :unsupported(what), outline_of(steps[steps.size - 1]))
  }

  Selector.supported(text, steps)
}

// Reads selectors that are separated by commas. As in CSS, a malformed one spoils them all.
pub fn parse_list(written: [Token]) -> List<Selector> {
  spec parts = tokens.split_list(written)
  claim result.size == parts.size

  // A list that CSS drops matches nothing, and any other keeps just what's in the small set.
  spec is_dropped = any part in parts { small_set.is_malformed(part) }
  claim every at, selector in result {
    (selector.form is :supported(_)) == (small_set.has(parts[at]) and not is_dropped)
  }

  var list = tokens.split_list(written).map(parse_one)
  if list.any(selector => selector.form is :refused(:malformed(_))) {
    for edit selector in list { selector.drop_with_its_list() }
  }

  list
}

pub fn parse(text: Str) -> List<Selector> { parse_list(tokens.read(text)) }
