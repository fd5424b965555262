// Defines the small set of selectors, a token at a time. `:is()` ignores a malformed member but not
// an unsupported one, so this has to tell those apart too. Only claims use it. It shares with the
// parser just An+B, the names in pseudos.stet, and finding a closing parenthesis or a list's
// commas.
import ./formulas
import ./pseudos
import ./tokens { Kind, Token }

// How deep lists may nest. The parser has a limit of its own, which is proved to agree with this.
const max_depth = 32

pub type Verdict = supported | unsupported | malformed

pub spec fn worse(a: Verdict, b: Verdict) -> Verdict {
  if a is :supported or b is :malformed { b } else { a }
}

// What has just been read.
pub type State =
  | nothing
  | step        // such as `p`, `*` or `p.note`
  | space       // after a step
  | sign        // a combinator's
  | tag_prefix  // `svg|`
  | dot
  | colon
  | two_colons
  | bracket           // `[`
  | attribute_prefix  // `[xml|`
  | attribute         // `[name`
  | operator          // `[name^`
  | equals            // `[name=`
  | value             // `[name=value`
  | flag              // `[name=value i`

// Returns none for a token that can't come next.
pub spec fn state_after(state: State, kind: Kind) -> State? {
  match (state, kind) {
    (:nothing | :space | :sign | :tag_prefix, :name(_) | :symbol('*')) => :step
    (:nothing | :space | :sign | :step, :id(_) | :symbol('&')) => :step
    (:nothing | :space | :sign | :step, :symbol('.')) => :dot
    (:nothing | :space | :sign | :step, :symbol(':')) => :colon
    (:nothing | :space | :sign | :step, :symbol('[')) => :bracket
    (:step | :space, :space) => :space
    (:step | :space, :symbol('>' | '+' | '~')) => :sign
    (:dot, :name(_)) => :step
    (:colon, :symbol(':')) => :two_colons
    (:bracket | :attribute_prefix, :name(_)) => :attribute
    (:attribute, :symbol('~' | '|' | '^' | '$' | '*')) => :operator
    (:attribute | :operator, :symbol('=')) => :equals
    (:equals, :name(_) | :string(_)) => :value
    (:value, :name("i" | "I" | "s" | "S")) => :flag
    (:attribute | :value | :flag, :symbol(']')) => :step
    (:sign | :bracket | :attribute | :equals | :value | :flag, :space) => state
    else => none
  }
}

// If the tokens begin with a namespace or `||`, returns the state after that, and its size.
spec fn lacked_next(state: State, rest: [Token]) -> (State, Size)? {
  kinds = (rest.get(0)?.kind, rest.get(1)?.kind, rest.get(2)?.kind)
  size = match kinds {
    (some(:symbol('|')), some(:symbol('|')), _) if state is :step | :space => return (:sign, 2)
    (some(:symbol('|')), some(:name(_) | :symbol('*')), _) => 1
    (some(:name(_) | :symbol('*')), some(:symbol('|')), some(:name(_) | :symbol('*'))) => 2
    else => return none
  }

  match state {
    :nothing | :space | :sign => (:tag_prefix, size)
    :bracket => (:attribute_prefix, size)
    else => none
  }
}

// Judges a whole selector that's inside `depth` lists.
pub spec fn judge_selector(written: [Token], depth: Int) -> Verdict {
  decreases (max_depth - depth, written.size, 3)

  judge(:nothing, written, depth, had_element: false)
}

// Judges the rest of a selector that's inside `depth` lists. Once a selector has had a
// pseudo-element, all that's left of it has to be pseudo-classes and pseudo-elements.
pub spec fn judge(state: State, rest: [Token], depth: Int, had_element: Bool) -> Verdict {
  decreases (max_depth - depth, rest.size, 2)

  token = rest.first() else return if state is :step { :supported } else { :malformed }
  if had_element and state is :step and token.kind is not :symbol(':') { return :malformed }
  if lacked_next(state, rest) is some((next, size)) {
    return worse(:unsupported, judge(next, rest[size..], depth, had_element))
  }

  if state is :colon | :two_colons and token.kind is :name(name) {
    return judge_pseudo(state is :colon, name, rest[1..], depth, had_element)
  }

  next = state_after(state, token.kind) else return :malformed
  own: Verdict = if token.kind is :symbol('&') { :unsupported } else { :supported }
  worse(own, judge(next, rest[1..], depth, had_element))
}

// What a supported pseudo-class takes in parentheses.
pub type Argument = nothing | formula | formula_or_of | list | forgiving_list

pub spec fn argument_of(name: Str) -> Argument? {
  match name.lower_ascii() {
    "root" | "empty" | "link" | "any-link" => :nothing
    "first-child" | "last-child" | "only-child" => :nothing
    "first-of-type" | "last-of-type" | "only-of-type" => :nothing
    "nth-child" | "nth-last-child" => :formula_or_of
    "nth-of-type" | "nth-last-of-type" => :formula
    "not" => :list
    "is" | "where" => :forgiving_list
    else => none
  }
}

// `rest` follows the name.
pub spec fn judge_pseudo(
  has_one_colon: Bool,
  name: Str,
  rest: [Token],
  depth: Int,
  had_element: Bool,
) -> Verdict {
  decreases (max_depth - depth, rest.size, 3)

  argument = if has_one_colon { argument_of(name) } else { none }
  if argument is some(:nothing) { return judge(:step, rest, depth, had_element) }
  if argument is none and not is_known(has_one_colon, name, depth) { return :malformed }
  has_element = had_element or (argument is none and is_element(has_one_colon, name))
  if rest.first()?.kind is not some(:symbol('(')) {
    return if argument is none {
      worse(:unsupported, judge(:step, rest, depth, has_element))
    } else {
      :malformed
    }
  }

  size = tokens.find_closer(rest[1..]) else return :malformed
  own: Verdict = match argument {
    none => :unsupported
    some(_) if rest[0].follows_comment => :malformed
    some(kind) => judge_argument(kind, rest[1..size + 1], depth)
  }

  worse(own, judge(:step, rest[size + 2..], depth, has_element))
}

spec fn is_element(has_one_colon: Bool, name: Str) -> Bool {
  if has_one_colon { pseudos.is_old_element(name) } else { pseudos.is_element(name) }
}

// A pseudo-element can't be inside a list.
pub spec fn is_known(has_one_colon: Bool, name: Str, depth: Int) -> Bool {
  if is_element(has_one_colon, name) {
    depth == 0
  } else {
    has_one_colon and pseudos.is_class(name)
  }
}

pub spec fn judge_argument(argument: Argument, inside: [Token], depth: Int) -> Verdict {
  decreases (max_depth - depth, inside.size, 1)

  if argument is :list | :forgiving_list {
    return judge_list(inside, argument is :forgiving_list, depth)
  }

  of = inside.find_where(token => token.kind is :name(word) and word.equals_no_case_ascii("of"))
  if formulas.parse(inside[..of else inside.size]) is none { return :malformed }
  at = of else return :supported
  if argument is not :formula_or_of { return :malformed }
  worse(:unsupported, judge_list(inside[at + 1..], forgives: false, depth: depth))
}

pub spec fn judge_list(inside: [Token], forgives: Bool, depth: Int) -> Verdict {
  decreases (max_depth - depth, inside.size, 0)

  if depth >= max_depth { return :unsupported }
  members = tokens.split_list(inside)
  if not forgives and any member in members { judge_selector(member, depth + 1) is :malformed } {
    return :malformed
  }

  has_unsupported = any member in members { judge_selector(member, depth + 1) is :unsupported }

  if has_unsupported { :unsupported } else { :supported }
}

pub spec fn has(written: [Token]) -> Bool { judge_selector(written, depth: 0) is :supported }

pub spec fn is_malformed(written: [Token]) -> Bool {
  judge_selector(written, depth: 0) is :malformed
}
