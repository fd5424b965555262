// Defines the small set of selectors, a token at a time. Only claims use this, so it shares
// nothing with the parser that it judges.
import ./tokens { Kind, Token }

// What has just been read.
pub type State =
  | nothing
  | step        // such as `p`, `*` or `p.note`
  | space       // after a step
  | child_sign  // `>`
  | dot
  | colon
  | bracket    // `[`
  | attribute  // `[name`
  | equals     // `[name=`
  | value      // `[name=value`

// Returns none for a token that can't come next.
pub spec fn state_after(state: State, kind: Kind) -> State? {
  match (state, kind) {
    (:nothing | :space | :child_sign, :name(_) | :symbol('*')) => :step
    (:nothing | :space | :child_sign | :step, :id(_)) => :step
    (:nothing | :space | :child_sign | :step, :symbol('.')) => :dot
    (:nothing | :space | :child_sign | :step, :symbol(':')) => :colon
    (:nothing | :space | :child_sign | :step, :symbol('[')) => :bracket
    (:step | :space, :space) => :space
    (:step | :space, :symbol('>')) => :child_sign
    (:dot, :name(_)) => :step
    (:colon, :name(name)) if name.equals_no_case_ascii("root") => :step
    (:bracket, :name(_)) => :attribute
    (:attribute, :symbol('=')) => :equals
    (:equals, :name(_) | :string(_)) => :value
    (:attribute | :value, :symbol(']')) => :step
    (:child_sign | :bracket | :attribute | :equals | :value, :space) => state
    else => none
  }
}

// The tokens finish a selector from this state.
pub spec fn finishes(state: State, rest: [Token]) -> Bool {
  token = rest.first() else return state is :step
  state_after(state, token.kind) is some(next) and finishes(next, rest[1..])
}

pub spec fn has(written: [Token]) -> Bool { finishes(:nothing, written) }
