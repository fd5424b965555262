// What a selector is. selector_parser.stet reads one from its text.
import ./combinators { Combinator }
import ./comparisons { Comparison }
import ./formulas { Formula }
import ./siblings { Among, End }
import ./specificities { Specificity, parts_of, specificity_of }

pub type Condition =
  | tag(Text)
  | id(Text)
  | class(Text)
  | has_attribute(Text)
  | attribute_is(Text, Comparison)
  | root
  | empty
  | link
  | nth(Among, End, Formula)
  | only(Among)

// What one element has to be like, such as `p.note`. `combinator` joins it to the step before, so
// it means nothing in the first step. `*` has no conditions.
pub data Step { combinator: Combinator, conditions: List<Condition>, logic: List<Logic> = [] }

// `:is()`, `:not()` and `:where()`.
pub type Connective = any_of | none_of | weightless

// Each member is the steps of a whole selector.
pub type Logic {
  pub readonly connective: Connective,
  pub readonly members: List<List<Step>>,
  pub readonly specificity: Specificity,
}
  claim if @connective is :weightless or @members.is_empty() {
    @specificity == Specificity {}
  } else {
    (any steps in @members { @specificity.parts() == parts_of(steps) })
      and every steps in @members { @specificity.parts() >= parts_of(steps) }
  }

pub fn Logic.new(connective: Connective, take members: List<List<Step>>) -> Logic {
  var specificity = Specificity {}
  if connective is not :weightless {
    for steps in members {
      own = specificity_of(steps)
      if own > specificity { specificity = own }
    }
  }

  Logic { connective, members, specificity }
}

// `unsupported` may be good CSS that a browser would match, and `malformed` isn't.
pub type Problem = unsupported(Text) | malformed(Text)

pub fn Problem.text(self) -> Text {
  match self {
    :unsupported(what) => "{what} isn't supported"
    :malformed(why) => "malformed: {why}"
  }
}

pub type Form = supported(List<Step>) | refused(Problem)

// The tag, ids and classes that a step names outside parentheses. An element that lacks one of them
// can't match the step, whatever the rest of it means. Every element has the empty outline.
pub data Outline { tag: Text? = none, ids: List<Text> = [], classes: List<Text> = [] }

pub fn outline_of(step: Step) -> Outline {
  var outline = Outline {}
  for condition in step.conditions {
    match condition {
      :tag(tag) => outline.tag = copy tag
      :id(id) => outline.ids.push(id)
      :class(class) => outline.classes.push(class)
      else => {}
    }
  }

  outline
}

// `outline` is that of an unsupported selector's last step. It's empty if the list is malformed.
pub type Selector {
  pub readonly text: Text,
  pub readonly form: Form,
  pub readonly specificity: Specificity = Specificity {},
  pub readonly outline: Outline = Outline {},
}
  claim if @form is :supported(steps) { @specificity.parts() == parts_of(steps) }

pub fn Selector.supported(take text: Text, take steps: List<Step>) -> Selector {
  Selector { text, specificity: specificity_of(steps), form: :supported(steps) }
}

pub fn Selector.refused(
  take text: Text,
  take problem: Problem,
  take outline: Outline = Outline {},
) -> Selector {
  Selector { text, form: :refused(problem), outline }
}

// This is for each selector of a list that has a malformed one. It then warns on every element.
pub fn Selector.drop_with_its_list(edit self) {
  @outline = Outline {}
  if @form is :supported(_) {
    @form = :refused(:malformed("it shares a list with a malformed selector"))
  }
}
