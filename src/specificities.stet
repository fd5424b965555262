// How specific a selector is.
import ./selectors { Condition, Step }

// `classes` counts attributes and pseudo-classes too.
pub data Specificity { ids: Size = 0, classes: Size = 0, tags: Size = 0 }

Specificity is Ordered

pub fn Specificity.text(self) -> Text { "({@ids},{@classes},{@tags})" }

pub spec fn Specificity.parts(self) -> (Int, Int, Int) { (@ids, @classes, @tags) }

spec fn counts_as_class(condition: Condition) -> Bool {
  condition is :class(_) | :has_attribute(_) | :attribute_is(_, _)
    or condition is :root | :empty | :link | :nth(_, _, _) | :only(_)
}

// CSS's definition. Each condition of each step counts once, and `*` and the combinators don't.
pub spec fn parts_of(steps: [Step]) -> (Int, Int, Int) {
  (
    steps.sum(step => {
      step.conditions.count(each => each is :id(_)) + step.logic.sum(each => each.specificity.ids)
    }),
    steps.sum(step => {
      step.conditions.count(each => counts_as_class(each))
        + step.logic.sum(each => each.specificity.classes)
    }),
    steps.sum(step => {
      step.conditions.count(each => each is :tag(_)) + step.logic.sum(each => each.specificity.tags)
    }),
  )
}

pub fn specificity_of(steps: [Step]) -> Specificity {
  claim result.parts() == parts_of(steps)

  var total = Specificity {}
  for step in steps {
    total.ids += step.conditions.count(condition => condition is :id(_))
    total.classes += step.conditions.count(condition => condition is not :id(_) | :tag(_))
    total.tags += step.conditions.count(condition => condition is :tag(_))
    total.ids += step.logic.sum(logic => logic.specificity.ids)
    total.classes += step.logic.sum(logic => logic.specificity.classes)
    total.tags += step.logic.sum(logic => logic.specificity.tags)
  }

  total
}
