// Decides which elements a selector matches. It takes a step at a time for all the elements that
// matter and never backtracks, so an element costs at most one test for each of the steps.
import ./combinators { are_joined }
import ./page { Element, Page }
import ./selectors { Condition, Logic, Outline, Selector, Step }
import ./siblings { position_of }

// What CSS means by matching. The functions below are proved to agree with this, so it calls none
// of them.
pub spec fn matches(page: Page, selector: Selector, at: Size) -> Bool {
  selector.form is :supported(steps) and matches_up_to(page, steps, steps.size - 1, at)
}

// The element fits step `last`, and the steps before that match one that it's joined to.
spec fn matches_up_to(page: Page, steps: [Step], last: Int, at: Size) -> Bool {
  if not (0 <= last < steps.size and at < page.elements.size) { return false }
  is_described_by(page, at, steps[last])
    and (last == 0 or any left: Size {
      are_joined(page, left, steps[last].combinator, at)
        and matches_up_to(page, steps, last - 1, left)
    })
}

spec fn is_described_by(page: Page, at: Size, step: Step) -> Bool {
  (every condition in step.conditions { is_true_of(page, at, condition) })
    and every logic in step.logic { satisfies(page, at, logic) }
}

spec fn satisfies(page: Page, at: Size, logic: Logic) -> Bool {
  has_match = any steps in logic.members { matches_up_to(page, steps, steps.size - 1, at) }
  match logic.connective {
    :any_of | :weightless => has_match
    :none_of => not has_match
  }
}

spec fn is_true_of(page: Page, at: Size, condition: Condition) -> Bool {
  element = page.elements.get(at) else return false
  match condition {
    :tag(tag) => element.tag == tag
    :id(id) => has_value(element, "id", id)
    :class(class) => any own in element.classes { own == class }
    :has_attribute(name) => any attribute in element.attributes { attribute.0 == name }
    :attribute_is(name, comparison) => any attribute in element.attributes {
      attribute.0 == name and comparison.accepts(attribute.1)
    }
    :root => element.parent is none
    :empty => element.is_empty
    :link => element.tag is "a" | "area"
      and any attribute in element.attributes { attribute.0 == "href" }
    :nth(among, end, formula) => formula.gives(position_of(page.elements, at, among, end))
    :only(among) => position_of(page.elements, at, among, :first) == 1
      and position_of(page.elements, at, among, :last) == 1
  }
}

// An element in XHTML may have both `id` and `ID`, and only the first is its id.
spec fn is_first_named(element: Element, at: Int, name: Str) -> Bool {
  element.attributes.get(at) is some(attribute)
    and attribute.0 == name
    and every earlier in 0..at { element.attributes[earlier].0 != name }
}

spec fn has_value(element: Element, name: Str, value: Str) -> Bool {
  any at, attribute in element.attributes {
    is_first_named(element, at, name) and attribute.1 == value
  }
}

pub spec fn has_outline(element: Element, outline: Outline) -> Bool {
  (if outline.tag is some(tag) { element.tag == tag })
    and (every id in outline.ids { has_value(element, "id", id) })
    and every class in outline.classes {
      any own in element.classes { own == class }
    }
}

// Whether an unsupported selector with this outline might match the element in a browser.
pub fn could_match(element: Element, outline: Outline) -> Bool {
  claim result == has_outline(element, outline)

  (outline.tag is none or outline.tag == element.tag)
    and outline.ids.all(id => element.attribute("id") == id)
    and outline.classes.all(class => element.classes.has(class))
}

fn meets(page: Page, at: Size, condition: Condition) -> Bool {
  claim result == is_true_of(page, at, condition)

  element = page.elements[at]
  match condition {
    :tag(tag) => element.tag == tag
    :id(id) => element.attribute("id") == id
    :class(class) => element.classes.has(class)
    :has_attribute(name) => element.attribute(name) is not none
    :attribute_is(name, comparison) =>
      element.attributes.any(((key, value)) => key == name and comparison.accepts(value))
    :root => element.parent is none
    :empty => element.is_empty
    :link => element.tag is "a" | "area" and element.attribute("href") is not none
    :nth(among, end, formula) => formula.picks(page.position(at, among, end))
    :only(among) => page.position(at, among, :first) == 1 and page.position(at, among, :last) == 1
  }
}

fn keep_satisfying(page: Page, logic: Logic, elements: [Size]) -> List<Size> {
  proved require page.has_all(elements)
  claim every at: Size {
    result.has(at) == (elements.has(at) and satisfies(page, at, logic))
  }

  var found = Set<Size>()
  for place, steps in logic.members {
    invariant every at: Size {
      found.has(at)
        == (elements.has(at) and any done in 0..place {
          matches_up_to(page, logic.members[done], logic.members[done].size - 1, at)
        })
    }

    found.extend(keep_matching(page, steps, elements))
  }

  elements.filter(at => found.has(at) != (logic.connective is :none_of))
}

fn keep_fitting(page: Page, step: Step, elements: [Size]) -> List<Size> {
  proved require page.has_all(elements)
  claim every at: Size {
    result.has(at) == (elements.has(at) and is_described_by(page, at, step))
  }

  var kept = elements.filter(at => step.conditions.all(condition => meets(page, at, condition)))
  for place, logic in step.logic {
    invariant every at: Size {
      kept.has(at)
        == (elements.has(at)
          and (every condition in step.conditions { is_true_of(page, at, condition) })
          and every done in 0..place { satisfies(page, at, step.logic[done]) })
    }

    kept = keep_satisfying(page, logic, kept)
  }

  kept
}

spec fn has_all_left_of(page: Page, lefts: [Size], step: Step, rights: [Size]) -> Bool {
  every right in rights, left: Size {
    if are_joined(page, left, step.combinator, right) { lefts.has(left) }
  }
}

// The list for step `last` has just elements that fit it, and all of those that could matter.
spec fn are_candidates(
  page: Page,
  steps: [Step],
  elements: [Size],
  fitting: [List<Size>],
  last: Int,
) -> Bool {
  0 <= last < steps.size
    and fitting.size == steps.size
    and page.has_all(fitting[last])
    and (every at in fitting[last] { is_described_by(page, at, steps[last]) })
    and if last == steps.size - 1 {
      every at: Size {
        fitting[last].has(at) == (elements.has(at) and is_described_by(page, at, steps[last]))
      }
    } else {
      every right in fitting[last + 1], left: Size {
        if are_joined(page, left, steps[last + 1].combinator, right)
            and is_described_by(page, left, steps[last]) {
          fitting[last].has(left)
        }
      }
    }
}

// Returns those of the elements that the steps match.
fn keep_matching(page: Page, steps: [Step], elements: [Size]) -> List<Size> {
  proved require page.has_all(elements)
  claim every at: Size {
    result.has(at) == (elements.has(at) and matches_up_to(page, steps, steps.size - 1, at))
  }

  // From the right, find the elements that fit each step and could matter to the next.
  var fitting = List.filled(steps.size, List<Size>()), wanted = copy elements
  for last, step in reverse steps {
    invariant if last == steps.size { wanted == elements }
    invariant if 0 < last < steps.size { has_all_left_of(page, wanted, steps[last], fitting[last]) }
    invariant every done in last..steps.size {
      are_candidates(page, steps, elements, fitting, done)
    }

    invariant every at in elements {
      if last < steps.size and matches_up_to(page, steps, steps.size - 1, at) {
        any member in fitting[last] { matches_up_to(page, steps, last, member) }
      }
    }

    fitting[last] = keep_fitting(page, step, wanted)
    if fitting[last].is_empty() { return [] }
    if last > 0 {
      wanted = combinators.left_of(page, step.combinator, fitting[last])
    }
  }

  // From the left, keep those that are joined to a match of the steps before.
  var matched = fitting.first() else return []
  for last in 1..steps.size {
    invariant every at: Size {
      matched.has(at) == (fitting[last - 1].has(at) and matches_up_to(page, steps, last - 1, at))
    }

    matched = combinators.keep_joined(page, matched, steps[last].combinator, fitting[last])
  }

  matched
}

// Says whether the selector matches each element of the page.
pub fn everywhere(page: Page, selector: Selector) -> List<Bool> {
  claim result.size == page.elements.size
  claim every at, is_match in result { is_match == matches(page, selector, at) }
  claim if selector.form is :refused(_) { not result.has(true) }

  :supported(steps) = selector.form else return List.filled(page.elements.size, false)
  var found = List.filled(page.elements.size, false)
  for at in keep_matching(page, steps, List.filled_by(found.size, at => at)) { found[at] = true }
  found
}

// Says whether the selector matches each element of a lineage, and looks at no more than it must.
pub fn along(page: Page, selector: Selector, lineage: [Size]) -> List<Bool> {
  proved require page.is_lineage(lineage)
  claim result.size == lineage.size
  claim every distance, is_match in result {
    is_match == matches(page, selector, lineage[distance])
  }

  claim if selector.form is :refused(_) { not result.has(true) }

  :supported(steps) = selector.form else return List.filled(lineage.size, false)
  found = Set.of(keep_matching(page, steps, lineage))
  lineage.map(at => found.has(at))
}

// Returns the elements that any of the selectors matches, in document order.
pub fn select(page: Page, list: [Selector]) -> List<Size> {
  claim every at in 0..page.elements.size {
    result.has(at) == any selector in list { matches(page, selector, at) }
  }

  claim every at in result { at < page.elements.size }
  claim every later in 1..result.size { result[later - 1] < result[later] }

  answers = list.map(selector => everywhere(page, selector))
  var selected = List<Size>()
  for at in 0..page.elements.size {
    if answers.any(answer => answer[at]) { selected.push(at) }
  }

  selected
}

// `:is(S)` and `:where(S)` find just the elements that S does, and `:not(S)` just the others.
pub proof fn logic_follows_its_list(page: Page, list: [Selector], whole: Selector, logic: Logic) {
  require list.size == logic.members.size
  require every at, member in list {
    member.form is :supported(steps) and steps == logic.members[at]
  }

  require whole.form is :supported([step]) and step.conditions.is_empty() and step.logic == [logic]
  claim if select(page, list) returns inner {
    if select(page, [whole]) returns outer {
      every at in 0..page.elements.size {
        outer.has(at)
          == if logic.connective is :none_of { not inner.has(at) } else { inner.has(at) }
      }
    }
  }
}
