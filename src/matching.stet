// Decides which elements a selector matches. It works down from the root and never backtracks, so
// each element costs one test for each of the selector's steps.
import ./page { Element, Page }
import ./selectors { Condition, Outline, Selector, Step }

// What CSS means by matching. The functions below are proved to agree with this, so it calls none
// of them.
pub spec fn matches(page: Page, selector: Selector, at: Size) -> Bool {
  selector.form is :supported(steps) and matches_up_to(page, steps, steps.size - 1, at)
}

// The element fits step `last`, and the steps before that are matched above it.
spec fn matches_up_to(page: Page, steps: [Step], last: Int, at: Size) -> Bool {
  decreases (at, 0)

  if not (0 <= last < steps.size and at < page.elements.size) { return false }
  if not is_described_by(page.elements[at], steps[last]) { return false }
  if last == 0 { return true }
  parent = page.elements[at].parent else return false
  match steps[last].combinator {
    :child => matches_up_to(page, steps, last - 1, parent)
    :descendant => matches_at_or_above(page, steps, last - 1, parent)
  }
}

spec fn matches_at_or_above(page: Page, steps: [Step], last: Int, at: Size) -> Bool {
  decreases (at, 1)

  if at >= page.elements.size { return false }
  if matches_up_to(page, steps, last, at) { return true }
  page.elements[at].parent is some(parent) and matches_at_or_above(page, steps, last, parent)
}

spec fn is_described_by(element: Element, step: Step) -> Bool {
  every condition in step.conditions { is_true_of(element, condition) }
}

spec fn is_true_of(element: Element, condition: Condition) -> Bool {
  match condition {
    :tag(tag) => element.tag == tag
    :id(id) => has_value(element, "id", id)
    :class(class) => any own in element.classes { own == class }
    :has_attribute(name) => any attribute in element.attributes { attribute.0 == name }
    :attribute_is(name, comparison) => any at, attribute in element.attributes {
      is_first_named(element, at, name) and comparison.accepts(attribute.1)
    }
    :root => element.parent is none
    :empty => element.is_empty
    :link => element.tag is "a" | "area"
      and any attribute in element.attributes { attribute.0 == "href" }
  }
}

// As in HTML, only the first attribute with a name counts.
spec fn is_first_named(element: Element, at: Int, name: Str) -> Bool {
  element.attributes.get(at) is some(attribute)
    and attribute.0 == name
    and every earlier in 0..at { element.attributes[earlier].0 != name }
}

spec fn has_value(element: Element, name: Str, value: Str) -> Bool {
  any at, attribute in element.attributes {
    is_first_named(element, at, name) and attribute.1 == value
  }
}

pub spec fn has_outline(element: Element, outline: Outline) -> Bool {
  (if outline.tag is some(tag) { element.tag == tag })
    and (every id in outline.ids { has_value(element, "id", id) })
    and every class in outline.classes {
      any own in element.classes { own == class }
    }
}

// Whether an unsupported selector with this outline might match the element in a browser.
pub fn could_match(element: Element, outline: Outline) -> Bool {
  claim result == has_outline(element, outline)

  (outline.tag is none or outline.tag == element.tag)
    and outline.ids.all(id => element.attribute("id") == id)
    and outline.classes.all(class => element.classes.has(class))
}

fn meets(element: Element, condition: Condition) -> Bool {
  claim result == is_true_of(element, condition)

  match condition {
    :tag(tag) => element.tag == tag
    :id(id) => element.attribute("id") == id
    :class(class) => element.classes.has(class)
    :has_attribute(name) => element.attribute(name) is not none
    :attribute_is(name, comparison) =>
      element.attribute(name) is some(value) and comparison.accepts(value)
    :root => element.parent is none
    :empty => element.is_empty
    :link => element.tag is "a" | "area" and element.attribute("href") is not none
  }
}

fn fits(element: Element, step: Step) -> Bool {
  claim result == is_described_by(element, step)

  step.conditions.all(condition => meets(element, condition))
}

// An element's progress has one of these for each step. It says where the selector is matched as
// far as that step: at the element, only at an ancestor, or at neither.
type Reach = here | above | nowhere

// `at` is none for the parent that the root doesn't have.
spec fn is_progress(progress: [Reach], page: Page, steps: [Step], at: Size?) -> Bool {
  progress.size == steps.size and every last, reach in progress {
    (reach is :here) == (at is some(element) and matches_up_to(page, steps, last, element))
      and (reach is not :nowhere)
        == (at is some(element) and matches_at_or_above(page, steps, last, element))
  }
}

fn no_progress(steps: [Step]) -> List<Reach> { List.filled(steps.size, Reach.nowhere) }

fn progress_at(page: Page, steps: [Step], at: Size, of_parent: [Reach]) -> List<Reach> {
  require at < page.elements.size
  proved require is_progress(of_parent, page, steps, page.elements[at].parent)
  claim is_progress(result, page, steps, at)

  var progress = List<Reach>()
  for last, step in steps {
    is_in_place = last == 0 or match step.combinator {
      :child => of_parent[last - 1] is :here
      :descendant => of_parent[last - 1] is not :nowhere
    }

    if is_in_place and fits(page.elements[at], step) {
      progress.push(:here)
    } else {
      progress.push(if of_parent[last] is :nowhere { :nowhere } else { :above })
    }
  }

  progress
}

// Says whether the selector matches each element of the page.
pub fn everywhere(page: Page, selector: Selector) -> List<Bool> {
  claim result.size == page.elements.size
  claim every at, is_match in result { is_match == matches(page, selector, at) }
  claim if selector.form is :refused(_) { not result.has(true) }

  :supported(steps) = selector.form else return List.filled(page.elements.size, false)
  var known = List<List<Reach>>()
  for at, element in page.elements {
    invariant known.size == at
    invariant every done, progress in known { is_progress(progress, page, steps, done) }

    known.push(match element.parent {
      some(parent) => progress_at(page, steps, at, known[parent])
      none => progress_at(page, steps, at, no_progress(steps))
    })
  }

  known.map(progress => progress.last() is some(:here))
}

// Says whether the selector matches each element of a lineage, and looks at no others.
pub fn along(page: Page, selector: Selector, lineage: [Size]) -> List<Bool> {
  proved require page.is_lineage(lineage)
  claim result.size == lineage.size
  claim every distance, is_match in result {
    is_match == matches(page, selector, lineage[distance])
  }

  claim if selector.form is :refused(_) { not result.has(true) }

  var found = List.filled(lineage.size, false)
  :supported(steps) = selector.form else return found
  var progress = no_progress(steps)
  for distance in reverse 0..lineage.size {
    progress = progress_at(page, steps, lineage[distance], progress)
    found[distance] = progress.last() is some(:here)
  }

  found
}

// Returns the elements that any of the selectors matches, in document order.
pub fn select(page: Page, list: [Selector]) -> List<Size> {
  claim every at in 0..page.elements.size {
    result.has(at) == any selector in list { matches(page, selector, at) }
  }

  claim every at in result { at < page.elements.size }
  claim every later in 1..result.size { result[later - 1] < result[later] }

  answers = list.map(selector => everywhere(page, selector))
  var selected = List<Size>()
  for at in 0..page.elements.size {
    if answers.any(answer => answer[at]) { selected.push(at) }
  }

  selected
}
