// Follows a combinator from many elements at once, and passes no element twice.
import ./page { Page }
import ./siblings

// `is_far` says whether it reaches past the nearest element.
pub table Combinator | is_far: Bool {
  descendant         | true
  child              | false
  later_sibling      | true
  next_sibling       | false
}

// What CSS means by a combinator, with `left` and `right` on either side of it.
pub spec fn are_joined(page: Page, left: Size, combinator: Combinator, right: Size) -> Bool {
  element = page.elements.get(right) else return false
  match combinator {
    :descendant => element.parent is some(parent) and page.is_within(parent, left)
    :child => element.parent == left
    :later_sibling => left < right and page.elements[left].parent == element.parent
    :next_sibling => siblings.is_previous(page.elements, right, left)
  }
}

// The nearest element that can be on the combinator's left.
fn nearest(page: Page, combinator: Combinator, right: Size) -> Size? {
  match combinator {
    :descendant | :child => page.elements[right].parent
    :later_sibling | :next_sibling => page.previous[right]
  }
}

// Returns the elements that are on the combinator's left with any of these on its right, each once.
pub fn left_of(page: Page, combinator: Combinator, elements: [Size]) -> List<Size> {
  var found = Set<Size>()
  for start in elements {
    var at = start
    while nearest(page, combinator, at) is some(left) and found.add(left) and combinator.is_far {
      at = left
    }
  }

  found.into_list()
}

// Returns those of the elements that have one of `lefts` on the combinator's left.
pub fn keep_joined(
  page: Page,
  lefts: [Size],
  combinator: Combinator,
  elements: [Size],
) -> List<Size> {
  if lefts.is_empty() { return [] }

  var reached = Set.of(lefts)
  if combinator.is_far {
    // In document order, an element comes after the one that's nearest to it.
    for at in left_of(page, combinator, elements).sorted() {
      if nearest(page, combinator, at) is some(left) and reached.has(left) { reached.add(at) }
    }
  }

  elements.filter(at => nearest(page, combinator, at) is some(left) and reached.has(left))
}
