// Follows a combinator from many elements at once, and passes no element twice.
import ./page { Page }
import ./siblings

// `is_far` says whether it reaches past the nearest element.
pub table Combinator | is_far: Bool {
  descendant         | true
  child              | false
  later_sibling      | true
  next_sibling       | false
}

// What CSS means by a combinator, with `left` and `right` on either side of it.
pub spec fn are_joined(page: Page, left: Size, combinator: Combinator, right: Size) -> Bool {
  element = page.elements.get(right) else return false
  match combinator {
    :descendant => element.parent is some(parent) and page.is_within(parent, left)
    :child => element.parent == left
    :later_sibling => left < right and page.elements[left].parent == element.parent
    :next_sibling => siblings.is_previous(page.elements, right, left)
  }
}

// The nearest element that can be on the combinator's left.
fn nearest(page: Page, combinator: Combinator, right: Size) -> Size? {
  require right < page.elements.size
  claim if result is some(near) { near < right }

  // What's farther from the element is just what's on the left of the nearest.
  claim every left: Size {
    are_joined(page, left, combinator, right)
      == (result is some(near)
        and (left == near or (combinator.is_far and are_joined(page, left, combinator, near))))
  }

  match combinator {
    :descendant | :child => page.elements[right].parent
    :later_sibling | :next_sibling => page.previous[right]
  }
}

spec fn has_nearest(found: Set<Size>, page: Page, combinator: Combinator, right: Size) -> Bool {
  right < page.elements.size
    and if nearest(page, combinator, right) is some(left) { found.has(left) }
}

// A set that has each member's nearest has everything on the left of that too.
proof fn has_the_rest(found: Set<Size>, page: Page, combinator: Combinator, right: Size) {
  require has_nearest(found, page, combinator, right)
  require if combinator.is_far {
    every member in found { has_nearest(found, page, combinator, member) }
  }

  decreases right
  claim every left: Size {
    if are_joined(page, left, combinator, right) { found.has(left) }
  }

  if combinator.is_far and nearest(page, combinator, right) is some(near) {
    has_the_rest(found, page, combinator, near)
  }
}

// Returns the elements that are on the combinator's left with any of these on its right, each once.
pub fn left_of(page: Page, combinator: Combinator, elements: [Size]) -> List<Size> {
  proved require page.has_all(elements)
  claim page.has_all(result)
  claim every right in elements, left: Size {
    if are_joined(page, left, combinator, right) { result.has(left) }
  }

  claim if combinator.is_far {
    every right in result, left: Size {
      if are_joined(page, left, combinator, right) { result.has(left) }
    }
  }

  var found = Set<Size>()
  for place, start in elements {
    invariant every done in 0..place { has_nearest(found, page, combinator, elements[done]) }
    invariant if combinator.is_far {
      every member in found { has_nearest(found, page, combinator, member) }
    }

    var at = start
    loop {
      invariant at < page.elements.size and every member in found { member < page.elements.size }
      invariant every done in 0..place { has_nearest(found, page, combinator, elements[done]) }
      invariant at == start or has_nearest(found, page, combinator, start)
      invariant if combinator.is_far {
        every member in found { member == at or has_nearest(found, page, combinator, member) }
      }

      left = nearest(page, combinator, at) else break
      if not found.add(left) or not combinator.is_far { break }
      at = left
    }
  }

  prove every right: Size, left: Size {
    if (elements.has(right) or (combinator.is_far and found.has(right)))
        and are_joined(page, left, combinator, right) {
      found.has(left)
    }
  } by {
    has_the_rest(found, page, combinator, right)
  }

  found.into_list()
}

spec fn follows_any(page: Page, lefts: [Size], combinator: Combinator, right: Size) -> Bool {
  any left in lefts { are_joined(page, left, combinator, right) }
}

// Returns those of the elements that have one of `lefts` on the combinator's left.
pub fn keep_joined(
  page: Page,
  lefts: [Size],
  combinator: Combinator,
  elements: [Size],
) -> List<Size> {
  proved require page.has_all(elements)
  claim every right: Size {
    result.has(right) == (elements.has(right) and follows_any(page, lefts, combinator, right))
  }

  if lefts.is_empty() { return [] }

  var reached = Set.of(lefts)
  if combinator.is_far {
    // In document order, an element comes after the one that's nearest to it.
    between = left_of(page, combinator, elements).sorted()
    for place, at in between {
      invariant every left in lefts { reached.has(left) }
      invariant every member in reached {
        lefts.has(member) or follows_any(page, lefts, combinator, member)
      }

      invariant every done in 0..place {
        if follows_any(page, lefts, combinator, between[done]) { reached.has(between[done]) }
      }

      if nearest(page, combinator, at) is some(left) and reached.has(left) { reached.add(at) }
    }
  }

  elements.filter(at => nearest(page, combinator, at) is some(left) and reached.has(left))
}
