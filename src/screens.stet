// The rows that each screen lists. They're data, and only those in sight are ever worded.
import ./matching
import ./page { Page }
import ./selectors { Selector }

pub type Row =
  | branch(element: Size, is_match: Bool)  // of the tree

// The elements that the filter matches, and their ancestors. An empty filter keeps every element.
pub fn tree(page: Page, filter: [Selector]) -> List<Row> {
  count = page.elements.size
  if filter.is_empty() { return List.filled_by(count, at => Row.branch(at, false)) }

  var is_match = List.filled(count, false)
  for at in matching.select(page, filter) { is_match[at] = true }

  var is_shown = copy is_match
  for at, element in reverse page.elements {
    if is_shown[at] and element.parent is some(parent) { is_shown[parent] = true }
  }

  var rows = List<Row>()
  for at in 0..count {
    if is_shown[at] { rows.push(:branch(at, is_match[at])) }
  }

  rows
}
