// Takes what a shorthand only resets out of an element's rows.
import ./cascade { Entry }
import ./document { Document }
import ./explain
import ./matching
import ./page { Element }
import ./screens { Row }
import ./sheets { Rule }
import ./true_rows { count_marked, count_properties, explains_value, is_about, is_hidden }

fn property_of(row: Row) -> Str? {
  match row {
    :property(heading) => heading.name
    :competitor(listed) => listed.property
    :inheritance(passed) => passed.property
    else => none
  }
}

fn only_resets(document: Document, entry: Entry, property: Str) -> Bool {
  explain.declaration_of(document, entry).sets
    .any(longhand => longhand.property == property and longhand.is_reset)
}

// The row lists a reset, or says that one is inherited.
pub fn is_reset(document: Document, row: Row) -> Bool {
  claim result == true_rows.is_reset(document, row)

  match row {
    :competitor(listed) => only_resets(document, listed.entry, listed.property)
    :inheritance(passed) => only_resets(document, passed.entry, passed.property)
    else => false
  }
}

fn has_lost(row: Row) -> Bool {
  match row {
    :competitor(listed) => listed.lost_to is not none
    :inheritance(passed) => not passed.is_used
    else => false
  }
}

// One of the rule's selectors is unsupported, and could match the element. A malformed one would
// make a browser drop the whole rule.
fn warns_on(rule: Rule, element: Element) -> Bool {
  :selectors(list) = rule.subject else return false
  if list.any(selector => selector.form is :refused(:malformed(_))) { return false }
  list.any(
    selector => selector.form is :refused(_) and matching.could_match(element, selector.outline)
  )
}

// The properties that an unsupported selector might do more than reset on the element.
fn set_by_unsupported(document: Document, element: Size) -> Set<Text> {
  claim every property: Text {
    result.has(property) == true_rows.unsupported_might_set(document, element, property)
  }

  var properties = Set<Text>()
  for rule in document.styles.rules {
    if not warns_on(rule, document.page.elements[element]) { continue }
    for declaration in rule.declarations {
      for longhand in declaration.sets {
        if not longhand.is_reset { properties.add(longhand.property) }
      }
    }
  }

  properties
}

// The properties that have nothing but resets under them, and no other reason to be listed.
fn unlisted(document: Document, element: Size, led_here_by: Text?, rows: [Row]) -> Set<Text> {
  claim every property: Text {
    result.has(property) == true_rows.is_only_reset(document, element, led_here_by, rows, property)
  }

  var reset = Set<Text>(), kept = set_by_unsupported(document, element)
  for at, row in rows {
    invariant every property: Text {
      reset.has(property) == any done in 0..at {
        is_about(rows[done], property) and true_rows.is_reset(document, rows[done])
      }
    }

    invariant every property: Text {
      kept.has(property)
        == (true_rows.unsupported_might_set(document, element, property) or any done in 0..at {
          is_about(rows[done], property)
            and rows[done] is not :property(_)
            and not true_rows.is_reset(document, rows[done])
        })
    }

    property = property_of(row) else continue
    if is_reset(document, row) {
      reset.add(property)
    } else if row is not :property(_) {
      kept.add(property)
    }
  }

  if led_here_by is some(property) { kept.add(property) }
  reset.difference(kept)
}

// A property that stays listed keeps its winner, and the way to the ancestor that has it, even if
// that's a reset. Nothing else would explain its value, or what the others lost to.
fn rows_to_show(document: Document, element: Size, led_here_by: Text?, rows: [Row]) -> List<Row> {
  claim result == rows.filter(row => not is_hidden(document, element, led_here_by, rows, row))

  hidden = unlisted(document, element, led_here_by, rows)
  rows.filter(row => {
    property = property_of(row) else return true
    not hidden.has(property) and not (is_reset(document, row) and has_lost(row))
  })
}

fn count_headings(rows: [Row]) -> Size { rows.count(row => row is :property(_)) }

fn count_marks(rows: [Row]) -> Size {
  rows.count(row => row is :property(heading) and heading.left_out > 0)
}

// Adds the row that has the counts, after those that are about properties.
fn with_count(rows: [Row], count: Size, marked: Size) -> List<Row> {
  proved require every row in rows { row is not :only_reset(_, _) }
  claim result.filter(row => row is not :only_reset(_, _)) == rows
  claim every row in rows { result.has(row) }
  claim every row in result { row == :only_reset(count, marked) or rows.has(row) }
  claim result.count(row => row is :only_reset(_, _)) == 1
  claim count_properties(result) == count_properties(rows)
  claim count_marked(result) == count_marked(rows)

  end = rows.find_where(row => property_of(row) is none) else rows.size
  proof filter_all(rows[..end], row => row is not :only_reset(_, _))
  proof filter_all(rows[end..], row => row is not :only_reset(_, _))
  rows[..end] + [:only_reset(count, marked)] + rows[end..]
}

// Takes all of an element's rows, and returns those that it lists while resets are hidden.
// `led_here_by` is the property whose inherited value was opened to get here, if one was.
pub fn hide(document: Document, element: Size, led_here_by: Text?, rows: [Row]) -> List<Row> {
  require rows.all(row => row is not :only_reset(_, _))

  // Just the hidden rows go, and the others stay in order.
  claim result.filter(row => row is not :only_reset(_, _))
    == rows.filter(row => not is_hidden(document, element, led_here_by, rows, row))

  // One row says how many properties went, if any did.
  spec missing = count_properties(rows) - count_properties(result)
  claim result.count(row => row is :only_reset(_, _)) == if missing > 0 { 1 } else { 0 }
  claim every row in result {
    if row is :only_reset(count, _) { count == missing }
  }

  // No warning goes unsaid: each mark is still on its heading, or is counted in that row.
  spec unsaid = count_marked(rows) - count_marked(result)
  claim unsaid == 0 or any row in result { row is :only_reset(_, _) }
  claim every row in result {
    if row is :only_reset(_, marked) { marked == unsaid }
  }

  // The harms. A screen with no resets is as it was, and no other declaration is ever hidden.
  claim if (every row in rows { not true_rows.is_reset(document, row) }) { result == rows }
  claim every row in rows {
    if row is not :property(_) and not true_rows.is_reset(document, row) { result.has(row) }
  }

  // Nothing about a property is listed without its heading, its winner and the way to its ancestor.
  claim every listed in result, row in rows, property: Text {
    if is_about(listed, property)
        and is_about(row, property)
        and (row is :property(_) or explains_value(row)) {
      result.has(row)
    }
  }

  // The property that the tester came for is never lost, and nor is its winner.
  claim every row in rows {
    if led_here_by is some(property)
        and is_about(row, property)
        and (row is :property(_) or explains_value(row)) {
      result.has(row)
    }
  }

  shown = rows_to_show(document, element, led_here_by, rows)
  count = count_headings(rows) - count_headings(shown)
  if count == 0 { return shown }
  with_count(shown, count, count_marks(rows) - count_marks(shown))
}
