// Takes what a shorthand only resets out of an element's rows.
import ./cascade { Entry }
import ./document { Document }
import ./explain
import ./matching
import ./page { Element }
import ./screens { Row }
import ./sheets { Rule }

fn property_of(row: Row) -> Str? {
  match row {
    :property(_, name, _, _) => name
    :competitor(listed) => listed.property
    :inheritance(passed) => passed.property
    else => none
  }
}

fn only_resets(document: Document, entry: Entry, property: Str) -> Bool {
  explain.declaration_of(document, entry).sets
    .any(longhand => longhand.property == property and longhand.is_reset)
}

// The row lists a reset, or says that one is inherited.
fn is_reset(document: Document, row: Row) -> Bool {
  match row {
    :competitor(listed) => only_resets(document, listed.entry, listed.property)
    :inheritance(passed) => only_resets(document, passed.entry, passed.property)
    else => false
  }
}

fn has_lost(row: Row) -> Bool {
  match row {
    :competitor(listed) => listed.lost_to is not none
    :inheritance(passed) => not passed.is_used
    else => false
  }
}

// One of the rule's selectors is unsupported, and could match the element. A malformed one would
// make a browser drop the whole rule.
fn warns_on(rule: Rule, element: Element) -> Bool {
  :selectors(list) = rule.subject else return false
  if list.any(selector => selector.form is :refused(:malformed(_))) { return false }
  list.any(
    selector => selector.form is :refused(_) and matching.could_match(element, selector.outline)
  )
}

// The properties that an unsupported selector might do more than reset on the element.
fn doubted(document: Document, element: Size) -> Set<Text> {
  var properties = Set<Text>()
  for rule in document.styles.rules {
    if not warns_on(rule, document.page.elements[element]) { continue }
    for declaration in rule.declarations {
      for longhand in declaration.sets {
        if not longhand.is_reset { properties.add(longhand.property) }
      }
    }
  }

  properties
}

// The properties that have nothing but resets under them, and no warning to keep.
fn unlisted(document: Document, element: Size, rows: [Row]) -> Set<Text> {
  var reset = Set<Text>(), kept = doubted(document, element)
  for row in rows {
    property = property_of(row) else continue
    if is_reset(document, row) {
      reset.add(property)
    } else if row is not :property(_, _, _, _) {
      kept.add(property)
    }
  }

  reset.difference(kept)
}

// A property that stays listed keeps its winner, and the way to the ancestor that has it, even if
// that's a reset. Nothing else would explain its value, or what the others lost to.
pub fn hide(document: Document, element: Size, rows: [Row]) -> List<Row> {
  hidden = unlisted(document, element, rows)
  var shown = rows.filter(row => {
    property = property_of(row) else return true
    not hidden.has(property) and not (is_reset(document, row) and has_lost(row))
  })

  count = rows.count(row => row is :property(_, name, _, _) and hidden.has(name))
  if count > 0 {
    end = shown.find_where(row => property_of(row) is none) else shown.size
    shown.insert(end, :only_reset(count))
  }

  shown
}
