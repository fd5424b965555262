// What it means for a screen's rows to be true. Only claims use this.
import ./cascade { Entry, beats }
import ./document { Document }
import ./matching
import ./page { Page }
import ./properties
import ./screens { Competitor, Inheritance, Property, Row }
import ./sheets { Rule }
import ./standard { competes, reaches, wins }

// A heading is the element's, and has the declaration that reaches it and the number left out.
spec fn is_true_property(document: Document, lineage: [Size], row: Property) -> Bool {
  lineage.first() == row.element
    and row.left_out == standard.count_left_out(document, lineage, row.name)
    and every entry: Entry {
      (row.source == entry) == reaches(document, lineage, row.name, entry, 0)
    }
}

// A declaration is marked as its element's winner only if it is. Otherwise it names the one that
// is, and really lost to it.
spec fn is_true_competitor(document: Document, lineage: [Size], row: Competitor) -> Bool {
  competes(document, lineage, row.property, row.entry)
    and row.is_source == reaches(document, lineage, row.property, row.entry, 0)
    and match row.lost_to {
      none => wins(document, lineage, row.property, row.entry)
      some(winner) => wins(document, lineage, row.property, winner)
        and winner.distance == row.entry.distance
        and beats(winner, row.entry)
    }
}

// The ancestor is the one responsible for the parent's value, and the row says that it's used only
// if the element has that value too.
spec fn is_true_inheritance(document: Document, lineage: [Size], row: Inheritance) -> Bool {
  reaches(document, lineage, row.property, row.entry, 1)
    and lineage.get(row.entry.distance) == row.ancestor
    and row.is_used == standard.inherits(document, lineage, row.property, 0)
    and (row.is_used or properties.is_inherited(row.property))
}

pub spec fn is_true(document: Document, lineage: [Size], row: Row) -> Bool {
  match row {
    :property(heading) => is_true_property(document, lineage, heading)
    :competitor(competitor) => is_true_competitor(document, lineage, competitor)
    :inheritance(passed) => is_true_inheritance(document, lineage, passed)
    else => true
  }
}

// Each declaration is below those that beat it, so it's only listed once.
pub spec fn are_ranked(rows: [Row]) -> Bool {
  every low in 0..rows.size, high in 0..low {
    if rows[high] is :competitor(upper)
        and rows[low] is :competitor(lower)
        and upper.property == lower.property {
      beats(upper.entry, lower.entry)
    }
  }
}

// An inherited value is below all of the element's own declarations, and above its ancestor's.
pub spec fn are_own_first(rows: [Row]) -> Bool {
  every at, row in rows, place, other in rows {
    if row is :inheritance(passed)
        and other is :competitor(listed)
        and listed.property == passed.property {
      (place < at) == (listed.entry.distance == 0)
    }
  }
}

pub spec fn is_about(row: Row, property: Str) -> Bool {
  match row {
    :property(heading) => heading.name == property
    :competitor(competitor) => competitor.property == property
    :inheritance(passed) => passed.property == property
    else => false
  }
}

// A declaration or an inherited value doesn't name its property, so it has to be under that one's
// row.
pub spec fn are_grouped(rows: [Row]) -> Bool {
  every at, row in rows {
    match row {
      :competitor(competitor) => at > 0 and is_about(rows[at - 1], competitor.property)
      :inheritance(passed) => at > 0 and is_about(rows[at - 1], passed.property)
      else => true
    }
  }
}

pub spec fn has_competitor(rows: [Row], property: Str, entry: Entry) -> Bool {
  any row in rows {
    row is :competitor(listed) and listed.property == property and listed.entry == entry
  }
}

spec fn has_inheritance(rows: [Row], property: Str, entry: Entry) -> Bool {
  any row in rows {
    row is :inheritance(passed) and passed.property == property and passed.entry == entry
  }
}

// The entry is on the same element as the one that's responsible for the value.
spec fn is_beside_source(document: Document, lineage: [Size], property: Str, entry: Entry) -> Bool {
  any source: Entry {
    source.distance == entry.distance and reaches(document, lineage, property, source, 0)
  }
}

// The rows have every declaration of the property on the element and on the ancestor that its value
// comes from, and the value that it inherits or would have inherited.
pub spec fn cover(document: Document, lineage: [Size], rows: [Row], property: Str) -> Bool {
  can_inherit =
    properties.is_inherited(property) or standard.inherits(document, lineage, property, 0)
  every entry: Entry {
    is_due = entry.distance == 0 or is_beside_source(document, lineage, property, entry)
    (if is_due and competes(document, lineage, property, entry) {
      has_competitor(rows, property, entry)
    })
      and (if can_inherit and reaches(document, lineage, property, entry, 1) {
        has_inheritance(rows, property, entry)
      })
  }
}

// The rows have every declaration of the property, on the element and on each ancestor.
pub spec fn explain_property(
  document: Document,
  lineage: [Size],
  rows: [Row],
  property: Str,
) -> Bool {
  (every row in rows { is_true(document, lineage, row) })
    and are_ranked(rows)
    and are_under_their_elements(lineage, rows, property)
    and list_left_out(document, lineage, rows, property)
    and every entry: Entry {
      if competes(document, lineage, property, entry) { has_competitor(rows, property, entry) }
    }
}

// The rows end with just what's left out of the property, in the order that it was skipped.
pub spec fn list_left_out(document: Document, lineage: [Size], rows: [Row], property: Str) -> Bool {
  items =
    document.styles.skipped.filter(item => standard.is_left_out(document, lineage, property, item))
  start = rows.size - items.size
  start >= 0 and every at, row in rows {
    if at < start {
      row is not :skipped(_)
    } else {
      row is :skipped(item) and item == items[at - start]
    }
  }
}

// The declarations on each element of the lineage follow that element's row.
pub spec fn are_under_their_elements(lineage: [Size], rows: [Row], property: Str) -> Bool {
  every at, row in rows {
    if row is :competitor(listed) {
      listed.property == property and at > 0 and match rows[at - 1] {
        :element(element) => lineage.get(listed.entry.distance) == element
        :competitor(above) => above.entry.distance == listed.entry.distance
        else => false
      }
    }
  }
}

// The rows explain each of the element's properties, and say nothing false.
pub spec fn explain_element(document: Document, lineage: [Size], rows: [Row]) -> Bool {
  (every row in rows { is_true(document, lineage, row) })
    and are_ranked(rows)
    and are_own_first(rows)
    and are_grouped(rows)
    and every property: Text { cover(document, lineage, rows, property) }
}

spec fn only_resets(document: Document, entry: Entry, property: Str) -> Bool {
  rule = document.styles.rules.get(entry.rule) else return false
  declaration = rule.declarations.get(entry.declaration) else return false
  any longhand in declaration.sets { longhand.property == property and longhand.is_reset }
}

// The row lists a shorthand under a property that it only resets, or says that one is inherited.
pub spec fn is_reset(document: Document, row: Row) -> Bool {
  (row is :competitor(listed) and only_resets(document, listed.entry, listed.property))
    or (row is :inheritance(passed) and only_resets(document, passed.entry, passed.property))
}

// The row has the winner on an element, or leads to the ancestor that the value comes from.
pub spec fn explains_value(row: Row) -> Bool {
  (row is :competitor(listed) and listed.lost_to is none)
    or (row is :inheritance(passed) and passed.is_used)
}

// The rule isn't malformed, and has an unsupported selector that could match the element.
pub spec fn warns_on(page: Page, rule: Rule, at: Size) -> Bool {
  :selectors(list) = rule.subject else return false
  element = page.elements.get(at) else return false
  (every selector in list { selector.form is not :refused(:malformed(_)) })
    and any selector in list {
      selector.form is :refused(:unsupported(_)) and matching.has_outline(element, selector.outline)
    }
}

// A rule that warns on the element does more than reset the property.
pub spec fn unsupported_might_set(document: Document, element: Size, property: Str) -> Bool {
  any rule in document.styles.rules {
    warns_on(document.page, rule, element) and any declaration in rule.declarations {
      any longhand in declaration.sets { longhand.property == property and not longhand.is_reset }
    }
  }
}

// There's a reset under the property, and nothing else. It has no warning to keep, and it isn't
// the one whose inherited value led here.
pub spec fn is_only_reset(
  document: Document,
  element: Size,
  led_here_by: Text?,
  rows: [Row],
  property: Str,
) -> Bool {
  (any row in rows { is_about(row, property) and is_reset(document, row) })
    and (every row in rows {
      if is_about(row, property) { row is :property(_) or is_reset(document, row) }
    })
    and not unsupported_might_set(document, element, property)
    and led_here_by != property
}

// The row, which is one of the element's, isn't listed while resets are hidden.
pub spec fn is_hidden(
  document: Document,
  element: Size,
  led_here_by: Text?,
  rows: [Row],
  row: Row,
) -> Bool {
  (is_reset(document, row) and not explains_value(row)) or any property: Text {
    is_about(row, property) and is_only_reset(document, element, led_here_by, rows, property)
  }
}

pub spec fn count_properties(rows: [Row]) -> Int { rows.count(row => row is :property(_)) }

// The properties whose headings say that something is left out.
pub spec fn count_marked(rows: [Row]) -> Int {
  rows.count(row => row is :property(heading) and heading.left_out > 0)
}

// The elements in the rows are just those that the rule applies to.
pub spec fn list_matches(page: Page, rows: [Row], rule: Rule) -> Bool {
  every at in 0..page.elements.size {
    (any row in rows { row is :element(listed) and listed == at })
      == standard.applies(page, rule, at)
  }
}

// The elements are in document order, so none is listed twice.
pub spec fn are_in_document_order(rows: [Row]) -> Bool {
  every low in 0..rows.size, high in 0..low {
    if rows[high] is :element(upper) and rows[low] is :element(lower) { upper < lower }
  }
}

// The rows have every refused selector of every rule.
pub spec fn list_refused(document: Document, rows: [Row]) -> Bool {
  every position, rule in document.styles.rules {
    if rule.subject is :selectors(list) {
      every selector in list {
        if selector.form is :refused(_) {
          any row in rows {
            row is :skipped(item) and item.rule() == position and item.text == selector.text
          }
        }
      }
    }
  }
}

// The harms, stated of two rows that are true.
pub proof fn never_misleads(
  document: Document,
  lineage: [Size],
  own: Competitor,
  passed: Inheritance,
) {
  require is_true_competitor(document, lineage, own)

  // A selector that was refused is never shown competing.
  claim if document.styles.rules[own.entry.rule].subject is :selectors(list) {
    list[own.entry.selector].form is :supported(_)
  }

  // An inherited value is never shown as used when the element's winner gives a value.
  claim if is_true_inheritance(document, lineage, passed)
      and passed.property == own.property
      and own.entry.distance == 0
      and own.lost_to is none
      and own.entry.effect is not :takes_parents {
    own.is_source and not passed.is_used
  }
}

// The rows that an inherited value opens into have the declaration that it named, as their winner.
pub proof fn leads_to_its_declaration(
  document: Document,
  lineage: [Size],
  passed: Inheritance,
  above: [Size],
  rows: [Row],
) {
  require is_true_inheritance(document, lineage, passed)
  require above.first() == passed.ancestor and explain_element(document, above, rows)

  spec own = Entry { ..passed.entry, distance: 0 }
  claim any row in rows {
    row is :competitor(listed)
      and listed.property == passed.property
      and listed.entry == own
      and listed.lost_to is none
  }

  prove competes(document, above, passed.property, own)
  prove every other: Entry {
    if other.distance == 0 and competes(document, above, passed.property, other) {
      not beats(other, own)
    }
  } by {
    prove competes(document, lineage, passed.property, Entry {
      ..other,
      distance: passed.entry.distance,
    })
  }

  prove cover(document, above, rows, passed.property)
}
