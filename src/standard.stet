// What CSS says about a page, in terms of its elements and rules. Only claims use this.
//
// A `lineage` is an element and then its ancestors, and an entry's `distance` is a position in it.
import ./cascade { Entry, beats }
import ./document { Document }
import ./matching { matches }
import ./page { Page }
import ./properties
import ./selectors { Selector }
import ./sheets { Rule, Skipped }
import ./specificities { Specificity }

pub spec fn applies(page: Page, rule: Rule, element: Size) -> Bool {
  match rule.subject {
    :selectors(list) => any selector in list { matches(page, selector, element) }
    :attribute_of(owner) => owner == element
  }
}

// The rule applies to the element or to an ancestor.
pub spec fn applies_along(page: Page, rule: Rule, lineage: [Size]) -> Bool {
  any element in lineage { applies(page, rule, element) }
}

pub spec fn sets(rule: Rule, property: Str) -> Bool {
  any declaration in rule.declarations {
    any longhand in declaration.sets { longhand.property == property }
  }
}

// The item belongs in this property's “Left out” list.
pub spec fn is_left_out(document: Document, lineage: [Size], property: Str, item: Skipped) -> Bool {
  rules = document.styles.rules
  match item.bearing {
    :nothing => false
    :refused_selector(at, outline) => rules.get(at) is some(rule)
      and sets(rule, property)
      and any member in lineage {
        document.page.elements.get(member) is some(element)
          and matching.has_outline(element, outline)
      }
    :invalid_value(at, names) => names.has(property)
      and rules.get(at) is some(rule)
      and applies_along(document.page, rule, lineage)
    :block(names) => names.has(property)
    :every_property => true
  }
}

pub spec fn count_left_out(document: Document, lineage: [Size], property: Str) -> Int {
  document.styles.skipped.count(item => is_left_out(document, lineage, property, item))
}

// Spelled out, so that it doesn't depend on the order of Specificity's fields as the code's `>`
// does.
spec fn is_less_specific(a: Specificity, b: Specificity) -> Bool {
  (a.ids, a.classes, a.tags) < (b.ids, b.classes, b.tags)
}

// The selector at `best` is the most specific one that matches, and the first of any that tie.
pub spec fn is_best(page: Page, list: [Selector], element: Size, best: Size?) -> Bool {
  match best {
    none => every selector in list { not matches(page, selector, element) }
    some(at) => at < list.size and matches(page, list[at], element) and every place, other in list {
      if matches(page, other, element) {
        is_less_specific(other.specificity, list[at].specificity)
          or (other.specificity == list[at].specificity and at <= place)
      }
    }
  }
}

// The rule applies to the element, and the entry is as specific as the rule is there.
pub spec fn is_application(page: Page, rule: Rule, element: Size, entry: Entry) -> Bool {
  match rule.subject {
    :selectors(list) => not entry.is_attribute
      and is_best(page, list, element, entry.selector)
      and entry.specificity == list[entry.selector].specificity
    :attribute_of(owner) => entry.is_attribute
      and owner == element
      and entry.selector == 0
      and entry.specificity == Specificity {}
  }
}

// The entry is one of the rule's declarations of the property, with its importance and its effect.
pub spec fn is_declared(rule: Rule, property: Str, entry: Entry) -> Bool {
  declaration = rule.declarations.get(entry.declaration) else return false
  (any longhand in declaration.sets { longhand.property == property })
    and entry.is_important == declaration.is_important
    and entry.effect == properties.effect_of(property, declaration.keyword)
}

// The entry is a true record of a declaration of the property, in a rule that applies.
pub spec fn competes(document: Document, lineage: [Size], property: Str, entry: Entry) -> Bool {
  rule = document.styles.rules.get(entry.rule) else return false
  element = lineage.get(entry.distance) else return false
  is_application(document.page, rule, element, entry) and is_declared(rule, property, entry)
}

// Nothing that competes on the entry's own element beats it.
pub spec fn wins(document: Document, lineage: [Size], property: Str, entry: Entry) -> Bool {
  competes(document, lineage, property, entry) and every other: Entry {
    if other.distance == entry.distance and competes(document, lineage, property, other) {
      not beats(other, entry)
    }
  }
}

// The element at this distance has its parent's value: because its winner asks for that, or because
// nothing competes there and the property is inherited.
pub spec fn inherits(document: Document, lineage: [Size], property: Str, distance: Int) -> Bool {
  is_asked = any entry: Entry {
    entry.distance == distance
      and entry.effect is :takes_parents
      and wins(document, lineage, property, entry)
  }

  is_asked
    or (properties.is_inherited(property) and every entry: Entry {
      if entry.distance == distance { not competes(document, lineage, property, entry) }
    })
}

// The entry is responsible for the value of the element at distance `start`.
pub spec fn reaches(
  document: Document,
  lineage: [Size],
  property: Str,
  entry: Entry,
  start: Int,
) -> Bool {
  wins(document, lineage, property, entry)
    and entry.effect is not :takes_parents
    and start <= entry.distance
    and every distance in start..entry.distance { inherits(document, lineage, property, distance) }
}

// An ancestor's declaration reaches the element just if it reaches the parent, and the element
// inherits.
pub proof fn comes_from_the_parent(document: Document, lineage: [Size], property: Str) {
  claim every entry: Entry {
    (entry.distance > 0 and reaches(document, lineage, property, entry, 0))
      == (inherits(document, lineage, property, 0)
        and reaches(document, lineage, property, entry, 1))
  }
}

// If a rule applies to an element, each of its declarations has an entry there.
pub proof fn applying_is_competing(
  page: Page,
  rule: Rule,
  element: Size,
  position: Size,
  declaration: Size,
  property: Text,
) {
  require declaration < rule.declarations.size

  spec written = rule.declarations[declaration]

  require any longhand in written.sets { longhand.property == property }

  claim applies(page, rule, element) == any entry: Entry {
    entry.distance == 0
      and entry.rule == position
      and entry.declaration == declaration
      and is_application(page, rule, element, entry)
      and is_declared(rule, property, entry)
  }

  spec start = Entry {
    rule: position,
    declaration,
    is_important: written.is_important,
    effect: properties.effect_of(property, written.keyword),
  }

  spec witness = match rule.subject {
    :attribute_of(_) => Entry { ..start, is_attribute: true }
    :selectors(list) => match best_of(page, list, element) {
      some(selector) => Entry { ..start, selector, specificity: list[selector].specificity }
      none => start
    }
  }

  prove is_declared(rule, property, witness)
  prove applies(page, rule, element) == is_application(page, rule, element, witness)
}

// Shows that there's a best selector whenever any matches.
spec fn best_of(page: Page, list: [Selector], element: Size) -> Size? {
  claim is_best(page, list, element, result)

  last = list.last() else return none
  best = best_of(page, list[..list.size - 1], element)
  is_better = best is none
    or (best is some(other) and is_less_specific(list[other].specificity, last.specificity))
  if matches(page, last, element) and is_better { list.size - 1 } else { best }
}
