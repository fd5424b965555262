// Finds what was skipped but might have set a property, so that a tester can doubt its winner.
import ./document { Document }
import ./explain
import ./matching
import ./selectors { Outline }
import ./sheets { Rule, Skipped }
import ./standard { applies_along, is_left_out }

type Scope = every_property | only(Set<Text>)

fn Scope.has(self, property: Str) -> Bool {
  match self {
    :every_property => true
    :only(properties) => properties.has(property)
  }
}

// Says of each rule with an invalid declaration whether it applies to the element or an ancestor.
type Reach = Map<Size, Bool>

spec fn is_reach(reach: Reach, document: Document, lineage: [Size]) -> Bool {
  every at, applies in reach {
    at < document.styles.rules.size
      and applies == applies_along(document.page, document.styles.rules[at], lineage)
  }
}

// Each rule is matched once, however many invalid declarations it has.
fn reach_of(document: Document, lineage: [Size]) -> Reach {
  proved require document.page.is_lineage(lineage)
  claim is_reach(result, document, lineage)
  claim every item in document.styles.skipped {
    if item.bearing is :invalid_value(at, _) { result.has(at) }
  }

  var reach: Reach = Map()
  for item in document.styles.skipped {
    if item.bearing is :invalid_value(at, _) and not reach.has(at) {
      reach[at] = explain.applies_along(document.page, document.styles.rules[at], lineage)
    }
  }

  reach
}

fn properties_of(rule: Rule) -> Set<Text> {
  claim every property: Text { result.has(property) == standard.sets(rule, property) }

  var properties = Set<Text>()
  for declaration in rule.declarations {
    for longhand in declaration.sets { _ = properties.add(longhand.property) }
  }

  properties
}

fn could_reach(document: Document, lineage: [Size], outline: Outline) -> Bool {
  lineage.any(at => matching.could_match(document.page.elements[at], outline))
}

fn scope_of(document: Document, lineage: [Size], reach: Reach, item: Skipped) -> Scope {
  match item.bearing {
    :every_property => :every_property
    :refused_selector(at, outline) if could_reach(document, lineage, outline) =>
      :only(properties_of(document.styles.rules[at]))
    :invalid_value(at, properties) if reach[at] => :only(Set.of(properties))
    :block(properties) => :only(Set.of(properties))
    :refused_selector(_, _) | :invalid_value(_, _) | :nothing => :only(Set())
  }
}

// In source order, and each once.
pub fn list(document: Document, lineage: [Size], property: Str) -> List<Skipped> {
  proved require document.page.is_lineage(lineage)
  claim result
    == document.styles.skipped.filter(item => is_left_out(document, lineage, property, item))

  reach = reach_of(document, lineage)
  document.styles.skipped.filter(item => scope_of(document, lineage, reach, item).has(property))
}

// How many items each property's list has. One pass counts them for all the properties.
pub type Counts { everywhere: Size = 0, by_property: Map<Text, Size> = Map() }

pub fn Counts.of(self, property: Str) -> Int { @everywhere + (@by_property.get(property) else 0) }

fn Counts.add(edit self, scope: Scope) {
  claim every property: Text {
    @of(property) == (old self).of(property) + if scope.has(property) { 1 } else { 0 }
  }

  match scope {
    :every_property => @everywhere += 1
    :only(properties) => for property in properties { @by_property.get_or_insert(property, 0) += 1 }
  }
}

pub spec fn Counts.are_right(self, document: Document, lineage: [Size]) -> Bool {
  every property: Text {
    @of(property) == standard.count_left_out(document, lineage, property)
  }
}

pub fn count(document: Document, lineage: [Size]) -> Counts {
  proved require document.page.is_lineage(lineage)
  claim result.are_right(document, lineage)

  reach = reach_of(document, lineage)
  var counts = Counts {}
  for at, item in document.styles.skipped {
    invariant every property: Text {
      counts.of(property) == document.styles.skipped[..at].count(
        done => is_left_out(document, lineage, property, done)
      )
    }

    counts.add(scope_of(document, lineage, reach, item))
  }

  counts
}
