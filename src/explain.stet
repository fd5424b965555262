// Gathers the declarations that compete for each of an element's properties.
import ./cascade { Entry, Ranking }
import ./document { Document }
import ./matching
import ./page { Page }
import ./properties
import ./selectors { Selector }
import ./sheets { Declaration, Rule }

// `responsible` is the position of the entry that the element's value comes from.
pub data Contest { property: Text, ranking: Ranking, responsible: Size? }

pub fn Contest.source(self) -> Entry? { @ranking.entries[try @responsible] }

// The entry that the element would inherit if it had no declarations of its own.
pub fn Contest.on_offer(self) -> Entry? {
  above = Ranking.new(@ranking.entries.filter(entry => entry.distance > 0))
  above.entries[try above.responsible(properties.is_inherited(@property))]
}

// An entry's `distance` is a position in `lineage`.
pub data Explanation { lineage: List<Size>, contests: List<Contest> }

// Returns the elements that a rule applies to, in document order.
pub fn elements_of(page: Page, rule: Rule) -> List<Size> {
  match rule.subject {
    :selectors(list) => matching.select(page, list)
    :attribute_of(element) => [element]
  }
}

// For each element of the lineage, the position of the most specific selector that matches it.
fn best_selectors(page: Page, list: [Selector], lineage: [Size]) -> List<Size?> {
  proved require page.is_lineage(lineage)
  claim result.size == lineage.size
  claim every distance, best in result { is_best(page, list, lineage[distance], best) }

  answers = list.map(selector => matching.along(page, selector, lineage))
  var found = List<Size?>()
  for distance in 0..lineage.size {
    var best: Size? = none
    for at, selector in list {
      invariant is_best(page, list[..at], lineage[distance], best)

      is_better =
        best is none or (best is some(other) and selector.specificity > list[other].specificity)
      if answers[at][distance] and is_better { best = at }
    }

    found.push(best)
  }

  found
}

spec fn is_best(page: Page, list: [Selector], element: Size, best: Size?) -> Bool {
  match best {
    none => every selector in list { not matching.matches(page, selector, element) }
    some(at) => at < list.size
      and matching.matches(page, list[at], element)
      and every other in list {
        if matching.matches(page, other, element) { other.specificity <= list[at].specificity }
      }
  }
}

// Returns an entry for each element of the lineage that the rule applies to. What depends on the
// declaration is left for the caller.
fn applications(page: Page, rule: Rule, position: Size, lineage: [Size]) -> List<Entry> {
  proved require page.is_lineage(lineage)

  var entries = List<Entry>()
  match rule.subject {
    :attribute_of(element) => if lineage.find(element) is some(distance) {
      entries.push(Entry { distance, rule: position, is_attribute: true })
    }
    :selectors(list) => for distance, best in best_selectors(page, list, lineage) {
      selector = best else continue
      entries.push(Entry {
        distance,
        rule: position,
        selector,
        specificity: list[selector].specificity,
      })
    }
  }

  entries
}

// Testers come for colors and fonts, so those are first, and custom properties are last.
fn group_of(property: Str) -> Int {
  if property == "color" { return 0 }
  if property.starts_with("font") { return 1 }
  if sheets.is_custom(property) { 3 } else { 2 }
}

// Has a contest for each property that's declared on the element, or that it could inherit.
pub fn explain(document: Document, element: Size) -> Explanation {
  lineage = document.page.lineage(element)
  var by_property = Map<Text, List<Entry>>()
  for position, rule in document.styles.rules {
    for applied in applications(document.page, rule, position, lineage) {
      for at, declaration in rule.declarations {
        for longhand in declaration.sets {
          by_property.get_or_insert(longhand.property, []).push(Entry {
            ..applied,
            declaration: at,
            is_important: declaration.is_important,
            effect: properties.effect_of(longhand.property, declaration.keyword),
          })
        }
      }
    }
  }

  var contests = List<Contest>()
  for property, entries in by_property {
    is_inherited = properties.is_inherited(property)
    if is_inherited or entries.any(entry => entry.distance == 0) {
      ranking = Ranking.new(entries)
      contests.push(Contest { property, responsible: ranking.responsible(is_inherited), ranking })
    }
  }

  contests.sort_by(contest => (group_of(contest.property), contest.property[..]))
  Explanation { lineage, contests }
}

pub fn declaration_of(document: Document, entry: Entry) -> read Declaration {
  from document

  document.styles.rules[entry.rule].declarations[entry.declaration]
}
