// Gathers the declarations that compete for each of an element's properties.
part proofs/explain

import ./cascade { Entry, Ranking }
import ./document { Document }
import ./matching
import ./page as pages { Page }
import ./properties
import ./selectors { Selector }
import ./sheets { Declaration, Rule }
import ./standard { applies, competes, is_application, is_best, is_declared, reaches, wins }

spec fn once_if(condition: Bool) -> Int {
  if condition { 1 } else { 0 }
}

// `responsible` is the position of the entry that the element's value comes from.
pub type Contest {
  pub readonly property: Text,
  pub readonly ranking: Ranking,
  pub readonly responsible: Size?,
}
  claim every at: Size {
    (@responsible == at) == @ranking.is_responsible(at, properties.is_inherited(@property), 0)
  }

pub fn Contest.source(self) -> Entry? { @ranking.entries[try @responsible] }

// The entry that the element would inherit if it had no declarations of its own.
pub fn Contest.on_offer(self) -> Entry? {
  if not properties.is_inherited(@property) { return none }
  @ranking.entries[try @ranking.responsible(is_inherited: true, start: 1)]
}

// The contest has each declaration that competes for its property, once, and nothing else.
pub spec fn Contest.is_complete(self, document: Document, lineage: [Size]) -> Bool {
  every entry: Entry {
    @ranking.entries.count_of(entry) == once_if(competes(document, lineage, @property, entry))
  }
}

pub spec fn has_no_repeats(contests: [Contest]) -> Bool {
  every a in 0..contests.size, b in 0..contests.size {
    a == b or contests[a].property != contests[b].property
  }
}

// An entry's `distance` is a position in `lineage`.
pub data Explanation { lineage: List<Size>, contests: List<Contest> }

// Returns the elements that a rule applies to, in document order.
pub fn elements_of(page: Page, rule: Rule) -> List<Size> {
  // This doesn't rule out a full stack, so tests open rules that are nested to the limit.
  claim never panics except ["deep recursion"]
  claim terminates
  claim every at in 0..page.elements.size { result.has(at) == applies(page, rule, at) }
  claim every later in 1..result.size { result[later - 1] < result[later] }

  match rule.subject {
    :selectors(list) => matching.select(page, list)
    :attribute_of(element) => [element]
  }
}

// For each element of the lineage, the position of the most specific selector that matches it.
fn best_selectors(page: Page, list: [Selector], lineage: [Size]) -> List<Size?> {
  proved require page.is_lineage(lineage)
  claim result.size == lineage.size
  claim every distance, best in result { is_best(page, list, lineage[distance], best) }

  answers = list.map(selector => matching.along(page, selector, lineage))
  var found = List<Size?>()
  for distance in 0..lineage.size {
    var best: Size? = none
    for at, selector in list {
      invariant is_best(page, list[..at], lineage[distance], best)

      is_better =
        best is none or (best is some(other) and selector.specificity > list[other].specificity)
      if answers[at][distance] and is_better { best = at }
    }

    found.push(best)
  }

  found
}

// The entries are for one rule on one element, whichever of its declarations they're for.
spec fn is_same_application(a: Entry, b: Entry) -> Bool {
  a.distance == b.distance
    and a.rule == b.rule
    and a.selector == b.selector
    and a.is_attribute == b.is_attribute
    and a.specificity == b.specificity
}

// Returns an entry for each element of the lineage that the rule applies to. What depends on the
// declaration is left for the caller.
fn applications(page: Page, rule: Rule, position: Size, lineage: [Size]) -> List<Entry> {
  proved require page.is_lineage(lineage)
  claim every entry: Entry {
    (any applied in result { is_same_application(applied, entry) })
      == (entry.rule == position
        and entry.distance < lineage.size
        and is_application(page, rule, lineage[entry.distance], entry))
  }

  claim every later in 0..result.size {
    every earlier in 0..later { result[earlier].distance < result[later].distance }
  }

  proof pages.lineage_never_repeats(page, lineage)
  var entries = List<Entry>()
  match rule.subject {
    :attribute_of(element) => if lineage.find(element) is some(distance) {
      entries.push(Entry { distance, rule: position, is_attribute: true })
    }
    :selectors(list) => for distance, best in best_selectors(page, list, lineage) {
      selector = best else continue
      entries.push(Entry {
        distance,
        rule: position,
        selector,
        specificity: list[selector].specificity,
      })
    }
  }

  entries
}

pub fn applies_along(page: Page, rule: Rule, lineage: [Size]) -> Bool {
  proved require page.is_lineage(lineage)
  claim result == standard.applies_along(page, rule, lineage)

  match rule.subject {
    :selectors(list) => list.any(selector => matching.along(page, selector, lineage).has(true))
    :attribute_of(element) => lineage.has(element)
  }
}

type ByProperty = Map<Text, List<Entry>>

spec fn times_gathered(by_property: ByProperty, property: Str, entry: Entry) -> Int {
  if by_property.get(property) is some(entries) { entries.count_of(entry) } else { 0 }
}

// Adds an entry for each property that each of the rule's declarations sets.
fn add_declarations(edit by_property: ByProperty, rule: Rule, applied: Entry) {
  claim every property: Text, entry: Entry {
    times_gathered(by_property, property, entry)
      == times_gathered(old by_property, property, entry)
        + once_if(is_same_application(applied, entry) and is_declared(rule, property, entry))
  }

  for at, declaration in rule.declarations {
    invariant every property: Text, entry: Entry {
      times_gathered(by_property, property, entry)
        == times_gathered(old by_property, property, entry) + once_if(
          entry.declaration < at
            and is_same_application(applied, entry)
            and is_declared(rule, property, entry)
        )
    }

    spec before = by_property
    for done, longhand in declaration.sets {
      invariant every property: Text, entry: Entry {
        times_gathered(by_property, property, entry)
          == times_gathered(before, property, entry) + once_if(
            entry.declaration == at
              and is_same_application(applied, entry)
              and is_declared(rule, property, entry)
              and any earlier in 0..done { declaration.sets[earlier].property == property }
          )
      }

      by_property.get_or_insert(longhand.property, []).push(Entry {
        ..applied,
        declaration: at,
        is_important: declaration.is_important,
        effect: properties.effect_of(longhand.property, declaration.keyword),
      })
    }
  }
}

fn gather(document: Document, lineage: [Size]) -> ByProperty {
  proved require document.page.is_lineage(lineage)
  claim every property: Text, entry: Entry {
    times_gathered(result, property, entry) == once_if(competes(document, lineage, property, entry))
  }

  var by_property: ByProperty = Map()
  for position, rule in document.styles.rules {
    invariant every property: Text, entry: Entry {
      times_gathered(by_property, property, entry)
        == once_if(entry.rule < position and competes(document, lineage, property, entry))
    }

    spec before = by_property
    found = applications(document.page, rule, position, lineage)
    for done, applied in found {
      invariant every property: Text, entry: Entry {
        times_gathered(by_property, property, entry)
          == times_gathered(before, property, entry) + once_if(
            is_declared(rule, property, entry)
              and any earlier in 0..done { is_same_application(found[earlier], entry) }
          )
      }

      add_declarations(edit by_property, rule, applied)
    }
  }

  by_property
}

const main_font_properties: List<Text> = [
  "font-family", "font-size", "font-stretch", "font-style", "font-variant-caps", "font-weight",
]

// Testers come for colors and fonts, so those are first. Each `font` also resets a dozen finer
// properties, which would push all the others off the screen.
fn group_of(property: Str) -> Int {
  if property == "color" { return 0 }
  if main_font_properties.any(name => name == property) { return 1 }
  if property.starts_with("font-") { return 3 }
  if sheets.is_custom(property) { 4 } else { 2 }
}

// Has a contest for each property that's declared on the element, or that it could inherit.
pub fn explain(document: Document, element: Size) -> Explanation {
  claim result.lineage == document.page.lineage(element)
  claim every contest in result.contests { contest.is_complete(document, result.lineage) }
  claim every property: Text, entry: Entry {
    if competes(document, result.lineage, property, entry)
        and (entry.distance == 0 or properties.is_inherited(property)) {
      any contest in result.contests { contest.property == property }
    }
  }

  claim has_no_repeats(result.contests)

  lineage = document.page.lineage(element)
  var contests = List<Contest>()
  by_property = gather(document, lineage)
  for property, entries in by_property {
    invariant every contest in contests {
      not _rest.has(contest.property) and by_property.has(contest.property)
    }

    invariant has_no_repeats(contests)
    invariant every name, gathered in by_property {
      if not _rest.has(name)
          and (properties.is_inherited(name) or gathered.any(entry => entry.distance == 0)) {
        any contest in contests { contest.property == name }
      }
    }

    is_inherited = properties.is_inherited(property)
    if is_inherited or entries.any(entry => entry.distance == 0) {
      ranking = Ranking.new(entries)
      contests.push(Contest { property, responsible: ranking.responsible(is_inherited), ranking })
    }
  }

  prove every property: Text, entry: Entry {
    if competes(document, lineage, property, entry) {
      by_property.get(property) is some(entries) and entries.has(entry)
    }
  }

  contests.sort_by(contest => (group_of(contest.property), contest.property[..]))
  Explanation { lineage, contests }
}

pub fn declaration_of(document: Document, entry: Entry) -> read Declaration {
  from document

  document.styles.rules[entry.rule].declarations[entry.declaration]
}

// Each of a rule's declarations competes on exactly the elements that the rule opens into.
pub proof fn competes_where_it_opens(
  document: Document,
  element: Size,
  position: Size,
  declaration: Size,
  property: Text,
) {
  require element < document.page.elements.size and position < document.styles.rules.size

  spec rule = document.styles.rules[position]

  require declaration < rule.declarations.size
  require any longhand in rule.declarations[declaration].sets { longhand.property == property }

  claim if explain(document, element) returns explanation {
    elements_of(document.page, rule).has(element) == any contest in explanation.contests {
      contest.property == property and any entry in contest.ranking.entries {
        entry.distance == 0 and entry.rule == position and entry.declaration == declaration
      }
    }
  }

  standard.applying_is_competing(document.page, rule, element, position, declaration, property)
}

// What a contest says of its ranking is true of the page and its rules.
pub proof fn finds_the_source(document: Document, lineage: [Size], contest: Contest) {
  require contest.is_complete(document, lineage)
  claim every entry: Entry {
    (contest.source() == entry) == reaches(document, lineage, contest.property, entry, 0)
  }

  claim every entry: Entry {
    (contest.on_offer() == entry)
      == (properties.is_inherited(contest.property)
        and reaches(document, lineage, contest.property, entry, 1))
  }

  responsible_reaches(document, lineage, contest, 0)
  responsible_reaches(document, lineage, contest, 1)
}
