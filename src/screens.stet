// The rows that each screen lists. They're data, and only those in sight are ever worded.
import ./cascade { Entry }
import ./document { Document }
import ./explain { Contest }
import ./left_out
import ./matching
import ./page { Page }
import ./properties
import ./selectors { Selector }
import ./sheets { Declaration, Skipped }
import ./standard
import ./true_rows {
  are_grouped, are_own_first, are_ranked, cover, has_competitor, is_about, is_true,
}

// What a row opens into. If the row was an inherited value, `led_here_by` is its property.
pub type Place =
  | element(Size, led_here_by: Text?)
  | property(element: Size, name: Text)
  | rule(Size)
  | all_rules
  | skipped

// A property's heading. `source` is the declaration that gives it its value, and `left_out` is how
// many skipped items might have set it.
pub data Property { element: Size, name: Text, source: Entry?, left_out: Int }

// `lost_to` is the winner on the same element, if that's another entry.
pub data Competitor { property: Text, entry: Entry, lost_to: Entry?, is_source: Bool }

// A value that an ancestor passes down. It isn't used if the element's own declaration beats it.
pub data Inheritance { property: Text, ancestor: Size, entry: Entry, is_used: Bool }

pub type Row =
  | branch(element: Size, is_match: Bool)  // of the tree
  | heading(Text)
  | element(Size)
  | property(Property)
  | competitor(Competitor)
  | inheritance(Inheritance)
  | only_reset(count: Size, marked: Size)  // properties that aren't listed, and those with a mark
  | rule(Size)
  | selector(Selector)
  | declaration(Declaration)
  | skipped(Skipped)

pub fn Row.target(self) -> Place? {
  claim if self is :inheritance(passed) {
    result is some(:element(at, led_here_by))
      and at == passed.ancestor
      and led_here_by == passed.property
  }

  claim if self is :competitor(listed) { result is some(:rule(at)) and at == listed.entry.rule }

  match self {
    :branch(at, _) | :element(at) => :element(at, none)
    :inheritance(passed) => :element(passed.ancestor, passed.property)
    :competitor(competitor) => :rule(competitor.entry.rule)
    :rule(at) => :rule(at)
    :skipped(item) => :rule(try item.rule())
    :property(heading) => :property(heading.element, heading.name)
    :heading(_) | :only_reset(_, _) | :selector(_) | :declaration(_) => none
  }
}

pub fn rows_of(document: Document, place: Place) -> List<Row> {
  claim match place {
    :element(at, _) => true_rows.explain_element(document, document.page.lineage(at), result)
    :property(at, name) =>
      true_rows.explain_property(document, document.page.lineage(at), result, name)
    :rule(at) => true_rows.list_matches(document.page, result, document.styles.rules[at])
      and true_rows.are_in_document_order(result)
    :skipped => true_rows.list_refused(document, result)
    :all_rules => true
  }

  match place {
    :element(at, led_here_by) => element_rows(document, at, led_here_by)
    :property(at, name) => property_rows(document, at, name)
    :rule(at) => rule_rows(document, at)
    :all_rules => List.filled_by(document.styles.rules.size, at => Row.rule(at))
    :skipped => document.styles.skipped.map(item => Row.skipped(item))
  }
}

spec fn is_found(page: Page, filter: [Selector], at: Size) -> Bool {
  any selector in filter { matching.matches(page, selector, at) }
}

spec fn has_found_inside(page: Page, filter: [Selector], at: Size) -> Bool {
  any inner in 0..page.elements.size { is_found(page, filter, inner) and page.is_within(inner, at) }
}

// The elements that the filter matches, and their ancestors. An empty filter keeps every element.
pub fn tree(page: Page, filter: [Selector]) -> List<Row> {
  claim every row in result {
    row is :branch(at, is_match)
      and at < page.elements.size
      and is_match == is_found(page, filter, at)
  }

  claim every at in 0..page.elements.size {
    (any row in result { row is :branch(shown, _) and shown == at })
      == (filter.is_empty() or has_found_inside(page, filter, at))
  }

  claim every later in 1..result.size {
    result[later - 1] is :branch(a, _) and result[later] is :branch(b, _) and a < b
  }

  count = page.elements.size
  if filter.is_empty() { return List.filled_by(count, at => Row.branch(at, false)) }

  var is_match = List.filled(count, false)
  for at in matching.select(page, filter) { is_match[at] = true }

  is_shown = page.with_ancestors(is_match)
  var rows = List<Row>()
  for at in 0..count {
    if is_shown[at] { rows.push(:branch(at, is_match[at])) }
  }

  rows
}

// The declarations on one element of the lineage, with the winner first.
fn competitors(document: Document, lineage: [Size], contest: Contest, distance: Size) -> List<Row> {
  proved require contest.is_complete(document, lineage)
  claim every row in result {
    row is :competitor(listed)
      and listed.property == contest.property
      and listed.entry.distance == distance
      and is_true(document, lineage, row)
  }

  claim every entry in contest.ranking.entries {
    if entry.distance == distance { has_competitor(result, contest.property, entry) }
  }

  claim are_ranked(result)

  proof explain.ranks_strictly(document, lineage, contest)
  proof explain.first_wins(document, lineage, contest)
  proof explain.finds_the_source(document, lineage, contest)
  var rows = List<Row>(), winner: Entry? = none
  for at, entry in contest.ranking.entries {
    invariant match winner {
      none => every done in 0..at { contest.ranking.entries[done].distance != distance }
      some(best) => any first in 0..at {
        contest.ranking.is_winner(first)
          and contest.ranking.entries[first] == best
          and best.distance == distance
      }
    }

    invariant every row in rows {
      row is :competitor(listed)
        and any done in 0..at { contest.ranking.entries[done] == listed.entry }
    }

    if entry.distance != distance { continue }
    is_source = contest.responsible == at
    rows.push(:competitor(Competitor {
      property: contest.property,
      entry,
      lost_to: winner,
      is_source,
    }))

    if winner is none { winner = entry }
  }

  rows
}

fn contest_rows(
  document: Document,
  lineage: [Size],
  contest: Contest,
  left_out_count: Int,
) -> List<Row> {
  proved require lineage.size > 0 and contest.is_complete(document, lineage)
  proved require left_out_count == standard.count_left_out(document, lineage, contest.property)
  claim every row in result {
    is_about(row, contest.property) and is_true(document, lineage, row)
  }

  claim are_ranked(result)
  claim are_own_first(result)
  claim are_grouped(result)
  claim cover(document, lineage, result, contest.property)

  proof explain.ranks_strictly(document, lineage, contest)
  proof explain.finds_the_source(document, lineage, contest)
  proof standard.comes_from_the_parent(document, lineage, contest.property)
  source = contest.source()
  heading = Property {
    element: lineage[0],
    name: contest.property,
    source,
    left_out: left_out_count,
  }

  var rows: List<Row> = [:property(heading)]
  rows += competitors(document, lineage, contest, 0)

  is_used = source is some(used) and used.distance > 0
  if (if is_used { source } else { contest.on_offer() }) is some(entry) {
    ancestor = lineage[entry.distance]
    rows.push(:inheritance(Inheritance { property: contest.property, ancestor, entry, is_used }))
    if is_used {
      rows += competitors(document, lineage, contest, entry.distance)
    }
  }

  rows
}

fn rows_of_properties(document: Document, element: Size, led_here_by: Text?) -> List<Row> {
  claim true_rows.explain_element(document, document.page.lineage(element), result)

  explanation = explain.explain(document, element)
  lineage = explanation.lineage

  // The property that led here is listed first, and the others stay in order.
  contests = explanation.contests.sorted_by(contest => led_here_by != contest.property)
  counts = left_out.count(document, lineage)
  var rows = List<Row>()
  for at, contest in contests {
    invariant every row in rows, later in at..contests.size {
      not is_about(row, contests[later].property)
    }

    invariant are_ranked(rows) and are_grouped(rows)
    invariant are_own_first(rows)
    invariant every done in 0..at { cover(document, lineage, rows, contests[done].property) }

    more = contest_rows(document, lineage, contest, counts.of(contest.property))
    rows += more
  }

  prove every property: Text { cover(document, lineage, rows, property) }

  rows
}

fn element_rows(document: Document, element: Size, led_here_by: Text?) -> List<Row> {
  claim true_rows.explain_element(document, document.page.lineage(element), result)

  var rows = rows_of_properties(document, element, led_here_by)
  if rows.is_empty() { rows.push(:heading("No declaration reaches this element.")) }

  var children = List<Row>()
  for at, other in document.page.elements {
    if other.parent == element { children.push(:element(at)) }
  }

  if not children.is_empty() { rows.push(:heading("Children")) }
  rows + children
}

// The whole contest: on the element, and then on each ancestor that has a declaration.
fn property_rows(document: Document, element: Size, property: Str) -> List<Row> {
  claim true_rows.explain_property(document, document.page.lineage(element), result, property)

  explanation = explain.explain(document, element)
  contest = explanation.contests.first_where(each => each.property == property)
    else panic("a property is opened from its element")
  kind = if properties.is_inherited(property) { "inherited" } else { "inherited only by asking" }
  var rows: List<Row> = [:heading("Declarations, nearest first. This property is {kind}.")]
  for distance, member in explanation.lineage {
    invariant every row in rows { is_true(document, explanation.lineage, row) }
    invariant every row in rows {
      if row is :competitor(listed) { listed.entry.distance < distance }
    }

    // The only skipped rows are those that are added at the end.
    invariant every row in rows { row is not :skipped(_) }
    invariant are_ranked(rows)
    invariant true_rows.are_under_their_elements(explanation.lineage, rows, property)
    invariant every entry in contest.ranking.entries {
      if entry.distance < distance { has_competitor(rows, property, entry) }
    }

    declared = competitors(document, explanation.lineage, contest, distance)
    if distance == 0 or not declared.is_empty() { rows.push(:element(member)) }
    rows += declared
  }

  left_out_items = left_out.list(document, explanation.lineage, property)
  if not left_out_items.is_empty() {
    rows.push(:heading("Left out, though they might have set {property}"))
  }

  rows += left_out_items.map(item => Row.skipped(item))

  // Proving this part by itself keeps the search for the rest short.
  prove true_rows.list_left_out(document, explanation.lineage, rows, property)
  rows
}

fn rule_rows(document: Document, position: Size) -> List<Row> {
  require position < document.styles.rules.size
  claim never panics except ["deep recursion"]
  claim terminates
  claim true_rows.list_matches(document.page, result, document.styles.rules[position])
  claim true_rows.are_in_document_order(result)

  rule = document.styles.rules[position]
  elements = explain.elements_of(document.page, rule)
  var rows: List<Row> = [:heading("Matches " + elements.size.with_noun("element", "elements"))]
  rows += elements.map(at => Row.element(at))
  if rule.subject is :selectors(list) {
    rows.push(:heading("Selectors"))
    rows += list.map(selector => Row.selector(selector))
  }

  rows.push(:heading("Declarations"))
  rows + rule.declarations.map(declaration => Row.declaration(declaration))
}
