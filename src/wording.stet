// Turns a screen's rows into styled text.
import colors
import extra/term_ui { Length }
import extra/tui { Run, Style }
import ./cascade { Entry }
import ./document { Document }
import ./explain
import ./page { Element, Page }
import ./screens { Competitor, Inheritance, Place, Row }
import ./selectors { Selector }
import ./sheets { Declaration, Location, Rule, Skipped }

// `mark` follows the runs, and stays in sight even if they're cut short.
pub data Cell { runs: List<Run>, width: Length = :fill, mark: Run? = none }

pub const muted = Style { dim: true }
pub const warning = Style { color: :yellow }
const plain = Style {}
const strong = Style { bold: true }
const ancestral = Style { color: :cyan }
const beaten = Style { color: :red }
const matched = Style { color: :green, bold: true }

// A deeper element shows its depth as a number, so that it stays on the screen.
const max_indent = 16
const preview_bytes = 60
const path_size = 4

fn run(text: Str, style: Style = Style {}) -> Run { Run { text, style } }

// The start of an element's own text, to recognize it by.
fn preview(element: Element) -> Text {
  text = element.text.trim()
  if text.is_empty() or element.tag is "style" | "script" { return "" }
  start = text.first_bytes(preview_bytes).words().list().join(" ")
  if text.size > preview_bytes { "  “{start}…”" } else { "  “{start}”" }
}

fn branch(element: Element, is_match: Bool) -> List<Run> {
  indent = "  ".repeat(min(element.depth, max_indent))
  depth = if element.depth > max_indent { "{element.depth}: " } else { "" }
  [
    run(indent + depth, muted),
    run(element.label(), if is_match { matched } else { plain }),
    run(if is_match { " ●" } else { "" }, matched),
    run(preview(element), muted),
  ]
}

fn swatch(value: Str) -> List<Run> {
  color = colors.parse(value) else return []
  if color.alpha() == 0 { return [] }
  [run(" ██", Style { color: :rgb(color.red(), color.green(), color.blue()) })]
}

fn with_importance(declaration: Declaration) -> Text {
  declaration.value + if declaration.is_important { " !important" } else { "" }
}

pub fn declaration_text(declaration: Declaration) -> Text {
  "{declaration.property}: {with_importance(declaration)}"
}

// A shorthand keeps its name, since it isn't the name of the property that it's listed under.
fn written_value(document: Document, entry: Entry) -> Text {
  declaration = explain.declaration_of(document, entry)
  if declaration.sets.size > 1 {
    declaration_text(declaration)
  } else {
    with_importance(declaration)
  }
}

pub fn selector_of(document: Document, entry: Entry) -> Text {
  match document.styles.rules[entry.rule].subject {
    :selectors(list) => list[entry.selector].text
    :attribute_of(_) => "style attribute"
  }
}

pub fn location_of(document: Document, entry: Entry) -> Location {
  line = explain.declaration_of(document, entry).line
  Location { ..document.styles.rules[entry.rule].location, line }
}

// Leaves out the file's folders, so that the line stays in sight.
fn location_cell(location: Location) -> Cell {
  text = location.text()
  Cell { runs: [run(text.cut_last('/').1 else text, muted)], width: :weighted(3) }
}

fn property(document: Document, name: Str, source: Entry?) -> List<Run> {
  start = run("{name}: ", strong)
  if source is some(entry) and entry.effect is :sets_value {
    declaration = explain.declaration_of(document, entry)
    longhand = declaration.longhand(name) else panic("an entry sets its contest's property")
    value = longhand.value else return [start, run("as set by {declaration_text(declaration)}")]
    return [start, run(value, strong)] + swatch(value)
  }

  [start, run("its initial value", muted)]
}

fn left_out_mark(count: Int) -> Run? {
  if count == 0 { none } else { run(" ({count} left out)", warning) }
}

fn only_reset(count: Size, marked: Size) -> List<Run> {
  [
    run("Only reset: {count} more", muted),
    run(if marked > 0 { ", {marked} with something left out" } else { "" }, warning),
    run(" (press a)", muted),
  ]
}

table defeat(criterion: cascade.Criterion) -> Str {
  :nearness        => "inherited"
  :importance      => "not important"
  :style_attribute => "not inline"
  :ids             => "fewer ids"
  :classes         => "fewer classes"
  :tags            => "fewer tags"
  :source_order    => "earlier"
}

fn competitor(document: Document, row: Competitor) -> List<Cell> {
  entry = row.entry
  (mark, outcome, style) = match row.lost_to {
    some(winner) => ("✗", defeat(cascade.deciding_criterion(winner, entry)), beaten)
    none if row.is_source => ("✓", "wins", matched)
    none if entry.effect is :takes_parents => ("✓", "wins, inherits", ancestral)
    none => ("·", "wins only there", muted)
  }

  specificity = if entry.is_attribute { "" } else { entry.specificity.text() + " " }
  [
    Cell {
      runs: [run("    {mark} ", style), run(written_value(document, entry))],
      width: :weighted(5),
    },
    Cell {
      runs: [run(specificity, muted), run(selector_of(document, entry))],
      width: :weighted(5),
    },
    Cell { runs: [run(outcome, style)], width: :fixed(15) },
    location_cell(location_of(document, entry)),
  ]
}

fn inheritance(document: Document, row: Inheritance) -> List<Run> {
  ancestor = document.page.elements[row.ancestor].label()
  if row.is_used { return [run("  ↑ inherited from {ancestor}", ancestral)] }
  [
    run("    ✗ ", beaten),
    run(written_value(document, row.entry)),
    run("  only inherited from {ancestor}", beaten),
  ]
}

fn element_cells(document: Document, at: Size) -> List<Cell> {
  element = document.page.elements[at]
  [
    Cell {
      runs: [run("  " + element.label()), run(preview(element), muted)],
      width: :weighted(13),
    },
    location_cell(Location { file: document.name, line: element.line }),
  ]
}

pub fn subject_of(document: Document, rule: Rule) -> Text {
  match rule.subject {
    :selectors(list) => list.map(selector => selector.text).join(", ")
    :attribute_of(at) => "style attribute of {document.page.elements[at].label()}"
  }
}

fn rule_cells(document: Document, rule: Rule) -> List<Cell> {
  block = rule.declarations.map(declaration_text).join("; ")
  [
    Cell {
      runs: [run(subject_of(document, rule)), run(" \{ {block} }", muted)],
      width: :weighted(13),
    },
    location_cell(rule.location),
  ]
}

fn selector_runs(selector: Selector) -> List<Run> {
  verdict = match selector.form {
    :supported(_) => run(selector.specificity.text(), muted)
    :refused(problem) => run("never matches: {problem.text()}", warning)
  }

  [run("  {selector.text}  "), verdict]
}

fn skipped_cells(item: Skipped) -> List<Cell> {
  [
    Cell { runs: [run(item.text)], width: :weighted(6) },
    Cell { runs: [run(item.reason, warning)], width: :weighted(7) },
    location_cell(item.location),
  ]
}

fn whole(take runs: List<Run>) -> List<Cell> { [Cell { runs }] }

pub fn cells_of(document: Document, row: Row) -> List<Cell> {
  match row {
    :branch(at, is_match) => whole(branch(document.page.elements[at], is_match))
    :heading(text) => whole([run(text, Style { underline: true })])
    :element(at) => element_cells(document, at)
    :property(heading) => [
      Cell {
        runs: property(document, heading.name, heading.source),
        mark: left_out_mark(heading.left_out),
      },
    ]
    :competitor(entry) => competitor(document, entry)
    :inheritance(passed) => whole(inheritance(document, passed))
    :only_reset(count, marked) => whole(only_reset(count, marked))
    :rule(at) => rule_cells(document, document.styles.rules[at])
    :selector(selector) => whole(selector_runs(selector))
    :declaration(declaration) => whole([run("  " + declaration_text(declaration))])
    :skipped(item) => skipped_cells(item)
  }
}

// The element, after as many of its ancestors as fit in a title.
fn path_to(tree: Page, element: Size) -> Text {
  lineage = tree.lineage(element)
  nearest =
    lineage.first_items(path_size).reversed().map(at => tree.elements[at].label()).join(" › ")
  if lineage.size > path_size { "… › {nearest}" } else { nearest }
}

pub fn title_of(document: Document, place: Place) -> Text {
  match place {
    :element(at, _) => path_to(document.page, at)
    :property(at, name) => "{name} of {path_to(document.page, at)}"
    :rule(at) => {
      rule = document.styles.rules[at]
      "Rule at {rule.location.text()}: {subject_of(document, rule)}"
    }
    :all_rules => document.styles.rules.size.with_noun("rule", "rules") + ", in source order"
    :skipped if document.styles.skipped.is_empty() => "Nothing is unsupported or was skipped"
    :skipped => "Unsupported or skipped: none of these matches or applies"
  }
}
