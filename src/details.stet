// Explains the selected row in sentences, with whatever its columns had no room for.
import ./cascade { Entry }
import ./document { Document }
import ./explain
import ./properties
import ./screens { Competitor, Inheritance, Row }
import ./wording

fn why_it_lost(document: Document, loser: Entry, winner: Entry) -> Text {
  parts = "{winner.specificity.text()} beats {loser.specificity.text()}"
  reason = match cascade.deciding_criterion(winner, loser) {
    :nearness => "is on a nearer element"
    :importance => "is important, which counts before specificity"
    :style_attribute => "is more specific than any selector"
    :ids => "has more ids: {parts}, whatever follows the first part"
    :classes => "has as many ids and more classes: {parts}"
    :tags => "has as many ids and classes, and more tags: {parts}"
    :source_order => "is as important and as specific, and comes later"
  }

  "It lost to {wording.selector_of(document, winner)}, whose declaration {reason}."
}

fn competitor(document: Document, row: Competitor) -> Text {
  entry = row.entry
  outcome = match row.lost_to {
    some(winner) => why_it_lost(document, entry, winner)
    none if entry.effect is :takes_parents =>
      "It won on its element, and asks for the parent's value."
    none if not row.is_source => "It won on its own element, but its value doesn't reach this one."
    none if entry.effect is :takes_initial => "It won, and asks for the property's initial value."
    none if entry.distance == 0 => "It won."
    none => "It won on an ancestor, and this element inherits its value."
  }

  declaration = wording.declaration_text(explain.declaration_of(document, entry))
  location = wording.location_of(document, entry).text()
  "{outcome}\n{wording.selector_of(document, entry)} \{ {declaration} } at {location}"
}

fn inheritance(document: Document, row: Inheritance) -> Text {
  ancestor = document.page.elements[row.ancestor].label()
  where_it_is = "{ancestor}, {row.entry.distance.with_noun("level", "levels")} up"
  if row.is_used {
    return "The ancestor responsible for {row.property} is {where_it_is}."
  }

  "A declaration on the element always beats an inherited value, so this one, from {where_it_is}, isn't used."
}

fn property(name: Str, source: Entry?) -> Text {
  kind = if properties.is_inherited(name) {
    "is inherited"
  } else {
    "isn't inherited unless a rule asks"
  }

  origin = match source {
    none => "No declaration gives this element a value"
    some(entry) if entry.distance == 0 => "This value is from a declaration on the element"
    some(_) => "This value is from an ancestor"
  }

  "{name} {kind}. {origin}."
}

fn start_tag(document: Document, at: Size) -> Text {
  element = document.page.elements[at]
  attributes = element.attributes.map(((name, value)) => " {name}=\"{value}\"").join("")
  "<{element.tag}{attributes}> at {document.name}:{element.line}"
}

pub fn of_row(document: Document, row: Row) -> Text {
  match row {
    :branch(at, _) | :element(at) => start_tag(document, at)
    :property(heading) => property(heading.name, heading.source)
    :competitor(entry) => competitor(document, entry)
    :inheritance(passed) => inheritance(document, passed)
    :only_reset(_, _) => "A shorthand has no word for these properties, and only resets them."
    :rule(at) => {
      rule = document.styles.rules[at]
      "{wording.subject_of(document, rule)} at {rule.location.text()}"
    }
    :selector(selector) => selector.text
    :declaration(declaration) =>
      "{wording.declaration_text(declaration)} on line {declaration.line}"
    :skipped(item) => "{item.reason}\n{item.text} at {item.location.text()}"
    :heading(_) => ""
  }
}
