// What each screen should say of a model's world. Like the model, it calls none of the program.
import ./model {
  Candidate, Omission, Pattern, Rule, World, attribute_weight, class_weight, id_weight,
  important_weight,
}

pub type Screen =
  | tree(filter: List<Pattern>)
  | element(Size, led_here_by: Text?)
  | property(Size, Text)
  | rule(Rule)
  | skipped

// `text` has " | " between its columns, and `detail` is part of the sentences below the list.
pub data Line {
  text: Text,
  opens: Screen? = none,
  detail: Text = "",
  is_reset: Bool = false,  // It's for a shorthand that only resets the property that it's under.
}

fn label(world: World, at: Size) -> Text {
  node = world.nodes[at]
  node.tag()
    + (if node.has_id { "#x" } else { "" })
    + (node.class.map(class => ".{class.name}") else "")
}

fn element_line(world: World, at: Size) -> Line {
  Line { text: "  {label(world, at)} | page.html:{world.lines[at]}", opens: :element(at, none) }
}

fn specificity(pattern: Pattern) -> Text {
  weight = pattern.weight()
  "({weight / id_weight},{weight % id_weight / class_weight},{weight % class_weight})"
}

fn importance(setting: model.Setting) -> Str {
  if setting.is_important { " !important" } else { "" }
}

fn written(candidate: Candidate) -> Text {
  setting = candidate.declared.setting
  start = if setting.name is :font | :overflow { "{setting.name.text}: " } else { "" }
  "{start}{candidate.declared.value}{importance(setting)}"
}

fn selector(candidate: Candidate) -> Text { candidate.pattern?.text() else "style attribute" }

// The first digit of their strengths that differs is the reason, in brief and in full.
fn reason(winner: Candidate, loser: Candidate) -> (Text, Text) {
  (high, low) = (winner.strength(), loser.strength())
  if high / important_weight > low / important_weight { return ("not important", "is important") }
  if high / attribute_weight > low / attribute_weight {
    return ("not inline", "is more specific than any selector")
  }

  if high == low {
    return ("earlier", "is as important and as specific, and comes later")
  }

  (some(upper), some(lower)) = (winner.pattern, loser.pattern) else panic("both are selectors")
  parts = "{specificity(upper)} beats {specificity(lower)}"
  if high / id_weight > low / id_weight { return ("fewer ids", "has more ids: {parts}") }
  if high / class_weight > low / class_weight {
    return ("fewer classes", "has as many ids and more classes: {parts}")
  }

  ("fewer tags", "has as many ids and classes, and more tags: {parts}")
}

// The declarations on `owner`, as they're shown for `subject`, which is it or inside it.
fn contest(world: World, subject: Size, owner: Size, property: Str) -> List<Line> {
  ranked = world.ranked(owner, property)
  List.filled_by(ranked.size, place => {
    candidate = ranked[place]
    (mark, outcome, detail): (Text, Text, Text) = if place > 0 {
      (brief, full) = reason(ranked[0], candidate)
      ("✗", brief, "It lost to {selector(ranked[0])}, whose declaration {full}")
    } else if candidate.defers(property) {
      ("✓", "wins, inherits", "asks for the parent's value")
    } else if world.source(subject, property) != owner {
      ("·", "wins only there", "its value doesn't reach this one")
    } else if candidate.declared.setting.value is not :own {
      ("✓", "wins", "asks for the property's initial value")
    } else {
      ("✓", "wins", if owner == subject { "It won." } else { "It won on an ancestor" })
    }

    weight = candidate.pattern.map(pattern => "{specificity(pattern)} ") else ""
    columns = [
      written(candidate),
      weight + selector(candidate),
      outcome,
      candidate.declared.location,
    ]
    Line {
      text: "    {mark} {columns.join(" | ")}",
      opens: :rule(candidate.rule),
      detail,
      is_reset: candidate.declared.setting.only_resets(property),
    }
  })
}

fn value(world: World, at: Size, property: Str) -> Text {
  owner = world.source(at, property) else return "its initial value"
  declared = world.ranked(owner, property)[0].declared
  if declared.setting.value is not :own { return "its initial value" }
  match (declared.setting.name, property) {
    (:color, _) => "{declared.value} ██"
    (:font, "font-size") => declared.value.trim_suffix(" serif")
    (:font, "font-family") => "serif"
    (:font, "font-kerning" | "font-optical-sizing") => "auto"
    (:font, "font-size-adjust") => "none"
    (:font, _) => "normal"
    (:overflow, _) => "as set by overflow: {declared.value}{importance(declared.setting)}"
    else => declared.value
  }
}

fn property_lines(world: World, at: Size, property: Str) -> List<Line> {
  source = world.source(at, property)
  count = left_out(world, at, property).size
  mark = if count > 0 { " ({count} left out)" } else { "" }
  var lines: List<Line> = [
    Line {
      text: "{property}: {value(world, at, property)}{mark}",
      opens: :property(at, property),
      detail: match source {
        none => "No declaration gives"
        some(owner) => if owner == at {
          "from a declaration on the element"
        } else {
          "from an ancestor"
        }
      },
    },
  ]
  lines += contest(world, at, at, property)

  parent = world.parent(at) else return lines
  ancestor = world.source(parent, property) else return lines
  name = label(world, ancestor)
  levels = world.ancestors(at).size - world.ancestors(ancestor).size
  opens: Screen = :element(ancestor, property)
  is_reset = world.ranked(ancestor, property)[0].declared.setting.only_resets(property)
  if source == ancestor {
    lines.push(Line {
      text: "  ↑ inherited from {name}",
      opens,
      detail: "responsible for {property} is {name}, {levels} level",
      is_reset,
    })

    lines += contest(world, at, ancestor, property)
  } else if model.is_inherited(property) {
    lines.push(Line {
      text: "    ✗ {written(world.ranked(ancestor, property)[0])} | only inherited from {name}",
      opens,
      detail: "so this one, from {name}, {levels} level",
      is_reset,
    })
  }

  lines
}

// What's left of a property's lines while resets are hidden.
fn without_resets(world: World, at: Size, property: Str, led_here: Bool) -> List<Line> {
  lines = property_lines(world, at, property)
  unsupported_might_set = world.omissions.any(omission => {
    omission.cause is :refused(rule, subject)
      and not model.is_dropped(world.rules[rule].patterns)
      and world.could_be(subject, at)
      and world.rules[rule].declared.any(each => {
        sets(each.setting.name, property) and not each.setting.only_resets(property)
      })
  })

  is_only_reset = lines.size > 1 and lines[1..].all(line => line.is_reset)
  if is_only_reset and not unsupported_might_set and not led_here { return [] }
  lines.filter(line => not (line.is_reset and line.text.starts_with("    ✗")))
}

fn element(world: World, at: Size, led_here_by: Text?, shows_resets: Bool) -> List<Line> {
  listed = model.all_properties.filter(property => {
    not world.ranked(at, property).is_empty()
      or (model.is_inherited(property)
        and world.ancestors(at).any(up => not world.ranked(up, property).is_empty()))
  })

  in_order = listed.filter(property => led_here_by == property)
    + listed.filter(property => led_here_by != property)
  groups = in_order.map(property => if shows_resets {
    property_lines(world, at, property)
  } else {
    without_resets(world, at, property, led_here: led_here_by == property)
  })

  var lines = groups.flat_map(group => group)
  var unlisted = 0, marked = 0
  for place, property in in_order {
    if not groups[place].is_empty() { continue }
    unlisted += 1
    if not left_out(world, at, property).is_empty() { marked += 1 }
  }

  if unlisted > 0 {
    warning = if marked > 0 { ", {marked} with something left out" } else { "" }
    lines.push(Line { text: "Only reset: {unlisted} more{warning} (press a)" })
  }

  if lines.is_empty() {
    lines.push(Line { text: "No declaration reaches this element." })
  }

  children = world.everyone().filter(other => world.parent(other) == at)
  if not children.is_empty() { lines.push(Line { text: "Children" }) }
  lines + children.map(child => element_line(world, child))
}

fn omitted(world: World, omission: Omission) -> Line {
  Line {
    text: "{omission.text} | {omission.reason} | {omission.location}",
    opens: if omission.cause is :refused(rule, _) { :rule(world.rules[rule]) } else { none },
  }
}

fn sets(name: model.Name, property: Str) -> Bool {
  name is :everything or name.sets.words().has(property)
}

fn left_out(world: World, at: Size, property: Str) -> List<Omission> {
  world.omissions.filter(omission => match omission.cause {
    :refused(rule, subject) => world.rules[rule].declared.any(
      each => sets(each.setting.name, property)
    )
      and (world.could_be(subject, at)
        or world.ancestors(at).any(up => world.could_be(subject, up)))
    :invalid(name, rule) => sets(name, property)
      and (world.applies(world.rules[rule], at)
        or world.ancestors(at).any(up => world.applies(world.rules[rule], up)))
    :declares(names) => names.any(name => sets(name, property))
    :could_set_anything => true
  })
}

fn whole_contest(world: World, at: Size, property: Str) -> List<Line> {
  kind = if model.is_inherited(property) { "inherited" } else { "inherited only by asking" }
  var lines: List<Line> = [Line { text: "Declarations, nearest first. This property is {kind}." }]
  lines.push(element_line(world, at))
  lines += contest(world, at, at, property)
  for up in world.ancestors(at) {
    declared = contest(world, at, up, property)
    if not declared.is_empty() { lines.push(element_line(world, up)) }
    lines += declared
  }

  left_out_items = left_out(world, at, property).map(omission => omitted(world, omission))
  if not left_out_items.is_empty() {
    lines.push(Line { text: "Left out, though they might have set {property}" })
  }

  lines + left_out_items
}

fn opened_rule(world: World, rule: Rule) -> List<Line> {
  matched = world.everyone().filter(at => world.applies(rule, at))
  var lines: List<Line> = [
    Line { text: "Matches " + matched.size.with_noun("element", "elements") },
  ]
  lines += matched.map(at => element_line(world, at))
  if rule.owner is none { lines.push(Line { text: "Selectors" }) }
  for pattern in rule.patterns {
    verdict =
      pattern.problem_in(rule.patterns).map(why => "never matches: {why}") else specificity(pattern)
    lines.push(Line { text: "  {pattern.text()} | {verdict}" })
  }

  lines.push(Line { text: "Declarations" })
  lines + rule.declared.map(each => {
    Line { text: "  {each.setting.name.text}: {each.value}{importance(each.setting)}" }
  })
}

fn tree(world: World, filter: [Pattern]) -> List<Line> {
  found = world.everyone().filter(at => world.matches_list(filter, at))
  shown = world.everyone().filter(at => {
    filter.is_empty() or found.has(at) or found.any(inner => world.ancestors(inner).has(at))
  })

  shown.map(at => Line {
    text: "  ".repeat(world.ancestors(at).size)
      + label(world, at)
      + if found.has(at) { " ●" } else { "" },
    opens: :element(at, none),
    detail: "at page.html:{world.lines[at]}",
  })
}

pub fn lines_of(world: World, screen: Screen, shows_resets: Bool) -> List<Line> {
  match screen {
    :tree(filter) => tree(world, filter)
    :element(at, led_here_by) => element(world, at, led_here_by, shows_resets)
    :property(at, property) => whole_contest(world, at, property)
    :rule(rule) => opened_rule(world, rule)
    :skipped => world.omissions.map(omission => omitted(world, omission))
  }
}
