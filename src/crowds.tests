// Generated plans shrink well, but are sparse: they seldom have a deep tree and a long contest at
// once. This draws crowded ones from a seed.
import random { Rng }
import ./model {
  Block, Class, Connective, Group, Joint, Kind, Language, Name, Names, Node, Pattern, Plan,
  Position, Setting, Simple, Tag, Unsupported, Value, Wrapper,
}

fn pick<T: Copy>(edit rng: Rng, choices: [T]) -> T { choices[rng.below(choices.size)] }

fn names(edit rng: Rng) -> Names {
  Names {
    tag: if rng.chance(0.5) { pick(edit rng, Tag.all) } else { none },
    has_id: rng.chance(0.2),
    class: if rng.chance(0.4) { pick(edit rng, Class.all) } else { none },
  }
}

fn position(edit rng: Rng) -> Position {
  (a, b) = (rng.between(-3, 3), rng.between(-3, 3))
  pick(edit rng, [Position.first, :last, :only, :nth(a, b), :nth_last(a, b)])
}

fn simple(edit rng: Rng, depth: Int) -> Simple {
  if depth > 0 and rng.chance(0.2) {
    return :logic(
      pick(edit rng, Connective.all),
      if rng.chance(0.3) {
        names(edit rng)
      } else {
        Names { tag: none, has_id: false, class: none }
      },
      pattern(edit rng, depth - 1),
      if rng.chance(0.4) { pattern(edit rng, depth - 1) } else { none },
    )
  }

  match rng.below(14) {
    0..=2 => :anything
    3 | 4 => :tag(pick(edit rng, Tag.all))
    5 => :class(pick(edit rng, Class.all))
    6 => :both(pick(edit rng, Tag.all), pick(edit rng, Class.all))
    7 => :id
    8 => if rng.chance(0.5) { :has_language } else { :language_prefix }
    9 if rng.chance(0.5) => :language_in_any_case(pick(edit rng, Language.all))
    9 => :language(pick(edit rng, Language.all))
    10 => :root
    11 | 12 => :position(position(edit rng), rng.chance(0.5))
    else => :unsupported(pick(edit rng, Unsupported.all), names(edit rng))
  }
}

// Its logic nests at most `depth` deep.
pub fn pattern(edit rng: Rng, depth: Int = 1) -> Pattern {
  var drawn = Pattern { subject: simple(edit rng, depth), before: :nothing }
  for _ in 0..pick(edit rng, [0, 0, 0, 1, 1, 2]) {
    drawn = Pattern {
      subject: simple(edit rng, depth),
      before: :joined(drawn, pick(edit rng, Joint.all)),
    }
  }

  drawn
}

fn settings(edit rng: Rng) -> List<Setting> {
  List.filled_by(rng.between(1, 3), _ => Setting {
    // One `all` marks every property, so it's kept rare.
    name: if rng.chance(0.02) {
      :everything
    } else {
      pick(edit rng, Name.all.filter(name => name is not :everything))
    },
    value: if rng.chance(0.5) { :own } else { pick(edit rng, Value.all) },
    is_important: rng.chance(0.2),
  })
}

fn group(edit rng: Rng) -> Group? {
  if rng.chance(0.7) { return none }
  Group {
    outer: pick(edit rng, Wrapper.all),
    inner: if rng.chance(0.6) { pick(edit rng, Wrapper.all) } else { none },
    settings: settings(edit rng),
  }
}

fn sheet(edit rng: Rng) -> List<Block> {
  List.filled_by(rng.between(1, 3), _ => Block {
    has_import: rng.chance(0.03),
    before: group(edit rng),
    first: pattern(edit rng),
    second: if rng.chance(0.3) { pattern(edit rng) } else { none },
    settings: settings(edit rng),
    nested: group(edit rng),
  })
}

fn node(edit rng: Rng) -> Node {
  kind: Kind = match rng.below(6) {
    0 => :style(sheet(edit rng))
    1 => :link(sheet(edit rng), rng.chance(0.3))
    2 if rng.chance(0.2) => :broken_link
    else => :plain(pick(edit rng, Tag.all))
  }

  Node {
    kind,
    is_for_print: rng.chance(0.15),
    class: if rng.chance(0.6) { pick(edit rng, Class.all) } else { none },
    has_id: rng.chance(0.3),
    language: if rng.chance(0.4) { pick(edit rng, Language.all) } else { none },
    closes: if rng.chance(0.7) { 0 } else { rng.between(1, 2) },
    style: if rng.chance(0.2) { settings(edit rng) } else { [] },
  }
}

// A page with no styles, where an element is likelier to have siblings.
pub fn bare_plan(edit rng: Rng) -> Plan {
  nodes = List.filled_by(9, _ => Node {
    ..node(edit rng),
    kind: :plain(pick(edit rng, Tag.all)),
    closes: pick(edit rng, [0, 0, 1, 1, 1, 2]),
    style: [],
  })

  Plan { root: nodes[0], nodes: nodes[1..], named: [] }
}

pub fn plan(seed: u64) -> Plan {
  var rng = random.new(seed)
  Plan {
    root: node(edit rng),
    nodes: List.filled_by(7, _ => node(edit rng)),
    named: List.filled_by(2, _ => sheet(edit rng)),
  }
}
