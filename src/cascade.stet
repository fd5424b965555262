// Decides between the declarations of one property, on an element and on its ancestors.
import ./specificities { Specificity }

// What a declaration does if it wins on its element.
pub type Effect = sets_value | takes_parents | takes_initial

// A declaration that applies to the element that we're explaining, or to one of its ancestors.
pub data Entry {
  distance: Size = 0,  // 0 on the element itself, 1 on its parent, and so on
  is_important: Bool = false,
  is_attribute: Bool = false,  // A style attribute is more specific than any selector.
  specificity: Specificity = Specificity {},
  rule: Size = 0,         // its rule's place in source order
  selector: Size = 0,     // the place in that rule of the selector that matched
  declaration: Size = 0,  // its place in that rule
  effect: Effect = :sets_value,
}

// The rule, in the spec's words: the first of these that differs decides.
pub spec fn beats(a: Entry, b: Entry) -> Bool {
  (x, y) = (a.specificity, b.specificity)
  if a.distance != b.distance { return a.distance < b.distance }
  if a.is_important != b.is_important { return a.is_important }
  if a.is_attribute != b.is_attribute { return a.is_attribute }
  if x.ids != y.ids { return x.ids > y.ids }
  if x.classes != y.classes { return x.classes > y.classes }
  if x.tags != y.tags { return x.tags > y.tags }
  if a.rule != b.rule { return a.rule > b.rule }
  a.declaration > b.declaration
}

pub type Criterion = nearness | importance | style_attribute | ids | classes | tags | source_order

// The winner really is ahead on this criterion, and the two are level on all that count before it.
spec fn is_reason(criterion: Criterion, winner: Entry, loser: Entry) -> Bool {
  (w, l) = (winner.specificity, loser.specificity)
  is_as_near = winner.distance == loser.distance
  is_as_important = is_as_near and winner.is_important == loser.is_important
  is_level = is_as_important and winner.is_attribute == loser.is_attribute
  match criterion {
    :nearness => winner.distance < loser.distance
    :importance => is_as_near and winner.is_important and not loser.is_important
    :style_attribute => is_as_important and winner.is_attribute and not loser.is_attribute
    :ids => is_level and w.ids > l.ids
    :classes => is_level and w.ids == l.ids and w.classes > l.classes
    :tags => is_level and w.ids == l.ids and w.classes == l.classes and w.tags > l.tags
    :source_order =>
      is_level and w == l and (winner.rule, winner.declaration) > (loser.rule, loser.declaration)
  }
}

// What the screen gives as the reason that one declaration beat another.
pub fn deciding_criterion(a: Entry, b: Entry) -> Criterion {
  claim if beats(a, b) { is_reason(result, a, b) }

  if a.distance != b.distance { return :nearness }
  if a.is_important != b.is_important { return :importance }
  if a.is_attribute != b.is_attribute { return :style_attribute }
  if a.specificity.ids != b.specificity.ids { return :ids }
  if a.specificity.classes != b.specificity.classes { return :classes }
  if a.specificity.tags != b.specificity.tags { return :tags }
  :source_order
}

// Ranking goes by the criterion that's shown, so the order and its explanation can't disagree.
fn outranks(a: Entry, b: Entry) -> Bool {
  claim result == beats(a, b)

  match deciding_criterion(a, b) {
    :nearness => a.distance < b.distance
    :importance => a.is_important
    :style_attribute => a.is_attribute
    :ids => a.specificity.ids > b.specificity.ids
    :classes => a.specificity.classes > b.specificity.classes
    :tags => a.specificity.tags > b.specificity.tags
    :source_order => (a.rule, a.declaration) > (b.rule, b.declaration)
  }
}

pub type Ranking { pub readonly entries: List<Entry> }
  // No declaration is listed below one that it beats.
  claim every low in 0..@entries.size {
    every high in 0..low { not beats(@entries[low], @entries[high]) }
  }

pub fn Ranking.new(take entries: List<Entry>) -> Ranking {
  claim is_permutation(result.entries, old entries)

  entries.sort_with((a, b) => outranks(a, b))
  Ranking { entries }
}

// The harms, stated without `beats`.
pub proof fn no_wrong_winner(ranking: Ranking, high: Size, low: Size) {
  require high < low < ranking.entries.size

  spec upper = ranking.entries[high]
  spec lower = ranking.entries[low]
  spec is_level = upper.distance == lower.distance
    and upper.is_important == lower.is_important
    and upper.is_attribute == lower.is_attribute

  // Nothing inherited is above a declaration on the element.
  claim if lower.distance == 0 { upper.distance == 0 }

  // On one element, no ordinary declaration is above an important one.
  claim if upper.distance == lower.distance and lower.is_important { upper.is_important }

  // No number of classes makes up for an id, and no number of tags for a class.
  claim if is_level { upper.specificity.ids >= lower.specificity.ids }
  claim if is_level and upper.specificity.ids == lower.specificity.ids {
    upper.specificity.classes >= lower.specificity.classes
  }
}

// No two entries tie.
pub spec fn Ranking.is_strict(self) -> Bool {
  every low in 0..@entries.size {
    every high in 0..low { beats(@entries[high], @entries[low]) }
  }
}

// The entry at this position beat all the others on its own element.
pub spec fn Ranking.is_winner(self, at: Int) -> Bool {
  0 <= at < @entries.size and (at == 0 or @entries[at - 1].distance != @entries[at].distance)
}

// The element at this distance has its parent's value: because its winner says so, or because it
// has no declaration and the property is inherited.
pub spec fn Ranking.passes_down(self, distance: Int, is_inherited: Bool) -> Bool {
  (is_inherited or @entries.any(entry => entry.distance == distance))
    and every at, entry in @entries {
      if entry.distance == distance and @is_winner(at) { entry.effect is :takes_parents }
    }
}

// The entry won on its element, doesn't defer to the parent, and is passed down all the way to the
// element at distance `start`.
pub spec fn Ranking.is_responsible(self, at: Int, is_inherited: Bool, start: Int) -> Bool {
  @is_winner(at)
    and @entries[at].effect is not :takes_parents
    and start <= @entries[at].distance
    and every distance in start..@entries[at].distance { @passes_down(distance, is_inherited) }
}

// Returns the position of the declaration that's responsible for the value of the element at
// distance `start`. Without one, that element has the property's initial value.
pub fn Ranking.responsible(self, is_inherited: Bool, start: Size = 0) -> Size? {
  claim if result is some(at) { @is_responsible(at, is_inherited, start) }
  claim every at in 0..@entries.size {
    if @is_responsible(at, is_inherited, start) { result == at }
  }

  // The element's own winner is never passed over, unless it asks to inherit.
  claim if start == 0
      and @entries.size > 0
      and @entries[0].distance == 0
      and @entries[0].effect is not :takes_parents {
    result == 0
  }

  // the distance of the nearest element that hasn't yet deferred to its parent
  var wanted: Int = start
  for at, entry in @entries {
    invariant wanted == if at == 0 { start } else { max(start, @entries[at - 1].distance + 1) }
    invariant every done in 0..at {
      if @is_winner(done) and @entries[done].distance >= start {
        @entries[done].effect is :takes_parents
      }
    }

    invariant every distance in start..wanted { @passes_down(distance, is_inherited) }

    if entry.distance < wanted { continue }
    if entry.distance > wanted and not is_inherited {
      prove not @passes_down(wanted, is_inherited)
      return none
    }

    if entry.effect is not :takes_parents {
      prove not @passes_down(entry.distance, is_inherited)
      return at
    }

    wanted = entry.distance + 1
  }

  none
}
