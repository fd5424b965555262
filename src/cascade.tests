fn specific(ids: Size, classes: Size, tags: Size) -> Entry {
  Entry { specificity: Specificity { ids, classes, tags } }
}

test "the winner is listed first whichever came first, with the reason" {
  (winner, loser, reason) = each(
    (Entry {}, Entry { distance: 1, is_important: true, is_attribute: true }, Criterion.nearness),
    (Entry { is_important: true }, Entry { is_attribute: true, rule: 9 }, Criterion.importance),
    (Entry { is_attribute: true }, specific(999, 0, 0), Criterion.style_attribute),
    (specific(1, 0, 0), specific(0, 70_000, 9), Criterion.ids),
    (specific(1, 1, 0), specific(1, 0, 70_000), Criterion.classes),
    (specific(0, 0, 2), Entry { ..specific(0, 0, 1), rule: 9 }, Criterion.tags),
    (Entry { rule: 1 }, Entry { declaration: 9 }, Criterion.source_order),
    (Entry { declaration: 1 }, Entry {}, Criterion.source_order),
  )
  expect Ranking.new([winner, loser]).entries == [winner, loser]
  expect Ranking.new([loser, winner]).entries == [winner, loser]
  expect deciding_criterion(winner, loser) == reason
}

test "the nearest ancestor's winner is inherited, if the property is" {
  ranking = Ranking.new([Entry { distance: 5, is_important: true }, Entry { distance: 2 }])
  expect ranking.responsible(is_inherited: true) == 0 and ranking.entries[0].distance == 2
  expect ranking.responsible(is_inherited: false) is none
  expect Ranking.new([]).responsible(is_inherited: true) is none
}

test "an ancestor's value is found without what's declared below it" {
  ranking =
    Ranking.new([Entry {}, Entry { distance: 1, effect: :takes_parents }, Entry { distance: 3 }])
  expect ranking.responsible(is_inherited: true, start: 1) == 2
  expect ranking.responsible(is_inherited: false, start: 1) is none
  expect ranking.responsible(is_inherited: true, start: 4) is none
}

test "inherit passes over what it beat, and goes up one level" {
  own = [Entry { rule: 1, effect: :takes_parents }, Entry {}]
  expect Ranking.new([own[0], own[1], Entry { distance: 1 }]).responsible(is_inherited: false) == 2
  expect Ranking.new([own[0], own[1], Entry { distance: 2 }]).responsible(is_inherited: false)
    is none
  expect Ranking.new([own[0], own[1]]).responsible(is_inherited: true) is none
}
