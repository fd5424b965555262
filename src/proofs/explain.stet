// Lemmas that take what's proved of a ranking's positions to what standard.stet says of the page.
part of explain

// No two declarations have the same place in the source, so a complete ranking has no ties.
pub proof fn ranks_strictly(document: Document, lineage: [Size], contest: Contest) {
  require contest.is_complete(document, lineage)

  spec entries = contest.ranking.entries
  claim every entry: Entry {
    entries.has(entry) == competes(document, lineage, contest.property, entry)
  }

  claim contest.ranking.is_strict()
}

pub proof fn first_wins(document: Document, lineage: [Size], contest: Contest) {
  require contest.is_complete(document, lineage)

  spec entries = contest.ranking.entries
  claim every at, entry in entries {
    contest.ranking.is_winner(at) == wins(document, lineage, contest.property, entry)
  }

  ranks_strictly(document, lineage, contest)
}

proof fn passing_down_is_inheriting(
  document: Document,
  lineage: [Size],
  contest: Contest,
  distance: Int,
) {
  require contest.is_complete(document, lineage)
  claim contest.ranking.passes_down(distance, properties.is_inherited(contest.property))
    == standard.inherits(document, lineage, contest.property, distance)

  ranks_strictly(document, lineage, contest)
  first_wins(document, lineage, contest)
  if contest.ranking.entries.find_where(entry => entry.distance == distance) is some(first) {
    prove contest.ranking.is_winner(first)
    prove every at, entry in contest.ranking.entries {
      if entry.distance == distance and contest.ranking.is_winner(at) { at == first }
    }
  }
}

proof fn responsible_reaches(document: Document, lineage: [Size], contest: Contest, start: Size) {
  require contest.is_complete(document, lineage)

  spec is_inherited = properties.is_inherited(contest.property)
  claim every at, entry in contest.ranking.entries {
    contest.ranking.is_responsible(at, is_inherited, start)
      == reaches(document, lineage, contest.property, entry, start)
  }

  first_wins(document, lineage, contest)
  prove every distance: Size {
    contest.ranking.passes_down(distance, is_inherited)
      == standard.inherits(document, lineage, contest.property, distance)
  } by {
    passing_down_is_inheriting(document, lineage, contest, distance)
  }
}
