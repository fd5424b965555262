// Works out once where each element is among its siblings.
import ./page { Element }

// `previous` is the nearest element before this one that has the same parent.
pub spec fn is_previous(elements: [Element], at: Int, previous: Size?) -> Bool {
  element = elements.get(at) else return false
  match previous {
    none => every earlier in 0..at { elements[earlier].parent != element.parent }
    some(nearest) => nearest < at
      and elements[nearest].parent == element.parent
      and every between in nearest + 1..at { elements[between].parent != element.parent }
  }
}

pub fn previous_of(elements: [Element]) -> List<Size?> {
  claim result.size == elements.size
  claim every at, previous in result { is_previous(elements, at, previous) }

  var found = List<Size?>(), last_child = Map<Size?, Size>()
  for at, element in elements {
    invariant every done in 0..at {
      last_child.get(elements[done].parent) is some(last) and done <= last
    }

    invariant every parent, last in last_child { last < at and elements[last].parent == parent }

    found.push(last_child.get(element.parent))
    last_child[element.parent] = at
  }

  found
}

// Which siblings a position counts, and which end it counts them from.
pub type Among = children | of_type
pub type End = first | last

// An element's position from each end, beginning at 1.
pub data Rank { from_first: Int, from_last: Int }

spec fn is_peer(other: Element, element: Element, among: Among) -> Bool {
  other.parent == element.parent and (among is :children or other.tag == element.tag)
}

// One more than the number of peers between the element and that end.
pub spec fn position_of(elements: [Element], at: Int, among: Among, end: End) -> Int {
  element = elements.get(at) else return 0
  match end {
    :first => 1 + elements[..at].count(other => is_peer(other, element, among))
    :last => 1 + elements[at + 1..].count(other => is_peer(other, element, among))
  }
}

pub spec fn are_ranks(ranks: [Rank], elements: [Element], among: Among) -> Bool {
  ranks.size == elements.size and every at, rank in ranks {
    rank.from_first == position_of(elements, at, among, :first)
      and rank.from_last == position_of(elements, at, among, :last)
  }
}

// Peers have the same group.
type Group = (Size?, Text)

fn group_of(element: Element, among: Among) -> Group {
  (element.parent, if among is :of_type { element.tag } else { "" })
}

pub fn ranks_of(elements: [Element], among: Among) -> List<Rank> {
  claim are_ranks(result, elements, among)

  var sizes = Map<Group, Int>(), positions = List<Int>()
  for at, element in elements {
    invariant every group: Group {
      (sizes.get(group) else 0) == elements[..at].count(other => group_of(other, among) == group)
    }

    invariant positions.size == at
    invariant every done, position in positions {
      position == position_of(elements, done, among, :first)
    }

    edit size = sizes.get_or_insert(group_of(element, among), 0)
    size += 1
    positions.push(size)
  }

  List.filled_by(elements.size, at => Rank {
    from_first: positions[at],
    from_last: sizes[group_of(elements[at], among)] - positions[at] + 1,
  })
}
