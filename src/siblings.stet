// Works out once where each element is among its siblings.
import ./page { Element }

// `previous` is the nearest element before this one that has the same parent.
pub spec fn is_previous(elements: [Element], at: Int, previous: Size?) -> Bool {
  element = elements.get(at) else return false
  match previous {
    none => every earlier in 0..at { elements[earlier].parent != element.parent }
    some(nearest) => nearest < at
      and elements[nearest].parent == element.parent
      and every between in nearest + 1..at { elements[between].parent != element.parent }
  }
}

pub fn previous_of(elements: [Element]) -> List<Size?> {
  claim result.size == elements.size
  claim every at, previous in result { is_previous(elements, at, previous) }

  var found = List<Size?>(), last_child = Map<Size?, Size>()
  for at, element in elements {
    found.push(last_child.get(element.parent))
    last_child[element.parent] = at
  }

  found
}
