// How a selector such as `[lang|=en i]` compares an attribute's value.
import ./page

// `sign` is what's written before the `=`.
pub table Operator | sign: Char? {
  equals           | none
  has_word         | '~'
  has_language     | '|'
  starts_with      | '^'
  ends_with        | '$'
  contains         | '*'
}

pub data Comparison { operator: Operator = :equals, value: Text, ignores_case: Bool = false }

// CSS's definitions. Only the splitting into words is shared with the code.
spec fn is_accepted(own: Str, operator: Operator, wanted: Str) -> Bool {
  is_at_start = appears_at(own, wanted, 0)
  match operator {
    :equals => own == wanted
    :has_language => own == wanted or (is_at_start and own.get(wanted.size) == '-')
    :has_word => wanted.size > 0 and page.words_of(own).has(wanted)
    :starts_with => wanted.size > 0 and is_at_start
    :ends_with => wanted.size > 0 and appears_at(own, wanted, own.size - wanted.size)
    :contains => wanted.size > 0 and any at in 0..own.size { appears_at(own, wanted, at) }
  }
}

fn compare(own: Str, operator: Operator, wanted: Str) -> Bool {
  claim result == is_accepted(own, operator, wanted)

  match operator {
    :equals => own == wanted
    :has_language =>
      own.strip_prefix(wanted) is some(rest) and (rest.is_empty() or rest.starts_with("-"))
    _ if wanted.is_empty() => false
    :has_word => page.words_of(own).has(wanted)
    :starts_with => own.starts_with(wanted)
    :ends_with => own.ends_with(wanted)
    :contains => own.contains(wanted)
  }
}

pub fn Comparison.accepts(self, own: Str) -> Bool {
  claim if @ignores_case {
    result == is_accepted(own.lower_ascii(), @operator, @value.lower_ascii())
  } else {
    result == is_accepted(own, @operator, @value)
  }

  if not @ignores_case { return compare(own, @operator, @value) }
  compare(own.lower_ascii(), @operator, @value.lower_ascii())
}
