// How a selector such as `[lang|=en i]` compares an attribute's value.
import ./page

// `sign` is what's written before the `=`.
pub table Operator | sign: Char? {
  equals           | none
  has_word         | '~'
  has_language     | '|'
  starts_with      | '^'
  ends_with        | '$'
  contains         | '*'
}

pub data Comparison { operator: Operator = :equals, value: Text, ignores_case: Bool = false }

fn compare(own: Str, operator: Operator, wanted: Str) -> Bool {
  match operator {
    :equals => own == wanted
    :has_language =>
      own.strip_prefix(wanted) is some(rest) and (rest.is_empty() or rest.starts_with("-"))
    _ if wanted.is_empty() => false
    :has_word => page.words_of(own).has(wanted)
    :starts_with => own.starts_with(wanted)
    :ends_with => own.ends_with(wanted)
    :contains => own.contains(wanted)
  }
}

pub fn Comparison.accepts(self, own: Str) -> Bool {
  if not @ignores_case { return compare(own, @operator, @value) }
  compare(own.lower_ascii(), @operator, @value.lower_ascii())
}
