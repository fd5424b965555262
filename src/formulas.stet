// CSS's An+B, which says which positions a selector such as `:nth-child(2n+1)` picks.
import ./tokens { Kind, Token }

pub data Formula { step: Int, offset: Int }

// CSS's definition: it's An+B for some n from 0 up. No larger n than these can be needed.
pub spec fn Formula.gives(self, position: Int) -> Bool {
  any n in 0..=max(position - @offset, @offset - position) { @step * n + @offset == position }
}

pub fn Formula.picks(self, position: Int) -> Bool {
  claim result == @gives(position)

  (step, distance) = (i128(@step), i128(position) - i128(@offset))
  if step == 0 { distance == 0 } else { distance % step == 0 and distance / step >= 0 }
}

// Digits, perhaps after a sign. As CSS asks, one that we can't hold is the nearest that we can.
fn integer(text: Str) -> Int? {
  digits = text.strip_prefix("+") else text.trim_prefix("-")
  if digits.is_empty() or not digits.bytes.all(byte => byte.is_digit()) { return none }
  text.to_int() else if text.starts_with("-") { Int.min_value() } else { Int.max_value() }
}

// Reads B. In `2n-1` and `2n- 1`, some of it is `glued` to the n, in the same token.
fn offset_of(glued: Str, after: [Kind]) -> Int? {
  match after.filter(kind => kind is not :space) {
    [] if glued.is_empty() => 0
    [] if glued.starts_with("-") => integer(glued)
    [:number(digits)] if glued == "-" => integer("-{digits}")
    [:number(signed)] if glued.is_empty() and not signed[0].is_digit() => integer(signed)
    [:symbol(sign), :number(digits)] if glued.is_empty() and sign is '+' | '-' =>
      integer("{sign}{digits}")
    else => none
  }
}

// `unit` is the word that begins with the n.
fn with_step(step: Int, unit: Str, after: [Kind]) -> Formula? {
  lower = unit.lower_ascii()
  Formula { step, offset: try offset_of(try lower.strip_prefix("n"), after) }
}

// Returns none if it's malformed.
pub fn parse(written: [Token]) -> Formula? {
  kinds = tokens.trim(written).map(token => token.kind)
  match kinds {
    [:name(name)] if name.equals_no_case_ascii("odd") => Formula { step: 2, offset: 1 }
    [:name(name)] if name.equals_no_case_ascii("even") => Formula { step: 2, offset: 0 }
    [:number(offset)] => Formula { step: 0, offset: try integer(offset) }
    [:dimension(step, unit), ..] => with_step(try integer(step), unit, kinds[1..])
    [:symbol('+'), :name(unit), ..] => with_step(1, unit, kinds[2..])
    [:name(name), ..] if name.starts_with("-") => with_step(-1, name[1..], kinds[1..])
    [:name(unit), ..] => with_step(1, unit, kinds[1..])
    else => none
  }
}
