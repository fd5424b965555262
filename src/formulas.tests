fn read(text: Str) -> Formula? { parse(tokens.read(text)) }

fn picked(text: Str) -> List<Int> {
  formula = read(text) else panic("it's malformed")
  List.filled_by(8, at => at + 1).filter(position => formula.picks(position))
}

test "An+B is read however CSS lets it be spelled" {
  (start, step) = each(("n", 1), ("+n", 1), ("-N", -1), ("0n", 0), ("+12N", 12), (`-3\6e `, -3))
  expect read(" {start} ") == Formula { step, offset: 0 }

  (sign, offset) = each(("+", 70), ("-", -70))
  (before, after) = (each("", " ", "/**/"), each("", " ", "/**/"))
  expect read("{start}{before}{sign}{after}070") == Formula { step, offset }
  expect read("{sign}70") == Formula { step: 0, offset }
}

test "anything else is malformed" {
  for text in `
    |2 n|+ 2n|+ 2|- n|+ n|--n|+-n|-+n|n 2|2n + -1|2n - +1|2n+-1|2n--1|2n- -1|2n- +1|2n+|2n-|2n -
    2.0|2.0n|1e1|1e1n|2n+1.0|2n-1e1|2n+1n|2n-1a|2n-1 1|2n-1+1|2n1|n\+1|2n*1|2m|2%|1+2n|nn|-|+|1,2
    +odd|-even|odd+1|odd even|'odd'|(2)|\32|calc(2)
    `.split_in(ascii_set("|\n")) {
    expect read(text) is none
  }
}

test "a formula picks An+B for each n from 0 up" {
  expect picked("ODD") == [1, 3, 5, 7] and picked("even") == [2, 4, 6, 8]
  for step in -9..=9 {
    for offset in -20..=20 {
      for position in 1..=12 {
        expect Formula { step, offset }.picks(position)
          == List.filled_by(40, n => step * n + offset).has(position)
      }
    }
  }
}

test "a number may be of any size" {
  huge = each("9223372036854775807", "9223372036854775808", "9".repeat(100))
  expect picked(each("{huge}", "-{huge}", "n+{huge}", "-n-{huge}", "{huge}n")) == []
  expect picked(each("-n+{huge}", "n-{huge}", "n - {huge}")).size == 8
  expect picked(each("{huge}n+3", "-{huge}n+3")) == [3]
}
