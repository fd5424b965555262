import ./samples
import ./wording

// The first column of the paragraph's rows about one property, with resets hidden.
fn listed(css: Str, property: Str) -> List<Text> {
  loaded = samples.document_of("<html><body><p>x</p></body></html>", css)
  rows = hide(loaded, 2, none, screens.rows_of(loaded, :element(2, none)))
  rows.filter(row => property_of(row) == property).map(row => {
    cell = wording.cells_of(loaded, row)[0]
    cell.runs.map(run => run.text).join("").trim() + (cell.mark?.text else "")
  })
}

test "a property that's only reset isn't listed, however many times and wherever that is" {
  css = each(
    `p{font:1em a}`,
    `html{font:1em a}`,
    `body{font:1em a; font:2em b} p{font:3em c; font:4em d}`,
    `html{font-weight:bold} body{font:1em a}`,
    `html{font:1em a} body{font-weight:inherit}`,
  )
  expect listed(css, "font-weight") == [] and listed(css, "font-size") != []
}

test "a reset that lost isn't listed" {
  expect listed(`p{font:1em a; font-weight:bold}`, "font-weight") == ["font-weight: bold", "✓ bold"]
  expect listed(`body{font:1em a} p{font-weight:bold}`, "font-weight")
    == ["font-weight: bold", "✓ bold"]
  expect listed(`body{font:1em a; font-weight:bold}`, "font-weight")
    == ["font-weight: bold", "↑ inherited from body", "✓ bold"]
}

test "a reset that won is still above what it beat" {
  expect listed(`p{font:2em b; font-weight:bold; font:1em a}`, "font-weight")
    == ["font-weight: normal", "✓ font: 1em a", "✗ bold"]
  expect listed(`body{font-weight:bold} p{font:1em a}`, "font-weight")
    == ["font-weight: normal", "✓ font: 1em a", "✗ bold  only inherited from body"]
}

test "a listed value that's inherited from a reset still leads to its ancestor" {
  expect listed(`body{font-weight:bold; font:1em a}`, "font-weight")
    == ["font-weight: normal", "↑ inherited from body", "✓ font: 1em a", "✗ bold"]
  expect listed(`body{background:red} p{background-size:inherit}`, "background-size")
    == ["background-size: auto", "✓ inherit", "↑ inherited from body", "✓ background: red"]
}

test "a property that never had a row under it stays listed" {
  expect listed(`body{color:inherit; font:1em a}`, "color") == ["color: its initial value"]
}

test "an unsupported selector keeps its warning on an element that it could match" {
  doubt = each(`p:hover{font-weight:bold}`, `b, :not(:hover){font:bold 1em b}`)
  expect listed(`body{font:1em a}` + doubt, "font-weight")
    == ["font-weight: normal (1 left out)", "↑ inherited from body", "✓ font: 1em a"]
  expect listed(`body{font:1em a} p:hover{font:2em b}`, "font-size")[0]
    == "font-size: 1em (1 left out)"
}

test "nothing else that's left out keeps a property listed" {
  doubt = each(
    `p:hover{font:2em b}`,
    `body:hover{font-weight:bold}`,
    `p:hover, p:bogus{font-weight:bold}`,
    `p{font-weight:bogus}`,
    `@media print{p{font-weight:bold}}`,
    `@import "a";`,
  )
  expect listed(`body{font:1em a}` + doubt, "font-weight") == []
}
