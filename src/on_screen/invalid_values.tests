// What the screens show of a declaration whose value is invalid.
import ./tester { Tester, body, down, first_columns, paragraph_page, title }

test "an invalid value is listed, and the rest of its rule applies" {
  var tester = Tester.at_paragraph(`p{color:green} p{color:bluish; font-weight:bold}`)
  expect tester.rows() == [
    "color: green ██ (1 left out)",
    "    ✓ green | (0,0,1) p | wins | page.html:1",
    "font-weight: bold",
    "    ✓ bold | (0,0,1) p | wins | page.html:1",
  ]
  expect tester.rows("u") == ["color:bluish | invalid value | page.html:1"]
}

test "an inherited value shows through invalid ones, even if they're important or inline" {
  page = paragraph_page(`body{color:green} p{color:#ff !important}`, `style="color:'red'"`)
  var tester = Tester.at("p", page)
  expect tester.rows()[..2] == ["color: green ██ (2 left out)", "  ↑ inherited from body"]
  frame = tester.press(down + "\r")
  expect title(frame) == "html › body" and body(frame)[0] == "color: green ██"
}

test "an invalid font sets none of its longhands" {
  var tester = Tester.at_paragraph(
    `p{font:bold 20px serif} p{font:12px} p{font-size:-1px; font-size:12; font-weight:1001}`
  )
  rows = tester.rows()
  expect rows.has("font-size: 20px (3 left out)") and rows.has("font-weight: bold (2 left out)")
  expect rows.has("font-family: serif (1 left out)")
  expect tester.rows("u").size == 4
}

test "a valid value competes, and so does one that isn't judged" {
  var tester = Tester.at_paragraph(`
    p{color:RebeccaPurple; color:#0F08; color:ButtonFace; color:rgb(1,2); font:caption;
    font-size:0; font-size:1.5REM; font-weight:550.5; font-style:oblique 10deg; width:bluish}
    `)
  rows = tester.rows()
  expect first_columns(rows[..5]) == [
    "color: rgb(1,2)",
    "    ✓ rgb(1,2)",
    "    ✗ ButtonFace",
    "    ✗ #0F08",
    "    ✗ RebeccaPurple",
  ]
  expect rows.has("font-size: 1.5REM") and rows.has("width: bluish")
  expect tester.rows("u") == []
}
