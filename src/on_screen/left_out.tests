// The mark on a property that something skipped might have set, and its “Left out” list.
import ./tester { Tester, down, escape, headings, paragraph_page, with_mark }

test "a skipped block is left out of the properties that it declares, and adds none" {
  var tester = Tester.at_paragraph(`
    p{color:red; font-family:G; top:0}
    @media screen{p{color:green} b{color:blue} @supports (top:0){p{font:12px serif}}}
    @font-face{font-family:F}
    `)
  expect headings(tester.rows())
    == ["color: red ██ (1 left out)", "font-family: G (1 left out)", "top: 0"]
  media = "@media screen | @media isn't supported | page.html:2"
  expect tester.rows("\r")[3..] == ["Left out, though they might have set color", media]
  expect tester.rows(escape + down + down + "\r")[4..] == [media]
}

test "an @import, the all shorthand and an unreadable link are left out of every property" {
  page = paragraph_page(
    `@import "x.css"; p{color:green; top:0} div{all:unset}`,
    after_style: "<link rel=stylesheet href=gone.css>",
  )
  var tester = Tester.at("p", page)
  expect headings(tester.rows()) == ["color: green ██ (3 left out)", "top: 0 (3 left out)"]
  expect tester.rows(each("", down + down) + "\r")[4..] == [
    `@import "x.css" | @import isn't supported | page.html:1`,
    "all:unset | the all shorthand isn't supported | page.html:1",
    "<link> gone.css | there are no files | page.html:1",
  ]
}

test "a sheet that's skipped for its media, and a steep angle, are left out" {
  page = paragraph_page(
    `p{color:red; top:0; font-style:oblique 90deg; font-style:oblique 0.3turn}`,
    after_style: `<style media="(min-width:1px)">p{color:green}</style>`,
  )
  var tester = Tester.at("p", page)
  expect headings(tester.rows())
    == ["color: red ██ (1 left out)", "font-style: oblique 90deg (1 left out)", "top: 0"]
  expect tester.rows("\r")[4..]
    == ["<style> | media=“(min-width:1px)” isn't supported | page.html:1"]
}

table Doubt           | css: Str                                        | count: Int {
  invalid_elsewhere   | `b { color: bluish }`                           | 0
  invalid_twice_over  | `html, body, p { color: bluish }`               | 1
  invalid_and_refused | `p:hover { color: bluish }`                     | 0
  malformed           | `p { color: red !ie; color }`                   | 0
  any_case            | `@MEDIA x { b { COLOR: red } }`                 | 1
  after_a_block       | `@media x { a { top: 0 } @page { top: 0 } ; b { c { top: 0 } color: red } }` | 1
  unclosed            | `@media x { b { color: red`                     | 1
  invalid_inside      | `@media x { b { color: bluish } }`              | 1
  only_in_a_head      | `@supports (color: red) { color:hover { top: 0 } }` | 0
  only_in_a_value     | `@media x { b { content: "; color: red"; --a: { color: red }; top: (; color: red) } }` | 0
  in_other_blocks     | `@media x { @keyframes a { to { color: red } } } @page { @media x { color: red } }` | 0
  no_block            | `@layer color; @namespace color; @charset "a";` | 0
  unread_for_media    | `</style><link rel=stylesheet media=print href=a.css><style>` | 1
  not_css_for_media   | `</style><style media=print type=text/less>p { color: red }` | 0
  hidden_for_media    | `</style><style media=print><!-- @page { color: red } -->` | 0
  import_for_media    | `</style><style media=print><![CDATA[<!-- @IMPORT "a"; -->]]>` | 1
  quoted_for_media    | `</style><style media=print>p { content: "@import" } /* @import */` | 0
}

test "only what declares a property is left out of it" {
  doubt = each(Doubt.all)
  var tester = Tester.at_paragraph("p \{ color: green } {doubt.css}")
  expect tester.rows()[0] == with_mark("color: green ██", doubt.count)
  expect tester.rows("\r").size == if doubt.count > 0 { 4 + doubt.count } else { 3 }
}

test "no value or name pushes the left-out mark off a narrow screen" {
  long = each("a", "字").repeat(each(25, 50, 53, 54, 55, 500))
  declaration = each("font-family: {long}", "--{long}: 0", "font: calc(1) {long} 1")
  var tester = Tester.at_paragraph("@import 'a'; p \{ {declaration} }")
  tester.session.resize((80, 24))
  expect tester.rows()[0].contains(" (1 left out)")
  expect tester.rows(down)[0].contains(" (1 left out)")
}
