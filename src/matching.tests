import random
import ./crowds
import ./html_reader
import ./model { World }
import ./samples { list_page }
import ./selector_parser
import ./xml_reader

const sample = `
  <html id=html>
    <div id=outer class="box wide" lang=en>
      <section id=section><div id=inner class=boxed><p id=deep class=Note></p></div></section>
      <p id=shallow hidden></p>
    </div>
  </html>
  `

// Returns the ids of the elements that are matched, or the tag of one that has none.
fn found(selector: Str, source: Str = sample) -> Text {
  tree = html_reader.parse(source)
  select(tree, selector_parser.parse(selector))
    .map(at => tree.elements[at].attribute("id") else tree.elements[at].tag)
    .join(" ")
}

test "each kind of condition matches what it should" {
  expect found("*") == "html outer section inner deep shallow"
  expect found("P") == "deep shallow" and found(":root") == "html"
  expect found("#inner") == "inner" and found("#INNER") == ""
  expect found(".box") == "outer" and found(".Note") == "deep" and found(".note") == ""
  expect found("[hidden]") == "shallow"
    and found("[lang=en]") == "outer"
    and found("[lang=e]") == ""
  expect found("div.wide.box") == "outer" and found("div.box.boxed") == ""
}

test "a child is one level down, and a descendant is any number" {
  expect found(".box p") == "deep shallow" and found(".box > p") == "shallow"
  expect found("div div") == "inner" and found("p p") == "" and found("* html") == ""

  // The nearest div above #deep isn't a child of html, but a farther one is.
  expect found("html > div p") == "deep shallow"
}

test "only elements are siblings" {
  expect found(".x+li", list_page) == "b d" and found("#b ~ li", list_page) == "c d"
  expect found("h1 ~ * > li + li a", list_page) == "e" and found("h1 ~ p", list_page) == "f"
  expect found("h1 + p, li ~ a, li + p, * ~ html", list_page) == ""

  // The nearest li before #d doesn't follow #a, but a farther one does.
  expect found("#a + li ~ li", list_page) == "c d"
}

test "a position counts elements, or just those of one type, from either end" {
  expect found("li:nth-child(odd)", list_page) == "a c"
  expect found("li:nth-child(-n + 2)", list_page) == "a b"
  expect found("li:nth-last-child(3n+1)", list_page) == "a d"
  expect found("body > :only-of-type", list_page) == "h1 ul f"
  expect found(":only-child", list_page) == "html e"
}

test "logic takes whole selectors, whose steps may be outside the rest of the selector" {
  expect found("li:not(.q, ul > #b)", list_page) == "a c d"
  expect found("ul :is(h1 + * > .x + li, body a)", list_page) == "b d e"
  expect found(":where(#a, #c) ~ :not(:not(:empty), .x)", list_page) == "b"
  expect found(":is(), :where(:bogus, li::before)", list_page) == ""
  expect found("li:not(:is())", list_page) == "a b c d"
}

test "a list matches each element once, and an unsupported selector adds nothing" {
  expect found("p, #deep, section") == "section deep shallow"
  expect found("p:hover, div || p, p:not(a:hover), section") == "section"
}

test "a selector that would make a backtracking matcher hang is quick" {
  nested = "<div>".repeat(200) + "</div>".repeat(200)
  expect found("p " + "div ".repeat(50), nested) == ""
  expect found("p ~ " + "b ~ ".repeat(50) + "b", "<p>" + "<b/>".repeat(200) + "</p>") == ""
  expect found(":is(div ".repeat(32) + "p div" + ") div".repeat(32), nested) == ""
  expect found("div :not(".repeat(32) + "p" + ")".repeat(32) + ":is(p *)", nested) == ""
}

test "names match in any case, even in SVG, and only the first of two attributes counts" {
  source = `<svg id=a viewBox=b><linearGradient ID=c Class=d class=e x=1 X=2 /></svg>`
  expect found("[viewbox], LINEARgradient", source) == "a c" and found("[viewBox=b]", source) == "a"
  expect found(".d[x='1']", source) == "c" and found(".e, [x='2'], [viewbox=B]", source) == ""
}

test "an empty value is a value, and a class is a whole word" {
  source = "<p id=a><b id=b x class='c\td\ne'></b><i id=c x=' ' class='c\u{a0}d'></i></p>"
  expect found("[x]", source) == "b c" and found("[x='']", source) == "b"
  expect found(".c", source) == "b" and found(".d.e", source) == "b"
}

test "a link is an a or an area that has an href" {
  source = "<p id=a href=a><a id=b href></a><a id=c name=a></a><AREA id=d HREF=a><link href=a></p>"
  expect found(each(":link", ":ANY-link"), source) == "b d" and found(":link", list_page) == "e"
}

table Content   | source: Str                      | in_html: Bool | in_xml: Bool {
  nothing       | "<p/>"                           | true          | true
  comments      | "<p><!-- a\n b --><?c\n?></p>"   | true          | true
  empty_section | "<p><![CDATA[]]></p>"            | true          | true
  section       | "<p><![CDATA[ ]]></p>"           | true          | false
  space         | "<p> </p>"                       | false         | false
  reference     | "<p>&#32;</p>"                   | false         | false
  line          | "<textarea>\n</textarea>"        | false         | false
  invisible     | "<p>\u{feff}</p>"                | false         | false
  child         | "<p><br/></p>"                   | false         | false
  sheet         | "<style><!--\n--></style>"       | false         | true
  template      | "<template>a<b>c</b></template>" | true          | true
}

test "an element is empty if it has no child element and no text" {
  content = each(Content.all)
  empty = selector_parser.parse(":empty")
  expect select(html_reader.parse(content.source), empty).has(0) == content.in_html
  expect select(xml_reader.parse(content.source), empty).has(0) == content.in_xml
  expect found("li:empty", list_page) == "b"
}

test "an attribute's value is compared by its operator and its flag" {
  expect found(each("[class~=y]", "[title|=en]", "[title*=n-G s]"), list_page) == "a"
  expect found("[title|=en i]", list_page) == "a b"
  expect found(`[href$=".pdf" i]`, list_page) == "e"
  expect found(each(`[href$=".pdf"]`, `[href$=".pdf" s]`, `[title^=""]`), list_page) == ""
}

test "the flag i ignores only ASCII case" {
  expect found("[x=aÉ i]", "<p><b id=a x=AÉ></b><b id=b x=aé></b></p>") == "a"
}

// Every text of up to `size` of these characters.
fn texts_up_to(size: Int) -> List<Text> {
  if size == 0 { return [""] }
  longer = texts_up_to(size - 1).flat_map(start => ["a", "A", "-", " "].map(end => start + end))
  longer + [""]
}

// CSS's definitions, by the places where `wanted` occurs.
fn is_accepted(own: Str, sign: Str, wanted: Str) -> Bool {
  for start in 0..=own.size - wanted.size {
    end = start + wanted.size
    if own[start..end] != wanted { continue }
    (is_first, is_last) = (start == 0, end == own.size)
    is_in_place = match sign {
      "" => is_first and is_last
      "|" => is_first and (is_last or own[end] == '-')
      "~" => wanted != ""
        and not wanted.has(' ')
        and (is_first or own[start - 1] == ' ')
        and (is_last or own[end] == ' ')
      "^" => wanted != "" and is_first
      "$" => wanted != "" and is_last
      else => wanted != ""
    }

    if is_in_place { return true }
  }

  false
}

test "each operator accepts just the values that CSS says, among all short ones" {
  (sign, flag) = (each("", "|", "~", "^", "$", "*"), each("", "s", "i"))
  values = texts_up_to(4)
  tree = html_reader.parse("<p>" + values.map(value => "<b x='{value}'/>").join("") + "</p>")
  for wanted in texts_up_to(2) {
    expected = values.filter(own => if flag == "i" {
      is_accepted(own.lower_ascii(), sign, wanted.lower_ascii())
    } else {
      is_accepted(own, sign, wanted)
    })

    matched = select(tree, selector_parser.parse("[x{sign}='{wanted}'{flag}]"))
    expect matched.map(at => values[at - 1]) == expected
  }
}

test "a selector matches what the model's does, on the whole page and along each lineage" (
  seed: u64,
) {
  var rng = random.new(seed)
  world = World.new(crowds.bare_plan(edit rng))
  tree = html_reader.parse(world.files["page.html"])
  for _ in 0..30 {
    pattern = crowds.pattern(edit rng, depth: 3)
    list = selector_parser.parse(pattern.text())
    expected = world.everyone().filter(at => world.matches(pattern, at))
    expect select(tree, list) == expected
    for at in world.everyone() {
      lineage = tree.lineage(at)
      expect along(tree, list[0], lineage) == lineage.map(member => expected.has(member))
    }
  }
}

test "logic matches just what its list does, or just the others, unless it's unsupported" (
  seed: u64,
) {
  var rng = random.new(seed)
  world = World.new(crowds.bare_plan(edit rng))
  tree = html_reader.parse(world.files["page.html"])
  for _ in 0..10 {
    text =
      List.filled_by(rng.between(1, 3), _ => crowds.pattern(edit rng, depth: 2).text()).join(", ")
    list = selector_parser.parse(text)
    matched = select(tree, list)
    [either, quietly, neither] = selector_parser.parse(
      ":is({text}), :where({text}), :is(:not({text}))"
    ) else panic("there are three selectors")
    if list.all(selector => selector.form is :supported(_)) {
      expect select(tree, [either]) == matched and select(tree, [quietly]) == matched
      expect select(tree, [neither]) == world.everyone().filter(at => not matched.has(at))
    } else {
      expect select(tree, selector_parser.parse(":not({text})")) == []
    }
  }
}

test "an unsupported selector could match wherever it would if the user hovered" (seed: u64) {
  var rng = random.new(seed)
  tree = html_reader.parse(World.new(crowds.bare_plan(edit rng)).files["page.html"])
  for _ in 0..30 {
    text = crowds.pattern(edit rng, depth: 2).text()
    unsupported = selector_parser.parse(text + ":hover")[0]
    known = text.replace(":hover", [":is(*)", ":is()", ":first-child"][rng.below(3)])
    for at in select(tree, selector_parser.parse(known)) {
      expect could_match(tree.elements[at], unsupported.outline)
    }
  }
}
