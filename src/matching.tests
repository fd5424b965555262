import ./page as pages

const sample = `
  <html id=html>
    <div id=outer class="box wide" lang=en>
      <section id=section><div id=inner class=boxed><p id=deep class=Note></p></div></section>
      <p id=shallow hidden></p>
    </div>
  </html>
  `

// Returns the ids of the elements that are matched.
fn found(selector: Str, source: Str = sample) -> Text {
  tree = pages.parse(source)
  select(tree, selectors.parse(selector))
    .map(at => tree.elements[at].attribute("id") else "?")
    .join(" ")
}

test "each kind of condition matches what it should" {
  expect found("*") == "html outer section inner deep shallow"
  expect found("P") == "deep shallow" and found(":root") == "html"
  expect found("#inner") == "inner" and found("#INNER") == ""
  expect found(".box") == "outer" and found(".Note") == "deep" and found(".note") == ""
  expect found("[hidden]") == "shallow"
    and found("[lang=en]") == "outer"
    and found("[lang=e]") == ""
  expect found("div.wide.box") == "outer" and found("div.box.boxed") == ""
}

test "a child is one level down, and a descendant is any number" {
  expect found(".box p") == "deep shallow" and found(".box > p") == "shallow"
  expect found("div div") == "inner" and found("p p") == "" and found("* html") == ""

  // The nearest div above #deep isn't a child of html, but a farther one is.
  expect found("html > div p") == "deep shallow"
}

test "a list matches each element once, and an unsupported selector adds nothing" {
  expect found("p, #deep, section") == "section deep shallow"
  expect found("p:hover, div + p, p:not(a), section") == "section"
}

test "a selector that would make a backtracking matcher hang is quick" {
  nested = "<div>".repeat(200) + "</div>".repeat(200)
  expect found("p " + "div ".repeat(50), nested) == ""
}

test "names match in any case, even in SVG, and only the first of two attributes counts" {
  source = `<svg id=a viewBox=b><linearGradient ID=c Class=d class=e x=1 X=2 /></svg>`
  expect found("[viewbox], LINEARgradient", source) == "a c" and found("[viewBox=b]", source) == "a"
  expect found(".d[x='1']", source) == "c" and found(".e, [x='2'], [viewbox=B]", source) == ""
}

test "an empty value is a value, and a class is a whole word" {
  source = "<p id=a><b id=b x class='c\td\ne'></b><i id=c x=' ' class='c\u{a0}d'></i></p>"
  expect found("[x]", source) == "b c" and found("[x='']", source) == "b"
  expect found(".c", source) == "b" and found(".d.e", source) == "b"
}
