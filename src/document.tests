// The page is named page.xht, and each sheet that it links to has one rule, for `linked`.
fn xhtml(source: Str) -> Document { parse("page.xht", source, _ => `linked {}`) }

// Each rule's location and selectors.
fn rules_of(loaded: Document) -> List<Text> {
  loaded.styles.rules.map(rule => {
    :selectors(list) = rule.subject else return rule.location.text()
    "{rule.location.text()} {list.map(selector => selector.text).join(", ")}"
  })
}

fn tags_of(loaded: Document) -> List<Text> { loaded.page.elements.map(element => element.tag) }

test "a sheet in XHTML has its references decoded, and its comments left out" {
  expect rules_of(xhtml(`<style>body &gt; p {}</style>`)) == ["page.xht:1 body > p"]
  expect rules_of(xhtml("<style><!--\nb \{}\n-->p \{}</style>")) == ["page.xht:3 p"]
  expect rules_of(xhtml(`<style>/* a */ <![CDATA[p {}]]></style>`)) == ["page.xht:1 p"]
}

test "in XHTML, a CDATA section holds no elements, and an iframe may" {
  expect tags_of(xhtml("<p><![CDATA[ a > <b>c</b> ]]></p>")) == ["p"]
  expect tags_of(xhtml(`<script><![CDATA["</script>"]]></script>`)) == ["script"]
  expect tags_of(xhtml("<iframe><p/></iframe>")) == ["iframe", "p"]
}

test "an xml-stylesheet instruction before the root is a link" {
  loaded = xhtml(`
    <?xml-stylesheet type="text/css" href="a.css"?>
    <?xml-stylesheet href="b.css" alternate="yes" title="B"?>
    <html><?xml-stylesheet href="c.css"?><style>p {}</style></html>
    `)
  expect rules_of(loaded) == ["a.css:1 linked", "page.xht:3 p"]
  expect loaded.styles.skipped.map(item => item.text) == ["<?xml-stylesheet> b.css"]
}
