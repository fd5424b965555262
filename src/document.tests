import ./page_builder { NotWellFormed }

// The page is named page.xht, and each sheet that it links to has one rule, for `linked`.
fn xhtml(source: Str) -> Document { parse("page.xht", source, _ => `linked {}`) }

// Each rule's location and selectors.
fn rules_of(loaded: Document) -> List<Text> {
  loaded.styles.rules.map(rule => {
    :selectors(list) = rule.subject else return rule.location.text()
    "{rule.location.text()} {list.map(selector => selector.text).join(", ")}"
  })
}

fn tags_of(loaded: Document) -> List<Text> { loaded.page.elements.map(element => element.tag) }

test "a sheet in XHTML has its references decoded, and its comments left out" {
  expect rules_of(xhtml(`<style>body &gt; p {}</style>`)) == ["page.xht:1 body > p"]
  expect rules_of(xhtml("<style><!--\nb \{}\n-->p \{}</style>")) == ["page.xht:3 p"]
  expect rules_of(xhtml(`<style>/* a */ <![CDATA[p {}]]></style>`)) == ["page.xht:1 p"]
}

test "in XHTML, a CDATA section holds no elements, and an iframe may" {
  expect tags_of(xhtml("<p><![CDATA[ a > <b>c</b> ]]></p>")) == ["p"]
  expect tags_of(xhtml(`<script><![CDATA["</script>"]]></script>`)) == ["script"]
  expect tags_of(xhtml("<iframe><p/></iframe>")) == ["iframe", "p"]
}

test "an xml-stylesheet instruction before the root is a link" {
  loaded = xhtml(`
    <?xml-stylesheet type="text/css" href="a.css"?>
    <?xml-stylesheet href="b.css" alternate="yes" title="B"?>
    <html><?xml-stylesheet href="c.css"?><style>p {}</style></html>
    `)
  expect rules_of(loaded) == ["a.css:1 linked", "page.xht:3 p"]
  expect loaded.styles.skipped.map(item => item.text) == ["<?xml-stylesheet> b.css"]
}

test "the page's name says whether it's XHTML" {
  source = "<?xml version='1.0'?><style>a &gt; b \{}</style>"
  (name, selector) = each(("a.XHTML", "a > b"), ("a.svg", "a > b"), ("a.html", "a &gt; b"))
  expect rules_of(parse(name, source, _ => "")) == ["{name}:1 {selector}"]
}

test "XHTML may have a byte order mark and a doctype, but has to close all that it opens" {
  prolog = "\u{feff}<?xml-stylesheet href='a.css'?><!DOCTYPE html [<!ENTITY a 'b'>]>"
  expect rules_of(xhtml("{prolog}<html>&nbsp;</html>")) == ["a.css:1 linked"]
  unclosed = each("<br>", "<!-- a", "<![CDATA[ a", "<?a >")
  expect xhtml("<html>{unclosed}</html>") fails NotWellFormed { line: 1, .. }
}

test "in XHTML, markup inside a doctype makes no elements" {
  subset = each(`<!ENTITY a "<b>x</b>">`, `<!ENTITY a "<b/><i/>">`, `<!-- x > <p> -->`)
  expect tags_of(xhtml("<!DOCTYPE html [{subset}]><html><p>x</p></html>")) == ["html", "p"]
}

fn lines_of_declarations(source: Str, linked: Str = "") -> List<Int> {
  rules = parse("page.html", source, _ => linked).styles.rules
  rules.flat_map(rule => rule.declarations.map(declaration => declaration.line))
}

test "a style attribute is located on its own line, and a lone CR ends one" {
  expect lines_of_declarations("<p\n  class=a\n  style='color: red'></p>") == [3]
  expect lines_of_declarations("<link rel=stylesheet>", "p \{\r  top: 0\r}") == [2]
}

// Most of these mean something special to HTML, and none does to XML.
type HtmlTag = p | style | script | title | textarea | iframe | noframes | br | svg

// The ends of each range of characters that a name can begin with, from XML 1.0 (2.3).
const name_starts: List<Char> = (
  ":_AZaz\u{c0}\u{d6}\u{d8}\u{f6}\u{f8}\u{2ff}\u{370}\u{37d}\u{37f}\u{1fff}"
    + "\u{200c}\u{200d}\u{2070}\u{218f}\u{2c00}\u{2fef}\u{3001}\u{d7ff}\u{f900}\u{fdcf}\u{fdf0}\u{fffd}"
    + "\u{10000}\u{effff}"
).char_list()

const name_chars: List<Char> = name_starts + "-.09\u{b7}\u{300}\u{36f}\u{203f}\u{2040}".char_list()

type XmlTag = known(HtmlTag) | made_up(first: u8, rest: List<u8>)

fn XmlTag.name(self) -> Text {
  match self {
    :known(tag) => tag.name
    :made_up(first, rest) => "{name_starts[first % name_starts.size]}"
      + rest.map(each => "{name_chars[each % name_chars.size]}").join("")
  }
}

table Words | text: Str {
  plain     | "a é"
  angles    | "a > b < c"
  reference | "&amp;"
  start_tag | "<b>"
  end_tags  | "</script></style></title>"
  comment   | "<!-- a -->"
}

type Spelling = by_name | by_number | cdata

fn spelled(text: Str, spelling: Spelling) -> Text {
  match spelling {
    :by_name => text.replace("&", "&amp;").replace("<", "&lt;").replace(">", "&gt;")
    :by_number => text.char_list().map(char => "&#{Int(char)};").join("")
    :cdata => "<![CDATA[{text}]]>"
  }
}

type XmlStep =
  | open(XmlTag)
  | empty(XmlTag)
  | close
  | text(Words, Spelling)
  | comment(Words)
  | instruction(Words)

// What a doctype may hold. Each _ stands for some of `Trap`.
table Declared  | text: Str {
  entity        | `<!ENTITY a "'_">`
  single_quoted | `<!ENTITY b '"_'>`
  parameter     | `<!ENTITY % c SYSTEM "_">`
  element       | `<!ELEMENT a (#PCDATA|b)*>`
  attributes    | `<!ATTLIST unused b CDATA "]>">`
  comment       | `<!-- " _ -->`
  instruction   | `<?note ' _?>`
}

table Trap  | text: Str {
  ends      | "]>"
  opens     | "["
  start_tag | "<b>"
  empty_tag | "><b/>"
  end_tag   | "></b>"
  section   | "><![CDATA["
}

data Doctype { address: Trap?, subset: List<(Declared, Trap)>? }

fn Doctype.text(self) -> Text {
  var text = "<!DOCTYPE html"
  if @address is some(trap) { text.add(" SYSTEM '{trap.text}'") }
  if @subset is some(subset) {
    text.add(
      " [{subset.map(((declared, trap)) => declared.text.replace("_", trap.text)).join("")} ]"
    )
  }

  text + ">"
}

test "an XHTML page has the elements and the text that were written, however they're spelled" (
  doctype: Doctype?,
  root: XmlTag,
  steps: List<XmlStep>,
) {
  var source = "{doctype?.text() else ""}<{root.name()}>"
  var open: List<(Size, XmlTag)> = [(0, root)]
  var written: List<Element> = [Element { tag: root.name().lower_ascii() }]
  for step in steps {
    (inner, inner_tag) = open[open.size - 1]
    match step {
      :open(tag) | :empty(tag) => {
        source.add(if step is :open(_) { "<{tag.name()}>" } else { "<{tag.name()}/>" })
        written.push(Element { tag: tag.name().lower_ascii(), parent: inner, depth: open.size })
        written[inner].is_empty = false
        if step is :open(_) { open.push((written.size - 1, tag)) }
      }
      :close => if open.size > 1 {
        source.add("</{inner_tag.name()}>")
        _ = open.pop()
      }
      :text(words, spelling) => {
        source.add(spelled(words.text, spelling))
        written[inner].text.add(words.text)
        written[inner].is_empty = false
      }
      :comment(words) => source.add("<!--{words.text.replace("--", "")}-->")
      :instruction(words) => source.add("<?note {words.text}?>")
    }
  }

  for (_, tag) in open.reversed() { source.add("</{tag.name()} >") }
  expect xhtml(source).page.elements == written
}

test "in XHTML, a < begins a tag just if a name follows it" {
  for char in name_starts { expect tags_of(xhtml("<p>a<{char}/></p>")).size == 2 }
  others = " -.9;@[^`\{\u{bf}\u{d7}\u{f7}\u{300}\u{36f}\u{37e}\u{2000}\u{200b}\u{200e}\u{206f}"
    + "\u{2190}\u{2bff}\u{2ff0}\u{3000}\u{e000}\u{f8ff}\u{fdd0}\u{fdef}\u{fffe}\u{f0000}"
  for char in others.chars { expect tags_of(xhtml("<p>a<{char}/></p>")) == ["p"] }
}

// Some of these differ only in case, which makes them different attributes in XML.
table XmlAttribute | text: Str {
  title            | "title"
  upper_title      | "TITLE"
  mixed_title      | "Title"
  prefixed         | "xml:lang"
  accented         | "_é"
}

// Each is some of a value as it's written, and what XML 1.0 (3.3.3) reads that as.
table Literal       | written: Str              | read: Str {
  space             | " "                       | " "
  tab               | "\t"                      | " "
  lf                | "a\n"                     | "a "
  cr_lf             | "\r\n"                    | " "
  cr                | "\r"                      | " "
  markup            | "/>= é"                   | "/>= é"
  other_breaks      | "\u{85}\u{2028}\u{feff}"  | "\u{85}\u{2028}\u{feff}"
  named             | "&lt;&gt;&quot;&apos;"    | "<>\"'"
  escaped_reference | "&amp;#10;&#38;lt;"       | "&#10;&lt;"
  references        | "&#9;&#13;&#10;&#x1F600;" | "\t\r\n\u{1f600}"
}

type Code = u8 where it >= 32
type ValuePart = literal(Literal) | decimal(Code) | hex(Code)

// Returns the value as it's written, and as it should be read.
fn value_of(parts: [ValuePart]) -> (Text, Text) {
  var written = "", read = ""
  for part in parts {
    written.add(match part {
      :literal(literal) => literal.written
      :decimal(code) => "&#0{code};"
      :hex(code) => "&#x{Int(code).hex(2)};"
    })

    match part {
      :literal(literal) => read.add(literal.read)
      :decimal(code) | :hex(code) => read.push_char(Char(code))
    }
  }

  (written, read)
}

test "an XHTML element has the attribute values that XML gives it" (
  drawn: Map<XmlAttribute, List<ValuePart>>,
  gap: Gap,
) {
  quote = each(`"`, "'")
  var source = "<p", expected = List<(Text, Text)>()
  for name, parts in drawn {
    (written, read) = value_of(parts)
    source.add("{gap.text}{name.text}{gap.text}={gap.text}{quote}{written}{quote}")
    expected.push((name.text.lower_ascii(), read))
  }

  expect xhtml("{source}/>").page.elements[0].attributes.sorted() == expected.sorted()
}

test "in XHTML, an attribute that's repeated exactly has its first value" {
  expect xhtml("<p a='1' A='2' a='3'/>").page.elements[0].attributes == [("a", "1"), ("a", "2")]
}

test "in XHTML, a number is the same character in an attribute and in text" {
  code = u8(each(32..256))
  element = xhtml("<p title='&#{code};'>&#x{Int(code).hex(2)};</p>").page.elements[0]
  expect element.attribute("title") == "{Char(code)}" and element.text == "{Char(code)}"
}

test "in XHTML, a style attribute's declarations are on the file's lines, whatever precedes them" (
  comments: List<List<ValuePart>>,
) {
  var source = "<p\nSTYLE='' style='", lines = List<Int>()
  for parts in comments {
    // No * is left in the comment to end it early.
    written = value_of(parts).0.replace("&#042;", "").replace("&#x2a;", "")
    source.add("/*{written}*/top: 0;")
    lines.push(source.replace("\r\n", "\n").replace("\r", "\n").count("\n") + 1)
  }

  declarations = xhtml("{source}'/>").styles.rules[0].declarations
  expect declarations.map(declaration => declaration.line) == lines
}

type Title = light | dark

table Kind    | start_tag: Str                        | is_used: Bool {
  style       | "style"                               | true
  link        | "link rel=stylesheet"                 | true
  typed_link  | "link rel=stylesheet type='Text/CSS ;charset=utf-8'" | true
  typed_style | "style type='text/css;charset=utf-8'" | false
  not_css     | "link rel=stylesheet type=text/less"  | false
  alternate   | "link rel='alternate stylesheet'"     | false
  disabled    | "link rel=stylesheet disabled"        | false
  icon        | "link rel=icon"                       | false
}

test "a page uses its untitled sheets and those with the first title, and lists the others" (
  drawn: List<(Kind, Title?)>,
) {
  var source = "<html>", chosen: Title? = none, used = List<Text>(), listed = List<Int>()
  for at, (kind, title) in drawn {
    line = at + 2
    source.add("\n<{kind.start_tag} href={line} title='{title?.name else ""}'>")
    is_style = kind is :style | :typed_style
    if is_style { source.add(`p {}</style>`) }

    if kind.is_used and chosen is none { chosen = title }
    if kind.is_used and (title is none or title == chosen) {
      used.push(if is_style { "page.html:{line} p" } else { "{line}:1 linked" })
    } else if kind is not :icon {
      listed.push(line)
    }
  }

  loaded = parse("page.html", "{source}</html>", _ => `linked {}`)
  expect rules_of(loaded) == used
  expect loaded.styles.skipped.map(item => item.location.line) == listed
}

table Gap | text: Str {
  space   | " "
  lf      | "\n"
  cr_lf   | "\r\n"
  cr      | " \r "
}

// Each _ becomes a gap, and each `top` is a declaration. The first line is the linked sheet.
const spaced_files = `
  _p_{_top:_0;_/*_*/_top: 0_}
  _<html_><link_rel='stylesheet'_/><style_id='a'_>_/*_*/_p_{_top: 0_}</style>_<!--_-->_<p_title='_style=_'_STYLE_=_'_top: 0;_top: 0'_/></html>
  `

test "each declaration is located on the line that it was written on" (gaps: [Gap; 32]) {
  var files = List<Text>(), lines = List<Int>()
  for template in spaced_files.lines() {
    var file = "", line = 1
    for at, piece in template.split('_').list() {
      if piece.starts_with("top") { lines.push(line) }
      file.add(piece + gaps[at].text)
      if gaps[at] is not :space { line += 1 }
    }

    files.push(file)
  }

  rules = parse(each("page.html", "page.xht"), files[1], _ => files[0]).styles.rules
  expect rules.flat_map(rule => rule.declarations.map(declaration => declaration.line)) == lines
}
