// A page together with all of its styles, in source order.
import ./page { Element, Page, Syntax }
import ./sheets { Location, Styles }

pub data Document { name: Text, page: Page, styles: Styles }

// Why a sheet that the page asks for takes no part.
pub data LeftOut { reason: Text }

fn has_relation(link: Element, relation: Str) -> Bool {
  page.words_of(link.attribute("rel") else "").any(word => word.equals_no_case_ascii(relation))
}

fn is_link_to_sheet(element: Element) -> Bool {
  element.tag == "?xml-stylesheet"
    or (element.tag == "link" and has_relation(element, "stylesheet"))
}

fn is_switched_off(element: Element) -> Bool {
  match element.tag {
    "link" => has_relation(element, "alternate") or element.attribute("disabled") is not none
    "?xml-stylesheet" => element.attribute("alternate") == "yes"
    else => false
  }
}

fn check_applies(element: Element) {
  media = (element.attribute("media") else "").lower_ascii()
  if not media.is_blank() and not media.split(',').any(query => query.trim() is "all" | "screen") {
    fail LeftOut { reason: "media=“{media}” isn't supported" }
  }

  if element.attribute("type") is some(kind)
      and not kind.is_empty()
      and not kind.equals_no_case_ascii("text/css") {
    fail LeftOut { reason: "type=“{kind}” isn't CSS" }
  }

  if is_switched_off(element) {
    fail LeftOut { reason: "it's an alternate or disabled sheet" }
  }
}

// A page in the style of XHTML wraps a sheet in a CDATA section. The lines stay where they were.
fn without_cdata(css: Str) -> Text {
  if not css.trim_start().starts_with("<![CDATA[") { return css }
  css.replace("<![CDATA[", "").replace("]]>", "")
}

// Adds the sheet that the element holds or links to, or else lists why that's left out.
fn add_sheet_of(
  edit styles: Styles,
  name: Str,
  element: Element,
  read_link: fn(Str) -> Text fails LeftOut,
) {
  {
    if element.tag == "style" {
      check_applies(element)
      styles.add_sheet(
        Location { file: name, line: element.text_line },
        without_cdata(element.text),
      )
    } else if is_link_to_sheet(element) {
      check_applies(element)
      href = (element.attribute("href") else "").trim()
      styles.add_sheet(Location { file: href, line: 1 }, read_link(href))
    }
  } catch left_out {
    href = if element.attribute("href") is some(target) { " {target}" } else { "" }
    styles.skip(
      Location { file: name, line: element.line },
      "<{element.tag}>{href}",
      left_out.reason,
    )
  }
}

// A browser goes by a file's name too, whatever the page says of itself.
fn syntax_of(name: Str) -> Syntax {
  extension = (name.cut_last('.').1 else "").lower_ascii()
  if extension is "xht" | "xhtml" | "xml" | "svg" { :xml } else { :html }
}

// Reads the page in `source`, with the styles that it holds or links to. `read_link` is given an
// href.
pub fn parse(name: Str, source: Str, read_link: fn(Str) -> Text fails LeftOut) -> Document {
  tree = page.parse(source, syntax_of(name))
  var styles = Styles.new()
  for instruction in tree.instructions { add_sheet_of(edit styles, name, instruction, read_link) }
  for at, element in tree.elements {
    if element.attribute("style") is some(css) {
      styles.add_attribute(Location { file: name, line: element.line }, at, css)
    }

    add_sheet_of(edit styles, name, element, read_link)
  }

  Document { name, page: tree, styles }
}
