// A page together with all of its styles, in source order.
import ./html_reader
import ./page { Element, Page }
import ./sheets { Bearing, Location, Styles }
import ./xml_reader

// `links` has the href of each linked sheet that applies.
pub data Document { name: Text, page: Page, styles: Styles, links: List<Text> }

// Why a sheet that the page asks for takes no part.
pub data LeftOut { reason: Text }

fn has_relation(link: Element, relation: Str) -> Bool {
  page.words_of(link.attribute("rel") else "").any(word => word.equals_no_case_ascii(relation))
}

fn is_link_to_sheet(element: Element) -> Bool {
  element.tag == "?xml-stylesheet"
    or (element.tag == "link" and has_relation(element, "stylesheet"))
}

fn is_switched_off(element: Element) -> Bool {
  match element.tag {
    "link" => has_relation(element, "alternate") or element.attribute("disabled") is not none
    "?xml-stylesheet" => element.attribute("alternate") == "yes"
    else => false
  }
}

// A link's type may have parameters, such as a charset, but a <style>'s may not.
fn is_css(element: Element, kind: Str) -> Bool {
  essence = if element.tag == "style" { kind } else { kind.cut(';').0.trim() }
  kind.is_empty() or essence.equals_no_case_ascii("text/css")
}

// `title` is that of the first sheet to have one. Sheets with any other are alternates.
type Collector { name: Str, styles: Styles, links: List<Text> = [], title: Text? = none }

fn Collector.check_applies(edit self, element: Element) {
  if element.attribute("type") is some(kind) and not is_css(element, kind) {
    fail LeftOut { reason: "type=“{kind}” isn't CSS" }
  }

  if is_switched_off(element) {
    fail LeftOut { reason: "it's an alternate or disabled sheet" }
  }

  if element.attribute("title") is some(title) and not title.is_empty() {
    if @title is none { @title = copy title }
    if @title != title {
      fail LeftOut { reason: "an earlier sheet has another title" }
    }
  }
}

// Unlike a sheet that's left out for another reason, a browser may well apply this one.
fn unsupported_media(element: Element) -> LeftOut? {
  media = (element.attribute("media") else "").lower_ascii()
  if media.is_blank() or media.split(',').any(query => query.trim() is "all" | "screen") {
    return none
  }

  LeftOut { reason: "media=“{media}” isn't supported" }
}

fn Collector.at_line(self, line: Int) -> Location { Location { file: @name, line } }

// A page in the style of XHTML wraps a sheet in a CDATA section. The lines stay where they were.
fn without_cdata(css: Str) -> Text {
  if not css.trim_start().starts_with("<![CDATA[") { return css }
  css.replace("<![CDATA[", "").replace("]]>", "")
}

fn Collector.skip(edit self, element: Element, left_out: LeftOut, take bearing: Bearing) {
  href = if element.attribute("href") is some(target) { " {target}" } else { "" }
  @styles.skip(@at_line(element.line), "<{element.tag}>{href}", left_out.reason, bearing)
}

// Adds the sheet that the element holds or links to, or else lists why that's left out.
fn Collector.add_sheet_of(edit self, element: Element, read_link: fn(Str) -> Text fails LeftOut) {
  if element.tag != "style" and not is_link_to_sheet(element) { return }

  @check_applies(element) catch left_out { return @skip(element, left_out, :nothing) }
  for_media = unsupported_media(element)
  href = (element.attribute("href") else "").trim()
  css = if element.tag == "style" {
    without_cdata(element.text)
  } else {
    read_link(href) catch unread {
      return @skip(element, for_media else unread, :every_property)
    }
  }

  if for_media is some(left_out) {
    @skip(element, left_out, sheets.bearing_of_sheet(css))
  } else if element.tag == "style" {
    @styles.add_sheet(@at_line(element.text_line), css)
  } else {
    @styles.add_sheet(Location { file: href, line: 1 }, css)
    @links.push(href)
  }
}

// A browser goes by a file's name too, whatever the page says of itself.
fn is_xhtml(name: Str) -> Bool {
  extension = (name.cut_last('.').1 else "").lower_ascii()
  extension is "xht" | "xhtml" | "xml" | "svg"
}

// Reads the page in `source`, with the styles that it holds or links to. `read_link` is given an
// href.
pub fn parse(name: Str, source: Str, read_link: fn(Str) -> Text fails LeftOut) -> Document {
  tree = if is_xhtml(name) { xml_reader.parse(source) } else { html_reader.parse(source) }
  var found = Collector { name, styles: Styles.new() }
  for instruction in tree.instructions { found.add_sheet_of(instruction, read_link) }
  for at, element in tree.elements {
    if element.attribute("style") is some(css) {
      found.styles.add_attribute(found.at_line(element.style_line), at, css, element.style_breaks)
    }

    found.add_sheet_of(element, read_link)
  }

  Document { name, page: tree, styles: found.styles, links: found.links }
}
