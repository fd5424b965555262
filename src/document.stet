// A page together with all of its styles, in source order.
import ./html_reader
import ./page { Element, Instruction, Page }
import ./sheets { Bearing, Location, Styles }
import ./xml_reader

// `links` has the href of each linked sheet that applies.
pub data Document { name: Text, page: Page, styles: Styles, links: List<Text> }

// Why a sheet that the page asks for takes no part.
pub data SkippedSheet { reason: Text }

// Something in the page that holds a sheet or links to one.
type Source { kind: SourceKind, attributes: [(Text, Text)], line: Int }

// A <style>, a <link> or <?xml-stylesheet?>. `css_line` is where a <style>'s text begins.
type SourceKind = style(css: Str, css_line: Int) | link | instruction

fn has_relation(attributes: [(Text, Text)], relation: Str) -> Bool {
  page.words_of(page.value_in(attributes, "rel") else "")
    .any(word => word.equals_no_case_ascii(relation))
}

fn source_in_element(element: Element) -> Source? {
  from element

  kind: SourceKind = match element.tag {
    "style" => :style(element.text, element.text_line)
    "link" if has_relation(element.attributes, "stylesheet") => :link
    else => return none
  }

  Source { kind, attributes: element.attributes, line: element.line }
}

fn source_in_instruction(instruction: Instruction) -> Source? {
  from instruction

  if instruction.target != "xml-stylesheet" { return none }
  Source { kind: :instruction, attributes: instruction.attributes, line: instruction.line }
}

fn Source.attribute(self, name: Str) -> Str? {
  from self

  page.value_in(@attributes, name)
}

// Names it in the list of what was skipped.
fn Source.label(self) -> Text {
  markup = match @kind {
    :style(..) => "<style>"
    :link => "<link>"
    :instruction => "<?xml-stylesheet>"
  }

  if @attribute("href") is some(href) { "{markup} {href}" } else { markup }
}

fn Source.is_switched_off(self) -> Bool {
  match @kind {
    :style(..) => false
    :link => has_relation(@attributes, "alternate") or @attribute("disabled") is not none
    :instruction => @attribute("alternate") == "yes"
  }
}

// A link's type may have parameters, such as a charset, but a <style>'s may not.
fn is_css(kind: SourceKind, mime_type: Str) -> Bool {
  essence = if kind is :style(..) { mime_type } else { mime_type.cut(';').0.trim() }
  mime_type.is_empty() or essence.equals_no_case_ascii("text/css")
}

// `title` is that of the first sheet to have one. Sheets with any other are alternates.
type Collector { name: Str, styles: Styles, links: List<Text> = [], title: Text? = none }

fn Collector.check_applies(edit self, source: Source) {
  if source.attribute("type") is some(mime_type) and not is_css(source.kind, mime_type) {
    fail SkippedSheet { reason: "type=“{mime_type}” isn't CSS" }
  }

  if source.is_switched_off() {
    fail SkippedSheet { reason: "it's an alternate or disabled sheet" }
  }

  if source.attribute("title") is some(title) and not title.is_empty() {
    if @title is none { @title = copy title }
    if @title != title {
      fail SkippedSheet { reason: "an earlier sheet has another title" }
    }
  }
}

// Unlike a sheet that's skipped for another reason, a browser may well apply this one.
fn unsupported_media(source: Source) -> SkippedSheet? {
  media = (source.attribute("media") else "").lower_ascii()
  if media.is_blank() or media.split(',').any(query => query.trim() is "all" | "screen") {
    return none
  }

  SkippedSheet { reason: "media=“{media}” isn't supported" }
}

fn Collector.at_line(self, line: Int) -> Location { Location { file: @name, line } }

// A page in the style of XHTML wraps a sheet in a CDATA section. The lines stay where they were.
fn without_cdata(css: Str) -> Text {
  if not css.trim_start().starts_with("<![CDATA[") { return css }
  css.replace("<![CDATA[", "").replace("]]>", "")
}

fn Collector.skip(edit self, source: Source, why: SkippedSheet, take bearing: Bearing) {
  @styles.skip(@at_line(source.line), source.label(), why.reason, bearing)
}

// Adds the source's sheet, or else lists why that's skipped.
fn Collector.add_sheet_of(
  edit self,
  source: Source,
  read_link: fn(Str) -> Text fails SkippedSheet,
) {
  @check_applies(source) catch why { return @skip(source, why, :nothing) }
  for_media = unsupported_media(source)
  href = (source.attribute("href") else "").trim()
  css = if source.kind is :style(written, _) {
    without_cdata(written)
  } else {
    read_link(href) catch unread { return @skip(source, for_media else unread, :every_property) }
  }

  if for_media is some(why) {
    @skip(source, why, sheets.bearing_of_sheet(css))
  } else if source.kind is :style(_, css_line) {
    @styles.add_sheet(@at_line(css_line), css)
  } else {
    @styles.add_sheet(Location { file: href, line: 1 }, css)
    @links.push(href)
  }
}

// A browser goes by a file's name too, whatever the page says of itself.
fn is_xhtml(name: Str) -> Bool {
  extension = (name.cut_last('.').1 else "").lower_ascii()
  extension is "xht" | "xhtml" | "xml" | "svg"
}

// Reads the page in `markup`, with the styles that it holds or links to. `read_link` is given an
// href.
pub fn parse(name: Str, markup: Str, read_link: fn(Str) -> Text fails SkippedSheet) -> Document {
  tree = if is_xhtml(name) { xml_reader.parse(markup) } else { html_reader.parse(markup) }
  var found = Collector { name, styles: Styles.new() }
  for instruction in tree.instructions {
    if source_in_instruction(instruction) is some(source) { found.add_sheet_of(source, read_link) }
  }

  for at, element in tree.elements {
    if element.attribute("style") is some(css) {
      found.styles.add_attribute(found.at_line(element.style_line), at, css, element.style_breaks)
    }

    if source_in_element(element) is some(source) { found.add_sheet_of(source, read_link) }
  }

  Document { name, page: tree, styles: found.styles, links: found.links }
}
