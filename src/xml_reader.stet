// Reads an XHTML page, or any other that's XML. Unlike HTML, XML has no void elements, and reads a
// <style> or a <script> like any other.
import html
import scan
import html/scan as html_scan
import ./page { Instruction, Page }
import ./page_builder { Builder, NotWellFormed, TagLines }

// XML 1.0 (2.3) lists these.
fn starts_name(text: Str) -> Bool {
  (char, _) = text.decode_char(0) else return false
  char is ':' | 'A'..='Z' | '_' | 'a'..='z'
    or char is '\u{c0}'..='\u{d6}' | '\u{d8}'..='\u{f6}' | '\u{f8}'..='\u{2ff}'
    or char is '\u{370}'..='\u{37d}' | '\u{37f}'..='\u{1fff}' | '\u{200c}'..='\u{200d}'
    or char is '\u{2070}'..='\u{218f}' | '\u{2c00}'..='\u{2fef}' | '\u{3001}'..='\u{d7ff}'
    or char is '\u{f900}'..='\u{fdcf}' | '\u{fdf0}'..='\u{fffd}' | '\u{10000}'..='\u{effff}'
}

// The size of the declaration that `rest` begins with, such as <!ENTITY a "<b>">, or none if it
// isn't closed. A doctype is cut off at its `[`, so that what it holds can be read a piece at a
// time.
fn declaration_size(rest: Str) -> Size? {
  var quote: u8? = none
  for at, byte in rest.bytes {
    match (quote, byte) {
      (none, '>' | '[') => return at + 1
      (none, '"' | '\'') => quote = byte
      (some(opener), _) if byte == opener => quote = none
      else => {}
    }
  }

  none
}

// The character that a reference such as `&#10;` or `&#xA;` stands for, given what's inside it.
fn numbered(reference: Str) -> Char? {
  digits = try reference.strip_prefix("#")
  code = try if digits.strip_prefix("x") is some(hex) {
    hex.parse_digits(16)
  } else {
    digits.parse_digits(10)
  }

  if code == 0 { none } else { Char.of(try u32.of(code)) }
}

// HTML reads some numbers as other characters, such as `&#133;` as an ellipsis. Its names are kept,
// since XHTML's doctypes declare them.
fn unescape(written: Str) -> Text {
  var text = ""
  for at, piece in written.split('&') {
    if at == 0 {
      text.add(piece)
    } else if piece.cut(';') is (reference, some(after)) and numbered(reference) is some(char) {
      text.push_char(char)
      text.add(after)
    } else {
      text.add(html.unescape_attribute("&{piece}"))
    }
  }

  text
}

// The name and the value are as written, and `start` is where the value begins in its tag.
data Attribute { name: Str, written: Str, start: Size }

const special_in_value = ascii_set("\n\t&")

// A line break or a tab is a space, unless it's written as a reference.
fn value_of(written: Str) -> Text {
  if written.find_in(special_in_value) is none { return written }
  unescape(written.replace("\n", " ").replace("\t", " "))
}

fn Attribute.value(self) -> Text { value_of(@written) }

// The positions in the value of the spaces that were written as line breaks.
fn Attribute.breaks(self) -> List<Size> {
  (wrapped, some(_)) = @written.cut_last('\n') else return []
  var breaks = List<Size>(), start = 0
  for line in wrapped.split('\n') {
    end = start + value_of(line).size
    breaks.push(end)
    start = end + 1
  }

  breaks
}

const between_attributes = ascii_set(" \t\n\x0c/")

fn has_capital(attribute: Attribute) -> Bool { attribute.name.bytes.any(byte => byte is 'A'..='Z') }

// Returns every attribute of a whole start tag, even one whose name is repeated.
fn attributes_of(tag: Str, name_end: Size) -> List<Attribute> {
  var attributes = List<Attribute>(), at = tag.skip(name_end, between_attributes)
  while at < tag.size - 1 {
    (found, end) = html_scan.attribute(tag.bytes, at)
    attributes.push(Attribute {
      name: tag[found.name_start..found.name_end],
      written: tag[found.value_start..found.value_end],
      start: found.value_start,
    })

    at = tag.skip(end, between_attributes)
  }

  attributes
}

// Unlike HTML, XML keeps both `id` and `ID`. The one in lower case is the one that means something
// to a browser, so it's put first. A name that's repeated exactly isn't well formed, and as in
// HTML, the first is kept.
fn settle_repeats(edit attributes: List<Attribute>) {
  var names = Set<Text>()
  attributes.retain(attribute => names.add(attribute.name))
  attributes.sort_by(has_capital)
}

// Reads the tag that `rest` begins with, and returns its size.
fn read_tag(edit builder: Builder, rest: Str, line: Int) -> Int {
  is_end = rest.starts_with("</")
  name_start = if is_end { 2 } else { 1 }
  var one_per_name = List<html_scan.Attribute>()
  found = html_scan.tag(rest.bytes, name_start, edit one_per_name) else return rest.size
  name = rest[name_start..found.name_end].lower_ascii()
  if is_end {
    builder.end(name, line)
    return found.end
  }

  written = rest[..found.end]
  var attributes = attributes_of(written, found.name_end)

  // Counting is for speed, since comparing the names in every tag makes loading much slower. While
  // HTML's scanner looked for the tag's end, it kept one attribute of each name, ignoring case. So
  // it has fewer just if a name is repeated. Any other tag keeps its attributes as they were
  // written.
  if one_per_name.size < attributes.size { settle_repeats(edit attributes) }

  style = attributes.first_where(each => each.name.equals_no_case_ascii("style"))
  tag = html.Tag {
    name,
    attributes: attributes.map(each => (each.name.lower_ascii(), each.value())),
  }

  lines = TagLines {
    ..page_builder.lines_of(written, line, () => style?.start),
    style_breaks: style?.breaks(),
  }

  builder.start(tag, lines, has_end_tag: not found.is_self_closing)
  found.end
}

// An instruction such as <?xml-stylesheet href="a.css"?> is written like a start tag.
fn read_instruction(edit builder: Builder, inside: Str, line: Int) {
  if html.tokenizer("<{inside}>").first() is some(:start(tag)) {
    builder.instruction(Instruction { target: tag.name, attributes: tag.attributes, line })
  }
}

// The parts of XML that hold no tags, whatever is in them.
table Section | opener: Str | closer: Str {
  cdata       | "<![CDATA[" | "]]>"
  comment     | "<!--"      | "-->"
  instruction | "<?"        | "?>"
}

// Reads the section that `rest` begins with, and returns its size.
fn read_section(edit builder: Builder, section: Section, rest: Str, line: Int) -> Int {
  (inside, some(after)) = rest.trim_prefix(section.opener).cut_text(section.closer)
    else fail NotWellFormed { line, message: "{section.opener} is never closed" }
  match section {
    :cdata => builder.text(inside)
    :instruction if builder.is_before_root() => read_instruction(edit builder, inside, line)
    // The rules that follow it in a <style> stay on their lines.
    :comment | :instruction => builder.text("\n".repeat(inside.count("\n")), is_padding: true)
  }

  rest.size - after.size
}

// Reads the markup or the text that `rest` begins with, and returns its size.
fn read_piece(edit builder: Builder, rest: Str, line: Int) -> Int {
  if Section.all.first_where(each => rest.starts_with(each.opener)) is some(section) {
    return read_section(edit builder, section, rest, line)
  }

  if (rest.strip_prefix("</") else rest.strip_prefix("<")) is some(name) and starts_name(name) {
    return read_tag(edit builder, rest, line)
  }

  if rest.starts_with("<!") and builder.is_before_root() {
    return declaration_size(rest) else fail NotWellFormed { line, message: "<! is never closed" }
  }

  // XML has no other markup that begins so. It's passed over, as in HTML.
  if rest.starts_with("<!") or rest.starts_with("</") {
    return rest.size - (rest.cut('>').1 else "").size
  }

  size = 1 + rest.bytes[1..].find_or_end('<')
  builder.text(unescape(rest[..size]))
  size
}

pub fn parse(written: Str) -> Page {
  source = html_scan.normalize_text(written)  // Every line now ends in LF, as the rest assumes.
  lines = scan.LineIndex.new(source)
  var builder = Builder.new(), at = 0
  while at < source.size {
    at += read_piece(edit builder, source[at..], lines.line_at(at))
  }

  builder.finish()
}
