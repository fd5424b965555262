// The rules of XML that differ from HTML's. Every line of what's passed here ends in LF.
import html
import html/scan as html_scan

// XML 1.0 (2.3) lists these.
pub fn starts_name(text: Str) -> Bool {
  (char, _) = text.decode_char(0) else return false
  char is ':' | 'A'..='Z' | '_' | 'a'..='z'
    or char is '\u{c0}'..='\u{d6}' | '\u{d8}'..='\u{f6}' | '\u{f8}'..='\u{2ff}'
    or char is '\u{370}'..='\u{37d}' | '\u{37f}'..='\u{1fff}' | '\u{200c}'..='\u{200d}'
    or char is '\u{2070}'..='\u{218f}' | '\u{2c00}'..='\u{2fef}' | '\u{3001}'..='\u{d7ff}'
    or char is '\u{f900}'..='\u{fdcf}' | '\u{fdf0}'..='\u{fffd}' | '\u{10000}'..='\u{effff}'
}

// The size of the declaration that `rest` begins with, such as <!ENTITY a "<b>">, or none if it
// isn't closed. A doctype is cut off at its `[`, so that what it holds can be read a piece at a
// time.
pub fn declaration_size(rest: Str) -> Size? {
  var quote: u8? = none
  for at, byte in rest.bytes {
    match (quote, byte) {
      (none, '>' | '[') => return at + 1
      (none, '"' | '\'') => quote = byte
      (some(opener), _) if byte == opener => quote = none
      else => {}
    }
  }

  none
}

// The character that a reference such as `&#10;` or `&#xA;` stands for, given what's inside it.
fn numbered(reference: Str) -> Char? {
  digits = try reference.strip_prefix("#")
  code = try if digits.strip_prefix("x") is some(hex) {
    hex.parse_digits(16)
  } else {
    digits.parse_digits(10)
  }

  if code == 0 { none } else { Char.of(try u32.of(code)) }
}

// HTML reads some numbers as other characters, such as `&#133;` as an ellipsis. Its names are kept,
// since XHTML's doctypes declare them.
pub fn unescape(written: Str) -> Text {
  var text = ""
  for at, piece in written.split('&') {
    if at == 0 {
      text.add(piece)
    } else if piece.cut(';') is (reference, some(after)) and numbered(reference) is some(char) {
      text.push_char(char)
      text.add(after)
    } else {
      text.add(html.unescape_attribute("&{piece}"))
    }
  }

  text
}

// The name and the value are as written, and `start` is where the value begins in its tag.
pub data Attribute { name: Str, written: Str, start: Size }

const special_in_value = ascii_set("\n\t&")

// A line break or a tab is a space, unless it's written as a reference.
fn value_of(written: Str) -> Text {
  if written.find_in(special_in_value) is none { return written }
  unescape(written.replace("\n", " ").replace("\t", " "))
}

pub fn Attribute.value(self) -> Text { value_of(@written) }

// The positions in the value of the spaces that were written as line breaks.
pub fn Attribute.breaks(self) -> List<Size> {
  (wrapped, some(_)) = @written.cut_last('\n') else return []
  var breaks = List<Size>(), start = 0
  for line in wrapped.split('\n') {
    end = start + value_of(line).size
    breaks.push(end)
    start = end + 1
  }

  breaks
}

const between_attributes = ascii_set(" \t\n\x0c/")

fn has_capital(attribute: Attribute) -> Bool { attribute.name.bytes.any(byte => byte is 'A'..='Z') }

// Reads the attributes of a whole start tag. Unlike HTML, XML keeps both `id` and `ID`. The one in
// lower case is the one that means something to a browser, so it's then put first.
// `distinct` is how many names there are if case is ignored.
pub fn attributes_of(tag: Str, name_end: Size, distinct: Size) -> List<Attribute> {
  var attributes = List<Attribute>(), at = tag.skip(name_end, between_attributes)
  while at < tag.size - 1 {
    (found, end) = html_scan.attribute(tag.bytes, at)
    attributes.push(Attribute {
      name: tag[found.name_start..found.name_end],
      written: tag[found.value_start..found.value_end],
      start: found.value_start,
    })

    at = tag.skip(end, between_attributes)
  }

  if attributes.size > distinct {
    // A name that's repeated exactly isn't well formed. As in HTML, the first is kept.
    var names = Set<Text>()
    attributes.retain(attribute => names.add(attribute.name))
    attributes.sort_by(has_capital)
  }

  attributes
}
