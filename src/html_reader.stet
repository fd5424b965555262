// Reads a page that's well-formed HTML.
import html
import scan
import html/scan as html_scan
import ./page { Page }
import ./page_builder { Builder }

// Where the style attribute's value begins in a start tag, which the tokenizer doesn't say.
fn find_style(tag: Str) -> Size? {
  var attributes = List<html_scan.Attribute>()
  _ = html_scan.tag(tag.bytes, 1, edit attributes)
  style = attributes.first_where(each => {
    tag[each.name_start..each.name_end].equals_no_case_ascii("style")
  })

  style?.value_start
}

// A new tokenizer skips a byte order mark, but inside a page that's text like any other.
fn tokens_afresh(edit builder: Builder, rest: Str) -> html.Tokenizer {
  from rest

  if rest.starts_with("\u{feff}") { builder.text("\u{feff}") }
  html.tokenizer(rest)
}

pub fn parse(written: Str) -> Page {
  source = html_scan.normalize_text(written)  // Every line now ends in LF.
  line_index = scan.LineIndex.new(source)
  var builder = Builder.new(), tokens = html.tokenizer(source), start = 0
  loop {
    at = start + tokens.position
    line = line_index.line_at(at)
    token = tokens.next() else return builder.finish()
    end = start + tokens.position
    match token {
      :start(tag) => {
        as_written = source[at..end]
        lines = page_builder.lines_of(as_written, line, () => find_style(as_written))
        builder.start(
          tag,
          lines,
          has_end_tag: not tag.is_self_closing and not html.is_void(tag.name),
        )

        // Starting afresh keeps the tokenizer from taking what follows <script/> for a script.
        if tag.is_self_closing and not tag.foreign {
          start = end
          tokens = tokens_afresh(edit builder, source[start..])
        }
      }
      // A page in the style of XHTML may write <br></br>.
      :end(name) => if not html.is_void(name) { builder.end(name, line) }
      :text(text) => builder.text(text)
      :comment(_) => {}
    }
  }
}
