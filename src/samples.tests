// Helpers that the tests of several modules share.
import ./document { Document, LeftOut }
import ./sheets { Location }

// The page is named page.html, and `css` is a sheet named a.css that comes after the page's own.
pub fn document_of(source: Str, css: Str = "") -> Document {
  var sample =
    document.parse("page.html", source, _ => fail LeftOut { reason: "there are no files" })
  sample.styles.add_sheet(Location { file: "a.css", line: 1 }, css)
  sample
}
