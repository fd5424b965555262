// Helpers that the tests of several modules share.
import io
import system
import ./document { Document, LeftOut }
import ./load
import ./model { World }
import ./sheets { Location }

// The page is named page.html, and `css` is a sheet named a.css that comes after the page's own.
pub fn document_of(source: Str, css: Str = "") -> Document {
  var sample =
    document.parse("page.html", source, _ => fail LeftOut { reason: "there are no files" })
  sample.styles.add_sheet(Location { file: "a.css", line: 1 }, css)
  sample
}

// Saves a model's files, and loads them as main would.
pub fn load_world(world: World) -> Document {
  for name, text in world.files { io.save("./{name}", text) }
  load.from_files("page.html", ".", world.named.map(name => system.any_path(name)))
}
