// Helpers that the tests of several modules share.
import io
import system
import ./document { Document, SkippedSheet }
import ./load
import ./model { World }
import ./sheets { Location }

pub const list_page = `
  <html><style>CSS</style><body><h1>t</h1><ul>
  <li id=a class="x y" title=en-GB>1</li> text
  <li id=b title=EN><!-- c --></li>
  <li id=c class=x> </li>
  <li id=d><a id=e href="f.PDF">l</a></li>
  </ul><p id=f>x</p></body></html>
  `

// `css` is a sheet named a.css that comes after the page's own.
pub fn document_of(source: Str, css: Str = "", name: Str = "page.html") -> Document {
  var sample = document.parse(name, source, _ => fail SkippedSheet { reason: "there are no files" })
  sample.styles.add_sheet(Location { file: "a.css", line: 1 }, css)
  sample
}

// Saves a model's files, and loads them as main would.
pub fn load_world(world: World) -> Document {
  for name, text in world.files { io.save("./{name}", text) }
  load.from_files("page.html", ".", world.named.map(name => system.any_path(name)))
}
