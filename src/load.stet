// Reads the page and its style sheets from files.
import io
import system
import url
import ./document { Document, SkippedSheet }
import ./sheets { Location }

// The page chooses this file. Test suites share sheets between folders, so it may lead upward.
fn path_of_link(folder: Path, href: Str) -> Path {
  target = href.cut('#').0.cut('?').0
  if target.starts_with("/") or url.parse(target)?.raw_scheme is not none {
    fail SkippedSheet { reason: "only relative links are followed" }
  }

  // As in a browser, a % that begins no escape stands for itself.
  name = (url.repair(target) else copy target).percent_decode()
    else fail SkippedSheet { reason: "its address isn't UTF-8" }
  system.any_path("{folder.display()}/{name}")
}

// A pipe or a device might never end, so it's refused.
fn read_linked(path: Path) -> Text {
  {
    if io.stat(path) is some(stat) and stat.kind is not :file {
      fail SkippedSheet { reason: "can't read {path.display()}: not a regular file" }
    }

    io.read_text(path)
  } catch io.Error(e) {
    fail SkippedSheet { reason: "can't read {e.unquoted()}" }
  }
}

// `sheet_paths` come after all of the page's own sheets. One that the page has already applied
// keeps the place that the page gave it.
pub fn from_files(page_path: Path, folder: Path, sheet_paths: [Path]) -> Document {
  var paths = Map<Text, Path>()
  var loaded = document.parse(short_name(page_path), io.read_text(page_path), href => {
    path = path_of_link(folder, href)
    css = read_linked(path)
    paths[href] = path
    css
  })

  for path in sheet_paths {
    if loaded.links.any(href => io.is_same_file(path, paths[href])) { continue }
    loaded.styles.add_sheet(Location { file: path.display(), line: 1 }, io.read_text(path))
  }

  loaded
}

fn short_name(path: Path) -> Text {
  whole = path.display()
  whole.cut_last('/').1 else whole
}
