import system { FakeDisk }

with Fs, Disk, FileInfo, FileControl = FakeDisk.new()

fn load_page(head: Str, named: [Path] = []) -> Document {
  Fs.write_file("t/page.html", "<html>{head}</html>")
  for name in ["t/a.css", "t/b c.css", "shared/d.css"] { Fs.write_file(name, `p { color: red }`) }
  from_files("t/page.html", "t", named)
}

fn sources(loaded: Document) -> List<Text> { loaded.styles.rules.map(rule => rule.location.text()) }

fn reasons(loaded: Document) -> List<Text> { loaded.styles.skipped.map(item => item.reason) }

test "links, style elements and attributes come in document order, and named sheets last" {
  run_as_written()
  head = `
    <link rel=StyleSheet href="b%20c.css?v=1"><link rel=icon href=a.css>
    <style media="print, Screen">
    p {}</style>
    <link rel=stylesheet href=../shared/d.css><p style="top: 0"></p>
    `
  loaded = load_page(head, ["t/a.css"])
  expect sources(loaded)
    == ["b%20c.css?v=1:1", "page.html:3", "../shared/d.css:1", "page.html:4", "t/a.css:1"]
  expect reasons(loaded) == []
}

test "a sheet that's both linked and named keeps the place of its link" {
  run_as_written()
  loaded = load_page(`<link rel=stylesheet href=a.css><style>p {}</style>`, ["./t/a.css"])
  expect sources(loaded) == ["a.css:1", "page.html:1"]
}

test "a named sheet applies even if its link is skipped" {
  run_as_written()
  attribute = each("media=print", "disabled")
  loaded = load_page("<link rel=stylesheet href=a.css {attribute}>", ["t/a.css"])
  expect sources(loaded) == ["t/a.css:1"] and reasons(loaded).size == 1
}

test "a link that can't be followed is listed" {
  run_as_written()
  hrefs = ["gone.css", "../shared", "https://example.com/a.css", "/a.css"]
  loaded = load_page(hrefs.map(href => "<link rel=stylesheet href='{href}'>").join(""))
  expect sources(loaded) == [] and loaded.styles.skipped[0].text == "<link> gone.css"
  expect reasons(loaded) == [
    "can't read t/gone.css: no such file or folder",
    "can't read t/../shared: not a regular file",
    "only relative links are followed",
    "only relative links are followed",
  ]
}

test "a sheet that a screen wouldn't use is listed" {
  run_as_written()
  loaded = load_page(
    each(
      `<style media=print>p {}</style>`,
      `<style type=text/less>p {}</style>`,
      `<link rel="alternate stylesheet" href=a.css>`,
      `<link rel=stylesheet disabled href=a.css>`,
    )
  )
  expect sources(loaded) == [] and reasons(loaded).size == 1
}

test "a sheet that a screen would use is read" {
  run_as_written()
  attribute = each("media=ALL", "media=' '", "media='print ,all'", "type=''", "type=Text/CSS")
  loaded = load_page("<style {attribute}>p \{}</style><link rel=stylesheet href=a.css {attribute}>")
  expect sources(loaded) == ["page.html:1", "a.css:1"] and reasons(loaded) == []
}

test "a sheet with a second title is an alternate" {
  run_as_written()
  loaded = load_page(`<link rel=stylesheet title=A href=a.css><style title=B>p {}</style>`)
  expect sources(loaded) == ["a.css:1"] and reasons(loaded).size == 1
}

test "a link's type may have parameters, and its address a % that's no escape" {
  run_as_written()
  Fs.write_file("t/é 50%.css", `p {}`)
  loaded = load_page(`<link rel=stylesheet type="text/css; charset=utf-8" href=a.css>`)
  expect sources(loaded) == ["a.css:1"]
  expect sources(load_page(`<link rel=stylesheet href="é%2050%.css">`)) == ["é%2050%.css:1"]
}

test "XHTML's CDATA section is no part of a sheet" {
  run_as_written()
  loaded = load_page("<style><![CDATA[\np \{}\n]]></style>")
  expect sources(loaded) == ["page.html:2"] and reasons(loaded) == []
}

test "a named sheet has to be there" {
  run_as_written()
  expect load_page("", ["gone.css"]) fails io.Error { reason: :missing, .. }
}
