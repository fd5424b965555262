import system { FakeDisk }
import ./crowds
import ./model { Plan, World }
import ./samples

with Fs, Disk, FileInfo, FileControl = FakeDisk.new()

const sample = `<html><body class=page><div id=main><p id=it class="a b" style="top: 9px"></p></div></body></html>`
const paragraph = 3

fn contest_for(sample_document: Document, property: Str) -> Contest? {
  explain(sample_document, paragraph).contests.first_where(contest => contest.property == property)
}

// The values that compete on the paragraph itself, with the winner first.
fn ranked(css: Str, property: Str = "color") -> List<Text> {
  loaded = samples.document_of(sample, css)
  contest = contest_for(loaded, property) else return []
  own = contest.ranking.entries.filter(entry => entry.distance == 0)
  own.map(entry => declaration_of(loaded, entry).value)
}

// The paragraph's value, and the element that's responsible for it.
fn origin(css: Str, property: Str = "color") -> Text {
  loaded = samples.document_of(sample, css)
  contest = contest_for(loaded, property) else return "unlisted"
  entry = contest.ranking.entries[contest.responsible else return "initial"]
  owner = loaded.page.elements[loaded.page.lineage(paragraph)[entry.distance]]
  "{declaration_of(loaded, entry).value} from {owner.tag}"
}

test "importance, then specificity, then source order" {
  css = `* { color: red !important } #it { color: blue } .a { color: teal } .b { color: gray; color: navy } p { color: lime }`
  expect ranked(css) == ["red", "blue", "navy", "gray", "teal", "lime"]
  expect ranked("#it \{ color: red } " + ".a".repeat(300) + ` { color: blue }`) == ["red", "blue"]
}

test "a style attribute beats any selector, but not importance" {
  expect ranked(`#main #it { top: 1px } * { top: 2px !important }`, "top") == ["2px", "9px", "1px"]
}

test "a list competes once, as its most specific selector that matches" {
  expect ranked(`p, .a, #other { color: teal } p.a { color: red } div p { color: blue }`)
    == ["red", "teal", "blue"]
}

test "an unsupported selector never competes" {
  expect ranked(
    `p:first-line { color: red !important } p:hover, p { color: blue } p, .1 { color: teal }`
  ) == ["blue"]
}

test "the weakest declaration on the element beats the strongest inherited one" {
  expect origin(`* { color: red } #main { color: blue !important }`) == "red from p"
}

test "an inherited value comes from the nearest ancestor that has one" {
  expect origin(`html { color: red !important } body { color: blue } .page { color: teal }`)
    == "teal from body"
  expect origin(`div { width: 1px }`, "width") == "unlisted"
}

test "a text's fill color and its voice are inherited, and a marker's offset isn't" {
  expect origin(`body { -webkit-text-fill-color: a }`, "-webkit-text-fill-color") == "a from body"
  expect origin(`body { voice-family: a }`, "voice-family") == "a from body"
  expect origin(`body { marker-offset: 1px }`, "marker-offset") == "unlisted"
}

test "inherit leads past the elements that defer, and initial stops there" {
  expect origin(`body { color: red } div { color: blue; color: inherit } p { color: unset }`)
    == "red from body"
  expect origin(`body { color: red } div { color: initial }`) == "initial from div"
  expect origin(`div { width: 1px } p { width: inherit }`, "width") == "1px from div"
  expect origin(`body { width: 1px } p { width: inherit }`, "width") == "initial"
  expect origin(`* { color: inherit }`) == "initial"
}

test "a keyword counts in any case, and with escapes" {
  expect ranked(`* { color: red !\69mportant } #it { color: blue }`) == ["red", "blue"]
  keyword = each("INHERIT", "currentColor", `\69nherit`, `Un\set`, "revert", "revert-layer")
  expect origin("body \{ color: red } p \{ color: {keyword} }") == "red from body"
  expect origin(`div { top: 1px } p { inset: \69nherit !important }`, "top") == "1px from div"
  expect origin(`body { fill: red } p { fill: "inherit" }`, "fill") == `"inherit" from p`
  expect origin(`body { fill: red } p { fill: inherit b }`, "fill") == "inherit b from p"
}

test "a shorthand competes with its longhands" {
  expect ranked(`p { font-weight: bold; font: 1em a }`, "font-weight") == ["1em a", "bold"]
  expect ranked(`p { font: 1em a !important } #it { font-size: 2em }`, "font-size")
    == ["1em a", "2em"]
  expect origin(`body { font: 1em/2 a } div { font: inherit }`, "line-height")
    == "1em/2 a from body"
}

test "a shorthand beats even the longhands that it can only reset" {
  expect origin(`body { font-kerning: none } p { font: 1em a }`, "font-kerning") == "1em a from p"
  expect ranked(`p { font-variant-caps: small-caps; font: 1em a }`, "font-variant-caps")
    == ["1em a", "small-caps"]
  expect ranked(`p { border-image-source: url(a); border: 0 }`, "border-image-source")
    == ["0", "url(a)"]
  expect ranked(`p { background-position-x: 1px; background: red }`, "background-position-x")
    == ["red", "1px"]
}

test "color and fonts are listed first" {
  loaded = samples.document_of(
    sample,
    `p { --a: 1; clear: both; font-kerning: none; font-size: 1em; color: red }`,
  )
  expect explain(loaded, paragraph).contests.map(contest => contest.property)
    == ["color", "font-size", "clear", "top", "font-kerning", "--a"]
}

fn name_of(loaded: Document, entry: Entry) -> Text {
  "{loaded.styles.rules[entry.rule].location.file}:{declaration_of(loaded, entry).line}"
}

fn check_against_model(plan: Plan) {
  run_as_written()
  world = World.new(plan)
  loaded = samples.load_world(world)

  for at in world.everyone() {
    explanation = explain(loaded, at)
    for property in model.all_properties {
      contest = explanation.contests.first_where(each => each.property == property)
      own: List<Entry> = if contest is some(found) {
        found.ranking.entries.filter(entry => entry.distance == 0)
      } else {
        []
      }

      expect own.map(entry => name_of(loaded, entry))
        == world.ranked(at, property).map(candidate => candidate.declared.location)

      source = contest?.source()
        .map(entry => (explanation.lineage[entry.distance], name_of(loaded, entry)))
      expect source == world.source(at, property)
        .map(owner => (owner, world.ranked(owner, property)[0].declared.location))
    }
  }

  expect loaded.styles.rules.map(rule => (rule.location.text(), elements_of(loaded.page, rule)))
    == world.rules.map(rule => {
      (rule.location, world.everyone().filter(at => world.applies(rule, at)))
    })
}

test "from files to winner, the program agrees with a plain model" (plan: Plan) {
  check_against_model(plan)
}

test "it agrees with the model on crowded pages too" (seed: u64) {
  check_against_model(crowds.plan(seed))
}

test "a rule that's nested to the limit competes just where it opens" {
  // Used an even number of times, each of these finds just what the selector inside it does.
  opener = each(":is(", ":where(", ":not(", ":not(:root, ", ":is(b, ", "ul > li:where(")
  (inner, ids) = each((".x", "a c"), (".x + li", "b d"), (".q", ""))
  selector = opener.repeat(32) + inner + ")".repeat(32)
  loaded = samples.document_of(samples.list_page.replace("CSS", ""), "{selector} \{ top: 0 }")
  expect loaded.styles.skipped == []

  opened = elements_of(loaded.page, loaded.styles.rules[0])
  expect opened.filter_map(at => loaded.page.elements[at].attribute("id")).join(" ") == ids
  for at in 0..loaded.page.elements.size {
    expect explain(loaded, at).contests.any(contest => contest.property == "top") == opened.has(at)
  }
}

// Every element's contests, each with its declarations' locations and the position of its winner.
fn outcomes(world: World) -> List<(Size, Text, List<Text>, Size?)> {
  loaded = samples.load_world(world)
  world.everyone().flat_map(at => explain(loaded, at).contests.map(contest => {
    locations = contest.ranking.entries.map(entry => name_of(loaded, entry))
    (at, contest.property, locations, contest.responsible)
  }))
}

test "deleting the invalid declarations changes no contest on any element" (seed: u64) {
  run_as_written()
  world = World.new(crowds.plan(seed))
  var cleaned = copy world
  for omission in world.omissions {
    if omission.cause is not :invalid(_, _) { continue }
    edit file = cleaned.files[omission.location.cut(':').0]
    file = file.replace("\n{omission.text};", "\n")
  }

  expect outcomes(cleaned) == outcomes(world)
}

// The shorthands for fonts, backgrounds and borders, each with just the properties directly below
// it, as CSS Fonts 4 and Backgrounds 4 define them.
const shorthand_tree = `
  font: font-style font-variant font-weight font-stretch font-size line-height font-family
  font: font-feature-settings font-kerning font-language-override font-optical-sizing
  font: font-size-adjust font-variation-settings
  font-variant: font-variant-alternates font-variant-caps font-variant-east-asian
  font-variant: font-variant-emoji font-variant-ligatures font-variant-numeric font-variant-position
  font-synthesis: font-synthesis-weight font-synthesis-style font-synthesis-small-caps
  font-synthesis: font-synthesis-position
  background: background-color background-image background-position background-size
  background: background-repeat background-attachment background-origin background-clip
  background-position: background-position-x background-position-y
  border: border-top border-right border-bottom border-left border-image
  border-top: border-top-width border-top-style border-top-color
  border-right: border-right-width border-right-style border-right-color
  border-bottom: border-bottom-width border-bottom-style border-bottom-color
  border-left: border-left-width border-left-style border-left-color
  border-width: border-top-width border-right-width border-bottom-width border-left-width
  border-style: border-top-style border-right-style border-bottom-style border-left-style
  border-color: border-top-color border-right-color border-bottom-color border-left-color
  border-image: border-image-source border-image-slice border-image-width border-image-outset
  border-image: border-image-repeat
  `

fn longhands_below(property: Str) -> List<Text> {
  lines = shorthand_tree.lines().filter_map(line => line.strip_prefix("{property}:"))
  if lines.is_empty() { return [property] }
  lines.flat_map(line => line.words().list().flat_map(below => longhands_below(below)))
}

test "a declaration competes for every longhand below its property, and for no other" {
  for word in shorthand_tree.words() {
    property = word.trim_suffix(":")
    loaded = samples.document_of("<p></p>", "p \{ {property}: var(--a) }")
    expect explain(loaded, 0).contests.map(contest => contest.property).sorted()
      == longhands_below(property).sorted()
  }
}
