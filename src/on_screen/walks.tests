// Walks through the screens of generated pages, and compares them with the model and each other.
import random
import system { FakeDisk }
import ../app { App }
import ../crowds
import ../details
import ../explain
import ../model { World }
import ../model_screens { Screen }
import ../samples
import ../screens { Inheritance }
import ../wording
import ./tester { Tester, body, escape }

with Fs, Disk, FileInfo, FileControl = FakeDisk.new()

// Presses the keys, on a terminal with room for all that the model expects, and compares the two.
fn Tester.expect_screen(
  edit self,
  keys: Str,
  world: World,
  screen: Screen,
  shows_resets: Bool = false,
) {
  lines = model_screens.lines_of(world, screen, shows_resets)
  longest = lines.map(line => line.text.size).max() else 0
  @session.resize((max(200, 3 * longest), lines.size + 10))  // A selector has a third of a row.
  expect body(@press(keys)) == lines.map(line => line.text)
  for at, line in lines {
    expect details.of_row(@app.document.value, @app.screen.rows[at]).contains(line.detail)
  }
}

// The screen begins with the property, and the very declaration that was said to be inherited.
fn App.shows_source_of(self, passed: Inheritance) -> Bool {
  [:property(heading), :competitor(winner), ..] = @screen.rows.value else return false
  (heading.element, heading.name) == (passed.ancestor, passed.property)
    and winner.is_source
    and (winner.entry.rule, winner.entry.declaration)
      == (passed.entry.rule, passed.entry.declaration)
}

test "every screen on a walk through a crowded page says what the model does" (seed: u64) {
  run_as_written()
  world = World.new(crowds.plan(seed))
  var tester = Tester.new(samples.load_world(world))
  var rng = random.new(~seed)

  filter = List.filled_by(rng.between(1, 2), _ => crowds.pattern(edit rng))
  typed = filter.map(pattern => pattern.text()).join(", ")
  tester.expect_screen("/{typed}\r", world, :tree(filter))
  tester.expect_screen("u", world, :skipped)
  tester.expect_screen(escape, world, :tree(filter))
  tester.expect_screen(escape, world, :tree([]))

  var screen: Screen = :tree([]), shows_resets = false
  for _ in 0..12 {
    lines = model_screens.lines_of(world, screen, shows_resets)
    row = rng.below(lines.size)
    next = lines[row].opens else screen
    tester.app.select(row)
    tester.expect_screen("\r", world, next, shows_resets)

    if rng.chance(0.4) {
      if next is :element(_, _) { shows_resets = not shows_resets }
      tester.expect_screen("a", world, next, shows_resets)
    }

    // Some rules lead nowhere, so it sometimes goes back.
    if next != screen and rng.chance(0.3) {
      tester.expect_screen(escape, world, screen, shows_resets)
    } else {
      screen = next
    }
  }
}

test "every inherited value opens into the declaration that's responsible for it" (seed: u64) {
  run_as_written()
  var app = App.new(samples.load_world(World.new(crowds.plan(seed))))
  loaded = app.document
  for at in 0..loaded.page.elements.size {
    for row in screens.rows_of(loaded.value, :element(at, none)) {
      :inheritance(passed) = row else continue
      app.open(try row.target())
      expect app.shows_source_of(passed)

      // The choice is changed here, on the way back, and for the next one that's opened.
      app.toggle_resets()
      expect app.shows_source_of(passed)
      app.open(:element(at, none))
      app.toggle_resets()
      app.go_back()
      expect app.shows_source_of(passed)
      app.toggle_resets()
      app.go_back()
    }
  }
}

test "typing a rule's selector finds just the elements that it opens into" (seed: u64) {
  run_as_written()
  var app = App.new(samples.load_world(World.new(crowds.plan(seed))))
  loaded = app.document
  for rule in loaded.styles.rules {
    if rule.subject is :attribute_of(_) { continue }
    app.set_filter(wording.subject_of(loaded.value, rule))
    expect app.screen.rows.filter_map(row => if row is :branch(at, true) { at } else { none })
      == explain.elements_of(loaded.page, rule)
  }
}
