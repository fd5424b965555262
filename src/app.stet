// What the tester is looking at. This module knows nothing about the terminal.
import ./document { Document }
import ./resets
import ./screens { Place, Row }
import ./selector_parser
import ./selectors { Selector }

// The selector that narrows the tree.
pub data Filter { text: Text = "", selectors: List<Selector> = [], match_count: Size = 0 }

// Every screen opens with all its rows shown. Hiding an element's resets leads to one of the
// others.
pub type Resets = shown | hidden(all_rows: Frozen<List<Row>>) | nothing_to_hide

pub data Screen {
  place: Place? = none,  // none for the tree
  rows: Frozen<List<Row>>,
  selected: Size = 0,
  resets: Resets = :shown,
}

// The event loop copies this for each key, so what's large is Frozen.
pub type App {
  pub readonly document: Frozen<Document>,
  pub readonly screen: Screen,
  pub readonly trail: List<Screen> = [],  // the screens to go back to, beginning with the tree
  pub readonly filter: Filter = Filter {},
  pub is_typing: Bool = false,
  shows_resets: Bool = false,
}

pub fn App.new(take document: Document) -> App {
  screen = Screen { rows: Frozen.of(screens.tree(document.page, [])) }
  App { document: Frozen.of(document), screen }
}

pub fn App.select(edit self, row: Size) { @screen.selected = row }

pub fn App.selected_row(self) -> read Row? { @screen.rows.get(@screen.selected) }

// The selection stays on its row if that's still there, and otherwise goes to the top.
fn Screen.replace_rows(edit self, take rows: Frozen<List<Row>>) {
  @selected = rows.find(@rows[@selected]) else 0
  @rows = rows
}

fn Screen.hide_resets(edit self, document: Document) {
  some(:element(at, led_here_by)) = @place else return
  if @resets is not :shown { return }

  // Hiding copies the rows, and an element may have 100,000 children.
  if not @rows.any(row => resets.is_reset(document, row)) {
    @resets = :nothing_to_hide
    return
  }

  @resets = :hidden(@rows)
  @replace_rows(Frozen.of(resets.hide(document, at, led_here_by, @rows.value)))
}

fn Screen.show_resets(edit self) {
  :hidden(all_rows) = @resets else return
  @replace_rows(all_rows)
  @resets = :shown
}

// Makes the screen agree with the tester's choice about resets.
fn App.follow_choice(edit self) {
  if @shows_resets { @screen.show_resets() } else { @screen.hide_resets(@document.value) }
}

pub fn App.toggle_resets(edit self) {
  @shows_resets = not @shows_resets
  @follow_choice()
}

pub fn App.open(edit self, place: Place) {
  rows = Frozen.of(screens.rows_of(@document.value, place))
  selected = if rows.value is [:heading(_), :element(_), ..] { 1 } else { 0 }
  @trail.push(replace(edit @screen, Screen { place, rows, selected }))
  @follow_choice()
}

pub fn App.go_back(edit self) {
  if @trail.pop() is some(earlier) { @screen = earlier }
  @follow_choice()
}

pub fn App.go_to_tree(edit self) {
  while not @trail.is_empty() { @go_back() }
}

// Narrows the tree, and selects the first match.
pub fn App.set_filter(edit self, text: Str) {
  require @trail.is_empty()

  list: List<Selector> = if text.is_blank() { [] } else { selector_parser.parse(text) }
  rows = screens.tree(@document.page, list)
  @filter = Filter {
    text,
    selectors: list,
    match_count: rows.count(row => row is :branch(_, true)),
  }

  selected = rows.find_where(row => row is :branch(_, true)) else 0
  @screen = Screen { rows: Frozen.of(rows), selected }
}
