// What the tester is looking at. This module knows nothing about the terminal.
import ./page { Page }
import ./screens { Row }
import ./selectors { Selector }

// The selector that narrows the tree.
pub data Filter { text: Text = "", selectors: List<Selector> = [], match_count: Size = 0 }

pub data Screen { rows: Frozen<List<Row>>, selected: Size = 0 }

// The event loop copies this for each key, so what's large is Frozen.
pub type App {
  pub readonly page: Frozen<Page>,
  pub readonly screen: Screen,
  pub readonly filter: Filter = Filter {},
  pub is_typing: Bool = false,
}

pub fn App.new(take page: Page) -> App {
  screen = Screen { rows: Frozen.of(screens.tree(page, [])) }
  App { page: Frozen.of(page), screen }
}

pub fn App.select(edit self, row: Size) { @screen.selected = row }

// Narrows the tree, and selects the first match.
pub fn App.set_filter(edit self, text: Str) {
  list: List<Selector> = if text.is_blank() { [] } else { selectors.parse(text) }
  rows = screens.tree(@page.value, list)
  @filter = Filter {
    text,
    selectors: list,
    match_count: rows.count(row => row is :branch(_, true)),
  }

  selected = rows.find_where(row => row is :branch(_, true)) else 0
  @screen = Screen { rows: Frozen.of(rows), selected }
}
