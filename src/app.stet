// What the tester is looking at. This module knows nothing about the terminal.
import ./page { Page }

// The event loop copies this for each key, so what's large is Frozen.
pub type App { pub readonly page: Frozen<Page>, pub selected: Size = 0 }

pub fn App.new(take page: Page) -> App { App { page: Frozen.of(page) } }
