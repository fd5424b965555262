// How the screen is laid out, and what each key does.
import extra/term_ui as ui
import ./app { App }
import ./wording

// This runs again after every key, so change the state only inside a handler.
pub fn show(edit app: App) {
  filter_bar(edit app)
  ui.separator()
  row_list(edit app)
  ui.separator()
  if app.is_typing { typing_keys(edit app) } else { browsing_keys(edit app) }
}

fn filter_bar(edit app: App) {
  ui.row(gap: 1, () => {
    ui.label("Selector:", style: wording.muted, width: :fit)
    if app.is_typing {
      var typed = copy app.filter.text
      if ui.text_input("filter", edit typed) { app.is_typing = false }
      ui.autofocus("filter")
      if typed != app.filter.text { app.set_filter(typed) }
    } else {
      ui.label(app.filter.text, width: :fill)
    }

    if not app.filter.selectors.is_empty() {
      ui.label(app.filter.match_count.with_noun("match", "matches"), width: :fit)
    }
  })

  for selector in app.filter.selectors {
    if selector.form is :refused(problem) {
      ui.label("“{selector.text}” matches nothing: {problem.text()}", style: wording.warning)
    }
  }
}

fn row_list(edit app: App) {
  screen = app.screen
  selected = ui.list(
    "rows",
    screen.rows.size,
    screen.selected,
    takes_focus: not app.is_typing,
    at => {
      ui.styled_text(wording.runs_of(app.document.page, screen.rows[at]), wraps: false)
    },
  )
  app.select(selected)
}

fn typing_keys(edit app: App) {
  if ui.is_pressed(:escape) {
    app.set_filter("")
    app.is_typing = false
  }

  ui.label("Enter keep the selector   Esc clear it   ↑↓ move", style: wording.muted)
}

fn browsing_keys(edit app: App) {
  if ui.is_pressed(:char('/'), help: "selector") { app.is_typing = true }
  if not app.filter.text.is_empty() and ui.is_pressed(:escape, help: "clear") { app.set_filter("") }
  if ui.is_pressed(:char('q'), help: "quit") { ui.quit() }
  ui.key_help()
}
