// What the screen shows, and what each key does.
import extra/term_ui as ui
import ./app { App }

// This runs again after every key, so change the state only inside a handler.
pub fn show(edit app: App) {
  app.selected = ui.list("rows", app.page.elements.size, app.selected, at => {
    element = app.page.elements[at]
    ui.label("  ".repeat(element.depth) + element.label())
  })

  if ui.is_pressed(:char('q'), help: "quit") { ui.quit() }
  ui.key_help()
}
