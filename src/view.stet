// How the screen is laid out, and what each key does.
import extra/term_ui as ui
import extra/tui { Run, Style }
import ./app { App }
import ./details
import ./wording { Cell }

pub const detail_rows = 3

// This runs again after every key, so change the state only inside a handler.
pub fn show(edit app: App) {
  match app.screen.place {
    none => filter_bar(edit app)
    some(place) =>
      ui.label(wording.title_of(app.document.value, place), style: Style { bold: true })
  }

  ui.separator()
  row_list(edit app)
  ui.separator()
  ui.column(height: :fixed(detail_rows), () => {
    if app.selected_row() is some(row) { ui.text(details.of_row(app.document.value, row)) }
  })

  if app.is_typing { typing_keys(edit app) } else { browsing_keys(edit app) }
}

fn filter_bar(edit app: App) {
  ui.row(gap: 1, () => {
    ui.label("Selector:", style: wording.muted, width: :fit)
    if app.is_typing {
      var typed = copy app.filter.text
      if ui.text_input("filter", edit typed) { app.is_typing = false }
      ui.autofocus("filter")
      if typed != app.filter.text { app.set_filter(typed) }
    } else {
      ui.label(app.filter.text, width: :fill)
    }

    if not app.filter.selectors.is_empty() {
      ui.label(app.filter.match_count.with_noun("match", "matches"), width: :fit)
    }

    skipped = app.document.styles.skipped.size
    if skipped > 0 {
      ui.label(" {skipped} unsupported or skipped", style: wording.warning, width: :fit)
    }
  })

  for selector in app.filter.selectors {
    if selector.form is :refused(problem) {
      ui.label("“{selector.text}” matches nothing: {problem.text()}", style: wording.warning)
    }
  }
}

fn row_list(edit app: App) {
  screen = app.screen

  // Each screen of the trail has a list of its own, so a new one starts at its top.
  name = "rows {app.trail.size}"
  selected = ui.list(
    name,
    screen.rows.size,
    screen.selected,
    takes_focus: not app.is_typing,
    at => {
      cells = wording.cells_of(app.document.value, screen.rows[at])
      ui.row(gap: 2, () => {
        for cell in cells { draw_cell(cell, is_selected: at == screen.selected) }
      })
    },
  )
  app.select(selected)
}

// The selection is in reverse video, where colors would make it a patchwork.
fn draw_runs(runs: [Run], width: ui.Length, is_selected: Bool) {
  shown = runs.map(run => if is_selected { Run { text: run.text } } else { run })
  ui.styled_text(shown, wraps: false, width: width)
}

fn draw_cell(cell: Cell, is_selected: Bool) {
  mark = cell.mark else return draw_runs(cell.runs, cell.width, is_selected)
  ui.row(width: cell.width, () => {
    draw_runs(cell.runs, :fit, is_selected)
    draw_runs([mark], :fixed(mark.text.size), is_selected)
  })
}

fn typing_keys(edit app: App) {
  if ui.is_pressed(:escape) {
    app.set_filter("")
    app.is_typing = false
  }

  ui.label("Enter keep the selector   Esc clear it   ↑↓ move", style: wording.muted)
}

fn browsing_keys(edit app: App) {
  if app.selected_row()?.target() is some(place)
      and (ui.is_pressed(:enter, help: "open") or ui.is_pressed(:right)) {
    app.open(place)
  }

  if not app.trail.is_empty() {
    if ui.is_pressed(:escape, help: "back") or ui.is_pressed(:left) { app.go_back() }
    if ui.is_pressed(:char('t'), help: "tree") { app.go_to_tree() }
  } else if not app.filter.text.is_empty() and ui.is_pressed(:escape, help: "clear") {
    app.set_filter("")
  }

  if app.screen.place is some(:element(at, _))
      and app.document.page.elements[at].parent is some(parent)
      and ui.is_pressed(:char('p'), help: "parent") {
    app.open(:element(parent, none))
  }

  // The “Only reset” row names this key, so that a page with no resets has no mention of it.
  if app.screen.place is some(:element(_, _)) and ui.is_pressed(:char('a')) { app.toggle_resets() }

  if ui.is_pressed(:char('/'), help: "find") {
    app.go_to_tree()
    app.is_typing = true
  }

  if app.screen.place != :all_rules and ui.is_pressed(:char('r'), help: "rules") {
    app.open(:all_rules)
  }

  if app.screen.place != :skipped and ui.is_pressed(:char('u'), help: "skipped") {
    app.open(:skipped)
  }

  if ui.is_pressed(:char('q'), help: "quit") { ui.quit() }
  ui.key_help()
}
