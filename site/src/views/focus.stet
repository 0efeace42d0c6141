// A button that has the focus keeps Space, so these pass the focus to the one that throws.
import browser

pub const go_id: Literal = "go"

// This covers a mouse or a finger on any button. Not every press that focuses a button ends in a
// click, but each has a release. That comes before any click, so the help doesn't give the focus
// back to its own button.
task follow_releases { document.on_mouseup(_ => free_space(), capture: true) }

// This covers what a release doesn't, for a button that leads on to aiming: a press by a key, and
// one from the summary, where the button that throws isn't drawn yet.
pub fn pass_to_go() { Window.focus(go_id) }

// No release can take the focus out of a dialog, and if a key opened that, its button gets the
// focus back as it closes. It's left there if a key closed the dialog too.
pub fn after_closing_dialog(click: PointerEvent) {
  await next_draw()
  if click.click_count > 0 { free_space() }
}

fn free_space() {
  if document.active_element?.tag_name != "BUTTON" { return }
  if document.get_element_by_id(go_id) is some(go) { go.focus(prevent_scroll: true) }
}
