// The ways in which the page scrolls itself.

// The focus goes too, or the next Tab would scroll the page back. So the section needs a tabindex.
pub fn go_to(section: Str) {
  Window.focus(section)
  Window.scroll_to(section)
}

// The proof's buttons stay in view on its stage, so they keep the focus.
pub fn show_scene(index: Int) { Window.scroll_to("scene-{index}") }
