// A field saves its entry when it loses the focus, and there are ways to leave one that don't take
// the focus from it.
import browser { document }

pub fn finish() {
  if document.active_element is some(element) and element.matches("input") { element.blur() }
}

task finish_before_the_page_goes {
  loop {
    await Window.wait_for(["beforeunload", "pagehide", "visibilitychange"])
    finish()
  }
}
