// Keeps the keyboard's place, which a browser drops when the control that has it goes.
import ./fitting

// For a control to call when pressing it has removed or disabled it.
pub fn hand_on() {
  Window.focus(if fitting.lesson_index is none { "tools" } else { "lesson" })
}
