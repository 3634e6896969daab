// Keeps the keyboard's place, which a browser drops when the control that has it goes.
import browser
import ./player

// For a control to call when pressing it has removed or disabled it.
pub fn hand_on() {
  if player.mode is :in_lesson(_) { focus_lesson() } else { Window.focus("tools") }
}

// Window.focus would scroll to the lesson's words, and away from its gold.
action focus_lesson() {
  restart if running

  await next_draw()
  document.get_element_by_id("lesson")?.focus(prevent_scroll: true)
}
