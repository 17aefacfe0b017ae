// Enters a number that's still being typed, before a finger moves anything.
import browser

// Unlike a mouse, a finger leaves the focus in a field as it lands. So everything that can be
// dragged awaits this first, and the number is a step of its own, made while the fields still show
// the point that it was typed for.
pub fn finish_typing(press: PointerEvent) {
  if not (press.touch or press.pen) { return }
  if browser.document.active_element is some(focused) { focused.blur() }
  await next_draw()
}
