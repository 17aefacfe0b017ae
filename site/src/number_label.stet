// Has a number field say what it accepts when it refuses an entry.
import browser

// Stet reads the entry, in the person's own language, but this is all that it says of most
// mistakes.
const vague_refusal = "This isn't valid."

pub fn explain_refusal(heard: browser.Event?, accepts: Str) {
  field = heard?.target?.as<browser.HTMLInputElement>() else return
  if field.validation_message == vague_refusal { field.set_custom_validity(accepts) }
}

// The label round a field that's outside a form. It mustn't hear `on.input`, or Stet would no
// longer enter what's been typed before a press elsewhere.
pub view NumberLabel(accepts: Str, children: view()) {
  <label on.change={explain_refusal(browser.event_of(event.handle), accepts)}>children()</label>
}
