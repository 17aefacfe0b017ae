// The label round a number field, which has the field say what it accepts when it refuses an entry.
import browser

// Stet reads the entry, in the person's own language, but this is all that it says of most
// mistakes.
const vague_refusal = "This isn't valid."

// A field that's tied to a var is judged at each key, and any other when it's entered.
pub view NumberLabel(accepts: Str, children: view()) {
  fn explain(heard: browser.Event?) {
    field = heard?.target?.as<browser.HTMLInputElement>() else return
    if field.validation_message == vague_refusal { field.set_custom_validity(accepts) }
  }

  <label
    on.input={explain(browser.event_of(event.handle))}
    on.change={explain(browser.event_of(event.handle))}
  >
    children()
  </label>
}
