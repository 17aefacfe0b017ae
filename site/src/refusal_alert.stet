// How a form catches a refusal, and shows it.
import ./refusal { Refusal }

// Runs a form's save. If it's refused, this returns why for the form to give its RefusalAlert, and
// scrolls there once that's drawn.
pub fn attempt(save: fn() fails Refusal) -> Refusal? {
  _ = save() catch refused {
    Window.scroll_to("refusal")
    return refused
  }

  none
}

pub view RefusalAlert(refusal: Refusal?) {
  if refusal is some(refused) {
    <p id="refusal" class="alert danger" role="alert">{refused.reason}</p>
  }
}
