// A dialog that asks before some work is replaced or deleted.
import widgets/dialog

// Escape declines, as the first button does. This doesn't use `dialog.confirm`, which declines its
// question when a link arrives in an open page.
pub view Question(
  label: Str,
  heading: Str,
  decline: Str,
  accept: Str,
  children: view(),
  on.decline,
  on.accept,
  is_destructive: Bool = false,
) {
  <dialog.AlertDialog class="confirm" aria-label={label} on.close={on.decline()}>
    <h2>{heading}</h2>
    <p>children()</p>
    <div class="confirm-buttons">
      <button on.click={on.decline()}>{decline}</button>
      <button class={if is_destructive { "danger" } else { "primary" }} on.click={on.accept()}>
        {accept}
      </button>
    </div>
  </dialog.AlertDialog>
}
