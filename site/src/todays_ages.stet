// Says which mix of ages today's turtles have, and takes it afresh from the present curves.
import widgets/toasts
import ./curves { unsettled_in_words }
import ./study { MixSource }
import ./workbench

table description(source: MixSource) -> Str {
  :first_curves   => "Today’s ages are the species’ first mix."
  :present_curves => "Today’s ages are settled from the present curves."
  :earlier_curves => "Today’s ages were settled from earlier curves."
}

pub view TodaysAges() {
  <div class="todays-ages">
    // This goes by the kept study, so that nothing moves under a drag.
    <p class="hint" id="mix" aria-live="polite">{description(workbench.kept.mix_source())}</p>
    <button
      class="small"
      data-tip="Take the mix of ages that the best estimates settle into"
      on.click={settle()}
    >
      "Settle today’s ages"
    </button>
  </div>
}

fn settle() {
  settled = workbench.kept.settled() catch reason {
    toasts.show("Today’s ages can’t be settled. {unsettled_in_words(reason)}", kind: :error)
    return
  }

  workbench.keep(settled)
}
