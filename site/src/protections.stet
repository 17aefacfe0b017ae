// The proposed protections, side by side.
import icons { Icon }
import ./comparison { Comparison }
import ./protection { Protection }
import ./protection_card { ProtectionCard }
import ./protection_form { ProtectionForm }
import ./study { max_protections }
import ./workbench

pub view Protections() {
  var editing: Protection? = none

  live blank = workbench.study.blank_protection()

  <section class="panel" id="protections" tabindex="-1">
    <hgroup>
      <h2>"What would halt the decline?"</h2>
      <p class="hint">
        "Each protection prevents a share of the deaths at some ages. Slide them to make a plan."
      </p>
    </hgroup>
    if workbench.assessments.is_empty() {
      <p class="empty">"There are no protections to compare. Propose one below."</p>
    } else {
      <Comparison/>
      <ul>
        for found in workbench.assessments key found.protection.id {
          <ProtectionCard found={found} on.open={@editing = found.protection}/>
        }
      </ul>
    }
    <footer>
      <button disabled={@blank is none} on.click={@editing = @blank}>
        <Icon name={icons.plus}/>"Propose a protection"
      </button>
      if @blank is none {
        <p class="hint">"You can compare up to {max_protections} at once."</p>
      }
    </footer>
    if @editing is some(protection) {
      <ProtectionForm key={protection.id} protection={protection} on.close={@editing = none}/>
    }
  </section>
}
