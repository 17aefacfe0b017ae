// The proposed protections, side by side.
import ./comparison { Comparison }
import ./protection_card { ProtectionCard }
import ./workbench

pub view Protections() {
  <section class="panel" id="protections">
    <header>
      <hgroup>
        <h2>"What would halt the decline?"</h2>
        <p class="hint">
          "Each protection prevents a share of the deaths at some ages. Slide them to make a plan."
        </p>
      </hgroup>
    </header>
    <Comparison/>
    <ul>
      for found in workbench.assessments key found.protection.id {
        <ProtectionCard found={found}/>
      }
    </ul>
  </section>
}
