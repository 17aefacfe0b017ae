// A dialog in which to propose a protection, or to change or remove one.
import widgets/dialog
import widgets/range_slider { Range, Slider }
import ./findings { ages_covered }
import ./protection { Percent, Protection }
import ./workbench

pub view ProtectionForm(protection: Protection, on.close) {
  var name: Text = protection.name
  var ages = Range { low: protection.youngest, high: protection.oldest }
  var maximum: Percent? = protection.maximum

  live is_new = workbench.study.plan.all(other => other.id != protection.id)
  live heading = if @is_new { "Propose a protection" } else { "Edit the protection" }

  fn save() {
    limit = @maximum else return
    workbench.keep(workbench.study.with_protection(Protection {
      id: protection.id,
      name: @name.trim(),
      youngest: @ages.low,
      oldest: @ages.high,
      maximum: limit,
      effort: min(protection.effort, limit),
    }))

    on.close()
  }

  fn remove() {
    workbench.keep(workbench.study.without_protection(protection.id))
    on.close()
  }

  <dialog.Dialog aria-label={@heading} on.close={on.close()}>
    <form on.submit={save()}>
      <h2>{@heading}</h2>
      <label>
        "Name"
        <input required maxlength="60" placeholder="Slow the boats" value={edit @name}/>
      </label>
      <div class="stack">
        <p id="covered">"Protects " <strong>{ages_covered(@ages.low, @ages.high)}</strong></p>
        <Slider
          aria-label="Ages"
          low_label="Youngest age"
          high_label="Oldest age"
          max={workbench.species.oldest}
          value={edit @ages}
        />
      </div>
      <label>
        "Maximum, in percent"
        <input required inputmode="numeric" value={edit @maximum}/>
        <small>"The most that it could prevent, of all the deaths at those ages."</small>
      </label>
      <footer>
        if not @is_new {
          <button type="button" class="ghost danger" on.click={remove()}>"Remove"</button>
        }
        <button type="button" on.click={on.close()}>"Cancel"</button>
        <button class="primary">"Save"</button>
      </footer>
    </form>
  </dialog.Dialog>
}
