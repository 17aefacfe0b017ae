// A dialog in which to propose a protection, or to change or remove one.
import browser
import widgets/dialog
import widgets/range_slider { Range, Slider }
import ./findings { ages_covered }
import ./number_label { explain_refusal }
import ./protection { Percent, Protection, percent_in_words }
import ./refusal { Refusal }
import ./refusal_alert { RefusalAlert, attempt }
import ./workbench
import ./years { read_years }

pub view ProtectionForm(protection: Protection, on.close) {
  var name: Text = protection.name
  var ages = Range { low: protection.youngest, high: protection.oldest }
  var maximum: Percent? = protection.maximum
  var first_year: Text = if protection.years.first == 1 { "" } else { "{protection.years.first}" }
  var last_year: Text = protection.years.last.map(year => "{year}") else ""
  var refusal: Refusal? = none
  var was_in_plan = workbench.study.plan.has(protection)

  // Another tab may change the plan while the form is open. If it changes this protection, the
  // form adds a new one, so that neither tab's work is lost.
  live edited = if @was_in_plan { workbench.study.latest(protection) } else { none }
  live place: Protection? = @edited else workbench.study.blank_protection()
  live is_new = @edited is none
  live heading = if @is_new { "Propose a protection" } else { "Edit the protection" }

  // Another tab may also shorten a population's life.
  task stay_within_life {
    restart on workbench.subject.oldest()

    oldest = workbench.subject.oldest()
    @ages = Range { low: min(@ages.low, oldest), high: min(@ages.high, oldest) }
  }

  fn save() {
    limit = @maximum else return
    current = @place else return
    years = read_years(@first_year, @last_year)
    workbench.keep(workbench.study.with_protection(Protection {
      id: current.id,
      name: @name.trim(),
      youngest: @ages.low,
      oldest: @ages.high,
      maximum: limit,
      effort: min(current.effort, limit),
      years,
    }))

    on.close()
  }

  fn remove() {
    workbench.keep(workbench.study.without_protection(protection.id))
    on.close()
  }

  <dialog.Dialog aria-label={@heading} on.close={on.close()}>
    <form on.submit={@refusal = attempt(() => save())}>
      <h2>{@heading}</h2>
      <label>
        "Name"
        <input required maxlength="60" placeholder="Slow the boats" value={edit @name}/>
      </label>
      <div class="stack">
        <p id="covered">"Protects " <strong>{ages_covered(@ages.low, @ages.high)}</strong></p>
        <Slider
          aria-label="Ages"
          low_label="Youngest age"
          high_label="Oldest age"
          max={workbench.subject.oldest()}
          value={edit @ages}
        />
      </div>
      <label>
        "Maximum, in percent"
        <input
          required
          inputmode="numeric"
          value={edit @maximum}
          on.invalid={explain_refusal(browser.event_of(event.handle), "Enter {percent_in_words}.")}
        />
        <small>
          "The most that it could prevent, of all the deaths at those ages. It’s {percent_in_words}."
        </small>
      </label>
      <div class="years">
        <label>
          "First year"
          <input
            inputmode="numeric"
            placeholder="1"
            aria-describedby="years-help"
            value={edit @first_year}
          />
        </label>
        <label>
          "Last year"
          <input
            inputmode="numeric"
            placeholder="For good"
            aria-describedby="years-help"
            value={edit @last_year}
          />
        </label>
        <p class="hint" id="years-help">
          "Year 1 runs from today to a year from today. Both years are included."
        </p>
      </div>
      <RefusalAlert refusal={@refusal}/>
      if @place is none {
        <p role="alert">
          "Another tab has filled the plan. Remove a protection there to save this one."
        </p>
      }
      <footer>
        if not @is_new {
          <button type="button" class="ghost danger" on.click={remove()}>"Remove"</button>
        }
        <button type="button" on.click={on.close()}>"Cancel"</button>
        <button class="primary" disabled={@place is none}>"Save"</button>
      </footer>
    </form>
  </dialog.Dialog>
}
