// A dialog in which to enter a new population, or to edit one.
import widgets/dialog
import ./details { Entries, details_of }
import ./refusal { Refusal }
import ./refusal_alert { RefusalAlert, attempt }
import ./study { Study }
import ./workbench

// `from` is the study that was open as the form was. A new population starts from it too.
pub view PopulationForm(from: Study, is_new: Bool, on.close) {
  var typed = Entries {
    ..details_of(from).entries(),
    name: if is_new { "" } else { from.subject.label() },
  }

  var refusal: Refusal? = none

  live heading = if is_new { "New population" } else { "Edit the population" }

  fn save() {
    details = @typed.read()
    if is_new {
      workbench.add_population(details)
    } else {
      workbench.edit_population(from, details)
    }

    on.close()
  }

  <dialog.Dialog class="population" aria-label={@heading} on.close={on.close()}>
    <form on.submit={@refusal = attempt(() => save())}>
      <h2>{@heading}</h2>
      <div class="facts">
        <label class="name">"Name" <input autocomplete="off" value={edit @typed.name}/></label>
        <label>"Adult age" <input inputmode="numeric" value={edit @typed.adult_age}/></label>
        <label>
          "Adult females today" <input inputmode="numeric" value={edit @typed.adults_today}/>
        </label>
      </div>
      <label>
        "Table"
        <textarea
          aria-describedby="table-help"
          wrap="off"
          spellcheck="false"
          autocapitalize="off"
          value={edit @typed.table}
        ></textarea>
      </label>
      <p class="hint" id="table-help">
        "Paste it with tabs or commas. It needs the columns age, survival_percent and eggs, and rows for ages 0, 1 and the oldest, which is from 5 to 100. The low and high columns are optional, and a blank one equals the best."
      </p>
      <RefusalAlert refusal={@refusal}/>
      <footer>
        <button type="button" on.click={on.close()}>"Cancel"</button>
        <button class="primary">"Save"</button>
      </footer>
    </form>
  </dialog.Dialog>
}
