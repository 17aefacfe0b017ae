// The choice of species or population, and the buttons that act on the whole study.
import icons { Icon }
import ./population_form { PopulationForm }
import ./question { Question }
import ./sharing { Sharing }
import ./shelf { max_populations }
import ./species { Species, story }
import ./study { Study }
import ./subject { OwnPopulation, Subject }
import ./workbench

data OpenForm { from: Study, is_new: Bool }

pub view Toolbar() {
  var form: OpenForm? = none

  live is_full = workbench.populations.size >= max_populations

  fn open_form(is_new: Bool) { @form = OpenForm { from: workbench.kept, is_new } }

  <div class="toolbar">
    <div class="choices">
      <div class="segmented" role="group" aria-label="Species and populations">
        for species in Species.all { <Choice subject={:species(species)}/> }
        for index, population in workbench.populations key index {
          <Choice subject={:own(population)}/>
        }
      </div>
      <button class="ghost" disabled={@is_full} on.click={open_form(is_new: true)}>
        <Icon name={icons.plus}/>"New population"
      </button>
      if @is_full {
        <small class="muted">"You can keep up to {max_populations}."</small>
      }
    </div>
    <div class="open">
      <p class="hint">{introduction(workbench.subject)}</p>
      <div class="actions">
        <button
          class="icon ghost"
          aria-label="Undo"
          data-tip="Undo"
          disabled={not workbench.can_undo}
          on.click={workbench.undo_change()}
        >
          <Icon name={icons.undo_2}/>
        </button>
        <button
          class="icon ghost"
          aria-label="Redo"
          data-tip="Redo"
          disabled={not workbench.can_redo}
          on.click={workbench.redo_change()}
        >
          <Icon name={icons.redo_2}/>
        </button>
        match workbench.subject {
          :species(species) => {
            <button
              class="ghost"
              data-tip="Go back to this species’ first numbers"
              disabled={not workbench.is_changed}
              on.click={workbench.keep(Study(species))}
            >
              "Reset"
            </button>
          }
          :own(population) => {
            <button class="ghost" on.click={open_form(is_new: false)}>"Edit"</button>
            <DeleteButton key={population.id} population={population}/>
          }
        }
        <Sharing/>
      </div>
    </div>
    if @form is some(form) {
      <PopulationForm from={form.from} is_new={form.is_new} on.close={@form = none}/>
    }
  </div>
}

view Choice(subject: Subject) {
  <button
    aria-pressed={subject.key() == workbench.open_key}
    on.click={workbench.choose(subject.key())}
  >
    {subject.label()}
  </button>
}

// The question goes with the button, if another tab deletes the population first.
view DeleteButton(population: OwnPopulation) {
  var is_asking = false

  <button class="ghost" on.click={@is_asking = true}>"Delete"</button>
  if @is_asking {
    <Question
      label="Delete the population?"
      heading="Delete “{population.name}”?"
      decline="Keep it"
      accept="Delete it"
      is_destructive={true}
      on.decline={@is_asking = false}
      on.accept={workbench.delete_population(population.id)}
    >
      "Its curves and its plan will go, and this can’t be undone."
    </Question>
  }
}

fn introduction(subject: Subject) -> Text {
  match subject {
    :species(species) => "{story(species)} These numbers are illustrative, so put in your own."
    :own(it) => "Your own population, whose adults start at age {it.adult_age}. The oldest age is {it.oldest}."
  }
}
