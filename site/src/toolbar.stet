// The choice of species, and the buttons that act on the whole study.
import icons { Icon }
import ./sharing { Sharing }
import ./species { Species, story }
import ./study { Study }
import ./subject { Subject }
import ./workbench

pub view Toolbar() {
  <div class="toolbar">
    <div class="segmented" role="group" aria-label="Species">
      for choice in Species.all {
        <Choice subject={:species(choice)}/>
      }
    </div>
    <div class="actions">
      <button
        class="icon ghost"
        aria-label="Undo"
        data-tip="Undo"
        disabled={not workbench.can_undo}
        on.click={workbench.undo_change()}
      >
        <Icon name={icons.undo_2}/>
      </button>
      <button
        class="icon ghost"
        aria-label="Redo"
        data-tip="Redo"
        disabled={not workbench.can_redo}
        on.click={workbench.redo_change()}
      >
        <Icon name={icons.redo_2}/>
      </button>
      if workbench.subject is :species(species) {
        <button
          class="ghost"
          data-tip="Go back to this species’ first numbers"
          disabled={not workbench.is_changed}
          on.click={workbench.keep(Study(species))}
        >
          "Reset"
        </button>
      }
      <Sharing/>
    </div>
    <p class="hint">
      if workbench.subject is :species(species) {
        "{story(species)} These numbers are illustrative, so put in your own."
      }
    </p>
  </div>
}

view Choice(subject: Subject) {
  <button
    aria-pressed={subject.key() == workbench.open_key}
    on.click={workbench.choose(subject.key())}
  >
    {subject.label()}
  </button>
}
