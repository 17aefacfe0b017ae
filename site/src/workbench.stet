// The study that's open, its history, and what follows from it.
import storage
import extra/undo
import widgets/toasts
import ./assessment { assess }
import ./details { Details, details_of }
import ./forecast { Forecast }
import ./salvage { read_shelf }
import ./shelf { Shelf, deleted_elsewhere }
import ./species { Species }
import ./study { Study }
import ./subject { Key, PopulationId }

// An id is drawn from so many that no two tabs, and no deleted population, will share one.
const population_ids = 1_000_000_000_000_000

live shelf = storage.slot(
  "turtle-studies",
  Shelf {},
  from_text: read_shelf,
  on.outside_change: forget_stale_histories(),
)

// Each tab has its own study open, so that two can be compared side by side.
live open_species = storage.slot("turtle-species", Species.loggerhead, area: :session)
live open_population = storage.slot<PopulationId?>("turtle-population", none, area: :session)

live chosen_key: Key = if @open_population.value is some(id) {
  :own(id)
} else {
  :species(@open_species.value)
}

var histories = Map<Key, undo.History<Study>>()
var last_saved_here = Map<Key, Study>()

// A drag shows its changes in a draft, which is kept only if it finishes. Only the pointer that
// began a draft can change it or keep it, so once it's dropped, the rest of that drag does nothing.
data Draft { pointer: Int, study: Study }
var draft: Draft? = none

// A population that has gone gives way to the loggerheads.
pub live kept = @shelf.value.study_of(@chosen_key)
  else @shelf.value.study_of(:species(:loggerhead))
  else panic("every species has a study")

pub live populations = @shelf.value.populations()
pub live subject = @kept.subject
pub live open_key = @subject.key()
pub live study = @draft?.study else @kept
pub live is_drafting = @draft is not none
pub live is_changed = @subject is :species(species) and @kept != Study(species)
pub live can_undo = @histories.get(@open_key)?.can_undo() else false
pub live can_redo = @histories.get(@open_key)?.can_redo() else false

pub live has_plan = @study.plan.any(protection => protection.effort > 0)
pub live unprotected = Forecast(@study, [])
pub live planned = if @has_plan { Forecast(@study, @study.plan) } else { @unprotected }
pub live assessments = assess(@study)

task report_damage {
  restart on @shelf.value.damage

  damage = @shelf.value.damage else return
  toasts.show(damage.message(), kind: :error, duration: 0s)
}

pub fn choose(chosen: Key) {
  drop_draft()
  match chosen {
    :species(species) => {
      @open_species.set(species)
      @open_population.set(none)
    }
    :own(id) => @open_population.set(id)
  }
}

// Saves a new population and opens it, or fails with a Refusal.
pub fn add_population(details: Details) { add(details.new_study(Random.below(population_ids))) }

fn add(added: Study) {
  change_shelf(it => it.add(added))
  choose(added.key())
}

// Saves the edits that a form has made since it opened on `first`, or fails with a Refusal.
pub fn edit_population(first: Study, details: Details) {
  latest = @shelf.value.study_of(first.key()) else fail deleted_elsewhere()
  try_keep(details.merged(details_of(first), details_of(latest)).applied_to(latest))
}

// The work that opening a link's study would replace, if there is any.
pub fn at_stake(shared: Study) -> Study? {
  mine = try @shelf.value.counterpart(shared)
  if mine.subject is :species(species) and mine == Study(species) { return none }
  if mine == shared.with_key(mine.key()) { none } else { mine }
}

// Opens a link's study, in place of its counterpart or as a new population, or fails with a
// Refusal.
pub fn open_shared(shared: Study) {
  key = @shelf.value.counterpart(shared)?.key()
    else return add(shared.with_key(:own(Random.below(population_ids))))

  choose(key)
  try_keep(shared.with_key(key))
}

pub fn delete_population(id: PopulationId) {
  drop_draft()
  _ = @histories.swap_remove(:own(id))
  change_shelf(it => it.remove(id))
}

// Saves a change to a study as one step to undo, or says why it can't.
pub fn keep(changed: Study) {
  _ = try_keep(changed) catch refused { toasts.show(refused.reason, kind: :error) }
}

fn try_keep(changed: Study) {
  drop_draft()
  before = @shelf.value.study_of(changed.key()) else fail deleted_elsewhere()
  if changed == before { return }
  save(changed)
  @histories.get_or_insert(before.key(), undo.History<Study>.new()).record(before)
}

pub fn begin_drag(pointer: Int) {
  if not @is_drafting { @draft = Draft { pointer, study: @kept } }
}

pub fn try_out(pointer: Int, changed: Study) {
  if @draft?.pointer == pointer { @draft = Draft { pointer, study: changed } }
}

pub fn end_drag(pointer: Int, is_kept: Bool) {
  if @draft?.pointer != pointer { return }
  if is_kept { keep(@study) } else { drop_draft() }
}

pub fn drop_draft() { @draft = none }

pub fn undo_change() {
  // In the middle of a drag, the change to take back is the drag itself.
  if @is_drafting { return drop_draft() }
  retrace(:back)
}

pub fn redo_change() {
  drop_draft()
  retrace(:forward)
}

type Direction = back | forward

fn retrace(direction: Direction) {
  var restored = copy @kept
  if edit @histories.get(restored.key()) is some(history) {
    step(edit history, direction, edit restored)
  }

  if restored == @kept { return }

  // The step may bring back a name that another population has taken since. It then stays to be
  // made.
  _ = save(restored) catch refused {
    toasts.show("That step can’t be taken. {refused.reason}", kind: :error)
    if edit @histories.get(restored.key()) is some(history) {
      step(edit history, if direction == :back { :forward } else { :back }, edit restored)
    }
  }
}

fn step(edit history: undo.History<Study>, direction: Direction, edit value: Study) {
  match direction {
    :back => history.undo(edit value)
    :forward => history.redo(edit value)
  }
}

fn save(changed: Study) {
  change_shelf(it => it.update(changed))
  @last_saved_here[changed.key()] = changed
}

// Every save goes through here. It writes over whatever was damaged, so that's forgotten.
fn change_shelf<E>(change: fn(edit Shelf) fails E) {
  @shelf.change(it => {
    change(edit it)
    it.damage = none
  })
}

// Undo would erase what another tab has saved, so its change starts that study's history afresh.
fn forget_stale_histories() {
  for saved_key, saved in @last_saved_here {
    if saved != @shelf.value.study_of(saved_key) { _ = @histories.swap_remove(saved_key) }
  }

  drop_draft()
}
