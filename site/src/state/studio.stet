// The design that's being worked on, and the clock that has grown from it.
import storage
import extra/undo { History }
import ../rules/design { Design, first_design }
import ../rules/passing_over { most_tries }
import ./growing

var history = History<Design>.new()

live saved = storage.slot(
  "design",
  first_design(),
  from_text: design.from_json,
  on.outside_change: follow_other_tab(),
)

// The design that the history leads up to. It's still here when another tab replaces the saved one.
var latest = @saved.value
var is_from_other_tab = false

pub live can_undo = @history.can_undo()
pub live can_redo = @history.can_redo()
pub live current = @saved.value
pub live recipe = @current.recipe
pub live is_kept = @current.kept is not none
pub live finish = @current.finish

live nursery = growing.nursery(@current)
pub live growth = @nursery.growth
pub live is_growing = @nursery.is_growing
pub live recipe_on_show = @nursery.recipe_on_show

// Makes one step for Undo, and saves it. A change that fails does neither.
pub fn change<E>(make_change: fn(edit Design) fails E) fails E {
  catch_up()
  @history.change(edit @latest, make_change)
  save()
}

// A change builds on the newest saved design, and on the seed of the face that it showed.
fn catch_up() {
  @saved.read_again()
  take_chosen_seed()
}

fn take_chosen_seed() {
  if @nursery.chosen_seed(@latest) is some(seed) { @latest = @latest.settled(seed) }
}

fn save() {
  @is_from_other_tab = false
  @saved.set(@latest)
}

// Saves a new face's seed, as part of the step that asked for it. That's left to the tab that made
// the change, since a save from the background could cross with the person's next one.
task save_seed {
  run while @current.is_new and not @is_growing and not @is_from_other_tab

  catch_up()
  if not @is_from_other_tab { save() }
}

// These read again too, or a tab that missed a face being kept would save an older design over it.
pub fn undo_change() {
  catch_up()
  if @history.undo(edit @latest) { save() }
}

pub fn redo_change() {
  catch_up()
  if @history.redo(edit @latest) { save() }
}

// Another tab's change is a step like any other, so Undo neither skips it nor stops at it.
fn follow_other_tab() {
  theirs = copy @saved.value
  @is_from_other_tab = true
  take_chosen_seed()

  // If all that they did was to finish growing this design first, it's still the same step.
  seed = theirs.recipe.seed
  if @latest.is_new
      and seed -% @latest.recipe.seed < most_tries
      and theirs == @latest.settled(seed) {
    @latest = theirs
  }

  @history.change(edit @latest, it => it = theirs)
}
