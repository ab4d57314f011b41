// The design that's being worked on, which every tab saves in one place, and its clock. The
// commands that change it are in writing.stet and arranging.stet.
import storage
import ../rules/design { Design, first_design }
import ../rules/steps { Steps }
import ./growing

live saved = storage.slot(
  "design",
  first_design(),
  from_text: design.from_json,
  on.outside_change: follow_other_tab(),
)

// These have their own copy of the latest design, which is still there when another tab replaces
// the saved one.
var steps = Steps(@saved.value)
var is_from_other_tab = false

pub live can_undo = @steps.can_undo()
pub live can_redo = @steps.can_redo()
pub live current = @saved.value
pub live recipe = @current.recipe
pub live is_kept = @current.kept is not none
pub live finish = @current.finish

live nursery = growing.nursery(@current)
pub live growth = @nursery.growth
pub live is_growing = @nursery.is_growing
pub live recipe_on_show = @nursery.recipe_on_show

// Makes one step for Undo, and saves it. A change that fails does neither.
pub fn change<E>(make_change: fn(edit Design) fails E) fails E {
  catch_up()
  @steps.change(make_change)
  save()
}

// These catch up too, or a tab that missed a face being kept would save an older design over it.
pub fn undo_change() {
  catch_up()
  if @steps.undo() { save() }
}

pub fn redo_change() {
  catch_up()
  if @steps.redo() { save() }
}

// Saving a new face's seed is left to the tab that asked for the face, since a save from the
// background could cross with the person's next change.
task save_seed {
  run while @current.is_new and not @is_growing and not @is_from_other_tab

  catch_up()
  if not @is_from_other_tab { save() }
}

fn follow_other_tab() {
  @is_from_other_tab = true
  take_chosen_seed()
  @steps.follow(@saved.value)
}

// A change builds on the newest saved design, and on the seed of the face that it showed.
fn catch_up() {
  @saved.read_again()
  take_chosen_seed()
}

fn take_chosen_seed() {
  if @nursery.chosen_seed(@steps.latest) is some(seed) { @steps.take_seed(seed) }
}

fn save() {
  @is_from_other_tab = false
  @saved.set(@steps.latest)
}
