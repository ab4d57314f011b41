// The design that's being worked on, and the clock that has grown from it.
import storage
import worker
import extra/undo { History }
import ../rules/design { Design, first_design }
import ../rules/grow { Grown, Recipe }
import ../rules/timetable

pub type Growth = sprouting | grown(Grown) | too_large

var history = History<Design>.new()
live saved = storage.slot("design", first_design(), on.outside_change: @history.clear())

pub live can_undo = @history.can_undo()
pub live can_redo = @history.can_redo()
pub live recipe = @saved.value.recipe
pub live finish = @saved.value.finish
pub live stretches = timetable.stretches(@recipe.wording)

// The last clock stays on show while the next one grows.
pub var growth = Growth.sprouting
var grown_from: Recipe? = none
pub live is_growing = @grown_from != some(@recipe)

task keep_growing {
  restart on @recipe

  wanted = copy @recipe

  // If the worker can't be loaded, the page does the work itself.
  answer = await worker.run(() => grow.grow(wanted)) else grow.grow(wanted)
  @growth = if answer is some(grown) { :grown(grown) } else { :too_large }
  @grown_from = wanted
}

// Makes one step for Undo, and saves it.
pub fn change(make_change: fn(edit Design)) {
  @saved.read_again()
  var next = copy @saved.value
  @history.change(edit next, make_change)
  @saved.set(next)
}

pub fn undo_change() {
  var next = copy @saved.value
  if @history.undo(edit next) { @saved.set(next) }
}

pub fn redo_change() {
  var next = copy @saved.value
  if @history.redo(edit next) { @saved.set(next) }
}

pub fn regrow() { change(it => it.recipe.seed = it.recipe.seed +% 1) }
