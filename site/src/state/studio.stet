// The design that's being worked on, and the clock that has grown from it.
import storage
import extra/undo { History }
import ../rules/design { Design, first_design }
import ../rules/timetable
import ./growing

var history = History<Design>.new()
live saved = storage.slot("design", first_design(), on.outside_change: @history.clear())

pub live can_undo = @history.can_undo()
pub live can_redo = @history.can_redo()
pub live current = @saved.value
pub live recipe = @current.recipe
pub live finish = @current.finish
pub live stretches = timetable.stretches(@recipe.wording)

live nursery = growing.nursery(@recipe)
pub live growth = @nursery.growth
pub live is_growing = @nursery.is_growing

// Makes one step for Undo, and saves it.
pub fn change(make_change: fn(edit Design)) {
  @saved.read_again()
  var next = copy @saved.value
  @history.change(edit next, make_change)
  @saved.set(next)
}

pub fn undo_change() {
  var next = copy @saved.value
  if @history.undo(edit next) { @saved.set(next) }
}

pub fn redo_change() {
  var next = copy @saved.value
  if @history.redo(edit next) { @saved.set(next) }
}

pub fn regrow() { change(it => it.recipe.seed = it.recipe.seed +% 1) }
