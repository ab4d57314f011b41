// The designs that a tab has shown, and what counts as one step between them for Undo.
import extra/undo { History }
import ./design { Design }
import ./passing_over

pub type Steps { pub readonly latest: Design, history: History<Design> }

pub fn Steps.new(take first: Design) -> Steps {
  Steps { latest: first, history: History<Design>.new() }
}

pub fn Steps.can_undo(self) -> Bool { @history.can_undo() }
pub fn Steps.can_redo(self) -> Bool { @history.can_redo() }

// Each returns false if there's no such step.
pub fn Steps.undo(edit self) -> Bool { @history.undo(edit @latest) }
pub fn Steps.redo(edit self) -> Bool { @history.redo(edit @latest) }

// A change that fails, or that changes nothing, makes no step.
pub fn Steps.change<E>(edit self, make_change: fn(edit Design) fails E) fails E {
  @history.change(edit @latest, make_change)
}

// A new face's seed is part of the step that asked for the face.
pub fn Steps.take_seed(edit self, seed: u32) { @latest = @latest.settled(seed) }

// Another tab's change is a step like any other, so Undo neither skips it nor stops at it. But if
// all that they did was to finish growing our new face first, it's still the same step.
pub fn Steps.follow(edit self, theirs: Design) {
  seed = theirs.recipe.seed
  has_only_grown = @latest.is_new
    and passing_over.could_choose(seed, @latest.recipe.seed)
    and theirs == @latest.settled(seed)
  if has_only_grown { @take_seed(seed) } else { @change(it => it = theirs) }
}
