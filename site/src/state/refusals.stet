// The refusal that's on show in each place where words are changed, and when it goes.
import ../rules/design { Design }
import ../rules/entries { Refusal }
import ./studio

// A refusal goes with the panel or dialog that it's in. Before that, it's cleared:
// - under the hours, when any hour is next entered;
// - under the names, when those are next changed;
// - in the dialog, as soon as anything is typed.
// Beside a line, nothing clears it. But where a place `follows_kept_design`, a refusal that's made
// on a kept face only shows while the design is the one that it was tried on, since other phrases
// could make room for it. Only a kept face refuses to remove a line.
pub table Place | follows_kept_design: Bool {
  hours         | true
  line          | true
  names         | false
  dialog        | false
}

pub helper notice(place: Place) {
  var latest: Refusal? = none
  var only_for: Design? = none

  live has_lapsed = @only_for is some(design) and design != studio.current
  pub live refusal: Refusal? = if @has_lapsed { none } else { @latest }

  pub fn show(refusal: Refusal) {
    @latest = refusal
    @only_for = if place.follows_kept_design and studio.is_kept { studio.current } else { none }
  }

  pub fn clear() { (@latest, @only_for) = (none, none) }
}
