// The design that's being worked on, and the clock that has grown from it.
import storage
import worker
import ../rules/design { first_design }
import ../rules/grow { Grown, Recipe }
import ../rules/timetable

pub type Growth = sprouting | grown(Grown) | too_large

live saved = storage.slot("design", first_design())

pub live recipe = @saved.value.recipe
pub live finish = @saved.value.finish
pub live stretches = timetable.stretches(@recipe.wording)

// The last clock stays on show while the next one grows.
pub var growth = Growth.sprouting
var grown_from: Recipe? = none
pub live is_growing = @grown_from != some(@recipe)

task keep_growing {
  restart on @recipe

  wanted = copy @recipe

  // If the worker can't be loaded, the page does the work itself.
  answer = await worker.run(() => grow.grow(wanted)) else grow.grow(wanted)
  @growth = if answer is some(grown) { :grown(grown) } else { :too_large }
  @grown_from = wanted
}
