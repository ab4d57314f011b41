import worker
import ../rules/grow { Grown, Recipe }

pub type Growth = sprouting | grown(Grown) | too_large

// Grows a clock in the background, and again whenever its recipe changes.
pub helper nursery(recipe: Recipe) {
  // The last clock stays on show while the next one grows.
  pub var growth = Growth.sprouting
  var grown_from: Recipe? = none
  pub live is_growing = @grown_from != some(recipe)

  task keep_growing {
    restart on recipe

    wanted = copy recipe

    // If the worker can't be loaded, the page does the work itself.
    answer = await worker.run(() => grow.grow(wanted)) else grow.grow(wanted)
    @growth = if answer is some(grown) { :grown(grown) } else { :too_large }
    @grown_from = wanted
  }
}
