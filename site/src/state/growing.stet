import worker
import ../rules/grow { Grown, Recipe }
import ../rules/keeping { Kept }

pub type Growth = sprouting | grown(Grown) | too_large

// Grows a clock in the background, and again whenever its recipe changes. A kept face only has to
// be lit, which is done at once.
pub helper nursery(recipe: Recipe, kept: Kept?) {
  // The last clock stays on show while the next one grows.
  pub var growth = Growth.sprouting
  var grown_from: (Recipe, Kept?)? = none
  pub live is_growing = @grown_from != some((recipe, kept))

  task keep_growing {
    restart on recipe, kept

    (wanted, cut) = (copy recipe, copy kept)
    answer = if cut is some(face) {
      some(face.clock(wanted) catch _ { panic("a kept face says its design's phrases") })
    } else {
      // If the worker can't be loaded, the page does the work itself.
      await worker.run(() => grow.grow(wanted)) else grow.grow(wanted)
    }

    @growth = if answer is some(grown) { :grown(grown) } else { :too_large }
    @grown_from = (wanted, cut)
  }
}
