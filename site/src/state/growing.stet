import worker
import ../rules/design { Design }
import ../rules/grown { Grown }
import ../rules/keeping { Kept }
import ../rules/passing_over
import ../rules/recipe { Recipe }
import ../rules/search/grow

pub type Growth = sprouting | grown(Grown) | too_large

// Grows a clock in the background, and again whenever its recipe changes. A kept face only has to
// be lit, which is done at once.
pub helper nursery(recipe: Recipe, kept: Kept?, is_new: Bool) {
  // The last clock stays on show while the next one grows.
  pub var growth = Growth.sprouting

  // The seed that it grew from, which is past the recipe's if any faces were passed over.
  var seed = u32(0)

  // What was asked for, and the same once it has settled on that seed. Both grow this clock.
  var grown_from = List<(Recipe, Kept?, Bool)>()
  pub live is_growing = not @grown_from.has((recipe, kept, is_new))

  // If the clock on show is this design's new one, the design takes its seed.
  pub fn settled(asked: Design) -> Design {
    has_grown = asked.is_new and @grown_from.has((copy asked.recipe, copy asked.kept, true))
    if has_grown { asked.settled(@seed) } else { asked }
  }

  task keep_growing {
    restart on recipe, kept, is_new

    if not @is_growing { return }
    (wanted, cut, may_pass) = (copy recipe, copy kept, is_new)
    (chosen, answer) = if cut is some(face) {
      clock = face.clock(wanted) catch _ { panic("a kept face says its design's phrases") }
      (wanted.seed, some(clock))
    } else {
      // If the worker can't be loaded, the page does the work itself.
      await worker.run(() => grow_face(wanted, may_pass)) else grow_face(wanted, may_pass)
    }

    @growth = if answer is some(grown) { :grown(grown) } else { :too_large }
    @seed = chosen
    @grown_from = [(wanted, cut, may_pass), (Recipe { ..wanted, seed: chosen }, cut, false)]
  }
}

fn grow_face(recipe: Recipe, is_new: Bool) -> (u32, Grown?) {
  if is_new { passing_over.first_clean(recipe) } else { (recipe.seed, grow.grow(recipe)) }
}
