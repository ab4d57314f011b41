// Turns a design into a clock, without holding up the page.
import worker
import ../rules/design { Design }
import ../rules/grown { Grown }
import ../rules/keeping { Kept }
import ../rules/passing_over
import ../rules/recipe { Recipe }
import ../rules/search/grow

pub type Growth = sprouting | grown(Grown) | too_large

// All of a design that decides its face, which is all but its color.
data Request { recipe: Recipe, kept: Kept?, is_new: Bool }

fn Request.new(design: Design) -> Request {
  Request { recipe: design.recipe, kept: design.kept, is_new: design.is_new }
}

// The two requests that give one clock. `settled` is what `asked` becomes when its design takes the
// seed that the clock grew from, which is a later one if any faces were passed over.
data Origin { asked: Request, settled: Request }

// Grows the design's clock in the background, and again whenever it needs another. A kept face only
// has to be lit, which is done at once.
pub helper nursery(design: Design) {
  live wanted = Request(design)

  // The last clock stays on show while the next one grows.
  pub var growth = Growth.sprouting
  var origin: Origin? = none

  pub live recipe_on_show: Recipe? = @origin?.settled.recipe

  pub live is_growing =
    not (@origin is some(origin) and (@wanted == origin.asked or @wanted == origin.settled))

  // The seed that was chosen for this design's new face, if that's the clock on show.
  pub fn chosen_seed(waiting: Design) -> u32? {
    shown = try @origin
    if waiting.is_new and Request(waiting) == shown.asked {
      shown.settled.recipe.seed
    } else {
      none
    }
  }

  task keep_growing {
    restart on @wanted

    if not @is_growing { return }
    asked = copy @wanted
    (seed, clock) = if asked.kept is some(kept) {
      lit = kept.clock(asked.recipe) catch _ { panic("a kept face says its design's phrases") }
      (asked.recipe.seed, some(lit))
    } else {
      // If the worker can't be loaded, the page does the work itself.
      await worker.run(() => grow_face(asked)) else grow_face(asked)
    }

    settled = Request { ..asked, recipe: Recipe { ..asked.recipe, seed }, is_new: false }
    @growth = if clock is some(grown) { :grown(grown) } else { :too_large }
    @origin = Origin { asked, settled }
  }
}

// The seed that's used, and its clock.
fn grow_face(asked: Request) -> (u32, Grown?) {
  recipe = asked.recipe
  if asked.is_new { passing_over.first_clean(recipe) } else { (recipe.seed, grow.grow(recipe)) }
}
