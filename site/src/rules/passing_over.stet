// Passes over the new faces that have a rude word, as a person would by pressing Regrow.
import ./grown { Grown }
import ./manners
import ./recipe { Recipe }
import ./search/grow

const most_tries = 10

// The seed to use, and the clock that it grows, which is none if the words don't fit.
pub fn first_clean(recipe: Recipe) -> (u32, Grown?) {
  // Only the seed is changed, so a link to the result grows the same clock.
  claim identical(result.1, grow.grow(Recipe { ..recipe, seed: result.0 }))

  spec passed_over = result.0 -% recipe.seed
  claim passed_over < 10
  claim could_choose(result.0, recipe.seed)
  claim every presses: u32 {
    if presses < passed_over { not is_clean_after(recipe, presses) }
  }

  claim if grow.grow(recipe) is none {
    passed_over == 0
  } else if any presses: u32 { presses < 10 and is_clean_after(recipe, presses) } {
    is_clean_after(recipe, passed_over)
  } else {
    passed_over == 0
  }

  // Nobody loses a clock for the sake of its manners.
  claim (result.1 is none) == (grow.grow(recipe) is none)

  first = grow.grow(recipe) else return (recipe.seed, none)
  if manners.rude_word(first.face) is not none {
    var next = copy recipe
    for presses in 1..u32(most_tries) {
      next.seed = recipe.seed +% presses
      later = grow.grow(next) else continue
      if manners.rude_word(later.face) is none {
        prove is_clean_after(recipe, presses)
        return (next.seed, later)
      }
    }
  }

  (recipe.seed, first)
}

// Whether this seed is one of those that are tried, starting from `first`.
pub fn could_choose(seed: u32, first: u32) -> Bool { seed -% first < most_tries }

spec fn is_clean_after(recipe: Recipe, presses: u32) -> Bool {
  grow.grow(Recipe { ..recipe, seed: recipe.seed +% presses }) is some(grown)
    and manners.rude_word(grown.face) is none
}
