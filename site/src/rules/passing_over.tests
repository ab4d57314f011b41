import random
import ./samples { recipe_for }
import ./wording

// What so many presses of Regrow would show, if nothing were passed over: a c for a clean face, an
// r for a rude one, and a dot where the words don't fit.
fn faces_from(recipe: Recipe, count: Int) -> Text {
  List
    .filled_by(count, presses => {
      match grow.grow(Recipe { ..recipe, seed: recipe.seed +% u32(presses) }) {
        some(grown) => if manners.rude_word(grown.face) is none { "c" } else { "r" }
        none => "."
      }
    })
    .join("")
}

// About half of these faces spell FART or TITS.
fn risky(seed: u32) -> Recipe { recipe_for(["xfar", "arty", "tit", "its"], seed: seed) }

// These words only just fit, so some seeds find no way. A spare T after one of them is rude.
fn crowded(seed: u32) -> Recipe {
  var rng = random.new(1)
  words = ["b", "c", "d", "e", "f", "g", "h", "j"].map(letter => "{letter}{letter}[hour]shi")
  sayings = List.filled_by(18, _ => List.filled_by(5, _ => words[rng.below(8)]).join(" "))
  var recipe = recipe_for(sayings, shape: :wide, seed: seed)
  recipe.wording.hour_names = List.filled(12, wording.Name("tzzzzzzzzzzzzzzz"))
  recipe
}

fn expect_choice(recipe: Recipe, faces: Str, seed: u32) {
  expect faces_from(recipe, faces.size) == faces
  expect first_clean(recipe) == (seed, grow.grow(Recipe { ..recipe, seed }))
}

test "the first clean face of ten is used, or else the first face" {
  set_time_limit(120s)
  (start, faces, chosen) =
    each((0, "c", 0), (1, "rrc", 3), (1480, "rrrrrrrrrrc", 1480), (1481, "rrrrrrrrrc", 1490))
  expect_choice(risky(u32(start)), faces, u32(chosen))
}

test "the last seed is followed by the first, as it is for Regrow" {
  expect_choice(risky(u32.max_value()), "rc", 0)
}

test "a later face that doesn't fit is passed over, but the first is reported" {
  set_time_limit(120s)
  (start, faces, chosen) = each((16, "r...c", 20), (19, ".c", 19))
  expect_choice(crowded(u32(start)), faces, u32(chosen))
}
