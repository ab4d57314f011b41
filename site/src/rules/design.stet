// Everything that a person chooses about their clock. This is what's saved.
import codec
import json { Json }
import ./examples { Example }
import ./keeping { Kept }
import ./lines
import ./recipe { Recipe }
import ./wording { Wording }

pub table Finish | title: Str {
  ink            | "Ink"
  forest         | "Forest"
  berry          | "Berry"
  ocean          | "Ocean"
  paper          | "Paper"
}

pub Finish is Json

// Unless a face is kept, one is grown from the recipe.
pub data Design {
  recipe: Recipe,
  finish: Finish,
  kept: Kept? = none,
  // A change is saved at once, before its face has grown. Until then, the seed is just the first to
  // try, and whoever grows it passes over the rude faces. Any other design grows as it stands.
  is_new: Bool = false,
}

pub Design is Json { omits_defaults = true }

pub fn first_design() -> Design {
  Design {
    recipe: Recipe {
      wording: Example.teatime.wording(),
      shape: :square,
      names: ["Nana", "Oscar", "Ivy"],
      seed: 9,
    },
    finish: :ink,
  }
}

spec fn Design.can_say_its_phrases(self) -> Bool {
  if @kept is some(kept) { kept.clock(@recipe) succeeds } else { true }
}

// Fails with a Refusal if a face is kept that can't say the new words.
pub fn Design.reword(edit self, wording: Wording) {
  spec is_new = old @is_new or (old @kept is none and wording != old @recipe.wording)
  spec wanted = Design { ..old self, recipe: Recipe { ..old @recipe, wording }, is_new }
  claim succeeds == wanted.can_say_its_phrases()
  claim if succeeds { self == wanted } else { self == old self }

  recipe = Recipe { ..@recipe, wording }
  if @kept is some(kept) {
    _ = kept.clock(recipe)
    @recipe = recipe
  } else {
    @rearrange(recipe)
  }
}

// Asks for a new face, unless this one is kept or the recipe is the same.
pub fn Design.rearrange(edit self, recipe: Recipe) {
  claim if old @kept is none and recipe != old @recipe {
    self == Design { ..old self, recipe, is_new: true }
  } else {
    self == old self
  }

  if @kept is not none or recipe == @recipe { return }
  @recipe = recipe
  @is_new = true
}

// The design once its new face has grown from this seed.
pub fn Design.settled(take self, seed: u32) -> Design {
  claim result.recipe.seed == seed and not result.is_new
  claim result.recipe.wording == @recipe.wording and result.recipe.names == @recipe.names
  claim result.recipe.shape == @recipe.shape and result.finish == @finish and result.kept == @kept

  Design { ..self, recipe: Recipe { ..@recipe, seed }, is_new: false }
}

// A whole design as text that can go in a link.
pub fn Design.code(self) -> Text { codec.base64_url(json.encode(self)) }

pub fn from_code(code: Str) -> Design? {
  bytes = try codec.from_base64(code)
  from_json(try bytes.utf8())
}

// This is none for a design with hourly phrases that the page would never have taken, or whose kept
// face is damaged or can't say its own phrases.
pub fn from_json(text: Str) -> Design? {
  claim if result is some(opened) { opened.can_say_its_phrases() }
  claim if result is some(opened) { opened.recipe.wording.has_distinct_starts() }

  found = try json.try_decode<Design>(text)
  if not lines.has_sound_hourly_phrases(found.recipe.wording) { return none }
  if found.kept is some(kept) {
    _ = kept.clock(found.recipe) catch _ { return none }
  }

  found
}
