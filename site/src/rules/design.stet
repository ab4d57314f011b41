// Everything that a person chooses about their clock. This is what's saved.
import codec
import json { Json }
import ./examples { Example }
import ./grow { Recipe }
import ./keeping { Kept }
import ./wording { Wording }

pub table Finish | title: Str {
  ink            | "Ink"
  forest         | "Forest"
  berry          | "Berry"
  ocean          | "Ocean"
  paper          | "Paper"
}

pub Finish is Json

// Unless a face is kept, one is grown from the recipe.
pub data Design { recipe: Recipe, finish: Finish, kept: Kept? = none }
pub Design is Json

pub fn first_design() -> Design {
  Design {
    recipe: Recipe {
      wording: Example.teatime.wording(),
      shape: :square,
      names: ["Nana", "Oscar", "Ivy"],
      seed: 9,
    },
    finish: :ink,
  }
}

spec fn Design.can_say_its_phrases(self) -> Bool {
  if @kept is some(kept) { kept.clock(@recipe) succeeds } else { true }
}

// Fails with a Mistake if a face is kept that can't say the new words.
pub fn Design.reword(edit self, wording: Wording) {
  spec wanted = Design { ..old self, recipe: Recipe { ..old @recipe, wording } }
  claim succeeds == wanted.can_say_its_phrases()
  claim if succeeds { self == wanted } else { self == old self }

  recipe = Recipe { ..@recipe, wording }
  if @kept is some(kept) { _ = kept.clock(recipe) }
  @recipe = recipe
}

// A whole design as text that can go in a link.
pub fn Design.code(self) -> Text { codec.base64_url(json.encode(self)) }

pub fn from_code(code: Str) -> Design? {
  bytes = try codec.from_base64(code)
  from_json(try bytes.utf8())
}

// This is none for a design whose kept face can't say its own phrases.
pub fn from_json(text: Str) -> Design? {
  claim if result is some(opened) { opened.can_say_its_phrases() }

  found = try json.try_decode<Design>(text)
  if found.kept is some(kept) {
    _ = kept.clock(found.recipe) catch _ { return none }
  }

  found
}
