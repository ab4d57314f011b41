// Everything that a person chooses about their clock. This is what's saved.
import codec
import json { Json }
import ./examples { Example }
import ./grow { Recipe }

pub table Finish | title: Str {
  ink            | "Ink"
  forest         | "Forest"
  berry          | "Berry"
  ocean          | "Ocean"
  paper          | "Paper"
}

pub Finish is Json

pub data Design { recipe: Recipe, finish: Finish }
pub Design is Json

pub fn first_design() -> Design {
  Design {
    recipe: Recipe {
      wording: Example.teatime.wording(),
      shape: :square,
      names: ["Nana", "Oscar", "Ivy"],
      seed: 9,
    },
    finish: :ink,
  }
}

// A whole design as text that can go in a link.
pub fn Design.code(self) -> Text { codec.base64_url(json.encode(self)) }

pub fn from_code(code: Str) -> Design? {
  bytes = try codec.from_base64(code)
  json.try_decode<Design>(try bytes.utf8())
}
