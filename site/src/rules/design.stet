// Everything that a person chooses about their clock. This is what's saved.
import json { Json }
import ./examples { Example }
import ./grow { Recipe }

pub table Finish | title: Str {
  ink            | "Ink"
  forest         | "Forest"
  berry          | "Berry"
  ocean          | "Ocean"
  paper          | "Paper"
}

pub Finish is Json

pub data Design { recipe: Recipe, finish: Finish }
pub Design is Json

pub fn first_design() -> Design {
  Design {
    recipe: Recipe {
      wording: Example.teatime.wording(),
      shape: :square,
      names: ["Nana", "Oscar", "Ivy"],
      seed: 1,
    },
    finish: :ink,
  }
}
