// The commands that move the letters, and those that keep them where they are or let them go.
import widgets/dialog
import ../rules/design { Design }
import ../rules/entries { Refusal }
import ../rules/examples { Example }
import ../rules/keeping { Kept }
import ../rules/recipe { Recipe }
import ../rules/shapes { Shape }
import ../rules/wording { Name }
import ./studio

pub live can_keep = not studio.is_growing and studio.growth is :grown(_)

// This does nothing to a kept face. Its controls are off then, but another tab may have only just
// kept it.
fn change_recipe(make_change: fn(edit Recipe)) {
  studio.change(it => {
    var changed = copy it.recipe
    make_change(edit changed)
    it.rearrange(changed)
  })
}

pub fn regrow() { change_recipe(it => it.seed = it.seed +% 1) }
pub fn choose_shape(shape: Shape) { change_recipe(it => it.shape = shape) }

// Fails with a Refusal if the face is kept, so that a name that has been typed isn't lost silently.
pub fn hide_names(names: [Name]) {
  studio.change(it => {
    if it.kept is not none {
      fail Refusal { message: "Another tab has kept this face, so its names can't change." }
    }

    it.rearrange(Recipe { ..it.recipe, names })
  })
}

pub action start_from(example: Example) {
  skip if running

  is_own_work = not Example.all.any(other => other.wording() == studio.recipe.wording)
  if is_own_work {
    detail = "Undo brings yours back, until you leave the page."
    if not await dialog.confirm("Replace your phrases?", detail: detail, accept: "Replace") {
      return
    }
  }

  change_recipe(it => it.wording = example.wording())
}

// Keeps the face that's on show, unless another tab has only just changed the design.
pub fn keep_face() {
  :grown(grown) = studio.growth else return
  if not @can_keep { return }
  (kept, shown) = (Kept(grown.face), copy studio.recipe_on_show)
  studio.change(it => {
    is_kept_already = it.kept is not none
    wants_another_face = it.is_new or some(it.recipe) != shown
    if not is_kept_already and not wants_another_face { it.kept = kept }
  })
}

pub action let_regrow() {
  skip if running

  asked_about = copy studio.current.kept
  detail = "Its letters will change, so it won't match a face that you've cut. "
    + "Undo brings it back, until you leave the page."
  if not await dialog.confirm("Let this face regrow?", detail: detail, accept: "Let it go") {
    return
  }

  // Another tab may have kept another face meanwhile.
  studio.change(it => if it.kept == asked_about { it = Design { ..it, kept: none, is_new: true } })
}
