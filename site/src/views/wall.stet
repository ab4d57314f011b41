// The place where a picture of the clock hangs, once there's a clock to show.
import ../rules/grown { Grown }
import ../rules/shapes { most_columns }
import ../state/studio

pub view Wall(picture: view(Grown)) {
  <div class="wall" class.growing={studio.is_growing}>
    match studio.growth {
      :sprouting => <p class="muted">"Growing your clock…"</p>
      :too_large => <p class="alert warning" role="alert">
        "These words didn't fit in a grid {most_columns} letters wide. "
        "Undo the last change, or shorten some phrases."
      </p>
      :grown(grown) => <div class="hung">picture(grown)</div>
    }
  </div>
}
