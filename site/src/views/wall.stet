// The clock as it would hang on a wall.
import ../rules/grow { most_columns }
import ../state/dial
import ../state/studio
import ./clock_face { ClockFace }

pub view Wall(shows_names: Bool) {
  <div class="wall" class.growing={studio.is_growing}>
    match studio.growth {
      :sprouting => <p class="muted">"Growing your clock…"</p>
      :too_large => <p class="alert warning" role="alert">
        "These words didn't fit in a grid {most_columns} letters wide. "
        "Undo the last change, or shorten some phrases."
      </p>
      :grown(grown) => <div class="hung">
        <ClockFace
          grown={grown}
          minute={dial.shown}
          finish={studio.finish}
          shows_names={shows_names}
        />
      </div>
    }
  </div>
}
