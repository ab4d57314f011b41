// The clock's shape, its color and the names that it hides.
import widgets/combobox
import ../rules/design { Finish }
import ../rules/drawing
import ../rules/entries
import ../rules/shapes { Shape }
import ../state/arranging
import ../state/fields
import ../state/refusals
import ../state/studio
import ./clock_face { Glyph }
import ./refusal_alert { RefusalAlert }

pub view FacePanel() {
  <Shapes/>
  <Names/>
  <Finishes/>
}

view Shapes() {
  <section>
    <h2>"Shape"</h2>
    <p class="hint">"The grid shrinks for as long as a way is found to fit the words."</p>
    <div class="tiles">
      for shape in Shape.all {
        plate = shape.plate(10)
        <button
          class="plain"
          aria-pressed={shape == studio.recipe.shape}
          disabled={studio.is_kept}
          on.click={arranging.choose_shape(shape)}
        >
          <svg viewBox={plate.view_box()} aria-hidden="true">
            <path d={drawing.path_of(plate.outline)}/>
          </svg>
          {shape.title}
        </button>
      }
    </div>
  </section>
}

view Names() {
  live notice = refusals.notice(:names)
  live chips = studio.recipe.names.map(name => combobox.Option { value: name, label: name })

  fn hide(chosen: [combobox.Option]) {
    (names, refusal) = entries.read_names(chosen.map(chip => chip.label), studio.recipe.names)
    if refusal is some(why) { @notice.show(why) } else { @notice.clear() }
    arranging.hide_names(names) catch too_late {
      // The field goes now that the face is kept, and its notice with it.
      fields.tell(too_late)
      return
    }

    if refusal is some(why) { fields.tell_if_left("names", why) }
  }

  <section>
    <h2>"Hidden names"</h2>
    <p class="hint">
      "They run across or down among the spare letters, and never light up. "
      "They're only circled here."
    </p>
    // Even in a field that's off, a click on a chip would take it out to be corrected.
    if studio.is_kept {
      <div class="input fixed-names">
        for at, name in studio.recipe.names key at { <span class="badge">{name}</span> }
        <input aria-label="Names to hide" disabled/>
      </div>
    } else {
      <combobox.MultiSelect
        id="names"
        aria-label="Names to hide"
        placeholder="Add a name"
        allows_custom={true}
        options={[]}
        no_options=""
        chosen={@chips}
        on.change={hide(value)}
      />
      <RefusalAlert from={@notice}/>
    }
  </section>
}

view Finishes() {
  <section>
    <h2>"Color"</h2>
    <p class="hint">"Changing it leaves the letters where they are."</p>
    <div class="tiles">
      for finish in Finish.all {
        <button
          class="plain"
          aria-pressed={finish == studio.finish}
          on.click={studio.change(it => it.finish = finish)}
        >
          <svg class="swatch finish-{finish.name}" viewBox="0 0 100 100" aria-hidden="true">
            <Glyph letter={finish.title.first_bytes(1)} row={0} column={0}/>
          </svg>
          {finish.title}
        </button>
      }
    </div>
  </section>
}
