// The clock by itself, always at the real time.
import ../rules/design { Design }
import ../state/dial
import ../state/growing { Growth }
import ./clock_face { ClockFace }

// `children` are the buttons, which fade out while nobody is touching the page.
pub view BigClock(growth: Growth, shown: Design, children: view()) {
  var stirs = 0
  var is_resting = false

  task rest {
    restart on @stirs

    @is_resting = false
    await sleep(4s)
    @is_resting = true
  }

  <main
    class="big-clock finish-{shown.finish.name} shape-{shown.recipe.shape.name}"
    class.resting={@is_resting}
    on.pointermove={@stirs += 1}
    on.pointerup={@stirs += 1}
  >
    <div class="row buttons">children()</div>
    match growth {
      :sprouting => <p>"Growing the clock…"</p>
      :too_large => <p role="alert">"This clock's words didn't fit in any grid."</p>
      :grown(grown) => <div class="hung">
        <ClockFace grown={grown} minute={dial.now} finish={shown.finish}/>
      </div>
    }
  </main>
}
