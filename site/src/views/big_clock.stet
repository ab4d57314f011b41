// The clock by itself, always at the real time.
import ../rules/design { Design }
import ../state/dial
import ../state/growing { Growth }
import ./clock_face { ClockFace }

// Whether the latest press was a tap that began while the buttons were faded. They're back before
// its click comes, so by then it's too late to ask.
var is_waking_tap = false

// `children` are the ClockButtons, which fade out while nobody is touching the page.
pub view BigClock(growth: Growth, shown: Design, children: view()) {
  var stirs = 0
  var is_resting = false

  task rest {
    restart on @stirs

    @is_resting = false
    await sleep(4s)
    @is_resting = true
  }

  // The buttons stay in sight while the keyboard is on one of them.
  fn are_faded() -> Bool {
    @is_resting and Window.find(".big-clock :focus-visible", "").is_empty()
  }

  <main
    class="big-clock finish-{shown.finish.name} shape-{shown.recipe.shape.name}"
    class.resting={@is_resting}
    on.pointerdown={@is_waking_tap = (event.touch or event.pen) and are_faded()}
    on.pointermove={@stirs += 1}
    on.pointerup={@stirs += 1}
  >
    <div class="row buttons">children()</div>
    match growth {
      :sprouting => <p>"Growing the clock…"</p>
      :too_large => <p role="alert">"This clock's words didn't fit in any grid."</p>
      :grown(grown) => <div class="hung">
        <ClockFace grown={grown} minute={dial.now} finish={shown.finish}/>
      </div>
    }
  </main>
}

// A click that comes from the keyboard has no count.
pub view ClockButton(on.press, children: view(), ...button) {
  <button ... on.click={if event.click_count == 0 or not @is_waking_tap { on.press() }}>
    children()
  </button>
}
