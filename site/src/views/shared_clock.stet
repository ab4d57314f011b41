// A clock that came in a link. Looking at it leaves the person's own design alone.
import widgets/dialog
import ../rules/design { Design, first_design }
import ../state/growing
import ../state/screen
import ../state/studio
import ./big_clock { BigClock, ClockButton }

pub view SharedClock(code: Str) {
  if design.from_code(code) is some(gift) {
    <Gift gift={gift}/>
  } else {
    <main class="flow narrow">
      <h1>"This link has no clock in it"</h1>
      <p>"Its end may have been cut off, so ask for it again."</p>
      <p><button class="primary" on.click={screen.close_clock()}>"Make your own"</button></p>
    </main>
  }
}

view Gift(gift: Design) {
  live nursery = growing.nursery(gift)

  <BigClock growth={@nursery.growth} shown={gift}>
    <ClockButton on.press={screen.fill_screen()}>"Full screen"</ClockButton>
    <ClockButton on.press={screen.close_clock()}>"Make your own"</ClockButton>
    <ClockButton class="primary" on.press={adopt(gift)}>"Edit a copy"</ClockButton>
  </BigClock>
}

action adopt(gift: Design) {
  skip if running

  if studio.current != first_design() and studio.current != gift {
    detail = "Undo brings yours back, until you leave the page."
    if not await dialog.confirm("Replace your clock?", detail: detail, accept: "Replace") { return }
  }

  studio.change(it => it = gift)
  screen.close_clock()
}
