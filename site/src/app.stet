import widgets/dialog
import ./state/screen
import ./state/studio
import ./views/big_clock { BigClock }
import ./views/workshop { Workshop }

view Page() {
  <div on.keydown.escape={if screen.is_clock { screen.close_clock() }}>
    if screen.is_clock {
      <BigClock growth={studio.growth} finish={studio.finish}>
        <button on.click={screen.close_clock()}>"Back to the workshop"</button>
      </BigClock>
    } else {
      <Workshop/>
    }
    <dialog.ConfirmDialog/>
  </div>
}
