import widgets/dialog
import widgets/toasts
import ./state/screen
import ./state/studio
import ./views/big_clock { BigClock, ClockButton }
import ./views/shared_clock { SharedClock }
import ./views/workshop { Workshop }

view Page() {
  <div on.keydown.escape={if screen.is_clock { screen.close_clock() }}>
    if screen.is_clock {
      <BigClock growth={studio.growth} shown={studio.current}>
        <ClockButton on.press={screen.close_clock()}>"Back to the workshop"</ClockButton>
      </BigClock>
    } else if screen.shared_code is some(code) {
      <SharedClock code={code}/>
    } else {
      <Workshop/>
    }
    <dialog.ConfirmDialog/>
    <toasts.ToastList/>
  </div>
}
