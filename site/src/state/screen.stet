// Whether the clock has the screen to itself. That's kept in the address, so that a tablet on the
// wall is still a clock after a reload.
import browser
import router

pub live is_clock = router.fragment() == "clock"

var wake_lock: WakeLockSentinel? = none

pub action open_clock() {
  overlap if running

  if not @is_clock { router.push("#clock") }

  // Where the browser won't go full screen, the clock still fills its window.
  if not has_full_screen() { return }
  await document.document_element.request_fullscreen() catch _ {}
}

pub fn close_clock() { router.push("#") }

// A browser drops the lock whenever the tab is hidden, so it's asked for again each time.
task keep_awake {
  run while @is_clock

  if not navigator.supports("wakeLock") { return }
  loop {
    if Window.is_visible() {
      @wake_lock = some(await navigator.wake_lock.request()) catch _ { none }
    }

    await Window.wait_for(["visibilitychange"])
  }
}

task give_back_screen {
  run while not @is_clock

  if @wake_lock.take() is some(lock) {
    await lock.release() catch _ {}
  }

  if has_full_screen() and document.fullscreen_element is not none {
    await document.exit_fullscreen() catch _ {}
  }
}

fn has_full_screen() -> Bool { document.supports("exitFullscreen") }
