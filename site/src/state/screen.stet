// Whether the clock has the screen to itself. That's kept in the address, so that a tablet on the
// wall is still a clock after a reload.
import browser
import router
import widgets/toasts
import ../rules/design { Design }
import ./fields

var fragment = router.fragment()

// Whatever is being typed is entered first, while its field is still on the screen.
task follow_address {
  restart on router.fragment()

  if router.fragment() != @fragment { await fields.leave() }
  @fragment = router.fragment()
}

pub live is_clock = @fragment == "clock"

// A design that's shared goes after the #, which a browser never sends to the site.
pub live shared_code: Text? = @fragment.strip_prefix("clock=")
live is_in_workshop = not @is_clock and @shared_code is none

var wake_lock: WakeLockSentinel? = none

pub action copy_link(shared: Design) {
  skip if running

  address = window.location.href
  if await Clipboard.write("{address.cut('#').0}#clock={shared.code()}") {
    toasts.show("Copied. Anyone who opens the link sees this clock.", kind: :success)
  } else {
    router.push("#clock={shared.code()}")
    toasts.show("This browser wouldn't copy the link, so it's in the address bar.")
  }
}

pub fn open_clock() {
  router.push("#clock")
  fill_screen()
}

pub action fill_screen() {
  overlap if running

  // Where the browser won't go full screen, the clock still fills its window.
  if not has_full_screen() { return }
  await document.document_element.request_fullscreen() catch _ {}
}

pub fn close_clock() { router.push("#") }

// A browser drops the lock whenever the tab is hidden, so it's asked for again each time.
task keep_awake {
  run while not @is_in_workshop

  if not navigator.supports("wakeLock") { return }
  loop {
    if Window.is_visible() {
      @wake_lock = some(await navigator.wake_lock.request()) catch _ { none }
    }

    await Window.wait_for(["visibilitychange"])
  }
}

task give_back_screen {
  run while @is_in_workshop

  if @wake_lock.take() is some(lock) {
    await lock.release() catch _ {}
  }

  if has_full_screen() and document.fullscreen_element is not none {
    await document.exit_fullscreen() catch _ {}
  }
}

fn has_full_screen() -> Bool { document.supports("exitFullscreen") }
