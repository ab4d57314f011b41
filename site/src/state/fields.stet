// The hours and the hidden names are entered by leaving their fields, as well as by Enter.
import browser
import widgets/toasts
import ../rules/entries { Refusal }

// Back and Forward leave the focus in a field, and removing that would lose what's been typed. So
// screen.stet calls this before it follows the address.
pub fn leave() {
  field = document.query_selector("input:focus") else return
  field.blur()
  await next_draw()
}

// A refusal is drawn under its field. But whatever took the person from the field may remove that,
// clear it or be far from it, so then the message goes with them too.
pub fn tell_if_left(id: Str, refusal: Refusal) {
  if not Window.find("#{id}", "").any(((_, has_focus)) => has_focus) { tell(refusal) }
}

pub fn tell(refusal: Refusal) { toasts.show(refusal.message, kind: :error, duration: 10s) }
