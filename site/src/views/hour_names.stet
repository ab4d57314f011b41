import ../rules/design { Design }
import ../state/fields
import ../state/studio
import ../state/writing

pub view HourNames() {
  var complaint = ""

  // What a kept face couldn't say only stands until the design changes.
  var tried_on: Design? = none
  live is_stale = @tried_on is some(tried) and tried.kept is not none and tried != studio.current

  fn rename(hour: Int, text: Str) {
    @complaint = ""
    writing.rename_hour(hour, text) catch mistake {
      @complaint = mistake.message
      fields.tell_if_left("hour-{hour}", mistake.message)
    }

    @tried_on = studio.current
  }

  <section>
    <h2>"The hours"</h2>
    <p class="hint">"These fill in [hour] and [next]. Rename them for another language."</p>
    <div class="names">
      for hour in 1..=12 {
        name: Text = studio.recipe.wording.hour_names[hour % 12]
        <div class="input">
          <span class="muted" aria-hidden="true">{hour}</span>
          <input
            id="hour-{hour}"
            aria-label="Word for {hour}"
            autocomplete="off"
            value={name}
            on.change={rename(hour, value)}
          />
        </div>
      }
    </div>
    if not @complaint.is_empty() and not @is_stale {
      <p class="danger" role="alert">{@complaint}</p>
    }
  </section>
}
