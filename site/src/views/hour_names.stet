import ../state/fields
import ../state/refusals
import ../state/studio
import ../state/writing
import ./refusal_alert { RefusalAlert }

pub view HourNames() {
  live notice = refusals.notice(:hours)

  fn rename(hour: Int, text: Str) {
    @notice.clear()
    writing.rename_hour(hour, text) catch refusal {
      @notice.show(refusal)
      fields.tell_if_left("hour-{hour}", refusal)
    }
  }

  <section>
    <h2>"The hours"</h2>
    <p class="hint">"These fill in [hour] and [next]. Rename them for another language."</p>
    <div class="names">
      for hour in 1..=12 {
        name: Text = studio.recipe.wording.hour_names[hour % 12]
        <div class="input">
          <span class="muted" aria-hidden="true">{hour}</span>
          <input
            id="hour-{hour}"
            aria-label="Word for {hour}"
            autocomplete="off"
            value={name}
            on.change={rename(hour, value)}
          />
        </div>
      }
    </div>
    <RefusalAlert from={@notice}/>
  </section>
}
