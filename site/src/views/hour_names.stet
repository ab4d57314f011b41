import ../state/studio
import ../state/writing

pub view HourNames() {
  var complaint = ""

  fn rename(hour: Int, text: Str) {
    @complaint = ""
    writing.rename_hour(hour, text) catch mistake { @complaint = mistake.message }
  }

  <section>
    <h2>"The hours"</h2>
    <p class="hint">"These fill in [hour] and [next]. Rename them for another language."</p>
    <div class="names">
      for hour in 1..=12 {
        name: Text = studio.recipe.wording.hour_names[hour % 12]
        <div class="input">
          <span class="muted" aria-hidden="true">{hour}</span>
          <input
            aria-label="Word for {hour}"
            autocomplete="off"
            value={name}
            on.change={rename(hour, value)}
          />
        </div>
      }
    </div>
    if not @complaint.is_empty() { <p class="danger" role="alert">{@complaint}</p> }
  </section>
}
