// The dialog in which one phrase is written.
import widgets/dialog
import ../rules/drafts { Subject }
import ../rules/entries
import ../rules/spelling
import ../rules/wording { Blank, Minute, minute_of }
import ../state/dial
import ../state/refusals
import ../state/studio
import ../state/writing
import ./refusal_alert { RefusalAlert }

pub view LineEditor(subject: Subject, on.close) {
  var draft = drafts.first_draft(subject)
  live notice = refusals.notice(:dialog)
  live title = if subject.is_hourly() { "A phrase for every hour" } else { "A special time" }

  fn save() {
    writing.save(drafts.read_revision(subject, @draft))
    on.close()
  }

  <dialog.AlertDialog aria-label={@title} on.close={on.close()}>
    <form on.submit={save() catch refusal { @notice.show(refusal) }} on.input={@notice.clear()}>
      <h2>{@title}</h2>
      if subject.is_hourly() {
        <SayingField
          saying={edit @draft.saying}
          blanks={entries.hourly_blanks}
          minute={dial.shown}
        />
        <label>
          "From this many minutes past"
          <input
            inputmode="numeric"
            autocomplete="off"
            placeholder="0 to 59"
            value={edit @draft.minute}
          />
        </label>
      } else {
        <SayingField
          saying={edit @draft.saying}
          blanks={entries.span_blanks}
          minute={minute_of(@draft.from) else dial.shown}
        />
        <div class="times">
          <label>"From" <input type="time" value={edit @draft.from}/></label>
          <label>"Until" <input type="time" value={edit @draft.until}/></label>
        </div>
      }
      <RefusalAlert class="alert" from={@notice}/>
      <footer>
        <button type="button" on.click={on.close()}>"Cancel"</button>
        <button class="primary">"Save"</button>
      </footer>
    </form>
  </dialog.AlertDialog>
}

view SayingField(edit saying: Text, blanks: [Blank], minute: Minute) {
  live said = studio.recipe.wording.filled_in(entries.tidied(@saying), minute)
  live spelled = spelling.text_of(spelling.phrase_of(@said))

  fn append(blank: Blank) {
    longer = "{@saying.trim()} {blank.mark}"
    @saying = longer.trim()
    Window.focus("saying")
    Window.place_caret("saying", @saying)
  }

  <label>
    "What you say" <input id="saying" autofocus autocomplete="off" value={edit @saying}/>
  </label>
  <div class="row blanks">
    for blank in blanks {
      <button
        type="button"
        class="small"
        aria-label="Add {blank.mark}, for {blank.meaning}"
        on.click={append(blank)}
      >
        <b>{blank.mark}</b><span class="muted">{blank.meaning}</span>
      </button>
    }
  </div>
  <p class="sample finish-{studio.finish.name}">
    if @spelled.is_empty() { <span>"Your words light up here"</span> } else { {@spelled} }
  </p>
}
