// The dialog in which one phrase is written.
import time { TimeOfDay }
import widgets/dialog
import ../rules/entries
import ../rules/lines { Line }
import ../rules/spelling
import ../rules/wording { Blank, Minute }
import ../state/dial
import ../state/refusals
import ../state/studio
import ../state/writing
import ./refusal_alert { RefusalAlert }

pub type Subject = new_hourly | new_span | existing(Line)

// What's in the fields. An hourly phrase has a minute, and a span has the two times.
data Fields {
  saying: Text = "",
  minute: Text = "",
  from: TimeOfDay? = none,
  until: TimeOfDay? = none,
}

fn fields_for(subject: Subject) -> Fields {
  match subject {
    :new_hourly | :new_span => Fields {}
    :existing(:hourly(line)) => Fields { saying: line.saying, minute: "{line.from}" }
    :existing(:span(line)) => Fields {
      saying: line.saying,
      from: dial.time_of(line.from),
      until: dial.time_of(line.until),
    }
  }
}

fn minute_of(entered: TimeOfDay?) -> Minute? {
  Minute.of((try entered).ms_since_midnight() / 60_000)
}

pub view LineEditor(subject: Subject, on.close) {
  var fields = fields_for(subject)
  live notice = refusals.notice(:dialog)
  live is_hourly = subject is :new_hourly | :existing(:hourly(_))
  live title = if @is_hourly { "A phrase for every hour" } else { "A special time" }

  fn save() {
    line = if @is_hourly {
      lines.read_hourly(@fields.minute, @fields.saying)
    } else {
      lines.read_span(minute_of(@fields.from), minute_of(@fields.until), @fields.saying)
    }

    if subject is :existing(replaced) {
      // Reading a line mends its apostrophes, which is a change. Trimming it isn't one.
      is_as_it_was = @fields == fields_for(subject) and line.saying() == @fields.saying.trim()
      writing.save(if is_as_it_was { replaced } else { line }, replaced)
    } else {
      writing.save(line, none)
    }

    on.close()
  }

  <dialog.AlertDialog aria-label={@title} on.close={on.close()}>
    <form on.submit={save() catch refusal { @notice.show(refusal) }} on.input={@notice.clear()}>
      <h2>{@title}</h2>
      if @is_hourly {
        <SayingField
          saying={edit @fields.saying}
          blanks={entries.hourly_blanks}
          minute={dial.shown}
        />
        <label>
          "From this many minutes past"
          <input
            inputmode="numeric"
            autocomplete="off"
            placeholder="0 to 59"
            value={edit @fields.minute}
          />
        </label>
      } else {
        <SayingField
          saying={edit @fields.saying}
          blanks={entries.span_blanks}
          minute={minute_of(@fields.from) else dial.shown}
        />
        <div class="times">
          <label>"From" <input type="time" value={edit @fields.from}/></label>
          <label>"Until" <input type="time" value={edit @fields.until}/></label>
        </div>
      }
      <RefusalAlert class="alert" from={@notice}/>
      <footer>
        <button type="button" on.click={on.close()}>"Cancel"</button>
        <button class="primary">"Save"</button>
      </footer>
    </form>
  </dialog.AlertDialog>
}

view SayingField(edit saying: Text, blanks: [Blank], minute: Minute) {
  live said = studio.recipe.wording.filled_in(entries.tidied(@saying), minute)
  live spelled = spelling.text_of(spelling.phrase_of(@said))

  fn append(blank: Blank) {
    longer = "{@saying.trim()} {blank.mark}"
    @saying = longer.trim()
    Window.focus("saying")
    Window.place_caret("saying", @saying)
  }

  <label>
    "What you say" <input id="saying" autofocus autocomplete="off" value={edit @saying}/>
  </label>
  <div class="row blanks">
    for blank in blanks {
      <button
        type="button"
        class="small"
        aria-label="Add {blank.mark}, for {blank.meaning}"
        on.click={append(blank)}
      >
        <b>{blank.mark}</b><span class="muted">{blank.meaning}</span>
      </button>
    }
  </div>
  <p class="sample finish-{studio.finish.name}">
    if @spelled.is_empty() { <span>"Your words light up here"</span> } else { {@spelled} }
  </p>
}
