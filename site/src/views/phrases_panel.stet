// The household's phrases.
import icons { Icon }
import widgets/menus
import ../rules/drafts { Subject }
import ../rules/examples { Example }
import ../rules/lines { Line }
import ../rules/wording { Speaker }
import ../state/arranging
import ../state/dial
import ../state/refusals
import ../state/studio
import ../state/writing
import ./hour_names { HourNames }
import ./line_editor { LineEditor }
import ./refusal_alert { RefusalAlert }

pub view PhrasesPanel() {
  var editing: Subject? = none
  live wording = studio.recipe.wording

  <Examples/>
  <section>
    <div class="row">
      <h2>"Special times"</h2>
      <button class="small end" aria-label="Add a special time" on.click={@editing = :new_span}>
        <Icon name={icons.plus}/>"Add"
      </button>
    </div>
    <p class="hint">"What only your house says. Where two overlap, the shorter one wins."</p>
    <ul id="spans" tabindex="-1">
      for at, span in @wording.spans key (at, span.from, span.until) {
        <LineRow
          when="{dial.label(span.from)} – {dial.label(span.until)}"
          line={:span(span)}
          speaker={:span(at)}
          on.edit={@editing = :existing(:span(span))}
        />
      }
    </ul>
    if @wording.spans.is_empty() { <p class="muted">"There are none yet. When is teatime?"</p> }
  </section>
  <section>
    <div class="row">
      <h2>"Every hour"</h2>
      <button class="small end" aria-label="Add an hourly phrase" on.click={@editing = :new_hourly}>
        <Icon name={icons.plus}/>"Add"
      </button>
    </div>
    <p class="hint">"These fill the rest of the day. Each lasts until the next one starts."</p>
    <ul id="hourly" tabindex="-1">
      for at, line in @wording.hourly key (at, line.from) {
        <LineRow
          when=":{line.from.zero_pad(2)}"
          line={:hourly(line)}
          speaker={:hourly(at)}
          can_go={@wording.hourly.size > 1}
          on.edit={@editing = :existing(:hourly(line))}
        />
      }
    </ul>
  </section>
  <HourNames/>
  if @editing is some(subject) {
    <LineEditor subject={subject} on.close={@editing = none}/>
  }
}

view Examples() {
  <div class="examples">
    <menus.Menu class="small" disabled={studio.is_kept}>
      view label() { "Start from an example" <Icon name={icons.chevron_down}/> }
      for example in Example.all {
        <menus.MenuItem aria-label={example.title} on.click={arranging.start_from(example)}>
          <span class="example">{example.title}<q class="muted">{example.sample}</q></span>
        </menus.MenuItem>
      }
    </menus.Menu>
  </div>
}

view LineRow(when: Str, line: Line, speaker: Speaker, can_go: Bool = true, on.edit) {
  live is_heard = dial.stretches.any(stretch => stretch.speaker == speaker)
  live notice = refusals.notice(:line)

  fn remove() {
    writing.remove(line) catch refusal { @notice.show(refusal) }
  }

  <li class.speaking={studio.recipe.wording.speaker_at(dial.shown) == speaker}>
    <button
      class="plain when"
      aria-label="Show {when}"
      data-tip="Show on the clock"
      disabled={not @is_heard}
      on.click={writing.try_out(line)}
    >
      {when}
    </button>
    <button class="plain saying" aria-label="Change {line.saying()}" on.click={on.edit()}>
      <span><WithBlanks saying={line.saying()}/></span>
      <Icon name={icons.pencil}/>
    </button>
    if not @is_heard { <span class="badge warning">"Never shows"</span> }
    if can_go {
      <button class="ghost icon small" aria-label="Remove {line.saying()}" on.click={remove()}>
        <Icon name={icons.x}/>
      </button>
    }
    <RefusalAlert class="refusal" from={@notice}/>
  </li>
}

view WithBlanks(saying: Str) {
  for at, piece in saying.split('[').list() key at {
    match piece.cut(']') {
      (blank, some(rest)) => { <em>"[{blank}]"</em>{rest} }
      else => "{piece}"
    }
  }
}
