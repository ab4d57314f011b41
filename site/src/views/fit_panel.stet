// How the phrases were squeezed into the grid.
import ../rules/face { Face }
import ../rules/survey { Survey }
import ../state/dial

pub view FitPanel(face: Face) {
  live counts = Survey(face)

  <section>
    <h2>
      "{@counts.phrase_count.with_noun("phrase", "phrases")} in {@counts.total.with_noun("letter", "letters")}"
    </h2>
    <p class="hint">"Two words can share letters as long as they're never lit together."</p>
    <dl>
      <Bar
        label="Every phrase written out"
        letters={@counts.written_out}
        most={@counts.written_out}
      />
      <Bar
        label="Reusing words between phrases"
        letters={@counts.reused}
        most={@counts.written_out}
      />
      <Bar
        label="Overlapping their letters"
        letters={@counts.overlapped}
        most={@counts.written_out}
      />
    </dl>
    <p class="hint" id="rest">
      "Names take {@counts.in_names} more, which leaves {@counts.spare()} spare."
    </p>
  </section>
  <section>
    <h2>"The words, in order"</h2>
    <p class="hint">"A number says how many phrases use that word. Press one to see it lit."</p>
    <div class="row words">
      for word in survey.words(face) {
        <button
          class="small"
          class.primary={face.lit[dial.shown].has(word.run)}
          on.click={dial.show(survey.next_use(face, word.run, dial.shown))}
        >
          {word.text}
          if word.phrase_count > 1 { <small>" {word.phrase_count}"</small> }
        </button>
      }
    </div>
  </section>
}

view Bar(label: Str, letters: Int, most: Int) {
  <div class="bar" style.background-size="{F64(100 * letters) / F64(most)}% 0.5rem, 100% 0.5rem">
    <dt>{label}</dt>
    <dd>{letters.with_commas()}</dd>
  </div>
}
