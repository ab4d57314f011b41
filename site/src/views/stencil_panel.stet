// The files for building a real clock.
import browser
import icons { Icon }
import ../rules/drawing
import ../rules/grown { Grown }
import ../rules/shapes { pitch }
import ../rules/stencil { Options, Style }
import ../state/arranging
import ../state/cutting
import ../state/studio
import ./clock_face { Glyph }

pub view Keeping() {
  <section>
    <h2>"Cutting it for real?"</h2>
    <p class="hint">"A face that's kept holds on to its letters when you change your phrases."</p>
    // It's one button, so that it still has the focus once it's been pressed.
    <button
      disabled={not studio.is_kept and not arranging.can_keep}
      on.click={if studio.is_kept { arranging.let_regrow() } else { arranging.keep_face() }}
    >
      if studio.is_kept {
        <Icon name={icons.sprout}/>"Let it regrow"
      } else {
        <Icon name={icons.lock}/>"Keep this face"
      }
    </button>
  </section>
}

pub view StencilPanel(grown: Grown, options: Options) {
  live plain_letters = stencil.plain_letters(grown.face)
  live unwired = if studio.current.kept is some(kept) {
    stencil.newly_lit(grown.face, kept.words)
  } else {
    []
  }

  <section>
    <h2>"A stencil of the face"</h2>
    <p class="hint">
      "Its letters have little bridges, so the middle of an O stays put when it's cut."
    </p>
    <div class="stack">
      <Settings grown={grown} options={options}/>
      if not @plain_letters.is_empty() {
        <p class="alert warning">
          "The stencil alphabet has no {@plain_letters.join(" ")}. "
          "Those are plain text in the file, so outline and bridge them before you cut."
        </p>
      }
      <div class="row">
        <button
          class="primary"
          disabled={studio.is_growing}
          on.click={Files.download(stencil_file(grown, options))}
        >
          <Icon name={icons.download}/>"Download the stencil"
        </button>
        <button disabled={studio.is_growing} on.click={Window.print()}>
          <Icon name={icons.printer}/>"Print to fit a page"
        </button>
      </div>
    </div>
  </section>
  <section>
    <h2>"Wiring it up?"</h2>
    <p class="hint">
      "This spreadsheet lists which letters to light at each change in the day. "
      "R2L4-L6 means the second row's fourth to sixth letters, as you face the clock."
    </p>
    if not @unwired.is_empty() {
      <p class="alert warning">
        "These letters were always dark, so check that they have lights: {@unwired.join(", ")}."
      </p>
    }
    <button disabled={studio.is_growing} on.click={Files.download(plan_file(grown))}>
      <Icon name={icons.lightbulb}/>"Download the lighting plan"
    </button>
  </section>
}

view Settings(grown: Grown, options: Options) {
  <div>
    <div class="segmented">
      for style in Style.all {
        <button aria-pressed={style == options.style} on.click={cutting.set_style(style)}>
          {style.title}
        </button>
      }
    </div>
    <p class="purpose muted">{options.style.purpose}</p>
  </div>
  <label>
    "Width"
    <input
      type="range"
      aria-label="Width"
      min="100"
      max="1000"
      step="10"
      value={options.width}
      on.input={cutting.set_width(value)}
    />
    <small id="measures">
      "{options.width} by {options.millimeters(grown.plate.height(), grown.plate)} mm, "
      "with a letter every {options.millimeters(pitch, grown.plate)} mm"
    </small>
  </label>
  <label>
    <input
      type="checkbox"
      role="switch"
      checked={options.is_mirrored}
      on.change={cutting.set_mirrored(checked)}
    />
    "Mirror it, to cut from the back"
  </label>
}

pub view StencilPreview(grown: Grown, options: Options) {
  <svg class="sheet" viewBox={grown.plate.view_box()} role="img" aria-label="The stencil">
    <g
      transform={options.transform(grown.plate)}
      fill={options.style.hole}
      stroke={options.style.line}
      stroke-width="1.5"
    >
      <path fill={options.style.plate} d={drawing.path_of(grown.plate.outline)}/>
      for row, cells in grown.face.grid.rows key row {
        for column, cell in cells key column {
          if cell is some(letter) { <Glyph letter={letter} row={row} column={column}/> }
        }
      }
    </g>
  </svg>
}

fn stencil_file(grown: Grown, options: Options) -> File {
  Files.from_bytes("word-clock-stencil.svg", "image/svg+xml", stencil.svg(grown, options))
}

// Without the byte-order mark, Excel garbles any letter that isn't ASCII.
fn plan_file(grown: Grown) -> File {
  plan = "\u{feff}{stencil.lighting_plan(grown.face)}"
  Files.from_bytes("word-clock-lights.csv", "text/csv", plan)
}
