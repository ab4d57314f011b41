import ../rules/design { Finish }
import ../rules/drawing
import ../rules/grow { Grown }
import ../rules/lettering
import ../rules/spelling
import ../rules/wording { Minute }

pub view ClockFace(grown: Grown, minute: Minute, finish: Finish) {
  <svg
    class="face finish-{finish.name}"
    viewBox={grown.plate.view_box()}
    role="img"
    aria-label="The clock says {spelling.text_of(grown.face.day[minute])}"
  >
    <path class="plate" d={drawing.path_of(grown.plate.outline)}/>
    for row, cells in grown.face.grid.rows key row {
      <g data-row={row}>
        for column, cell in cells key (column, cell else "") {
          letter = cell else continue
          <g
            class="cell"
            class.lit={grown.face.is_lit(minute, row, column)}
            data-column={column}
            data-letter={letter}
            style.animation-delay="{(row + column) * 300 / grown.plate.columns}ms"
          >
            <Glyph letter={letter} row={row} column={column}/>
          </g>
        }
      </g>
    }
  </svg>
}

// A letter that the stencil alphabet lacks is set in the device's own font.
pub view Glyph(letter: Str, row: Int, column: Int) {
  if lettering.path(letter, row, column) is some(path) {
    <path d={path}/>
  } else {
    center = lettering.center_of(row, column)
    <text
      x={center.x}
      y={center.y + 26.0}
      font-size="72"
      font-family="sans-serif"
      text-anchor="middle"
    >
      {letter}
    </text>
  }
}
