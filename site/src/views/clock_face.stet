import ../rules/design { Finish }
import ../rules/drawing
import ../rules/face { Run }
import ../rules/grown { Grown }
import ../rules/lettering
import ../rules/shapes { pitch }
import ../rules/spelling
import ../rules/survey
import ../rules/wording { Minute }

// What's pointed out on the face. A mark is drawn round its letters, since only the phrase is lit.
pub type Marks = bare | names | words

pub view ClockFace(grown: Grown, minute: Minute, finish: Finish, marks: Marks = :bare) {
  <svg
    class="face finish-{finish.name}"
    viewBox={grown.plate.view_box()}
    role="img"
    aria-label="The clock says {spelling.text_of(grown.face.day[minute])}"
  >
    <path class="plate" d={drawing.path_of(grown.plate.outline)}/>
    if marks == :names {
      for at, run in grown.face.hidden key at { <Mark run={run} class="ring"/> }
    } else if marks == :words {
      for word in survey.words(grown.face) { <Mark run={word.run} class="band"/> }
    }
    for row, cells in grown.face.grid.rows key row {
      <g data-row={row}>
        for column, cell in cells key (column, cell else "") {
          letter = cell else continue
          <g
            class="cell"
            class.lit={grown.face.is_lit(minute, row, column)}
            class.named={marks == :names and grown.face.is_in_name(row, column)}
            data-column={column}
            data-letter={letter}
            style.animation-delay="{(row + column) * 300 / grown.plate.columns}ms"
          >
            <Glyph letter={letter} row={row} column={column}/>
          </g>
        }
      </g>
    }
  </svg>
}

view Mark(run: Run, ...rect) {
  <rect
    x={Int(run.column) * pitch + 7}
    y={Int(run.row) * pitch + 7}
    width={(run.right() - run.column) * pitch - 14}
    height={(run.bottom() - run.row) * pitch - 14}
    rx="43"
    ...
  />
}

// A letter that the stencil alphabet lacks is set in the device's own font.
pub view Glyph(letter: Str, row: Int, column: Int) {
  if lettering.path(letter, row, column) is some(path) {
    <path d={path}/>
  } else {
    foot = lettering.foot_of(row, column)
    <text
      x={foot.x}
      y={foot.y}
      font-size={lettering.font_size}
      font-family="sans-serif"
      text-anchor="middle"
    >
      {lettering.bare(letter)}
    </text>
  }
}
