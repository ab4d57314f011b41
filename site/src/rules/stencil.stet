// The files for building a real clock: a stencil of its face, and a plan of which letters to light.
import csv
import json { Json }
import markup
import ./drawing
import ./face { Face, Grid, Run }
import ./grown { Grown }
import ./lettering
import ./shapes { Plate }
import ./spelling { Letter }
import ./wording

pub type Width = Int where 100 <= it <= 1000

pub table Style | title: Str | purpose: Str | plate: Literal | hole: Literal                                     | line: Literal {
  mask          | "Solid"    | "A black plate with white letters, to print on film or paper." | "#000" | "#fff"  | "none"
  cuts          | "Outlines" | "A closed line round each hole, for a laser or a craft cutter." | "none" | "none" | "#f00"
}

pub Style is Json

// `width` is the whole plate's, in millimeters.
pub data Options { width: Width = 300, style: Style = :mask, is_mirrored: Bool = false }
pub Options is Json

pub fn Options.millimeters(self, length: Int, plate: Plate) -> Text {
  (F64(length * @width) / F64(plate.width())).to_fixed(1)
}

pub fn Options.transform(self, plate: Plate) -> Text {
  (shift, flip) = if @is_mirrored { (plate.columns * shapes.pitch, -1) } else { (0, 1) }
  "translate({shift} 0) scale({flip} 1)"
}

pub fn svg(grown: Grown, options: Options) -> Text {
  (plate, style) = (grown.plate, options.style)
  height = options.millimeters(plate.height(), plate)
  file: Html = """
    <svg xmlns="http://www.w3.org/2000/svg" width="{options.width}mm" height="{height}mm" viewBox="{plate.view_box()}">
    <g transform="{options.transform(plate)}" fill="{style.hole}" stroke="{style.line}">
    <path fill="{style.plate}" d="{drawing.path_of(plate.outline)}"/>
    {cutouts(grown.face)}</g>
    </svg>
    """
  file.text()
}

fn cutouts(face: Face) -> List<Html> {
  var found = List<Html>()
  for row, cells in face.grid.rows {
    for column, cell in cells { found.push(cutout(cell else continue, row, column)) }
  }

  found
}

fn cutout(letter: Str, row: Int, column: Int) -> Html {
  if lettering.path(letter, row, column) is some(path) { return "<path d=\"{path}\"/>\n" }
  foot = lettering.foot_of(row, column)
  """
    <text x="{foot.x}" y="{foot.y}" font-size="{lettering.font_size}" font-family="sans-serif" text-anchor="middle">{lettering.bare(letter)}</text>

    """
}

// The letters on this face that the stencil alphabet lacks, which are left as plain text.
pub fn plain_letters(face: Face) -> List<Letter> {
  letters = Set.of(face.grid.rows.flat_map(row => row.filter_map(cell => cell))).keys()
  letters.filter(letter => lettering.holes(letter, 0, 0) is none).sorted()
}

// A CSV file with a line for each change of phrase.
pub fn lighting_plan(face: Face) -> Text {
  var plan = csv.Writer.for_people(',', line_ending: :lf)
  plan.write_row(["from", "phrase", "letters"])
  for minute, runs in face.lit {
    if minute > 0 and runs == face.lit[minute - 1] { continue }
    cells = runs.map(run => place_of(run, face.grid)).join(" ")
    plan.write_row([wording.clock_time(minute), spelling.text_of(face.day[minute]), cells])
  }

  plan.take_text()
}

// The letters that the day lights outside the places that were `wired`, in reading order.
pub fn newly_lit(face: Face, wired: [Run]) -> List<Text> {
  places = Set.of(face.lit.flat_map(runs => runs)).keys()
  var found = List<Text>()
  for row, cells in face.grid.rows {
    for column in 0..cells.size {
      if places.any(run => run.covers(row, column))
          and not wired.any(run => run.covers(row, column)) {
        (line, letter) = counted(row, column, face.grid)
        found.push("R{line}L{letter}")
      }
    }
  }

  found
}

fn place_of(run: Run, grid: Grid) -> Text {
  (line, letter) = counted(run.row, run.column, grid)
  "R{line}L{letter}-L{letter + run.size - 1}"
}

// This counts only what can be seen, and not the cells that the shape leaves out.
fn counted(row: Int, column: Int, grid: Grid) -> (Int, Int) {
  above = grid.rows[..row].count(cells => cells.any(cell => cell is not none))
  before = grid.rows[row][..column].count(cell => cell is not none)
  (above + 1, before + 1)
}
