// A plate's cells while words are being tried on it. They're in one list, in reading order, with a
// blocked cell after each row so that no word can run over the edge.
import ../face { Run }
import ../shapes { Plate }

part proofs/board

// A letter, as a number.
pub type Code = Int where it > 0

// Any other cell holds a Code.
pub const free = 0
pub const blocked = -1
pub const reserved = -2

pub type Board { stride: Int, cells: List<Int>, pub readonly used: Int = 0 }
  // A Run can hold any of its rows and columns.
  claim 1 <= @stride <= 256 and @cells.size <= 256 * @stride
  claim every at in 0..@cells.size {
    if at % @stride == @stride - 1 { @cells[at] == blocked }
  }

pub fn Board.new(plate: Plate) -> Board {
  require 0 <= plate.columns <= 255 and 0 <= plate.rows <= 255
  claim result.is_on(plate)

  stride = plate.columns + 1
  cells = List.filled_by(stride * plate.rows, at => {
    (row, column) = (at / stride, at % stride)
    if column < plate.columns and plate.has_cell(row, column) { free } else { blocked }
  })

  Board { stride, cells }
}

pub fn Board.size(self) -> Int { @cells.size }

// Where the next word of a phrase may start, if this one stops just before `end`. That's past one
// more letter, or else on the next row.
pub fn Board.start_after(self, end: Int) -> Int {
  proved require 0 <= end
  claim @leaves_gap(end, result)

  var at = end
  while at % @stride < @stride - 1 and @cells[at] == blocked { at += 1 }

  at + 1
}

// Writes a word at the first place from `earliest` on where each cell is free or already has the
// right letter. This is how words come to overlap.
pub fn Board.write_word(edit self, codes: [Code], earliest: Int) -> Int? {
  claim @adds_to(old self)
  claim if result is some(start) { start >= earliest and @has_word(start, codes) }

  for start in earliest..@cells.size - codes.size {
    if not @takes_word(codes, start) { continue }
    for at, code in codes {
      invariant @adds_to(old self)

      if @cells[start + at] == free { @used += 1 }
      @cells[start + at] = code
    }

    return start
  }

  none
}

fn Board.takes_word(self, codes: [Code], start: Int) -> Bool {
  for at, code in codes {
    cell = @cells[start + at]
    if cell != free and cell != code { return false }
  }

  true
}

// Sets aside the first line of free cells that's long enough. No word can use them afterward.
pub fn Board.reserve(edit self, size: Int, is_down: Bool) -> Int? {
  claim @adds_to(old self)
  claim if result is some(start) {
    (old self).has_line(start, size, is_down, free) and @has_line(start, size, is_down, reserved)
  }

  step = if is_down { @stride } else { 1 }
  for start in 0..@cells.size - (size - 1) * step {
    var length = 0
    while length < size and @cells[start + length * step] == free { length += 1 }
    if length < size { continue }
    prove @has_line(start, size, is_down, free)
    for at in 0..size { @cells[start + at * step] = reserved }

    @used += size
    return start
  }

  none
}

pub fn Board.run_at(self, start: Int, size: Int, is_down: Bool) -> Run {
  claim if start >= 0 { @is_start_of(start, result) }
  claim result.size == size and result.is_down == is_down

  Run { row: u8(start / @stride), column: u8(start % @stride), size: u8(size), is_down }
}

pub spec fn Board.index_of(self, row: Int, column: Int) -> Int { row * @stride + column }

// What's in a cell. Everywhere off the board is blocked.
pub spec fn Board.cell(self, row: Int, column: Int) -> Int {
  opaque
  at = @index_of(row, column)
  if row >= 0 and 0 <= column < @stride and 0 <= at < @cells.size { @cells[at] } else { blocked }
}

pub spec fn Board.is_on(self, plate: Plate) -> Bool {
  every row: Int, column: Int { @cell(row, column) == blocked or plate.holds(row, column) }
}

// It differs from the earlier board only in that some free cells have been used.
pub spec fn Board.adds_to(self, earlier: Board) -> Bool {
  @stride == earlier.stride and @cells.size == earlier.cells.size and every at in 0..@cells.size {
    if earlier.cells[at] == free { @cells[at] != blocked } else { @cells[at] == earlier.cells[at] }
  }
}

pub spec fn Board.reads_before(self, first: Run, second: Run) -> Bool {
  first.row < second.row
    or (first.row == second.row
      and any column in first.right()..Int(second.column) { @cell(first.row, column) != blocked })
}

// The cell just before `next` is on the same row as `end`, and is either a letter or the row's end.
pub spec fn Board.leaves_gap(self, end: Int, next: Int) -> Bool {
  gap = next - 1
  0 <= end <= gap
    and gap / @stride == end / @stride
    and (gap % @stride == @stride - 1 or (gap < @cells.size and @cells[gap] != blocked))
}

pub spec fn Board.is_clear_of(self, end: Int, start: Int) -> Bool {
  any next in 0..=start { @leaves_gap(end, next) }
}

pub spec fn Board.has_word(self, start: Int, codes: [Code]) -> Bool {
  start + codes.size < @cells.size
    and every at in 0..codes.size { 0 <= start + at and @cells[start + at] == codes[at] }
}

pub spec fn Board.has_line(self, start: Int, size: Int, is_down: Bool, cell: Int) -> Bool {
  0 <= start and every at in 0..size {
    0 <= @along(start, at, is_down) < @cells.size and @cells[@along(start, at, is_down)] == cell
  }
}

pub spec fn Board.along(self, start: Int, at: Int, is_down: Bool) -> Int {
  start + at * if is_down { @stride } else { 1 }
}

pub spec fn Board.is_start_of(self, start: Int, run: Run) -> Bool {
  0 <= start and run.row == start / @stride and run.column == start % @stride
}
