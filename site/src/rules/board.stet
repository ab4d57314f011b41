// A plate's cells while words are being tried on it. They're in one list, in reading order, with a
// blocked cell after each row so that no word can run over the edge.
import ./face { Run }
import ./shapes { Plate }

// Any other cell holds a letter's code, which is above zero.
const free = 0
const blocked = -1
const reserved = -2

pub type Board { stride: Int, cells: List<Int>, pub readonly used: Int = 0 }

pub fn Board.new(plate: Plate) -> Board {
  stride = plate.columns + 1
  cells = List.filled_by(stride * plate.rows, at => {
    (row, column) = (at / stride, at % stride)
    if column < plate.columns and plate.has_cell(row, column) { free } else { blocked }
  })

  Board { stride, cells }
}

pub fn Board.size(self) -> Int { @cells.size }

// Where the next word of a phrase may start, if this one stops just before `end`. That's past one
// more letter, or else on the next row.
pub fn Board.start_after(self, end: Int) -> Int {
  var at = end
  while at % @stride < @stride - 1 and @cells[at] == blocked { at += 1 }

  at + 1
}

// Writes a word at the first place from `earliest` on where each cell is free or already has the
// right letter. This is how words come to overlap.
pub fn Board.write_word(edit self, codes: [Int], earliest: Int) -> Int? {
  for start in earliest..@cells.size - codes.size {
    if not @takes_word(codes, start) { continue }
    for at, code in codes {
      if @cells[start + at] == free { @used += 1 }
      @cells[start + at] = code
    }

    return start
  }

  none
}

fn Board.takes_word(self, codes: [Int], start: Int) -> Bool {
  for at, code in codes {
    cell = @cells[start + at]
    if cell != free and cell != code { return false }
  }

  true
}

// Sets aside the first line of free cells that's long enough. No word can use them afterward.
pub fn Board.reserve(edit self, size: Int, is_down: Bool) -> Int? {
  step = if is_down { @stride } else { 1 }
  for start in 0..@cells.size - (size - 1) * step {
    var length = 0
    while length < size and @cells[start + length * step] == free { length += 1 }
    if length < size { continue }
    for at in 0..size { @cells[start + at * step] = reserved }

    @used += size
    return start
  }

  none
}

pub fn Board.run_at(self, start: Int, size: Int, is_down: Bool) -> Run {
  Run { row: u8(start / @stride), column: u8(start % @stride), size: u8(size), is_down }
}
