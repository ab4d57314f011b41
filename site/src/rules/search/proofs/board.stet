// These turn facts about a board's one list of cells into facts about its rows and columns.
part of board

proof fn step_across(at: Int, stride: Int) {
  require 0 <= at and 1 <= stride and at % stride < stride - 1
  claim (at + 1) / stride == at / stride and (at + 1) % stride == at % stride + 1

  division_is_unique(at + 1, stride, at / stride, at % stride + 1)
}

pub proof fn used_cells_stay(board: Board, earlier: Board, row: Int, column: Int) {
  require board.adds_to(earlier)
  claim if earlier.cell(row, column) == free {
    board.cell(row, column) != blocked
  } else {
    board.cell(row, column) == earlier.cell(row, column)
  }
}

// A line of cells that aren't blocked can't pass the end of a row.
proof fn stays_in_row(board: Board, start: Int, size: Int) {
  require 0 <= start and 0 <= size and start + size <= board.cells.size
  require every at in start..start + size { board.cells[at] != blocked }
  claim start % board.stride + size < board.stride
  claim (start + size) / board.stride == start / board.stride
  claim (start + size) % board.stride == start % board.stride + size

  if size > 0 {
    stays_in_row(board, start, size - 1)
    step_across(start + size - 1, board.stride)
  }
}

pub proof fn word_is_in_its_run(
  board: Board,
  start: Int,
  codes: [Code],
  run: Run,
  row: Int,
  column: Int,
) {
  require board.has_word(start, codes)
  require board.is_start_of(start, run) and run.size == codes.size and not run.is_down
  require run.covers(row, column)
  claim board.cell(row, column) == codes[column - run.column]

  stays_in_row(board, start, codes.size)
}

pub proof fn line_is_in_its_run(
  board: Board,
  start: Int,
  cell: Int,
  run: Run,
  row: Int,
  column: Int,
) {
  require board.has_line(start, run.size, run.is_down, cell) and cell != blocked
  require board.is_start_of(start, run) and run.covers(row, column)
  claim board.cell(row, column) == cell
  claim board.along(start, run.place_of(row, column), run.is_down) == board.index_of(row, column)

  if run.is_down {
    prove board.along(start, row - run.row, true) == row * board.stride + column
  } else {
    prove every at in start..start + run.size {
      board.along(start, at - start, false) == at
        and at < board.cells.size
        and board.cells[at] == cell
    }

    prove board.along(start, run.size - 1, false) == start + run.size - 1
    stays_in_row(board, start, run.size)
    prove board.along(start, column - run.column, false) == row * board.stride + column
  }
}

pub proof fn later_words_read_after(
  board: Board,
  start: Int,
  codes: [Code],
  first: Run,
  next: Int,
  second: Run,
) {
  require board.has_word(start, codes) and board.is_clear_of(start + codes.size, next)
  require board.is_start_of(start, first) and first.size == codes.size and not first.is_down
  require board.is_start_of(next, second)
  claim board.reads_before(first, second)

  prove every resume in 0..=next {
    if board.leaves_gap(start + codes.size, resume) { board.reads_before(first, second) }
  } by {
    spec gap = (resume - 1) % board.stride
    prove if first.row == second.row {
      first.right() <= gap < second.column and board.cell(first.row, gap) != blocked
    }
  }
}
