// A clock's face, and the rules that every face keeps. The search that lays out the letters only
// proposes a Layout. Nothing is drawn until `Face.of` has accepted it.
import json { Json }
import ./spelling { Letter, Phrase, Word }

// A cell that the shape leaves out is none.
pub data Grid { rows: List<List<Letter?>> }
pub Grid is Json

// A line of cells, which starts at its top left.
pub data Run { row: u8, column: u8, size: u8, is_down: Bool = false }
pub Run is Json

pub data Layout {
  grid: Grid,
  // For each minute, where each word of its phrase is.
  lit: List<List<Run>>,
  // For each name, where it is.
  hidden: List<Run>,
}

pub type Face {
  pub readonly day: List<Phrase>,
  pub readonly names: List<Word>,
  pub readonly grid: Grid,
  pub readonly lit: List<List<Run>>,
  pub readonly hidden: List<Run>,
}
  claim @lit.size == @day.size and @hidden.size == @names.size
  claim every minute in 0..@day.size { @grid.shows(@lit[minute], @day[minute]) }
  claim every at in 0..@names.size { @grid.spells(@hidden[at], @names[at]) }
  claim every name in @hidden { is_spare(name, @lit) }

pub spec fn Layout.keeps_the_rules(self, day: [Phrase], names: [Word]) -> Bool {
  @lit.size == day.size
    and @hidden.size == names.size
    and (every minute in 0..day.size { @grid.shows(@lit[minute], day[minute]) })
    and (every at in 0..names.size { @grid.spells(@hidden[at], names[at]) })
    and (every name in @hidden { is_spare(name, @lit) })
}

pub fn Face.of(take layout: Layout, take day: List<Phrase>, take names: List<Word>) -> Face? {
  claim (result is not none) == layout.keeps_the_rules(day, names)
  claim if result is some(face) { face.day == day and face.names == names }

  Layout { grid, lit, hidden } = take layout
  if lit.size != day.size or hidden.size != names.size { return none }
  for minute, phrase in day {
    if not grid.shows(lit[minute], phrase) { return none }
  }

  for at, name in names {
    if not grid.spells(hidden[at], name) { return none }
  }

  if not hidden.all(name => is_spare(name, lit)) { return none }
  Face { day, names, grid, lit, hidden }
}

pub fn Face.is_lit(self, minute: Int, row: Int, column: Int) -> Bool {
  require 0 <= minute < @lit.size

  @lit[minute].any(run => run.covers(row, column))
}

pub fn Face.is_in_name(self, row: Int, column: Int) -> Bool {
  @hidden.any(run => run.covers(row, column))
}

pub fn Grid.letter_at(self, row: Int, column: Int) -> read Letter? {
  cells = try @rows.get(row)
  try cells.get(column)
}

// The first column and the first row that are past the run.
pub fn Run.right(self) -> Int {
  Int(@column) + if @is_down { 1 } else { Int(@size) }
}

pub fn Run.bottom(self) -> Int {
  Int(@row) + if @is_down { Int(@size) } else { 1 }
}

pub fn Run.covers(self, row: Int, column: Int) -> Bool {
  @row <= row < @bottom() and @column <= column < @right()
}

// How far along the run one of its cells is.
pub spec fn Run.place_of(self, row: Int, column: Int) -> Int {
  if @is_down { row - @row } else { column - @column }
}

pub fn Run.meets(self, other: Run) -> Bool {
  @row < other.bottom()
    and other.row < @bottom()
    and @column < other.right()
    and other.column < @right()
}

pub fn Grid.shows(self, runs: [Run], phrase: [Word]) -> Bool {
  if phrase.is_empty() or runs.size != phrase.size { return false }
  for at, run in runs {
    if run.is_down or not @spells(run, phrase[at]) { return false }
    if not runs[..at].all(earlier => @reads_before(earlier, run)) { return false }
  }

  true
}

pub fn Grid.spells(self, run: Run, word: [Letter]) -> Bool {
  if word.is_empty() or run.size != word.size { return false }
  for at, letter in word {
    (down, across) = if run.is_down { (at, 0) } else { (0, at) }
    if @letter_at(run.row + down, run.column + across) != some(letter) { return false }
  }

  true
}

// On one row there has to be a letter between the two. A gap in the shape, such as the notch of a
// heart, doesn't count as one.
pub fn Grid.reads_before(self, first: Run, second: Run) -> Bool {
  if first.row != second.row { return first.row < second.row }
  for column in first.right()..Int(second.column) {
    if @letter_at(first.row, column) is not none { return true }
  }

  false
}

pub fn is_spare(name: Run, lit: [List<Run>]) -> Bool {
  lit.all(runs => runs.all(word => not word.meets(name)))
}
