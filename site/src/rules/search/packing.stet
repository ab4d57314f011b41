// Looks for a way to fit the words and names on a board. Each takes the first place that suits it,
// so all that has to be found is a good order for them to take their turns in.
import random { Rng }
import ../face { Run }
import ./board {
  Board, Code, blocked, free, line_is_in_its_run, later_words_read_after, reserved, used_cells_stay,
  word_is_in_its_run,
}

part proofs/packing

// A letter that's left off the board costs more than the cell that it would have taken.
const cost_of_stray_letter = 2

pub data Piece {
  codes: List<Code>,
  // The pieces that come just before this one in some phrase.
  follows: List<Int> = [],
  is_name: Bool = false,
}

pub type Plan { turns: List<Int>, is_down: List<Bool> }
  claim has_no_repeats(@turns)

data Outcome { starts: List<Int?>, stray_letters: Int, cost: Int }

pub fn Plan.new(pieces: [Piece], edit rng: Rng) -> Plan {
  claim result.suits(pieces)

  var turns = List.filled_by(pieces.size, at => at)
  rng.shuffle(edit turns)
  is_down = pieces.map(piece => piece.is_name and rng.below(2) == 0)
  Plan { turns: lined_up(turns, pieces), is_down }
}

// Makes up to `tries` small changes to the plan, and returns each piece's place once they all fit.
pub fn Plan.fit(edit self, pieces: [Piece], board: Board, tries: Int, edit rng: Rng) -> List<Run>? {
  proved require @suits(pieces)
  claim @suits(pieces)
  claim if result is some(runs) { is_packing(runs, pieces, board) }

  var outcome = @play(pieces, board)
  for _ in 0..tries {
    if outcome.stray_letters == 0 { break }
    other = @varied(pieces, edit rng)
    tried = other.play(pieces, board)
    if tried.cost <= outcome.cost + leeway(edit rng) {
      self = other
      outcome = tried
    }
  }

  var runs = List<Run>()
  for at, start in outcome.starts {
    runs.push(board.run_at(try start, pieces[at].codes.size, @is_down[at]))
  }

  proof playable_is_packing(runs, outcome.starts, @is_down, pieces, board)
  runs
}

// Taking a worse plan now and then gets the search out of dead ends.
fn leeway(edit rng: Rng) -> Int {
  var allowed = 0
  while rng.below(12) == 0 { allowed += 1 }

  allowed
}

fn Plan.play(self, pieces: [Piece], empty: Board) -> Outcome {
  proved require @suits(pieces)
  claim is_playable(result.starts, @is_down, pieces, empty)

  var board = copy empty
  var starts = List<Int?>.filled(pieces.size, none)
  var stray_letters = 0

  // Where a word that follows each piece may start. Nothing can follow one that didn't fit.
  var resumes = List.filled(pieces.size, board.size())
  for turn, at in @turns {
    invariant board.adds_to(empty) and starts.size == pieces.size == resumes.size
    invariant every later in turn..@turns.size {
      if 0 <= @turns[later] < starts.size { starts[@turns[later]] is none }
    }

    invariant are_on(board, starts, @is_down, pieces)
    invariant names_are_apart(starts, @is_down, pieces, empty)

    // This holds whatever order the turns are in, since a word that comes too soon gets no place.
    invariant words_are_in_order(starts, pieces, empty)
    invariant every word in 0..pieces.size {
      resumes[word] == empty.size() or may_follow(word, resumes[word], starts, pieces, empty)
    }

    piece = pieces[at]
    if piece.is_name {
      starts[at] = board.reserve(piece.codes.size, @is_down[at])
    } else {
      var earliest = 0
      for earlier in piece.follows { earliest = max(earliest, resumes[earlier]) }
      prove every earlier in piece.follows {
        0 <= earlier < pieces.size and resumes[earlier] <= earliest
      }

      starts[at] = board.write_word(piece.codes, earliest)
      if starts[at] is some(start) { resumes[at] = board.start_after(start + piece.codes.size) }
    }

    if starts[at] is none { stray_letters += piece.codes.size }
  }

  Outcome { starts, stray_letters, cost: board.used + stray_letters * cost_of_stray_letter }
}

// Turns a name, swaps two pieces, or moves a few neighbors together so that they still overlap.
fn Plan.varied(self, pieces: [Piece], edit rng: Rng) -> Plan {
  proved require @suits(pieces)
  claim result.suits(pieces)

  var turns = copy @turns, is_down = @is_down
  from = rng.below(turns.size)
  if pieces[turns[from]].is_name and rng.below(2) == 0 {
    is_down[turns[from]] = not is_down[turns[from]]
  }

  if rng.below(2) == 0 {
    turns.swap(from, rng.below(turns.size))
  } else {
    until = min(turns.size, from + 1 + rng.below(3))
    moved = turns[from..until].list()
    turns.remove_range(from, until)
    to = rng.below(turns.size + 1)
    for at, piece in moved { turns.insert(to + at, piece) }
  }

  Plan { turns: lined_up(turns, pieces), is_down }
}

// Keeps to the wanted order, except that a word's turn comes after those that it follows.
fn lined_up(wanted: [Int], pieces: [Piece]) -> List<Int> {
  claim has_no_repeats(result)

  var turns = List<Int>()
  var is_in_line = List.filled(pieces.size, false)
  for at in wanted { line_up(at, pieces, edit turns, edit is_in_line) }

  turns
}

fn line_up(at: Int, pieces: [Piece], edit turns: List<Int>, edit is_in_line: List<Bool>) {
  proved require has_no_repeats(turns) and every piece in turns { is_in_line.get(piece) == true }
  claim adds_to_line(turns, is_in_line, old turns, old is_in_line)

  if is_in_line[at] { return }
  is_in_line[at] = true
  for earlier in pieces[at].follows { line_up(earlier, pieces, edit turns, edit is_in_line) }

  turns.push(at)
}

// Only a name may run down.
pub spec fn Plan.suits(self, pieces: [Piece]) -> Bool {
  @is_down.size == pieces.size
    and every at in 0..pieces.size { pieces[at].is_name or not @is_down[at] }
}

// Each piece has a place, each word comes after those that it follows, and no two pieces clash.
pub spec fn is_packing(runs: [Run], pieces: [Piece], board: Board) -> Bool {
  runs.size == pieces.size and every at in 0..runs.size {
    is_place_for(pieces[at], runs[at], board)
      and (pieces[at].is_name or every earlier in pieces[at].follows {
        0 <= earlier < runs.size and board.reads_before(runs[earlier], runs[at])
      })
      and every other in 0..at { agree(pieces[other], runs[other], pieces[at], runs[at]) }
  }
}

pub spec fn is_place_for(piece: Piece, run: Run, board: Board) -> Bool {
  run.size == piece.codes.size
    and (piece.is_name or not run.is_down)
    and every row: Int, column: Int {
      if run.covers(row, column) { board.cell(row, column) != blocked }
    }
}

// Only words share a cell, and only if they want the same letter in it.
pub spec fn agree(first: Piece, first_run: Run, second: Piece, second_run: Run) -> Bool {
  every row: Int, column: Int {
    if first_run.covers(row, column) and second_run.covers(row, column) {
      not first.is_name
        and not second.is_name
        and first.codes.get(column - first_run.column)
          == second.codes.get(column - second_run.column)
    }
  }
}
