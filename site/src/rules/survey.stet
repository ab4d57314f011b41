// Counts what reusing and overlapping the words have saved.
import ./face { Face, Run }
import ./wording { Minute, minutes_in_day }

pub data Placed { key run: Run, text: Text, phrase_count: Int }

pub data Survey {
  phrase_count: Int,
  // These count letters: with each phrase written out, with the words reused, and then overlapped.
  written_out: Int,
  reused: Int,
  overlapped: Int,
  in_names: Int,
  total: Int,
}

pub fn Survey.spare(self) -> Int { @total - @overlapped - @in_names }

pub fn Survey.new(face: Face) -> Survey {
  phrases = Set.of(face.lit).keys()
  placed = words(face)
  var cells = Set<(u8, Int)>()
  for word in placed {
    for column in Int(word.run.column)..word.run.right() { cells.add((word.run.row, column)) }
  }

  Survey {
    phrase_count: phrases.size,
    written_out: phrases.sum(runs => runs.sum(run => Int(run.size))),
    reused: placed.sum(word => Int(word.run.size)),
    overlapped: cells.size,
    in_names: face.names.sum(name => name.size),
    total: face.grid.rows.sum(row => row.count(cell => cell is not none)),
  }
}

// Each word on the face, in reading order.
pub fn words(face: Face) -> List<Placed> {
  var seen = Set<List<Run>>()
  var found = Map<Run, Placed>()
  for minute, runs in face.lit {
    if not seen.add(runs) { continue }
    for at, run in runs {
      text = face.day[minute][at].join("")
      found.get_or_insert(run, Placed { run, text, phrase_count: 0 }).phrase_count += 1
    }
  }

  found.values().sorted_by(word => (word.run.row, word.run.column, word.run.size))
}

// The next time after `minute` that a phrase with this word in it begins.
pub fn next_use(face: Face, word: Run, minute: Minute) -> Minute {
  for ahead in 0..minutes_in_day {
    (before, later) = ((minute + ahead) % minutes_in_day, (minute + ahead + 1) % minutes_in_day)
    if face.lit[later].has(word) and face.lit[later] != face.lit[before] { return later }
  }

  minute
}
