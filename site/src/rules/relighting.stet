// Lights new phrases on a face whose letters can't change. Throughout, `cut` is the face with the
// phrases that it said when it was kept.
import ./face { Face, Layout, Run }
import ./spelling { Phrase, Word }

// The first minute that can't be lit, its phrase, and the word at which that runs out of places.
pub data NoPlace { minute: Int, phrase: Phrase, word: Word }

pub fn relight(cut: Face, take day: List<Phrase>) -> Face {
  wired = Set.of(cut.lit.flat_map(runs => runs))
  var lit = List<List<Run>>()
  for minute, phrase in day {
    is_as_before = minute > 0 and phrase == day[minute - 1]
    runs = if is_as_before { copy lit[minute - 1] } else { places_for(cut, wired, phrase) }
    if runs.size < phrase.size { fail NoPlace { minute, phrase, word: phrase[runs.size] } }
    lit.push(runs)
  }

  Face.of(Layout { grid: cut.grid, lit, hidden: cut.hidden }, day, cut.names)
    else panic("the places that were found break the rules")
}

// `wired` has each place where a word was lit. If the phrase can't be lit, this stops short.
fn places_for(cut: Face, wired: Set<Run>, phrase: Phrase) -> List<Run> {
  if cut.day.find(phrase) is some(said) { return cut.lit[said] }
  as_wired = earliest_places(cut, phrase, wired)
  if as_wired.size == phrase.size { as_wired } else { earliest_places(cut, phrase, none) }
}

// An earlier place never leaves less room for the words after it, so there's no need to go back.
fn earliest_places(cut: Face, phrase: [Word], only: read Set<Run>?) -> List<Run> {
  var runs = List<Run>()
  for word in phrase {
    runs.push(first_place(cut, word, runs.last(), only) else break)
  }

  runs
}

fn first_place(cut: Face, word: Word, after: Run?, only: read Set<Run>?) -> Run? {
  size = try u8.of(word.size)
  for row in Int(after?.row else 0)..cut.grid.rows.size {
    for column in 0..cut.grid.rows[row].size {
      run = Run { row: try u8.of(row), column: u8.of(column) else break, size }
      if is_place_for(cut, run, word, only) and follows(cut, after, run) { return run }
    }
  }

  none
}

fn is_place_for(cut: Face, run: Run, word: Word, only: read Set<Run>?) -> Bool {
  cut.grid.spells(run, word)
    and cut.hidden.all(name => not run.meets(name))
    and (only?.has(run) else true)
}

fn follows(cut: Face, after: Run?, run: Run) -> Bool {
  if after is some(earlier) { cut.grid.reads_before(earlier, run) } else { true }
}
