// Lights new phrases on a face whose letters can't change. Throughout, `cut` is the face with the
// phrases that it said when it was kept.
import ./face { Face, Layout, Run }
import ./spelling { Phrase, Word }

part proofs/relighting

// The first minute that can't be lit, its phrase, and the word at which that runs out of places.
pub data NoPlace { minute: Int, phrase: Phrase, word: Word }

pub fn relight(cut: Face, take day: List<Phrase>) -> Face {
  require day.all(phrase => not phrase.is_empty())
  claim if succeeds {
    result.day == day
      and result.grid == cut.grid
      and result.hidden == cut.hidden
      and result.names == cut.names
  }

  claim if succeeds {
    every minute in 0..day.size { is_best_way(cut, result.lit[minute], day[minute]) }
  }

  claim if fails gap {
    0 <= gap.minute < day.size
      and gap.phrase == day[gap.minute]
      and (every minute in 0..gap.minute { can_say(cut, day[minute]) })
      and runs_out_at(cut, gap.phrase, gap.word)
  }

  // It never refuses a day that some face with these letters and names could say.
  claim every other: Face {
    if other.grid == cut.grid and other.hidden == cut.hidden and other.day == day { succeeds }
  }

  wired = Set.of(cut.lit.flat_map(runs => runs))
  var lit = List<List<Run>>()
  for minute, phrase in day {
    invariant lit.size == minute
    invariant every done in 0..minute {
      is_way(cut, lit[done], day[done]) and is_best_way(cut, lit[done], day[done])
    }

    is_as_before = minute > 0 and phrase == day[minute - 1]
    runs = if is_as_before { copy lit[minute - 1] } else { places_for(cut, wired, phrase) }
    if runs.size < phrase.size { fail NoPlace { minute, phrase, word: phrase[runs.size] } }
    lit.push(runs)
  }

  layout = Layout { grid: cut.grid, lit, hidden: cut.hidden }
  prove layout.keeps_the_rules(day, cut.names)
  Face.of(layout, day, cut.names) else panic("the places that were found break the rules")
}

// `wired` has each place where a word was lit. If the phrase can't be lit, this stops short.
fn places_for(cut: Face, wired: Set<Run>, phrase: Phrase) -> List<Run> {
  proved require not phrase.is_empty()
  proved require every run: Run { wired.has(run) == was_lit(cut, run) }
  claim if result.size < phrase.size {
    runs_out_at(cut, phrase, phrase[result.size])
  } else {
    is_way(cut, result, phrase) and is_best_way(cut, result, phrase)
  }

  if cut.day.find(phrase) is some(said) { return cut.lit[said] }
  as_wired = earliest_places(cut, phrase, wired)
  if as_wired.size == phrase.size { as_wired } else { earliest_places(cut, phrase, none) }
}

// An earlier place never leaves less room for the words after it, so there's no need to go back.
fn earliest_places(cut: Face, phrase: [Word], only: read Set<Run>?) -> List<Run> {
  claim starts_a_way(cut, result, phrase, only)
  claim every other: List<Run> {
    if starts_a_way(cut, other, phrase, only) {
      other.size <= result.size and is_no_later(result, other)
    }
  }

  var runs = List<Run>()
  for at, word in phrase {
    invariant runs.size == at and starts_a_way(cut, runs, phrase, only)
    invariant every other: List<Run> {
      if starts_a_way(cut, other, phrase, only) { is_no_later(runs, other) }
    }

    runs.push(first_place(cut, word, runs.last(), only) else break)
  }

  runs
}

fn first_place(cut: Face, word: Word, after: Run?, only: read Set<Run>?) -> Run? {
  claim if result is some(run) {
    is_place_for(cut, run, word, only) and follows(cut, after, run)
  }

  claim every other: Run {
    if is_place_for(cut, other, word, only) and follows(cut, after, other) {
      result is some(run) and is_at_or_before(run, other)
    }
  }

  size = try u8.of(word.size)
  for row in Int(after?.row else 0)..cut.grid.rows.size {
    for column in 0..cut.grid.rows[row].size {
      invariant every other: Run {
        if is_place_for(cut, other, word, only) and follows(cut, after, other) {
          other.row > row or (other.row == row and other.column >= column)
        }
      }

      run = Run { row: try u8.of(row), column: u8.of(column) else break, size }
      if is_place_for(cut, run, word, only) and follows(cut, after, run) { return run }
    }
  }

  none
}

fn is_place_for(cut: Face, run: Run, word: Word, only: read Set<Run>?) -> Bool {
  not run.is_down
    and cut.grid.spells(run, word)
    and cut.hidden.all(name => not run.meets(name))
    and (only?.has(run) else true)
}

fn follows(cut: Face, after: Run?, run: Run) -> Bool {
  if after is some(earlier) { cut.grid.reads_before(earlier, run) } else { true }
}
