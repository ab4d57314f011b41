// What it means to light a phrase on a kept face, and why taking each first place is enough.
part of relighting

// The runs spell the phrase under rules 1 to 3, and leave the names dark.
spec fn is_way(cut: Face, runs: [Run], phrase: [Word]) -> Bool {
  cut.grid.shows(runs, phrase) and every run in runs {
    every name in cut.hidden { not run.meets(name) }
  }
}

spec fn can_say(cut: Face, phrase: [Word]) -> Bool {
  any runs: List<Run> { is_way(cut, runs, phrase) }
}

// The phrase can be lit up to this word, and in no way with it.
spec fn runs_out_at(cut: Face, phrase: [Word], word: Word) -> Bool {
  any at in 0..phrase.size {
    phrase[at] == word
      and (at == 0 or can_say(cut, phrase[..at]))
      and not can_say(cut, phrase[..at + 1])
  }
}

spec fn was_lit(cut: Face, run: Run) -> Bool {
  any runs in cut.lit { runs.has(run) }
}

spec fn is_as_wired(cut: Face, runs: [Run]) -> Bool {
  every run in runs { was_lit(cut, run) }
}

// Rule 12. If the runs use a new place then every way does, and no way of their kind has any word
// earlier.
spec fn is_best_way(cut: Face, runs: [Run], phrase: Phrase) -> Bool {
  if cut.day.find(phrase) is some(said) { return runs == cut.lit[said] }
  every other: List<Run> {
    if is_way(cut, other, phrase) {
      if is_as_wired(cut, other) {
        is_as_wired(cut, runs) and is_no_later(runs, other)
      } else {
        is_as_wired(cut, runs) or is_no_later(runs, other)
      }
    }
  }
}

spec fn is_no_later(runs: [Run], other: [Run]) -> Bool {
  every at in 0..min(runs.size, other.size) { is_at_or_before(runs[at], other[at]) }
}

spec fn is_at_or_before(run: Run, other: Run) -> Bool {
  run.row < other.row or (run.row == other.row and run.column <= other.column)
}

// The runs light the phrase's first few words.
spec fn starts_a_way(cut: Face, runs: [Run], phrase: [Word], only: read Set<Run>?) -> Bool {
  runs.size <= phrase.size and every at in 0..runs.size {
    is_place_for(cut, runs[at], phrase[at], only)
      and every earlier in 0..at { cut.grid.reads_before(runs[earlier], runs[at]) }
  }
}
