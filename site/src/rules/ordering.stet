// Decides which words the grid needs. Phrases share a word wherever they can, and it's written
// twice only where they disagree about what comes first, as in FIVE TO TEN and TEN TO FIVE.
import random { Rng }
import ./spelling { Phrase, Word }

const most_attempts = 40
const words_to_try = 30_000

pub data Order {
  words: List<Word> = [],
  // Each phrase, as positions in `words`. There's a way to line the words up that suits them all.
  phrases: List<List<Int>> = [],
}

pub fn Order.letter_count(self) -> Int { @words.sum(word => word.size) }

// The answer depends on which phrases get first pick, so this keeps the best of several shuffles.
pub fn order(phrases: [Phrase], edit rng: Rng) -> Order {
  attempts = min(most_attempts, words_to_try / max(1, phrases.sum(phrase => phrase.size)))
  var turns = List.filled_by(phrases.size, at => at)
  var best = order_in_turn(phrases, turns)
  for _ in 1..attempts {
    rng.shuffle(edit turns)
    other = order_in_turn(phrases, turns)
    if other.letter_count() < best.letter_count() { best = other }
  }

  best
}

fn order_in_turn(phrases: [Phrase], turns: [Int]) -> Order {
  var graph = Graph {}
  var chosen = List.filled(phrases.size, List<Int>())
  for at in turns { chosen[at] = graph.add_phrase(phrases[at]) }

  Order { words: graph.words, phrases: chosen }
}

// The words so far, and for each, those that have to come after it. It never has a cycle.
type Graph { words: List<Word> = [], followers: List<List<Int>> = [] }

// Long words choose first, since they cost the most to repeat.
fn Graph.add_phrase(edit self, phrase: Phrase) -> List<Int> {
  var chosen = List<Int?>.filled(phrase.size, none)
  for at in List.filled_by(phrase.size, at => at).sorted_by(at => -phrase[at].size) {
    before = chosen[..at].filter_map(word => word).last()
    after = chosen[at..].filter_map(word => word).first()
    word = @reusable(phrase[at], before, after) else @add_word(phrase[at])
    if before is some(earlier) { @link(earlier, word) }
    if after is some(later) { @link(word, later) }
    chosen[at] = word
  }

  chosen.filter_map(word => word)
}

fn Graph.reusable(self, wanted: Word, before: Int?, after: Int?) -> Int? {
  for at, word in @words {
    if word != wanted { continue }
    if before is some(earlier) and @leads(at, earlier) { continue }
    if after is some(later) and @leads(later, at) { continue }
    return at
  }

  none
}

fn Graph.add_word(edit self, take word: Word) -> Int {
  @words.push(word)
  @followers.push([])
  @words.size - 1
}

fn Graph.link(edit self, earlier: Int, later: Int) {
  if not @followers[earlier].has(later) { @followers[earlier].push(later) }
}

// Whether `to` is `from`, or already has to come after it.
fn Graph.leads(self, from: Int, to: Int) -> Bool {
  var is_seen = List.filled(@words.size, false)
  var waiting: List<Int> = [from]
  while waiting.pop() is some(word) {
    if word == to { return true }
    if not is_seen[word] { waiting.extend(@followers[word]) }
    is_seen[word] = true
  }

  false
}
