// Decides which words the grid needs. Phrases share a word wherever they can, and it's written
// twice only where they disagree about what comes first, as in FIVE TO TEN and TEN TO FIVE.
import random { Rng }
import ../spelling { Phrase, Word }

const most_attempts = 40
const words_to_try = 30_000
const retries_per_phrase = 6

pub data Order {
  words: List<Word> = [],
  // Each phrase, as positions in `words`. There's a way to line the words up that suits them all.
  phrases: List<List<Int>> = [],
}

pub fn Order.letter_count(self) -> Int { @words.sum(word => word.size) }

pub spec fn Order.says(self, phrases: [Phrase]) -> Bool {
  @phrases.size == phrases.size
    and every at in 0..phrases.size { picks_out(@phrases[at], @words, phrases[at]) }
}

pub spec fn picks_out(chain: [Int], words: [Word], phrase: [Word]) -> Bool {
  chain.size == phrase.size and every at in 0..chain.size {
    0 <= chain[at] < words.size and words[chain[at]] == phrase[at]
  }
}

// The answer depends on which phrases get first pick, so this keeps the best of several shuffles.
pub fn order(phrases: [Phrase], edit rng: Rng) -> Order {
  claim result.says(phrases)

  attempts = min(most_attempts, words_to_try / max(1, phrases.sum(phrase => phrase.size)))
  var turns = List.filled_by(phrases.size, at => at)
  var best = order_in_turn(phrases, turns, edit rng)
  for attempt in 1..attempts {
    rng.shuffle(edit turns)

    // Long phrases show the most about the order, so half of the time they go first.
    if attempt % 2 == 1 { turns.sort_by(at => -phrases[at].size) }
    other = order_in_turn(phrases, turns, edit rng)
    if other.letter_count() < best.letter_count() { best = other }
  }

  best
}

// Phrases share a word only if it's as far into each of them. That usually repeats more words than
// `order` does, but no phrase can box another in, so it's shorter when they disagree a lot.
pub fn by_position(phrases: [Phrase]) -> Order {
  claim result.says(phrases)

  var listing = Listing {}
  var chains = List<List<Int>>()
  for phrase in phrases { chains.push(listing.add_phrase(phrase)) }

  Order { words: listing.words, phrases: chains }
}

// The words so far. Each can be looked up by its letters and how far into its phrases it is.
type Listing { words: List<Word> = [], numbers: Map<(Word, Int), Int> = Map() }
  claim every key, number in @numbers { 0 <= number < @words.size and @words[number] == key.0 }

fn Listing.add_phrase(edit self, phrase: Phrase) -> List<Int> {
  claim picks_out(result, @words, phrase)
  claim @words.size >= old @words.size
  claim every at in 0..old @words.size { @words[at] == (old @words)[at] }

  var chain = List<Int>()
  for at, word in phrase {
    key = (copy word, at)
    if @numbers.get(key) is some(number) {
      chain.push(number)
    } else {
      chain.push(@words.size)
      @words.push(word)
      @numbers[key] = chain[at]
    }
  }

  chain
}

fn order_in_turn(phrases: [Phrase], turns: [Int], edit rng: Rng) -> Order {
  proved require every at in 0..phrases.size { turns.has(at) }
  claim result.says(phrases)

  var graph = Graph {}
  var chosen = List.filled(phrases.size, List<Int>())
  for at in turns { chosen[at] = graph.add_phrase(phrases[at], edit rng) }

  Order { words: graph.words, phrases: chosen }
}

// The words so far, and for each, those just before and after it in some phrase. It never has a
// cycle.
type Graph {
  words: List<Word> = [],
  leaders: List<List<Int>> = [],
  followers: List<List<Int>> = [],
}

fn Graph.add_phrase(edit self, phrase: Phrase, edit rng: Rng) -> List<Int> {
  claim picks_out(result, @words, phrase)
  claim @words.size >= old @words.size
  claim every at in 0..old @words.size { @words[at] == (old @words)[at] }

  var chain = List<Int>()
  for at, reused in @best_reuse(phrase, edit rng) {
    word = reused else @add_word(phrase[at])
    if chain.last() is some(earlier) { @link(earlier, word) }
    chain.push(word)
  }

  chain
}

spec fn Graph.can_reuse(self, reused: [Int?], phrase: [Word]) -> Bool {
  reused.size == phrase.size and every at in 0..reused.size {
    if reused[at] is some(word) { 0 <= word < @words.size and @words[word] == phrase[at] }
  }
}

// Long words choose first, since they cost the most to repeat. If that leaves any to add, it may be
// that one took the wrong copy, so a few other orders are tried.
fn Graph.best_reuse(self, phrase: Phrase, edit rng: Rng) -> List<Int?> {
  claim @can_reuse(result, phrase)

  var turns = List.filled_by(phrase.size, at => at).sorted_by(at => -phrase[at].size)
  var best = @reuse_in_turn(phrase, turns)
  for _ in 0..retries_per_phrase {
    if letters_to_add(phrase, best) == 0 { break }
    rng.shuffle(edit turns)
    other = @reuse_in_turn(phrase, turns)
    if letters_to_add(phrase, other) < letters_to_add(phrase, best) { best = other }
  }

  best
}

fn letters_to_add(phrase: Phrase, reused: [Int?]) -> Int {
  List.filled_by(phrase.size, at => if reused[at] is none { phrase[at].size } else { 0 }).sum()
}

// For each word of the phrase, a copy that it can use without making a cycle, if there is one.
fn Graph.reuse_in_turn(self, phrase: Phrase, turns: [Int]) -> List<Int?> {
  claim @can_reuse(result, phrase)

  var reused = List<Int?>.filled(phrase.size, none)

  // How many places at the start of the phrase, and at its end, each copy is now barred from.
  var from_start = List.filled(@words.size, 0), from_end = List.filled(@words.size, 0)
  for at in turns {
    for word, letters in @words {
      if at < from_start[word] or at >= phrase.size - from_end[word] { continue }
      if letters != phrase[at] { continue }
      reused[at] = word
      spread(edit from_start, at + 1, word, @followers)
      spread(edit from_end, phrase.size - at, word, @leaders)
      break
    }
  }

  reused
}

// Raises the bar to `height` for a word, and for every word that its links lead to.
fn spread(edit bars: List<Int>, height: Int, first: Int, links: [List<Int>]) {
  var waiting: List<Int> = [first]
  while waiting.pop() is some(word) {
    if bars[word] >= height { continue }
    bars[word] = height
    waiting.extend(links[word])
  }
}

fn Graph.add_word(edit self, take word: Word) -> Int {
  @words.push(word)
  @leaders.push([])
  @followers.push([])
  @words.size - 1
}

fn Graph.link(edit self, earlier: Int, later: Int) {
  if @followers[earlier].has(later) { return }
  @followers[earlier].push(later)
  @leaders[later].push(earlier)
}
