import ../examples { Example }

fn words_for(sayings: [Str]) -> Text {
  var rng = random.new(1)
  spelling.text_of(
    order(sayings.map(saying => spelling.phrase_of(saying)), edit rng).words.sorted()
  )
}

expect words_for(["nearly tea", "nearly bed", "tea time", "bed time"]) == "BED NEARLY TEA TIME"
expect words_for(["night night"]) == "NIGHT NIGHT"

test "where two phrases disagree, it's the shorter word that's repeated" {
  expect words_for(["a teatime", "teatime a"]) == "A A TEATIME"
  expect words_for(["bb ccc", "ccc a", "a bb"]) == "A A BB CCC"
}

test "the usual English clock repeats only FIVE and TEN" {
  var rng = random.new(each(0..20))
  words = order(Set.of(Example.station.wording().day()).keys(), edit rng).words
  repeated = words.filter(word => words.count(other => other == word) > 1)
  expect spelling.text_of(repeated.sorted()) == "FIVE FIVE TEN TEN"
}

type Token = a | b | c | d

test "the words can always be lined up to suit every phrase" (sayings: List<List<Token>>) {
  set_time_limit(120s)
  phrases = sayings.map(tokens => tokens.map(token => spelling.letters_of(token.name)))
  var rng = random.new(1)
  found = order_in_turn(phrases, List.filled_by(phrases.size, at => at), edit rng)
  expect found.phrases.map(phrase => phrase.map(at => found.words[at])) == phrases

  // Take away any word that nothing has to come before, until there are none left.
  var left = copy found.phrases
  while left.any(phrase => not phrase.is_empty()) {
    firsts = left.filter_map(phrase => phrase.first())
    free = firsts.first_where(word => left.all(phrase => (phrase.find(word) else 0) == 0))
      else panic("the words form a cycle")
    for edit phrase in left {
      expect phrase.count(word => word == free) <= 1
      phrase.retain(word => word != free)
    }
  }
}

test "by position, a word is written once for each place that it has in a phrase" {
  found = by_position(["a b c", "b b c", "a c"].map(saying => spelling.phrase_of(saying)))
  expect spelling.text_of(found.words) == "A B C B C"
  expect found.phrases == [[0, 1, 2], [3, 1, 2], [0, 4]]
}
