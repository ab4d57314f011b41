import unicode
import ./samples { all_in }

// What's said about this text as a phrase, and as a name.
fn refusals(text: Str) -> (Text?, Text?) {
  var as_phrase: Text? = none, as_name: Text? = none
  _ = read_saying(text, span_blanks) catch refusal { as_phrase = refusal.message }
  _ = read_name(text) catch refusal { as_name = refusal.message }
  (as_phrase, as_name)
}

fn both(message: Str) -> (Text?, Text?) { (message, message) }

fn lost_number(sign: Str) -> Text {
  "The face can't show “{sign}”. Write it in letters or plain digits."
}

// Unicode files some numbers under symbols. Most of those, such as ㍜ for 4点, it spells with
// digits.
fn numbers() -> List<Text> {
  all_in("Number")
    + all_in("Symbol").filter(sign => unicode.nfkc(sign)[0].is_digit())
    + ["🔟", "💯", "↊", "↋"]
}

test "every sign for a number either reaches the face or is refused" {
  backward_digits = Set.of(right_to_left())
  for sign in numbers() {
    if backward_digits.has(sign) { continue }
    text = "at {sign} ish"
    is_on_face = spelling.letters_of(text).has(sign)
    expect refusals(text) == if is_on_face { (none, none) } else { both(lost_number(sign)) }
  }
}

fn backward(sign: Str) -> Text { "The face reads left to right, so it can't show “{sign}”." }

// These are the scripts whose letters have the bidirectional class R or AL in Unicode 17.
const right_to_left_scripts = """
  Adlam Arabic Avestan Chorasmian Cypriot Elymaic Garay Hanifi_Rohingya Hatran Hebrew
  Imperial_Aramaic Inscriptional_Pahlavi Inscriptional_Parthian Kharoshthi Lydian Mandaic
  Manichaean Mende_Kikakui Meroitic_Cursive Meroitic_Hieroglyphs Nabataean Nko Old_Hungarian
  Old_North_Arabian Old_Sogdian Old_South_Arabian Old_Turkic Old_Uyghur Palmyrene Phoenician
  Psalter_Pahlavi Samaritan Sidetic Sogdian Syriac Thaana Yezidi
  """

// The tatweel, which draws out a word, is shared by several of those scripts. Only N'Ko and Adlam
// write their numbers from the right.
fn right_to_left() -> List<Text> {
  letters = Set.of(all_in("Letter"))
  digits = Set.of(all_in("Decimal_Number"))
  written = right_to_left_scripts.words().list().flat_map(script => all_in(script))
  written.filter(sign => letters.has(sign))
    + ["\u{640}"]
    + (all_in("Nko") + all_in("Adlam")).filter(sign => digits.has(sign))
}

test "every letter or digit that's written right to left is refused" {
  for sign in right_to_left() { expect refusals("at {sign} ish") == both(backward(sign)) }
}

test "any character but a number, a bracket or a right-to-left one is saved as it was typed" {
  set_time_limit(120s)
  refused = Set.of(numbers() + right_to_left() + ["[", "]"])
  for sign in all_in(each("L", "M", "P", "S", "Z", "Cc", "Cf")) {
    if refused.has(sign) { continue }
    text = "a{sign}b"
    expect read_saying(text, span_blanks) == tidied(text) and read_name(text) == tidied(text)
  }
}

test "the first sign is named, ahead of anything else that's wrong with the text" {
  (sign, message) = each(("¾", lost_number("¾")), ("ש", backward("ש")))
  text = each("#", "# ½", "# س", "[oops] #²", "far too long ".repeat(5) + "#").replace("#", sign)
  expect refusals(text) == both(message)
}

test "of several names that are pasted at once, the first sign is named and good ones are hidden" {
  (names, refusal) = read_names(["Ivy", "!!!", "Al²", "Bo", "Cy³", "IVY"], ["Ivy"])
  expect names == ["Ivy", "Bo"]
  expect refusal?.message == lost_number("²")
}
