// Checks what people type, and says what's wrong with it in words that they can act on.
import unicode
import ./recipe { most_names }
import ./spelling
import ./wording { Blank, Name, Saying, longest_name, longest_saying }

// Why a change wasn't made.
pub data Refusal { message: Text }

pub const hourly_blanks: List<Blank> = [:hour, :next]
pub const span_blanks: List<Blank> = [:hour, :next, :time]

// People type several marks for an apostrophe. They're changed here and not in `phrase_of`, since
// a design that was saved with one has to go on growing the same face.
pub fn tidied(text: Str) -> Text {
  var tidy: Text = text.trim()
  for mark in ["‘", "‛", "´", "`", "′", "＇"] { tidy = tidy.replace(mark, "'") }

  tidy
}

// Refuses the first character that the face would get wrong. This is no part of the types Saying
// and Name, since a design that was saved with such a character still has to open.
fn refusal_of_signs(text: Str) -> Refusal? {
  for sign in text.chars {
    if is_dropped_number(sign) {
      return Refusal {
        message: "The face can't show “{sign}”. Write it in letters or plain digits.",
      }
    }

    if is_right_to_left(sign) {
      return Refusal { message: "The face reads left to right, so it can't show “{sign}”." }
    }
  }

  none
}

// The second line has the numbers that Unicode files under symbols: two emoji, the dozenal ten and
// eleven, and the Chinese and Japanese signs for each month, hour and day.
fn is_dropped_number(sign: Char) -> Bool {
  unicode.category(sign) is :letter_number | :other_number
    or sign is '🔟' | '💯' | '↊' | '↋' | '㋀'..='㋋' | '㍘'..='㍰' | '㏠'..='㏾'
}

// Unicode keeps these ranges for right-to-left scripts. Most of those, such as Arabic, still write
// their numbers from the left, but N'Ko and Adlam don't.
fn is_right_to_left(sign: Char) -> Bool {
  if unicode.is_digit(sign) { return unicode.script(sign) is :nko | :adlam }
  unicode.is_letter(sign)
    and Int(sign) is 0x590..=0x8ff | 0xfb1d..=0xfdff | 0xfe70..=0xfeff | 0x10800..=0x10fff
      | 0x1e800..=0x1efff
}

// Whether it has a square bracket that isn't part of one of these blanks.
pub fn has_stray_bracket(text: Str, blanks: [Blank]) -> Bool {
  var rest: Text = text
  for blank in blanks { rest = rest.replace(blank.mark, " ") }

  rest.has('[') or rest.has(']')
}

pub fn read_saying(text: Str, blanks: [Blank]) -> Saying {
  if refusal_of_signs(text) is some(refusal) { fail refusal }
  saying = tidied(text)
  if not spelling.has_letter(saying) { fail Refusal { message: "Write at least one word." } }
  if has_stray_bracket(saying, blanks) {
    marks = blanks.map(blank => blank.mark).join(" or ")
    fail Refusal { message: "Square brackets are only for {marks}." }
  }

  Saying.of(saying) else fail Refusal { message: "Keep it to {longest_saying} characters." }
}

pub fn read_name(text: Str) -> Name {
  if refusal_of_signs(text) is some(refusal) { fail refusal }
  name = tidied(text)
  if not spelling.has_letter(name) {
    fail Refusal { message: "A name needs at least one letter." }
  }

  if has_stray_bracket(name, []) {
    fail Refusal { message: "A name can't have square brackets." }
  }

  Name.of(name) else fail Refusal { message: "“{name}” is over {longest_name} characters long." }
}

// `texts` is the whole list as it's now wanted. Adds each new name that can be hidden, and says why
// if any can't. Those that are `hidden` already aren't read again, as the rules may have changed.
pub fn read_names(texts: [Text], hidden: [Name]) -> (List<Name>, Refusal?) {
  claim every name in hidden {
    if texts.has(name) { result.0.has(name) }
  }

  // The names that stay go in first, so that a new one can't repeat them or push them out.
  var names = hidden.filter(name => texts.has(name))
  var refused = List<Refused>(), place = 0
  for text in texts {
    if not hidden.any(name => name == text) {
      name = read_new_name(text, names) catch refusal {
        refused.push(Refused { text, refusal })
        continue
      }

      names.insert(place, name)
    }

    place += 1
  }

  refusal = one_to_show(refused) else return (names, none)

  // A name that's being corrected is missing from `texts`, and stays if nothing takes its place.
  has_new_name = names.any(name => not hidden.has(name))
  (if has_new_name { names } else { hidden }, refusal)
}

data Refused { text: Text, refusal: Refusal }

// There's one message for all the names. A sign that the face can't show comes ahead of anything
// else, as it does within one name, and otherwise the message is about the last.
fn one_to_show(refused: [Refused]) -> Refusal? {
  first_with_sign = refused.first_where(name => refusal_of_signs(name.text) is not none)
  (first_with_sign else refused.last())?.refusal
}

fn read_new_name(text: Str, others: [Name]) -> Name {
  name = read_name(text)
  if others.any(other => spelling.letters_of(other) == spelling.letters_of(name)) {
    fail Refusal { message: "“{name}” is already hidden." }
  }

  if others.size == most_names {
    fail Refusal { message: "A clock can hide {most_names} names." }
  }

  name
}
