// Reads one line of a scenario, a word at a time.
import time
import unicode

// `message` says what's wrong, in words for whoever wrote the line.
pub data Mistake { message: Text }

pub type Words { words: List<Text>, position: Size = 0 }

// A comment begins with a # that starts the line or stands alone, so a ticket can be called #12.
pub fn Words.new(line: Str) -> Words {
  var words = List<Text>()
  for word in unicode.split_where(line, separates_words) {
    if word.is_empty() { continue }
    if word == "#" or (words.is_empty() and word.starts_with("#")) { break }
    if word.chars.any(char => char.is_unsafe_to_print()) {
      fail Mistake { message: "a word has a control character in it" }
    }

    words.push(word)
  }

  Words { words }
}

// `Char.is_space` would also let through control characters and line separators, which are
// mistakes.
fn separates_words(char: Char) -> Bool {
  char is ' ' | '\t' | '\r' | '\u{c}' or unicode.category(char) == :space_separator
}

pub fn Words.peek(self) -> Str? { try @words.get(@position) }

// `wanted` describes the word, as in "a desk".
pub fn Words.next(edit self, wanted: Str) -> Text {
  word = @words.get(@position) else fail Mistake { message: "expected {wanted}" }
  @position += 1
  word
}

// Reads a word with `parse`, which returns none if it isn't what's wanted.
pub fn Words.parse<T: Owned>(edit self, wanted: Str, parse: fn(Str) -> T?) -> T {
  word = @next(wanted)
  parse(word) else fail Mistake { message: "expected {wanted}, but found '{word}'" }
}

// Reads one or more words, up to the word `until` or the end of the line.
pub fn Words.parse_many<T: Owned>(
  edit self,
  wanted: Str,
  parse: fn(Str) -> T?,
  until: Str? = none,
) -> List<T> {
  var items: List<T> = [@parse(wanted, parse)]
  while @peek() is some(word) and word != until { items.push(@parse(wanted, parse)) }
  items
}

pub fn Words.skip(edit self, keyword: Str) {
  _ = @parse("'{keyword}'", word => if word == keyword { true } else { none })
}

pub fn Words.finish(self) {
  if @peek() is some(word) { fail Mistake { message: "didn't expect '{word}'" } }
}

pub fn parse_size(word: Str) -> Size? { Size.of(try word.parse_digits(10)) }

// Reads HH:MM. Seconds aren't allowed, since the clocks count whole minutes.
pub fn parse_time(word: Str) -> time.TimeOfDay? {
  if word.size == 5 { time.TimeOfDay.parse(word) } else { none }
}

// Reads HH:MM, and any +HH:MM or -HH:MM after it, which it returns as minutes ahead of UTC.
pub fn parse_time_and_offset(word: Str) -> (time.TimeOfDay, Int?)? {
  (shown, offset) = word.cut(if word.has('+') { '+' } else { '-' })
  of_day = try parse_time(shown)
  digits = offset else return (of_day, none)
  distance = try parse_time(digits)
  minutes = distance.hour * 60 + distance.minute
  (of_day, if word.has('+') { minutes } else { -minutes })
}

// Splits "a-b" in two. A word with no hyphen is a range from itself to itself.
pub fn split_range(word: Str) -> (Str, Str) {
  (first, last) = word.cut('-')
  (first, last else first)
}
