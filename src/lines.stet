// The words of one line of a scenario file, and the values that they spell.
import ./clock { Shift, TimeOfDay, minutes_per_day }
import ./network { Percent }

// The limit is far beyond any use, and keeps sums of times from overflowing.
const max_number = 1_000_000

pub data Mistake { line_number: Int, message: Text }

// The words that haven't been read yet. A line has a few in a fixed order, and then named fields.
pub type Line { pub readonly number: Int, words: List<Text> }

pub fn Line.new(number: Int, text: Str) -> Line {
  var line = Line { number, words: [] }
  for word in text.words() {
    if word.starts_with("#") { break }
    if word.chars.any(char => char.is_unsafe_to_print()) {
      fail line.mistake("the line has a control character")
    }

    // It could be meant as part of a name or as a comment, and a wrong guess would go unnoticed.
    if word.has('#') {
      fail line.mistake("expected a space before the '#' in '{word}', or a name without one")
    }

    line.words.push(word)
  }

  line
}

pub fn Line.mistake(self, message: Str) -> Mistake { Mistake { line_number: @number, message } }

pub fn Line.is_empty(self) -> Bool { @words.is_empty() }

pub fn Line.word(edit self, expected: Str) -> Text {
  if @words.is_empty() { fail @mistake("expected {expected}") }
  @words.remove(0)
}

pub fn Line.optional_field(edit self, name: Str) -> Text? {
  for at in 0..@words.size by 2 {
    if @words[at] == name {
      value = copy @words.get(at + 1) else fail @mistake("expected a value after '{name}'")
      @words.remove_range(at, at + 2)
      return value
    }
  }

  none
}

pub fn Line.field(edit self, name: Str) -> Text {
  @optional_field(name) else fail @mistake("expected '{name}' and a value")
}

pub fn Line.list_field(edit self, name: Str) -> List<Text> {
  text = @field(name)
  @list(text)
}

pub fn Line.duration_field(edit self, name: Str) -> Int {
  text = @field(name)
  @duration(text)
}

// Refuses whatever is left, so that a misspelled field isn't silently ignored.
pub fn Line.finish(self) {
  if @words.first() is some(word) { fail @mistake("didn't expect '{word}'") }
}

pub fn Line.list(self, text: Str) -> List<Text> {
  items = text.split(',').map(item => Text(item))
  if items.has("") {
    fail @mistake("expected a list such as a,b but found '{text}'")
  }

  items
}

pub fn Line.count(self, text: Str) -> Int {
  number_between(text, 1, max_number)
    else fail @mistake("expected a number from 1 to {max_number} but found '{text}'")
}

pub fn Line.percent(self, text: Str, limit: Percent = 100) -> Percent {
  claim if succeeds { result <= limit }

  if parse_percent(text) is some(percent) and percent <= limit { return percent }
  fail @mistake("expected 0% to {limit}% but found '{text}'")
}

// Returns a number of minutes, which is at least 1.
pub fn Line.duration(self, text: Str) -> Int {
  parse_duration(text)
    else fail @mistake("expected a duration such as 45m or 2h but found '{text}'")
}

pub fn Line.shift(self, text: Str) -> Shift {
  parse_shift(text) else fail @mistake("expected hours such as 09:00-17:00 but found '{text}'")
}

fn number_between(text: Str, low: Int, high: Int) -> Int? {
  number = try Int.of(try text.parse_digits(10))
  if low <= number <= high { number } else { none }
}

fn parse_percent(text: Str) -> Percent? { number_between(try text.strip_suffix("%"), 0, 100) }

fn parse_duration(text: Str) -> Int? {
  if text.strip_suffix("h") is some(hours) { return 60 * try number_between(hours, 1, max_number) }
  number_between(try text.strip_suffix("m"), 1, max_number)
}

pub fn parse_time_of_day(text: Str) -> TimeOfDay? {
  (hours, some(minutes)) = text.cut(':') else return none
  if minutes.size != 2 { return none }
  60 * (try number_between(hours, 0, 23)) + (try number_between(minutes, 0, 59))
}

// A shift that ends when it starts goes around the clock.
fn parse_shift(text: Str) -> Shift? {
  (from, some(to)) = text.cut('-') else return none
  start = try parse_time_of_day(from)
  end = if to == "24:00" { 0 } else { try parse_time_of_day(to) }
  Shift { start, length: if end > start { end - start } else { end + minutes_per_day - start } }
}
