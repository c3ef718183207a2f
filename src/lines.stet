// The lines of a chart file. Each is a word and then its value, and `panel` begins a new section.
import ./amounts { Amount }
import ./tables { Quantity }

// Far beyond any airplane, and small enough that no later arithmetic overflows.
const largest_amount: Amount = 1_000_000_000

pub data Mistake { line_number: Int, message: Text }

pub data Line { number: Int, word: Text, values: List<Text> }

pub fn Line.mistake(self, message: Str) -> Mistake { Mistake { line_number: @number, message } }

pub fn Line.is_row(self) -> Bool { @word[0] is '0'..='9' | '-' | '+' | '.' }

pub fn Line.phrase(self) -> Text {
  if @values.is_empty() { fail @mistake("`{@word}` needs some words after it") }
  @values.join(" ")
}

// Reads a name. Its unit is all that's inside the pair of parentheses that ends it, if one does.
pub fn Line.quantity(self) -> Quantity {
  phrase = @phrase()
  opening = last_pair_start(phrase) else return Quantity { name: phrase, unit: "" }
  Quantity { name: phrase[..opening].trim(), unit: phrase[opening + 1..phrase.size - 1].trim() }
}

// If the text ends with a parenthesis that closes another, returns where that one is.
fn last_pair_start(text: Str) -> Int? {
  if not text.ends_with(")") { return none }

  var depth = 0
  for at, byte in reverse text.bytes {
    if byte == ')' { depth += 1 }
    if byte == '(' { depth -= 1 }
    if depth == 0 { return at }
  }

  none
}

pub fn Line.read_amount(self, word: Str) -> Amount {
  if Amount.read(word) is some(amount) and -largest_amount <= amount <= largest_amount {
    return amount
  }

  fail @mistake("`{word}` isn't a number within a billion of zero, with at most 3 decimals")
}

pub fn Line.amounts(self) -> List<Amount> { @values.map(word => @read_amount(word)) }

pub fn Line.amount(self) -> Amount {
  [word] = @values else fail @mistake("`{@word}` takes one number")
  @read_amount(word)
}

// Returns the part before `word`, and the rest as if that word began a line of its own.
pub fn Line.cut(self, word: Str) -> (Line, Line?) {
  at = @values.find_where(value => value == word) else return (self, none)
  rest = Line { number: @number, word, values: copy @values[at + 1..] }
  (Line { ..self, values: copy @values[..at] }, rest)
}

pub data Section { first_line_number: Int, lines: List<Line> = [] }

pub fn Section.all(self, word: Str) -> List<Line> { @lines.filter(line => line.word == word) }

// Returns the line that begins with `word`, and fails if there's more than one.
pub fn Section.optional(self, word: Str) -> Line? {
  found = @all(word)
  if found.get(1) is some(second) { fail second.mistake("`{word}` is given twice") }
  found.first()
}

pub fn Section.required(self, word: Str) -> Line {
  @optional(word)
    else fail Mistake { line_number: @first_line_number, message: "`{word}` is missing" }
}

// Returns the lines above the first panel, and then a section for each panel.
pub fn read_sections(text: Str) -> List<Section> {
  var sections: List<Section> = [Section { first_line_number: 1 }]
  for index, written in text.trim_prefix("\u{feff}").lines() {
    words: List<Text> = written.words().map(word => copy word)
    if words.is_empty() or words[0].starts_with("#") { continue }
    line = Line { number: index + 1, word: words[0], values: copy words[1..] }
    if words.any(word => word.chars.any(is_unprintable)) {
      fail line.mistake("there's a character here that can't be printed")
    }

    if line.word == "panel" { sections.push(Section { first_line_number: line.number }) }
    sections[sections.size - 1].lines.push(line)
  }

  sections
}

// XML has no way to write the last two, even as escapes.
fn is_unprintable(char: Char) -> Bool {
  char.is_unsafe_to_print() or char is '\u{fffe}' | '\u{ffff}'
}
