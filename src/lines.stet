// Splits the lines of a menu file or a profile into words, "quoted names" and symbols.
import scan

const blanks = ascii_set(" \t")
const word_bytes = ascii_set_where(c => c is 'a'..='z' | 'A'..='Z' | '0'..='9' | '_' | '-' | '+')

// An editor may start a new line at any of these, so a comment mustn't run on past one.
const other_line_breaks: List<Text> = ["\r", "\u{b}", "\u{c}", "\u{85}", "\u{2028}", "\u{2029}"]

// A symbol comes before any shorter one that it starts with.
const symbols: List<Text> = ["==", "!=", "<=", ">=", "..", "=", "<", ">", "(", ")"]

pub data Mistake { line_number: Int, message: Text }

type Kind = word | quoted | symbol
type Token { kind: Kind, text: Str, start: Size, end: Size }

// A line's tokens, which are consumed from left to right.
pub type Line { pub readonly number: Int, text: Str, tokens: List<Token>, next: Size = 0 }

// Returns the lines that have more than blanks and a comment.
pub fn split(text: Str) -> List<Line> {
  var lines = List<Line>()
  for index, line_text in text.trim_prefix("\u{feff}").lines() {
    tokens = tokenize(line_text, index + 1)
    if not tokens.is_empty() {
      lines.push(Line { number: index + 1, text: line_text, tokens })
    }
  }

  lines
}

fn tokenize(text: Str, line_number: Int) -> List<Token> {
  if other_line_breaks.any(line_break => text.contains(line_break)) {
    fail Mistake { line_number, message: "a line has to end in LF or CR LF" }
  }

  var input = scan.new(text), tokens = List<Token>()
  loop {
    input.skip_while(blanks)
    if input.is_at_end() { return tokens }
    start = input.offset()
    if input.eat("#") {
      if start == 0 or blanks.has(text[start - 1]) { return tokens }
      message = "put a name with a # in quotes, or add a space before a comment"
      fail Mistake { line_number, message }
    }

    if input.eat("\"") {
      name = input.eat_chars_while(c => c != '"' and not c.is_unsafe_to_print())
      if name.is_empty() or not input.eat("\"") {
        fail Mistake { line_number, message: "expected a printable name and a closing quote" }
      }

      tokens.push(Token { kind: :quoted, text: name, start, end: input.offset() })
    } else if symbols.any(symbol => input.eat(symbol)) {
      tokens.push(Token {
        kind: :symbol,
        text: input.text_since(start),
        start,
        end: input.offset(),
      })
    } else {
      word = input.eat_while(word_bytes)
      if word.is_empty() {
        fail Mistake { line_number, message: "put a name with other characters in quotes" }
      }

      tokens.push(Token { kind: :word, text: word, start, end: input.offset() })
    }
  }
}

// Reads a number in decimal, or in hexadecimal after 0x.
pub fn parse_number(text: Str) -> u64? {
  digits = text.strip_prefix("0x") else return text.to_u64()
  digits.bytes.parse_digits_u64(16)
}

pub fn Line.mistake(self, take message: Text) -> Mistake {
  Mistake { line_number: @number, message }
}

// Returns a mistake that says what should have come next.
pub fn Line.expected(self, what: Str) -> Mistake {
  token = @tokens.get(@next) else return @mistake("expected {what} at the end of the line")
  @mistake("expected {what}, but found {@text[token.start..token.end]}")
}

// Whether this keyword or symbol comes next. A name in quotes is never a keyword.
pub fn Line.has_next(self, text: Str) -> Bool {
  @tokens.get(@next) is some(token) and token.kind != :quoted and token.text == text
}

// Consumes a keyword or a symbol if it comes next.
pub fn Line.eat(edit self, text: Str) -> Bool {
  is_next = @has_next(text)
  if is_next { @next += 1 }
  is_next
}

// Whether the token after the next one is this symbol.
pub fn Line.has_second(self, symbol: Str) -> Bool {
  @tokens.get(@next + 1) is some(token) and token.kind == :symbol and token.text == symbol
}

pub fn Line.demand(edit self, text: Str) {
  if not @eat(text) { fail @expected("`{text}`") }
}

pub fn Line.demand_end(self) {
  if @next < @tokens.size { fail @expected("the end of the line") }
}

pub fn Line.read_name(edit self, what: Str) -> Text {
  token = @tokens.get(@next) else fail @expected(what)
  if token.kind == :symbol { fail @expected(what) }
  @next += 1
  token.text
}

pub fn Line.read_number(edit self, what: Str, low: u64, high: u64) -> u64 {
  claim if succeeds { low <= result <= high }

  if @tokens.get(@next) is some(token)
      and token.kind == :word
      and parse_number(token.text) is some(number)
      and low <= number <= high {
    @next += 1
    return number
  }

  fail @expected("{what} from {low} to {high}")
}

pub fn Line.position(self) -> Size { @next }

// Returns what has been consumed since that position, as it was written.
pub fn Line.text_since(self, position: Size) -> Text {
  if position == @next { return "" }
  @text[@tokens[position].start..@tokens[@next - 1].end]
}
