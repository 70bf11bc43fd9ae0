fn texts(text: Str) -> List<Text> {
  split(text).map(line => line.tokens.map(token => token.text).join("|"))
}

test "words, symbols and quoted names need no blanks between them" {
  expect texts(`a<=1..2 (b-c!="Wi-Fi #2")`) == ["a|<=|1|..|2|(|b-c|!=|Wi-Fi #2|)"]
}

test "comments, blank lines, CR LF and a byte-order mark are skipped" {
  var lines = split("\u{feff}# top\r\n\r\n a = 1 # why\r\n")
  expect lines.size == 1 and lines[0].number == 3
  for word in ["a", "=", "1"] { lines[0].demand(word) }
  lines[0].demand_end()
  expect lines[0].text_since(0) == "a = 1"
}

test "a comment that ends in a lone CR doesn't swallow the next line" {
  expect split("size 1\n# fuses\rtoggle Fuse at 0 locked") fails Mistake {
    line_number: 2,
    message: "a line has to end in LF or CR LF",
  }
}

test "however its lines end, a file is refused or read in full" {
  // These are all of Unicode's line breaks.
  endings = ["\n", "\r\n", "\r", "\u{b}", "\u{c}", "\u{85}", "\u{2028}", "\u{2029}"]
  contents = ["", "# note", "a = 1", "a = 1 # note", `"a#" = 1`]
  lines = [each(contents), each(contents), "b = 2"]
  found = texts("{lines[0]}{each(endings)}{lines[1]}{each(endings)}{lines[2]}") catch _ { return }
  expect found == texts(lines.join("\n"))
}

// Returns the line up to its comment, or none if a # before that is outside quotes.
fn without_comment(line: Str) -> Str? {
  for at, byte in line.bytes {
    is_quoted = line[..at].count("\"") % 2 == 1
    if byte != '#' or is_quoted { continue }
    return if at == 0 or line[at - 1] is ' ' | '\t' { line[..at] } else { none }
  }

  line
}

fn texts_unless_refused(text: Str) -> List<Text>? {
  texts(text) catch _ { return none }
}

test "a line is read in full, up to a # that starts it or follows a blank, or else is refused" {
  var lines: List<Text> = [""]
  for _ in 0..6 {
    lines = lines.flat_map(line => ["a", "=", "\"", "#", " ", "\t"].map(next => "{line}{next}"))
    for line in lines {
      found = texts_unless_refused(line)
      if without_comment(line) is some(code) {
        expect found == texts_unless_refused(code)
        if found is some(tokens) { expect tokens.join("").count("#") == code.count("#") }
      } else {
        expect found is none
      }
    }
  }
}

test "a name in quotes isn't a keyword" {
  var line = copy split(`"end" end`)[0]
  expect not line.eat("end")
  expect line.read_name("a name") == "end"
  expect line.eat("end")
}

test "a bad token is refused, with its line" {
  bad = each(`"open`, `""`, "\"a\u{1b}b\"", "é", "a ! b", "1.5")
  expect split("fine\n{bad}") fails Mistake { line_number: 2, .. }
}

test "numbers are decimal or hexadecimal, and have up to 64 bits" {
  expect parse_number("010") == 10 and parse_number("0x1F") == 31
  expect parse_number("0xffffffffffffffff") == u64.max_value()
  expect parse_number(each("", "0x", "-1", "+1", "1f", "18446744073709551616")) is none
  expect parse_number("0x10000000000000000") is none
}

test "a number outside its range is refused" {
  var line = copy split("8")[0]
  expect line.read_number("a bit", 0, 7) fails Mistake {
    message: "expected a bit from 0 to 7, but found 8",
    ..,
  }
}
