// Splits a model's text into statements, and reads a statement a token at a time.
import scan

// What's wrong with a model, and the byte at which it was noticed.
pub data Mistake { offset: Size, message: Text }

pub data Token { text: Str, offset: Size, line: Int }

pub fn Token.mistake(self, take message: Text) -> Mistake { Mistake { offset: @offset, message } }

// The words that start a statement. An edge starts with a name and an arrow instead.
const starters: List<Text> = ["signal", "const", "var", "machine", "clock", "state", "limit", "}"]

const keywords: List<Text> = [
  "while", "when", "send", "receive", "reset", "set", "and", "or", "not", "never", "after",
  "expect", "within", "before",
]

// A symbol comes before any shorter one that it starts with.
const symbols: List<Text> = [
  "->",
  "..",
  "<=",
  ">=",
  "==",
  "!=",
  "<",
  ">",
  "=",
  "+",
  "-",
  "(",
  ")",
  "\{",
  "}",
  ",",
  ":",
  ".",
]

const word_bytes = ascii_set_where(c => c is 'a'..='z' | 'A'..='Z' | '0'..='9' | '_')

pub fn Token.is_number(self) -> Bool { @text.get(0) is some('0'..='9') }

pub fn Token.is_name(self) -> Bool {
  @text.get(0) is some('a'..='z' | 'A'..='Z' | '_')
    and not starters.has(@text)
    and not keywords.has(@text)
}

// Only some editors end a line at these, so it's unclear whether a comment goes on after one.
const unclear_breaks: List<Text> = ["\r", "\u{b}", "\u{c}", "\u{85}", "\u{2028}", "\u{2029}"]

fn check_comments(text: Str) {
  var start = 0
  for line in text.split('\n') {
    if line.find('#') is some(hash) {
      comment = line[hash..].trim_end()
      if unclear_breaks.filter_map(each => comment.find_bytes(each)).min() is some(at) {
        message = "a comment has to end in LF or CR LF, and not in this line break"
        fail Mistake { offset: start + hash + at, message }
      }
    }

    start += line.size + 1
  }
}

fn split_tokens(text: Str) -> List<Token> {
  check_comments(text)
  lines = scan.LineIndex.new(text)
  var input = scan.new(text, scan.Comments { line: "#" }), tokens = List<Token>()
  _ = input.eat("\u{feff}")
  while input.skip_to_token() is some(first) {
    offset = input.offset()
    if word_bytes.has(first) {
      input.skip_while(word_bytes)
      has_fraction = first.is_digit() and not input.rest.starts_with("..") and input.eat(".")
      if has_fraction { input.skip_while(word_bytes) }
    } else if symbols.first_where(symbol => input.rest.starts_with(symbol)) is some(symbol) {
      _ = input.eat(symbol)
    } else {
      fail Mistake { offset, message: "this character can't be used in a model" }
    }

    tokens.push(Token { text: text[offset..input.offset()], offset, line: lines.line_at(offset) })
  }

  tokens
}

// The tokens of one statement, and how many of them have been read.
pub type Statement { tokens: List<Token>, position: Size = 0 } where tokens.size > 0

pub fn split_statements(text: Str) -> List<Statement> {
  tokens = split_tokens(text)
  var statements = List<Statement>(), start = 0
  for end in 1..=tokens.size {
    is_at_next = end == tokens.size
      or starters.has(tokens[end].text)
      or (end + 1 < tokens.size and tokens[end + 1].text == "->")
    if is_at_next {
      statements.push(Statement { tokens: copy tokens[start..end] })
      start = end
    }
  }

  statements
}

pub fn Statement.is_edge(self) -> Bool { @tokens.size > 1 and @tokens[1].text == "->" }

pub fn Statement.is_finished(self) -> Bool { @position == @tokens.size }

// The next token. At the end, that's an empty one just after the last.
pub fn Statement.peek(self) -> Token {
  if not @is_finished() { return @tokens[@position] }
  last = @tokens[@tokens.size - 1]
  Token { text: "", offset: last.offset + last.text.size, line: last.line }
}

pub fn Statement.next(edit self) -> Token {
  token = @peek()
  if not @is_finished() { @position += 1 }
  token
}

// Reads the next token if it's this one.
pub fn Statement.eat(edit self, text: Str) -> Bool {
  if @peek().text != text { return false }
  _ = @next()
  true
}

pub fn Statement.expected(self, what: Str) -> Mistake {
  token = @peek()
  token.mistake(
    if @is_finished() { "expected {what}" } else { "expected {what}, not '{token.text}'" }
  )
}

pub fn Statement.skip(edit self, text: Str) {
  if not @eat(text) { fail @expected("'{text}'") }
}

pub fn Statement.name(edit self) -> Token {
  if not @peek().is_name() { fail @expected("a name") }
  @next()
}

pub fn Statement.finish(self) {
  if not @is_finished() { fail @peek().mistake("unexpected '{@peek().text}'") }
}

fn outline(text: Str) -> List<Text> {
  split_statements(text).map(statement => statement.tokens.map(token => token.text).join(" "))
}

test "statements are split at their first words, wherever the lines break" {
  expect outline("") == []
  expect outline("var n: 0..4=0 # cups\nmachine M \{ state a a->a\n when M.t<=1.5s }")
    == ["var n : 0 .. 4 = 0", "machine M \{", "state a", "a -> a when M . t <= 1.5s", "}"]
}

expect outline("state é") fails Mistake { offset: 6, .. }
