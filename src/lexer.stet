// Splits a program's text into tokens.
import scan

// The bytes of the source that something came from.
pub data Span { start: Size, end: Size }

// The span of an expression that isn't spelled out in the source.
pub const nowhere = Span { start: 0, end: 0 }

pub data SyntaxError { message: Text, at: Size }

pub data Token { kind: TokenKind, span: Span }

// A `mark` is a keyword or punctuation.
pub type TokenKind = name(Text) | digits(Text) | text(Text) | mark(Text) | end

const keywords: List<Text> = [
  "def", "let", "in", "if", "then", "else", "and", "or", "true", "false",
]

// A longer mark has to come before any that it starts with.
const punctuation: List<Text> = [
  "==", "!=", "<=", ">=", "::", "<", ">", "=", "+", "-", "*", "/", "%", "(", ")", "[", "]", ",",
]

const word_bytes = ascii_set_where(byte => byte is 'a'..='z' | 'A'..='Z' | '0'..='9' | '_')

// The last token is always `end`.
pub fn tokens(source: Str) -> List<Token> {
  var input = scan.new(source, scan.Comments { line: "#" }), found = List<Token>()
  while input.skip_to_token() is not none {
    start = input.offset()
    kind = next_token(edit input)
    found.push(Token { kind, span: Span { start, end: input.offset() } })
  }

  // Something that's missing at the end is reported just after the last token.
  end = found.last()?.span.end else 0
  found.push(Token { kind: :end, span: Span { start: end, end } })
  found
}

fn next_token(edit input: scan.Scanner) -> TokenKind {
  at = input.offset()
  if input.eat("\"") { return :text(rest_of_text(edit input, at)) }
  for mark in punctuation {
    if input.eat(mark) { return :mark(mark) }
  }

  word = input.eat_while(word_bytes)
  first = word.get(0) else fail SyntaxError { message: "unexpected character", at }
  if not first.is_digit() {
    return if keywords.has(word) { :mark(word) } else { :name(word) }
  }

  if not word.bytes.all(byte => byte.is_digit()) {
    fail SyntaxError { message: "a name can't start with a digit", at }
  }

  :digits(word)
}

// Control characters are refused, so that every text can be printed as it was read.
fn rest_of_text(edit input: scan.Scanner, start: Size) -> Text {
  var contents = ""
  loop {
    contents.add(input.eat_chars_while(c => c is not '"' | '\\' and not c.is_unsafe_to_print()))
    at = input.offset()
    if input.eat("\"") { return contents }
    if input.eat("\\") {
      contents.add(escaped(edit input) else fail SyntaxError { message: "unknown escape", at })
    } else if input.peek_byte() is none | some('\n' | '\r') {
      fail SyntaxError { message: "this text has no closing quote", at: start }
    } else {
      fail SyntaxError { message: "a text can't hold a control character", at }
    }
  }
}

fn escaped(edit input: scan.Scanner) -> Text? {
  if input.eat("n") { return "\n" }
  if input.eat("t") { return "\t" }
  if input.eat("\"") { return "\"" }
  if input.eat("\\") { return "\\" }
  none
}
