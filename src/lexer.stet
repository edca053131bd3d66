// Splits one of an app's files into tokens.
import scan
import ./source { Mistake, Position }

pub type Kind = word | literal | symbol | end

// A string's text includes its quotes, so it never equals a word or a symbol.
pub data Token { kind: Kind, text: Str, at: Position }

const digits = ascii_set("0123456789")
const word_bytes = ascii_set_where(c => c is 'a'..='z' | 'A'..='Z' | '0'..='9' | '_')
const blanks = ascii_set(" \t")
const symbols = ascii_set("\{}(),;.=")
const byte_order_mark = "\u{feff}"

// Returns the file's tokens. The last one, and only that one, has the kind `end`.
pub fn tokens(text: Str, file: Size) -> List<Token> {
  var input = scan.new(text.trim_prefix(byte_order_mark)), found = List<Token>()
  var at = Position { file, line: 1, column: 1 }
  while not input.is_at_end() {
    if input.eat("\n") or input.eat("\r\n") {
      at = Position { file, line: at.line + 1, column: 1 }
      continue
    }

    start = input.offset()
    kind = eat_piece(edit input, at)
    piece = input.text_since(start)
    if kind is some(token_kind) { found.push(Token { kind: token_kind, text: piece, at }) }
    at.column += piece.char_count()
  }

  found.push(Token { kind: :end, text: "", at })
  found
}

// Consumes a token and returns its kind, or consumes blanks or a comment and returns none.
fn eat_piece(edit input: scan.Scanner, at: Position) -> Kind? {
  if not input.eat_while(blanks).is_empty() { return none }

  if input.eat("//") {
    _ = input.eat_chars_while(is_plain)
    return none
  }

  if not input.eat_while(digits).is_empty() { return :literal }
  if not input.eat_while(word_bytes).is_empty() { return :word }

  first = input.next() else panic("the caller has checked that input is left")
  if first == '"' {
    eat_rest_of_string(edit input, at)
    return :literal
  }

  if u8.of(Int(first)) is some(byte) and symbols.has(byte) { return :symbol }
  fail Mistake { at, message: "unexpected character {describe(first)}" }
}

fn eat_rest_of_string(edit input: scan.Scanner, opened_at: Position) {
  while not input.eat("\"") {
    _ = input.eat("\\")
    if input.peek() is none | some('\n' | '\r') {
      fail Mistake { at: opened_at, message: "this string isn't closed on its line" }
    }

    if input.peek() is some(character) and not is_plain(character) { return }
    _ = input.next()
  }
}

// Whether a comment or a string may have this character. The others can break, erase or reorder the
// line that a reviewer sees, and so disguise code. A comment or a string stops at one, and unless
// it's a line end, it's then refused as it is anywhere else.
fn is_plain(character: Char) -> Bool {
  match character {
    '\t' => true
    '\u{0}'..='\u{1f}' | '\u{7f}'..='\u{9f}' => false           // control characters
    '\u{2028}' | '\u{2029}' => false                            // line and paragraph separators
    '\u{202a}'..='\u{202e}' | '\u{2066}'..='\u{2069}' => false  // changes of direction
    else => true
  }
}

fn describe(character: Char) -> Text {
  if character is '!'..='~' { "`{character}`" } else { "U+{Int(character).hex(4).upper_ascii()}" }
}
