// Splits a script into tokens.
import scan
import ./mistake { Mistake }

pub type Kind = number(Int) | name | keyword | symbol | quoted(Text) | line_end | end

// `text` is the token as it's written, and `at` is its byte offset.
pub data Token { kind: Kind, text: Text, at: Size }

const digits = ascii_set("0123456789")
const blanks = ascii_set(" \t")

const keywords: List<Text> = [
  "and", "as", "compare", "count", "d", "define", "drop", "else", "explode", "for", "given",
  "highest", "if", "keep", "lowest", "no", "not", "or", "repeat", "reroll", "return", "show",
  "while", "yes",
]

// A symbol comes before any other that it starts with.
const symbols: List<Text> =
  "== != <= >= += -= = < > + - * / % ( ) [ ] \{ } ,".words().map(s => copy s)

// The last token is always `:end`. A line feed ends a line, except inside ( ) or [ ].
pub fn split(source: Str) -> List<Token> {
  var input = scan.new(source), tokens = List<Token>(), open_brackets = 0
  loop {
    input.skip_while(blanks)
    if input.eat("#") { _ = input.eat_until('\n') }
    if open_brackets > 0 and input.eat("\n") { continue }

    at = input.offset()
    kind = read_token(edit input)
    text = input.text_since(at)
    if text is "(" | "[" { open_brackets += 1 }
    if text is ")" | "]" { open_brackets -= 1 }
    tokens.push(Token { kind, text, at })
    if kind is :end { return tokens }
  }
}

fn read_token(edit input: scan.Scanner) -> Kind {
  at = input.offset()
  next = input.peek() else return :end
  if input.eat("\n") or input.eat(";") { return :line_end }
  if next.is_digit() {
    number = input.eat_while(digits).to_int()
      else fail Mistake { at, message: "this number is too large" }
    return :number(number)
  }

  if next == '"' { return :quoted(read_quoted(edit input)) }
  if next is 'a'..='z' | 'A'..='Z' | '_' { return read_word(edit input) }
  for symbol in symbols {
    if input.eat(symbol) { return :symbol }
  }

  fail Mistake { at, message: "this character has no meaning here" }
}

const word_letters = ascii_set_where(c => c is 'a'..='z' | 'A'..='Z' | '0'..='9' | '_')

// `d20` is two tokens, the keyword `d` and a number, so this reads only its `d`.
fn read_word(edit input: scan.Scanner) -> Kind {
  word = input.rest[..input.rest.skip(0, word_letters)]
  is_die = word.starts_with("d") and word.skip(1, digits) == word.size
  _ = input.eat(if is_die { "d" } else { word })
  if is_die or keywords.has(word) { :keyword } else { :name }
}

// Quoted text is printed as it is, so it may hold nothing that a terminal would act on.
fn read_quoted(edit input: scan.Scanner) -> Text {
  at = input.offset()
  _ = input.eat("\"")
  text = input.eat_chars_while(c => c != '"' and not c.is_unsafe_to_print() and c >= ' ')
  if input.eat("\"") { return text }
  if input.peek() is none | some('\n') {
    fail Mistake { at, message: "this quote isn't closed on its line" }
  }

  fail Mistake { at: input.offset(), message: "quotes can't hold a control character" }
}
