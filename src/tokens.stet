// Splits a statement into tokens. Every library's spelling of a word gives the same kind of token,
// so one grammar reads all the styles.
import scan
import ./calendar { Period, period_named }
import ./mistake { Mistake, StrayWords }

pub table Kind | description: Str {
  number       | "a number"
  volume       | "a volume, such as v.7"
  issue        | "an issue, such as no.3"
  series       | "the word 'series'"
  new_word     | "the word 'new'"
  old_word     | "the word 'old'"
  of           | "the word 'of'"
  to           | "a hyphen"
  lacking      | "the word 'lacking'"
  period       | "a month or a season"
  slash        | "a slash"
  colon        | "a colon"
  comma        | "a comma"
  semicolon    | "a semicolon"
  parentheses  | "years or dates in parentheses"
  note         | "a note in square brackets"
  end          | "a comma or the end of the line"
}

// The `text` of a note or of parentheses is what's inside them. `rest` is the line from the token
// on.
type Token { kind: Kind, text: Str, rest: Str }

pub type Tokens { all: List<Token>, pub next: Size = 0 }

const digits = ascii_set("0123456789")
const letters = ascii_set_where(c => c is 'a'..='z' | 'A'..='Z')

table kind_of(spelling: Str) -> Kind? {
  "v" or "vol" or "vols" or "volume" or "volumes" => :volume
  "no" or "nos" or "number" or "numbers" or "issue" or "issues" => :issue
  "s" or "ser" or "series" => :series
  "n" or "new"             => :new_word
  "o" or "old"             => :old_word
  "of"                     => :of
  "to" or "-" or "–"       => :to
  "lacking" or "lacks"     => :lacking
  "/"                      => :slash
  ":"                      => :colon
  ","                      => :comma
  ";"                      => :semicolon
  else                     => none
}

pub fn Tokens.new(line: Str) -> Tokens {
  var scanner = scan.new(line), all = List<Token>()
  while scanner.skip_to_token() is some(first) {
    rest = line[scanner.offset()..]
    kind = skip_token(edit scanner, first)
    spelling = rest[..rest.size - scanner.remaining()]
    text = if kind is :note | :parentheses {
      spelling[1..spelling.size - 1].trim()
    } else {
      spelling
    }

    all.push(Token { kind, text, rest })
  }

  Tokens { all }
}

fn skip_token(edit scanner: scan.Scanner, first: u8) -> Kind {
  match first {
    '0'..='9' => {
      scanner.skip_while(digits)
      :number
    }
    '[' => {
      skip_brackets(edit scanner, "[", "]")
      :note
    }
    '(' => {
      skip_brackets(edit scanner, "(", ")")
      :parentheses
    }
    else => skip_word_or_mark(edit scanner)
  }
}

fn skip_brackets(edit scanner: scan.Scanner, open: Str, close: Str) {
  _ = scanner.eat(open)

  // A second opening bracket means that this one was left open, and would swallow some ranges.
  is_reopened = scanner.eat_until_text(close).contains(open)
  if is_reopened or not scanner.eat(close) { fail Mistake("a '{open}' has no '{close}'") }
}

fn skip_word_or_mark(edit scanner: scan.Scanner) -> Kind {
  start = scanner.offset()
  is_word = not scanner.eat_while(letters).is_empty()
  if not is_word { _ = scanner.next() }
  spelling = scanner.text_since(start)
  lower = spelling.lower_ascii()
  kind = kind_of(lower)
    else period_named(lower).map(_ => Kind.period)
    else fail StrayWords { reason: "can't understand '{spelling}'" }
  if is_word { _ = scanner.eat(".") }
  kind
}

// `offset` counts from the next token, so -1 is the last one that was consumed.
pub fn Tokens.peek(self, offset: Int = 0) -> Kind { @all.get(@next + offset)?.kind else :end }
pub fn Tokens.text_at(self, offset: Int) -> Str { @all[@next + offset].text }

// Consumes the next token if it's of this kind.
pub fn Tokens.eat(edit self, kind: Kind) -> Bool {
  is_next = @peek() == kind
  if is_next { @next += 1 }
  is_next
}

// Consumes the next token, which has to be of this kind, and returns its text.
pub fn Tokens.demand(edit self, kind: Kind) -> Text {
  if @peek() != kind { fail @expected(kind) }
  token = @all.get(@next) else return ""
  @next += 1
  token.text
}

pub fn Tokens.number(edit self) -> Size { parse_number(@demand(:number)) }

pub fn Tokens.period(edit self) -> Period {
  period_named(@demand(:period).trim_suffix(".").lower_ascii()) else panic("the token is a name")
}

pub fn Tokens.expected(self, kind: Kind) -> Mistake {
  token = @all.get(@next) else return Mistake("expected {kind.description}, but the line ends")
  Mistake("expected {kind.description}, but found '{token.rest.first_chars(24)}'")
}

pub fn parse_number(text: Str) -> Size {
  number = text.parse_digits(10) else fail Mistake("can't read '{text}' as a number")
  Size.of(number) else fail Mistake("{text} is too large")
}
