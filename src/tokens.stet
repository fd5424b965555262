// Splits CSS into tokens, so that nothing inside a comment, a string or an escape is taken for
// punctuation.
import scan { Scanner }

// The texts have their escapes decoded.
pub type Kind =
  | space
  | name(Text)
  | id(Text)       // such as #intro
  | hash(Text)     // one that can't be an id, such as #00f
  | at_rule(Text)  // such as @media, in lower case
  | string(Text)
  | symbol(Char)
  | unclosed_string
  | html_comment_marker  // <!-- or -->
  | number(Text)
  | percentage(Text)
  | dimension(Text, unit: Text)  // The unit is in lower case.
  | unquoted_url

pub data Token { kind: Kind, source: Text, line: Int, follows_comment: Bool }

const whitespace = ascii_set(" \t\n\r\x0c")
const digits = ascii_set("0123456789")
const max_escape_digits = 6

fn is_name_start(byte: u8) -> Bool { byte.is_letter() or byte == '_' or byte >= 0x80 }

fn is_newline(byte: u8) -> Bool { byte is '\n' | '\r' | '\x0c' }

fn starts_escape(rest: [u8]) -> Bool { rest is ['\\', next, ..] and not is_newline(next) }

fn starts_word(rest: [u8]) -> Bool {
  first = rest.first() else return false
  is_name_start(first) or first.is_digit() or first == '-' or starts_escape(rest)
}

// Unlike other words, a name can't begin as a number does.
fn starts_name(rest: [u8]) -> Bool {
  if rest.starts_with("--") { return true }
  unsigned = rest.strip_prefix("-") else rest
  (unsigned.first() is some(first) and is_name_start(first)) or starts_escape(unsigned)
}

fn without_sign(rest: [u8]) -> [u8] {
  if rest is ['+' | '-', ..] { rest[1..] } else { rest }
}

fn starts_number(rest: [u8]) -> Bool {
  without_sign(rest) is ['0'..='9', ..] | ['.', '0'..='9', ..]
}

type Reader { css: Str, input: Scanner }

fn Reader.rest(self) -> [u8] { @css.bytes[@input.offset()..] }

// Reads what follows a backslash.
fn Reader.escape(edit self) -> Char {
  var code: u32 = 0, count = 0
  while count < max_escape_digits and @input.peek_byte()?.to_digit(16) is some(digit) {
    code = code * 16 + u32(digit)
    count += 1
    _ = @input.next()
  }

  // CSS reads an escape that stands for no character as the replacement character.
  if count == 0 { return @input.next() else '\u{fffd}' }
  if not @input.eat("\r\n") and @input.peek_byte() is some(byte) and whitespace.has(byte) {
    _ = @input.next()
  }

  if code == 0 { '\u{fffd}' } else { Char.of(code) else '\u{fffd}' }
}

fn Reader.word(edit self) -> Text {
  var word = ""
  while starts_word(@rest()) and @input.next() is some(char) {
    word.push_char(if char == '\\' { @escape() } else { char })
  }

  word
}

fn Reader.skip_signed_digits(edit self) {
  _ = @input.eat("+") or @input.eat("-")
  @input.skip_while(digits)
}

fn Reader.number(edit self) -> Kind {
  start = @input.offset()
  @skip_signed_digits()
  if @rest() is ['.', '0'..='9', ..] {
    _ = @input.next()
    @input.skip_while(digits)
  }

  if @rest() is ['e' | 'E', ..] and without_sign(@rest()[1..]) is ['0'..='9', ..] {
    _ = @input.next()
    @skip_signed_digits()
  }

  number = copy @css[start..@input.offset()]
  if starts_name(@rest()) { return :dimension(number, @word().lower_ascii()) }
  if @input.eat("%") { :percentage(number) } else { :number(number) }
}

// Reads what follows an opening quote.
fn Reader.string(edit self, quote: Char) -> Kind {
  var text = ""
  loop {
    if @input.peek_byte() is some(byte) and is_newline(byte) { return :unclosed_string }
    char = @input.next() else return :string(text)
    if char == quote { return :string(text) }
    if char != '\\' {
      text.push_char(char)
    } else if not (@input.eat("\r\n") or @input.eat("\n") or @input.eat("\r")) {
      text.push_char(@escape())
    }
  }
}

fn Reader.name_or_url(edit self) -> Kind {
  name = @word()
  is_unquoted_url = name.equals_no_case_ascii("url")
    and @rest().strip_prefix("(") is some(inside)
    and inside.trim_start() is not ['"' | '\'', ..]
  if not is_unquoted_url { return :name(name) }

  while @input.next() is some(char) and char != ')' {
    if char == '\\' { _ = @input.next() }
  }

  :unquoted_url
}

// Returns none at the end.
fn Reader.kind(edit self) -> Kind? {
  if not @input.eat_while(whitespace).is_empty() { return :space }
  if @input.eat("<!--") or @input.eat("-->") { return :html_comment_marker }
  if starts_name(@rest()) { return @name_or_url() }
  if starts_number(@rest()) { return @number() }
  char = try @input.next()
  match char {
    '"' | '\'' => @string(char)
    '#' if starts_name(@rest()) => :id(@word())
    '#' if starts_word(@rest()) => :hash(@word())
    '@' if starts_name(@rest()) => :at_rule(@word().lower_ascii())
    else => :symbol(char)
  }
}

// A line ends in LF, CR LF or CR.
fn line_ends(css: Str, start: Size, end: Size) -> Int {
  var count = 0
  for at in start..end {
    if css[at] == '\n' or (css[at] == '\r' and css.get(at + 1) != '\n') { count += 1 }
  }

  count
}

// Comments leave no token. `first_line` is the line of its file that `css` begins on. If its own
// line breaks aren't the file's, `breaks` has the positions of those that are, in order.
pub fn read(css: Str, first_line: Int = 1, breaks: [Size]? = none) -> List<Token> {
  var reader = Reader { css, input: scan.new(css) }, tokens = List<Token>(), line = first_line
  var follows_comment = false
  loop {
    start = reader.input.offset()
    if reader.input.eat("/*") {
      _ = reader.input.eat_until_text("*/")
      _ = reader.input.eat("*/")
      follows_comment = true
    } else {
      kind = reader.kind() else return tokens
      tokens.push(Token { kind, source: css[start..reader.input.offset()], line, follows_comment })
      follows_comment = false
    }

    end = reader.input.offset()
    line = match breaks {
      none => line + line_ends(css, start, end)
      some(positions) => first_line + positions.partition_point(at => at < end)
    }
  }
}

pub fn Token.is_symbol(self, char: Char) -> Bool { @kind is :symbol(own) and own == char }

pub fn trim(tokens: [Token]) -> [Token] {
  first = tokens.find_where(token => token.kind is not :space) else return tokens[..0]
  last = tokens.find_last_where(token => token.kind is not :space) else first
  tokens[first..last + 1]
}

// Writes the tokens on one line, without extra spaces. A comment is kept, emptied, only where
// nothing else parts two tokens.
pub fn text_of(tokens: [Token]) -> Text {
  var text = "", follows_space = true
  for token in trim(tokens) {
    if token.kind is not :space {
      if token.follows_comment and not follows_space { text.add("/**/") }
      text.add(token.source)
    } else if not follows_space {
      text.add(" ")
    }

    follows_space = token.kind is :space
  }

  text
}

// If the tokens are one name, returns it without its escapes and in lower case.
pub fn keyword_of(tokens: [Token]) -> Text? {
  [Token { kind: :name(name), .. }] = trim(tokens) else return none
  name.lower_ascii()
}

// Ignores case. `keywords` has spaces between them.
pub fn is_one_of(word: Str, keywords: Str) -> Bool {
  keywords.words().any(keyword => word.equals_no_case_ascii(keyword))
}

// Returns the position of the first token outside all brackets that `is_wanted`, or else the size.
pub fn find_outside(tokens: [Token], is_wanted: fn(Token) -> Bool) -> Size {
  var closers = List<Char>()
  for at, token in tokens {
    if closers.is_empty() and is_wanted(token) { return at }
    match token.kind {
      :symbol('(') => closers.push(')')
      :symbol('[') => closers.push(']')
      :symbol('{') => closers.push('}')
      :symbol(char) if closers.last() == char => _ = closers.pop()
      else => {}
    }
  }

  tokens.size
}

// A word of a value is one token, or a whole call such as `rgb(1 2 3)`.
fn first_word(tokens: [Token]) -> [Token] {
  if tokens is not [Token { kind: :name(_), .. }, Token { kind: :symbol('('), .. }, ..] {
    return tokens.first_items(1)
  }

  closer = 2 + find_outside(tokens[2..], token => token.is_symbol(')'))
  tokens.first_items(closer + 1)  // The end of a sheet closes a call.
}

// Returns what's left of a value without its first `count` words.
pub fn after_words(tokens: [Token], count: Int) -> [Token] {
  var rest = trim(tokens)
  for _ in 0..count { rest = trim(rest[first_word(rest).size..]) }
  rest
}

// The words needn't have spaces between them.
pub fn words_of(tokens: [Token]) -> List<Text> {
  var words = List<Text>(), rest = trim(tokens)
  while not rest.is_empty() {
    words.push(text_of(first_word(rest)))
    rest = after_words(rest, 1)
  }

  words
}

// Splits at the commas that are outside all brackets, and trims each part.
pub fn split_list(tokens: [Token]) -> List<[Token]> {
  var parts = List<[Token]>(), rest = tokens
  loop {
    end = find_outside(rest, token => token.is_symbol(','))
    parts.push(trim(rest[..end]))
    if end == rest.size { return parts }
    rest = rest[end + 1..]
  }
}

// Given what follows a `(`, returns the position of the `)` that closes it.
pub fn find_closer(tokens: [Token]) -> Size? {
  claim if result is some(at) { at < tokens.size }

  at = find_outside(tokens, token => token.is_symbol(')'))
  if at < tokens.size { at } else { none }
}
