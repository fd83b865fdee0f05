// Cuts a dump into statements, and those into tokens, without its comments, strings and bodies.
import scan { Scanner }
import unicode
import ../../share/words

// A bare word may be a keyword or a name, so it has both. A quoted name has no keyword, a sign has
// itself as its keyword, and a string has neither.
pub data Token { keyword: Text = "", name: Text? = none }

pub type Opener = quote | comment

// `line` is where it opens, counting from 1.
pub data Unclosed { opener: Opener, line: Int }

pub fn statements(sql: Str) -> List<List<Token>> {
  var reader = Reader { sql, scanner: scan.new(sql) }
  while reader.scanner.peek() is some(char) { reader.read_from(char) }
  reader.end_statement()
  take reader.finished
}

type Reader {
  sql: Str,
  scanner: Scanner,
  finished: List<List<Token>> = [],
  tokens: List<Token> = [],
  begins_line: Bool = true,
  follows_blank: Bool = true,

  // The square brackets of ARRAY[1, 2] don't quote a name.
  array_depth: Int = 0,

  // Only MySQL writes a name in backticks, and only there does a backslash escape in any string.
  is_mysql: Bool = false,
}

fn Reader.read_from(edit self, char: Char) {
  start = @scanner.offset()
  if is_blank(char) {
    if @scanner.eat_chars_while(is_blank).has('\n') { @begins_line = true }
    @follows_blank = true
    return
  }

  // MySQL has # comments, but elsewhere in a line that may be an operator or part of a name.
  if @scanner.eat("--") or (@begins_line and char == '#' and not @rest().starts_with("#>")) {
    _ = @scanner.eat_until('\n')
  } else if @scanner.eat("/*") {
    @skip_comment(start)
  } else if dollar_tag(@rest()) is some(tag) {
    _ = @scanner.eat(tag)
    _ = @scanner.eat_until_text(tag)
    if not @scanner.eat(tag) { fail @unclosed(:quote, start) }
    @tokens.push(Token {})
  } else if is_in_a_word(char) {
    @read_word()
  } else {
    _ = @scanner.eat("{char}")
    @read_after_sign(char, start)
  }

  (@begins_line, @follows_blank) = (false, false)
}

fn Reader.read_word(edit self) {
  word = Text(@scanner.eat_chars_while(is_in_a_word))
  keyword = word.upper_ascii()
  if keyword == "GO" and @begins_line and @rest().cut('\n').0.chars.all(is_blank) {
    @end_statement()
  } else {
    @tokens.push(Token { keyword, name: word })
  }
}

fn Reader.read_after_sign(edit self, sign: Char, start: Size) {
  previous = copy (@tokens.last() else Token {})
  match sign {
    ';' => @end_statement()
    '\'' => {
      has_escapes = @is_mysql or (previous.keyword == "E" and not @follows_blank)
      _ = @read_quoted(start, "'", has_escapes: has_escapes)
      @tokens.push(Token {})
    }
    '"' => @push_name(@read_quoted(start, "\"", has_escapes: @is_mysql))
    '`' => {
      @is_mysql = true
      @push_name(@read_quoted(start, "`"))
    }
    '[' if @array_depth > 0 or previous.keyword == "ARRAY" => {
      @array_depth += 1
      @tokens.push(Token { keyword: "(" })
    }
    ']' if @array_depth > 0 => {
      @array_depth -= 1
      @tokens.push(Token { keyword: ")" })
    }
    '[' => {
      // In a[b[1]] the two closing brackets aren't one that's doubled.
      is_subscript = not @follows_blank and (previous.name is not none or previous.keyword == ")")
      @push_name(@read_quoted(start, "]", may_double: not is_subscript))
    }
    else => @tokens.push(Token { keyword: "{sign}" })
  }
}

// Returns what's inside, in which a closer that's written twice is one.
fn Reader.read_quoted(
  edit self,
  start: Size,
  closer: Str,
  has_escapes: Bool = false,
  may_double: Bool = true,
) -> Text {
  var inside = ""
  loop {
    inside.add(@scanner.eat_chars_while(char => char != Char(closer[0]) and char != '\\'))
    if @scanner.eat("\\") {
      is_escape = has_escapes and (@scanner.eat("\\") or @scanner.eat(closer))
      inside.add(if is_escape { @scanner.text_since(@scanner.offset() - 1) } else { "\\" })
    } else if not @scanner.eat(closer) {
      fail @unclosed(:quote, start)
    } else if may_double and @scanner.eat(closer) {
      inside.add(closer)
    } else {
      return inside
    }
  }
}

// One comment may be inside another.
fn Reader.skip_comment(edit self, start: Size) {
  var depth = 1
  while depth > 0 {
    _ = @scanner.eat_until_one_of(comment_signs)
    if @scanner.eat("*/") {
      depth -= 1
    } else if @scanner.eat("/*") {
      depth += 1
    } else if not (@scanner.eat("*") or @scanner.eat("/")) {
      fail @unclosed(:comment, start)
    }
  }
}

const comment_signs = ascii_set("*/")

// The $$ or $tag$ that the text begins with. $1 is a parameter.
fn dollar_tag(text: Str) -> Text? {
  rest = try text.strip_prefix("$")
  (tag, after) = unicode.split_prefix_where(rest, char => char != '$' and words.is_word_char(char))
  if not after.starts_with("$") or tag.bytes.first()?.is_digit() == true { return none }
  "${tag}$"
}

// A file may begin with a byte order mark.
fn is_blank(char: Char) -> Bool { char.is_space() or char is '\u{a0}' | '\u{feff}' }

// A name may have a #, as #tmp and order# do.
fn is_in_a_word(char: Char) -> Bool { char == '#' or words.is_word_char(char) }

fn Reader.rest(self) -> Str { @sql[@scanner.offset()..] }

fn Reader.push_name(edit self, take name: Text) { @tokens.push(Token { name }) }

fn Reader.end_statement(edit self) {
  if not @tokens.is_empty() { @finished.push(replace(edit @tokens, [])) }
  @array_depth = 0
}

fn Reader.unclosed(self, opener: Opener, start: Size) -> Unclosed {
  Unclosed { opener, line: scan.position(@sql, start).line }
}
