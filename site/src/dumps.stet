// Finds the names that a schema dump defines. It runs in the browser, so a dump is never sent.
import ../../share/names { Kind }
import ../../share/signs
import ./sql_tokens { Token }
import ./typed_names { TypedName }

pub data Reading {
  // They're in the dump's order, and a repeat keeps its first kind. Some may not be usable.
  names: List<TypedName>,

  // The tables whose CREATE TABLE gave no column. One is none if its name wasn't read either.
  without_columns: List<Text?>,
}

pub fn read(sql: Str) -> Reading {
  var found = List<TypedName>(), without_columns = Set<Text?>()
  for tokens in sql_tokens.statements(sql) {
    // GRANT CREATE TABLE TO ann makes nothing.
    if tokens[0].keyword is "GRANT" | "REVOKE" | "DENY" | "SHOW" { continue }
    var parser = Parser { tokens }
    parser.read_statement()
    found.extend(parser.found)
    for name in parser.without_columns { without_columns.add(name) }
  }

  Reading { names: typed_names.without_repeats(found), without_columns: without_columns.keys() }
}

type Parser {
  tokens: [Token],
  at: Int = 0,
  found: List<TypedName> = [],
  without_columns: List<Text?> = [],
}

// A CREATE counts anywhere, since a psql command or an IF may come before it with no semicolon.
fn Parser.read_statement(edit self) {
  while @at < @tokens.size {
    match @next() {
      "CREATE" => @read_created()
      "ADD" => if @eat("COLUMN") { @read_added_columns() }
      "CONSTRAINT" => @read_constraint_name()
      else => {}
    }
  }
}

// Whatever comes before the kind of thing is an extra, such as OR REPLACE or DEFINER = root.
fn Parser.read_created(edit self) {
  while @at < @tokens.size and not ends_extras(@peek()) {
    keyword = @next()
    kind = kind_made_by(keyword) else continue
    _ = @eat("CONCURRENTLY") or (keyword == "SCHEMA" and @eat("AUTHORIZATION"))
    if keyword == "INDEX" and @peek() == "ON" { return }
    if keyword == "TABLE" { @read_table() } else { @read_name(kind) }
    return
  }
}

table kind_made_by(keyword: Str) -> Kind? {
  "TABLE" or "VIEW"                           => :of_table
  "INDEX" or "SEQUENCE" or "SCHEMA" or "TYPE" => :other
  "FUNCTION" or "PROCEDURE" or "PROC" or "TRIGGER" => :other
  else                                        => none
}

// These show that something else is being made, as in CREATE PUBLICATION p FOR TABLE t.
fn ends_extras(keyword: Str) -> Bool {
  keyword is "(" | "AS" | "FOR" | "FROM" | "ON" | "TO" | "WITH" | "CREATE"
    or keyword is "ACCESS" | "DATABASE" | "DOMAIN" | "EXTENSION" | "ROLE" | "USER"
}

fn Parser.read_table(edit self) {
  start = @found.size
  @read_name(:of_table)
  name = copy @found[start..].last()?.text
  @skip_table_options()

  // MySQL lets a query in brackets follow with no AS.
  if @eat("(") and @peek() != "SELECT" { @read_items() }
  if not @found[start..].any(it => it.kind is :of_column) { @without_columns.push(name) }
}

// Only forms that are known are passed over. Other brackets may hold anything, and a false column
// would keep the customer from being told that the real ones are missing.
fn Parser.skip_table_options(edit self) {
  if @peek() == "CLUSTER" and @peek(1) == "BY" {
    // Snowflake has CLUSTER BY LINEAR(a, f(b)).
    @at += 2
    _ = @eat("LINEAR")
    var depth = if @eat("(") { 1 } else { 0 }
    while depth > 0 and @has_more_of_table() {
      match @next() {
        "(" => depth += 1
        ")" => depth -= 1
        else => {}
      }
    }
  } else if @peek() == "ON" and @peek(1) == "CLUSTER" {
    // ClickHouse names the cluster, by a word or a string.
    @at += 2
    if @has_more_of_table() { @at += 1 }
  } else if @eat(",") {
    // Teradata has a list of options, such as NO FALLBACK.
    while @has_more_of_table() and @peek() is not "(" | "AS" | "SELECT" | "USING" { @at += 1 }
  }
}

fn Parser.has_more_of_table(self) -> Bool { @at < @tokens.size and @peek() != "CREATE" }

// MySQL may put several in brackets.
fn Parser.read_added_columns(edit self) {
  @skip_if_exists()
  if @eat("(") { @read_items() } else { @read_name(:of_column) }
}

// Reads what's in the brackets round a table's columns, and the one that closes them.
fn Parser.read_items(edit self) {
  loop {
    is_column = not begins_constraint(@peek())
    if is_column { @read_name(:of_column) }
    var depth = 0
    loop {
      if @at == @tokens.size { return }
      match @next() {
        "," if depth == 0 => break
        ")" if depth == 0 => return
        "(" => depth += 1
        ")" => depth -= 1
        "CONSTRAINT" => @read_constraint_name()
        "USING" => _ = @eat("INDEX")  // What follows are its options, as in USING INDEX TABLESPACE.
        "KEY" | "INDEX" if depth == 0 and not is_column => @read_index_name()
        else => {}
      }
    }
  }
}

fn begins_constraint(keyword: Str) -> Bool {
  keyword is "CONSTRAINT" | "PRIMARY" | "FOREIGN" | "UNIQUE" | "CHECK" | "EXCLUDE" | "FULLTEXT"
    or keyword is "LIKE" | "KEY" | "INDEX"
}

// MySQL lets the name be left out.
fn Parser.read_constraint_name(edit self) {
  if @peek() is not "PRIMARY" | "FOREIGN" | "UNIQUE" | "CHECK" { @read_name(:other) }
}

fn Parser.read_index_name(edit self) {
  if @peek() is not "CLUSTERED" | "NONCLUSTERED" | "USING" { @read_name(:other) }
}

// Reads a name and its qualifiers, if one is next.
fn Parser.read_name(edit self, kind: Kind) {
  @skip_if_exists()
  while @tokens.get(@at) is some(token) and token.name is some(text) {
    @at += 1
    is_qualifier = @peek() == "."
    trimmed = signs.trim(text)
    @found.push(TypedName {
      text: if trimmed.is_empty() { text } else { trimmed },
      kind: if is_qualifier { :other } else { kind },
    })

    if not is_qualifier { return }
    while @eat(".") {}  // SQL Server lets a schema be left out, as in shop..orders.
  }
}

fn Parser.skip_if_exists(edit self) {
  if @peek() == "IF" and @peek(1) is "NOT" | "EXISTS" {
    _ = @eat("IF") and (@eat("EXISTS") or (@eat("NOT") and @eat("EXISTS")))
  }
}

// It's empty after the last token.
fn Parser.peek(self, ahead: Int = 0) -> Text { @tokens.get(@at + ahead)?.keyword else "" }

fn Parser.next(edit self) -> Text {
  @at += 1
  @tokens[@at - 1].keyword
}

fn Parser.eat(edit self, keyword: Str) -> Bool {
  if @peek() != keyword { return false }
  @at += 1
  true
}
