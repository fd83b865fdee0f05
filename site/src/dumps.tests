fn found(sql: Str) -> Text {
  read(sql).names.map(name => "{name.kind.stem} {name.text}").join(", ")
}

test "a dump from Postgres" {
  dump = """
    -- CREATE TABLE ghost (a int);
    CREATE TABLE IF NOT EXISTS clinic.patients (
      id bigint NOT NULL, dob date, age numeric(3, 0), "date" text DEFAULT 'secret; x, y',
      "Amount (incl. VAT)" numeric, CONSTRAINT patients_pkey PRIMARY KEY (id), CHECK (age > 0)
    );
    create unique index patients_dob_idx on clinic.patients (dob);
    ALTER TABLE ONLY clinic.patients ADD COLUMN ssn text;
    CREATE OR REPLACE FUNCTION public.touch() RETURNS void AS $fn$ SELECT 1; CREATE TABLE ghost (b int); $fn$ LANGUAGE sql;
    """

  expect found(dump)
    == "name clinic, table patients, column id, column dob, column age, column date, "
      + "column Amount (incl. VAT), name patients_pkey, name patients_dob_idx, column ssn, "
      + "name public, name touch"
}

test "a dump from SQL Server and MySQL, which gives nothing if a quote never closes" {
  dump = """
    CREATE TABLE [dbo].[Order Details] ([OrderID] [int] NOT NULL, [Unit Price] [money]) ON [PRIMARY]
    GO
    CREATE TABLE `visits` (
      `icd_code` varchar(8), `orderid` int, PRIMARY KEY (`orderid`), UNIQUE KEY `by_code` (`icd_code`)
    ) ENGINE=InnoDB;
    """

  expect found(dump)
    == "name dbo, table Order Details, column OrderID, column Unit Price, table visits, "
      + "column icd_code, name by_code"
  expect read("{dump}\nSELECT 'oops") fails sql_tokens.Unclosed { opener: :quote, line: 6 }
}

test "extras are passed over" {
  expect found("create global temporary table if not exists a (b int)") == "table a, column b"
  expect found("CREATE OR REPLACE MATERIALIZED VIEW a (b) AS SELECT (c)") == "table a"
  expect found("CREATE ALGORITHM=MERGE DEFINER=`root`@`%` SQL SECURITY DEFINER VIEW a") == "table a"
  expect found("CREATE UNIQUE INDEX CONCURRENTLY IF NOT EXISTS a ON b (c)") == "name a"
  expect found("CREATE CONSTRAINT TRIGGER a AFTER INSERT ON b EXECUTE FUNCTION c()") == "name a"
  expect found("CREATE SCHEMA AUTHORIZATION a") == "name a"
  expect found("ALTER TABLE t ADD COLUMN IF NOT EXISTS a int, add column b int")
    == "column a, column b"
}

fn expect_with_no_notice(sql: Str, expected: Str) {
  expect found(sql) == expected and read(sql).without_columns.is_empty()
}

test "a table's columns are found after its clustering or its options" {
  expect_with_no_notice(
    "create or replace TABLE PATIENTS cluster by (DOB)(DOB DATE, PROGNOSIS TEXT);",
    "table PATIENTS, column DOB, column PROGNOSIS",
  )
  expect_with_no_notice(
    each(
      "CREATE TABLE clinic.patients ON CLUSTER main (dob Date, ssn String) ENGINE = MergeTree;",
      "CREATE MULTISET TABLE clinic.patients ,NO FALLBACK , NO BEFORE JOURNAL (dob DATE, ssn CHAR(9)) PRIMARY INDEX (ssn);",
    ),
    "name clinic, table patients, column dob, column ssn",
  )
}

test "ADD COLUMN may have several in brackets" {
  expect_with_no_notice(
    "ALTER TABLE patients ADD COLUMN (ssn text, dob date);",
    "column ssn, column dob",
  )
  expect found("ALTER TABLE t ADD COLUMN IF NOT EXISTS (a char(9), b int), ADD COLUMN c int")
    == "column a, column b, column c"
}

test "each other thing that's created is another name, and so are qualifiers" {
  made: Str =
    each("index", "SEQUENCE", "Schema", "TYPE", "FUNCTION", "PROCEDURE", "proc", "TRIGGER")
  expect found("CREATE {made} a.b (c int)") == "name a, name b"
  expect found("CREATE VIEW a . \"b\".[c]; CREATE TABLE d..e")
    == "name a, name b, table c, name d, table e"
}

test "what makes none of those gives nothing" {
  expect found(
    each(
      "CREATE INDEX ON a (b)",
      "CREATE EXTENSION a SCHEMA b",
      "CREATE PUBLICATION a FOR TABLE b",
      "GRANT CREATE TABLE TO a",
      "ALTER TABLE a ADD b int, ADD PRIMARY KEY (c)",
      "INSERT INTO a (b) VALUES ('CREATE TABLE c (d int)')",
      "CREATE",
      "CREATE TABLE",
    )
  ) == ""
}

test "an item is a column unless it begins with one of these, unquoted" {
  word: Str = each(
    "CONSTRAINT",
    "primary",
    "FOREIGN",
    "UNIQUE",
    "Check",
    "EXCLUDE",
    "FULLTEXT",
    "LIKE",
    "KEY",
    "INDEX",
  )
  expect found("CREATE TABLE t ({word} (a, b), c int)") == "table t, column c"
  expect found("CREATE TABLE t (\"{word}\" int)") == "table t, column {word}"
}

test "a constraint or an index is named after its keyword, and only there" {
  for (item, expected) in [
    ("a int CONSTRAINT b PRIMARY KEY AUTOINCREMENT", ", column a, name b"),
    ("CONSTRAINT a FOREIGN KEY b (c) REFERENCES d (e)", ", name a, name b"),
    ("KEY a (b), FULLTEXT INDEX c (d), INDEX e USING HASH (f)", ", name a, name c, name e"),
    ("CONSTRAINT a UNIQUE (b) USING INDEX TABLESPACE c", ", name a"),
    ("CONSTRAINT PRIMARY KEY CLUSTERED (a), KEY USING BTREE (b), CHECK (key IS NULL)", ""),
    ("a int[] DEFAULT ARRAY[b, c], 'd' text, e enum('f', g)", ", column a, column e"),
  ] {
    expect found("CREATE TABLE t ({item}) WITH (x, y)") == "table t{expected}"
  }

  expect found("ALTER TABLE t ADD CONSTRAINT a CHECK (b), DROP CONSTRAINT IF EXISTS c")
    == "name a, name c"
}

test "a statement's end closes its brackets, and a CREATE needn't begin one" {
  expect found("CREATE TABLE a (b int\nGO\nSELECT c, d; CREATE TABLE e (f; g, h")
    == "table a, column b, table e, column f"
  expect found("\\connect db\nCREATE TABLE a (b int) CREATE VIEW c") == "table a, column b, table c"
}

test "a quoted name is one name, trimmed like a typed one, and a repeat keeps its first kind" {
  expect found(
    "CREATE TABLE \"a.b\" (\" c \" int, [Margin (%)] int, [Weight [kg]]] int, `A.B` int)"
  ) == "table a.b, column c, column Margin, column Weight [kg]"
  expect found("CREATE TABLE #tmp (order# int, \"?\" int)") == "table tmp, column order#, column ?"
}

// A table's name and its columns' names, by how each is quoted, and what's between any two tokens.
type Picks = List<u8> where 1 <= it.size <= 8

test "a table and its columns are found, however they're quoted and whatever is between them" (
  quotes: Picks,
  gaps: Picks,
) {
  wrappers: [(Str, Str)] = [("", ""), ("\"", "\""), ("`", "`"), ("[", "]")]
  between: [Str] = [" ", "\r\n", "/* ', CREATE TABLE x (y; */", " -- \", z [\n", "\n# ', z\n"]
  defaults: [Str] = ["'a, b); '''", "$$, c'$$", "f(1, d)", "ARRAY[1, e]", "$x$ $$, f $x$"]
  var tokens: List<Text> = ["CREATE", "TABLE"], expected = List<Text>()
  for at, pick in quotes {
    (open, close) = wrappers[Int(pick) % 4]
    tokens.push("{open}n{at}{close}")
    tokens.extend(
      if at == 0 { ["("] } else { ["int", "DEFAULT", Text(defaults[Int(pick) % 5]), ","] }
    )
    expected.push(if at == 0 { "table n0" } else { "column n{at}" })
  }

  var sql = ""
  for at, token in tokens + [")"] { sql.add(token + between[Int(gaps[at % gaps.size]) % 5]) }
  expect found(sql) == expected.join(", ")
}

// What may follow a table's name. An x is never a name that the dump defines.
table Clause | text: Str                             | is_known: Bool {
  clustered  | "cluster by (x, to_date(x))"          | true
  linear     | "CLUSTER BY LINEAR(x)"                | true
  on_cluster | "ON CLUSTER x"                        | true
  on_macro   | "on cluster '\{x}'"                   | true
  options    | ",NO FALLBACK , WITH JOURNAL TABLE = x.x, MAP = x" | true
  partition  | "PARTITION OF x FOR VALUES IN (1, 2)" | false
  properties | "WITH (x = 'x')"                      | false
  source     | "USING x OPTIONS (x 'x')"             | false
  cloned     | "CLONE x AT (x => 1)"                 | false
  engine     | "ENGINE = x(x) ORDER BY (x)"          | false
}

table Ending | text: Str                  | has_columns: Bool {
  columns    | "(a int, b char(9)) x (x)" | true
  no_items   | "()"                       | false
  likeness   | "(LIKE x, CHECK (x > 0))"  | false
  query      | "AS SELECT max(x) FROM x"  | false
  bracketed  | "AS (SELECT x, x FROM x)"  | false
  bare_query | "SELECT max(x), x FROM x"  | false
  without_as | "(SELECT x, x FROM x)"     | false
  foreign    | "USING (x('x'))"           | false
  nothing    | ""                         | false
}

test "every CREATE TABLE gives its own columns or else a notice, and nothing else is a column" (
  tables: List<(Clause?, Ending)>,
  has_semicolons: Bool,
) {
  var sql = "", expected = List<Text>(), noticed = List<Text?>()
  for at, (clause, ending) in tables {
    sql.add("CREATE TABLE t{at} {clause?.text else ""} {ending.text}")
    sql.add(if has_semicolons { ";" } else { "\n" })
    expected.push("table t{at}")
    if ending.has_columns and clause?.is_known != false {
      // Each table has the same two, which are only given once.
      if not expected.has("column a") { expected.extend(["column a", "column b"]) }
    } else {
      noticed.push("t{at}")
    }
  }

  expect found(sql) == expected.join(", ") and read(sql).without_columns == noticed
}

test "a notice is given once for a table, even one with no name, and never for a view" {
  expect read(
    "CREATE TABLE a.t LIKE x; CREATE TABLE b.t LIKE x; CREATE TABLE 'u' (c int)"
  ).without_columns == [some("t"), none]
  expect read("CREATE VIEW v AS SELECT 1; CREATE TYPE w AS TABLE (c int)").without_columns
    .is_empty()
}

test "any text is read or reported" (picks: List<u8>) {
  pieces: [Str] = [
    "CREATE ", "TABLE ", "INDEX ", "ADD COLUMN ", "CONSTRAINT ", "KEY ", "IF ", "NOT ", "ARRAY",
    "é", "(", ")", "[", "]", ",", ".", ";", "'", "\"", "`", "$", "\\", "/*", "*/", "--", "#",
    "\nGO", "\n", "CLUSTER BY ", "ON CLUSTER ",
  ]
  _ = read(picks.map(pick => pieces[Int(pick) % pieces.size]).join("")) catch _ { return }
}
