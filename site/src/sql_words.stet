// Words that are the database's own, in queries and in their plans, and so are not the customer's.

// The hints pass over these.
const common_words = """
  actual add aggregate all alter analyze and any append array asc avg begin between bigint bigserial
  bitmap boolean btree buffers call cascade case cast char check column commit concurrently cond
  conflict constraint cost count create cross current_date current_timestamp date day days decimal
  default delete desc distinct double drop else end except execution exists explain false fetch
  filter first float for foreign from full function gather grant group hash having heap hit ilike
  include index inner insert int integer intersect interval into join json jsonb key last lateral
  left like limit loop loops materialized max memory merge method min month mysql nested not nothing
  null nulls numeric offset only order outer over parallel partition planning postgresql primary read
  recheck recursive references reindex removed replace returning right rollback row rows scan select
  seq serial set shared smallint sort sqlite sum table temp text then time timestamp timestamptz true
  truncate union unique update using uuid vacuum values varchar view when where width window with
  work_mem year
  """

const common = Set.of(common_words.words().list().map(word => Text(word)))

// `key` is in lower case.
pub fn is_common(key: Str) -> Bool { common.has(key) }

// More of SQL's words, which hints needn't pass over, and the schemas that a database comes with.
const other_words = """
  as asymmetric at authorization binary bit blob both by character clustered collate columns cube
  current current_role current_schema current_time current_user cursor database datetime dbo declare
  deferrable describe do escape exclude exec execute following fulltext go grouping hour identity if
  in is leading localtime localtimestamp lock matched minute money natural nchar next no nvarchar of
  on or overlaps placing preceding precision procedure public range real rename restrict return
  returns revoke rollup schema second sequence session_user show similar some spatial symmetric
  tables tablesample temporary tinyint to top trailing transaction trigger type unbounded unsigned
  use user varbinary variadic varying while within without zone
  """

const others = Set.of(other_words.words().list().map(word => Text(word)))

// Whether queries would be hard to read with this word replaced. `key` is in lower case.
pub fn would_garble(key: Str) -> Bool { common.has(key) or others.has(key) }

// Postgres begins its own names so, but a customer may too.
pub fn is_like_a_catalog(word: Str) -> Bool { word.lower_ascii().starts_with("pg_") }
