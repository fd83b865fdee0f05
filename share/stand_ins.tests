const used: List<Text> = ["table_1", "TABLE_1", "Column_1"]

expect respell(used, "Table_1 TABLE_1 table_1.column_1 Table_2")
  == "table_1 TABLE_1 table_1.Column_1 Table_2"

expect strays(used, "Table_1 table_2 COLUMN_7 table_2 idx_table_1_x table_1_2")
  == ["table_2", "COLUMN_7", "idx_table_1_x", "table_1_2"]

expect strays(used, "table_name information_schema.tables mytable_1 column_").is_empty()
