// Reads the tables in a week's text, for tests. It shares nothing with `totals.read`, which they
// check.

pub data PrintedTable {
  // Such as "app/os".
  name: Text,
  rows: List<Text>,
  columns: List<Text>,
  // A hidden cell is none.
  cells: List<List<Int?>>,
  row_totals: List<Int>,
  column_totals: List<Int>,
  total: Int,
  note: Text,
}

// Returns the app table and the device table, or nothing if the week is withheld.
pub fn read_tables(text: Str) -> List<PrintedTable> {
  text.split_text("\n\n").list()[1..].map(read_table)
}

// The test fails unless the text has a table's shape, with every total shown.
fn read_table(text: Str) -> PrintedTable {
  lines = text.lines()
  words = lines[..lines.size - 1].map(line => line.words().map(word => "{word}"))
  (bottom, right) = (words.size - 1, words[0].size - 1)
  expect words.all(line => line.size == right + 1)
  expect words[0][right] == "total" and words[bottom][0] == "total"

  body = words[1..bottom]
  PrintedTable {
    name: words[0][0],
    rows: body.map(line => line[0]),
    columns: copy words[0][1..right],
    cells: body.map(line => line[1..right].map(word => read_cell(word))),
    row_totals: body.map(line => read_count(line[right])),
    column_totals: words[bottom][1..right].map(word => read_count(word)),
    total: read_count(words[bottom][right]),
    note: lines[lines.size - 1],
  }
}

fn read_cell(word: Str) -> Int? {
  if word == "*" { none } else { read_count(word) }
}

fn read_count(word: Str) -> Int {
  count = word.to_int() else panic("not a count")
  expect word == "{count}"
  count
}

pub fn PrintedTable.column(self, at: Int) -> List<Int?> { @cells.map(line => line[at]) }

// Returns the hidden cells, row by row.
pub fn PrintedTable.hidden_spots(self) -> List<(Int, Int)> {
  List
    .filled_by(@rows.size * @columns.size, at => (at / @columns.size, at % @columns.size))
    .filter(((row, column)) => @cells[row][column] is none)
}
