// Reads the CSV of a schedule or a grid into rows, whatever the order of its columns.
import csv

pub data BadLine { line: Int, problem: Text }

// The columns that both files have.
pub const columns: List<Text> = ["start", "end", "kind", "title"]

// One row's cells in those columns. `kind` is in lower case.
pub data Row { line: Int, start: Text, end: Text, kind: Text, title: Text }

pub type Purpose = show | silence | tone

// All the cells of one line, with the names of their columns.
pub type Cells { line: Int, names: [Text], values: [Text] }

// The cell in one of the needed columns, without the spaces around it.
pub fn Cells.under(self, column: Str) -> Str {
  @values[@names.find(column) else panic("the header has every needed column")].trim()
}

pub fn Cells.row(self) -> Row {
  Row {
    line: @line,
    start: @under("start"),
    end: @under("end"),
    kind: @under("kind").lower_ascii(),
    title: @under("title"),
  }
}

// Makes a row from each line that isn't blank. The header has to name each needed column once.
pub fn rows_of<R: Owned>(text: Str, needed: [Text], make_row: fn(Cells) -> R) -> List<R>
    fails BadLine {
  read_csv(text, needed, make_row) catch csv.ParseError(e) {
    fail BadLine { line: e.line, problem: "{e.kind.message()}" }
  }
}

// The library's named reader would refuse any name that comes twice, even one that's ignored.
fn read_csv<R: Owned>(text: Str, needed: [Text], make_row: fn(Cells) -> R) -> List<R> {
  var reader = csv.reader(text, ',')
  header: List<Text> = if reader.next() { reader.row } else { [] }
  refuse_line_breaks(header, reader.line)
  names = header.map(name => name.trim().lower_ascii())
  if needed.any(column => names.count(name => name == column) > 1) {
    fail csv.ParseError { line: reader.line, kind: :duplicate_column }
  }

  if not needed.all(name => names.has(name)) {
    fail BadLine { line: 1, problem: "the header has to name the columns {needed.join(",")}" }
  }

  var rows = List<R>()
  while reader.next() {
    cells = reader.row
    if cells.size != names.size {
      fail csv.ParseError { line: reader.line, kind: :wrong_cell_count }
    }

    refuse_line_breaks(cells, reader.line)

    // A spreadsheet saves a blank row as a line of commas.
    if cells.all(value => value.is_blank()) { continue }

    rows.push(make_row(Cells { line: reader.line, names, values: cells }))
  }

  rows
}

// CSV allows them in quotes, but then two stray quotes could swallow the rows between them.
fn refuse_line_breaks(cells: [Text], line: Int) {
  if cells.any(value => value.has('\n') or value.has('\r')) {
    fail BadLine { line, problem: "a cell has a line break: look for a stray quote" }
  }
}

pub fn Row.mistake(self, problem: Str) -> BadLine { BadLine { line: @line, problem } }

pub fn Row.purpose(self) -> Purpose {
  claim if succeeds {
    @kind == match result {
      :show => "show"
      :silence => "silence"
      :tone => "tone"
    }
  }

  match @kind {
    "silence" => :silence
    "tone" => :tone
    "show" if @title.is_empty() => fail @mistake("a show needs a title")
    "show" => :show
    else => fail @mistake("the kind has to be show, silence or tone")
  }
}
