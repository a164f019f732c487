// Most of these read their CSV as a schedule.
import ./schedule { complaint, read }

// Few enough that they often meet. A grid reads `days`, and a schedule doesn't.
const spare_names: List<Text> = ["Host", " host", "HOST", "", " ", "days", "Days", "titles", "É"]
type SpareName = Int where 0 <= it < 9

// The row below the header, with its cells in each needed column.
fn read_needed(header: [Text], values: [Text], needed: [Text]) -> List<(Row, List<Text>)> {
  rows_of("{header.join(",")}\n{values.join(",")}", needed, cells => {
    (cells.row(), needed.map(name => "{cells.under(name)}"))
  })
}

const my_row = Row { line: 2, start: "my start", end: "my end", kind: "my kind", title: "my title" }

test "what the ignored columns are called makes no difference, wherever they are" (
  spare: List<(SpareName, u8)>,
  is_grid: Bool,
) {
  needed: List<Text> = if is_grid { ["days"] + columns } else { columns }
  var header = copy needed, cells = needed.map(name => "my {name}")
  expected = read_needed(header, cells, needed)
  for (name, place) in spare {
    if needed.has(spare_names[name].lower_ascii()) { continue }
    at = Int(place) % (header.size + 1)
    header.insert(at, spare_names[name])
    cells.insert(at, "spare")
  }

  expect read_needed(header, cells, needed) == expected
  expect expected == [(my_row, needed.map(name => "my {name}"))]
}

test "a column that's read is refused if it comes twice, however it's written" {
  name = columns[each(0..4)]
  again = each("{name}", " {name.upper_ascii()} ", "\"{name}\"")
  expect read("\nstart,end,kind,title,Host,{again}\n") fails BadLine {
    line: 2,
    problem: "two columns have the same name",
  }
}

test "each row has as many cells as the header, even if it's blank" {
  expect complaint("\n{each("a,b,c", "a,b,c,d,e", ",,", " ")}")
    == "3: a row has a different number of cells than the header"
}

// A header, a blank row and three silences, after some empty lines.
fn with_cells(empty_lines: Size, ending: Str, change: fn(edit List<List<Text>>)) -> Text {
  var lines: List<List<Text>> = [["start", "end", "kind", "title", "notes"], ["", "", "", "", ""]]
  for day in 1..=3 {
    lines.push(["2027-01-0{day}", "2027-01-09", "silence", "A", ""])
  }

  change(edit lines)
  ending.repeat(empty_lines) + lines.map(cells => cells.join(",")).join(ending)
}

test "no pair of stray quotes loses a row" {
  opens = (each(0..5), each(0..5))
  closes = (each(0..5), each(0..5))
  text = with_cells(0, each("\n", "\r\n"), (edit lines) => {
    lines[opens.0][opens.1].insert(0, "\"")
    lines[closes.0][closes.1].add("\"")
  })

  plan = read(text) catch _ { return }
  expect plan.silences.size == 3
}

test "a line break in any cell is refused, with the line on which its row starts" {
  (line, column, empty_lines) = (each(0..5), each(0..5), each(0, 2))
  (ending, before, after) = each(("\n", "", "\n"), ("\r\n", "\r\n", ""), ("\n", "", "\rx"))
  text = with_cells(empty_lines, ending, (edit lines) => {
    lines[line][column] = "\"{before}{lines[line][column]}{after}\""
  })

  problem = "a cell has a line break: look for a stray quote"
  expect read(text) fails BadLine { line: 1 + empty_lines + line, problem }
}
