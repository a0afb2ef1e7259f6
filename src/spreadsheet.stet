// Reads and changes the CSV files that the team leader keeps in a spreadsheet.
import csv
import unicode
import ./clock { Reading, TimeOfDay, quarters_per_day }

// A mistake in a file. The message says which row it's in.
pub data Mistake { message: Text }

// `number` is the one that a spreadsheet shows beside the row.
pub type Row { pub readonly number: Size, cells: Map<Text, Text> }

// `rows` are those that aren't blank, up to any `damage`, which is where the text stops being CSV.
// That's only the first mistake if the rows have none, so it's left for the caller to report.
pub data Sheet { rows: List<Row>, damage: Mistake? = none }

// The headings must include `columns`, in any order and in either case.
pub fn read(text: Str, columns: [Str]) -> Sheet {
  var rows = List<Row>()
  {
    var reader = open(text)
    for column in columns {
      if not reader.names.has(column) { fail Mistake { message: "there's no {column} column" } }
    }

    while reader.next() {
      if reader.row.all(cell => cell.is_blank()) { continue }
      var cells = Map<Text, Text>()
      for index, name in reader.names { cells[name] = unicode.trim(reader.row[index]) }
      rows.push(Row { number: reader.row_number, cells })
    }
  } catch csv.ParseError(e) {
    return Sheet { rows, damage: Mistake { message: "{e}" } }
  }

  Sheet { rows }
}

fn open(text: Str) -> csv.Reader {
  var reader = csv.named_reader(text, csv.guess_separator(text))
  reader.rename_columns(name => unicode.trim(name).lower_ascii())
  reader
}

pub fn Row.cell(self, column: Str) -> Str {
  @cells.get(column) else panic("the column was among those that `read` required")
}

pub fn Row.mistake(self, message: Str) -> Mistake {
  Mistake { message: "row {@number}: {message}" }
}

pub fn Row.time(self, column: Str) -> TimeOfDay { @reading(column) % quarters_per_day }

pub fn Row.reading(self, column: Str) -> Reading {
  clock.parse(@cell(column))
    else fail @mistake("{column} must be a time on a quarter hour, such as 09:15")
}

pub data Edit { row_number: Size, column: Str, value: Text }

// Changes some cells of a text that `read` found no damage in, and leaves the rest of it byte for
// byte.
pub fn with_edits(text: Str, edits: [Edit]) -> Text {
  {
    names = open(text).names
    changes = edits.map(each => {
      column = names.find(each.column) else panic("the column was among those that `read` required")
      csv.Change.set(each.row_number, column, each.value)
    })

    csv.with_changes(text, csv.Writer.for_people(csv.guess_separator(text)), changes)
  } catch _ {
    panic("these rows were read from this text")
  }
}
