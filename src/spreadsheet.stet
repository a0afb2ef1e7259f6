// Reads and changes the CSV files that the team leader keeps in a spreadsheet.
import csv
import unicode
import ./clock { Reading, TimeOfDay, quarters_per_day }

// A mistake in a file. The message says which row it's in.
pub data Mistake { message: Text }

// `number` is the one that a spreadsheet shows beside the row.
pub type Row { pub readonly number: Size, cells: Map<Text, Text> }

// Returns the rows that aren't blank. The headings must include `columns`, in any order and in
// either case.
pub fn rows(text: Str, columns: [Str]) -> List<Row> {
  var found = List<Row>()
  {
    var reader = open(text)
    for column in columns {
      if not reader.names.has(column) { fail Mistake { message: "there's no {column} column" } }
    }

    while reader.next() {
      if reader.row.all(cell => cell.is_blank()) { continue }
      var cells = Map<Text, Text>()
      for index, name in reader.names { cells[name] = unicode.trim(reader.row[index]) }
      found.push(Row { number: reader.row_number, cells })
    }
  } catch csv.ParseError(e) {
    fail Mistake { message: "{e}" }
  }

  found
}

fn open(text: Str) -> csv.Reader {
  var reader = csv.named_reader(text, csv.guess_separator(text))
  reader.rename_columns(name => name.trim().lower_ascii())
  reader
}

pub fn Row.cell(self, column: Str) -> Str {
  @cells.get(column) else panic("the column was among those that `rows` required")
}

pub fn Row.mistake(self, message: Str) -> Mistake {
  Mistake { message: "row {@number}: {message}" }
}

pub fn Row.time(self, column: Str) -> TimeOfDay { @reading(column) % quarters_per_day }

pub fn Row.reading(self, column: Str) -> Reading {
  clock.parse(@cell(column))
    else fail @mistake("{column} must be a time on a quarter hour, such as 09:15")
}

pub data Edit { row_number: Size, column: Str, value: Text }

// Changes some cells of a text that `rows` has read, and leaves the rest of it byte for byte.
pub fn with_edits(text: Str, edits: [Edit]) -> Text {
  {
    names = open(text).names
    changes = edits.map(each => {
      column = names.find(each.column) else panic("the column was among those that `rows` required")
      csv.Change.set(each.row_number, column, each.value)
    })

    csv.with_changes(text, csv.Writer.for_people(csv.guess_separator(text)), changes)
  } catch _ {
    panic("these rows were read from this text")
  }
}
