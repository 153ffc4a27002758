// Reads a CSV file that a person keeps, and says where it's wrong.
import csv
import time
import unicode
import ./problem { Count }
import ./quantity { Quantity }

pub data Mistake { message: Text }

pub type Row { file: Text, pub readonly line: Size, cells: Map<Text, Text> }

// Returns the rows that aren't blank. The file may have other columns too, in any order.
pub fn rows(file: Str, text: Str, columns: [Str]) -> List<Row> {
  read_rows(file, text, columns) catch csv.ParseError(e) { fail Mistake { message: "{file}: {e}" } }
}

fn read_rows(file: Str, text: Str, columns: [Str]) -> List<Row> {
  var reader = csv.named_reader(text, ',')
  reader.rename_columns(name => unicode.name_key(name))
  for column in columns {
    if not reader.names.any(name => name == column) {
      fail Mistake { message: "{file}: the first row has no column named {column}" }
    }
  }

  var found = List<Row>()
  while reader.next() {
    if reader.row.all(cell => cell.is_blank()) { continue }
    var cells = Map<Text, Text>()
    for index, name in reader.names { cells[name] = unicode.trim(reader.row[index]) }
    found.push(Row { file, line: reader.line, cells })
  }

  found
}

pub fn Row.mistake(self, message: Str) -> Mistake {
  Mistake { message: "{@file}: line {@line}: {message}" }
}

pub fn Row.text(self, column: Str) -> Str {
  @cells.get(column) else panic("`rows` was asked for this column")
}

pub fn Row.wrong(self, column: Str, expected: Str) -> Mistake {
  @mistake("{column} should be {expected}, but is \"{@text(column)}\"")
}

pub fn Row.name(self, column: Str) -> Str {
  name = @text(column)
  if name.is_empty() { fail @mistake("{column} is blank") }
  name
}

// Returns the names in a cell such as "Gluten-free; vegetarian", in a form that can be compared.
pub fn Row.labels(self, column: Str) -> Set<Text> {
  keys = @text(column).replace(",", ";").split(';').map(label => unicode.name_key(label))
  Set.of(keys.filter(key => not key.is_empty()))
}

pub fn Row.count(self, column: Str) -> Count {
  if @text(column).parse_digits(10) is some(number) and Count.of(number) is some(count) {
    return count
  }

  fail @wrong(column, "a whole number from 0 to 100000000")
}

pub fn Row.date(self, column: Str) -> time.Date {
  time.Date.read(@text(column)) else fail @wrong(column, "a date, as in 2027-01-31")
}

pub fn Row.quantity(self, column: Str) -> Quantity {
  amount = Quantity.read(@text(column)) else fail @wrong(column, quantity.expected_form)
  if amount.number == 0 { fail @wrong(column, "more than zero") }
  amount
}
