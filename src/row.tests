import csv

fn columns_for(values: [Value]) -> List<Column> {
  values.map(value => Column { name: "c", kind: if value is :text(_) { :text } else { :integer } })
}

test "a row, worked by hand" {
  expect encode([:text("hi"), :null, :integer(-2)])
    == [0b010, 2, 0, 'h', 'i', 254, 255, 255, 255, 255, 255, 255, 255]
}

test "a row reads back as it was written" (values: List<Value>) {
  expect decode(encode(values), columns_for(values)) == values
}

test "columns read back as they were written" (columns: Columns) {
  var bytes = List<u8>()
  put_columns(edit bytes, columns)
  var input = cursor.new(bytes)
  expect read_columns(edit input) == columns
  expect input.is_at_end()
}

test "a row that doesn't suit its columns is refused" {
  columns = columns_for([:text("")])
  expect decode([0, 2, 0, 'h'], columns) fails cursor.Error { .. }
  expect decode([0, 1, 0, 'h', 'i'], columns) fails Malformed {}
  expect decode([0, 1, 0, 255], columns) fails Malformed {}
}

test "CSV quotes what it must, and tells a null from an empty text" {
  expect csv_header([Column { name: "a,b", kind: :text }]) == "\"a,b\"\n"
  expect csv_line([:integer(-5), :null, :text(""), :text("x\n\"y\"")], null: [])
    == "-5,,\"\",\"x\n\"\"y\"\"\"\n"
  expect csv_line([:null], null: []) == "\n"
  expect csv_line([:text("")], null: []) == "\"\"\n"
}

// Restores were first printed by this library, and their output mustn't change.
fn library_line(values: [Value]) -> List<u8> {
  cells = values.map(value => match value {
    :null => ""
    :integer(number) => "{number}"
    :text(text) => "{text}"
  })

  var line = ""
  csv.add_row_with_nulls(edit line, cells, values.map(value => value is :null), ',')
  line.into_bytes()
}

test "any row is written as the CSV library writes it" (values: List<Value>) {
  expect csv_line(values, null: []) == library_line(values)
}

test "an awkward text is written as the CSV library writes it, wherever it is in a row" {
  var pieces: List<Text> = ["", "\u{feff}", "é", "\u{85}", "\u{2028}", `\.`, "NULL"]
  for byte in 0..128 { pieces.push("{Char(u8(byte))}") }
  for first in pieces {
    for second in pieces {
      text = Value.text(first + second)
      rows: List<List<Value>> = [[text], [text, :null], [:null, text]]
      for values in rows { expect csv_line(values, null: []) == library_line(values) }
    }
  }
}
