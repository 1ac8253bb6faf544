fn columns_for(values: [Value]) -> List<Column> {
  values.map(value => Column { name: "c", kind: if value is :text(_) { :text } else { :integer } })
}

test "a row, worked by hand" {
  expect encode([:text("hi"), :null, :integer(-2)])
    == [0b010, 2, 0, 'h', 'i', 254, 255, 255, 255, 255, 255, 255, 255]
}

test "a row reads back as it was written" (values: List<Value>) {
  expect decode(encode(values), columns_for(values)) == values
}

test "columns read back as they were written" (columns: Columns) {
  var bytes = List<u8>()
  put_columns(edit bytes, columns)
  var input = cursor.new(bytes)
  expect read_columns(edit input) == columns
  expect input.is_at_end()
}

test "a row that doesn't suit its columns is refused" {
  columns = columns_for([:text("")])
  expect decode([0, 2, 0, 'h'], columns) fails cursor.Error { .. }
  expect decode([0, 1, 0, 'h', 'i'], columns) fails Malformed {}
  expect decode([0, 1, 0, 255], columns) fails Malformed {}
}

test "CSV quotes what it must, and tells a null from an empty text" {
  expect csv_header([Column { name: "a,b", kind: :text }]) == "\"a,b\"\n"
  expect csv_line([:integer(-5), :null, :text(""), :text("x\n\"y\"")])
    == "-5,,\"\",\"x\n\"\"y\"\"\"\n"
  expect csv_line([:null]) == "\n"
  expect csv_line([:text("")]) == "\"\"\n"
}
