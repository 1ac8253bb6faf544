// A table's columns, the encoding of its rows, and their form as CSV.
import cursor { Cursor }

pub type Name = Text where it.size <= 255
pub type ColumnType = integer | text
pub data Column { name: Name, kind: ColumnType }
pub type Columns = List<Column> where 1 <= it.size <= 65_535

pub type TextValue = Text where it.size <= 65_535
pub type Value = null | integer(Int) | text(TextValue)

// What's printed for a null. It's never quoted, so it has to be one cell as it stands.
pub type NullText = List<u8> where not has_csv_syntax(it)

// The bytes are all there, but mean nothing in the format.
pub data Malformed {}

pub fn put_name(edit out: List<u8>, name: Name) {
  out.push(u8(name.size))
  out.extend(name)
}

pub fn read_name(edit input: Cursor) -> Name {
  size = input.u8()
  input.bytes(size).utf8() else fail Malformed {}
}

pub fn put_sized(edit out: List<u8>, bytes: [u8]) {
  require bytes.size <= 65_535

  out.put_le16(u16(bytes.size))
  out.extend(bytes)
}

pub fn put_columns(edit out: List<u8>, columns: Columns) {
  out.put_le16(u16(columns.size))
  for column in columns {
    put_name(edit out, column.name)
    out.push(match column.kind {
      :integer => 0
      :text => 1
    })
  }
}

pub fn read_columns(edit input: Cursor) -> Columns {
  count = Int(input.le16())
  if count == 0 { fail Malformed {} }

  var columns = List<Column>()
  for _ in 0..count {
    name = read_name(edit input)
    kind: ColumnType = match input.u8() {
      0 => :integer
      1 => :text
      else => fail Malformed {}
    }

    columns.push(Column { name, kind })
  }

  columns
}

pub fn encode(values: [Value]) -> List<u8> {
  var row = List.filled(values.size.ceil_div(8), u8(0))
  for at, value in values {
    match value {
      :null => row[at / 8] |= u8(1) << (at % 8)
      :integer(number) => row.put_le64(u64.wrap(number))
      :text(text) => put_sized(edit row, text)
    }
  }

  row
}

pub fn decode(row: [u8], columns: [Column]) -> List<Value> {
  var input = cursor.new(row), values = List<Value>()
  nulls = input.bytes(columns.size.ceil_div(8))
  for at, column in columns {
    is_null = (nulls[at / 8] >> (at % 8)) & 1 == 1
    values.push(if is_null { :null } else { read_value(edit input, column.kind) })
  }

  if not input.is_at_end() { fail Malformed {} }
  values
}

fn read_value(edit input: Cursor, kind: ColumnType) -> Value {
  match kind {
    :integer => :integer(Int.wrap(input.le64()))
    :text => {
      size = input.le16()
      :text(input.bytes(size).utf8() else fail Malformed {})
    }
  }
}

pub fn csv_header(columns: [Column]) -> List<u8> {
  csv_line(columns.map(column => Value.text(column.name)), null: [])
}

pub fn csv_line(values: [Value], null: NullText) -> List<u8> {
  // This carries what's proved of each cell over to the line.
  claim result == values.map(value => cell(value, null)).join(",") + "\n"
  claim if values == [:null] { result == null + "\n" }

  values.map(value => cell(value, null)).join(",") + "\n"
}

// A value that's spelled like a null is quoted, or it would be loaded back as one.
fn cell(value: Value, null: NullText) -> List<u8> {
  claim if value is :null { result == null }

  // No other value can be mistaken for a null.
  claim if value is not :null { result != null }

  spelling = match value {
    :null => return null
    :integer(number) => "{number}"
    :text(text) => text
  }

  if needs_quotes(spelling) or spelling.bytes == null {
    quoted(spelling)
  } else {
    spelling.into_bytes()
  }
}

// Choosing a null's text changes no other value's cell, except to quote one that's the same.
pub proof fn other_values_are_kept(value: Value, null: NullText) {
  require value is not :null
  claim cell(value, null) == if cell(value, []) == null { quoted(null) } else { cell(value, []) }
}

// A reader may drop a bare byte-order mark, and a line of just \. ends a Postgres COPY.
fn needs_quotes(spelling: [u8]) -> Bool {
  spelling.is_empty()
    or has_csv_syntax(spelling)
    or spelling.starts_with("\u{feff}")
    or spelling == `\.`
}

fn has_csv_syntax(bytes: [u8]) -> Bool { bytes.any(byte => byte is ',' | '"' | '\r' | '\n') }

fn quoted(spelling: [u8]) -> List<u8> { concat([`"`, spelling.replace(`"`, `""`), `"`]) }
