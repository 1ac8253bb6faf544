const transaction = TransactionId(9)

fn each_kind() -> Record {
  each(
    Record.change(RowChange {
      transaction,
      page: PageNumber(2),
      slot: 3,
      before: "a",
      after: "bc",
    }),
    Record.commit(transaction, Moment.from_seconds(-1)),
    Record.abort(transaction),
    Record.allocate(PageNumber(2), TableId(4)),
    Record.free(PageNumber(2), TableId(4)),
    Record.catalog(transaction, TableId(4), :create("é", [row.Column { name: "n", kind: :text }])),
    Record.catalog(transaction, TableId(4), :rename("b")),
    Record.catalog(transaction, TableId(4), :drop("b")),
  )
}

fn encoded(record: Record) -> List<u8> {
  var bytes = List<u8>()
  record.append_to(edit bytes, 5)
  bytes
}

test "a change, worked by hand" {
  change = RowChange { transaction, page: PageNumber(2), slot: 3, before: "", after: "x" }
  bytes = encoded(:change(change))
  expect bytes[4..17] == [36, 0, 0, 0, 5, 0, 0, 0, 0, 0, 0, 0, 1]
  expect bytes[17..] == [9, 0, 0, 0, 0, 0, 0, 0, 2, 0, 0, 0, 3, 0, 0, 0, 1, 0, 'x']
}

test "each kind of record reads back, but only under its own number" {
  record = each_kind()
  bytes = encoded(record)
  expect declared_size(bytes) == bytes.size
  expect decode(bytes, 5) == record
  expect decode(bytes, 6) fails :out_of_order
}

test "a record is refused if any byte has changed" {
  var bytes = encoded(each_kind())
  for at in 0..bytes.size {
    bytes[at] ^= 16
    expect decode(bytes, 5) fails :checksum
    bytes[at] ^= 16
  }
}

test "a missing byte, an extra one or an unknown kind is refused, even under a good checksum" {
  var bytes = encoded(each_kind())
  match each(0..3) {
    0 => bytes.truncate(bytes.size - 1)
    1 => bytes.push(0)
    else => bytes[frame_size] = 9
  }

  bytes.store_le32(0, crc.crc32c(0, bytes[4..]))
  expect decode(bytes, 5) fails :malformed
}

test "a commit is sound whatever its time" {
  var bytes = encoded(:commit(transaction, Moment.epoch()))
  micros = each(Int.min_value(), 1 << 60, Int.max_value())
  bytes.store_le64(bytes.size - 8, u64.wrap(micros))
  bytes.store_le32(0, crc.crc32c(0, bytes[4..]))
  expect decode(bytes, 5) is :commit(ended, time)
    and ended == transaction
    and time.micros().sign() == micros.sign()
}
