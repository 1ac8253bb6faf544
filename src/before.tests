test "a record's number is any run of digits" {
  expect parse("81") == :record(81) and parse("007") == :record(7) and parse("0") == :record(0)
  expect parse("99999999999999999999999") == :record(Int.max_value())
  expect parse(each("", "-5", "+5", " 5", "5 ", "5.0", "0x10", "1_000", "now")) is none
}

fn micros(text: Str) -> Int? { (try (try parse(text)).as_time()).micros() }

test "a time is RFC 3339's" {
  expect micros(each("1970-01-01T00:00:01Z", "1970-01-01t00:00:01z", "1970-01-01 00:00:01Z"))
    == 1_000_000
  expect micros(each("1970-01-01T01:30:00.5+01:30", "1969-12-31T23:00:00.500-01:00")) == 500_000
  expect parse(
    each(
      "2027-01-01",
      "2027-01-01T00:00Z",
      "2027-01-01T00:00:00",
      "2027-01-01T00:00:00+01",
      "2027-01-01T00:00:00+0100",
      "2027-01-01T00:00:00.Z",
      "2027-01-01T24:00:00Z",
      "2100-02-29T00:00:00Z",
      "+027-01-01T00:00:00Z",
      "202é-01-01T00:00:00Z",
      "12027-01-01T00:00:00Z",
    )
  ) is none
}

test "a time that no commit can have is rounded up to the next that one can" {
  expect micros("1970-01-01T00:00:00.000001000000Z") == 1
  expect micros(each("1970-01-01T00:00:00.0000011Z", "1970-01-01T00:00:00.000001000001Z")) == 2
  expect micros("1969-12-31T23:59:59.9999999Z") == 0
  expect micros("2016-12-31T23:59:60.5Z") == micros("2017-01-01T00:00:00Z")
}

test "an offset may lead out of the years 0 to 9999" {
  expect micros("0000-01-01T00:00:00+01:00") == (-62_167_219_200 - 3600) * 1_000_000
  expect micros("9999-12-31T23:00:00-01:00") == 253_402_300_800 * 1_000_000
}

test "a time that list shows is read back" (committed_at: Moment) {
  shown = time.format(committed_at)
  expect parse(shown)?.as_time() == time.parse(shown)
}

test "no text makes it panic" (text: Text) { _ = parse(text) }
