test "a record's number is any run of digits" {
  expect parse("81") == 81 and parse("007") == 7 and parse("0") == 0
  expect parse("99999999999999999999999") == Int.max_value()
  expect parse(each("", "-5", "+5", " 5", "5 ", "5.0", "0x10", "1_000", "now")) is none
}
