test "fields come in any order, and a value can be spelled like a field's name" {
  var line = Line(7, "  check by takes  takes 5m # covers ui")
  expect line.word("a keyword") == "check"
  expect line.field("takes") == "5m"
  expect line.optional_field("covers") is none
  expect line.finish() fails Mistake { line_number: 7, message: "didn't expect 'by'" }
  expect line.field("by") == "takes"
  line.finish()
}

test "a field needs a value" {
  var line = Line(1, "takes")
  expect line.field("takes") fails Mistake { message: "expected a value after 'takes'", .. }
}

expect Line(1, "office \u{1b}[2J") fails Mistake { .. }
expect Line(1, "").list("en,pt") == ["en", "pt"]
expect Line(1, "").list("en,") fails Mistake { .. }

expect parse_percent("100%") == 100
expect parse_percent(each("101%", "10", "-1%", "%")) is none
expect parse_duration("45m") == 45 and parse_duration("2h") == 120
expect parse_duration(each("0m", "5", "h", "1000001m", "99999999999999999999h")) is none
expect parse_time_of_day("9:05") == 545 and parse_time_of_day("23:59") == 1439
expect parse_time_of_day(each("24:00", "09:60", "09:5", "0900")) is none
expect parse_shift("09:00-17:00") == Shift { start: 540, length: 480 }
expect parse_shift("22:00-06:00") == Shift { start: 1320, length: 480 }
expect parse_shift("16:00-24:00") == Shift { start: 960, length: 480 }
expect parse_shift(each("00:00-24:00", "00:00-00:00")) == Shift {}
