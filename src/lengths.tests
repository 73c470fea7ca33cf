test "meters are read exactly" {
  expect parse_meters("1.25") == 1250 and parse_meters("20") == 20_000
  expect parse_meters(".005") == 5 and parse_meters("-0.301") == -301
}

test "what isn't a whole number of millimeters is refused, not rounded" {
  expect parse_meters(each("", "1.2345", "1,250", "1.2e3", "1.2.3", "1 2")) fails :not_a_number
}

test "a length may reach 1,000 km" {
  expect parse_meters("1000000") == max_millimeters
  expect parse_meters(each("1000000.001", "-1000000.001")) fails :too_large
}

test "a staff reading needs its decimal point" {
  expect parse_staff_reading(each("1250", "2", "0", "-1")) fails :no_decimal_point
  expect parse_staff_reading("2.0") == 2000
}

test "a tolerance is whole millimeters" {
  expect parse_tolerance("12") == 12 and parse_tolerance("0") == 0
  expect parse_tolerance(each("", "-1", "0.012")) fails :not_a_tolerance
  expect parse_tolerance("1000000001") fails :too_large
}

test "what's shown reads back the same" (length: Millimeters) {
  expect parse_staff_reading(meters(length)) == length
  expect parse_meters(short_meters(length)) == length
}

expect meters(-50) == "-0.050" and short_meters(120_000) == "120" and short_meters(12_500) == "12.5"
expect [3, 0, -3].map(number => signed(number)) == ["+3", "0", "-3"]
