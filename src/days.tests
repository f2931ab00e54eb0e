import ./helpers { day }

expect day("0000-01-01") == first_day and day("9999-12-31") == last_day
expect parse_day("2027-02-29") is none
expect weekday_of(day("2027-01-08")) == :friday

test "weekdays agree with the standard library's" (any_day: Day) {
  expect Int(weekday_of(any_day)) + 1 == time.Date.from_day_number(any_day).weekday()
}

test "a weekday may be plural or short" {
  expect parse_weekday(each("Tuesday", "tuesdays", "TUE")) == :tuesday
  expect parse_weekday(each("", "t", "tuesdayss", "month")) is none
}
