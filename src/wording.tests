import ./helpers { on, span }

fn in_every_style(dates: Span) -> List<Text> { Style.all.map(style => span_text(dates, style)) }

expect in_every_style(on("2027-01-26")) == [
  "Tuesday, January 26",
  "Tuesday, January 26, 2027",
  "January 26",
  "Jan 26",
  "Tuesday",
  "2027-01-26",
]

expect in_every_style(span("2027-03-08", "2027-03-12")) == [
  "March 8–12",
  "Monday, March 8 – Friday, March 12, 2027",
  "March 8–12",
  "Mar 8–12",
  "Monday to Friday",
  "2027-03-08 to 2027-03-12",
]

test "a range names both months, or both years, if they differ" {
  expect span_text(span("2027-03-29", "2027-04-02")) == "March 29 – April 2"
  expect span_text(span("2026-03-01", "2027-03-02"), :short) == "Mar 1, 2026 – Mar 2, 2027"
  expect span_text(span("2026-12-28", "2027-01-03"), :long)
    == "Monday, December 28, 2026 – Sunday, January 3, 2027"
}
