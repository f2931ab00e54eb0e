// Writes dates and ranges as a person would.
import time { Date }
import ./days { Day, Span }

pub type Style =
  | natural  // Tuesday, January 26, or for a range, March 8–12
  | long     // Tuesday, January 26, 2027
  | plain    // January 26
  | short    // Jan 26
  | weekday  // Tuesday
  | iso      // 2027-01-26

pub fn day_text(day: Day, style: Style = :natural) -> Text {
  date = Date.from_day_number(day)
  weekday = days.weekday_of(day).title
  month = time.month_names[date.month - 1]
  match style {
    :natural => "{weekday}, {month} {date.day}"
    :long => "{weekday}, {month} {date.day}, {date.year}"
    :plain => "{month} {date.day}"
    :short => "{month.first_bytes(3)} {date.day}"
    :weekday => "{weekday}"
    :iso => "{date}"
  }
}

pub fn span_text(span: Span, style: Style = :natural) -> Text {
  if span.is_one_day() { return day_text(span.first, style) }

  match style {
    :natural | :plain => compact_range(span, :plain)
    :short => compact_range(span, :short)
    :long => {
      is_one_year = Date.from_day_number(span.first).year == Date.from_day_number(span.last).year
      start = day_text(span.first, if is_one_year { :natural } else { :long })
      "{start} – {day_text(span.last, :long)}"
    }
    :weekday | :iso => "{day_text(span.first, style)} to {day_text(span.last, style)}"
  }
}

// Names the month once if it can, and the years only if they differ.
fn compact_range(span: Span, style: Style) -> Text {
  (first, last) = (Date.from_day_number(span.first), Date.from_day_number(span.last))
  (start, end) = (day_text(span.first, style), day_text(span.last, style))
  if first.year != last.year { return "{start}, {first.year} – {end}, {last.year}" }
  if first.month != last.month { return "{start} – {end}" }
  "{start}–{last.day}"
}
