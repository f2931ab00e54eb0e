// Days, weekdays and runs of days, with no knowledge of any term.
import time

// Days since January 1, 1970. A number, so that moving and comparing dates is plain arithmetic.
pub type Day = time.DayNumber

pub const first_day = -719_528  // 0000-01-01
pub const last_day = 2_932_896  // 9999-12-31

// One or more days in a row, including both ends.
pub data Span { first: Day, last: Day } where first <= last

pub fn Span.of_day(day: Day) -> Span { Span { first: day, last: day } }
pub fn Span.is_one_day(self) -> Bool { @first == @last }
pub fn Span.has(self, day: Int) -> Bool { @first <= day <= @last }

// Returns none if there are no such days.
pub fn Span.between(first: Int, last: Int) -> Span? {
  if first > last { none } else { Span { first: try Day.of(first), last: try Day.of(last) } }
}

pub table Weekday | title: Str {
  monday          | "Monday"
  tuesday         | "Tuesday"
  wednesday       | "Wednesday"
  thursday        | "Thursday"
  friday          | "Friday"
  saturday        | "Saturday"
  sunday          | "Sunday"
}

pub fn weekday_of(day: Int) -> Weekday {
  claim Int(result) == (day - 4).floor_mod(7)  // January 5, 1970 was a Monday.

  Weekday.all[(day.floor_mod(7) + Int(Weekday.thursday)) % 7]  // Day 0 was a Thursday.
}

// Reads "tuesday", "tuesdays" or "tue", in any case.
pub fn parse_weekday(word: Str) -> Weekday? {
  lower = word.lower_ascii()
  for weekday in Weekday.all {
    if lower.trim_suffix("s") == weekday.name or lower == weekday.name.first_bytes(3) {
      return weekday
    }
  }

  none
}

// Reads YYYY-MM-DD.
pub fn parse_day(text: Str) -> Day? { (try time.Date.parse(text)).day_number() }
