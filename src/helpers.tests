import ./days { Day, Span }

pub fn day(text: Str) -> Day { days.parse_day(text) else panic("a test has a bad date") }
pub fn span(first: Str, last: Str) -> Span { Span { first: day(first), last: day(last) } }
pub fn on(text: Str) -> Span { span(text, text) }
