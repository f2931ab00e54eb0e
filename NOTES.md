# Notes

## Rules that must always hold
1. A named event has the same date everywhere that it's shown, which for a lesson includes its row of
   the plan. That's so whether its mark, the plan or a `due` line gives the date.
2. A deadline moves only if it lands on a closed day, only in the direction that I declared, and no
   further than the nearest open day. A date that depends on it follows it to where it moved.
3. A circular definition is reported, and nothing in the circle or depending on it gets a date, even
   from a `due` line.
4. "The fifth meeting" is the fifth time that the class really meets, and never a holiday.
5. I'm told of every pile-up, change of order and loss of working time, even a loss that's caused by
   a deadline that last term's calendar can't date.
6. My originals are never changed, and no text file with marks is replaced by one with no `{{`.
7. My prose comes through as I wrote it, less only the backslash of an escape, with the plan's rows
   laid out by date.
8. No mark in a text handout goes out undated. Nothing is written while any mark has no date, unless
   it's in a dropped lesson's row.
9. Nothing in the report, even under "Worth a look", changes a date or the exit code.
10. In a plan, every meeting has exactly one row, and every lesson is written once, as I wrote it, or
    is optional and reported as dropped.
11. If any written row has `{{this due}}`, every deadline is listed in exactly one row, with its
    final date.
12. A `due` line affects only the term whose calendar has it. If its phrase gives a day in both terms,
    a deadline's own `due` line never changes whether its work starts at that phrase's event.

## Other rules

### Marks and names
- Names and the plan's marks ignore case, spacing and "the". A name can't hold the word "to", or read
  as a phrase like "week 3" or as one of the plan's marks. It's defined once, in a handout or in the
  calendar.
- A definition that begins with "deadline" joined to anything but a letter, as in `deadline: essay`,
  is a mistake.
- A mark can't hold a brace. Of three opening braces in a row, the first is prose. Four are a mistake.
- Only the mark that defines an event can give it a direction. A deadline, or any mark with a
  direction, is a single day.
- A circle is named from the event that's defined first. Of circles that share an event, only one is
  named until it's mended, but every mark that they leave without a date is listed.

### Phrases
- "A" is the number 1, so `week A` is week 1.
- "After" and "before" a range leave all of it out: "Wednesday after the break" is never in the break.
- "On or after" a range counts from its first day, and "on or before" back from its last, so both
  can land inside it. Neither can count weeks.
- A week is seven days, from the end of the weekend, even if the term starts partway through it. If
  the weekend has several parts, it starts after the one that ends first, from Sunday on.
- "The week of" a range is the week of its first day.

### The calendar
- A line holds one date or range, and its title can't hold a `"`.
- An extra class opens a day of the weekend. On a closed date, a canceled one or outside the term,
  it's a mistake.
- A `due` line's name runs to its last colon, so it can hold one. A name that no deadline could have,
  such as "week 3", is a mistake in either calendar.
- Of a `due` line and another line with the same name, the later is the mistake.
- The names in a set deadline's phrase aren't looked up, so a misspelled one is found in a term with
  no `due` line for it.

### The plan
- A held lesson can't be optional. `{{this day}}` takes a style that shows a date, so not `title` or
  `hidden`, and the other `this` marks take no clause. None of them can be part of a phrase.
- `{{this due}}` keeps a name's capitals and its "the", with one space between its words.
- The marks in a spare or off row need dates even in a term that never writes the row. Only a dropped
  lesson's row is let off, so a misspelled name there is found in a term that keeps the lesson.
- Mistakes in the plan's shape, such as a missing end, are looked for once every mark can be read and
  no name is defined twice. A mistake in a repeated row is listed once.
- A held lesson with no date keeps the plan from being laid out. That's said once, and not at each
  flowing lesson's mark.
- A mark that needs a dropped lesson through another event names that event. The event's own mark
  names the lesson.

### Comparing two terms
- What's compared is today's marks on the previous term's calendar. Old output isn't read.
- A new tie between two deadlines, or a broken one, is a change of order.
- Working time is the open days after the work starts, up to and including the deadline. Work that
  starts at a range is counted from its last day.
- A deadline's work starts, in both terms, at the first of these that applies:
  1. Its `assigned` date.
  2. The event that its phrase is counted from, if that's a handout's event with a date in both terms,
     and in the previous term came before the day that the phrase gives there. That day is moved by
     the mark's direction, and with none it can be a closed day. A `due` or `period` line's old date
     takes its place only if the phrase gives no old day, or a range.
  3. That term's own deadline before, by the dates that the deadlines ended up with. So one that was
     extended past another last term counts its old time from that other. In the new term, an earlier
     deadline that has caught up with this one still counts. One that the previous calendar can't date
     counts in the new term alone, if it's on an earlier day than this one, and later than where the
     work would otherwise start.
  4. That term's first day.
- A deadline that the previous calendar can't date is listed as not compared, and doesn't stop a run.
  That includes one that it sets on a closed day, if the mark has no direction. One whose `assigned`
  date is missing is listed too, but its order is still compared.
- If a held lesson misses the previous calendar's meetings, or shares one, the lessons don't fit there.
  It keeps the date that its mark gives, and deadlines that are counted from it are compared.
- If the previous calendar has a flowing lesson's name, the lesson still takes its turn in the flow, so
  no other lesson moves.

### Pile-ups and "Worth a look"
- Pile-ups that share a deadline are reported as one.
- A weekday that's on a `closed` line's date is pointed out even if its whole range is closed, as in
  `Monday of the break`. A counted day, which is let off there, is one like `second day of the break`.
- Only a mark for a single day can be closed by chance, so the ends of `start of week 2 to end of week 3`
  aren't pointed out. Nor is an `assigned` date, or anything in a dropped lesson's row.
- A weekday of one of the term's weeks gives the week by its number, or as the last. So "Monday of the
  week of meeting 1" isn't pointed out.
- A `no class` line of more than 366 days is called long, even if it's also listed as canceling no class.
- A `due` line's date isn't one of the calendar's named dates, so a deadline that's set outside them all
  is pointed out.

### Files
- A file with a zero byte isn't UTF-8 text. Handouts that have to be saved as UTF-8 are named at line
  1, and before any other mistake is looked for, since they may define the events that others use.
- Files in `--out` with a handout's name are replaced, and others are listed and kept.
- A file in `--out` that can't be read stops the run before anything is written, if its copy holds no
  `{{`, since it may have marks.
