# Notes

## Open questions
The spec and the tickets leave these open. Each has the answer that the program gives today.
- **Does last term's extension change which deadline is "the one before"?** Yes. The ticket says that
  such a line "changes only where its work ends", but also that the other rules for where work starts
  stay. So a deadline that was extended past another still counts its old time from that other.
- **Is `Monday of the break` worth a look?** Yes, as any weekday on a `closed` line's date is. The
  ticket lets off a range that's all closed only for its start, its end and a counted day, which is
  taken to mean one like `second day of the break`.

## Rules that must always hold
1. A named event has the same date in every handout.
2. A deadline moves only if it lands on a closed day, only in the direction that I declared, and no
   further than the nearest open day.
3. A date that depends on a deadline follows it to where it moved.
4. A circular definition is reported, and nothing in the circle or depending on it gets a date. A
   `due` line can't break a circle, so a deadline that's in one or depends on one gets no date from it.
5. "The fifth meeting" is the fifth time that the class really meets, and never a holiday.
6. I'm told of every pile-up, change of order and loss of working time, even a loss that's caused by
   a deadline that last term's calendar can't date.
7. My originals are never changed, and no text file with marks is replaced by one with no `{{`. My
   prose comes through as I wrote it, less only the backslash of an escape, with the plan's rows laid
   out by date. Nothing is written while any mark has no date, unless it's in a dropped lesson's row.
8. No mark in a text handout goes out undated.
9. Nothing under "Worth a look" changes a date or the exit code.
10. In a plan, every meeting has exactly one row, and every lesson is written once, as I wrote it, or
    is optional and reported as dropped.
11. A lesson's row has the date that its name has in every handout.
12. If any written row has `{{this due}}`, every deadline is listed in exactly one row, with its
    final date.
13. A deadline that a `due` line sets has the same date everywhere that it's shown.
14. A `due` line affects only the term whose calendar has it. If its phrase gives a day in both terms,
    a deadline's own `due` line never changes whether its work starts at that phrase's event.

## Other rules
- Names ignore case, spacing and "the". One can't hold the word "to", or read as a phrase like
  "week 3" or as one of the plan's marks. It's defined once, in a handout or in the calendar.
- A definition that begins with "deadline" joined to anything but a letter, as in `deadline: essay`,
  is a mistake. Later in a name, as in `essay deadline`, the word doesn't make a deadline.
- A mark can't hold a brace. Of three opening braces in a row, the first is prose. Four are a mistake.
- A circle is named from the event that's defined first. Of circles that share an event, only one is
  named until it's mended, but every mark that they leave without a date is listed.
- Each end of a range is read alone: "first meeting to last meeting of week 3" starts in week 1.
- "A" is the number 1, so `week A` is week 1.
- Only the mark that defines an event can give it a direction. A deadline is a single day.
- "After" and "before" a range leave all of it out: "Wednesday after the break" is never in the break.
- "On or after" a range counts from its first day, and "on or before" back from its last, so both
  can land inside it. Neither can count weeks.
- A deadline's work starts where its mark says. Otherwise it starts at the earlier event that it's
  counted from, or else at the deadline before it, or else with the term.
- Work that starts at a range is counted from its last day.
- Working time is the open days after the work starts, up to and including the deadline.
- A week is seven days, from the end of the weekend, even if the term starts partway through it. If
  the weekend has several parts, it starts after the one that ends first, from Sunday on.
- "The week of" a range is the week of its first day.
- The event that a deadline is counted from starts its work only if it's a handout's event, and in the
  previous term came before the day that the phrase gives there, moved by the mark's direction if it
  has one. Otherwise each term counts from its own deadline before, or from its first day. An earlier
  deadline that has caught up with this one still counts as the one before.
- With no direction, the day that a phrase gives can be a closed one. If it gives no old day, or a
  range, the event has to come before the old date that the calendar's line gives.
- What's compared is today's marks on the previous term's calendar. Old output isn't read.
- A new tie between two deadlines, or a broken one, is a change of order.
- Pile-ups that share a deadline are reported as one.
- A deadline that the previous calendar can't date is listed as not compared, and doesn't stop a run.
  One whose `assigned` date is missing is listed too, but its order is still compared.
- In the new term alone, a deadline that the previous calendar can't date counts as "the deadline
  before" one that's due on a later day, but not one on the same day. It counts only if it's later
  than where the work would otherwise start: the deadline before that has both dates, or else the
  term's first day.
- For "Worth a look", a weekday of one of the term's weeks gives the week by its number, or as the
  last. So "Monday of the week of meeting 1" isn't pointed out.
- Only a mark for a single day can be closed by chance, so the ends of `start of week 2 to end of week 3`
  aren't pointed out. Nor is an `assigned` date.
- A `no class` line is never called far from the term. One of more than 366 days is called long, even
  if it's also listed as canceling no class.
- Nothing in the report changes the exit code.
- The plan's marks ignore case, spacing and "the", as names do. Only the colon makes `lesson:` a row
  mark, so `{{lesson 1 = meeting 1}}` is a plain event.
- A held lesson can't be optional. `{{this day}}` takes a style that shows a date, so not `title` or
  `hidden`, and the other `this` marks take no clause. None of them can be part of a phrase.
- `{{this due}}` keeps a name's capitals and its "the", with one space between its words.
- Mistakes in the plan's shape, such as a missing end, are looked for once every mark can be read and
  no name is defined twice. A mistake in a repeated row is listed once.
- A held lesson with no date keeps the plan from being laid out. That's said once, and not at each
  flowing lesson's mark.
- A mark that needs a dropped lesson through another event names that event. The event's own mark
  names the lesson.
- "Worth a look" passes over a dropped lesson's row.
- The marks in a spare or off row need dates even in a term that never writes the row. Only a dropped
  lesson's row is let off, so a misspelled name there is found in a term that keeps the lesson.
- If a held lesson misses the previous calendar's meetings, or shares one, the lessons don't fit there.
  It keeps the date that its mark gives, and deadlines that are counted from it are compared.
- If the previous calendar has a flowing lesson's name, that's its old date. It still takes its turn
  in the flow, so no other lesson moves.
- The names in a set deadline's phrase aren't looked up, so a misspelled one is found in a term with
  no `due` line for it. Its `assigned` date is still needed.
- A `due` line's name runs to its last colon, so it can hold one. A name that no deadline could have,
  such as "week 3", is a mistake in either calendar.
- Of a `due` line and another line with the same name, the later is the mistake.
- If the previous calendar sets a deadline on a closed day and its mark has no direction, it has no
  old date, and is listed as not compared.
- A `due` line's date isn't one of the calendar's named dates, so "Worth a look" still points out a
  deadline that's set outside them all.
- A calendar's line holds one date or range, and its title can't hold a `"`.
- An extra class opens a day of the weekend. On a closed date, a canceled one or outside the term,
  it's a mistake.
- A file with a zero byte isn't UTF-8 text. Handouts that have to be saved as UTF-8 are named at line
  1, and before any other mistake is looked for, since they may define the events that others use.
- Hidden files and names that end in `~` are passed over. A link among the handouts stops the run.
- `--out` can't hold an input or be inside one. Files there with a handout's name are replaced, and
  others are listed and kept. A new file, or a new folder inside `--out`, gets its original's
  permissions, and its owner may write it. `--out` itself is made like any folder.
- A file in `--out` that can't be read stops the run before anything is written, if its copy holds no
  `{{`, since it may have marks.
- Each file is replaced whole, but a run that's killed or fails while writing may leave some old and
  some new. Running it again mends that.
