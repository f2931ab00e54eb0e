# Reviews

## 2027-01-09, at 8a1fb88

One bug, in the report. I found no wrong date in a copy, no lost data, no panic and nothing slow.

**What I tried,** all on the built program:
- `due` lines in either calendar and in both: on closed days, past the event in the phrase, after a
  dropped lesson, in a circle, with odd dates and in the years 0 and 9999.
- 4,000 random courses with a plan and `due` lines, of which 3,006 were accepted. In those, each
  deadline had one date in the handouts, the plan and the schedule, `--previous` changed no copy, and
  a calendar compared with itself showed no change. The rest wrote nothing.
- Odd spaces and invisible characters around "deadline", a byte-order mark, CR LF, RTF, Latin-1 and
  marks in comments.
- `--out` reached through links and `..`, a pipe among the handouts, odd and long file names, and a
  failure partway through writing.
- A chain of 10,000 deadlines, 100,000 marks, a term of 180 years, 1,500 folders and a 2 GB video.
  None took over 5 s.

### Bug: last term's extension changes where work starts, which hides a loss or invents one

`in/a.md`:

    {{deadline outline = Friday of week 2}}
    {{critique = meeting 10}}
    {{deadline draft = the critique}}

`fall.txt` and `spring.txt`, each with a two-day extension:

    term: 2026-08-31 to 2026-12-11        term: 2027-01-11 to 2027-04-23
    meets: Monday, Wednesday              meets: Monday, Wednesday, Friday
    due draft: 2026-10-02                 due draft: 2027-02-03

Run `tmp/main in -c spring.txt -p fall.txt`.

- **Right answer:** `draft: 8 working days after outline (Jan 22), down from 15`. With no `due` line,
  the draft's work starts at the outline, and the report says `6 ... down from 13`. The ticket and
  README.md say that a set deadline's work "starts where it did", unless a term has no date for the
  event in its phrase. Both terms date the critique.
- **What it did:** `Less working time: none`, and exit 0. That breaks NOTES.md's rule 6. Without
  fall's `due` line, it does report `8 working days after outline (Jan 22), down from 13`. So fall's
  line changes how spring is counted, against rule 14.

It also invents a loss. Give spring `meets: Monday, Wednesday` and no `due` line. The draft now has 13
working days after the outline, down from 15. But the report says `draft: 0 working days after
critique (Feb 10), down from 2`, as if the work began on the day that it's due. `2 days before` an
event does the same, once last term's extension goes past that event.

NOTES.md's line on "its final date in the previous term" describes what the program does, and so
disagrees with the ticket.

### For the owner to decide

README.md, NOTES.md or a ticket allows each of these, but each could hurt. I saw them all.

1. **A named date with last year's year passes in silence.** In spring 2027, `period finals: 2026-04-28
   to 2026-05-04` makes `{{deadline exam = start of finals}}` "Tuesday, April 28", which in 2027 is a
   Wednesday. "Worth a look" says nothing. That line also silences the warning for a leftover `due
   essay: 2026-11-02`. Should a `period` or `due` line that's far from the term be pointed out?
2. **Something private can be copied for all to read.** If the handouts' own folder is 700, a new
   `--out` is 755. A copy stays 644 after its original is made 600. A hidden file isn't copied or
   listed, so `solutions/key.md` goes out without the `.htaccess` that guarded it.
3. **A lesson without its colon joins the row above.** After `{{lesson: sketching}}`, the row of
   `{{lesson demos = the last meeting}}` is written on sketching's day, and the last meeting gets the
   spare row. The run succeeds.
4. **A misspelled `due` line in the previous calendar can hide a loss.** With `{{deadline draft =
   meeting 5}}`, fall's `due draft: 2026-09-18` reports 10 working days, down from 14. `due drafts:`
   reports none, and nothing says that the line was passed over.
5. **Marks in an RTF file go out undated, and the file isn't listed.** RTF is text, but saves the
   braces as `\{\{`. A Latin-1 `.markdown` file goes out undated too, though it is listed.
6. **A deadline can be a plain event by mistake.** `{{essay deadline = Saturday of week 2}}` and `{{due
   quiz = Saturday of week 2}}` land on a closed day, and aren't checked for pile-ups.
7. **A range's ends are read alone.** `{{first meeting to last meeting of week 3}}` is "January 11–27",
   where a reader would expect January 25–27.
8. **A mark in a comment still counts.** `<!-- {{deadline old quiz = meeting 2}} -->` puts the old quiz
   in the plan's `{{this due}}`, where students see it.
9. **A `due` line doesn't excuse an `assigned` date.** A summer term that lacks the meeting or drops the
   lesson in that clause still stops, so the handout has to be edited for one term after all.
10. **A failure while writing leaves two terms' dates in `--out`.** With 120 folders and one copy that
    couldn't be replaced, 99 were new and 20 old. It exits with 2, but doesn't say that they're mixed.

## 2027-01-09, at 8d7d165

Two small bugs. I found no date that breaks a rule, no panic and nothing slow. The bug above is still
open, and a `period draft:` line in the previous calendar gives its false "0 working days" too.

**What I tried,** all on the built program:
- 6,000 random courses on two random calendars, against a separate model of the rules. They had weeks,
  ranges, "on or after", phrases of several steps, eight weekends, extra classes and plans, but no
  `due` lines. Both refused the same 2,055. In the rest, they agreed on every date, row of the plan
  and loss of working time, and on the number of changes of order.
- 30,000 small, mostly faulty courses, with circles, damaged marks, `due` lines, and a previous calendar
  that takes events' names or has no room for the plan. None panicked, or wrote after a mistake.
- Slips in a calendar, calendars from pipes, links inside `--out`, swapped folders, LaTeX math, starter
  code, a notebook, and 20,400 files with a limit of 256 open at once (under 8 s).

### Bug: a holiday isn't pointed out if the mark says "first day" or "start" of a week

    term: 2027-01-11 to 2027-04-23        Labs open on {{the first day of week 2}}.
    meets: Monday, Wednesday              Teams form at {{the start of week 2}}.
    closed: 2027-01-18

Run `tmp/main in -c spring.txt`, with those as `spring.txt` and `in/a.md`.

- **Right answer:** "Worth a look" says `Monday, January 18 is a closed day` for each. README.md says
  that it lists "a date that fell on a closed day by chance", and it does for `{{Monday of week 2}}`,
  which is the same day.
- **What it did:** it printed no "Worth a look". With `--out`, labs open on the holiday.

### Bug: a calendar from `<(…)` is refused, but only with `--out`

In bash, run `tmp/main in -c <(cat spring.txt extensions.txt) -o out`. `-p <(…)` does the same.

- **Right answer:** the copies. The calendar can be read: the same command works without `-o`, and so
  does `cat … | tmp/main in -c /dev/stdin -o out`.
- **What it did:** `syllabus: "/dev/fd/63": access is denied`, and exit 2. Nothing is lost.

### For the owner to decide

The rules allow each of these, but each could hurt. I saw them all. The first three matter most.

11. **Swapping the two folders destroys the marks.** After `tmp/main in -c spring.txt -o out`, running
    `tmp/main out -c spring.txt -o in` replaces each original with its dated copy, and exits with 0.
    Should a run refuse to replace a file that holds marks?
12. **Common LaTeX math loses a backslash in silence.** `$\{{\bf x}_i\}$` is copied as `${{\bf x}_i\}$`,
    and `\left\{{a \atop b}\right.` as `\left{{a \atop b}\right.`, since `\{{` is the escape.
13. **A range whose start keeps last year's year passes in silence.** With `term: 2026-01-11 to
    2027-04-23`, `{{meeting 5}}` is "Monday, January 26", which in 2027 is a Tuesday. With `closed
    midterm break: 2026-03-08 to 2027-03-12`, it's March 29. "Worth a look" says nothing of either.
14. **No text file can be copied as it is.** Starter code's `f"{{{term}}}"` and a template's `{{ term }}`
    get the term's dates. LaTeX's `.aux` file stops the run. So does a notebook with a `{{` of its own,
    even an escaped one, since `\{{` is saved as `\\{{`.
15. **A Saturday make-up class can renumber the weeks.** With a break on March 8–12, adding `extra class:
    2027-03-13` numbers that week, so `Friday of week 12` goes from April 9 to April 2.
16. **A shorter project isn't a loss of working time.** With `{{deadline report = the working day after
    the project}}`, where the project is a range that shrinks from six weeks to three, the report says
    "Less working time: none". Work is counted from a range's last day.
17. **Two slips in a mark go unnoticed.** `{deadline essay = meeting 5}}` goes out as it is. `{{lesson:
    demos: the last meeting}}`, with a colon for the `=`, flows, and so can land on the second meeting.
18. **A heading between rows is dropped with the optional lesson above it,** as `## Unit 2` was.
19. **A calendar's title is written as it is.** `"Rest & Study"` puts a bare `&` in a LaTeX table's row.
20. **A copy keeps its original's mode, but not its group.** So an answer key that's 640 for the
    assistants' group can be read by the instructor's own group instead.
21. **Attachments are all held in memory.** Three 1 GB videos took 6.3 GB for a report, and 9.4 GB with
    `--out`, which is more than some laptops have.
