# Reviews

## 2027-01-09, at 8a1fb88

One bug, in the report. I found no wrong date in a copy, no lost data, no panic and nothing slow.

**What I tried,** all on the built program:
- `due` lines in either calendar and in both: on closed days, past the event in the phrase, after a
  dropped lesson, in a circle, with odd dates and in the years 0 and 9999.
- 4,000 random courses with a plan and `due` lines, of which 3,006 were accepted. In those, each
  deadline had one date in the handouts, the plan and the schedule, `--previous` changed no copy, and
  a calendar compared with itself showed no change. The rest wrote nothing.
- Odd spaces and invisible characters around "deadline", a byte-order mark, CR LF, RTF, Latin-1 and
  marks in comments.
- `--out` reached through links and `..`, a pipe among the handouts, odd and long file names, and a
  failure partway through writing.
- A chain of 10,000 deadlines, 100,000 marks, a term of 180 years, 1,500 folders and a 2 GB video.
  None took over 5 s.

### Bug: last term's extension changes where work starts, which hides a loss or invents one

`in/a.md`:

    {{deadline outline = Friday of week 2}}
    {{critique = meeting 10}}
    {{deadline draft = the critique}}

`fall.txt` and `spring.txt`, each with a two-day extension:

    term: 2026-08-31 to 2026-12-11        term: 2027-01-11 to 2027-04-23
    meets: Monday, Wednesday              meets: Monday, Wednesday, Friday
    due draft: 2026-10-02                 due draft: 2027-02-03

Run `tmp/main in -c spring.txt -p fall.txt`.

- **Right answer:** `draft: 8 working days after outline (Jan 22), down from 15`. With no `due` line,
  the draft's work starts at the outline, and the report says `6 ... down from 13`. The ticket and
  README.md say that a set deadline's work "starts where it did", unless a term has no date for the
  event in its phrase. Both terms date the critique.
- **What it did:** `Less working time: none`, and exit 0. That breaks NOTES.md's rule 6. Without
  fall's `due` line, it does report `8 working days after outline (Jan 22), down from 13`. So fall's
  line changes how spring is counted, against rule 14.

It also invents a loss. Give spring `meets: Monday, Wednesday` and no `due` line. The draft now has 13
working days after the outline, down from 15. But the report says `draft: 0 working days after
critique (Feb 10), down from 2`, as if the work began on the day that it's due. `2 days before` an
event does the same, once last term's extension goes past that event.

NOTES.md's line on "its final date in the previous term" describes what the program does, and so
disagrees with the ticket.

### For the owner to decide

README.md, NOTES.md or a ticket allows each of these, but each could hurt. I saw them all.

1. **A named date with last year's year passes in silence.** In spring 2027, `period finals: 2026-04-28
   to 2026-05-04` makes `{{deadline exam = start of finals}}` "Tuesday, April 28", which in 2027 is a
   Wednesday. "Worth a look" says nothing. That line also silences the warning for a leftover `due
   essay: 2026-11-02`. Should a `period` or `due` line that's far from the term be pointed out?
2. **Something private can be copied for all to read.** If the handouts' own folder is 700, a new
   `--out` is 755. A copy stays 644 after its original is made 600. A hidden file isn't copied or
   listed, so `solutions/key.md` goes out without the `.htaccess` that guarded it.
3. **A lesson without its colon joins the row above.** After `{{lesson: sketching}}`, the row of
   `{{lesson demos = the last meeting}}` is written on sketching's day, and the last meeting gets the
   spare row. The run succeeds.
4. **A misspelled `due` line in the previous calendar can hide a loss.** With `{{deadline draft =
   meeting 5}}`, fall's `due draft: 2026-09-18` reports 10 working days, down from 14. `due drafts:`
   reports none, and nothing says that the line was passed over.
5. **Marks in an RTF file go out undated, and the file isn't listed.** RTF is text, but saves the
   braces as `\{\{`. A Latin-1 `.markdown` file goes out undated too, though it is listed.
6. **A deadline can be a plain event by mistake.** `{{essay deadline = Saturday of week 2}}` and `{{due
   quiz = Saturday of week 2}}` land on a closed day, and aren't checked for pile-ups.
7. **A range's ends are read alone.** `{{first meeting to last meeting of week 3}}` is "January 11–27",
   where a reader would expect January 25–27.
8. **A mark in a comment still counts.** `<!-- {{deadline old quiz = meeting 2}} -->` puts the old quiz
   in the plan's `{{this due}}`, where students see it.
9. **A `due` line doesn't excuse an `assigned` date.** A summer term that lacks the meeting or drops the
   lesson in that clause still stops, so the handout has to be edited for one term after all.
10. **A failure while writing leaves two terms' dates in `--out`.** With 120 folders and one copy that
    couldn't be replaced, 99 were new and 20 old. It exits with 2, but doesn't say that they're mixed.
