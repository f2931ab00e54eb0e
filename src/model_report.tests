// What the slow model says that the report should hold. Each takes a course that has been mended.
import time
import ./model { Event, Model, Run, Semester, When, Words, date_of }

pub fn short(day: Int) -> Text {
  date = date_of(day)
  "{time.month_names[date.month - 1].first_bytes(3)} {date.day}"
}

data Due { event: Event, position: Int, was: Int, now: Int }

// The deadlines that have a date in both terms, in their old order.
fn deadlines(now: Model, was: Model) -> List<Due> {
  var found = List<Due>()
  for position, event in now.events {
    if event.is_deadline and now.date(event) is some(new) and was.date(event) is some(before) {
      found.push(Due { event, position, was: before.last, now: new.last })
    }
  }

  found.sorted_by(due => (due.was, due.position))
}

// How the schedule's lines end, for the deadlines that the calendar sets.
pub fn set_notes(now: Model) -> List<Text> {
  deadlines(now, now).filter_map(due => {
    day = try now.semester.due.get(due.event.id)
    moved = if day == due.now { "" } else { ", moved from {natural(day)}" }
    some("b/x.md:{due.position + 1} set by the calendar{moved}")
  })
}

// The members of each pile-up. Every window of days is tried, and those that overlap are joined.
pub fn piles(now: Model, size: Int, width: Int) -> List<Text> {
  all = deadlines(now, now)
  var groups = List<List<Text>>()
  for first in (all.first()?.now else 0)..=(all.last()?.now else 0) {
    members = all
      .filter(due => first <= due.now < first + width)
      .map(due => "e{due.event.id} ({short(due.now)})")
    if members.size < size { continue }
    if not groups.any(group => group.has(members[0])) { groups.push([]) }
    for member in members { groups[groups.size - 1].push_unique(member) }
  }

  groups.map(group => group.join(", "))
}

fn relation(a: Int, b: Int) -> Str {
  ["before", "on the same day as", "after"][(a - b).sign() + 1]
}

pub fn order_changes(now: Model, was: Model) -> List<Text> {
  all = deadlines(now, was)
  var lines = List<Text>()
  for i, a in all {
    for j, b in all {
      if i < j and relation(a.was, b.was) != relation(a.now, b.now) {
        lines.push(
          "e{a.event.id} ({short(a.now)}) is now {relation(a.now, b.now)} "
            + "e{b.event.id} ({short(b.now)}), and was {relation(a.was, b.was)} it"
        )
      }
    }
  }

  lines
}

// When a deadline's work started in each term, and what the report calls that now.
data Start { was: Int, now: Int, event: Int? }

fn start_of(now: Model, was: Model, due: Due) -> Start? {
  if due.event.assigned is some(when) {
    event = if when.words.is_empty() and when.base is :event(id) { some(id) } else { none }
    return Start { was: (try was.find(when)).last, now: (try now.find(when)).last, event }
  }

  // Only a deadline that a calendar sets can have a date when this event has none.
  if due.event.when.base is :event(id)
      and was.date_by_id(id) is some(before)
      and now.date_by_id(id) is some(new)
      and before.last < (was.day_by_phrase(due.event) else due.was) {
    return Start { was: before.last, now: new.last, event: id }
  }

  all = deadlines(now, was)
  came_before = all.filter(other => other.was < due.was).map(other => other.was).max()

  dated = all.filter(other => other.now < due.now or (other.now == due.now and other.was < due.was))
  otherwise = dated.map(other => other.now).max() else now.semester.term.first

  // One with no old date counts only on an earlier day, and after work would otherwise start.
  undated = deadlines(now, now)
    .filter(other => was.date(other.event) is none and otherwise < other.now < due.now)
  comes_before = (dated + undated).max_by(other => (other.now, other.was, other.position))
  Start {
    was: came_before else was.semester.term.first,
    now: comes_before?.now else now.semester.term.first,
    event: comes_before?.event.id,
  }
}

pub fn less_time(now: Model, was: Model) -> List<Text> {
  deadlines(now, was).filter_map(due => {
    start = try start_of(now, was, due)
    had = was.semester.all(:working_day, Run { first: start.was + 1, last: due.was }).size
    has = now.semester.all(:working_day, Run { first: start.now + 1, last: due.now }).size
    if has >= had { return none }

    since = match start.event {
      some(id) => "e{id} ({short(start.now)})"
      none if due.event.assigned is some(when) and when.words.is_empty() => match when.base {
        :term => "term ({short(start.now)})"
        :recess => "break ({short(start.now)})"
        :finals => "finals ({short(start.now)})"
        else => short(start.now)
      }
      none => short(start.now)
    }

    plural = if has == 1 { "" } else { "s" }
    some("e{due.event.id}: {has} working day{plural} after {since}, down from {had}")
  })
}

// First the deadlines that had no date, and then those whose work had no start.
pub fn not_compared(now: Model, was: Model) -> List<Text> {
  undated = deadlines(now, now).filter(due => was.date(due.event) is none)
  unstarted = deadlines(now, was).filter(due => start_of(now, was, due) is none)
  (undated + unstarted).map(due => "e{due.event.id}")
}

// What's worth a look in a calendar's file. The lines are numbered from its text.
pub fn calendar_slips(semester: Semester, file: Str) -> List<Text> {
  term_days = semester.term.days()
  named = [some(semester.term), semester.recess, semester.finals].filter_map(run => run)
  runs = semester.closed + semester.canceled + semester.extra + named
  var mistyped = List<Text>(), idle = List<Text>()
  for at, line in semester.text().lines() {
    run = runs.first_where(each => line.ends_with(": {each.iso()}")) else continue
    is_far = run.days().all(day => term_days.all(other => (day - other).abs() > 60))
    if is_far and line.starts_with("closed") {
      mistyped.push("{file}:{at + 1}: this closed date is far from the term")
    } else if is_far and line.starts_with("period") {
      mistyped.push("{file}:{at + 1}: this period is far from the term")
    } else if run.days().size > 366 {
      mistyped.push("{file}:{at + 1}: this range is longer than a year")
    }

    if line.starts_with("no class")
        and not run.days().any(day => term_days.has(day) and semester.meets.has(day.floor_mod(7))) {
      idle.push("{file}:{at + 1}: this cancels no class")
    }
  }

  mistyped + idle
}

pub fn natural(day: Int) -> Text {
  weekdays = ["Monday", "Tuesday", "Wednesday", "Thursday", "Friday", "Saturday", "Sunday"]
  date = date_of(day)
  "{weekdays[day.floor_mod(7)]}, {time.month_names[date.month - 1]} {date.day}"
}

// The marks that land on a closed day by chance, in the handout that defines the events.
pub fn closed_days(now: Model, file: Str) -> List<Text> {
  var found = List<Text>()
  for at, event in now.events {
    run = now.date(event) else panic("it was mended")
    if event.if_closed is none
        and run.first == run.last
        and is_by_chance(now, event.when, run.first) {
      found.push("{file}:{at + 1}: {natural(run.first)} is a closed day")
    }
  }

  found
}

fn is_by_chance(now: Model, when: When, day: Int) -> Bool {
  semester = now.semester
  if semester.counts(:working_day, day) { return false }

  last_step = when.words.first() else return false
  match last_step {
    :start | :end | :nth(_, :day) | :nth_to_last(_, :day) => {
      range = now.find(When { ..when, words: when.words[1..] }) else panic("the day is in it")
      semester.has_closed_line(day) and not semester.all(:working_day, range).is_empty()
    }
    :weeks_after(_) | :weeks_before(_) => true
    :after(_, unit) | :before(_, unit) | :on_or_after(_, unit) | :on_or_before(_, unit) =>
      unit is :day or semester.has_closed_line(day)
    :nth(_, _) | :nth_to_last(_, _) => semester.has_closed_line(day)
    :nth_week(_) | :last_week | :week => false
  }
}

// The words for the weekday and the week, if this is just a weekday of one of the term's weeks.
fn weekday_and_week(when: When) -> (Words, Words)? {
  words = match when.base {
    :term => copy when.words
    :week(n) => when.words + [Words.nth_week(n)]
    else => return none
  }

  [weekday, within] = words else return none
  is_weekday = weekday is :nth(1, :weekday(_)) | :nth_to_last(1, :weekday(_))
  if is_weekday and within is :nth_week(_) | :last_week { (weekday, within) } else { none }
}

// What's worth a look in the handout that defines the events, one on each line.
pub fn mark_slips(now: Model, file: Str) -> List<Text> {
  var outside = List<Text>(), early = List<Text>()
  for at, event in now.events {
    day = (now.date(event) else panic("it was mended")).first
    if not event.is_deadline
        and weekday_and_week(event.when) is some(words)
        and (event.until is not some(end) or weekday_and_week(end) == words)
        and not now.semester.term.days().has(day) {
      outside.push("{file}:{at + 1}: {natural(day)} is outside the term")
    }

    if event.assigned is some(when) and now.find(when) is some(run) and day < run.first {
      early.push("{file}:{at + 1}: e{event.id} is due {natural(day)}, before it's assigned")
    }
  }

  outside + early
}
