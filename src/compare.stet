// What the new calendar does to the deadlines, compared with the previous one.
import ./days { Day }
import ./term_pair { Shift, TermPair }
import ./wording { day_text }
import ./work_start { WorkStart, is_work_start, lacks_assigned_date }

pub fn order_changes(terms: TermPair) -> List<Text> {
  // Every two deadlines are looked at, and there's a line for them if their order has changed.
  claim every a: Shift {
    every b: Shift {
      if terms.has(a) and terms.has(b) and not keep_their_order(a, b) {
        result.has(order_text(a, b)) or result.has(order_text(b, a))
      }
    }
  }

  all = terms.in_previous_order
  var found = List<Text>()
  for at, a in all {
    invariant every i in 0..at {
      every j in i + 1..all.size {
        keep_their_order(all[i], all[j]) or found.has(order_text(all[i], all[j]))
      }
    }

    found.append(all[at + 1..].filter_map(b => order_change(a, b)))
  }

  found
}

spec fn keep_their_order(a: Shift, b: Shift) -> Bool {
  (a.previous < b.previous) == (a.new < b.new) and (b.previous < a.previous) == (b.new < a.new)
}

fn order_change(a: Shift, b: Shift) -> Text? {
  claim (result is none) == keep_their_order(a, b)

  if order_of(a.previous, b.previous) == order_of(a.new, b.new) { none } else { order_text(a, b) }
}

fn order_text(a: Shift, b: Shift) -> Text {
  (previous, new) = (order_of(a.previous, b.previous), order_of(a.new, b.new))
  "{a.name} ({day_text(a.new, :short)}) is now {new.words} {b.name} ({day_text(b.new, :short)}), "
    + "and was {previous.words} it"
}

table Order | words: Str {
  earlier   | "before"
  same_day  | "on the same day as"
  later     | "after"
}

fn order_of(a: Day, b: Day) -> Order {
  if a < b { :earlier } else if a > b { :later } else { :same_day }
}

pub data WorkingTime { shorter: List<Text> = [], not_compared: List<Text> = [] }

pub fn working_time(terms: TermPair) -> WorkingTime {
  // No deadline is passed over. It's listed as not compared, or it's measured and any loss is told.
  claim every deadline in terms.new.deadlines(terms.course) {
    terms.previous.dates.has(deadline.name) or result.not_compared.has(deadline.name)
  }

  claim every shift: Shift {
    if terms.has(shift) {
      if lacks_assigned_date(terms, shift) {
        result.not_compared.has(shift.name)
      } else {
        any time: Allowance {
          is_measured(terms, shift, time)
            and (time.new >= time.previous or result.shorter.has(loss_text(shift, time)))
        }
      }
    }
  }

  var found = WorkingTime { not_compared: terms.newcomers.map(deadline => deadline.name) }
  for at, shift in terms.in_previous_order {
    invariant every done in terms.in_previous_order[..at] {
      if lacks_assigned_date(terms, done) {
        found.not_compared.has(done.name)
      } else {
        any time: Allowance {
          is_measured(terms, done, time)
            and (time.new >= time.previous or found.shorter.has(loss_text(done, time)))
        }
      }
    }

    match measure(terms, shift) {
      none => found.not_compared.push(shift.name)
      some(time) => if time.new < time.previous { found.shorter.push(loss_text(shift, time)) }
    }
  }

  found
}

// The working days that a deadline has in each term, and when they start.
data Allowance { start: WorkStart, previous: Int, new: Int }

// Returns none if the previous calendar can't say when the work started.
fn measure(terms: TermPair, shift: Shift) -> Allowance? {
  proved require terms.has(shift)
  claim (result is none) == lacks_assigned_date(terms, shift)
  claim if result is some(time) { is_measured(terms, shift, time) }

  start = try work_start.find(terms, shift)
  Allowance {
    start,
    previous: terms.previous.calendar.working_days(start.previous, shift.previous),
    new: terms.new.calendar.working_days(start.new, shift.new),
  }
}

fn loss_text(shift: Shift, time: Allowance) -> Text {
  amount = time.new.with_noun("working day", "working days")
  date = day_text(time.start.new, :short)
  since = if time.start.name is some(name) { "{name} ({date})" } else { date }
  "{shift.name}: {amount} after {since}, down from {time.previous}"
}

// Each term's open days are counted from that term's own start, up to its own date for the
// deadline.
spec fn is_measured(terms: TermPair, shift: Shift, time: Allowance) -> Bool {
  is_work_start(terms, shift, time.start)
    and time.previous
      == terms.previous.calendar.tally(:working_day, time.start.previous + 1, shift.previous)
    and time.new == terms.new.calendar.tally(:working_day, time.start.new + 1, shift.new)
}
