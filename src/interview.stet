// The questions, in order: aerodrome, validity, schedule, and whether to print it.
import system
import unicode
import ./ask { Asker, Complaint, Span, say }
import ./catalog { Aerodrome, Catalog }
import ./draft { Draft }
import ./report
import ./schedule { Schedule }
import ./utc
import ./validity { NoticeTime, Validity }

// A question, with the answers that come before it.
type Question =
  | aerodrome
  | start(Aerodrome)
  | end(Aerodrome, NoticeTime)
  | schedule(Aerodrome, Validity)

// These are the answers that were last given.
spec fn is_last_place(place: Aerodrome) -> Bool {
  last ask_aerodrome returned given and identical(given, place)
}

spec fn is_last_start(start: Int) -> Bool { last ask_start returned some(given) and given == start }

spec fn is_last_period(period: Validity) -> Bool {
  is_last_start(period.start) and last ask_end returned some(given) and given == period
}

// The draft was planned for this aerodrome and validity, and for the schedule that was last given.
// The last review was of it, and got a yes.
spec fn is_agreed(drafted: Draft, place: Aerodrome, period: Validity) -> Bool {
  last ask_schedule returned some(last_given)
    and last draft.plan(position, during, asked_for) returned planned
    and identical(position.latitude, place.latitude)
    and identical(position.longitude, place.longitude)
    and during == period
    and asked_for == last_given
    and planned == drafted
    and last review(_, named, reviewed) returned true
    and identical(named, place)
    and reviewed == drafted
}

// Returns the draft that the person approved.
pub fn run(edit asker: Asker, aerodromes: Catalog) -> Draft {
  claim if succeeds {
    last ask_aerodrome returned place
      and is_last_period(result.validity)
      and is_agreed(result, place, result.validity)
  }

  say("Type part of an aerodrome's code or name. Later, \"back\" returns to the question before.")
  var next = Question.aerodrome
  loop {
    invariant match next {
      :aerodrome => true
      :start(place) => is_last_place(place)
      :end(place, start) => is_last_place(place) and is_last_start(start)
      :schedule(place, period) => is_last_place(place) and is_last_period(period)
    }

    next = match next {
      :aerodrome => :start(ask_aerodrome(edit asker, aerodromes))
      :start(place) => match ask_start(edit asker) {
        some(start) => :end(place, start)
        none => :aerodrome
      }
      :end(place, start) => match ask_end(edit asker, start) {
        some(period) => :schedule(place, period)
        none => :start(place)
      }
      :schedule(place, period) => match ask_until_approved(edit asker, place, period) {
        some(approved) => return approved
        none => :end(place, period.start)
      }
    }
  }
}

const max_listed = 9

type Search = chosen(Aerodrome) | candidates(List<Aerodrome>)

fn ask_aerodrome(edit asker: Asker, aerodromes: Catalog) -> Aerodrome {
  var listed = List<Aerodrome>()
  loop {
    question = if listed.is_empty() { "Aerodrome" } else { "Number, or another search" }
    match asker.ask(question, line => search(aerodromes, listed, line.trim())) {
      :chosen(aerodrome) => {
        say(report.describe(aerodrome))
        say("The validity is in UTC, as in 2027-01-10 0600 or 2701100600.")
        return aerodrome
      }
      :candidates(found) => listed = found
    }

    for index, aerodrome in listed { say("  {index + 1}  {aerodrome.label()}") }
  }
}

fn search(aerodromes: Catalog, listed: [Aerodrome], typed: Str) -> Search {
  // Four characters or fewer never pick an aerodrome, unless they're its code or its number.
  claim if succeeds and result is :chosen(picked) and unicode.grapheme_count(typed) <= 4 {
    picked.code.equals_no_case_ascii(typed)
      or any index, each in listed { typed == "{index + 1}" and identical(each, picked) }
  }

  if typed.is_empty() { fail Complaint { message: "Type part of a code or a name." } }
  for index, aerodrome in listed {
    if typed == "{index + 1}" { return :chosen(aerodrome) }
  }

  if aerodromes.identify(typed) is some(aerodrome) { return :chosen(aerodrome) }
  found = aerodromes.search(typed, max_listed)
  if found.is_empty() {
    fail Complaint { message: "No aerodrome in the catalog matches that." }
  }

  :candidates(found)
}

// This and the questions below return none if the answer is "back".
fn ask_start(edit asker: Asker) -> NoticeTime? {
  ask_or_back(edit asker, "Valid from", line => validity.parse_time(line) catch problem {
    fail Complaint { message: problem.message }
  })
}

fn ask_end(edit asker: Asker, start: NoticeTime) -> Validity? {
  claim if succeeds and result is some(period) { period.start == start }

  ask_or_back(edit asker, "Valid until", line => validity.parse_end(line, start) catch problem {
    fail Complaint { message: problem.message }
  })
}

fn ask_schedule(edit asker: Asker) -> Schedule? {
  ask_or_back(
    edit asker,
    "Daily schedule",
    line => schedule.parse(line) catch unreadable {
      fail Complaint { message: unreadable.reason.message, span: span_of(unreadable) }
    },
    line => schedule.mistake_so_far(line).map(span_of),
  )
}

fn span_of(unreadable: schedule.Unreadable) -> Span {
  Span { start: unreadable.start, end: unreadable.end }
}

fn ask_or_back<T: Owned>(
  edit asker: Asker,
  question: Str,
  parse: readonly fn(Str) -> T fails Complaint,
  mistake: readonly fn(Str) -> Span? = ask.no_mistake,
) -> T? {
  asker.ask<T?>(
    question,
    line => if line.trim().equals_no_case_ascii("back") { none } else { some(parse(line)) },
    line => if "back".starts_with(line.trim().lower_ascii()) { none } else { mistake(line) },
  )
}

fn ask_until_approved(edit asker: Asker, place: Aerodrome, period: Validity) -> Draft? {
  claim if succeeds and result is some(approved) {
    approved.validity == period and is_agreed(approved, place, period)
  }

  say("A window is a start and an end, as in SR+30-SS, SS-15 to 0600 or 0800-1600 (UTC).")
  say("A schedule has one or more, DLY or on weekdays, and may end with dates to leave out:")
  say("  MON-FRI SR+30-1200 1300-SS, SAT SUN 0800-1200 EXC MAR 26-29 APR 02")
  say("Days are UTC: a window's day is the UTC date on which it starts.")
  say("End with ROUND 5, 10, 15 or 30 to move the sun's times inward, as in SR+30-SS ROUND 15.")
  loop {
    given = try ask_schedule(edit asker)
    drafted = draft.plan(place.position(), period, given) catch refusal {
      say("Refused. {refusal.message(place.position(), period)}\n{refusal.advice()}")
      continue
    }

    if review(edit asker, place, drafted) { return drafted }
  }
}

// The table couldn't be written, so there's nothing to say yes to.
pub data NotShown { reason: system.FsError }

// Shows the draft, and returns true if the person then says yes.
fn review(edit asker: Asker, place: Aerodrome, drafted: Draft) -> Bool {
  // When the question is asked, the draft's table is the last thing that was said, and all of it
  // was written.
  claim before is_approved(_) {
    last report.windows_table(tabled) returned lines
      and tabled == drafted
      and last Stderr.write(said) returned :done
      and said == "{lines}\n".bytes
  }

  claim if succeeds { last is_approved returned answer and answer == result }

  period = drafted.validity
  say("\n{report.describe(place)}, valid {utc.format(period.start)} to {utc.format(period.end)}")
  say("Sunrise is rounded up to the minute, and sunset down.")
  if drafted.step is some(step) {
    say("Times by the sun are then moved inward to a multiple of {step} minutes.")
  }

  say("")
  for part in drafted.empty_parts { say("Part {part} has no window in this validity.") }
  if Stderr.write("{report.windows_table(drafted)}\n".bytes) is :failed(reason) {
    fail NotShown { reason }
  }

  is_approved(edit asker)
}

fn is_approved(edit asker: Asker) -> Bool {
  claim if succeeds {
    last Asker.next_line returned line and result == (line.trim().lower_ascii() is "y" | "yes")
  }

  asker.ask("Print this schedule? (yes/no)", line => yes_or_no(line))
}

fn yes_or_no(line: Str) -> Bool {
  match line.trim().lower_ascii() {
    "y" | "yes" => true
    "n" | "no" | "back" => false
    else => fail Complaint { message: "Answer yes or no." }
  }
}
