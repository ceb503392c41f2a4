// The questions, in order: aerodrome, validity, schedule, and whether to print it.
import ./ask { Asker, Complaint, Span, say }
import ./catalog { Aerodrome, Catalog }
import ./draft { Draft }
import ./report
import ./schedule { Schedule }
import ./utc
import ./validity { NoticeTime, Validity }

// The next question, with the answers so far.
type Step =
  | aerodrome
  | start(Aerodrome)
  | end(Aerodrome, NoticeTime)
  | schedule(Aerodrome, Validity)

// Returns the draft that the person approved.
pub fn run(edit asker: Asker, aerodromes: Catalog) -> Draft {
  claim if succeeds {
    report.windows_table(result) called and last is_approved returned true
  }

  say("Type part of an aerodrome's code or name. Later, \"back\" returns to the question before.")
  var step = Step.aerodrome
  loop {
    step = match step {
      :aerodrome => :start(ask_aerodrome(edit asker, aerodromes))
      :start(place) => match ask_start(edit asker) {
        some(start) => :end(place, start)
        none => :aerodrome
      }
      :end(place, start) => match ask_end(edit asker, start) {
        some(period) => :schedule(place, period)
        none => :start(place)
      }
      :schedule(place, period) => match ask_until_approved(edit asker, place, period) {
        some(approved) => return approved
        none => :end(place, period.start)
      }
    }
  }
}

const max_listed = 9

type Search = chosen(Aerodrome) | candidates(List<Aerodrome>)

fn ask_aerodrome(edit asker: Asker, aerodromes: Catalog) -> Aerodrome {
  var listed = List<Aerodrome>()
  loop {
    question = if listed.is_empty() { "Aerodrome" } else { "Number, or another search" }
    match asker.ask(question, line => search(aerodromes, listed, line.trim())) {
      :chosen(aerodrome) => {
        say(report.describe(aerodrome))
        say("The validity is in UTC, as in 2027-01-10 0600 or 2701100600.")
        return aerodrome
      }
      :candidates(found) => listed = found
    }

    for index, aerodrome in listed { say("  {index + 1}  {aerodrome.label()}") }
  }
}

fn search(aerodromes: Catalog, listed: [Aerodrome], typed: Str) -> Search {
  if typed.is_empty() { fail Complaint { message: "Type part of a code or a name." } }
  if typed.parse_digits(10) is some(number) and 1 <= number <= listed.size {
    return :chosen(listed[number - 1])
  }

  if aerodromes.identify(typed) is some(aerodrome) { return :chosen(aerodrome) }
  found = aerodromes.search(typed, max_listed)
  if found.is_empty() {
    fail Complaint { message: "No aerodrome in the catalog matches that." }
  }

  :candidates(found)
}

// This and the questions below return none if the answer is "back".
fn ask_start(edit asker: Asker) -> NoticeTime? {
  ask_or_back(edit asker, "Valid from", line => validity.parse_time(line) catch problem {
    fail Complaint { message: problem.message }
  })
}

fn ask_end(edit asker: Asker, start: NoticeTime) -> Validity? {
  ask_or_back(edit asker, "Valid until", line => validity.parse_end(line, start) catch problem {
    fail Complaint { message: problem.message }
  })
}

fn ask_schedule(edit asker: Asker) -> Schedule? {
  ask_or_back(
    edit asker,
    "Daily schedule",
    line => schedule.parse(line) catch part {
      fail Complaint { message: part.reason.message, span: span_of(part) }
    },
    line => schedule.mistake_so_far(line).map(part => span_of(part)),
  )
}

fn span_of(part: schedule.Unreadable) -> Span { Span { start: part.start, end: part.end } }

fn ask_or_back<T: Owned>(
  edit asker: Asker,
  question: Str,
  parse: readonly fn(Str) -> T fails Complaint,
  mistake: readonly fn(Str) -> Span? = ask.no_mistake,
) -> T? {
  asker.ask<T?>(
    question,
    line => if line.trim().equals_no_case_ascii("back") { none } else { some(parse(line)) },
    line => if "back".starts_with(line.trim().lower_ascii()) { none } else { mistake(line) },
  )
}

fn ask_until_approved(edit asker: Asker, place: Aerodrome, period: Validity) -> Draft? {
  claim if succeeds and result is some(approved) {
    report.windows_table(approved) called and last is_approved returned true
  }

  say("A schedule is a start and an end, as in SR+30-SS, SS-15 to 0600 or 0800-1600 (UTC).")
  loop {
    daily = try ask_schedule(edit asker)
    drafted = draft.plan(place.position(), period, daily) catch refusal {
      say("Refused. {refusal.message(period)}\n{advice(refusal, daily)}")
      continue
    }

    say("\n{report.describe(place)}, valid {utc.format(period.start)} to {utc.format(period.end)}")
    say("Sunrise is rounded up to the minute, and sunset down.\n")
    say(report.windows_table(drafted))
    if is_approved(edit asker) { return drafted }
  }
}

fn advice(refusal: draft.Refusal, daily: Schedule) -> Str {
  is_mixed = (daily.start is :clock(_)) != (daily.end is :clock(_))
  if is_mixed and refusal is :bad_window(:not_after_start(_, _)) {
    "If every window is meant to run on to the next such time, write \"next\" before the end."
  } else {
    "Change the schedule, or type \"back\" to change the validity."
  }
}

fn is_approved(edit asker: Asker) -> Bool {
  asker.ask("Print this schedule? (yes/no)", line => yes_or_no(line))
}

fn yes_or_no(line: Str) -> Bool {
  match line.trim().lower_ascii() {
    "y" | "yes" => true
    "n" | "no" | "back" => false
    else => fail Complaint { message: "Answer yes or no." }
  }
}
