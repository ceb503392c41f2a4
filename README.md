# Sunrise Schedule Drafter

Drafts the schedule of a notice to airmen from sunrise, sunset and UTC clock times. It asks for an
aerodrome, the notice's validity and a schedule, and shows each window in a table, with its weekday.
Once you say yes, it prints the schedule text. A schedule is refused if it doesn't fit the validity,
or if its windows overlap.

    stet build      # writes tmp/main
    tmp/main

On a terminal, a line turns green once it can be read, and a mistake in a schedule is underlined as
you type. `back` returns to the question before, and Up recalls an earlier answer. The answers can
also come from a pipe:

    printf '%s\n' heathrow '2027-12-05 0000' '2027-12-20 2359' 1200-SS yes | tmp/main

The questions and the table go to standard error, and only this goes to standard output:

    DEC 05-06 20 1200-1554
    DEC 07-10 16-19 1200-1553
    DEC 11-15 1200-1552

Each line has the dates whose windows all agree, and then those windows, as in
`MAR 22-25 0800-1200 1300-1700`. A date is the UTC date on which a window starts, so
`JAN 10 2200-0600` ends on the 11th. Years are written only if the validity has some date twice.

The exit code is 0 if the text was printed, 1 if you left without it, 2 for a bad option, catalog
or input stream, and 3 if the table or the text couldn't be written.

## What to type
The validity's ends are in UTC, as `2027-01-10 0600` or `2701100600`, in the years 2000 to 2099.

| Schedule | Each day's window |
|-|-|
| `SR+30-SS` | from 30 minutes after sunrise to sunset |
| `SS-15 to SR` | from 15 minutes before sunset to the next sunrise |
| `2200-06:00` | overnight, by the UTC clock |
| `SR-1200` | from sunrise to 1200: a time has four digits, and an offset up to three |
| `SR to next 0600` | from sunrise to the following 0600, even if that's 18 hours or more |
| `DLY SR MINUS30-SS PLUS30` | a notice's own words work too |

A working week has several windows, weekdays and dates to leave out:

    MON-FRI SR+30-1200 1300-SS, SAT 0800-1200 EXC MAR 26-29 APR 02

- Commas separate its parts. A part is its days, and then one or more windows, in any order.
- The days are `DLY`, `DAILY`, or weekdays and ranges, as in `WED SAT-MON`. Only the first part may
  leave them out, and it's then daily.
- The dates after `EXC` are days off for every part, in every year. Each has to be in the validity.
- **Days are UTC.** A window's day is the UTC date on which it starts, so Sydney's Monday daylight
  is `SUN SR-SS`. A window that runs on into a day off stays whole.
- If a part has no window in the table, a line just above the table says so. Parts count from 1.

A schedule may end with `ROUND` and a step of 5, 10, 15 or 30 minutes, so that more days share a
line:

    MON-FRI SR+30-SS EXC MAR 26 ROUND 15

- Which windows there are is settled first, from the exact times, and so is any refusal of them.
- Then, in every part, a start by the sun moves later to a multiple of the step on the UTC clock,
  and an end by the sun moves earlier. Clock times never move.
- A start that moves to 0000 is on the next date. If that's a day off for its part, the schedule is
  refused. So it is if a start would move from a day off to a working day, with some of its window
  inside the validity, or if rounding leaves nothing of a window.

**Sunrise is rounded up to the minute, and sunset down.** Both are for the sun's upper edge on a
sea-level horizon, with standard refraction, so they can differ from a state's published tables.

**A local day goes by longitude,** and not by time zones or the date line. So it's a day behind the
calendar in places such as Samoa.

**A sunrise is only looked for before local noon, and a sunset after it.** At a pole, the year's one
sunrise or sunset can come at any hour, so its day may be refused as having none. "The sun stays
down" or "stays up" is then true of only that half of the day.

## The catalog
src/aerodromes.csv is built in. It's a sample, whose positions are approximate and weren't checked
against any AIP. For real notices, pass your own with `--catalog FILE`, in the same form: a CSV file
with the columns `code`, `name`, `latitude` and `longitude`, in degrees north and east.

## What's proved and what's tested
Proved, for every input:
- **The windows.** Every window of an accepted schedule is inside the validity, ends after it
  starts, and is shorter than a day. They're in order, none is there twice, and no two overlap.
- **Their times.** Before any `ROUND`, each end of a window is the clock time that was asked for, or
  a sunrise or sunset plus its offset. None is trimmed, split at midnight or guessed. Sunrise is a
  minute when the sun is up and wasn't a minute before, and sunset the reverse.
- **Which end goes with a start.** `SR-SS` takes both from one local day, and `SS-SR` ends on the
  next. Between a clock time and the sun, a window ends the first time that its end comes round.
  Without `next`, an end that's under six hours before the start isn't moved to the next day.
- **Days off.** No window starts on a weekday that its part doesn't list, or on an excepted date,
  even after `ROUND`.
- **No lost window.** Days off aside, and going by the times before `ROUND`, an accepted schedule
  has every window that would start on one of the validity's dates. The one exception is a window
  that's wholly outside the validity, on a date that another window uses. Nor is a schedule accepted
  by dropping the validity's first local day, where its window would start on the UTC date before
  and reach into the validity. Both hold even for a window that lacks its sunrise or sunset, or
  would last 24 hours or more.
- **Empty parts.** The parts that are found to be empty are just those that no window is from.
  Numbering the parts, and showing the lines about them, is only tested.
- **Refusals.** The reason for a refusal is true. Unless `ROUND` is at fault, it's never about a
  window that starts on a day off:
  - A window really is outside the validity, is too long, doesn't end after it starts, or overlaps
    another.
  - A missing sunrise or sunset is one that a window needs. On that local day the sun is down at
    about noon, or up at about midnight.
  - "No window" means that none would start on the validity's dates, days off aside. The days asked
    for are only blamed if, without days off, a window would start on those dates, or one for the
    validity's own days would reach into it.
  - An excepted date that the validity doesn't touch is always refused, ahead of any other fault.
- **`ROUND`.** It adds and loses no window, and each lies within the one that it would be without
  `ROUND`. A time by the sun goes to the nearest multiple of the step on the inward side, and a
  clock time never moves. A schedule that's refused without `ROUND` gets the same refusal with it.
  Any other is refused only if rounding really closes a window up, moves its start to a day off, or
  would move it from a day off to a working day with some of the window inside the validity. That
  last is always refused, so no working day loses a rounded window to the day off before it.
- **Short answers.** The search never picks an aerodrome for four characters or fewer, unless
  they're its code or its number in the list. That a code does pick it is only tested.
- **The text.** Read back with nothing but the validity, it gives each window once, and no other,
  and names no date twice. src/reading.stet says how it's read. Writing it never panics.
- **Approval.** The text is printed at most once, and only after a `y` or `yes` to the last table.
  That table was written out with no failure, just before the question, and has the text's windows
  and their weekdays. They're for the aerodrome, validity and schedule that were last given. Nothing
  else can write to standard output but the option parser, as for `--help`, and the line editor.

Where the proofs stop:
- They don't say that all of the validity's daylight or darkness is covered. A window of the day
  before isn't part of the schedule, so `SS-SR` at Heathrow from 0000 has none until that evening.
- They take the program's formula for the sun as the truth, and look for one sunrise and one sunset
  in each local day, on either side of its noon. To say where a window would be, they put a missing
  one at noon or midnight. They only fix those two to within 17 minutes of local mean time.
- They start from the answers as they were understood, and not as they were typed, except for the
  yes and a short answer to the search.
- They cover what's in the table's cells, but not how it's laid out. Nothing checks that anyone was
  looking, so a table that's sent to /dev/null counts as shown, and a yes can be typed ahead.
- Apart from writing the text, they don't rule out a panic.

Checked on every run: the formula never puts noon more than 17 minutes from mean time, or the
program stops before it shows a table. A test tries that on every day from 2000 to 2099.

Only tested:
- The formula for the sun, against a second one at all latitudes, and that SR to SS has no darkness.
- That the exception under "No lost window" is always made, so that such a window isn't refused.
- Which fault is named when there are several, with or without `ROUND`.
- That a window which is typed twice is refused, and not merged.
- That dates whose windows all agree share a line, and the order of the lines and of their windows.
- Reading what's typed, including ranges of weekdays and dates, the catalog and its search, and that
  the line editor stays off standard output.
- The table's layout, heading and lengths, and the lines above it.
- The wording of the refusals, including the dates and times that they print, and that none says
  there's no sunrise or sunset "on" a UTC date that has one.
