# Sunrise Schedule Drafter

A notice to airmen (NOTAM) tells pilots about a temporary change at an aerodrome, such as a closed
runway. Its *validity* is the whole period for which it's in force. Its *schedule* lists the
*windows* in that period when the change applies, such as each day from noon to sunset.

This program helps airport staff to write that schedule. You describe the windows by sunrise, sunset
and UTC clock times. It works out each day's times at the aerodrome, shows them in a table for you
to approve, and then prints the text for the notice. It refuses a schedule whose windows overlap or
don't fit inside the validity, and tells you why.

## Drafting a schedule
Build the program with `stet build`, and run it as `tmp/main`. It asks for the aerodrome, the start
and the end of the validity, and the schedule. The answers can also come from a pipe. This example
closes a runway at Heathrow from noon to sunset (`SS`) for five days:

    stet build
    printf '%s\n' heathrow '2027-12-06 0000' '2027-12-10 2359' 1200-SS yes | tmp/main

After the questions, it shows this table for your approval:

    EGLL London Heathrow (51.48N 0.46W), valid 2027-12-06 0000 to 2027-12-10 2359
    Sunrise is rounded up to the minute, and sunset down.

    Day  Start (UTC)      End (UTC)        Length
    MON  2027-12-06 1200  2027-12-06 1554  3h 54m
    TUE  2027-12-07 1200  2027-12-07 1553  3h 53m
    WED  2027-12-08 1200  2027-12-08 1553  3h 53m
    THU  2027-12-09 1200  2027-12-09 1553  3h 53m
    FRI  2027-12-10 1200  2027-12-10 1553  3h 53m

    Print this schedule? (yes/no): yes

If you answer `no`, it asks for the schedule again. After a `yes`, it prints the text:

    DEC 06 1200-1554
    DEC 07-10 1200-1553

The text has only dates and clock times. Each line has the dates whose windows all agree, and then
those windows, and the lines are in order of their first dates. A date is the UTC date on which a
window starts, so `JAN 10 2200-0600` ends on the 11th. Years are written only if the validity has
some date twice.

Only the text goes to standard output. The questions and the table go to standard error. The exit
code is 0 if the text was printed, 1 if you left without it, 2 for a bad option, catalog or input
stream, and 3 if the table or the text couldn't be written.

## What to type
For the aerodrome, type its code or part of its name, and pick by number if a list appears. Type the
validity's ends in UTC, as `2027-01-10 0600` or `2701100600`, in the years 2000 to 2099.

After the first question, `back` returns to the one before. On a terminal, a line turns green once
it can be read, a mistake in a schedule is underlined as you type, and Up recalls your earlier
answers to the same question.

The simplest schedule is one window for every day. `SR` is sunrise, and `SS` is sunset.

| Schedule | Each day's window |
|-|-|
| `SR+30-SS` | from 30 minutes after sunrise to sunset |
| `SS-15 to SR` | from 15 minutes before sunset to the next sunrise |
| `2200-06:00` | overnight, by the UTC clock |
| `SR-1200` | from sunrise to 1200: a time has four digits, and an offset up to three |
| `SR to next 0600` | from sunrise to the following 0600, even if that's 18 hours or more |
| `DLY SR MINUS30-SS PLUS30` | the same as `SR-30-SS+30`, in a notice's own words |

### A working week
A schedule can have several windows, weekdays and dates to leave out:

    MON-FRI SR+30-1200 1300-SS, SAT 0800-1200 EXC MAR 26-29 APR 02

- Commas separate its *parts*. A part is its days, and then one or more windows, in any order.
- The days are `DLY`, `DAILY`, or weekdays and ranges, as in `WED SAT-MON`. Only the first part may
  leave them out, and it's then daily. A weekday that a part doesn't list is a *day off* for it.
- The dates after `EXC` are days off for every part, in every year. Each has to be in the validity.
- **Days are UTC.** A window's day is the UTC date on which it starts, so Sydney's Monday daylight
  is `SUN SR-SS`. A window that runs on into a day off stays whole.
- If a part has no window in the table, a line just above the table says so. Parts count from 1.

### Rounding
A schedule may end with `ROUND` and a step of 5, 10, 15 or 30 minutes, so that more days share a
line:

    MON-FRI SR+30-SS EXC MAR 26 ROUND 15

The program first settles which windows there are, or refuses them, from the exact times. Then it
moves each start by the sun later, and each end by the sun earlier, to a multiple of the step on the
UTC clock. Clock times never move, and a start that moves to 0000 is on the next date.

The schedule is refused if rounding would leave nothing of a window, or would move a start to a day
off. It's also refused if a start would move from a day off to a working day, with some of its
window inside the validity.

## The catalog
The aerodromes in src/aerodromes.csv are built in. They're a sample, whose positions are approximate
and weren't checked against any official publication. For real notices, pass your own with
`--catalog FILE`, in the same form: a CSV file with the columns `code`, `name`, `latitude` and
`longitude`, in degrees north and east.

## Limits
- **Sunrise is rounded up to the minute, and sunset down.** Both are for the sun's upper edge on a
  sea-level horizon, with standard refraction, so they can differ from a state's published tables.
- **A local day goes by longitude,** and not by time zones or the date line. So it's a day behind
  the calendar in places such as Samoa.
- **A sunrise is only looked for before local noon, and a sunset after it.** At a pole, the year's
  one sunrise or sunset can come at any hour, so its day may be refused as having none. "The sun
  stays down" or "stays up" is then true of only that half of the day.
- **The validity's first hours may have no window.** The night before isn't part of the schedule, so
  `SS-SR` at Heathrow from 0000 has no window until that evening.

## What's proved and what's tested
`stet prove` proves the following for every input. The proofs start from your answers as the program
understood them, and take its formula for the sun to be right.

- Every window is inside the validity, ends after it starts, and is shorter than a day. The windows
  are in order, and no two overlap.
- Before `ROUND`, each start and end is the clock time that you asked for, or a sunrise or sunset
  that really happens, plus its offset. No window is trimmed to fit or split at midnight.
- No window starts on a day off.
- An accepted schedule has every window that would start on a working day during the validity.
- `ROUND` adds and loses no window. It only moves the sun's times inward, to the nearest multiple of
  the step.
- A schedule is only refused for a fault that it really has. Here a sunrise or a sunset counts as
  missing if the sun is down at about local noon, or up at about local midnight.
- The parts that are found to have no window are exactly those that have none.
- A search of up to four characters picks an aerodrome only by its code or its number in the list.
- The printed text, read back, gives exactly the windows in the table, and names no date twice.
- The text is printed at most once, and only after its table was written out and you answered yes.
  It's for the aerodrome, the validity and the schedule that you last gave.

The proofs don't rule out a crash. One thing that they rely on is checked on every run: the program
stops if its formula puts noon more than 17 minutes from local mean time.

These things are only tested, by `stet test --scripts`:

- The formula for the sun agrees with a second one at all latitudes, and `SR-SS` has no darkness.
- Your answers and the catalog are read correctly, and a search finds the right aerodromes.
- On the validity's first and last dates, a window that's wholly outside it is left out, and not
  refused, if another window uses that date.
- A window that's typed twice is refused.
- A refusal names the first fault, with the right words, dates and times.
- The table and the lines above it are laid out correctly.
- Dates whose windows agree share a line of the text, and the lines are in order.
- Editing a line on a terminal works, and writes nothing to standard output.
