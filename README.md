# Sunrise Schedule Drafter

Drafts the daily schedule of a notice to airmen from sunrise, sunset and UTC clock times. It asks
for an aerodrome, the notice's validity and a schedule, and shows each day's window in a table. Once
you say yes, it prints the schedule text. A schedule that doesn't fit the validity is refused.

    stet build      # writes tmp/main
    tmp/main

On a terminal, a line turns green once it can be read, and a mistake in a schedule is underlined as
you type. `back` returns to the question before, and Up recalls an earlier answer. The answers can
also come from a pipe:

    printf '%s\n' heathrow '2027-12-05 0000' '2027-12-20 2359' 1200-SS yes | tmp/main

The questions and the table go to standard error, and only this goes to standard output:

    DEC 05-06 20 1200-1554
    DEC 07-10 16-19 1200-1553
    DEC 11-15 1200-1552

Each line has the dates that share their times. A date is the UTC date on which its window starts,
so `JAN 10 2200-0600` ends on the 11th. Years are written only if the validity has some date twice.

The exit code is 0 if the text was printed, 1 if you left without it, 2 for a bad option, catalog
or input stream, and 3 if the text couldn't be written.

## What to type
The validity's ends are in UTC, as `2027-01-10 0600` or `2701100600`, in the years 2000 to 2099.

| Schedule | Each day's window |
|-|-|
| `SR+30-SS` | from 30 minutes after sunrise to sunset |
| `SS-15 to SR` | from 15 minutes before sunset to the next sunrise |
| `2200-06:00` | overnight, by the UTC clock |
| `SR-1200` | from sunrise to 1200: a time has four digits, and an offset up to three |
| `SR to next 0600` | from sunrise to the following 0600, even if that's 18 hours or more |
| `DLY SR MINUS30-SS PLUS30` | a notice's own words work too |

**Sunrise is rounded up to the minute, and sunset down.** Both are for the sun's upper edge on a
sea-level horizon, with standard refraction, so they can differ from a state's published tables.

## The catalog
src/aerodromes.csv is built in. It's a sample, whose positions are approximate and weren't checked
against any AIP. For real notices, pass your own with `--catalog FILE`, in the same form: a CSV file
with the columns `code`, `name`, `latitude` and `longitude`, in degrees north and east.

## What's proved and what's tested
Proved, for every input:
- Every window of an accepted schedule is inside the validity, ends after it starts, and is shorter
  than a day. A window that's refused as outside the validity really is.
- Each end of a window is the clock time that was asked for, or a sunrise or sunset plus its offset,
  so none is trimmed, split at midnight or guessed. Sunrise is a minute when the sun is up and wasn't
  a minute before, and sunset the reverse, going by the program's formula for the sun.
- Text is only printed for a draft that was made into a table, and only if the last answer to
  "Print this schedule?" was taken as a yes.

Checked on every run: before the text is printed, it's read back and compared with the windows. If
they differed, the program would stop and print nothing.

Only tested: the formula for the sun (against a second one, at all latitudes), which days get a
window and which day's event ends it, that a good schedule is accepted, reading what's typed, the
search, and the wording of the table and the refusals.
