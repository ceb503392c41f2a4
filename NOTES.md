# Notes

## Open questions
- **When would a first day's window have ended, if its ending sunrise or sunset is missing?**
  It's taken as the local noon or midnight when the sun comes closest to the horizon, plus the
  offset. That only decides whether the day is refused or passed over, and is never shown. The
  alternative is to refuse such a day however late the validity starts.

## Rules that must always hold
1. No part of any window is outside the notice's validity. A schedule that would put one there is
   refused, with its date, and is never trimmed to fit.
2. Every window ends after it starts, and one that crosses midnight UTC stays one window.
3. A sunrise or a sunset that doesn't happen is never guessed. The day is refused.
4. Sunrise is rounded up to the minute and sunset down, so SR to SS has no darkness in it.
5. The printed text, read back, gives exactly the windows that were shown.
6. Nothing is printed for the notice until the person has been shown its windows and has said yes.
   They're the windows of the aerodrome, the validity and the schedule that were last given.
7. The windows are in order, and none is there twice. No window that would start while the notice is
   valid is left out, and nor is one of the validity's own days whose window would reach into it,
   whether or not that window can be made. The schedule is refused instead.
8. No two windows of a schedule overlap. One may start at the very minute when the one before ends.

## Other rules
- A window starts on every UTC date that the validity touches, so a first or last day whose window
  misses the validity altogether is refused, and not dropped. There's one exception, so that an
  overnight schedule can fit: a window that's wholly outside the validity is left out if another
  window already uses its date, as on the morning when the last night's window ends.
- A window that starts on the UTC date before the validity, and runs on into it, is refused if it's
  for one of the validity's own days at the aerodrome, as `SR-SS` is at Sydney from 0000. The night
  before (`SS-SR` at Heathrow from 0000) and a start by the clock on the date before (`2300-SS` at
  Singapore) aren't part of the schedule, so the validity's first hours then have no window.
- One of the validity's own days that would start on the UTC date before is also refused if its
  window lacks a sunrise or a sunset, or would last 24 hours or more, as `SR-SS` is at Tromsø from
  2027-07-26 0000. It's passed over only if its window would have ended by the validity's start.
- A window may start at the validity's first minute, and end at its last.
- A validity that ends at 0000 doesn't touch the date that begins then. A window that ends at 0000
  does use that date, as the table shows, so a later window there that's wholly outside is left out.
- A window is shorter than 24 hours, since two clock times can't say more. A whole day is
  `0000-2359`, and 2400 isn't a time.
- `SR-SS` is one local day's, and `SS-SR` ends the next morning. From SR to SR, or SS to SS, both
  are the same day's unless the end has `next`.
- `next` is ignored between SR and SS. So `SR+300 to next SS-300` is refused on a winter day when it
  has closed up, and doesn't run on to the next day.
- Between a clock time and a sun term, an end that comes less than six hours before the start is
  refused, as `SR-0800` is when the sun rises at 0805. `SR to next 0800` asks for the long window.
  An end that's any earlier is the next day's even without `next`, so `2200-SS` at Heathrow in
  mid-December is nearly 18 hours.
- A polar day is refused only if it lacks an event that the schedule uses, so `0800-1600` is fine.
- The printed text has clock times, and never SR or SS.
- Offsets are added after the rounding.
- Where sunrise or sunset drifts across midnight UTC, a date can have two windows or none. A
  validity in which no window starts is refused.
- A sunrise is only looked for before local noon, and a sunset after it. At a pole, the year's one
  sunrise can come at any hour, so its day may be refused as having none.
- A refusal names the earliest date at fault. All dates are UTC, and may be before the validity. The
  exception is a window from the date before that can't be made: it's named only if nothing else is
  wrong. So if no window starts in the validity at all, that's what the refusal says.
- A refusal for an overlap gives the date and times of both windows, the earlier first. The fault
  belongs to the later window, and comes after that window's other faults.
- An aerodrome is picked at once by its whole code, or if it's the only match and has the typed text
  unbroken. Otherwise up to nine matches are listed, to be picked by number. A number that's in
  the list comes before a code that's written the same, so `2` is the second match, but `02` isn't.
- A catalog is refused whole if it's empty, repeats a code, or has a bad position, code or name.
