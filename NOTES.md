# Notes

## Rules that must always hold
1. No part of any window is outside the notice's validity. A schedule that would put one there is
   refused, with its date, and is never trimmed to fit.
2. Every window ends after it starts, and one that crosses midnight UTC stays one window.
3. A sunrise or a sunset that doesn't happen is never guessed. The day is refused.
4. Sunrise is rounded up to the minute and sunset down, so SR to SS has no darkness in it.
5. The printed text, read back, gives exactly the windows that were shown.
6. Nothing is printed for the notice until the person has been shown its windows and has said yes.
   They're the windows of the aerodrome, the validity and the schedule that were last given.
7. The windows are in order, and none is there twice. No window that would start while the notice is
   valid is left out, and nor is one of the validity's own days whose window would reach into it,
   whether or not that window can be made. The schedule is refused instead. A window that would
   start on a day off isn't part of the schedule.
8. No two windows of a schedule overlap, whichever parts they're from. One may start at the very
   minute when the one before ends, and they stay separate.
9. No window starts on a day off for its part, and days off take away no other window.
10. The text names no date twice.
11. `ROUND` never adds time: each window lies within the one that it would be without `ROUND`.
12. A clock time that was typed is never moved.
13. Which windows there are is settled from the exact times, before `ROUND` moves any. A schedule
    that's refused without `ROUND` is refused with it, in the same words.
14. An answer of four characters or fewer never picks an aerodrome, unless it's that aerodrome's
    whole code, or its number in the list.
15. What a refusal says is true, including the date that it names. But a sunrise is only looked for
    before local noon, and a sunset after it, so at a pole "the sun stays down" or "stays up" may be
    true of only that half of the day.

## Other rules
- A window's day is the UTC date on which it starts, even where the local day differs. A day off is
  an excepted date, or a weekday that the window's part doesn't list. A window that runs on into a
  day off stays whole. One that would start on a day off is never a reason to refuse, even if it
  can't be made, so the rules below aren't about it. The one exception is where `ROUND` would move
  it to a working day.
- An excepted date is also a day off in the year before the validity, as for `SR-SS EXC DEC 31` at
  Sydney from 2027-01-01 0000, whose first window would start on 2026-12-31.
- To say on which date a window would start, or when it would end, a missing sunrise or sunset
  counts as the local noon or midnight when the sun comes closest to the horizon, plus the offset.
  That time is never shown.
- Each window starts on every UTC date that the validity touches, so a first or last day whose
  window misses the validity altogether is refused, and not dropped. There's one exception: any
  number of windows that are wholly outside the validity are left out if a window that's kept, of
  any part, uses their date, as on the morning when the last night's window ends.
- A first date's window that can't be made is refused, even if it would have ended by the validity's
  start and a later window uses that date.
- A window that starts on the UTC date before the validity, and runs on into it, is refused if it's
  for one of the validity's own days at the aerodrome, as `SR-SS` is at Sydney from 0000. The night
  before (`SS-SR` at Heathrow from 0000) and a start by the clock on the date before (`2300-SS` at
  Singapore) aren't part of the schedule, so the validity's first hours then have no window.
- One of the validity's own days that would start on the UTC date before is also refused if its
  window lacks a sunrise or a sunset, or would last 24 hours or more, as `SR-SS` is at Tromsø from
  2027-07-26 0000. It's passed over only if its window would have ended by the validity's start.
- A window may start at the validity's first minute, and end at its last.
- A validity that ends at 0000 doesn't touch the date that begins then. A window that ends at 0000
  does use that date, as the table shows, so a later window there that's wholly outside is left out.
- A window is shorter than 24 hours, since two clock times can't say more. A whole day is
  `0000-2359`, and 2400 isn't a time.
- `SR-SS` is one local day's, and `SS-SR` ends the next morning. From SR to SR, or SS to SS, both
  are the same day's unless the end has `next`.
- `next` is ignored between SR and SS. So `SR+300 to next SS-300` is refused on a winter day when it
  has closed up, and doesn't run on to the next day.
- Between a clock time and a sun term, an end that comes less than six hours before the start is
  refused, as `SR-0800` is when the sun rises at 0805. `SR to next 0800` asks for the long window.
  An end that's any earlier is the next day's even without `next`, so `2200-SS` at Heathrow in
  mid-December is nearly 18 hours.
- A polar day is refused only if it lacks an event that the schedule uses, so `0800-1600` is fine.
- The printed text has dates and clock times, and never SR, SS, weekdays or `EXC`. Dates share a
  line exactly when all their windows agree, and lines are in order of their first dates.
- An excepted day has two digits, as in the printed text, and a range stays within its month.
  `FEB 29` can be read, but the validity has to touch one.
- Offsets are added after the rounding to the minute, and before `ROUND`.
- A step is written just as `5`, `10`, `15` or `30`, so `ROUND 05` can't be read.
- A day off's window that `ROUND` would move to a working day is refused only if it can be made, and
  some of it would be inside the validity once it's rounded. That goes for the night before the
  validity too. One that would close up isn't refused.
- A fault that `ROUND` causes is named only if the exact times have none. It's for the first such
  window by exact start, with ties in the order typed, and gives its exact date and times. One that
  both closes up and moves to a day off is said to close up.
- Where sunrise or sunset drifts across midnight UTC, a date can have two windows or none. A
  validity in which no window starts is refused. The refusal blames the days asked for unless the
  same hours, daily, would get "No window starts on" too.
- A missing sunrise or sunset is named by the UTC date on which it would be. If the sun does rise,
  or set, at any minute of that date, the refusal names "the local day" that lacks it instead.
- An excepted date that the validity doesn't touch is refused before any other fault, and the first
  that was typed is named.
- Otherwise a refusal is for the first window at fault, in order of their starts, with ties in the
  order typed. The exception is a window from the date before that can't be made: it's named only if
  nothing else is wrong with the exact times. So if no window starts in the validity at all, that's
  what the refusal says.
- A refusal's dates may be before the validity, and are UTC unless it says "local day".
- If a schedule has just one window, which drift starts twice on the first date, and both have ended
  by the validity's start, the refusal names the second.
- A refusal for an overlap gives the date and times of both windows, the earlier first. The fault
  belongs to the later window, and comes after that window's other faults. A window that's given
  twice overlaps itself.
- An aerodrome is picked at once by its whole code, or by five characters or more if it's the only
  match and has them unbroken. Spaces around an answer don't count, and a letter with its accent is
  one character. Otherwise up to nine matches are listed, even if there's only one, to be picked by
  number. A number that's in the list comes before a code that's written the same, so `2` is the
  second match, but `02` isn't.
- A catalog is refused whole if it's empty, repeats a code, or has a bad position, code or name.
