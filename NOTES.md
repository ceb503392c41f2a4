# Notes

## Rules that must always hold
1. No part of any window is outside the notice's validity. A schedule that would put one there is
   refused, with its date, and is never trimmed to fit.
2. Every window ends after it starts, and one that crosses midnight UTC stays one window.
3. A sunrise or a sunset that doesn't happen is never guessed. The day is refused.
4. Sunrise is rounded up to the minute and sunset down, so SR to SS has no darkness in it.
5. The printed text, read back, gives exactly the windows that were shown, and names no date twice.
6. Nothing is printed for the notice until the person has been shown its windows and has said yes.
   They're the windows of the aerodrome, the validity and the schedule that were last given.
7. No window that would start while the notice is valid is left out, and nor is one of the
   validity's own days whose window would reach into it, whether or not that window can be made. The
   schedule is refused instead. A window that would start on a day off isn't part of the schedule.
8. The windows are in order, none is there twice, and no two overlap, whichever parts they're from.
   One may start at the very minute when the one before ends, and they stay separate.
9. No window starts on a day off for its part, and days off take away no other window.
10. A clock time that was typed is never moved, and `ROUND` never adds time: each window lies within
    the one that it would be without `ROUND`.
11. Which windows there are is settled from the exact times, before `ROUND` moves any. A schedule
    that's refused without `ROUND` is refused with it, in the same words.
12. An answer of four characters or fewer never picks an aerodrome, unless it's that aerodrome's
    whole code, or its number in the list.
13. What a refusal says is true, including the date that it names. But a sunrise is only looked for
    before local noon, and a sunset after it, so at a pole "the sun stays down" or "stays up" may be
    true of only that half of the day.

## Other rules

### A day's window
- A window can't be made if it lacks a sunrise or a sunset that it uses, doesn't end after it
  starts, or would last 24 hours or more. So `0800-1600` is fine on a polar day, and a whole day is
  `0000-2359`.
- `SR-SS` is one local day's, and `SS-SR` ends the next morning, with or without `next`. So
  `SR+300 to next SS-300` is refused on a winter day when it has closed up. From SR to SR, or SS to
  SS, both are the same day's unless the end has `next`.
- Between a clock time and a sun term, a window ends the first time that its end comes round, so
  `2200-SS` at Heathrow in mid-December is nearly 18 hours. But without `next`, an end that comes
  less than six hours before the start is refused, as `SR-0800` is when the sun rises at 0805.
- Offsets are added after the rounding to the minute, and before `ROUND`.
- To say on which date a window would start, or when it would end, a missing sunrise or sunset
  counts as the local noon or midnight when the sun comes closest to the horizon, plus the offset.
  That time is never shown.
- Where sunrise or sunset drifts across midnight UTC, one typed window can start twice on a date, or
  not at all.

### Days off
- A window that would start on a day off is no reason to refuse, even if it can't be made, so the
  other rules aren't about it. The one exception is a start that `ROUND` would move to a working
  day. That's refused if its window can be made, doesn't close up, and is at least partly inside the
  validity once it's rounded, even if it's the night before the validity.

### The first and last dates
- A window may start at the validity's first minute, and end at its last. A validity that ends at
  0000 doesn't touch the date that begins then, but a window that ends at 0000 does use that date.
- Windows start on every UTC date that the validity touches, so one that misses the validity
  altogether is refused. But any number of those are left out if a window that's kept, of any part,
  uses their date, as on the morning when the last night's window ends. On the first date, a window
  that can't be made is never left out.
- A window that would start on the UTC date before the validity is refused if it's for one of the
  validity's own days (a local day that has one of its dates) and would run on into the validity,
  whether or not it can be made. `SR-SS` from 0000 is refused like that at Sydney, and at Tromsø on
  2027-07-26. Any other isn't part of the schedule, such as the night before, or a start by the
  clock (`2300-SS` at Singapore). The date before can be a day off even if it's in the year before,
  as for `SR-SS EXC DEC 31` at Sydney from 2027-01-01 0000.

### Refusals
- Of several faults, the first in this list is named. Windows are taken in order of their exact
  starts, with ties in the order typed.
  1. The first excepted date, as typed, that the validity doesn't touch.
  2. The first window that can't be made, is outside the validity, or overlaps the one before, with
     one window's faults in that order. But if a schedule has just one window, which drift starts
     twice on the first date, and both have ended by the validity's start, the second is named.
  3. Having no window at all. The days asked for are blamed, unless the same hours, daily, would get
     "No window starts on" too.
  4. The first window from the date before the validity that can't be made, which 2 passes over.
  5. The first fault that `ROUND` causes. A window that both closes up and moves to a day off is
     said to close up.
- A refusal's dates may be before the validity, and are UTC unless it says "local day". A missing
  sunrise or sunset is named by the UTC date on which it would be, or by "the local day" that lacks
  it if the sun does rise, or set, at any minute of that date.
- A refusal for an overlap gives the date and times of both windows, the earlier first. A window
  that's given twice overlaps itself. A refusal for `ROUND` gives the window's exact date and times.
- The advice to write `next` is only given for a window between a clock time and a sun term that
  doesn't end after it starts.

### What can be typed
- 2400 isn't a time. A step is written just as `5`, `10`, `15` or `30`, so `ROUND 05` can't be read.
- An excepted day has two digits, as in the printed text, and a range stays within its month.
  `FEB 29` can be read, but the validity has to touch one.
- An aerodrome is picked at once by its whole code, or by five characters or more if it's the only
  match and has them unbroken. Spaces around an answer don't count, and a letter with its accent is
  one character. Otherwise up to nine matches are listed, even if there's only one, to be picked by
  number. A number that's in the list comes before a code that's written the same, so `2` is the
  second match, but `02` isn't.
- A catalog is refused whole if it's empty, repeats a code, or has a bad position, code or name.
