# Reviews

## 2027-01-07, at c33c694: no bug found

### What was tried
- Over 10,000 random sessions, against a model written for this review, with weekdays, `EXC`,
  `ROUND`, large offsets, polar days and sunrises near midnight UTC. All agreed on whether to
  refuse, and the 1,657 that were accepted agreed on every window.
- A year of `SR-SS` at each built-in aerodrome, against another formula for the sun. At 69, every
  time was the right minute, to within 15 seconds. The four in the Arctic were refused, rightly.
- The ends of a year and of the century, a whole century of a working week (0.6 s), mistyped
  schedules, and going back to change every answer.
- Searches with accents, punctuation and unknown codes. Catalogs that were cut short, doubled,
  reordered, linked, piped or 80,000 rows long, or had bad positions. Closed and full streams.
- On a terminal: the marks at each key, pasting, typing ahead, history, Ctrl-C, Ctrl-D and a narrow
  window.

### For the owner to decide
Each of these follows README.md or NOTES.md, so none is a bug, but each could hurt a user. In all
but the last two, only the table shows that something is amiss.

1. **`ROUND` can leave a Monday out of `MON-FRI`.** VGHS, 2703280000 to 2704011300,
   `MON-FRI SR-SS ROUND 15` prints `MAR 30-31 APR 01 0000-1200`. Monday the 29th would be 0000-1200
   too, but its exact start is just before midnight on Sunday, a day off.
2. **Days off are UTC, so they can miss the local day.** VGHS, 2703220000 to 2703281300,
   `SR-SS EXC MAR 26` keeps the 26th's daylight, as `MAR 25 2358-1211`, and drops the 27th's. Until
   the 24th, the same schedule's dates are the local ones. At YSSY, `MON-FRI SR-SS` is the daylight
   of Tuesday to Saturday.
3. **The validity's first hours can have no window.** KLAX, 2706010000 to 2706041200, `SR-SS` begins
   with `JUN 01 1244-0259`, though the sun is up for the validity's first three hours. EGLL,
   2703010000 to 2703031200, `SS-SR` leaves out the dark hours of the first morning in the same way.
4. **A window that has closed up by six hours or more becomes a long one.** EGLL, 2712140000 to
   2712161800, `2200-SS` prints `DEC 14 2200-1552` and `DEC 15 2200-1553`, nearly 18 hours each.
5. **The same six hours refuse an ordinary summer day.** EGLL, 2706010000 to 2706032359, `SR-2200`
   is refused as running "from 2027-06-01 0351 to 2027-05-31 2200". The refusal does suggest `next`,
   which gives 0351-2200.
6. **The two open questions in NOTES.md refuse as it says.** The first stops a plain working week:
   VGHS, 2703220000 to 2703281300, `MON-FRI SR-SS ROUND 15`. It's best decided along with 1.
