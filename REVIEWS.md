# Reviews

## 2027-01-07, at c33c694: no bug found

### What was tried
- Over 10,000 random sessions, against a model written for this review, with weekdays, `EXC`,
  `ROUND`, large offsets, polar days and sunrises near midnight UTC. All agreed on whether to
  refuse, and the 1,657 that were accepted agreed on every window.
- A year of `SR-SS` at each built-in aerodrome, against another formula for the sun. At 69, every
  time was the right minute, to within 15 seconds. The four in the Arctic were refused, rightly.
- The ends of a year and of the century, a whole century of a working week (0.6 s), mistyped
  schedules, and going back to change every answer.
- Searches with accents, punctuation and unknown codes. Catalogs that were cut short, doubled,
  reordered, linked, piped or 80,000 rows long, or had bad positions. Closed and full streams.
- On a terminal: the marks at each key, pasting, typing ahead, history, Ctrl-C, Ctrl-D and a narrow
  window.

### For the owner to decide
Each of these follows README.md or NOTES.md, so none is a bug, but each could hurt a user. In all
but the last two, only the table shows that something is amiss.

1. **`ROUND` can leave a Monday out of `MON-FRI`.** VGHS, 2703280000 to 2704011300,
   `MON-FRI SR-SS ROUND 15` prints `MAR 30-31 APR 01 0000-1200`. Monday the 29th would be 0000-1200
   too, but its exact start is just before midnight on Sunday, a day off.
2. **Days off are UTC, so they can miss the local day.** VGHS, 2703220000 to 2703281300,
   `SR-SS EXC MAR 26` keeps the 26th's daylight, as `MAR 25 2358-1211`, and drops the 27th's. Until
   the 24th, the same schedule's dates are the local ones. At YSSY, `MON-FRI SR-SS` is the daylight
   of Tuesday to Saturday.
3. **The validity's first hours can have no window.** KLAX, 2706010000 to 2706041200, `SR-SS` begins
   with `JUN 01 1244-0259`, though the sun is up for the validity's first three hours. EGLL,
   2703010000 to 2703031200, `SS-SR` leaves out the dark hours of the first morning in the same way.
4. **A window that has closed up by six hours or more becomes a long one.** EGLL, 2712140000 to
   2712161800, `2200-SS` prints `DEC 14 2200-1552` and `DEC 15 2200-1553`, nearly 18 hours each.
5. **The same six hours refuse an ordinary summer day.** EGLL, 2706010000 to 2706032359, `SR-2200`
   is refused as running "from 2027-06-01 0351 to 2027-05-31 2200". The refusal does suggest `next`,
   which gives 0351-2200.
6. **The two open questions in NOTES.md refuse as it says.** The first stops a plain working week:
   VGHS, 2703220000 to 2703281300, `MON-FRI SR-SS ROUND 15`. It's best decided along with 1.

## 2027-01-07, at 7571d8a: one small bug, in the wording of a refusal

No wrong window, wrong text or panic was found.

### Bug
1. **A refusal blames the days asked for, when they aren't at fault.** ENTC, 2707260000 to
   2707262359, `MON-FRI SR+60-SS`. That date is a Monday.
   - The right answer is "No window starts on 2027-07-26, the validity's only date." NOTES.md blames
     the days "only if there would be a window without days off", and here there wouldn't be: plain
     `SR+60-SS` gets just that answer.
   - The program says "No window falls on the days asked for." No other choice of days would help.
   - It's rare, and the schedule is refused either way. It was only seen with a validity of one
     date, at the end of the midnight sun. ENSB, 2808240000 to 2808242359, `THU SR+30-SS` is another.

### What was tried
- The review above compared only whether a schedule is refused. This one compared the refusal's
  reason, dates and times, or else the whole printed text, with a model of the rules that uses the
  same formula for the sun. It ran 28,000 random sessions, of which 3,077 were accepted, aimed at the
  poles, the date line, the edges of polar days and validities that just fit. Three differed, all by
  the bug above.
- The dates on which sunrise and sunset stop and resume in 2027, at the four Arctic aerodromes.
- Catalogs as spreadsheets save them: a byte-order mark, CRLF, Latin-1, UTF-16, decimal commas, blank
  rows, extra and repeated columns, stray quotes, and control characters outside ASCII.
- Piped answers with CRLF, bad UTF-8 and control characters, and the program piped into itself.
- On a terminal: Ctrl-Z and `fg`, Ctrl-R, a line break inside an answer, bad UTF-8, resizing, a size
  of zero, `TERM=dumb`, and SIGTERM, which leaves the terminal as it was.
- A century of 24 windows a day: 0.8 s by the clock, and 10 s by the sun. 1,439 windows a day.

### For the owner to decide
Each of these follows README.md or NOTES.md, but could hurt a user.

1. **A code that isn't in the catalog can pick another aerodrome at once.** `MUHA`, which is Havana,
   picks `DNMM Lagos Murtala Muhammed` with no list, and the times are then Lagos's. The name is
   shown twice among the questions, but isn't in the text, so a script wouldn't notice.
2. **A whole part can vanish with no warning.** EGLL, 2703010000 to 2703051800,
   `MON-FRI 0800-1600, SAT 0800-1200` prints only `MAR 01-05 0800-1600`. If the validity was meant to
   include Saturday, nothing says so, though an `EXC` date outside it would be refused.
3. **A validity that ends too early can drop a window, where SPEC.md would refuse it.** EGLL,
   2703010000 to 2703051230, `0800-1200 1300-1700` is accepted, and ends with `MAR 05 0800-1200`.
4. **Just east of 180°, the first local day's daylight is dropped.** With the catalog row
   `NSFA,Apia Faleolo,-13.83,-172.01`, 2703010000 to 2703031200, `SR-SS` prints `MAR 01-02 1730-0550`.
   The validity starts at 1300 on March 1 in Samoa, and that afternoon has no window. At NFFN, the
   same answers are refused for that reason. A "local day" goes by longitude, and not the calendar.
5. **"There's no sunrise" can name a date that has one.** With `ENOE,Troll,-71.96,2.45`, 2711100000
   to 2711102359, `SR-1200` is refused: "There's no sunrise on 2027-11-10". Ending the validity at
   2300 prints `NOV 10 0009-1200`. The missing sunrise is the 11th's, which counts as 2334 on the 10th.
6. **A holiday that moves is also taken off in other years.** EGLL, 2703010000 to 2804302359,
   `MON-FRI 0800-1600 EXC MAR 26-29`, for Easter 2027, also drops 2028-03-27 to 29, which are
   ordinary weekdays. There's no way to give an excepted date a year.
