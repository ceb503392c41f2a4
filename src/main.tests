// These tests run the real main on a simulated machine.
import extra/tui
import server/scenarios { CommandResult, HostProcess, becomes_true, run_command, start_command }
import ./samples { Few }
import ./utc

fn with_tool(scene: fn()) {
  scenarios.run(
    main,
    autostart: false,
    files: [
      ("strips.csv", "code,name,latitude,longitude\nXX01,Equator Strip,0,0\n"),
      ("numbered.csv", "code,name,latitude,longitude\nA,Farm,0,0\nB,Farm,1,1\n02,Glacier,60,9\n"),
      ("pole.csv", "longitude,latitude,name,code\n170,-90,South Pole,NZSP\n"),
      ("bad.csv", "code,name,latitude,longitude\nXX01,Nowhere,91,0\n"),
    ],
    scene,
  )
}

// The answers are separated by semicolons.
fn answer(answers: Str, arguments: Str = "") -> CommandResult {
  run_command(arguments, input: answers.replace("; ", "\n") + "\n")
}

test "a whole session" with scenarios {
  with_tool(() => {
    expect answer("london; 3; 2027-01-10 0000; 2701112359; SR+30-SX; SR+30-SS; yes")
      == CommandResult {
        stdout: "JAN 10 0835-1614\nJAN 11 0834-1615\n",
        stderr: """
          Type part of an aerodrome's code or name. Later, "back" returns to the question before.
          Aerodrome: london
            1  EGLC London City
            2  EGKK London Gatwick
            3  EGLL London Heathrow
            4  EGSS London Stansted
          Number, or another search: 3
          EGLL London Heathrow (51.48N 0.46W)
          The validity is in UTC, as in 2027-01-10 0600 or 2701100600.
          Valid from: 2027-01-10 0000
          Valid until: 2701112359
          A window is a start and an end, as in SR+30-SS, SS-15 to 0600 or 0800-1600 (UTC).
          A schedule has one or more, DLY or on weekdays, and may end with dates to leave out:
            MON-FRI SR+30-1200 1300-SS, SAT SUN 0800-1200 EXC MAR 26-29 APR 02
          Days are UTC: a window's day is the UTC date on which it starts.
          End with ROUND 5, 10, 15 or 30 to move the sun's times inward, as in SR+30-SS ROUND 15.
          Daily schedule: SR+30-SX
            SR+30-SX
                  ^^
          Expected an end: SR, SS, or a UTC time such as 1600.
          Daily schedule: SR+30-SS

          EGLL London Heathrow (51.48N 0.46W), valid 2027-01-10 0000 to 2027-01-11 2359
          Sunrise is rounded up to the minute, and sunset down.

          Day  Start (UTC)      End (UTC)        Length
          SUN  2027-01-10 0835  2027-01-10 1614  7h 39m
          MON  2027-01-11 0834  2027-01-11 1615  7h 41m

          Print this schedule? (yes/no): yes

          """,
      }
  })
}

test "a working week is drafted from one line" with scenarios {
  with_tool(() => {
    line = "MON-FRI 0800-1200 1300-1700, SAT 0800-1200 EXC MAR 26-29"
    result = answer("EGLL; 2703220000; 2704032359; {line}; yes")
    expect result.stdout == "MAR 22-25 30-31 APR 01-02 0800-1200 1300-1700\nAPR 03 0800-1200\n"

    rows = result.stderr.lines().filter(row => row.ends_with("4h 00m"))
    expect rows.map(row => row[..3]).join(" ")
      == "MON MON TUE TUE WED WED THU THU TUE TUE WED WED THU THU FRI FRI SAT"
  })
}

// Returns the lines about parts that have no window.
fn part_lines(shown: Str) -> Text {
  shown.lines().filter(line => line.starts_with("Part ")).join("\n")
}

test "a part with no window is named just above the table" with scenarios {
  with_tool(() => {
    line = "SUN 0900-1000, MON-FRI 0800-1600, SAT 0800-1200 1300-1400"
    result = answer("EGLL; 2703010000; 2703051800; {line}; yes")
    expect result.stdout == "MAR 01-05 0800-1600\n" and result.stderr.count("Part ") == 2
    expect result.stderr.contains("""
      Sunrise is rounded up to the minute, and sunset down.

      Part 1 has no window in this validity.
      Part 3 has no window in this validity.
      Day  Start (UTC)
      """)

    week = "MON-FRI 0800-1600, SAT 0800-1200"
    expect part_lines(answer("EGLL; 2703010000; 2703061800; {week}").stderr) == ""
    for rest in ["2703051800; {week}", "2703061800; {week} EXC MAR 06"] {
      expect part_lines(answer("EGLL; 2703010000; {rest}").stderr)
        == "Part 2 has no window in this validity."
    }
  })
}

data Part { weekday: utc.Weekday, windows: Int where 1 <= it <= 3 }
type Hour = Int where 0 <= it < 24
type LaterDays = Int where 1 <= it <= 7

// A window's hour tells which part it's from. Its part may lose it to a day off, or to the rule on
// first and last dates.
test "each part either has a row in the table or is said to have none" (
  parts: Few<Part>,
  from: Hour,
  until: Hour,
  days: LaterDays,
) with scenarios {
  var typed: List<Text> = ["DLY 0000-0030"]
  for at, each in parts {
    hours = List.filled_by(each.windows, nth => ((at + 1) * 6 + nth).zero_pad(2))
    typed.push("{each.weekday.word} {hours.map(hour => "{hour}00-{hour}30").join(" ")}")
  }

  period = "270301{from.zero_pad(2)}00; 2703{(1 + days).zero_pad(2)}{until.zero_pad(2)}45"
  line = typed.join(", ") + each("", " EXC MAR 02", " ROUND 15")
  with_tool(() => {
    shown = answer("EGLL; {period}; {line}").stderr
    rows = shown.lines().filter(row => row.ends_with("0h 30m"))
    var expected = List<Text>()
    for at in 0..typed.size {
      has_row = rows.any(row => row[16..18].to_int() is some(hour) and hour / 6 == at)
      if not has_row and not rows.is_empty() {
        expected.push("Part {at + 1} has no window in this validity.")
      }
    }

    expect part_lines(shown) == expected.join("\n")
  })
}

test "a night that runs on into a day off is shown whole" with scenarios {
  with_tool(() => {
    result = answer("EGLL; 2703242200; 2703290500; 2200-0500 EXC MAR 26; yes")
    expect result.stdout == "MAR 24-25 27-28 2200-0500\n"
    expect result.stderr.contains("THU  2027-03-25 2200  2027-03-26 0500  7h 00m")
  })
}

test "dates share a line when their rounded windows agree" with scenarios {
  with_tool(() => {
    march = "EGLL; 2703010000; 2703142359"
    expect answer("{march}; SR+30-SS ROUND 15; yes").stdout
      == "MAR 01-02 0730-1730\nMAR 03-09 0715-1745\nMAR 10-11 0700-1745\nMAR 12-14 0700-1800\n"
    expect answer("{march}; sr+30-ss round 30; yes").stdout
      == "MAR 01-09 0730-1730\nMAR 10-11 0700-1730\nMAR 12-14 0700-1800\n"

    week = "MON-FRI SR+30-1207 1252-SS, SAT 0803-1158 EXC DEC 08 ROUND 10"
    expect answer("EGLL; 2712060000; 2712112359; {week}; yes").stdout
      == "DEC 06-07 09-10 0830-1207 1252-1550\nDEC 11 0803-1158\n"
    expect answer("EGLL; 2703011200; 2703051200; SS-SR ROUND 5; yes").stdout
      == "MAR 01 1745-0645\nMAR 02-03 1745-0640\nMAR 04 1750-0635\n"
  })
}

test "the table has the rounded windows, and a line above it says so" with scenarios {
  with_tool(() => {
    shown = answer("EGLL; 2703010000; 2703142359; SR+30-SS ROUND 15; yes").stderr
    expect shown.count("  2027-03-") == 14 * 2
    expect shown.contains("""
      Sunrise is rounded up to the minute, and sunset down.
      Times by the sun are then moved inward to a multiple of 15 minutes.

      Day  Start (UTC)      End (UTC)         Length
      MON  2027-03-01 0730  2027-03-01 1730  10h 00m
      """)

    again = answer("EGLL; 2703010000; 2703012359; SR-SS ROUND 5; no; SR-SS; yes")
    expect again.stderr.count("moved inward") == 1 and again.stderr.contains("of 5 minutes.")
    expect again.stdout == "MAR 01 0648-1741\n"
  })
}

test "a start that's rounded to 0000 is on the next date" with scenarios {
  with_tool(() => {
    result = answer("VGHS; 2703220000; 2703261300; SR-SS ROUND 15; yes")
    expect result.stdout == "MAR 22-23 0015-1200\nMAR 24-26 0000-1200\n"
    expect result.stderr.contains("FRI  2027-03-26 0000  2027-03-26 1200  12h 00m")
  })
}

test "a window that only fits once it's rounded is refused, with its exact times" with scenarios {
  with_tool(() => {
    result = answer("EGLL; 2703010730; 2703052359; SR+30-SS ROUND 15; yes")
    expect result.exit_code == 1 and result.stdout == ""
    expect result.stderr.contains("Refused. The window of 2027-03-01, 0718-1741, starts before")
  })
}

test "a refused schedule can't be printed, until the validity is changed" with scenarios {
  with_tool(() => {
    refused = answer("EGLL; 2701102200; 2701120500; 2200-0600; yes")
    expect refused.exit_code == 1 and refused.stdout == ""
    expect refused.stderr.contains("Refused. The window of 2027-01-11, 2200-0600, ends after")

    mended = answer("EGLL; 2701102200; 2701120500; 2200-0600; back; 2701120600; 2200-0600; y")
    expect mended.stdout == "JAN 10-11 2200-0600\n"
    expect mended.stderr.contains("2027-01-11 2200  2027-01-12 0600  8h 00m")
  })
}

test "back goes as far as the aerodrome" with scenarios {
  with_tool(() => {
    first = "tromso; 2701100000; 2701102359; SR-SS; back; back; BACK"
    result = answer("{first}; heathrow; 2701100000; 2701102359; SR-SS; y")
    expect result.stderr.contains("Refused. There's no sunrise on 2027-01-10: the sun stays down.")
    expect result.stdout == "JAN 10 0805-1614\n"
  })
}

test "only the schedule that got a yes is printed" with scenarios {
  with_tool(() => {
    shown = "EGLL; 2701100000; 2701102359; 0800-0900"
    expect answer("{shown}; no; 1000-1100; ; maybe; YES").stdout == "JAN 10 1000-1100\n"
    left = answer(shown + each("", "; no", "; "))
    expect left.exit_code == 1 and left.stdout == ""
  })
}

test "back and no both return from the table to the schedule" with scenarios {
  with_tool(() => {
    result = answer("EGLL; 2703010000; 2703012359; 0800-0900; back; 1000-1100; n; 1200-1300; y")
    expect result.stderr.count("Start (UTC)") == 3 and result.stdout == "MAR 01 1200-1300\n"
    expect result.stderr.contains("(yes/no): {each("back", "n")}\nDaily schedule: ")
  })
}

test "back is only a search at the first question, and nine matches are listed" with scenarios {
  with_tool(() => {
    lines = answer("back; e; 10; 9").stderr.lines().map(line => "{line}")
    complaint = "No aerodrome in the catalog matches that."
    expect lines[1..4].join("; ") == "Aerodrome: back; {complaint}; Aerodrome: e"
    expect lines[4..13].map(line => line[..5]).join("")
      == "  1    2    3    4    5    6    7    8    9  "
    expect lines[13..16].join("; ")
      == "Number, or another search: 10; {complaint}; Number, or another search: 9"
    expect lines[16].starts_with("{lines[12][5..]} (")
  })
}

test "piped answers may have carriage returns, and no line end after the last" with scenarios {
  with_tool(() => {
    result = run_command("", input: "egll\r\n2703010000\r\n2703012359\r\nSR-SS\r\nyes")
    expect result.exit_code == 0 and result.stdout == "MAR 01 0648-1741\n"
  })
}

test "--help succeeds, and an unknown option doesn't" with scenarios {
  with_tool(() => {
    expect run_command("--help").exit_code == 0 and run_command("--nope").exit_code == 2
  })
}

test "a bad answer is explained and asked for again" with scenarios {
  with_tool(() => {
    place = "; qqq; london; 0; 5; 3"
    result = answer("{place}; soon; 2701100000; 2701100000; 2701110900; SR-0800; SR-next 0800; no")
    expect result.stderr.count("No aerodrome in the catalog matches that.") == 3
    expect result.stderr.contains("Valid from: soon\nWrite a date and a time")
    expect result.stderr.contains("The validity has to end after it starts.")
    expect result.stderr.contains("write \"next\" before the end.")
  })
}

test "the advice to write next is for the window at fault" with scenarios {
  with_tool(() => {
    asked = "EGLL; 2701100000; 2701102359"
    expect answer("{asked}; 0500-0600 SR-0800").stderr.contains("write \"next\" before the end.")
    expect answer("{asked}; SR-1200 1300-1300").stderr.contains("Change the schedule, or type")
  })
}

test "there's no advice to write next between sunrise and sunset" with scenarios {
  with_tool(() => {
    expect answer("EGLL; 2712200000; 2712202359; SR+300 to next SS-300").stderr.contains(
      "Refused. The window of 2027-12-20 wouldn't end after it starts: it would run from "
        + "2027-12-20 1305 to 2027-12-20 1054.\nChange the schedule, or type"
    )
  })
}

// The sun rises about two hours after that day's noon.
test "at a pole, a sunrise after noon isn't looked for" with scenarios {
  with_tool(() => {
    shown = answer("NZSP; 2709210000; 2709212359; SR-SR+30", "--catalog pole.csv").stderr
    expect shown.contains("\nNZSP South Pole (90.00S 170.00E)\n")
    expect shown.contains("There's no sunrise for the local day of 2027-09-21: the sun stays down.")
  })
}

test "another catalog replaces the built-in one" with scenarios {
  with_tool(() => {
    result = answer("EGLL; equator; 2701100000; 2701102359; 0800-0900; y", "--catalog strips.csv")
    expect result.stderr.contains("Aerodrome: EGLL\nNo aerodrome")
    expect result.stdout == "JAN 10 0800-0900\n"

    bad = answer("", "--catalog bad.csv")
    expect bad.exit_code == 2 and bad.stderr.contains("a latitude is from -90 to 90")
    expect answer("", "--catalog missing.csv").exit_code == 2
  })
}

test "a code that's all digits isn't taken for a number in the list" with scenarios {
  with_tool(() => {
    expect answer("farm; 02", "--catalog numbered.csv").stderr.contains("02 Glacier (60.00N 9.00E)")
  })
}

test "a code that isn't in the catalog doesn't pick an aerodrome whose name has it" with scenarios {
  with_tool(() => {
    piped = answer("MUHA; 2703010000; 2703022359; SR-SS; yes")
    expect piped.exit_code == 1 and piped.stdout == ""

    expect answer(each("MUHA; 1", "  MUHA ; 1")).stderr.contains("""

        1  DNMM Lagos Murtala Muhammed
      Number, or another search: 1
      DNMM Lagos Murtala Muhammed (6.58N 3.32E)
      """)
  })
}

test "a whole code picks at once, and part of a name only from five characters" with scenarios {
  with_tool(() => {
    expect answer("dubl").stderr.contains("dubl\n  1  EIDW Dublin\nNumber, or another search: ")
    expect answer("dubli").stderr.contains("dubli\nEIDW Dublin (53.42N 6.27W)")
    expect answer("egll").stderr.contains("egll\nEGLL London Heathrow (51.48N 0.46W)")
  })
}

test "text that can't be delivered isn't a success" with scenarios {
  with_tool(() => {
    process = start_command("")
    process.close_output()
    process.type_text("EGLL\n2701100000\n2701102359\n0800-0900\nyes\n")
    expect process.wait_for_exit(1m) == 3
  })
}

fn screen(app: HostProcess) -> tui.Frame {
  var pane = tui.Pane.new(100, 40, 0)
  _ = pane.push(app.terminal_output().bytes)
  pane.frame(0)
}

// Types the keys, and waits for the screen to show the text.
fn press(app: HostProcess, keys: Str, expected: Str) {
  app.type_text(keys)
  expect becomes_true(1s, () => screen(app).text().contains(expected))
}

fn at_schedule_prompt(date: Str = "270110") -> HostProcess {
  app = start_command("", has_terminal: true)
  press(app, "", "Aerodrome:")
  press(app, "heathrow\r", "Valid from:")
  press(app, "{date}0000\r", "Valid until:")
  press(app, "{date}2359\r", "Daily schedule:")
  app
}

fn underlined(app: HostProcess) -> Text {
  screen(app)
    .runs()
    .flat_map(row => row.filter(run => run.style.underline))
    .map(run => run.text)
    .join("")
}

test "on a terminal, a mistake is marked before Enter and can be mended in place" with scenarios {
  with_tool(() => {
    app = at_schedule_prompt()
    press(app, "SR+30-S", "Daily schedule: SR+30-S")
    expect underlined(app) == ""
    press(app, "X", "Daily schedule: SR+30-SX")
    expect underlined(app) == "SX"
    press(app, "\r", "Can't read \"SX\". Expected an end")
    press(app, "\u{7f}S\r", "Print this schedule?")
    press(app, "y\r", "JAN 10 0835-1614")
    expect app.wait_for_exit(1s) == 0
  })
}

test "an unfinished working week isn't marked, but a date that no year has is" with scenarios {
  with_tool(() => {
    app = at_schedule_prompt()
    press(app, "mon-fri SR-SS, SA", "Daily schedule: mon-fri SR-SS, SA")
    expect underlined(app) == ""
    press(app, "T 0800-1200 EXC FEB 2", "SAT 0800-1200 EXC FEB 2")
    expect underlined(app) == ""
    press(app, "\u{7f}30", "SAT 0800-1200 EXC FEB 30")
    expect underlined(app) == "30"
  })
}

test "an unfinished ROUND isn't marked, but can't be read once it's entered" with scenarios {
  with_tool(() => {
    app = at_schedule_prompt()
    line = each("SR-SS ROUND", "SR-SS ROUND 1")
    press(app, line, "Daily schedule: {line}")
    expect underlined(app) == ""
    press(app, "\r", "Expected a step of 5, 10, 15 or 30 minutes")
    press(app, "7", "Daily schedule: {line}7")
    expect underlined(app) == if line.ends_with("1") { "17" } else { "7" }
  })
}

test "Up brings back the last schedule, in green, and not the answer to the table" with scenarios {
  with_tool(() => {
    app = at_schedule_prompt("270301")
    press(app, "SR-SS\r", "Print this schedule?")
    press(app, "no\r", "(yes/no): no\nDaily schedule:")
    press(app, "\u{1b}[A", "(yes/no): no\nDaily schedule: SR-SS")
    row = screen(app)
      .runs()
      .last_where(runs => runs.any(run => run.text.contains("Daily schedule")))
    expect row is some(runs) and runs.any(run => run.text == "SR-SS" and run.style.color is :green)
    press(app, " ROUND 15\r", "a multiple of 15 minutes")
    press(app, "y\r", "MAR 01 0700-1730")
    expect app.wait_for_exit(1s) == 0
  })
}

test "Ctrl-C and Ctrl-D leave with nothing printed" with scenarios {
  with_tool(() => {
    app = at_schedule_prompt()
    press(app, "SR-SS\r", "Print this schedule?")
    press(app, each("\u{3}", "\u{4}"), "stopped with no schedule printed")
    expect app.wait_for_exit(1s) == 1 and not screen(app).text().contains("JAN")
  })
}
