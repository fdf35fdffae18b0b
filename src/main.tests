// Tests of the command itself: its inputs, options and exit codes. They run the real main on a
// simulated machine, and so do those in diaries/, which use the helpers here.
import server/scenarios { CommandResult, run_command, start_command, write_file }
import ./helpers { instant, utc_time }
import ./wording

const evening = """
  zone   2027-03-01T00:00+01:00 Europe/Berlin
  asleep 2027-03-01T23:00+01:00 2027-03-02T03:00+01:00
  """

const morning = "asleep 2027-03-02T04:30+01:00 2027-03-02T07:00+01:00\r\n"

const joined = """
  Tue 2027-03-02: 6h 30m asleep
    Habit: none, with fewer than 3 main sleeps in the last 14 days.
    Main sleep: 6h 30m asleep, Mon 23:00 to Tue 07:00 (UTC+01:00)
      Joined: Tue 03:00 to Tue 04:30, 1h 30m with no records, within the 1h 30m limit.
      Date: it ended on this date by the wearer's clock, and stays whole across midnight.
      Kind: it scores 390, the day's best, and a main sleep needs 180.

  Total: 6h 30m asleep, in 1 main sleep, 0 extra sleeps and 0 naps.

  """

const example_night: [u8] = embed "../examples/night.txt"
const example_week: [u8] = embed "../examples/week.txt"

// Runs the scene on a machine that has the files "evening", "morning" and "bad".
pub fn with_tool(scene: fn()) {
  files = [("evening", evening), ("morning", morning), ("bad", "\nasleep all night\n")]
  scenarios.run(main, autostart: false, files: files.map(x => (x.0, x.1.bytes)), scene)
}

pub fn refusal(exit_code: u8, message: Str) -> CommandResult {
  CommandResult { exit_code, stderr: "nights: {message}\n" }
}

pub fn expect_diary(args: Str, input: Str, diary: Str) {
  with_tool(() => {
    expect run_command(args, input: input) == CommandResult { stdout: diary }
  })
}

test "files and standard input make one diary" with scenarios {
  with_tool(() => {
    expected = CommandResult { stdout: joined }
    expect run_command("--max-gap 90m evening morning") == expected
    expect run_command("--max-gap 90m - evening", input: morning) == expected
    expect run_command("--max-gap 90m", input: morning + evening) == expected
  })
}

test "the example night has the diary that README.md shows" with scenarios {
  scenarios.run(main, autostart: false, files: [("night.txt"[..], example_night)], () => {
    diary = """
      Tue 2027-03-02: 8h 20m asleep
        Habit: none, with fewer than 3 main sleeps in the last 14 days.
        Main sleep: 7h 50m asleep, Mon 23:00 to Tue 07:00 (UTC+01:00)
          Joined: Tue 03:00 to Tue 03:10, 10m awake, within the 1h limit.
          Repeats: 3h 50m was uploaded more than once, and counts once.
          Date: it ended on this date by the wearer's clock, and stays whole across midnight.
          Kind: it scores 470, the day's best, and a main sleep needs 180.
        Nap: 30m asleep, Tue 14:00 to Tue 14:30 (UTC+01:00)
          Date: it ended on this date by the wearer's clock.
          Kind: it scores 30, and the day's main sleep scores 470.

      Total: 8h 20m asleep, in 1 main sleep, 0 extra sleeps and 1 nap.

      """

    expect run_command("night.txt") == CommandResult { stdout: diary }
  })
}

test "the example week explains a night that was uploaded again from abroad" with scenarios {
  scenarios.run(main, autostart: false, files: [("week.txt"[..], example_week)], () => {
    diary = run_command("week.txt").stdout
    expect diary.contains("""
      Tue 2027-11-02: 7h 50m asleep
        Habit: none, with fewer than 3 main sleeps in the last 14 days.
        Main sleep: 7h 50m asleep, Mon 22:50 to Tue 06:50 (UTC+00:00)
          Joined: Mon 23:55 to Tue 00:05, 10m awake, within the 1h limit.
          Repeats: 6h 45m was uploaded more than once, and counts once.
          Date: it ended on this date by the wearer's clock, and stays whole across midnight.
          Kind: it scores 470, the day's best, and a main sleep needs 180.
      """)
    expect diary.ends_with("Total: 45h 15m asleep, in 6 main sleeps, 0 extra sleeps and 1 nap.\n")
  })
}

test "by default a gap of over an hour is joined only in a broken night" with scenarios {
  with_tool(() => {
    expect run_command("evening morning").stdout.ends_with("and 0 naps.\n")
    expect run_command("evening -", input: morning.replace("07:00", "06:00")).stdout
      .ends_with("and 1 nap.\n")
  })
}

test "no records make an empty diary" with scenarios {
  with_tool(() => {
    expect run_command("") == CommandResult {
      stdout: "Total: 0m asleep, in 0 main sleeps, 0 extra sleeps and 0 naps.\n",
    }
  })
}

test "bad input prints no diary, and exits with 1" with scenarios {
  with_tool(() => {
    expect run_command("evening bad")
      == refusal(1, "bad:2: expected a time such as 2027-03-01T23:10+01:00")
    expect run_command("morning") == refusal(
      1,
      "the wearer's time zone isn't known when the records begin; "
        + "add a line such as: zone 2027-03-02T03:30:00Z Europe/Berlin",
    )

    expect run_command("evening -", input: "zone 2027-02-28T23:00Z UTC")
      == refusal(1, "the zone at 2027-02-28T23:00:00Z is given as both Europe/Berlin and UTC")
  })
}

test "two zones for one instant are refused, even if their offsets agree" with scenarios {
  with_tool(() => {
    write_file(
      "ring.txt",
      """
        zone 2027-03-01T00:00Z Europe/London
        asleep 2027-03-01T23:00Z 2027-03-02T07:00Z

        """,
    )
    write_file("phone.txt", "zone 2027-03-01T01:00+01:00 +00:00\n")
    expect run_command("ring.txt phone.txt")
      == refusal(1, "the zone at 2027-03-01T00:00:00Z is given as both +00:00 and Europe/London")
  })
}

test "a comment can't swallow an upload whose lines end in CR alone" with scenarios {
  with_tool(() => {
    expect run_command("evening -", input: "# upload 2\r" + morning.replace("\n", ""))
      == refusal(1, "-:1: a line must end with LF or CR LF, and not with CR alone")
  })
}

test "an upload is read whole or refused, whatever its line ends and comments" with scenarios {
  line_end = each("\n", "\r\n", "\r\r\n", "\n\r", "\r")
  lines = (each("", "\n", "# upload\n") + evening + "\n" + morning).lines()
  comment = each("", " # a note")
  input = lines.map(line => "{line}{comment}{line_end}").join("")
  with_tool(() => {
    outcome = run_command("--max-gap 90m", input: input)
    if line_end.has('\n') {
      expect outcome == CommandResult { stdout: joined }
    } else {
      expect outcome.exit_code == 1 and outcome.stdout == ""
    }
  })
}

test "a missing file or a bad option exits with 2" with scenarios {
  with_tool(() => {
    expect run_command("evening x") == refusal(2, "\"x\": no such file or folder")
    expect run_command("--max-gap=-5m evening").exit_code == 2
    expect run_command("--max-gap soon evening").exit_code == 2
  })
}

test "a reader that goes away ends the tool with 141" with scenarios {
  with_tool(() => {
    process = start_command("evening")
    process.close_output()
    expect process.wait_for_exit(1m) == 141
  })
}

test "a record with a long comment counts" with scenarios {
  comment = "sent again after the phone was replaced; ".repeat(8) + "end"
  input = """
    zone 2027-05-01T00:00Z +00:00
    asleep 2027-05-03T23:00Z 2027-05-04T07:00Z # {comment}
    """

  expect_diary("", input, """
    Tue 2027-05-04: 8h asleep
      Habit: none, with fewer than 3 main sleeps in the last 14 days.
      Main sleep: 8h asleep, Mon 23:00 to Tue 07:00 (UTC+00:00)
        Date: it ended on this date by the wearer's clock, and stays whole across midnight.
        Kind: it scores 480, the day's best, and a main sleep needs 180.

    Total: 8h asleep, in 1 main sleep, 0 extra sleeps and 0 naps.

    """)
}

// The record covers a night's last seconds, or follows it. Lengths are in seconds, and in bytes.
test "a record counts, however short it is and however long its line" with scenarios {
  state = each("asleep", "awake", "off")
  seconds = each(1, 59, 60, 3600)
  padding = each(0, 200, 5000, 200_000)
  waking = instant("2027-03-02T02:00Z")
  start = if state == "asleep" { waking } else { waking - seconds }
  times = [start, start + seconds].map(utc_time)
  lines: List<Text> = [
    "{state} {times[0]} {times[1]} #{"x".repeat(padding)}",
    "{state}{" ".repeat(padding)} {times[0]} {times[1]}",
  ]

  asleep = 4 * 3600 + if state == "asleep" { seconds } else { -seconds }
  with_tool(() => {
    for line in lines {
      for input in ["{line}\n{evening}", "{evening}\n{line}"] {
        write_file("upload", input)
        for diary in [run_command("upload").stdout, run_command("", input: input).stdout] {
          expect diary.contains("Total: {wording.length(asleep)} asleep")
        }
      }
    }
  })
}

test "a zone line counts, however long it is" with scenarios {
  line = "zone 2027-03-01T12:00Z +05:00 #{"x".repeat(each(0, 200, 5000, 200_000))}"
  with_tool(() => {
    expect run_command("evening -", input: line).stdout
      .contains("Tue 03:00 to Tue 07:00 (UTC+05:00)")
  })
}

// Each line has one second of sleep, so the total shows if any is dropped.
test "every line of every upload counts" with scenarios {
  (file_count, line_count) = each((1, 1), (1, 3000), (2, 2), (40, 3))
  midnight = instant("2027-03-05T00:00Z")
  with_tool(() => {
    var args = "evening"
    for file in 0..file_count {
      lines = List.filled_by(line_count, line => {
        start = midnight + file * line_count + line
        "asleep {utc_time(start)} {utc_time(start + 1)}"
      })

      write_file("upload{file}", lines.join("\n"))
      args.add(" upload{file}")
    }

    asleep = 4 * 3600 + file_count * line_count
    expect run_command(args).stdout.contains("Total: {wording.length(asleep)} asleep")
  })
}

test "a bad --min-nap is refused like a bad --max-gap" with scenarios {
  bad = each(" short", "=-5m", " 20", " 9999999999h", "")
  with_tool(() => {
    outcome = run_command("evening --min-nap{bad}")
    expect outcome.exit_code == 2 and outcome.stdout == ""
    expect outcome.stderr.contains("--min-nap")
    expect outcome.stderr
      == run_command("evening --max-gap{bad}").stderr.replace("--max-gap", "--min-nap")
  })
}

test "a nap that's under --min-nap by part of a second is a doze" with scenarios {
  nap = "asleep 2027-03-02T12:00Z 2027-03-02T12:20Z"
  with_tool(() => {
    expect run_command("--min-nap 1200.5s evening -", input: nap).stdout
      .contains("  Dozes: 20m asleep, in 1 nap under 20m 1s.\n")
    expect run_command("--min-nap 1199.5s evening -", input: nap).stdout.contains("  Nap: 20m ")
  })
}
