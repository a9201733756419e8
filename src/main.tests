// These tests run the real main on a simulated machine.
import server/scenarios {
  CommandResult, check_all_or_nothing, check_concurrent, read_file_bytes, run_command, write_file,
}
import ./helpers { day, hour }

const header =
  "time,service,instance,release,memory_used,memory_reserved,cpu_used,cpu_reserved,oom_killed\n"

// 2020-01-01, which is before the simulated clock's date.
const new_year = 1_577_836_800

// Returns a row for every six hours of these days. `cells` is all that follows the time.
fn rows(from_day: Int, to_day: Int, cells: Str) -> Text {
  var text = ""
  for time in from_day * day..to_day * day by 6 * hour { text += "{new_year + time},{cells}\n" }
  text
}

const idle = "api,a,v1,400Mi,2Gi,200m,2,"

fn with_tool(scene: fn()) {
  scenarios.run(main, autostart: false, () => {
    write_file("early.csv", header + rows(0, 2, idle))
    write_file("late.csv", header + rows(1, 40, idle))
    scene()
  })
}

fn saved() -> List<u8>? { read_file_bytes("steady-state/history") }

test "overlapping files count each sample once" with scenarios {
  with_tool(() => {
    expect run_command("fold early.csv") == CommandResult { stdout: "Counted 8 samples.\n" }
    expect run_command("fold late.csv early.csv").stdout
      == "Counted 152 samples.\nSkipped 12 that had been counted already.\n"

    before = saved()
    expect run_command("fold late.csv").stdout
      == "Counted 0 samples.\nSkipped 56 that had been counted already.\n"
        + "Skipped 100 from days that were folded in and closed.\n"
    expect saved() == before
  })
}

test "samples may come from standard input, and go to another folder" with scenarios {
  with_tool(() => {
    input = "\u{feff}" + (header + rows(0, 1, idle)).replace("\n", "\r\n")
    expect run_command("--state a/b fold -", input: input).stdout == "Counted 4 samples.\n"
    expect read_file_bytes("a/b/history") is not none and saved() is none
  })
}

test "a bad file leaves the history as it was" with scenarios {
  with_tool(() => {
    _ = run_command("fold early.csv")
    before = saved()
    write_file("bad.csv", header + rows(50, 51, idle) + "9000-01-01T00:00:00Z,{idle}\n")
    expect run_command("fold late.csv bad.csv")
      == CommandResult { exit_code: 1, stderr: "steady: bad.csv, line 6: time is in the future\n" }
    expect run_command("fold late.csv absent.csv")
      == CommandResult { exit_code: 1, stderr: "steady: \"absent.csv\": no such file or folder\n" }
    expect run_command("fold").exit_code == 2
    expect saved() == before
  })
}

test "a damaged history is refused and left alone" (position: u16, is_cut: Bool) with scenarios {
  with_tool(() => {
    _ = run_command("fold early.csv")
    var damaged = saved() else panic("fold saves the history")
    at = Int(position) % damaged.size
    if is_cut { damaged.truncate(at) } else { damaged[at] ^= 1 }
    write_file("steady-state/history", damaged)
    expect run_command("fold early.csv") == CommandResult {
      exit_code: 1,
      stderr: "steady: the history is damaged, or is from a newer version\n",
    }

    expect saved() == damaged
  })
}

test "two folds at once act as if one ran after the other" with scenarios {
  with_tool(() => check_concurrent("fold early.csv", "fold late.csv"))
}

test "whatever fails, a fold happens whole or not at all" with scenarios {
  with_tool(() => {
    _ = run_command("fold early.csv")
    check_all_or_nothing("fold late.csv")
  })
}
