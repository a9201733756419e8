// The commands `fold`, `advise` and `show`, run by the real main on a simulated machine. The tests
// in end_to_end/ do the same for the other subjects.
import server/scenarios {
  CommandResult, check_all_or_nothing, check_concurrent, read_file_bytes, run_command, write_file,
}
import ./end_to_end/tool {
  earlier_advice, fold_rows, header, idle, lines_of, new_year, rows, saved, with_tool,
}
import ./helpers { day, hour }

test "overlapping files count each sample once" with scenarios {
  with_tool(() => {
    expect run_command("fold early.csv") == CommandResult { stdout: "Counted 8 samples.\n" }
    expect run_command("fold late.csv early.csv").stdout
      == "Counted 152 samples.\nSkipped 12 that had been counted already.\n"

    before = saved()
    expect run_command("fold late.csv").stdout
      == "Counted 0 samples.\nSkipped 56 that had been counted already.\n"
        + "Skipped 100 from days that were folded in and closed.\n"
    expect saved() == before
  })
}

// Fifty days of an instance of billing, which uses this much at midnight on January 31.
fn backlog(instance: Str, month_end: Str) -> Text {
  var text = copy header
  for time in 0..50 * day by 12 * hour {
    used = if time == 30 * day { month_end } else { "160m" }
    text += "{new_year + time},billing,{instance},v1,896Mi,1Gi,{used},4,\n"
  }

  text
}

test "a backlog that's folded one node at a time keeps its monthly peak" with scenarios {
  with_tool(() => {
    write_file("node-a.csv", backlog("a", "160m"))
    write_file("node-b.csv", backlog("b", "3072m"))
    expect run_command("fold node-a.csv").stdout == "Counted 100 samples.\n"
    expect run_command("fold node-b.csv node-b.csv").stdout
      == "Counted 100 samples.\nSkipped 100 that had been counted already.\n"
    expect run_command("fold node-a.csv node-b.csv").stdout
      == "Counted 0 samples.\nSkipped 56 that had been counted already.\n"
        + "Skipped 144 from days that were folded in and closed.\n"
    expect run_command("advise").stdout == """
      Advice for 1 service, from samples up to 2020-02-19

      CHANGE  SERVICE  RESOURCE  FROM     TO  INSTANCES  WHY
      reduce  billing  cpu          4  3400m          2  usually 160m, peak 3.07

      The reductions free 1.2 CPU.

      """
  })
}

test "samples may come from standard input, and go to another folder" with scenarios {
  with_tool(() => {
    input = "\u{feff}" + (header + rows(0, 1, idle)).replace("\n", "\r\n")
    expect run_command("--state a/b fold -", input: input).stdout == "Counted 4 samples.\n"
    expect read_file_bytes("a/b/history") is not none and saved() is none
  })
}

test "a bad file leaves the history as it was" with scenarios {
  with_tool(() => {
    _ = run_command("fold early.csv")
    before = saved()
    write_file("bad.csv", header + rows(50, 51, idle) + "9000-01-01T00:00:00Z,{idle}\n")
    expect run_command("fold late.csv bad.csv")
      == CommandResult { exit_code: 1, stderr: "steady: bad.csv, line 6: time is in the future\n" }
    expect run_command("fold late.csv absent.csv")
      == CommandResult { exit_code: 1, stderr: "steady: \"absent.csv\": no such file or folder\n" }
    expect run_command("fold").exit_code == 2
    expect saved() == before
  })
}

test "a damaged history is refused and left alone" (position: u16, is_cut: Bool) with scenarios {
  with_tool(() => {
    _ = run_command("fold early.csv")
    var damaged = saved() else panic("fold saves the history")
    at = Int(position) % damaged.size
    if is_cut { damaged.truncate(at) } else { damaged[at] ^= 1 }
    write_file("steady-state/history", damaged)
    expect run_command("fold early.csv") == CommandResult {
      exit_code: 1,
      stderr: "steady: the history is damaged, or is from a newer version\n",
    }

    expect saved() == damaged
  })
}

table Writer | arguments: Str {
  fold_early | "fold early.csv"
  fold_late  | "fold late.csv"
  advise     | "advise --cycle 1"
  set_cycle  | "set api --cycle 3"
  set_cpu    | "set api --min-cpu 1"
}

test "two commands at once act as if one ran after the other" with scenarios {
  set_time_limit(120s)
  with_tool(() => {
    _ = run_command("fold -", input: header + rows(3, 5, idle))
    check_concurrent(each(Writer.all).arguments, each(Writer.all).arguments)
  })
}

test "whatever fails, a command happens whole or not at all" with scenarios {
  with_tool(() => {
    _ = run_command("fold early.csv")
    check_all_or_nothing(each(Writer.fold_late, Writer.advise, Writer.set_cpu).arguments)
  })
}

test "advice lists the changes, and the capacity that they move" with scenarios {
  with_tool(() => {
    write_file(
      "more.csv",
      header
        + rows(0, 40, idle.replace(",a,", ",b,"))
        + rows(38, 40, "new,a,v1,10Mi,1Gi,990m,1,")
        + rows(39, 40, "cache,a,v7,500Mi,512Mi,10m,1,1")
        + rows(0, 1, "gone,a,v1,1,1,1,1,"),
    )
    _ = run_command("fold early.csv late.csv more.csv")
    expect run_command("advise") == CommandResult {
      stdout: """
        Advice for 4 services, from samples up to 2020-02-09

        CHANGE  SERVICE  RESOURCE   FROM     TO  INSTANCES  WHY
        raise   cache    memory    512Mi  832Mi          1  killed for lack of memory
        raise   new      cpu           1  1250m          1  usually 992m, peak 992m
        reduce  api      cpu           2   250m          2  usually 200m, peak 200m
        reduce  api      memory      2Gi  512Mi          2  usually 400Mi, peak 400Mi

        The reductions free 3Gi of memory and 3.5 CPU.
        The raises take 320Mi of memory and 250m CPU.
        No reduction yet for 2 services, until a full 31-day cycle has been observed.
        No advice for 1 service with no samples in the last week.

        """,
    }
  })
}

// A day of hourly samples from these instances. The first uses 3072m for some hours from 02:00.
fn fleet(service: Str, instances: Int, busy_hours: Int) -> Text {
  var text = ""
  for o_clock in 0..=24 {
    for instance in 0..instances {
      used = if instance == 0 and 2 <= o_clock < 2 + busy_hours { "3072m" } else { "160m" }
      text += "{new_year + o_clock * hour},{service},i{instance},v1,896Mi,1Gi,{used},4,\n"
    }
  }

  text
}

test "one busy instance sets the size, unless it was brief or its burst was" with scenarios {
  with_tool(() => {
    fold_rows(
      fleet("queue", 12, 2)
        + fleet("web", 10, 1)
        + "{new_year + hour},web,brief,v1,896Mi,1Gi,3072m,4,\n"
        + "{new_year + 12 * hour},web,brief,v1,896Mi,1Gi,160m,4,\n"
    )
    expect lines_of(run_command("advise --cycle 1").stdout, ["reduce"]) == [
      "reduce web cpu 4 200m 10 usually 160m, peak 160m",
      "reduce queue cpu 4 3400m 12 usually 160m, peak 3.07",
    ]
  })
}

test "the steps, the cycle and the length of the list can be chosen" with scenarios {
  with_tool(() => {
    _ = run_command("fold early.csv")
    expect run_command("advise").stdout.contains("No change is worth making.\n")
    chosen = run_command("advise --cycle 1 --memory-step 300M --cpu-step 0.2").stdout
    expect chosen.contains(" 600M ") and chosen.contains(" 400m ")
    expect run_command("advise --cycle 1 --top 1").stdout
      .contains("Not shown: 0 raises and 1 reduction.")
  })
}

test "advice needs a history, and options that make sense" with scenarios {
  with_tool(() => {
    expect run_command(each("advise", "show api")) == CommandResult {
      exit_code: 1,
      stderr: "steady: there's no history yet, so fold some samples first\n",
    }

    for option in ["--cycle 0", "--top 0", "--memory-step 0", "--cpu-step 1Gi", "--cpu-step 1.5m"] {
      expect run_command("advise {option}").exit_code == 2
    }
  })
}

test "an instance that comes back and is killed gets a raise, with no file folded again"
    with scenarios {
  with_tool(() => {
    earlier =
      rows(0, 1, "job,a,v1,500Mi,1Gi,300m,400m,") + rows(0, 3, "job,b,v1,500Mi,2Gi,300m,400m,")
    fold_rows(earlier)
    fold_rows(
      "{new_year + 8 * day},job,a,v1,1Gi,1Gi,300m,400m,true\n"
        + "{new_year + 8 * day + hour},job,b,v1,500Mi,2Gi,300m,400m,\n"
    )
    advice = run_command("advise --dry-run").stdout
    expect lines_of(advice, ["raise"]) == ["raise job memory 1Gi 2Gi 2 killed for lack of memory"]
    fold_rows(earlier)
    expect run_command("advise --dry-run").stdout == advice
  })
}

test "a dry run prints the same advice, and remembers none of it" with scenarios {
  with_tool(() => {
    fold_rows(rows(0, 40, idle))
    before = saved()
    dry = run_command("advise --dry-run")
    expect saved() == before
    expect run_command("advise") == dry
    expect saved() != before
  })
}

test "show explains one service" with scenarios {
  with_tool(() => {
    fold_rows(rows(0, 40, idle))
    _ = earlier_advice()
    fold_rows(rows(40, 41, "api,a,v2,400Mi,512Mi,200m,250m,1"))
    expect run_command("show api") == CommandResult {
      stdout: """
        api: 1 instance, from samples up to 2020-02-10

        RESOURCE  RESERVED  USUALLY   PEAK  ADVICE
        memory       512Mi    640Mi  640Mi  raise to 2Gi
        cpu           250m     200m   200m  keep: changed less than a cycle ago

        MONTH    MEMORY PEAK  CPU PEAK
        2020-01        400Mi      200m
        2020-02        640Mi      200m

        RELEASE  KILLED AT
        v2           512Mi

        ADVISED     SERVICE  RESOURCE  FROM     TO  RESULT
        2020-02-09  api      cpu          2   250m  fine for 0 of 31 days
        2020-02-09  api      memory     2Gi  512Mi  went badly: killed at 512Mi on 2020-02-10

        """,
    }

    expect run_command("show api --cycle 90").stdout.contains("keep: observed for 40 of 90 days\n")
    expect run_command("show web")
      == CommandResult { exit_code: 1, stderr: "steady: there's no service named web\n" }
  })
}
