// The commands `set` and `settings`, and what minimums, cycles, days off and freezes do to advice.
import server/scenarios { CommandResult, run_command, write_file }
import ../helpers { day, hour }
import ./tool {
  advised, earlier_advice, fold_rows, idle, lines_of, new_year, pair, rows, saved, set_options,
  with_advised_api, with_tool,
}

test "set changes the settings that it's given, and keeps the others" with scenarios {
  with_tool(() => {
    fold_rows(rows(0, 1, idle.replace("api", "web")) + rows(0, 1, idle))
    expect run_command("settings") == CommandResult { stdout: "No settings.\n" }
    expect run_command("set web --freeze-until 2020-02-29 --min-cpu 0.5 --days-off 31")
      == CommandResult { stdout: "web: min-cpu 500m, days-off 31, freeze-until 2020-02-29\n" }
    web = "min-memory 1Gi, min-cpu 500m, cycle 366, days-off 1, freeze-until 2020-02-29\n"
    expect run_command("set web --cycle 366 --days-off 1 --min-memory 1024Mi").stdout
      == "web: {web}"
    expect run_command("settings").stdout == "web: {web}"
    expect run_command("show web").stdout
      .starts_with("web: 1 instance, from samples up to 2020-01-01\nSettings: {web}\nRESOURCE")

    set_options("api --cycle 1")
    set_options("web --min-cpu none --cycle none --freeze-until none")
    expect run_command("settings").stdout == "api: cycle 1\nweb: min-memory 1Gi, days-off 1\n"
    expect run_command("set api --cycle none --min-cpu none").stdout == "api: no settings\n"
  })
}

test "a set that's refused changes nothing" with scenarios {
  with_tool(() => {
    expect run_command(each("set api --cycle 7", "settings")) == CommandResult {
      exit_code: 1,
      stderr: "steady: there's no history yet, so fold some samples first\n",
    }

    expect run_command("set api --cycle 0").exit_code == 2 and saved() is none
    _ = run_command("fold early.csv")
    before = saved()
    expect run_command("set web --cycle 7")
      == CommandResult { exit_code: 1, stderr: "steady: there's no service named web\n" }
    expect run_command("set api --cycle 0").stderr
      == "steady: --cycle must be from 1 to 366, or none (see --help)\n"
    for options in [
      "",
      "--min-memory 0",
      "--min-memory 512m",
      "--min-cpu 1.5m",
      "--min-cpu 1Gi",
      "--max-memory 0",
      "--max-memory 512m",
      "--max-memory 1.5",
      "--cycle 0",
      "--cycle 367",
      "--cycle None",
      "--days-off 0",
      "--days-off 32",
      "--freeze-until 2026-02-29",
      "--freeze-until 2026-2-1",
      "--cycle 7 --days-off x",
      "--cycle=",
      "--memory-step 1Mi",
    ] {
      expect run_command("set api {options}").exit_code == 2
    }

    expect saved() == before
  })
}

test "a maximum may equal the minimum, but set never leaves it lower" with scenarios {
  with_tool(() => {
    _ = run_command("fold early.csv")
    expect run_command("set api --cycle 7 --max-memory 1024Mi --min-cpu 2 --min-memory 1Gi").stdout
      == "api: min-memory 1Gi, min-cpu 2, max-memory 1Gi, cycle 7\n"
    before = saved()
    for options in [
      "--min-memory 1073741825",
      "--max-memory 1073741823 --cycle none",
      "--min-memory 3Gi --max-memory 2Gi",
    ] {
      expect run_command("set api {options}") == CommandResult {
        exit_code: 2,
        stderr: "steady: that would leave min-memory above max-memory (see --help)\n",
      }
    }

    expect saved() == before

    // Only what the whole command leaves counts.
    set_options("api --min-memory 2Gi --max-memory 3Gi")
    set_options("api --min-memory 4Gi --max-memory none")
    set_options("api --min-memory none --max-memory 1Mi")
    expect run_command("settings").stdout == "api: min-cpu 2, max-memory 1Mi, cycle 7\n"
  })
}

const all_options = "--min-memory 1Gi --min-cpu 3 --max-memory 2Gi --cycle 2 --days-off 9 "
  + "--freeze-until 2020-03-01"

const no_options = "--min-memory none --min-cpu none --max-memory none --cycle none "
  + "--days-off none --freeze-until none"

test "settings that are removed leave no trace, whatever was folded meanwhile" with scenarios {
  with_advised_api(() => {
    start = saved() else panic("fold saves the history")
    later = rows(50, 500, idle)
    fold_rows(later)
    untouched = saved()

    write_file("steady-state/history", start)
    set_options("api {all_options}")
    fold_rows(later)
    set_options("api {no_options}")
    expect saved() == untouched
  })
}

test "settings outlast a long absence" with scenarios {
  with_tool(() => {
    _ = run_command("fold early.csv")
    line = run_command("set api {all_options}").stdout
    fold_rows(rows(500, 501, idle.replace("api", "web")))
    _ = run_command("advise")
    expect run_command("settings").stdout == line
    fold_rows(rows(501, 502, idle))
    expect run_command("settings").stdout == line
  })
}

test "a minimum shapes sizes, and a raise that only it calls for comes last" with scenarios {
  with_tool(() => {
    for (name, cells, options) in [
      ("killed", "v1,100Mi,128Mi,800m,1,1", "--min-memory 1Gi"),
      ("tight", "v1,800Mi,1Gi,96m,100m,", "--min-cpu 170m"),
      ("same", "v1,800Mi,1Gi,96m,100m,", "--min-cpu 150m"),
      ("low", "v1,800Mi,1Gi,800m,1,", "--min-cpu 2"),
      ("lower", "v1,800Mi,1Gi,800m,1,", "--min-cpu 8"),
      ("idle", "v1,96Mi,8Gi,96m,1,", "--min-memory 1000Mi --min-cpu 901m"),
    ] {
      fold_rows(rows(0, 2, "{name},a,{cells}"))
      set_options("{name} {options}")
    }

    expect lines_of(run_command("advise --cycle 1").stdout, ["raise", "reduce"]) == [
      "raise killed memory 128Mi 1Gi 1 killed for lack of memory",
      "raise tight cpu 100m 200m 1 usually 96m, peak 96m, minimum 170m",
      "raise same cpu 100m 150m 1 usually 96m, peak 96m",
      "raise lower cpu 1 8 1 below its minimum",
      "raise low cpu 1 2 1 below its minimum",
      "reduce idle memory 8Gi 1Gi 1 usually 96Mi, peak 96Mi, minimum 1000Mi",
    ]
  })
}

test "one instance below the minimum turns a reduction into a raise" with scenarios {
  with_tool(() => {
    fold_rows(pair(0, 40, "2", "250m"))
    set_options("api --min-cpu 300m")
    expect lines_of(run_command("advise").stdout, ["raise", "reduce"])
      == ["raise api cpu 250m 2 2 below its minimum"]
  })
}

test "a minimum withdraws advice that's below it, and its own advice is watched" with scenarios {
  with_advised_api(() => {
    set_options("api --min-memory 1Gi")
    expect earlier_advice().contains("2Gi  512Mi  not applied, and no longer advised\n")
    fold_rows(rows(45, 48, "api,a,v1,400Mi,1Gi,200m,1900m,"))
    set_options("api --min-memory none")
    expect earlier_advice().contains("2Gi   1Gi  fine for 2 of 31 days\n")
  })
}

test "services that are being observed are counted for each length of cycle" with scenarios {
  with_tool(() => {
    for name in ["a", "b", "c", "d", "e"] { fold_rows(rows(0, 9, idle.replace("api", name))) }
    for options in ["a --cycle 100", "b --cycle 9", "c --cycle 31", "d --cycle 8"] {
      set_options(options)
    }

    expect lines_of(run_command("advise").stdout, ["reduce", "No"]) == [
      "reduce d cpu 2 250m 1 usually 200m, peak 200m",
      "reduce d memory 2Gi 512Mi 1 usually 400Mi, peak 400Mi",
      "No reduction yet for 1 service, until a full 9-day cycle has been observed.",
      "No reduction yet for 2 services, until a full 31-day cycle has been observed.",
      "No reduction yet for 1 service, until a full 100-day cycle has been observed.",
    ]
  })
}

test "a service's own cycle acts just as the run's does, and replaces it" with scenarios {
  cycle = each(1, 7, 92, 366)
  with_tool(() => {
    fold_rows(rows(0, 1, "api,a,v1,900Mi,2Gi,200m,2,1") + rows(1, 110, idle))
    _ = earlier_advice()
    fold_rows(rows(110, 115, "api,a,v1,400Mi,2Gi,200m,250m,"))
    advice = run_command("advise --dry-run --cycle {cycle}")
    shown = run_command("show api --cycle {cycle}").stdout
    set_options("api --cycle {cycle}")
    expect run_command("advise --dry-run --cycle 40") == advice
    expect run_command("show api --cycle 40").stdout.replace("Settings: cycle {cycle}\n", "")
      == shown
  })
}

test "a setback leads the results for its own service's cycle" with scenarios {
  with_advised_api(() => {
    fold_rows(rows(0, 45, "web,a,v1,800Mi,1Gi,200m,2,"))
    _ = earlier_advice()
    fold_rows(rows(45, 47, "web,a,v1,800Mi,1Gi,200m,250m,"))
    expect earlier_advice("--top 1").contains("went badly: undone")
    set_options("api --cycle 2")
    expect earlier_advice("--top 1").contains("fine for 1 of 31 days")
  })
}

test "days off let a service that's off at weekends be reduced, after a whole cycle"
    with scenarios {
  with_tool(() => {
    for week in 0..4 { fold_rows(rows(7 * week, 7 * week + 5, idle)) }
    fold_rows(rows(28, 31, idle))
    set_options("api --days-off 2")
    expect run_command("show api").stdout.contains("keep: observed for 30 of 31 days\n")
    fold_rows(rows(31, 32, idle))
    expect advised(run_command("advise").stdout, :cpu) == 250
    set_options("api --days-off 1")
    expect run_command("show api").stdout.contains("keep: observed for 4 of 31 days\n")
  })
}

test "a service is left out when it's over a week and its days off behind" with scenarios {
  with_advised_api(() => {
    set_options("api --days-off 3")
    fold_rows(rows(54, 55, idle.replace("api", "web")))
    output = run_command("advise").stdout
    expect advised(output, :memory) == 512 << 20 and output.contains("512Mi  not applied yet\n")

    fold_rows("{new_year + 54 * day + 18 * hour + 1},{idle.replace("api", "web")}\n")
    later = run_command("advise").stdout
    expect not later.contains("api") and later.contains("No advice for 1 service")
  })
}

test "a freeze withdraws reductions, until a sample from after its date" with scenarios {
  with_advised_api(() => {
    set_options("api --freeze-until 2020-02-14")
    fold_rows("{new_year + 45 * day - 1},api,a,v1,400Mi,2Gi,200m,1900m,\n")
    expect lines_of(run_command("show api").stdout, ["memory", "cpu"]) == [
      "memory 2Gi 400Mi 400Mi keep: frozen until 2020-02-14",
      "cpu 1900m 200m 200m keep: frozen until 2020-02-14",
    ]

    expect earlier_advice().contains("512Mi  not applied, and no longer advised\n")
    fold_rows("{new_year + 45 * day},api,a,v1,400Mi,2Gi,200m,1900m,\n")
    output = run_command("advise").stdout
    expect advised(output, :memory) == 512 << 20 and output.contains("512Mi  not applied yet\n")
    expect not output.contains("frozen")
  })
}

test "frozen services are raised, and are counted apart from the others" with scenarios {
  with_tool(() => {
    fold_rows(
      rows(0, 40, idle)
        + rows(39, 40, "busy,a,v1,800Mi,1Gi,992m,1,")
        + rows(39, 40, idle.replace("api", "new"))
        + rows(0, 1, idle.replace("api", "gone"))
    )
    for name in ["api", "busy", "gone"] { set_options("{name} --freeze-until 9999-12-31") }
    set_options("new --freeze-until 1969-12-31")
    expect run_command("advise --top 1").stdout == """
      Advice for 4 services, from samples up to 2020-02-09

      CHANGE  SERVICE  RESOURCE  FROM     TO  INSTANCES  WHY
      raise   busy     cpu          1  1250m          1  usually 992m, peak 992m

      The raises take 250m CPU.
      No reduction yet for 1 service, until a full 31-day cycle has been observed.
      No reduction for 2 frozen services.
      No advice for 1 service with no samples in the last week.

      """
  })
}
