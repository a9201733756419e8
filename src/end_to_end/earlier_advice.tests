// How advice is followed through the samples that come after it.
import server/scenarios { run_command }
import ../helpers { day, hour }
import ./tool {
  advised, earlier_advice, fold_rows, idle, lines_of, new_year, pair, rows, rows_every, set_options,
  with_tool,
}

test "advice is followed from being given to going badly" with scenarios {
  with_tool(() => {
    fold_rows(rows(0, 40, idle))
    expect earlier_advice() == "" and earlier_advice() == ""
    fold_rows(rows(40, 43, "api,a,v1,400Mi,512Mi,200m,2,"))
    expect earlier_advice() == """
      1 on trial, 1 not applied

      ADVISED     SERVICE  RESOURCE  FROM     TO  RESULT
      2020-02-09  api      memory     2Gi  512Mi  fine for 2 of 31 days
      2020-02-09  api      cpu          2   250m  not applied yet

      """

    fold_rows(
      rows(43, 44, "api,a,v1,400Mi,512Mi,200m,300m,true")
        + rows(44, 75, "api,a,v1,400Mi,512Mi,200m,300m,")
    )
    expect run_command("advise").stdout == """
      Advice for 1 service, from samples up to 2020-03-15

      CHANGE  SERVICE  RESOURCE   FROM     TO  INSTANCES  WHY
      raise   api      memory    512Mi  704Mi          1  killed for lack of memory
      reduce  api      cpu        300m   250m          1  usually 200m, peak 200m

      The reductions free 50m CPU.
      The raises take 192Mi of memory.

      Earlier advice: 1 went badly, 1 held

      ADVISED     SERVICE  RESOURCE  FROM     TO  RESULT
      2020-02-09  api      memory     2Gi  512Mi  went badly: killed at 512Mi on 2020-02-13
      2020-02-09  api      cpu          2   250m  held for a full cycle at 300m

      """
  })
}

test "advice that a kill has made unsafe is withdrawn" with scenarios {
  with_tool(() => {
    fold_rows(rows(0, 40, idle))
    _ = earlier_advice()
    fold_rows(rows(40, 41, idle + "true"))
    expect earlier_advice().contains("2Gi  512Mi  not applied, and no longer advised\n")
  })
}

test "a starved processor goes back to the size that worked" with scenarios {
  with_tool(() => {
    fold_rows(rows(0, 40, idle))
    _ = earlier_advice()
    fold_rows(rows(40, 41, "api,a,v1,400Mi,2Gi,250m,250m,"))
    output = run_command("advise").stdout
    expect output.contains("250m      2          1  an earlier reduction went badly\n")
    expect output.contains("went badly: starved at 250m on 2020-02-10\n")
  })
}

// Day 1 of a service that's cut to 250m at this minute, and has one busy sample at that one.
fn rollout_day(service: Str, cut: Int, busy: Int) -> Text {
  var text = ""
  for minute in 10..1440 by 10 {
    cpu = "{if minute == busy { "248m" } else { "180m" }},{if minute < cut { "2" } else { "250m" }}"
    text += "{new_year + day + minute * 60},{service},a,v1,896Mi,1Gi,{cpu},\n"
  }

  text + rows_every(12 * hour, 48 * hour, 132 * hour, "{service},a,v1,896Mi,1Gi,180m,250m,")
}

test "start-up doesn't starve a date, but being busy an hour later does" with scenarios {
  with_tool(() => {
    for name in ["jvm", "search"] {
      fold_rows(rows_every(12 * hour, 0, 36 * hour, "{name},a,v1,896Mi,1Gi,180m,2,"))
    }

    _ = earlier_advice("--cycle 1")
    fold_rows(
      rollout_day("jvm", 23 * 60 + 30, 23 * 60 + 30) + rollout_day("search", 22 * 60, 23 * 60)
    )
    expect lines_of(run_command("advise --cycle 1").stdout, ["raise", "2020-01-02"]) == [
      "raise search cpu 250m 350m 1 an earlier reduction went badly",
      "2020-01-02 jvm cpu 2 250m held for a full cycle",
      "2020-01-02 search cpu 2 250m went badly: starved at 250m on 2020-01-02",
    ]
  })
}

test "a reduction that's adjusted is told apart from one that's taken back" with scenarios {
  with_tool(() => {
    fold_rows(rows(0, 40, idle))
    _ = earlier_advice()
    fold_rows(rows(40, 41, "api,a,v1,400Mi,512Mi,200m,250m,"))
    fold_rows(rows(41, 42, "api,a,v1,500Mi,512Mi,200m,250m,"))
    expect run_command("advise").stdout.contains("raise   api      memory    512Mi  640Mi")
    fold_rows(rows(42, 44, "api,a,v1,500Mi,639Mi,200m,2,"))
    output = earlier_advice()
    expect output.starts_with("1 went badly, 1 on trial, 1 changed again\n")
    expect output.contains("512Mi  applied, and then changed again\n")
    expect output.contains("250m  went badly: undone at 250m on 2020-02-11\n")
    fold_rows(rows(44, 46, "api,a,v1,500Mi,640Mi,200m,2,"))
    expect earlier_advice().contains("512Mi  went badly: undone at 512Mi on 2020-02-13\n")
  })
}

test "going back up by a quarter is a take-back, and by less isn't" with scenarios {
  with_tool(() => {
    services = [
      ("api", "180m", "250m", "1900m"),
      ("cache", "320m", "400m", "500m"),
      ("mail", "180m", "250m", "300m"),
    ]

    for (name, used, _, _) in services {
      fold_rows(rows_every(12 * hour, 0, 36 * hour, "{name},a,v1,896Mi,1Gi,{used},2,"))
    }

    _ = earlier_advice("--cycle 1")
    for (name, used, cut, raised) in services {
      fold_rows(
        rows_every(12 * hour, 36 * hour, 60 * hour, "{name},a,v1,896Mi,1Gi,{used},{cut},")
          + rows_every(12 * hour, 60 * hour, 132 * hour, "{name},a,v1,896Mi,1Gi,{used},{raised},")
      )
    }

    expect lines_of(run_command("advise --cycle 1").stdout, ["reduce", "2020-01-02"]) == [
      "reduce api cpu 1900m 350m 1 usually 180m, peak 180m",
      "reduce mail cpu 300m 250m 1 usually 180m, peak 180m",
      "2020-01-02 api cpu 2 250m went badly: undone at 250m on 2020-01-03",
      "2020-01-02 cache cpu 2 400m went badly: undone at 400m on 2020-01-03",
      "2020-01-02 mail cpu 2 250m held for a full cycle at 300m",
    ]
  })
}

test "an instance that was small already hasn't applied a reduction" with scenarios {
  with_tool(() => {
    fold_rows(pair(0, 40, "2", "250m"))
    _ = earlier_advice()
    fold_rows(pair(40, 42, "2", "250m"))
    output = run_command("advise").stdout
    expect advised(output, :cpu) == 250 and output.contains("250m  not applied yet\n")
  })
}

test "an instance that was small already doesn't hide a take-back" with scenarios {
  with_tool(() => {
    fold_rows(pair(0, 40, "2", "250m"))
    _ = earlier_advice()
    fold_rows(pair(40, 42, "250m", "250m") + pair(42, 80, "2", "250m"))
    expect earlier_advice().contains("went badly: undone at 250m on 2020-02-11\n")
  })
}

test "scaling down to an instance that was small already isn't a take-back" with scenarios {
  is_scaled_up_again = each(false, true)
  with_tool(() => {
    fold_rows(pair(0, 40, "2", "250m"))
    _ = earlier_advice()
    fold_rows(pair(40, 42, "250m", "250m") + rows(42, 46, "api,b,v1,800Mi,1Gi,200m,250m,"))
    if is_scaled_up_again { fold_rows(pair(44, 46, "250m", "250m")) }
    output = run_command("advise").stdout
    expect output.contains("No change is worth making.\n")
    expect output.contains("250m  fine for 5 of 31 days\n")
  })
}

test "a reduction that's advised again after a raise gets the blame for starving" with scenarios {
  with_tool(() => {
    fold_rows(pair(0, 33, "2", "350m", used: "300m"))
    for (minimum, size) in [("none", 400), ("400m", 2000), ("none", 400)] {
      set_options("api --min-cpu {minimum}")
      expect advised(run_command("advise").stdout, :cpu) == size
    }

    fold_rows(
      pair(33, 70, "400m", "400m", used: "300m") + pair(70, 72, "400m", "400m", used: "400m")
    )
    expect lines_of(run_command("advise").stdout, ["raise", "2020-02-02"]) == [
      "raise api cpu 400m 2 2 an earlier reduction went badly",
      "2020-02-02 api cpu 2 400m went badly: starved at 400m on 2020-03-12",
      "2020-02-02 api cpu 350m 2 not applied yet",
    ]
    fold_rows(pair(72, 200, "2", "2", used: "300m"))
    expect advised(run_command("advise").stdout, :cpu) == 500
  })
}

test "an instance that was large already hasn't applied a raise" with scenarios {
  with_tool(() => {
    killed = "api,b,v1,400Mi,512Mi,200m,2,true"
    fold_rows(rows(0, 2, idle) + rows(0, 2, killed))
    _ = earlier_advice()
    fold_rows(rows(2, 40, idle) + rows(2, 40, killed))
    expect earlier_advice().contains("512Mi  2Gi  not applied yet\n")
  })
}

test "a raise that was dropped for a month is on trial again when it's put back" with scenarios {
  with_tool(() => {
    tight = "api,a,v1,500Mi,512Mi,800m,1,"
    raised = "api,a,v1,500Mi,640Mi,800m,1,"
    fold_rows(rows(0, 1, tight))
    _ = earlier_advice()
    fold_rows(rows(1, 2, raised) + rows(2, 40, tight) + rows(40, 42, raised))
    expect earlier_advice().contains("640Mi  fine for 2 of 31 days\n")
  })
}

test "a raise hasn't held while an instance is still killed at the old size" with scenarios {
  with_tool(() => {
    killed = "api,b,v1,400Mi,512Mi,200m,2,true"
    fold_rows(rows(0, 2, idle) + rows(0, 2, killed))
    _ = earlier_advice()
    fold_rows(rows(2, 40, idle.replace(",a,", ",renamed,")) + rows(2, 40, killed))
    expect earlier_advice().contains("512Mi  2Gi  in place on 1 of 2 instances\n")
  })
}

test "advice for a service that has gone isn't reported for ever" with scenarios {
  with_tool(() => {
    fold_rows(rows(0, 40, idle))
    _ = earlier_advice()
    fold_rows(rows(40, 41, idle) + rows(50, 51, idle.replace("api", "web")))
    expect earlier_advice() == ""
  })
}
