// Histories that earlier builds saved still open, and give the right advice.
// ../old_layouts/README.md says how the layouts differ.
import server/scenarios { run_command, write_file }
import ../helpers { day, hour }
import ./tool {
  fold_rows, header, idle, lines_of, new_year, rows, rows_every, saved, set_options,
  with_advised_api, with_tool,
}

fn with_history(history: [u8], scene: fn()) {
  with_tool(() => {
    _ = run_command("fold early.csv")
    write_file("steady-state/history", history)
    scene()
  })
}

// On day 40 both reductions were applied and the instance was killed. On day 41 they were undone.
const first_layout: [u8] = embed "../golden/first_layout.history"

test "a history in the first layout keeps its samples, kills and bad reductions" with scenarios {
  with_history(first_layout, () => {
    expect run_command("fold -", input: header + rows(43, 45, "api,a,v1,400Mi,2Gi,200m,1,")).stdout
      == "Counted 4 samples.\nSkipped 4 that had been counted already.\n"

    shown = run_command("show api").stdout
    expect shown.contains("v1           512Mi\n")
    expect shown.contains("went badly: killed at 512Mi on 2020-02-10\n")
    expect shown.contains("went badly: undone at 250m on 2020-02-10\n")
  })
}

// Instance a of api and of jvm ran on days 0 to 44, and both were cut from 2 cores to 250m on
// day 40. api went up to 1900m on day 42. jvm was cut at 23:30, and only its first sample was
// tight.
// web was like api, with two samples a day from day 40, but went up at noon on day 41.
const second_layout: [u8] = embed "../golden/second_layout.history"

test "a history in the second layout counts none of its samples again" with scenarios {
  with_history(second_layout, () => {
    input = header + rows(0, 45, idle)
    expect run_command("fold -", input: input).stdout
      == "Counted 0 samples.\nSkipped 56 that had been counted already.\n"
        + "Skipped 124 from days that were folded in and closed.\n"

    fold_rows(rows(45, 60, idle))
    expect run_command("fold -", input: input).stdout
      == "Counted 0 samples.\nSkipped 180 from days that were folded in and closed.\n"
  })
}

test "a date that was closed in the second layout is closed to every instance" with scenarios {
  with_history(second_layout, () => {
    fold_rows(rows(45, 60, idle))
    expect run_command("fold -", input: header + rows(0, 45, idle.replace(",a,", ",b,"))).stdout
      == "Counted 56 samples.\nSkipped 124 from days that were folded in and closed.\n"
  })
}

test "samples in the second layout only count towards the pooled peak" with scenarios {
  with_history(second_layout, () => {
    var input = "{new_year + 44 * day + 23 * hour},api,a,v1,896Mi,1Gi,1024m,1900m,\n"
    for minute in 0..100 {
      input += "{new_year + 44 * day + minute * 60},api,b,v1,896Mi,1Gi,180m,1900m,\n"
    }

    fold_rows(input)
    expect lines_of(run_command("show api").stdout, ["2020-02"]) == ["2020-02 896Mi 180m"]
  })
}

test "a history in the second layout shows a size that was left by a quarter" with scenarios {
  with_history(second_layout, () => {
    expect run_command("show api").stdout.contains("went badly: undone at 250m on 2020-02-11\n")
  })
}

test "a start-up in the second layout no longer counts as starved" with scenarios {
  with_history(second_layout, () => {
    expect run_command("show jvm").stdout.contains("250m  fine for 3 of 31 days\n")
  })
}

test "folding a file again changes no advice in the second layout" with scenarios {
  with_history(second_layout, () => {
    before = run_command("show web").stdout
    expect before.contains("went badly: undone at 250m")
    cut_until = 41 * day + 12 * hour
    fold_rows(
      rows_every(12 * hour, 40 * day, cut_until, "web,a,v1,896Mi,1Gi,180m,250m,")
        + rows_every(12 * hour, cut_until, 45 * day, "web,a,v1,896Mi,1Gi,180m,1900m,")
    )
    expect run_command("show web").stdout == before
  })
}

// api was idle on days 0 to 44, and was told on day 39 to reduce both resources. Only its processor
// was cut, on day 40, and it went up to 1900m on day 42.
const third_layout: [u8] = embed "../golden/third_layout.history"

test "a history in the third layout gives the advice that it gave then" with scenarios {
  with_history(third_layout, () => {
    expect run_command("show api").stdout == """
      api: 1 instance, from samples up to 2020-02-14

      RESOURCE  RESERVED  USUALLY   PEAK  ADVICE
      memory         2Gi    400Mi  400Mi  reduce to 512Mi
      cpu          1900m     200m   200m  keep: a change went badly less than a cycle ago

      MONTH    MEMORY PEAK  CPU PEAK
      2020-01        400Mi      200m
      2020-02        400Mi      200m

      ADVISED     SERVICE  RESOURCE  FROM     TO  RESULT
      2020-02-09  api      cpu          2   250m  went badly: undone at 250m on 2020-02-11
      2020-02-09  api      memory     2Gi  512Mi  not applied yet

      """
  })
}

test "a history in the third layout takes settings, as one that's folded today does"
    with scenarios {
  with_advised_api(() => {
    set_options("api --min-memory 1Gi --days-off 3")
    folded_today = saved()
    write_file("steady-state/history", third_layout)
    set_options("api --min-memory 1Gi --days-off 3")
    expect saved() == folded_today
  })
}

// api and web were idle on days 0 to 9. Then api was given every setting but a maximum, and was
// told to reduce both resources.
const fourth_layout: [u8] = embed "../golden/fourth_layout.history"

test "a history in the fourth layout keeps its settings and its advice" with scenarios {
  with_history(fourth_layout, () => {
    fold_rows(rows(10, 11, idle))
    expect run_command("settings").stdout
      == "api: min-memory 1Gi, min-cpu 500m, cycle 7, days-off 2, freeze-until 2020-01-05\n"
    expect lines_of(run_command("advise").stdout, ["reduce", "2020-01-10"]) == [
      "reduce api cpu 2 500m 1 usually 200m, peak 200m, minimum 500m",
      "reduce api memory 2Gi 1Gi 1 usually 400Mi, peak 400Mi, minimum 1Gi",
      "2020-01-10 api cpu 2 500m not applied yet",
      "2020-01-10 api memory 2Gi 1Gi not applied yet",
    ]
  })
}

// Its samples end on day 44.
// - db was killed at 3Gi on that day.
// - In web, queue and mail, b always had 640Mi, and a followed advice from 4Gi to 640Mi on day 40.
//   From day 42, web ran on b alone, queue's a was back at 4Gi, and mail followed a raise to 1Gi.
// - job's a was seen on day 0, and then only as it was killed, an hour before b's last sample.
const fifth_layout: [u8] = embed "../golden/fifth_layout.history"

test "a history in the fifth layout keeps its peaks and its take-backs" with scenarios {
  with_history(fifth_layout, () => {
    set_options("db --max-memory 3500Mi")
    expect lines_of(run_command("show db").stdout, ["memory", "2020-02"])
      == ["memory 3Gi 3.75Gi 3.75Gi needs 4800Mi, over its maximum", "2020-02 3.75Gi 800m"]
    for name in ["queue", "mail"] {
      expect run_command("show {name}").stdout.contains("undone at 640Mi on 2020-02-11\n")
    }
  })
}

test "a history in the fifth layout no longer takes scaling down for a take-back" with scenarios {
  with_history(fifth_layout, () => {
    before = run_command("show web").stdout
    expect lines_of(before, ["memory", "2020-02-09"]) == [
      "memory 640Mi 500Mi 500Mi keep: changed less than a cycle ago",
      "2020-02-09 web memory 4Gi 640Mi fine for 4 of 31 days",
    ]
    fold_rows(rows(40, 45, "web,b,v1,500Mi,640Mi,800m,1,"))
    expect run_command("show web").stdout == before
  })
}

test "a history in the fifth layout raises an instance that came back, with no file folded again"
    with scenarios {
  with_history(fifth_layout, () => {
    before = run_command("show job").stdout
    expect lines_of(before, ["memory"]) == ["memory 1Gi 1.25Gi 1.25Gi raise to 2Gi"]
    fold_rows(rows(0, 1, "job,a,v1,500Mi,1Gi,800m,1,"))
    expect run_command("show job").stdout == before
  })
}

// Its samples end on day 44.
// - db was killed at 3Gi on that day, and has a maximum of 3500Mi.
// - web's b always had 640Mi. a followed advice from 4Gi to 640Mi on day 40, and stopped on day 42.
// - api's a has 2 cores and b has 350m. On day 39 it was told to reduce to 400m, and then to raise
//   to 2 cores. On day 44 it was told to reduce again.
const sixth_layout: [u8] = embed "../golden/sixth_layout.history"

test "a history in the sixth layout keeps a kill's quarter apart from real use" with scenarios {
  with_history(sixth_layout, () => {
    expect lines_of(run_command("show db").stdout, ["memory", "2020-02"])
      == ["memory 3Gi 3.75Gi 3.75Gi raise to 3456Mi", "2020-02 3.75Gi 800m"]
  })
}

test "a history in the sixth layout knows which instance was small already" with scenarios {
  with_history(sixth_layout, () => {
    expect lines_of(run_command("show web").stdout, ["2020-02-09"])
      == ["2020-02-09 web memory 4Gi 640Mi fine for 4 of 31 days"]
  })
}

test "a history in the sixth layout knows which advice was the newest, and when" with scenarios {
  (date, blamed) = each((43, "350m 2"), (45, "2 400m"))
  with_history(sixth_layout, () => {
    fold_rows(rows(date, date + 1, "api,c,v1,800Mi,1Gi,400m,400m,"))
    results = lines_of(run_command("show api").stdout, ["2020-02-09"])
    expect results.filter(line => line.contains("starved")) is [line]
      and line.starts_with("2020-02-09 api cpu {blamed} went badly")
  })
}
