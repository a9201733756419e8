// What a service's memory maximum does to its advice.
import server/scenarios { run_command }
import ../quantities { Resource }
import ./tool {
  advised, earlier_advice, fold_rows, idle, lines_of, rows, saved, set_options, with_advised_api,
  with_tool,
}

test "a maximum lowers raises and reductions, which are ranked and added up at that size"
    with scenarios {
  with_tool(() => {
    for (name, cells, options) in [
      ("killed", "v1,100Mi,1Gi,800m,1,1", "--max-memory 1400Mi"),
      ("tight", "v1,3000Mi,3Gi,800m,1,", "--max-memory 3200Mi"),
      ("roomy", "v1,1000Mi,1Gi,800m,1,", "--max-memory 1280Mi"),
      ("low", "v1,900Mi,960Mi,800m,1,", "--min-memory 1Gi --max-memory 1Gi"),
      ("large", "v1,3000Mi,8Gi,800m,1,", "--max-memory 3008Mi"),
      ("tenth", "v1,3000Mi,3840Mi,800m,1,", "--max-memory 3500Mi"),
      ("less", "v1,3000Mi,3839Mi,800m,1,", "--max-memory 3500Mi"),
    ] {
      fold_rows(rows(0, 2, "{name},a,{cells}"))
      set_options("{name} {options}")
    }

    expect lines_of(run_command("advise --cycle 1").stdout, ["raise", "reduce", "The"]) == [
      "raise killed memory 1Gi 1344Mi 1 killed for lack of memory",
      "raise roomy memory 1Gi 1280Mi 1 usually 1000Mi, peak 1000Mi",
      "raise tight memory 3Gi 3200Mi 1 usually 2.93Gi, peak 2.93Gi, maximum 3200Mi",
      "raise low memory 960Mi 1Gi 1 below its minimum",
      "reduce large memory 8Gi 3008Mi 1 usually 2.93Gi, peak 2.93Gi, maximum 3008Mi",
      "reduce tenth memory 3840Mi 3456Mi 1 usually 2.93Gi, peak 2.93Gi, maximum 3500Mi",
      "The reductions free 5.44Gi of memory.",
      "The raises take 768Mi of memory.",
    ]
  })
}

test "a maximum withdraws advice that's above it, and the smaller size is watched" with scenarios {
  with_advised_api(() => {
    set_options("api --max-memory 500Mi")
    expect earlier_advice().contains("2Gi  512Mi  not applied, and no longer advised\n")
    fold_rows(rows(45, 48, "api,a,v1,400Mi,448Mi,200m,1900m,"))
    expect earlier_advice().contains("2Gi  448Mi  fine for 2 of 31 days\n")
  })
}

test "a maximum hurries no reduction, and leaves processor advice alone" with scenarios {
  with_tool(() => {
    fold_rows(rows(0, 2, "api,a,v1,800,2000,1984m,2,"))
    set_options("api --max-memory 900")
    expect lines_of(run_command("show api --memory-step 1").stdout, ["memory", "cpu"])
      == ["memory 2k 800 800 keep: observed for 1 of 31 days", "cpu 2 1.98 1.98 raise to 2500m"]
  })
}

test "changes that a maximum prevents are reported by name, and aren't counted or remembered"
    with scenarios {
  with_tool(() => {
    for name in ["c", "a", "b"] {
      fold_rows(rows(0, 1, "{name},a,v1,1000Mi,1Gi,800m,1,"))
      set_options("{name} --max-memory 1050Mi")
    }

    set_options("b --freeze-until 2020-12-31")
    before = saved()
    expect run_command("advise --top 1").stdout == """
      Advice for 3 services, from samples up to 2020-01-01

      No change is worth making.

      a needs 1280Mi of memory, over its maximum of 1050Mi.
      b needs 1280Mi of memory, over its maximum of 1050Mi.
      c needs 1280Mi of memory, over its maximum of 1050Mi.
      No reduction yet for 2 services, until a full 31-day cycle has been observed.
      No reduction for 1 frozen service.

      """

    expect saved() == before
    expect lines_of(run_command("show b").stdout, ["memory"])
      == ["memory 1Gi 1000Mi 1000Mi needs 1280Mi, over its maximum"]

    // A service that has gone quiet is left out, as it is from all advice.
    fold_rows(rows(9, 10, idle))
    expect not run_command("advise").stdout.contains("maximum")
  })
}

// Expects both commands to say that api needs this much memory, and neither to offer a change.
fn expect_shortfall(needed: Str, maximum: Str) {
  set_options("api --max-memory {maximum}")
  output = run_command("advise --dry-run").stdout
  expect lines_of(output, ["api", "raise api", "reduce api"])
      .filter(line => line.contains("memory"))
    == ["api needs {needed} of memory, over its maximum of {maximum}."]
  expect run_command("show api").stdout.contains("  needs {needed}, over its maximum\n")
}

fn expect_size(size: Str, maximum: Str) {
  set_options("api --max-memory {maximum}")
  output = run_command("advise --dry-run").stdout
  expect advised(output, :memory) == Resource.memory.parse(size) and not output.contains("needs")
}

test "a maximum never takes a size below a monthly peak" with scenarios {
  with_tool(() => {
    fold_rows(rows(0, 1, "api,a,v1,1Gi,2Gi,200m,2,") + rows(1, 70, idle))
    expect_shortfall("1152Mi", maximum: "1023Mi")
    expect_shortfall("1152Mi", maximum: "1")
    expect_size("1Gi", maximum: "1Gi")
  })
}

test "a maximum never takes a raise down to what a killed instance held" with scenarios {
  with_tool(() => {
    fold_rows(rows(0, 1, "api,a,v1,400Mi,3Gi,200m,2,1"))
    expect_shortfall("4800Mi", maximum: "3135Mi")
    expect_size("3136Mi", maximum: "3136Mi")
    expect_size("3840Mi", maximum: "3840Mi")
  })
}

test "a maximum never takes a reduction below what a killed instance needed" with scenarios {
  with_tool(() => {
    fold_rows(rows(0, 1, "api,a,v1,400Mi,3Gi,200m,2,1") + rows(1, 70, idle.replace("2Gi", "8Gi")))
    expect_shortfall("4224Mi", maximum: "3839Mi")
    expect_size("3840Mi", maximum: "3840Mi")
  })
}

test "a killed service is raised to its maximum, unless it has really used more" with scenarios {
  with_tool(() => {
    fold_rows(
      rows(0, 1, "db,a,v1,2000Mi,3Gi,300m,400m,") + rows(0, 1, "cache,a,v1,3600Mi,4Gi,300m,400m,")
    )
    for name in ["db", "cache"] {
      fold_rows(rows(1, 2, "{name},a,v1,3Gi,3Gi,300m,400m,true"))
      set_options("{name} --max-memory 3500Mi")
    }

    expect lines_of(run_command("advise").stdout, ["raise", "db", "cache"]) == [
      "raise db memory 3Gi 3456Mi 1 killed for lack of memory",
      "cache needs 4800Mi of memory, over its maximum of 3500Mi.",
    ]
    expect lines_of(run_command("show db").stdout, ["memory", "2020-01"])
      == ["memory 3Gi 3.75Gi 3.75Gi raise to 3456Mi", "2020-01 3.75Gi 304m"]
  })
}

test "a maximum never takes a size down to one that killed the release long ago" with scenarios {
  with_tool(() => {
    fold_rows(rows(0, 1, "api,a,v1,400Mi,1Gi,200m,2,1") + rows(200, 240, idle))
    expect_shortfall("1280Mi", maximum: "1087Mi")
    expect_size("1088Mi", maximum: "1088Mi")
  })
}

test "a maximum never repeats a reduction that was taken back" with scenarios {
  with_tool(() => {
    fold_rows(rows(0, 40, idle))
    _ = run_command("advise")
    fold_rows(rows(40, 42, idle.replace("2Gi", "512Mi")) + rows(42, 80, idle))
    expect_shortfall("640Mi", maximum: "575Mi")
    expect_size("576Mi", maximum: "576Mi")
  })
}

test "a minimum and a maximum with no step between them leave no size" with scenarios {
  with_tool(() => {
    fold_rows(rows(0, 1, "api,a,v1,3000Mi,3Gi,200m,2,"))
    set_options("api --min-memory 3457Mi")
    expect_shortfall("3776Mi", maximum: "3519Mi")
    expect_size("3520Mi", maximum: "3520Mi")
  })
}

test "a maximum never makes a raise shrink another instance" with scenarios {
  days = each(1, 40)
  with_tool(() => {
    fold_rows(rows(0, days, idle) + rows(0, days, "api,b,v1,400Mi,400Mi,200m,2,"))
    expect_shortfall("2Gi", maximum: "2047Mi")
    expect_shortfall("2Gi", maximum: "1Gi")
    expect_size("2Gi", maximum: "2Gi")
  })
}

test "a service that's above its maximum isn't reported unless a change is called for"
    with scenarios {
  with_tool(() => {
    fold_rows(rows(0, 40, "api,a,v1,1600Mi,2Gi,800m,1,"))
    set_options("api --max-memory 1Gi")
    expect run_command("advise").stdout.ends_with("\nNo change is worth making.\n")
  })
}
