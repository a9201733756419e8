// Each test takes a cluster of several services through some commands, and checks all the output.
import server/scenarios { CommandResult, run_command, write_file }
import ../helpers { day }
import ./tool { fold_rows, header, new_year, rows_every, set_options, with_tool }

// Noon on Thursday 2026-01-01.
const first_noon = 1_767_268_800 - new_year

// Returns a row for noon on each of these dates, counted from 2026-01-01.
fn noons(from: Int, to: Int, cells: Str) -> Text {
  rows_every(day, first_noon + from * day, first_noon + to * day, cells)
}

// The same, for an instance that uses little of its 400m.
fn memory_noons(from: Int, to: Int, instance: Str, memory: Str, was_killed: Bool = false) -> Text {
  noons(from, to, "{instance},v1,{memory},300m,400m,{was_killed}")
}

// standby is nearly idle, office is off at weekends, shop is short of processor time, and fresh is
// a week old.
fn cluster_of_mixed_needs() -> Text {
  var text = ""
  for date in 0..37 {
    text += noons(date, date + 1, "standby,standby-0,v1,96Mi,8Gi,8m,250m,")
    if date % 7 is not 2 | 3 {
      text += noons(date, date + 1, "office,office-0,v1,320Mi,4Gi,96m,2,")
    }

    text += noons(date, date + 1, "shop,shop-0,v1,512Mi,4Gi,496m,500m,")
    text += noons(date, date + 1, "ledger,ledger-0,v1,512Mi,4Gi,96m,2,")
    if date >= 30 {
      text += noons(date, date + 1, "fresh,fresh-0,v1,512Mi,4Gi,96m,2,")
    }
  }

  text
}

test "each service of one cluster is advised by its own settings" with scenarios {
  with_tool(() => {
    expect run_command("fold -", input: header + cluster_of_mixed_needs())
      == CommandResult { stdout: "Counted 145 samples.\n" }
    for (arguments, line) in [
      ("standby --min-cpu 0.5 --min-memory 1000Mi", "standby: min-memory 1000Mi, min-cpu 500m"),
      ("office --days-off 2 --min-cpu none", "office: days-off 2"),
      ("shop --freeze-until 2026-02-06", "shop: freeze-until 2026-02-06"),
      ("ledger --cycle 92", "ledger: cycle 92"),
    ] {
      expect run_command("set {arguments}") == CommandResult { stdout: "{line}\n" }
    }

    expect run_command("advise").stdout == """
      Advice for 5 services, from samples up to 2026-02-06

      CHANGE  SERVICE  RESOURCE  FROM     TO  INSTANCES  WHY
      raise   shop     cpu       500m   650m          1  usually 496m, peak 496m
      raise   standby  cpu       250m   500m          1  below its minimum
      reduce  office   cpu          2   150m          1  usually 96m, peak 96m
      reduce  standby  memory     8Gi    1Gi          1  usually 96Mi, peak 96Mi, minimum 1000Mi
      reduce  office   memory     4Gi  448Mi          1  usually 320Mi, peak 320Mi

      The reductions free 10.56Gi of memory and 1.85 CPU.
      The raises take 400m CPU.
      No reduction yet for 1 service, until a full 31-day cycle has been observed.
      No reduction yet for 1 service, until a full 92-day cycle has been observed.
      No reduction for 1 frozen service.

      """

    expect run_command("show shop").stdout == """
      shop: 1 instance, from samples up to 2026-02-06
      Settings: freeze-until 2026-02-06

      RESOURCE  RESERVED  USUALLY   PEAK  ADVICE
      memory         4Gi    512Mi  512Mi  keep: frozen until 2026-02-06
      cpu           500m     496m   496m  raise to 650m

      MONTH    MEMORY PEAK  CPU PEAK
      2026-01        512Mi      496m
      2026-02        512Mi      496m

      """

    expect run_command("settings").stdout == """
      ledger: cycle 92
      office: days-off 2
      shop: freeze-until 2026-02-06
      standby: min-memory 1000Mi, min-cpu 500m

      """
  })
}

// api, cache and db use too much memory to have the usual headroom under their maximums.
fn cluster_near_maximums() -> Text {
  var text = ""
  for date in 0..33 {
    text += memory_noons(date, date + 1, "api,api-0", "3000Mi,3Gi")
      + memory_noons(date, date + 1, "api,api-1", "3000Mi,3Gi")
      + memory_noons(date, date + 1, "cache,cache-0", "3000Mi,8Gi")
      + memory_noons(date, date + 1, "db,db-0", "4000Mi,4Gi")
      + memory_noons(date, date + 1, "web,web-0", "500Mi,2Gi")
  }

  text
}

test "each service of one cluster is kept within its own maximum" with scenarios {
  with_tool(() => {
    expect run_command("fold -", input: header + cluster_near_maximums())
      == CommandResult { stdout: "Counted 165 samples.\n" }
    for (arguments, line) in [
      ("api --max-memory 3500Mi --min-cpu 100m", "api: min-cpu 100m, max-memory 3500Mi"),
      ("cache --days-off 2 --max-memory 3500Mi", "cache: max-memory 3500Mi, days-off 2"),
      ("db --max-memory 4096Mi", "db: max-memory 4Gi"),
    ] {
      expect run_command("set {arguments}") == CommandResult { stdout: "{line}\n" }
    }

    refused = run_command("set api --min-memory 4Gi")
    expect refused.exit_code == 2 and refused.stdout == "" and refused.stderr.contains("max-memory")
    expect run_command("advise").stdout == """
      Advice for 4 services, from samples up to 2026-02-02

      CHANGE  SERVICE  RESOURCE  FROM      TO  INSTANCES  WHY
      raise   api      memory     3Gi  3456Mi          2  usually 2.93Gi, peak 2.93Gi, maximum 3500Mi
      reduce  cache    memory     8Gi  3456Mi          1  usually 2.93Gi, peak 2.93Gi, maximum 3500Mi
      reduce  web      memory     2Gi   640Mi          1  usually 500Mi, peak 500Mi

      db needs 5056Mi of memory, over its maximum of 4Gi.
      The reductions free 6Gi of memory.
      The raises take 768Mi of memory.

      """

    expect run_command("show db").stdout == """
      db: 1 instance, from samples up to 2026-02-02
      Settings: max-memory 4Gi

      RESOURCE  RESERVED  USUALLY    PEAK  ADVICE
      memory         4Gi   3.91Gi  3.91Gi  needs 5056Mi, over its maximum
      cpu           400m     304m    304m  keep: no change is worth making

      MONTH    MEMORY PEAK  CPU PEAK
      2026-01       3.91Gi      304m
      2026-02       3.91Gi      304m

      """

    expect run_command("set db --max-memory none") == CommandResult { stdout: "db: no settings\n" }
  })
}

fn troubled_cluster_before_advice() -> Text {
  var text = noons(-78, -77, "api,b,v1,500Mi,640Mi,340m,350m,")
    + noons(0, 33, "api,a,v1,500Mi,640Mi,300m,2,")
    + noons(0, 33, "api,b,v1,500Mi,640Mi,300m,350m,")
    + memory_noons(29, 30, "cache,a", "3600Mi,4Gi")
    + memory_noons(29, 30, "db,a", "2000Mi,3Gi")
    + memory_noons(30, 31, "job,a", "500Mi,1Gi")
    + memory_noons(30, 31, "job,b", "500Mi,2Gi")
    + memory_noons(32, 33, "job,b", "500Mi,2Gi")
  for name in ["edge", "queue", "web"] {
    text += memory_noons(0, 33, "{name},a", "500Mi,4Gi")
      + memory_noons(0, 33, "{name},b", "500Mi,640Mi")
  }

  for name in ["cache", "db"] {
    text += memory_noons(30, 32, "{name},a", "2000Mi,3Gi")
      + memory_noons(32, 33, "{name},a", "3Gi,3Gi", was_killed: true)
  }

  text
}

fn troubled_cluster_after_advice() -> Text {
  var text = memory_noons(33, 39, "cache,a", "2000Mi,3Gi")
    + memory_noons(33, 39, "db,a", "2000Mi,3456Mi")
    + memory_noons(35, 39, "queue,a", "500Mi,4Gi")
    + memory_noons(37, 39, "web,a", "500Mi,640Mi")
    + memory_noons(33, 38, "job,b", "500Mi,2Gi")
    + memory_noons(38, 39, "job,a", "1Gi,1Gi", was_killed: true)
    + "2026-02-08T13:00:00Z,job,b,v1,500Mi,2Gi,300m,400m,\n"
  for name in ["edge", "queue", "web"] {
    text += memory_noons(33, 35, "{name},a", "500Mi,640Mi")
      + memory_noons(33, 39, "{name},b", "500Mi,640Mi")
  }

  for instance in ["a", "b"] {
    text += noons(33, 37, "api,{instance},v1,500Mi,640Mi,300m,400m,")
      + noons(37, 39, "api,{instance},v1,500Mi,640Mi,400m,400m,")
  }

  text
}

test "kills, scaling down and repeated advice are each judged rightly in one cluster"
    with scenarios {
  with_tool(() => {
    expect run_command("fold -", input: header + troubled_cluster_before_advice()).stdout
      == "Counted 276 samples.\n"
    for name in ["db", "cache"] { set_options("{name} --max-memory 3500Mi") }
    first = run_command("advise").stdout
    expect first == """
      Advice for 7 services, from samples up to 2026-02-02

      CHANGE  SERVICE  RESOURCE  FROM      TO  INSTANCES  WHY
      raise   db       memory     3Gi  3456Mi          1  killed for lack of memory
      reduce  api      cpu          2    400m          2  usually 304m, peak 304m
      reduce  edge     memory     4Gi   640Mi          2  usually 500Mi, peak 500Mi
      reduce  queue    memory     4Gi   640Mi          2  usually 500Mi, peak 500Mi
      reduce  web      memory     4Gi   640Mi          2  usually 500Mi, peak 500Mi

      cache needs 4800Mi of memory, over its maximum of 3500Mi.
      The reductions free 10.13Gi of memory and 1.55 CPU.
      The raises take 384Mi of memory.
      No reduction yet for 3 services, until a full 31-day cycle has been observed.

      """

    expect run_command("advise --cycle 366").stdout == """
      Advice for 7 services, from samples up to 2026-02-02

      CHANGE  SERVICE  RESOURCE  FROM      TO  INSTANCES  WHY
      raise   db       memory     3Gi  3456Mi          1  killed for lack of memory
      raise   api      cpu       350m       2          2  usually 304m, peak 344m

      cache needs 4800Mi of memory, over its maximum of 3500Mi.
      The raises take 384Mi of memory and 1.65 CPU.
      No reduction yet for 7 services, until a full 366-day cycle has been observed.

      """

    expect run_command("advise").stdout == first
    expect run_command("fold -", input: header + troubled_cluster_after_advice()).stdout
      == "Counted 61 samples.\n"
    last = run_command("advise --top 9 --dry-run").stdout
    expect last == """
      Advice for 7 services, from samples up to 2026-02-08

      CHANGE  SERVICE  RESOURCE   FROM   TO  INSTANCES  WHY
      raise   job      memory      1Gi  2Gi          2  killed for lack of memory
      raise   api      cpu        400m    2          2  an earlier reduction went badly
      raise   queue    memory    640Mi  4Gi          2  an earlier reduction went badly

      cache needs 4800Mi of memory, over its maximum of 3500Mi.
      db needs 4800Mi of memory, over its maximum of 3500Mi.
      The raises take 4.38Gi of memory and 3.2 CPU.
      No reduction yet for 3 services, until a full 31-day cycle has been observed.

      Earlier advice: 2 went badly, 3 on trial, 1 not applied

      ADVISED     SERVICE  RESOURCE  FROM      TO  RESULT
      2026-02-02  api      cpu          2    400m  went badly: starved at 400m on 2026-02-08
      2026-02-02  queue    memory     4Gi   640Mi  went badly: undone at 640Mi on 2026-02-04
      2026-02-02  db       memory     3Gi  3456Mi  fine for 5 of 31 days
      2026-02-02  edge     memory     4Gi   640Mi  fine for 5 of 31 days
      2026-02-02  web      memory     4Gi   640Mi  fine for 5 of 31 days
      2026-02-02  api      cpu       350m       2  not applied yet

      """

    fold_rows(troubled_cluster_before_advice() + troubled_cluster_after_advice())
    expect run_command("advise --top 9").stdout == last
  })
}

// Four services have too much memory and web has too little, but old stops after two days. The file
// has CR LF line endings, its columns in another order, and one that isn't used.
fn exported_cluster() -> Text {
  var text = "service,instance,node,time,oom_killed,cpu_reserved,cpu_used,memory_reserved,"
    + "memory_used,release\r\n"
  for date in 0..33 {
    for (instance, memory) in [
      ("api,a", "4Gi,500Mi"),
      ("api,b", "4Gi,500Mi"),
      ("mail,a", "2Gi,400Mi"),
      ("old,a", "4Gi,500Mi"),
      ("search,a", "3Gi,1000Mi"),
      ("web,a", "512Mi,500Mi"),
    ] {
      if instance == "old,a" and date >= 2 { continue }
      text += "{instance},n1,{new_year + first_noon + date * day},false,0.4,0.3,{memory},v1\r\n"
    }
  }

  text
}

// One of api's instances is reduced, mail grows, search is reduced and killed, and web's raise is
// dropped.
fn exported_cluster_after_advice() -> Text {
  memory_noons(33, 39, "api,a", "500Mi,640Mi")
    + memory_noons(33, 39, "api,b", "500Mi,4Gi")
    + memory_noons(33, 39, "mail,a", "800Mi,2Gi")
    + memory_noons(33, 37, "search,a", "1000Mi,1280Mi")
    + memory_noons(37, 38, "search,a", "1280Mi,1280Mi", was_killed: true)
    + memory_noons(38, 39, "search,a", "1000Mi,1280Mi")
    + memory_noons(33, 35, "web,a", "500Mi,640Mi")
    + memory_noons(35, 39, "web,a", "500Mi,512Mi")
}

test "advice in one cluster goes badly, is partly applied, is changed again and is withdrawn"
    with scenarios {
  with_tool(() => {
    expect run_command("fold -", input: exported_cluster())
      == CommandResult { stdout: "Counted 167 samples.\n" }
    expect run_command("advise --dry-run --top 1 --memory-step 100M").stdout == """
      Advice for 5 services, from samples up to 2026-02-02

      CHANGE  SERVICE  RESOURCE   FROM    TO  INSTANCES  WHY
      raise   web      memory    512Mi  700M          1  usually 500Mi, peak 500Mi
      reduce  api      memory      4Gi  700M          2  usually 500Mi, peak 500Mi

      The reductions free 6.7Gi of memory.
      The raises take 156Mi of memory.
      Not shown: 0 raises and 2 reductions. Use --top to see more.
      No advice for 1 service with no samples in the last week.

      """

    expect run_command("advise").stdout == """
      Advice for 5 services, from samples up to 2026-02-02

      CHANGE  SERVICE  RESOURCE   FROM      TO  INSTANCES  WHY
      raise   web      memory    512Mi   640Mi          1  usually 500Mi, peak 500Mi
      reduce  api      memory      4Gi   640Mi          2  usually 500Mi, peak 500Mi
      reduce  search   memory      3Gi  1280Mi          1  usually 1000Mi, peak 1000Mi
      reduce  mail     memory      2Gi   512Mi          1  usually 400Mi, peak 400Mi

      The reductions free 10Gi of memory.
      The raises take 128Mi of memory.
      No advice for 1 service with no samples in the last week.

      """

    write_file("b.csv", header + exported_cluster_after_advice())
    write_file(
      "bad.csv",
      header
        + memory_noons(39, 40, "api,a", "500Mi,640Mi")
        + memory_noons(39, 40, "api,b", "500MB,4Gi"),
    )
    refused = run_command("fold b.csv bad.csv")
    expect refused.exit_code == 1
      and refused.stdout == ""
      and refused.stderr.contains("memory_used")
    expect run_command("fold b.csv") == CommandResult { stdout: "Counted 30 samples.\n" }
    expect run_command("advise").stdout == """
      Advice for 5 services, from samples up to 2026-02-08

      CHANGE  SERVICE  RESOURCE    FROM     TO  INSTANCES  WHY
      raise   search   memory    1280Mi    3Gi          1  killed for lack of memory
      raise   web      memory     512Mi  640Mi          1  usually 500Mi, peak 500Mi
      reduce  mail     memory       2Gi    1Gi          1  usually 800Mi, peak 800Mi

      The reductions free 1Gi of memory.
      The raises take 1.88Gi of memory.
      No advice for 1 service with no samples in the last week.

      Earlier advice: 1 went badly, 1 on trial, 1 changed again, 1 not applied

      ADVISED     SERVICE  RESOURCE   FROM      TO  RESULT
      2026-02-02  search   memory      3Gi  1280Mi  went badly: killed at 1280Mi on 2026-02-07
      2026-02-02  api      memory      4Gi   640Mi  in place on 1 of 2 instances
      2026-02-02  web      memory    512Mi   640Mi  applied, and then changed again
      2026-02-02  mail     memory      2Gi   512Mi  not applied, and no longer advised

      """

    expect run_command("show search").stdout == """
      search: 1 instance, from samples up to 2026-02-08

      RESOURCE  RESERVED  USUALLY    PEAK  ADVICE
      memory      1280Mi   1.56Gi  1.56Gi  raise to 3Gi
      cpu           400m     304m    304m  keep: no change is worth making

      MONTH    MEMORY PEAK  CPU PEAK
      2026-01       1000Mi      304m
      2026-02       1.56Gi      304m

      RELEASE  KILLED AT
      v1          1280Mi

      ADVISED     SERVICE  RESOURCE  FROM      TO  RESULT
      2026-02-02  search   memory     3Gi  1280Mi  went badly: killed at 1280Mi on 2026-02-07

      """

    expect run_command("show nobody")
      == CommandResult { exit_code: 1, stderr: "steady: there's no service named nobody\n" }
  })
}
