// Runs the real main on a simulated machine, for main.tests and the other tests in this folder.
import server/scenarios { read_file_bytes, run_command, write_file }
import ../helpers { day, hour }
import ../main
import ../quantities { Resource }

pub const header =
  "time,service,instance,release,memory_used,memory_reserved,cpu_used,cpu_reserved,oom_killed\n"

// 2020-01-01, which is before the simulated clock's date.
pub const new_year = 1_577_836_800

pub const idle = "api,a,v1,400Mi,2Gi,200m,2,"

// Returns a row for every `gap` seconds. The times count from `new_year`, and `cells` is all that
// follows a row's time.
pub fn rows_every(gap: Int, from: Int, to: Int, cells: Str) -> Text {
  var text = ""
  for time in from..to by gap { text += "{new_year + time},{cells}\n" }
  text
}

pub fn rows(from_day: Int, to_day: Int, cells: Str) -> Text {
  rows_every(6 * hour, from_day * day, to_day * day, cells)
}

// Instances a and b of api, which reserve these amounts of processor time.
pub fn pair(from_day: Int, to_day: Int, first: Str, second: Str, used: Str = "200m") -> Text {
  rows(from_day, to_day, "api,a,v1,800Mi,1Gi,{used},{first},")
    + rows(from_day, to_day, "api,b,v1,800Mi,1Gi,{used},{second},")
}

// The machine has no history, and two overlapping files of an idle service.
pub fn with_tool(scene: fn()) {
  scenarios.run(main.main, autostart: false, () => {
    write_file("early.csv", header + rows(0, 2, idle))
    write_file("late.csv", header + rows(1, 40, idle))
    scene()
  })
}

pub fn saved() -> List<u8>? { read_file_bytes("steady-state/history") }

pub fn fold_rows(text: Str) {
  expect run_command("fold -", input: header + text).exit_code == 0
}

pub fn set_options(arguments: Str) { expect run_command("set {arguments}").exit_code == 0 }

// Returns the part of the advice that's about earlier advice.
pub fn earlier_advice(options: Str = "") -> Text {
  copy run_command("advise {options}").stdout.cut_text("Earlier advice: ").1 else ""
}

// Returns the lines that begin with one of these words, with single spaces between their columns.
pub fn lines_of(output: Str, first_words: [Str]) -> List<Text> {
  output.lines()
    .filter(line => first_words.any(word => line.starts_with("{word} ")))
    .map(line => line.words().list().join(" "))
}

// Returns the TO column of the resource's row.
pub fn advised(output: Str, resource: Resource) -> Int? {
  line = try output.lines().first_where(line => line.words().get(2) == resource.name)
  resource.parse(line.words().get(4) else panic("a row has a TO column"))
    else panic("TO is an amount")
}

// api has two pieces of earlier advice, and samples up to day 44. Its reduction from 2Gi to 512Mi
// hasn't been applied, and the one from 2 cores to 250m was taken back.
pub fn with_advised_api(scene: fn()) {
  with_tool(() => {
    fold_rows(rows(0, 40, idle))
    _ = earlier_advice()
    fold_rows(
      rows(40, 42, "api,a,v1,400Mi,2Gi,200m,250m,") + rows(42, 45, "api,a,v1,400Mi,2Gi,200m,1900m,")
    )
    scene()
  })
}
