// Reads samples from CSV, a line at a time.
import csv
import unicode
import ./calendar { Second }
import ./histogram { Level }
import ./quantities { Amount, Resource }

pub data Reading { used: Amount, reserved: Amount }

// What one instance of a service was doing at one second.
pub data Sample {
  time: Second,
  service: Str,
  instance: Str,
  release: Str,
  memory: Reading,
  cpu: Reading,
  was_killed: Bool,
}

pub fn Sample.reading(self, resource: Resource) -> Reading {
  match resource {
    :memory => @memory
    :cpu => @cpu
  }
}

// An instance can use more than it reserves, if its node has room.
pub fn Sample.memory_held(self) -> Amount { max(@memory.used, @memory.reserved) }

// The least memory that could have been enough. Unlike `memory_needed`, it has no kill's quarter.
pub fn Sample.sure_peak(self) -> Level {
  if @was_killed { @memory_held() + 1 } else { @memory.used }
}

// A killed instance wasn't seen at its highest, so it's taken to have needed a quarter more than it
// held.
pub fn Sample.memory_needed(self) -> Level {
  claim if @was_killed {
    result > @memory.used and result > @memory.reserved
  } else {
    result == @memory.used
  }

  if not @was_killed { return @memory.used }
  @memory_held() + max(@memory_held().ceil_div(4), 1)
}

// Every column is required. If oom_killed weren't, a misspelled header would hide every kill.
table Column      | expected: Str {
  time            | "an RFC 3339 time or Unix seconds, from 1970 on"
  service         | "a name with no control characters, and no spaces around it"
  instance        | "a name with no control characters, and no spaces around it"
  release         | "a name with no control characters, and no spaces around it"
  memory_used     | "an amount of memory such as 512Mi, up to 1024Ti"
  memory_reserved | "an amount of memory such as 512Mi, up to 1024Ti"
  cpu_used        | "a number of cores such as 0.25 or 250m"
  cpu_reserved    | "a number of cores such as 0.25 or 250m"
  oom_killed      | "true, false, 1, 0 or nothing"
}

pub data BadLine { line: Int, reason: Text }

pub unique type Parser {
  rows: csv.LineReader,
  latest: Int,
  // Where each Column is in a row. It's empty until the header has been read.
  positions: List<Size> = [],
}

// One sample from the far future would fade all the real ones away, so those that are more than a
// day after `now` are refused. A day allows for a collector in the wrong time zone.
pub fn Parser.new(now: Moment) -> Parser {
  Parser { rows: csv.named_line_reader(','), latest: now.seconds() + calendar.seconds_per_day }
}

// Passes on the sample that this line completes, if any.
pub fn Parser.add_line(edit self, line: [u8], handle: fn(Sample)) {
  outcome = @rows.add_line(line)
  if outcome is :invalid(kind) { fail @bad_row(kind) }
  if @positions.is_empty() and not @rows.names.is_empty() { @find_columns() }
  if outcome is :row { handle(@sample()) }
}

pub fn Parser.finish(edit self) {
  if @rows.end() is :invalid(kind) { fail @bad_row(kind) }
  if @positions.is_empty() { fail BadLine { line: 1, reason: "there's no header" } }
}

fn Parser.bad_row(self, kind: csv.ErrorKind) -> BadLine {
  BadLine { line: @rows.error_line(), reason: "{kind.message()}" }
}

fn Parser.find_columns(edit self) {
  for column in Column.all {
    position = @rows.names.find_where(name => name == column.name)
      else fail BadLine { line: @rows.line, reason: "the header has no column {column.name}" }
    @positions.push(position)
  }
}

fn Parser.sample(self) -> Sample {
  time = calendar.parse_time(@cell(:time)) else fail @bad_cell(:time)
  if time > @latest {
    fail BadLine { line: @rows.line, reason: "time is in the future" }
  }

  Sample {
    time,
    service: @name(:service),
    instance: @name(:instance),
    release: @name(:release),
    memory: Reading {
      used: @amount(:memory, :memory_used),
      reserved: @amount(:memory, :memory_reserved),
    },
    cpu: Reading { used: @amount(:cpu, :cpu_used), reserved: @amount(:cpu, :cpu_reserved) },
    was_killed: parse_flag(@cell(:oom_killed)) else fail @bad_cell(:oom_killed),
  }
}

fn Parser.cell(self, column: Column) -> Str { @rows.row[@positions[Int(column)]] }

fn Parser.bad_cell(self, column: Column) -> BadLine {
  BadLine { line: @rows.line, reason: "{column.name} must be {column.expected}" }
}

// A stray space would make a second name for the same release, and hide its kills.
fn Parser.name(self, column: Column) -> Str {
  name = @cell(column)
  if name.is_empty() or unicode.trim(name).size != name.size { fail @bad_cell(column) }
  for c in name.chars {
    if c.is_unsafe_to_print() { fail @bad_cell(column) }
  }

  name
}

fn Parser.amount(self, resource: Resource, column: Column) -> Amount {
  resource.parse(@cell(column)) else fail @bad_cell(column)
}

table parse_flag(text: Str) -> Bool? {
  "1" or "true" or "True" or "TRUE"          => true
  "" or "0" or "false" or "False" or "FALSE" => false
  else                                       => none
}
