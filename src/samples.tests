const header =
  "time,service,instance,release,memory_used,memory_reserved,cpu_used,cpu_reserved,oom_killed"

// Returns a line of text for each sample, as read on 2026-01-01.
fn read(text: [u8]) -> List<Text> {
  var parser = Parser(Moment.from_seconds(1_767_225_600)), found = List<Text>()
  for line in text.split('\n') {
    parser.add_line(line, sample => found.push(describe(sample)))
  }

  parser.finish()
  found
}

fn describe(sample: Sample) -> Text {
  "{sample.time} {sample.service}/{sample.instance}/{sample.release} "
    + "{sample.memory.used}/{sample.memory.reserved} {sample.cpu.used}/{sample.cpu.reserved} "
    + "{sample.was_killed}"
}

fn refusal(text: Str) -> Text {
  _ = read(text) catch e { return "{e.line}: {e.reason}" }
  "accepted"
}

test "each row is a sample" {
  expect read("{header}\n60,api,a,v1,1Ki,2Ki,10m,1,\n\n120,api,a,v1,2Ki,2Ki,0.5,1,true\n")
    == ["60 api/a/v1 1024/2048 10/1000 false", "120 api/a/v1 2048/2048 500/1000 true"]
  expect read(header).is_empty()
}

test "columns are found by name, and others are ignored" {
  text = "oom_killed,node,cpu_reserved,cpu_used,memory_reserved,memory_used,release,instance,"
    + "service,time\n0,n1,4m,3m,2,1,\"v1,rc\",a,api,60"
  expect read(text) == ["60 api/a/v1,rc 1/2 3/4 false"]
}

test "a bad file is refused, with its line and the reason" {
  expect refusal("") == "1: there's no header"
  expect refusal(header.replace("oom_killed", "oom")) == "1: the header has no column oom_killed"
  expect refusal("{header}\n60,api,a,v1,1,2,3,4,maybe")
    == "2: oom_killed must be true, false, 1, 0 or nothing"
  expect refusal("{header}\n\n60,api,a,v1,-1,2,3,4,")
    == "3: memory_used must be an amount of memory such as 512Mi, up to 1024Ti"
  expect refusal("{header}\n60,api,a,{each("", "v1 ", "v\u{1b}")},1,2,3,4,")
    == "2: release must be a name with no control characters, and no spaces around it"
  expect refusal("{header}\n60,api,a,v1,1,2").starts_with("2: ")
  expect refusal("{header}\n60,\"api,a,v1,1,2,3,4,").starts_with("2: ")
}

test "a name with any kind of space around it is refused" {
  space = each("\u{a0}", "\u{2003}", "\u{3000}")
  expect refusal("{header}\n60,api,a,{each("v1{space}", "{space}v1")},1,2,3,4,true")
    == "2: release must be a name with no control characters, and no spaces around it"
  expect refusal("{header}\n60,api,a,v{space}1,1,2,3,4,true") == "accepted"
}

test "a sample may be a day ahead of the clock, and no more" {
  expect refusal("{header}\n2026-01-02T00:00:00Z,api,a,v1,1,2,3,4,") == "accepted"
  expect refusal("{header}\n2026-01-02T00:00:01Z,api,a,v1,1,2,3,4,") == "2: time is in the future"
}

test "a damaged file is read or refused, without a panic" (position: u16, new_byte: u8?) {
  var text = copy "{header}\n2025-01-01T00:00:00Z,api,\"a\",v1,1.5Gi,2e9,10m,1,true\n".bytes
  at = Int(position) % text.size
  if new_byte is some(byte) { text[at] = byte } else { text.truncate(at) }
  _ = read(text) catch _ { return }
}
