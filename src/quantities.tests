test "memory is read in Kubernetes' units" {
  expect Resource.memory.parse("512Mi") == 512 * 1024 * 1024
  expect Resource.memory.parse("1.5Gi") == 1536 * 1024 * 1024
  expect Resource.memory.parse("2G") == 2_000_000_000
  expect Resource.memory.parse("12345") == 12345
  expect Resource.memory.parse("1.2E+09") == 1_200_000_000
  expect Resource.memory.parse("1024Ti") == 1 << 50
}

test "memory is read in thousandths of a byte, which is how Kubernetes prints 1.2Gi" {
  expect Resource.memory.parse("1288490188800m") == 1_288_490_189
}

type Thousandths = Int where 1000 <= it <= 1_000_000

// Kubernetes prints whole bytes if it can, and otherwise thousandths of a byte.
test "memory is the same amount in a manifest and as Kubernetes prints it" (count: Thousandths) {
  (suffix, unit) = each(("Mi", 1 << 20), ("Gi", 1 << 30), ("Ti", 1 << 40), ("G", 1_000_000_000))
  millibytes = count * unit
  printed = if millibytes % 1000 == 0 { "{millibytes / 1000}" } else { "{millibytes}m" }
  for text in ["{count / 1000}.{(count % 1000).zero_pad(3)}{suffix}", printed] {
    expect Resource.memory.parse(text) == millibytes.ceil_div(1000)
  }
}

test "processor time is read exactly, and rounded up to a thousandth of a core" {
  expect Resource.cpu.parse("250m") == 250
  expect Resource.cpu.parse("2") == 2000
  expect Resource.cpu.parse("0.07") == 70
  expect Resource.cpu.parse(".5") == 500
  expect Resource.cpu.parse("0.30000000000000004") == 301
  expect Resource.cpu.parse("5e-05") == 1
  expect Resource.cpu.parse("123456789n") == 124
  expect Resource.cpu.parse("0") == 0
}

test "anything else is refused" {
  text =
    each("", "Mi", "-1", "+1", "1 Gi", "1MB", "1.2.3", "NaN", "e5", "1e", "1e99", "1025Ti", "é1é")
  expect each(Resource.all).parse(text) is none
  expect Resource.memory.parse("500m") is none
  expect Resource.cpu.parse("1Gi") is none
  expect Resource.memory.parse("9".repeat(60)) is none
}

test "no text makes the reader panic" (resource: Resource, text: Text) { _ = resource.parse(text) }

test "an exact amount reads back" (resource: Resource, count: u16, shift: u8) {
  amount = Int(count) << (shift % 35)
  expect resource.parse(resource.exact(amount)) == amount
}

test "amounts are written in the largest unit that suits them" {
  expect Resource.memory.exact(1536 << 20) == "1536Mi"
  expect Resource.memory.exact(500_000_000) == "500M"
  expect Resource.cpu.exact(1500) == "1500m"
  expect Resource.memory.rounded(1536 << 20) == "1.5Gi"
  expect Resource.memory.rounded(500_000_000) == "477Mi"
  expect Resource.memory.rounded(100 << 20) == "100Mi"
  expect Resource.memory.rounded(-(1 << 30)) == "-1Gi"
  expect Resource.cpu.rounded(1250) == "1.25"
}
