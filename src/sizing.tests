fn facts(usual: Level, peak: Level) -> Facts {
  Facts { demand: Demand { usual, peak, sure_peak: peak }, may_reduce: true }
}

test "a size has room for the usual level and for the peak, and is the least step that does" {
  expect new_size(2000, facts(usual: 400, peak: 400), 10) == 500
  expect new_size(2000, facts(usual: 401, peak: 401), 10) == 510
  expect new_size(2000, facts(usual: 400, peak: 1000), 10) == 1100
  expect new_size(2000, facts(usual: 0, peak: 0), 64) == 64
}

test "a reduction has to be allowed, and to free a tenth" {
  expect new_size(1000, facts(usual: 720, peak: 720), 1) == 900
  expect new_size(999, facts(usual: 720, peak: 720), 1) is none
  expect new_size(1000, Facts { ..facts(usual: 1, peak: 1), may_reduce: false }, 1) is none
}

test "a size is raised when it's tight, and not just to reach a step" {
  expect new_size(1000, facts(usual: 100, peak: 950), 1) is none
  expect new_size(1000, facts(usual: 100, peak: 951), 1) == 1047
  expect new_size(100, facts(usual: 10, peak: 10), 128) is none
  expect new_size(0, facts(usual: 10, peak: 10), 50) == 50
  expect new_size(0, facts(usual: 0, peak: 0), 50) is none
}

test "a size that failed is left behind, however little is used" {
  expect new_size(2000, Facts { ..facts(usual: 1, peak: 1), too_small: 512 }, 64) == 640
  expect new_size(512, Facts { ..facts(usual: 1, peak: 1), too_small: 512 }, 64) == 640
  expect new_size(512, Facts { ..facts(usual: 1, peak: 1), too_small: 512, fallback: 1000 }, 64)
    == 1024
  expect new_size(576, Facts { ..facts(usual: 1, peak: 1), too_small: 512, fallback: 1000 }, 64)
    is none
}

test "a size is at least the minimum, and is only raised for it if it's below it" {
  expect new_size(2000, Facts { ..facts(usual: 1, peak: 1), minimum: 1000 }, 64) == 1024
  expect new_size(1137, Facts { ..facts(usual: 1, peak: 1), minimum: 1000 }, 64) is none
  expect new_size(1000, Facts { ..facts(usual: 1, peak: 1), minimum: 1000 }, 64) is none
  expect new_size(999, Facts { ..facts(usual: 1, peak: 1), minimum: 1000 }, 64) == 1024
  expect new_size(999, Facts { ..facts(usual: 900, peak: 900), minimum: 1000 }, 64) == 1152
}

test "a maximum takes away headroom, but leaves the peak, the minimum and what has failed behind" {
  idle = facts(usual: 0, peak: 0)
  expect size_within(1024, idle, 64) == 1024
  expect size_within(1023, idle, 64) == 960
  expect size_within(63, idle, 64) is none
  expect size_within(1023, facts(usual: 960, peak: 960), 64) == 960
  expect size_within(1023, facts(usual: 1, peak: 961), 64) is none
  expect size_within(1023, Facts { ..idle, minimum: 960 }, 64) == 960
  expect size_within(1023, Facts { ..idle, minimum: 961 }, 64) is none
  expect size_within(1023, Facts { ..idle, too_small: 959 }, 64) == 960
  expect size_within(1023, Facts { ..idle, too_small: 960 }, 64) is none
}

test "advice that has been followed isn't changed again" (
  current: Amount,
  before: Facts,
  step: Step,
) {
  size = new_size(current, before, step) else return
  followed = Amount.of(size) else return

  // After a failure the caller forbids reductions, or a fallback would be undone at once.
  is_fallback = before.too_small is some(failed) and current <= failed
  expect new_size(followed, Facts { ..before, may_reduce: not is_fallback }, step) is none
}
