const keep = 80_000

fn plain(bytes: Size) -> Sealed {
  Sealed { number: 1, bytes, has_error: false, has_protected: false }
}

fn with_error(bytes: Size) -> Sealed { Sealed { ..plain(bytes), has_error: true } }
fn trail(bytes: Size) -> Sealed { Sealed { ..plain(bytes), has_protected: true } }
fn choice(files: [Sealed]) -> Int? { next_to_expire(files, 0, keep) }

test "the oldest file expires once the sealed ones take more than seven eighths" {
  expect choice([]) is none
  expect choice([plain(30_000), plain(40_000)]) is none
  expect choice([plain(30_000), plain(40_001)]) == 0
}

test "files with errors are spared up to half of the size, from the newest" {
  expect choice([with_error(10_000), plain(35_000), with_error(30_000)]) == 1
  expect choice([with_error(10_001), plain(35_000), with_error(30_000)]) == 0
}

test "sparing ends at the first file that doesn't fit, though an older one would" {
  expect choice([with_error(1000), with_error(90_000), with_error(1000)]) == 0
  expect choice([with_error(90_000), with_error(1000)]) == 0
}

test "files with protected messages are spared up to a quarter, until the first that doesn't fit" {
  expect choice([trail(5000), plain(60_000), trail(15_000)]) == 1
  expect choice([trail(5001), plain(60_000), trail(15_000)]) == 0
  expect choice([trail(1000), trail(70_000), trail(1000)]) == 0
}

test "a file with both an error and a protected message goes by the rule for errors" {
  both = Sealed { ..trail(10_000), has_error: true }
  expect choice([trail(20_000), plain(50_000), both]) == 1
  expect choice([both, plain(30_000), with_error(40_000)]) == 0
}

test "an emptied file expires in its turn, unless the log has no room for its record" {
  files = [plain(0), plain(75_000)]
  expect next_to_expire(files, 4200, keep) == 0
  expect next_to_expire(files, 4201, keep) == 1
  expect next_to_expire(files, 4200, keep, is_last_space: true) == 1
}
