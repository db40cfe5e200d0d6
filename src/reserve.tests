import system { FakeDisk }

with Fs, Disk, FileInfo, FileControl = FakeDisk.new()

fn held() -> Int? { io.stat("reserve")?.size }

test "the reserve takes real space, with or without fallocate" {
  if each(false, true) { Disk.reserve.answer_next(:failed(:unsupported)) }
  Fs.free_bytes = 100_000
  Reserve.new("reserve", 50_000).rebuild()
  expect held() == 50_000 and Fs.free_bytes == 50_000
}

test "the reserve is rebuilt as far as there's space" {
  var reserve = Reserve.new("reserve", 50_000)
  Fs.free_bytes = 5000
  expect reserve.rebuild() fails io.Error { reason: :full, .. }
  expect held() == 4096

  Fs.free_bytes = 100_000
  reserve.rebuild(at_most: 4096)
  expect held() == 8192
  reserve.rebuild()
  expect held() == 50_000
}

test "each purpose leaves its share for the more important ones" {
  var reserve = Reserve.new("reserve", 65_536)
  reserve.rebuild()
  expect reserve.give_up(1, :errors) and held() == 61_440
  expect reserve.give_up(1 << 20, :last_messages) and held() == 32_768
  expect reserve.give_up(1 << 20, :errors) and held() == 16_384
  expect not reserve.give_up(1, :errors) and not reserve.give_up(1, :last_messages)
  expect reserve.give_up(1 << 20, :records) and held() == 0
}

test "a reserve from a run with a larger one is cut down" {
  Reserve.new("reserve", 9000).rebuild()
  Reserve.new("reserve", 100).rebuild()
  expect held() == 100
}

// The fake disk counts a hole's blocks as used, so test/run.sh tries one that's hollow.
test "a reserve that holds its space isn't discarded" {
  var reserve = Reserve.new("reserve", 8192)
  reserve.rebuild()
  reserve.discard_if_hollow()
  expect held() == 8192
}
