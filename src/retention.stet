// The rules for keeping the log within a size. It uses no ports, so they can be proved.

pub const min_keep_bytes = 64 << 10

// The most that the whole log may take.
pub type Keep = Size where it >= min_keep_bytes

pub fn max_file_bytes(keep: Keep) -> Size { keep / 16 }

// A line fits in a file even if its service's name is as long as its text.
pub fn max_piece_bytes(keep: Keep) -> Size { keep / 64 }

pub fn sealed_name(number: Int) -> Text { "messages.{number.zero_pad(6)}.log" }

// Returns none unless the writer could have given a file this name.
pub fn sealed_number(name: [u8]) -> Int? {
  number = try (try name.split('.').get(1)).to_int()
  if number >= 1 and name == sealed_name(number).bytes { number } else { none }
}

expect sealed_number("messages.000012.log") == 12
expect sealed_number("messages.1000000.log") == 1_000_000

expect sealed_number(
  each("messages.log", "messages.12.log", "messages.0000012.log", "messages.000012.log.gz")
) is none

pub data Sealed { number: Int, bytes: Size, has_error: Bool, has_protected: Bool }

// Whether it may be spared for a protected message. A file with an error goes by that rule alone.
fn Sealed.is_trail(self) -> Bool { @has_protected and not @has_error }

// No expiry record is longer than this.
const max_record_bytes = 400

spec fn bytes_of(files: [Sealed]) -> Int { files.sum(file => file.bytes) }

spec fn bytes_with_errors(files: [Sealed]) -> Int {
  files.sum(file => if file.has_error { file.bytes } else { 0 })
}

spec fn bytes_of_trail(files: [Sealed]) -> Int {
  files.sum(file => if file.has_protected and not file.has_error { file.bytes } else { 0 })
}

spec fn is_spared(files: [Sealed], at: Int, keep: Int) -> Bool {
  0 <= at < files.size
    and if files[at].has_error {
      2 * bytes_with_errors(files[at..]) <= keep
    } else {
      files[at].has_protected and 4 * bytes_of_trail(files[at..]) <= keep
    }
}

// Returns the position of the file that expires next, if any does. The oldest file is first, and
// `unsealed_bytes` is the size of messages.log. `is_last_space` says that the records are using
// what the reserve held back.
pub fn next_to_expire(
  files: [Sealed],
  unsealed_bytes: Size,
  keep: Keep,
  is_last_space: Bool = false,
) -> Int? {
  claim (result is none) == (8 * bytes_of(files) <= 7 * keep)
  claim if result is some(chosen) {
    0 <= chosen < files.size and not is_spared(files, chosen, keep)
  }

  // It's the oldest, except that tiny files may wait when there's little room for their records.
  claim every older in 0..(result else 0) {
    is_spared(files, older, keep)
      or (files[older].bytes < 400 and is_last_space)
      or (files[older].bytes < 400 and keep - 800 < bytes_of(files) + unsealed_bytes <= keep)
  }

  // No flood without errors, however long, pushes out the last file that has one.
  claim if result is some(chosen) and files[chosen].has_error and 2 * files[chosen].bytes <= keep {
    files[chosen + 1..].any(newer => newer.has_error)
  }

  // Nor does a flood from other services push out the last file that has a protected message.
  claim if result is some(chosen)
      and files[chosen].has_protected
      and not files[chosen].has_error
      and 4 * files[chosen].bytes <= keep {
    files[chosen + 1..].any(newer => newer.has_protected)
  }

  sealed_bytes = files.sum(file => file.bytes)
  if 8 * sealed_bytes <= 7 * keep { return none }

  // The records of many emptied files, which free nothing, would take the log past its size.
  is_tight = 0 <= keep - sealed_bytes - unsealed_bytes < 2 * max_record_bytes

  var oldest: Int? = none, oldest_large: Int? = none, error_bytes = 0, trail_bytes = 0
  for at, file in reverse files {
    invariant error_bytes == bytes_with_errors(files[at..])
    invariant trail_bytes == bytes_of_trail(files[at..])
    invariant if oldest is none {
      error_bytes + trail_bytes == bytes_of(files[at..])
        and 2 * error_bytes <= keep
        and 4 * trail_bytes <= keep
    }

    invariant if oldest is some(i) { at <= i < files.size and not is_spared(files, i, keep) }
    invariant if oldest_large is some(i) { at <= i < files.size and not is_spared(files, i, keep) }
    invariant every i in at..(oldest else files.size) { is_spared(files, i, keep) }
    invariant every i in at..(oldest_large else files.size) {
      is_spared(files, i, keep) or files[i].bytes < max_record_bytes
    }

    if file.has_error { error_bytes += file.bytes }
    if file.has_error and 2 * error_bytes <= keep { continue }
    if file.is_trail() { trail_bytes += file.bytes }
    if file.is_trail() and 4 * trail_bytes <= keep { continue }
    oldest = at
    if file.bytes >= max_record_bytes { oldest_large = at }
  }

  if is_tight or is_last_space { oldest_large else oldest } else { oldest }
}

// Returns the numbers of enough of the newest files to fill the log, and of enough of the newest of
// each kind that may be spared. While those stay as they are, no change to the rest can spare a
// file or end the expiries.
pub fn deciding(files: [Sealed], keep: Keep) -> List<Int> {
  var numbers = List<Int>(), bytes = 0, error_bytes = 0, trail_bytes = 0
  for file in reverse files {
    if bytes <= keep
        or (file.has_error and error_bytes <= keep)
        or (file.is_trail() and trail_bytes <= keep) {
      numbers.push(file.number)
    }

    bytes += file.bytes
    if file.has_error { error_bytes += file.bytes }
    if file.is_trail() { trail_bytes += file.bytes }
  }

  numbers
}
