// Decides how much of the reserve may be given up, and for what. It uses no ports, so its rules can
// be proved.

// What space is wanted for, how many quarters of the reserve that has to leave, and whether it may
// have what's held back. The last messages are those other than errors in a run's last writes.
pub table Purpose | quarters_left: Int | gets_held_back: Bool {
  last_messages   | 2                  | false  // The next run's errors need the rest.
  errors          | 1                  | false  // The last quarter is for saying what was lost.
  records         | 0                  | false
  expiry          | 0                  | true
}

// The usual size of a disk's block. Giving up less may free nothing.
pub const block_bytes = 4096

pub type Shares {
  pub readonly full_size: Size,
  pub readonly held: Size = 0,     // the size that the reserve was last seen at, or is to be cut to
  pub readonly fullest: Size = 0,  // the most that it has held in this run, up to `full_size`
  had: Map<Text, Int> = Map(),     // what each service has had since it was last at its fullest
  spare: Size = 0,                 // what's unused of the last block that was given up for an error
}
  claim @fullest <= @full_size and @spare < block_bytes
  claim every _, bytes in @had { bytes >= 0 }

pub fn Shares.new(full_size: Size) -> Shares { Shares { full_size } }

// What's kept from run to run, so that a start with --keep can always record an expiry.
pub fn Shares.held_back(self) -> Size {
  claim result == if @full_size >= 1_048_576 { 16_384 } else { 0 }

  if @full_size >= 1 << 20 { 4 * block_bytes } else { 0 }
}

pub fn Shares.note_size(edit self, size: Size) {
  claim @held == size and @fullest == min(max(old @fullest, size), @full_size)
  claim every name: Text {
    @had_by(name) == if size >= @fullest { 0 } else { (old self).had_by(name) }
  }

  if size > @held { @spare = 0 }
  @held = size
  if size >= @fullest {
    @fullest = min(size, @full_size)
    @had.clear()
  }
}

fn Shares.had_by(self, service: Str) -> Int { @had.get(service) else 0 }

// Whether errors have had some of the reserve, and it has yet to get all of that back.
pub fn Shares.is_drawn_on(self) -> Bool { not @had.is_empty() }

// Gives up space for one error while a run goes on, unless its service would have had too much.
pub fn Shares.grant(edit self, service: Str, bytes: Size) -> Bool {
  // The service has had no more than is left for errors, to within a block.
  claim if result {
    4 * (@had_by(service) - block_bytes) <= max(4 * @held - @fullest, 0)
      and @had_by(service) - block_bytes <= max(@held - @held_back(), 0)
  }

  // Errors never use the last quarter, or what's held back.
  claim @fullest == old @fullest and (@held == old @held or 4 * @held >= @fullest)
  claim @held >= min(old @held, @held_back())

  // Nothing is given up in vain, and all of it but the spare counts as this service's.
  claim if not result { identical(self, old self) }
  claim if result { @held + @spare + bytes == old @held + old @spare }
  claim every name: Text {
    @had_by(name) == (old self).had_by(name) + if result and name == service { bytes } else { 0 }
  }

  // An error that keeps its service within its share is never refused.
  claim if 4 * ((old self).had_by(service) + 2 * bytes + block_bytes)
      <= 4 * old @held - max(@fullest, 4 * @held_back()) {
    result
  }

  left = @left_for(:errors)
  step = min(max(bytes - @spare, 0).round_up(block_bytes), left)

  // The spare counts here too, since the service may come to forfeit it.
  room = @spare + step
  if room < bytes or @had_by(service) + room > left - step + block_bytes { return false }

  @held -= step
  @spare = room - bytes
  @had.get_or_insert(service, 0) += bytes
  true
}

// Notes that this service's error didn't fit in what it was granted. So another program took the
// space, and the spare with it.
pub fn Shares.forfeit_spare(edit self, service: Str) {
  @had.get_or_insert(service, 0) += replace(edit @spare, 0)
}

// Gives up `wanted` bytes, or as many as this purpose may have.
pub fn Shares.give(edit self, wanted: Size, purpose: Purpose) {
  // It gives what's wanted, to within a block, unless that would leave less than it has to.
  claim @held == old @held or 4 * @held >= purpose.quarters_left * @fullest
  claim purpose is :expiry or @held >= min(old @held, @held_back())
  claim old @held - @held >= wanted
    or 4 * (@held - 1) < purpose.quarters_left * @fullest
    or (purpose is not :expiry and @held <= @held_back())
  claim 0 <= old @held - @held < wanted + block_bytes

  @held -= min(wanted.round_up(block_bytes), @left_for(purpose))
}

fn Shares.left_for(self, purpose: Purpose) -> Int {
  withheld = if purpose.gets_held_back { 0 } else { @held_back() }
  max(@held - max((@fullest * purpose.quarters_left).ceil_div(4), withheld), 0)
}
