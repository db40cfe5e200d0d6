// Decides how much of the reserve may be given up, and for what. It uses no ports, so its rules can
// be proved.

// What space is wanted for, and how many quarters of the reserve that has to leave.
pub table Purpose | quarters_left: Int {
  leftovers       | 2  // Other messages, at the end of a run. The next run's errors need the rest.
  errors          | 1  // The last quarter is for saying what was lost.
  records         | 0
}

// The usual size of a disk's block. Giving up less may free nothing.
pub const block_bytes = 4096

pub type Shares {
  pub readonly full_size: Size,
  pub readonly held: Size = 0,     // the size that the reserve was last seen at, or is to be cut to
  pub readonly fullest: Size = 0,  // the most that it has held in this run, up to `full_size`
}
  claim @fullest <= @full_size

pub fn Shares.new(full_size: Size) -> Shares { Shares { full_size } }

pub fn Shares.note_size(edit self, size: Size) {
  claim @held == size and @fullest == min(max(old @fullest, size), @full_size)

  @held = size
  if size >= @fullest { @fullest = min(size, @full_size) }
}

// Gives up `wanted` bytes, or as many as this purpose may have.
pub fn Shares.give(edit self, wanted: Size, purpose: Purpose) {
  // It gives what's wanted, to within a block, unless that would leave less than it has to.
  claim @held == old @held or 4 * @held >= purpose.quarters_left * @fullest
  claim old @held - @held >= wanted or 4 * (@held - 1) < purpose.quarters_left * @fullest
  claim 0 <= old @held - @held < wanted + block_bytes

  @held -= min(wanted.round_up(block_bytes), @left_for(purpose))
}

fn Shares.left_for(self, purpose: Purpose) -> Int {
  max(@held - (@fullest * purpose.quarters_left).ceil_div(4), 0)
}
