// The sealed files of a log that's kept within a size.
import io
import ./log_folder { LogFolder }
import ./retention { Keep }

pub type Archive {
  pub readonly keep: Keep,
  highest: Int = 0,  // the highest number that this run has used
}

pub fn Archive.new(keep: Keep) -> Archive { Archive { keep } }

// Renames messages.log, which has to end in a whole line.
pub fn Archive.seal(edit self, folder: LogFolder) {
  highest = max(@highest, folder.sealed_numbers().last() else 0)
  number = highest.checked_add(1) else fail io.error(folder.sealed_path(highest), :too_large)
  io.rename_new(folder.log_path(), folder.sealed_path(number))
  @highest = number
}
