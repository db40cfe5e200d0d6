// The sealed files of a log that's kept within a size.
part archive/readings, archive/unfinished_expiry

import io
import system { Stat }
import ./contents { Contents, Counts, Expired, Scan }
import ./log_file { Ending, LogFile }
import ./log_folder { LogFolder, Traces }
import ./retention { Keep, Sealed }

// A file that's to expire, and what its record says.
pub data Expiry { file: Expired, stat: Stat }

// How much of what earlier runs left has been searched for expiry records.
type Searched = nothing | unsealed_file | all_files

// While it's due, files may have to expire before more is written.
pub type Upkeep = due | put_off | done

pub type Archive {
  pub readonly keep: Keep,
  pub readonly upkeep: Upkeep = :due,
  readings: Readings,
  listed: List<Sealed> = [],  // what the last survey found, until the next sealing or trouble
  searched: Searched = :nothing,
  highest: Int = 0,         // of the numbers in records, or used in this run
  newest: Expired? = none,  // the newest expiry record
  unfinished: UnfinishedExpiry = UnfinishedExpiry {},
}

pub fn Archive.new(keep: Keep, take protected: Set<Text>) -> Archive {
  Archive { keep, readings: Readings { protected } }
}

// Renames messages.log, which has to end in a whole line.
pub fn Archive.seal(edit self, folder: LogFolder) {
  // Its records may name a higher number than any that's left in the folder.
  if @searched is :nothing { fail io.error(folder.log_path(), :busy) }

  highest = max(@highest, folder.sealed_numbers().last() else 0)
  number = highest.checked_add(1) else fail io.error(folder.sealed_path(highest), :too_large)

  // A rename that fails may still have been done.
  (@upkeep, @listed) = (:due, [])
  io.rename_new(folder.log_path(), folder.sealed_path(number))
  @highest = number
  @readings.note_sealing(number)
}

// Takes on what a start found, before the history is read.
pub fn Archive.take_over(edit self, unfinished: UnfinishedExpiry) { @unfinished = unfinished }

// Finds out where earlier runs left off. Once that has succeeded, it does nothing.
pub fn Archive.read_history(edit self, folder: LogFolder) {
  if @searched is :all_files { return }

  // This is a step of its own, so that a sealed file that can't be read doesn't stop the sealing.
  if @searched is :nothing {
    @readings.read_unsealed(folder)
    held = @readings.unsealed?.scan.contents else Contents {}
    (@highest, @newest) = (held.highest_expired, held.newest_expired)
    @searched = :unsealed_file
  }

  numbers = @readings.survey(folder)
  for number in reverse numbers {
    held = @readings.sealed[number].scan.contents
    @highest = max(@highest, held.highest_expired)
    @newest = @newest else held.newest_expired
  }

  if @newest is some(record) { @unfinished.find_file(folder, record, @readings) }
  @searched = :all_files
}

// Removes a file that already has its record, from this run or an earlier one.
pub fn Archive.finish_expiry(edit self, folder: LogFolder) {
  @unfinished.finish(folder, edit @readings)
}

// Returns the next expiry, if one is needed. The history has to be read, and the last one finished.
pub fn Archive.next_expiry(
  edit self,
  folder: LogFolder,
  edit log: LogFile,
  is_last_space: Bool,
) -> Expiry? {
  loop {
    unsealed_bytes = io.stat(folder.log_path())?.size else 0
    if @choose(folder, unsealed_bytes, is_last_space) is some(expiry) { return expiry }

    // It's only too large if a sealing has failed.
    limit = retention.max_file_bytes(@keep)
    if unsealed_bytes <= limit or log.settle() <= limit { break }
    @seal(folder)
  }

  @upkeep = :done
  none
}

fn Archive.choose(
  edit self,
  folder: LogFolder,
  unsealed_bytes: Size,
  is_last_space: Bool,
) -> Expiry? {
  // Long trouble can leave thousands of files, which are too many to survey for each expiry.
  if @choose_listed(unsealed_bytes, is_last_space) is some(expiry) {
    deciding = [expiry.file.number] + retention.deciding(@listed, @keep)
    if @readings.are_unchanged(folder, deciding) { return expiry }
  }

  @listed.clear()  // A survey that fails may still change the readings.
  @listed = @readings.survey(folder).map(number => {
    scan = @readings.sealed[number].scan
    Sealed {
      number,
      bytes: scan.bytes,
      has_error: scan.contents.counts.errors > 0,
      has_protected: scan.contents.has_protected,
    }
  })

  @choose_listed(unsealed_bytes, is_last_space)
}

fn Archive.choose_listed(self, unsealed_bytes: Size, is_last_space: Bool) -> Expiry? {
  at = try retention.next_to_expire(@listed, unsealed_bytes, @keep, is_last_space)
  number = @listed[at].number
  chosen = @readings.sealed[number]
  held = chosen.scan.contents
  totals = (@newest?.totals else Counts {}).plus(held.counts)
  Expiry { file: Expired { number, held: held.extent(), totals }, stat: chosen.stat }
}

// Lets the writing go on, until `try_again` or the next sealing.
pub fn Archive.put_off(edit self) { (@upkeep, @listed) = (:put_off, []) }

pub fn Archive.try_again(edit self) {
  if @upkeep is :put_off { @upkeep = :due }
}

// Notes that this expiry's record is durable, so that its file may be removed.
pub fn Archive.mark_recorded(edit self, expiry: Expiry) {
  @highest = max(@highest, expiry.file.number)
  @newest = expiry.file
  @listed.retain(file => file.number != expiry.file.number)
  @unfinished.recorded = expiry
}
