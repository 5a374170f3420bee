// The file that keeps play from one sitting to the next.
import io
import json { Json }
import system { FsError }
import ./app { App, Progress }

// `first_garden` is the one that the file began in. The rival and a match's goal never change.
pub data Save { first_garden: u64, progress: Progress }

Save is Json { is_saved = true }

pub proof fn reads_back(save: Save) { claim json.decode_saved<Save>(json.encode(save)) == save }

pub table Damage   | message: LogLine {
  not_a_file       | "it isn't a file"
  not_a_save       | "it isn't a save, or it's damaged"
  forbidden_move   | "it has a move that the rules forbid"
  impossible_score | "its score doesn't fit the gardens that were played"
}

// Each race takes one garden. Those before this match went to whole matches, if there were any, and
// a whole match takes `goal` races at least.
fn Save.has_possible_score(self) -> Bool {
  contest = @progress.contest else return true
  before_match = i128(@progress.garden -% @first_garden) - (contest.race_number() - 1)
  before_match == 0 or before_match >= contest.goal
}

// Runs take turns to write. One that's suspended during its turn mustn't freeze the others.
const longest_wait_for_turn = 2s

type Contents = List<u8>

pub type SaveFile {
  path: Path,
  // The play that this run last read or tried to write.
  latest: Save,
  // What it last read or put there. There's more than one only while it can't tell whether a failed
  // write landed.
  seen: List<Contents> = [],
  // Why the last write failed, if it did.
  pub readonly failure: FsError? = none,
}

// Fails with `changed` if something else makes the file first.
pub fn SaveFile.create(path: Path, state: App) -> SaveFile {
  save = Save { first_garden: state.garden, progress: state.progress() }
  var file = SaveFile { path, latest: save }
  file.write() catch e {
    if e.reason == :changed or io.stat(path) is none { fail e }

    // The file was made, so it's too late to refuse.
    file.failure = e.reason
  }

  file
}

// Returns none if there's no such file.
pub fn SaveFile.resume(path: Path) -> (App, SaveFile)? {
  claim never uses files except [files.read]

  found = try io.stat(path)

  // Reading a pipe or a device might never end.
  if found.kind != :file { fail Damage.not_a_file }
  contents = io.read(path)
  save = json.decode_saved<Save>(contents) catch _ { fail Damage.not_a_save }
  if not save.has_possible_score() { fail Damage.impossible_score }
  state = App.resume(save.progress) else fail Damage.forbidden_move
  (state, SaveFile { path, latest: save, seen: [contents] })
}

pub fn SaveFile.first_garden(self) -> u64 { @latest.first_garden }
pub fn SaveFile.has_failed(self) -> Bool { @failure is not none }

// Writes the file if play has changed, so it's safe to call before every drawing. After a
// failure, it tries again at the next change.
pub fn SaveFile.keep(edit self, state: App) {
  progress = state.progress()
  if progress == @latest.progress { return }
  @latest.progress = progress
  @try_to_write()
}

// The last chance for play that a failed write left out.
pub fn SaveFile.finish(edit self) {
  claim if old @failure is none { SaveFile.write never called and @failure is none }
  claim old @failure is none or @failure is not none or SaveFile.write returned _

  if @has_failed() { @try_to_write() }
}

fn SaveFile.try_to_write(edit self) {
  claim @failure is not none or SaveFile.write returned _

  @failure = none
  @write() catch e { @failure = e.reason }
}

// Fails with `changed` if the file holds anything but what this run last read or put there.
fn SaveFile.write(edit self) {
  claim if succeeds { io.update returned _ }

  contents = json.encode(@latest).into_bytes()

  // Looking first keeps `update` from reading a pipe, and settles whether a failed write landed.
  before = read_if_seen(@path, @seen)
  was_missing = before is none
  if take before is some(there) { @seen = [there] }

  // Another run may have written since that look. None can while this one has the turn.
  io.update(@path, wait: longest_wait_for_turn, found => {
    claim succeeds == (found is none or (found is some(there) and @seen.has(there)))

    if found is some(there) { refuse_unless_seen(@path, @seen, there) }
    contents
  }) catch e {
    if e.reason != :changed {
      @seen = seen_after_failure(@path, @seen, contents, was_missing)
    }

    fail e
  }

  @seen = [contents]
}

// What the file may hold of this run's after its write of `tried` has failed, since such a write
// can land all the same.
fn seen_after_failure(
  path: Path,
  take seen: List<Contents>,
  take tried: Contents,
  was_missing: Bool,
) -> List<Contents> {
  old_or_new = seen + [tried]

  // If the file can't tell us now, the next write will find out.
  found = read_if_seen(path, old_or_new) catch _ { return old_or_new }
  if take found is some(there) { return [there] }

  // With no file before or after, the write made none. If `tried` were remembered, another run's
  // save of the same move would pass for this run's, and be overwritten.
  if was_missing { seen } else { old_or_new }
}

// Returns none if the file is missing, and fails with `changed` if it isn't one of `seen`.
fn read_if_seen(path: Path, seen: [Contents]) -> Contents? {
  if not is_safe_to_read(try io.stat(path), seen) { fail io.error(path, :changed) }
  contents = io.read(path)
  refuse_unless_seen(path, seen, contents)
  contents
}

// Whatever has taken the file's place may be a pipe, which might never end, or too large to read.
fn is_safe_to_read(found: io.Stat, seen: [Contents]) -> Bool {
  found.kind == :file and seen.any(contents => contents.size == found.size)
}

// A run may replace only what it has seen, byte for byte.
fn refuse_unless_seen(path: Path, seen: [Contents], found: [u8]) {
  if not seen.has(found) { fail io.error(path, :changed) }
}
