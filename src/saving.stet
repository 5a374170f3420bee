// The file that keeps play from one sitting to the next.
import io
import json { Json }
import system { FsError }
import ./app { App, Progress }

// `first_garden` is the one that the file began in. The rival and a match's goal never change.
pub data Save { first_garden: u64, progress: Progress }

Save is Json { is_saved = true }

pub proof fn reads_back(save: Save) { claim json.decode_saved<Save>(json.encode(save)) == save }

pub table Damage   | message: LogLine {
  not_a_file       | "it isn't a file"
  not_a_save       | "it isn't a save, or it's damaged"
  forbidden_move   | "it has a move that the rules forbid"
  impossible_score | "its score doesn't fit the gardens that were played"
}

// Each race takes one garden. Those before this match went to whole matches, if there were any, and
// a whole match takes `goal` races at least.
fn Save.has_possible_score(self) -> Bool {
  contest = @progress.contest else return true
  before_match = i128(@progress.garden -% @first_garden) - (contest.race_number() - 1)
  before_match == 0 or before_match >= contest.goal
}

// Runs take turns to write. One that's suspended during its turn mustn't freeze the others.
const longest_wait_for_turn = 2s

pub type SaveFile {
  path: Path,
  // The play that this run last read or tried to write.
  latest: Save,
  // What it last read or put there. There's more than one only while it can't tell whether a failed
  // write landed.
  seen: List<List<u8>> = [],
  // Why the last write failed, if it did.
  pub readonly failure: FsError? = none,
}

// Fails with `changed` if something else makes the file first.
pub fn SaveFile.create(path: Path, state: App) -> SaveFile {
  save = Save { first_garden: state.seed, progress: state.progress() }
  var file = SaveFile { path, latest: save }
  file.write() catch e {
    if e.reason == :changed or io.stat(path) is none { fail e }

    // The file was made, so it's too late to refuse.
    file.failure = e.reason
  }

  file
}

// Returns none if there's no such file.
pub fn SaveFile.resume(path: Path) -> (App, SaveFile)? {
  claim never uses files except [files.read]

  found = try io.stat(path)

  // Reading a pipe or a device might never end.
  if found.kind != :file { fail Damage.not_a_file }
  contents = io.read(path)
  save = json.decode_saved<Save>(contents) catch _ { fail Damage.not_a_save }
  if not save.has_possible_score() { fail Damage.impossible_score }
  state = App.resume(save.progress) else fail Damage.forbidden_move
  (state, SaveFile { path, latest: save, seen: [contents] })
}

pub fn SaveFile.first_garden(self) -> u64 { @latest.first_garden }
pub fn SaveFile.has_failed(self) -> Bool { @failure is not none }

// Writes the file if play has changed, so it's safe to call on every pass of the view. After a
// failure, it tries again at the next change.
pub fn SaveFile.keep(edit self, state: App) {
  progress = state.progress()
  if progress == @latest.progress { return }
  @latest.progress = progress
  @try_to_write()
}

// The last chance for play that a failed write left out.
pub fn SaveFile.finish(edit self) {
  claim if old @failure is none { SaveFile.write never called and @failure is none }
  claim old @failure is none or @failure is not none or SaveFile.write returned _

  if @has_failed() { @try_to_write() }
}

fn SaveFile.try_to_write(edit self) {
  claim @failure is not none or SaveFile.write returned _

  @failure = none
  @write() catch e { @failure = e.reason }
}

// Fails with `changed` if the file holds anything but what this run last read or put there.
fn SaveFile.write(edit self) {
  claim if succeeds { io.update returned _ }

  contents = json.encode(@latest).into_bytes()
  was_missing = @check() == :missing

  // Another run may have written since that check. None can while this one has the turn.
  io.update(@path, wait: longest_wait_for_turn, found => {
    claim succeeds == (found is none or (found is some(there) and @seen.has(there)))

    if found is some(there) and not @seen.has(there) { fail io.error(@path, :changed) }
    contents
  }) catch e {
    if e.reason == :changed { fail e }

    // It may have landed all the same. If the file can't tell us now, a later check will find out.
    @seen.push(contents)
    is_missing = (@check() == :missing) catch _ { false }
    if was_missing and is_missing { _ = @seen.pop() }
    fail e
  }

  @seen = [contents]
}

type Presence = missing | as_seen

// Settles which of `seen` the file holds, and fails with `changed` if it holds something else.
fn SaveFile.check(edit self) -> Presence {
  found = io.stat(@path) else return :missing

  // Something else may be a pipe, or too large to read.
  if found.kind != :file or not @seen.any(contents => contents.size == found.size) {
    fail io.error(@path, :changed)
  }

  contents = io.read(@path)
  if not @seen.has(contents) { fail io.error(@path, :changed) }
  @seen = [contents]
  :as_seen
}
