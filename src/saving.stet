// The file that keeps play from one sitting to the next.
import io
import json { Json }
import ./app { App, Progress }

// `first_garden` is the one that the file began in. The rival and a match's goal never change.
pub data Save { first_garden: u64, progress: Progress }

Save is Json { is_saved = true }

pub proof fn reads_back(save: Save) { claim json.decode_saved<Save>(json.encode(save)) == save }

pub table Damage   | message: LogLine {
  not_a_file       | "it isn't a file"
  not_a_save       | "it isn't a save, or it's damaged"
  forbidden_move   | "it has a move that the rules forbid"
  impossible_score | "its score doesn't fit the gardens that were played"
}

// Each race takes one garden. Those before this match went to whole matches, if there were any, and
// a whole match takes `goal` races at least.
fn Save.has_possible_score(self) -> Bool {
  contest = @progress.contest else return true
  before_match = i128(@progress.garden -% @first_garden) - (contest.race_number() - 1)
  before_match == 0 or before_match >= contest.goal
}

// `latest` is what it last read or tried to write.
pub type SaveFile { path: Path, latest: Save, pub readonly has_failed: Bool = false }

pub fn SaveFile.create(path: Path, state: App) -> SaveFile {
  save = Save { first_garden: state.seed, progress: state.progress() }
  io.save(path, json.encode(save)) catch e {
    if io.stat(path) is none { fail e }

    // Only its last sync failed. The file was made, so it's too late to refuse.
    return SaveFile { path, latest: save, has_failed: true }
  }

  SaveFile { path, latest: save }
}

// Returns none if there's no such file.
pub fn SaveFile.resume(path: Path) -> (App, SaveFile)? {
  claim never uses files except [files.read]

  found = try io.stat(path)

  // Reading a pipe or a device might never end.
  if found.kind != :file { fail Damage.not_a_file }
  contents = io.read(path)
  save = json.decode_saved<Save>(contents) catch _ { fail Damage.not_a_save }
  if not save.has_possible_score() { fail Damage.impossible_score }
  state = App.resume(save.progress) else fail Damage.forbidden_move
  (state, SaveFile { path, latest: save })
}

pub fn SaveFile.first_garden(self) -> u64 { @latest.first_garden }

// Writes the file if play has changed, so it's safe to call on every pass of the view. After a
// failure, it tries again at the next change.
pub fn SaveFile.keep(edit self, state: App) {
  progress = state.progress()
  if progress == @latest.progress { return }
  @latest.progress = progress
  @has_failed = false
  io.save(@path, json.encode(@latest)) catch _ { @has_failed = true }
}
