import file_details
import system { FakeDisk }
import ./matches { Match }

with Fs, Disk, FileInfo, FileControl = FakeDisk.new()

// The play that a run would resume from F. The test fails unless F is a good save.
fn resumed_progress() -> Progress {
  (state, _) = SaveFile.resume("F") else panic("there's no file")
  state.progress()
}

// A match's second race, after the rival's opening turn. Later versions have to read this too.
const sample = `{"first_garden":7,"progress":{"garden":8,"temper":"cunning",`
  + `"contest":{"goal":2,"your_wins":1,"rival_wins":0},`
  + `"moves":[{"step":87},{"step":86},{"step":85},{"cut":{"low":29,"high":40}}]}}`

test "a save from the first version that saved still resumes" {
  Fs.write_file("F", sample)
  (state, file) = SaveFile.resume("F") else panic("there's no file")
  expect file.first_garden() == 7 and state.garden == 8 and state.temper == :cunning
  expect state.contest == Match { goal: 2, your_wins: 1, rival_wins: 0 }
  expect state.race.rival.square == 85 and state.phase() == :walking
}

test "a save that's cut short anywhere is refused" {
  for size in 0..sample.size {
    Fs.write_file("F", sample.bytes[..size])
    expect SaveFile.resume("F") fails Damage.not_a_save
  }
}

test "a device isn't read" { expect SaveFile.resume("/dev/null") fails Damage.not_a_file }

test "a save with a position or a score that the rules forbid is refused" {
  (good, bad, damage): (Str, Str, Damage) = each(
    (`"goal":2`, `"goal":10`, :not_a_save),
    (`"your_wins":1`, `"your_wins":2`, :not_a_save),
    (`"rival_wins":0`, `"rival_wins":-1`, :not_a_save),
    (`"step":85`, `"step":99`, :not_a_save),
    (`"high":40`, `"high":41`, :not_a_save),
    (`"cunning"`, `"kind"`, :not_a_save),
    (`"rival_wins":0`, `"rival_wins":1`, :impossible_score),
    (`"first_garden":7`, `"first_garden":6`, :impossible_score),
    (`"step":85`, `"step":50`, :forbidden_move),
    (`{"step":85}`, `{"step":85},{"step":86}`, :forbidden_move),
    (`"low":29,"high":40`, `"low":85,"high":86`, :forbidden_move),
  )
  Fs.write_file("F", sample.replace(good, bad))
  expect SaveFile.resume("F") fails Damage(found) and found == damage
}

test "a score is possible after any run of races" (
  first_garden: u64,
  goal: matches.Goal,
  wins: [Bool; 40],
) {
  var garden = first_garden, your_wins = 0, rival_wins = 0
  for is_yours in wins {
    contest = Match { goal, your_wins, rival_wins }
    progress = Progress { garden, temper: :gentle, contest, moves: [] }
    expect Save { first_garden, progress }.has_possible_score()
    garden = garden +% 1
    if is_yours { your_wins += 1 } else { rival_wins += 1 }
    if max(your_wins, rival_wins) == goal { (your_wins, rival_wins) = (0, 0) }
  }
}

test "aiming and bumping into the wall write nothing" {
  var state = App.new(7, :cunning), file = SaveFile.create("F", state)
  changes = Fs.changes_tried
  state.go(:up)
  state.confirm()
  state.aim_at_next_that_matters()
  file.keep(state)
  expect Fs.changes_tried == changes
}

test "a write that fails at any point leaves a whole save, and the next change catches up" {
  var state = App.new(7, :cunning), file = SaveFile.create("F", state)
  before = state.progress()
  state.follow_way()
  Fs.failing_changes = [each(0..8)]
  file.keep(state)
  expect resumed_progress() == state.progress()
    or (file.has_failed() and resumed_progress() == before)

  Fs.failing_changes = []
  state.follow_way()
  file.keep(state)
  expect resumed_progress() == state.progress() and not file.has_failed()
}

test "a run knows its own failed write, even if it couldn't read the file just afterwards" {
  var state = App.new(7, :cunning), file = SaveFile.create("F", state)
  if each(false, true) { io.remove("F") }
  working_calls = each(0..=60)
  state.follow_way()
  Fs.failing_calls = [working_calls] + List.filled(100, 0)
  file.keep(state)
  if working_calls == 60 { expect not file.has_failed() }  // So no call was left out.

  Fs.failing_calls = []
  state.follow_way()
  file.keep(state)
  expect resumed_progress() == state.progress() and not file.has_failed()
}

test "making the same move as another run doesn't make its save this run's" {
  var state = App.new(7, :cunning), first = SaveFile.create("F", state), second = copy first
  state.follow_way()
  first.keep(state)
  saved = state.progress()
  for _ in 0..2 {
    second.keep(state)
    expect second.has_failed() and resumed_progress() == saved
    state.follow_way()
  }
}

test "only an ordinary file of a size that the run has seen is read before a write" {
  Fs.write_file("F", sample)
  found = io.stat("F") else panic("there's no file")
  seen = [io.read("F")]
  expect is_safe_to_read(found, seen)
  expect not is_safe_to_read(io.Stat { ..found, kind: each(:folder, :pipe) }, seen)
  expect not is_safe_to_read(io.Stat { ..found, size: found.size + 1 }, seen)
}

test "if the file has gone just after a failed write, the write may have gone with it" {
  (before, tried) = (copy "before".bytes, copy "tried".bytes)
  expect seen_after_failure("F", [before], tried, was_missing: false) == [before, tried]
  expect seen_after_failure("F", [before], tried, was_missing: true) == [before]
}

test "a power cut at any point in a write leaves a whole save" {
  var state = App.new(7, :cunning), file = SaveFile.create("F", state)
  before = state.progress()
  state.follow_way()
  Disk.power_loss_after = each(0..8)
  file.keep(state)
  Disk.restart(each(0..10))
  expect resumed_progress() == state.progress()
    or (file.has_failed() and resumed_progress() == before)
}

test "a new file is refused only if it wasn't made" {
  state = App.new(7, :cunning)
  Fs.failing_changes = [each(0..8)]
  _ = SaveFile.create("F", state) catch _ {
    expect not Fs.files.has("F")
    return
  }

  expect resumed_progress() == state.progress()
}

test "a link into a folder that doesn't exist is refused" {
  file_details.make_symlink("nowhere/F", "F")
  expect SaveFile.resume("F") is none
  expect SaveFile.create("F", App.new(7, :cunning)) fails io.Error { .. }
}

type Runner = Int where 0 <= it <= 1

// Which of a write's changes to the disk fails. The last few are past its end.
type Fault = Int where 0 <= it <= 11

// What can happen to a file that two runs have open. `put_back` restores one of its earlier
// versions, and `respace` leaves the same save in other bytes.
type Event =
  | play(Runner, is_forward: Bool, Fault?)
  | reopen(Runner)
  | overwrite(List<u8>)
  | put_back(u8)
  | respace
  | remove

test "whatever happens to the file, a run replaces just what it last read or put there" (
  events: [Event; 30],
) {
  start = App.new(7, :cunning)
  var runs = List.filled(2, (start, SaveFile.create("F", start)))
  var versions: List<List<u8>> = [io.read("F")]
  var last_seen = List.filled(2, io.read("F"))
  for event in events {
    before: List<u8>? = if io.exists("F") { io.read("F") } else { none }
    if before is some(contents) { versions.push_unique(contents) }
    match event {
      :play(runner, is_forward, fault) => {
        edit run = runs[runner]
        earlier = run.0.progress()
        if is_forward { run.0.follow_way() } else { run.0.take_back() }
        if run.0.progress() == earlier { continue }
        if fault is some(change) { Fs.failing_changes = [change] }
        run.1.keep(run.0)
        Fs.failing_changes = []

        latest = json.encode(Save { first_garden: 7, progress: run.0.progress() }).into_bytes()
        if before is not none and before != last_seen[runner] {
          expect Fs.files.get("F") == before and run.1.has_failed()
        } else if Fs.files.get("F") == latest {
          expect fault is not none or not run.1.has_failed()
          last_seen[runner] = latest
        } else {
          expect fault is not none and run.1.has_failed() and Fs.files.get("F") == before
        }
      }
      :reopen(runner) => {
        runs[runner] = (SaveFile.resume("F") catch Damage(_) { none }) else continue
        last_seen[runner] = io.read("F")
      }
      :overwrite(contents) => Fs.write_file("F", contents)
      :put_back(choice) => Fs.write_file("F", versions[choice % versions.size])
      :respace => Fs.write_file("F", concat([before else continue, "\n"]))
      :remove => io.remove("F")
    }
  }
}
