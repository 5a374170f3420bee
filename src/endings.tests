// Ends the whole program in each way, when its file may be behind its play.
import io
import server/scenarios { main_host, read_file }
import ./main as program
import ./screens { edge_at, figures, rivals_turn, square_at, turns }
import ./sittings { Window }

// The exit status if play has been saved, and if it hasn't.
table Exit | if_saved: Int | if_lost: Int {
  q        | 0             | 1
  ctrl_c   | 130           | 130
  term     | 143           | 143
  hup      | 129           | 129
}

fn end(window: Window, exit: Exit) -> Int? {
  match exit {
    :q => window.process.type_text("q")
    :ctrl_c => window.process.type_text("\x03")
    :term => window.process.signal(:term)
    :hup => window.process.signal(:hup)
  }

  window.process.wait_for_exit(4s)
}

fn move_folder(from: Path, to: Path) {
  main_host().run_function(() => io.rename(from, to) catch e { panic("{e}") })
}

fn three_turns_with_the_folder_away() -> Window {
  scenarios.write_file("D/other", "")
  var window = Window.open("--garden 7 --save D/F")
  move_folder("D", "away")
  expect window.press(turns([0; 3]) + rivals_turn).warns()
  window
}

type Cover = nothing | rules | small_window

fn cover_race(edit window: Window, cover: Cover) {
  match cover {
    :nothing => {}
    :rules => expect window.press("?").text.contains("How to play")
    :small_window => {
      window.process.resize(79, 22)
      expect window.wait(1s).text.contains("The garden needs")
    }
  }
}

test "however it ends, it saves the play that a failed write left out" with scenarios {
  run_as_written()
  exit = each(Exit.all)
  scenarios.run(program.main, autostart: false, () => {
    var window = three_turns_with_the_folder_away()
    cover_race(edit window, each(Cover.all))
    move_folder("away", "D")
    expect end(window, exit) == exit.if_saved and window.process.stderr() == ""

    window = Window.open("--save D/F")
    resumed = window.picture()
    expect resumed.squares_marked("@") == [square_at(0, 3)]
      and resumed.text.contains("3 steps left")
    expect resumed.squares_marked("&") == [square_at(10, 3)]
    expect figures(resumed.text, "@@ You", 0).starts_with("1 of 5")
    expect figures(resumed.text, "&& Rival", 0).starts_with("2 of 5")
    expect resumed.edges_marked("▓▓") == [edge_at((8, 8), (9, 8))]
    window.quit()
  })
}

test "however it ends, it says so if play still can't be saved" with scenarios {
  run_as_written()
  exit = each(Exit.all)
  scenarios.run(program.main, autostart: false, () => {
    var window = three_turns_with_the_folder_away()
    cover_race(edit window, each(Cover.all))
    expect end(window, exit) == exit.if_lost
    expect window.process.stderr()
      == "hedge: couldn't save the latest play to D/F: no such file or folder\n"

    move_folder("away", "D")
    var resumed = Window.open("--save D/F"), fresh = Window.open("--garden 7")
    expect resumed.picture() == fresh.picture()
    resumed.quit()
    fresh.quit()
  })
}

test "if the last write didn't fail, or there was none, ending writes nothing" with scenarios {
  run_as_written()
  exit = each(Exit.all)
  scenarios.run(program.main, autostart: false, () => {
    Window.open("--garden 7 --save F").quit()
    var window = Window.open("--save F")
    _ = window.press(each("", " "))
    if each(false, true) { scenarios.remove_file("F") } else { scenarios.write_file("F", "hello") }
    left = read_file("F")
    expect end(window, exit) == exit.if_saved and window.process.stderr() == ""
    expect read_file("F") == left
  })
}
