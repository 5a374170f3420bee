// Starting a race again with R: in a single race, in a match and with a file.
import server/scenarios { read_file, set_disk_fault }
import ./machine { Window }
import ./main as program
import ./matches { Match }
import ./rival { Temper }
import ./screens {
  Screen, edge_at, figures, key_for, lose_garden_7, race_stands, rivals_turn, square_at, standing,
  turns,
}

const up_arrow = "\x1b[A"

test "R brings back the first screen, colors and all" {
  var screen = Screen.new(7)
  start = screen.picture()
  expect start.squares_marked("@") == [square_at(0, 0)] and start.text.contains("3 steps left")
  expect figures(start.text, "@@ You", 0).starts_with("0 of 5")
  expect figures(start.text, "@@ You", 1) == "3" and figures(start.text, "&& Rival", 1) == "3"

  expect figures(screen.press("   \t"), "@@ You", 0).starts_with("1 of 5")
  expect screen.picture_after("R") == start and screen.picture_after("u") == start
  expect screen.press(up_arrow).contains("There's a hedge in the way.")
  expect screen.picture_after("R") == start
}

test "R drops the rival's preview, and the same turn gets the same reply at the same pace" {
  var screen = Screen.new(7)
  start = screen.picture()
  _ = screen.press(turns([1]))
  for _ in 0..8 { _ = screen.wait(250ms) }
  previewing = screen.picture()
  expect previewing.squares_marked("&") == [square_at(10, 5)]
  expect figures(previewing.text, "&& Rival", 0).starts_with("1 of 5")

  again = screen.picture_after("R")
  expect again == start and again.squares_marked("&") == [square_at(10, 8)]
  expect figures(again.text, "&& Rival", 0).starts_with("0 of 5")
  hedges = again.edges_marked("██")
  expect hedges.has(edge_at((0, 3), (0, 4))) and not hedges.has(edge_at((3, 5), (3, 6)))
  expect again.edges_marked("▓▓").is_empty()

  // With no pause, a timer that was left running would cut the next preview short.
  expect screen.wait(each(0s, 5s)) == start.text
  _ = screen.press(turns([1]))
  for row in [7, 6, 5] {
    _ = screen.wait(250ms)
    expect screen.picture().squares_marked("&") == [square_at(10, row)]
  }

  expect screen.wait(250ms) == previewing.text and screen.wait(1499ms) == previewing.text
  expect previewing.edges_marked("<>") == [edge_at((10, 4), (10, 5))]
  expect figures(previewing.text, "@@ You", 1) == "4 → 4 the same"
  expect figures(previewing.text, "&& Rival", 1) == "13 → 4 9 fewer"
  expect screen.wait(1ms).contains("Your turn")
  expect screen.picture().edges_marked("▓▓") == [edge_at((7, 2), (7, 3))]
}

test "R starts a finished race again, whoever won" {
  var screen = Screen.new(7)
  screen.session.resize((80, 22))
  start = screen.picture()
  lost = screen.picture_after(lose_garden_7)
  expect lost.status().ends_with("and wins.") and lost.squares_marked("&") == [square_at(1, 3)]
  expect screen.picture_after("R") == start and screen.picture_after("n") == start

  won = screen.picture_after(turns([1, 0, 1, 3, 1, 0, 3, 2, 1, 3, 7, 1, 1]) + rivals_turn + "   ")
  expect won.status().starts_with("You win!") and won.squares_marked("@") == [square_at(9, 5)]
  expect figures(won.text, "&& Rival", 0).starts_with("3 of 5")
  expect screen.picture_after("R") == start
}

test "R keeps a garden that was reached by n, and a gentle rival" {
  var screen = Screen.new(8, :gentle), fresh = Screen.new(9, :gentle)
  lost = screen.picture_after(turns([0; 8]) + rivals_turn)
  expect lost.status().ends_with("and wins.") and lost.squares_marked("&") == [square_at(1, 5)]
  expect screen.picture_after("n R") == fresh.picture()
}

test "R keeps a random garden" with scenarios {
  run_as_written()
  scenarios.run(program.main, autostart: false, () => {
    var window = Window.open("")
    start = window.picture()
    expect window.press(" ") != start and window.press("R") == start
    window.quit()
  })
}

test "after R, the same keys give the same screens as they would have the first time" (
  garden: u64,
  temper: Temper,
  first_try: [u8; 30],
  second_try: [u8; 20],
) {
  var again = Screen.new(garden, temper), fresh = Screen.new(garden, temper)
  for choice in first_try { _ = again.press(key_for(choice)) }
  expect again.picture_after("R") == fresh.picture()
  for choice in second_try {
    key = key_for(choice)
    expect again.picture_after(key) == fresh.picture_after(key)
  }
}

test "a small r does nothing, and nor does R under the rules or in too small a window" {
  var screen = Screen.new(7)
  stepped = screen.picture_after(" ")
  expect stepped.squares_marked("@") == [square_at(0, 1)] and stepped.text.contains("2 steps left")
  expect screen.picture_after("r") == stepped and screen.picture_after("?R?") == stepped
  screen.session.resize((79, 22))
  _ = screen.press("R")
  screen.session.resize((80, 24))
  expect screen.picture() == stepped
}

test "in a match, R works while you take the race's first turn" {
  var screen = Screen.new(7, :cunning, Match { goal: 2, your_wins: 1, rival_wins: 1 })
  start = screen.picture()
  expect screen.picture_after(each("w", " ", " \r", "   \t")) != start
  expect screen.picture_after("R") == start
}

test "after a match's first cut, R gets nobody out of a race or its result" {
  var screen = Screen.new(7, :cunning, Match.new(2))
  first_race = rivals_turn + turns([0; 9]) + rivals_turn
  second_race = rivals_turn + turns([0; 8]) + rivals_turn
  _ = screen.press("   ")
  for key in "\r{first_race}n{second_race}".chars {
    before = screen.picture_after("{key}")
    refused = screen.picture_after("R")
    expect refused.without_status() == before.without_status()
    expect refused.status() == race_stands and before.status() != race_stands
  }

  expect screen.press(" ").contains("Your rival won the match 0–2.")
}

test "R says why it can't start a match's race again, and doesn't hold up the rival" {
  var screen = Screen.new(7, :cunning, Match.new(2))
  screen.session.resize((80, 22))
  start = screen.picture()
  expect screen.picture_after(" R") == start
  lost = screen.picture_after(lose_garden_7 + "R")
  expect lost.status() == race_stands and standing(lost.text).contains("You 0, Rival 1")
  expect screen.picture_after("n").status() == "Your rival is walking."

  for _ in 0..6 { _ = screen.wait(250ms) }
  refused = screen.picture_after("R")
  expect refused.status() == race_stands and screen.wait(999ms) == refused.text
  expect screen.wait(1ms).contains("Your turn: 3 steps left")
  expect screen.state.race.maze.passages.last() == edge_at((7, 2), (7, 3))
}

test "R's message leaves the preview as it was, and goes with Tab or u" {
  var screen = Screen.new(7, :cunning, Match.new(2))
  aiming = screen.picture_after(turns([0]) + rivals_turn + "\r")
  refused = screen.picture_after("R")
  expect refused.status() == race_stands and refused.without_status() == aiming.without_status()
  expect screen.picture_after("\t").status() != race_stands
  expect screen.picture_after("R").status() == race_stands
  expect screen.picture_after("u").status() == "Your turn: 3 steps left, and then a cut."
}

test "wherever a match forbids R, it says so until something moves, and changes nothing else" (
  garden: u64,
  contest: Match,
  actions: [(u8, Bool); 25],
) {
  var refused = Screen.new(garden, :cunning, contest), plain = Screen.new(garden, :cunning, contest)
  _ = (refused.press("\r\r"), plain.press("\r\r"))
  for (choice, is_pause) in actions {
    before = plain.picture()
    told = refused.picture_after("R")
    expect told.status() == race_stands and told.without_status() == before.without_status()

    if is_pause {
      _ = (refused.wait(10ms * choice), plain.wait(10ms * choice))
    } else {
      _ = (refused.press(key_for(choice)), plain.press(key_for(choice)))
    }

    (seen, expected) = (refused.picture(), plain.picture())
    expect seen.without_status() == expected.without_status()
    if seen.without_status() != before.without_status() {
      expect seen.status() == expected.status()
    }
  }
}

test "in a match too, R does nothing under the rules or in too small a window" {
  var screen = Screen.new(7, :cunning, Match.new(2))
  before = screen.picture_after(turns([0]) + rivals_turn)
  expect screen.picture_after("?R?") == before
  screen.session.resize((79, 22))
  _ = screen.press("R")
  screen.session.resize((80, 24))
  expect screen.picture() == before
}

test "the last line offers R once a race is over, but not in a match" {
  (contest, hints): (Match?, Str) = each(
    (none, "n next garden · R this garden again · ? rules · q quit"),
    (Match.new(2), "n next garden · ? rules · q quit"),
  )
  var screen = Screen.new(7, :cunning, contest)
  screen.session.resize((80, 22))
  expect screen.press(lose_garden_7).lines()[21] == hints
}

test "killed as soon as R is shown, it resumes at the start of that garden" with scenarios {
  run_as_written()
  scenarios.run(program.main, autostart: false, () => {
    var window = Window.open("--garden 7 --save F")
    start = window.press(lose_garden_7 + "n")
    expect window.press(turns([0])).squares_marked("@") == [square_at(2, 1)]
    set_disk_fault(:slow(30ms))
    window.process.type_text("R")
    while window.wait(10ms).squares_marked("@") != [square_at(0, 0)] {}
    window.process.signal(:kill)
    set_disk_fault(:ok)

    window = Window.open("--garden 7 --save F")
    resumed = window.picture()
    expect resumed == start and resumed.edges_marked("▓▓").is_empty()
    expect resumed.text.contains("garden 8,") and resumed.text.contains("3 steps left")
    for name in ["@@ You", "&& Rival"] { expect figures(resumed.text, name, 1) == "14" }
    expect window.press("u") == resumed
    window.quit()
  })
}

test "R starts a resumed race again, but resuming doesn't let it undo a match's cut"
    with scenarios {
  run_as_written()
  is_match = each(false, true)
  scenarios.run(program.main, autostart: false, () => {
    var window = Window.open("--garden 7 --save F" + if is_match { " --match 2" } else { "" })
    start = (window.picture().without_status(), read_file("F"))
    played = (window.press(turns([1]) + rivals_turn).without_status(), read_file("F"))
    window.quit()

    window = Window.open("--save F")
    again = window.press("R")
    expect (again.without_status(), read_file("F")) == if is_match { played } else { start }
    expect again.status()
      == if is_match { race_stands } else { "Your turn: 3 steps left, and then a cut." }
    window.quit()
  })
}
