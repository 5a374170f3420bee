// A match: races, one after another, until a gardener has won enough of them.
import ./game { Game, Side }

// The wins that it takes.
pub type Goal = Int where 2 <= it <= 9

// A match as it stood when its latest race began. That race's win is read from the race itself, so
// it counts from the winning step, and can't count twice.
pub data Match { goal: Goal, your_wins: Size, rival_wins: Size }
  where your_wins < goal and rival_wins < goal, "no race begins once the match is won"

pub fn Match.new(goal: Goal) -> Match {
  claim result.goal == goal and result.your_wins == 0 and result.rival_wins == 0

  Match { goal, your_wins: 0, rival_wins: 0 }
}

pub fn Match.race_number(self) -> Int { @your_wins + @rival_wins + 1 }

pub fn Match.goes_first(self) -> Side {
  claim (result == :you) == (@race_number() is 1 | 3 | 5 | 7 | 9 | 11 | 13 | 15 | 17)

  if @race_number() % 2 == 1 { :you } else { :rival }
}

// A gardener's wins so far, including the latest race.
pub fn Match.wins(self, side: Side, latest: Game) -> Size {
  claim if side == :you { result == @your_wins + Int(latest.winner() == :you) }
  claim if side == :rival { result == @rival_wins + Int(latest.winner() == :rival) }

  before = if side == :you { @your_wins } else { @rival_wins }
  before + Int(latest.winner() == side)
}

pub fn Match.winner(self, latest: Game) -> Side? {
  claim every side: Side { (result == side) == (@wins(side, latest) >= @goal) }

  side = try latest.winner()
  if @wins(side, latest) == @goal { side } else { none }
}

// The match that the next race belongs to, which is a new one if this one has been won.
pub fn Match.after(self, finished: Game) -> Match {
  proved require finished.winner() is not none
  claim if @winner(finished) is none {
    result.race_number() == @race_number() + 1 and result.goes_first() != @goes_first()
  } else {
    result.race_number() == 1 and result.goes_first() == :you
  }

  if @winner(finished) is not none { return Match.new(@goal) }
  Match { goal: @goal, your_wins: @wins(:you, finished), rival_wins: @wins(:rival, finished) }
}
