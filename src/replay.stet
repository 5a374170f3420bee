// What a race's moves lead to. Only proofs use this, for resuming and for starting again.
import ./game { Game, Move, Side }
import ./grid { Edge, Square }

// These are the race, and the fields of its History that the moves decide.
pub spec data Outcome { race: Game, earlier: List<Game>, regrown: Edge? }

// Returns none if one of the moves isn't allowed.
pub spec fn outcome(garden: u64, first: Side, moves: [Move]) -> Outcome? {
  last = moves.last()
    else return Outcome { race: try new_race(garden, first), earlier: [], regrown: none }
  before = try outcome(garden, first, moves[..moves.size - 1])
  match last {
    :step(to) => {
      earlier = if before.race.turn == :you {
        before.earlier + [before.race]
      } else {
        before.earlier
      }

      Outcome { race: try after_step(before.race, to), earlier, regrown: before.regrown }
    }
    :cut(hedge) => {
      (race, closed) = try after_cut(before.race, hedge)
      Outcome { race, earlier: [], regrown: closed }
    }
  }
}

pub spec fn leads_to(
  garden: u64,
  first: Side,
  moves: [Move],
  race: Game,
  earlier: [Game],
  regrown: Edge?,
) -> Bool {
  outcome(garden, first, moves) is some(end)
    and identical(end.race, race)
    and identical(end.earlier, earlier)
    and end.regrown == regrown
}

// The real start, step and cut, in a form that claims can call. To a proof, these are none if the
// call runs out of memory.
fn new_race(garden: u64, first: Side) -> Game? { Game.new(garden, first) }

fn after_step(race: Game, to: Square) -> Game? {
  claim terminates
  claim never panics

  var next = copy race
  if next.step(to) { next } else { none }
}

fn after_cut(race: Game, hedge: Edge) -> (Game, Edge)? {
  claim terminates
  claim never panics

  var next = copy race
  closed = try next.cut(hedge)
  (next, closed)
}

// No later move makes up for one that isn't allowed.
pub proof fn stays_forbidden(garden: u64, first: Side, moves: [Move], count: Int) {
  require 0 <= count <= moves.size and outcome(garden, first, moves[..count]) is none
  claim outcome(garden, first, moves) is none

  if count < moves.size {
    stays_forbidden(garden, first, moves[..moves.size - 1], count)
  }
}

// Until the first cut it's still the first turn, so the player's steps lead back to the new race.
pub proof fn before_any_cut(garden: u64, first: Side, moves: [Move]) {
  claim if outcome(garden, first, moves) is some(end)
      and end.regrown is none
      and end.race.turn == :you {
    new_race(garden, first) is some(start) and identical(start, (end.earlier + [end.race])[0])
  }

  if moves.size > 0 { before_any_cut(garden, first, moves[..moves.size - 1]) }
}
