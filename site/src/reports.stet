// What the page's words and controls are told of the game, after each frame.
import ./attempt { Attempt, HintState, Stage }
import ./game { Game }
import ./round { Number }

// `dials` is none unless there's a puzzle to solve.
pub data Report {
  stored: Int = 0,
  turn_arounds: Int = 0,
  can_undo: Bool = false,
  dials: Int? = none,
  puzzles_solved: Int = 0,
  round: RoundReport? = none,
}

pub data RoundReport {
  number: Number,
  stage: Stage,
  limit: Int,
  twists_left: Int,
  bites: Int,
  seconds_left: Int,
  hint_state: HintState,
}

pub fn Report.on(game: Game) -> Report {
  world = game.world()
  Report {
    stored: world.colony.ground.crumbs.stored,
    turn_arounds: world.colony.turn_arounds,
    can_undo: world.can_undo(),
    dials: world.puzzle.map(posed => posed.scramble.size),
    puzzles_solved: world.puzzles_solved,
    round: game.attempt.map(played => RoundReport.on(played)),
  }
}

fn RoundReport.on(played: Attempt) -> RoundReport {
  RoundReport {
    number: played.number,
    stage: played.stage(),
    limit: played.round.limit,
    twists_left: played.twists_left(),
    bites: played.bites(),
    seconds_left: played.seconds_left(),
    hint_state: played.hint_state,
  }
}
