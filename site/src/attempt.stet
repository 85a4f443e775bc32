// A round as it's played: planned, run, and tried again.
import shading { Vec2 }
import ./colony { Colony, ticks_per_second }
import ./deed { Deed }
import ./grip { Twist }
import ./round { Number, Round }
import ./world { World }

pub const run_seconds = 60
const run_ticks = run_seconds * ticks_per_second

pub type Stage = planning | running | won | lost

// The Hint button is offered once a run has been lost.
pub type HintState = withheld | offered | shown

// `start` is the round's world as it opens, and `draft` is the one that the person twists. The ants
// only ever walk in `run`, which Go makes and Try again throws away.
pub type Attempt {
  pub readonly number: Number,
  pub readonly round: Round,
  start: World,
  draft: World,
  run: World? = none,
  pub readonly hint_state: HintState = :withheld,
}
  claim @start.colony.bites == 0 and @start.colony.cakes == @round.cakes
  claim @draft.colony.cakes == @round.cakes and @draft.mode == :planning(@round.twists)
  // A run is the round's first colony with the plan's twists, left to itself for up to 60 seconds.
  // So no pace, frame, earlier try or turn that was taken back makes any difference to it.
  claim every method { identical((@start, @round), (old @start, old @round)) }
  claim if @run is some(running) {
    ticks = running.colony.ticks - @start.colony.ticks
    ticks >= 0
      and if planned_colony(@start, @draft) returns planned {
        world.lives_to(planned, ticks, running.colony)
      }
  }
  claim if @run is some(running) {
    running.mode is :running(last_tick) and last_tick == @start.colony.ticks + 60 * ticks_per_second
  }
  // The ants stand still while it's planned, and Try again brings back the draft as it was at Go.
  claim @draft.is_stopped() and @draft.colony.keeps_all_of(@start.colony)
  claim every method {
    if old @run is not none { identical(@draft.colony, old @draft.colony) }
  }

// Only claims use this.
fn planned_colony(start: World, draft: World) -> Colony {
  world.with_twists(start.colony, draft.twists())
}

pub fn Attempt.new(number: Number) -> Attempt {
  chosen = round.numbered(number)
  start = World.for_round(chosen.seed, chosen.cakes, chosen.twists)
  Attempt { number, round: chosen, start, draft: start }
}

// The world that's on show.
pub fn Attempt.world(self) -> read World {
  if @run is some(running) { running } else { @draft }
}

// What has to be in view for the round to be played.
pub fn Attempt.sights(self) -> List<Vec2> {
  @round.cakes.map(one => one.middle()) + @round.winning_forks + [@start.colony.nest]
}

pub fn Attempt.stage(self) -> Stage {
  claim (result == :won)
    == (@run is not none and @ticks_run() == 60 * ticks_per_second and @bites() <= @round.limit)

  running = @run else return :planning
  if not running.is_stopped() { return :running }
  if @bites() <= @round.limit { :won } else { :lost }
}

pub fn Attempt.bites(self) -> Size { @world().colony.bites }

pub fn Attempt.twists_left(self) -> Int {
  // A plan never has more twists than its round allows.
  claim result >= 0

  @round.twists - @draft.twists().size
}

fn Attempt.ticks_run(self) -> Int { @world().colony.ticks - @start.colony.ticks }

pub fn Attempt.seconds_left(self) -> Int { (run_ticks - @ticks_run()).ceil_div(ticks_per_second) }

pub fn Attempt.advance(edit self, seconds: F32, pace: F32 = 1) {
  if edit @run is some(running) {
    spec so_far = running.colony
    running.advance(seconds, pace)
    proof if planned_colony(@start, @draft) returns planned {
      (first, more) = (so_far.ticks - @start.colony.ticks, running.colony.ticks - so_far.ticks)
      world.lives_on(planned, first, so_far, more, running.colony)
    }
  } else {
    @draft.advance(seconds, pace)
  }

  if @stage() == :lost and @hint_state == :withheld { @hint_state = :offered }
}

pub fn Attempt.carry_out(edit self, deed: Deed) {
  match deed {
    :go => @go()
    :try_again => if @run.take() is some(ended) { @draft.point(ended.pointer) }
    :show_hint => if @hint_state == :offered { @hint_state = :shown }
    :sprinkle(_) | :sprinkle_at_pointer | :pose_puzzle | :give_up => {}
    else => if edit @run is some(running) {
      deed.apply(edit running)
    } else {
      deed.apply(edit @draft)
    }
  }
}

// Each turn rounds off the places of the ants that ride it, and in a minute the least difference
// grows into another result. So a run doesn't go on from the draft, but makes its twists afresh.
fn Attempt.go(edit self) {
  if @run is not none { return }
  @draft.land()
  var running = @start.set_off(@draft.twists(), run_ticks)
  running.point(@draft.pointer)
  @run = running
}

pub fn Attempt.take_landed(edit self) -> List<Twist> { @draft.take_landed() }
