// The person's own colony, and any round that they've set it aside for.
import shading { Vec2 }
import ./attempt { Attempt }
import ./deed { Deed }
import ./disk { Radius }
import ./grip { Twist }
import ./round { Number }
import ./world { World }

pub type Game { pub readonly own: World, pub readonly attempt: Attempt? = none }
  // Nothing that's done in a round changes the person's own colony, and nor does leaving it.
  claim every method {
    if old @attempt is not none { identical(@own, old @own) }
  }
  claim @own.mode == :free_play

pub fn Game.new() -> Game { Game { own: World.new(1) } }

// The world that's on show.
pub fn Game.world(self) -> read World {
  if @attempt is some(played) { played.world() } else { @own }
}

pub fn Game.hinted_forks(self) -> List<Vec2> {
  if @attempt is some(played) and played.hint_state == :shown {
    played.round.winning_forks
  } else {
    []
  }
}

pub fn Game.advance(edit self, seconds: F32, pace: F32) {
  if edit @attempt is some(played) {
    played.advance(seconds, pace)
  } else {
    @own.advance(seconds, pace)
  }
}

pub fn Game.carry_out(edit self, deed: Deed) {
  match deed {
    :open_round(number) => @open_round(number)
    :leave_round => @attempt = none
    else => if edit @attempt is some(played) {
      played.carry_out(deed)
    } else {
      deed.apply(edit @own)
    }
  }
}

fn Game.open_round(edit self, number: Number) {
  claim identical((@own.colony, @own.puzzle), (old @own.colony, old @own.puzzle))

  // The colony that's set aside won't hear the hand let go, or move away.
  if @attempt is none {
    @own.cancel()
    @own.point(none)
  }

  @attempt = Attempt.new(number)
}

pub fn Game.set_radius(edit self, radius: Radius) {
  if @attempt is none { @own.radius = radius }
}

pub fn Game.start_over(edit self, seed: Int) {
  proved require @attempt is none

  @own = World.new(seed)
}

pub fn Game.take_landed(edit self) -> List<Twist> {
  if edit @attempt is some(played) { played.take_landed() } else { @own.take_landed() }
}
