// The soil keeps a groove from each turn, so a round has a scene of its own.
import ../deed { Deed }
import ../game { Game }
import ./scene { Scene }

pub type Scenes { own: Scene, round: Scene? = none }

pub fn Scenes.new() -> Scenes { Scenes { own: Scene.new() } }

pub fn Scenes.on_show(self) -> edit Scene {
  if edit @round is some(scene) { scene } else { @own }
}

// Call this with each deed, since some put another world on show.
pub fn Scenes.react_to(edit self, deed: Deed) {
  match deed {
    :open_round(_) | :leave_round => @round = none
    :go | :try_again => @on_show().forget_ground()
    else => {}
  }
}

pub fn Scenes.start_over(edit self) { @own = Scene.new() }

// Call this once the game has advanced, and before it's drawn.
pub fn Scenes.catch_up(edit self, edit game: Game) {
  if game.attempt is not none and @round is none { @round = Scene.new() }
  for twist in game.take_landed() { @on_show().turn_soil(twist) }
}
