// The things that a person can do, and what each does to a world.
import shading { Vec2 }
import ./grip { Hand }
import ./round { Number }
import ./world { World }

// `point_away` is the pointer going off the field, and `leave_round` is the Leave button.
pub type Deed =
  | move(Hand)
  | point_away
  | nudge(Vec2)
  | press(Hand)
  | release
  | cancel
  | flick(notches: Int, is_repeat: Bool)
  | undo
  | sprinkle(Vec2)
  | sprinkle_at_pointer
  | zoom(growth: F32)
  | pose_puzzle
  | give_up
  | open_round(Number)
  | leave_round
  | go
  | try_again
  | show_hint

pub fn Deed.apply(self, edit world: World) {
  proved require world.mode == :free_play or self is not :pose_puzzle

  match self {
    :move(hand) => world.move(hand)
    :point_away => world.point(none)
    :nudge(by) => world.nudge(by)
    :press(hand) => world.press(hand)
    :release => world.release()
    :cancel => world.cancel()
    :flick(notches, _) => world.flick(notches)
    :undo => world.undo()
    :sprinkle(place) => world.sprinkle(place)
    :sprinkle_at_pointer => if world.pointer is some(place) { world.sprinkle(copy place) }
    :pose_puzzle => world.pose_puzzle()
    :give_up => world.give_up()

    // These are for the lens, the game or a round to carry out.
    :zoom(_) | :open_round(_) | :leave_round | :go | :try_again | :show_hint => {}
  }
}
