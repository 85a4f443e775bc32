// The keyboard's shortcuts.
import shading { vec2 }
import widgets/shortcuts { Command }
import ./disk
import ./inbox { act }
import ./session

pub type Key =
  | left
  | right
  | up
  | down
  | clockwise
  | counterclockwise
  | notch
  | undo
  | feed
  | zoom_in
  | zoom_out
  | pause

// An arrow key moves the disk by this many cells.
const stride: F32 = 6

const zoom_step: F32 = 1.4

pub const commands: List<Command<Key>> = [
  Command { id: :left, label: "Move the disk left", keys: "left" },
  Command { id: :right, label: "Move it right", keys: "right" },
  Command { id: :up, label: "Move it up", keys: "up" },
  Command { id: :down, label: "Move it down", keys: "down" },
  Command { id: :clockwise, label: "Quarter turn clockwise", keys: "e" },
  Command { id: :counterclockwise, label: "Quarter turn the other way", keys: "q" },
  Command { id: :notch, label: "Turn by one notch", keys: "w" },
  Command { id: :undo, label: "Turn back", keys: "z" },
  Command { id: :feed, label: "Drop a heap", keys: "f" },
  Command { id: :zoom_in, label: "Zoom in", keys: "i" },
  Command { id: :zoom_out, label: "Zoom out", keys: "o" },
  Command { id: :pause, label: "Pause or play", keys: "p" },
]

pub fn run(key: Key, is_repeat: Bool) {
  match key {
    :left => act(:nudge(vec2(-stride, 0)))
    :right => act(:nudge(vec2(stride, 0)))
    :up => act(:nudge(vec2(0, -stride)))
    :down => act(:nudge(vec2(0, stride)))
    :clockwise => act(:flick(disk.quarter, is_repeat))
    :counterclockwise => act(:flick(-disk.quarter, is_repeat))
    :notch => act(:flick(1, is_repeat))
    :undo => act(:undo)
    :feed => act(:sprinkle_at_pointer)
    :zoom_in => act(:zoom(zoom_step))
    :zoom_out => act(:zoom(1 / zoom_step))
    :pause => session.set_pace(if session.pace == :paused { :steady } else { :paused })
  }
}
