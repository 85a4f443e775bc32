// Where the words and the controls lie over the field, and the room that they leave.
import shading { Vec2, vec2 }

// The room stops this many pixels short of them.
const gap: F32 = 4

// A rectangle's top left and bottom right corners.
pub data Box { low: Vec2, high: Vec2 }

fn Box.overlaps(self, other: Box) -> Bool {
  shared = @high.min(other.high) - @low.max(other.low)
  shared.x > 0 and shared.y > 0
}

// It's all in the page's pixels. The words are along the window's top, and the controls along its
// bottom.
pub data Layout { window: Vec2, words: List<Box>, controls: Box }

// Whether all of a box is in the window, to the nearest pixel, with nothing over it.
pub fn Layout.shows(self, box: Box) -> Bool {
  inside = box.low.min(@window - box.high)
  min(inside.x, inside.y) > -0.5
    and not @controls.overlaps(box)
    and not @words.any(words => words.overlaps(box))
}

// The pixels along the window's edges that are left to the words and the controls. The rest of the
// window is the room.
pub data Margins { left: F32 = 0, top: F32 = 0, bottom: F32 = 0 }

pub fn Margins.room(self, window: Vec2) -> Vec2 {
  (window - vec2(@left, @top + @bottom)).max(vec2(1, 1))
}

pub fn Margins.middle(self, window: Vec2) -> Vec2 { vec2(@left, @top) + @room(window) / 2 }

// The room can be below all of the words, or beside some and below the rest.
pub fn Layout.choices(self) -> List<Margins> {
  lefts = [F32(0)] + @words.map(box => box.high.x + gap)
  lefts.map(left => {
    var top: F32 = 0
    for box in @words {
      if box.high.x > left { top = max(top, box.high.y + gap) }
    }

    Margins { left, top, bottom: @window.y - @controls.low.y + gap }
  })
}
