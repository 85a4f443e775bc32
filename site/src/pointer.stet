// What the mouse and fingers do on the field. One pointer uses the tool. Two fingers, another mouse
// button or the wheel move the lens.
import browser
import shading { Vec2, vec2 }
import extra/gestures { Motion }
import ./aim
import ./double_click
import ./grip { Hand }
import ./inbox { act }
import ./session
import ./viewport

pub type Tool = twist | feed

var choice = Tool.twist
var pointers = gestures.Pointers.new()
var is_panning = false

// The pointer that's down with Feed and where it began, for as long as its press may be a tap.
var feeding: (Int, Hand)? = none

// There's no feeding in a round.
pub live tool = if session.report.round is none { @choice } else { Tool.twist }

pub fn choose(chosen: Tool) { @choice = chosen }

pub view Field() {
  <canvas
    role="img"
    aria-label="Ants carrying crumbs home along branching, glowing roads"
    on.mount={viewport.attach(element)}
    on.pointerdown={if not double_click.is_stray(event) { press(event) }}
    on.pointermove={move(event)}
    on.pointerup={lift(event)}
    on.pointercancel={
      @pointers.cancel(event)
      @feeding = none
      act(:cancel)
    }
    on.pointerleave={
      aim.forget()
      act(:leave)
    }
    on.wheel.prevent={follow(gestures.wheel(event, always_zooms: true))}
    on.contextmenu.prevent={}
  ></canvas>
}

fn press(event: PointerEvent) {
  track(event)
  @pointers.press(event)
  @is_panning = event.button != 0 or @pointers.count() > 1
  @feeding = if @tool == :feed and not @is_panning { (event.id, hand_of(event)) } else { none }
  if @is_panning { act(:cancel) } else if @tool == :twist { act(:press(hand_of(event))) }
}

fn move(event: PointerEvent) {
  track(event)

  // `pointers` allows a tap less slack, so it hears of no move until the press is a drag.
  if @feeding is some((id, began)) and id == event.id {
    if not grip.is_drag(began.pixel, pixel_of(event)) { return }
    @feeding = none
  }

  motion = @pointers.move(event)
  if motion is some(moved) and (@is_panning or @tool == :feed) {
    follow(moved)
  } else if @tool == :twist {
    act(:move(hand_of(event)))
  }
}

fn lift(event: PointerEvent) {
  @pointers.lift(event)
  if @feeding.take() is some((_, began)) and @tool == :feed {
    act(:sprinkle(began.place))
  } else {
    act(:release)
  }
}

fn track(event: PointerEvent) {
  if event.touch or @tool == :feed { aim.forget() } else { aim.by_mouse(pixel_of(event)) }
}

fn follow(motion: Motion) {
  to = vec2(F32(motion.x), F32(motion.y))
  viewport.follow(to - vec2(F32(motion.dx), F32(motion.dy)), to, F32(motion.scale))
}

fn pixel_of(event: PointerEvent) -> Vec2 { vec2(F32(event.x), F32(event.y)) }

fn hand_of(event: PointerEvent) -> Hand { viewport.hand_at(pixel_of(event)) }
