// What the mouse and fingers do on the field. One pointer uses the tool. Two fingers, another mouse
// button or the wheel move the lens.
import browser
import shading { Vec2, vec2 }
import extra/gestures { Motion }
import ./aim
import ./double_click
import ./grip { Hand }
import ./inbox { act }
import ./session
import ./viewport

pub type Tool = twist | feed

// How the latest press stands. One that began with Feed is a `feed_tap` until it's lifted or
// becomes a drag. Another mouse button or a second finger makes it a press `for_the_lens`, and it
// stays so when one of the fingers is lifted.
type Press = with_the_tool | feed_tap(pointer: Int, began: Hand) | for_the_lens

type Job = twisting | feeding(place: Vec2) | panning

// What a press is doing. It follows the tool, which a key can change while a pointer is down.
table job_of(press: Press, tool: Tool) -> Job {
  :for_the_lens       | _      => :panning
  _                   | :twist => :twisting
  :feed_tap(_, began) | :feed  => :feeding(began.place)
  :with_the_tool      | :feed  => :panning
}

var choice = Tool.twist
var press = Press.with_the_tool
live job = job_of(@press, @tool)

// This counts the pointers that are down, and turns their moves into a pan or a pinch.
var pointers = gestures.Pointers.new()

// There's no feeding in a round.
pub live tool = if session.report.round is none { @choice } else { Tool.twist }

// With Twist, a disk's rim goes where the pointer does, whether or not that's down.
live shows_disk = @tool == :twist

pub fn choose(chosen: Tool) { @choice = chosen }

pub view Field() {
  <canvas
    role="img"
    aria-label="Ants carrying crumbs home along branching, glowing roads"
    on.mount={viewport.attach(element)}
    on.pointerdown={if not double_click.is_stray(event) { begin(event) }}
    on.pointermove={move(event)}
    on.pointerup={lift(event)}
    on.pointercancel={cancel(event)}
    on.pointerleave={
      aim.forget()
      act(:point_away)
    }
    on.wheel.prevent={follow(gestures.wheel(event, always_zooms: true))}
    on.contextmenu.prevent={}
  ></canvas>
}

fn begin(event: PointerEvent) {
  track(event)
  @pointers.press(event)
  @press = press_begun_by(event)
  match @job {
    :twisting => act(:press(hand_of(event)))
    :feeding(_) => {}
    :panning => act(:cancel)
  }
}

fn press_begun_by(event: PointerEvent) -> Press {
  if event.button != 0 or @pointers.count() > 1 { return :for_the_lens }
  match @tool {
    :twist => :with_the_tool
    :feed => :feed_tap(event.id, hand_of(event))
  }
}

fn move(event: PointerEvent) {
  track(event)

  // `pointers` allows a tap less slack, so it hears of no move until the press is a drag.
  if @press is :feed_tap(pointer, began) and pointer == event.id {
    if not grip.is_drag(began.pixel, pixel_of(event)) { return }
    end_tap()
  }

  if @pointers.move(event) is some(motion) and @job is :panning {
    follow(motion)
  } else if @shows_disk {
    act(:move(hand_of(event)))
  }
}

fn lift(event: PointerEvent) {
  @pointers.lift(event)
  match @job {
    :feeding(place) => act(:sprinkle(place))
    :twisting | :panning => act(:release)
  }

  end_tap()
}

fn cancel(event: PointerEvent) {
  @pointers.cancel(event)
  act(:cancel)
  end_tap()
}

fn end_tap() {
  if @press is :feed_tap(_, _) { @press = :with_the_tool }
}

fn track(event: PointerEvent) {
  if @shows_disk and not event.touch { aim.by_mouse(pixel_of(event)) } else { aim.forget() }
}

fn follow(motion: Motion) {
  to = vec2(F32(motion.x), F32(motion.y))
  viewport.follow(to - vec2(F32(motion.dx), F32(motion.dy)), to, F32(motion.scale))
}

fn pixel_of(event: PointerEvent) -> Vec2 { vec2(F32(event.x), F32(event.y)) }

fn hand_of(event: PointerEvent) -> Hand { viewport.hand_at(pixel_of(event)) }
