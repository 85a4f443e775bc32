// The page's state. Handlers queue what a person does, and the world takes it up on the next frame.
import browser
import graphics
import page
import shading { Vec2, vec2 }
import ./deed { Deed }
import ./device
import ./disk { Radius }
import ./game { Game }
import ./grip { Hand }
import ./inbox
import ./layout { Box, Layout }
import ./lens { Lens, sight_of_dial, sight_of_place }
import ./paint/scene { Scene }
import ./paint/scenes { Scenes }
import ./reports { Report }
import ./saved_wins
import ./world { World }

pub table Pace | label: Str | rate: F32 {
  paused       | "Pause"    | 0
  steady       | "Play"     | 1
  fast         | "Fast"     | 4
}

// What's aiming the disk. A mouse's pixel is kept, since the field can slide while it's still.
type Aim = nothing | mouse(pixel: Vec2) | keys

// How the person was watching their own colony when they left it for a round.
data Watching { pace: Pace, lens: Lens }

// A test's tab gets a frame after each step, so it can only fall behind by faking this.
pub port Frames {
  is_missed() -> Bool
}

pub data EveryFrame {}

pub EveryFrame is Frames {
  fn is_missed(self) -> Bool { false }
}

pub var pace = Pace.steady
pub var radius: Radius = 20
var lens = Lens.new()
pub var report = Report {}
var screen: HTMLCanvasElement? = none
var aim = Aim.nothing
var was_key_ignored = false
var is_starting_over = false
var set_aside: Watching? = none

pub fn attach(canvas: HTMLCanvasElement) { @screen = canvas }

pub fn set_pace(chosen: Pace) { @pace = chosen }

pub fn set_radius(cells: Int) { @radius = Radius.of(cells) else @radius }

pub fn set_mouse(pixel: Vec2?) {
  @aim = if pixel is some(at) { :mouse(at) } else { :nothing }
}

// The canvas's size, in the page's pixels.
fn window() -> Vec2 {
  canvas = @screen else panic("there's no canvas yet")
  vec2(F32(max(canvas.client_width, 1)), F32(max(canvas.client_height, 1)))
}

pub fn hand_at(pixel: Vec2) -> Hand { @lens.hand_at(pixel, window()) }

pub fn move_lens(from: Vec2, to: Vec2, growth: F32) { @lens.follow(from, to, growth, window()) }

// This isn't a deed, so that there's just one way to it, for the claim in app.stet to guard.
pub fn start_over() { @is_starting_over = true }

// The world outlives a lost GPU, and only the scene has to be made again.
task play {
  run while @screen is some(canvas)

  var game: Game? = none, scenes: Scenes? = none
  var last_frame = await Window.next_frame()
  loop {
    now = await Window.next_frame()
    if Frames.is_missed() { continue }

    // A hidden tab gets no frames, so the gap is limited.
    seconds = F32(min(now - last_frame, 250.0) / 1000.0)
    last_frame = now
    if device.has_gpu != true {
      scenes = none
      continue
    }

    if game is none { game = Game.new() }
    if scenes is none { scenes = Scenes.new() }
    if edit game is some(running) and edit scenes is some(drawn) {
      advance(edit running, edit drawn, seconds)
      @lens.resize(window())
      sights = sights_in(running)
      if not sights.is_empty() {
        // The words and the controls have to be up to date before they can be measured.
        await next_draw()
        if device.has_gpu != true { continue }
        frame(sights, is_round: running.attempt is not none)
      }

      draw(running, edit drawn.on_show(), canvas)
    }
  }
}

fn advance(edit game: Game, edit scenes: Scenes, seconds: F32) {
  game.set_radius(@radius)
  for deed in inbox.take_deeds() { carry_out(edit game, edit scenes, deed) }
  if replace(edit @is_starting_over, false) and game.attempt is none {
    game.start_over(Random.below(1_000_000))
    scenes.start_over()
  }

  if @aim is :mouse(pixel) { game.carry_out(:move(hand_at(pixel))) }
  was_running = game.attempt?.stage() == :running
  game.advance(seconds, @pace.rate)
  if was_running and game.attempt is some(played) and played.stage() == :won {
    saved_wins.add(played.number, played.bites())
  }

  scenes.catch_up(edit game)
  @report = Report.on(game)
}

fn carry_out(edit game: Game, edit scenes: Scenes, deed: Deed) {
  // A key that's held in the wait after a puzzle stays ignored until it's pressed again.
  if deed is :flick(_, true) and @was_key_ignored { return }

  game.carry_out(deed)
  scenes.react_to(deed)
  world = game.world()
  match deed {
    :nudge(_) => {
      @aim = :keys
      follow_cursor(world)
    }
    :flick(_, _) => @was_key_ignored = world.is_waiting()
    :zoom(growth) => zoom(world, growth)
    :pose_puzzle => show_dials(world)
    :open_round(_) => {
      if @set_aside is none { @set_aside = Watching { pace: @pace, lens: @lens } }
      @lens = Lens.new()
    }
    :leave_round => {
      if @set_aside.take() is some(was) { (@pace, @lens) = (was.pace, was.lens) }
    }
    :show_hint => @lens = Lens.new()
    else => {}
  }
}

fn zoom(world: World, growth: F32) {
  move_lens(window() / 2, window() / 2, growth)
  follow_cursor(world)
}

// Where someone who's using keys is aiming.
fn cursor(world: World) -> Vec2? {
  if @aim is :keys { world.pointer } else { none }
}

fn follow_cursor(world: World) {
  if cursor(world) is some(place) { @lens.bring_into_view(place, window()) }
}

// The lens goes to the dials, which a narrow or zoomed window might not be showing.
fn show_dials(world: World) {
  if world.puzzle?.dials().first() is some(dial) { @lens = Lens.new(middle: dial.middle()) }
}

// What the words and the controls mustn't cover.
fn sights_in(game: Game) -> List<Box> {
  if game.attempt is some(played) { return played.sights().map(sight_of_place) }
  (game.own.puzzle?.dials() else []).map(sight_of_dial)
}

// A round is framed as it opens, and after Hint or a resize. A puzzle only is if it needs to be.
fn frame(sights: [Box], is_round: Bool) {
  over = measure()
  if is_round and @lens.framed_in is none {
    @lens = Lens.framing(sights, over.choices(), over.window)
  } else {
    @lens.keep_clear(sights, over)
  }
}

fn measure() -> Layout {
  words = [box_of("main > header"), box_of("#tally")]
  Layout { window: window(), words, controls: box_of(".controls") }
}

fn box_of(selector: Str) -> Box {
  rect = page.rect(selector) else panic("there's no {selector}")
  low = vec2(F32(rect.x), F32(rect.y))
  Box { low, high: low + vec2(F32(rect.width), F32(rect.height)) }
}

fn draw(game: Game, edit scene: Scene, canvas: HTMLCanvasElement) {
  graphics.resize_to_display(canvas)
  scene.draw(
    game.world(),
    cursor(game.world()),
    game.hinted_forks(),
    @lens.camera(window()),
    canvas,
  )
}
