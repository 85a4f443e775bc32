// The page's loop. On each frame it carries out the person's deeds, advances the game and draws it.
import browser
import graphics
import ./aim
import ./deed { Deed }
import ./device
import ./disk { Radius }
import ./game { Game }
import ./inbox
import ./paint/scene { Scene }
import ./paint/scenes { Scenes }
import ./reports { Report }
import ./saved_wins
import ./viewport

pub table Pace | label: Str | rate: F32 {
  paused       | "Pause"    | 0
  steady       | "Play"     | 1
  fast         | "Fast"     | 4
}

// A test's tab gets a frame after each step, so it can only fall behind by faking this.
pub port Frames {
  is_missed() -> Bool
}

pub data EveryFrame {}

pub EveryFrame is Frames {
  fn is_missed(self) -> Bool { false }
}

pub var pace = Pace.steady
pub var radius: Radius = 20
pub var report = Report {}
var was_key_ignored = false
var is_starting_over = false

// The pace of the person's own colony, while they're in a round.
var own_pace: Pace? = none

pub fn set_pace(chosen: Pace) { @pace = chosen }

pub fn set_radius(cells: Int) { @radius = Radius.of(cells) else @radius }

// This isn't a deed, so that there's just one way to it, for the claim in app.stet to guard.
pub fn start_over() { @is_starting_over = true }

// The game outlives a lost GPU, and only the scenes have to be made again.
task play {
  run while viewport.canvas is some(canvas)

  var game: Game? = none, scenes: Scenes? = none
  var last_frame = await Window.next_frame()
  loop {
    now = await Window.next_frame()
    if Frames.is_missed() { continue }

    // A hidden tab gets no frames, so the gap is limited.
    seconds = F32(min(now - last_frame, 250.0) / 1000.0)
    last_frame = now
    if device.has_gpu != true {
      scenes = none
      continue
    }

    if game is none { game = Game.new() }
    if scenes is none { scenes = Scenes.new() }
    if edit game is some(running) and edit scenes is some(drawn) {
      advance(edit running, edit drawn, seconds)
      await viewport.keep_clear(running)
      if device.has_gpu == true { draw(running, edit drawn.on_show(), canvas) }
    }
  }
}

fn advance(edit game: Game, edit scenes: Scenes, seconds: F32) {
  game.set_radius(@radius)
  for deed in inbox.take_deeds() { carry_out(edit game, edit scenes, deed) }
  if replace(edit @is_starting_over, false) and game.attempt is none {
    game.start_over(Random.below(1_000_000))
    scenes.start_over()
  }

  if aim.mouse_pixel() is some(pixel) { game.carry_out(:move(viewport.hand_at(pixel))) }
  was_running = game.attempt?.stage() == :running
  game.advance(seconds, @pace.rate)
  if was_running and game.attempt is some(played) and played.stage() == :won {
    saved_wins.add(played.number, played.bites())
  }

  scenes.catch_up(edit game)
  @report = Report.on(game)
}

fn carry_out(edit game: Game, edit scenes: Scenes, deed: Deed) {
  // A key that's held in the wait after a puzzle stays ignored until it's pressed again.
  if deed is :flick(_, true) and @was_key_ignored { return }

  game.carry_out(deed)
  match deed {
    :nudge(_) => aim.by_keys()
    :flick(_, _) => @was_key_ignored = game.world().is_waiting()
    :open_round(_) => if @own_pace is none { @own_pace = @pace }
    :leave_round => if @own_pace.take() is some(own) { @pace = own }
    else => {}
  }

  viewport.react_to(deed, game.world())
  scenes.react_to(deed)
}

fn draw(game: Game, edit scene: Scene, canvas: HTMLCanvasElement) {
  graphics.resize_to_display(canvas)
  world = game.world()
  scene.draw(world, aim.cursor(world), game.hinted_forks(), viewport.camera(), canvas)
}
