// Every decision about which part of the field is in view. The sums are in lens.stet.
import browser
import page
import shading { Camera2d, Vec2, vec2 }
import ./aim
import ./deed { Deed }
import ./device
import ./game { Game }
import ./grip { Hand }
import ./layout { Box, Layout }
import ./lens { Lens, sight_of_dial, sight_of_place }
import ./world { World }

pub var canvas: HTMLCanvasElement? = none
var lens = Lens.new()

// The view of the person's own colony, while they're in a round.
var own_lens: Lens? = none

// A round is fitted into the window as it opens, and again after Hint or a resize.
var is_fit_due = false

pub fn attach(element: HTMLCanvasElement) { @canvas = element }

// The canvas's size, in the page's pixels.
fn window() -> Vec2 {
  element = @canvas else panic("there's no canvas yet")
  vec2(F32(max(element.client_width, 1)), F32(max(element.client_height, 1)))
}

pub fn camera() -> Camera2d { @lens.camera(window()) }

pub fn hand_at(pixel: Vec2) -> Hand { @lens.hand_at(pixel, window()) }

// ## What a person does

// Zooms and pans so that what was under the pixel `from` comes to be under `to`.
pub fn follow(from: Vec2, to: Vec2, growth: F32) { @lens.follow(from, to, growth, window()) }

// Call this with each deed, once it has been carried out in the `world` that's on show.
pub fn react_to(deed: Deed, world: World) {
  match deed {
    :nudge(_) => follow_cursor(world)
    :zoom(growth) => {
      follow(window() / 2, window() / 2, growth)
      follow_cursor(world)
    }
    :pose_puzzle => go_to_dials(world)
    :open_round(_) => {
      if @own_lens is none { @own_lens = @lens }
      fit_round_afresh()
    }
    :show_hint => fit_round_afresh()
    :leave_round => if @own_lens.take() is some(own) { @lens = own }
    else => {}
  }
}

fn follow_cursor(world: World) {
  if aim.cursor(world) is some(place) { @lens.bring_into_view(place, window()) }
}

// A narrow or zoomed window might not be showing them.
fn go_to_dials(world: World) {
  if world.puzzle?.dials().first() is some(dial) { @lens = Lens.new(middle: dial.middle()) }
}

// Forgets any zoom or pan. The fit has to wait for `keep_clear`, which can measure the page.
fn fit_round_afresh() { (@lens, @is_fit_due) = (Lens.new(), true) }

// ## Keeping clear of the words and the controls

// Call this before each picture. Unless a round's fit is due, the view only moves if it has to.
pub fn keep_clear(game: Game) {
  if @lens.resize(window()) { @is_fit_due = true }
  sights = sights_in(game)
  if sights.is_empty() { return }

  // The words and the controls have to be up to date to be measured, and they go with the GPU.
  await next_draw()
  if device.has_gpu != true { return }
  over = measure()
  if @is_fit_due and game.attempt is not none {
    (@lens, @is_fit_due) = (Lens.fitting(sights, over.choices(), over.window), false)
  } else {
    @lens.keep_clear(sights, over)
  }
}

// What the words and the controls mustn't cover.
fn sights_in(game: Game) -> List<Box> {
  if game.attempt is some(played) { return played.sights().map(sight_of_place) }
  (game.own.puzzle?.dials() else []).map(sight_of_dial)
}

fn measure() -> Layout {
  words = [box_of("main > header"), box_of("#tally")]
  Layout { window: window(), words, controls: box_of(".controls") }
}

fn box_of(selector: Str) -> Box {
  rect = page.rect(selector) else panic("there's no {selector}")
  low = vec2(F32(rect.x), F32(rect.y))
  Box { low, high: low + vec2(F32(rect.width), F32(rect.height)) }
}
