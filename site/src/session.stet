// The page's state. Handlers queue what a person does, and the world takes it up on the next frame.
import browser
import gpu
import graphics
import shading { Camera2d, Vec2, vec2 }
import ./field
import ./paint/scene { Scene }
import ./world { World }

pub type Deed = point(Vec2?) | press(Vec2) | release | cancel

pub var has_gpu: Bool? = none
var screen: HTMLCanvasElement? = none
var deeds: List<Deed> = []

pub fn attach(canvas: HTMLCanvasElement) { @screen = canvas }

pub fn act(deed: Deed) {
  if @has_gpu == true { @deeds.push(deed) }
}

// The place on the field that's under the pointer.
pub fn place_of(event: PointerEvent) -> Vec2 {
  window = vec2(F32(max(event.width, 1.0)), F32(max(event.height, 1.0)))
  camera = whole_field(window)
  camera.top_left + vec2(F32(event.x), F32(event.y)) / window * camera.size
}

fn whole_field(window: Vec2) -> Camera2d {
  size = window * max(field.size.x / window.x, field.size.y / window.y)
  Camera2d { top_left: (field.size - size) / 2, size }
}

// A browser may take its GPU away, as after a long sleep, and then have none for a while.
task find_gpu {
  loop {
    @has_gpu = await gpu.start()
    if @has_gpu == true {
      await gpu.lost()
      @has_gpu = none
    }

    await sleep(2s)
  }
}

task play {
  run while @has_gpu == true and @screen is some(canvas)

  var world = World.new(1), scene = Scene.new()
  var last_frame = await Window.next_frame()
  loop {
    now = await Window.next_frame()
    for deed in replace(edit @deeds, []) { carry_out(edit world, deed) }

    // A hidden tab gets no frames, so the gap is limited.
    world.advance(F32(min(now - last_frame, 250.0) / 1000.0))
    last_frame = now
    for twist in world.take_landed() { scene.turn_soil(twist) }
    graphics.resize_to_display(canvas)
    window = vec2(F32(max(canvas.width, 1)), F32(max(canvas.height, 1)))
    scene.draw(world, whole_field(window), canvas)
  }
}

fn carry_out(edit world: World, deed: Deed) {
  match deed {
    :point(place) => world.point(place)
    :press(place) => world.press(place)
    :release => world.release()
    :cancel => world.cancel()
  }
}
