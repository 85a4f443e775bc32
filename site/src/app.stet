// The page. It runs the world by the clock, and draws it on each frame.
import browser
import gpu
import graphics
import shading { Camera2d, vec2 }
import ./field
import ./paint/scene { Scene }
import ./world { World }

var screen: HTMLCanvasElement? = none
var has_gpu: Bool? = none

// A browser may take its GPU away, as after a long sleep, and then have none for a while.
task find_gpu {
  loop {
    @has_gpu = await gpu.start()
    if @has_gpu == true {
      await gpu.lost()
      @has_gpu = none
    }

    await sleep(2s)
  }
}

task play {
  run while @has_gpu == true and @screen is some(canvas)

  var world = World.new(1), scene = Scene.new()
  var last_frame = await Window.next_frame()
  loop {
    now = await Window.next_frame()

    // A hidden tab gets no frames, so the gap is limited.
    world.advance(F32(min(now - last_frame, 250.0) / 1000.0))
    last_frame = now
    graphics.resize_to_display(canvas)
    scene.draw(world, whole_field(canvas), canvas)
  }
}

fn whole_field(canvas: HTMLCanvasElement) -> Camera2d {
  pixels = vec2(F32(max(canvas.width, 1)), F32(max(canvas.height, 1)))
  size = pixels * max(field.size.x / pixels.x, field.size.y / pixels.y)
  Camera2d { top_left: (field.size - size) / 2, size }
}

view Page() {
  <main>
    <canvas
      role="img"
      aria-label="Ants on branching, glowing roads"
      on.mount={@screen = element}
    ></canvas>
    if @has_gpu == false { <p>"This page needs WebGPU."</p> }
  </main>
}
