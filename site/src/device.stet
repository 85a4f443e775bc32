// Whether the browser has a GPU to draw with.
import gpu
import ./inbox

// This is none while one is being looked for.
pub var has_gpu: Bool? = none

// A browser may take its GPU away, as after a long sleep, and then have none for a while.
task find_gpu {
  loop {
    @has_gpu = await gpu.start()
    if @has_gpu == true {
      await gpu.lost()

      // No deed is heard until it's back, so a disk that's held now might never be let go.
      inbox.act(:cancel)
      @has_gpu = none
    }

    await sleep(2s)
  }
}
