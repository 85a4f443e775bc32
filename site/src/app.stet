// The page.
import browser
import ./session { act, place_of }

view Page() {
  <main>
    <canvas
      role="img"
      aria-label="Ants on branching, glowing roads"
      on.mount={session.attach(element)}
      on.pointerdown={act(:press(place_of(event)))}
      on.pointermove={act(:point(place_of(event)))}
      on.pointerup={act(:release)}
      on.pointercancel={act(:cancel)}
      on.pointerleave={act(:point(none))}
    ></canvas>
    if session.has_gpu == false { <p>"This page needs WebGPU."</p> }
  </main>
}
