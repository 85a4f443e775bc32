// The view that a round should have, worked out from the page's layout. It shares no list of sights
// with the page, so a slip in that shows.
import shading { Camera2d }
import test_tabs { BrowserTab }
import ../layout { Box, Layout }
import ../lens { Lens }
import ../round
import ./browsing { box_of }
import ./places { nest }

pub fn layout_of(tab: BrowserTab) -> Layout {
  Layout {
    window: box_of(tab, "canvas").high,
    words: [box_of(tab, "main > header"), box_of(tab, "#tally")],
    controls: box_of(tab, ".controls"),
  }
}

pub fn sights_of(number: Int) -> List<Box> {
  chosen = round.numbered(number)
  (chosen.cakes.map(one => one.middle()) + chosen.winning_forks + [nest]).map(lens.sight_of_place)
}

// The view that a round should open with.
pub fn lens_for(seen: Layout, number: Int) -> Lens {
  Lens.fitting(sights_of(number), seen.choices(), seen.window)
}

pub fn camera_for(tab: BrowserTab, number: Int) -> Camera2d {
  seen = layout_of(tab)
  lens_for(seen, number).camera(seen.window)
}
