// The sheet that explains the toy.
import widgets/shortcuts
import ./double_click
import ./keys

pub view Help(on.close) {
  <double_click.Dialog label="How it works" on.close={on.close()}>
    // With the focus on Close, a short window would open the sheet at its end.
    <h2 tabindex="-1" autofocus>"How it works"</h2>
    <svg class="diagram" viewBox="0 0 300 90" role="img" aria-label="A fork whose stem leads home">
      <path class="road" d="M60 45H160L222 10M160 45L222 80"/>
      <path class="arrow" d="M140 35L129 45L140 55"/>
      <text x="50" y="50" text-anchor="end">"home"</text>
      <text x="222" y="50">"outward"</text>
    </svg>
    <p>
      "These ants have no map, and their scent has no direction. But a fork’s two close branches "
      "point away from the nest, so its stem must lead home. The white arrows show how the ants are "
      "reading each fork."
    </p>
    <p>
      "Tap the ground for a quarter turn, or press and drag to aim a fork’s stem wherever you like. "
      "Ants that it sends the wrong way flash red, and each wrong step leaves a violet mark for good."
    </p>
    <p>
      "Scroll or pinch to look closer, and drag with two fingers or the right button to look around."
    </p>
    <h3>"Guard the cake"</h3>
    <p>
      "Each of eight rounds has its own colony, with cakes in pink rings. A bite is an ant picking up "
      "a crumb inside a ring. First plan your twists, while the ants stand still. A disk can’t "
      "overlap a ring."
    </p>
    <p>
      "All the turns of one disk are one twist, and a whole turn is none. So you can go back and turn "
      "an earlier twist’s disk again, even with no twists left. The rim under the pointer shows which "
      "disk would turn, and Turn back undoes your latest turn."
    </p>
    <p>
      "Then press Go, and the ants run for 60 seconds. You win if they take no more bites than the "
      "limit. The same twists always give the same result, so press Try again and change them. After "
      "a loss, Hint marks the forks of a winning plan. Leave brings back your own colony as it was."
    </p>
    <h3>"Keys"</h3>
    <shortcuts.Sheet commands={keys.commands}/>
    <footer><button class="primary" on.click={on.close()}>"Close"</button></footer>
  </double_click.Dialog>
}
