# Reviews

## 2027-01-09, at 335c5e1

I played the page in Chromium, with the software GPU, in windows from 320 by 568 to 1920 by 1080. I
tried double clicks, slipping taps, a drag that ends on the controls, keys under each dialog, a lost
GPU and a resize in mid-run, and unreadable or full storage. Without the page I tried:

- 160 random plans at the hinted forks, the nest and a corner. Each run began on the ground that was
  shown, and turning everything back restored the first ground.
- 300 blind plans in each round. From round 1 to 8, 21, 17, 10, 8, 4, 2, 0 and 0 of them won.
- Three colonies for an hour each, four after 1,500 random deeds, and one after a 15-minute puzzle.
  All went on bringing crumbs home, and nothing panicked.

I found nothing wrong in SPEC.md's own rules, or in going back to an earlier twist.

### Bugs, worst first

Unless it says otherwise, the window is 1152 by 720, where a cell is three pixels. A double click is
two clicks on one pixel, 150 ms apart.

**1. A double click on Leave gives up your open puzzle.** Pause, press Puzzle, tap its dial once, open
round 1, and double-click the middle of Leave.
- *Right:* the puzzle and Turn back are as they were, as they are after a single click. README.md says
  that Leave "brings back your own colony exactly as it was".
- *Seen:* the puzzle is gone and Turn back is disabled. Nothing asks or says so, and it can't be had
  back. An open puzzle is also lost this way at 390 by 760. With no puzzle open and the west fork
  tapped once, the same double click poses a puzzle, and that tap can no longer be turned back.

Double clicks go astray elsewhere too, and cost less:
- On "Round N" in the list, each of the eight rounds opens with a twist already spent. Round 1 shows
  "Twists left 0", where it should show 1.
- After winning round 1, one on Next round, 60% of the way across, ends in your own colony and not in
  round 2. One on Try again, 25% of the way across, starts the run again instead of letting you plan.
- At 390 by 760, one on Puzzle leaves no puzzle open.

**2. A win isn't recorded, if what's saved became unreadable while the page was open.** Win round 1
with one tap on (159, 165), for 20 bites. Write `cake` to the local storage key `wins`, as another tab
would. The list rightly shows no wins. Now win round 1 with three taps, for 28 bites.
- *Right:* the list shows round 1 as won, and that's saved. README.md says that it "shows the rounds
  that you've won", and a win is recorded if the page was loaded after the text was spoiled.
- *Seen:* the page says "Round 1 is won, with 28 bites", but the list says "Not won yet", and the key
  still holds `cake`. Winning round 2 next makes round 1 reappear, with 20 bites. This is rare, since
  it takes another version of the page or an edit by hand.

**3. With Feed chosen, a tap that slips a little drops no heap.** Pause, press Feed, press the mouse
at cell (370, 84), move it 5 pixels to the right, and let go.
- *Right:* a heap falls. The page says "Tap to drop a heap of crumbs", and README.md says that "a
  press that stays within 12 pixels of where it began is a tap".
- *Seen:* none falls after a slip of 5, 6, 8, 10 or 12 pixels, though one does after 0 or 3. With a
  finger, one falls after 10 pixels, but not after 11 or 12.

**4. With Feed chosen, F drops no heap under the mouse.** Pause, press Feed, point at cell (20, 180),
and press F.
- *Right:* a heap falls there, as it does under the mouse when Twist is chosen. How it works lists F
  as "Drop a heap".
- *Seen:* nothing happens. If the up arrow was pressed five times before the mouse moved, the heap
  falls at (192, 90), where the arrows left off.

### For the owner to decide

- **Four taps restore the scent only if they're very quick, or the ants are paused.** With the ants
  running, four taps on the west fork 0.3 seconds apart change no cell. At 0.4 seconds apart, 6,450
  cells differ, since scent is laid and fades between the taps. README.md names this gap, but
  SPEC.md's "exactly" has no exception.
- **A disk that has come full circle can take a tap that the ticket gives to a twist.** In round 7,
  tap (40, 200) once, (52, 200) three times and (46, 200) once, which leaves two twists to spend. Tap
  (46, 200) again. By the ticket that turns the first disk, for free. It turns the second, and spends
  a twist. README.md gives this rule.
- **Passing through a whole turn can reorder overlapping twists, and nothing shows it.** In round 8,
  a quarter turn each at (169, 168), (143, 180) and (155, 152) gives 701 bites. Tap the first three
  times, the second four times and the first once. The disks and angles are the same, but it gives
  705. README.md gives this rule too.
- **Three taps on the nest win rounds 1 and 3,** with 48 and 40 bites, with no fork read. None of the
  six angles that I tried there wins a later round.
- **At 568 by 320, a small phone on its side, round 7 opens with the whole colony about 115 pixels
  wide,** while the right half of the window is empty. No arrow can be made out without zooming. At
  667 by 375 it's fine.
