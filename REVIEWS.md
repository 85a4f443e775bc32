# Reviews

## 2027-01-09, at 335c5e1

I played the page in Chromium, with the software GPU, in windows from 320 by 568 to 1920 by 1080. I
tried double clicks, slipping taps, a drag that ends on the controls, keys under each dialog, a lost
GPU and a resize in mid-run, and unreadable or full storage. Without the page I tried:

- 160 random plans at the hinted forks, the nest and a corner. Each run began on the ground that was
  shown, and turning everything back restored the first ground.
- 300 blind plans in each round. From round 1 to 8, 21, 17, 10, 8, 4, 2, 0 and 0 of them won.
- Three colonies for an hour each, four after 1,500 random deeds, and one after a 15-minute puzzle.
  All went on bringing crumbs home, and nothing panicked.

I found nothing wrong in SPEC.md's own rules, or in going back to an earlier twist.

### Bugs, worst first

Unless it says otherwise, the window is 1152 by 720, where a cell is three pixels. A double click is
two clicks on one pixel, 150 ms apart.

**1. A double click on Leave gives up your open puzzle.** Pause, press Puzzle, tap its dial once, open
round 1, and double-click the middle of Leave.
- *Right:* the puzzle and Turn back are as they were, as they are after a single click. README.md says
  that Leave "brings back your own colony exactly as it was".
- *Seen:* the puzzle is gone and Turn back is disabled. Nothing asks or says so, and it can't be had
  back. An open puzzle is also lost this way at 390 by 760. With no puzzle open and the west fork
  tapped once, the same double click poses a puzzle, and that tap can no longer be turned back.

Double clicks go astray elsewhere too, and cost less:
- On "Round N" in the list, each of the eight rounds opens with a twist already spent. Round 1 shows
  "Twists left 0", where it should show 1.
- After winning round 1, one on Next round, 60% of the way across, ends in your own colony and not in
  round 2. One on Try again, 25% of the way across, starts the run again instead of letting you plan.
- At 390 by 760, one on Puzzle leaves no puzzle open.

**2. A win isn't recorded, if what's saved became unreadable while the page was open.** Win round 1
with one tap on (159, 165), for 20 bites. Write `cake` to the local storage key `wins`, as another tab
would. The list rightly shows no wins. Now win round 1 with three taps, for 28 bites.
- *Right:* the list shows round 1 as won, and that's saved. README.md says that it "shows the rounds
  that you've won", and a win is recorded if the page was loaded after the text was spoiled.
- *Seen:* the page says "Round 1 is won, with 28 bites", but the list says "Not won yet", and the key
  still holds `cake`. Winning round 2 next makes round 1 reappear, with 20 bites. This is rare, since
  it takes another version of the page or an edit by hand.

**3. With Feed chosen, a tap that slips a little drops no heap.** Pause, press Feed, press the mouse
at cell (370, 84), move it 5 pixels to the right, and let go.
- *Right:* a heap falls. The page says "Tap to drop a heap of crumbs", and README.md says that "a
  press that stays within 12 pixels of where it began is a tap".
- *Seen:* none falls after a slip of 5, 6, 8, 10 or 12 pixels, though one does after 0 or 3. With a
  finger, one falls after 10 pixels, but not after 11 or 12.

**4. With Feed chosen, F drops no heap under the mouse.** Pause, press Feed, point at cell (20, 180),
and press F.
- *Right:* a heap falls there, as it does under the mouse when Twist is chosen. How it works lists F
  as "Drop a heap".
- *Seen:* nothing happens. If the up arrow was pressed five times before the mouse moved, the heap
  falls at (192, 90), where the arrows left off.

### For the owner to decide

- **Four taps restore the scent only if they're very quick, or the ants are paused.** With the ants
  running, four taps on the west fork 0.3 seconds apart change no cell. At 0.4 seconds apart, 6,450
  cells differ, since scent is laid and fades between the taps. README.md names this gap, but
  SPEC.md's "exactly" has no exception.
- **A disk that has come full circle can take a tap that the ticket gives to a twist.** In round 7,
  tap (40, 200) once, (52, 200) three times and (46, 200) once, which leaves two twists to spend. Tap
  (46, 200) again. By the ticket that turns the first disk, for free. It turns the second, and spends
  a twist. README.md gives this rule.
- **Passing through a whole turn can reorder overlapping twists, and nothing shows it.** In round 8,
  a quarter turn each at (169, 168), (143, 180) and (155, 152) gives 701 bites. Tap the first three
  times, the second four times and the first once. The disks and angles are the same, but it gives
  705. README.md gives this rule too.
- **Three taps on the nest win rounds 1 and 3,** with 48 and 40 bites, with no fork read. None of the
  six angles that I tried there wins a later round.
- **At 568 by 320, a small phone on its side, round 7 opens with the whole colony about 115 pixels
  wide,** while the right half of the window is empty. No arrow can be made out without zooming. At
  667 by 375 it's fine.

## 2027-01-09, a second look, at f52b1e2

The code is the same as above, so I looked elsewhere, and didn't try those four bugs again. In
Chromium, with the software GPU, I tried:

- Phones with touch emulation on, which makes the words and buttons larger than a small window alone
  does. All three bugs came from this.
- Pinches, three fingers, long presses, and turning the phone in mid-drag.
- A round won by keys alone, wins in two tabs, 40 rounds opened in a row, and windows from 1 by 1 to
  5120 by 1440.
- Give up after 400 turns, and the violet record after half an hour.

Without the page I tried 600 new colonies, 180 puzzles of one to six dials, 180 more undone in the
wrong order, pointing all over Hint's marks, a nest carried into a corner, and a minute of feeding the
nest. Nothing panicked, and I found nothing wrong in SPEC.md's own rules.

### Bugs, worst first

Each has touch emulation on, unless it says otherwise.

**5. On a small phone on its side, a round opens with nothing to see.** At 568 by 320, press Guard the
cake, and then any round.
- *Right:* README.md says that "a round opens with its cakes and its nest in view, clear of the words
  and the controls".
- *Seen:* in all eight rounds the window is black, apart from the words and the controls. There's no
  road, ring or nest, and the controls cover the last line of figures. In round 1, a tap on the black
  at pixel (430, 100) spends the twist. Seven wide pinches there never showed the ring, though turning
  the phone upright does. Round 1 shows no ring at 600 by 340 either, or with a mouse at 546 by 260.
  It's fine at 640 by 360. The first review's 115-pixel colony is a milder case of this.

**6. A puzzle can open with its only dial under the controls.** At 667 by 375, pause just after the
page loads, press Puzzle and Give up 14 times each, and press Puzzle again. The dial is at cell
(243, 191).
- *Right:* the dial is in view, since the page says "One dial has been turned. Tap it until the roads
  join up."
- *Seen:* the controls cover all of it, so it can't be tapped, and the roads in view are all whole.
  Dragging with two fingers moves nothing. Zooming in first and then dragging does bring it out, but
  nothing says so. Of the first 30 puzzles, 2 are wholly covered, and 4 more have their middles
  covered. It's the same at 740 by 360, a little worse at 568 by 320, and fine at 844 by 390.

**7. After a lost run, the controls grow over the cakes.** At 667 by 375, open round 1, press Go,
wait for the loss, and press Try again.
- *Right:* the cake is in view, as it was before Go. README.md says that Try again "goes back to
  planning, with everything as it was at Go".
- *Seen:* once Hint is offered, the controls take two rows in place of one, and the only cake is behind
  the Try again button. Round 2 loses both of its cakes this way, and rounds 4 to 8 lose some. Dragging
  with two fingers helps. So does Hint, but that gives the forks away.

### For the owner to decide

- **One twist beside the nest wins six of the eight rounds,** with no fork read. The first review
  tried only the nest itself. Two taps on (197, 125) win round 4 with 47 bites. On (207, 125), three
  taps win round 5 with 39, and two win round 7 with 66, which leaves two of its three twists unspent.
  Of 48 such plans within 22 cells of the nest, from round 1 to 8, 19, 8, 12, 3, 4, 0, 1 and 0 won.
- **A twisted trunk road is often abandoned, and not repaired.** I gave one, two and three taps to each
  of the six forks nearest the nest, in three new colonies. Two minutes later, 20 of the 54 disks had
  no road in them, though all have one if they're left alone. Two taps on the first colony's west fork
  is such a case, and there the ants reach the western heaps by a long way around. README.md says
  "usually", but SPEC.md says that they "gradually lay a repair".
- **A heap near the field's edge may be ignored for minutes.** README.md says that you can watch a new
  branch grow toward it. I fed the first colony at 77 evenly spaced places, one at a time. At 22 of
  them, all within 50 cells of an edge, it took five minutes or more for 40 crumbs to go.
