// A disk of ground, and how to turn it. A turn only ever swaps one cell with another, so it can't
// make, lose or smear anything.
import math { tau }
import shading { Vec2, direction, vec2 }
import ./field { Cell, Column, Layer, Row }

part proofs/turning_back

// A disk turns clockwise by whole notches, of 15 degrees each.
pub const quarter = 6
pub const full_turn = 4 * quarter

pub type Radius = Int where 10 <= it <= 60

// A disk never hangs over an edge, where a turn would carry things off the field.
pub data Disk { column: Column, row: Row, radius: Radius }
  where radius <= column < field.width - radius and radius <= row < field.height - radius

// The disk whose middle is as near to `place` as the edges allow.
pub fn Disk.around(place: Vec2, radius: Radius) -> Disk {
  Disk {
    column: place.x.to_int_clamped(radius, field.width - 1 - radius),
    row: place.y.to_int_clamped(radius, field.height - 1 - radius),
    radius,
  }
}

pub fn Disk.middle(self) -> Vec2 { field.middle(field.cell(@column, @row)) }

fn Disk.offset(self, cell: Cell) -> (Int, Int) {
  (field.column(cell) - @column, field.row(cell) - @row)
}

// A disk holds the cells whose distance from its middle rounds to its radius or less.
fn Disk.reaches(self, x: Int, y: Int) -> Bool {
  -@radius <= x <= @radius
    and -@radius <= y <= @radius
    and x * x + y * y <= @radius * @radius + @radius
}

pub fn Disk.holds(self, cell: Cell) -> Bool {
  (x, y) = @offset(cell)
  @reaches(x, y)
}

// Whether two disks' rims meet. Each is half a cell beyond its radius.
pub fn Disk.overlaps(self, other: Disk) -> Bool {
  (x, y) = (other.column - @column, other.row - @row)
  x * x + y * y <= (@radius + other.radius + 1).pow(2)
}

// How many cells each of its rows has on either side of the middle one, from the top row down.
pub fn Disk.half_widths(self) -> List<Int> {
  List.filled_by(2 * @radius + 1, down => {
    var half: Int = @radius
    while not @reaches(half, down - @radius) { half -= 1 }
    half
  })
}

fn Disk.cell_at(self, x: Int, y: Int) -> Cell {
  require @reaches(x, y)
  claim @offset(result) == (x, y) and @holds(result)

  field.cell(@column + x, @row + y)
}

pub fn angle_of(notches: Int) -> F32 { F32(notches) * (tau / F32(full_turn)) }

// Whether something that stands at a place turns with the disk. This goes by the circle and not by
// the cells, whose ragged edge a turn could carry it over, so that turning back would miss it.
pub fn Disk.is_under(self, place: Vec2) -> Bool {
  (place - @middle()).length() < F32(@radius) + 0.5
}

// Where something that stands on the disk ends up when the disk turns.
pub fn Disk.carry(self, place: Vec2, angle: F32) -> Vec2 {
  @middle() + (place - @middle()).rotate(direction(angle))
}

// The layer after the disk has turned by some notches.
pub fn Disk.turned(self, take layer: Layer, notches: Int) -> Layer {
  claim is_permutation(result, layer)
  claim every cell: Cell { @holds(cell) or result[cell] == layer[cell] }
  claim every cell: Cell { result[cell] == layer[@source(cell, notches)] }
  claim if notches == quarter { @is_quarter_turn(layer, result) }
  claim if notches == -quarter { @is_quarter_turn(result, layer) }
  claim if notches % quarter == 0 {
    every cell: Cell { result[@quarters_on(cell, notches)] == layer[cell] }
  }

  claim if notches % quarter == 0 {
    every cell: Cell { result[cell] == layer[@quarters_on(cell, -notches)] }
  }

  var turning: Layer = layer
  (quarters, rest) = ((notches / quarter).floor_mod(4), notches % quarter)

  // A counterclockwise turn takes the clockwise one's steps in reverse, and so undoes it.
  if rest > 0 { @make_swaps(edit turning, @swaps_to_turn(rest)) }
  spec unturned = turning
  if quarters >= 1 { @turn_quarter(edit turning) }
  if quarters >= 2 { @turn_quarter(edit turning) }
  if quarters >= 3 { @turn_quarter(edit turning) }
  prove every cell: Cell {
    turning[cell] == unturned[@quarters_on(cell, -(notches / quarter * quarter))]
  } by {
    comes_around(self, cell)
  }

  if rest < 0 { @make_swaps(edit turning, @swaps_to_turn(-rest).reversed()) }
  turning
}

// The same, for a disk that has already been turned `from` notches. An odd angle leaves each cell a
// little out of place, and that mustn't add up. So the disk is turned back, which is exact, and
// then by the whole angle. Since its quarters come last, more of them can simply follow.
pub fn Disk.turned_further(self, take layer: Layer, notches: Int, from: Int) -> Layer {
  claim is_permutation(result, layer)
  claim every cell: Cell { @holds(cell) or result[cell] == layer[cell] }

  // A disk's first turn, and the turn that takes it back, are plain ones.
  claim if (from == 0 and 0 < notches < full_turn) or (0 < from < full_turn and notches == -from) {
    every cell: Cell { result[cell] == layer[@source(cell, notches)] }
  }

  if notches % quarter == 0 { return @turned(layer, notches) }
  @turned(@turned(layer, -from.floor_mod(full_turn)), (from + notches).floor_mod(full_turn))
}

// What was x to the right of the middle and y below it is now y to the left and x below.
spec fn Disk.is_quarter_turn(self, before: Layer, after: Layer) -> Bool {
  every cell: Cell { after[@quarter_on(cell)] == before[cell] }
}

spec fn Disk.quarter_on(self, cell: Cell) -> Cell {
  opaque
  spec was = @offset(cell)
  claim @holds(result) == @holds(cell)
  claim @offset(result) == if @holds(cell) { (-was.1, was.0) } else { was }

  (x, y) = @offset(cell)
  if @holds(cell) { @cell_at(-y, x) } else { cell }
}

// Where a cell goes in a turn by whole quarters, either way.
pub spec fn Disk.quarters_on(self, cell: Cell, notches: Int) -> Cell {
  opaque

  claim if notches == 0 { result == cell }

  match notches.floor_mod(full_turn) / quarter {
    0 => cell
    1 => @quarter_on(cell)
    2 => @quarter_on(@quarter_on(cell))
    else => @quarter_on(@quarter_on(@quarter_on(cell)))
  }
}

pub proof fn quarters_turn_back(disk: Disk, there: Int, back: Int) {
  require there % quarter == 0 and (there + back) % full_turn == 0
  claim every cell: Cell {
    disk.quarters_on(disk.quarters_on(cell, there), back) == cell
  } by {
    comes_around(disk, cell)
  }
}

pub proof fn four_quarters_come_around(disk: Disk, notches: Int) {
  require notches.abs() == quarter
  claim every cell: Cell {
    half = disk.quarters_on(disk.quarters_on(cell, notches), notches)
    disk.quarters_on(disk.quarters_on(half, notches), notches) == cell
  } by {
    comes_around(disk, cell)
  }
}

pub proof fn four_quarter_turns_restore(disk: Disk, layer: Layer) {
  spec half = disk.turned(disk.turned(layer, quarter), quarter)
  claim disk.turned(disk.turned(half, quarter), quarter) == layer
}

pub proof fn four_quarter_turns_back_restore(disk: Disk, layer: Layer) {
  spec half = disk.turned(disk.turned(layer, -quarter), -quarter)
  claim disk.turned(disk.turned(half, -quarter), -quarter) == layer
}

proof fn comes_around(disk: Disk, cell: Cell) {
  claim disk.quarter_on(disk.quarter_on(disk.quarter_on(disk.quarter_on(cell)))) == cell
}

// ## Quarter turns

type Mirror = diagonal | upright

// Two mirrors that are 45 degrees apart make a quarter turn, and both fit the grid exactly.
fn Disk.turn_quarter(self, edit layer: Layer) {
  claim is_permutation(layer, old layer)
  claim @is_quarter_turn(old layer, layer)

  @reflect(edit layer, :diagonal)
  @reflect(edit layer, :upright)
}

fn Disk.reflect(self, edit layer: Layer, mirror: Mirror) {
  claim is_permutation(layer, old layer)
  claim every cell: Cell { layer[cell] == (old layer)[@image(cell, mirror)] }

  for cell in 0..field.cell_count {
    // The pairs that have been reached are swapped, and the others are as they were.
    invariant every other: Cell {
      is_swapped = min(other, @image(other, mirror)) < cell
      layer[other] == (old layer)[if is_swapped { @image(other, mirror) } else { other }]
    }

    image = @image(cell, mirror)
    if cell < image { layer.swap(cell, image) }
  }
}

fn Disk.image(self, cell: Cell, mirror: Mirror) -> Cell {
  spec was = @offset(cell)
  spec mirrored = if mirror == :diagonal { (was.1, was.0) } else { (-was.0, was.1) }
  claim @holds(result) == @holds(cell)
  claim @offset(result) == if @holds(cell) { mirrored } else { was }

  if not @holds(cell) { return cell }
  (x, y) = @offset(cell)
  match mirror {
    :diagonal => @cell_at(y, x)
    :upright => @cell_at(-x, y)
  }
}

// ## Smaller turns

type Swap = (Cell, Cell)

spec fn Disk.holds_all(self, swaps: [Swap]) -> Bool {
  every pair in swaps { @holds(pair.0) and @holds(pair.1) }
}

fn Disk.make_swaps(self, edit layer: Layer, swaps: [Swap]) {
  proved require @holds_all(swaps)
  claim is_permutation(layer, old layer)
  claim every cell: Cell { @holds(cell) or layer[cell] == (old layer)[cell] }
  claim every cell: Cell { layer[cell] == (old layer)[before_swaps(cell, swaps)] }

  for (one, other) in swaps { layer.swap(one, other) }
}

// No other angle fits a square grid. So the disk is cut into rings that are one cell wide, and the
// cells of each ring move along it by that share of its length.
fn Disk.swaps_to_turn(self, notches: Int) -> List<Swap> {
  claim @holds_all(result)

  cells = @cells_clockwise()
  var rings = List.filled(@radius + 1, List<Cell>()), swaps = List<Swap>()
  for cell in cells {
    invariant every ring in rings {
      every member in ring { @holds(member) }
    }

    rings[@ring_of(cell)].push(cell)
  }

  for ring in rings {
    invariant @holds_all(swaps)

    places = (F64(ring.size) * F64(notches) / F64(full_turn)).round().to_int_clamped()
    slide(edit swaps, ring, places)
  }

  @smooth(edit swaps, cells, angle_of(notches))
  swaps
}

fn Disk.cells_clockwise(self) -> List<Cell> {
  claim every cell in result { @holds(cell) }

  var cells = List<Cell>()
  for cell in 0..field.cell_count {
    if @holds(cell) { cells.push(cell) }
  }

  cells.sorted_by(cell => @bearing_of(cell).ordered_bits())
}

fn Disk.bearing_of(self, cell: Cell) -> F32 {
  offset = field.middle(cell) - @middle()
  offset.y.atan2(offset.x)
}

fn Disk.ring_of(self, cell: Cell) -> Int {
  (field.middle(cell) - @middle()).length().round().to_int_clamped(0, @radius)
}

// Reversing a ring, and then reversing its two parts, moves everything along it.
fn slide(edit swaps: List<Swap>, ring: [Cell], places: Int) {
  if ring.is_empty() { return }
  cut = places.floor_mod(ring.size)
  reverse_along(edit swaps, ring)
  reverse_along(edit swaps, ring[..cut])
  reverse_along(edit swaps, ring[cut..])
}

fn reverse_along(edit swaps: List<Swap>, path: [Cell]) {
  claim every pair in swaps {
    (old swaps).has(pair) or (path.has(pair.0) and path.has(pair.1))
  }

  for k in 0..path.size / 2 { swaps.push((path[k], path[path.size - 1 - k])) }
}

// A ring's cells aren't evenly spaced, so sliding can leave one nearly four cells from its place,
// which is enough to break a road. So a stray one swaps with its neighbors until it fits.
fn Disk.smooth(self, edit swaps: List<Swap>, cells: [Cell], angle: F32) {
  proved require @holds_all(swaps) and every cell in cells { @holds(cell) }
  claim @holds_all(swaps)

  // Where a smooth turn would leave what each cell now has, measured from the disk's middle.
  var wanted = List.filled(field.cell_count, Vec2.zero())
  turn = direction(angle)
  for cell in cells { wanted[cell] = (field.middle(cell) - @middle()).rotate(turn) }
  for (one, other) in swaps { wanted.swap(one, other) }

  // Each swap lowers the total strain, so this ends.
  var unsettled: List<Cell> = copy cells
  while unsettled.pop() is some(cell) {
    beside = @better_place(cell, wanted) else continue
    wanted.swap(cell, beside)
    swaps.push((cell, beside))
    unsettled.extend([cell, beside])
  }
}

// If what a cell has is over a cell from its place, this finds a swap that suits the pair better.
fn Disk.better_place(self, cell: Cell, wanted: [Vec2]) -> Cell? {
  claim if result is some(beside) { @holds(beside) }

  (x, y) = @offset(cell)
  if strain(wanted[cell], x, y) <= 1 { return none }
  for down in -2..=2 {
    for across in -2..=2 {
      if not @reaches(x + across, y + down) { continue }
      beside = @cell_at(x + across, y + down)
      now = strain(wanted[cell], x, y) + strain(wanted[beside], x + across, y + down)
      swapped = strain(wanted[beside], x, y) + strain(wanted[cell], x + across, y + down)
      if swapped < now - 0.01 { return beside }
    }
  }

  none
}

// This is the fourth power of the distance, so that several small misses beat one large one.
fn strain(wanted: Vec2, x: Int, y: Int) -> F32 {
  (wanted - vec2(F32(x), F32(y))).length_squared().powi(2)
}
