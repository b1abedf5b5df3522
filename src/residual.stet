// The darkness that each pixel is still owed, laid out so that a chord is quick to add up.
//
// A pixel is held as its surplus, which is black less what it's owed, and so only ever grows. That
// nearly always fits in a cell of 16 bits. What doesn't, as at a busy nail, spills into a side
// table.
//
// The cells are in upright strips, eight pixels wide. So a cache line is a tile of eight pixels by
// four, and a chord at any angle uses several cells of each line that it loads.
must only panic explicitly

import masks
import cpu/simd
import cpu/simd512
import ./chord { Chord, Ink, fraction_bits }
import ./picture { Darkness, Picture, Side, black }
import ./ring { Coordinate }

const cell_size = 2
const full = 65_535
const strip_bits = 3
const strip_width = 1 << strip_bits
const row_size = strip_width * cell_size
const tile_bits = 6
const tile_size = 1 << tile_bits
const tile_cells = tile_size / cell_size

const lanes = 16

// Rows are read as 32-bit numbers, so no pixel may be owed less than this.
pub const least_owed = -(1 << 31)

type StripSize = Int where tile_size <= it <= picture.max_side * row_size + tile_size

pub type Residual {
  pub readonly side: Side,
  strip_size: StripSize,

  // These are bytes, and two more than they need to be, since a vector gathers four at a time.
  cells: List<u8>,

  // Where each tile's cells start in `spills`. Tiles that haven't spilled share its first zeros.
  // Both lists are empty until something spills.
  spill_starts: List<u32> = [],
  spills: List<u32> = [],
}
  claim @cells.size == @side.ceil_div(strip_width) * @strip_size + 2
  claim @strip_size >= @side * row_size, @strip_size % tile_size == 0
  claim @spills.is_empty() or @spill_starts.size == @cells.size / tile_size
  claim every start in @spill_starts { start + tile_cells <= @spills.size }

  // Each tile that has spilled has a place of its own, and only a full cell has anything there.
  claim every start in @spill_starts { start % tile_cells == 0 }
  claim @spills.is_empty()
    or @spills.size == (1 + @spill_starts.count(start => start != 0)) * tile_cells
  claim every tile, start in @spill_starts {
    every other in 0..tile { start == 0 or start != @spill_starts[other] }
  }
  claim every at, amount in @spills {
    amount <= if at < tile_cells { 0 } else { black - least_owed - full }
  }
  claim every cell in 0..@spill_starts.size * tile_size {
    if cell % cell_size == 0 and @cells.load_le16(cell) != full {
      @spills[spill_place(@spill_starts, cell)] == 0
    }
  }

// Nothing has been wound yet, so each pixel is owed all of its darkness.
pub simd fn Residual.new(image: Picture) -> Residual {
  claim never panics
  claim result.side == image.side
  claim every y in 0..image.side {
    every x in 0..image.side { result.at(x, y) == image.darkness(y * image.side + x) }
  }

  side = image.side

  // With an odd number of tiles to a strip, a level chord is spread over all of the cache's sets.
  strip_size = ((side * row_size).ceil_div(tile_size) | 1) * tile_size
  var cells = List.filled(side.ceil_div(strip_width) * strip_size + 2, u8(0))
  var row = List.filled(side.round_up(strip_width), Darkness(0))
  for y in 0..side {
    invariant every above in 0..y {
      every x in 0..side {
        cells.load_le16(address(strip_size, x, above)) == black - image.darkness(above * side + x)
      }
    }

    image.read_row(y, edit row[..side])
    fill_row(edit cells, strip_size, y, row)
  }

  Residual { side, strip_size, cells }
}

// Sets the cells of one row of a picture, which has been padded to whole strips.
inline fn fill_row(edit cells: [u8], strip_size: StripSize, y: Coordinate, row: [Darkness]) {
  proved require row.size % strip_width == 0, row.size <= picture.max_side
  proved require cells.size >= row.size / strip_width * strip_size, (y + 1) * row_size <= strip_size
  claim every x in 0..row.size { cells.load_le16(address(strip_size, x, y)) == black - row[x] }
  claim every above in 0..y {
    every x in 0..row.size {
      cell = address(strip_size, x, above)
      cells.load_le16(cell) == (old cells).load_le16(cell)
    }
  }

  for strip in 0..row.size / strip_width {
    fill_cells(
      edit cells,
      address(strip_size, strip * strip_width, y),
      row.chunk(strip, strip_width),
    )
  }
}

// Sets the cells of one row of a strip.
inline fn fill_cells(edit cells: [u8], start: Size, darknesses: [Darkness]) {
  proved require start + row_size <= cells.size, darknesses.size == strip_width
  claim every k in 0..strip_width {
    cells.load_le16(start + k * cell_size) == black - darknesses[k]
  }

  claim every at in 0..cells.size { start <= at < start + row_size or cells[at] == old cells[at] }

  edit filled = cells[start..start + row_size]
  for k in 0..strip_width { filled.store_le16(k * cell_size, black - darknesses[k]) }
}

fn address(strip_size: StripSize, x: Coordinate, y: Coordinate) -> Size {
  (x >> strip_bits) * strip_size + y * row_size + x % strip_width * cell_size
}

proof fn cells_are_apart(
  strip_size: StripSize,
  x: Coordinate,
  y: Coordinate,
  other_x: Coordinate,
  other_y: Coordinate,
) {
  require (max(y, other_y) + 1) * row_size <= strip_size
  claim (x == other_x and y == other_y)
    or (address(strip_size, x, y) - address(strip_size, other_x, other_y)).abs() >= cell_size
}

// Returns what a pixel is owed, which is negative if it has too much.
pub fn Residual.at(self, x: Coordinate, y: Coordinate) -> Int {
  require x < @side, y < @side
  claim never panics
  claim least_owed <= result <= black

  black - @surplus_in(address(@strip_size, x, y))
}

fn Residual.surplus_in(self, cell: Size) -> Int {
  require cell + 4 <= @cells.size

  held = Int(@cells.load_le16(cell))
  held + if held == full and not @spills.is_empty() { @spilled(cell) } else { 0 }
}

fn Residual.spilled(self, cell: Size) -> Int {
  require cell / tile_size < @spill_starts.size

  @spills[spill_place(@spill_starts, cell)]
}

fn spill_place(spill_starts: [u32], cell: Size) -> Size {
  require cell / tile_size < spill_starts.size

  Int(spill_starts[cell / tile_size]) + cell % tile_size / cell_size
}

pub simd fn Residual.read_row(self, y: Coordinate, edit row: [i32]) {
  require y < @side, row.size == @side
  claim every x in 0..@side { row[x] == @at(x, y) }

  whole_strips = @side / strip_width
  for strip in 0..whole_strips {
    start = address(@strip_size, strip * strip_width, y)
    cells = @cells[start..start + row_size]
    edit owed = row.chunk(strip, strip_width)
    for k in 0..strip_width { owed[k] = black - i32(cells.load_le16(k * cell_size)) }
  }

  for x in whole_strips * strip_width..@side { row[x] = i32(@at(x, y)) }
  if @spills.is_empty() { return }
  for x, edit owed in row {
    if owed == black - full { owed = i32(@at(x, y)) }
  }
}

// Where sixteen of a chord's pixels in a row are. Each lane moves sixteen steps at a time. The
// wrapping operators keep overflow tests out of the vector code, and the claims show that nothing
// wraps.
type Walk {
  along: [i32; lanes],   // The part of each address that grows evenly.
  across: [i32; lanes],  // Each position across, with its fraction.
  along_stride: i32,
  across_stride: i32,
  strip_jump: i32,  // How much further the next strip is than one more cell would be.
}

// Whether the first lane is at a step of a chord.
spec fn Walk.is_at(self, line: Chord, strip_size: StripSize, step: Int) -> Bool {
  @strip_jump == strip_size - row_size
    and @along_stride == (if line.is_steep { lanes * row_size } else { 2 * strip_size })
    and @across_stride == lanes * line.slope
    and every k in 0..lanes {
      along = line.along + step + k
      @across[k] == line.start() + (step + k) * line.slope
        and @along[k]
          == if line.is_steep {
            along * row_size
          } else {
            along * cell_size + along / strip_width * (strip_size - row_size)
          }
    }
}

spec fn cell_of(line: Chord, strip_size: StripSize, step: Int) -> Int {
  if not (0 <= step <= line.steps) { return 0 }
  point = line.point(step)
  address(strip_size, point.x, point.y)
}

inline fn Walk.new(line: Chord, is_steep: Bool, strip_size: StripSize) -> Walk {
  proved require is_steep == line.is_steep
  claim result.is_at(line, strip_size, 0)

  strip_jump = i32(strip_size - row_size)
  var along = [i32(0); lanes], across = [i32(0); lanes]
  for k in 0..lanes {
    position = i32(line.along) +% i32(k)
    along[k] = if is_steep { position *% row_size } else { column_address(position, strip_jump) }
  }

  for k in 0..lanes { across[k] = i32(line.start()) +% i32(k) *% i32(line.slope) }
  along_stride = i32(if is_steep { lanes * row_size } else { lanes / strip_width * strip_size })
  Walk { along, across, along_stride, across_stride: i32(lanes * line.slope), strip_jump }
}

inline fn column_address(x: i32, strip_jump: i32) -> i32 {
  x *% cell_size +% (x >> strip_bits) *% strip_jump
}

// Returns the next sixteen addresses. The last three parameters only matter to the proof.
inline fn Walk.next(
  edit self,
  is_steep: Bool,
  line: Chord,
  strip_size: StripSize,
  step: Int,
) -> [i32; lanes] {
  proved require is_steep == line.is_steep,
    0 <= step <= line.steps + 1,
    @is_at(line, strip_size, step)
  claim @is_at(line, strip_size, step + lanes)
  claim every k in 0..lanes {
    if step + k <= line.steps { result[k] == cell_of(line, strip_size, step + k) }
  }

  var cells = [i32(0); lanes]
  for k in 0..lanes {
    position = @across[k] >> fraction_bits
    offset = if is_steep { column_address(position, @strip_jump) } else { position *% row_size }
    cells[k] = @along[k] +% offset
  }

  for k in 0..lanes { @along[k] = @along[k] +% @along_stride }
  for k in 0..lanes { @across[k] = @across[k] +% @across_stride }
  cells
}

// Adds up what a chord's pixels are owed. Nearly all of a plan's time is spent here, so each of
// the four cases gets a loop of its own.
pub simd fn Residual.sum(self, line: Chord) -> Int {
  require line.side == @side
  claim never panics
  claim result == @plain_sum(line, line.steps + 1)

  simd.enable_gathers()
  simd512.enable()
  surplus = if @spills.is_empty() {
    if line.is_steep { @surplus(line, true, false) } else { @surplus(line, false, false) }
  } else {
    if line.is_steep { @surplus(line, true, true) } else { @surplus(line, false, true) }
  }

  black * (line.steps + 1) - surplus
}

inline fn Residual.surplus(self, line: Chord, is_steep: Bool, has_spills: Bool) -> Int {
  proved require line.side == @side, is_steep == line.is_steep
  proved require has_spills == not @spills.is_empty()
  claim result == black * (line.steps + 1) - @plain_sum(line, line.steps + 1)

  var walk = Walk(line, is_steep, @strip_size), totals = [u32(0); lanes], spilled = 0
  passes = (line.steps + 1) / lanes
  for pass in 0..passes {
    // This is why the walk's wrapping operators never wrap.
    invariant walk.is_at(line, @strip_size, pass * lanes)
    invariant every k in 0..lanes { totals[k] <= pass * full }
    invariant lane_total(totals) + spilled == black * pass * lanes - @plain_sum(line, pass * lanes)

    cells = walk.next(is_steep, line, @strip_size, pass * lanes)
    spilled += @add_cells(cells, lanes, has_spills, edit totals, line, pass * lanes)
  }

  cells = walk.next(is_steep, line, @strip_size, passes * lanes)
  left = (line.steps + 1) % lanes
  spilled += @add_cells(cells, left, has_spills, edit totals, line, passes * lanes)

  var total = u32(0)
  for k in 0..lanes { total = total +% totals[k] }
  Int(total) + spilled
}

// Adds the first `count` of some cells to their lanes' totals, and returns what they've spilled.
// They're a chord's cells from a step on, which only matters to the proof.
inline fn Residual.add_cells(
  self,
  cells: [i32; lanes],
  count: Int,
  has_spills: Bool,
  edit totals: [u32; lanes],
  line: Chord,
  step: Int,
) -> Int {
  proved require line.side == @side, has_spills == not @spills.is_empty()
  proved require 0 <= count <= lanes, 0 <= step <= line.steps + 1 - count
  proved require every k in 0..lanes { totals[k] <= 1 << 30 }
  proved require every k in 0..lanes {
    if k < count { cells[k] == cell_of(line, @strip_size, step + k) }
  }

  claim every k in 0..lanes { totals[k] <= old totals[k] + full }
  claim 0 <= result <= lanes * (1 << 32)
  claim lane_total(totals) - lane_total(old totals) + result
    == black * count - (@plain_sum(line, step + count) - @plain_sum(line, step))

  // The other lanes read the first cell, and then drop it.
  var at = [i32(0); lanes], amounts = [u32(0); lanes], spilled = 0
  for k in 0..lanes {
    at[k] = if i32(k) < i32(count) { cells[k] } else { 0 }
  }

  var found = @gather(at)
  for k in 0..lanes {
    found[k] = if i32(k) < i32(count) { found[k] } else { 0 }
  }

  for k in 0..lanes { totals[k] = totals[k] +% found[k] }
  if has_spills and has_full(found) {
    amounts = @gather_spills(at)
    for k in 0..lanes {
      amounts[k] = if found[k] == full { amounts[k] } else { 0 }
    }

    spilled = add_lanes(amounts)
  }

  prove spilled == lane_total(amounts)
  prove every k in 0..lanes {
    if k < count {
      Int(found[k]) + amounts[k] == @surplus_in(cells[k])
    } else {
      found[k] == 0 and amounts[k] == 0
    }
  }

  prove every k in 0..lanes {
    @plain_sum(line, step + min(k + 1, count)) + found[k] + amounts[k]
      == @plain_sum(line, step + min(k, count)) + if k < count { black } else { 0 }
  }

  spilled
}

inline fn Residual.gather(self, cells: [i32; lanes]) -> [u32; lanes] {
  proved require every k in 0..lanes { 0 <= cells[k] <= @cells.size - 4 }
  claim every k in 0..lanes { result[k] == @cells.load_le16(cells[k]) }

  var found = [u32(0); lanes]
  for k in 0..lanes { found[k] = @cells.load_le32(cells[k]) & full }
  found
}

inline fn has_full(found: [u32; lanes]) -> Bool {
  claim result or every k in 0..lanes { found[k] != full }

  masks.bitmask_x16(k => found[k] == full) != 0
}

inline fn Residual.gather_spills(self, cells: [i32; lanes]) -> [u32; lanes] {
  proved require not @spills.is_empty()
  proved require every k in 0..lanes { 0 <= cells[k] <= @cells.size - 4 }
  claim every k in 0..lanes { result[k] == @spilled(cells[k]) }

  var places = [u32(0); lanes], amounts = [u32(0); lanes]
  for k in 0..lanes { places[k] = @spill_starts[cells[k] >> tile_bits] }
  for k in 0..lanes { places[k] += u32(cells[k] & (tile_size - 1)) / cell_size }
  for k in 0..lanes { amounts[k] = @spills[places[k]] }
  amounts
}

inline fn add_lanes(xs: [u32; lanes]) -> Int {
  claim result == lane_total(xs)

  var total = 0
  for k in 0..lanes { total += Int(xs[k]) }
  total
}

spec fn lane_total(xs: [u32; lanes]) -> Int {
  four_lanes(xs, 0) + four_lanes(xs, 4) + four_lanes(xs, 8) + four_lanes(xs, 12)
}

spec fn four_lanes(xs: [u32; lanes], k: Int) -> Int {
  require 0 <= k <= lanes - 4

  Int(xs[k]) + xs[k + 1] + xs[k + 2] + xs[k + 3]
}

// Adds up what a chord's first `count` pixels are owed.
pub spec fn Residual.plain_sum(self, line: Chord, count: Int) -> Int {
  claim least_owed * max(count, 0) <= result <= black * max(count, 0)

  if count <= 0 or count > line.steps + 1 or line.side != @side { return 0 }
  point = line.point(count - 1)
  @plain_sum(line, count - 1) + @at(point.x, point.y)
}

pub simd fn Residual.subtract(edit self, line: Chord) {
  require line.side == @side
  proved require every y in 0..@side {
    every x in 0..@side { @at(x, y) - line.ink >= least_owed }
  }

  claim never panics
  claim @side == old @side
  claim every y in 0..@side {
    every x in 0..@side { @at(x, y) == (old self).at(x, y) - line.ink_on(x, y) }
  }

  var walk = Walk(line, line.is_steep, @strip_size)
  for pass in 0..line.steps / lanes + 1 {
    invariant @has_subtracted(old self, line, pass * lanes)

    start = pass * lanes
    cells = if line.is_steep {
      walk.next(true, line, @strip_size, start)
    } else {
      walk.next(false, line, @strip_size, start)
    }

    for k in 0..min(line.steps + 1 - start, lanes) {
      invariant @has_subtracted(old self, line, start + k)

      @subtract_step(cells[k], line, start + k)
    }
  }
}

// Whether this is another residual, less a chord's first `count` pixels.
spec fn Residual.has_subtracted(self, before: Residual, line: Chord, count: Int) -> Bool {
  @side == before.side and every y in 0..@side {
    every x in 0..@side {
      @at(x, y) == before.at(x, y) - if line.step_on(x, y) < count { line.ink_on(x, y) } else { 0 }
    }
  }
}

// Subtracts one pixel of a chord, given its cell. The step only matters to the proof.
inline fn Residual.subtract_step(edit self, cell: Size, line: Chord, step: Int) {
  proved require line.side == @side,
    0 <= step <= line.steps,
    cell == cell_of(line, @strip_size, step)
  proved require @at(line.point(step).x, line.point(step).y) - line.ink >= least_owed
  claim every y in 0..@side {
    every x in 0..@side {
      @at(x, y)
        == (old self).at(x, y) - if line.step_on(x, y) == step { line.ink_on(x, y) } else { 0 }
    }
  }

  spec point = line.point(step)
  prove every y in 0..@side {
    every x in 0..@side {
      (address(@strip_size, x, y) == cell) == (x == point.x and y == point.y)
    }
  } by {
    cells_are_apart(@strip_size, x, y, point.x, point.y)
  }

  @add_surplus(cell, line.ink)
}

spec fn Residual.is_cell(self, cell: Int) -> Bool {
  0 <= cell <= @cells.size - 4 and cell % cell_size == 0
}

inline fn Residual.add_surplus(edit self, cell: Size, ink: Ink) {
  proved require @is_cell(cell), @surplus_in(cell) + ink <= black - least_owed
  claim @cells.size == old @cells.size
  claim every other in 0..@cells.size {
    if @is_cell(other) {
      @surplus_in(other) == (old self).surplus_in(other) + if other == cell { ink } else { 0 }
    }
  }

  surplus = Int(@cells.load_le16(cell)) + ink
  if surplus <= full { @cells.store_le16(cell, u16(surplus)) } else { @spill(cell, surplus) }
}

// Fills a cell, and adds the rest of a surplus to what it's spilled.
inline fn Residual.spill(edit self, cell: Size, surplus: Int) {
  spec added = surplus - old @cells.load_le16(cell)
  proved require @is_cell(cell), surplus > full, @surplus_in(cell) + added <= black - least_owed
  claim @cells.size == old @cells.size
  claim every other in 0..@cells.size {
    if @is_cell(other) {
      @surplus_in(other) == (old self).surplus_in(other) + if other == cell { added } else { 0 }
    }
  }

  tile = cell / tile_size
  if @spills.is_empty() or @spill_starts[tile] == 0 { @add_spill_tile(tile) }
  @cells.store_le16(cell, full)
  @spills[spill_place(@spill_starts, cell)] += u32(surplus - full)
}

fn Residual.add_spill_tile(edit self, tile: Size) {
  proved require tile < @cells.size / tile_size, @spills.is_empty() or @spill_starts[tile] == 0
  claim not @spills.is_empty(), @spill_starts[tile] != 0
  claim every cell in 0..@cells.size {
    if @is_cell(cell) { @surplus_in(cell) == (old self).surplus_in(cell) }
  }

  if @spills.is_empty() {
    @spill_starts = List.filled(@cells.size / tile_size, 0)
    @spills.grow_by(tile_cells, 0)
  }

  @spill_starts[tile] = u32(@spills.size)
  @spills.grow_by(tile_cells, 0)
}
