// The darkness that each pixel is still owed, laid out so that a chord is quick to add up.
//
// A pixel is held as its surplus, which is black less what it's owed, and so only ever grows. That
// nearly always fits in a cell of 16 bits. What doesn't, as at a busy nail, spills into a side
// table.
//
// The cells are in upright strips, eight pixels wide. So a cache line is a tile of eight pixels by
// four, and a chord at any angle uses several cells of each line that it loads.
import hint
import masks
import cpu/simd
import cpu/simd512
import ./chord { Chord, fraction_bits }
import ./picture { Darkness, Picture, Side, black }
import ./ring { Coordinate }

const cell_size = 2
const full = 65_535
const strip_bits = 3
const strip_width = 1 << strip_bits
const row_size = strip_width * cell_size
const tile_bits = 6
const tile_size = 1 << tile_bits
const tile_cells = tile_size / cell_size

const lanes = 16

type StripSize = Int where tile_size <= it <= picture.max_side * row_size + tile_size

pub type Residual {
  pub readonly side: Side,
  strip_size: StripSize,

  // These are bytes, and two more than they need to be, since a vector gathers four at a time.
  cells: List<u8>,

  // Where each tile's cells start in `spills`. Tiles that haven't spilled share its first zeros.
  // Both lists are empty until something spills.
  spill_starts: List<u32> = [],
  spills: List<u32> = [],
}
  claim @cells.size == @side.ceil_div(strip_width) * @strip_size + 2
  claim @strip_size >= @side * row_size

// Nothing has been wound yet, so each pixel is owed all of its darkness.
pub simd fn Residual.new(image: Picture) -> Residual {
  side = image.side

  // With an odd number of tiles to a strip, a level chord is spread over all of the cache's sets.
  strip_size = ((side * row_size).ceil_div(tile_size) | 1) * tile_size
  var cells = List.filled(side.ceil_div(strip_width) * strip_size + 2, u8(0))
  var row = List.filled(side.round_up(strip_width), Darkness(0))
  for y in 0..side {
    image.read_row(y, edit row[..side])
    for strip in 0..row.size / strip_width {
      start = address(strip_size, strip * strip_width, y)
      edit filled = cells[start..start + row_size]
      darknesses = row.chunk(strip, strip_width)
      for k in 0..strip_width { filled.store_le16(k * cell_size, black - darknesses[k]) }
    }
  }

  Residual { side, strip_size, cells }
}

fn address(strip_size: StripSize, x: Coordinate, y: Coordinate) -> Int {
  (x >> strip_bits) * strip_size + y * row_size + x % strip_width * cell_size
}

// Returns what a pixel is owed, which is negative if it has too much.
pub fn Residual.at(self, x: Coordinate, y: Coordinate) -> Int {
  require x < @side, y < @side

  cell = address(@strip_size, x, y)
  held = Int(@cells.load_le16(cell))
  black - held - if held == full and not @spills.is_empty() { @spilled(cell) } else { 0 }
}

fn Residual.spilled(self, cell: Size) -> Int {
  @spills[Int(@spill_starts[cell / tile_size]) + cell % tile_size / cell_size]
}

pub simd fn Residual.read_row(self, y: Coordinate, edit row: [i32]) {
  require y < @side, row.size == @side
  claim every x in 0..@side { row[x] == @at(x, y) }

  whole_strips = @side / strip_width
  for strip in 0..whole_strips {
    start = address(@strip_size, strip * strip_width, y)
    cells = @cells[start..start + row_size]
    edit owed = row.chunk(strip, strip_width)
    for k in 0..strip_width { owed[k] = black - i32(cells.load_le16(k * cell_size)) }
  }

  for x in whole_strips * strip_width..@side { row[x] = i32(@at(x, y)) }
  if @spills.is_empty() { return }
  for x, edit owed in row {
    if owed == black - full { owed = i32(@at(x, y)) }
  }
}

// Where sixteen of a chord's pixels in a row are. Each lane moves sixteen steps at a time. A lane
// never gets more than a few steps past the end of its chord, so nothing here wraps, and the
// wrapping operators only keep overflow tests out of the vector code.
type Walk {
  along: [i32; lanes],   // The part of each address that grows evenly.
  across: [i32; lanes],  // Each position across, with its fraction.
  along_stride: i32,
  across_stride: i32,
  strip_jump: i32,  // How much further the next strip is than one more cell would be.
}

inline fn Walk.new(line: Chord, is_steep: Bool, strip_size: StripSize) -> Walk {
  strip_jump = i32(strip_size - row_size)
  var along = [i32(0); lanes], across = [i32(0); lanes]
  for k in 0..lanes {
    position = i32(line.along) +% i32(k)
    along[k] = if is_steep { position *% row_size } else { column_address(position, strip_jump) }
  }

  for k in 0..lanes { across[k] = i32(line.start()) +% i32(k) *% i32(line.slope) }
  along_stride = i32(if is_steep { lanes * row_size } else { lanes / strip_width * strip_size })
  Walk { along, across, along_stride, across_stride: i32(lanes * line.slope), strip_jump }
}

inline fn column_address(x: i32, strip_jump: i32) -> i32 {
  x *% cell_size +% (x >> strip_bits) *% strip_jump
}

// Returns the next sixteen addresses.
inline fn Walk.next(edit self, is_steep: Bool) -> [i32; lanes] {
  var cells = [i32(0); lanes]
  for k in 0..lanes {
    position = @across[k] >> fraction_bits
    offset = if is_steep { column_address(position, @strip_jump) } else { position *% row_size }
    cells[k] = @along[k] +% offset
  }

  for k in 0..lanes { @along[k] = @along[k] +% @along_stride }
  for k in 0..lanes { @across[k] = @across[k] +% @across_stride }
  cells
}

// Adds up what a chord's pixels are owed. Nearly all of a plan's time is spent here, so each of
// the four cases gets a loop of its own.
pub simd fn Residual.sum(self, line: Chord) -> Int {
  require line.side == @side
  tested claim result == @plain_sum(line, line.steps + 1)

  simd.enable_gathers()
  simd512.enable()
  surplus = if @spills.is_empty() {
    if line.is_steep { @surplus(line, true, false) } else { @surplus(line, false, false) }
  } else {
    if line.is_steep { @surplus(line, true, true) } else { @surplus(line, false, true) }
  }

  black * (line.steps + 1) - surplus
}

inline fn Residual.surplus(self, line: Chord, is_steep: Bool, has_spills: Bool) -> Int {
  var walk = Walk(line, is_steep, @strip_size), totals = [u32(0); lanes], spilled = 0
  for _ in 0..(line.steps + 1) / lanes {
    cells = walk.next(is_steep)
    found = @gather(cells)
    for k in 0..lanes { totals[k] = totals[k] +% found[k] }
    if has_spills { spilled += @spilled_from(cells, found) }
  }

  // Lanes that are past the end read the first cell, and then drop it.
  left = i32((line.steps + 1) % lanes)
  var cells = walk.next(is_steep)
  for k in 0..lanes {
    cells[k] = if i32(k) < left { cells[k] } else { 0 }
  }

  var found = @gather(cells)
  for k in 0..lanes {
    found[k] = if i32(k) < left { found[k] } else { 0 }
  }

  if has_spills { spilled += @spilled_from(cells, found) }

  var total = u32(0)
  for k in 0..lanes { total = total +% totals[k] +% found[k] }
  Int(total) + spilled
}

inline fn Residual.gather(self, cells: [i32; lanes]) -> [u32; lanes] {
  var found = [u32(0); lanes]
  for k in 0..lanes { found[k] = @cells.load_le32(cells[k]) & full }
  found
}

// Adds up what's spilled from those of some cells that were found to be full.
inline fn Residual.spilled_from(self, cells: [i32; lanes], found: [u32; lanes]) -> Int {
  if masks.bitmask_x16(k => found[k] == full) == 0 { return 0 }

  var places = [u32(0); lanes], amounts = [u32(0); lanes], total = 0
  for k in 0..lanes { places[k] = @spill_starts[cells[k] >> tile_bits] }
  for k in 0..lanes {
    places[k] = places[k] +% u32.wrap(cells[k] & (tile_size - 1)) / cell_size
  }

  for k in 0..lanes { amounts[k] = @spills[places[k]] }
  for k in 0..lanes {
    total += Int(if found[k] == full { amounts[k] } else { 0 })
  }

  total
}

// Adds up what a chord's first `count` pixels are owed.
spec fn Residual.plain_sum(self, line: Chord, count: Int) -> Int {
  if count <= 0 or count > line.steps + 1 or line.side != @side { return 0 }
  pixel = line.pixel(count - 1)
  @plain_sum(line, count - 1) + @at(pixel % @side, pixel / @side)
}

pub simd fn Residual.subtract(edit self, line: Chord) {
  require line.side == @side

  var walk = Walk(line, line.is_steep, @strip_size)
  for start in 0..line.steps + 1 by lanes {
    cells = if line.is_steep { walk.next(true) } else { walk.next(false) }
    for cell in cells[..min(line.steps + 1 - start, lanes)] {
      surplus = Int(@cells.load_le16(cell)) + line.ink
      if surplus <= full { @cells.store_le16(cell, u16(surplus)) } else { @spill(cell, surplus) }
    }
  }
}

// Fills a cell, and adds the rest of a surplus to what it's spilled.
inline fn Residual.spill(edit self, cell: Size, surplus: Int) {
  tile = cell / tile_size
  if @spills.is_empty() or @spill_starts[tile] == 0 { @add_spill_tile(tile) }
  @cells.store_le16(cell, full)
  @spills[Int(@spill_starts[tile]) + cell % tile_size / cell_size] += u32(surplus - full)
}

fn Residual.add_spill_tile(edit self, tile: Size) {
  hint.no_inline()
  if @spills.is_empty() {
    @spill_starts = List.filled(@cells.size / tile_size, 0)
    @spills.grow_by(tile_cells, 0)
  }

  @spill_starts[tile] = u32(@spills.size)
  @spills.grow_by(tile_cells, 0)
}
