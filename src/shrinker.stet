// Makes one version of an image from its rows, and keeps none of them.
//
// Along an axis, a source pixel is `count` units long and an output pixel is `length` units long.
// Every edge then falls on a whole unit, so nothing is rounded before the final average.
import ./geometry { Axis, Plan, Position }
import ./pixel { Sums, pixel_at, pixel_size }

pub type Shrinker {
  pub readonly plan: Plan,
  pub readonly rows_taken: Position = 0,
  pub readonly rows_given: Position = 0,
  sums: List<Sums>,  // what has arrived of the area under each pixel of the next output row
}
  // One row of sums is all that's kept, however tall the image is.
  claim @sums.size == @plan.across.count
  // Exactly those rows have been given whose whole area has arrived.
  claim @rows_given * @plan.down.length <= reach(@plan.down, @rows_taken)
  claim reach(@plan.down, @rows_taken) < (@rows_given + 1) * @plan.down.length
  // By the end of the source, that's every row that was promised.
  claim @rows_given <= @plan.output().height
  claim if @rows_taken == @plan.source.height { @rows_given == @plan.output().height }

// How many units of the crop the first `pixels` source pixels cover.
spec fn reach(axis: Axis, pixels: Int) -> Int {
  min(max(pixels - axis.start, 0), axis.length) * axis.count
}

pub data Row { index: Position, bytes: List<u8> }

pub fn Shrinker.new(plan: Plan) -> Shrinker {
  claim result.plan == plan and result.rows_taken == 0 and result.rows_given == 0

  Shrinker { plan, sums: List.filled(plan.across.count, Sums {}) }
}

// Takes the next source row, and returns the output row that it finishes, if there is one. It can't
// finish two, because nothing is enlarged.
pub fn Shrinker.add_row(edit self, row: [u8]) -> Row? {
  require row.size == @plan.source.width * pixel_size, @rows_taken < @plan.source.height
  claim @plan == old @plan and @rows_taken == old @rows_taken + 1
  claim @rows_given == old @rows_given + if result is none { 0 } else { 1 }
  claim if result is some(finished) {
    finished.index == old @rows_given and finished.bytes.size == 4 * @plan.output().width
  }

  down = @plan.down
  y = @rows_taken - down.start
  @rows_taken += 1
  if not (0 <= y < down.length) { return none }

  // How far it is from the top of this source row to the bottom of the output row.
  remaining = (@rows_given + 1) * down.length - y * down.count
  if remaining > down.count {
    for x, edit sums in @sums { sums.add(strip(row, @plan.across, x), down.count) }
    return none
  }

  // Any part of this source row that's below that edge begins the next output row.
  var bytes = List<u8>()
  bytes.reserve(@sums.size * pixel_size)
  for x, edit sums in @sums {
    under = strip(row, @plan.across, x)
    sums.add(under, remaining)
    bytes.extend(sums.average().bytes())
    sums = Sums {}
    sums.add(under, down.count - remaining)
  }

  @rows_given += 1
  Row { index: @rows_given - 1, bytes }
}

// Adds up the part of a source row that lies under output column `x`.
fn strip(row: [u8], across: Axis, x: Int) -> Sums {
  left = x * across.length
  right = left + across.length
  first = across.start + left / across.count
  last = across.start + right / across.count

  var sums = Sums {}
  sums.add(Sums.of(pixel_at(row, first)), across.count - left % across.count)
  sums.add(whole_pixels(row, first + 1, last), across.count)

  // If the edge falls between two pixels, `last` may be past the end of the row.
  if right % across.count > 0 { sums.add(Sums.of(pixel_at(row, last)), right % across.count) }
  sums
}

fn whole_pixels(row: [u8], from: Position, to: Position) -> Sums {
  var sums = Sums {}
  for column in from..to { sums.add(Sums.of(pixel_at(row, column)), 1) }
  sums
}
