// Makes one version of an image from its rows, and keeps none of them.
//
// Along an axis, a source pixel is `count` units long and an output pixel is `length` units long.
// Every edge then falls on a whole unit, so nothing is rounded before the final average.
part proofs/shrinker

import ./geometry { Axis, Plan, Position, Side }
import ./ideal {
  Color, Quantity, amount, color_at, ideal_color, is_ideal_pixel, is_ideal_row, overlap, row_total,
  total,
}
import ./pixel { Sums, pixel_at, pixel_size }

pub type Shrinker {
  pub readonly plan: Plan,
  pub readonly rows_taken: Position = 0,
  pub readonly rows_given: Position = 0,
  sums: List<Sums>,  // what has arrived of the area under each pixel of the next output row
  pub readonly seen: ProofOnly<List<List<u8>>> = proof_only([]),  // the source rows so far
}
  claim @seen.size == @rows_taken
  claim if @rows_given < @plan.down.count {
    every x, sums in @sums { holds_totals(sums, @seen, @plan, x, @rows_given) }
  }

  // One row of sums is all that's kept, however tall the image is.
  claim @sums.size == @plan.across.count
  // Exactly those rows have been given whose whole area has arrived.
  claim @rows_given * @plan.down.length <= reach(@plan.down, @rows_taken)
  claim reach(@plan.down, @rows_taken) < (@rows_given + 1) * @plan.down.length
  // By the end of the source, that's every row that was promised.
  claim @rows_given <= @plan.output().height
  claim if @rows_taken == @plan.source.height { @rows_given == @plan.output().height }

spec fn holds_totals(sums: Sums, rows: [List<u8>], plan: Plan, x: Int, y: Int) -> Bool {
  every quantity: Quantity { sums.get(quantity) == total(rows, plan, x, y, quantity) }
}

// How many units of the crop the first `pixels` source pixels cover.
spec fn reach(axis: Axis, pixels: Int) -> Int {
  min(max(pixels - axis.start, 0), axis.length) * axis.count
}

pub data Row { index: Position, bytes: List<u8> }

pub fn Shrinker.new(plan: Plan) -> Shrinker {
  claim result.plan == plan and result.rows_taken == 0 and result.rows_given == 0

  Shrinker { plan, sums: List.filled(plan.across.count, Sums()) }
}

// Takes the next source row, and returns the output row that it finishes, if there is one. It can't
// finish two, because nothing is enlarged.
pub fn Shrinker.add_row(edit self, row: [u8]) -> Row? {
  require row.size == @plan.source.width * pixel_size, @rows_taken < @plan.source.height
  claim never panics
  claim @plan == old @plan and @rows_taken == old @rows_taken + 1
  claim @rows_given == old @rows_given + if result is none { 0 } else { 1 }
  claim if result is some(finished) {
    finished.index == old @rows_given and finished.bytes.size == 4 * @plan.output().width
  }

  claim @seen == old @seen + [row]
  claim if result is some(finished) { is_ideal_row(finished.bytes, @seen, @plan, finished.index) }

  plan = @plan
  down = plan.down
  y = @rows_given
  in_crop = @rows_taken - down.start
  spec earlier = @seen
  spec before = @sums
  @rows_taken += 1
  @seen = proof_only(@seen + [row])
  prove every x: Int, quantity: Quantity {
    total(@seen, plan, x, y, quantity)
      == total(earlier, plan, x, y, quantity)
        + overlap(down, y, earlier.size) * row_total(
          row, plan.source.width, plan.across, x, quantity,
        )
  } by {
    one_more_row(earlier, row, plan, x, y, quantity)
  }

  if not (0 <= in_crop < down.length) {
    prove if y < down.count { overlap(down, y, earlier.size) == 0 }
    return none
  }

  // How far it is from the top of this source row to the bottom of the output row.
  remaining = (y + 1) * down.length - in_crop * down.count
  prove y < down.count
  prove overlap(down, y, earlier.size) == min(remaining, down.count)
  if remaining > down.count {
    for x, edit sums in @sums {
      invariant every done in 0..x { holds_totals(@sums[done], @seen, plan, done, y) }
      invariant every later in x..before.size { @sums[later] == before[later] }

      prove holds_totals(sums, earlier, plan, x, y)
      proof total_area(earlier, plan, x, y)
      prove sums.area <= plan.across.length * down.length
      sums.add(strip(row, plan, x), down.count)
      prove holds_totals(sums, @seen, plan, x, y)
    }

    return none
  }

  // Any part of this source row that's below that edge begins the next output row.
  prove overlap(down, y + 1, earlier.size) == down.count - remaining
  prove covered(down, y, @seen.size) == down.length
  var bytes = List<u8>()
  bytes.reserve(@sums.size * pixel_size)
  for x, edit sums in @sums {
    invariant bytes.size == 4 * x
    invariant every done in 0..x { is_ideal_pixel(bytes, @seen, plan, done, y) }
    invariant every done in 0..x { holds_totals(@sums[done], @seen, plan, done, y + 1) }
    invariant every later in x..before.size { @sums[later] == before[later] }

    prove holds_totals(sums, earlier, plan, x, y)
    proof total_area(earlier, plan, x, y)
    prove sums.area <= plan.across.length * down.length
    under = strip(row, plan, x)
    sums.add(under, remaining)
    prove holds_totals(sums, @seen, plan, x, y)
    proof total_area(@seen, plan, x, y)
    average = sums.average()
    bytes.extend(average.bytes())
    prove every color: Color { color_at(bytes, x, color) == average.color(color) } by {
      cases color
    }

    prove every color: Color {
      average.color(color) == ideal_color(@seen, plan, x, y, color)
    }

    prove is_ideal_pixel(bytes, @seen, plan, x, y)
    sums = Sums()
    sums.add(under, down.count - remaining)
    prove every quantity: Quantity {
      sums.get(quantity) == total(@seen, plan, x, y + 1, quantity)
    } by {
      nothing_before_its_top(earlier, plan, x, y + 1, quantity)
      one_more_row(earlier, row, plan, x, y + 1, quantity)
    }
  }

  @rows_given += 1
  Row { index: y, bytes }
}

// The source pixels in which an output pixel begins and ends, and how many units of each it covers.
data Edges { first: Position, first_share: Side, last: Position, last_share: Position }

spec fn are_edges(edges: Edges, axis: Axis, output: Int) -> Bool {
  edges.first < edges.last
    and edges.first_share <= axis.count
    and edges.last_share < axis.count
    and (edges.first + 1 - axis.start) * axis.count - edges.first_share == output * axis.length
    and (edges.last - axis.start) * axis.count + edges.last_share == (output + 1) * axis.length
}

fn edges_of(axis: Axis, output: Position) -> Edges {
  proved require output < axis.count
  claim never panics
  claim are_edges(result, axis, output)
  claim result.last + min(result.last_share, 1) <= axis.start + axis.length

  from = output * axis.length
  to = from + axis.length
  Edges {
    first: axis.start + from / axis.count,
    first_share: axis.count - from % axis.count,
    last: axis.start + to / axis.count,
    last_share: to % axis.count,
  }
}

// Adds up the part of a source row that lies under output column `x`.
fn strip(row: [u8], plan: Plan, x: Position) -> Sums {
  proved require x < plan.across.count, row.size == plan.source.width * pixel_size
  claim never panics
  claim result.area == plan.across.length
  claim every quantity: Quantity {
    result.get(quantity) == row_total(row, plan.source.width, plan.across, x, quantity)
  }

  edges = edges_of(plan.across, x)
  var sums = Sums()
  sums.add(Sums.of(pixel_at(row, edges.first)), edges.first_share)
  sums.add(whole_pixels(row, edges.first + 1, edges.last), plan.across.count)

  // If the edge falls between two pixels, `last` may be past the end of the row.
  if edges.last_share > 0 {
    sums.add(Sums.of(pixel_at(row, edges.last)), edges.last_share)
  }

  prove every quantity: Quantity {
    sums.get(quantity) == row_total(row, plan.source.width, plan.across, x, quantity)
  } by {
    row_total_in_pieces(row, plan.source.width, plan.across, x, edges, quantity)
  }

  sums
}

fn whole_pixels(row: [u8], from: Position, to: Position) -> Sums {
  proved require to * pixel_size <= row.size
  claim never panics
  claim result.area == max(to - from, 0)
  claim every quantity: Quantity { result.get(quantity) == run_total(row, from, to, quantity) }

  var sums = Sums()
  for column in from..to {
    invariant sums.area == column - from
    invariant every quantity: Quantity {
      sums.get(quantity) == run_total(row, from, column, quantity)
    }

    sums.add(Sums.of(pixel_at(row, column)), 1)
  }

  sums
}
