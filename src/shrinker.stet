// Makes one version's picture from an image's rows, and keeps none of them. Distances are in the
// units that strip.stet describes.
part proofs/shrinker

import ./formats { Conversion, Format }
import ./geometry { Axis, Plan, Position, max_side }
import ./ideal {
  Quantity, bytes_per_pixel, is_ideal_pixel, is_ideal_row, overlap, row_total, total,
}
import ./pixel { Sums }
import ./strip { holds_row_totals, sums_under }
import ./totals { Totals }

// Source rows that claims can speak of, though they're never stored.
pub type History = ProofOnly<List<List<u8>>>

pub type Shrinker {
  pub readonly plan: Plan,
  pub readonly conversion: Conversion,
  pub readonly rows_taken: Position = 0,
  pub readonly rows_given: Position = 0,
  totals: List<Totals>,  // what has arrived of the area under each pixel of the next picture row
  pub readonly seen: History = proof_only([]),  // the source rows so far
}
  claim @seen.size == @rows_taken and @rows_taken <= @plan.source.height
  claim if @rows_given < @plan.down.count {
    all_hold_totals(@totals, @seen, @conversion.from, @plan, @rows_given)
  }
  // One row of totals is all that's kept, however tall the image is.
  claim @totals.size == @plan.across.count
  // Exactly those rows have been given whose whole area has arrived.
  claim @rows_given * @plan.down.length <= reach(@plan.down, @rows_taken)
  claim reach(@plan.down, @rows_taken) < (@rows_given + 1) * @plan.down.length
  // By the end of the source, that's every row of the picture.
  claim @rows_given <= @plan.down.count
  claim if @rows_taken == @plan.source.height { @rows_given == @plan.down.count }

spec fn all_hold_totals(
  totals: [Totals],
  rows: [List<u8>],
  format: Format,
  plan: Plan,
  y: Int,
) -> Bool {
  totals.size == plan.across.count
    and every x in 0..totals.size { holds_totals(totals[x], rows, format, plan, x, y) }
}

spec fn holds_totals(
  totals: Totals,
  rows: [List<u8>],
  format: Format,
  plan: Plan,
  x: Int,
  y: Int,
) -> Bool {
  every quantity: Quantity {
    if totals.keeps(quantity) {
      totals.get(quantity) == total(rows, format, plan, x, y, quantity)
    }
  }
}

// How many units of the crop the first `pixels` source pixels cover.
spec fn reach(axis: Axis, pixels: Int) -> Int {
  min(max(pixels - axis.start, 0), axis.length) * axis.count
}

pub data Row { index: Position, bytes: List<u8> }

pub fn Shrinker.new(plan: Plan, conversion: Conversion) -> Shrinker {
  claim result.plan == plan and result.conversion == conversion
  claim result.rows_taken == 0 and result.rows_given == 0

  Shrinker { plan, conversion, totals: List.filled(plan.across.count, Totals()) }
}

// Takes the next source row, and returns the picture row that it finishes, if there is one. It
// can't finish two, because nothing is enlarged.
pub fn Shrinker.add_row(edit self, row: [u8]) -> Row? {
  require row.size == @plan.source.width * @conversion.from.pixel_size,
    @rows_taken < @plan.source.height
  claim never panics
  claim @plan == old @plan and @conversion == old @conversion and @rows_taken == old @rows_taken + 1
  claim @rows_given == old @rows_given + if result is none { 0 } else { 1 }
  claim if result is some(finished) {
    finished.index == old @rows_given
      and finished.bytes.size == @plan.across.count * bytes_per_pixel(@conversion.to)
  }

  claim @seen == old @seen + [row]
  claim if result is some(finished) {
    is_ideal_row(finished.bytes, @seen, @conversion, @plan, finished.index)
  }

  down = @plan.down
  y = @rows_given
  in_crop = @rows_taken - down.start
  earlier = @seen
  @rows_taken += 1
  @seen = proof_only(@seen + [row])
  if not (0 <= in_crop < down.length) {
    prove if y < down.count { overlap(down, y, earlier.size) == 0 }
    return none
  }

  // How far it is from the top of this source row to the bottom of the picture row.
  remaining = (y + 1) * down.length - in_crop * down.count

  // That gives the share of this row that the definition asks for.
  prove overlap(down, y, earlier.size) == min(remaining, down.count)
  if remaining > down.count {
    continue_row(edit @totals, row, @conversion.from, @plan, y, earlier)
    return none
  }

  bytes = finish_row(edit @totals, row, @conversion, @plan, y, remaining, earlier)
  @rows_given += 1
  Row { index: y, bytes }
}

// Adds a source row that lies wholly under picture row `y`.
simd fn continue_row(
  edit totals: [Totals],
  row: [u8],
  format: Format,
  plan: Plan,
  y: Position,
  earlier: History,
) {
  proved require row.size == plan.source.width * bytes_per_pixel(format),
    all_hold_totals(totals, earlier, format, plan, y)
  proved require overlap(plan.down, y, earlier.size) == plan.down.count
  claim never panics
  claim all_hold_totals(totals, earlier + [row], format, plan, y)

  for x in 0..totals.size {
    invariant every done in 0..x {
      holds_totals(totals[done], earlier + [row], format, plan, done, y)
    }

    under = sums_under(row, format, plan, x)
    proof adding_a_strip(totals[x], under, plan.down.count, earlier, row, format, plan, x, y)
    totals[x].add(under, plan.down.count)
  }
}

// Returns picture row `y`, which ends `share` units into this source row. The rest of the source
// row begins the next picture row's totals.
simd fn finish_row(
  edit totals: [Totals],
  row: [u8],
  conversion: Conversion,
  plan: Plan,
  y: Position,
  share: Position,
  earlier: History,
) -> List<u8> {
  proved require row.size == plan.source.width * bytes_per_pixel(conversion.from),
    all_hold_totals(totals, earlier, conversion.from, plan, y)
  proved require share
    == (y + 1) * plan.down.length - (earlier.size - plan.down.start) * plan.down.count
  proved require share <= plan.down.count
  claim never panics
  claim result.size == totals.size * bytes_per_pixel(conversion.to)
    and is_ideal_row(result, earlier + [row], conversion, plan, y)
  claim all_hold_totals(totals, earlier + [row], conversion.from, plan, y + 1)

  format = conversion.from
  rest = plan.down.count - share
  prove overlap(plan.down, y, earlier.size) == share
    and overlap(plan.down, y + 1, earlier.size) == rest
  prove covered(plan.down, y, earlier.size + 1) == plan.down.length
  var bytes = List<u8>()
  bytes.reserve(totals.size * conversion.to.pixel_size)
  for x in 0..totals.size {
    invariant bytes.size == x * bytes_per_pixel(conversion.to)
    invariant every done in 0..x {
      is_ideal_pixel(bytes, earlier + [row], conversion, plan, done, y)
    }

    invariant every done in 0..x {
      holds_totals(totals[done], earlier + [row], format, plan, done, y + 1)
    }

    invariant every later in x..totals.size {
      holds_totals(totals[later], earlier, format, plan, later, y)
    }

    under = sums_under(row, format, plan, x)
    proof adding_a_strip(totals[x], under, share, earlier, row, format, plan, x, y)
    var finished = copy totals[x]
    finished.add(under, share)
    prove holds_totals(finished, earlier + [row], format, plan, x, y)
    finished.pixel(conversion).append_to(conversion.to, edit bytes)
    prove is_ideal_pixel(bytes, earlier + [row], conversion, plan, x, y)

    var next = Totals()
    proof a_new_row_is_empty(earlier, format, plan, x, y + 1)
    proof adding_a_strip(next, under, rest, earlier, row, format, plan, x, y + 1)
    if rest > 0 { next.add(under, rest) }
    totals[x] = next
  }

  bytes
}
