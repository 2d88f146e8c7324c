// Adds up a strip: the part of one source row that lies under one picture column.
//
// Along an axis, a source pixel is `count` units long and a picture pixel is `length` units long.
// Every edge then falls on a whole unit, so nothing is rounded before the final average.
part proofs/strip

import ./formats { Format }
import ./geometry { Axis, Plan, Position, Side }
import ./ideal { Quantity, amount, bytes_per_pixel, overlap, row_total }
import ./pixel { Sums, pixel_at, scale }

pub inline fn sums_under(row: [u8], format: Format, plan: Plan, x: Position) -> Sums {
  proved require x < plan.across.count, row.size == plan.source.width * bytes_per_pixel(format)
  claim never panics
  claim result.area == plan.across.length
  claim holds_row_totals(result, row, format, plan, x)

  // Each format gets its own copy of the loop, which is then over twice as fast.
  match format {
    :gray8 => add_up(row, :gray8, plan, x)
    :gray16 => add_up(row, :gray16, plan, x)
    :rgb8 => add_up(row, :rgb8, plan, x)
    :rgb16 => add_up(row, :rgb16, plan, x)
    :rgba8 => add_up(row, :rgba8, plan, x)
    :rgba16 => add_up(row, :rgba16, plan, x)
  }
}

inline fn add_up(row: [u8], format: Format, plan: Plan, x: Position) -> Sums {
  proved require x < plan.across.count, row.size == plan.source.width * bytes_per_pixel(format)
  claim never panics
  claim result.area == plan.across.length
  claim holds_row_totals(result, row, format, plan, x)

  edges = edges_of(plan.across, x)
  var sums = Sums()
  sums.add(one_pixel(row, format, edges.first), edges.first_share)
  if edges.first + 1 < edges.last {
    sums.add(whole_pixels(row, format, edges.first + 1, edges.last), plan.across.count)
  }

  // If the edge falls between two pixels, `last` may be past the end of the row.
  if edges.last_share > 0 {
    sums.add(one_pixel(row, format, edges.last), edges.last_share)
  }

  levels = sums.in_levels(format)
  prove every quantity: Quantity {
    levels.get(quantity) == row_total(row, format, plan.source.width, plan.across, x, quantity)
  } by {
    row_total_in_pieces(row, format, plan.source.width, plan.across, x, edges, quantity)
  }

  levels
}

pub spec fn holds_row_totals(sums: Sums, row: [u8], format: Format, plan: Plan, x: Int) -> Bool {
  every quantity: Quantity {
    sums.get(quantity) == row_total(row, format, plan.source.width, plan.across, x, quantity)
  }
}

// The source pixels in which a picture pixel begins and ends, and how many units of each it covers.
data Edges { first: Position, first_share: Side, last: Position, last_share: Position }

spec fn are_edges(edges: Edges, axis: Axis, index: Int) -> Bool {
  edges.first < edges.last
    and edges.first_share <= axis.count
    and edges.last_share < axis.count
    and (edges.first + 1 - axis.start) * axis.count - edges.first_share == index * axis.length
    and (edges.last - axis.start) * axis.count + edges.last_share == (index + 1) * axis.length
}

fn edges_of(axis: Axis, index: Position) -> Edges {
  proved require index < axis.count
  claim never panics
  claim are_edges(result, axis, index)
  claim result.last + min(result.last_share, 1) <= axis.start + axis.length

  from = index * axis.length
  to = from + axis.length
  Edges {
    first: axis.start + from / axis.count,
    first_share: axis.count - from % axis.count,
    last: axis.start + to / axis.count,
    last_share: to % axis.count,
  }
}

inline fn whole_pixels(row: [u8], format: Format, from: Position, to: Position) -> Sums {
  require to * format.pixel_size <= row.size
  claim never panics
  claim result.area == max(to - from, 0) and result.is_of(format)
  claim every quantity: Quantity {
    scale(format, quantity) * result.get(quantity) == run_total(row, format, from, to, quantity)
  }

  var sums = Sums()
  for column in from..to {
    invariant sums.area == column - from and sums.is_of(format)

    sums.add(one_pixel(row, format, column), 1)
  }

  sums
}

inline fn one_pixel(row: [u8], format: Format, column: Position) -> Sums {
  proved require (column + 1) * format.pixel_size <= row.size
  claim never panics
  claim result.area == 1 and result.is_of(format)
  claim every quantity: Quantity {
    scale(format, quantity) * result.get(quantity) == amount(row, format, column, quantity)
  }

  Sums.of(pixel_at(row, format, column))
}
