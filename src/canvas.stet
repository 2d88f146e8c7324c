// Makes one version of an image row by row: its picture, and any margins around that.
import ./formats { Conversion }
import ./geometry { Plan, Position }
import ./ideal { bytes_per_pixel, is_ideal_row }
import ./ideal_canvas { ideal_margin, is_margin, is_version_row }
import ./ideal_reply { rows_due }
import ./margin
import ./pixel { Pixel }
import ./shrinker { Row, Shrinker }

pub type Canvas {
  pub readonly shrinker: Shrinker,
  pub readonly rows_given: Position = 0,
  margin_color: Pixel? = none,
  picture_row: List<u8> = [],  // the shrinker's latest row, until it's given
}
  claim @rows_given <= rows_due(@shrinker.plan, @shrinker.seen.size)
  claim if @shrinker.plan.has_margins() and @shrinker.seen.first() is some(first_row) {
    @margin_color is some(color)
      and color.is_of(@shrinker.conversion.to)
      and color.is_nearest_to(
        ideal_margin(first_row, @shrinker.conversion),
        @shrinker.conversion.to,
      )
  }
  claim holds_any_waiting_row(@picture_row, @shrinker, @rows_given)

// One row of the picture at most is finished and not yet given, and `bytes` is that row.
spec fn holds_any_waiting_row(bytes: [u8], shrinker: Shrinker, rows_given: Int) -> Bool {
  y = max(rows_given - shrinker.plan.top_margin(), 0)
  if y >= shrinker.rows_given { return true }
  y == shrinker.rows_given - 1
    and bytes.size == shrinker.plan.across.count * bytes_per_pixel(shrinker.conversion.to)
    and is_ideal_row(bytes, shrinker.seen, shrinker.conversion, shrinker.plan, y)
}

pub fn Canvas.new(plan: Plan, conversion: Conversion) -> Canvas {
  claim result.shrinker.plan == plan and result.shrinker.conversion == conversion
  claim result.shrinker.rows_taken == 0 and result.rows_given == 0

  Canvas { shrinker: Shrinker(plan, conversion) }
}

// Takes the next source row.
pub fn Canvas.add_row(edit self, row: [u8]) {
  require row.size == @shrinker.plan.source.width * @shrinker.conversion.from.pixel_size
  require @shrinker.rows_taken < @shrinker.plan.source.height, not @has_row()
  claim @shrinker.plan == old @shrinker.plan and @shrinker.conversion == old @shrinker.conversion
  claim @shrinker.seen == old @shrinker.seen + [row] and @rows_given == old @rows_given

  if @shrinker.rows_taken == 0 and @shrinker.plan.has_margins() {
    @margin_color = margin.color_for(row, @shrinker.conversion)
  }

  if take @shrinker.add_row(row) is some(finished) { @picture_row = finished.bytes }
}

pub fn Canvas.has_row(self) -> Bool {
  claim result == (@rows_given < rows_due(@shrinker.plan, @shrinker.seen.size))

  plan = @shrinker.plan
  if @shrinker.rows_taken == plan.source.height { return @rows_given < plan.output.height }
  @shrinker.rows_taken > 0 and @rows_given < plan.top_margin() + @shrinker.rows_given
}

// A margin can be far larger than memory, so each row is only painted when it's asked for.
pub fn Canvas.next_row(edit self) -> Row {
  require @has_row()
  claim @shrinker == old @shrinker and @rows_given == old @rows_given + 1
  claim result.index == old @rows_given
  claim is_version_row(
    result.bytes, @shrinker.seen, @shrinker.conversion, @shrinker.plan, result.index,
  )

  plan = @shrinker.plan
  y = @rows_given
  if not (0 <= y - plan.top_margin() < plan.down.count) {
    @rows_given += 1
    return Row { index: y, bytes: @margin(plan.output.width) }
  }

  picture = @picture_row.take()
  @rows_given += 1
  if plan.across.count == plan.output.width { return Row { index: y, bytes: picture } }
  left = @margin(plan.left_margin())
  right = @margin(plan.output.width - plan.across.count - plan.left_margin())
  Row { index: y, bytes: concat([left, picture, right]) }
}

fn Canvas.margin(self, width: Position) -> List<u8> {
  proved require @shrinker.plan.has_margins() and @shrinker.rows_taken > 0
  claim is_margin(result, width, @shrinker.seen, @shrinker.conversion)

  color = @margin_color else panic("the first source row gives the color")
  margin.painted(color, @shrinker.conversion.to, width)
}
