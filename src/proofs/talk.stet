part of talk

// The lemmas that tie the loops of `shrink_image` to the replies in ideal_reply.stet.

spec fn has_seen(canvas: Canvas, version: Version, rows: [List<u8>]) -> Bool {
  canvas.shrinker.plan == version.plan
    and canvas.shrinker.conversion == version.conversion
    and canvas.shrinker.seen == rows
}

spec fn has_answered(canvas: Canvas, version: Version, rows: [List<u8>]) -> Bool {
  has_seen(canvas, version, rows) and canvas.rows_given == rows_due(version.plan, rows.size)
}

proof fn reading_a_row(request: Request, earlier: [u8], input: [u8], row: [u8], y: Int) {
  require y >= 0, row.size == source_row_size(request), input.size == earlier.size + y * row.size
  claim rows_read(request, earlier, input + row) == rows_read(request, earlier, input) + [row]
}

// If source row `y` makes row `index` of the version at `at` due, this is its place in the replies.
proof fn the_next_reply(request: Request, y: Int, at: Int, index: Int) {
  require y >= 0, 0 <= at < request.versions.size

  spec version = request.versions[at]
  spec first = rows_due(version.plan, y)
  spec ahead = rows_finished_by(request.versions[..at], y).size + index - first
  claim if first <= index < rows_due(version.plan, y + 1) {
    replies_owed(request, y + 1).get(1 + rows_owed(request.versions, y).size + ahead)
      == some(ideal_reply.Reply.row(version, index))
  }

  earlier_versions_go_first(request.versions, at + 1, y)
}

proof fn earlier_versions_go_first(versions: [Version], count: Int, y: Int) {
  require 0 <= count <= versions.size
  decreases versions.size
  claim rows_finished_by(versions[..count], y).is_prefix_of(rows_finished_by(versions, y))

  if count < versions.size {
    earlier_versions_go_first(versions[..versions.size - 1], count, y)
  }
}
