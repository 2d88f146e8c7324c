part of talk

// The lemmas that tie the loops of `shrink_image` to the replies in ideal_reply.stet.

spec fn has_seen(shrinker: Shrinker, version: Version, rows: [List<u8>]) -> Bool {
  shrinker.plan == version.plan
    and shrinker.conversion == version.conversion
    and shrinker.seen == rows
}

proof fn covered_rows_are_given(shrinker: Shrinker) {
  claim shrinker.rows_given == rows_covered(shrinker.plan.down, shrinker.seen.size)
}

proof fn reading_a_row(request: Request, earlier: [u8], input: [u8], row: [u8], y: Int) {
  require y >= 0, row.size == source_row_size(request), input.size == earlier.size + y * row.size
  claim rows_read(request, earlier, input + row) == rows_read(request, earlier, input) + [row]
}

// If source row `y` finishes a row of the version at `at`, this is its place among the replies.
proof fn the_next_reply(request: Request, y: Int, at: Int) {
  require y >= 0, 0 <= at < request.versions.size

  spec version = request.versions[at]
  spec index = rows_covered(version.plan.down, y)
  spec is_finished = rows_covered(version.plan.down, y + 1) > index
  spec ahead = rows_finished_by(request.versions[..at], y).size
  claim rows_finished_by(request.versions[..at + 1], y).size
    == ahead + if is_finished { 1 } else { 0 }
  claim if is_finished {
    replies_owed(request, y + 1).get(1 + rows_owed(request.versions, y).size + ahead)
      == some(ideal_reply.Reply.row(version, index))
  }

  earlier_versions_go_first(request.versions, at + 1, y)
}

proof fn earlier_versions_go_first(versions: [Version], count: Int, y: Int) {
  require 0 <= count <= versions.size
  decreases versions.size
  claim rows_finished_by(versions[..count], y).is_prefix_of(rows_finished_by(versions, y))

  if count < versions.size {
    earlier_versions_go_first(versions[..versions.size - 1], count, y)
  }
}
