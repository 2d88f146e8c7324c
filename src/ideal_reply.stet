// Defines all that a client is owed for an image, byte for byte. Only claims use this, and it calls
// none of the code that it judges.
part proofs/ideal_reply

import ./geometry { Axis, Plan }
import ./ideal { bytes_per_pixel }
import ./ideal_canvas { is_version_row, top_of }
import ./protocol { Label, Request, Version, has_distinct_labels }

pub spec type Reply = promise | row(version: Version, y: Int) | done

pub spec fn source_row_size(request: Request) -> Int {
  request.source.width * bytes_per_pixel(request.format)
}

// The whole source rows in `input`, whose first bytes are `earlier` and aren't part of the image.
pub spec fn rows_read(request: Request, earlier: [u8], input: [u8]) -> [List<u8>] {
  size = source_row_size(request)
  range_list(0, (input.size - earlier.size) / size)
    .map(y => input.slice(earlier.size + y * size, earlier.size + (y + 1) * size) else [])
}

// The replies that are owed once that many source rows have arrived, in order.
pub spec fn replies_owed(request: Request, arrived: Int) -> [Reply] {
  [Reply.promise]
    + rows_owed(request.versions, arrived)
    + if arrived == request.source.height { [Reply.done] } else { [] }
}

pub spec fn rows_owed(versions: [Version], arrived: Int) -> [Reply] {
  claim every reply in result { reply is :row(_, _) }

  if arrived <= 0 { return [] }
  rows_owed(versions, arrived - 1) + rows_finished_by(versions, arrived - 1)
}

// Rows that are finished by the same source row go in the order that they were asked for.
pub spec fn rows_finished_by(versions: [Version], source_y: Int) -> [Reply] {
  claim every reply in result { reply is :row(_, _) }

  version = versions.last() else return []
  rows_finished_by(versions[..versions.size - 1], source_y)
    + range_list(rows_due(version.plan, source_y), rows_due(version.plan, source_y + 1))
      .map(y => Reply.row(version, y))
}

// How many of a version's rows are due once that many source rows have arrived. The top margin is
// due with the first, and the bottom margin with the last.
pub spec fn rows_due(plan: Plan, arrived: Int) -> Int {
  bottom = plan.output.height - plan.down.count - top_of(plan)
  (if arrived > 0 { top_of(plan) } else { 0 })
    + rows_covered(plan.down, arrived)
    + (if arrived >= plan.source.height { bottom } else { 0 })
}

// How many of a picture's rows lie wholly over the first `arrived` source rows.
pub spec fn rows_covered(down: Axis, arrived: Int) -> Int {
  min(max(arrived - down.start, 0), down.length) * down.count / down.length
}

// `bytes` is that reply, for a client that has sent these source rows.
pub spec fn spells(bytes: [u8], reply: Reply, request: Request, rows: [List<u8>]) -> Bool {
  match reply {
    :promise => bytes == "ok".bytes + promised_sizes(request.versions) + "\n".bytes
    :row(version, y) => {
      size = version.plan.output.width * bytes_per_pixel(version.conversion.to)
      heading = row_heading(version.label, y, size)
      bytes.size == heading.size + size
        and bytes[..heading.size] == heading
        and is_version_row(bytes[heading.size..], rows, version.conversion, version.plan, y)
    }
    :done => bytes == "done\n".bytes
  }
}

pub spec fn promised_sizes(versions: [Version]) -> [u8] {
  versions.flat_map(version => {
    " {version.label}={version.plan.output.width}x{version.plan.output.height}".bytes
  })
}

pub spec fn row_heading(label: Label, y: Int, size: Int) -> [u8] {
  "row {label} {y} {size}\n".bytes
}

// This may come in place of any reply, and no part of it can be taken for one.
pub spec fn is_error_line(bytes: [u8]) -> Bool {
  bytes.starts_with("error ") and bytes.find('\n') == some(bytes.size - 1)
}

spec fn rows_labeled(replies: [Reply], label: Label) -> [Reply] {
  replies.filter(reply => reply is :row(version, _) and version.label == label)
}

// For a whole image, the rows under a label are those that were promised for it, once and in order.
pub proof fn each_promised_row_is_owed_once(request: Request, version: Version) {
  require request.versions.has(version)
  claim rows_labeled(replies_owed(request, request.source.height), version.label)
    == range_list(0, version.plan.output.height).map(y => Reply.row(version, y))

  rows_owed_under_a_label(request.versions, version, request.source.height)
}

// `done` is owed only for a whole image, and only after everything else.
pub proof fn done_comes_last(request: Request, arrived: Int, at: Int) {
  require replies_owed(request, arrived).get(at) is some(:done)
  claim arrived == request.source.height and at == replies_owed(request, arrived).size - 1
}
