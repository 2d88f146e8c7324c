part of ideal_reply

// The inductions behind `each_promised_row_is_owed_once`.

proof fn rows_owed_under_a_label(versions: [Version], version: Version, arrived: Int) {
  require has_distinct_labels(versions), versions.has(version), arrived >= 0
  decreases arrived
  claim rows_labeled(rows_owed(versions, arrived), version.label)
    == range_list(0, rows_due(version.plan, arrived)).map(y => Reply.row(version, y))

  if arrived > 0 {
    rows_owed_under_a_label(versions, version, arrived - 1)
    rows_finished_under_a_label(versions, version, arrived - 1)
    due_rows_stay_due(version.plan, arrived - 1)
  }
}

pub proof fn due_rows_stay_due(plan: Plan, source_y: Int) {
  claim 0 <= rows_due(plan, source_y) <= rows_due(plan, source_y + 1)
}

proof fn rows_finished_under_a_label(versions: [Version], version: Version, source_y: Int) {
  require has_distinct_labels(versions)
  require every other in versions { other == version or other.label != version.label }
  decreases versions.size
  claim rows_labeled(rows_finished_by(versions, source_y), version.label)
    == if versions.has(version) { rows_finished_by([version], source_y) } else { [] }

  if versions.size > 0 {
    rows_finished_under_a_label(versions[..versions.size - 1], version, source_y)
  }
}
