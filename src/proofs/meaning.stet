// Why what holds of a standard's statements also holds of its grades.
part of meaning

pub proof fn every_group_is_limited(defects: Table, grades: [Grade], statements: [Statement]) {
  require is_as_written(defects, grades, statements)
  require every at in 0..statements.size { not joins_unused_group(statements, at) }

  claim limits_every_group(grades, defects)
}

pub proof fn last_grade_has_its_limits(defects: Table, grades: [Grade], statements: [Statement]) {
  claim if is_as_written(defects, grades, statements) and grades.last() is some(last) {
    last.has_limits() == limits_last_grade(statements)
  }

  last = grades.last() else return
  prove if last.moisture is some(range) { imposes(last, :moisture(range)) }
  prove if last.size_limits.first() is some(limit) { imposes(last, :size_limit(limit)) }
  prove if last.defect_limits.first() is some(limit) { imposes(last, :defect_limit(limit)) }
}
