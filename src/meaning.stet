// What a standard's statements mean together. The claims use this, and the code doesn't.
part proofs/meaning

import ./defects { Denominator, Kind, Table }
import ./names { are_lookalikes }
import ./standards { Grade, limits_every_group }
import ./statements { Statement }
import ./wording { says }

// There's a statement for each line, which is what that line says.
pub spec fn are_read_from(statements: [Statement], lines: [[u8]]) -> Bool {
  statements.size == lines.size and every at in 0..lines.size { says(lines[at], statements[at]) }
}

// **As written.** The defects and the grades are those of the statements, and no others.
pub spec fn is_as_written(defects: Table, grades: [Grade], statements: [Statement]) -> Bool {
  has_written_defects(defects, statements)
    and has_written_grades(grades, statements)
    and has_written_limits(grades, statements)
    and has_no_other_limits(grades, statements)
}

pub spec fn has_written_defects(defects: Table, statements: [Statement]) -> Bool {
  (every statement in statements {
    if statement is :defect(name, kind) { defects.kinds.get(name) == kind }
  }) and every name, kind in defects.kinds { statements.has(:defect(name, kind)) }
}

pub spec fn has_written_grades(grades: [Grade], statements: [Statement]) -> Bool {
  grades.size == grades_in(statements)
    and (every grade in grades { statements.has(:grade(grade.name, grade.price)) })
    and every at, statement in statements {
      if statement is :grade(name, price) {
        grades.get(rank_at(statements, at)) is some(grade)
          and grade.name == name
          and grade.price == price
      }
    }
}

pub spec fn has_written_limits(grades: [Grade], statements: [Statement]) -> Bool {
  every at, statement in statements {
    if is_limit(statement) {
      grades.get(rank_at(statements, at)) is some(grade) and imposes(grade, statement)
    }
  }
}

pub spec fn has_no_other_limits(grades: [Grade], statements: [Statement]) -> Bool {
  every rank, grade in grades {
    every limit: Statement {
      if imposes(grade, limit) {
        any at, statement in statements { statement == limit and rank_at(statements, at) == rank }
      }
    }
  }
}

pub spec fn grades_in(statements: [Statement]) -> Int {
  statements.count(statement => statement is :grade(_, _))
}

// A line belongs to the nearest grade that's on it or above it. This is -1 if there's none.
pub spec fn rank_at(statements: [Statement], at: Int) -> Int { grades_in(statements[..at + 1]) - 1 }

pub spec fn is_limit(statement: Statement) -> Bool {
  statement is :moisture(_) | :size_limit(_) | :defect_limit(_)
}

// The statement is one of this grade's limits.
pub spec fn imposes(grade: Grade, statement: Statement) -> Bool {
  match statement {
    :moisture(range) => grade.moisture == range
    :size_limit(limit) => grade.size_limits.has(limit)
    :defect_limit(limit) => grade.defect_limits.has(limit)
    :blank | :defect(_, _) | :grade(_, _) => false
  }
}

// **True reasons.** Each line says something, and may come after those above it.
pub spec fn are_good_lines(lines: [[u8]]) -> Bool {
  any statements: [Statement] {
    are_read_from(statements, lines) and are_in_order(statements)
  }
}

pub spec fn names_a_grade(lines: [[u8]]) -> Bool {
  any line in lines {
    any statement: Statement { statement is :grade(_, _) and says(line, statement) }
  }
}

// **Every group.** This line puts a kind in a group that no limit names, above it or below.
pub spec fn has_unused_group(lines: [[u8]], at: Int) -> Bool {
  any statements: [Statement] {
    are_read_from(statements, lines) and joins_unused_group(statements, at)
  }
}

pub spec fn joins_unused_group(statements: [Statement], at: Int) -> Bool {
  statements.get(at) is some(:defect(_, kind))
    and kind.group is some(group)
    and not any_limit_names(statements, group)
}

pub spec fn any_limit_names(statements: [Statement], name: Str) -> Bool {
  any statement in statements {
    statement is :defect_limit(limit) and limit.scope == :named(name)
  }
}

pub spec fn are_in_order(statements: [Statement]) -> Bool {
  every at, statement in statements { may_follow(statement, statements[..at]) }
}

pub spec fn may_follow(statement: Statement, above: [Statement]) -> Bool {
  opaque
  match statement {
    :blank => true
    :defect(name, kind) => may_declare(name, kind, above)
    :grade(name, price) => (grades_in(above) == 0 or limits_last_grade(above))
      and every earlier in above {
        if earlier is :grade(other, other_price) { name != other and price <= other_price }
      }
    :moisture(_) => grades_in(above) > 0 and every at, earlier in above {
      if earlier is :moisture(_) { rank_at(above, at) != grades_in(above) - 1 }
    }
    :size_limit(_) => grades_in(above) > 0
    :defect_limit(limit) => grades_in(above) > 0
      and if limit.scope is :named(name) {
        declares_kind(above, name) or declares_group(above, name)
      } else {
        true
      }
  }
}

pub spec fn limits_last_grade(statements: [Statement]) -> Bool {
  any at, statement in statements {
    is_limit(statement) and rank_at(statements, at) == grades_in(statements) - 1
  }
}

// A name stands for one kind or one group, and the kinds have a common denominator that's allowed.
pub spec fn may_declare(name: Str, kind: Kind, above: [Statement]) -> Bool {
  not declares_kind(above, name)
    and not declares_group(above, name)
    and not (kind.group is some(group) and (group == name or declares_kind(above, group)))
    and not declares_lookalike(above, name)
    and not (kind.group is some(group)
      and (are_lookalikes(group, name) or declares_lookalike(above, group)))
    and any common: Denominator {
      common % kind.worth.denominator == 0 and is_common_denominator(common, above)
    }
}

pub spec fn is_common_denominator(common: Int, statements: [Statement]) -> Bool {
  every statement in statements {
    if statement is :defect(_, kind) { common % kind.worth.denominator == 0 }
  }
}

pub spec fn declares_kind(statements: [Statement], name: Str) -> Bool {
  any statement in statements { statement is :defect(declared, _) and declared == name }
}

pub spec fn declares_group(statements: [Statement], name: Str) -> Bool {
  any statement in statements { statement is :defect(_, kind) and kind.group == name }
}

// **As written.** What a buyer would read as one name is never two.
pub spec fn declares_lookalike(statements: [Statement], name: Str) -> Bool {
  any statement in statements {
    statement is :defect(declared, kind)
      and (are_lookalikes(name, declared)
        or (kind.group is some(group) and are_lookalikes(name, group)))
  }
}
