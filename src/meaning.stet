// What a standard's statements mean together. The claims use this, and the code doesn't.
import ./defects { Table }
import ./standards { Grade }
import ./statements { Statement }
import ./wording { says }

// There's a statement for each line, which is what that line says.
pub spec fn are_read_from(statements: [Statement], lines: [[u8]]) -> Bool {
  statements.size == lines.size and every at in 0..lines.size { says(lines[at], statements[at]) }
}

// **As written.** The defects and the grades are those of the statements, and no others.
pub spec fn is_as_written(defects: Table, grades: [Grade], statements: [Statement]) -> Bool {
  has_written_defects(defects, statements)
    and has_written_grades(grades, statements)
    and has_written_limits(grades, statements)
    and has_no_other_limits(grades, statements)
}

pub spec fn has_written_defects(defects: Table, statements: [Statement]) -> Bool {
  (every statement in statements {
    if statement is :defect(name, kind) { defects.kinds.get(name) == kind }
  }) and every name, kind in defects.kinds { statements.has(:defect(name, kind)) }
}

pub spec fn has_written_grades(grades: [Grade], statements: [Statement]) -> Bool {
  grades.size == grades_in(statements) and every at, statement in statements {
    if statement is :grade(name, price) {
      grades.get(rank_at(statements, at)) is some(grade)
        and grade.name == name
        and grade.price == price
    }
  }
}

pub spec fn has_written_limits(grades: [Grade], statements: [Statement]) -> Bool {
  every at, statement in statements {
    if is_limit(statement) {
      grades.get(rank_at(statements, at)) is some(grade) and has_limit(grade, statement)
    }
  }
}

pub spec fn has_no_other_limits(grades: [Grade], statements: [Statement]) -> Bool {
  every rank, grade in grades {
    every limit: Statement {
      if has_limit(grade, limit) {
        any at, statement in statements { statement == limit and rank_at(statements, at) == rank }
      }
    }
  }
}

pub spec fn grades_in(statements: [Statement]) -> Int {
  statements.count(statement => statement is :grade(_, _))
}

// A line belongs to the nearest grade that's on it or above it. This is -1 if there's none.
pub spec fn rank_at(statements: [Statement], at: Int) -> Int { grades_in(statements[..at + 1]) - 1 }

pub spec fn is_limit(statement: Statement) -> Bool {
  statement is :moisture(_) | :size_limit(_) | :defect_limit(_)
}

pub spec fn has_limit(grade: Grade, statement: Statement) -> Bool {
  match statement {
    :moisture(range) => grade.moisture == range
    :size_limit(limit) => grade.size_limits.has(limit)
    :defect_limit(limit) => grade.defect_limits.has(limit)
    :blank | :defect(_, _) | :grade(_, _) => false
  }
}
