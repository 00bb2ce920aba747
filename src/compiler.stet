// Compiles the text of a buyer's standard. README.md describes the language.
import ./defects { Kind, Table, is_name_in, max_denominator }
import ./meaning {
  any_limit_names, are_good_lines, are_in_order, are_read_from, declares_lookalike,
  every_group_is_limited, has_unused_group, has_written_defects, imposes, is_as_written,
  joins_unused_group, last_grade_has_its_limits, may_declare, may_follow, names_a_grade,
}
import ./names { LookIndex, are_lookalikes }
import ./standards {
  DefectLimit, Grade, MoistureRange, PesosPerKg, SizeLimit, Standard, has_no_lookalikes,
  limits_all_but_the_last, prices_never_rise,
}
import ./statements { Mistake, Statement, read_statement }
import ./wording { says }

// The first mistake in a standard. Lines count from 1.
pub data BadStandard { line: Int, message: Text }

// What the lines so far have declared. `defects` says which kinds and groups there are. `looks` is
// only an index of their names, so that a new name needn't be compared with each earlier one.
type Draft { defects: Table, looks: LookIndex, grades: List<Grade> }
  claim prices_never_rise(@grades)
  claim limits_all_but_the_last(@grades)
  claim has_no_lookalikes(@defects)
  claim every name: Text { @looks.has(name) == is_name_in(name, @defects) }

// Compiles a standard from its UTF-8 text. Any bytes are safe to pass.
export fn compile(source: [u8]) -> Standard fails BadStandard {
  spec written = source.parts('\n')

  claim terminates

  // **As written.**
  claim if succeeds {
    any statements: [Statement] {
      are_read_from(statements, written)
        and is_as_written(result.defects, result.grades, statements)
    }
  }

  // **True reasons.** A good standard is never refused, and a refusal names the first bad line.
  claim succeeds
    == (are_good_lines(written)
      and names_a_grade(written)
      and every at in 0..written.size { not has_unused_group(written, at) })
  claim if fails bad and not are_good_lines(written) {
    1 <= bad.line <= written.size
      and are_good_lines(written[..bad.line - 1])
      and not are_good_lines(written[..bad.line])
  }

  // **Every group.** If nothing else is wrong, the refusal names the first line with an unused one.
  claim if fails bad and are_good_lines(written) and names_a_grade(written) {
    has_unused_group(written, bad.line - 1)
      and every at in 0..bad.line - 1 { not has_unused_group(written, at) }
  }

  lines = source.split('\n').list()
  var draft = Draft { defects: Table(), looks: LookIndex(), grades: [] }
  var above = List<Statement>()
  for index, line in lines {
    invariant are_read_from(above, lines[..index])
    invariant is_as_written(draft.defects, draft.grades, above)
    invariant are_in_order(above)
    invariant every at in 0..index {
      every other: Statement {
        if says(lines[at], other) { other == above[at] }
      }
    }

    {
      statement = read_statement(line)
      draft.add(statement)
      above.push(statement)
    } catch mistake {
      fail BadStandard { line: index + 1, message: mistake.message }
    }
  }

  if draft.grades.is_empty() {
    fail BadStandard { line: 1, message: "the standard has no grades" }
  }

  check_groups(above)
  proof every_group_is_limited(draft.defects, draft.grades, above)
  Standard(draft.defects, draft.grades)
}

// A kind in a misspelled group would escape the limits on the group that was meant.
fn check_groups(statements: [Statement]) fails BadStandard {
  claim succeeds == every at in 0..statements.size { not joins_unused_group(statements, at) }
  claim if fails bad {
    joins_unused_group(statements, bad.line - 1)
      and every at in 0..bad.line - 1 { not joins_unused_group(statements, at) }
  }

  var named = Set<Text>()
  for index, statement in statements {
    invariant every name: Text {
      named.has(name) == any_limit_names(statements[..index], name)
    }

    if statement is :defect_limit(limit) and limit.scope is :named(name) { named.add(name) }
  }

  for index, statement in statements {
    if statement is :defect(_, kind) and kind.group is some(group) and not named.has(group) {
      fail BadStandard { line: index + 1, message: "no limit names the group '{group}'" }
    }
  }
}

fn Draft.add(edit self, statement: Statement) fails Mistake {
  claim every above: [Statement] {
    if succeeds and is_as_written(old @defects, old @grades, above) {
      is_as_written(@defects, @grades, above + [statement])
    }
  }

  claim every above: [Statement] {
    if is_as_written(old @defects, old @grades, above) { succeeds == may_follow(statement, above) }
  }

  match statement {
    :blank => {}
    :defect(name, kind) => @add_kind(name, kind)
    :grade(name, price) => @add_grade(name, price)
    :moisture(range) => @set_moisture(range)
    :size_limit(limit) => @add_size_limit(limit)
    :defect_limit(limit) => @add_defect_limit(limit)
  }
}

fn Draft.add_kind(edit self, name: Str, kind: Kind) fails Mistake {
  claim every above: [Statement] {
    if has_written_defects(old @defects, above) { succeeds == may_declare(name, kind, above) }
  }

  if @defects.has_name(name) { fail Mistake { message: "'{name}' is already declared" } }
  if kind.group is some(group) { @check_group_name(group, name) }
  @check_look(name)
  if not @defects.add(name, kind) {
    fail Mistake { message: "the defects' common denominator is over {max_denominator}" }
  }

  @looks.add(name)
  if kind.group is some(group) { @looks.add(group) }
}

fn Draft.check_group_name(self, group: Str, member: Str) fails Mistake {
  if group == member or @defects.kinds.has(group) {
    fail Mistake { message: "'{group}' is a defect, so it can't be a group" }
  }

  @check_look(group)
  if are_lookalikes(group, member) {
    fail Mistake { message: "'{group}' looks like its defect, but isn't typed the same way" }
  }
}

// A limit on one of two names that look alike wouldn't count the other's defects.
fn Draft.check_look(self, name: Str) fails Mistake {
  claim every above: [Statement] {
    if has_written_defects(@defects, above) { fails == declares_lookalike(above, name) }
  }

  if @looks.lookalike_of(name) is some(other) {
    what = if @defects.kinds.has(other) { "defect" } else { "group" }
    fail Mistake { message: "'{name}' looks like a {what} above, but isn't typed the same way" }
  }
}

fn Draft.add_grade(edit self, name: Str, price: PesosPerKg) fails Mistake {
  claim every above: [Statement] {
    if is_as_written(old @defects, old @grades, above) {
      succeeds == may_follow(:grade(name, price), above)
    }
  } by {
    last_grade_has_its_limits(old @defects, old @grades, above)
  }

  if @grades.any(grade => grade.name == name) {
    fail Mistake { message: "there's already a grade named '{name}'" }
  }

  // A lot gets the first grade that it meets, so it would be paid less for being better.
  if @grades.last() is some(above) and price > above.price {
    fail Mistake { message: "grades go from best to worst, but this pays more than '{above.name}'" }
  }

  if @grades.last() is some(above) and not above.has_limits() {
    fail Mistake {
      message: "no lot could get this grade, since '{above.name}' above it has no limits",
    }
  }

  @grades.push(Grade { name, price })
}

const outside_grade = "a limit has to come below its grade"

fn Draft.set_moisture(edit self, range: MoistureRange) fails Mistake {
  claim every above: [Statement] {
    if is_as_written(old @defects, old @grades, above) {
      succeeds == may_follow(:moisture(range), above)
    }
  }

  // A range that the grade already has came from a line above.
  prove if @grades.last() is some(last) and last.moisture is some(earlier) {
    imposes(last, :moisture(earlier))
  }

  edit grade = @grades.last() else fail Mistake { message: outside_grade }
  if grade.moisture is not none {
    fail Mistake { message: "this grade already has a moisture range" }
  }

  grade.moisture = range
}

fn Draft.add_size_limit(edit self, limit: SizeLimit) fails Mistake {
  edit grade = @grades.last() else fail Mistake { message: outside_grade }
  grade.size_limits.push(limit)
}

fn Draft.add_defect_limit(edit self, limit: DefectLimit) fails Mistake {
  if limit.scope is :named(name) and not @defects.has_name(name) {
    fail Mistake { message: "no defect or group above is named '{name}'" }
  }

  edit grade = @grades.last() else fail Mistake { message: outside_grade }
  grade.defect_limits.push(limit)
}
