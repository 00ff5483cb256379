// Why the counted and the skipped statements are each within the limit, if they are together.
part of money_limit

pub proof fn allows_each_part(case: Case) {
  require allows(case.statements)
  claim allows(case.counted()) and allows(case.skipped())

  parts_add_up(case.statements, case)
}

proof fn parts_add_up(statements: [Statement], case: Case) {
  spec counted = statements.filter(each => not case.skips(each)).sum(each => gross_units(each))
  spec skipped = statements.filter(each => case.skips(each)).sum(each => gross_units(each))
  claim counted >= 0
    and skipped >= 0
    and counted + skipped == statements.sum(each => gross_units(each))

  if statements.size > 0 { parts_add_up(statements[..statements.size - 1], case) }
}
