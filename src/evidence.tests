import ./support/samples { day, statement }

fn status_on(date: Str, statements: [Statement]) -> Status {
  examine(statements, ["US", "MX"], day(date)).status
}

test "a statement counts from its first day through its last" {
  june = [statement("MX", "2027-06-01", "2027-06-30")]
  expect status_on("2027-05-31", june) is :not_yet_valid
  expect status_on(each("2027-06-01", "2027-06-30"), june) is :local
  expect status_on(each("2027-07-01", "9999-12-31"), june) is :expired
}

test "a withdrawn statement is as good as none" {
  var withdrawn = statement("MX", "2027-01-01", "2027-12-31")
  withdrawn.withdrawal = Withdrawal { analyst_id: "ana", at: Moment.epoch(), reason: "Unsigned" }
  expect status_on("2027-06-01", [withdrawn]) is :missing
    and status_on("2027-06-01", []) is :missing
}

test "the statement for the day decides, whatever order they were recorded in" {
  moved = [statement("CN", "2027-07-01", "2027-12-31"), statement("US", "2027-01-01", "2027-05-31")]
  expect status_on("2027-05-31", moved) is :local and status_on("2027-06-15", moved) is :expired
  expect status_on("2027-07-01", moved) is :outside
  expect examine(moved, ["US"], day("2028-01-01")).declared?.country == "CN"
}

test "statements that share even one day can contradict each other, and then don't count" {
  (us, cn) =
    (statement("US", "2027-01-01", "2027-06-30"), statement("CN", "2027-06-30", "2027-12-31"))
  expect us.declared.contradicts(cn.declared) and cn.declared.contradicts(us.declared)
  expect not us.declared.contradicts(us.declared)
  expect not us.declared.contradicts(statement("CN", "2027-07-01", "2027-12-31").declared)
  expect status_on("2027-06-30", [us, cn]) is :outside
}
