test "a link may keep state and dial its truck" with Meter = DialingLink {} {
  Net.connect.answer_next(:denied)
  expect fuel_uplift.read_uplift("T1") fails :unreachable
  expect Meter.has_dialed
}
