fn march(day: Int) -> Date { Date.of(2027, 3, day) else panic("March has that day") }

test "a contract is in force from its first day through its last" {
  contract = Contract { plan: "Gold", allowance: 1, starts_on: march(2), ends_on: march(3) }
  expect [1, 2, 3, 4].map(day => contract.is_in_force(march(day))) == [false, true, true, false]
  expect Contract { ..contract, ends_on: none }.is_in_force(march(31))
}

test "support takes both a place and a contract" {
  contract = Contract { plan: "Gold", allowance: 1, starts_on: march(1) }
  expect has_support(true, contract, march(1))
  expect not has_support(false, contract, march(1)) and not has_support(true, none, march(1))
}
