test "a phone's stays share one account, which lasts as long as any of them" {
  var phones = Phones.new(2, share: 2)
  first = phones.add_stay(7)
  expect phones.add_stay(7) == first and phones.add_stay(8) != first
  expect phones.account(first).try_charge() and phones.account(first).try_charge()
  expect not phones.account(first).try_charge()
  phones.remove_stay(first)
  expect phones.slots_used(7) == 2 and phones.slots_used(8) == 0
  phones.account(first).refund(2)
  phones.remove_stay(first)
  expect phones.add_stay(9) == first and phones.accounts.size == 2
}

test "a reused account remembers nothing of its last phone" {
  var phones = Phones.new(1, share: 2)
  index = phones.add_stay(7)
  expect phones.account(index).try_advance(5) and not phones.account(index).try_advance(5)
  phones.remove_stay(index)
  expect phones.account(phones.add_stay(8)).try_advance(0)
}
