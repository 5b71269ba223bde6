test "a phone's stays share one account, which lasts as long as any of them" {
  var phones = Phones.new(2, default_share: 2)
  first = phones.add_stay(7)
  expect phones.add_stay(7) == first and phones.add_stay(8) != first
  expect phones.try_charge(first) and phones.try_charge(first)
  expect not phones.try_charge(first)
  phones.remove_stay(first)
  expect phones.slots_used(7) == 2 and phones.slots_used(8) == 0
  phones.refund(first, 2)
  phones.remove_stay(first)
  expect phones.add_stay(9) == first and phones.accounts.size == 2
}

test "a reused account remembers nothing of its last phone" {
  var phones = Phones.new(1, default_share: 2)
  index = phones.add_stay(7)
  expect phones.try_advance(index, 5) and not phones.try_advance(index, 5)
  phones.remove_stay(index)
  reused = phones.add_stay(8)
  expect phones.try_advance(reused, 0)
}
