// Terms for claims about the last packet that each phone is known to have.

part of handover

// Whether the stay's phone is known to have this packet or a later one.
spec fn Buffer.is_old_to_phone(self, index: u32, sequence: Int) -> Bool {
  stay = @stays.get(index) else return false
  @phones.accounts.get(stay.account) is some(account) and sequence <= account.last_received
}

// Whether the same phones have the same accounts, with the same last numbers.
spec fn Buffer.keeps_last_numbers(self, before: Buffer) -> Bool {
  identical(@phones.by_phone, before.phones.by_phone)
    and @phones.accounts.size == before.phones.accounts.size
    and every index, account in @phones.accounts {
      earlier = before.phones.accounts[index]
      account.phone == earlier.phone and account.last_received == earlier.last_received
    }
}

// Like keeps_last_numbers, except that one account's has been raised to this one, if it was lower.
spec fn Buffer.has_raised_last_number(self, before: Buffer, noted: u32, sequence: Int) -> Bool {
  identical(@phones.by_phone, before.phones.by_phone)
    and @phones.accounts.size == before.phones.accounts.size
    and every index, account in @phones.accounts {
      earlier = before.phones.accounts[index]
      account.phone == earlier.phone
        and account.last_received
          == if index == noted {
            max(earlier.last_received, sequence)
          } else {
            earlier.last_received
          }
    }
}
