// What a tower knows about each phone, across all of the phone's stays there. A phone that comes
// back while its last stay is still forwarding has two, and they share one account.

import ./storage/pool { Sequence }

// Comes before every packet's number.
pub const no_packet = -1

pub type Account {
  pub readonly phone: u64,
  pub readonly share: u32,
  pub readonly slots_used: u32,
  pub readonly last_received: Int,
  pub readonly stays: u32,
}
  claim @slots_used <= @share

// Counts one more slot against the phone, or returns false if it has used its share.
fn Account.try_charge(edit self) -> Bool {
  claim result == (old @slots_used < @share)
  claim @slots_used == old @slots_used + Int(result)

  if @slots_used == @share { return false }
  @slots_used += 1
  true
}

fn Account.refund(edit self, slots: u32) { @slots_used -= slots }

// Records that the phone has a packet. Returns false if it already had that one or a later one.
fn Account.try_advance(edit self, sequence: Sequence) -> Bool {
  claim result == (sequence > old @last_received)
  claim @last_received == max(old @last_received, sequence)

  if sequence <= @last_received { return false }
  @last_received = sequence
  true
}

pub type Phones {
  pub readonly accounts: List<Account>,
  vacant: List<u32>,
  pub readonly by_phone: Map<u64, u32>,
  pub readonly default_share: u32,  // What an account's share is when it's opened.
}
  // A phone that has stays has one account, and any other phone has none.
  claim every index, account in @accounts {
    account.stays == 0 or (@by_phone.get(account.phone) is some(found) and found == index)
  }
  claim every phone, index in @by_phone {
    index < @accounts.size and @accounts[index].phone == phone and @accounts[index].stays > 0
  }

  claim every index in @vacant { index < @accounts.size and @accounts[index].stays == 0 }
  claim @vacant.all_distinct(index => index)

pub fn Phones.new(max_phones: u32, default_share: u32) -> Phones {
  var phones = Phones { accounts: [], vacant: [], by_phone: Map(), default_share }
  phones.accounts.reserve(max_phones)
  phones.vacant.reserve(max_phones)
  phones.by_phone.reserve(max_phones)
  phones
}

pub fn Phones.account(self, index: u32) -> read Account { @accounts[index] }

pub fn Phones.try_charge(edit self, index: u32) -> Bool { @accounts[index].try_charge() }

pub fn Phones.refund(edit self, index: u32, slots: u32) { @accounts[index].refund(slots) }

pub fn Phones.try_advance(edit self, index: u32, sequence: Sequence) -> Bool {
  @accounts[index].try_advance(sequence)
}

pub fn Phones.set_share(edit self, index: u32, share: u32) {
  proved require index < @accounts.size and @accounts[index].slots_used <= share

  @accounts[index].share = share
}

// Returns none if the phone has no account.
pub fn Phones.share_of(self, phone: u64) -> u32? { @accounts[try @by_phone.get(phone)].share }

pub fn Phones.slots_used(self, phone: u64) -> u32 {
  if @by_phone.get(phone) is some(index) { @accounts[index].slots_used } else { 0 }
}

// Returns none if the phone has no account.
pub fn Phones.last_received(self, phone: u64) -> Int? {
  @accounts[try @by_phone.get(phone)].last_received
}

// Returns the index of the phone's account, which is opened if this is its only stay.
pub fn Phones.add_stay(edit self, phone: u64) -> u32 {
  claim every other: u64 {
    if (old self).last_received(other) is some(last) { @last_received(other) == last }
  }

  if @by_phone.get(phone) is some(index) {
    @accounts[index].stays += 1
    return index
  }

  account = Account {
    phone,
    share: @default_share,
    slots_used: 0,
    last_received: no_packet,
    stays: 1,
  }

  index = @vacant.pop() else u32(@accounts.size)
  if index == @accounts.size { @accounts.push(account) } else { @accounts[index] = account }
  @by_phone[phone] = index
  index
}

// The account is closed with the phone's last stay.
pub fn Phones.remove_stay(edit self, index: u32) {
  claim every phone: u64 {
    if @last_received(phone) is some(last) { (old self).last_received(phone) == last }
  }

  @accounts[index].stays -= 1
  if @accounts[index].stays > 0 { return }
  _ = @by_phone.swap_remove(@accounts[index].phone)
  @vacant.push(index)
}
