// Terms for claims about a phone's share of the pool.

part of handover

spec fn Buffer.is_at_share(self, index: u32) -> Bool {
  stay = @stays.get(index) else return false
  @phones.accounts.get(stay.account) is some(account) and account.slots_used == account.share
}

// Whether nothing was lost as over a share, unless the phone had used all of its own.
internal spec fn Buffer.has_honored_share(
  self,
  before: Buffer,
  index: u32,
  verdict: Verdict,
) -> Bool {
  before.is_at_share(index)
    or (verdict != :dropped(:over_share) and @counts.over_share == before.counts.over_share)
}
