// These are small, so that ties are common. Most of the sizes aren't a power of two.
type StayCount = u32 where 1 <= it <= 11
type Few = u32 where it < 4
type Change { stay: u8, phone: Few, packets: Few }

test "a ranking's leader is the one that a search finds" (stays: StayCount, changes: List<Change>) {
  var ranking = Ranking.new(stays), model = List<Entry>()
  for change in changes {
    entry = Entry { phone: change.phone, stay: change.stay % stays, packets: change.packets }
    ranking.update(entry)
    model.retain(other => other.stay != entry.stay)
    if entry.packets > 0 { model.push(entry) }

    most = model.map(other => other.packets).max()
    fullest = model.filter(other => other.packets == most)
    expect ranking.leader()?.phone == fullest.map(other => other.phone).min()
    if ranking.leader() is some(leader) { expect fullest.has(leader) }
  }
}

test "a new ranking has no leader" { expect Ranking.new(u32(each(0..4))).leader() is none }
