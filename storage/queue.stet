// A first-in, first-out queue of small numbers, from which any of them can leave in constant time.

// The numbers form a doubly linked ring through an extra link at the end of the list. One that
// isn't queued links to itself.
type Link { previous: u32, next: u32 }

pub type Queue {
  links: List<Link>,

  // The limit that every number is below, and so also the index of the extra link, which points to
  // both ends of the queue.
  pub readonly ends: u32,

  pub readonly members: ProofOnly<List<u32>>,
}
  claim @links.size == @ends + 1
  claim every number in @members { number < @ends }
  claim every j in 0..@members.size {
    every i in 0..j { @members[i] != @members[j] }
  }

  // The ring goes through the members in order, and through nothing else.
  claim if @members.size == 0 {
    are_linked(@links, @ends, @ends)
  } else {
    are_linked(@links, @ends, @members[0])
      and are_linked(@links, @members[@members.size - 1], @ends)
  }
  claim every i in 1..@members.size { are_linked(@links, @members[i - 1], @members[i]) }
  claim every number in 0..@ends { @members.has(number) or are_linked(@links, number, number) }

spec fn are_linked(links: [Link], earlier: u32, later: u32) -> Bool {
  earlier < links.size
    and later < links.size
    and links[earlier].next == later
    and links[later].previous == earlier
}

pub spec fn Queue.has(self, number: Int) -> Bool {
  0 <= number < @ends and @members.has(u32(number))
}

// Makes an empty queue for the numbers below the limit.
pub fn Queue.new(limit: u32) -> Queue {
  claim result.ends == limit and result.members.size == 0

  links = List.filled_by(Int(limit) + 1, i => Link { previous: u32(i), next: u32(i) })
  Queue { links, ends: limit, members: proof_only([]) }
}

pub fn Queue.first(self) -> u32? {
  claim result == @members.first()

  number = @links[@ends].next
  if number == @ends { none } else { number }
}

// A number that's already queued keeps its place.
pub fn Queue.add(edit self, number: u32) {
  require number < @ends
  claim @members == if (old @members).has(number) { old @members } else { old @members + [number] }

  if @links[number].next != number { return }
  prove not @members.has(number)
  last = @links[@ends].previous
  @links[number] = Link { previous: last, next: @ends }
  @links[last].next = number
  @links[@ends].previous = number
  @members = proof_only(@members + [number])
}

// Does nothing if the number isn't queued.
pub fn Queue.remove(edit self, number: u32) {
  require number < @ends
  claim @members == all_but(old @members, number)
  claim every other: u32 {
    @members.has(other) == (other != number and (old @members).has(other))
  }

  link = @links[number]
  @links[link.previous].next = link.next
  @links[link.next].previous = link.previous
  @links[number] = Link { previous: number, next: number }
  @members = proof_only(all_but(@members, number))
}

pub spec fn all_but(members: [u32], number: u32) -> [u32] {
  if members.find(number) is some(at) { members.without(at) } else { members }
}

pub fn Queue.pop(edit self) -> u32? {
  claim result == (old @members).first()
  claim @members == if result is none { old @members } else { (old @members)[1..] }

  number = try @first()
  @remove(number)
  number
}
