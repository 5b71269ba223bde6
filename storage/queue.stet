// A first-in, first-out queue of small numbers, from which any of them can leave in constant time.

// The numbers form a doubly linked ring through an extra link at the end of the list. One that
// isn't queued links to itself.
type Link { previous: u32, next: u32 }

pub type Queue { links: List<Link>, ends: u32 }

// Makes an empty queue for the numbers below the limit.
pub fn Queue.new(limit: u32) -> Queue {
  links = List.filled_by(Int(limit) + 1, i => Link { previous: u32(i), next: u32(i) })
  Queue { links, ends: limit }
}

pub fn Queue.first(self) -> u32? {
  number = @links[@ends].next
  if number == @ends { none } else { number }
}

// A number that's already queued keeps its place.
pub fn Queue.add(edit self, number: u32) {
  require number < @ends

  if @links[number].next != number { return }
  last = @links[@ends].previous
  @links[number] = Link { previous: last, next: @ends }
  @links[last].next = number
  @links[@ends].previous = number
}

// Does nothing if the number isn't queued.
pub fn Queue.remove(edit self, number: u32) {
  require number < @ends

  link = @links[number]
  @links[link.previous].next = link.next
  @links[link.next].previous = link.previous
  @links[number] = Link { previous: number, next: number }
}

pub fn Queue.pop(edit self) -> u32? {
  number = try @first()
  @remove(number)
  number
}
