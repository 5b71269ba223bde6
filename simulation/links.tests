// Sends the numbers below 50 at once, and returns those that have arrived by the given time.
fn arrivals(link: Link, time: Duration) -> List<Int> {
  var in_flight = InFlight<Int>.new(1), arrived = List<Int>()
  for n in 0..50 { expect in_flight.send(n, link, 0s) == (link.loss == 0.0) }
  while in_flight.next_arrival(time) is some(n) { arrived.push(n) }
  arrived
}

test "a sound link takes exactly its delay, and keeps the order" {
  expect arrivals(Link { delay: 5ms }, 4999us) == []
  expect arrivals(Link { delay: 5ms }, 5ms) == List.filled_by(50, n => n)
}

test "a faulty link loses, repeats or reorders" {
  expect arrivals(Link { delay: 5ms, loss: 1.0 }, 1s) == []
  expect arrivals(Link { delay: 5ms, repeat: 1.0 }, 1s) == List.filled_by(100, n => n / 2)
  shuffled = arrivals(Link { delay: 5ms, jitter: 3ms }, 8ms)
  expect shuffled.size == 50 and not shuffled.is_sorted()
}
