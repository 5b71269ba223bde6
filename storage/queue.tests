type Member = u32 where it < 4
type Step = add(Member) | remove(Member) | pop

test "a queue behaves like a list with no repeats" (steps: List<Step>) {
  var queue = Queue.new(4), model = List<u32>()
  for step in steps {
    match step {
      :add(number) => {
        queue.add(number)
        if not model.has(number) { model.push(number) }
      }
      :remove(number) => {
        queue.remove(number)
        model.retain(other => other != number)
      }
      :pop => {
        expect queue.pop() == model.first()
        if model.size > 0 { _ = model.remove(0) }
      }
    }
  }

  for number in model { expect queue.pop() == number }
  expect queue.pop() is none
}
