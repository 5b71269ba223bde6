// Which towers get a turn in each tick. One with no stay has nothing to send and no deadline, so
// it's left out.

import ../handover { Buffer }

pub type Rota { pub readonly numbers: List<u32>, is_tidy: Bool }

// Every tower starts on the rota.
pub fn Rota.new(towers: u32) -> Rota {
  Rota { numbers: List.filled_by(towers, n => u32(n)), is_tidy: true }
}

// Call this before a tower opens a stay.
pub fn Rota.enroll(edit self, number: u32, tower: Buffer) {
  if tower.has_open_stay() { return }
  @numbers.push(number)
  @is_tidy = false
}

// A tower that ends its turn with no stay gets no more, however its last one closed.
pub fn Rota.end_turn(edit self, tower: Buffer) {
  if not tower.has_open_stay() { @is_tidy = false }
}

// Puts the turns in rising order. It's too slow to do in every tick, so it waits for a change.
pub fn Rota.tidy(edit self, towers: [Buffer]) {
  if @is_tidy { return }
  @numbers.retain(number => towers[number].has_open_stay())
  @numbers.sort()
  @numbers.dedup()
  @is_tidy = true
}
