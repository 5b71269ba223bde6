// The waits for end markers, and what happens when a marker comes or its wait runs out.

part of handover

// A timer that's already running isn't extended.
fn Buffer.start_timer(edit self, index: u32) {
  proved require @is_open(index)

  if @stays[index].deadline is not none { return }
  @stays[index].deadline = @now + @limits.marker_timeout
  @timers.add(index)
}

fn Buffer.stop_timer(edit self, index: u32) {
  proved require index < @stays.size and @stays[index].held.size == 0

  @stays[index].deadline = none
  @timers.remove(index)
}

// Splices the new traffic on behind what was forwarded.
fn Buffer.stop_holding(edit self, index: u32) {
  claim @slots_of(@stays[index]) == (old self).slots_of(old @stays[index])
  claim @stays[index].ready.size == old @stays[index].ready.size + old @stays[index].held.size

  edit stay = @stays[index]
  @pool.splice(edit stay.ready, edit stay.held)
  stay.is_holding = false
  rank(edit @ranking, index, stay, @phones, @limits)
  @stop_timer(index)
  if @stays[index].state is :left(_) { @start_timer(index) }
  @schedule(index)
}

fn Buffer.end_direct_stream(edit self, index: u32) {
  to = @stays[index].state.destination() else return
  @hand_over(index)
  @set_state(index, :ending(to))

  // If the stay is still holding, this marker has to wait like any other new traffic.
  if @stays[index].is_holding { @start_timer(index) } else { @stop_timer(index) }
}
