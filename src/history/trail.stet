// What's kept of each product's pushes once the log is full.
part of history

// How often a product was pushed, and those of its first and last few pushes that aren't logged.
type Trail { count: Int = 0, early: List<Event> = [], late: Deque<Event> = Deque() }

fn Trail.keep(edit self, take event: Event) {
  claim @count == old @count
  claim every kept in @events() { kept == old event or (old self).events().has(kept) }

  if @count < kept_at_each_end {
    @early.push(event)
    return
  }

  @late.push_back(event)
  if @late.size > kept_at_each_end { _ = @late.pop_front() }
}

// The push with this number, counting from 1, if it was kept without being logged.
fn Trail.get(self, number: Int) -> read Event? {
  for event in @early {
    if event.push.raised.pushes == number { return event }
  }

  for event in @late {
    if event.push.raised.pushes == number { return event }
  }

  none
}
