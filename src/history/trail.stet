// What's kept of each product's pushes once the log is full.
part of history

// A push that came after the log was full. The log can't say where its inputs stood, so it has its
// own copy of them.
data Unlogged { time: Int, push: Push, inputs: List<Standing> }

// How often a product was pushed, and those of its first and last few pushes that aren't logged.
type Trail { count: Int = 0, early: List<Unlogged> = [], late: Deque<Unlogged> = Deque() }

fn Trail.keep(edit self, take unlogged: Unlogged) {
  claim @count == old @count
  claim every each in @kept() { each == old unlogged or (old self).kept().has(each) }

  if @count < kept_at_each_end {
    @early.push(unlogged)
    return
  }

  @late.push_back(unlogged)
  if @late.size > kept_at_each_end { _ = @late.pop_front() }
}

// The push with this number, counting from 1, if it was kept without being logged.
fn Trail.get(self, number: Int) -> read Unlogged? {
  for unlogged in @early {
    if unlogged.push.raised.pushes == number { return unlogged }
  }

  for unlogged in @late {
    if unlogged.push.raised.pushes == number { return unlogged }
  }

  none
}
