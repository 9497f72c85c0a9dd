// The rules that are due to be checked, and the order to check them in.
//
// The order can't change the settled prices, but it decides which of several ceilings is named.
// It's chosen to keep the work and the chains short: a rule waits until its inputs have settled,
// unless they're in a loop with it, and the rules of a loop take turns.
import ./constraint { Constraint }
import ./sheet { Sheet }

pub type Agenda {
  rule_stages: List<Int>,
  pub readonly readers: List<List<Size>>,  // For each product, the rules that have it as an input.
  pub readonly is_due: List<Bool>,
  queue: Deque<Size> = Deque(),  // The rules of the stage that's being settled.
  waiting: List<Size>,           // Those of later stages, with the next one last.
}
  claim every rule, is_due in @is_due {
    if is_due { @queue.items().has(rule) or @waiting.has(rule) }
  }

// Every rule is listed as a reader of each of its inputs.
pub spec fn Agenda.covers(self, sheet: Sheet) -> Bool {
  @is_due.size == sheet.rules.size
    and every rule in 0..sheet.rules.size { lists(@readers, sheet, rule) }
}

spec fn lists(readers: [List<Size>], sheet: Sheet, rule: Int) -> Bool {
  0 <= rule < sheet.rules.size and every input in sheet.rules[rule].constraint.inputs {
    input.product < readers.size and readers[input.product].has(rule)
  }
}

pub spec fn Agenda.size(self) -> Int { @queue.size + @waiting.size }

// Every rule starts out due. `stages` has each product's stage in the graph of pushes.
pub fn Agenda.new(sheet: Sheet, stages: [Int]) -> Agenda {
  claim result.covers(sheet)
  claim every is_due in result.is_due { is_due }

  order = turn_order(sheet)
  var readers = List.filled(sheet.products.size, List<Size>())
  for turn, rule in order {
    invariant every done in order[..turn] { lists(readers, sheet, done) }

    list_reader(edit readers, sheet, rule)
  }

  rule_stages = sheet.rules.map(rule => stage_of(rule.constraint, stages))
  var waiting = order.reversed()
  waiting.sort_by_int(rule => -rule_stages[rule])
  Agenda { rule_stages, readers, is_due: List.filled(sheet.rules.size, true), waiting }
}

fn list_reader(edit readers: [List<Size>], sheet: Sheet, rule: Size) {
  claim lists(readers, sheet, rule)
  claim every other in 0..sheet.rules.size {
    if lists(old readers, sheet, other) { lists(readers, sheet, other) }
  }

  for input in sheet.rules[rule].constraint.inputs { readers[input.product].push(rule) }
}

// A rise can only break the rules that have that product as an input.
pub fn Agenda.add_readers(edit self, product: Size) {
  claim @readers == old @readers and @is_due.size == old @is_due.size
  claim every rule, was_due in old @is_due {
    if was_due or @readers[product].has(rule) { @is_due[rule] }
  }

  // If much of the store reads a loop, nearly all are due already. A search skips those quickest.
  var at = 0
  while @readers[product][at..].find_where(rule => not @is_due[rule]) is some(skipped) {
    @add(@readers[product][at + skipped])
    at += skipped + 1
  }
}

fn Agenda.add(edit self, rule: Size) {
  claim @readers == old @readers and @is_due == (old @is_due).with_item_at(rule, true)

  // No rule of an earlier stage reads this stage's products, and those of later ones are still due.
  @is_due[rule] = true
  @queue.push_back(rule)
}

pub fn Agenda.next(edit self) -> Size? {
  claim @readers == old @readers
  claim match result {
    some(rule) => @is_due == (old @is_due).with_item_at(rule, false) and @size() < old @size()
    none => @is_due == old @is_due and not @is_due.has(true) and old @size() == 0
  }

  if @queue.is_empty() { @start_stage() }
  rule = try @queue.pop_front()
  @is_due[rule] = false
  rule
}

// Whether all the rules of earlier stages than this have settled, and no other is under way.
pub fn Agenda.is_ready_for(self, stage: Int) -> Bool {
  claim result or @size() > 0

  if not @queue.is_empty() { return false }
  next = @waiting.last() else return true
  @rule_stages[next] >= stage
}

fn Agenda.start_stage(edit self) {
  stage = @rule_stages[@waiting.last() else return]
  while @waiting.last() is some(rule) and @rule_stages[rule] == stage {
    @queue.push_back(rule)
    _ = @waiting.pop()
  }
}

// Rules take their turns in the order of their text, so that where they stand in the file
// can't decide which one gets the credit for a push. Ceilings go last, to see all that's asked.
fn turn_order(sheet: Sheet) -> List<Size> {
  claim every rule in result { rule < sheet.rules.size }
  claim every rule in 0..sheet.rules.size { result.has(rule) }

  var order = List.filled_by(sheet.rules.size, rule => Size(rule))
  order.sort_by(at => (sheet.rules[at].constraint.target is none, sheet.rules[at].text[..]))
  order
}

// A rule has the latest stage of the products that it names. If it pushes one, that's the latest.
fn stage_of(constraint: Constraint, stages: [Int]) -> Int {
  if constraint.target is some(target) { return stages[target.product] }
  constraint.inputs.map(input => stages[input.product]).max() else 0
}
