// Looks up the inputs of logged pushes, without repeating those that haven't changed.
part of history

// Where many rules read much the same products, one push's inputs are nearly all the last one's. So
// this remembers which products' standings at `time` have been given out.
type Cursor { time: Int = 0, given: BitSet = BitSet.new(), widest_rule: Size = 0 }

// A push's inputs, but for any that the cursor knows it has been given. It's quickest if the pushes
// are taken in order, either forward or backward.
fn Log.new_inputs(self, time: Int, edit cursor: Cursor) -> List<Standing> {
  proved require 0 < time <= @pushes.size

  claim every input in result { @past.push_at(time).inputs.has(input) }
  claim every standing: Standing {
    if @past.push_at(time).inputs.has(standing) or @has_given(cursor, standing) {
      @has_given(old cursor, standing) or result.has(standing)
    }
  }

  rule = @pushes[time - 1].rule
  prove @past.could_make(time - 1, @pushes[time - 1])
  @move(edit cursor, time - 1)
  cursor.widest_rule = max(cursor.widest_rule, @index.products[rule].size)
  @index.give(rule, edit cursor.given).map(product => @standing_at(time - 1, product))
}

// Forgets the products that were pushed in between, or all of them if that's less work.
fn Log.move(self, edit cursor: Cursor, time: Int) {
  claim cursor.time == time
  claim every standing: Standing {
    if @has_given(cursor, standing) { @has_given(old cursor, standing) }
  }

  (earlier, later) = (min(cursor.time, time), max(cursor.time, time))
  if later - earlier > cursor.widest_rule {
    cursor = Cursor { time }
    return
  }

  for at in earlier..later {
    invariant every product: Size {
      if @index.is_given(product, cursor.given) {
        @index.is_given(product, (old cursor).given)
          and @past.at(at, product) == @past.at(earlier, product)
      }
    }

    @index.take_back(@pushes[at].raised.product, edit cursor.given)
  }

  cursor.time = time
}
