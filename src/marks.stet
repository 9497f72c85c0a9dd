// Finds which of a rule's many products aren't marked yet, by looking at 64 of them at a time.
import masks

// Bit k stands for product 64 * at + k.
data Word { at: Size, bits: u64 }

pub type Group { pub readonly products: List<Size>, words: List<Word> }

// It's smallest and quickest if the products are in order.
pub fn Group.of(take products: List<Size>) -> Group {
  var words = List<Word>()
  for product in products {
    if words.last()?.at != product / 64 { words.push(Word { at: product / 64, bits: 0 }) }
    words[words.size - 1].bits |= bit_of(product)
  }

  Group { products, words }
}

fn bit_of(product: Size) -> u64 { u64(1) <<% (product % 64) }

pub type Marks { words: List<u64> = [] }

pub fn Marks.new() -> Marks { Marks {} }

// Marks the group's products, and returns those that weren't marked.
pub fn Marks.add(edit self, group: Group) -> List<Size> {
  var added = List<Size>()
  for Word { at, bits } in group.words {
    if at >= @words.size { @words.grow_to(at + 1, 0) }
    var unmarked = bits & ~@words[at]
    @words[at] |= bits
    while unmarked != 0 {
      added.push(64 * at + masks.first_set_bit(unmarked))
      unmarked = masks.clear_first_set_bit(unmarked)
    }
  }

  added
}

pub fn Marks.remove(edit self, product: Size) {
  if product / 64 < @words.size { @words[product / 64] &= ~bit_of(product) }
}
