// Finds which of many numbers aren't marked yet, by looking at 64 of them at a time.
import masks

// Bit k stands for the number 64 * at + k.
data Word { at: Size, bits: u64 }

pub type Group { words: List<Word> }

// It's smallest and quickest if the numbers are in order.
pub fn Group.of(numbers: [Size]) -> Group {
  var words = List<Word>()
  for number in numbers {
    if words.last()?.at != number / 64 { words.push(Word { at: number / 64, bits: 0 }) }
    words[words.size - 1].bits |= bit_of(number)
  }

  Group { words }
}

fn bit_of(number: Size) -> u64 { u64(1) <<% (number % 64) }

pub type Marks { words: List<u64> = [] }

pub fn Marks.new() -> Marks { Marks {} }

// Marks the group's numbers, and returns those that weren't marked.
pub fn Marks.add(edit self, group: Group) -> List<Size> {
  var added = List<Size>()
  for Word { at, bits } in group.words {
    if at >= @words.size { @words.grow_to(at + 1, 0) }
    var unmarked = bits & ~@words[at]
    @words[at] |= bits
    while unmarked != 0 {
      added.push(64 * at + masks.first_set_bit(unmarked))
      unmarked = masks.clear_first_set_bit(unmarked)
    }
  }

  added
}

pub fn Marks.remove(edit self, number: Size) {
  if number / 64 < @words.size { @words[number / 64] &= ~bit_of(number) }
}
