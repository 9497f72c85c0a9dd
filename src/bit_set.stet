// A set of numbers that can tell which of a whole group are new to it, 64 at a time.
import masks

// Bit k stands for the number 64 * at + k.
data Word { at: Size, bits: u64 }

spec fn Word.has(self, number: Size) -> Bool { number / 64 == @at and has_bit(@bits, number % 64) }

pub type Group { words: List<Word> }

pub spec fn Group.has(self, number: Size) -> Bool {
  any word in @words { word.has(number) }
}

// It's smallest and quickest if the numbers are in order.
pub fn Group.of(numbers: [Size]) -> Group {
  claim every number: Size { result.has(number) == numbers.has(number) }

  var words = List<Word>()
  for number in numbers {
    if words.last()?.at != number / 64 { words.push(Word { at: number / 64, bits: 0 }) }
    words[words.size - 1].bits |= bit_of(number)
  }

  Group { words }
}

fn bit_of(number: Size) -> u64 {
  claim every k in 0..64 { has_bit(result, k) == (k == number % 64) }

  u64(1) <<% (number % 64)
}

pub type BitSet { words: List<u64> = [] }

pub spec fn BitSet.has(self, number: Size) -> Bool {
  has_bit(@words.get(number / 64) else 0, number % 64)
}

pub fn BitSet.new() -> BitSet {
  claim every number: Size { not result.has(number) }

  BitSet {}
}

// Returns those of the group's numbers that are new.
pub fn BitSet.add(edit self, group: Group) -> List<Size> {
  claim every number: Size {
    @has(number) == ((old self).has(number) or group.has(number))
      and result.has(number) == (group.has(number) and not (old self).has(number))
  }

  var added = List<Size>()
  for word in group.words { @add_word(word).list_in(edit added) }

  added
}

// Returns the part of the word that's new.
fn BitSet.add_word(edit self, word: Word) -> Word {
  claim every number: Size {
    @has(number) == ((old self).has(number) or word.has(number))
      and result.has(number) == (word.has(number) and not (old self).has(number))
  }

  if word.at >= @words.size { @words.grow_to(word.at + 1, 0) }
  new_bits = word.bits & ~@words[word.at]
  @words[word.at] |= word.bits
  Word { at: word.at, bits: new_bits }
}

fn Word.list_in(self, edit numbers: List<Size>) {
  claim every number: Size {
    numbers.has(number) == ((old numbers).has(number) or @has(number))
  }

  var left = @bits
  while left != 0 {
    invariant every k in 0..64 { has_bit(@bits, k) or not has_bit(left, k) }
    invariant every number: Size {
      numbers.has(number)
        == ((old numbers).has(number) or (@has(number) and not has_bit(left, number % 64)))
    }

    numbers.push(64 * @at + masks.first_set_bit(left))
    left = masks.clear_first_set_bit(left)
  }
}

pub fn BitSet.remove(edit self, number: Size) {
  claim every each: Size { @has(each) == ((old self).has(each) and each != number) }

  if number / 64 < @words.size { @words[number / 64] &= ~bit_of(number) }
}
