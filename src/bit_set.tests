type Step = add(List<u8>) | remove(u8)

test "a bit set agrees with a plain set" (steps: List<Step>) {
  var bits = BitSet.new(), model = Set<Size>()
  for step in steps {
    match step {
      :add(drawn) => {
        numbers = Set.of(drawn.map(number => Size(number))).keys()
        added = bits.add(Group.of(numbers))
        expect added.sorted() == numbers.filter(number => not model.has(number)).sorted()
        model.extend(numbers)
      }
      :remove(number) => {
        bits.remove(number)
        _ = model.swap_remove(number)
      }
    }
  }
}

expect BitSet.new().add(Group.of([0, 5, 63, 64, 700])) == [0, 5, 63, 64, 700]
