type Step = add(List<u8>) | remove(u8)

test "marks agree with a plain set" (steps: List<Step>) {
  var marks = Marks.new(), model = Set<Size>()
  for step in steps {
    match step {
      :add(drawn) => {
        numbers = Set.of(drawn.map(number => Size(number))).keys()
        added = marks.add(Group.of(numbers))
        expect added.sorted() == numbers.filter(number => not model.has(number)).sorted()
        model.extend(numbers)
      }
      :remove(number) => {
        marks.remove(number)
        _ = model.swap_remove(number)
      }
    }
  }
}

expect Marks.new().add(Group.of([0, 5, 63, 64, 700])) == [0, 5, 63, 64, 700]
