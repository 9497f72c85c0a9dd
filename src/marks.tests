type Step = add(List<u8>) | remove(u8)

test "marks agree with a plain set" (steps: List<Step>) {
  var marks = Marks.new(), model = Set<Size>()
  for step in steps {
    match step {
      :add(drawn) => {
        products = Set.of(drawn.map(product => Size(product))).keys()
        added = marks.add(Group.of(products))
        expect added.sorted() == products.filter(product => not model.has(product)).sorted()
        model.extend(products)
      }
      :remove(product) => {
        marks.remove(product)
        _ = model.swap_remove(product)
      }
    }
  }
}

expect Marks.new().add(Group.of([0, 5, 63, 64, 700])) == [0, 5, 63, 64, 700]
