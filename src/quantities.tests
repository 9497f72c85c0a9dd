// Random arithmetic on numbers, percentages and `let`s, and what kind of thing each comes to. The
// kinds are worked out from README.md's words, with no code shared with the program.
import random { Rng }

type Shape = operand | multiple | sum

pub data Quantity {
  written: Text,
  is_bare: Bool = false,
  is_percentage: Bool = false,
  is_mixed: Bool = false,  // Somewhere in it, a percentage is added to something that isn't one.
  shape: Shape = :operand,
  is_negative: Bool = false,
}

pub fn Quantity.is_amount(self) -> Bool { not @is_percentage and not @is_mixed }

fn Quantity.as_operand(self) -> Text {
  if @shape is :operand { @written } else { "({@written})" }
}

// It has only the parentheses that it needs, so that long runs of `*` and `/` are tested too.
fn Quantity.joined(self, sign: Str, other: Quantity) -> Quantity {
  left = if @shape is :sum { @as_operand() } else { @written }
  Quantity {
    written: "{left}{sign}{other.as_operand()}",
    is_bare: @is_bare and other.is_bare,
    is_mixed: @is_mixed or other.is_mixed,
    shape: :multiple,
    is_negative: @is_negative != other.is_negative,
  }
}

fn Quantity.times(self, other: Quantity) -> Quantity {
  is_percentage = (@is_percentage and (other.is_percentage or other.is_bare))
    or (@is_bare and other.is_percentage)
  Quantity { ..@joined("*", other), is_percentage }
}

fn Quantity.divided_by(self, other: Quantity) -> Quantity {
  Quantity { ..@joined("/", other), is_percentage: @is_percentage }
}

// It adds or subtracts, whichever leads away from zero, so that nothing is ever divided by zero.
fn Quantity.plus(self, other: Quantity) -> Quantity {
  sum = @joined(if @is_negative == other.is_negative { "+" } else { "-" }, other)
  Quantity {
    ..sum,
    is_percentage: @is_percentage,
    is_mixed: sum.is_mixed or @is_percentage != other.is_percentage,
    shape: :sum,
    is_negative: @is_negative,
  }
}

// `lets` has each name that its quantities use, with the value that it stands for.
pub type Writer { rng: Rng, lets: List<(Text, Quantity)> = [] }

pub fn Writer.new(seed: u64) -> Writer { Writer { rng: random.new(seed) } }

pub fn Writer.quantity(edit self, depth: Int = 3) -> Quantity {
  if depth == 0 { return @number() }
  first = @quantity(depth - 1)
  match @rng.below(9) {
    0 | 1 => first.times(@quantity(depth - 1))
    2 | 3 => first.divided_by(@quantity(depth - 1))
    4 => first.plus(@quantity(depth - 1))
    5 => Quantity {
      ..first,
      written: "-{first.as_operand()}",
      shape: :multiple,
      is_negative: not first.is_negative,
    }
    6 if not first.is_mixed => @named(first)
    else => first
  }
}

pub fn Writer.unmixed(edit self) -> Quantity {
  loop {
    quantity = @quantity()
    if not quantity.is_mixed { return quantity }
  }
}

fn Writer.number(edit self) -> Quantity {
  match @rng.below(3) {
    0 => Quantity { written: ["2", "10", "1.5", ".5"][@rng.below(4)], is_bare: true }
    1 => Quantity { written: ["2.00", "1.25", ".50", "0.625"][@rng.below(4)] }
    else => Quantity { written: ["20%", "2.5%", "12.50%"][@rng.below(3)], is_percentage: true }
  }
}

// Declares a `let`, above or below those that it uses.
fn Writer.named(edit self, value: Quantity) -> Quantity {
  name = "value{@lets.size}"
  @lets.insert(@rng.below(@lets.size + 1), (name, value))
  Quantity { ..value, written: name, is_bare: false, shape: :operand }
}

pub fn Writer.declarations(self) -> List<Text> {
  @lets.map(((name, value)) => "let {name} = {value.written}")
}
