// The pricing files that several of these tests share.

// It settles, with mini left at the foot of its ladder.
pub const family = """
  ladder shelf = 0.49 to 4.99 ending .49 or .99
  let beans = 0.62
  product store, premium, mini on shelf
  margin store >= 30% over beans
  premium >= store + 0.30

  """

// Its loop takes 1,001 pushes to break the ceiling.
pub const runaway = """
  ladder cents = 0.00 to 100.00 by 0.01
  product a, b on cents
  a > b
  b > a
  a <= 10.00
  """

// The ceiling on rice breaks, and so does premium's once beans cost 0.70.
pub const groceries = """
  ladder shelf = 0.49 to 4.99 ending 9
  let beans = 0.52
  product milk, can, premium, rice on shelf
  margin milk >= 20% over 0.90
  margin can >= 30% over beans
  premium >= can + 0.40
  margin rice >= 25% over 1.50
  rice <= 1.99
  premium <= 1.29

  """

// It settles, unless today's prices push premium over its ceiling.
pub const cans = """
  ladder shelf = 0.49 to 4.99 ending 9
  let beans = 0.60
  product can, premium, tea on shelf
  margin can >= 30% over beans
  premium >= can + 0.40
  premium <= 1.69

  """
