# A store in trouble: four cans cost more than the top of the pack's ladder.
ladder shelf = 0.49 to 4.99 ending 9
product can, pack, crate, milk, tea on shelf
can >= 1.45
pack >= can * 4
crate >= pack * 2
milk >= 1.10
pack + milk <= 9.00
