expect [0, 100, 150, 400, 450].map(total => Int(stars_for(total, 100))) == [3, 3, 2, 2, 1]

expect verdict(0, 0) == "A perfect stow!"
expect verdict(0, 100) == "You beat the bosun by $100!"
expect verdict(100, 100) == "You matched the bosun!"
expect verdict(350, 100) == "$250 over par"
