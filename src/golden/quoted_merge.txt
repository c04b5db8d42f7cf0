bloc Greens + Left: 4 0 0
bloc Tiny: 1 0 0
bloc Farmers: 4 0 0
bloc Guilds: 4 0 0
bloc Wee: 1 0 0
rule now: 8 0 0
rule pacts: 8 0 0
merge farmers + "Greens + Left"
merge Tiny + Wee
