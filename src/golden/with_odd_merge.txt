bloc Left: the union: 3 0 0
bloc District #3: 2 0 0
bloc Farmers: 4 0 0
bloc Isles: 2 0 0
rule now: >1/2 0 0
rule pact: >1/2 0 0
merge District #3 + Left: the union
rule front: >1/2 0 0
merge Left: the union + District #3 + Isles
