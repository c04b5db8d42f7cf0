bloc Left: the union: 5 1 0
bloc District #3: 4 1 0
bloc Wards 1 2: 2 1 0
rule Plan B: 2027 or 2028: >1/2 0 0
rule Bill #12: draft 2: 2/3 2 0
merge District #3 + Left: the union
