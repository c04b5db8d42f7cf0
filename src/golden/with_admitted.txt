bloc A: 3 0 0
bloc B: 2 0 0
bloc C: 2 0 0
rule now: >1/2 0 0
rule wider: >1/2 0 0
admit Greens + Left: 4 0 0
