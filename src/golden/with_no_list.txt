bloc A: 3 0 0
bloc B: 2 0 0
bloc C: 2 0 0
rule now: 4 0 0
rule beyond: 8 0 0
