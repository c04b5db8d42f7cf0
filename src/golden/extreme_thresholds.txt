bloc A: 3 0 0
bloc B: 2 0 0
rule anyone: 0 0 0
rule nobody: >100% 0 0
rule both: 100% 0 0
