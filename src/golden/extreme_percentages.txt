bloc Crown: 15 0 0
bloc Town A: 1 0 0
bloc Town B: 1 0 0
bloc Town C: 1 0 0
bloc Town D: 1 0 0
bloc Town E: 1 0 0
bloc Town F: 1 0 0
bloc Town G: 1 0 0
bloc Town H: 1 0 0
bloc Town I: 1 0 0
bloc Town J: 1 0 0
bloc Town K: 1 0 0
bloc Town L: 1 0 0
bloc Town M: 1 0 0
bloc Town N: 1 0 0
bloc Town O: 1 0 0
rule now: 15 0 0
