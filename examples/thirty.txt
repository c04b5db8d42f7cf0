# Thirty blocs of uneven size, and a dozen rules. The times in README.md are for this senate.
bloc Bloc 1: 19 7 4
bloc Bloc 2: 6 1 2
bloc Bloc 3: 93 4 11
bloc Bloc 4: 20 6 4
bloc Bloc 5: 11 4 5
bloc Bloc 6: 3 0 2
bloc Bloc 7: 67 7 9
bloc Bloc 8: 3 1 1
bloc Bloc 9: 11 4 2
bloc Bloc 10: 21 7 6
bloc Bloc 11: 3 2 3
bloc Bloc 12: 12 2 2
bloc Bloc 13: 18 4 5
bloc Bloc 14: 13 4 3
bloc Bloc 15: 18 4 5
bloc Bloc 16: 2 1 2
bloc Bloc 17: 11 5 0
bloc Bloc 18: 16 5 4
bloc Bloc 19: 97 4 9
bloc Bloc 20: 2 1 2
bloc Bloc 21: 12 2 2
bloc Bloc 22: 21 3 2
bloc Bloc 23: 6 2 2
bloc Bloc 24: 12 2 2
bloc Bloc 25: 7 4 2
bloc Bloc 26: 12 3 3
bloc Bloc 27: 10 3 5
bloc Bloc 28: 17 1 1
bloc Bloc 29: 61 4 3
bloc Bloc 30: 10 4 1

rule Rule 1: 346 0 0
rule Rule 2: 251 38 0
rule Rule 3: 346 69 75
rule Rule 4: 0 35 0
rule Rule 5: 446 0 38
rule Rule 6: 427 53 67
rule Rule 7: 0 0 47
rule Rule 8: 0 45 69
rule Rule 9: 252 46 42
rule Rule 10: 270 0 0
rule Rule 11: 448 61 0
rule Rule 12: 370 46 65
