bloc North: 1 0 0
bloc East: 1 0 0
bloc South: 1 0 0
bloc West: 1 0 0
bloc Coast: 1 0 0
rule majority: >1/2 0 0
