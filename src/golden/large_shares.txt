bloc North: 600000000000000000 0 0
bloc South: 300000000000000000 0 0
bloc Isle: 3 0 0
rule thirds: 2/3 0 0
rule over: >2/3 0 0
rule decimal: 66.67% 0 0
