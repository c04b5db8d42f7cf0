bloc Capital League: 42 1 4
bloc Harbor Guilds: 27 2 2
bloc Hill Farmers: 20 4 1
bloc River Towns: 6 1 2
bloc Outer Isles: 5 3 0
rule unanimous: 100% 0 0
rule pact: >1/2 2/3 0
merge River Towns + Hill Farmers
rule exit: >1/2 0 0
drop River Towns
