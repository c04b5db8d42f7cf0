bloc Capital League:   42 1 4
bloc Harbor Guilds:    27 2 2
bloc Hill Farmers:     20 4 1
bloc River Towns:       6 1 2
bloc Outer Isles:       5 3 0

rule current:          >1/2 0 0

# The proposal changes the senate, and also asks for two thirds of its regions.
rule enlarged:         >1/2 2/3 0
set Harbor Guilds:     30 2 2
admit New Towns:        8 1 0
drop Outer Isles
merge Hill Farmers + River Towns
