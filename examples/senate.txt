# Each line gives seats, regions and committees.
bloc Capital League:   42 1 4
bloc Harbor Guilds:    27 2 2
bloc Hill Farmers:     20 4 1
bloc River Towns:       6 1 2
bloc Outer Isles:       5 3 0

# Today a majority of the seats is enough.
rule current:          51 0 0

# The reform also asks for a majority of the regions and of the committees.
rule reform:           51 6 5
