Rule "now" needs 8 seats, 0 regions and 0 committees.
Winning coalitions: 16 of 32

Bloc           Seats  Regions  Committees  Decisive  How often      Power
Greens + Left      4        0           0         8     50.00%     33.33%
Tiny               1        0           0         0      0.00%  powerless
Farmers            4        0           0         8     50.00%     33.33%
Guilds             4        0           0         8     50.00%     33.33%
Wee                1        0           0         0      0.00%  powerless

Minimal winning coalitions: 3
  "Greens + Left" + Farmers
  "Greens + Left" + Guilds
  Farmers + Guilds

Rule "pacts" needs 8 seats, 0 regions and 0 committees.
Winning coalitions: 4 of 8

Bloc                       Seats  Regions  Committees  Decisive  How often      Power
"Greens + Left" + Farmers      8        0           0         4    100.00%    100.00%
Tiny + Wee                     2        0           0         0      0.00%  powerless
Guilds                         4        0           0         0      0.00%  powerless

Minimal winning coalitions: 1
  """Greens + Left"" + Farmers"

How power shifts from "now" to "pacts":

Bloc                          Before      After  Shift in points
"Greens + Left" + Farmers     66.67%    100.00%         up 33.33
Tiny + Wee                 powerless  powerless             none
Guilds                        33.33%  powerless       down 33.33
