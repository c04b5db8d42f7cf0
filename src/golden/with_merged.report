Rule "unanimous" needs 100 seats (100% of 100), 0 regions and 0 committees.
Winning coalitions: 1 of 32

Bloc            Seats  Regions  Committees  Decisive  How often   Power
Capital League     42        1           4         1      6.25%  20.00%
Harbor Guilds      27        2           2         1      6.25%  20.00%
Hill Farmers       20        4           1         1      6.25%  20.00%
River Towns         6        1           2         1      6.25%  20.00%
Outer Isles         5        3           0         1      6.25%  20.00%

Minimal winning coalitions with River Towns: 1
  Capital League + Harbor Guilds + Hill Farmers + River Towns + Outer Isles

Rule "pact" needs 51 seats (more than 1/2 of 100), 8 regions (2/3 of 11) and 0 committees.
Winning coalitions: 4 of 16

Bloc                        Seats  Regions  Committees  Decisive  How often   Power
Capital League                 42        1           4         2     25.00%  20.00%
Harbor Guilds                  27        2           2         2     25.00%  20.00%
Hill Farmers + River Towns     26        5           3         4     50.00%  40.00%
Outer Isles                     5        3           0         2     25.00%  20.00%

Minimal winning coalitions with "Hill Farmers + River Towns": 3
  Capital League + Harbor Guilds + "Hill Farmers + River Towns"
  Capital League + "Hill Farmers + River Towns" + Outer Isles
  Harbor Guilds + "Hill Farmers + River Towns" + Outer Isles

Rule "exit" needs 48 seats (more than 1/2 of 94), 0 regions and 0 committees.
Winning coalitions: 7 of 16

Bloc            Seats  Regions  Committees  Decisive  How often   Power
Capital League     42        1           4         5     62.50%  41.67%
Harbor Guilds      27        2           2         3     37.50%  25.00%
Hill Farmers       20        4           1         3     37.50%  25.00%
Outer Isles         5        3           0         1     12.50%   8.33%

Minimal winning coalitions with River Towns: absent

How power shifts from "unanimous" to "pact":

Bloc                        Before   After  Shift in points
Capital League              20.00%  20.00%             none
Harbor Guilds               20.00%  20.00%             none
Hill Farmers + River Towns  40.00%  40.00%             none
Outer Isles                 20.00%  20.00%             none

How power shifts from "unanimous" to "exit":

Bloc            Before   After  Shift in points
Capital League  20.00%  41.67%         up 21.67
Harbor Guilds   20.00%  25.00%          up 5.00
Hill Farmers    20.00%  25.00%          up 5.00
River Towns     20.00%  absent       down 20.00
Outer Isles     20.00%   8.33%       down 11.67
