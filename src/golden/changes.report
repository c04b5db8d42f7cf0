Rule "current" needs 51 seats (more than 1/2 of 100), 0 regions and 0 committees.
Winning coalitions: 16 of 32

Bloc            Seats  Regions  Committees  Decisive  How often   Power
Capital League     42        1           4        10     62.50%  38.46%
Harbor Guilds      27        2           2         6     37.50%  23.08%
Hill Farmers       20        4           1         6     37.50%  23.08%
River Towns         6        1           2         2     12.50%   7.69%
Outer Isles         5        3           0         2     12.50%   7.69%

Minimal winning coalitions: 5 (the first 3, smallest first)
  Capital League + Harbor Guilds
  Capital League + Hill Farmers
  Capital League + River Towns + Outer Isles

Rule "enlarged" needs 54 seats (more than 1/2 of 106), 6 regions (2/3 of 9) and 0 committees.
Winning coalitions: 6 of 16

Bloc                        Seats  Regions  Committees  Decisive  How often      Power
Capital League                 42        1           4         2     25.00%     20.00%
Harbor Guilds                  30        2           2         2     25.00%     20.00%
Hill Farmers + River Towns     26        5           3         6     75.00%     60.00%
New Towns                       8        1           0         0      0.00%  powerless

Minimal winning coalitions: 2
  Capital League + "Hill Farmers + River Towns"
  Harbor Guilds + "Hill Farmers + River Towns"

Rule "as it is" needs 51 seats (more than 1/2 of 100), 0 regions and 0 committees.
Winning coalitions: 16 of 32

Bloc            Seats  Regions  Committees  Decisive  How often   Power
Capital League     42        1           4        10     62.50%  38.46%
Harbor Guilds      27        2           2         6     37.50%  23.08%
Hill Farmers       20        4           1         6     37.50%  23.08%
River Towns         6        1           2         2     12.50%   7.69%
Outer Isles         5        3           0         2     12.50%   7.69%

Minimal winning coalitions: 5 (the first 3, smallest first)
  Capital League + Harbor Guilds
  Capital League + Hill Farmers
  Capital League + River Towns + Outer Isles

How power shifts from "current" to "enlarged":

Bloc                        Before      After  Shift in points
Capital League              38.46%     20.00%       down 18.46
Harbor Guilds               23.08%     20.00%        down 3.08
Hill Farmers + River Towns  30.77%     60.00%         up 29.23
Outer Isles                  7.69%     absent        down 7.69
New Towns                   absent  powerless             none

How power shifts from "current" to "as it is":

Bloc            Before   After  Shift in points
Capital League  38.46%  38.46%             none
Harbor Guilds   23.08%  23.08%             none
Hill Farmers    23.08%  23.08%             none
River Towns      7.69%   7.69%             none
Outer Isles      7.69%   7.69%             none
