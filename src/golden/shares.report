Rule "current" needs 51 seats (more than 50% of 100), 0 regions and 0 committees.
Winning coalitions: 16 of 32

Bloc            Seats  Regions  Committees  Decisive  How often   Power
Capital League     42        1           4        10     62.50%  38.46%
Harbor Guilds      27        2           2         6     37.50%  23.08%
Hill Farmers       20        4           1         6     37.50%  23.08%
River Towns         6        1           2         2     12.50%   7.69%
Outer Isles         5        3           0         2     12.50%   7.69%

Minimal winning coalitions: 5 (the first 2, smallest first)
  Capital League + Harbor Guilds
  Capital League + Hill Farmers

Rule "reform" needs 55 seats (55% of 100), 6 regions (more than 1/2 of 11) and 0 committees.
Winning coalitions: 10 of 32

Bloc            Seats  Regions  Committees  Decisive  How often   Power
Capital League     42        1           4         8     50.00%  33.33%
Harbor Guilds      27        2           2         4     25.00%  16.67%
Hill Farmers       20        4           1         6     37.50%  25.00%
River Towns         6        1           2         2     12.50%   8.33%
Outer Isles         5        3           0         4     25.00%  16.67%

Minimal winning coalitions: 5 (the first 2, smallest first)
  Capital League + Harbor Guilds + Hill Farmers
  Capital League + Harbor Guilds + Outer Isles

How power shifts from "current" to "reform":

Bloc            Before   After  Shift in points
Capital League  38.46%  33.33%        down 5.13
Harbor Guilds   23.08%  16.67%        down 6.41
Hill Farmers    23.08%  25.00%          up 1.92
River Towns      7.69%   8.33%          up 0.64
Outer Isles      7.69%  16.67%          up 8.97
