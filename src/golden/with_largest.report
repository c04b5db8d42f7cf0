Rule "current" needs 51 seats, 0 regions and 0 committees.
Winning coalitions: 16 of 32

Bloc            Seats  Regions  Committees  Decisive  How often   Power
Capital League     42        1           4        10     62.50%  38.46%
Harbor Guilds      27        2           2         6     37.50%  23.08%
Hill Farmers       20        4           1         6     37.50%  23.08%
River Towns         6        1           2         2     12.50%   7.69%
Outer Isles         5        3           0         2     12.50%   7.69%

Minimal winning coalitions with Capital League: 3
  Capital League + Harbor Guilds
  Capital League + Hill Farmers
  Capital League + River Towns + Outer Isles

Rule "reform" needs 51 seats, 6 regions and 5 committees.
Winning coalitions: 11 of 32

Bloc            Seats  Regions  Committees  Decisive  How often   Power
Capital League     42        1           4         7     43.75%  28.00%
Harbor Guilds      27        2           2         5     31.25%  20.00%
Hill Farmers       20        4           1         7     43.75%  28.00%
River Towns         6        1           2         3     18.75%  12.00%
Outer Isles         5        3           0         3     18.75%  12.00%

Minimal winning coalitions with Capital League: 4
  Capital League + Harbor Guilds + Hill Farmers
  Capital League + Harbor Guilds + Outer Isles
  Capital League + Hill Farmers + River Towns
  Capital League + Hill Farmers + Outer Isles

How power shifts from "current" to "reform":

Bloc            Before   After  Shift in points
Capital League  38.46%  28.00%       down 10.46
Harbor Guilds   23.08%  20.00%        down 3.08
Hill Farmers    23.08%  28.00%          up 4.92
River Towns      7.69%  12.00%          up 4.31
Outer Isles      7.69%  12.00%          up 4.31
