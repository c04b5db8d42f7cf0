Rule "now" needs 4 seats (more than 1/2 of 7), 0 regions and 0 committees.
Winning coalitions: 4 of 8

Bloc  Seats  Regions  Committees  Decisive  How often   Power
A         3        0           0         2     50.00%  33.33%
B         2        0           0         2     50.00%  33.33%
C         2        0           0         2     50.00%  33.33%

Minimal winning coalitions with "Greens + Left": absent

Rule "wider" needs 6 seats (more than 1/2 of 11), 0 regions and 0 committees.
Winning coalitions: 8 of 16

Bloc           Seats  Regions  Committees  Decisive  How often   Power
A                  3        0           0         2     25.00%  16.67%
B                  2        0           0         2     25.00%  16.67%
C                  2        0           0         2     25.00%  16.67%
Greens + Left      4        0           0         6     75.00%  50.00%

Minimal winning coalitions with "Greens + Left": 3
  A + "Greens + Left"
  B + "Greens + Left"
  C + "Greens + Left"

How power shifts from "now" to "wider":

Bloc           Before   After  Shift in points
A              33.33%  16.67%       down 16.67
B              33.33%  16.67%       down 16.67
C              33.33%  16.67%       down 16.67
Greens + Left  absent  50.00%         up 50.00
