Rule "anyone" needs 0 seats, 0 regions and 0 committees.
Winning coalitions: 4 of 4

Bloc  Seats  Regions  Committees  Decisive  How often      Power
A         3        0           0         0      0.00%  powerless
B         2        0           0         0      0.00%  powerless

Minimal winning coalitions: 1
  (no blocs at all)

Rule "nobody" needs 6 seats (more than 100% of 5), 0 regions and 0 committees.
Winning coalitions: 0 of 4

Bloc  Seats  Regions  Committees  Decisive  How often      Power
A         3        0           0         0      0.00%  powerless
B         2        0           0         0      0.00%  powerless

Minimal winning coalitions: 0

Rule "both" needs 5 seats (100% of 5), 0 regions and 0 committees.
Winning coalitions: 1 of 4

Bloc  Seats  Regions  Committees  Decisive  How often   Power
A         3        0           0         1     50.00%  50.00%
B         2        0           0         1     50.00%  50.00%

Minimal winning coalitions: 1
  A + B

How power shifts from "anyone" to "nobody":

Bloc     Before      After  Shift in points
A     powerless  powerless             none
B     powerless  powerless             none

How power shifts from "anyone" to "both":

Bloc     Before   After  Shift in points
A     powerless  50.00%         up 50.00
B     powerless  50.00%         up 50.00
