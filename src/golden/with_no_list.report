Rule "now" needs 4 seats, 0 regions and 0 committees.
Winning coalitions: 4 of 8

Bloc  Seats  Regions  Committees  Decisive  How often   Power
A         3        0           0         2     50.00%  33.33%
B         2        0           0         2     50.00%  33.33%
C         2        0           0         2     50.00%  33.33%

Minimal winning coalitions with B: 2

Rule "beyond" needs 8 seats, 0 regions and 0 committees.
Winning coalitions: 0 of 8

Bloc  Seats  Regions  Committees  Decisive  How often      Power
A         3        0           0         0      0.00%  powerless
B         2        0           0         0      0.00%  powerless
C         2        0           0         0      0.00%  powerless

Minimal winning coalitions with B: 0

How power shifts from "now" to "beyond":

Bloc  Before      After  Shift in points
A     33.33%  powerless       down 33.33
B     33.33%  powerless       down 33.33
C     33.33%  powerless       down 33.33
