Rule "Plan B: 2027 or 2028" needs 6 seats (more than 1/2 of 11), 0 regions and 0 committees.
Winning coalitions: 4 of 8

Bloc             Seats  Regions  Committees  Decisive  How often   Power
Left: the union      5        1           0         2     50.00%  33.33%
District #3          4        1           0         2     50.00%  33.33%
Wards 1 2            2        1           0         2     50.00%  33.33%

Minimal winning coalitions: 3
  Left: the union + District #3
  Left: the union + Wards 1 2
  District #3 + Wards 1 2

Rule "Bill #12: draft 2" needs 8 seats (2/3 of 11), 2 regions and 0 committees.
Winning coalitions: 2 of 4

Bloc                           Seats  Regions  Committees  Decisive  How often      Power
Left: the union + District #3      9        2           0         2    100.00%    100.00%
Wards 1 2                          2        1           0         0      0.00%  powerless

Minimal winning coalitions: 1
  "Left: the union + District #3"

How power shifts from "Plan B: 2027 or 2028" to "Bill #12: draft 2":

Bloc                           Before      After  Shift in points
Left: the union + District #3  66.67%    100.00%         up 33.33
Wards 1 2                      33.33%  powerless       down 33.33
