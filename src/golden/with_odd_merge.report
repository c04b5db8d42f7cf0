Rule "now" needs 6 seats (more than 1/2 of 11), 0 regions and 0 committees.
Winning coalitions: 8 of 16

Bloc             Seats  Regions  Committees  Decisive  How often   Power
Left: the union      3        0           0         2     25.00%  16.67%
District #3          2        0           0         2     25.00%  16.67%
Farmers              4        0           0         6     75.00%  50.00%
Isles                2        0           0         2     25.00%  16.67%

Minimal winning coalitions with "Left: the union + District #3": absent

Rule "pact" needs 6 seats (more than 1/2 of 11), 0 regions and 0 committees.
Winning coalitions: 4 of 8

Bloc                           Seats  Regions  Committees  Decisive  How often   Power
Left: the union + District #3      5        0           0         2     50.00%  33.33%
Farmers                            4        0           0         2     50.00%  33.33%
Isles                              2        0           0         2     50.00%  33.33%

Minimal winning coalitions with "Left: the union + District #3": 2
  "Left: the union + District #3" + Farmers
  "Left: the union + District #3" + Isles

Rule "front" needs 6 seats (more than 1/2 of 11), 0 regions and 0 committees.
Winning coalitions: 2 of 4

Bloc                                   Seats  Regions  Committees  Decisive  How often      Power
Left: the union + District #3 + Isles      7        0           0         2    100.00%    100.00%
Farmers                                    4        0           0         0      0.00%  powerless

Minimal winning coalitions with "Left: the union + District #3": absent

How power shifts from "now" to "pact":

Bloc                           Before   After  Shift in points
Left: the union + District #3  33.33%  33.33%             none
Farmers                        50.00%  33.33%       down 16.67
Isles                          16.67%  33.33%         up 16.67

How power shifts from "now" to "front":

Bloc                                   Before      After  Shift in points
Left: the union + District #3 + Isles  50.00%    100.00%         up 50.00
Farmers                                50.00%  powerless       down 50.00
