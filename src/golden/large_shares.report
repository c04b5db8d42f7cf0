Rule "thirds" needs 600,000,000,000,000,002 seats (2/3 of 900,000,000,000,000,003), 0 regions and 0 committees.
Winning coalitions: 3 of 8

Bloc                     Seats  Regions  Committees  Decisive  How often   Power
North  600,000,000,000,000,000        0           0         3     75.00%  60.00%
South  300,000,000,000,000,000        0           0         1     25.00%  20.00%
Isle                         3        0           0         1     25.00%  20.00%

Minimal winning coalitions: 2
  North + South
  North + Isle

Rule "over" needs 600,000,000,000,000,003 seats (more than 2/3 of 900,000,000,000,000,003), 0 regions and 0 committees.
Winning coalitions: 3 of 8

Bloc                     Seats  Regions  Committees  Decisive  How often   Power
North  600,000,000,000,000,000        0           0         3     75.00%  60.00%
South  300,000,000,000,000,000        0           0         1     25.00%  20.00%
Isle                         3        0           0         1     25.00%  20.00%

Minimal winning coalitions: 2
  North + South
  North + Isle

Rule "decimal" needs 600,030,000,000,000,003 seats (66.67% of 900,000,000,000,000,003), 0 regions and 0 committees.
Winning coalitions: 2 of 8

Bloc                     Seats  Regions  Committees  Decisive  How often      Power
North  600,000,000,000,000,000        0           0         2     50.00%     50.00%
South  300,000,000,000,000,000        0           0         2     50.00%     50.00%
Isle                         3        0           0         0      0.00%  powerless

Minimal winning coalitions: 1
  North + South

How power shifts from "thirds" to "over":

Bloc   Before   After  Shift in points
North  60.00%  60.00%             none
South  20.00%  20.00%             none
Isle   20.00%  20.00%             none

How power shifts from "thirds" to "decimal":

Bloc   Before      After  Shift in points
North  60.00%     50.00%       down 10.00
South  20.00%     50.00%         up 30.00
Isle   20.00%  powerless       down 20.00
