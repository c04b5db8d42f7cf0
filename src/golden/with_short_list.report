Rule "majority" needs 3 seats (more than 1/2 of 5), 0 regions and 0 committees.
Winning coalitions: 16 of 32

Bloc   Seats  Regions  Committees  Decisive  How often   Power
North      1        0           0         6     37.50%  20.00%
East       1        0           0         6     37.50%  20.00%
South      1        0           0         6     37.50%  20.00%
West       1        0           0         6     37.50%  20.00%
Coast      1        0           0         6     37.50%  20.00%

Minimal winning coalitions with West: 6 (the first 2, smallest first)
  North + East + West
  North + South + West
