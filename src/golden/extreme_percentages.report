Rule "now" needs 15 seats, 0 regions and 0 committees.
Winning coalitions: 32,769 of 65,536

Bloc    Seats  Regions  Committees  Decisive  How often   Power
Crown      15        0           0    32,767    >99.99%  99.95%
Town A      1        0           0         1     <0.01%  <0.01%
Town B      1        0           0         1     <0.01%  <0.01%
Town C      1        0           0         1     <0.01%  <0.01%
Town D      1        0           0         1     <0.01%  <0.01%
Town E      1        0           0         1     <0.01%  <0.01%
Town F      1        0           0         1     <0.01%  <0.01%
Town G      1        0           0         1     <0.01%  <0.01%
Town H      1        0           0         1     <0.01%  <0.01%
Town I      1        0           0         1     <0.01%  <0.01%
Town J      1        0           0         1     <0.01%  <0.01%
Town K      1        0           0         1     <0.01%  <0.01%
Town L      1        0           0         1     <0.01%  <0.01%
Town M      1        0           0         1     <0.01%  <0.01%
Town N      1        0           0         1     <0.01%  <0.01%
Town O      1        0           0         1     <0.01%  <0.01%

Minimal winning coalitions: 2
  Crown
  Town A + Town B + Town C + Town D + Town E + Town F + Town G + Town H + Town I + Town J + Town K + Town L + Town M + Town N + Town O
