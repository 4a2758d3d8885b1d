Credits
order  customer  loaves  credit
F-101  Freshway     100   35.45

Redirections
from   batch  to     as           loaves
F-101  W1     C-201  white thick     100

Increases
order  customer     extra  redirected  rushed  short
C-201  Cornerstore    100         100       0      0

Revised orders
order  customer     product       loaves
F-101  Freshway     white medium     500
F-102  Freshway     dark rye         160
C-201  Cornerstore  white thick      650
M-301  Market Hall  bloomer          750
M-302  Market Hall  dark rye         140

Spare loaves
order  batch  can become                 until                     loaves
F-101  W1     white medium, white thick  2027-01-08T00:35:00.000Z      50

Planned loaves: 2100 = 2100 delivered + 0 redirected + 0 wasted + 0 never started
Spare loaves: 150 carried + 0 new = 100 taken + 0 lapsed + 50 on offer
