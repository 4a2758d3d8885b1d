Cancellation charges
order  customer   cut  redirected  never started  wasted  charge
F-101  Freshway  1000         850              0     150   53.17
F-102  Freshway    40          40              0       0    0.00

Released dough
order  batch  stage             can become                          released  wasted  spent each
F-101  W1     baked and cooled  white medium, white thick                400     150      0.3545
F-101  W2     not started       white medium, white thick, bloomer       600       0      0.0000
F-102  R1     baked and cooled  dark rye                                  40       0      0.5300

Redirections
from   batch  to     as           loaves
F-101  W1     C-201  white thick     250
F-101  W2     M-301  bloomer         600
F-102  R1     M-302  dark rye         40

Increases
order  customer     extra  redirected  rushed  short
C-201  Cornerstore    250         250       0      0
M-301  Market Hall    750         600     150      0
M-302  Market Hall     60          40       0     20

Rush charges
dough  extra batches  customer     loaves  charge
white  1 at 85.00     Market Hall     150   85.00

Revised orders
order  customer     product       loaves
F-101  Freshway     white medium     500
F-102  Freshway     dark rye         160
C-201  Cornerstore  white thick      550
M-301  Market Hall  bloomer          750
M-302  Market Hall  dark rye         140

Spare loaves
order  batch  can become                 until                     loaves
F-101  W1     white medium, white thick  2027-01-08T00:35:00.000Z     150

Planned loaves: 2100 = 1060 delivered + 890 redirected + 150 wasted + 0 never started
Spare loaves: 0 carried + 150 new = 0 taken + 0 lapsed + 150 on offer
