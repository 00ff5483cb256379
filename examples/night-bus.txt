Last Stop, which earned 1,500.00
                  paid       due  balance
  DJ Okoro    1,200.00  1,200.00     0.00
  Mara          225.00    150.00   -75.00
  Northlight     75.00     50.00   -25.00
  Theo            0.00    100.00  +100.00

Night Bus, which earned 4,000.00
                            paid       due    balance
  Mara                  3,000.00  1,950.00  -1,050.00
  Nordlicht                50.00     30.00     -20.00
  Northlight              950.00    620.00    -330.00
  Theo                      0.00  1,300.00  +1,300.00
  (held) German lyrics      0.00    100.00    +100.00

All songs (+ is owed money, - was overpaid)
                            paid       due    balance
  DJ Okoro              1,200.00  1,200.00       0.00
  Mara                  3,225.00  2,100.00  -1,125.00
  Nordlicht                50.00     30.00     -20.00
  Northlight            1,025.00    670.00    -355.00
  Theo                      0.00  1,400.00  +1,400.00
  (held) German lyrics      0.00    100.00    +100.00

Plan for 2027-06-30
                           earns  adjustment      gets  balance
  Mara                  1,650.00     -825.00    825.00  -300.00
  Nordlicht                30.00      -15.00     15.00    -5.00
  Northlight              520.00     -260.00    260.00   -95.00
  Theo                  1,100.00   +1,026.67  2,126.67  +373.33
  (held) German lyrics    100.00      +73.33    173.33   +26.67

Plan for 2027-12-31
                         earns  adjustment    gets  balance
  Mara                  900.00     -300.00  600.00     0.00
  Northlight            300.00      -95.00  205.00     0.00
  Theo                  600.00     +368.66  968.66    +4.67
  (held) German lyrics    0.00      +26.34   26.34    +0.33

Left to settle from later royalties
                        balance
  Nordlicht               -5.00
  Theo                    +4.67
  (held) German lyrics    +0.33
