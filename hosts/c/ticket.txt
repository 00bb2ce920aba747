Sample: 350.000 g with 23 1/3 full defects
As it stands: 500.000 kg of Corriente at 20000 pays 10000000
For Supremo:
  sieve out 111.5 g from screen 15
  sieve out 30.5 g from screen 14
  sieve out 9.0 g from the pan
  pick out 6 black
  pick out 5 sour
  pick out 1 stone
  pick out 7 shell
  pick out 18 broken
  the sample loses 155.103 g, and the lot 221.576 kg
  278.424 kg of Supremo at 24000 pays 6682176
For Excelso:
  sieve out 4.0 g from the pan
  pick out 6 black
  pick out 2 sour
  pick out 1 stone
  the sample loses 5.740 g, and the lot 8.200 kg
  491.800 kg of Excelso at 22500 pays 11065500
Advice: sort for Excelso, and gain 915500 pesos after the cost of sorting
