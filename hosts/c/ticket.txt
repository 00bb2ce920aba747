Sample: 350.000 g with 23 1/3 full defects
As it stands: 500.000 kg of Corriente at 20000 pays 10000000
For Supremo:
  sieve out 111.422 g from screen 15
  sieve out 30.500 g from screen 14
  sieve out 9.000 g from the pan
  pick out 6 black
  pick out 5 sour
  pick out 1 stone
  pick out 7 shell
  pick out 18 broken
  the sample loses 155.025 g, and the lot 221.465 kg
  278.535 kg of Supremo at 24000 pays 6684840
For Excelso:
  sieve out 3.922 g from the pan
  pick out 6 black
  pick out 2 sour
  pick out 1 stone
  the sample loses 5.662 g, and the lot 8.089 kg
  491.911 kg of Excelso at 22500 pays 11067997
Advice: sort for Excelso, and gain 917997 pesos after the cost of sorting
