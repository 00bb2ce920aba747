Sample: 350.000 g with 23 1/3 full defects
As it stands: 500.000 kg of Corriente at 20000 pays 10000000
For Supremo:
  dry to 12.00%, which takes out 3.410 kg of water and costs 60230
  sieve out 110.7 g from screen 15
  sieve out all 30.292 g from screen 14
  sieve out all 8.938 g from the pan
  pick out 6 black
  pick out 5 sour
  pick out 1 stone
  pick out 7 shell
  pick out 18 broken
  the sample loses 156.393 g, and the lot 223.416 kg
  276.584 kg of Supremo at 24000 pays 6638016
For Excelso:
  dry to 12.00%, which takes out 3.410 kg of water and costs 60230
  sieve out 3.9 g from the pan
  pick out 6 black
  pick out 2 sour
  pick out 1 stone
  the sample loses 8.018 g, and the lot 11.449 kg
  488.551 kg of Excelso at 22500 pays 10992397
Advice: dry and sort for Excelso, and gain 782167 pesos after the cost of drying and sorting
