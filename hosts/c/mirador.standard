# The standard of Café El Mirador, a made-up buyer.

defect black    counts 1    in primary
defect sour     counts 1    in primary
defect stone    counts 2    in primary
defect shell    counts 1/3
defect broken   counts 1/5
defect immature counts 1/5
defect insect   counts 1/10

grade Supremo pays 24000 per kg
  moisture 10% to 12%
  at least 95% on screen 17
  at most 8 defects per 350 g
  at most 0 primary defects per 350 g

grade Excelso pays 22500 per kg
  moisture 10% to 12%
  at least 50% on screen 15
  at most 1.5% under screen 14
  at most 16 defects per 350 g
  at most 4 primary defects per 350 g
  at most 0 stone defects per 350 g

grade Corriente pays 20000 per kg
  moisture 9% to 13%
  at most 80 defects per 350 g
