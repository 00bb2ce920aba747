weighed 350000
lot 500000
sorting 150000
moisture 1120
sieve 17 182000
sieve 15 121000
sieve 14 30500
sieve 0 9000
defect black 6 840
defect sour 5 750
defect stone 1 600
defect shell 7 630
defect broken 32 2280
defect insect 16 2400
