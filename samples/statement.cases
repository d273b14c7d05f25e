# NAME: plan balance limit count, then day kind amount for each item
#   -> item_fees overdraft_fees declined monthly_fee cashback interest closing_balance
quiet month: 0 30000 0 0 -> 0 0 0 1200 0 2 28802
salary and rent: 0 42000 0 4  1 0 310000  2 5 120000  9 2 8450  17 2 23999 -> 600 0 0 0 81 18 199050
out of order: 0 1000 0 4  20 2 4000  5 2 9000  5 0 15000  12 1 2000 -> 0 0 0 1200 0 0 3800
steady saver: 0 90000 0 1  15 0 20000 -> 0 0 0 600 0 8 109408
atm habit: 0 80000 0 4  3 4 6000  10 4 6000  17 4 50000  24 4 2000 -> 850 0 0 1200 0 3 13953
student abroad: 1 60000 0 6  4 3 1200  5 3 18650  6 3 7325  8 4 10000  9 4 10000  11 4 4000 -> 1014 0 0 400 136 1 7548
student overdraft: 1 2000 30000 4  7 2 4500  8 2 6000  8 2 350  22 0 25000 -> 0 1000 0 400 0 -73 14677
student check: 1 9000 0 1  2 7 4000 -> 75 0 0 400 0 0 4525
premium traveler: 2 2400000 0 4  3 3 185000  4 4 30000  10 6 450000  21 2 64000 -> 3825 0 0 0 3735 936 1671846
premium spender: 2 900000 0 2  6 2 410000  19 2 95000 -> 0 0 0 1250 5000 43 398793
large balance: 2 9000000 0 1  14 5 800000 -> 2500 0 0 0 0 7709 8205209
large wire: 0 4000000 0 2  11 6 1500000  25 6 2200000 -> 16500 0 0 0 0 1773 285273
shop takings: 3 300000 0 4  5 1 320000  12 1 290000  19 1 150500  26 5 9000 -> 782 0 0 1500 0 96 1049314
payroll checks: 3 1200000 0 6  1 0 600000  28 7 210000  28 7 195000  28 7 180000  29 7 99000  29 2 45000 -> 75 0 0 1500 450 805 1070680
bounced check: 0 10000 5000 2  9 7 42000  10 2 16000 -> 1500 0 2 1200 0 0 7300
bad day: 0 0 200000 5  13 2 9000  13 2 2500  13 2 4100  13 2 1800  13 2 7700 -> 0 10500 0 1200 0 -336 -37136
bad week: 0 0 200000 7  13 2 6500  14 2 6500  15 2 6500  16 2 6500  17 2 6500  18 2 6500  19 2 6500 -> 0 17500 0 1200 0 -505 -64705
half a cent: 0 200000 0 2  1 5 10100  2 5 10300 -> 102 0 0 0 0 14 179512
unknown plan: 4 -> -1
day 31: 0 0 0 1  31 0 100 -> -4
zero amount: 0 0 0 1  1 0 0 -> -6
