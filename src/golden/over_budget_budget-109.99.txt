Scenario  Before     Now
good      50.00%  50.00%
bad       50.00%  50.00%

Whole list: 3 colleges, $120.00 in fees
Still to send: 2 colleges, $60.00 in fees
Chance of at least one affordable offer: 83.80%
If decisions were unrelated, it would be: 88.97%

Choice  Best affordable offer     Fee  Chance
     1  Oak (applied)          $60.00  40.00%
     2  Elm (required)         $50.00  36.00%
     3  Ash                    $10.00   7.80%
        No affordable offer            16.20%

Number  Offers  Affordable offers
     0  16.20%             16.20%
     1  33.15%             33.15%
     2  32.60%             32.60%
     3  18.05%             18.05%

No list can meet the limits.
The colleges that are required or already applied to cost $110.00, and the budget is $109.99.
