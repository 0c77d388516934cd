Scenario  Before     Now
good      50.00%  33.33%
bad       50.00%  66.67%

Whole list: 3 colleges, $160.00 in fees
Still to send: 2 colleges, $100.00 in fees
Chance of at least one affordable offer: 90.00%
If decisions were unrelated, it would be: 91.66%

Choice  Best affordable offer     Fee  Chance
     1  Oak (denied)           $60.00   0.00%
     2  Elm                    $50.00  66.67%
     3  Ash                    $50.00  23.33%
        No affordable offer            10.00%

Number  Offers  Affordable offers
     0  10.00%             10.00%
     1  38.33%             38.33%
     2  51.67%             51.67%
     3   0.00%              0.00%

Suggested list: 2 colleges, $110.00 in fees
Still to send: 1 college, $50.00 in fees
Chance of at least one affordable offer: 75.00%
If decisions were unrelated, it would be: 75.00%

Choice  Best affordable offer     Fee  Chance
     1  Oak (denied)           $60.00   0.00%
     3  Ash                    $50.00  75.00%
        No affordable offer            25.00%

Number  Offers  Affordable offers
     0  25.00%             25.00%
     1  75.00%             75.00%
     2   0.00%              0.00%
