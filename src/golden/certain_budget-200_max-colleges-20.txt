Whole list: 3 colleges, $110.00 in fees
Chance of at least one affordable offer: 100.00%
If decisions were unrelated, it would be: 100.00%

Choice  Best affordable offer     Fee  Chance
     1  Oak                    $60.00  40.00%
     2  Elm                    $50.00  60.00%
     3  Ash                     $0.00   0.00%
        No affordable offer             0.00%

Number  Offers  Affordable offers
     0   0.00%              0.00%
     1  36.00%             36.00%
     2  40.50%             40.50%
     3  23.50%             23.50%

Suggested list: 2 colleges, $110.00 in fees
Chance of at least one affordable offer: 100.00%
If decisions were unrelated, it would be: 100.00%

Choice  Best affordable offer     Fee  Chance
     1  Oak                    $60.00  40.00%
     2  Elm                    $50.00  60.00%
        No affordable offer             0.00%

Number  Offers  Affordable offers
     0   0.00%              0.00%
     1  60.00%             60.00%
     2  40.00%             40.00%
