Whole list: 2 colleges, $100.00 in fees
Chance of at least one affordable offer: 100.00%
If decisions were unrelated, it would be: 100.00%

Choice  Best affordable offer     Fee   Chance
     1  Oak                    $60.00   <0.01%
     2  State                  $40.00  >99.99%
        No affordable offer              0.00%

Number  Offers  Affordable offers
     0   0.00%              0.00%
     1  99.99%            >99.99%
     2   0.01%             <0.01%

Suggested list: 0 colleges, $0.00 in fees
Chance of at least one affordable offer: 0.00%
If decisions were unrelated, it would be: 0.00%

Choice  Best affordable offer  Fee   Chance
        No affordable offer         100.00%

Number   Offers  Affordable offers
     0  100.00%            100.00%
