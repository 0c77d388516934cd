Scenario  Before     Now
good      50.00%  90.00%
bad       50.00%  10.00%

Whole list: 4 colleges, $160.00 in fees
Still to send: 3 colleges, $120.00 in fees
Chance of at least one affordable offer: 100.00%
If decisions were unrelated, it would be: 100.00%

Choice  Best affordable offer     Fee  Chance
     1  Oak                    $60.00  54.00%
     2  Elm                    $60.00  17.40%
     3  Ash (affordable)       $40.00  28.60%
     4  State                   $0.00   0.00%
        No affordable offer             0.00%

Number  Offers  Affordable offers
     0   0.00%              0.00%
     1   0.00%              0.00%
     2  28.60%             28.60%
     3  49.80%             49.80%
     4  21.60%             21.60%

Suggested list: 2 colleges, $100.00 in fees
Still to send: 1 college, $60.00 in fees
Chance of at least one affordable offer: 100.00%
If decisions were unrelated, it would be: 100.00%

Choice  Best affordable offer     Fee  Chance
     1  Oak                    $60.00  54.00%
     3  Ash (affordable)       $40.00  46.00%
        No affordable offer             0.00%

Number  Offers  Affordable offers
     0   0.00%              0.00%
     1  46.00%             46.00%
     2  54.00%             54.00%
