Whole list: 3 colleges, $120.00 in fees
Chance of at least one affordable offer: 87.50%
If decisions were unrelated, it would be: 87.50%

Choice  Best affordable offer     Fee  Chance
     1  Oak                    $60.00  50.00%
     2  Elm                    $60.00  25.00%
     3  Ash (required)          $0.00  12.50%
        No affordable offer            12.50%

Number  Offers  Affordable offers
     0  12.50%             12.50%
     1  37.50%             37.50%
     2  37.50%             37.50%
     3  12.50%             12.50%

Suggested list: 2 colleges, $60.00 in fees
Chance of at least one affordable offer: 75.00%
If decisions were unrelated, it would be: 75.00%

Choice  Best affordable offer     Fee  Chance
     2  Elm                    $60.00  50.00%
     3  Ash (required)          $0.00  25.00%
        No affordable offer            25.00%

Number  Offers  Affordable offers
     0  25.00%             25.00%
     1  50.00%             50.00%
     2  25.00%             25.00%
