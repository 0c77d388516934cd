Whole list: 3 colleges, $152.50 in fees
Chance of at least one affordable offer: 90.48%
If decisions were unrelated, it would be: 92.19%

Choice  Best affordable offer     Fee  Chance
     1  Oak, North             $62.50  12.90%
     2  Elm                    $50.00  30.06%
     3  State (required)       $40.00  47.52%
        No affordable offer             9.52%

Number  Offers  Affordable offers
     0   6.86%              9.52%
     1  42.02%             51.58%
     2  41.88%             33.39%
     3   9.24%              5.51%

Suggested list: 2 colleges, $90.00 in fees
Chance of at least one affordable offer: 89.60%
If decisions were unrelated, it would be: 91.04%

Choice  Best affordable offer     Fee  Chance
     2  Elm                    $50.00  36.00%
     3  State (required)       $40.00  53.60%
        No affordable offer            10.40%

Number  Offers  Affordable offers
     0   8.00%             10.40%
     1  50.00%             57.20%
     2  42.00%             32.40%
