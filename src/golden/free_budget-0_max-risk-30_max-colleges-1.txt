Whole list: 3 colleges, $0.00 in fees
Chance of at least one affordable offer: 97.30%
If decisions were unrelated, it would be: 90.50%

Choice  Best affordable offer    Fee  Chance
     1  Oak                    $0.00  60.00%
     2  Elm                    $0.00  21.00%
     3  Ash                    $0.00  16.30%
        No affordable offer            2.70%

Number  Offers  Affordable offers
     0   2.70%              2.70%
     1  37.65%             37.65%
     2  54.10%             54.10%
     3   5.55%              5.55%

No list can meet the limits.
Within $0.00 and 1 college, the chance of no affordable offer can't get down to 30.00%.
The lowest that it gets is 40.00%, with Oak.
