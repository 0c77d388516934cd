Whole list: 3 colleges, $180.00 in fees
Chance of at least one affordable offer: 87.50%
If decisions were unrelated, it would be: 87.50%

Choice  Best affordable offer     Fee  Chance
     1  Oak (required)         $60.00  50.00%
     2  Elm (required)         $60.00  25.00%
     3  Fir (required)         $60.00  12.50%
        No affordable offer            12.50%

Number  Offers  Affordable offers
     0  12.50%             12.50%
     1  37.50%             37.50%
     2  37.50%             37.50%
     3  12.50%             12.50%

No list can meet the limits.
The required colleges alone number 3, and the cap is 2 colleges.
