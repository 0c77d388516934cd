Whole list: 8 colleges, $475.00 in fees
Chance of at least one affordable offer: 97.95%
If decisions were unrelated, it would be: 99.61%

Choice  Best affordable offer     Fee  Chance
     1  Alder University       $90.00   9.97%
     2  Birch College          $75.00  16.37%
     3  Cedar Tech             $80.00  13.50%
     4  Dogwood College        $60.00  16.03%
     5  Elm University         $70.00  10.75%
     6  Fir State (required)   $55.00  17.46%
     7  Ginkgo College          $0.00   3.30%
     8  Hazel State            $45.00  10.57%
        No affordable offer             2.05%

Number  Offers  Affordable offers
     0   0.39%              2.05%
     1   3.48%             13.26%
     2   9.75%             21.82%
     3  15.89%             22.65%
     4  21.24%             18.84%
     5  22.82%             12.67%
     6  17.33%              6.47%
     7   7.78%              1.99%
     8   1.32%              0.25%

Suggested list: 4 colleges, $235.00 in fees
Chance of at least one affordable offer: 96.94%
If decisions were unrelated, it would be: 98.63%

Choice  Best affordable offer     Fee  Chance
     2  Birch College          $75.00  19.42%
     4  Dogwood College        $60.00  25.50%
     6  Fir State (required)   $55.00  31.98%
     8  Hazel State            $45.00  20.04%
        No affordable offer             3.06%

Number  Offers  Affordable offers
     0   1.63%              3.06%
     1  14.55%             23.37%
     2  33.54%             39.27%
     3  37.02%             26.64%
     4  13.26%              7.66%
