Whole list: 12 colleges, $1535.25 in fees
Chance of at least one affordable offer: 99.65%
If decisions were unrelated, it would be: 99.98%

Choice  Best affordable offer          Fee  Chance
     1  Alder University            $90.00  10.61%
     2  Birch College               $75.00  16.59%
     3  Cedar Tech                  $80.00  13.09%
     4  Dogwood College             $60.00  14.57%
     5  Elm University              $70.00   9.51%
     6  Fir State (required)        $55.00  17.21%
     7  Ginkgo College               $0.00   0.00%
     8  Hazel State                 $45.00  15.31%
     9  Ironwood College          $1000.00   0.04%
    10  Juniper State               $35.25   0.45%
    11  Katsura Institute            $0.00   0.22%
    12  Larch College (required)    $25.00   2.05%
        No affordable offer                  0.35%

Number  Offers  Affordable offers
     0   0.01%              0.35%
     1   0.09%              3.94%
     2   0.85%             14.07%
     3   3.75%             17.28%
     4   8.99%             14.82%
     5  13.20%             13.72%
     6  14.80%             13.10%
     7  16.09%             11.38%
     8  17.48%              7.45%
     9  15.56%              3.11%
    10   7.81%              0.71%
    11   1.37%              0.07%
    12   0.00%              0.00%

Suggested list: 7 colleges, $295.25 in fees
Chance of at least one affordable offer: 99.59%
If decisions were unrelated, it would be: 99.94%

Choice  Best affordable offer        Fee  Chance
     2  Birch College             $75.00  20.23%
     4  Dogwood College           $60.00  24.87%
     6  Fir State (required)      $55.00  30.03%
     8  Hazel State               $45.00  21.09%
    10  Juniper State             $35.25   0.60%
    11  Katsura Institute          $0.00   0.28%
    12  Larch College (required)  $25.00   2.49%
        No affordable offer                0.41%

Number  Offers  Affordable offers
     0   0.02%              0.41%
     1   0.26%              4.71%
     2   2.13%             18.20%
     3   8.39%             25.65%
     4  17.97%             24.23%
     5  26.18%             17.83%
     6  31.19%              7.66%
     7  13.86%              1.31%
