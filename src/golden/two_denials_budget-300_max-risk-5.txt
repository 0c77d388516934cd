Scenario  Before     Now
strong    25.00%   1.86%
typical   50.00%  33.54%
weak      25.00%  64.60%

Whole list: 8 colleges, $475.00 in fees
Still to send: 6 colleges, $345.00 in fees
Chance of at least one affordable offer: 93.87%
If decisions were unrelated, it would be: 95.69%

Choice  Best affordable offer        Fee  Chance
     1  Alder University          $90.00   3.61%
     2  Birch College             $75.00   7.89%
     3  Cedar Tech                $80.00   7.81%
     4  Dogwood College (denied)  $60.00   0.00%
     5  Elm University (denied)   $70.00   0.00%
     6  Fir State (required)      $55.00  38.30%
     7  Ginkgo College             $0.00   7.49%
     8  Hazel State               $45.00  28.77%
        No affordable offer                6.13%

Number  Offers  Affordable offers
     0   1.89%              6.13%
     1  15.73%             34.84%
     2  33.77%             37.25%
     3  32.38%             16.39%
     4  13.15%              4.56%
     5   2.84%              0.77%
     6   0.24%              0.06%
     7   0.00%              0.00%
     8   0.00%              0.00%

No list can meet the limits.
Within $300.00, and with every required college, the chance of no affordable offer can't get down to 5.00%.
The lowest that it gets is 6.77%, with Dogwood College; Elm University; Fir State; Ginkgo College; Hazel State.
