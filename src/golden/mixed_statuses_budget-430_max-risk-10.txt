Scenario  Before     Now
strong    25.00%  21.44%
typical   50.00%  66.79%
weak      25.00%  11.77%

Whole list: 7 colleges, $475.00 in fees
Still to send: 3 colleges, $175.00 in fees
Chance of at least one affordable offer: 98.82%
If decisions were unrelated, it would be: 99.49%

Choice  Best affordable offer     Fee  Chance
     1  Alder (applied)        $90.00  10.28%
     2  Birch                  $75.00  17.49%
     3  Cedar (denied)         $80.00   0.00%
     4  Dogwood (admitted)     $60.00  42.46%
     5  Elm (unaffordable)     $70.00   0.00%
     6  Fir (required)         $55.00  18.53%
     7  Hazel                  $45.00  10.06%
        No affordable offer             1.18%

Number  Offers  Affordable offers
     0   0.00%              1.18%
     1   0.00%             12.43%
     2   1.34%             33.68%
     3  17.64%             37.69%
     4  55.14%             13.29%
     5  22.80%              1.73%
     6   3.08%              0.00%
     7   0.00%              0.00%

Suggested list: 6 colleges, $400.00 in fees
Still to send: 2 colleges, $100.00 in fees
Chance of at least one affordable offer: 98.72%
If decisions were unrelated, it would be: 99.36%

Choice  Best affordable offer     Fee  Chance
     1  Alder (applied)        $90.00  10.28%
     3  Cedar (denied)         $80.00   0.00%
     4  Dogwood (admitted)     $60.00  54.19%
     5  Elm (unaffordable)     $70.00   0.00%
     6  Fir (required)         $55.00  22.61%
     7  Hazel                  $45.00  11.64%
        No affordable offer             1.28%

Number  Offers  Affordable offers
     0   0.00%              1.28%
     1   0.00%             14.22%
     2   1.50%             38.90%
     3  20.97%             40.17%
     4  68.38%              5.43%
     5   9.15%              0.00%
     6   0.00%              0.00%
