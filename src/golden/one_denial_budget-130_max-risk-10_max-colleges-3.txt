Scenario  Before     Now
good      50.00%  33.33%
bad       50.00%  66.67%

Whole list: 5 colleges, $180.00 in fees
Still to send: 4 colleges, $120.00 in fees
Chance of at least one affordable offer: 98.75%
If decisions were unrelated, it would be: 99.05%

Choice  Best affordable offer     Fee  Chance
     1  Oak (denied)           $60.00   0.00%
     2  Elm                    $70.00  60.00%
     3  Ash                    $50.00  29.00%
     4  Yew                     $0.00   4.50%
     5  Fir                     $0.00   5.25%
        No affordable offer             1.25%

Number  Offers  Affordable offers
     0   1.25%              1.25%
     1  10.58%             10.58%
     2  31.08%             31.08%
     3  39.42%             39.42%
     4  17.67%             17.67%
     5   0.00%              0.00%

Suggested list: 3 colleges, $130.00 in fees
Still to send: 2 colleges, $70.00 in fees
Chance of at least one affordable offer: 92.66%
If decisions were unrelated, it would be: 93.33%

Choice  Best affordable offer     Fee  Chance
     1  Oak (denied)           $60.00   0.00%
     2  Elm                    $70.00  60.00%
     5  Fir                     $0.00  32.66%
        No affordable offer             7.34%

Number  Offers  Affordable offers
     0   7.34%              7.34%
     1  42.00%             42.00%
     2  50.66%             50.66%
     3   0.00%              0.00%
