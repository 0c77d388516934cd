Whole list: 3 colleges, $0.00 in fees
Chance of at least one affordable offer: 97.3%
If decisions were unrelated, it would be: 90.5%

Choice  Best affordable offer    Fee  Chance
     1  Oak                    $0.00  60%
     2  Elm                    $0.00  21%
     3  Ash                    $0.00  16.3%
        No affordable offer           2.7%

Number  Offers  Affordable offers
     0  2.7%    2.7%
     1  37.65%  37.65%
     2  54.1%   54.1%
     3  5.55%   5.55%

Suggested list: 2 colleges, $0.00 in fees
Chance of at least one affordable offer: 93.25%
If decisions were unrelated, it would be: 76.25%

Choice  Best affordable offer    Fee  Chance
     2  Elm                    $0.00  52.5%
     3  Ash                    $0.00  40.75%
        No affordable offer           6.75%

Number  Offers  Affordable offers
     0  6.75%   6.75%
     1  84%     84%
     2  9.25%   9.25%
