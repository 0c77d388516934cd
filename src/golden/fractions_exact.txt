Scenario  Before  Now
good      50%     100/3%
bad       50%     200/3%

Whole list: 3 colleges, $150.00 in fees
Still to send: 2 colleges, $90.00 in fees
Chance of at least one affordable offer: 214/3%
If decisions were unrelated, it would be: 224/3%

Choice  Best affordable offer     Fee  Chance
     1  Oak (denied)           $60.00  0%
     2  Elm                    $50.00  60%
     3  Ash                    $40.00  34/3%
        No affordable offer            86/3%

Number  Offers  Affordable offers
     0  86/3%   86/3%
     1  46%     46%
     2  76/3%   76/3%
     3  0%      0%
