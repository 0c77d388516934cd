Whole list: 2 colleges, $110.00 in fees
Chance of at least one affordable offer: 70.00%
If decisions were unrelated, it would be: 70.00%

Choice  Best affordable offer     Fee  Chance
     1  Oak (required)         $60.00  50.00%
     2  Elm (required)         $50.00  20.00%
        No affordable offer            30.00%

Number  Offers  Affordable offers
     0  10.00%             30.00%
     1  50.00%             50.00%
     2  40.00%             20.00%

No list can meet the limits.
The required colleges alone cost $110.00, and the budget is $100.00.
