Whole list: 40 colleges, $250.00 in fees
Chance of at least one affordable offer: 99.93%
If decisions were unrelated, it would be: 99.99%

Choice  Best affordable offer     Fee  Chance
     1  C1                      $0.00  10.25%
     2  C2                      $0.00   9.21%
     3  C3                      $0.00   8.26%
     4  C4                      $0.00   7.40%
     5  C5                      $0.00   6.61%
     6  C6                      $0.00   4.93%
     7  C7                      $0.00   4.54%
     8  C8                      $0.00   4.17%
     9  C9                      $0.00   3.83%
    10  C10                     $0.00   3.50%
    11  C11                     $0.00   3.20%
    12  C12                     $0.00   2.45%
    13  C13                     $0.00   2.30%
    14  C14                     $0.00   2.15%
    15  C15                     $0.00   2.01%
    16  C16                     $0.00   1.87%
    17  C17                     $0.00   1.74%
    18  C18                     $0.00   1.36%
    19  C19                     $0.00   1.29%
    20  C20                     $0.00   1.22%
    21  C21                     $0.00   1.16%
    22  C22                     $0.00   1.09%
    23  C23                     $0.00   0.86%
    24  C24                     $0.00   0.83%
    25  C25                     $0.00   0.79%
    26  C26                     $0.00   0.76%
    27  C27                     $0.00   0.73%
    28  C28                     $0.00   0.69%
    29  C29                     $0.00   0.55%
    30  C30                     $0.00   0.53%
    31  C31                     $0.00   1.47%
    32  C32                     $0.00   1.23%
    33  C33                     $0.00   1.03%
    34  C34                     $0.00   0.87%
    35  C35                     $0.00   0.70%
    36  C36                    $50.00   2.55%
    37  C37                    $50.00   1.07%
    38  C38                    $50.00   0.46%
    39  C39                    $50.00   0.19%
    40  C40                    $50.00   0.08%
        No affordable offer             0.07%

Number  Offers  Affordable offers
     0   0.01%              0.07%
     1   0.07%              0.54%
     2   0.44%              2.09%
     3   1.58%              4.88%
     4   3.70%              8.01%
     5   6.10%             10.37%
     6   7.88%             11.65%
     7   9.04%             11.93%
     8   9.98%             11.24%
     9  10.49%              9.80%
    10  10.08%              8.06%
    11   8.83%              6.43%
    12   7.34%              5.02%
    13   6.11%              3.75%
    14   5.18%              2.63%
    15   4.33%              1.68%
    16   3.38%              0.97%
    17   2.40%              0.50%
    18   1.51%              0.23%
    19   0.85%              0.10%
    20   0.42%              0.04%
    21   0.18%              0.01%
    22   0.07%             <0.01%
    23   0.02%             <0.01%
    24   0.01%             <0.01%
    25  <0.01%             <0.01%
    26  <0.01%             <0.01%
    27  <0.01%             <0.01%
    28  <0.01%             <0.01%
    29  <0.01%             <0.01%
    30  <0.01%             <0.01%
    31  <0.01%             <0.01%
    32  <0.01%             <0.01%
    33  <0.01%             <0.01%
    34  <0.01%             <0.01%
    35  <0.01%             <0.01%
    36  <0.01%             <0.01%
    37  <0.01%             <0.01%
    38  <0.01%             <0.01%
    39  <0.01%             <0.01%
    40  <0.01%             <0.01%

No list can meet the limits.
Within $100.00 and 12 colleges, the chance of no affordable offer can't get down to 2.00%.
The lowest that it gets is 2.68%, with C5; C11; C17; C22; C28; C31; C32; C33; C34; C35; C38; C39.
