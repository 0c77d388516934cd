Whole list: 40 colleges, $2400.00 in fees
Chance of at least one affordable offer: 99.99%
If decisions were unrelated, it would be: 99.99%

Choice  Best affordable offer     Fee  Chance
     1  C1                     $60.00  10.94%
     2  C2                     $60.00   9.08%
     3  C3                     $60.00   7.61%
     4  C4                     $60.00   6.44%
     5  C5                     $60.00   5.50%
     6  C6                     $60.00   4.73%
     7  C7                     $60.00   4.10%
     8  C8                     $60.00   3.59%
     9  C9                     $60.00   3.16%
    10  C10                    $60.00  17.51%
    11  C11                    $60.00   9.79%
    12  C12                    $60.00   5.81%
    13  C13                    $60.00   3.63%
    14  C14                    $60.00   2.37%
    15  C15                    $60.00   1.60%
    16  C16                    $60.00   1.12%
    17  C17                    $60.00   0.80%
    18  C18                    $60.00   0.58%
    19  C19                    $60.00   0.42%
    20  C20                    $60.00   0.31%
    21  C21                    $60.00   0.23%
    22  C22                    $60.00   0.17%
    23  C23                    $60.00   0.13%
    24  C24                    $60.00   0.10%
    25  C25                    $60.00   0.07%
    26  C26                    $60.00   0.05%
    27  C27                    $60.00   0.04%
    28  C28                    $60.00   0.03%
    29  C29                    $60.00   0.02%
    30  C30                    $60.00   0.02%
    31  C31                    $60.00   0.01%
    32  C32                    $60.00   0.01%
    33  C33                    $60.00   0.01%
    34  C34                    $60.00   0.01%
    35  C35                    $60.00  <0.01%
    36  C36                    $60.00  <0.01%
    37  C37                    $60.00  <0.01%
    38  C38                    $60.00  <0.01%
    39  C39                    $60.00  <0.01%
    40  C40                    $60.00  <0.01%
        No affordable offer             0.01%

Number  Offers  Affordable offers
     0   0.01%              0.01%
     1  <0.01%              0.02%
     2   0.01%              0.11%
     3   0.03%              0.40%
     4   0.15%              0.99%
     5   0.47%              1.90%
     6   1.12%              2.95%
     7   2.07%              3.80%
     8   3.10%              4.17%
     9   3.88%              4.06%
    10   4.13%              3.74%
    11   3.87%              3.62%
    12   3.43%              3.97%
    13   3.21%              4.80%
    14   3.50%              5.85%
    15   4.35%              6.71%
    16   5.49%              7.06%
    17   6.51%              6.80%
    18   7.05%              6.10%
    19   6.92%              5.28%
    20   6.26%              4.62%
    21   5.40%              4.25%
    22   4.67%              4.05%
    23   4.25%              3.83%
    24   4.09%              3.42%
    25   3.96%              2.79%
    26   3.65%              2.04%
    27   3.07%              1.31%
    28   2.30%              0.74%
    29   1.51%              0.37%
    30   0.86%              0.16%
    31   0.42%              0.06%
    32   0.18%              0.02%
    33   0.06%             <0.01%
    34   0.02%             <0.01%
    35  <0.01%             <0.01%
    36  <0.01%             <0.01%
    37  <0.01%             <0.01%
    38  <0.01%             <0.01%
    39  <0.01%             <0.01%
    40  <0.01%             <0.01%

Suggested list: 12 colleges, $720.00 in fees
Chance of at least one affordable offer: 99.05%
If decisions were unrelated, it would be: 99.93%

Choice  Best affordable offer     Fee  Chance
     1  C1                     $60.00  10.94%
    10  C10                    $60.00  42.19%
    11  C11                    $60.00  19.97%
    12  C12                    $60.00  10.34%
    13  C13                    $60.00   5.79%
    14  C14                    $60.00   3.47%
    15  C15                    $60.00   2.20%
    16  C16                    $60.00   1.46%
    17  C17                    $60.00   1.00%
    18  C18                    $60.00   0.70%
    19  C19                    $60.00   0.50%
    38  C38                    $60.00   0.49%
        No affordable offer             0.95%

Number  Offers  Affordable offers
     0   0.21%              0.95%
     1   1.88%              3.82%
     2   5.39%              7.65%
     3   8.96%             10.84%
     4  11.62%             13.31%
     5  13.89%             15.12%
     6  15.43%             15.40%
     7  15.05%             13.58%
     8  12.58%             10.11%
     9   8.72%              5.99%
    10   4.56%              2.52%
    11   1.50%              0.64%
    12   0.21%              0.07%
