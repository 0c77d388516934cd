Whole list: 12 colleges, $1535.25 in fees
Chance of at least one affordable offer: 99.6578406926835111397879502104%
If decisions were unrelated, it would be: 99.985326510694167322158707622717471006480989315672216172813031655332576%

Choice  Best affordable offer          Fee  Chance
     1  Alder University            $90.00  10.60732%
     2  Birch College               $75.00  16.590009345%
     3  Cedar Tech                  $80.00  13.085609790825%
     4  Dogwood College             $60.00  14.573930228781%
     5  Elm University              $70.00  9.51274260709542%
     6  Fir State (required)        $55.00  17.213070437218062%
     7  Ginkgo College               $0.00  0%
     8  Hazel State                 $45.00  15.30770766843539826%
     9  Ironwood College          $1000.00  0.0443980018860875670096%
    10  Juniper State               $35.25  0.451390196657072661874116%
    11  Katsura Institute            $0.00  0.21622251383231286804137352%
    12  Larch College (required)    $25.00  2.0554399029531577828628606904%
        No affordable offer                 0.3421593073164888602120497896%

Number  Offers                   Affordable offers
     0  0.004025829128256%       0.3421593073164888602120497896%
     1  0.0951603335796324375%   3.9361746013920968716493316429%
     2  0.8519157724013146875%   14.069406243631431723948847518%
     3  3.7487010400582275%      17.2821614788139464959356981235%
     4  8.99508035669685375%     14.821729476016917446207676648%
     5  13.199396071566636125%   13.7221450764279399251918766898%
     6  14.800472963768217625%   13.0957286964288560249350712632%
     7  16.08711193108062125%    11.379136440304943530788079167%
     8  17.47716325158342875%    7.455220342109001389380455364%
     9  15.5566059157351009375%  3.1153058416071186652993658545%
    10  7.8103092160533531875%   0.7136676388118389169761557756%
    11  1.37405731834835775%     0.0671648571394201494753921639%
    12  0%                       0%

Suggested list: 7 colleges, $295.25 in fees
Chance of at least one affordable offer: 99.5961163556702476%
If decisions were unrelated, it would be: 99.94733420013094860332292900299327977098421%

Choice  Best affordable offer        Fee  Chance
     2  Birch College             $75.00  20.23163%
     4  Dogwood College           $60.00  24.8735234%
     6  Fir State (required)      $55.00  30.03513084%
     8  Hazel State               $45.00  21.0873398208%
    10  Juniper State             $35.25  0.5969960604564%
    11  Katsura Institute          $0.00  0.27585237889572%
    12  Larch College (required)  $25.00  2.4956438555181276%
        No affordable offer               0.4038836443297524%

Number  Offers              Affordable offers
     0  0.0115463016%       0.4038836443297524%
     1  0.25868692225875%   4.71385860761318745%
     2  2.1350137220475%    18.2043229666060624%
     3  8.39564042238125%   25.65381932690554225%
     4  17.965974078825%    24.228711675887124%
     5  26.18182784128125%  17.82728799972213835%
     6  31.1929461364475%   7.6574746762544788%
     7  13.85836457515875%  1.31064110268171435%
