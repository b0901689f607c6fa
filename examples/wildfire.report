Moves
engine  from        to          asked  left  arrived  confirmed  purpose
S1      Summit      Ridge fire     10    10       30          -  fight the fire
C1      Canyon      Ridge fire     10    10       36          -  fight the fire
K1      Market      Mill           16    18       29         31  cover Milltown, to free M1
M1      Mill        Ford           16    31       41         43  cover Riverside, to free F1
F1      Ford        Canyon         10    43       55         56  cover Pinecrest
F1      Canyon      House fire    120   120      124          -  fight the fire
F1      House fire  Canyon          -   150      154        156  return
C1      Ridge fire  Canyon          -   300      326        327  return
S1      Ridge fire  Summit          -   300      320        321  return
F1      Canyon      Ford            -   321      333        335  return
M1      Ford        Mill            -   335      345        347  return
K1      Mill        Market          -   347      358        359  return

Borrowed crews
engine  home    lent to  left  back  minutes away
K1      Market  Mill       18   359           341
M1      Mill    Ford       31   347           316
F1      Ford    Canyon     43   335           292

Fires
fire   burned   engines  first in  last in
Ridge  10-300   2 of 2         30       36
House  120-150  1 of 1        124      124

Districts
district     center     required  minutes uncovered  when
Docks        Coast      yes                       0  -
Downtown     Coast      yes                       0  -
Milltown     Valley     yes                       0  -
Riverside    Valley     yes                       0  -
Pinecrest    Foothills  yes                      82  10-56, 120-156
Backcountry  Foothills  no                      311  10-321

Required districts were uncovered for 82 minutes in all.
Messages: 2,284 sent, 266 lost, 95 repeated.
The run ended at minute 359, with every crew at home.
