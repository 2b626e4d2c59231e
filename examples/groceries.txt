       CORNER GROCERY
CHEERIOS               4.99
  COUPON               1.00-
  2.14 lb @ 0.58/lb
BANANAS                1.24
OAT MILK               3.49
  YOU SAVED 0.50
BREAD                  2.50
STORE COUPON           0.75-
EGGS                   3.20
SUBTOTAL              13.67
TAX                    0.40
TOTAL                 14.17
