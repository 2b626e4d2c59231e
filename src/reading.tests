// Whole receipts in the styles of real stores, with everything that's said about them.

test "names above their weights, with bar codes and tax flags" {
  receipt = """
            ( 330 ) 339 - 3991
    ST# 02115 OP# 009044 TE# 44 TR# 01301
    PET TOY      004747571658      1.97 X
    GV MILK      007874235186 F    3.48 N
    COUPON 23100 052310037000      1.00-O
    BANANAS      000000004011KF
       2.14 lb @  1 lb /0.58       1.24 N
    DRY DOG      007119013654
          3 AT 1 FOR     0.98      2.94 X
    2% MILK GAL  007874235187 F    2.92 N
                      SUBTOTAL    11.55
            TAX 1  6.750 %         0.33
                         TOTAL    11.88
                    VISA  TEND    11.88
    US DEBIT   **** **** **** 9166 I 0
    APPROVAL # 572868
         11.88  TOTAL PURCHASE
                    CHANGE DUE     0.00
             # ITEMS SOLD 7
          07/28/17     02:39:48
    """
  expect sentences(receipt) == [
    "5 purchases, 7 items.",
    "Pet toy: 1 dollar 97 cents.",
    "GV milk: 3 dollars 48 cents, or 2 dollars 48 cents if an uncertain discount applies.",
    "Bananas: 1 dollar 24 cents, for 2.14 pounds at 58 cents per pound, or 24 cents if an uncertain discount applies.",
    "Dry dog: 2 dollars 94 cents, for 3 at 98 cents each.",
    "2% milk gal: 2 dollars 92 cents.",
    "Subtotal: 11 dollars 55 cents.",
    "Tax 1 6.750 %: 33 cents.",
    "Total: 11 dollars 88 cents.",
    "Payment, Visa tend: 11 dollars 88 cents.",
    "Change due: 0 dollars.",
    "1 thing to check.",
    "Uncertain: a coupon of 1 dollar on line 5 may belong to GV milk or Bananas. It's taken off the total.",
  ]
}

test "weights above their items, and savings that are already in the prices" {
  receipt = """
                 Barker
            BARKER MILK      PC   2.49 F
    SC      BARKER SAVINGS   0.50
       2.13 lb @ 0.59 /lb
    WT      BANANAS               1.26 F
       1 @ 2/5.00
            NACHOS           PC   2.50 B
    SC      BARKER SAVINGS   1.79
            BREAD                 1.99 F
            BARKER PLUS CUSTOMER  *******1234
    MC      SCANNED COUPON        0.75-F
            TAX                   0.18
       **** BALANCE               7.67
            DEBIT                 7.67
            CHANGE                0.00
    TOTAL NUMBER OF ITEMS SOLD =  4
    BARKER SAVINGS            $   2.29
    TOTAL COUPONS             $   0.75
    TOTAL SAVINGS (28 pct.)   $   3.04
    """
  expect sentences(receipt) == [
    "4 purchases.",
    "Barker milk: 2 dollars 49 cents, with a saving of 50 cents already in the price.",
    "Bananas: 1 dollar 26 cents, for 2.13 pounds at 59 cents per pound.",
    "Nachos: 2 dollars 50 cents, for 1 at 2 for 5 dollars, with a saving of 1 dollar 79 cents already in the price.",
    "Bread: 1 dollar 99 cents, or 1 dollar 24 cents if an uncertain discount applies.",
    "Tax: 18 cents.",
    "Total: 7 dollars 67 cents.",
    "Payment, Debit: 7 dollars 67 cents.",
    "Change: 0 dollars.",
    "Barker savings: 2 dollars 29 cents, already counted.",
    "Total coupons: 75 cents, already counted.",
    "Total savings (28 pct.): 3 dollars 4 cents, already counted.",
    "1 thing to check.",
    "Uncertain: a coupon of 75 cents on line 11 may belong to Bread or to the rest of the order. It's taken off the total.",
  ]
}

test "discounts that give an item code" {
  receipt = """
    E   1234567 KS WATER 40PK    4.99
        2 @ 7.49
    E     33724 GROUND BEEF     14.98
         512599 KS TOWEL        19.99 A
    0000312345 / 512599          4.00-A
    E     30669 BANANAS          1.49
            SUBTOTAL            37.45
            TAX                  1.32
       **** TOTAL               38.77
    AMOUNT: $38.77
            VISA                38.77
            CHANGE               0.00
    A 8.25% Tax                  1.32
       TOTAL TAX                 1.32
    INSTANT SAVINGS           $  4.00
    """
  expect sentences(receipt) == [
    "4 purchases, 5 items.",
    "KS water 40PK: 4 dollars 99 cents.",
    "Ground beef: 14 dollars 98 cents, for 2 at 7 dollars 49 cents each.",
    "KS towel: 15 dollars 99 cents, after a discount of 4 dollars.",
    "Bananas: 1 dollar 49 cents.",
    "Subtotal: 37 dollars 45 cents.",
    "Tax: 1 dollar 32 cents.",
    "Total: 38 dollars 77 cents.",
    "Payment, Visa: 38 dollars 77 cents.",
    "Change: 0 dollars.",
    "Instant savings: 4 dollars, already counted.",
    "Everything adds up.",
  ]
}

test "a subtotal of full prices, in pounds" {
  receipt = """
    1  Bananas Loose              £0.84
       0.934 kg @ £0.90/kg
    2  Baked Beans 415g           £2.80
       £1.40 each
       Cc Any 2 For £2           -£0.80
    1  Cheddar 350g               £3.50
       Cc £2.75                  -£0.75
    -----------------------------------
    Subtotal:                     £7.14
    Savings:                     -£1.55
    TOTAL:                        £5.59
    Card                          £5.59
    Clubcard points earned: 5
    """
  expect sentences(receipt) == [
    "3 purchases, 4 items.",
    "Bananas Loose: 84 pence, for 0.934 kilograms at 90 pence per kilogram.",
    `Baked Beans 415 grams: 2 pounds, for 2 at 1 pound 40 pence each, after a discount of 80 pence marked "Cc Any 2 For £2 -£0.80".`,
    `Cheddar 350 grams: 2 pounds 75 pence, after a discount of 75 pence marked "Cc £2.75 -£0.75".`,
    "Subtotal before discounts: 7 pounds 14 pence.",
    "Savings: 1 pound 55 pence, already counted.",
    "Total: 5 pounds 59 pence.",
    "Payment, Card: 5 pounds 59 pence.",
    "Everything adds up.",
  ]
}

test "decimal commas, and measures on both sides" {
  receipt = """
                             EUR
       2 x 1,29
    Milk                    2,58 A
    Apples                  1,87 A
      0,752 kg x 2,49 EUR/kg
    Shop Plus discount     -0,20
    TOTAL                   4,25
    Cash                    5,00
    Change                 -0,75
    VAT%   Net   VAT   Gross
    A 7%   3,97  0,28  4,25
    """
  expect sentences(receipt) == [
    "2 purchases, 3 items.",
    "Milk: 2 euros 58 cents, for 2 at 1 euro 29 cents each.",
    "Apples: 1 euro 87 cents, for 0.752 kilograms at 2 euros 49 cents per kilogram, or 1 euro 67 cents if an uncertain discount applies.",
    "Total: 4 euros 25 cents.",
    "Payment, Cash: 5 euros.",
    "Change: 75 cents.",
    "2 things to check.",
    "Uncertain: a discount of 20 cents on line 6 may belong to Apples or to the rest of the order. It's taken off the total.",
    `Unexplained: 3 euros 97 cents, 28 cents and 4 euros 25 cents on line 11, which reads "A 7% 3,97 0,28 4,25".`,
  ]
}

test "each piece on a line of its own" {
  receipt = """
    MILK
    3.49
    APPLES
    2.00 lb @ 1.49/lb
    2.98
    SOUP
    3 @ 1.00
    3.00
    BREAD
    2.00
    TOTAL
    11.47
    """
  expect sentences(receipt) == [
    "4 purchases, 6 items.",
    "Milk: 3 dollars 49 cents.",
    "Apples: 2 dollars 98 cents, for 2 pounds at 1 dollar 49 cents per pound.",
    "Soup: 3 dollars, for 3 at 1 dollar each.",
    "Bread: 2 dollars.",
    "Total: 11 dollars 47 cents.",
    "Everything adds up.",
  ]
}

test "item codes on lines of their own" {
  receipt = """
    MILK                 3.49
    APPLES
      000000004131
      2.00 lb @ 1.49/lb  2.98
    SOUP
      3 @ 1.00
                         3.00
    BREAD
      007225003712
                         2.00
    TOTAL               11.47
    """
  expect sentences(receipt) == [
    "4 purchases, 6 items.",
    "Milk: 3 dollars 49 cents.",
    "Apples: 2 dollars 98 cents, for 2 pounds at 1 dollar 49 cents per pound.",
    "Soup: 3 dollars, for 3 at 1 dollar each.",
    "Bread: 2 dollars.",
    "Total: 11 dollars 47 cents.",
    "Everything adds up.",
  ]
}

test "a wrong product between a name and its price" {
  receipt = """
    APPLES
    2.00 lb @ 1.49/lb
    3.98
    SOUP
    3 @ 1.00
    3.00
    BREAD
    2.00
    TOTAL
    8.98
    """
  expect sentences(receipt) == [
    "3 purchases, 5 items.",
    "Apples: 3 dollars 98 cents, for 2 pounds at 1 dollar 49 cents per pound.",
    "Soup: 3 dollars, for 3 at 1 dollar each.",
    "Bread: 2 dollars.",
    "Total: 8 dollars 98 cents.",
    "1 thing to check.",
    "Apples: 2 pounds at 1 dollar 49 cents per pound comes to 2 dollars 98 cents, but the printed price is 3 dollars 98 cents.",
  ]
}

test "each piece on a line of its own, with the weights above the names" {
  receipt = """
    MILK
    3.49
    PRODUCE
    2.00 lb @ 1.49/lb
    APPLES
    2.98
    3 @ 1.00
    SOUP
    3.00
    BREAD
    2.00
    TOTAL
    11.47
    """
  expect sentences(receipt) == [
    "4 purchases, 6 items.",
    "Milk: 3 dollars 49 cents.",
    "Apples: 2 dollars 98 cents, for 2 pounds at 1 dollar 49 cents per pound.",
    "Soup: 3 dollars, for 3 at 1 dollar each.",
    "Bread: 2 dollars.",
    "Total: 11 dollars 47 cents.",
    "Everything adds up.",
  ]
}

test "a discount on the order that's short of its percentage" {
  receipt = """
    SHIRT           20.00
    SOCKS           10.00
    SUBTOTAL        30.00
    DISCOUNT 20%    -3.00
    TAX              2.16
    TOTAL           29.16
    """
  expect sentences(receipt) == [
    "2 purchases.",
    "Shirt: 20 dollars.",
    "Socks: 10 dollars.",
    "Subtotal: 30 dollars.",
    "Tax: 2 dollars 16 cents.",
    "Total: 29 dollars 16 cents.",
    "1 thing to check.",
    "Uncertain: a 20 percent discount of 3 dollars on line 4 is for the order. Its percentage doesn't match. It's taken off the total.",
  ]
}

test "percentages of the subtotal, and of the lines above" {
  receipt = """
    SHIRT           20.00
    SOCKS           10.00
    SUBTOTAL        30.00
    COUPON          -5.00
    DISCOUNT 10%    -2.50
    DISCOUNT 5%     -1.50
    TOTAL           21.00
    """
  expect sentences(receipt) == [
    "2 purchases.",
    "Shirt: 20 dollars.",
    "Socks: 10 dollars.",
    "Subtotal: 30 dollars.",
    "Coupon: 5 dollars off the order.",
    "Discount 10%: 2 dollars 50 cents off the order.",
    "Discount 5%: 1 dollar 50 cents off the order.",
    "Total: 21 dollars.",
    "Everything adds up.",
  ]
}

test "prices and unit prices in pence" {
  receipt = """
    MILK            £1.49
    BANANAS         £1.17
      1.500 kg @ 78p/kg
    GUM               75p
    TOTAL           £3.41
    """
  expect sentences(receipt) == [
    "3 purchases.",
    "Milk: 1 pound 49 pence.",
    "Bananas: 1 pound 17 pence, for 1.5 kilograms at 78 pence per kilogram.",
    "Gum: 75 pence.",
    "Total: 3 pounds 41 pence.",
    "Everything adds up.",
  ]
}

test "a coupon in pence that wasn't taken off" {
  receipt = """
    WEBCAM 1080p    20.00
    BREAD            2.00
      COUPON         -50p
    TOTAL           22.00
    """
  expect sentences(receipt, :pounds) == [
    "2 purchases.",
    "Webcam 1080p: 20 pounds.",
    "Bread: 2 pounds, or 1 pound 50 pence if an uncertain discount applies.",
    "Total: 22 pounds.",
    "1 thing to check.",
    "Uncertain: a coupon of 50 pence on line 3 is for Bread. It wasn't taken off, unless the price already allows for it.",
  ]
}

test "a tax flag between each name and its price" {
  receipt = """
    GROCERY
    212080123 GG YOGURT
    NF
    $4.99
    261050234 OREO
    NF
    $7.98
    2 @ $3.99 ea
    049000345 CREST
    T
    $5.49
    SUBTOTAL
    $18.46
    TAX
    $0.41
    TOTAL
    $18.87
    """
  expect sentences(receipt) == [
    "3 purchases, 4 items.",
    "GG yogurt: 4 dollars 99 cents.",
    "Oreo: 7 dollars 98 cents, for 2 at 3 dollars 99 cents each.",
    "Crest: 5 dollars 49 cents.",
    "Subtotal: 18 dollars 46 cents.",
    "Tax: 41 cents.",
    "Total: 18 dollars 87 cents.",
    "Everything adds up.",
  ]
}

test "flags before and after weights and counts, and after prices" {
  receipt = """
    GV MILK
    007874235186
    F
    3.48
    N
    BANANAS
    000000004011
    KF
    2.14 lb @ 0.58/lb
    1.24
    N
    SOUP
    3 @ 1.00
    PC
    3.00
    TOTAL
    7.72
    """
  expect sentences(receipt) == [
    "3 purchases, 5 items.",
    "GV milk: 3 dollars 48 cents.",
    "Bananas: 1 dollar 24 cents, for 2.14 pounds at 58 cents per pound.",
    "Soup: 3 dollars, for 3 at 1 dollar each.",
    "Total: 7 dollars 72 cents.",
    "Everything adds up.",
  ]
}

test "two letters that are a name" {
  receipt = """
    ELECTRONICS
    TV
    T
    99.00
    PC
    400.00
    CABLE
    T
    6.00
    TOTAL
    505.00
    """
  expect sentences(receipt) == [
    "3 purchases.",
    "TV: 99 dollars.",
    "PC: 400 dollars.",
    "Cable: 6 dollars.",
    "Total: 505 dollars.",
    "Everything adds up.",
  ]
}

test "a tax below the amount that was taxed and its percentage" {
  receipt = """
    SOAP
    $2.18
    MILK
    $3.00
    Tax $2.18 @ 9.25%
    $0.20
    TOTAL
    $5.38
    """
  expect sentences(receipt) == [
    "2 purchases.",
    "Soap: 2 dollars 18 cents.",
    "Milk: 3 dollars.",
    "Tax @ 9.25%: 20 cents.",
    "Total: 5 dollars 38 cents.",
    "Everything adds up.",
  ]
}

test "a tax below the amount that it's on, with a wrong total" {
  receipt = """
    CREST
    $4.94
    MILK
    $3.00
    SUBTOTAL
    $7.94
    TAX 7.5% on $4.94
    $0.37
    TOTAL
    $8.41
    """
  expect sentences(receipt) == [
    "2 purchases.",
    "Crest: 4 dollars 94 cents.",
    "Milk: 3 dollars.",
    "Subtotal: 7 dollars 94 cents.",
    "Tax 7.5%: 37 cents.",
    "Total: 8 dollars 41 cents.",
    "1 thing to check.",
    "The total is 10 cents more than the lines above add up to.",
  ]
}

test "fuel that's priced in pence per liter, and overcharged" {
  receipt = """
    DIESEL
    30.00 L @ 145.9p/L   £48.77
    TOTAL   £48.77
    """
  expect sentences(receipt) == [
    "1 purchase.",
    "Diesel: 48 pounds 77 pence, for 30 liters at 1 pound 45.9 pence per liter.",
    "Total: 48 pounds 77 pence.",
    "1 thing to check.",
    "Diesel: 30 liters at 1 pound 45.9 pence per liter comes to 43 pounds 77 pence, but the printed price is 48 pounds 77 pence.",
  ]
}

test "litres in words, and longer pence with and without a unit" {
  receipt = """
    UNLEADED
    30.00 litres @ 145.9p per litre   £43.77
    APPLES
    1.500 kg @ 120p/kg   £1.80
    WEBCAM 720p   £9.00
    TOTAL   £54.57
    """
  expect sentences(receipt) == [
    "3 purchases.",
    "Unleaded: 43 pounds 77 pence, for 30 liters at 1 pound 45.9 pence per liter.",
    "Apples: 1 pound 80 pence, for 1.5 kilograms at 1 pound 20 pence per kilogram.",
    "Webcam 720p: 9 pounds.",
    "Total: 54 pounds 57 pence.",
    "Everything adds up.",
  ]
}

test "a tip that's too large for its percentage" {
  receipt = """
    PASTA   10.00
    SUBTOTAL   10.00
    TAX 8%   0.80
    GRATUITY 18%   8.00
    TOTAL   18.80
    """
  expect sentences(receipt) == [
    "1 purchase.",
    "Pasta: 10 dollars.",
    "Subtotal: 10 dollars.",
    "Tax 8%: 80 cents.",
    "Gratuity 18%: 8 dollars.",
    "Total: 18 dollars 80 cents.",
    "1 thing to check.",
    "Gratuity 18%: 18 percent of 10 dollars 80 cents comes to 1 dollar 94 cents, but the printed amount is 8 dollars.",
  ]
}

test "a tax that's more than the whole bill" {
  receipt = """
    SOAP   10.00
    TAX   50.00
    TOTAL   10.00
    """
  expect sentences(receipt) == [
    "1 purchase.",
    "Soap: 10 dollars.",
    "Total: 10 dollars.",
    "1 thing to check.",
    `Unexplained: 50 dollars on line 2, which reads "TAX 50.00".`,
  ]
}

test "a forgotten coupon and a reversed payment" {
  receipt = """
    MILK   3.00
      COUPON   -0.50
    BREAD   2.00
    SUBTOTAL   4.50
    COUPON   -0.50
    TOTAL   4.50
    VISA   4.50
    VISA   -4.50
    """
  expect sentences(receipt) == [
    "2 purchases.",
    "Milk: 2 dollars 50 cents, after a coupon of 50 cents.",
    "Bread: 2 dollars.",
    "Subtotal: 4 dollars 50 cents.",
    "Total: 4 dollars 50 cents.",
    "Payment, Visa: 4 dollars 50 cents.",
    "2 things to check.",
    "Uncertain: a coupon of 50 cents on line 5 is for the order. It wasn't taken off, unless the price already allows for it.",
    `Unexplained: minus 4 dollars 50 cents on line 8, which reads "VISA -4.50".`,
  ]
}

test "flags beside prices, and a flagged tax below a blank line" {
  receipt = """
    YOGURT
    NF  4.99
    CREST
    T  4.94
    ELECTRONICS
    PC  400.00
    SUBTOTAL  409.93
    TAX 7.5% on $4.94

    0.37 T
    TOTAL  410.30
    """
  expect sentences(receipt) == [
    "3 purchases.",
    "Yogurt: 4 dollars 99 cents.",
    "Crest: 4 dollars 94 cents.",
    "PC: 400 dollars.",
    "Subtotal: 409 dollars 93 cents.",
    "Tax 7.5%: 37 cents.",
    "Total: 410 dollars 30 cents.",
    "Everything adds up.",
  ]
}

test "a total that may have lost its thousands" {
  receipt = """
    LAPTOP   1 299.00
    TOTAL   1 299.00
    """
  expect sentences(receipt) == [
    "1 purchase.",
    "Laptop 1: 299 dollars.",
    "Total: 299 dollars.",
    "1 thing to check.",
    `Unexplained: a figure on line 2, which reads "TOTAL 1 299.00".`,
  ]
}

test "fuel in gallons, and saffron in grams" {
  receipt = """
    UNLEADED
    10.000G @ $3.499/G   $34.99
    SAFFRON
    2 G @ $4.50/G   $9.00
    TOTAL   $43.99
    """
  expect sentences(receipt) == [
    "2 purchases.",
    "Unleaded: 34 dollars 99 cents, for 10 gallons at 3 dollars 49.9 cents per gallon.",
    "Saffron: 9 dollars, for 2 grams at 4 dollars 50 cents per gram.",
    "Total: 43 dollars 99 cents.",
    "Everything adds up.",
  ]
}

test "cash back that's printed again as change, and a tax at its limit" {
  receipt = """
    SOAP   10.00
      COUPON   -5.00
    GUM   1.07
    MINTS   1.07
    SUBTOTAL   7.14
    TAX 8%   1.00
    TOTAL   8.14
    DEBIT   28.14
    CASH BACK   20.00
    CHANGE   20.00
    """
  expect sentences(receipt) == [
    "3 purchases.",
    "Soap: 5 dollars, after a coupon of 5 dollars.",
    "Gum: 1 dollar 7 cents.",
    "Mints: 1 dollar 7 cents.",
    "Subtotal: 7 dollars 14 cents.",
    "Tax 8%: 1 dollar.",
    "Total: 8 dollars 14 cents.",
    "Payment, Debit: 28 dollars 14 cents.",
    "Cash back: 20 dollars.",
    "Everything adds up.",
  ]
}

test "a total at the top, and a tax that's a cent over its limit" {
  receipt = """
    TOTAL   8.15
    SOAP   10.00
      COUPON   -5.00
    GUM   1.07
    MINTS   1.07
    SUBTOTAL   7.14
    TAX 8%   1.01
    VISA   8.15
    """
  expect sentences(receipt) == [
    "3 purchases.",
    "Soap: 5 dollars, after a coupon of 5 dollars.",
    "Gum: 1 dollar 7 cents.",
    "Mints: 1 dollar 7 cents.",
    "Subtotal: 7 dollars 14 cents.",
    "Tax 8%: 1 dollar 1 cent.",
    "Total: 8 dollars 15 cents.",
    "Payment, Visa: 8 dollars 15 cents.",
    "1 thing to check.",
    "Tax 8%: 8 percent of 12 dollars 14 cents comes to 97 cents, but the printed amount is 1 dollar 1 cent.",
  ]
}

test "bare counts, with a weight and an overcharge" {
  receipt = """
    1 BANANAS   £0.83
      0.922 kg @ £0.90/kg
    1 MILK   £1.55
    2 CRISPS   £6.60
      £2.20 each
    TOTAL   £8.98
    """
  expect sentences(receipt) == [
    "3 purchases, 4 items.",
    "Bananas: 83 pence, for 0.922 kilograms at 90 pence per kilogram.",
    "Milk: 1 pound 55 pence.",
    "Crisps: 6 pounds 60 pence, for 2 at 2 pounds 20 pence each.",
    "Total: 8 pounds 98 pence.",
    "1 thing to check.",
    "Crisps: 2 at 2 pounds 20 pence each comes to 4 pounds 40 pence, but the printed price is 6 pounds 60 pence.",
  ]
}

test "bare counts, and a printed count that doesn't fit" {
  receipt = """
    2 BURGER   17.00
    1 FRIES   4.00
    3 COLA   7.50
    SUBTOTAL   28.50
    TAX   2.28
    TOTAL   30.78
    ITEM COUNT 7
    """
  expect sentences(receipt) == [
    "3 purchases, 6 items.",
    "Burger: 17 dollars, for 2.",
    "Fries: 4 dollars.",
    "Cola: 7 dollars 50 cents, for 3.",
    "Subtotal: 28 dollars 50 cents.",
    "Tax: 2 dollars 28 cents.",
    "Total: 30 dollars 78 cents.",
    "1 thing to check.",
    "The receipt counts 7 items, but its lines come to 6.",
  ]
}

test "marked counts, and a printed count that includes a fee" {
  receipt = """
    2 X COLA   3.00
    12 GRAIN BREAD   3.50
    SOUP
    QTY 3
    3.00
    APPLES   2.98
      2.00 lb @ 1.49/lb
    BAG FEE   0.10
    TOTAL   12.58
    RETURN ITEMS WITHIN 30 DAYS
    # ITEMS SOLD 8
    """
  expect sentences(receipt) == [
    "5 purchases, 7 items.",
    "Cola: 3 dollars, for 2.",
    "12 grain bread: 3 dollars 50 cents.",
    "Soup: 3 dollars, for 3.",
    "Apples: 2 dollars 98 cents, for 2 pounds at 1 dollar 49 cents per pound.",
    "Bag fee: 10 cents.",
    "Total: 12 dollars 58 cents.",
    "Everything adds up.",
  ]
}

test "returns among the purchases" {
  receipt = """
    SHIRT   25.00
    RETURN SHIRT   -20.00
    RETURN SOCKS   -8.00
      2 @ 4.00
    BELT   12.00
    TOTAL   9.00
    VISA   9.00
    ITEMS SOLD 5
    """
  expect sentences(receipt) == [
    "2 purchases, 2 returns.",
    "Shirt: 25 dollars.",
    "Returned, Shirt: 20 dollars back.",
    "Returned, Socks: 8 dollars back, for 2 at 4 dollars each.",
    "Belt: 12 dollars.",
    "Total: 9 dollars.",
    "Payment, Visa: 9 dollars.",
    "Everything adds up.",
  ]
}

test "nothing but returns" {
  receipt = """
    JEANS   -15.00
    SHIRT   -20.00
    TAX   -2.80
    TOTAL   -37.80
    VISA   -37.80
    """
  expect sentences(receipt) == [
    "0 purchases, 2 returns.",
    "Returned, Jeans: 15 dollars back.",
    "Returned, Shirt: 20 dollars back.",
    "Tax: minus 2 dollars 80 cents.",
    "Total: minus 37 dollars 80 cents.",
    "Refund, Visa: 37 dollars 80 cents.",
    "Everything adds up.",
  ]
}

test "a void that the total forgot" {
  receipt = """
    MILK   3.49
    STEAK   14.20
      COUPON   -2.00
    ITEM CANCELLED   -12.20
    BREAD   2.00
    TOTAL   17.69
    """
  expect sentences(receipt) == [
    "2 purchases, 1 void.",
    "Milk: 3 dollars 49 cents.",
    "Voided, Steak: 12 dollars 20 cents, not charged.",
    "Bread: 2 dollars.",
    "Total: 17 dollars 69 cents.",
    "1 thing to check.",
    "The total is 12 dollars 20 cents more than the lines above add up to.",
  ]
}

test "a void that matches no purchase" {
  receipt = """
    MILK   3.49
    STEAK   14.20
    VOID STEAK   -12.40
    TOTAL   5.29
    """
  expect sentences(receipt) == [
    "2 purchases.",
    "Milk: 3 dollars 49 cents.",
    "Steak: 14 dollars 20 cents.",
    "Total: 5 dollars 29 cents.",
    "1 thing to check.",
    "Uncertain: a void of 12 dollars 40 cents on line 3 matches no purchase. It's taken off the total.",
  ]
}

test "a void below its own heading, and one off a count" {
  receipt = """
    STEAK   14.20
    STEAK   14.20
    WINE   14.20
    ** VOIDED ENTRY **
    STEAK   14.20-
    SOUP   3.00
      3 @ 1.00
    MILK   3.49
    VOID SOUP   1.00
    TOTAL   33.89
    ITEMS SOLD 5
    """
  expect sentences(receipt) == [
    "4 purchases, 5 items, 2 voids.",
    "Steak: 14 dollars 20 cents.",
    "Voided, Steak: 14 dollars 20 cents, not charged.",
    "Wine: 14 dollars 20 cents.",
    "Soup: 2 dollars, for 2 at 1 dollar each, after 1 was voided.",
    "Milk: 3 dollars 49 cents.",
    "Total: 33 dollars 89 cents.",
    "Everything adds up.",
  ]
}

test "a payment by phone, and its card's line" {
  receipt = """
    MILK   5.00
    TOTAL   5.00
    TO PAY   5.00
    CASH   2.00
    APPLE PAY   3.00
    VISA   3.00
    """
  expect sentences(receipt) == [
    "1 purchase.",
    "Milk: 5 dollars.",
    "Total: 5 dollars.",
    "Payment, Cash: 2 dollars.",
    "Payment, Apple pay: 3 dollars.",
    "Line 6 repeats the payment of 3 dollars.",
    "Everything adds up.",
  ]
}

test "a phone that's declined, and one that pays a second time" {
  receipt = """
    MILK   3.00
    TOTAL   3.00
    SAMSUNG PAY DECLINED   3.00
    CASH   3.00
    GOOGLE PAY   3.00
    """
  expect sentences(receipt) == [
    "1 purchase.",
    "Milk: 3 dollars.",
    "Total: 3 dollars.",
    "Payment, Cash: 3 dollars.",
    "Payment, Google pay: 3 dollars.",
    "2 things to check.",
    "After any change, the payments are 3 dollars more than the total.",
    `Unexplained: 3 dollars on line 3, which reads "SAMSUNG PAY DECLINED 3.00".`,
  ]
}

test "an email, with labels on its prices, and sizes and colors" {
  receipt = """
    LAMP
    Item price: $20.00
    RUG
    Item price: $20.00
    SOCKS
    Qty: 2
    Price: $8.00
    SHIRT
    SIZE: M
    Your price: $15.00
    SHIRT
    SIZE: L
    COLOR: BLUE
    $15.00
    Total: $78.00
    """
  expect sentences(receipt) == [
    "5 purchases, 6 items.",
    "Lamp: 20 dollars.",
    "Rug: 20 dollars.",
    "Socks: 8 dollars, for 2.",
    "Shirt, size M: 15 dollars.",
    "Shirt, size L, color blue: 15 dollars.",
    "Total: 78 dollars.",
    "Everything adds up.",
  ]
}

test "weights in other spellings, and an overcharge" {
  receipt = """
    APPLES
    1.50/lb x 2.00 lb
    9.00
    PEARS
    2.00 lb (NET) @ 1.25/lb
    2.50
    PLUMS
    3.00 lb @ USD 2.00/lb
    6.00
    GRAPES
    2.5 POUNDS @ 3.00/LB
    7.50
    TOTAL 25.00
    """
  expect sentences(receipt) == [
    "4 purchases.",
    "Apples: 9 dollars, for 2 pounds at 1 dollar 50 cents per pound.",
    "Pears: 2 dollars 50 cents, for 2 pounds at 1 dollar 25 cents per pound.",
    "Plums: 6 dollars, for 3 pounds at 2 dollars per pound.",
    "Grapes: 7 dollars 50 cents, for 2.5 pounds at 3 dollars per pound.",
    "Total: 25 dollars.",
    "1 thing to check.",
    "Apples: 2 pounds at 1 dollar 50 cents per pound comes to 3 dollars, but the printed price is 9 dollars.",
  ]
}

test "fuel with a space before its p, or in ppl" {
  receipt = """
    DIESEL
    30.00 L @ 145.9 p/L
    £53.77
    UNLEADED
    10.00 L @ 139.9ppl
    £13.99
    TOTAL   £67.76
    """
  expect sentences(receipt) == [
    "2 purchases.",
    "Diesel: 53 pounds 77 pence, for 30 liters at 1 pound 45.9 pence per liter.",
    "Unleaded: 13 pounds 99 pence, for 10 liters at 1 pound 39.9 pence per liter.",
    "Total: 67 pounds 76 pence.",
    "1 thing to check.",
    "Diesel: 30 liters at 1 pound 45.9 pence per liter comes to 43 pounds 77 pence, but the printed price is 53 pounds 77 pence.",
  ]
}

test "a staff discount that the total adds" {
  receipt = """
    SHIRT                  20.00
      STAFF DISCOUNT 10%    2.00
    TOTAL                  22.00
    """
  expect sentences(receipt) == [
    "1 purchase.",
    "Shirt: 20 dollars, or 18 dollars if an uncertain discount applies.",
    "Total: 22 dollars.",
    "2 things to check.",
    "The total is 4 dollars more than the lines above add up to.",
    "Uncertain: a 10 percent discount of 2 dollars on line 2 is for Shirt. It may already be in the price. These sums take it off.",
  ]
}

test "thousands of euros, beside a unit price with three places" {
  receipt = """
    SOFA   €1,200
    TABLE   1.205 €
    HEATING OIL
    100.00 L @ €1.650/L   €165
    TOTAL   €2.570
    VISA   €2,570
    """
  expect sentences(receipt) == [
    "3 purchases.",
    "Sofa: 1200 euros.",
    "Table: 1205 euros.",
    "Heating oil: 165 euros, for 100 liters at 1 euro 65 cents per liter.",
    "Total: 2570 euros.",
    "Payment, Visa: 2570 euros.",
    "Everything adds up.",
  ]
}

test "codes with labels, a flag in brackets and half a gallon" {
  receipt = """
    ITEM 554433   20.00
    ITEM 554434   20.00
    2X4 STUD <A>   3.98
    MILK 1/2 GAL   2.00
    ITEM NO. 554435
    TOTAL   45.98
    ITEMS SOLD 4
    """
  expect sentences(receipt) == [
    "4 purchases.",
    "Unnamed item on line 1: 20 dollars.",
    "Unnamed item on line 2: 20 dollars.",
    "2X4 stud: 3 dollars 98 cents.",
    "Milk 1/2 gallon: 2 dollars.",
    "Total: 45 dollars 98 cents.",
    "Everything adds up.",
  ]
}

test "thousands that are marked by a space, and a tax that's in the prices" {
  receipt = """
    TV   1 299,00
    CABLE   9,50
    TOTAL   1 308,50
    VAT 19%   208,92
    """
  expect sentences(receipt, :euros) == [
    "2 purchases.",
    "TV: 1299 euros.",
    "Cable: 9 euros 50 cents.",
    "Total: 1308 euros 50 cents.",
    "VAT 19%: 208 euros 92 cents, already included.",
    "Everything adds up.",
  ]
}

test "a deposit, and a saving beside its regular price" {
  receipt = """
    COLA   4.00
      CRV 6 @ 0.05   0.30
    TEA   2.00
      REGULAR PRICE   2.50
      CARD SAVINGS   0.50-
    TOTAL   6.30
    YOU SAVED   0.50
    """
  expect sentences(receipt) == [
    "2 purchases.",
    "Cola: 4 dollars 30 cents, including a deposit of 30 cents.",
    "Tea: 2 dollars, with a saving of 50 cents already in the price, regularly 2 dollars 50 cents.",
    "Total: 6 dollars 30 cents.",
    "You saved: 50 cents, already counted.",
    "Everything adds up.",
  ]
}

test "a coupon that's uncertain, and one that gives a code" {
  receipt = """
    512599 TOWELS   19.99
    BREAD   2.50
    COUPON   -0.75
    EGGS   3.20
    0000312345 / 512599   4.00-
    SUBTOTAL   20.94
    TOTAL   20.94
    """
  expect sentences(receipt) == [
    "3 purchases.",
    "Towels: 15 dollars 99 cents, after a discount of 4 dollars.",
    "Bread: 2 dollars 50 cents, or 1 dollar 75 cents if an uncertain discount applies.",
    "Eggs: 3 dollars 20 cents, or 2 dollars 45 cents if an uncertain discount applies.",
    "Subtotal: 20 dollars 94 cents.",
    "Total: 20 dollars 94 cents.",
    "1 thing to check.",
    "Uncertain: a coupon of 75 cents on line 3 may belong to Bread or Eggs. It's taken off the total.",
  ]
}

test "a count that fits both its neighbors" {
  receipt = """
    LEMONS   3.00
    4 @ 0.75
    LIMES   3.00
    """
  expect sentences(receipt) == [
    "2 purchases.",
    "Lemons: 3 dollars.",
    "Limes: 3 dollars.",
    "2 things to check.",
    "No total was found. The lines add up to 6 dollars.",
    "Uncertain: line 2, for 4 at 75 cents each, may belong to Lemons or Limes.",
  ]
}

test "a damaged price, and an amount in another currency" {
  receipt = """
    RICE   $2.00
    BEANS   $1.00
    MILK   3.4O
    JAM   3.00 EUR
    TOTAL   $6.40
    """
  expect sentences(receipt) == [
    "2 purchases.",
    "Rice: 2 dollars.",
    "Beans: 1 dollar.",
    "Total: 6 dollars 40 cents.",
    "3 things to check.",
    "The total is 3 dollars 40 cents more than the lines above add up to.",
    `Line 3 may have a damaged price. It reads "MILK 3.4O".`,
    `Unexplained: 3 euros on line 4, which reads "JAM 3.00 EUR".`,
  ]
}

test "a tip below the total, paid in two ways" {
  receipt = """
    PASTA   20.00
    TOTAL   20.00
    TIP   4.00
    GIFT CARD   5.00
    BALANCE DUE   19.00
    CASH   20.00
    CHANGE   1.00
    """
  expect sentences(receipt) == [
    "1 purchase.",
    "Pasta: 20 dollars.",
    "Total: 20 dollars.",
    "Tip: 4 dollars.",
    "Payment, Gift card: 5 dollars.",
    "Payment, Cash: 20 dollars.",
    "Change: 1 dollar.",
    "Everything adds up.",
  ]
}

test "a size, a flag and a currency's code between names and their prices" {
  receipt = """
    WINE
    Size: 0.75 L
    9.00
    SOCKS
    Price 8.00 G
    BANANAS
    004011 KF
    2.00 lb @ CAD 0.50/lb
    1.00
    COLA 12 x 0.33L   4.99
    TOTAL   22.99
    """
  expect sentences(receipt) == [
    "4 purchases.",
    "Wine, size 0.75 liters: 9 dollars.",
    "Socks: 8 dollars.",
    "Bananas: 1 dollar, for 2 pounds at 50 cents per pound.",
    "Cola 12 x 0.33 liters: 4 dollars 99 cents.",
    "Total: 22 dollars 99 cents.",
    "Everything adds up.",
  ]
}
