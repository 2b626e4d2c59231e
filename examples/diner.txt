2 X BURGER            17.00
STEAK                 14.20
VOID STEAK           -14.20
SOUP  3 @ 1.00         3.00
VOID SOUP             -1.00
TOTAL                 19.00
ITEMS SOLD 4
