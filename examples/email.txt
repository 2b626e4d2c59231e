SHIRT
Size: L
Color: blue
Item price: $15.00
Total: $15.00
APPLE PAY $15.00
