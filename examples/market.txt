YOGURT                 0.79
MILK                   3.49
YOGURT                 0.79
RETURN EGGS           -3.00
TOTAL                  2.07
