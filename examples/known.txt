# The three bugs of calculator.py --legacy, from 1900 to 2199.

# It has no rules for the end of February.
old 30/360-US start=*-02-last days=3 years=0.009

# It can leave an end on the 31st as it is.
old 30E/360 end=*-*-31 days=1 years=0.003

# It takes 1900 and 2100 for leap years.
old ACT/ACT-ISDA spans=1900-*-* years=0.003
old ACT/ACT-ISDA spans=2100-*-* years=0.003
