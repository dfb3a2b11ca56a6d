ingredient,pack,price
Lamb leg,1 kg,16.90
Lamb mince,1 kg,13.50
Chicken thigh,10 kg,36.00
Whole sea bass,6,54.00
