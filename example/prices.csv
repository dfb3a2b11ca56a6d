ingredient,pack,price
Chicken thigh,5 kg,27.50
Chicken wings,5 kg,16.00
Lamb leg,1 kg,13.20
Lamb mince,1 kg,9.40
Lamb cutlets,1 kg,19.50
Lamb liver,1 kg,5.80
Whole sea bass,6,33.00
Halloumi,1 kg,10.80
Aubergine,12,9.00
Tomatoes,6 kg,11.40
Cucumber,12,7.80
Onions,10 kg,7.50
Red peppers,5 kg,14.00
Garlic,1 kg,5.20
Lemon,40,9.60
Chickpeas,2.5 kg,4.30
Tahini,900 g,6.40
Yogurt,10 kg,19.00
Olive oil,5 l,38.00
Spice mix,500 g,7.25
Bulgur,5 kg,8.50
Flatbread,50,13.00
Ayran,20,11.00
