recipe,makes,ingredient,amount
Pepper paste,600 g,Red peppers,1.5 kg
Pepper paste,,Olive oil,60 ml
Marinade,1.4 kg,Yogurt,1 kg
Marinade,,Pepper paste,200 g
Marinade,,Olive oil,150 ml
Marinade,,Spice mix,50 g
Garlic sauce,1.1 kg,Yogurt,1 kg
Garlic sauce,,Garlic,60 g
Garlic sauce,,Lemon,1
Chopped salad,2 kg,Tomatoes,1 kg
Chopped salad,,Cucumber,2
Chopped salad,,Onions,300 g
Chopped salad,,Olive oil,80 ml
Pilaf,3 kg,Bulgur,1 kg
Pilaf,,Pepper paste,120 g
Sides,,Pilaf,180 g
Sides,,Chopped salad,120 g
Sides,,Garlic sauce,40 g
Sides,,Flatbread,1
Wrapping,,Flatbread,1
Wrapping,,Chopped salad,80 g
Wrapping,,Garlic sauce,30 g
Chicken skewer,,Chicken thigh,130 g
Chicken skewer,,Marinade,25 g
Lamb skewer,,Lamb leg,120 g
Lamb skewer,,Marinade,20 g
Adana skewer,9,Lamb mince,1 kg
Adana skewer,,Pepper paste,80 g
Adana skewer,,Spice mix,20 g
Chicken shish,,Chicken skewer,2
Chicken shish,,Sides,1
Lamb shish,,Lamb skewer,2
Lamb shish,,Sides,1
Adana kebab,,Adana skewer,2
Adana kebab,,Sides,1
Köfte wrap,,Adana skewer,1
Köfte wrap,,Wrapping,1
Chicken wrap,,Chicken skewer,1
Chicken wrap,,Wrapping,1
Mixed grill,,Chicken skewer,1
Mixed grill,,Lamb shish,1
Mixed grill,,Adana skewer,1
Lamb chops,,Lamb cutlets,320 g
Lamb chops,,Sides,1
Wings,,Chicken wings,450 g
Wings,,Marinade,60 g
Sea bass,,Whole sea bass,1
Sea bass,,Lemon,1/2
Sea bass,,Sides,1
Halloumi wrap,,Halloumi,110 g
Halloumi wrap,,Wrapping,1
Liver skewers,,Lamb liver,200 g
Liver skewers,,Sides,1
Grilled aubergine,,Aubergine,1.5
Grilled aubergine,,Garlic sauce,80 g
Hummus,1.5 kg,Chickpeas,1 kg
Hummus,,Tahini,250 g
Hummus,,Lemon,3
Hummus & bread,,Hummus,170 g
Hummus & bread,,Flatbread,1
Shepherd's salad,,Chopped salad,300 g
Shepherd's salad,,Lemon,1/4
