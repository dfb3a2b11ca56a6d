dish,price,grill_seconds,section
Chicken shish,9.50,420,Grill
Lamb shish,12.50,480,Grill
Adana kebab,10.50,360,Grill
Köfte wrap,7.60,240,Wraps
Chicken wrap,6.90,210,Wraps
Mixed grill,18.00,900,Grill
Lamb chops,16.00,600,Grill
Wings,6.00,660,Grill
Sea bass,14.50,720,Grill
Halloumi wrap,6.50,120,Wraps
Liver skewers,6.50,180,Grill
Grilled aubergine,5.00,540,Sides and drinks
Hummus & bread,4.50,2,Sides and drinks
Shepherd's salad,4.00,0,Sides and drinks
Ayran,2.00,0,Sides and drinks
