dish,price,grill_seconds
Chicken shish,9.50,420
Lamb shish,12.50,480
Adana kebab,10.50,360
Köfte wrap,7.60,240
Chicken wrap,6.90,210
Mixed grill,18.00,900
Lamb chops,16.00,600
Wings,6.00,660
Sea bass,14.50,720
Halloumi wrap,6.50,120
Liver skewers,6.50,180
Grilled aubergine,5.00,540
Hummus & bread,4.50,2
Shepherd's salad,4.00,0
Ayran,2.00,0
