date,dish,plates
2026-11-03,Chicken shish,27
2026-11-03,Lamb shish,14
2026-11-03,Adana kebab,22
2026-11-03,Köfte wrap,21
2026-11-03,Chicken wrap,31
2026-11-03,Mixed grill,7
2026-11-03,Lamb chops,4
2026-11-03,Wings,18
2026-11-03,Liver skewers,3
2026-11-03,Grilled aubergine,4
2026-11-03,Hummus & bread,14
2026-11-03,Shepherd's salad,7
2026-11-03,Ayran,23
2026-11-04,Chicken shish,25
2026-11-04,Lamb shish,15
2026-11-04,Adana kebab,26
2026-11-04,Köfte wrap,27
2026-11-04,Chicken wrap,41
2026-11-04,Mixed grill,8
2026-11-04,Lamb chops,3
2026-11-04,Wings,15
2026-11-04,Liver skewers,3
2026-11-04,Grilled aubergine,5
2026-11-04,Hummus & bread,15
2026-11-04,Shepherd's salad,8
2026-11-04,Ayran,23
2026-11-05,Chicken shish,31
2026-11-05,Adana kebab,24
2026-11-05,Köfte wrap,24
2026-11-05,Chicken wrap,32
2026-11-05,Mixed grill,7
2026-11-05,Lamb chops,3
2026-11-05,Wings,19
2026-11-05,Liver skewers,3
2026-11-05,Grilled aubergine,5
2026-11-05,Hummus & bread,12
2026-11-05,Shepherd's salad,8
2026-11-05,Ayran,28
2026-11-06,Chicken shish,48
2026-11-06,Adana kebab,36
2026-11-06,Köfte wrap,34
2026-11-06,Chicken wrap,49
2026-11-06,Mixed grill,10
2026-11-06,Lamb chops,5
2026-11-06,Wings,19
2026-11-06,Sea bass,7
2026-11-06,Halloumi wrap,13
2026-11-06,Liver skewers,3
2026-11-06,Grilled aubergine,5
2026-11-06,Hummus & bread,20
2026-11-06,Shepherd's salad,9
2026-11-06,Ayran,38
2026-11-07,Chicken shish,41
2026-11-07,Lamb shish,22
2026-11-07,Adana kebab,37
2026-11-07,Köfte wrap,30
2026-11-07,Chicken wrap,49
2026-11-07,Mixed grill,9
2026-11-07,Lamb chops,5
2026-11-07,Wings,20
2026-11-07,Sea bass,7
2026-11-07,Halloumi wrap,12
2026-11-07,Liver skewers,3
2026-11-07,Grilled aubergine,6
2026-11-07,Hummus & bread,22
2026-11-07,Shepherd's salad,8
2026-11-07,Ayran,31
2026-11-08,Chicken shish,26
2026-11-08,Lamb shish,19
2026-11-08,Adana kebab,24
2026-11-08,Köfte wrap,22
2026-11-08,Chicken wrap,34
2026-11-08,Mixed grill,6
2026-11-08,Lamb chops,4
2026-11-08,Wings,13
2026-11-08,Halloumi wrap,9
2026-11-08,Liver skewers,3
2026-11-08,Grilled aubergine,5
2026-11-08,Hummus & bread,15
2026-11-08,Shepherd's salad,9
2026-11-08,Ayran,22
