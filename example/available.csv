dish,from,to,weekdays
Chicken shish,,,
Lamb shish,,2026-11-04,
Lamb shish,2026-11-07,,
Adana kebab,,,
Köfte wrap,,,
Chicken wrap,,,
Mixed grill,,,
Lamb chops,,,
Wings,,,
Sea bass,,,Fri Sat
Halloumi wrap,2026-11-06,,
Liver skewers,,,
Grilled aubergine,,,
Hummus & bread,,,
Shepherd's salad,,,
Ayran,,,
