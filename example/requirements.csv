category,minimum
Grains,4 lb
Protein,40 oz
Fruit,45 oz
Vegetables,60 oz
Milk,3 qt
