food,category,amount,counts_as
rice,Grains,1 lb,1 lb
pasta,Grains,1 lb,1 lb
oats,Grains,1 lb,1 lb
cereal,Grains,18 oz,1 lb
chicken,Protein,1 oz,1 oz
tuna,Protein,1 oz,1 oz
beef stew,Protein,2 oz,1 oz
peanut butter,Protein,16 oz,20 oz
dry beans,Protein,16 oz,20 oz
dry beans,Vegetables,16 oz,30 oz
peaches,Fruit,1 oz,1 oz
applesauce,Fruit,1 oz,1 oz
raisins,Fruit,1 oz,2 oz
juice,Fruit,64 fl oz,30 oz
corn,Vegetables,1 oz,1 oz
green beans,Vegetables,1 oz,1 oz
tomatoes,Vegetables,1 oz,1 oz
milk,Milk,1 qt,1 qt
dry milk,Milk,3.2 oz,1 qt
soy milk,Milk,1 qt,1 qt
