item,food,size,weight,suits,packages,received
White rice,rice,2 lb,2.05 lb,gluten-free; vegetarian; dairy-free,310,2026-06-12
White rice,rice,2 lb,2.05 lb,gluten-free; vegetarian; dairy-free,240,2026-11-20
Spaghetti,pasta,1 lb,1.05 lb,vegetarian; dairy-free,1900,2026-09-03
Rolled oats,oats,42 oz,45 oz,vegetarian; dairy-free,420,2026-04-18
Wheat flakes,cereal,18 oz,21 oz,vegetarian,1150,2026-12-02
Canned chicken,chicken,12.5 oz,14.5 oz,gluten-free; dairy-free,1040,2026-08-09
Canned tuna,tuna,5 oz,6 oz,gluten-free; dairy-free,1700,2026-05-27
Beef stew,beef stew,24 oz,27 oz,dairy-free,610,2026-10-14
Peanut butter,peanut butter,18 oz,20 oz,gluten-free; vegetarian; dairy-free,560,2026-07-01
Pinto beans,dry beans,1 lb,1.02 lb,gluten-free; vegetarian; dairy-free,1250,2026-03-15
Sliced peaches,peaches,15 oz,17 oz,gluten-free; vegetarian; dairy-free,1330,2026-07-22
Applesauce,applesauce,15.5 oz,17.5 oz,gluten-free; vegetarian; dairy-free,880,2026-11-05
Raisins,raisins,8 oz,9 oz,gluten-free; vegetarian; dairy-free,470,2026-02-10
Orange juice,juice,64 fl oz,4.5 lb,gluten-free; vegetarian; dairy-free,390,2026-12-15
Whole kernel corn,corn,15.25 oz,17.25 oz,gluten-free; vegetarian; dairy-free,1620,2026-08-30
Green beans,green beans,14.5 oz,16.5 oz,gluten-free; vegetarian; dairy-free,1410,2026-05-04
Diced tomatoes,tomatoes,28 oz,31 oz,gluten-free; vegetarian; dairy-free,730,2026-10-28
Shelf-stable milk,milk,32 fl oz,2.25 lb,gluten-free; vegetarian,2300,2026-12-20
Instant dry milk,dry milk,9.6 oz,10 oz,gluten-free; vegetarian,450,2026-06-06
Soy milk,soy milk,32 fl oz,2.25 lb,gluten-free; vegetarian; dairy-free,140,2026-12-11
Brown rice,rice,1 lb,1.03 lb,gluten-free; vegetarian; dairy-free,0,
