diet,households
general,1000
vegetarian,120
gluten-free,75
dairy-free,60
