name,width,height,depth,profit,weekday,weekend,holiday,opening,stackable,breakable,required,set,shape,color
Giants catalogue,22,28,2.5,11.00,6,14,12,40,no,no,yes,,book,red
Fossil dig kit,16,10,14,6.50,5,11,20,18,yes,no,no,,box,orange
Poster,7,29,7,4.20,2,5,6,15,no,no,no,,tube,blue
Museum guide,17,24,1,3.10,14,30,36,34,no,no,yes,,book,teal
Bird spotter,13,19,2,2.80,2,5,6,4,no,no,no,,book,gold
Canvas tote,26,27,2,5.40,5,11,12,17,no,no,no,,bag,purple
Cave bear,18,22,12,7.25,3,8,13,7,no,no,no,,bear,brown
Snow globe,10,13,10,4.90,2,4,6,4,no,yes,no,,globe,blue
Jigsaw,22,8,17,5.00,1,3,5,3,yes,no,no,,box,green
Fern teapot,22,16,14,13.00,0.4,1,1,1.5,no,yes,no,Fern tea set,teapot,green
Fern mug,12,10,9,4.60,3,7,7,9,no,yes,no,Fern tea set,mug,green
Glass vase,12,22,12,15.00,0.3,1,0.8,1,no,yes,no,,vase,teal
Rooftop honey,8,9,8,2.40,3,6,6,7,yes,yes,no,,jar,gold
Fern tea tin,10,12,10,3.30,2,4,4,5,yes,no,no,Fern tea set,jar,green
Bronze cat,11,20,9,18.00,0.5,1.5,1,2,no,no,no,,cat,slate
Postcards,11,15,0.5,0.55,40,85,95,110,no,no,yes,,card,blue
Pocket dinosaur,12,10,5,1.60,9,24,45,30,no,no,no,,dinosaur,orange
Gem box,7,5,7,1.90,6,15,28,12,yes,no,no,,box,pink
Plush diplodocus,24,22,7,9.50,4,8,15,16,no,no,yes,,dinosaur,teal
Giants mug,12,10,9,4.80,3,6,7,14,no,yes,no,,mug,red
Amber globe,9,12,9,8.00,1,3,3,6,no,yes,no,,globe,gold
