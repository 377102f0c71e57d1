class,hour,workday,holiday
car,0,60,30
car,1,60,30
car,2,60,30
car,3,60,30
car,4,60,30
car,5,60,30
car,6,60,30
car,7,60,30
car,8,60,30
car,9,60,30
car,10,60,30
car,11,60,30
car,12,60,30
car,13,60,30
car,14,60,30
car,15,60,30
car,16,60,30
car,17,60,30
car,18,60,30
car,19,60,30
car,20,60,30
car,21,60,30
car,22,60,30
car,23,60,30
