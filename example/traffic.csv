class,hour,workday,holiday
car,0,15,30
car,1,10,20
car,2,8,12
car,3,8,8
car,4,15,8
car,5,45,15
car,6,170,30
car,7,380,50
car,8,330,80
car,9,200,130
car,10,180,180
car,11,190,220
car,12,210,250
car,13,230,270
car,14,290,280
car,15,410,280
car,16,390,270
car,17,270,250
car,18,200,220
car,19,160,180
car,20,130,140
car,21,100,100
car,22,60,60
car,23,30,35
truck,0,2.1,1.2
truck,1,1.4,0.8
truck,2,1.1,0.5
truck,3,1.1,0.3
truck,4,2.1,0.3
truck,5,6.3,0.6
truck,6,23.8,1.2
truck,7,53.2,2.0
truck,8,46.2,3.2
truck,9,28.0,5.2
truck,10,25.2,7.2
truck,11,26.6,8.8
truck,12,29.4,10.0
truck,13,32.2,10.8
truck,14,40.6,11.2
truck,15,57.4,11.2
truck,16,54.6,10.8
truck,17,37.8,10.0
truck,18,28.0,8.8
truck,19,22.4,7.2
truck,20,18.2,5.6
truck,21,14.0,4.0
truck,22,8.4,2.4
truck,23,4.2,1.4
