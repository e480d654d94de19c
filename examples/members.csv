id,member,side,quantity,limit,minimum
A1,Ashby,buy,40,13.00,
B1,Brook Mill,sell,35,10.50,
A2,Ashby,buy,60,12.00,50
D1,Dunn,sell,30,11.50,10
Eddy,,buy,30,12.00,
F1,"Firth, Ltd",buy,20,12.00,10
B2,Brook Mill,buy,25,10.49,
A3,Ashby,sell,45,13.01,
B3,Brook Mill,sell,15,11.00,
