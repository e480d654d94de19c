id,side,quantity,limit,minimum
Ashby Joinery,buy,40,13.00,
Brook Mill,sell,50,10.50,
Cole & Sons,buy,60,12.00,50
Dunn Timber,sell,30,11.50,10
Eddy Boats,buy,30,12.00,
Firth Crates,buy,20,12.00,10
Gale Sheds,buy,25,11.00,
Holt Pallets,sell,45,12.50,
