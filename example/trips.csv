from,to,trips
Westfield,Station,1100
Westfield,Docks,800
Westfield,University,600
Westfield,Market,700
Northgate,Station,450
Northgate,Eastwood,300
Mill,Docks,350
Mill,Eastwood,250
Market,University,300
Eastwood,Market,1200
Eastwood,Northgate,500
Eastwood,University,400
University,Market,250
Island,Market,150
Station,Island,60
