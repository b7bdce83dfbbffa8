road,from,to,minutes,capacity,one_way
North Bridge,Northgate,Docks,4,2400,
Old Bridge,Market,Station,3,1500,
South Bridge,Mill,University,6,1800,
Hill Road,Westfield,Northgate,7,1800,
High Street,Westfield,Market,6,2000,
Orchard Lane,Westfield,Mill,8,1200,
Castle Street,Northgate,Market,4,1400,
Mill Lane,Market,Mill,5,1200,
Quay Road,Docks,Station,4,1600,
College Road,Station,University,4,1600,
Park Avenue,Station,Eastwood,6,2000,
Ring Road,Docks,Eastwood,9,2200,
Forest Way,University,Eastwood,7,1000,yes
Causeway,Docks,Island,5,600,
