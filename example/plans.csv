plan,action,road,from,to,minutes,capacity,one_way
One lane,change,Old Bridge,,,4,700,
Works,close,Old Bridge,Market,Station,,,
Works,add,Pontoon,Market,Station,6,500,yes
