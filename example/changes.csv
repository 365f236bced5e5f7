action,id,department,cost,salvage,start,life,method,rate,proceeds,note
sell,T1,,,,,,,,45000.00,
revise,D1,,,,,36,,,,
buy,V1,Fleet,30000.00,0,2027-01-20,60,straight,,,Van
