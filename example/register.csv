id,department,cost,salvage,start,life,method,rate,accumulated,charge,closed,note
T1,Fleet,48000.00,6000.00,2026-12-15,60,declining,40,1600.00,1600.00,2026-12,"Truck, red"
D1,Office,1200.00,0,2026-01-05,24,straight,,600.00,50.00,2026-12,Desk
C1,Office,2400.00,0,2025-06-01,36,declining,66.67,1542.29,50.46,2026-12,Laptop
P1,Plant,9100.00,100.00,2027-01-10,9,digits,,0,,,Press
