name,income,rent,age,years_employed,region
Ann,64,1100,45,8,north
Bob,,1050,23,,west
Cy,28,520,38,5,
