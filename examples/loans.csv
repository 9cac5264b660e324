income,rent,age,years_employed,region,decision
53,1010,45,7,east,approve
53,980,33,4,north,approve
32,440,43,8,south,deny
65,1070,38,5,east,approve
60,1170,22,,west,review
62,1030,31,2,east,review
,1020,35,6,north,approve
81,1480,38,5,south,approve
49,,,8,south,approve
65,1110,,,south,review
47,780,22,0,north,review
45,720,46,8,south,approve
66,,35,2,east,review
47,630,22,1,north,review
46,960,40,7,east,approve
32,520,45,7,south,deny
32,610,45,8,north,deny
46,830,32,4,east,approve
,,27,0,south,review
55,960,54,11,south,approve
,1100,43,6,west,approve
50,710,30,4,south,approve
75,1240,20,0,west,review
45,910,20,2,east,review
33,590,48,8,east,deny
,1190,42,6,north,approve
69,1460,21,0,east,review
47,590,27,0,west,review
69,1190,35,6,south,approve
35,310,40,6,west,deny
60,970,44,7,east,approve
,1040,,0,south,review
31,430,54,11,north,deny
74,1230,31,2,west,review
48,710,52,9,north,approve
59,1020,30,4,west,approve
60,1110,20,0,south,review
75,1310,31,2,south,review
71,1180,22,0,east,review
41,750,26,2,north,review
47,710,54,12,north,approve
27,,20,,east,deny
,1210,42,7,west,approve
38,630,33,5,west,deny
,820,46,7,north,deny
75,1350,30,2,south,review
51,910,33,4,north,approve
64,1150,31,1,north,review
32,430,43,8,,deny
51,1070,51,9,south,approve
35,680,22,0,south,deny
47,740,27,,south,approve
44,970,40,7,,review
44,750,46,7,east,approve
41,730,35,3,north,approve
38,610,40,5,east,deny
65,1130,,7,south,approve
51,1000,28,3,,approve
57,970,31,3,east,approve
,1120,46,7,east,review
45,,,4,north,approve
41,690,41,,south,approve
58,1090,53,,,approve
67,1180,39,7,south,approve
26,490,54,12,east,deny
56,960,40,7,east,approve
56,1050,34,4,,approve
37,900,55,10,south,deny
32,630,41,6,west,deny
44,730,28,3,north,review
50,780,25,0,north,review
59,1140,39,5,west,approve
45,810,51,,south,approve
63,1010,35,3,west,approve
41,620,20,0,east,review
36,930,50,8,south,deny
53,740,22,0,south,review
25,390,20,0,east,deny
58,,48,10,,approve
71,1350,34,6,west,approve
75,1260,27,1,north,review
43,740,25,1,west,review
59,1120,49,6,west,approve
44,910,41,6,east,approve
62,,44,7,,approve
44,610,53,10,south,review
54,960,45,6,east,approve
77,1450,22,0,south,review
38,790,48,6,north,deny
93,1670,52,7,west,approve
64,1270,31,2,south,deny
34,590,22,1,north,deny
37,840,23,1,,deny
56,1000,46,7,south,approve
,1510,29,,south,review
90,1580,20,,east,review
25,570,37,2,north,deny
38,,41,7,east,deny
71,1370,26,0,north,review
53,1120,50,,east,approve
28,390,53,,west,deny
38,540,42,7,south,deny
27,540,52,11,west,deny
,1460,,1,south,review
52,870,52,11,east,approve
58,860,31,3,east,approve
30,380,30,3,west,deny
47,890,41,5,south,approve
73,1350,39,6,south,approve
59,1340,24,1,east,review
,,27,0,east,review
52,1000,36,4,north,approve
32,590,50,7,north,deny
40,790,22,0,west,review
51,1010,48,10,north,approve
76,1030,30,1,east,review
44,580,25,0,west,review
76,1180,37,5,east,approve
62,1040,29,4,south,approve
50,,42,7,west,approve
80,1700,,3,west,approve
57,1120,42,6,west,approve
44,830,30,2,north,review
86,1630,52,10,north,approve
49,760,38,7,west,approve
45,1130,21,0,east,review
40,700,34,4,south,approve
59,1200,26,2,north,review
,560,28,0,west,deny
82,1580,44,6,west,approve
75,1320,27,2,south,review
54,1120,29,2,west,review
44,670,31,3,east,approve
70,1300,41,6,west,approve
78,1270,29,1,east,review
23,310,46,9,south,deny
38,790,20,0,west,deny
47,770,29,3,north,approve
49,790,51,9,east,approve
35,670,33,,north,deny
40,,55,11,south,review
57,1080,38,6,west,approve
,1080,31,4,south,approve
38,410,31,4,south,deny
30,340,40,,west,deny
95,1760,,0,north,review
48,860,44,,south,approve
46,,29,1,south,review
30,520,26,0,east,deny
79,1410,21,1,north,review
61,1170,29,2,south,review
55,1020,33,1,south,review
62,1110,40,8,east,approve
66,1280,,7,south,approve
15,,31,2,east,deny
50,1030,51,11,west,approve
41,770,33,3,south,approve
39,550,40,5,north,deny
46,860,30,3,east,approve
46,870,,,south,approve
