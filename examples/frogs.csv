id,species,collection,latitude,longitude
1,Mantella baroni,Harbor Museum,-20.180,48.032
2,Mantella baroni,Harbor Museum,-20.430,47.976
3,Mantella baroni,Harbor Museum,-19.737,48.006
4,Mantella baroni,Harbor Museum,-19.419,47.357
5,Mantella baroni,Harbor Museum,-20.166,47.447
6,Mantella baroni,Harbor Museum,-20.592,47.708
7,Mantella baroni,Harbor Museum,-20.089,48.009
8,Mantella baroni,Harbor Museum,-19.946,48.917
9,Mantella baroni,Harbor Museum,-19.769,47.003
10,Mantella baroni,Harbor Museum,-20.098,47.488
11,Mantella baroni,Harbor Museum,-20.458,48.453
12,Mantella baroni,Harbor Museum,-20.311,46.824
13,Mantella baroni,Harbor Museum,-20.045,47.654
14,Mantella baroni,Harbor Museum,-20.787,47.339
15,Mantella baroni,Field Institute,-20.513,47.788
16,Mantella baroni,Field Institute,-20.413,47.836
17,Mantella baroni,Field Institute,-19.282,47.400
18,Mantella baroni,Field Institute,-20.604,47.675
19,Mantella baroni,Field Institute,-19.652,47.447
20,Mantella baroni,Field Institute,-19.483,47.146
21,Mantella baroni,Field Institute,-20.716,47.773
22,Mantella baroni,Field Institute,-20.632,47.491
23,Mantella baroni,Field Institute,-19.974,48.162
24,Mantella baroni,Field Institute,-20.143,47.663
25,Mantella baroni,Old College,20.412,47.655
26,Mantella baroni,Old College,19.870,48.020
27,Mantella baroni,Old College,0.000,0.000
28,Cornufer vitiensis,Harbor Museum,-16.294,179.942
29,Cornufer vitiensis,Harbor Museum,-17.241,-179.571
30,Cornufer vitiensis,Harbor Museum,-17.641,179.799
31,Cornufer vitiensis,Harbor Museum,-16.704,179.693
32,Cornufer vitiensis,Harbor Museum,-17.445,179.910
33,Cornufer vitiensis,Harbor Museum,-17.424,179.343
34,Cornufer vitiensis,Harbor Museum,-17.714,-179.517
35,Cornufer vitiensis,Harbor Museum,-17.430,-179.607
36,Cornufer vitiensis,Harbor Museum,-16.872,179.543
37,Cornufer vitiensis,Harbor Museum,-16.699,179.863
38,Cornufer vitiensis,Harbor Museum,-17.021,178.874
39,Cornufer vitiensis,Harbor Museum,-17.058,-179.764
40,Cornufer vitiensis,Field Institute,-16.808,-179.703
41,Cornufer vitiensis,Field Institute,-16.206,179.947
42,Cornufer vitiensis,Field Institute,-15.915,178.792
43,Cornufer vitiensis,Field Institute,-17.244,178.185
44,Cornufer vitiensis,Field Institute,-16.608,179.757
45,Cornufer vitiensis,Field Institute,-16.087,179.480
46,Cornufer vitiensis,Field Institute,-18.316,-179.533
47,Cornufer vitiensis,Field Institute,-17.905,178.939
48,Cornufer vitiensis,Field Institute,-17.205,-179.923
49,Cornufer vitiensis,Field Institute,-17.405,179.812
50,Cornufer vitiensis,Old College,16.820,-179.940
51,Cornufer vitiensis,Field Institute,,
52,Rhinella marina,Harbor Museum,3.695,-56.116
53,Rhinella marina,Harbor Museum,5.146,-57.404
54,Rhinella marina,Harbor Museum,5.668,-57.365
55,Rhinella marina,Harbor Museum,5.360,-58.242
56,Rhinella marina,Harbor Museum,5.109,-57.150
57,Rhinella marina,Harbor Museum,6.035,-57.596
58,Rhinella marina,Harbor Museum,5.273,-57.230
59,Rhinella marina,Harbor Museum,5.657,-57.335
60,Rhinella marina,Harbor Museum,4.998,-57.908
61,Rhinella marina,Harbor Museum,6.099,-57.264
62,Rhinella marina,Harbor Museum,5.216,-54.718
63,Rhinella marina,Harbor Museum,5.906,-56.818
64,Rhinella marina,Harbor Museum,5.322,-58.312
65,Rhinella marina,Harbor Museum,6.109,-57.571
66,Rhinella marina,Harbor Museum,5.242,-56.678
67,Rhinella marina,Field Institute,-18.788,145.968
68,Rhinella marina,Field Institute,-19.487,147.269
69,Rhinella marina,Field Institute,-19.099,145.082
70,Rhinella marina,Field Institute,-18.974,145.906
71,Rhinella marina,Field Institute,-19.477,146.278
72,Rhinella marina,Field Institute,-19.336,147.204
73,Rhinella marina,Field Institute,-19.357,145.977
74,Rhinella marina,Field Institute,-18.687,145.405
75,Rhinella marina,Field Institute,-18.790,145.758
76,Rhinella marina,Field Institute,-18.671,145.206
77,Rhinella marina,Field Institute,-19.206,144.681
78,Rhinella marina,Field Institute,-19.809,145.811
79,Rhinella marina,Field Institute,145.770,-19.260
80,Rhinella marina,Harbor Museum,5.490,57.210
81,Rhinella marina,Harbor Museum,51.496,-0.176
82,Rhinella marina,Old College,19.310,146.020
83,Nasikabatrachus sahyadrensis,Old College,9.999,77.395
84,Nasikabatrachus sahyadrensis,Old College,10.267,76.732
85,Nasikabatrachus sahyadrensis,Old College,9.749,77.250
