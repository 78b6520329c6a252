frame,time_s,left,top,right,bottom,label
15,0.5,880,600,1010,655,pothole
42,1.4,1290,520,1420,570,crack
57,1.9,700,350,760,400,pothole
75,2.5,420,610,560,680,edge break
