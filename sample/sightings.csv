frame,time_s,left,top,right,bottom,label
3,0.1,919,528,984,551,pothole
9,0.3,907,558,992,587,pothole
15,0.5,887,612,1007,654,pothole
21,0.7,836,740,1043,813,pothole
45,1.5,1160,567,1255,600,crack
51,1.7,1231,638,1375,688,crack
75,2.5,1003,620,1131,665,pothole
