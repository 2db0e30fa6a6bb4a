crew,load,log,length_cm,butt_mm,top_mm,defects
West,T2,1,610,255,211,
East,T1,1,552,352,292,core 0-247cm 133mm
West,T1,2,1155,419,297,
East,T2,2,610,3000,250,
East,T2,3,430,185,143,
West,T2,4,794,383,281,
West,T2,5,610,400,340,
West,T1,3,310,400,300,wedge 0-145cm 0-360deg
East,T1,4,15,300,200,
East,T1,5,310,100,79,
