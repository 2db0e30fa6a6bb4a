load,log,length_cm,butt_mm,top_mm,defects
T1,1,610,255,211,
T1,2,552,352,292,core 0-247cm 133mm
T2,1,410,300,300,shell 0-200cm 240mm
T2,2,310,400,300,wedge 0-310cm 0-200deg
