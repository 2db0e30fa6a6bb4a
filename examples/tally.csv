load,log,length_cm,butt_mm,top_mm,defects
T1,1,552,352,292,core 0-247cm 133mm
T1,2,430,185,143,core 0-430cm 111mm
T1,3,313,459,425,
T1,4,610,255,211,
T1,5,378,200,160,
T1,6,319,429,395,
T1,7,319,167,133,
T1,8,1155,419,297,
T1,9,1152,287,201,
T1,10,557,297,237,core 0-144cm 122mm; wedge 0-275cm 310-345deg
T1,11,971,456,354,
T1,12,1035,476,372,wedge 621-1035cm 55-110deg
T1,13,1031,210,92,
T1,14,977,320,210,
T1,15,735,245,167,
T1,16,492,269,223,
T1,17,377,344,306,
T1,18,794,383,281,
T1,19,432,179,145,core 0-184cm 78mm; wedge 0-61cm 180-230deg
T1,20,618,342,276,
T1,21,799,186,108,
T1,22,978,366,274,
T1,23,610,240,194,core 0-234cm 89mm; wedge 0-334cm 95-140deg
T1,24,559,154,112,core 0-189cm 65mm
T1,25,731,223,135,
T1,26,734,192,134,
T1,27,732,410,358,
T1,28,378,155,111,
T1,29,314,399,371,core 0-196cm 163mm; wedge 0-109cm 140-205deg
T1,30,613,253,191,wedge 347-613cm 15-70deg
T1,31,493,460,398,
T1,32,555,184,138,core 0-164cm 58mm
T1,33,850,418,312,
T1,34,971,375,261,
T1,35,376,462,428,
T1,36,617,360,290,core 0-125cm 75mm
T1,37,732,477,389,
T1,38,552,428,372,core 0-112cm 162mm
T1,39,613,250,206,core 0-360cm 75mm; wedge 0-91cm 80-165deg
T1,40,739,419,349,
T1,41,792,428,348,
T1,42,850,230,162,
T1,43,790,330,242,
T1,44,1151,448,364,core 0-1151cm 247mm; wedge 0-124cm 15-115deg
T1,45,559,408,348,core 0-320cm 152mm; wedge 0-327cm 155-225deg
T1,46,793,380,318,core 0-97cm 154mm; wedge 0-402cm 135-210deg
T1,47,1151,272,126,
T1,48,492,379,339,
T1,49,732,263,205,
T1,50,556,245,195,core 0-233cm 87mm; wedge 0-256cm 10-90deg
T2,1,799,311,231,core 0-463cm 76mm
T2,2,314,270,248,
T2,3,376,270,234,
T2,4,735,197,133,
T2,5,314,145,111,wedge 121-314cm 140-180deg
T2,6,317,139,111,
T2,7,499,204,168,
T2,8,374,160,130,
T2,9,793,306,230,
T2,10,1150,290,206,core 0-254cm 89mm; wedge 0-168cm 285-20deg
T2,11,977,458,340,
T2,12,1033,284,190,
T2,13,972,390,264,
T2,14,251,454,426,
T2,15,316,396,362,
T2,16,490,375,335,wedge 331-490cm 230-290deg
T2,17,553,172,102,
T2,18,255,325,305,
T2,19,438,139,105,
T2,20,850,351,291,
T2,21,858,246,152,
T2,22,615,397,349,
T2,23,258,453,429,
T2,24,798,459,363,
T2,25,853,194,132,core 0-113cm 50mm; wedge 0-381cm 30-60deg
T2,26,978,294,196,core 0-575cm 111mm; wedge 0-127cm 335-80deg
T2,27,491,276,234,
T2,28,977,431,313,core 0-354cm 162mm
T2,29,973,211,107,
T2,30,1034,492,384,core 0-1034cm 281mm
T2,31,1033,415,325,
T2,32,731,431,371,
T2,33,254,363,345,
T2,34,496,258,196,wedge 237-496cm 55-130deg
T2,35,794,335,273,
T2,36,315,254,222,
T2,37,370,392,350,
T2,38,615,339,285,wedge 408-615cm 215-240deg
T2,39,430,286,250,core 0-282cm 114mm; wedge 0-253cm 270-340deg
T2,40,254,181,163,
T2,41,373,274,238,
T2,42,1156,203,65,
T2,43,798,269,179,core 0-290cm 83mm; wedge 0-308cm 180-215deg
T2,44,792,246,168,
T2,45,1034,384,270,
T2,46,611,238,172,core 0-314cm 76mm; wedge 0-290cm 210-305deg
T2,47,378,234,202,core 0-141cm 67mm; wedge 0-65cm 125-220deg
T2,48,616,413,363,
T2,49,734,461,367,core 0-382cm 193mm
T2,50,314,262,232,
T3,1,490,203,167,
T3,2,739,396,344,
T3,3,797,383,315,core 0-327cm 186mm; wedge 0-103cm 290-45deg
T3,4,1150,187,53,core 0-720cm 27mm
T3,5,974,443,337,
T3,6,314,408,368,core 0-60cm 93mm; wedge 0-131cm 290-10deg
T3,7,973,412,314,wedge 638-973cm 260-280deg
T3,8,253,391,359,wedge 169-253cm 145-195deg
T3,9,553,392,352,
T3,10,976,255,187,
T3,11,313,393,353,
T3,12,437,252,214,
T3,13,857,467,397,core 0-117cm 231mm; wedge 0-115cm 250-310deg
T3,14,259,204,180,
T3,15,735,225,129,
T3,16,378,373,345,
T3,17,555,368,324,core 0-239cm 129mm
T3,18,793,350,278,
T3,19,611,179,111,core 0-288cm 35mm; wedge 0-75cm 300-35deg
T3,20,436,160,120,
T3,21,254,234,204,
T3,22,495,453,417,
T3,23,494,149,93,
T3,24,310,251,227,
T3,25,1156,320,176,
T3,26,732,167,81,
T3,27,1152,478,382,
T3,28,1159,218,102,
T3,29,611,167,107,
T3,30,611,182,130,core 0-611cm 104mm
T3,31,732,268,210,
T3,32,438,208,156,
T3,33,495,278,222,core 0-185cm 74mm; wedge 0-227cm 120-160deg
T3,34,614,276,214,core 0-394cm 88mm; wedge 0-303cm 0-65deg
T3,35,735,185,95,core 0-735cm 79mm
T3,36,431,332,288,core 0-258cm 150mm
T3,37,319,452,422,core 0-71cm 136mm; wedge 0-62cm 130-210deg
T3,38,615,247,181,core 0-615cm 145mm; wedge 0-111cm 260-350deg
T3,39,978,252,146,core 0-337cm 57mm; wedge 0-487cm 195-230deg
T3,40,499,326,278,core 0-246cm 132mm; wedge 0-164cm 255-285deg
T3,41,612,360,312,core 0-246cm 128mm; wedge 0-86cm 5-120deg
T3,42,376,185,145,
T3,43,372,314,282,
T3,44,316,389,353,
T3,45,492,174,110,wedge 208-492cm 245-320deg
T3,46,852,497,397,core 0-493cm 126mm; wedge 0-81cm 135-225deg
T3,47,792,352,280,core 0-477cm 158mm; wedge 0-491cm 355-30deg
T3,48,975,226,134,
T3,49,1154,386,284,core 0-436cm 115mm; wedge 0-63cm 10-115deg
T3,50,733,390,306,
T4,1,377,338,310,core 0-83cm 165mm; wedge 0-70cm 25-75deg
T4,2,315,393,369,
T4,3,972,192,74,
T4,4,313,207,167,
T4,5,1152,276,190,
T4,6,375,450,418,
T4,7,797,268,184,
T4,8,550,243,199,core 0-227cm 112mm; wedge 0-118cm 165-275deg
T4,9,255,364,338,
T4,10,314,411,377,
T4,11,496,334,282,
T4,12,733,249,171,
T4,13,794,321,235,
T4,14,975,176,64,core 0-502cm 25mm; wedge 0-195cm 30-135deg
T4,15,439,159,127,core 0-87cm 55mm; wedge 0-209cm 260-335deg
T4,16,852,263,185,
T4,17,253,208,184,core 0-253cm 156mm; wedge 0-61cm 165-200deg
T4,18,978,351,247,
T4,19,797,279,215,core 0-797cm 141mm; wedge 0-89cm 100-145deg
T4,20,259,416,388,core 0-126cm 180mm; wedge 0-164cm 265-320deg
T4,21,794,187,117,core 0-460cm 49mm; wedge 0-492cm 240-335deg
T4,22,1037,220,102,
T4,23,314,255,221,core 0-127cm 110mm; wedge 0-171cm 350-100deg
T4,24,494,479,417,wedge 171-494cm 320-350deg
T4,25,493,254,192,
T4,26,615,453,401,
T4,27,1038,411,309,wedge 793-1038cm 15-90deg
T4,28,439,303,251,
T4,29,852,225,163,core 0-142cm 60mm; wedge 0-75cm 15-50deg
T4,30,370,175,133,core 0-153cm 43mm
T4,31,791,346,286,core 0-791cm 189mm
T4,32,1151,505,381,
T4,33,1153,321,219,wedge 673-1153cm 160-180deg
T4,34,1035,344,224,
T4,35,499,164,106,core 0-110cm 39mm
T4,36,799,275,185,
T4,37,492,360,326,core 0-87cm 82mm; wedge 0-154cm 310-55deg
T4,38,855,420,346,
T4,39,433,392,358,
T4,40,738,213,133,
T4,41,611,374,298,core 0-194cm 119mm; wedge 0-254cm 105-170deg
T4,42,732,431,353,
T4,43,255,428,406,core 0-144cm 180mm; wedge 0-116cm 295-5deg
T4,44,853,222,146,
T4,45,793,291,221,
T4,46,372,267,225,
T4,47,435,235,197,
T4,48,371,237,203,
T4,49,1034,387,297,core 0-347cm 96mm; wedge 0-72cm 20-110deg
T4,50,1156,291,175,
T5,1,374,450,408,core 0-170cm 202mm
T5,2,976,291,183,
T5,3,979,291,183,
T5,4,554,472,410,
T5,5,612,285,211,wedge 469-612cm 260-330deg
T5,6,972,344,230,
T5,7,310,264,232,core 0-111cm 100mm; wedge 0-198cm 290-350deg
T5,8,1037,419,345,
T5,9,556,376,330,
T5,10,1151,487,381,core 0-469cm 103mm; wedge 0-703cm 265-350deg
T5,11,854,211,139,
T5,12,793,359,281,core 0-95cm 150mm
T5,13,738,279,191,core 0-485cm 102mm
T5,14,734,440,360,
T5,15,1153,321,191,
T5,16,972,400,332,
T5,17,434,305,263,
T5,18,975,259,137,wedge 468-975cm 205-265deg
T5,19,559,158,96,core 0-559cm 71mm
T5,20,852,274,204,
T5,21,436,410,376,
T5,22,1151,467,333,
T5,23,1033,430,352,
T5,24,318,194,166,core 0-318cm 132mm; wedge 0-96cm 295-40deg
T5,25,437,226,182,wedge 264-437cm 205-280deg
T5,26,857,323,219,
T5,27,971,265,159,wedge 661-971cm 25-105deg
T5,28,318,383,351,wedge 266-318cm 265-295deg
T5,29,551,332,282,
T5,30,434,362,322,wedge 218-434cm 185-230deg
T5,31,736,327,253,
T5,32,437,200,160,
T5,33,851,180,100,
T5,34,850,361,287,core 0-531cm 119mm
T5,35,258,412,384,
T5,36,1039,205,119,
T5,37,1152,234,108,
T5,38,310,327,289,core 0-126cm 159mm; wedge 0-141cm 20-50deg
T5,39,619,480,416,
T5,40,790,226,134,
T5,41,617,176,132,
T5,42,972,419,307,wedge 541-972cm 300-330deg
T5,43,970,372,304,
T5,44,313,194,170,core 0-122cm 69mm
T5,45,255,209,179,core 0-150cm 76mm
T5,46,490,153,119,core 0-100cm 46mm; wedge 0-309cm 105-140deg
T5,47,555,446,382,
T5,48,1151,378,232,core 0-548cm 89mm
T5,49,499,312,268,core 0-230cm 149mm
T5,50,252,442,412,
T6,1,436,342,294,
T6,2,1157,329,201,
T6,3,379,158,124,core 0-206cm 37mm
T6,4,1158,428,322,core 0-450cm 103mm
T6,5,434,446,414,
T6,6,499,153,95,wedge 198-499cm 225-260deg
T6,7,619,424,348,
T6,8,738,451,391,core 0-738cm 349mm; wedge 0-266cm 225-335deg
T6,9,373,165,119,
T6,10,557,183,139,
T6,11,799,160,100,core 0-349cm 42mm
T6,12,494,357,319,
T6,13,852,301,199,
T6,14,611,156,112,
T6,15,737,197,107,
T6,16,1031,297,205,core 0-1031cm 190mm; wedge 0-519cm 115-170deg
T6,17,553,255,211,
T6,18,258,150,118,core 0-150cm 60mm
T6,19,730,200,142,
T6,20,974,472,370,
T6,21,555,277,225,
T6,22,733,239,147,
T6,23,430,227,173,core 0-281cm 66mm
T6,24,1157,242,96,wedge 848-1157cm 45-90deg
T6,25,553,385,343,
T6,26,1030,270,154,
T6,27,374,352,316,core 0-135cm 116mm; wedge 0-87cm 310-30deg
T6,28,737,207,149,
T6,29,1153,463,349,
T6,30,435,369,313,
T6,31,316,283,253,core 0-135cm 76mm
T6,32,738,331,257,
T6,33,794,251,179,core 0-201cm 81mm; wedge 0-327cm 115-180deg
T6,34,1032,275,165,
T6,35,1037,302,218,core 0-256cm 99mm; wedge 0-592cm 40-135deg
T6,36,1030,446,324,
T6,37,731,162,92,
T6,38,974,287,207,
T6,39,375,434,394,core 0-174cm 232mm; wedge 0-242cm 225-290deg
T6,40,556,447,383,core 0-313cm 156mm; wedge 0-128cm 340-10deg
T6,41,431,257,211,core 0-202cm 113mm; wedge 0-238cm 60-120deg
T6,42,490,453,399,
T6,43,731,344,254,wedge 481-731cm 75-130deg
T6,44,858,296,230,core 0-292cm 127mm; wedge 0-466cm 295-350deg
T6,45,256,349,321,wedge 184-256cm 30-75deg
T6,46,556,276,210,
T6,47,855,377,273,core 0-550cm 133mm; wedge 0-399cm 270-300deg
T6,48,551,413,369,
T6,49,970,273,197,
T6,50,730,166,114,
