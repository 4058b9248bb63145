# Echoes that fall from 640 by 10 each, on top of an offset of 1000
# The first shot
1640 1630 1620 1610 1600 1590 1580 1570 1560 1550 1540 1530 1520 1510 1500 1490
1480 1470 1460 1450 1440 1430 1420 1410 1400 1390 1380 1370 1360 1350 1340 1330
1320 1310 1300 1290 1280 1270 1260 1250 1240 1230 1220 1210 1200 1190 1180 1170
1160 1150 1140 1130 1120 1110 1100 1090 1080 1070 1060 1050 1040 1030 1020 1010
# The second, whose echoes are inverted
 360  370  380  390  400  410  420  430  440  450  460  470  480  490  500  510
 520  530  540  550  560  570  580  590  600  610  620  630  640  650  660  670
 680  690  700  710  720  730  740  750  760  770  780  790  800  810  820  830
 840  850  860  870  880  890  900  910  920  930  940  950  960  970  980  990
