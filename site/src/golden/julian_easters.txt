500 2/4 22/4 14/4 30/3 18/4 10/4 26/3 15/4 6/4 22/3
510 11/4 3/4 22/4 7/4 30/3 19/4 3/4 26/3 15/4 31/3
520 19/4 11/4 3/4 16/4 7/4 30/3 19/4 4/4 26/3 15/4
530 31/3 20/4 11/4 27/3 16/4 8/4 23/3 12/4 4/4 24/4
540 8/4 31/3 20/4 5/4 27/3 16/4 8/4 24/3 12/4 4/4
550 24/4 9/4 31/3 20/4 5/4 28/3 16/4 1/4 21/4 13/4
560 28/3 17/4 9/4 25/3 13/4 5/4 28/3 10/4 1/4 21/4
570 6/4 29/3 17/4 9/4 25/3 14/4 5/4 25/4 10/4 2/4
580 21/4 6/4 29/3 18/4 2/4 25/3 14/4 30/3 18/4 10/4
590 26/3 15/4 6/4 29/3 11/4 3/4 22/4 14/4 30/3 19/4
600 10/4 26/3 15/4 7/4 22/3 11/4 3/4 23/4 7/4 30/3
610 19/4 4/4 26/3 15/4 31/3 20/4 11/4 3/4 16/4 8/4
620 30/3 19/4 4/4 27/3 15/4 31/3 20/4 12/4 27/3 16/4
630 8/4 24/3 12/4 4/4 24/4 9/4 31/3 20/4 5/4 28/3
640 16/4 8/4 24/3 13/4 4/4 24/4 9/4 1/4 20/4 5/4
650 28/3 17/4 1/4 21/4 13/4 29/3 17/4 9/4 25/3 14/4
660 5/4 28/3 10/4 2/4 21/4 6/4 29/3 18/4 9/4 25/3
670 14/4 6/4 25/4 10/4 2/4 22/4 6/4 29/3 18/4 3/4
680 25/3 14/4 30/3 19/4 10/4 26/3 15/4 7/4 29/3 11/4
690 3/4 23/4 14/4 30/3 19/4 11/4 26/3 15/4 7/4 23/3
700 11/4 3/4 23/4 8/4 30/3 19/4 4/4 27/3 15/4 31/3
710 20/4 12/4 3/4 16/4 8/4 31/3 19/4 4/4 27/3 16/4
720 31/3 20/4 12/4 28/3 16/4 8/4 24/3 13/4 4/4 24/4
730 9/4 1/4 20/4 5/4 28/3 17/4 8/4 24/3 13/4 5/4
740 24/4 9/4 1/4 14/4 5/4 28/3 17/4 2/4 21/4 13/4
750 29/3 18/4 9/4 25/3 14/4 6/4 28/3 10/4 2/4 22/4
760 6/4 29/3 18/4 3/4 25/3 14/4 6/4 19/4 10/4 2/4
770 22/4 7/4 29/3 18/4 3/4 26/3 14/4 30/3 19/4 11/4
780 26/3 15/4 7/4 23/3 11/4 3/4 23/4 8/4 30/3 19/4
790 11/4 27/3 15/4 7/4 23/3 12/4 3/4 23/4 8/4 31/3
800 19/4 4/4 27/3 16/4 31/3 20/4 12/4 28/3 16/4 8/4
810 31/3 13/4 4/4 27/3 16/4 1/4 20/4 12/4 28/3 17/4
820 8/4 24/3 13/4 5/4 24/4 9/4 1/4 21/4 5/4 28/3
830 17/4 2/4 24/3 13/4 5/4 18/4 9/4 1/4 14/4 6/4
840 28/3 17/4 2/4 22/4 13/4 29/3 18/4 10/4 25/3 14/4
850 6/4 22/3 10/4 2/4 22/4 7/4 29/3 18/4 3/4 26/3
860 14/4 6/4 19/4 11/4 2/4 22/4 7/4 30/3 18/4 3/4
870 26/3 15/4 30/3 19/4 11/4 27/3 15/4 7/4 23/3 12/4
880 3/4 23/4 8/4 31/3 19/4 11/4 27/3 16/4 7/4 23/3
890 12/4 4/4 23/4 8/4 31/3 20/4 4/4 27/3 16/4 1/4
900 20/4 12/4 28/3 17/4 8/4 31/3 13/4 5/4 27/3 16/4
910 1/4 21/4 12/4 28/3 17/4 9/4 24/3 13/4 5/4 25/4
920 9/4 1/4 21/4 6/4 28/3 17/4 2/4 25/3 13/4 5/4
930 18/4 10/4 1/4 14/4 6/4 29/3 17/4 2/4 22/4 14/4
940 29/3 18/4 10/4 26/3 14/4 6/4 22/3 11/4 2/4 22/4
950 7/4 30/3 18/4 3/4 26/3 15/4 6/4 19/4 11/4 3/4
960 22/4 7/4 30/3 19/4 3/4 26/3 15/4 31/3 19/4 11/4
970 27/3 16/4 7/4 23/3 12/4 4/4 23/4 8/4 31/3 20/4
980 11/4 27/3 16/4 8/4 23/3 12/4 4/4 24/4 8/4 31/3
990 20/4 5/4 27/3 16/4 1/4 21/4 12/4 28/3 17/4 9/4
1000 31/3 13/4 5/4 28/3 16/4 1/4 21/4 6/4 28/3 17/4
1010 9/4 25/3 13/4 5/4 25/4 10/4 1/4 21/4 6/4 29/3
1020 17/4 2/4 25/3 14/4 5/4 18/4 10/4 26/3 14/4 6/4
1030 29/3 11/4 2/4 22/4 14/4 30/3 18/4 10/4 26/3 15/4
1040 6/4 22/3 11/4 3/4 22/4 7/4 30/3 19/4 3/4 26/3
1050 15/4 31/3 19/4 11/4 3/4 16/4 7/4 30/3 19/4 4/4
1060 26/3 15/4 31/3 20/4 11/4 27/3 16/4 8/4 23/3 12/4
1070 4/4 24/4 8/4 31/3 20/4 5/4 27/3 16/4 8/4 24/3
1080 12/4 4/4 24/4 9/4 31/3 20/4 5/4 28/3 16/4 1/4
1090 21/4 13/4 28/3 17/4 9/4 25/3 13/4 5/4 28/3 10/4
1100 1/4 21/4 6/4 29/3 17/4 9/4 25/3 14/4 5/4 25/4
1110 10/4 2/4 21/4 6/4 29/3 18/4 2/4 25/3 14/4 30/3
1120 18/4 10/4 26/3 15/4 6/4 29/3 11/4 3/4 22/4 14/4
1130 30/3 19/4 10/4 26/3 15/4 7/4 22/3 11/4 3/4 23/4
1140 7/4 30/3 19/4 4/4 26/3 15/4 31/3 20/4 11/4 3/4
1150 16/4 8/4 30/3 19/4 4/4 27/3 15/4 31/3 20/4 12/4
1160 27/3 16/4 8/4 24/3 12/4 4/4 24/4 9/4 31/3 20/4
1170 5/4 28/3 16/4 8/4 24/3 13/4 4/4 24/4 9/4 1/4
1180 20/4 5/4 28/3 17/4 1/4 21/4 13/4 29/3 17/4 9/4
1190 25/3 14/4 5/4 28/3 10/4 2/4 21/4 6/4 29/3 18/4
1200 9/4 25/3 14/4 6/4 25/4 10/4 2/4 22/4 6/4 29/3
1210 18/4 3/4 25/3 14/4 30/3 19/4 10/4 26/3 15/4 7/4
1220 29/3 11/4 3/4 23/4 14/4 30/3 19/4 11/4 26/3 15/4
1230 7/4 23/3 11/4 3/4 23/4 8/4 30/3 19/4 4/4 27/3
1240 15/4 31/3 20/4 12/4 3/4 16/4 8/4 31/3 19/4 4/4
1250 27/3 16/4 31/3 20/4 12/4 28/3 16/4 8/4 24/3 13/4
1260 4/4 24/4 9/4 1/4 20/4 5/4 28/3 17/4 8/4 24/3
1270 13/4 5/4 24/4 9/4 1/4 14/4 5/4 28/3 17/4 2/4
1280 21/4 13/4 29/3 18/4 9/4 25/3 14/4 6/4 28/3 10/4
1290 2/4 22/4 6/4 29/3 18/4 3/4 25/3 14/4 6/4 19/4
1300 10/4 2/4 22/4 7/4 29/3 18/4 3/4 26/3 14/4 30/3
1310 19/4 11/4 26/3 15/4 7/4 23/3 11/4 3/4 23/4 8/4
1320 30/3 19/4 11/4 27/3 15/4 7/4 23/3 12/4 3/4 23/4
1330 8/4 31/3 19/4 4/4 27/3 16/4 31/3 20/4 12/4 28/3
1340 16/4 8/4 31/3 13/4 4/4 27/3 16/4 1/4 20/4 12/4
1350 28/3 17/4 8/4 24/3 13/4 5/4 24/4 9/4 1/4 21/4
1360 5/4 28/3 17/4 2/4 24/3 13/4 5/4 18/4 9/4 1/4
1370 14/4 6/4 28/3 17/4 2/4 22/4 13/4 29/3 18/4 10/4
1380 25/3 14/4 6/4 22/3 10/4 2/4 22/4 7/4 29/3 18/4
1390 3/4 26/3 14/4 6/4 19/4 11/4 2/4 22/4 7/4 30/3
1400 18/4 3/4 26/3 15/4 30/3 19/4 11/4 27/3 15/4 7/4
1410 23/3 12/4 3/4 23/4 8/4 31/3 19/4 11/4 27/3 16/4
1420 7/4 23/3 12/4 4/4 23/4 8/4 31/3 20/4 4/4 27/3
1430 16/4 1/4 20/4 12/4 28/3 17/4 8/4 31/3 13/4 5/4
1440 27/3 16/4 1/4 21/4 12/4 28/3 17/4 9/4 24/3 13/4
1450 5/4 25/4 9/4 1/4 21/4 6/4 28/3 17/4 2/4 25/3
1460 13/4 5/4 18/4 10/4 1/4 14/4 6/4 29/3 17/4 2/4
1470 22/4 14/4 29/3 18/4 10/4 26/3 14/4 6/4 22/3 11/4
1480 2/4 22/4 7/4 30/3 18/4 3/4 26/3 15/4 6/4 19/4
1490 11/4 3/4 22/4 7/4 30/3 19/4 3/4 26/3 15/4 31/3
1500 19/4 11/4 27/3 16/4 7/4 23/3 12/4 4/4 23/4 8/4
1510 31/3 20/4 11/4 27/3 16/4 8/4 23/3 12/4 4/4 24/4
1520 8/4 31/3 20/4 5/4 27/3 16/4 1/4 21/4 12/4 28/3
1530 17/4 9/4 31/3 13/4 5/4 28/3 16/4 1/4 21/4 6/4
1540 28/3 17/4 9/4 25/3 13/4 5/4 25/4 10/4 1/4 21/4
1550 6/4 29/3 17/4 2/4 25/3 14/4 5/4 18/4 10/4 26/3
1560 14/4 6/4 29/3 11/4 2/4 22/4 14/4 30/3 18/4 10/4
1570 26/3 15/4 6/4 22/3 11/4 3/4 22/4 7/4 30/3 19/4
1580 3/4 26/3 15/4 31/3 19/4 11/4 3/4 16/4 7/4 30/3
1590 19/4 4/4 26/3 15/4 31/3 20/4 11/4 27/3 16/4 8/4
1600 23/3 12/4 4/4 24/4 8/4 31/3 20/4 5/4 27/3 16/4
1610 8/4 24/3 12/4 4/4 24/4 9/4 31/3 20/4 5/4 28/3
1620 16/4 1/4 21/4 13/4 28/3 17/4 9/4 25/3 13/4 5/4
1630 28/3 10/4 1/4 21/4 6/4 29/3 17/4 9/4 25/3 14/4
1640 5/4 25/4 10/4 2/4 21/4 6/4 29/3 18/4 2/4 25/3
1650 14/4 30/3 18/4 10/4 26/3 15/4 6/4 29/3 11/4 3/4
1660 22/4 14/4 30/3 19/4 10/4 26/3 15/4 7/4 22/3 11/4
1670 3/4 23/4 7/4 30/3 19/4 4/4 26/3 15/4 31/3 20/4
1680 11/4 3/4 16/4 8/4 30/3 19/4 4/4 27/3 15/4 31/3
1690 20/4 12/4 27/3 16/4 8/4 24/3 12/4 4/4 24/4 9/4
1700 31/3 20/4 5/4 28/3 16/4 8/4 24/3 13/4 4/4 24/4
1710 9/4 1/4 20/4 5/4 28/3 17/4 1/4 21/4 13/4 29/3
1720 17/4 9/4 25/3 14/4 5/4 28/3 10/4 2/4 21/4 6/4
1730 29/3 18/4 9/4 25/3 14/4 6/4 25/4 10/4 2/4 22/4
1740 6/4 29/3 18/4 3/4 25/3 14/4 30/3 19/4 10/4 26/3
1750 15/4 7/4 29/3 11/4 3/4 23/4 14/4 30/3 19/4 11/4
1760 26/3 15/4 7/4 23/3 11/4 3/4 23/4 8/4 30/3 19/4
1770 4/4 27/3 15/4 31/3 20/4 12/4 3/4 16/4 8/4 31/3
1780 19/4 4/4 27/3 16/4 31/3 20/4 12/4 28/3 16/4 8/4
1790 24/3 13/4 4/4 24/4 9/4 1/4 20/4 5/4 28/3 17/4
1800 8/4 24/3 13/4 5/4 24/4 9/4 1/4 14/4 5/4 28/3
1810 17/4 2/4 21/4 13/4 29/3 18/4 9/4 25/3 14/4 6/4
1820 28/3 10/4 2/4 22/4 6/4 29/3 18/4 3/4 25/3 14/4
1830 6/4 19/4 10/4 2/4 22/4 7/4 29/3 18/4 3/4 26/3
1840 14/4 30/3 19/4 11/4 26/3 15/4 7/4 23/3 11/4 3/4
1850 23/4 8/4 30/3 19/4 11/4 27/3 15/4 7/4 23/3 12/4
1860 3/4 23/4 8/4 31/3 19/4 4/4 27/3 16/4 31/3 20/4
1870 12/4 28/3 16/4 8/4 31/3 13/4 4/4 27/3 16/4 1/4
1880 20/4 12/4 28/3 17/4 8/4 24/3 13/4 5/4 24/4 9/4
1890 1/4 21/4 5/4 28/3 17/4 2/4 24/3 13/4 5/4 18/4
1900 9/4 1/4 14/4 6/4 28/3 17/4 2/4 22/4 13/4 29/3
1910 18/4 10/4 25/3 14/4 6/4 22/3 10/4 2/4 22/4 7/4
1920 29/3 18/4 3/4 26/3 14/4 6/4 19/4 11/4 2/4 22/4
1930 7/4 30/3 18/4 3/4 26/3 15/4 30/3 19/4 11/4 27/3
1940 15/4 7/4 23/3 12/4 3/4 23/4 8/4 31/3 19/4 11/4
1950 27/3 16/4 7/4 23/3 12/4 4/4 23/4 8/4 31/3 20/4
1960 4/4 27/3 16/4 1/4 20/4 12/4 28/3 17/4 8/4 31/3
1970 13/4 5/4 27/3 16/4 1/4 21/4 12/4 28/3 17/4 9/4
1980 24/3 13/4 5/4 25/4 9/4 1/4 21/4 6/4 28/3 17/4
1990 2/4 25/3 13/4 5/4 18/4 10/4 1/4 14/4 6/4 29/3
2000 17/4 2/4 22/4 14/4 29/3 18/4 10/4 26/3 14/4 6/4
2010 22/3 11/4 2/4 22/4 7/4 30/3 18/4 3/4 26/3 15/4
2020 6/4 19/4 11/4 3/4 22/4 7/4 30/3 19/4 3/4 26/3
2030 15/4 31/3 19/4 11/4 27/3 16/4 7/4 23/3 12/4 4/4
2040 23/4 8/4 31/3 20/4 11/4 27/3 16/4 8/4 23/3 12/4
2050 4/4 24/4 8/4 31/3 20/4 5/4 27/3 16/4 1/4 21/4
2060 12/4 28/3 17/4 9/4 31/3 13/4 5/4 28/3 16/4 1/4
2070 21/4 6/4 28/3 17/4 9/4 25/3 13/4 5/4 25/4 10/4
2080 1/4 21/4 6/4 29/3 17/4 2/4 25/3 14/4 5/4 18/4
2090 10/4 26/3 14/4 6/4 29/3 11/4 2/4 22/4 14/4 30/3
2100 18/4 10/4 26/3 15/4 6/4 22/3
