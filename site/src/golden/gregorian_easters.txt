1583 10/4 1/4 21/4 6/4 29/3 17/4 2/4
1590 22/4 14/4 29/3 18/4 10/4 26/3 14/4 6/4 22/3 11/4
1600 2/4 22/4 7/4 30/3 18/4 10/4 26/3 15/4 6/4 19/4
1610 11/4 3/4 22/4 7/4 30/3 19/4 3/4 26/3 15/4 31/3
1620 19/4 11/4 27/3 16/4 7/4 30/3 12/4 4/4 23/4 15/4
1630 31/3 20/4 11/4 27/3 16/4 8/4 23/3 12/4 4/4 24/4
1640 8/4 31/3 20/4 5/4 27/3 16/4 1/4 21/4 12/4 4/4
1650 17/4 9/4 31/3 13/4 5/4 28/3 16/4 1/4 21/4 13/4
1660 28/3 17/4 9/4 25/3 13/4 5/4 25/4 10/4 1/4 21/4
1670 6/4 29/3 17/4 2/4 25/3 14/4 5/4 18/4 10/4 2/4
1680 21/4 6/4 29/3 18/4 2/4 22/4 14/4 30/3 18/4 10/4
1690 26/3 15/4 6/4 22/3 11/4 3/4 22/4 7/4 30/3 19/4
1700 11/4 27/3 16/4 8/4 23/3 12/4 4/4 24/4 8/4 31/3
1710 20/4 5/4 27/3 16/4 1/4 21/4 12/4 28/3 17/4 9/4
1720 31/3 13/4 5/4 28/3 16/4 1/4 21/4 13/4 28/3 17/4
1730 9/4 25/3 13/4 5/4 25/4 10/4 1/4 21/4 6/4 29/3
1740 17/4 2/4 25/3 14/4 5/4 18/4 10/4 2/4 14/4 6/4
1750 29/3 11/4 2/4 22/4 14/4 30/3 18/4 10/4 26/3 15/4
1760 6/4 22/3 11/4 3/4 22/4 7/4 30/3 19/4 3/4 26/3
1770 15/4 31/3 19/4 11/4 3/4 16/4 7/4 30/3 19/4 4/4
1780 26/3 15/4 31/3 20/4 11/4 27/3 16/4 8/4 23/3 12/4
1790 4/4 24/4 8/4 31/3 20/4 5/4 27/3 16/4 8/4 24/3
1800 13/4 5/4 18/4 10/4 1/4 14/4 6/4 29/3 17/4 2/4
1810 22/4 14/4 29/3 18/4 10/4 26/3 14/4 6/4 22/3 11/4
1820 2/4 22/4 7/4 30/3 18/4 3/4 26/3 15/4 6/4 19/4
1830 11/4 3/4 22/4 7/4 30/3 19/4 3/4 26/3 15/4 31/3
1840 19/4 11/4 27/3 16/4 7/4 23/3 12/4 4/4 23/4 8/4
1850 31/3 20/4 11/4 27/3 16/4 8/4 23/3 12/4 4/4 24/4
1860 8/4 31/3 20/4 5/4 27/3 16/4 1/4 21/4 12/4 28/3
1870 17/4 9/4 31/3 13/4 5/4 28/3 16/4 1/4 21/4 13/4
1880 28/3 17/4 9/4 25/3 13/4 5/4 25/4 10/4 1/4 21/4
1890 6/4 29/3 17/4 2/4 25/3 14/4 5/4 18/4 10/4 2/4
1900 15/4 7/4 30/3 12/4 3/4 23/4 15/4 31/3 19/4 11/4
1910 27/3 16/4 7/4 23/3 12/4 4/4 23/4 8/4 31/3 20/4
1920 4/4 27/3 16/4 1/4 20/4 12/4 4/4 17/4 8/4 31/3
1930 20/4 5/4 27/3 16/4 1/4 21/4 12/4 28/3 17/4 9/4
1940 24/3 13/4 5/4 25/4 9/4 1/4 21/4 6/4 28/3 17/4
1950 9/4 25/3 13/4 5/4 18/4 10/4 1/4 21/4 6/4 29/3
1960 17/4 2/4 22/4 14/4 29/3 18/4 10/4 26/3 14/4 6/4
1970 29/3 11/4 2/4 22/4 14/4 30/3 18/4 10/4 26/3 15/4
1980 6/4 19/4 11/4 3/4 22/4 7/4 30/3 19/4 3/4 26/3
1990 15/4 31/3 19/4 11/4 3/4 16/4 7/4 30/3 12/4 4/4
2000 23/4 15/4 31/3 20/4 11/4 27/3 16/4 8/4 23/3 12/4
2010 4/4 24/4 8/4 31/3 20/4 5/4 27/3 16/4 1/4 21/4
2020 12/4 4/4 17/4 9/4 31/3 20/4 5/4 28/3 16/4 1/4
2030 21/4 13/4 28/3 17/4 9/4 25/3 13/4 5/4 25/4 10/4
2040 1/4 21/4 6/4 29/3 17/4 9/4 25/3 14/4 5/4 18/4
2050 10/4 2/4 21/4 6/4 29/3 18/4 2/4 22/4 14/4 30/3
2060 18/4 10/4 26/3 15/4 6/4 29/3 11/4 3/4 22/4 14/4
2070 30/3 19/4 10/4 26/3 15/4 7/4 19/4 11/4 3/4 23/4
2080 7/4 30/3 19/4 4/4 26/3 15/4 31/3 20/4 11/4 3/4
2090 16/4 8/4 30/3 12/4 4/4 24/4 15/4 31/3 20/4 12/4
2100 28/3 17/4 9/4 25/3 13/4 5/4
