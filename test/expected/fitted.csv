id,recipient,building,unit,street,town,spare1
1,ANN LEE,ROSE HOUSE,FLAT 2,12 HIGH STREET,ASHFORD TN23 1AA,
2,MR BO RAY,,,14 HIGH STREET,ASHFORD TN23 1AA,
3,CY DALE,,,3 CHESTNUT AVE,ASHFORD TN23 2BB,
4,DI FOX,,,118A CHESTNUT AVE,ASHFORD TN23 2BB,
5,PROFESSOR EVANGELINE,,APT 12B,7 ST JOHNS ST,SAINT ALBANS AL1 3CC,R:HARTLEY WOOD
6,FLO GILL,,,1 INFIRMARY GDNS,KINGSTON UPON KT1 4DD,T:THAMES
7,WILKINSON ENG CO,,,9 MILL LANE,HAM TW10 5EE,
8,WILKINSON ENGLAND CO,,,9 MILL LANE,HAM TW10 5EE,
10,HAL IVES,,,2 GLOUCESTER ROAD,HAM TW10 6FF,
