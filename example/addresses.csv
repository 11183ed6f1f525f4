id,address
1,"Ann Lee, Flat 2, Rose House, 12 High Street, Ashford, Kent TN23 1AA"
2,mr bo ray 14 high st. ashford tn231aa
3,"Cy Dale, 3 Chestnut Avenue, Ashford TN23 2BB"
4,"Di Fox, 118a Chestnut Avenue, Ashford TN23 2BB"
5,"Professor Evangeline Hartley-Wood, Apartment 12B, 7 St John's St, St Albans AL1 3CC"
6,"Flo Gill, 1 The Old Royal Infirmary Gardens, Kingston-upon-Thames KT1 4DD"
7,"Wilkinson Engineering Company, 9 Mill Lane, Ham TW10 5EE"
8,"Wilkinson England Company, 9 Mill Lane, Ham TW10 5EE"
9,"Gus Hartley-Montgomery, 5 Old Gloucester Road, Ham TW10 6FF"
10,"Hal Ives, 2 Gloucester Road, Ham TW10 6FF"
11,"Ida Jones, 4 Featherstonehaugh Way, Ham TW10 7GG"
12,"Jo King, 8 Station Road, Petersham TW10 8HH"
