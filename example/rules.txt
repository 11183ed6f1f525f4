// The lengths of the equipment's fields, in characters.
[fields]
recipient = 20
building = 16
unit = 8
street = 18
town = 22
spare = 16
spare count = 1

// 9 is any digit, and A is any letter.
[postal codes]
A9 9AA
A99 9AA
AA9 9AA
AA99 9AA
99999
99999-9999

// One town on each line. Its other names follow it, each after an equals sign.
[towns]
Ashford = Ashford, Kent
Ham
West Ham
Kingston upon Thames
Saint Albans
Springfield IL = Springfield, Illinois

// These four lists show which field a part of an address belongs in.
[recipient words]
Mr, Mrs, Ms, Miss, Doctor, Professor, Limited, Company, Department, c/o

[building words]
House, Cottage, Farm, Court, Mansions, Tower, Building, Block, Centre

[unit words]
Flat, Apartment, Suite, Unit, Room, Floor, Ground, Basement, Number, #

[street words]
Street, Road, Avenue, Lane, Drive, Close, Court, Crescent, Gardens, Hill, Place, Square
Terrace, Way, Boulevard, Highway, Box

// A street with one of these words may end in a number, as County Road 12 does.
[numbered streets]
County, Highway, Box

// Abbreviations and optional words are tried in the order in which they're listed.
[abbreviations in street]
Street = St
Road = Rd
Avenue = Ave, Av
Lane = Ln
Drive = Dr
Close = Cl
Court = Ct
Crescent = Cres
Gardens = Gdns
Place = Pl
Square = Sq
Terrace = Terr, Ter
Boulevard = Blvd
Highway = Hwy
First = 1st

[abbreviations in street, building, town]
Saint = St
North = N
South = S
East = E
West = W
Great = Gt
Upper = Upr
Lower = Lwr

[abbreviations in building]
House = Hse, Ho
Cottage = Cott
Court = Ct
Mansions = Mans
Building = Bldg
Centre = Ctr

[abbreviations in unit]
Apartment = Apt
Suite = Ste
Room = Rm
Floor = Flr
Ground = Gnd
Basement = Bsmt
Number = No

[abbreviations in recipient]
Limited = Ltd
Company = Co
Department = Dept
Doctor = Dr
Professor = Prof
International = Intl
Engineering = Eng
England = Eng

[optional words]
The, Of

[optional words in recipient]
Mr, Mrs, Ms, Miss, Professor, Limited

[optional words in unit]
Number, Flat

[optional words in building, street]
Old, New, Royal

[optional words in town]
Upon

// What the equipment is given in place of a letter that it can't show. ß is always written SS.
[letters]
À = A
Á = A
Â = A
Ã = A
Ä = AE
Å = A
Æ = AE
Ç = C
Č = C
Ð = D
È = E
É = E
Ê = E
Ë = E
Ì = I
Í = I
Î = I
Ï = I
Ł = L
Ñ = N
Ò = O
Ó = O
Ô = O
Õ = O
Ö = OE
Ø = O
Œ = OE
Š = S
Þ = TH
Ù = U
Ú = U
Û = U
Ü = UE
Ŵ = W
Ý = Y
Ŷ = Y
Ÿ = Y
Ž = Z
