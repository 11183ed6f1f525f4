id,address,reason,detail
9,"Gus Hartley-Montgomery, 5 Old Gloucester Road, Ham TW10 6FF",clash,"the street ""OLD GLOUCESTER ROAD"" would be taken for ""GLOUCESTER ROAD"" once it's shortened"
11,"Ida Jones, 4 Featherstonehaugh Way, Ham TW10 7GG",too_long,"the street ""FEATHERSTONEHAUGH WAY"" doesn't fit"
"12","Jo King, 8 Station Road, Petersham TW10 8HH","unknown_town","""PETERSHAM"" doesn't end in a listed town"
