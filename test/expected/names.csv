field,town,name,spelling,queued
street,HAM,FEATHERSTONEHAUGH WAY,,1
street,HAM,OLD GLOUCESTER ROAD,,1
