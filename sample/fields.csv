field,crop,gauge,wedge_degrees,fastest_turn_hours,arc_from,arc_to,soil_inches,start_inches
Home,cotton,barn,30,18,,,1.50,
Creek,cotton,barn,30,12,270,90,1.00,0.80
