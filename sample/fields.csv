field,crop,gauge,wedge_degrees,fastest_turn_hours,arc_from,arc_to
Home,cotton,barn,30,18,,
Creek,cotton,barn,30,12,270,90
