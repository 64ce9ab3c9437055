field,from_feet,to_feet,gpm
Home,0,330,50
Home,330,660,150
Home,660,990,250
Home,990,1320,350
Creek,0,300,50
Creek,300,600,120
Creek,600,900,250
