field,time,angle,direction,meter
Home,2026-07-06 00:00,0,stopped,18204000
Home,2026-07-06 06:00,0,forward,18204000
Home,2026-07-06 07:00,5,forward,18252000
Home,2026-07-06 08:00,10,forward,18300000
Home,2026-07-06 09:00,15,forward,18348000
Home,2026-07-06 10:00,20,forward,18396000
Home,2026-07-06 11:00,25,forward,18444000
Home,2026-07-06 12:00,30,forward,18492000
Home,2026-07-06 13:00,35,forward,18540000
Home,2026-07-06 14:00,40,forward,18588000
Home,2026-07-06 15:00,45,forward,18636000
Home,2026-07-06 16:00,50,forward,18684000
Home,2026-07-06 17:00,55,forward,18732000
Home,2026-07-06 18:00,60,forward,18780000
Home,2026-07-06 19:00,65,forward,18828000
Home,2026-07-06 20:00,70,forward,18876000
Home,2026-07-06 21:00,75,forward,18924000
Home,2026-07-06 22:00,80,forward,18972000
Home,2026-07-06 23:00,85,forward,19020000
Home,2026-07-07 00:00,90,forward,19068000
Home,2026-07-07 01:00,95,forward,19116000
Home,2026-07-07 02:00,100,forward,19164000
Home,2026-07-07 03:00,105,forward,19212000
Home,2026-07-07 04:00,110,forward,19260000
Home,2026-07-07 05:00,115,forward,19308000
Home,2026-07-07 06:00,120,forward,19356000
Home,2026-07-07 07:00,125,forward,19404000
Home,2026-07-07 08:00,130,forward,19452000
Home,2026-07-07 09:00,135,forward,19500000
Home,2026-07-07 10:00,140,forward,19548000
Home,2026-07-07 11:00,145,forward,19596000
Home,2026-07-07 12:00,150,forward,19644000
Home,2026-07-07 13:00,155,forward,19692000
Home,2026-07-07 14:00,160,forward,19740000
Home,2026-07-07 15:00,165,forward,19788000
Home,2026-07-07 16:00,170,forward,19836000
Home,2026-07-07 17:00,175,forward,19884000
Home,2026-07-07 18:00,180,forward,19932000
Home,2026-07-07 19:00,185,forward,19980000
Home,2026-07-07 20:00,190,forward,20028000
Home,2026-07-07 21:00,195,forward,20076000
Home,2026-07-07 22:00,200,forward,20124000
Home,2026-07-07 23:00,205,forward,20172000
Home,2026-07-08 00:00,210,forward,20220000
Home,2026-07-08 01:00,217.5,forward,20268000
Home,2026-07-08 02:00,225,forward,20316000
Home,2026-07-08 03:00,232.5,forward,20364000
Home,2026-07-08 04:00,240,forward,20412000
Home,2026-07-08 05:00,245,forward,20460000
Home,2026-07-08 06:00,250,forward,20508000
Home,2026-07-08 07:00,255,forward,20556000
Home,2026-07-08 08:00,260,forward,20604000
Home,2026-07-08 09:00,265,forward,20652000
Home,2026-07-08 10:00,270,forward,20700000
Home,2026-07-08 11:00,275,forward,20748000
Home,2026-07-08 12:00,280,forward,20796000
Home,2026-07-08 13:00,285,forward,20844000
Home,2026-07-08 14:00,290,forward,20892000
Home,2026-07-08 15:00,295,forward,20940000
Home,2026-07-08 16:00,300,forward,20988000
Home,2026-07-08 17:00,305,forward,21036000
Home,2026-07-08 18:00,310,forward,21084000
Home,2026-07-08 19:00,315,forward,21132000
Home,2026-07-08 20:00,320,forward,21180000
Home,2026-07-08 21:00,325,forward,21228000
Home,2026-07-08 22:00,330,forward,21276000
Home,2026-07-08 23:00,335,forward,21324000
Home,2026-07-09 00:00,340,forward,21372000
Home,2026-07-09 01:00,345,forward,21420000
Home,2026-07-09 02:00,350,forward,21468000
Home,2026-07-09 03:00,355,forward,21516000
Home,2026-07-09 04:00,0,stopped,21564000
Home,2026-07-13 06:00,0,forward,21564000
Home,2026-07-13 07:00,5,forward,21612000
Home,2026-07-13 08:00,10,forward,21660000
Home,2026-07-13 09:00,15,forward,21708000
Home,2026-07-13 10:00,20,forward,21756000
Home,2026-07-13 11:00,25,forward,21804000
Home,2026-07-13 12:00,30,forward,21852000
Home,2026-07-13 13:00,35,forward,21900000
Home,2026-07-13 14:00,40,forward,21948000
Home,2026-07-13 15:00,45,forward,21996000
Home,2026-07-13 16:00,50,forward,22044000
Home,2026-07-13 17:00,55,forward,22092000
Home,2026-07-13 18:00,60,forward,22140000
Home,2026-07-13 19:00,65,forward,22188000
Home,2026-07-13 20:00,70,stopped,22236000
Home,2026-07-13 21:00,70,stopped,22284000
Home,2026-07-13 22:00,70,stopped,22332000
Home,2026-07-13 23:00,70,stopped,22380000
Home,2026-07-14 00:00,70,stopped,22428000
Home,2026-07-14 01:00,70,forward,22476000
Home,2026-07-14 02:00,75,forward,22524000
Home,2026-07-14 03:00,80,forward,22572000
Home,2026-07-14 04:00,85,forward,22620000
Home,2026-07-14 05:00,90,forward,22668000
Home,2026-07-14 06:00,95,forward,22716000
Home,2026-07-14 07:00,100,forward,22764000
Home,2026-07-14 08:00,105,forward,22812000
Home,2026-07-14 09:00,110,forward,22860000
Home,2026-07-14 10:00,115,forward,22908000
Home,2026-07-14 11:00,120,forward,22956000
Home,2026-07-14 12:00,125,forward,23004000
Home,2026-07-14 13:00,130,forward,23052000
Home,2026-07-14 14:00,135,forward,23100000
Home,2026-07-14 15:00,140,forward,23148000
Home,2026-07-14 16:00,145,forward,23196000
Home,2026-07-14 17:00,150,forward,23244000
Home,2026-07-14 18:00,155,forward,23292000
Home,2026-07-14 19:00,160,forward,23340000
Home,2026-07-14 20:00,165,forward,23388000
Home,2026-07-14 21:00,170,forward,23436000
Home,2026-07-14 22:00,175,forward,23484000
Home,2026-07-14 23:00,180,forward,23532000
Home,2026-07-15 00:00,185,forward,23580000
Home,2026-07-15 01:00,190,forward,23628000
Home,2026-07-15 02:00,195,forward,23676000
Home,2026-07-15 03:00,200,forward,23724000
Home,2026-07-15 04:00,205,forward,23772000
Home,2026-07-15 05:00,210,forward,23820000
Home,2026-07-15 06:00,217.5,forward,23868000
Home,2026-07-15 07:00,225,forward,23916000
Home,2026-07-15 08:00,232.5,forward,23964000
Home,2026-07-15 09:00,240,forward,24012000
Home,2026-07-15 10:00,245,forward,24060000
Home,2026-07-15 11:00,250,forward,24108000
Home,2026-07-15 12:00,255,forward,24156000
Home,2026-07-15 13:00,260,forward,24204000
Home,2026-07-15 14:00,265,forward,24252000
Home,2026-07-15 15:00,270,forward,24300000
Home,2026-07-15 16:00,275,forward,24348000
Home,2026-07-15 17:00,280,forward,24396000
Home,2026-07-15 18:00,285,forward,24444000
Home,2026-07-15 19:00,290,forward,24492000
Home,2026-07-15 20:00,295,forward,24540000
Home,2026-07-15 21:00,300,forward,24588000
Home,2026-07-15 22:00,305,forward,24636000
Home,2026-07-15 23:00,310,forward,24684000
Home,2026-07-16 00:00,315,forward,24732000
Home,2026-07-16 01:00,320,forward,24780000
Home,2026-07-16 02:00,325,forward,24828000
Home,2026-07-16 03:00,330,forward,24876000
Home,2026-07-16 04:00,335,forward,24924000
Home,2026-07-16 05:00,340,forward,24972000
Home,2026-07-16 06:00,345,forward,25020000
Home,2026-07-16 07:00,350,forward,25068000
Home,2026-07-16 08:00,355,forward,25116000
Home,2026-07-16 09:00,0,stopped,25164000
Home,2026-07-20 06:00,0,forward,25164000
Home,2026-07-20 07:00,5,forward,25212000
Home,2026-07-20 08:00,10,forward,25260000
Home,2026-07-20 09:00,15,forward,25308000
Home,2026-07-20 10:00,20,forward,25356000
Home,2026-07-20 11:00,25,forward,25404000
Home,2026-07-20 12:00,30,forward,25452000
Home,2026-07-20 13:00,35,forward,25500000
Home,2026-07-20 14:00,40,forward,25548000
Home,2026-07-20 15:00,45,forward,25596000
Home,2026-07-20 16:00,50,forward,25644000
Home,2026-07-20 17:00,55,forward,25692000
Home,2026-07-20 18:00,60,forward,25740000
Home,2026-07-20 19:00,65,forward,25788000
Home,2026-07-20 20:00,70,forward,25836000
Home,2026-07-20 21:00,75,forward,25884000
Home,2026-07-20 22:00,80,forward,25932000
Home,2026-07-20 23:00,85,forward,25980000
Home,2026-07-21 00:00,90,forward,26028000
Home,2026-07-21 01:00,95,forward,26076000
Home,2026-07-21 02:00,100,forward,26124000
Home,2026-07-21 03:00,105,forward,26172000
Home,2026-07-21 04:00,110,forward,26220000
Home,2026-07-21 05:00,115,forward,26268000
Home,2026-07-21 06:00,120,forward,26316000
Home,2026-07-21 07:00,125,forward,26364000
Home,2026-07-21 08:00,130,forward,26412000
Home,2026-07-21 09:00,135,forward,26460000
Home,2026-07-21 10:00,140,forward,26508000
Home,2026-07-21 11:00,145,forward,26556000
Home,2026-07-21 12:00,150,forward,26604000
Home,2026-07-21 13:00,155,forward,26652000
Home,2026-07-21 14:00,160,forward,26700000
Home,2026-07-21 15:00,165,forward,26748000
Home,2026-07-21 16:00,170,forward,26796000
Home,2026-07-21 17:00,175,forward,26844000
Home,2026-07-21 18:00,180,forward,26892000
Home,2026-07-21 19:00,185,forward,26940000
Home,2026-07-21 20:00,190,forward,26988000
Home,2026-07-21 21:00,195,forward,27036000
Home,2026-07-21 22:00,200,forward,27084000
Home,2026-07-21 23:00,205,forward,27132000
Home,2026-07-22 00:00,210,forward,27180000
Home,2026-07-22 01:00,217.5,forward,27228000
Home,2026-07-22 02:00,225,forward,27276000
Home,2026-07-22 03:00,232.5,forward,27324000
Home,2026-07-22 04:00,240,forward,27372000
Home,2026-07-22 05:00,245,forward,27420000
Home,2026-07-22 06:00,250,forward,27468000
Home,2026-07-22 07:00,255,forward,27516000
Home,2026-07-22 08:00,260,forward,27564000
Home,2026-07-22 09:00,265,forward,27612000
Home,2026-07-22 10:00,270,forward,27660000
Home,2026-07-22 11:00,275,forward,27708000
Home,2026-07-22 12:00,280,forward,27756000
Home,2026-07-22 13:00,285,forward,27804000
Home,2026-07-22 14:00,290,forward,27852000
Home,2026-07-22 15:00,295,forward,27900000
Home,2026-07-22 16:00,300,forward,27948000
Home,2026-07-22 17:00,305,forward,27996000
Home,2026-07-22 18:00,310,forward,28044000
Home,2026-07-22 19:00,315,forward,28092000
Home,2026-07-22 20:00,320,forward,28140000
Home,2026-07-22 21:00,325,forward,28188000
Home,2026-07-22 22:00,330,forward,28236000
Home,2026-07-22 23:00,335,forward,28284000
Home,2026-07-23 00:00,340,forward,28332000
Home,2026-07-23 01:00,345,forward,28380000
Home,2026-07-23 02:00,350,forward,28428000
Home,2026-07-23 03:00,355,forward,28476000
Home,2026-07-23 04:00,0,stopped,28524000
Home,2026-07-26 18:00,0,stopped,28524000
Home,2026-07-27 00:00,0,stopped,28524000
Creek,2026-07-06 00:00,270,stopped,950000
Creek,2026-07-06 07:00,270,forward,950000
Creek,2026-07-06 08:00,276,forward,975200
Creek,2026-07-06 09:00,282,forward,1000400
Creek,2026-07-06 10:00,288,forward,1025600
Creek,2026-07-06 11:00,294,forward,1050800
Creek,2026-07-06 12:00,300,forward,1076000
Creek,2026-07-06 13:00,306,forward,1101200
Creek,2026-07-06 14:00,312,forward,1126400
Creek,2026-07-06 15:00,318,forward,1151600
Creek,2026-07-06 16:00,324,forward,1176800
Creek,2026-07-06 17:00,330,forward,1202000
Creek,2026-07-06 18:00,336,forward,1227200
Creek,2026-07-06 19:00,342,forward,1252400
Creek,2026-07-06 20:00,348,forward,1277600
Creek,2026-07-06 21:00,354,forward,1302800
Creek,2026-07-06 22:00,0,forward,1328000
Creek,2026-07-06 23:00,6,forward,1353200
Creek,2026-07-07 00:00,12,forward,1378400
Creek,2026-07-07 01:00,18,forward,1403600
Creek,2026-07-07 02:00,24,forward,1428800
Creek,2026-07-07 03:00,30,forward,1454000
Creek,2026-07-07 04:00,36,forward,1479200
Creek,2026-07-07 05:00,42,forward,1504400
Creek,2026-07-07 06:00,48,forward,1529600
Creek,2026-07-07 07:00,54,forward,1554800
Creek,2026-07-07 08:00,60,forward,1580000
Creek,2026-07-07 09:00,66,forward,1605200
Creek,2026-07-07 10:00,72,forward,1630400
Creek,2026-07-07 11:00,78,forward,1655600
Creek,2026-07-07 12:00,84,forward,1680800
Creek,2026-07-07 13:00,90,stopped,1706000
Creek,2026-07-13 07:00,90,reverse,1706000
Creek,2026-07-13 08:00,84,reverse,1731200
Creek,2026-07-13 09:00,78,reverse,1756400
Creek,2026-07-13 10:00,72,reverse,1781600
Creek,2026-07-13 11:00,66,reverse,1806800
Creek,2026-07-13 12:00,60,reverse,1832000
Creek,2026-07-13 13:00,54,reverse,1857200
Creek,2026-07-13 14:00,48,reverse,1882400
Creek,2026-07-13 15:00,42,reverse,1907600
Creek,2026-07-13 16:00,36,reverse,1932800
Creek,2026-07-13 17:00,30,reverse,1958000
Creek,2026-07-13 18:00,24,reverse,1983200
Creek,2026-07-13 19:00,18,reverse,2008400
Creek,2026-07-13 20:00,12,reverse,2033600
Creek,2026-07-13 21:00,6,reverse,2058800
Creek,2026-07-13 22:00,0,reverse,2084000
Creek,2026-07-13 23:00,354,reverse,2109200
Creek,2026-07-14 00:00,348,reverse,2134400
Creek,2026-07-14 01:00,342,reverse,2159600
Creek,2026-07-14 02:00,336,reverse,2184800
Creek,2026-07-14 03:00,330,reverse,2210000
Creek,2026-07-14 04:00,324,reverse,2235200
Creek,2026-07-14 05:00,318,reverse,2260400
Creek,2026-07-14 06:00,312,reverse,2285600
Creek,2026-07-14 07:00,306,reverse,2310800
Creek,2026-07-14 08:00,300,reverse,2336000
Creek,2026-07-14 09:00,294,reverse,2361200
Creek,2026-07-14 10:00,288,reverse,2386400
Creek,2026-07-14 11:00,282,reverse,2411600
Creek,2026-07-14 12:00,276,reverse,2436800
Creek,2026-07-14 13:00,270,stopped,2462000
Creek,2026-07-20 07:00,270,forward,2462000
Creek,2026-07-20 08:00,276,forward,2487200
Creek,2026-07-20 09:00,282,forward,2512400
Creek,2026-07-20 10:00,288,forward,2537600
Creek,2026-07-20 11:00,294,forward,2562800
Creek,2026-07-20 12:00,300,forward,2588000
Creek,2026-07-20 13:00,306,forward,2613200
Creek,2026-07-20 14:00,312,forward,2638400
Creek,2026-07-20 15:00,318,forward,2663600
Creek,2026-07-20 23:00,6,forward,2865200
Creek,2026-07-21 00:00,12,forward,2890400
Creek,2026-07-21 01:00,18,forward,2915600
Creek,2026-07-21 02:00,24,forward,2940800
Creek,2026-07-21 03:00,30,forward,2966000
Creek,2026-07-21 04:00,36,forward,2991200
Creek,2026-07-21 05:00,42,forward,3016400
Creek,2026-07-21 06:00,48,forward,3041600
Creek,2026-07-21 07:00,54,forward,3066800
Creek,2026-07-21 08:00,60,forward,3092000
Creek,2026-07-21 09:00,66,forward,3117200
Creek,2026-07-21 10:00,72,forward,3142400
Creek,2026-07-21 11:00,78,forward,3167600
Creek,2026-07-21 12:00,84,forward,3192800
Creek,2026-07-21 13:00,90,stopped,3218000
Creek,2026-07-26 18:00,90,stopped,3218000
Creek,2026-07-27 00:00,90,stopped,3218000
