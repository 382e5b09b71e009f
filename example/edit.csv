shot,first,last
sh010,1009,1124
sh050,1009,1056
sh020,1009,1060
sh030,1009,1100
sh060,1001,1036
