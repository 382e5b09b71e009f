shot,first,last
sh010,1009,1124
sh055,1009,1056
sh020,1009,1060
sh030A,1009,1050
sh060,1001,1036
sh030B,1001,1070
sh070,1001,1024
