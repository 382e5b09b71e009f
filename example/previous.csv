shot,first,last
sh010,1009,1116
sh020,1009,1072
sh030,1009,1100
sh040,1009,1064
sh050,1009,1056
sh060,1001,1036
