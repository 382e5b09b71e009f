shot,source,offset
sh055,sh050,0
sh030A,sh030,0
sh030B,sh030,50
sh070,sh010,100
