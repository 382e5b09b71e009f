The edit has 7 pieces and runs for 388 frames. Each piece may keep 8 spare frames at each end.
The previous edit had 6 pieces and ran for 404 frames.

CHANGES BY DEPARTMENT
  Department  Frames   Before  More  Fewer  Now
  layout      owed         44    20      0   64
  layout      to stop       0     0      0    0
  layout      wasted       40    84      0  124
  animation   owed        100    20     56   64
  animation   to stop      40    72      0  112
  animation   wasted        0    12      0   12
  color       owed        264    20     68  216
  color       to stop      40    12      0   52
  color       wasted        0     0      0    0

CHANGES BY ARTIST
  Department  Artist        Frames   More  Fewer
  layout      Amélie        owed        8      0
  layout      Amélie        wasted     12      0
  layout      Farid         owed       12      0
  layout      Farid         wasted     72      0
  animation   Benoît        owed       20      0
  animation   Élodie        owed        0     56
  animation   Élodie        to stop    72      0
  animation   Élodie        wasted     12      0
  color       Chloé         owed        8     12
  color       Chloé         to stop    12      0
  color       Gaël          owed       12      0
  color       (unassigned)  owed        0     56

NEWLY CANCELED SHOTS
  Shot
  sh040

SHOTS NO LONGER CANCELED
  none

ADDED SHOTS THAT THE TRACKER LACKS
  none

NEWLY OWED
  Department  Artist  Shot   Frames     Count  Note
  layout      Amélie  sh010  1117-1124      8  extend the tail, for sh070 1017-1024
  layout      Farid   sh030  1109-1120     12  extend the tail, for sh030B 1059-1070
  animation   Benoît  sh010  1117-1124      8  extend the tail, for sh070 1017-1024
  animation   Benoît  sh030  1109-1120     12  extend the tail, for sh030B 1059-1070
  color       Chloé   sh010  1117-1124      8  extend the tail, for sh070 1017-1024
  color       Gaël    sh030  1109-1120     12  extend the tail, for sh030B 1059-1070

NO LONGER OWED
  Department  Artist        Shot   Frames     Count  Note
  animation   Élodie        sh040  1009-1064     56  shot canceled
  color       Chloé         sh020  1061-1068      8  spare
  color       Chloé         sh020  1069-1072      4  not in the edit
  color       (unassigned)  sh040  1009-1064     56  shot canceled

NEWLY TO STOP
  Department  Artist  Shot   Frames     Count  Note
  animation   Élodie  sh040  1001-1072     72  shot canceled
  color       Chloé   sh020  1069-1080     12  not in the edit

NO LONGER TO STOP
  none

NEWLY WASTED
  Department  Artist  Shot   Frames     Count  Note
  layout      Amélie  sh020  1069-1080     12  not in the edit
  layout      Farid   sh040  1001-1072     72  shot canceled
  animation   Élodie  sh020  1069-1080     12  not in the edit

NO LONGER WASTED
  none

MOVED, COMPARED WITH THE PREVIOUS EDIT
  Was  Now  Shot   Frames     Follows  Note
    5    2  sh055  1009-1056  sh010    merely moved
    6    5  sh060  1001-1036  sh030A   merely moved
