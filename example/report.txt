The edit has 7 pieces and runs for 388 frames. Each piece may keep 8 spare frames at each end.

FRAMES BY DEPARTMENT
  Department  Needed  Finished  New  Scheduled  To stop  Wasted
  layout         364       300   64          0        0     124
  animation      364       300   64          0      112      12
  color          364       148   64        152       52       0

FRAMES BY ARTIST
  Department  Artist        New  Scheduled  To stop  Wasted
  layout      Amélie         16          0        0      52
  layout      Farid          12          0        0      72
  layout      (unassigned)   36          0        0       0
  animation   Benoît         28          0        0       0
  animation   Élodie          0          0      112      12
  animation   (unassigned)   36          0        0       0
  color       Chloé          16        152       52       0
  color       Gaël           12          0        0       0
  color       (unassigned)   36          0        0       0

CANCELED SHOTS
  Shot
  sh040

SHOTS THAT THE TRACKER LACKS
  Shot   Note
  sh060

NEW WORK
  Department  Artist        Shot   Frames     Count  Note
  layout      Amélie        sh010  1109-1124     16  extend the tail, for sh070 1009-1024
  layout      Farid         sh030  1109-1120     12  extend the tail, for sh030B 1059-1070
  layout      (unassigned)  sh060  1001-1036     36  not started
  animation   Benoît        sh010  1109-1124     16  extend the tail, for sh070 1009-1024
  animation   Benoît        sh030  1109-1120     12  extend the tail, for sh030B 1059-1070
  animation   (unassigned)  sh060  1001-1036     36  not started
  color       Chloé         sh010  1109-1124     16  extend the tail, for sh070 1009-1024
  color       Gaël          sh030  1109-1120     12  extend the tail, for sh030B 1059-1070
  color       (unassigned)  sh060  1001-1036     36  not started

OWED, AND ALREADY SCHEDULED
  Department  Artist  Shot   Frames     Count  Note
  color       Chloé   sh010  1009-1108    100  ongoing
  color       Chloé   sh020  1009-1060     52  planned

NO LONGER NEEDED: STOP
  Department  Artist  Shot   Frames     Count  Note
  animation   Élodie  sh020  1081-1120     40  not in the edit
  animation   Élodie  sh040  1001-1072     72  shot canceled
  color       Chloé   sh020  1069-1120     52  not in the edit

FINISHED, BUT WASTED
  Department  Artist  Shot   Frames     Count  Note
  layout      Amélie  sh020  1069-1120     52  not in the edit
  layout      Farid   sh040  1001-1072     72  shot canceled
  animation   Élodie  sh020  1069-1080     12  not in the edit

MOVED, COMPARED WITH THE TRACKER'S ORDER
  Was  Now  Shot   Frames     Follows  Note
    5    2  sh055  1009-1056  sh010    merely moved

REUSED, AND COUNTED ONCE
  Piece  Shot   Frames     Count
      7  sh070  1001-1024     24

PAIRED THROUGH LINKS
  In the edit  Frames     Source  Frames
  sh055        1009-1056  sh050   1009-1056
  sh030A       1009-1050  sh030   1009-1050
  sh030B       1001-1070  sh030   1051-1120
  sh070        1001-1024  sh010   1101-1124
