WWWWWWWW
WWWWWWWW
WWWWWWWW
WWWWWWWW
DDDDDDDD
DDDDDDDD
DDDDDDDD
DDDDDDDD
DDDDDDDD
DDDDDDDD
DDDDDDDD
DDDDDDDD
