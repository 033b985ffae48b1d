PARTY K7QX2M Rivera
JOIN P3LD9W de Groot
ANSWER packed yes
ANSWER others no
ANSWER dangerous no
BAG red 26.5 75x48x30
BAG blue 19 70x45x28
BAG green 22 70x45x28
BAG duffel 18 65x35x30
BAG small 11.2 50x35x20
STROLLER pram 8.4 95x50x30
QUOTE
BAG red 23 75x48x30
BAG duffel 21.5 65x35x30
BAG small 10 50x35x20
BAG blue 20.2 70x45x28
QUOTE
ACCEPT 2
QUIT
