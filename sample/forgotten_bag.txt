PARTY B5ZN4T Muller
ANSWER packed yes
ANSWER others no
ANSWER dangerous no
BAG a 20 70x45x28
BAG b 30 70x45x28
QUOTE
ACCEPT 1 r1
AMEND B5ZN4T Muller
ANSWER packed yes
ANSWER others no
ANSWER dangerous no
BAG c 15 70x45x28
QUOTE
ACCEPT 2 r2
QUIT
