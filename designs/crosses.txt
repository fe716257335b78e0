. o o .
   X
o o o o
 X X X
o o o o
   X
. o o .
