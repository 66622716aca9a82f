- 2 quartz
= 3,4 turquoise
. 4,6 basalt,slate
* 4,5 pyrite
o 9,13 garnet,jasper
s 6,9 sandstone,granite

-
-
=
=
.
.
.
*
o
o
o
o
*
.
.
.
s
s
s
