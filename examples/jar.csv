diameter,color,count,paint
7,cream,50,#f3e7cb
7,rust,40,#b5522b
7,walnut,40,#5a3a26
7,honey,40,#dba13e
9,cream,35,
9,rust,30,
9,honey,30,
9,sage,20,#8a9a6b
11.5,cream,25,
11.5,walnut,30,
11.5,honey,25,
11.5,sage,15,
15,cream,20,
15,rust,25,
15,walnut,15,
15,honey,20,
20,cream,10,
20,rust,10,
20,honey,10,
20,sage,10,
28,walnut,5,
28,rust,4,
28,cream,5,
