# Each line is an ending to take off. What follows -> is put in its place.
# Shorter endings are tried first, and equally long ones in this order.

# Plurals and verbs
s
es
ies -> y
ves -> f
ves -> fe
men -> man
ed
ed -> e
ied -> y
ing
ing -> e

# Comparisons, and people who do something
er
er -> e
ier -> y
est
est -> e
iest -> y

# Words whose meaning is plain from their parts
ly
ly -> le
ily -> y
ically -> ic
ness
iness -> y
ful
iful -> y
less

# Possessives and contractions
's
'd
'm
'll
're
've
n't
