# A small list for trying the command. It isn't a published syllabus.
a
after
all
and
ask
at
away
be
big
boat
but
by
can
cat
child
cold
come
corn
day
do
dog
eat
every
farm
find
fish
for
friend
from
get
give
go
good
have
he
house
I
in
it
know
like
little
live
long
look
make
man
Monday
morning
most
Mr
new
night
no
not
now
of
old
on
one
out
people
play
run
say
sea
see
she
sleep
small
so
sun
take
tell
than
that
the
then
there
they
this
time
to
tree
two
under
up
walk
want
water
we
what
when
where
will
with
year
you
young
get up
look at
