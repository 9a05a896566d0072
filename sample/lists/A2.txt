# A small list for trying the command. It isn't a published syllabus.
across
against
along
carry
climb
corner
dark
field
grow
happy: unhappy, happiness
high
island
keep
lamp
light
lose
move
only
plant
rock
safe
ship
stair
storm
through
until
wave
wind
give up
look after
of course
