# A small list for trying the command. It isn't a published syllabus.
absorb
coast
damage
flood
protect
root
shelter
soil
survive
warn
as well as
in spite of
