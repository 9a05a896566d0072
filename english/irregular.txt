# Each line is a word, and then its irregular forms.

# Verbs
arise: arose, arisen
awake: awoke, awoken
be: am, is, are, was, were, been, ain't
bear: bore, borne
beat: beaten
become: became
begin: began, begun
bend: bent
bind: bound
bite: bit, bitten
bleed: bled
blow: blew, blown
break: broke, broken
breed: bred
bring: brought
build: built
burn: burnt
buy: bought
can: can't, cannot
catch: caught
choose: chose, chosen
cling: clung
come: came
creep: crept
deal: dealt
die: dying
dig: dug
do: does, did, done
draw: drew, drawn
dream: dreamt
drink: drank, drunk
drive: drove, driven
eat: ate, eaten
fall: fell, fallen
feed: fed
feel: felt
fight: fought
find: found
flee: fled
fling: flung
fly: flew, flown
forbid: forbade, forbidden
forget: forgot, forgotten
forgive: forgave, forgiven
freeze: froze, frozen
get: got, gotten
give: gave, given
go: went, gone
grow: grew, grown
hang: hung
have: has, had
hear: heard
hide: hid, hidden
hold: held
keep: kept
kneel: knelt
know: knew, known
lay: laid
lead: led
leap: leapt
learn: learnt
leave: left
lend: lent
lie: lay, lain, lying
light: lit
lose: lost
make: made
mean: meant
meet: met
mistake: mistook, mistaken
overcome: overcame
pay: paid
ride: rode, ridden
ring: rang, rung
rise: rose, risen
run: ran
say: said
see: saw, seen
seek: sought
sell: sold
send: sent
shake: shook, shaken
shall: shan't
shine: shone
shoot: shot
show: shown
shrink: shrank, shrunk
sing: sang, sung
sink: sank, sunk
sit: sat
sleep: slept
slide: slid
smell: smelt
speak: spoke, spoken
speed: sped
spell: spelt
spend: spent
spin: spun
spring: sprang, sprung
stand: stood
steal: stole, stolen
stick: stuck
sting: stung
strike: struck
swear: swore, sworn
sweep: swept
swim: swam, swum
swing: swung
take: took, taken
teach: taught
tear: tore, torn
tell: told
think: thought
throw: threw, thrown
tie: tying
understand: understood
wake: woke, woken
wear: wore, worn
weave: wove, woven
weep: wept
will: won't
win: won
withdraw: withdrew, withdrawn
write: wrote, written

# Nouns
analysis: analyses
child: children
crisis: crises
criterion: criteria
foot: feet
goose: geese
man: men
mouse: mice
ox: oxen
person: people
phenomenon: phenomena
tooth: teeth
woman: women

# Other words
a: an
bad: worse, worst
far: farther, farthest, further, furthest
good: better, best
he: him, his, himself
I: me, my, myself
it: its, itself
she: her, hers, herself
that: those
they: them, their, theirs, themselves
this: these
true: truly
we: us, our, ours, ourselves
you: your, yours, yourself, yourselves
