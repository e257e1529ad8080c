70: Lively phrases
so-so at-sea eat-in egg-on let-on on-air on-ice sit-in at-ease at-last at-once cat-nap eat-out
end-run get-set hot-air hot-tea ice-age in-a-rut in-tune no-dice no-idea not-yet old-hat on-edge
on-time red-eye sea-air see-red tea-set tee-off top-hat all-ears bad-idea big-deal go-ahead iced-tea
let-it-be no-sweat open-air pep-talk sea-lion sea-salt set-sail side-bet tea-time test-run time-out
dead-heat free-rein ice-cream one-liner red-alert rest-area road-trip train-set aha-moment
early-bird last-straw top-secret tree-house easy-street open-sesame red-herring brainteaser
down-to-earth eager-beaver over-the-moon piece-of-cake the-last-word silver-lining spill-the-beans
state-of-the-art turn-the-tables ahead-of-the-game food-for-thought northern-lights wild-goose-chase
against-the-clock as-a-matter-of-fact castles-in-the-air in-the-nick-of-time needle-and-thread
on-top-of-the-world once-in-a-blue-moon tip-of-the-iceberg under-the-weather at-a-moments-notice
best-of-both-worlds

60: Everyday words
ace act add ado aft age ago aha aid ail aim air ale all amp and ant any ape app apt arc are ark arm
art ash ask ate awe axe bad bag ban bar bat bay bed bee beg bet bib bid big bin bit boa bob bog boo
bot bow box boy bra bud bug bun bus but buy bye cab can cap car cat cob cod cog con coo cot cow coy
cry cub cue cup cut dab dad dam day den dew did die dig dim dip doe dog dot dry dud due dug duo dye
ear eat ebb eel egg ego eke elf elk elm emu end eon era ere err eve ewe eye fad fan far fat fed fee
fen few fez fib fig fin fir fit fix flu fly foe fog for fox fro fry fun fur gag gal gap gas gel gem
get gig gin gnu god got gum gun gut guy gym had hag ham has hat hay hem hen her hew hex hid him hip
his hit hoe hog hop hot how hub hue hug hum hut ice icy ilk ill imp ink inn ion ire irk its ivy jab
jam jar jaw jay jet jig job jog jot joy jug keg key kid kin kit lab lad lag lap law lax lay led lee
leg let lid lie lip lit log lop lot low lug mad man map mar mat may men met mew mid mix mob mom moo
mop mow mud mug nab nag nap nay net new nib nil nip nod nor not now nth nun nut oaf oak oar oat odd
ode off oft ohm oil old one opt orb ore our out owe owl own pad pal pan pat paw pay pea peg pen pep
per pet pew pie pig pin pit ply pod pop pot pro pry pub pun pup put rag ram ran rap rat raw ray red
rev rib rid rig rim rip rob rod roe rot row rub rue rug rum run rut rye sac sad sag sap sat saw say
sea see set sew she shy sin sip sir sit six ski sky sly sob sod son sop sow soy spa spy sty sub sue
sum sun sup tab tad tag tan tap tar tax tea tee ten the thy tic tie tin tip toe ton too top tot tow
toy try tub tug two urn use van vat vet vex via vie vow wag war was wax way web wed wee wet who why
wig win wit woe wok won woo wry yak yam yap yea yen yes yet yew yon you zap zen zip zoo abet able
ably aces ache acid acme acne acre afar agog ahem ahoy aide airy ajar akin alas ally alms aloe also
alto amen amid ammo anew ante anti apex arch area aria arid army arty atom aunt aura auto avid away
awry axis axle babe baby back bade bail bait bake bald bale ball balm band bank bard bare barn base
bask bass bath bead beak beam bean bear beat been beer beet bell belt bend bent best beta bias bide
bike bill bird bite bled blew blob bloc blog blot blow blue blur boar boat body boil bold bolt bond
bone book boon boot bore born boss both bout bowl brag bran brat bred brew brie brim brow bulb bulk
bull bump burn bury bush busy buys byte cafe cage cake call calm came camp cane cape card care cart
case cash cask cast cave cede cell cent chat chef chew chic chin chip chop cite city clad clam clan
clap claw clay clip clod clog club clue coal coat coax coda code coil coin cola cold colt comb come
cone cook cool coop cope copy cord core cork corn cost cove cozy crab cram crew crib crop crow cube
cult curb curd cure curl cute daft dale dame damp dank dare dark dart dash data date dawn daze dead
deaf deal dean dear debt deck deed deem deep deer deft defy deli dell demo dent deny desk dewy dial
dice diet digs dill dime dine dire dirt disc dish diva dive dock dodo does dole doll dome done doom
door dose dote dour dove down doze drab drag drat draw drew drip drop drum dual duck dude duel duet
duke dull duly dumb dump dune dupe dusk dust duty each earl earn ease east easy eats echo ecru edge
edgy edit else emit envy epic etch euro even ever evil exam exit expo face fact fade fail fair fake
fall fame fang fare farm fast fate fawn fear feat feed feel feet fell felt fern feta feud fife file
fill film find fine fire firm fish fist five flag flap flat flaw flea fled flee flew flex flip flit
floe flop flow flue foal foam foil fold folk fond font food fool foot ford fore fork form fort foul
four fowl fray free fret frog from fuel full fume fund fury fuse fuss gain gait gala gale game gang
gape garb gasp gate gave gaze gear gene gets gift gild gill gilt girl gist give glad glee glen glow
glue glum gnat gnaw goad goal goat goes gold golf gone gong good gore gory gown grab gray grew grid
grim grin grip grit grow gulf gull gulp guru gust hail hair hale half hall halo halt hand hang hard
hare harm harp hash hate hath haul have hawk haze hazy head heal heap hear heat heed heel heir held
helm help hemp herb herd here hero hers hide high hike hill hilt hind hint hire hiss hive hold hole
holy home hone hood hook hoop hoot hope horn hose host hour howl huge hula hull hung hunt hurl hurt
hush hymn iced icon idea idle idol iffy inch inky into iota iris iron isle itch item jade jail jazz
jeep jeer jest join joke jolt jump jury just kale keel keen keep kelp kept kick kiln kilo kilt kind
king kiss kite kiwi knee knew knit knob knot know lace lack lady laid lain lair lake lamb lame lamp
land lane lard lark lash lass last late lava lawn lays lazy lead leaf leak lean leap leek leer left
lend lens lent less lest lets levy liar lick lien lieu life lift like lilt lily limb lime limp line
link lion list live load loaf loam loan lobe lock lode loft logo lone long look loom loon loop loot
lord lore lose loss lost loud love luck lull lump lure lurk lush lute lyre made maid mail main make
male mall malt mane many mare mark mart mash mask mast mate math maze mead meal mean meat meek meet
meld melt memo mend menu mere mesa mesh mess mica mice mild mile milk mill mime mind mine mini mink
mint mire miss mist mite mitt moan moat mock mode mold mole monk mood moon moor mope more moss most
moth move much mule muse must mute mutt myth nail name nape navy near neat neck need neon nest news
newt next nice nigh nine node none nook noon nope norm nose nosy note noun nova numb oath obey oboe
odds odor ogle ogre oily okay okra omen omit once ones only onto onus onyx oops ooze opal open opts
opus oral orca ours oust outs oval oven over owns oxen pace pack pact page paid pail pain pair pale
palm pane pant pare park part pass past pate path pave pawn pays peak peal pear peat peck peek peel
peep peer pelt perk pert pest pica pick pier pike pile pill pine pink pint pipe pita pity plan play
plea plod plot ploy plug plum plus poem poet poke pole poll polo pomp pond pony pool poor pore pork
port pose posh post posy pour pout pray prep prey prim prod prom prop puck puff pull pulp puma pump
punt puny pure purr push puts putt quit quiz race rack racy raft rage raid rail rain rake ramp rang
rank rant rapt rare rash rasp rate rave raze read real ream reap rear redo reed reef reel rein rely
rend rent rest rice rich ride rife rift rile rind ring rink riot ripe rise risk rite road roam roar
robe rock rode role roll romp roof room root rope rose rosy rote rout rove ruby rude ruin rule rune
rung ruse rush rust sack safe saga sage said sail sake sale salt same sand sane sang sank sari sash
sass sate save says scan scar seal seam sear seat sect seed seek seem seen seep seer sees self sell
semi send sent serf sewn sham shed shin ship shod shoe shoo shop shot show shun shut sick side sift
sigh sign silk sill silo silt sing sink sire site sits size skid skim skin skip skit slab slam slap
slat slaw sled slew slid slim slip slit sloe slot slow slug smog smug snag snap snip snit snob snow
snub snug soak soap soar sock soda sofa soft soil sold sole solo some song soon soot sore sort soul
soup sour sown spam span spar spat sped spin spit spot spry spud spun spur stab stag star stay stem
step stew stir stop stub stud stun such suds suit sung sunk sure surf swam swan swap swat sway swim
taco tact tail take talc tale talk tall tame tang tank tape tarp tart task taut taxi teak teal team
tear teem teen tell tend tent term tern test text than that thaw thee them then they thin this thou
thud thus tick tide tidy tier tile tilt time tint tiny tire toad tofu toga toil told toll tomb tome
tone took tool toot tore torn tort toss tote tour tout town trap tray tree trek trim trio trip trot
true tsar tuba tube tuck tuna tune turf turn tusk tutu twig twin type ugly undo unit unto upon urge
user vain vale vamp vane vary vase vast veal veer veil vein vent verb very vest veto vial vibe vice
view vile vine visa vise void volt vote wade waft wage wail wait wake walk wall wand wane want ward
ware warm warn warp wart wary wash wasp wave wavy waxy weak wean wear weed week weep weir weld well
welt went wept were west what when whey whim whip whom wide wife wild wile will wilt wily wind wine
wing wink wins wipe wire wiry wise wish wisp with woke wolf wood wool word wore work worm worn wove
wrap wren writ yank yard yarn yawn yeah year yell yelp yeti yoga yoke yolk yore your zany zeal zero
zest zinc zone zoom aback abate abbey abhor abide abode about above abuse acorn actor acute adage
adapt adept adieu admit adobe adopt adore adorn adult afoot after again agape agate agent agile
aglow agony agree ahead aisle alarm album alert algae alias alibi alien align alike alive alley
allot allow alloy aloft aloha alone along aloof aloud alpha altar alter amass amaze amber amble
amend amino amiss among ample amuse angel anger angle angry angst anise ankle annoy anode antic
anvil aorta apart apnea apple apron arbor ardor arena argue arise armor aroma arose array arrow
arson ashen aside askew aspen aspic asset aster atlas atoll atone atria attic audio audit avail
avert avian avoid await awake award aware awful awoke azure bacon badge badly bagel baker balmy
balsa banal banjo barge baron basic basil basin basis baste baton beach beady beard beast began
begin begun beige being belie belle below bench beret berry beset bevel bingo birth bison black
blade blame bland blank blare blast blaze bleak bleat bleed blend bless blind blink bliss block
blond blood bloom blown blunt blush board boast bonus booth borne bound brace braid brain brake
brand brash brass brave bravo bread break breed briar brick bride brief brine bring brink brisk
broad broil broke brook broom broth brown brunt brush brute build built bunch burnt burst cabin
cable cacao cache cacti cadet camel cameo canal candy canoe canon caper carat cargo carol carry
carve caste catch cater cause cease cedar cello chain chair chalk chant chaos charm chart chase
cheap cheat check cheek cheer chess chest chide chief child chili chill chime china choir chord
chore chose cider cigar civic civil claim clang clash clasp class clean clear cleat cleft clerk
click cliff climb cling cloak clock clone close cloth cloud clout clove clown coach coast cobra
cocoa colon color comes comet comic condo coral corny couch could count court cover craft crane
crash crass crate crave crawl craze crazy creak cream credo creed creek creep crepe crept crest
crier crime crisp croak crone crook croon cross crowd crown crude cruel crumb crush crust curio
curse curve cycle daily dairy daisy dance deals dealt dears debit debut decal decay decor decoy
defer deity delay delta delve demon denim dense depot depth deter devil diary digit diner dirge
dirty disco ditch ditto diver dizzy dodge dogma doing donor doubt dough dowel dozen draft drain
drake drama drank drape drawl drawn dread dream dress drier drift drill drink drive droll drone
drool droop dross drove drown dryer dunce dusty dwarf dwell dwelt eager eagle early earth easel
eaten eater eaves ebony edict eerie egret eight eject elate elbow elder elect elegy elfin elide
elite elope elude elves email ember emcee emery emote empty enact endow enemy enjoy ennui ensue
enter entry envoy epoch equal equip erase erect erode error erupt essay ethic ethos etude evade
event every evoke exact exalt excel exert exile exist expel extol extra exude fable facet faint
fairy faith false fancy farce fatal fault fauna favor feast feeds feels feign fence feral ferry
fetch fever fewer fiber field fiend fiery fifth fifty fight filet final finds finer first fjord
flair flake flame flare flash flask fleas fleet flesh flier fling flint flirt float flock flood
floor flora floss flour flown fluid flung flush flute focal focus foggy folly foray force forge
forte forth forty forum found frail frame frank fraud freak fresh friar frond front frost froth
frown froze fruit fudge fully fungi funny fuzzy gamut gauge gaunt gavel geese genie genre ghost
giant given gives glade gland glare glass gleam glean glide glint gloat globe gloom glory gloss
glove gnome going goods goose gorge gourd grace grade grail grain grand grant grape graph grasp
grass grate grave gravy graze great greed green greet grief grill grime grind gripe groan groom
gross group grove growl grown grows gruel guard guava guess guest guide guile guilt guise gusto
habit haiku hairy handy happy hardy harsh haste hasty hatch haunt haven havoc hazel heard hears
heart heath heave heavy hedge hefty hello hence henna heron hides hinge hippo hoard hobby hoist
holds holly homer honey honor horde horse hotel hound house hover human humid humor hurry icier
icing ideal idiom idler idyll igloo image imbue impel imply inane incur index indie inept inert
infer ingot inlay inlet inner input inset inter intro ionic irate irony islet issue ivory jaunt
jeans jelly jetty jewel joint jolly joust judge juice juicy jumbo juror karat karma kayak kebab
keeps knack knave knead kneel knelt knife knock knoll known knows koala label labor laden ladle
lager lance lapel lapse larch large largo larva laser lasso latch later latex lathe latte laugh
layer leads leafy leant leapt learn lease leash least leave ledge leery legal lemon lemur lends
levee level lever libel liege light lilac limbo limit linen liner lingo liter lithe liven liver
livid llama loath lobby local locus lodge lofty logic loner loose loser loses lotus lousy lover
lower loyal lucid lucky lumen lunar lunch lunge lurch lying lyric macaw madam magic magma maize
major maker makes mambo mango mania manic manna manor maple march marry marsh match maybe mayor
mealy means meant meaty medal media medic meets melee melon mercy merge merit merry messy metal
meter metro midst might mimic mince miner minor minus mirth miser misty mocha model modem moist
molar money month moose moped moral mores morse mossy motel motif motor motto mound mount mourn
mouse mouth movie muddy mural music musty nacho nadir naive nasal nasty natal naval navel needy
nerve never newer newly nicer niche niece night ninja ninth noble noise noisy nomad noose north
notch novel nudge nurse nylon nymph oaken oases oasis occur ocean ocher octet odder oddly offer
often olden older olive ombre omega onion onset opera opine optic orate orbit order organ other
otter ought ounce outdo outer ovate overt ovine owner oxide ozone paddy padre paean pagan paint
paler panda panel panic pansy paper parka parry parse party pasta paste pasty patch patio pause
peace peach pearl pecan pedal penal pence penne penny peony perch peril perky pesky pesto petal
petty phase phone photo piano picky piece piety pilot pinch pinto pious piper pique pitch pithy
pivot pixel pixie pizza place plaid plain plait plane plank plant plate plaza plead pleat pluck
plume plump plush point poise poker polar polka poppy porch poser posit posse pouch pound power
prank prate prawn preen press price pride prime print prior prism prize probe prone prong proof
prose proud prove prowl proxy prune psalm pulse punch pupil puppy puree purse quack quail quake
qualm quart quash queen query quest queue quick quiet quill quilt quirk quite quota quote rabbi
racer radar radii radio rainy raise rally ramen ranch range rapid rarer raspy ratio raven rayon
razor reach react reads ready realm rearm rebar rebel rebus rebut recap recur redid reedy refer
refit regal rehab reign relax relay relic remit remix renal renew repay repel reply rerun reset
resin retie retro retry reuse revel revue rhino rhyme rider rides ridge rifle right rigid rigor
rinse ripen riper risen riser rises rival river rivet roach roast robin robot rocky rodeo rogue
roman roomy roost rosin rotor rouge rough round rouse route rowdy rower royal ruddy ruder rugby
ruler rumba rumor rural rusty saber sable sadly safer saint salad sally salon salsa salty salve
salvo samba sandy saner sassy satin satyr sauce sauna saute saver savor savvy scald scale scalp
scaly scamp scant scare scarf scary scene scent scion scoff scold scone scoop scoot scope score
scorn scour scout scowl scram scrap screw scrub scuba sedan sedge seedy seeks segue seize sells
sends sense sepia serge serif serum serve setup seven sever sewer shack shade shady shaft shake
shaky shale shall shame shape shard share shark sharp shave shawl sheaf shear sheen sheep sheer
sheet shelf shell shift shine shiny shire shirt shoal shock shone shook shoot shore shorn short
shout shove shown shred shrew shrub shrug sidle siege sieve sight sigma silky silly since sinew
singe sings sinus siren sisal sitar sixth sixty skate skein skier skill skirt skull slack slain
slake slang slant slash slate sleek sleep sleet slept slice slick slide slime sling sloop slope
slosh sloth slump slung slush small smart smash smear smell smelt smile smirk smite smith smock
smoke smote snack snail snake snare snarl sneak sneer snide sniff snipe snoop snore snort snout
snowy sober soggy solar solid solve sonar sonic sooty sorer sorry sound south sower space spade
spare spark spasm spate spawn speak spear speck speed spell spend spent spice spicy spied spiel
spike spill spilt spine spire spite splat split spoil spoke spoof spool spoon spore sport spout
sprat spray spree sprig spurn spurt squad squat squid stack staff stage staid stain stair stake
stale stalk stall stamp stand stank stare stark start stash state stave stead steak steal steam
steed steel steep steer stein stern stick stiff stile still stilt sting stink stint stock stoic
stoke stole stomp stone stony stood stool stoop store stork storm story stout stove strap straw
stray strep strew strip strum strut stuck study stuff stump stung stunt style suave suede sugar
suite sulky sunny super surer surge surly sushi swami swamp swarm swear sweat sweep sweet swell
swept swift swine swing swirl swoon swoop sword swore sworn syrup tabby table taboo tacit taken
taker takes tally talon tamer tango tangy taper tapir tardy tarot tarry taste tasty taunt tawny
teach teary tease teddy teeny teeth tells tempo tempt tenet tenor tense tenth tepee tepid terra
terse testy thank their theme there these theta thick thief thigh thing think third thorn those
three threw throb throw thumb thyme tiara tibia tidal tiger tight tilde timer timid tinge tipsy
titan tithe title toast today token tonal toner tonic tooth topaz topic torch torso torte total
totem touch tough towel tower toxic toxin trace track tract trade trail train trait tramp trash
trawl tread treat trend tress triad trial tribe trice trick trill tripe trite troll troop trope
trout trove truce truck truer truly trunk truss trust truth tryst tuber tulip tuner tunic turbo
tutor twang tweak tweed tweet twice twine twirl twist udder ultra umber uncle uncut under undid
undue unfit unify union unite unity unlit unmet unset untie until upend upper upset urban usage
usher usual usurp utter vague valet valid valor value valve vapid vapor vault vegan venom venue
verge verse verve vicar video vigil vigor villa vinyl viola viper viral virus visit visor vista
vital vivid vixen vocal vodka vogue voice voter vouch vowel wacky wader wafer wager wagon waist
waive waken wakes waltz wares waste watch water waver wears weary weave wedge weedy weeps weigh
weird whack whale wharf wheat wheel whelp where which whiff while whine whirl whisk white whole
whose widen wider widow width wield wince winch windy wiser wispy witch witty wives woken woman
women woody wordy world worry worse worst worth would wound woven wrath wreak wreck wrest wring
wrist write wrong wrote wrung xenon yacht yearn yeast yield yodel young yours youth zebra zesty
zonal aboard abroad absent accent across action active actual admire adrift advice aerate aerial
afford afloat afraid agenda airier alerts allege allied allure almond almost alpine always amends
amoral amount ampere anchor animal anoint answer anthem antler anyone apiece appeal appear arcade
ardent aright arisen armada around arrant arrest arrive artery artist ascend ascent ashore aslant
asleep aspect aspire assail assent assert assess assign assist assort assure astern astray astute
attach attain attend attest attire attune august author autumn avatar avenue awhile banana bandit
banner barely barrel barren barter basalt basket batter battle beacon beaten beauty became become
beetle before behave behind belief belong beside better beyond bitter blonde bonnet border bottle
breath breeze bridge bright broken bronze bucket butter button camera candle canine cannot canvas
canyon carafe carbon career caress carpet carrot casino castle casual caught cavern cellar cement
center cereal chance change charge cheese cherry choice choose chorus cinema circle citrus clever
client closet coarse coffee collar common copper corner cosmos cotton course cousin crater crayon
crease create credit crisis damage dancer danger darken dealer dearer dearth debate decade deceit
decent decide decree deduce deepen defeat defect defend define degree delete delude demand demise
demure denial denote dental depart depend depose deride derive desert design desire detail detain
detect detest detour device devote dinner direct divide divine doctor dollar domain donate donkey
double dragon drawer dreamt dreary driest driven during earner earthy easier easily eatery edible
editor eerier effect effort eighty either elapse eldest eleven elicit embers emblem emerge empire
enable enamel encase encore endear endure energy engage engine enigma enlist enough enrage enrich
ensign ensure entail entice entire entity entree equate eraser errand errant errata escape escort
estate esteem ethnic evenly excess excite expect expert expose extend extent fabric falcon fallen
family famous farmer fasten faster father fellow female fiddle fierce figure finale finest finger
finish flavor fleece flower forest forget formal former fossil foster freeze friend frozen future
galaxy gallop garage garden garlic gather genius gentle ginger glance global goblet golden gospel
gotten grease ground growth guitar hammer handle happen harbor hardly hasten health hearth hearty
heater heaven height helmet herald hereto hermit heroes heroic hidden hollow honest hornet horror
hunger icicle ignite ignore immune impact impose income indeed indigo infant inform inhale inland
inmate innate inning inroad insect insert inside insist intact intend intent intern intone invent
invest invite iodine ironic island isobar itself jacket jester jovial jungle junior karate kennel
kernel kettle kitten ladder lagoon lately latent latest latter launch lawyer leader league leaner
leaven leaves legacy legend length lessen lesser lesson lethal letter likely linear linger liquid
listen litter little lively lizard loathe locale locate lonely longer loosen lotion louder lovely
lowest luster magnet mainly manage manner marble margin marina marine market maroon master matter
mature meadow meager meaner medium mellow melody member memory menace mental mentor merely meteor
method middle minnow minute mirror mitten modern modest molten moment monkey morale morsel mortal
mosaic mostly mother motion motive muscle museum mutual myself napkin narrow nation native nature
nearby nearer nearly neater neatly nectar needle nephew nestle nettle neural nicest nickel nimble
ninety nobody noodle normal notice notion novice number object oblige obsess obtain occupy octane
octave oddest office oldest omelet online onward opener oppose option oracle orange orator orchid
orient origin ornate osprey outlet output outset oxygen oyster palace parade pardon parent parrot
pastel pastor pastry patent patina patrol patron peanut pebble pencil people pepper period permit
person pester petite petrol phrase picnic pierce piglet pillow pirate plaint planet plasma player
please pledge plenty pocket poetry police policy polish polite portal poster potato potent potion
powder praise prefer preset pretty priest prince prison profit proper public puddle puppet purple
pursue puzzle quaint quarry quartz rabbit radish raisin random ransom rarely rarest rarity rascal
rather ration rattle ravine reader really reason reborn recall recede recent recess recipe recite
record redeem reduce refill refine reform refuse regain regard regime region regret reheat relate
relent reload remain remake remark remedy remind remote remove render renege rental reopen repair
repast repeal repeat repent report repose reread resale rescue reseal resell resent reside resist
resort result resume retail retain retake retell retest retina retire retort return reveal revere
review revise revive reward rhythm ribbon riddle ripest ritual robust rocket rodent rosier roster
rotate rotten rubber rudest rustic sacred sadden sadder saddle safari safest safety sailor salami
salary saline salmon saloon salute sample sandal sanest sanity sateen satire saucer savant scarab
scarce scenic scheme school scrape scream screen script scroll sealer seaman search season second
secret sector secure sedate seesaw seethe seldom select seller senate sender senior sentry sequel
serene serial series sermon sesame setter settle severe shadow shiver should shrimp shrine sienna
sierra siesta signal silent silver simile simple singer single sinner sister sitter skater sleepy
sleeve slider slogan smooth sneeze snooze soccer social soften soiree solace solemn sonata sonnet
sooner soothe sorbet sorest sorrel sorrow source speech sphere spider spinal spiral spirit splash
spoken sponge sprain spread spring sprint sprite sprout spruce square stable stanza staple starch
starry static statue steady steely stench stereo stigma stolen strain strait strand strata streak
stream street stress strewn strict stride strife strike string stripe strive strode stroke stroll
strong studio subtle sudden summer summit sundae sunset superb supper supply surely surest survey
switch symbol system tablet tackle tailor talent talker taller tamest tamper tandem tangle target
tarpon tartan tartar tassel taster tattoo tavern teapot teaser teeter teethe temper temple tenant
tender tendon tennis tenser tenure terror tester tether theirs theory thesis thirst thirty though
thread threat thrill throat throne thrown ticket timber tinder tinsel tiptoe tirade tissue toffee
tomato tongue toward trader trance travel treaty treble tremor trench triple trophy truant truest
tundra tunnel turkey turtle twelve twenty unable uneasy uneven unfair unique unison unless unlock
unreal unrest unseat unseen unsure untold update uphill uproar upside urgent useful utmost utopia
vacant valley vanish velvet vendor veneer verbal versus vessel victor violin virtue vision visual
volume voyage waiter wallet walnut wander warmth wealth weapon weasel weaver weight widest wiener
willow window winner winter wintry wisdom wisest within wizard wonder wooden worker worthy wreath
writer yellow yonder zenith zephyr absence account achieve acreage acrobat adamant address advance
aerosol against ageless ailment aimless airless airline alerter already amateur amenity amnesia
anagram ancient android angrier annoyed another antenna antique anytime appease apricot aquatic
arrears arsenal arsenic article artisan artiste artless ascetic aspirin assault athlete attempt
attract austere average avocado awesome balance balloon bandana baronet battery bearing beastly
because bedtime beeline believe beneath benefit besides between bicycle biscuit blanket brother
cabinet captain caramel careful cartoon catered central century certain channel chapter chariot
charity chicken citadel citizen classic cleaner cleanse clearer climate clothes coastal coaster
collect college comfort command company compass complex concert connect consent console contain
content contest control convert correct costume cottage council counter country courage creator
crystal culture current curtain cushion custard dearest decimal declare deepest defense delight
deliver density dentist deposit descend descent deserve despair despite dessert destiny develop
diamond digital discuss disease distant dolphin dormant dreamer dresser durable dynasty earlier
earnest earring earthen easiest eastern eclipse economy edition educate eeriest elastic elation
elderly elegant element elevate ellipse emanate embrace emerald eminent emotion emperor empress
emulate endemic endless endorse enlarge ensnare entente entitle entreat episode epistle erasure
erosion erratic erudite essence eternal ethical evening evident exactly example explore express
extreme factory fantasy fashion fastest feather feature federal fertile fiction fifteen finance
fitness foreign forever formula fortune forward freedom gallery garment general genuine gesture
glacier glisten glitter gorilla gradual granite gravity greater greener habitat hairnet harmony
harness harvest healthy hearing hearten heretic heroine history holiday honesty horizon however
hundred iceberg idolize illegal imagine imitate immense impress improve include inertia inherit
initial inkling inkwell insight inspect inspire install instant instead integer intense interim
ironies isolate italics iterate jasmine jealous journey justice kestrel kingdom kitchen lantern
largest lasagna lateral lattice leanest learner leather lecture leisure lenient leopard lettuce
liberal liberty library license lineage lioness literal lobster machine maestro manatee mansion
mariner martini massive matinee meander meanest measles measure medical meeting mention message
migrate million mineral miracle mission mistake mixture modesty monitor monster morning musical
mustard mystery narrate natural nearest neatest neither nervous network neutral nominee nostril
notable nothing nowhere nuclear nursery oatmeal observe obvious octagon octopus odyssey officer
oneness ongoing operate opinion oration orchard oregano organic ostrich outcome outdoor outline
outside overall overeat oversee painter palette panacea pancake panther parasol parsley partner
passage passion pasture patient pattern pelican penance pendant penguin pennant percent perfect
perhaps persist persona phantom pianist picture pioneer plaster plastic plateau platter popcorn
popular portion potable pottery prairie precise predate preface premier premise prepare presage
present preside pretend pretzel prevent primate printer private problem proceed process produce
product program project promise prosper protect protein protest provide pumpkin purpose pyramid
quality quarter quartet radiant radiate railway rainbow rapport ravioli reactor readier realist
reality realize receipt receive recital recover reenact reenter referee reflect refresh regatta
regular relapse relearn release relieve remnant remorse renewal replace replete reptile request
require reserve resolve respect respite respond restart restate restore reteach retiree retrace
retread retreat reunion reunite revenue reverie reverse risotto roaster romance rooster rosette
routine saltier salvage sampler sapling sardine satiate satisfy sausage scarlet scatter scenery
science scooter seabird seafood sealant seaport seasick seaside seaweed section segment seminar
senator serious serpent servant service session settler seventh several shatter shelter sheriff
shorten silence similar sincere sixteen sleeper slender smarter smitten society soldier someone
soprano spaniel sparkle spatter speaker special species spinach stadium stagger stamina standee
stapler starlet starlit starter stately station stature stealth steamer steeple stellar stencil
sterile sterner steward stirrup stomach storage strange stratum stretch striate student subject
succeed success suggest sunrise support suppose supreme surface surgeon survive suspect sustain
sweater sweeten sweeter tabloid tadpole tangent tannery tantrum tapioca tarnish tastier teacher
tearoom tedious teenage tempest tenable tendril tensest tensile tension termite terrace terrain
terrier tersest testate texture theater thermal thimble thirsty thistle thought thunder tighten
titanic toaster toenail tonight topsoil tornado torrent tourist tractor traffic tragedy trailer
trainer traitor transit trapeze treacle treason treetop trellis tremble trestle tribute trident
trinket triumph trolley trouble truffle trumpet tsunami tuition twinkle typical unaware unicorn
uniform unknown unusual upstart useless utensil utility vaccine vampire vanilla variety various
vehicle venture veranda verdict version veteran vibrant victory village vintage visible visitor
vitamin volcano warrior weather website wedding weekend welcome western whereas whisper whistle
without witness worried wrestle wrinkle written aardvark absolute accurate airplane alienate
alphabet altitude ancestor anecdote antelope anywhere appetite arrested artistic assassin assessor
asteroid attitude aviation backpack baritone baseline birthday blizzard bracelet breakage business
calendar cardinal careless carousel ceremony champion children cinnamon clarinet complete consider
constant creation creative creature crescent criteria daffodil darkness daughter daydream deadline
decorate dedicate delicate describe designer detonate dialogue dinosaur disaster discover distance
distress doorstep earliest earphone easement eighteen election electric elegance elements elephant
elevator eloquent emigrate emissary engineer enormous entirety entrance envelope equation escalate
espresso estimate eternity ethereal evidence exercise familiar farewell fearless festival firework
flamingo fountain generate generous gentlest gorgeous graceful grandest greatest handsome hedgehog
hesitate homeless hospital humanity identity illusion increase indicate industry inherent initiate
innocent instance interest interior internal internet intimate irritate isolated kangaroo keyboard
kindness landmark language laughter lavender learners lemonade listener literate location magazine
magnetic marathon marinate material meantime medicine merchant midnight minister moderate molecule
mountain mushroom national navigate neatness negative nineteen nocturne nonsense northern notebook
nutrient obsolete operetta opposite ordinary original ornament ornately overseas painless paradise
parallel password patience peaceful personal pinecone platinum pleasant pleasure portrait position
positive possible practice precious presence princess priority probable progress property question
railroad rational reaction reassert reassess reassure recreate regional register relation relative
reliable remedial remember renegade renovate reporter research resident resonate resource response
restless restrain retailer reticent retrieve reversal rosemary sandwich sapphire scenario schedule
scissors seahorse seashell seashore seasonal seasoned sedative selfless sensible sentence sentient
sentinel separate serenade serenity sergeant shepherd shoulder sideline simplest sinister situated
skeleton sleepier slowness smallest snowball softness solitary solution somebody southern splendid
splendor squirrel standard starfish starling steadier steepest sterling sternest straight stranger
strategy streamer strength stressed stretchy sunshine surprise sweetest symphony tactless tapestry
teammate teaspoon teenager terminal terrible thirteen thousand timeless tireless together tolerate
tomorrow tortilla tortoise transept traveler treasure treatise trespass triangle tropical twilight
ultimate umbrella universe vacation valuable vertical vineyard whatever wildlife windmill wireless
woodland yearbook yourself adventure afternoon agreement alligator alternate apartment assistant
astronaut attention attentive avalanche beautiful breakfast brilliant butterfly candidate carpenter
celebrate character chocolate cleverest container crossword dandelion dangerous desperate detective
determine different direction dragonfly education elaborate elevation eliminate emotional endearing
entertain essential establish evergreen excellent fantastic fireplace furniture generator gentleman
happiness honeymoon horseshoe hurricane imaginary important incessant insistent intention interface
interlace interlude invention itinerant knowledge labyrinth landscape lightning limestone loneliest
marmalade meteorite moonlight narrative necessary nevermore newspaper nostalgia operation orchestra
orientate paperback passenger peninsula permanent pineapple porcupine president raspberry reinstate
reiterate represent resilient resistant satellite saxophone scientist secretary sensation senseless
sensitive sentiment seventeen shoreline signature situation snowflake solitaire something sometimes
spaghetti staircase starlight statement storeroom stressing sunflower tangerine telephone telescope
temperate territory testament tradition translate treatment turquoise universal valentine vegetable
waterfall wonderful yesterday accelerate appreciate apprentice assessment atmosphere attendance
automobile basketball blackboard brainstorm chandelier collection confidence creativity delightful
dictionary earthquake effortless elementary enterprise enthusiasm everything experience friendship
generation gingersnap greenhouse helicopter impossible incredible ingredient instrument interested
invitation laboratory lighthouse literature microscope mysterious persistent playground population
presidents relentless remarkable resistance restaurant rhinoceros silhouette silverware skyscraper
stationery strawberry streetcars sweetheart tambourine technology television tenderness trampoline
typewriter understand underwater university vocabulary watermelon wilderness woodpecker anniversary
appointment candlestick caterpillar celebration combination comfortable competition countryside
destination electricity engineering entertainer environment furthermore gingerbread grandmother
grasshopper handwriting hummingbird imagination independent information inspiration intelligent
interesting magnificent marketplace marshmallow masterpiece nightingale observatory opportunity
performance personality photography planetarium possibility preparation rattlesnake serendipity
spectacular streetlight temperature thermometer thunderbolt traditional translation underground
architecture breathtaking championship cheeseburger civilization conversation encyclopedia
headquarters hippopotamus illustration intelligence intermission introduction kaleidoscope
neighborhood nevertheless organization presentation refrigerator relationship satisfaction
sleepingbags thunderstorm wholehearted accommodation advertisement approximately communication
concentration consideration constellation determination encouragement entertainment extraordinary
international investigation mediterranean opportunities revolutionary rollercoaster sophisticated
spinningwheel treasurechest understanding accomplishment administration characteristic
congratulation identification interpretation recommendation representative responsibility
transformation transportation congratulations crosswordpuzzle extracurricular instrumentalist
personification procrastination straightforward

50: Plurals and other endings
ads acts adds ages aids ails aims airs ales ants apes apps arcs arks arms arts asks awed awes axes
bags bans bars bats bays beds bees begs bibs bins bits boas bobs bogs boos bots bows boys bras buds
bugs buns cabs cans caps cars cats cobs cods cogs cons coos cots cows cubs cues cups cuts dabs dads
dams days dens died dies dims dips dogs dots duds duos dyes ears eels eggs egos elks elms emus ends
eons eras errs eves ewes eyes fads fans fats fees fens fibs figs fins firs fits foes furs gags gals
gaps gels gems gigs gins gnus gods gums guns guts guys gyms hags hams hats hems hens hips hits hoed
hoes hogs hops hubs hues hugs hums huts ices imps inns ions irks jabs jams jars jaws jays jets jigs
jobs jogs jots joys jugs kegs keys kids kits labs lads lags laps laws legs lids lied lies lips logs
lops lots maps mars mats mews moms moos mops mows mugs nabs nags naps nets nibs nips nods nuns nuts
oafs oaks oars oats odes oils orbs ores owed owes owls pads pals pans pats paws peas pegs pens pets
pews pies pigs pins pits pods pops pots pros pubs puns pups rags rams raps rats rays reds revs ribs
rigs rims rips robs rods rots rows rubs rued rues rugs rums runs ruts ryes sacs sags saps saws seas
sets sews sins sips skis sobs sons sops sows spas subs sued sues sums suns sups tabs tags tans taps
teas tees tens ties tins tips toes tons tops tots tows toys tubs tugs urns used uses vans vats vets
vied vies vows wags wars ways webs wigs wits woes woks woos yaks yams yews zaps zips zoos abets
ached aches acids acres added aides ailed aloes altos areas arias ashes asked atoms aunts auras
autos awing axles babes backs bails baits baked bakes bales balls balms bands banks bards bared
bares barns based bases basks baths beads beaks beams beans bears beats beers beets bells belts
bends bikes bills birds bites blobs blocs blogs blots blows blurs boars boats boils bolts bonds
bones booed books boons boots bored bores bouts bowed bowls boxes brags brats brews brims brows
bulbs bulls bumps burns buses cafes cages cakes calls calms camps canes capes cards cared cares
carts cases casks casts caves ceded cedes cells cents chats chefs chews chins chips chops cited
cites clams clans claps claws clips clods clogs clubs clues coals coats codes coils coins colas
colts combs cones cooed cooks cools coped copes cords cores corks costs coves crabs crams crews
cribs cried cries crops crows cubes cults cured cures curls dales dames dared dares darts dated
dates deans debts decks deeds delis dells demos dents desks dials diced dices diets dimes dined
dines discs divas dived dives docks dodos doled doles dolls domes doors doses doted dotes doves
dozed dozes drags draws dried dries drips drops drums ducks dudes duels duets dukes dumps dunes
duped dupes dusts dying earls earns eased eases edges edits emits epics erred exams exits faced
faces facts faded fades fails fairs faked fakes falls fangs fares farms fasts fates fawns fears
feats ferns fifes filed files fills films fired fires fixed fixes flags flaps flaws flies flips
flits floes flops flows flues foals foams foils folds folks fonts foods fools fords forms forts
foxes freed frees frets frogs fuels fumed fumes funds fused fuses gains galas gales games gangs
gaped gapes gases gasps gates gazed gazes gears genes gifts gills girls glens glows glued glues
gnats gnaws goads goals goats gongs gowns grabs grids grins grips gulfs gulls gulps gurus gusts
hails halls halos halts hands hares harms harps hated hates hauls hawks heads heals heaps heats
heeds heels heirs helms helps herbs herds hiked hikes hills hints hired hires hives holes homes
honed hones hoods hooks hoops hoots hoped hopes horns hosts hours howls hunts hurls hymns icons
ideas idled idles idols iotas irked irons isles items ivies jails jeeps jeers jests joins joked
jokes jolts jumps keels kicks kilns kilos kilts kinds kings kites kiwis knees knits knobs knots
laced laces lacks lairs lakes lambs lamps lands lanes larks lasts lawns leans leaps leeks leers
liars licks lifts liked likes limbs limes limps lined lines links lions lists lived lives loads
loans lobes locks lodes lofts logos longs looks looms loons loops loots lords loved loves lulls
lured lures lurks lutes lyres maids mails males malls manes mares marks masks masts mates mazes
meals meats melds melts memos mends menus mesas mewed miles milks mills mimes minds mined mines
mints mists mites mitts mixed mixes moans moats mocks modes molds moles monks moods mooed moons
moors mopes moths moved moves mowed mules muses muted mutes myths nails named names nears necks
needs nests newts nodes nooks norms noses noted notes nouns oaths obeys oboes odors ogled ogles
ogres omens omits oozed oozes opals opens orcas ousts ovals ovens owing paced paces packs pacts
pages pails pains pairs paled pales panes pants pared pares parks parts paths paved paves pawns
peaks peals pears pecks peeks peels peeps peers pelts perks pests picks piers pikes piles pills
pines pints pipes plans plays pleas plods plots ploys plugs plums poems poets poked pokes poles
polls ponds pools pores ports posed poses posts pours pouts prays pried pries prods props pulls
pumas pumps purrs raced races racks rafts raged rages raids rails rains raked rakes ramps ranks
rants rated rates raved raves razed razes reaps rears reeds reefs reels reins rents rests rinds
rings rinks riots risks rites roads roams roars robes rocks roles rolls romps roofs rooms roots
ropes roses roved roves rowed ruing ruins ruled rules runes rungs rusts sacks sagas sages sails
sales salts sands sated sates saved saves scans scars seals seams sears seats sects seeds seems
seeps seers serfs sewed sheds shins ships shoes shops shots shows sides sifts sighs signs silks
sills silos sinks sites sizes skids skied skies skims skips skits slabs slams slaps sleds slips
slots slugs snags snaps snips snobs snows soaks soaps soars socks sodas sofas soils soles solos
songs sores sorts souls soups sowed spans spars spies spots spurs stags stars stays stems steps
stews sties stirs stops stubs studs stuns suing suits surfs swans swaps swats sways tacos tails
tales talks tamed tames tanks taped tapes tarts tasks taxed taxes teams tears teens tends tents
terms terns tests thaws ticks tides tiers tiles tilts timed times tints tired tires toads togas
toils tolls tombs tomes tones tools toots toted totes tours touts towed towns traps trays trees
treks tried tries trims trios trips trots tubas tubes tucks tunas tunes turns tutus twigs twins
types units urged urges users using vanes vases veers veils veins vents verbs vests vexed vexes
vials vices views vines visas vises volts voted votes vowed vying waded wades wafts wages wails
waits walks walls wands waned wanes wants wards warms warns warps warts wasps waved waves waxed
waxes weans weeds weeks welds wells whims wilts winds wines wings winks wiped wipes wires woods
wooed words works worms wraps wrens yanks yards yarns yawns years yells yelps yetis yokes yolks
zeros zones zooms abated abates abbeys abused abuses aching acorns actors adages adapts adding
admits adored adores adorns adults agents agreed agrees ailing aisles alarms albums alibis aliens
aligns alleys allows alloys altars alters amazed amazes ambled ambles amused amuses angels angers
angles ankles annoys anodes anvils aortas apples aprons arches arenas argued argues aromas arrays
arrows asking assets asters atolls atoned atones attics averts avoids awaits awards babies backed
badges bagels bailed baited bakers baking banjos banned barges baring barons basing basins basked
basted bastes batons beards beasts begged berets births blades blamed blames blared blares blasts
blazed blazes bleats blends blinks blocks blooms boards boasts bobbed bodies boiled booing boring
bosses bowing braced braces braids brains braked brakes brands brewed bricks brides broils brooks
brooms bumped buried buries burned bushes cabins cables cadets called calmed camels cameos camped
canals canoes capers capped caring carved carves ceased ceases cedars ceding cellos chains chairs
chants charms charts chased chases cheats checks cheers chests chewed chided chides chills chimed
chimes chords chores cigars cities citing claims clasps cleans clears cliffs climbs cloaks clocks
clones closed closes clouds cloves clowns coasts coaxed coaxes coiled colors combed comets comics
conned cooing cooked cooled copied copies coping corals counts covers cranes crates craved craves
crawls creams creeds creeks crests crimes crowns crumbs crusts crying curing curled cursed curses
curved curves dabbed danced dances daring darted dashed dashes dating delays deltas demons denied
denies dented depots dialed dicing dimmed diners dining dipped dishes divers diving docked doling
donors doting dotted doubts dozing drafts drains draped drapes dreads dreams drifts drills drinks
drives drones drools drying dumped duping dusted duties eagles earned easels easing eaters edicts
edited egrets ejects elated elates elbows elders elects elites eloped elopes eluded eludes emails
emoted emotes enacts enjoys ensued ensues enters envied envies equals erased erases erects eroded
erodes erring errors erupts essays evaded evades events evoked evokes exerts exiled exiles exists
exited extras fables facing fading failed faints faking fanned farmed fasted feared feasts fences
fibbed fields fiends fights filing filled filmed firing fished fishes fitted fixing flakes flames
flares flasks fleets floats floods floors flowed flutes foiled folded forced forces forged forges
formed framed frames frowns fruits fueled fuming funded fusing gagged gained gaping gasped gazing
genies genres ghosts giants glades glared glares gleams gleans glided glides globes gloves glowed
gluing gnawed gnomes goaded graced graces graded grades grains grants grapes graphs grasps grated
grates graves grazed grazes greets grills groans groves growls guards guests guides gulped habits
hailed halted handed harmed hating hauled havens headed healed heaped hearts heated hedges heeded
helped hemmed herded herons hiking hinges hinted hiring hissed hisses hoards hoeing hoists honing
honors hooked hooted hoping hopped horses hosted hotels hounds houses hovers howled hugged hummed
hunted hurled hushed hushes ideals idioms idling igloos images inches inlets irises irking ironed
islets issued issues jabbed jammed jeered jested jewels jogged joined joking jolted jotted judges
juices jumped juries kicked kissed kisses knocks labels lacing lacked ladies lagged lances landed
lapped lapsed lapses lasers lasted laughs layers leaned leaped learns leased leases ledges leered
lemons lemurs lenses levels levers licked lifted lights liking lilies limits limped linens liners
lining linked listed living llamas loaded locked lodged lodges logged longed looked loomed looped
looted lopped losers losses lovers loving lowers lulled luring lurked mailed makers manors maples
marked marred mashed mashes masked medals melded melons melted mended merged merges merits metals
meters mewing milked minded miners mining misers missed misses mixing moaned mocked models molded
months mooing moping mopped morals motels motors mounds mounts mourns mouths movies moving mowing
murals muting nabbed nagged nailed naming napped navies neared needed nerves netted nieces nights
nipped nodded noises nomads noting novels nudged nudges nurses obeyed oceans offers ogling olives
onions onsets oozing opened operas orated orates orbits orders organs otters ounces ousted owners
pacing packed padded paints paired paling pandas panels panted papers paring parked parsed parses
parted passed passes pasted pastes patted paused pauses paving pealed pearls pecked pedals peeked
peeled peeped peered pelted petals petted phases photos pianos picked pieces pilots pinned pizzas
places plains planes planks plants plates played plazas pleads plucks points poking ponies popped
posing posted poured pouted prayed preens primed primes prints prizes probed probes proved proves
pruned prunes prying pulled pumped pupils purred purses pushed pushes quacks quails queens quests
quilts quotas quoted quotes racers racing radars radios raging raided rained raised raises raking
ranges ranked ranted rapped rating ratios ravens raving razing reacts realms reaped reared reeled
refers reigns reined relays relics relied relies renews rented repels rested reused reuses revved
rhymed rhymes riders ridges rifles rinsed rinses rioted ripped risked rivals rivers roamed roared
roasts robbed robins robots rodeos rolled romped roosts rotors rotted roused rouses routes roving
rowing rubbed ruined ruling rushed rushes rusted sagged sailed saints salads salons sanded sapped
sating sauces saunas saving savors scalds scales scared scares scenes scents scolds scones scoops
scoots scored scores scorns scours scouts sealed seared seated sedans seemed seeped seized seizes
sensed senses served serves severs sewing shades shaped shapes shared shares sharks shaved shaves
shears sheets shells shifts shirts shoots shores shouts shoved shoves sifted sighed sights signed
sipped sirens skated skates skiing skirts skulls slants slates sliced slices slopes sloths smears
smells smiled smiles smoked smokes snacks snails snakes snares sneers snored snores snorts snowed
soaked soaped soared solved solves sopped sorted sounds sowing spaces spades spared spares sparks
spears spells spices spikes spills spines spires spoils spoons spores sports spouts sprays sprees
stacks stages stains stairs stakes stalls stamps stands stared stares starts stated states stayed
steaks steams steeds steeps steers stewed sticks stings stoked stokes stomps stones stools stoops
stores storms stoves straps straws styles suited suites supped surfed surged surges swayed swords
tables tagged talked taming tanned tapers taping tapped tasted tastes taunts taxing teased teases
tempts tended tenets tenors tested thanks thawed themes things thorns ticked tigers tilted timers
timing tinted tipped tiring titles toasts toiled tokens tooted topics topped torsos tossed tosses
totals totems toting toured touted towels towers towing traced traces tracks traded trades trails
trains traits treats trends trials tribes tricks trolls trucks trunks trusts truths trying tucked
tugged tulips turned tutors twists uncles unions united unites untied unties urging valets valued
values valves varied varies veered vented verses vexing videos viewed villas violas visits vistas
voices voters voting vowels vowing wading wafted wagged wagons wailed waists waited walked waning
wanted warmed warned warped washed washes wasted wastes waters waving waxing weaned weighs welded
whales wheels whined whines wields wilted winked wiping wished wishes wooing worked worlds wrests
wrists yachts yanked yawned yearns yelled yelped yields zapped zebras zipped zoomed abating abetted
abusing accents adapted admired admires adoring adorned agendas alarmed alerted aligned allowed
almonds altered amassed amasses amazing ambling amended amusing anchors angered animals anthems
antlers arcades arguing armadas arrests arrived arrives artists ascends assents asserts assists
assured assures atlases atoning attends attests authors avenues averted avoided awaited awarded
backing bailing baiting bananas bandits banners banning barrels baskets basking basting beaches
beacons beetles begging belongs benches berries blaming blaring blasted blazing bleated blended
blessed blesses blinked blocked bloomed blotted blurred blushed blushes boarded boasted bobbing
boiling bonnets borders bottles bracing bragged braided braking branded breezes brewing bridges
broiled brushed brushes buckets bumping burning burying buttons calling calming cameras camping
candies candles canyons capping careers carpets carried carries carrots carving castles caverns
ceasing cellars centers cereals chanted charmed charted chasing chatted cheated checked cheered
chewing chiding chilled chiming chipped chopped cinemas circles claimed clapped clasped cleaned
cleared clients climbed clipped clogged closets closing coasted coaxing coiling collars colored
combing conning cooking cooling copying corners counted covered crammed crashed crashes craters
craving crawled crayons creamed creased creases created creates crossed crosses curling cursing
curving dabbing dairies daisies dancers dancing darting dashing dealers debates decades decided
decides defends degrees delayed deleted deletes denting denying deserts desired desires detests
dialing diaries dimming dinners dipping ditches docking doctors dollars donkeys dotting doubted
drafted dragged dragons drained draping drawers dreaded dressed dresses drifted drilled dripped
drooled dropped dumping dusting earning editing editors ejected elating elected eloping eluding
emblems emitted emoting empires enacted endears enemies engines enigmas enjoyed enlists ensuing
entered enticed entices entrees entries envying equaled erasers erasing erected eroding errands
erupted escaped escapes estates esteems evading evoking exerted exiling existed exiting failing
fainted fairies falcons fanning farmers farming fasting fathers fearing ferries fetched fetches
fibbing fiddles filling filming fingers fishing fitting flapped flashed flashes flipped flitted
floated flooded flopped flowers flowing foiling folding forcing forests forging forming framing
freeing fretted friends frowned fueling funding gagging gaining garages gardens gasping glaring
gleamed gleaned gliding glowing gnawing goading goblets grabbed gracing grading granted grasped
grating grazing greased greases greeted grilled grinned gripped groaned growled guarded guessed
guesses guitars gulping hailing halting hammers handing harbors harming hatched hatches hauling
heading healing heaping heaters heating heeding helmets helping hemming herding hermits hinting
hissing hoarded hoisted honored hooking hooting hopping hornets hosting hovered howling hugging
humming hunting hurling hurried hurries hushing inhaled inhales insects inserts insists invents
ironing islands issuing jabbing jackets jamming jeering jesters jesting jogging joining jolting
jotting jumping jungles kennels kernels kettles kicking kissing kittens knitted knocked labeled
lacking ladders lagging lagoons landing lapping lapsing lasting laughed leaders leaning leaping
learned leasing leering legends lessens lessons letters licking lifting limited limping linking
listens listing lizards loading loathed loathes locking lodging logging longing looking looming
looping loosens looting lopping lowered lulling lurking magnets mailing marched marches marinas
markets marking married marries marring marshes mashing masking matched matches meadows melding
melting menaces mending merging merited meteors milking minding minutes mirrors missing mittens
moaning mocking molding moments monkeys mopping mothers mounted mourned museums nabbing nagging
nailing napkins napping nations natures nearing needing needles nestled nestles netting nickels
nipping nodding noodles nudging numbers obeying offered omitted opening oracles oranges orating
orators orbited orchids ordered ousting oysters packing padding painted pairing palaces panting
parades parents parking parrots parsing parties parting passing pastels pasting pastors patting
pausing peaches pealing peanuts pebbles pecking peeking peeling peeping peering pelting pencils
peppers perched perches persons pesters petting picking piglets pillows pinning pirates planets
planned planted players playing pleaded pleased pleases plodded plotted plucked plugged pockets
pointed popping posters posting potions pouring pouting praised praises praying preened pressed
presses priming princes printed probing prodded proving pruning puddles pulling pumping puppets
purring pushing puzzles quacked quoting rabbits raiding raining raising raisins ranches ranking
ranting rapping rattled rattles reached reaches reacted readers reaping rearing reasons recipes
records reeling reigned reining related relates relaxed relaxes relayed relents relying remains
reminds renewed renting repairs repeats replied replies resents resided resides resists resting
retains retinas retired retires reusing revered reveres revving rhyming ribbons riddles rinsing
rioting ripping risking roaming roaring roasted robbing rockets rolling romping roosted rosters
rotting rousing rubbing ruining rushing rusting saddles sagging sailing sailors salutes sandals
sanding sapping satires saucers savored scalded scanned scaring scarred schools scolded scooped
scooted scoring scorned scoured scouted scraped scrapes screens sealing searing seasons seating
secrets seeming seeping seethed seethes seizing selects senates seniors sensing serving setters
settled settles severed shadows shaping sharing shaving sheared shifted shipped shopped shouted
shoving sifting sighing signing sipping sisters skaters skating skidded skimmed skipped slammed
slanted slapped sleeves slicing slipped slotted smashed smashes smeared smelled smiling smoking
snagged snapped sneered sneezed sneezes snipped snoring snorted snowing soaking soaping soaring
solving sonatas sonnets soothed soothes sopping sorting sounded spanned sparing sparked sparred
spelled spiders spilled spoiled sponges spotted spouted sprayed springs spurred stables stacked
stained stamped stanzas staring starred started stating statues staying steamed steeped stemmed
stepped stereos stewing stirred stoking stomped stooped stopped stories streams streets strolls
studied studies stunned suiting sunsets supping surfing surging swapped swatted swaying tablets
tagging tailors talents talking tampers tanning tapered tapping tassels tasting taunted taverns
teapots teasers teasing temples tempted tenants tending testers testing thanked thawing threads
tickets ticking tilting tinting tipping toiling tooting topping tossing touched touches touring
touting tracing tracked traders trading trailed trained trapped treated tricked trimmed tripped
trotted trusted tucking tugging tunnels turning turtles twisted uniting untying valleys valuing
varying veering venting vessels viewing violins visited volumes voyages wafting wagging wailing
waiters waiting walking walnuts wanders wanting warming warning warping washing wasting watched
watches watered weaning weasels weighed welding whining wielded wilting windows winking winters
wishing wizards wonders working worries wrapped wrested writers yanking yawning yearned yelling
yelping yielded zapping zipping zooming abetting acrobats adapting admiring admitted adorning
agreeing airlines alarming alerting aligning allowing altering amassing amending anagrams angering
annoying apricots arriving articles ascended asserted assessed assesses assisted assuring athletes
attended attested averting avoiding awaiting awarding balanced balances balloons belonged blankets
blasting bleating blending blessing blinking blocking blooming blotting blurring blushing boarding
boasting bragging braiding branding broiling brushing cabinets captains caressed caresses carrying
channels chanting chapters charming charting chatting cheating checking cheering cherries chilling
chipping chopping citizens claiming clapping clasping cleaning clearing climbing clipping clogging
coasters coasting collects coloring concerts cottages counting covering cramming crashing crawling
creaming creasing creating creators crossing curtains cushions deciding declared declares defended
delaying deleting deserted deserved deserves desiring desserts detested diamonds dolphins doubting
drafting dragging draining dreading dressers dressing drifting drilling dripping drooling dropping
ejecting electing emeralds emitting enacting endeared enjoying enlisted ensnared ensnares entering
enticing entreats episodes equaling erecting erupting escaping essences esteemed evenings exerting
existing explored explores fainting feathers fetching flapping flashing flipping flitting floating
flooding flopping fortunes fretting frowning galaxies geniuses glaciers gleaming gleaning grabbing
granites granting grasping greasing greeting grilling grinning gripping groaning growling guarding
guessing harvests hatching heroines hoarding hoisting holidays honoring hovering hurrying imagined
imagines inhaling inserted insisted inspired inspires instants invented iterated iterates journeys
kitchens knitting knocking labeling lanterns laughing learning lessened limiting listened loathing
lobsters loosened lowering mansions marching marrying matching measured measures melodies meriting
messages minerals monsters mornings mounting mourning nestling offering omitting operated operates
orbiting orchards ordering painters painting pastries patients patterns pelicans perching pestered
planning planting platters pleading pleasing plodding plotting plucking plugging pointing praising
preening prepared prepares presents pressing pretends pretzels printing prodding promised promises
quacking rattling reaching reacting realized realizes recorded referred reigning relating relaxing
relaying released releases relented remained reminded renewing repaired repeated repelled replying
resented reserved reserves residing resisted restored restores retained retiring retraced retraces
retreats revering roasting roosting sardines savoring scalding scanning scarring scatters scolding
scooping scooting scorning scouring scouting scraping seething selected senators serpents servants
settling severing shearing shelters shifting shipping shopping shouting skidding skimming skipping
slamming slanting slapping slipping slotting smashing smearing smelling snagging snapping sneering
sneezing snipping snorting soldiers soothing sounding spanning sparking sparkled sparkles sparring
spelling spilling spoiling spotting spouting spraying spurring stacking staining stamping starring
starters starting stations steamers steaming steeping steeples stemming stepping stirring stomping
stooping stopping stresses strolled students studying stunning suggests swapping swatting sweaters
tampered tapering taunting teachers tempting terraces terriers thanking theaters thistles toasters
touching tracking tractors trailers trailing trainers training trapping treaties treating trestles
tricking trimming tripping trotting trumpets trusting twisting veterans villages visiting visitors
wandered watching watering weighing whispers whistled whistles wielding wondered worrying wrapping
wresting wrestled wrestles yearning yielding aardvarks addresses admitting airplanes alphabets
antelopes arresting ascending asserting assessing assisting asteroids attending attesting backpacks
balancing belonging birthdays blizzards calendars cardinals caressing carousels collected compasses
crescents daffodils daydreams declaring defending deserting deserving detesting dinosaurs easements
elephants elevators enlisting ensnaring entreated envelopes espressos esteeming exploring festivals
flamingos fountains hedgehogs imagining inserting insisting inspiring interests inventing iterating
keyboards lemonades lessening listening loosening magazines marathons measuring mountains mushrooms
mysteries nocturnes notebooks operating operettas ornaments paradises pestering pinecones preparing
pretended promising questions realizing recording referring releasing relenting remaining remembers
reminding repairing repeating repelling resenting reserving resisting restoring retaining retracing
retreated scattered seashells selecting sentences sentinels separated separates serenades skeletons
sparkling squirrels starlings stretched stretches strolling suggested tampering teaspoons tolerated
tolerates tortoises treasures triangles umbrellas vineyards wandering whispered whistling windmills
wondering wrestling adventures alligators astronauts avalanches carpenters celebrated celebrates
chocolates collecting crosswords dandelions detectives entertains entreating hurricanes labyrinths
orchestras pineapples porcupines pretending remembered retreating sandwiches saxophones scattering
separating snowflakes stretching suggesting sunflowers tangerines telescopes tolerating waterfalls
whispering apprentices basketballs butterflies celebrating chandeliers dragonflies entertained
greenhouses helicopters lighthouses raspberries remembering restaurants skyscrapers tambourines
typewriters watermelons woodpeckers candlesticks caterpillars dictionaries entertaining grasshoppers
hummingbirds masterpieces nightingales rattlesnakes strawberries thermometers cheeseburgers
encyclopedias kaleidoscopes thunderstorms constellations rollercoasters treasurechests
crosswordpuzzles

40: Names
abe ada ali amy ana ann ava ben dan don eli eva ian ida ira joe ken leo lou max meg mel mia ned pam
rex rio ron roy sal sid ted tim tom uma val abel adam alan alec alma amos andy anna anne ares asia
bach bali bern cain carl cleo cuba dana dave earp eddy eden edna ella elle elmo elsa emil emma enid
eric erie erin eros esau etna eton evan ezra fiji fred gail greg hera igor iowa iran iraq ivan jane
jean joan john juno kate kent laos lear lena leon lima lisa lois lola mali mary nate neal neil nell
nemo nero nile nina noah noel nora odin ohio olaf olga oman omar opie oreo oslo otis otto ovid paul
peru pete pisa rene reno rhea rita rome rosa ross ruth sara sean seth siam stan tara tess thor tina
toto troy ural utah vera yale zeus aaron adele aesop agnes alamo alice allen andes andre anita annie
ariel aries aruba asian cairo carla celia clara crete dante delhi diana diane edgar edith egypt
elena elias elise ellen ellis elton elvis emily erato erica ernie essen ethan ethel evita ghana
greta hades haiti helen idaho india irene irish isaac italy japan kenya laura lewis libra linda
maine malta maria marie mario miami milan monet naomi nepal niger norse oprah orion osaka oscar
paris peter plato rhine rhone romeo salem samoa santa sarah seine seoul siena spain stacy steve
susan swede tahoe tampa tesla texas tibet tokyo tonga tosca venus alaska amelia arabia arctic athena
athens austen boston canada dakota denver easter edison elaine europe france geneva greece helena
hermes israel lisbon london naples nevada newton norway odessa oregon ottawa persia sahara saturn
seneca sparta stella sweden teresa thames toledo vienna alberta america antares arizona atlanta
eleanor eritrea estonia ireland italian montana neptune ontario orestes orlando seattle senegal
siberia toronto

25: Abbreviations and rare words, for a tight corner
aba abs adz aga ahs ala alb alp alt ami ani arf asp ave avg awl awn aye baa bah bio bro brr cal cam
ceo cia cpa cpr cst cur dds dec dee def del dep des din dna doc doh dos dst dun dvd eco eds eeg eek
ekg ell els emo ems emt ene ens epa erg ern ers ese esp ess est eta etc ext fbi fda fer fie gab gar
gee gen geo goo gps hah hee hep hey hic hie hmm hon hrs huh ids ifs inc ins int iou ipa irs ism iso
ivs jan lam las lat lbs lea lei les lib loa lob los lox lsd ltd lye mac mag mao mas maw med meh min
moa mod moi mon mph mrs msg mts nae nah nba nee neo nfl nit nne nnw non nos nov nsa nub obi oct oho
ohs oks ole ono ons ooh ops org ort ova pac par pas pct phd pic pip pis pix poe poi pol pow pre psa
psi pst pta pts rad rah rbi rds rec ref reg rem rep res ret rho rna rns roc rom roo rpm rte sci sec
sen seq ser sgt sic sim sis ska sol sos sot sou spf sra sri srs sse sst ssw sta std ste str sts suv
syn tae tai tam tao tas tat tau tba tel ter tho til tis tko tlc tnt tor tsa tsk tsp tun tut tvs ufo
ugh uke ump uni uno ups url usa usb uss ute vee vim vin vip vis vol wad wan wow wpm yah yay yds yep
yin yip yrs yum zag zed zee zig abed abut acai adar aden adit adze aeon aero agar agha agra ague
aida alee alga alit alum amah amir amok anil ankh anno anon apse aqua arab aral argo aril asap ashy
asps asst asta atop attn aver avon avow awls awol ayes baas bane bate bede bene berg bier bios blah
blat bola bole bona bora brae bray bros capo carb cays celt ciao cine coed coif cole coma cote coup
czar dada dais dane darn deco dees deja dele demi dept deus dido diem dino dint dios diss docs doer
doge dojo dolt dona dons dope dorm dost doth dram dreg dyad dyer dyne ebon ecce edam edie eely egad
eggy eire eked ekes elan elba ells elon emir enos epee ergo ergs erne erse erst esse etal etas etta
etui ewer exec exes eyed eyre fete fiat fido fief flan flax fora gaea gael gaga gent germ ghee gibe
giro glib goer gogo grad gram haha hart hast heft heme hews hied hies hoar hobo hoer hora hued huns
iago iamb ibex ibid ibis icer ides idly ikea ilia ills imam inca indo info inks inst ipad ipod ipso
iras ired ires isee isis isms isnt ital itll itty jibe judo kart keno kepi koan laic lama lams lase
lath lats laud lave laze leas lees lego leis leno limn limo lino lint lira lire lisp loch loci loco
loge loin loll lope lorn lout luau lube luge luna lyes mace mage magi mama mana maud maul maws maya
mayo mega meme meow meta mete mien mike milo miso moil molt mono moot morn mote muon naan nada nana
narc nary nasa nato nave nays neap neer nene nerd nerf ness nevi nits nobs noes noir nosh nota nubs
oast obis obit ogee ohms ohno oink oleo oles olio olla omni oner oohs opah oped orcs orts orzo osha
otic otoe ouch ouzo ovum oyez pang papa para pars pecs pend pent peon peri peso pfft phat phew pied
pips pish pith pleb plie plop pock poco pols poms pone pooh pope pram prat prig prof psst pyre quad
quay quid quip raga ragu rahs raja rale rani rata reba recs refs regs rems repo reps rial riel riff
rill rime roan rocs roes roil rood rook rota rotc roue roux rsvp rube ruff runt sago sans scab scad
scam scat scot scow scud secs sept sera sere seta sett shad shag shah shea shes shim shiv sics sika
sims sine sirs skew slag slay slob slog slue slur smee snog snot sods soho sols soma soph sora sots
souk spay spec spew srta stat sten stet stoa stow stye suer suet sulk sumo sump swab swag sync tach
tack tada tads taos tapa tare tarn taro tars tase tata tate tats taus tbsp teat tech teed temp tete
thai thar thru tics tiff tike tiki tine ting tipi tiro toed toff togo togs toke toms tong tony toon
tori toro tors tory tosh tram tres trey trig trod tron tsks tsps tuft tuns tuts twas twee twit tyke
typo tyro ufos ukes ulna umps unum urdu urea urls ursa usda ussr utes uvea vees veld vend vids vino
vita viva vole wads waif wale watt weal weds ween wend wert whee whet whew whir whit whoa wifi wist
woad wold wont woof yaps yawl yaws yeas yegg yens yeps yogi yowl yule yurt zags zeds zees zeta zigs
zine zing ziti abase abeam abler adios adman aegis aerie agora aider aimer airer alack alate alder
aleph algal allay amahs ameba amity amour anent anima anime anion annal annas annul anted antes
antis antsy apace apers apian apish apses arete argon argot arils arras arris artsy ascot assay
astir atilt atman attar auger aural avers awash axial axiom axons baler basal bated bates begat
beget belay berth besot betel bidet biota blase bleep bloat boned borer boron brads braes breve
bries caber cadre canst canto carer caret carob chard chary cilia civet coati coder conic cored
corer coven covet cower creel creme cress crock cubit curer darer dater datum debar deems deice
deign deist demit demur derby derma dicer dicey dicta dinar dingo diode direr ditty divan divot
doers doest dolor donee donut doper dowse drear dregs drily droid druid drupe dryad ducat duchy
dully duple durst dyads eared ebbed eclat edema edger edify educe eider eland elute emeer emend
emirs endue enure epees ester estop ether evens evert evict ewers execs expat eyrie fader fared
feint feted fetes fetid fiats filer firer flout foist freer fried gamer gator gelid genet genii
genoa gents genus gesso gnash goers golem goner grata grebe greys gruff hater hefts helot henge
hewer hider hirer hoary hoers hoser hosta iambs icers ileum iliac iliad imago imams inapt inbox
inure lamer lanai lased lases laths lauds laved laver legit lemma lento letup liana lidos liens
lifer liken limos lisle loess loges loped lopes loran lores loris lotto macro mages maims manse
maser mated mater matey matte mauve meads meres meson meted metes metre micro miens mimeo mimer
minas minim mired mires miter mitre modal molto monad morel motes motet mused muser nabob nacre
naiad naira nanas napes natty naves neaps neath neato neons nerds nerdy nervy newel nexus niter
nitro nixes nodal noels nonce nones nonet noons nosed nosey novae oared oaten oater obese obits
ochre octal odeon odium offal ogees ogler oiled oiler okapi oleos olios opted orals orang oread
oriel orris osier outed outre overs ovoid ovule owlet oxeye pacer papal papas parer paten pater
pates payee payer peats peens peons pesos pieta pilaf piled pinon piste pitas plats plebe plied
plies polis pones pored preps primo prise prole proms psych purer rabid radon rager rajas raker
ramie ranis rater ratty raver reals reams reata rebid recon recto redos redye reeve refed reify
relet relit reman remap renin reorg repos repot reran resaw resew resod resow retag retch revet
rewed rheas rheum rials riata ricer riled riles rills rimed rimes risky riven roans roils rondo
roper rotas roues roust rover rowan ruble runic runny runts sabot sabra saran saree sarge saris
scads scape scats schwa scree scrim scrip scrod seamy sebum sedum semis senna senor sepal septa
serin servo setae shalt shied shier shies shoed sired siree sires sited sitka sizer skeet slats
slaws slews slier sloes slops slued slyer snell snood snoot soled solon sonde sorta soupy souse
spake spats spelt spier spiny spitz spoor spume stabs stats steno stent stere stets stoae stoat
stoma stoup stows stria strop styes suers suets sumac sunup swale sward swath swill tacet taint
talus tamps tansy tapas tared tares tarns taros tarps tarsi tased taser tater tatty taupe taxer
teals teems telex tenon terry tetra thane thine thole throe tiler tinea tines tinny tiros titer
toady toile toned tonne toons toper toque torah toric torii toros torts torus trams trans treed
treys trier trike trine trois troth trued trues tsars tuple tutee tutti twerp tyros ulnae ulnar
ulnas umbel umbra unarm unbar uncap unfed unhip unman unpeg unpin unsay unwed upped urger usury
uvula vales velar veldt venal verso vetch viand vibes vireo virtu vised vitae voila voile voles
wadis weald weals weirs welts wends whets whorl wiles wined wiper wised wooer yeses yipes yokel
zetas
