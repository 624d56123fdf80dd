aah abandon abase abash abate abbreviate abdicate abduct abet+ abhor+ abide abolish abort abound
abridge abscond absent absolve absorb* abstain abstract abuse* abut+ accede accelerate accent accept
access acclaim accommodate accompany accomplish accord accost account accrue accumulate accuse*
accustom ace ache achieve* acknowledge acquaint acquire acquit+ act action activate adapt* add*
addict addle address adhere adjoin adjourn adjust* administer admire* admit+ admonish adopt adore
adorn advance advantage adventure advertise* advise* advocate aerate affect affiliate affirm affix
afflict afford affront age/aged/ageing aggravate aggregate agitate agonize agree aid ail aim air
airmail alarm alert alias alibi alienate alight align allay allege alleviate allocate allot+ allow
alloy allude allure ally alter alternate amass amaze amble ambush amend amnesty amount amp amplify*
amputate amuse analyse analyze* anchor anger angle* anguish animate annex annotate announce* annoy
annul+ anoint answer anticipate antique ape apologise apologize appall appeal appear appease append
applaud apply appoint appraise* appreciate apprehend apprentice approach appropriate approve
approximate arc arch* archive argue arise/arose/arisen arm armor arouse arraign arrange* array
arrest arrive arrow articulate ascend ascertain ascribe ask asphalt aspire assail assault assay
assemble* assent assert assess assign assist associate assort assuage assume assure asterisk
astonish astound atone atrophy attach attack* attain attempt attend attest attire attract attribute
attune auction auctioneer audit audition augment augur authenticate author authorize autograph
automate autopsy avail avalanche avenge* aver+ average avert avoid avow await awake/awoke/awoken
awaken award awe axe

baa babble* baby babysit+*/babysat back* backfire backflip+ background backhand backlog+ backpack*
backslide/backslid backspace backstop+ backstroke backtrack badge badger baffle bag bail bait bake*
balance bald bale* balk ball ballast balloon ballot ballyhoo bamboozle ban band bandage bandy bang*
banish bank* bankrupt banquet banter baptize bar barb barbecue barber bare bargain barge bark*
barrack barrage barrel barrel+ barricade barter base bash bask baste bat batch bate bath bathe*
batten batter battle bawl bay bayonet beach beacon bead beam bean bear*/bore/borne/born beard
beat*/beaten beautify beaver beckon become/became bed bedeck beef beeline beep* beetle
befall/befell/befallen befit+ befriend befuddle beg beget+/begot/begotten beggar begin+*/began/begun
begrudge beguile behave behead behold*/beheld belay belch belie believe* belittle bell bellow belly
belong belt bemoan bemuse bench benchmark bend*/bent benefit bequeath berate bereave berth
beseech/beseeched/besought beset+/beset besiege best bestow bet/bet betray* better bevel bevel+
bewail bewilder bewitch bias bicker bicycle bid*/bade/bidden bide biff bike* bilk bill billet billow
bin bind*/bound binge/binged/bingeing biopsy birch bird birth bisect bite*/bit/bitten blab blabber
black blacken blackjack blacklist blackmail* blame blanch blank blanket blare blaspheme blast*
blather blaze* blazon bleach* bleat bleed/bled bleep blemish blend* bless blight blind* blindfold
blink* blip blister blitz bloat blob block* blockade blog blood bloody bloom* blossom blot* blotch
blow*/blew/blown blubber bludgeon blue blueprint bluff* blunder blunt blur blurb blurt blush*
bluster board* boast* boat* bob bobble bobsled+ bode bodycheck bog bogey boggle boil* bolster bolt
bomb* bombard bond bone bonk boo boogie book bookend bookmark boom* boomerang boost* boot bootleg+
bootstrap+ booze* bop border bore* borrow* boss botch bother bottle* bottleneck bottom boulder
bounce* bound* bow bowl* box* boycott brace* bracket brag braid brain brainstorm brainwash braise
brake branch brand brandish brave brawl* bray braze brazen breach bread break*/broke/broken
breakfast breast breastfeed/breastfed breathe* breed*/bred breeze brew* bribe brick bridge bridle
brief brighten brim brine bring*/brought bristle broach broadcast*/broadcast broaden broadside
brocade broil* broker bronze brood brook browbeat/browbeaten brown browse* bruise* brunch brush
bubble buck bucket buckle bud buddy budge budget buff* buffalo buffer buffet bug bugle* build*/built
bulge bulk bulldog+ bulldoze* bulletproof bully bum bumble bump* bunch bundle bung bungle* bunk
bunker bunt buoy burble burden burgeon burgle burlesque burn* burnish burp burr burrow burst/burst
bury bus/bused/bussed/busing bushwhack busk* bust* bustle busy butcher butt butter button buttonhole
buttress buy*/bought buzz* bypass

cable cache cackle caddie caddy cadge cage cajole cake calculate calendar calibrate calk call*
callus calm calve camouflage camp* campaign* can cancel cancel+ candy cane cannon cannonball canoe
canopy cant canter canvass cap caper capitalize capsize captain caption captivate capture caravan+
card care careen career caress caricature carjack* carol* carol+ carom carouse carp carpenter carpet
carpool carry* cart* cartoon cartwheel carve* cascade case cash cashier cast*/cast castle catalog
catalogue catapult catcall catch*/caught categorize cater* catnap+ caucus caulk cause caution cave
cavort caw cease cede celebrate cellar cement censor censure center centre certificate certify chafe
chaff chagrin chain chainsaw chair chalk challenge* chamber champ champion chance change* channel
channel+ chant chap chaperone char characterize charge* charm* chart charter chase* chasten chastise
chat chatter chauffeur cheapen cheat* check* checker checkmate cheek cheep cheer cheese cherish
chew* chicken chide chill* chime chin chink chip chirp chirrup chisel chisel+ chitchat+ chock choke*
chomp choose*/chose/chosen chop* chord chortle chorus chow christen chrome chronicle* chuck chuckle
chug chum chunk churn cinch cipher circle circuit circulate circumvent cite civilize clack claim
clam clamber clamor clamp clang clank clap* clarify clash clasp class classify clatter claw clean*
cleanse* clear cleave* clench clerk click* climax climb* clinch* cling/clung clink* clip* cloak
clobber clock clog cloister clomp clone clonk clop close closet clot clothe cloud clout clown cloy
club cluck clue clump clunk* cluster clutch clutter coach coalesce coarsen coast* coat coax cobble*
cock cocoon coddle code* coerce coexist cohere coif coif+ coil coin coincide collaborate collapse
collar collate collect collide* collude colonize color colour comb combat combat+ combine combust
come*/came comfort* command* commemorate commence commend comment commission commit+ commune
communicate commute* compact compare compel+ compensate compete compile* complain* complement
complete complicate compliment comply compose* composite compost compound comprehend compress
comprise compromise compute* con concatenate conceal concede conceive concentrate concern concert
conclude concoct concrete concur+ condemn condense* condition* condone conduct cone confer+
conference confess confide configure confine confirm confiscate conflict conform confound confront
confuse conga congeal congest congratulate congregate conjecture conjure* conk connect connive
connote conquer conscript consecrate consent conserve consider consign consist console consolidate
consort conspire constitute constrain constrict construct construe consult consume* contact contain*
contaminate contemplate contend* content contest continue contort contour contract contradict
contrast contribute contrive control+* convene converge converse convert* convey convict convince
convoy convulse coo cook* cool* coop cooperate coordinate cop cope coppice copy* copycat+ copyright
cord cordon core* cork* corkscrew corn corner corral+ correct correlate correspond corrode corrupt
corset cosh cosplay cosset cost/cost costume couch cough counsel counsel+ count* counter counteract
counterfeit couple courier course court covenant cover covet cow cower cox cozen crab crack* crackle
cradle craft cram cramp crane crank crash crate crater crave crawl* crayon craze creak cream* crease
create credential credit creep*/crept cremate creosote crescendo crest crew crib crick crimp crimson
cringe crinkle cripple crisp crisscross criticize critique croak crochet crook croon* crop* cross
crossbreed/crossbred crouch crow crowd crown crucify cruise* crumb crumble crumple crunch crusade*
crush* crust cry* cube cuddle cudgel cudgel+ cue cuff cull culminate cultivate culture cup curate
curb curdle cure curl* curlicue curry curse curtail curtain curtsy curve cushion cuss customize
cut*/cut cycle cypher

dab dabble* dally dam damage damn damp dampen dance* dandle dangle dapple dare darken darn dart dash
date daub daunt dawdle* dawn daydream*/daydreamed/daydreamt daze dazzle deaden deadlock deadpan+
deafen deal*/dealt debase debate* debit debug+* debunk debut decant* decay deceive* decide* decipher
deck declaim declare decline decode* decompose decompress decorate decoy decrease decree decry
decrypt dedicate deduce deduct deed deejay deem deepen deface defame defang default defeat defect
defend* defer+ defile define deflate deflect deform defraud defray defrost defuse defy degrade
dehydrate deify deign deject delay delegate delete deliberate delight deliver delude deluge delve
demand demean demo demolish demonstrate demote demur+ demystify denote denounce dent denude deny
depart depend depict deplane deplete deplore deploy deport depose deposit deprave deprecate depress
deprive derail derange deride derive descant descend describe descry desert* deserve design*
designate desire desist desolate despair despise despoil destine destroy* detach detail detain
detect deter+ deteriorate determine detest dethrone detonate detour detox detract devalue devastate
develop* deviate devil devise devolve devote devour diagnose diagram diagram+ dial dial+ diaper dice
dicker dictate diddle die diet* differ differentiate diffuse dig*/dug digest dignify digress dike
dilate dilute dim diminish dimple din dine* ding dint dip* direct dirty disable disadvantage
disagree disallow disappear disappoint disapprove disarm disassemble disband disbar+ disbelieve
discard discern discharge discipline disclaim* disclose discolor discomfort disconnect discontinue
discount discourage discourse discover* discredit discriminate discuss disdain disembark disengage
disfigure disgorge disgrace disguise disgust dish dishonor disinfect disinherit dislike dislocate
dislodge dismantle dismay dismember dismiss dismount disobey disorder disorient disown disparage
dispatch* dispel+ dispense* disperse displace display displease dispose disprove dispute disqualify
disquiet disregard disrespect disrobe disrupt diss dissect dissent* dissipate dissolve dissuade
distance distend distill* distinguish distort distract distress distribute distrust disturb ditch
dither ditto dive* diverge diversify divert divest divide* divine* divorce divulge divvy dizzy dock*
docket doctor document dodder dodge* doff dog dole doll dollop dolly dome domesticate domicile
dominate don donate doodle* doom dope dose doss dot dote double doubt* douse dovetail dowel down
downgrade download downplay downsize dowse* doze draft drag dragoon drain* dramatize drape*
draw*/drew/drawn drawl dread dream* dredge* drench dress* dribble* drift* drill drink*/drank/drunk
drip drive*/drove/driven drivel drivel+ drizzle drone drool droop drop* dropkick drown drowse drub
drudge drug drum* dry dub duck duct duel duel+ duet+ duff dull dumb dumbfound dummy dump* dun dunk
dupe duplicate dust* dwarf dwell*/dwelled/dwelt dwindle dye* dynamite

earmark earn* earth earwig+ ease eat*/ate/eaten eavesdrop+* ebb eclipse economize eddy edge edify
edit educate efface effect egg eject eke elaborate elapse elate elbow elect electrify elevate elicit
elide eliminate elongate elope elude email emanate embalm embark embarrass embed+ embellish
embezzle* embitter emblazon embody embolden emboss embrace embroider embroil emcee emend emerge
emigrate emit+* emote empanel empathize emphasize employ* empower empty emulate enable* enact enamel
enamel+ encamp encapsulate encase enchant* encircle enclose encode* encompass encore encounter
encourage encroach encrust encrypt encumber end endanger endear endeavor endorse endow endure
energize enfold enforce* engage engender engineer engorge engrave* engross engulf enhance enjoin
enjoy enlarge enlighten enlist enliven enmesh ennoble enquire enrage enrich enrol+ enroll enshrine
enslave ensnare ensue ensure entail entangle enter entertain* enthrall enthrone enthuse entice
entitle entomb entrance entrap+ entreat entrench entrust entwine enumerate envelop envisage envision
envy epoxy equal equal+ equalize* equate equip+ eradicate erase* erect erode err erupt escalate
escape eschew escort espouse espy essay establish esteem estimate estrange etch* euchre evacuate
evade evaluate evangelize evaporate even evict evidence evince evoke evolve exact exaggerate exalt
examine* exasperate excavate exceed excel+ except excerpt exchange excise excite exclaim exclude
excrete excuse execute exemplify exempt exercise exert exhale exhaust exhibit exhilarate exhort
exhume exile exist exit exonerate exorcise expand expect expedite expel+ expend expense experience
experiment expiate expire explain explode exploit explore* export* expose expound express expunge
extend extinguish* extol+ extort extract extricate extrude exude exult eye eyeball

fabricate face facilitate factor fade fail faint fake* fall/fell/fallen falsify falter fan fancy
fantasize fare farm* farrow fascinate fashion fast fasten* father fathom fatigue fatten fault favor
favour fawn fax faze fear feast feather feature feed*/fed feel*/felt feign feint fell felt fence*
fend* ferment ferret ferry fertilize* fester festoon fetch fete fetter feud fib* fiddle* fidget
field* fife fight*/fought figure filch file filigree fill* fillet film filter finalize finance
find*/found fine finesse finger fingerprint finish* fink fire fireproof firewall firm fish* fishtail
fissure fist fit fix* fixate fizz fizzle flag flail flake flame flange flank flap* flare flash*
flatline flatten flatter* flaunt flavor flavour flaw flay fleck fledge flee/fled fleece flesh flex
flick flicker flinch fling/flung flip* flirt flit float* flock flog flood
floodlight/floodlighted/floodlit floor flop floss flounce flounder flour flourish flout flow flower
flub fluctuate fluff flummox flunk flurry flush fluster flute flutter flux fly*/flew/flown foal foam
fob focus/focused/focussed/focussing fog foil foist fold* follow* foment fondle fool foot* footnote
forage* foray forbear/forbore/forborne forbid+/forbade/forbidden force ford forearm
forecast*/forecast foreclose foreground foresee/foresaw/foreseen foreshadow forest forestall
foretell/foretold forewarn forfeit forge* forget+/forgot/forgotten forgive/forgave/forgiven fork
form format+ formulate forsake/forsook/forsaken forswear/forswore/forsworn fortify forward fossilize
foster foul found* founder fowl fox foxtrot+ fracture fragment frame* franchise frank fray frazzle
freak freckle free freelance freeload freeze*/froze/frozen freight frequent freshen* fret friend
frighten frill fringe frisk fritter frizz frizzle frog front frost froth frown fruit frustrate fry*
fuddle fudge fuel fuel+ fulfill fumble fume fumigate function fund funk funnel funnel+ fur furl
furlough furnish furrow further fuse fuss fuzz

gab gabble gad gaff gag gain gainsay/gainsaid gall gallop galvanize gamble* gambol gambol+ game*
gang gaol gap gape garage garb garble garden* gargle garland garner garnish garrison gas gash
gaslight/gaslighted/gaslit gasp gate gatecrash* gather* gauge gavel gawk gawp gaze* gazette gear
geek gel geld gender generalize generate gentle germinate gesture get/got/gotten ghost gibber gibe
gift gig giggle gild gin ginger gird* girdle give*/gave/given gladden glamorize glance glare glass
glaze gleam glean* glide* glimmer glimpse glint glisten glitch glitter gloat glom glorify glory
gloss glove glow glower glue glug glut gnarl gnash gnaw goad gobble* goggle golf* gong goof google
gore gorge gossip gouge govern gown grab* grace grade* graduate graft* grain grandfather grandstand
grant graph grapple grasp grass grate* gratify gravel gravel+ gravitate gray graze* grease green
greet* griddle gridlock grieve grill grimace grime grin grind*/ground grip* gripe grit groan groom*
groove grope gross grouch ground group* grouse grout grovel grovel+ grow*/grew/grown growl* grub
grudge grumble* grunt guarantee guard guess* guest guffaw guide guillotine gull gulp gum gun* gurgle
gush* gust gut gutter guy guzzle* gybe gyrate

hack* haggle* hail hallmark hallow hallucinate halo halt halter halve ham hammer hamper
hamstring/hamstrung hand handcuff handicap+ handle* handpick hang*/hung/hanged hanker happen
harangue harass harbor harbour harden hare hark harm harmonize harness harp harpoon harrow harry*
harvest* hash hassle hasten hatch hate* haul* haunt hawk* hay hazard haze head* headbutt headhunt*
headline headquarter heal* heap hear*/heard hearken hearten heat* heave heckle* hedge heed heel heft
heighten heist helicopter hello helm help* hem henna herald herd* hesitate hew*/hewed/hewn hex
hibernate hiccup hide/hid/hidden hie highlight* hijack* hike* hinder hinge hint hire hiss hit*/hit
hitch hitchhike* hive hoard* hoax* hobble hobnob+ hock hoe hog hoist hold*/held hole holiday holler
hollow holster home homer homestead hone honey honeycomb honeymoon honk honor honour hood hoodwink
hoof hook hoop hoot* hop* hope hopscotch horn horrify horse horsewhip+ hose host hostess hotfoot
hound house hover howl* huddle huff hug* hulk hull hum humanize humble humidify humiliate humor
humour hump hunch hunger hunker hunt* hurdle* hurl* hurrah hurry hurt/hurt hurtle husband hush husk
hustle* hydrate hymn hype hyperlink hyphenate hypnotize

ice idealize identify* idle* idolize ignite ignore illuminate illustrate image imagine imbibe imbue
imitate immerse immigrate immunize impact impair impale impart impeach impede impel+ imperil
imperil+ impersonate impinge implant implement implicate implode implore imply import* impose
impound impoverish impress imprint imprison improve improvise impugn impute inaugurate
inbreed/inbred incapacitate incarnate incense inch incinerate incise incite incline include
inconvenience incorporate increase increment incriminate incubate incur+ indent index indicate
indict induce induct indulge infect infer+ infest infiltrate inflame inflate inflect inflict
influence inform* infringe infuriate infuse ingest inhabit inhale* inherit inhibit initial initial+
initialize initiate inject injure ink inlay/inlaid innovate inoculate input+/input inquire* inscribe
insert inset+/inset insinuate insist inspect inspire install* instance instigate instill institute
instruct instrument insulate insult insure* integrate intend intensify inter+ interact intercede
intercept interest interface interfere interject interlace interlock intermediate intern interpolate
interpret* interrogate interrupt intersect intertwine intervene interview*
interweave/interwove/interwoven intimate intimidate intone intoxicate intrigue introduce intrude*
intuit inundate inure invade* invalidate invent inventory invert invest investigate invigorate
invite invoice invoke involve ionize irk iron irrigate irritate isolate issue italicize itch itemize
iterate

jab jabber jack jackhammer jackknife jade jag jail* jam* jangle jape jar jaunt jaw jawbone jaywalk
jazz jeer jell jelly jeopardize jerk jest* jet jettison jib jibe jig jiggle jilt jimmy jingle jink
jinx jitter jive jockey jog* joggle join* joint joke* jolly jolt josh jostle jot* jounce journal
journey joust* joyride/joyrode/joyridden judder judge jug juggle* juice* jumble jump* junk justify
jut juxtapose

kayak* keel keen keep*/kept ken kennel kennel+ kern key keyboard keynote kibitz kick* kickstart kid
kidnap+* kill* kindle kink kip kiss* kit kite knead knee kneecap+ kneel/knelt/kneeled knell knife
knight knit* knock* knot know/knew/known knuckle kowtow kvetch

label label+ labor* labour* lace lacerate lack lacquer ladder ladle lag lam lamb lambaste lame
lament laminate lampoon lance* land* landmark landscape* languish lap lapse lard lark lase lash
lasso last latch lather laud laugh launch* launder lave lavish lawyer lay/laid layer laze leach
lead*/led leaf leaflet league leak lean/leaned/leant leap*/leapt/leaped learn*/learned/learnt lease
leash leather leave/left leaven lecture* leech leer leg legalize legislate legitimate lend*/lent
lengthen lessen let/let letter level level+ lever leverage levitate levy liaise libel libel+
liberate license lick lie/lied/lain lifeguard lift* light/lit/lighted lighten like liken lilt limber
lime limit limn limp line* linger link* lionize lip liquefy liquidate lisp list listen* litigate
litter live liven load* loaf* loan loathe lob lobby localize locate lock* lodge* loft log* loiter*
loll lollop long look* loom loop loose loosen loot* lop lope lord lose*/lost lounge* lour love* low
lowball lower lube lubricate luck luff lug luge lull lumber lump lunch lunge lurch lure lurk* lust

machine madden magnetize magnify* mail* maim mainstream maintain major make*/made malfunction malign
malinger malt mambo man manacle manage* mandate maneuver mangle manhandle manicure manifest
manipulate mantle manufacture* manure map mar maraud* marble march* marginalize marinade marinate
mark* market* maroon marry marshal marshal+ martyr marvel marvel+ mash* mask masquerade mass
massacre massage master mastermind mat match mate materialize matter mature maul max maximize
mean/meant meander measure mechanize medal meddle* mediate medicate meditate meet/met meld mellow
melt memorize menace mend* mention mentor meow merge* merit mesh mesmerize mess message mete meter
mew mewl microchip+ micromanage microwave miff migrate mike mildew milk mill* mime mince* mind*
mine* mingle minimize minister minor mint minute mire mirror misalign misbehave miscalculate
miscast/miscast miscount miscue misdirect misfile misfire misguide mishandle mishear/misheard
misinform misinterpret misjudge mislabel mislabel+ mislay/mislaid mislead/misled mismanage mismatch
misname misplace misprint misquote misread/misread misrule miss misspeak/misspoke/misspoken
misspell/misspelled/misspelt misspend/misspent mist mistake/mistook/mistaken mistime mistreat
mistrust mistype misunderstand/misunderstood misuse miter mitigate mitre mix* moan* mob mobilize
mock* mod model model+ moderate modernize modify* modulate moil moisten moisturize* mold molder
mollify molt monitor monkey monogram+ monopolize moo mooch* moon moonlight moonwalk moor moot mop
mope moralize morph mortar mortgage mortify mortise mosey mosh mothball mother motion motivate motor
motorbike motorcycle mottle mould moult mound mount mountaineer mourn* mouth move* mow*/mowed/mown
muck muddle muddy muff muffle* mug* mulch mull multiplex multiply* multitask mumble* mummify munch*
murder* murmur muscle muse mush* mushroom muss muster mutate mute mutilate mutiny mutter muzzle
mystify

nab nag nail name nanny nap napalm narrate narrow nationalize nauseate navigate near neaten
necessitate neck need needle negate neglect negotiate neigh neighbor neighbour nerve nest nestle net
nettle network neuter neutralize nibble* nick nickname niggle nip* nitpick* nix nobble nock nod
nominate noodle normalize nose nosedive nosh notch note notice notify nourish nudge nuke nullify
numb number nurse nurture nut nutmeg+ nuzzle

oar obey obfuscate object obligate oblige obliterate obscure observe* obsess obsolete obstruct
obtain obviate occasion occlude occupy* occur+ off offend* offer officiate offload offset+/offset
ogle oil oink okay omit+ ooh ooze open* operate opine oppose oppress opt optimize option orate orb
orbit* orchestrate ordain order organise* organize* orient originate ornament orphan oscillate
ossify ostracize oust out outbid+/outbid outclass outcrop+ outdistance outdraw/outdrew
outfight/outfought outfit+* outflank outfox outgrow/outgrew/outgrown outguess outjump outlast outlaw
outline outlive outmatch outnumber outpace outperform outplay output+/output outrage outrank
outrun+/outran outscore outsell/outsold outshine/outshone outsmart outsource outspend/outspent
outstay outstrip+ outswim+/outswam outthink/outthought outvote outweigh outwit+ outwork overact
overawe overbook overbuy/overbought overcharge overcome/overcame overcook overcrowd overdose
overdraw/overdrew/overdrawn overeat/overate/overeaten overfeed/overfed overfill overfish overflow
overgrow/overgrew/overgrown overhang/overhung overhaul overhear/overheard overheat overjoy overlap+
overlay/overlaid overload overlook overnight overpay/overpaid overpower overprice overrate overreach
overreact override/overrode/overridden overrule overrun+/overran oversee*/oversaw/overseen
oversell/oversold overshadow overshoot/overshot oversleep/overslept overspend/overspent overstate
overstay overstep+ overstock overtake/overtook/overtaken overtax overthink/overthought
overthrow/overthrew/overthrown overturn overuse overwater overwhelm overwork
overwrite/overwrote/overwritten owe own* oxidize

pace* pacify* pack* package pad paddle* padlock page* pain paint* pair palaver pale pall palm
palpitate pamper pan pancake pander panel panel+ pant pantomime paper par parachute parade paragraph
parallel paralyze paraphrase parboil parcel parcel+ parch pardon pare parent park parley parody
parole parrot parry parse* part partake/partook/partaken participate partition partner party pass
paste pasture pat patch patent patrol+ patronize patter pattern pause pave* paw pawn pay*/paid peak
peal pearl pebble peck pedal pedal+ peddle* pee peek peel* peep* peer peeve peg pellet pelt pen
penalize pencil pencil+ penetrate pension people pep pepper perceive perch percolate perfect
perforate perform* perfume perish perjure perk perm permeate permit+ perpetrate perplex persecute
persevere persist personalize personify perspire persuade pertain perturb peruse pervade pervert
pester pet peter petition petrify phase phone photocopy* photograph* phrase pick* picket pickle
pickpocket picture piddle piece pierce pig piggyback pigment pile pilfer pillage pillory pillow
pilot pin pinch pine ping pinion pink pinpoint pinwheel pioneer pip pipe* pipeline pipette pique
pirate pirouette pit pitch* pitchfork pith pity pivot placard placate place plagiarize plague plait
plan* plane plank plant* plaster* plate plateau platoon play* playact plead/pleaded/pled please
pleasure pleat pledge plod* plonk plop plot* plough plow pluck plug plumb* plume plummet plump
plunder* plunge* plunk ply poach* pock pocket pockmark pod podcast point* poise poison* poke*
polarize pole police polish* polka poll pollinate pollute* ponder pony poo pool poop pop* popularize
populate pore port portend portion portray pose* posit position possess post* postmark postpone
postulate posture pot potter pouch pounce pound pour pout powder power powwow practice practise
praise prance* prank prate prattle pray* preach* prearrange prebook precede precipitate preclude
precondition precook predate predicate predict preempt preen prefab+ preface prefer+ prefix preheat
prejudge prejudice preload premiere premise preoccupy preorder prep prepare prepay/prepaid preplan+
presage prescribe present* preserve* preset+/preset preside press pressure presume pretend* pretty
prevail prevent preview prewash prey price prick prickle pride prime* primp print* prioritize prise
privilege prize probate probe proceed process proclaim procrastinate procure prod produce* profane
profess proffer profile profit program+* progress prohibit project proliferate prolong promenade
promise promote* prompt* pronounce proof proofread*/proofread prop propagate propel+* prophesy
propose proposition propound prosecute prospect prosper prostrate protect protest* prototype
protract protrude prove/proved/proven provide* provision provoke prowl* proxy prune* pry psych
publicize publish* pucker puddle puff* puke pull pulp pulsate pulse pulverize pummel pummel+ pump
pun punch* punctuate puncture punish punt* purchase* puree purge purify* purl purloin purple purport
purpose purr purse pursue* purvey push* put/put putrefy putt* putter putty puzzle* pyramid

quack quadruple quaff quail quake qualify* quantify quarantine quarrel quarrel+ quarry quarter
quarterback quash quaver queen quell quench query quest question* queue/queued/queueing quibble
quicken quiet quieten quilt* quintuple quip quirk quit*/quit quiver quote

rabbit race* rack racket racketeer radiate radicalize radio raffle raft rag rage raid* rail railroad
rain raise rake rally ram ramble* ramify ramp rampage ramrod+ ranch* range* rank rankle ransack
ransom rant* rap* rasp rat ratchet rate ratify ration rationalize rattle* ravage rave* ravel ravel+
ravish raze razz reach reacquaint react reactivate read*/read readjust readmit+ ready reaffirm
realign realise realize ream* reap* reappear reapply reappoint rear rearm rearrange reason
reassemble reassert reassess reassign reassure reattach reawaken rebate rebel+ rebind/rebound rebook
reboot rebound rebrand rebuff rebuild/rebuilt rebuke rebut+ recalculate recall recant recap+
recapture recast/recast recede receive* recess recharge recheck recite reckon reclaim reclassify
recline* recode recognise recognize recoil recollect recolor recommend recommit+ recompense
reconcile reconnect reconsider reconstruct recook recopy record* recount recoup recover recreate
recruit* rectify recuperate recur+ recut+/recut recycle redden redecorate redeem* redefine redeliver
redeploy redesign redevelop redial redial+ redirect rediscover redistribute redouble redraft
redraw/redrew/redrawn redress reduce* reedit reef reek reel reelect reemerge reenact reenter
reequip+ reexamine refer+ referee reference refile refill refine* refinish refit+ reflect refocus
refold reforge reform* reformat+ refract refrain reframe refreeze/refroze/refrozen refresh*
refrigerate refry refuel refuel+ refund refurbish refuse refute regain regale regard regenerate
regift regiment register regress regret+ regroup regrow/regrew/regrown regulate rehab+ rehang/rehung
rehash rehearse reheat rehire rehome rehouse reign reignite reimagine reimburse rein reinforce
reinsert reinstall reinstate reintroduce reinvent reinvest reissue reiterate reject rejoice rejoin
rejuvenate rekindle relabel relabel+ relapse relate relaunch relax relay relearn release relegate
relent relieve relight/relit reline relink relinquish relish relist relive reload relocate relock
rely remain remainder remake/remade remand remap+ remark remarry remaster rematch remedy remelt
remember remind* reminisce remit+ remix remodel remodel+ remold remount remove* rename rend/rent
render rendezvous renege renew renounce renovate rent* renumber reoccur+ reopen reorder reorganize
repack repackage repaint repair* repave repay/repaid repeal repeat* repel+ repent rephrase replace
replan+ replant replay replenish replicate reply report* repose reposition repossess repost repot+
represent repress reprice reprieve reprimand reprint reprise reproach reproduce reprogram+ reprove
repudiate repulse repurpose repute request require requite requote reread/reread rerecord reroll
reroute rerun+/reran resave rescan+ reschedule rescind rescue* reseal research* reseat reseed
resell*/resold resemble resend/resent resent reserve reset+/reset resettle reshape reship+
reshoot/reshot reshuffle reside resign resist resize resole resolve resonate resort resound resource
respawn respect respell respire respond* rest restack restart restate restock restore* restrain
restrict restring/restrung restructure restyle resubmit+ result resume resupply resurface resurrect
retag+ retail* retain* retake/retook/retaken retaliate retape retch reteach/retaught retell/retold
retest rethink/rethought retie retire retitle retool retort retouch retrace retract retrain retread
retreat retrieve* retrofit+ retry retune return retweet retype reunite reuse rev revalue revamp
reveal revel* revel+ revenge reverberate revere reverence reverse revert review* revile revise
revisit revive revoke revolt revolve* revote reward rewash reweigh rewind/rewound rewire reword
rework rewrap+ rewrite/rewrote/rewritten rezone rhyme rib ricochet rid/rid riddle ride*/rode/ridden
ridge ridicule riff riffle rifle rift rig* right rile rim ring*/rang/rung/ringed rinse riot* rip*
ripen riposte ripple rise*/rose/risen risk rival rival+ rive rivet* roam* roar roast* rob* robe
rock* rocket roil roll* romance romanticize romp* roof* rook room roost* root rope roster rot rotate
rouge rough roughen round rouse roust rout route* rove* row* rub* rubberneck rubbish ruck rue ruff
ruffle ruin rule* rumba rumble ruminate rummage rumor rumour rumple run*/ran rupture rush rust
rustle* rustproof rut

sabotage sack sacrifice sadden saddle* safeguard sag sail salaam salivate sally salt salute salvage
salve samba sample* sanctify sanction sand* sandbag+ sandblast sandbox sandpaper sandwich sanitize
sap* sashay sass sate satiate satirize satisfy saturate sauce saunter savage save* savor savour
savvy saw/sawed/sawn say/said scab scald scale scallop scalp* scam* scamper scan* scandalize
scapegoat scar scare scarf scarper scat scatter scavenge* scent schedule scheme* schlep schmooze
school scissor scoff* scold scoop scoot* scope scorch* score* scorn scotch scour* scourge scout
scowl scrabble scram scramble* scrap scrape* scratch scrawl scream* screech screen screw scribble*
scribe scrimmage scrimp script scroll scrounge* scrub* scrunch scruple scrutinize scry scud scuff
scuffle scull sculpt sculpture scupper scurry scuttle scythe seal* seam sear search* season seat
secede seclude second secrete section secure sedate seduce* see/saw/seen seed seek*/sought seem seep
seesaw seethe segment segregate segue seize select sell*/sold semaphore send*/sent sense sentence
separate sequence sequester serenade serve* service set*/set settle* sever sew*/sewed/sewn shack
shackle shade shadow shaft shake*/shook/shaken sham shamble shame shampoo shape* share* sharpen*
shatter shave*/shaved/shaven shear*/sheared/shorn sheathe shed/shed sheer sheet shell shelter shelve
shepherd shield shift* shill shim shimmer shimmy shin shine*/shone/shined shingle ship* shipwreck
shirk* shiver shoal shock* shoe/shod shoehorn shoo shoot*/shot shop* shoplift* shore short
shortchange shorten shortlist shoulder shout* shove shovel shovel+ show/showed/shown showcase shower
shred* shriek shrill shrimp shrink/shrank/shrunk shrivel shrivel+ shroud shrug shuck shudder
shuffle* shun shunt shush shut/shut shutter shuttle shy sic sicken side sideline sidestep+ sideswipe
sidetrack sidle sieve sift* sigh sight sign* signal signal+ signify signpost silence* silhouette
silt silver simmer simper simplify simulate sin* sing*/sang/sung single sink*/sank/sunk sip siphon
sire sit*/sat site situate size sizzle* skate* skateboard* skedaddle sketch* skew skewer ski* skid
skim* skimp skin* skip* skipper skirl skirmish skirt skitter skive skulk skunk skydive* skylark
skyrocket slab slack* slacken slag slake slalom slam slander slant slap slash* slat slate slather
slaughter slave slaver slay*/slew/slain/slayed sled sledge sledgehammer sleek sleep*/slept sleepwalk
sleet sleigh sleuth slew slice* slick slide*/slid slight slim slime sling*/slung slink/slunk slip*
slit/slit slither sliver slobber slog slop slope slosh slot slouch slough slow slug* sluice slum
slumber slump slur slurp smack* smart smarten smash* smear smell smelt* smile smirk
smite/smote/smitten smock smoke* smolder smooch smooth smother smoulder smudge smuggle* snack
snaffle snag snail snake snap* snare snarl snatch* sneak* sneer sneeze snick snicker sniff* sniffle
snigger snip snipe* snitch snivel snivel+ snooker snoop* snooze snore* snorkel snorkel+ snort snow
snowball snowboard* snowmobile snowplow snowshoe snub snuff* snuffle snuggle soak soap soar sob
sober socialize sock sod soften* soil sojourn solace solder soldier sole solicit solidify solo
solve* somersault soothe sop sorrow sort* sound soundproof soup sour source souse sow*/sowed/sown
space* spacewalk spade spam* span spangle spank spar spare spark sparkle* spat spatter spawn spay
speak*/spoke/spoken spear spearhead specialize specify speck speckle speculate speed*/sped/speeded
spell*/spelled/spelt spellcheck spend*/spent spew spice spiel spiff spike spill/spilled/spilt
spin*/spun spindle spiral spiral+ spirit spit/spat spite splash splat splatter splay splice splint
splinter split*/split splotch splurge splutter spoil*/spoiled/spoilt sponge* sponsor spoof spook
spool spoon sport spot* spotlight/spotlighted/spotlit spout sprain sprawl spray* spread*/spread
spring/sprang/sprung sprinkle* sprint* spritz sprout spruce spur spurn spurt sputter spy squabble
squall squander square squash squat* squawk squeak* squeal* squeegee squeeze* squelch squiggle
squint squire squirm squirrel squirt squish stab stabilize* stable stack staff stage stagger
stagnate stain stake stalemate stalk* stall stammer stamp stampede stanch stand/stood standardize
staple* star starch stare stargaze* start* startle starve stash state station staunch stave stay
steady steal/stole/stolen steam* steamroll steamroller steel steep steepen steer stem stencil
stencil+ step stereotype sterilize stet stew steward stick*/stuck stiff stiffen stifle still
stimulate sting*/stung stink*/stank/stunk stint stipple stipulate stir* stitch stock stockpile
stoke* stomp stone stonewall stooge stoop stop* stopper store storm stow straddle strafe straggle*
straighten strain* strand strangle* strap strategize stray streak* stream* streamline strengthen
stress stretch* stretcher strew/strewed/strewn stride/strode/stridden strike*/struck/stricken
string*/strung strip stripe strive/strived/strove/striven stroke stroll* strop structure struggle
strum strut stub stucco stud study stuff stumble stump stun* stunt stupefy stutter style stymie sub
subdivide subdue subject subjugate sublet+/sublet submerge submit+ subordinate subpoena subscribe*
subside subsidize subsist substitute subsume subtitle subtotal subtract subvert succeed succor
succumb suck* sucker suckle suction sue suffer* suffice suffix suffocate suffuse sugar sugarcoat
suggest suit sulk sully sum summarise summarize summer summon* sun sunbathe* sunburn sunder suntan+
sup supersede supervise supplant supplement supply* support* suppose suppress surcharge surf*
surface surfeit surge surmise surmount surpass surprise surrender surround survey survive suspect
suspend* suss sustain suture swab swaddle swag swagger swallow swamp swan swap swarm swash swat*
swathe sway swear/swore/sworn sweat* sweep*/swept sweeten* swell/swelled/swollen swelter swerve swig
swill swim*/swam/swum swindle* swing*/swung swipe swirl swish switch swivel swivel+ swoon swoop
swoosh swot symbolize sympathize sync synchronize syndicate synthesize* syringe

tab table tabulate tack tackle* tag tail tailgate tailor taint take*/took/taken talk* tally tame*
tamp tamper tan* tangle tango tank* tantalize tap tape taper tar tare target tarnish tarry tart task
tassel taste* tat tatter tattle* tattoo taunt tax taxi teach*/taught team tear/tore/torn tease* tee
teem teeter teethe telegraph telephone teleport telescope televise telex tell*/told temp temper
template tempt* tend tender tenderize* tense tension tent tenure term terminate terrace terrify
terrorize test* testify tether text texture thank thatch* thaw theme theorize thicken* thieve thin
think*/thought thirst thrash* thread threaten thresh* thrill* thrive throb throng throttle
throw*/threw/thrown thrum thrust*/thrust thud thumb thump thunder thwack thwart tick* ticket tickle*
tide tidy tie tighten tile* till* tilt timber time* timetable tin ting tinge/tinged/tingeing tingle
tinker tinkle tinsel tint tip* tipple* tiptoe tire tithe title titter toady toast* toboggan toddle*
toe tog toggle toil* tolerate toll tomahawk tone* tongue tonsure tool toot tootle top* tope topple
torch torment torque torture* toss tot total total+ tote totter touch tough toughen tour tousle tout
tow towel towel+ tower toy trace* track* trade* trademark trail* trailer train* traipse tram tramp
trample trampoline transact transcend transcribe transfer+ transfix transform* transgress transit
transition translate transmit+* transmute transpire transplant transport* transpose trap* trash
travail travel* travel+* traverse trawl* tread/trod/trodden treadle treasure* treat treble tree
trek* trellis tremble trench trend trespass* triage trial trial+ trick trickle trifle trigger trill
trim* trip* triple trisect triumph trivialize troll tromp troop* trot* trouble
troubleshoot/troubleshot trounce trowel truck* truckle trudge true trump trumpet* truncate trundle
truss trust try tryst tube tuck tuft tug tumble* tune* tunnel tunnel+ turf turn* tussle tut tutor
twang tweak tweet* tweeze twiddle twig twin twine twinge twinkle twirl* twist* twit twitch twitter
type typecast/typecast typeset+/typeset typify tyrannize

ululate umpire unbar+ unbend/unbent unbind/unbound unblock unbolt unbox unbuckle unburden unbutton
uncap+ unchain unclasp unclench unclip+ unclog+ uncoil uncork uncouple uncover uncurl undercook
undercut+/undercut underestimate underlie/underlay/underlain underline undermine underpay/underpaid
underpin+ underrate underscore undersell/undersold understand/understood understate understudy
undertake*/undertook/undertaken undervalue underwrite*/underwrote/underwritten undress undulate
unearth unfasten unfold unfollow unfreeze/unfroze/unfrozen unfriend unfurl unglue unhand unhinge
unhitch unhook unicycle unify uninstall unite unlace unlatch unlearn unleash unload unlock
unmake/unmade unmask unmute unnerve unpack unpause unpeg+ unpick unpin+ unplug+ unravel unravel+
unroll unscramble unscrew unseal unseat unsettle unsheathe unsnap+ unstick/unstuck unstop+
unsubscribe untangle untie untuck untwist unveil unwind/unwound unwrap+ unzip+ up upbraid upcycle
update upend upgrade uphold/upheld upholster uplift upload uproot upscale upsell/upsold upset+/upset
upsize upstage upturn upvote urge use* usher usurp* utilize utter

vacate vacation vaccinate vacillate vacuum valet validate value vamoose vamp vandalize vanish
vanquish vape vaporize varnish vary vault* vaunt vector veer vegetate veil vein vend veneer venerate
vent ventilate venture verge verify version vest vet vex vibrate victimize video videotape vie view*
vignette vilify vindicate violate visit visualise visualize vitalize vivify vlog vocalize voice void
volley volunteer vomit vote* vouch* vouchsafe vow voyage* vroom

wad waddle wade* waffle waft wag wage wager waggle wail wainscot wait* waitlist waive*
wake/woke/woken/waked waken walk* wall wallop wallow wallpaper waltz wander* wane wangle want war
warble* ward* warehouse warm warn warp warrant wash* wassail waste* watch* water watermark
waterproof wave waver wax waylay/waylaid weaken wean weaponize wear*/wore/worn weary weasel weather
weave*/wove/woven/weaved web wed wedge wee weed* weekend weep*/wept weigh weight welcome weld* well
welt welter wend wet whack whale* wham wheedle wheel* wheeze whelp whet whiff while whimper whine*
whinge whinny whip whir whirl whirr whisk* whisper* whistle* white whiten* whitewash whittle* whizz
wholesale whomp whoop whoosh whop* whup wick widen widow wield* wig wiggle will wilt wimp win*/won
wince winch wind*/wound/winded window wine wing* wink winkle winnow winter wipe* wire wiretap+ wise
wisecrack wish withdraw/withdrew/withdrawn wither withhold/withheld withstand/withstood witness
wobble wolf wonder woo* woof* word work* workshop+ worm worry* worsen worship wound wow wrack
wrangle* wrap* wreak wreathe wreck* wrench wrest wrestle* wriggle* wring*/wrung wrinkle
write*/wrote/written writhe wrong

yacht yak yammer yank yap yaw yawl yawn yawp yearn yell yellow yelp yen yield yip yodel* yodel+ yoke
yowl

zag zap* zero zest zig zigzag+ zing* zip* zipper zone zonk zoom
