aah abandon abase abash abate abbreviate abdicate abduct abet+ abhor+ abide abolish abort abound
abridge abscond absolve absorb* abstain abstract abuse* abut+ accede accelerate accent accept access
acclaim accommodate accompany accomplish accord accost account accrue accumulate accuse* accustom
ace ache achieve* acknowledge acquaint acquire acquit+ act activate adapt* add* addict addle address
adhere adjoin adjourn adjust* administer admire* admit+ admonish adopt adore adorn advance
advertise* advise* advocate aerate affect affirm affix
afflict afford affront age/aged/ageing aggravate
aggregate agitate agonize agree aid ail aim air alarm alert alienate alight align allay allege
alleviate allocate allot+ allow alloy allude allure ally alter alternate amass amaze amble ambush
amend amount amp amplify* amputate amuse analyse analyze* anchor anger angle* animate annex annotate
announce* annoy annul+ anoint answer anticipate ape
apologise apologize appall appeal appear appease append
applaud apply appoint appraise* appreciate apprehend approach approve approximate arc arch* archive
argue arise/arose/arisen arm armor arouse arraign arrange* array arrest arrive articulate ascend
ascertain ascribe ask aspire assail assault assay assemble* assent assert assess assign assist
associate assort assuage assume assure astonish astound atone attach attack* attain attempt attend
attest attire attract attribute attune auction audit audition augment augur authenticate author
authorize
automate avail avenge* aver+ average avert avoid avow await awake/awoke/awoken awaken award awe axe

baa babble* baby babysit+*/babysat back* backfire backpack*
backslide/backslid backtrack badge badger baffle bag bail
bait bake* balance bale* balk balloon ballot bamboozle ban band bandage bandy bang* banish bank*
bankrupt banter baptize bar barb barbecue bare bargain barge bark* barricade barter base bash bask
baste bat batch bate bath bathe* batten batter battle bawl bay beach bead beam bear*/bore/borne/born
beard beat*/beaten beautify beckon become/became bed bedeck beef beep* befall/befell/befallen befit+
befriend befuddle beg beget+/begot/begotten begin+*/began/begun begrudge beguile behave behead
behold*/beheld belay belch belie believe* belittle bellow belly belong belt bemoan bemuse bench
bend*/bent benefit bequeath berate bereave berth
beseech/beseeched/besought beset+/beset besiege best bestow bet/bet
betray* better bewail bewilder bewitch bias bicker bicycle bid*/bade/bidden bide biff bike* bilk
bill billet billow bin bind*/bound binge/binged/bingeing
birth bisect bite*/bit/bitten blab blabber black blacken
blacklist blackmail* blame blanch blank blanket blare blaspheme blast* blather blaze* blazon bleach*
bleat bleed/bled bleep blemish blend* bless blight blind* blindfold blink* blip blister blitz bloat
block* blockade blog bloody bloom* blossom blot* blotch blow*/blew/blown blubber bludgeon bluff*
blunder blunt blur blurt blush* bluster board* boast* boat* bob bobble bode bodycheck bog boggle
boil* bolster bolt bomb* bombard bond bone bonk boo boogie book bookmark boom* boost* boot booze*
bop border bore* borrow* boss botch bother bottle* bottom bounce* bound* bow bowl* box* boycott
brace* bracket brag braid brain brainwash braise brake branch brand brandish brave brawl* bray braze
breach bread break*/broke/broken breakfast breast breastfeed/breastfed breathe* breed*/bred breeze
brew* bribe brick bridge bridle brief brighten brim brine bring*/brought bristle broach
broadcast*/broadcast broaden broil* broker bronze brood brook browbeat/browbeaten brown browse*
bruise* brush bubble buck bucket buckle bud budge budget buff* buffer buffet bug bugle* build*/built
bulge bulk bulldoze* bully bum bumble bump* bunch bundle bung bungle* bunk bunt buoy burble burden
burgeon burgle burn* burnish burp burrow burst/burst bury
bus/bused/bussed/busing bushwhack busk* bust* bustle busy
butcher butt butter button buttress buy*/bought buzz* bypass

cable cache cackle cadge cage cajole cake calculate calibrate call* calm calve camouflage camp*
campaign* can cancel cancel+ candy cane canoe canter
canvass cap caper capitalize capsize captain caption
captivate capture card care careen career caress carjack* carol* carouse carp carpet carry* cart*
carve* cascade case cash cast*/cast catalog catalogue catapult catcall catch*/caught categorize
cater* caulk cause caution cave cavort caw cease cede celebrate cement censor censure center centre
certify chafe chain chair chalk challenge* champ champion chance change* channel channel+ chant char
characterize charge* charm* chart charter chase* chasten chastise chat chatter cheapen cheat* check*
checkmate cheep cheer cherish chew* chide chill* chime chink chip chirp chirrup chisel choke* chomp
choose*/chose/chosen chop* chortle chorus christen chronicle* chuck chuckle chug churn cinch circle
circulate circumvent cite civilize clack claim clam clamber clamor clamp clang clank clap* clarify
clash clasp
class classify clatter claw clean* cleanse* clear cleave* clench clerk click* climax climb* clinch*
cling/clung clink* clip* cloak clobber clock clog clomp clone clonk clop close clot clothe cloud
clout clown cloy club cluck clue clump clunk* cluster clutch clutter coach coalesce coarsen coast*
coat coax cobble* cock coddle code* coerce coexist cohere coif coil coin coincide collaborate
collapse collar collate collect collide* collude colonize color colour comb combat combine combust
come*/came comfort* command* commemorate commence commend comment commission commit+ commune
communicate commute* compact compare compel+ compensate compete compile* complain* complement
complete complicate compliment comply compose* compost compound comprehend compress comprise
compromise compute* con concatenate conceal concede conceive concentrate concern conclude concoct
concur+ condemn condense* condition* condone conduct confer+ confess confide configure confine
confirm confiscate conflict conform confound confront confuse congeal congest congratulate
congregate conjure* conk connect connive connote conquer consecrate consent conserve consider
consign consist console consolidate consort conspire constitute constrain constrict construct
construe consult consume* contact contain* contaminate contemplate contend* content contest continue
contort contour contract contradict contrast contribute contrive control+* convene converge converse
convert* convey convict convince convulse coo cook* cool* coop cooperate coordinate cop cope copy*
cord cordon core* cork* corner corral+ correct correlate correspond corrode corrupt cosplay cosset
cost/cost couch cough counsel counsel+ count* counter counteract
counterfeit couple course court cover covet cow cower
cozen crab crack* crackle cradle craft cram cramp crane crank crash crate crave crawl* craze creak
cream* crease create credit creep*/crept cremate crest crew crib crick crimp crimson cringe crinkle
cripple crisp crisscross criticize critique croak crochet
crook croon* crop* cross crossbreed/crossbred crouch
crow crowd crown crucify cruise* crumble crumple crunch crusade* crush* crust cry* cube cuddle
cudgel cue cuff cull culminate cultivate cup curate curb curdle cure curl* curry curse curtail
curtain curtsy curve cushion cuss customize cut*/cut cycle

dab dabble* dally dam damage damn damp dampen dance* dandle dangle dapple dare darken darn dart dash
date daub daunt dawdle* dawn daydream*/daydreamed/daydreamt
daze dazzle deaden deafen deal*/dealt debase debate* debit
debug+* debunk debut decant* decay deceive* decide* decipher deck declaim declare decline decode*
decompose decompress decorate decoy decrease decree decry decrypt dedicate deduce deduct deem deepen
deface
defame defang default defeat defect defend* defer+ defile define deflate deflect deform defraud
defray defrost defuse defy degrade dehydrate deify deign deject delay delegate delete deliberate
delight deliver delude deluge delve demand demean demo demolish demonstrate demote demur+ demystify
denote denounce dent denude deny depart depend depict deplane deplete deplore deploy deport depose
deposit deprave deprecate depress deprive derail derange deride derive descend describe descry
desert* deserve design* designate desire desist despair despise despoil destine destroy* detach
detail detain detect deter+ deteriorate determine detest dethrone detonate detour detox detract
devalue devastate develop* deviate devise devolve
devote devour diagnose dial dial+ dice dicker dictate
diddle die diet* differ differentiate diffuse dig*/dug digest dignify digress dilate dilute dim
diminish dimple
din dine* ding dint dip* direct dirty disable disagree disallow disappear disappoint disapprove
disarm disassemble disband disbar+ disbelieve discard discern discharge discipline disclaim*
disclose discolor disconnect discontinue discount discourage discover* discredit discriminate
discuss disdain disembark disengage disfigure disgorge disgrace disguise disgust dish dishonor
disinfect disinherit dislike dislocate dislodge dismantle dismay dismember dismiss dismount disobey
disorient disown disparage dispatch* dispel+ dispense* disperse displace display displease dispose
disprove dispute disqualify disregard disrobe disrupt dissect dissent* dissipate dissolve dissuade
distance distend distill* distinguish distort distract distress distribute distrust disturb ditch
dither dive* diverge diversify divert divest divide* divine* divorce divulge dock* doctor document
dodder dodge* doff dog dole domesticate dominate don donate doodle* doom dope dose doss dot dote
double doubt* douse dovetail down downgrade download downplay downsize dowse* doze draft drag drain*
dramatize drape* draw*/drew/drawn drawl dread dream* dredge* drench dress* dribble* drift* drill
drink*/drank/drunk drip drive*/drove/driven drizzle drone drool droop drop* dropkick drown drowse
drub drudge drug drum* dry dub duck duel duel+ dull dumbfound dump* dunk dupe duplicate dust* dwarf
dwell*/dwelled/dwelt dwindle dye*

earmark earn* earth ease eat*/ate/eaten eavesdrop+* ebb eclipse economize eddy edge edify edit
educate efface effect egg eject eke elaborate elapse elate elbow elect electrify elevate elicit
elide eliminate elongate elope elude email emanate embalm embark embarrass embed+ embellish
embezzle* embitter emblazon embody embolden emboss embrace embroider embroil emcee emend emerge
emigrate emit+* emote empanel empathize emphasize employ* empower empty emulate enable* enact enamel
encamp encapsulate encase enchant* encircle enclose encode* encompass encounter encourage encroach
encrust encrypt encumber end endanger endear endeavor endorse endow endure energize enfold enforce*
engage engender engineer engorge engrave* engross engulf enhance enjoin enjoy enlarge enlighten
enlist enliven enmesh ennoble enquire enrage enrich enrol+ enroll enshrine enslave ensnare ensue
ensure entail entangle enter entertain* enthrall enthrone enthuse entice entitle entomb entrance
entrap+ entreat entrench entrust entwine enumerate
envelop envisage envision envy equal equal+ equalize*
equate equip+ eradicate erase* erect erode err erupt escalate escape eschew escort espouse espy
essay establish esteem estimate estrange etch* evacuate evade evaluate evangelize evaporate even
evict evince evoke evolve exact exaggerate exalt examine* exasperate excavate exceed excel+ except
excerpt exchange excise excite exclaim exclude excrete excuse execute exemplify exempt exercise
exert exhale exhaust exhibit exhilarate exhort exhume exile exist exit exonerate exorcise expand
expect expedite expel+ expend experience experiment expiate expire explain explode exploit explore*
export* expose expound express expunge extend extinguish* extol+ extort extract extricate extrude
exude exult eye eyeball

fabricate face facilitate factor fade fail faint fake* fall/fell/fallen falsify falter fan fancy
fantasize fare farm* farrow fascinate fashion fast fasten* father fathom fatigue fatten fault favor
favour fawn fax faze fear feast feather feature feed*/fed feel*/felt feign feint fell fence* fend*
ferment ferret ferry fertilize* fester festoon fetch fete fetter feud fib* fiddle* fidget field*
fife fight*/fought figure filch file fill* fillet film filter finalize finance find*/found fine
finesse finger finish* fire firm fish* fit fix* fixate fizz fizzle flag flail flake flame flank
flap* flare flash* flatline flatten flatter* flaunt flavor flavour flaw flay fleck fledge flee/fled
fleece flesh flex flick flicker flinch fling/flung flip* flirt flit float* flock flog flood floor
flop floss flounce flounder flour flourish flout flow flower flub fluctuate fluff flummox flunk
flurry flush fluster flute flutter fly*/flew/flown foal foam fob
focus/focused/focussed/focussing fog foil foist fold* follow*
foment fondle fool foot* forage* foray forbear/forbore/forborne
forbid+/forbade/forbidden force ford forecast*/forecast
foreclose foresee/foresaw/foreseen foreshadow forestall foretell/foretold forewarn forfeit forge*
forget+/forgot/forgotten forgive/forgave/forgiven fork form format+ formulate
forsake/forsook/forsaken forswear/forswore/forsworn fortify
forward fossilize foster foul found* founder fox fracture fragment
frame* frank fray frazzle freak freckle free freelance
freeload freeze*/froze/frozen freight frequent freshen*
fret frighten frill fringe frisk fritter frizz frizzle front frost froth frown fruit frustrate fry*
fuddle fudge fuel fuel+ fulfill fumble fume fumigate
function fund funnel furl furnish furrow further fuse
fuss

gab gabble gad gaff gag gain gall gallop galvanize gamble* gambol game* gang gap gape garb garble
garden* gargle garland garner garnish garrison gas gash gasp gate gatecrash* gather* gauge gawk gawp
gaze* gear gel geld generalize generate germinate gesture get/got/gotten ghost gibber gibe gift
giggle gild gird* girdle give*/gave/given gladden glamorize glance glare glaze gleam glean* glide*
glimmer glimpse glint glisten glitch glitter gloat glom glorify glory gloss glove glow glower glue
glug glut gnarl gnash gnaw goad gobble* goggle golf* goof google gore gorge gossip gouge govern
grab* grace grade* graduate graft* grandstand grant graph grapple grasp grate* gratify gravitate
gray graze* grease green greet* grieve grill grimace grin grind*/ground grip* gripe groan groom*
groove grope gross grouch ground group* grouse grout grovel grow*/grew/grown growl* grub grudge
grumble* grunt guarantee guard guess* guest guffaw guide gull gulp gum gun* gurgle gush* gust gut
gutter guzzle* gybe gyrate

hack* haggle* hail hallow hallucinate halt halve hammer hamper hamstring/hamstrung hand handcuff
handicap+ handle* handpick hang*/hung/hanged hanker happen harangue harass harbor harbour harden
hare hark harm harmonize harness harp harpoon harrow harry* harvest* hash hassle hasten hatch hate*
haul* haunt hawk* hazard haze head* headbutt headhunt* headline heal* heap hear*/heard hearken
hearten heat* heave heckle* hedge heed heel heft heighten help* hem herald herd* hesitate
hew*/hewed/hewn hex hibernate hiccup hide/hid/hidden hie highlight* hijack* hike* hinder hinge hint
hire hiss hit*/hit hitch hitchhike* hive hoard* hoax* hobble hobnob+ hock hoe hog hoist hold*/held
hole holiday holler hollow home hone honk honor honour hood hoodwink hoof hook hoop hoot* hop* hope
horn horrify hose host hotfoot hound house hover howl* huddle huff hug* hulk hull hum humanize
humble humidify humiliate humor humour hump hunch hunger hunker hunt* hurdle* hurl* hurry hurt/hurt
hurtle hush husk hustle* hydrate hype hyphenate hypnotize

ice idealize identify* idle* idolize ignite ignore illuminate illustrate image imagine imbibe imbue
imitate immerse immigrate immunize impact impair impale impart impeach impede impel+ imperil
impersonate impinge implant implement implicate implode implore imply import* impose impound
impoverish impress imprint imprison improve improvise impugn impute inaugurate inbreed/inbred
incapacitate incense inch incinerate incise incite incline include incorporate increase increment
incriminate incubate incur+ indent index indicate indict induce induct indulge infect infer+ infest
infiltrate inflame inflate inflect inflict influence inform* infringe infuriate infuse ingest
inhabit inhale* inherit inhibit initial initialize initiate inject injure ink inlay/inlaid innovate
inoculate input+/input inquire* inscribe insert insinuate
insist inspect inspire install* instigate instill
institute instruct insulate insult insure* integrate intend intensify inter+ interact intercede
intercept interest interfere interject interlace interlock intern interpolate interpret* interrogate
interrupt intersect intertwine intervene interview*
interweave/interwove/interwoven intimate intimidate intone intoxicate intrigue
introduce intrude* intuit inundate inure invade* invalidate invent invert invest investigate
invigorate invite invoice invoke involve ionize irk iron irrigate irritate isolate issue italicize
itch itemize iterate

jab jabber jack jade jag jail* jam* jangle jar jaunt jaw jaywalk jazz jeer jell jeopardize jerk
jest* jet jettison jib jibe jig jiggle jilt jingle jink jinx jitter jive jockey jog* joggle join*
joint joke* jolt josh jostle jot* jounce journey joust* judder judge jug juggle* juice* jumble jump*
junk justify jut juxtapose

kayak* keel keep*/kept ken kern key kick* kickstart kid kidnap+* kill* kindle kink kiss* kit kite
knead knee kneel/knelt/kneeled knell knife knight knit* knock* knot know/knew/known knuckle kowtow

label label+ labor* labour* lace lacerate lack lacquer
ladle lag lam lamb lambaste lame lament laminate
lampoon lance* land* landscape* languish lap lapse lard lark lase lash lasso last latch lather laud
laugh launch* launder lave lavish lay/laid layer laze
leach lead*/led leaf league leak lean/leaned/leant
leap*/leapt/leaped learn*/learned/learnt lease leash leave/left leaven lecture* leech leer legalize
legislate lend*/lent lengthen lessen let/let letter
level level+ lever leverage levitate levy liaise libel
liberate license lick lie/lied/lain lift* light/lit/lighted lighten like liken lilt limber lime
limit limn limp line* linger link* lionize liquefy liquidate lisp list listen* litigate litter live
liven load* loaf* loan loathe lob lobby localize locate lock* lodge* loft log* loiter* loll lollop
long look* loom loop loose loosen loot* lop lope lord lose*/lost lounge* love* low lowball lower
lube lubricate luck luff lug luge lull lumber lump lunch lunge lurch lure lurk* lust

machine madden magnetize magnify* mail* maim maintain major make*/made malfunction malign malinger
malt man manacle manage* mandate maneuver mangle manhandle manicure manifest manipulate manufacture*
map mar maraud* marble march* marginalize marinate mark*
market* maroon marry marshal martyr marvel marvel+
mash* mask masquerade mass massacre massage master mastermind mat match mate materialize matter
mature maul maximize mean/meant meander measure mechanize meddle* mediate medicate meditate meet/met
meld mellow melt memorize menace mend* mention mentor meow merge* merit mesh mesmerize mess message
mete meter mew mewl micromanage microwave miff migrate mike milk mill* mime mince* mind* mine*
mingle minimize minister mint mire mirror misalign misbehave miscalculate miscast/miscast miscount
misdirect misfile misfire misguide mishandle mishear/misheard misinform misinterpret misjudge
mislabel mislay/mislaid mislead/misled mismanage mismatch misname misplace misprint misquote
misread/misread misrule miss misspeak/misspoke/misspoken
misspell/misspelled/misspelt misspend/misspent mist
mistake/mistook/mistaken mistime mistreat mistrust mistype misunderstand/misunderstood misuse
mitigate mix* moan* mob mobilize mock* model model+ moderate modernize modify* modulate moil moisten
moisturize* mold molder mollify molt monitor monkey monopolize moo mooch* moon moonlight moor moot
mop mope moralize morph mortgage mortify mosey mosh mother motion motivate motor mottle mould moult
mound mount mourn* mouth move* mow*/mowed/mown muck muddle muddy muff muffle* mug* mulch mull
multiply* multitask mumble* mummify munch* murder* murmur muscle muse mush* mushroom muss muster
mutate mute mutilate mutiny mutter muzzle mystify

nab nag nail name nap narrate narrow nationalize nauseate navigate near neaten necessitate neck need
needle negate neglect negotiate neigh neighbor nerve nest nestle net nettle network neuter
neutralize nibble* nick nickname niggle nip* nitpick* nix nobble nock nod nominate normalize nose
nosedive nosh notch note notice notify nourish nudge nuke nullify numb number nurse nurture nuzzle

obey obfuscate object obligate oblige obliterate obscure observe* obsess obstruct obtain obviate
occasion occlude occupy* occur+ offend* offer officiate offload offset+/offset ogle oil oink okay
omit+ ooh ooze open* operate opine oppose oppress opt optimize orate orbit* orchestrate ordain order
organise* organize* orient originate ornament orphan oscillate ossify ostracize oust out
outbid+/outbid outclass outdistance outdraw/outdrew outfight/outfought outfit+* outflank outfox
outgrow/outgrew/outgrown outguess outjump outlast outlaw outline outlive outmatch outnumber outpace
outperform outplay output+/output outrage outrank
outrun+/outran outscore outsell/outsold outshine/outshone
outsmart outsource outspend/outspent outstay outstrip+ outswim+/outswam outthink/outthought outvote
outweigh outwit+ outwork overact overawe overbook overbuy/overbought overcharge overcome/overcame
overcook overcrowd overdose overdraw/overdrew/overdrawn
overeat/overate/overeaten overfeed/overfed overfill overfish
overflow overgrow/overgrew/overgrown overhang/overhung overhaul overhear/overheard overheat overjoy
overlap+ overlay/overlaid overload overlook overpay/overpaid overpower overprice overrate overreach
overreact override/overrode/overridden overrule overrun+/overran oversee*/oversaw/overseen
oversell/oversold overshadow overshoot/overshot oversleep/overslept overspend/overspent overstate
overstay overstep+ overstock overtake/overtook/overtaken overtax overthink/overthought
overthrow/overthrew/overthrown overturn overuse overwater overwhelm overwork
overwrite/overwrote/overwritten owe own* oxidize

pace* pacify* pack* package pad paddle* padlock page* pain paint* pair pale pall palm palpitate
pamper pan pander panel pant paper parachute parade parallel paralyze paraphrase parboil parcel
parch pardon pare parent park parley parody parole parrot parry parse* part partake/partook/partaken
participate partition partner party pass paste pasture pat patch patent patrol+ patronize patter
pattern pause pave* paw pawn pay*/paid peak peal peck
pedal pedal+ peddle* pee peek peel* peep* peer peeve
peg pelt pen penalize pencil penetrate pension people pep pepper perceive perch percolate perfect
perforate perform* perfume perish perjure perk perm permeate permit+ perpetrate perplex persecute
persevere persist personalize personify perspire persuade pertain perturb peruse pervade pervert
pester pet peter petition petrify phase phone photocopy* photograph* phrase pick* picket pickle
pickpocket picture piddle piece pierce pig piggyback pile pilfer pillage pillory pillow pilot pin
pinch pine ping pinion pinpoint pioneer pip pipe* pique pirate pirouette pit pitch* pith pity pivot
placate place plagiarize plague plait plan* plane plank plant* plaster* plate play* playact
plead/pleaded/pled please pleat pledge plod* plonk plop plot* plough plow pluck plug plumb* plume
plummet plump plunder* plunge* plunk ply poach* pock pocket pod point* poise poison* poke* polarize
pole police polish* poll pollinate pollute* ponder poo pool poop pop* popularize populate pore port
portend portion portray pose* posit position possess post* postpone postulate posture pot potter
pouch pounce pound pour pout powder power practice practise praise prance* prank prate prattle pray*
preach* prearrange prebook precede precipitate preclude precook predate predict preempt preen
preface prefer+ prefix preheat prejudge prejudice preload premiere preoccupy preorder prep prepare
prepay/prepaid preplan+ presage prescribe present* preserve* preside press pressure presume pretend*
prevail prevent preview prewash prey price prick prickle pride prime* primp print* prioritize prise
privilege prize probe proceed process proclaim procrastinate procure prod produce* profane profess
proffer profile profit program+* progress prohibit project proliferate prolong promenade promise
promote* prompt* pronounce proof proofread*/proofread prop propagate propel+* prophesy propose
proposition propound prosecute prospect prosper protect protest* protract protrude
prove/proved/proven provide* provision provoke prowl* prune* pry psych publicize publish* pucker
puddle puff* puke pull pulp pulsate pulse pulverize pummel pump pun punch* punctuate puncture punish
punt* purchase* puree purge purify* purl purloin purport purr purse pursue* purvey push* put/put
putrefy putt* putter puzzle*

quack quadruple quaff quail quake qualify* quantify
quarantine quarrel quarrel+ quarry quarter quash quaver
quell quench query quest question* queue/queued/queueing
quibble quicken quiet quieten quilt* quip quit*/quit quiver
quote

race* rack radiate radicalize radio raffle raft rag rage raid* rail railroad rain raise rake rally
ram ramble* ramify ramp rampage ranch* range* rank rankle ransack ransom rant* rap* rasp rat ratchet
rate ratify ration rationalize rattle* ravage rave* ravel ravish raze razz reach reacquaint react
reactivate read*/read readjust readmit+ ready reaffirm realign realise realize ream* reap* reappear
reapply reappoint rear rearm rearrange reason reassemble reassert reassess reassign reassure
reattach reawaken rebate rebel+ rebind/rebound rebook reboot rebound rebrand rebuff rebuild/rebuilt
rebuke rebut+ recalculate recall recant recap+ recapture recast/recast recede receive* recharge
recheck recite
reckon reclaim reclassify recline* recode recognise recognize recoil recollect recolor recommend
recommit+ recompense reconcile reconnect reconsider reconstruct recook recopy record* recount recoup
recover recreate recruit* rectify recuperate recur+ recut+/recut recycle redden redecorate redeem*
redefine redeliver redeploy redesign redevelop redial redirect rediscover redistribute redouble
redraft
redraw/redrew/redrawn redress reduce* reedit reef reek reel reelect reemerge reenact reenter
reequip+ reexamine refer+ referee reference refile refill refine* refinish refit+ reflect refocus
refold reforge reform* reformat+ refract refrain reframe refreeze/refroze/refrozen refresh*
refrigerate refry refuel refuel+ refund refurbish
refuse refute regain regale regard regenerate regift
register regress regret+ regroup regrow/regrew/regrown regulate rehang/rehung rehash rehearse reheat
rehire rehome rehouse reign reignite reimagine reimburse rein reinforce reinsert reinstall reinstate
reintroduce
reinvent reinvest reissue reiterate reject rejoice rejoin rejuvenate rekindle relabel relapse relate
relaunch relax relay relearn release relegate relent relieve relight/relit reline relink relinquish
relish relist relive reload relocate relock rely remain remake/remade remand remap+ remark remarry
remaster rematch remedy remelt remember remind* reminisce remit+ remix remodel remold remount
remove* rename rend/rent render renege renew renounce renovate rent* renumber reoccur+ reopen
reorder reorganize repack repackage repaint repair* repave repay/repaid repeal repeat* repel+ repent
rephrase replace replan+ replant replay replenish replicate reply report* repose reposition
repossess repost repot+ represent repress reprice reprieve reprimand reprint reprise reproach
reproduce reprogram+ reprove repudiate repulse repurpose repute request require requite requote
reread/reread rerecord reroll reroute rerun+/reran resave rescan+ reschedule rescind rescue* reseal
research* reseat reseed resell*/resold resemble resend/resent resent reserve reset+/reset resettle
reshape reship+ reshoot/reshot reshuffle reside resign resist resize resole resolve resonate resort
resound respawn respect respell respire respond* rest restack restart restate restock restore*
restrain restrict restring/restrung restructure restyle resubmit+ result resume resupply resurface
resurrect retag+ retail* retain* retake/retook/retaken retaliate retape retch reteach/retaught
retell/retold retest rethink/rethought retie retire retitle retool retort retouch retrace retract
retrain retread retreat retrieve* retrofit+ retry retune return retweet retype reunite reuse rev
revalue revamp reveal revel* revenge reverberate revere reverse revert review* revile revise revisit
revive revoke revolt revolve* revote reward rewash reweigh rewind/rewound rewire reword rework
rewrap+ rewrite/rewrote/rewritten rezone rhyme rib ricochet rid/rid riddle ride*/rode/ridden ridge
ridicule riff riffle rifle rig* right rile rim ring*/rang/rung/ringed rinse riot* rip* ripen ripple
rise*/rose/risen risk rival rival+ rive rivet* roam*
roar roast* rob* robe rock* rocket roil roll* romance
romanticize romp* roof* rook room roost* root rope rot rotate rouge rough roughen round rouse roust
rout route* rove* row* rub* rubberneck ruck rue ruffle ruin rule* rumble ruminate rummage rumor
rumple run*/ran rupture rush rust rustle* rut

sabotage sack sacrifice sadden saddle* safeguard sag sail salivate sally salt salute salvage salve
sample* sanctify sanction sand* sandblast sandwich sanitize sap* sashay sass sate satiate satirize
satisfy saturate sauce saunter savage save* savor savour saw/sawed/sawn say/said scab scald scale
scallop scalp* scam* scamper scan* scandalize scapegoat scar scare scarf scarper scatter scavenge*
scent schedule scheme* schlep schmooze school scoff* scold scoop scoot* scope scorch* score* scorn
scotch scour* scourge scout scowl scrabble scram scramble* scrap scrape* scratch scrawl scream*
screech screen screw scribble* scrimp script scroll scrounge* scrub* scrunch scruple scrutinize scry
scud scuff scuffle scull sculpt sculpture scupper scurry scuttle scythe seal* seam sear search*
season seat secede seclude second secrete section secure sedate seduce* see/saw/seen seed
seek*/sought seem seep seesaw seethe segment segregate segue seize select sell*/sold send*/sent
sense sentence separate sequence sequester serenade serve* service set*/set settle* sever
sew*/sewed/sewn shack shackle shade shadow shaft shake*/shook/shaken sham shamble shame shampoo
shape* share* sharpen* shatter shave*/shaved/shaven shear*/sheared/shorn sheathe shed/shed sheer
shell shelter shelve shepherd shield shift* shimmer shimmy shin shine*/shone/shined shingle ship*
shipwreck shirk* shiver shock* shoe/shod shoo shoot*/shot shop* shoplift* shore short shortchange
shorten shoulder shout* shove shovel shovel+ show/showed/shown showcase shower shred* shriek shrill
shrink/shrank/shrunk shrivel shroud shrug shuck shudder shuffle* shun shunt shush shut/shut shutter
shuttle shy sicken side sidestep+ sideswipe sidetrack
sidle sieve sift* sigh sight sign* signal signal+
signify silence* silhouette silt silver simmer simper simplify simulate sin* sing*/sang/sung single
sink*/sank/sunk sip siphon sire sit*/sat site situate size sizzle* skate* skateboard* skedaddle
sketch* skew skewer ski* skid skim* skimp skin* skip* skirl skirmish skirt skitter skive skulk skunk
skydive* skyrocket slack* slacken slake slam slander slant slap slash* slat slate slather slaughter
slave slaver slay*/slew/slain/slayed sled sledge sleep*/slept sleepwalk sleet slew slice* slick
slide*/slid slight slim slime sling*/slung slink/slunk slip* slit/slit slither slobber slog slop
slope slosh slot slouch slough slow slug* sluice slum slumber slump slur slurp smack* smart smarten
smash* smear smell smelt* smile smirk smite/smote/smitten smock smoke* smolder smooch smooth smother
smoulder smudge smuggle* snack snaffle snag snail snake snap* snare snarl snatch* sneak* sneer
sneeze snick snicker sniff* sniffle snigger snip snipe* snitch snivel snoop* snooze snore* snorkel
snort snow snowball snowboard* snub snuff* snuffle snuggle soak soap soar sob sober socialize sock
sod soften* soil sojourn solace solder soldier sole solicit solidify solo solve* soothe sop sorrow
sort* sound sour source souse sow*/sowed/sown space* spade spam* span spangle spank spar spare spark
sparkle* spatter spawn spay speak*/spoke/spoken spear spearhead specialize specify speckle speculate
speed*/sped/speeded spell*/spelled/spelt spellcheck spend*/spent spew spice spiff spike
spill/spilled/spilt spin*/spun spiral spirit spit/spat spite splash splat splatter splay splice
splint splinter split*/split splotch splurge splutter spoil*/spoiled/spoilt sponge* sponsor spoof
spook spool spoon sport spot* spotlight/spotlighted/spotlit
spout sprain sprawl spray* spread*/spread
spring/sprang/sprung sprinkle* sprint* spritz sprout spruce spur spurn spurt sputter spy squabble
squall squander square squash squat* squawk squeak* squeal* squeeze* squelch squiggle squint squire
squirm squirt squish stab stabilize* stable stack staff stage stagger stagnate stain stake stalk*
stall stammer stamp stampede stanch stand/stood standardize staple* star starch stare stargaze*
start* startle starve stash state station stave stay steady steal/stole/stolen steam* steamroll
steel steep steepen steer stem stencil step stereotype sterilize stet stew stick*/stuck stiffen
stifle still stimulate sting*/stung stink*/stank/stunk stint stipple stipulate stir* stitch stock
stockpile stoke* stomp stone stonewall stooge stoop stop* store storm stow straddle strafe straggle*
straighten strain* strand strangle* strap strategize stray streak* stream* streamline strengthen
stress stretch* strew/strewed/strewn stride/strode/stridden
strike*/struck/stricken string*/strung strip
stripe strive/strived/strove/striven stroke stroll*
strop structure struggle strum strut stub stud study
stuff stumble stump stun* stunt stupefy stutter style stymie subdivide subdue subject subjugate
sublet+/sublet submerge submit+ subscribe* subside subsidize subsist substitute subsume subtitle
subtract subvert succeed succor succumb suck* suckle sue suffer* suffice suffix suffocate suffuse
sugar sugarcoat suggest suit sulk sully sum summarise summarize summon* sun sunbathe* sunburn sunder
sup supersede supervise supplant supplement supply* support* suppose suppress surf* surface surge
surmise surmount surpass surprise surrender surround survey survive suspect suspend* suss sustain
suture swab swaddle swag swagger swallow swamp swan swap swarm swash swat* swathe sway
swear/swore/sworn sweat* sweep*/swept sweeten* swell/swelled/swollen swelter swerve swig swill
swim*/swam/swum swindle* swing*/swung swipe swirl swish switch swivel swoon swoop swoosh swot
symbolize sympathize sync synchronize synthesize*

tab table tabulate tack tackle* tag tail tailgate tailor taint take*/took/taken talk* tally tame*
tamp tamper tan* tangle tango tank* tantalize tap tape taper tar tare target tarnish tarry task
taste* tat tatter tattle* tattoo taunt tax taxi teach*/taught team tear/tore/torn tease* tee teem
teeter teethe telegraph telephone teleport telescope televise tell*/told temp temper tempt* tend
tender tenderize* tense tent term terminate terrace terrify terrorize test* testify tether text
texture thank thatch* thaw theorize thicken* thieve thin think*/thought thirst thrash* thread
threaten thresh* thrill* thrive throb throng throttle throw*/threw/thrown thrum thrust*/thrust thud
thumb thump thunder thwack thwart tick* ticket tickle* tide tidy tie tighten tile* till* tilt time*
timetable tin tingle tinker tinkle tint tip* tipple* tiptoe tire tithe title titter toady toast*
toboggan toddle* toe tog toggle toil* tolerate toll tone* tool toot tootle top* tope topple torch
torment torture* toss tot total total+ tote totter
touch toughen tour tousle tout tow towel tower toy
trace* track* trade* trail* train* traipse tram tramp trample transact transcend transcribe
transfer+ transfix transform* transgress translate transmit+* transmute transpire transplant
transport* transpose trap* trash travel* travel+*
traverse trawl* tread/trod/trodden treasure* treat treble
trek* tremble trench trend trespass* trick trickle trifle trigger trill trim* trip* triple trisect
triumph trivialize troll tromp troop* trot* trouble troubleshoot/troubleshot trounce truck* trudge
trump trumpet* truncate trundle truss trust try tuck
tuft tug tumble* tune* tunnel tunnel+ turf turn* tussle
tut tutor twang tweak tweet* tweeze twiddle twig twin twine twinge twinkle twirl* twist* twit twitch
twitter type typecast/typecast typeset+/typeset typify tyrannize

ululate umpire unbar+ unbend/unbent unbind/unbound unblock unbolt unbox unbuckle unburden unbutton
uncap+ unchain unclasp unclench unclip+ unclog+ uncoil uncork uncouple uncover uncurl undercook
undercut+/undercut underestimate underlie/underlay/underlain underline undermine underpay/underpaid
underpin+ underrate underscore undersell/undersold understand/understood understate
undertake*/undertook/undertaken undervalue underwrite*/underwrote/underwritten
undress undulate unearth unfasten unfold unfollow
unfreeze/unfroze/unfrozen unfriend unfurl unglue unhand unhinge unhitch unhook unify uninstall unite
unlace unlatch unlearn unleash unload unlock unmake/unmade unmask unmute unnerve unpack unpause
unpeg+ unpick unpin+ unplug+ unravel unravel+ unroll
unscramble unscrew unseal unseat unsettle unsheathe
unsnap+ unstick/unstuck unstop+ unsubscribe untangle untie untuck untwist unveil unwind/unwound
unwrap+ unzip+ up upbraid upcycle update upend upgrade uphold/upheld upholster uplift upload uproot
upsell/upsold upset+/upset upsize upstage upturn upvote urge use* usher usurp* utilize utter

vacate vacation vaccinate vacillate vacuum validate value vamoose vamp vandalize vanish vanquish
vape vaporize varnish vary vault* vaunt veer vegetate veil vein vend veneer venerate vent ventilate
venture verge verify vest vet vex vibrate victimize video vie view* vilify vindicate violate visit
visualise visualize vitalize vivify vlog vocalize voice void volley volunteer vomit vote* vouch*
vouchsafe vow voyage* vroom

wad waddle wade* waffle waft wag wage wager waggle wail wait* waitlist waive* wake/woke/woken/waked
waken walk* wall wallop wallow wallpaper waltz wander* wane wangle want war warble* ward* warm warn
warp warrant wash* waste* watch* water waterproof wave waver wax waylay/waylaid weaken wean
weaponize wear*/wore/worn weary weasel weather weave*/wove/woven/weaved web wed wedge weed*
weep*/wept weigh weight welcome weld* well welt welter wend wet whack whale* wham wheedle wheel*
wheeze whelp whet whiff while whimper whine* whinge whinny whip whir whirl whirr whisk* whisper*
whistle* whiten* whitewash whittle* whizz whomp whoop whoosh whop* wick widen widow wield* wig
wiggle will wilt win*/won wince winch wind*/wound/winded wine wing* wink winkle winnow winter wipe*
wire wiretap+ wise wisecrack wish withdraw/withdrew/withdrawn wither withhold/withheld
withstand/withstood witness wobble wolf wonder woo* woof* word work* worm worry* worsen worship
wound wow wrack wrangle* wrap* wreak wreathe wreck* wrench wrest wrestle* wriggle* wring*/wrung
wrinkle write*/wrote/written writhe wrong

yacht yak yammer yank yap yaw yawl yawn yawp yearn yell yellow yelp yen yield yip yodel* yoke yowl

zag zap* zero zest zig zigzag+ zing* zip* zone zonk zoom
