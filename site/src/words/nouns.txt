aardvark abacus abaya abbe abbess abbey abbot abbreviation abdomen abductor aberration ability abode
abolition abomination abortion abrasion absence absentee abstraction absurdity abyss acacia academic
academy acai acceleration accelerator accessory accident accolade accompaniment accomplice
accomplishment
accordion accountant accumulation accusation acetate achievement acid acknowledgement acknowledgment
acolyte acorn acquaintance
acquisition acre acrobat acronym acrostic acrylic action activation activist activity actor actress
actuary adage adagio adaptation addendum/addenda adder addiction
addition additive adept adhesive adieu/adieux/adieus adjective
adjunct adjustment admin administration administrator admiral admission admonition adobe adolescent
adoption
adoration adult advancement advantage advent adventure adventurer adverb adversary advert
advertisement advisor adze aeon aerial aerie aerosol affair affection affidavit affiliate
affiliation affinity
affirmation affliction afternoon agar agate agave agency agenda agent aggregation aggressor aglet
agony agora agreement ague aide ailment aioli airbag airfield airhead airline airliner airlock
airman/airmen airplane airport airship airstrip airway aisle ait alb albatross albino album alcohol
alcoholic alcove alder ale alef alehouse algorithm alias alibi alien alignment alkali alkyl
allegation allegory allergy alley alliance alligator allocation allotment allotrope allowance
allusion almanac almond aloe alp alpaca alpha alphabet altar alteration alternative altitude alto
alum alumna/alumnae alumnus/alumni amah amateur ambassador
ambiguity ambition ambulance amendment amenity amethyst amide amigo
amine amnesty amoeba/amoebae/amoebas amp ampere ampersand
amphibian amplitude amulet amusement anachronism anaconda anagram
analog analogue analogy analysis/analyses analyst anarchist anatomy ancestor anchovy android
anecdote anemone anesthetic angel ani anil animal animation anion ankh ankle anklet annal annexe
anniversary annotation announcement annoyance annual annuity anode anole anomaly anorak ant antacid
anteater antelope antenna/antennae/antennas anthem anther
anthill anthology antibiotic antibody antic anticipation
antidote antique antler antonym anvil anxiety aorta
apartment aperture apex/apices/apexes aphid aphorism apiary
apnea apogee apology apostle apostrophe app apparition
appearance appendage appendix/appendices/appendixes appetite
appetizer apple appliance applicant application appointment appraisal appreciation apprentice
approval approximation apricot apron apse aptitude aqua
aqualung aquarium/aquaria/aquariums aqueduct aquifer arachnid
arbiter arbor arcade archbishop archduke architect archway area arena argot argument aria aril
aristocrat ark armada armadillo armband armchair armful armhole armload armory armpit armrest army
aroma arrangement arrival arrow arrowhead arsenal arsonist art artery artichoke article artifact
artisan artist artwork arum ascension ascent ascot ash ashram ashtray aside asp aspect aspen aspic
aspiration aspirin ass assailant assassin assembly assertion assessment assessor asset assignment
assistant association assumption assurance aster asterisk asteroid astronaut astronomer asylum
atheist athlete atlas atmosphere atoll atom atrium/atria/atriums
atrocity attachment attar attendant attention
attic attitude attorney attraction attribution auctioneer audience auditor auger auk aunt auntie
aura aurora authority authorization auto autograph
automaton/automata/automatons automobile autopsy autumn avalanche avatar avenue
aversion aviary aviator avocado avocet awl awn awning axiom axis/axes axle axolotl axon aye azalea
azimuth azole

babe baboon bachelor backbone backdrop backflip
background backhoe backlash backlog backpack backseat
backspace backspin backstop backstroke backup backwater
backyard bacterium/bacteria badland badness bagel bagful bagger
bagpipe baguette bailiff bairn bakery balcony ball ballad ballerina ballet ballpark ballpoint
ballroom balm balsa balsam bamboo banana bandana bandit bandstand bandwagon bane bangle banister
banjo banknote banner banquet banquette banshee bantam banyan baobab bap baptism barbarian barbell
barber bard barista baritone barkeep barmaid barman/barmen barn barnacle barnyard barometer baron
baroness barony barrack barrage barrel barrier barrister barrow bartender baseball baseline basement
basilisk basin basis/bases basket basketball bass bassist bassoon bastion bathhouse bathrobe
bathroom bathtub batik baton batsman/batsmen battalion battery battlefield battleship batwing bauble
bawd bayonet bayou bazaar bazooka beachhead beacon beadle beagle beak beaker bean beanbag beanie
beanstalk bearing bearskin beast beating beatnik
beau/beaux/beaus beaut beauty beaver beck bedbug bedpan bedpost
bedrock bedroom bedsheet bedside bedspread bedtime bee beech beefsteak beehive beekeeper beeline
beer beet beetle beetroot beggar beginning begonia behavior behaviour behemoth behest being belfry
belief bell belle bellhop belonging beluga benchmark benefactor bequest beret berg berk berm berry
beryl besom bestseller beta betel bevel beverage bevy bey bezel bib bible bicep biddy bidet bier
biggie bighorn bight bigot bigwig biker bikini bilby bilge billboard billion billionaire billy
binding biography biologist biome biopsy biota biped biplane birch bird birdbath birdcage birdhouse
birdie birthday birthmark birthplace biscuit bishop bisque bistro bit bitmap bittern bivalve bivouac
biz blackberry blackbird blackboard blackjack blacklist blackout blacksmith bladder blade blankie
blessing blimp blini blizzard blob bloc blockage blog blogger bloke blonde blood bloodhound blooper
blouse blowgun blowhole blowout blowtorch blue bluebell blueberry bluebird bluejay blueprint blurb
boa boar boardwalk boathouse bobbin bobby bobcat bobsled bod bodice bodkin body bodyguard bodysuit
boffin bogey bogie bole bolero boll bollard bolus bombshell bonanza bonbon bonfire bongo bonnet
bonus booby bookcase bookend bookie booking booklet bookmaker bookshelf/bookshelves bookshop
bookstore bookworm boomerang boon boor bootee booth bootlace bootstrap booty borderline borough bort
bosom boson bosun bot botanist bothy bottleneck bough boulder boule boulevard boundary bounty
bouquet bourbon bout boutique bowel bower boxcar boxwood boy boyfriend bozo bra bracelet bract brad
brae braggart brainstorm brainwave bramble bran brandy brass brat brazier breadbox breadcrumb
breadstick breadth breakage breakdown breakout breakup breakwater breastplate breath breech brewery
briar brickbat bricklayer bride bridegroom bridesmaid briefcase briefing brier brig brigade brigand
brink brioche briquette bris brisket bro brocade broch/brochs brochure brogue bromide bronco brooch
broom broomstick broth brother brouhaha brow brownie brume brunch brunette brunt brute bub buccaneer
buckeye buckskin buddy budgie buffalo/buffaloes/buffalos
buffoon bugbear buggy building bulb bulkhead bull
bulldog bullet bulletin bullfrog bullhorn bullock bullseye bulrush bulwark bumblebee bummer bumpkin
bun bungalow bungee bunion bunker bunkhouse bunny bunt
bur bureau/bureaux/bureaus burg burger burgher burglar
burglary burial burka burl burnoose burnout burr burrito burro
bursa bursar bus/buses/busses busboy bush bushel business
businessman/businessmen bustard busybody butler butte butterball buttercup butterfly buttock
buttonhole buyout buzzard buzzword bye bylaw byline byre bystander byte byway byword

cab cabal cabana cabaret cabbage cabbie cabby cabin cabinet caboose cacao cachet
cactus/cacti/cactuses cad cadaver caddie caddy cadence cadet cadre cafe cafeteria caftan caiman
cairn calamity calculation calculator caldera calendar calf/calves caliber calico caliper calk
calling callus calorie calypso calyx cam camel camellia cameo camera camisole campfire campground
campsite campus canal canape canard canary cancellation cancer candidate candle candlestick canine
canister
canker cannery cannibal cannon cannonball canon canopy cant cantaloupe cantata canteen canto canton
cantor canvas canyon capability capacitor capacity cape capital capitol capon caprice capstan
capsule captive captor capybara car carafe caramel carapace carat caravan caraway carb carbine
carbon carboy carbuncle carcass cardigan cardinal caret
caretaker cargo/cargoes/cargos caribou caricature carload
carnation carnival carnivore carob carom carousel carpenter carpool carport carriage carrot cartel
carton cartoon cartridge cartwheel carving casement cashbox cashew cashier casing casino cask casket
casserole cassette cassock castanet castaway caste castle castor casualty cat catacomb catalyst
catamaran cataract catastrophe catcall category caterpillar cathedral cathode catkin catnap catwalk
caucus cauldron cauliflower causeway cavalcade cavalier caveat caveman/cavemen cavern cavity cavy
cay cedar ceiling celeb celebrant celebration celebrity cell cellar cellist cello cemetery censer
census cent centaur centimeter centipede century cep ceramic cereal ceremony certainty certificate
certification
cesspool chaat chad chainsaw chairman/chairmen chaise chalet chalice chalkboard chamber chambermaid
chameleon champagne chancel chancellor chandelier chandler chap chapel chaperone chaplain chapter
character characteristic charade chard chariot charity
charlatan chasm chateau/chateaux/chateaus chattel chauffeur
chaw checkbox checkerboard checklist checkout checkpoint checkup cheddar cheek cheekbone cheese
cheeseburger
cheesecake cheetah chef chemical chemist cheque cherry
chert cherub/cherubim/cherubs chessboard chest chestnut
chevron chick chickadee chicken chickpea chief chieftain chignon child/children childhood
chili/chilies chimera chimney chimp chimpanzee chin chinchilla chine chino chipmunk chipset chit
chive chloride chock chocolate choice choir chopstick chorale chord chore chough chow chowder chrome
chromosome chrysalis chub chum chump chunk church churchyard churl chute chutney cicada cider cigar
cigarette cinder cinema cipher circlet circuit circular circumstance circus cistern citadel citation
citizen citron city civet civilian civilization clade claimant clamshell clan clank claret
clarification clarinet
clarion classic classification classmate classroom
clause clavicle clay claymore cleanup clearance clearing
cleat clef cleft clergyman/clergymen cleric cliche client cliff cliffhanger climate clime clinic
clipboard clipping clique cloakroom cloche clod cloister closet closure cloth clothespin cloudburst
clove clover clubhouse coachman/coachmen coal coalition coalmine coastline coating cob cobblestone
cobra cobweb coccyx cockatoo cockerel cockle cockney cockpit cockroach cocktail cocoa coconut cocoon
cod coda codec codex/codices codger codicil coed coefficient
coffee coffer coffin cog cognac cogwheel coho cohort
coif coinage coincidence coke cola colander cold collaboration collaborator collage
colleague collection collective collector college
collie collier collision cologne colon colonel colonist colonnade colony colorant colt column coma
combatant combination combo comeback comedian comedy comet comeuppance comic comma commandment
commando commencement commentary commitment committee commodity commodore common commoner commotion
communication
communist community companion company comparison compartment compass compensation competency
competition
competitor compilation complaint completion complex complexion complexity complication component
composite composition compressor compulsion computation comrade conceit concept conception concert
concerto
concession conch/conches/conchs concierge conclave conclusion
concord concourse concussion condiment condo condor
conductor conduit cone confection conference confession confidant confidence configuration
confirmation conga congratulation congress congressman/congressmen conifer conjecture conjunction
conker connection connector conqueror conquest conscience conscript consequence conservative
consideration consignment consolation consonant conspiracy constable constant constellation
constitution constraint construction consul consulate consultant consultation contemporary
contestant context
continent contingent continuation contraction contractor contradiction contraption contribution
contributor
controversy conundrum convenience convent convention conversation conversion conveyor conviction
convoy cookbook cookhouse cookie cookout coolant cooper coot copilot copper coppice copse copter
copycat copyright coracle coral cordial corgi corkscrew corm cormorant corn corncob cornea cornet
cornfield cornflake cornice corona coronation coroner coronet
corporal corporation corpse corpus/corpora correction
correlation corridor corsage corsair corset cortex/cortices/cortexes
cosh cosine cosmetic costume cot cote coterie
cottage cotton cougar council counselor countdown counterpart countess country countryman/countrymen
county coup coupe couplet coupon courgette courier courtesy courthouse courtier courtroom courtship
courtyard cousin cove coven covenant covering coverlet covey coward cowbell cowboy cowgirl cowhand
cowherd cowl coworker cowpoke cowrie cowshed cowslip cox coxswain coyote coypu crabapple crackdown
crackpot craftsman/craftsmen crag cranberry cranium cranny crater cravat craving crawdad crayon
creamery creation creator creature creche credential creditor credo creed creek creel crepe
crescendo crescent cress crevasse crevice crewman/crewmen cricket cricketer crime criminal
crisis/crises criterion/criteria critic criticism critter croc crock crocodile crocus croft crofter
croissant crone crony croquette crossbar crossbow crossing crossroad crosswalk crossword crotch
crotchet croupier crouton crowbar cru crucible crucifix cruelty cruet cruller crumb crumpet
crustacean crutch crux crybaby crypt crystal cub cubby cubicle cubit cuboid cuckoo cucumber cud
cuddler cufflink cuisine culprit cult culture culvert cupbearer cupboard cupcake cupful cupid cupola
cur curator curd curfew curio curiosity curlew curlicue currant
currency current curriculum/curricula/curriculums cursor curveball
cusp cuss custard custodian custom customer cutback
cuticle cutie cutlass cutlet cutoff cutout cutthroat
cutting cutup cwm cyborg cycad cyclist cyclone cygnet cylinder cymbal cyme cynic cypher cypress cyst
czar

dacha dachshund dad daddy dado daemon daffodil dagger dahlia daily daiquiri dairy dais daisy dal
dale damask dame damsel damson dandelion dandy danger daredevil darkroom darling dartboard dashboard
database daughter davit day daybed deacon deadbeat
deadline deadlock dealing dean dear dearth death deathbed
deb debacle debt debtor debutante decade decal deceit decency deception decibel decimal decision
deckchair deckhand declaration decor decoration decorator deduction deed deejay deep defector
defence defendant defense deficiency deficit definition deformity degree deity delegation deletion
deli delicacy deliverer delivery dell delta delusion demerit demigod demise demo democracy democrat
demon demonstration den denial denim denizen denominator denotation density dentist denture
deodorant
department departure dependant dependency dependent deployment depot depression depth deputy derby
derelict derivation
derivative derrick dervish descant descendant descent
description designation desk desktop desperado/desperadoes/desperados despot
dessert dessertspoon destination destiny detachment detective detector detention detergent
determinant deterrent deuce dev development deviation
device devil devotee devotion dewdrop dewlap dhal
dhow diabetic diadem diagnosis/diagnoses diagonal diagram dialect dialog dialogue diameter diamond
diaper diaphragm diarist diary diatom diatribe dictator dictionary dictum diesel difference
difficulty digit dignitary dignity digraph digression dike dilemma dill dime dimension dimple dimwit
dinar
dinghy dingo/dingoes dinner dinosaur dint diocese diode diorama dioxide diploma diplomat dipstick
direction directive director directory dirge dirk dis disability disadvantage disagreement
disappointment disaster disc disciple disco discomfort discord discourse discovery discrepancy
discus discussion
disease dishcloth dishrag dishwasher disk diskette dismissal disorder displacement disposal
disposition
disruption dissection distaff distinction distortion distraction distribution distributor district
disturbance ditto ditty
div diva divan diversion dividend divinity division divisor divorcee divot doc docket dockhand
dockyard doctrine documentary dodo doe doer doge doggie doggy doghouse dogie dogma dogwood doily
doing dojo doll dollar dollop dolly dolmen dolphin dolt domain dome domicile dominion
domino/dominoes donation dongle donkey donor donut doodad door doorbell doorframe doorknob
doorman/doormen doormat doorstep doorstop doorway dork dorm dormer dormitory dormouse/dormice dory
dosage dossier doublet doubloon dough doughnut dove dovecote dowager dowel downbeat downfall
downpour downside downturn dowry doyen dozen drachma dragnet dragon dragonfly dragoon dragster
drainpipe drake dram drama dramatist drapery draught drawback drawbridge drawing dray dreamland dreg
dressing dressmaker driveway droid dromedary droplet dropout drought drove drover drugstore druid
drumbeat drumstick drunk drunkard drupe dryad dryer ducat duchess duchy duckling duct dud dude due
duet duff duffel duffer dugong dugout duke dukedom dulcimer dumbbell dummy dumpling dumpster dunce
dune dungeon duo duplex duplication duration dustbin dustpan duty duvet dweeb dwelling dyad dynamic
dynamo
dynasty dyne

eagle eaglet ear earache earbud eardrum earful earl earldom earlobe earmuff earning earphone
earpiece earplug earring earthquake earthworm earwig easel eatery eave eccentric echelon echidna
eclair ecologist economist economy ecosystem ecstasy edema edict edifice edition editor editorial
educator eel effigy effort eft eggbeater eggcup egghead eggplant eggshell ego egret eider eight
eighth eighty ejection eland elastic elder elderberry election elector electrician electrode
electron elegy element elephant elevation elevator eleven
elf/elves elimination elite elixir elk ell ellipse ellipsis/ellipses elm
elver embankment embargo/embargoes embarrassment embassy ember emblem embryo emcee emerald emergency
emigrant emir emirate emissary emission emo emoji emotion emperor emphasis/emphases empire employee
emporium empress emu emulsion enactment encampment enclave enclosure encore encouragement encryption
encyclopedia endgame ending endive endorsement enemy energy engagement engine engraving enhancement
enigma
enlargement enmity enquiry enrollment ensemble ensign entanglement enterprise enthusiast entitlement
entity entourage entrant entree
entrepreneur entry envelope environment envoy enzyme eon epaulet epee epic epicure epidemic epigram
epilogue epiphany episode epistle epitaph epithet epitome epoch/epochs epode epoxy equation equator
equinox equity equivalent era erasure erg ermine erne
errand erratum/errata error eruption escalator escapade
escapee escarpment espresso essayist essence essential establishment estate ester estimation estuary
eta
etching eternity ether ethic etude etui eulogy eunuch/eunuchs
euphemism euro evacuee evaluation evasion eve evening
event evergreen eviction evil ewe ewer exam examination example excavation exception excess
exclamation
exclusion excursion execution executive executor exemption exertion exhibition existence exodus
expanse expansion expat expectation expedition expense expert explanation expletive explorer
explosion explosive expo exponent exposition exposure expression expulsion extension extent exterior
extinction
extra extreme extremity extrovert eyeball eyebrow eyeful eyeglass eyelash eyelet eyelid eyepatch
eyepiece eyesore eyetooth/eyeteeth eyewitness eyrie

fable fabric facade facelift facemask facet facial facility facsimile fact faction factory faculty
fad failing failure fair fairground fairway fairy fairyland faith fajita fakir falafel falcon
falconer fallacy falsehood falsetto family famine fanatic fanboy fandango fane fanfare fang fantasy
farce farewell farmhand farmhouse farmyard faro farrier farthing fascination fastball fat fatality
fate faucet faun fauna favela favorite favourite fay feat featherbed federation fedora fee feeling
feline fellow fellowship felon felony felt female feminist fen fennel fern ferrule ferryman/ferrymen
festival festivity fetlock fetus fever fiance fiancee fiasco fiat fiber fibre fibula fiche fichu
fiction fief fiefdom fieldmouse/fieldmice fiend fiesta fife fifteen fifth fifty fig figment
figurehead figurine filament filbert filet filing filling fillip filly fin final finale finalist
financier finch finding fingernail fingerprint fingertip finial fink fiord fir firearm fireball
firebird firebrand firecracker firefighter firefly firehouse fireman/firemen fireplace fireside
firewall firework firkin first firth fishbowl fisherman/fishermen fishery fishhook fishnet fishtail
fissure fist fistful fitting five fiver fixture fjord flagon flagpole flagship flagstaff flagstone
flair flamenco flamingo/flamingoes/flamingos flan flange
flannel flapjack flashback flashlight flask flat flatbed
flatbread flautist flavoring flea fledgling fleet flier flight flint flipflop floc floe floodgate
floodlight floorboard flora floret florin florist flotilla flowerbed flowerpot flue fluid fluke
flume flunky fluoride flutist flux flyby/flybys flycatcher flyer flyleaf/flyleaves flyover flytrap
flywheel foe foghorn fogy foible folio folk follicle following folly fondant fondue font food foodie
foodstuff football footballer footbridge footfall foothill foothold footing footman/footmen footnote
footpath footprint footrest footstep footstool fop forearm
forebear forefather forefinger forefoot/forefeet forefront
forehead foreigner foreleg forelock foreman/foremen forest forester foreword forgery forklift
formality formation formula/formulae/formulas formulation fort forte
fortnight fortress fortune forty forum fossil foundation
foundling foundry fount fountain four foursome fourteen fourth fowl foxglove foxhole foxhound
foxtail foxtrot foyer fracas fractal fraction fragrance frailty framework franc franchise frat
fraternity fraud freebie freedom freeloader freeway freighter frenzy frequency fresco/frescoes
freshman/freshmen friar friary friction fridge friend friendship frieze frigate fright frizz frock
frog frogman/frogmen frond frontage frontier fruitcake
frump frustration fryer fuchsia fugitive fugue
fulcrum fulmar funeral fungus/fungi funk fur furlong furlough furnace furor furrier fury fuselage
fusion futon future fuzzball

gable gadfly gadget gaffe gaffer gaggle gait gaiter gal gala galaxy gale gallant galleon gallery
galley gallon galosh gambit gamekeeper gamer gamete gamma
gamut gander ganglion/ganglia gangplank gangster gangway
gannet gantry gaol gaper gar garage gardenia gargoyle garment garnet
garret garter gas/gases/gasses gasket gateau/gateaux gatehouse
gatekeeper gatepost gateway gathering gator gaucho gaud gauntlet gauze gavel gavotte gazebo gazelle
gazette gearbox gecko geek geezer geisha gelatin gelding gem gemstone gender gene general
generalization generation
generator genet genie genius genome genre gent gentian gentleman/gentlemen genus/genera geode
geologist geranium gerbil germ gerund getaway getup geum
gewgaw geyser gherkin ghetto/ghettoes/ghettos ghoul giant
giantess gib gibbet gibbon giblet gif gig gigabyte gigue gill gimlet gimmick gin ginger gingersnap
ginkgo giraffe girl girlfriend girth gist gite gizmo gizzard glacier glade gladiator gland glass
glassful glazier glebe glen glob globe globule glossary glowworm glutton glyph gnat gnome gnu goal
goalie goalkeeper goalmouth goalpost goat goatee goatherd goatskin gob gobbet goblet goblin goby god
godchild/godchildren goddess godfather godmother godparent godsend godson godwit goer gofer going
goji gold goldfinch goldmine goldsmith golem gondola gondolier goner gong goober good goodbye goody
goofball googly goon goose/geese gooseberry goosebump gopher gorgon gorilla goshawk gosling gospel
goth goulash gourd gourmand gourmet governess government governor gown grackle grad gradient
graduation grail grain gram grammar gramme gramophone gran granary grandchild/grandchildren granddad
granddaughter grandee grandfather grandma grandmother grandpa grandparent grandson grandstand grange
granny granola granule grape grapefruit grapevine graphic grapnel grass grasshopper grassland
grating gratuity grave gravedigger gravel gravestone graveyard gravy great grebe greenhouse greeting
gremlin grenade grey greyhound grid griddle gridiron gridline grief grievance griffin grille grit
grizzly groat grocer grocery groin grommet grotto/grottoes
groundhog groupie grouping grove grownup growth
groyne grump gryphon guardian guardrail guava guerrilla guest guesthouse guidebook guideline guild
guilder guillemot guillotine guinea guise guitar guitarist gulag gulch gulf gullet gully gumball
gumbo gumboot gumdrop gumshoe gumtree gunboat gunman/gunmen gunship gunshot gunsmith gunwale guppy
gurney guru gusset guy gym gymkhana gymnasium gymnast gyoza gyre gyro gyroscope

habit habitat hacienda hack hackle hackney hacksaw haddock haft hag haggis haiku hailstone hair
hairball hairbrush haircut hairdo hairdresser hairline hairnet hairpin hairspray hairstyle hake
halberd half/halves halfwit halibut hall hallmark
hallucination hallway halo/haloes/halos halogen halter halva
halyard ham hamburger hamlet hammerhead hammock hamster hamstring handbag handball handbook
handbrake handcart handful handgrip handgun handicraft handkerchief handout handprint handrail
handsaw handset handshake handstand handyman/handymen hangar hangman/hangmen hangnail hangout
hangover hank hankie hanky hansom happening harbinger hardback hardhat hardship hardwood hare
harebell harem harlequin harmonic harmonica harmony harpist harpsichord harpy hart hashtag hasp
hassock hat hatband hatbox hatchback hatchery hatchet hatchling hatpin hatred hatstand hatter haunch
haven haversack haw hawser hawthorn haycock hayloft hayrick hayride haystack hazel hazelnut headache
headband headboard headcount headdress heading headlamp headland headlight headlock headmaster
headphone headrest headscarf/headscarves headset headstone headwind hearing hearse heart heartache
heartbeat heartbreak hearth heath heathen heather heatwave heaven hectare hedgehog hedgerow heft
heifer height heir heiress heirloom heist helicopter helipad
helix/helices/helixes hell hellion hello helm helmet
helot helping hemisphere hemline hemlock hen henchman/henchmen henge henhouse henna heptagon herb
herbalist herbivore herdsman/herdsmen heresy heretic heritage hermit hermitage hernia hero/heroes
heroine heron herring hesitation hexagon heyday hiatus hibiscus hick hickory hideaway hideout
hierarchy high highchair highland highway hill hillock hillside hilltop hilt hind hindrance hinny
hinterland hip hippie hippo hippopotamus/hippopotami/hippopotamuses
hippy hipster hireling histogram historian history hitman/hitmen hoagie hob hobbit
hobby hobbyist hobgoblin hobnail hobo/hoboes/hobos hod
hoedown hogan hogshead holdall holding holdup holidaymaker
holly hollyhock hologram holster holt homage homebody
homeland homeowner homepage homer homeroom homestead hometown
homicide homily homonym honcho honey honeybee honeycomb honeydew honeymoon hoodie hoodlum hoofbeat
hookah hookup hooligan hoopoe hopeful horde horizon hormone hornbill hornet hornpipe horoscope
horror horse horsefly horseman/horsemen horseshoe horsewhip hosanna hospice hospital hostage hostel
hostess hostility hotbed hotcake hotdog hotel hotelier hothead hothouse hotline hotpot hotshot
hotspot hour hourglass houseboat houseboy housefly household housekeeper houseplant
housewife/housewives housing hovel howdah howitzer hoya hub hubbub hubby hubcap huckleberry huckster
hue hula human humbug humerus/humeri humidifier hummingbird hummock humorist humpback hundred
hundredth hunk huntress huntsman/huntsmen hurrah hurricane husband husky hussar hut hutch hyacinth
hybrid hydra hydrangea hydrant hydrofoil hyena hymn hymnal hyperlink hyphen hypnotist hypocrite
hypothesis/hypotheses hyrax

iamb ibex ibis iceberg icebox icecap iceman/icemen icicle icing icon idea ideal idealist
identification identity ideology idiom idiot idler idol idyll igloo ignition iguana ikon ilk ill
illness illumination illusion illustration imagination imam imbalance imitation imitator immigrant
immigration immortal imp impala impasse imperative impersonation implementation implication
impossibility imposter impostor
impression improvement impulse impurity inaccuracy inbox incantation incarnation incentive inchworm
incident incision
incisor inclination inclusion income inconsistency inconvenience incubator incumbent incursion
indentation
indication indicator indie indignity individual inducement industry inequality infant infection
inference
inferior inferno infidel infield infinitive infinity infirmary influx informant infrastructure
infringement infusion ingenue
ingot ingrate ingredient inhabitant inheritance inhibition initiative injection injunction injury
injustice
inkblot inkjet inkling inkpot inkwell inlet inmate inn inning
innkeeper innocent innovation innuendo/innuendoes/innuendos
input inquest inquiry inroad inscription insect insecurity insertion inset inside insider insight
insole
inspection inspector inspiration installation instance instant instep instinct institution
instruction instructor instrument insulator intake integer integration intellect intensity intent
intention interaction intercom interface interior interlude intermediary internal interpretation
interruption
intersection interval intervention intestine intro introduction introvert intrusion intuition
invalid invasion
invention inventor inventory inverse inversion investigation investment investor invitation
invocation involvement ion iota iris irony irregularity irrigation irritant island islander isle
islet isobar
isomer isotope isthmus italic item iteration itinerary ivory ivy

jabot jacaranda jackal jackass jackboot jackdaw jacket jackhammer jackknife/jackknives jackpot
jackrabbit jag jaguar jailbird jailbreak jalapeno jalopy jamb jamboree janitor jape jarful jargon
jasmine jasper java javelin jawbone jawbreaker jawline jay jaybird jaywalk jaywalker jean jeep jelly
jellybean jenny jerboa jerkin jersey jetliner jetpack jetty jewel jeweler jeweller jiffy jigger
jigsaw jimmy jinn jinx jitney jive job jobber jock joey jogtrot joist jokester jonquil joss jotting
joule journal journalist jowl joy joyride joystick jubilee judgement judgment judiciary jug jugful
juggernaut jugular jujube jukebox julep jumbo jumpshot jumpsuit junco junction juncture jungle
junior juniper junket junkie junkyard junta jurisdiction jurist juror jury justice justification
juvenile

kabob kaftan kaiser kale kaleidoscope kame kangaroo kanji karat kart kazoo kea kebab keel keepsake
keg kelp kelpie kelt kelvin kennel kepi kerb kerchief kerfuffle kernel kestrel ketch ketchup kettle
kettledrum keyboard keychain keyhole keynote keypad keystone keystroke keyword khaki khan kibble
kickback kickboxer kickoff kickstand kiddie kiddo kidney kidskin killing killjoy kiln kilo kilobyte
kilogram kilometer kilometre kiloton kilowatt kilt kimono kind kindergarten kindness king kingdom
kingfisher kingmaker kingpin kinship kinsman/kinsmen kiosk kip kipper kirk kitbag kitchen
kitchenette kitten kittiwake kitty kiva kiwi klaxon klutz knack knap knapsack knave kneecap
knickknack knife/knives knighthood knish knob knockout
knoll knothole knucklehead knur koala koan kob kohlrabi
kola kook kookaburra kopek kraal krait kraken kudu kukri kulak kumquat

lab laboratory laburnum labyrinth lac lackey lacuna lad ladder laddie lady ladybird ladybug lager
laggard lagoon lair laird lake lakeshore lakeside lam lama lambda lambkin lamp lamppost lamprey
lampshade
lancet landfall landfill landing landlady landline landlord landmark landmass landmine landowner
landslide lane language lantern lanyard lapdog lapel lapful laptop lapwing larceny larch larder
lariat larkspur larva/larvae/larvas larynx lasagna laser lass
lassie lasso/lassoes/lassos lat latchkey latex lath lathe
latitude latke latrine latte lattice laundromat laundry laureate laurel lav lava lavatory lavender
law lawmaker lawman/lawmen lawn lawnmower lawsuit lawyer laxative layabout layman/laymen layoff
layout layover lea leaflet leakage leaning leather lectern ledge ledger lee leek left leftover lefty
leg legacy legate legend legging legion legionnaire legislator legume lei lek lemma lemming lemon
lemonade lemur length lens lentil leopard leotard leper leprechaun lesbian lesion lessee lesson
letdown lettuce levee leviathan lexicon ley liability liaison liana liar libation liberal liberty
librarian library libretto licence lichen lid lido liege lien lieutenant life/lives lifeboat
lifeguard lifejacket lifeline lifesaver lifespan lifestyle lifetime liftoff ligament ligature
lightbulb lighter lighthouse likeness liking lilac lily limb limbo limeade limerick limitation limo
limousine limpet linchpin linden lineage linebacker lineman/linemen linen lineup lingo linguist
liniment lining linkage linnet lintel lion lioness lip lipid lipstick liqueur liquid liquor lira
listing litany liter literal literature litre liturgy livelihood liver livery living lizard llama
loach loaf/loaves loam lob lobbyist lobe lobo lobster
local locale locality location loch/lochs lockbox locket
lockout locksmith lockup locomotive locum locus/loci locust lode lodestar lodging loganberry
logarithm logbook loge logic logician login logjam logo loin loincloth lollipop lolly loner longboat
longbow longhorn longing longitude longship loo loofah lookout lookup loon loophole loot loquat
lordship loris lorry loss lot lotion lottery lotus loudmouth loudspeaker lough/loughs loupe lour
louse/lice lout louver louvre lovebird lowland loyalist loyalty lozenge luau lubber lubricant luge
lugger lullaby lumberjack lumen luminary lummox lunatic lunchbox luncheon lunchtime lung lupin
lupine luster lustre lute luxury lyceum lychee lynchpin lynx lyre lyrebird lyric lyricist

macaque macaroon macaw mace machete machinist mackerel mackintosh macro madam madcap madhouse
madman/madmen madrigal maelstrom maestro mafia magazine mage magenta maggot magician magistrate
magma magnate magnet magnification magnitude magnolia magnum magpie maharaja mahogany mahout maid
maiden mailbag
mailbox mailman/mailmen mailroom main mainframe mainland mainsail mainstay majesty majority makeover
makeup mako malady male mall mallard mallet mallow mama mamba mambo mamma mammal mammoth management
manatee mandarin mandible mandolin mandrake mandrill mane manger mango/mangoes/mangos mangrove
manhole manhunt mania maniac manifestation manifesto/manifestoes/manifestos
manifold manipulation mannequin manner mannerism manor manse mansion manta
mantel mantis mantle mantra manual manure manuscript maple mapmaker mapping maraca marathon mare
margarine margin marigold marimba marina marinade marine mariner marionette marketplace marking
marksman/marksmen markup marlin marmalade marmoset marmot marque marquee marquis marriage marrow
marsh marshmallow marsupial mart marten martin martinet martini mascara mascot mason masque masseur
mast masterpiece masterwork masthead mastiff mastodon matador matchbook matchbox matchmaker
matchstick material math matinee matriarch/matriarchs matrix/matrices matron matte mattock mattress
matzo mausoleum maven maverick maw maxim maximum mayfly mayor maypole maze mazurka mead meadow
meadowlark meal mealtime meanie meaning measurement meat
meatball meatloaf/meatloaves mechanic mechanism medal medalist
medallion median mediator medic medication medicine medium medlar medley meerkat meeting megabyte
megalith megaphone megaton megawatt melange melee melodrama melody melon meltdown member membership
membrane meme memento/mementoes/mementos memo memoir memorandum/memoranda/memorandums
memorial memory menagerie menhir menorah menu mercenary merchant
mercy meridian meringue merino merl merlin mermaid merman/mermen mesa meson mesquite messenger
messiah metal metamorphosis/metamorphoses metaphor mete meteor
meteorite method methodology metre metric metro metronome metropolis
mezzanine mezzo miasma mic mica microbe microchip micron microphone microscope midden middle
middleman/middlemen midge midpoint midriff midterm
midwife/midwives mien migraine migrant migration mike mil
mile mileage milepost milestone milieu militant militia milkmaid milkman/milkmen milkshake
millennium/millennia millet milligram millimeter milliner million millionaire millipede millisecond
millpond millstone mimosa minaret mindset minefield mineral mineshaft mini miniature minibar minibus
minim minimum minion miniskirt ministry minivan mink minnow minor minority minster minstrel minuet
minus minute minx miracle mirage miscalculation miscreant miscue misdeed miser misery misfit
misfortune misgiving
mishap mishmash misnomer missal missile mission missionary missive misspelling misstep mister
mistral mistress
mite miter mitre mitt mitten mixtape mixture mixup mizzen mnemonic moa moat mobile mobster moccasin
mocha mockery mockingbird mockup mod mode modem modicum modification module modulus/moduli moggy
mogul molar molding mole molecule molehill moll mollusc mollusk mom moment momma mommy monad
monarch/monarchs monarchy monastery money monger mongoose mongrel moniker monk monocle monogram
monolith monologue monopoly monorail monotone monsoon monster montage month monthly monument mood
moonbeam moonstone moonwalk moorhen mooring moorland mope moped moppet moraine moral morality morass
moray morel morgue morning moron morrow morsel mortal mortar mortise mortuary mosaic mosque
mosquito/mosquitoes/mosquitos moss mote motel motet moth
mothball motif motivation motive motorbike motorboat
motorcade motorcycle motorhome motorist motorway motto/mottoes mountain mountaineer mouse/mice
mousehole mouser mousetrap mousse moustache mouthful mouthpiece movement movie mudflat mudguard
mudroom mudslide muffin mugful mugshot mulberry mulch mule mullet mullion multiple multiplication
multitude mum
mummer mummy municipality munition muon mural murre museum musical musician musk musket musketeer
muskrat muslin mussel must mustache mustang mustard mutant mutation mutineer mutt mutton myna mynah
myriad myrtle mystery mystic mystique myth mythology

naan nabob nacho nadir naiad naif namesake nan nana nanny nape napkin nappy narc narcotic nard
narration narrative narrator narwhal nasturtium nation national nationality native nativity natural
naturalist nature naught nautilus nave navel navigator navvy navy nay naysayer neap
nebula/nebulae/nebulas necessity neckband necklace neckline necktie nectar nectarine neep negation
negative negligee negotiation negotiator neighborhood neighbour nemesis/nemeses nene neologism neon
neophyte nephew nerd nestling neuron neurosis/neuroses neutral neutrino neutron newbie newborn
newcomer newel newlywed newsboy newscast newsletter newsman/newsmen newspaper newsreel newsroom
newsstand newt newton nexus nib nicety niche nickel niece night nightcap nightclub nightgown nightie
nightingale nightjar nightlight nightmare nightstand nimbus nincompoop nine ninepin nineteen ninety
ninja ninny ninth nipple niqab nirvana nit nitrate nitre nitwit nob noble nobleman/noblemen nobody
nock nocturne node nodule noel noggin noise noisemaker nomad nomination nominee nonagon noodle nook
noon noose noria norm northerner nosebag nosebleed nosedive nosegay nostril nostrum notable notary
notation notebook notecard notepad nothing notification notion nougat nought noun nova novel
novelist novella novelty novice nozzle nuance nub nubbin nucleus/nuclei nude nudist nugget nuisance
null numbat numbskull numeral numerator nun nunnery nuptial nursemaid nursery nut nutcase nutcracker
nuthatch nutmeg nutria nutrient nutshell nylon nymph

oaf oak oar oarlock oarsman/oarsmen oasis/oases oast oat oatcake oath obelisk obi obit obituary
objection objective obligation oblong oboe oboist obol obscenity observance observation observatory
obsession obstacle obstetrician obstruction ocarina occupant occupation occurrence ocean ocelot
ocher ochre octagon octane octave octet octopus/octopi/octopuses
oculist oddball oddity oddment ode odometer odor
odour odyssey offcut offence offense offering office officer official offshoot ogee ogre ogress ohm
oilcan oilcloth oilfield oilman/oilmen oilskin ointment okapi okra oldie oleander oleo
oligarch/oligarchs olio olive omega omelet omelette omen omission omnibus omnivore one onion
onlooker onrush onset onslaught onus onyx opah opal opening opera operand operation operator
operetta opiate opinion opossum opponent opportunity opposite oppressor opsin optic optician
optimist optimization option opus oracle oral orange orangutan oration orator oratorio orb orc orca
orchard
orchestra orchid ordeal orderly ordinal ordinance ore organ organisation organism organist
organization oriel
orifice origin original originator oriole orphanage orrery oryx osier osprey ostler ostrich other
otter ottoman ounce outage outboard outbreak outburst outcast outcome outcrop outcry outfall
outfield outfielder outflow outhouse outing outlay outlet outlier outlook outpost output outrider
outrigger outset outside outsider outskirt outtake ouzo oval ovary ovation oven overall overbite
overcoat overdraft overhead overlord overpass oversight overtone overture overview ovoid ovule owl
owlet ownership oxbow oxcart oxeye oxford oxide oxlip oxtail oxymoron oyster

pacemaker pachyderm pacifist packet pact paddock paddy padre paean paella pagan pageant pagoda pail
painkiller paintball paintbrush painting pairing paisley pajama pal palace paladin palate palaver
palette
palfrey palindrome paling palisade pall pallet palomino pampa pamphlet panacea pancake pancreas
panda pandemic pane panelist pang pangolin pannier panorama panpipe pansy pantheon panther pantomime
pantry pap papa papaw papaya paper paperback paperboy paperclip paperweight papoose paprika par
parable parabola paradigm paradise paradox paragon paragraph parakeet paramedic parameter paramour
parapet parasite parasol parchment parenthesis/parentheses parfait pariah parish parity parka
parkway parliament parlor parlour parquet parsec parsnip parson parsonage participant participle
particle particular parting partisan partnership partridge pasha passage passageway passbook
passenger passerby/passersby passion passkey passport
password past pasta pastel pastiche pastille pastime pastor
pastry pasty pate patella path pathogen pathway patient patina patio patriarch/patriarchs patriot
patrolman/patrolmen patron patsy patty paunch pauper pavement paver pavilion pavlova pawl pawnbroker
pawnshop pawpaw pawprint paycheck payday payee payload payment payoff payout payphone payroll pea
peacemaker peach peacock peahen peanut peapod pear pearl peasant peat pebble pec pecan peccary
pectin peculiarity pedant pedestal pedestrian pedicure pedigree pediment pedlar peephole peerage
peewit peke
pekoe pelican pellet pelmet pelvis penalty penance penchant pendant pendulum penguin peninsula
penitent penknife/penknives pennant pennon penny pensioner pentagon pentagram penthouse peon peony
peppercorn peppermint peptide percent percentage perception peregrine perennial performance pergola
peri peril perimeter period periodical periscope periwinkle permission permutation peroxide
persimmon person
persona personality perspective persuasion peseta peso pessimist pest pesticide pestle petal petard
petrel petticoat petunia pew phaeton phage phalanx phantasm phantom pharaoh pharmacist pharmacy
pharynx pheasant phenomenon/phenomena phi phial philosopher philosophy phlox phobia phoenix phoneme
phonograph phosphate photo photon phylum/phyla physic physician physicist physique pianist piano
piazza pic pica piccolo pickaxe pickler pickpocket pickup pictogram pidgin pie pier piety pigeon
piggy piglet pigment pigpen pigskin pigsty pigtail pika pike piker pilaf pilchard pileup pilgrim
pilgrimage pill pillar pillbox pillion pillowcase pimento pimpernel pimple pinafore pinata pinball
pincer pincushion pineapple pinecone pinhead pinhole
pink pinkie pinky pinnacle pinprick pinstripe pint
pinto pinup pinwheel pion pipeline pipette pipit pippin pipsqueak piranha pistachio piste pistil
pistol piston pita pitchfork pitchman/pitchmen pitfall pith piton pittance pixel pixie pizza
pizzeria placard placebo placeholder placemat placement placenta plaid plain plaint plaintiff plait
planet
plantain plantation plaque plasma plastic plateau/plateaux/plateaus
plateful platelet platen platform platitude
platoon platter platypus plaudit playbill playbook playboy playground playhouse playlist playmate
playoff playpen playroom playtest plaything playwright plaza plea pleasantry pleasure pleb plebe
plectrum plexus plight plimsoll plinth plover plowman/plowmen plowshare ploy plughole plugin plum
plumage plural plus pock pocketbook pocketful pockmark podcast podium poem poet poetess poinsettia
pol polecat polemic policeman/policemen policewoman/policewomen policy politician polity polka
pollen pollock pollster pollutant polo poltergeist polyester polyglot polygon polymath polymer
polynomial polyp
pom pomade pome pomegranate pomelo pommel pompom poncho pond pone poniard pontiff pontoon pony
ponytail pooch poodle pope popgun popinjay poplar popover poppy popsicle populace population popup
porch
porcupine porkchop porker porpoise porridge portable portage portal portcullis portent porter
portfolio porthole portico/porticoes/porticos portrait
portrayal poser poseur positive positron posse possession
possibility possum postbox postcard postcode posterior postern posting postman/postmen postmark
postscript posy potato/potatoes potentate potential potful potholder pothole potion potluck potpie
potshot pottery potty pouf poultice powerhouse powwow pox practitioner prairie praline pram
prankster prat prawn preamble precaution precedent precept precinct precipice precondition precursor
predator
predecessor predicament predicate prediction prefab prefect preference pregnancy prelate prelude
premier premise premium premonition prep preparation preposition prequel prerequisite prescription
presence
presentation preset presidency president preteen
pretence pretense pretext pretzel priest priestess prig
primary primate primitive primrose prince princess principal principle printout prion prior priority
priory prism prison prisoner private privateer privet privy prizefight pro probability problem
proboscis procedure proceeding procession processor proctor prodigy product production prof
profession professional professor prognosis/prognoses
programme progression prohibition projectile projection projector prologue
prom promo promontory promotion prong pronoun pronunciation propagation property prophecy prophet
proponent proportion proposal proprietor prosecutor
prosthesis/prostheses protection protector protege protein protocol
proton prototype protractor proverb province proviso provost prow proxy prude psalm pseudonym psi
psyche psychic psychologist psychosis/psychoses ptarmigan
pub public publican publication puck pudding pueblo puffball
puffin pug pugilist pullet pulley pullover pulpit pulsar puma pumice pumpkin punchline pundit
punishment punk punnet punster pup pupa/pupae pupil puppet puppeteer puppy purist puritan purple
purpose purser pursuit purveyor purview pushcart pushover pushpin pushup puss pussycat pustule
putsch putty pygmy pyjama pylon pyramid pyre python pyx

qat quad quadrangle quadrant quadrille quadruped quagga quagmire quahog qualification quality qualm
quandary quant quantity quantum/quanta quark quart quarterback quarterfinal quartet quarto quartz
quasar quatrain quay quayside queen quern quesadilla questionnaire quetzal quiche quickie quicksand
quickstep quid quiff quill quin quince quintet quintuplet quire quirk quirt quisling quiz/quizzes
quod quoin quoit quokka quorum quota quotation quotient

rabbi rabbit rabble raccoon racecar racecourse racehorse racetrack raceway racket racketeer
raconteur racoon racquet radar radial radian radiator radical radish radius/radii rafter raga
ragamuffin ragbag ragdoll ragout railing railway rainbow raincoat raindrop rainfall rainforest
rainmaker rainstorm raisin raja rajah rale ramekin ramie rampart ramrod rand ranking rapid rapier
rapport raptor rapture rarebit rarity rascal rash rasher raspberry raster ratel rating ratio
rationale rattan rattlesnake raven ravine ray rayon razor razorback reaction reactor reading readout
reagent realist reality realm realtor rearrangement rebar rebellion rebirth rebus rebuttal receipt
receptacle reception receptor recess recession recipe recipient recital recluse recollection
recommendation reconciliation reconstruction recording recourse recovery recreation rectangle rector
rectory recurrence
recursion red redan redbird redcoat redhead redoubt reduction redundancy redwing redwood reed reefer
reeve
refectory referendum/referenda/referendums referral refinement
refinery reflection reflector reflex refraction refreshment
refrigerator refuge refugee refusal regatta regency regent regime regimen regiment region registrar
registration registry regression regular regulation regulator rehearsal rejection rejoinder relation
relationship relative relic relief religion relocation remainder rematch remembrance reminder
remnant removal
renaissance rendering rendition renegade renewal rental rep repast repayment repellent repertoire
repetition
replacement replica repository representation representative reprisal repro reprobate reproduction
reproof reptile republic republican reputation requiem requirement requisite resale resemblance
resentment reservation reservoir residence residency resident residue resignation resin resistor
resolution
resource respite response responsibility restaurant restoration restraint restriction restroom
resurrection
retina retinue retiree retirement retraction retrial retrieval reunion revelation revelry revenue
reverend
reverie reversal revision revival revolution revue rhapsody rhea rheostat rhino rhinoceros rhizome
rho rhombus rhubarb rhythm ria rial ribbon ribcage rice rick rickshaw rift rigor rigour rill rime
rind ringleader ringlet ringmaster ringside ringtone rink ripcord riposte riptide risotto rissole
rite ritual rivalry river riverbank riverbed riverboat riverside riviera rivulet roach road
roadblock roadhouse roadmap roadside roadster roadway roan robbery robin robot roc rockery rockfall
rockslide rod rodent rodeo roe roebuck rogue role rollout rollover romantic rondo rood rooftop
rookery
rookie roomful roommate rosary rose rosebud rosebush rosehip rosette rosin roster rostrum rota
rotary rotation rotor rotter rotunda rouble roundabout roundel rounder roundup roundworm routine
rowan rowboat rowdy rowlock royal royalist royalty rubberneck rube ruble rubric ruby rucksack ruckus
rudd rudder rudiment ruff ruffian rug ruling rum rumba ruminant rumour rump rumpus runabout runaway
rundown rune rung runnel runoff runt runway rupee ruse rusk rustic rutabaga rye

sabbath saber sabertooth sable sabot saboteur sabre sac sachet sack sackful sacrament saddlebag
sadist safari safe safety saga sage sago sahib sailboat sailing sailor saint sake salaam salad
salamander salami salary sale salesman/salesmen salmon salon saloon salsa saltbox salutation salve
salvo/salvoes/salvos samba samosa samovar sampan
sanctuary sanctum sandal sandbag sandbank sandbar sandbox
sandcastle sandlot sandpiper sandpit sandstorm sandworm sapling sapphire sard sardine sari sarong
sash satchel satellite satin satire satirist satrap satsuma satyr saucepan saucer sauna sausage
savanna savannah savant saving savior saviour sawbuck sawhorse sawmill sawyer sax saxophone saying
scabbard scad scaffold scaffolding scalar scallion scalpel scamp scandal scapegoat scapula scarab
scarcity scarecrow scarp scaup scenario scene scepter sceptic sceptre schema scherzo schism scholar
scholarship schoolbag schoolbook schoolboy schoolgirl schoolhouse schoolroom schoolyard schooner
schwa science scientist scimitar scion scissor sconce scone scoreboard scorecard scorpion scoundrel
scow scrapbook scrapyard scree screed screenplay screwball screwdriver scribe scrim scrimmage scrip
scripture scrod scruff scrum scuba scud scullery scullion sculptor scum scut sea seabed seabird
seaboard seafarer seafood seagull seahorse sealant seam seaman/seamen seamstress seance seaplane
seaport searchlight seascape seashell seashore seaside seasoning seatbelt seaway seaweed sec secant
secret secretary secretion sect sector security sedan sedative sedge sediment sedum seedbed seedling
seer seine seismograph seizure selection selector self/selves selfie sellout semaphore semblance
semester semi semicircle semicolon semifinal seminar seminary semitone senate senator senior
sensation sensibility sensor sentiment sentinel sentry sepal separation separator sepia septet
sepulchre sequel sequin sequoia seraph/seraphim/seraphs
serf serge sergeant serial serif serin sermon serpent serum
servant serviette serving servo sesame session setback sett settee setting settlement setup seven
seventeen seventh seventy sex sextant sextet sexton shad shag shah shale shallot shallow shaman
shamrock shandy shank shanty shard shareholder shark sharp shaving shawl sheaf/sheaves sheath sheen
sheepdog sheepfold sheepskin sheet sheik sheikh shekel shelf/shelves shellac shenanigan sherbet
sheriff sherry shill shilling shim shinbone shindig shipmate shipment shipwright shipyard shire
shirt shiv shoal shoat shoebox shoehorn shoelace shoemaker shoeshine shoestring shogun shopfront
shopkeeper shoreline shortage shortcake shortcut shortfall
shortlist shortstop shot shotgun showdown showing
showman/showmen showpiece showroom shrew shrike shrimp shrine shrub shrubbery shtick shutdown
shutout shuttlecock shyster sib sibling sibyl sickbed sickle sickness sidebar sideboard sideburn
sidecar sidekick sideline sideshow sidewalk siding siege sienna sierra siesta sighting sigil sigma
signatory signature signboard signet signpost silicate silk silkworm sill silo silversmith sim
simian similarity simile simpleton simplification simulation simulator sine sinecure sinew singlet
singleton
singular sinkhole sinus sir siren sirloin sirocco sis siskin sissy sister sitar sitcom sitting
situation six sixpence sixteen sixth sixty skateboard skeg skein skeleton skeptic sketchbook skiff
skill skillet skinflint skink skit skittle skua skull skullcap sky skylark skylight skyline
skyrocket skyscraper skyway slab slag slalom slat sledgehammer sleepover sleepwalker sleepyhead
sleeve sleigh sleight sleuth slicker slingshot slipcover slipknot slipway sliver slob sloe slogan
sloop sloth slowdown slowpoke slub sludge sluggard slumlord slurry slush smartphone smew smidgen
smiley smith smithy smock smog smokehouse smokestack smoothie smut snafu snakebite snapdragon
snapshot snifter snippet snob snood snook snoot snout snowbank snowbird snowboard snowdrift snowdrop
snowfall snowflake snowman/snowmen snowmobile snowplow snowshoe snowstorm snuffbox soapbox sobriquet
social socialist socialite society socket soda sofa softball softie softy soiree solarium solenoid
solicitor solid soliloquy solitaire soloist solstice solute solution solvent sombrero somersault son
sonar sonata song songbird songbook songsmith songwriter sonnet soothsayer sophist sophistication
sophomore soprano sorbet sorcerer sorceress sore sorority sorrel sortie sot sou souffle souk soul
soundboard soundtrack soup sourpuss southerner southpaw souvenir sovereign soviet soybean spa
spacebar spacecraft spaceman/spacemen spaceship spacesuit spacewalk spacing spaniel spanner
sparkplug
sparrow spasm spat spate spatula speakeasy spec special specialist specialization specialty specific
specification specimen speck spectacle spectator specter spectre spectrum/spectra speculation speech
speedboat
speedometer speedway spelling spendthrift sphere sphinx spider spiderweb spiel spigot spillage
spindle spine spinet spinnaker spinney spinster spire spitfire spittoon spiv spleen spoke
spokesman/spokesmen sponsorship spoonbill spoonful spoor spore sporran sportsman/sportsmen spouse
sprag sprat
spreadsheet spree sprig springboard springbok sprit sprite sprocket spud spume spyglass squab squad
squadron squeegee squib squid squirrel stadium/stadia/stadiums
stag stagecoach stagehand stair staircase stairway
stairwell stakeout stalactite stalagmite stalemate stallion stalwart stamen stance stanchion
standard standby/standbys standoff standpoint standstill stanza starburst stargazer starlet starling
starship startup statement statesman/statesmen statistic statue statuette stature status statute
steak steakhouse steamboat steamroller steamship steed steeple stein stench stepchild/stepchildren
stepfather stepladder stepmother steppe stepson stereo stern sternum steroid stethoscope stevedore
steward stewardess stickleback stickler stigma stile stiletto stilt stimulant stimulus/stimuli
stingray stinkbug stipend stirrup stoa stoat stockade stockbroker stocking stockroom stoic stole
stomach/stomachs stonemason stool stopgap stoplight stopover stoppage stopwatch storefront
storehouse storeroom storey stork story storybook storyteller stoup stout stove stovepipe stovetop
stowaway straight strait stranger stratagem strategy stratum/strata straw strawberry street
streetcar streetlight strength striation stricture stripling strobe strongbox stronghold
strongman/strongmen strop strudel stubble stucco student studio stuffing stupa stupor sturgeon sty
stye stylist stylus sub subclass subfloor subgroup submarine submission subordinate subplot subpoena
subscript subscription subsection subset subsidiary subsidy substance substitution substrate subtext
subtitle
subtlety subtotal suburb subway success succession successor succulent suede suet sugarplum
suggestion suitcase suite suitor sulfate sulfide sultan sultana sumac summary summation summer
summit sump
sunbeam sunbed sunburn sunburst sundae sundial sundown sundress sunflower sunhat sunlamp sunrise
sunroof sunroom sunscreen sunset sunshade sunspot suntan supercar superhero/superheroes superior
superman/supermen supermarket supernova superpower superstar superstition supervisor supper
surcharge surd surety surfboard surfeit surgeon surgery surname surplice surplus surrogate
surrounding surtax surveyor survival survivor suspension suspicion sutra swag swain swale
swallowtail swami sward swatch swath sweatband sweatshirt sweatshop swede sweepstake sweet
sweetbread sweetheart sweetie swelling swift swimsuit swineherd switchback switchboard sword
swordsman/swordsmen swordtail swot sycamore sycophant syllable syllabus syllogism sylph symbol
symmetry sympathy symphony symposium/symposia/symposiums symptom
synagogue synapse syndicate syndrome synergy synod synonym
synopsis/synopses synth synthesis/syntheses syringe syrup system

tabard tabby tabla tableau/tableaux/tableaus tablecloth
tablespoon tablet tabletop tabloid taboo tabor taco tactic tad
tadpole tael taffy tagline tailbone tailgate taillight tailpipe tailspin tailwind taj taka takeaway
takeoff takeout takeover talc tale talent talisman talkie talon tam tamale tamarind tambourine
tanager tandem tang tangent tangerine tangram tankard tankful tannery tannin tantrum tapestry
tapeworm tapir tapper taproom taproot tarantula tare tariff tarmac tarn taro tarot tarp tarpaulin
tarpon tart tartan tartar taskmaster tassel tater tau tavern taxicab taxpayer tea teabag teacake
teaching teacup teahouse teak teakettle teal teammate teamster teapot teardown teardrop tearoom
teasel teaspoon teat tech/techs techie technician technique
technology teddy teen teenager teepee teff telegram
telethon television telex telltale telly temperament temperature tempest template temple tempo
temptation ten tenancy tenant tench tendency tendon tendril tenement tenet tenner tenon tenor tenpin
tension tentacle tenth tenure tepee tequila terabyte terminal termination terminator terminology
terminus/termini/terminuses termite tern terrain terrapin
terrarium terrier terrine territory terror terrorist testament testimony tetra textbook textile
thane theater theatre theft theist theme theologian theorem theorist theory therapist therapy
thermal thermometer thermos thermostat thesaurus/thesauri/thesauruses
thesis/theses theta thew thicket thickness
thief/thieves thigh thimble thing thingy third thirteen thirty thistle thole thong thorax thorn
thoroughfare thought thousand thousandth thrall threat three threesome threshold thrift throat throe
throne throwback thrum thrush thruway thug thumbnail thumbprint thumbtack thunderbolt thunderclap
thunderstorm thymus thyroid tiara tibia tic tidbit tiddler tiebreak tiepin tier tiff tiger tightrope
tightwad tigress tike tiki tilde timber timbre timeline timeout timepiece timeshare timetable timing
tincture tinderbox tine ting tinge tinkerer tinsmith tint tipster tiptop tirade tissue titan titbit
tithe titmouse/titmice tizzy toad toadstool tobacco toccata toddy toecap toehold toenail toff toffee
tog toga toilet toiletry token tolerance tollbooth
tollgate tom tomahawk tomato/tomatoes tomb tombola tomboy
tombstone tomcat tome tomorrow tomtit ton tong tonga tongue tonic tonnage tonne tonsil tonsure
toolbar toolbox toolkit toolshed tooth/teeth toothache toothbrush toothpick topaz topcoat tope topee
topiary topic topknot topping topsail toque tor torc toreador tormentor tornado/tornadoes/tornados
torpedo/torpedoes torque torrent torso tort torte tortilla tortoise torus tote totem toucan
touchdown touchscreen touchstone toupee tourist tournament tourney tourniquet towboat towhead
towline town township towpath towrope toxin toyshop tracing tracksuit tract tractor trademark
tradesman/tradesmen tradition tragedy trailblazer trainee trait traitor trajectory tramcar
trampoline tramway trance transaction transcript transept transformation transistor transit
transition translation translator transmission transom transparency transportation trapdoor trapeze
trapezoid trauma travail traveller travesty tray treachery treadle treadmill treasury treatise
treatment treaty trebuchet tree treehouse treetop trefoil trellis tremolo tremor trencher
trendsetter tress trestle triad trial triangle triathlon tribe tribesman/tribesmen tribunal tribune
tributary tribute trice trickster tricycle trident trike trillion trilobite trilogy trimaran
trimester trimming trinity trinket trio triplet tripod triptych/triptychs tripwire trireme trivet
troika trolley trombone trope trophy tropic troubadour troublemaker trough troupe trouper trouser
trousseau trove trowel truant truce truckle truckload truffle truism truncheon trunk trustee truth
tryout tryst tsar tsunami tub tuba tube tuber tuff tuffet tugboat tulip tumbleweed tumbrel tummy
tumor tumour tump tumult tun tuna tundra tunic tuning tuple tuque turban turbine turbo turbot tureen
turkey turncoat turning turnip turnkey turnout turnover turnpike turnstile turntable turret turtle
turtledove turtleneck tush tusk tusker tussock tutorial tutu tux tuxedo tweed twelfth twelve
twentieth twenty twerp twilight twill twine twit two twosome tycoon tyke typeface typewriter typhoon
typist typo tyranny tyrant tyre tyro tzar

udder ukulele ulcer ulna ultimatum umbel umber umbra umbrella umlaut ump uncertainty uncle underarm
underbelly undercoat underdog undergraduate underling underpass undershirt underside understudy
undertone undertow underworld unicorn unicycle uniform union unit unity universe university unknown
upbeat updraft upheaval upkeep upland upper uppercut
upright uprising uproar upshot upside upstart upstroke
upsurge upswing uptake uptick urchin urn usage username usher usurer utensil uterus utility utopia
utterance uvula

vac vacancy vaccination vaccine vagabond vagary vagrant vale valentine valet valise valley valuable
valuation valve vamp vampire van vandal vane vanguard vanilla vanity vantage vapor vapour variable
variance variant variation variety varlet varmint varsity vase vassal vat vector veep vegan
vegetable vegetarian veggie vehicle veld velocity velour velvet vendetta vendor venom ventricle
venue veranda verandah verb verbena verdict verger verification verity verruca verse version
vertebra/vertebrae
vertebrate vertex/vertices vertical vesper vessel vestibule vestige vestment vestry vetch veteran
vexation viaduct vial viand vibe vibration vibrato vicar vicarage vice viceroy vicinity victim
victor victory victual vicuna vid videogame videotape viewpoint vigil vigilante vignette viking
villa village villager villain villainy vine vinegar vineyard vintage vintner vinyl viol viola
violation violet violin violinist viper virago vireo virgin virtue virtuoso virus visa visage
viscount vise vision visionary visitation visitor visor vista visual vital vitamin vixen vizier vlog
vocabulary vocal vocalist vocation vodka vogue voicemail
volcano/volcanoes/volcanos vole volleyball volt
voltage volume vortex/vortices/vortexes votary vowel vroom vulnerability vulture

wader wadi wafer wagon wagoner wagtail waif wain wainscot waist waistband waistcoat waistline
waitress wale walkabout walkout walkover walkthrough walkway wallaby wallet walleye wallflower
walnut walrus wand wanderlust wannabe wapiti warden wardrobe ware warehouse warhead warhorse warlock
warlord warmonger warning warpath warranty warren warrior warship wart warthog washbasin washboard
washcloth washout washroom washtub wasp wassail wastebasket wasteland wastrel watchband watchdog
watchman/watchmen watchtower watchword waterbed watercolor waterfall waterfront waterhole waterline
watermark watermelon watershed waterspout waterway watt wattle waveform wavefront wavelength wavelet
waxwing waxwork way wayfarer wayside weakling weakness weal weapon weatherman/weathermen webcam
webcomic webpage website wedding wee week weekday weekend weekly weeknight weevil weft weir weirdo
wellington welly wen wench werewolf/werewolves western wetland wetsuit whalebone whammy
wharf/wharves whatnot wheat wheelbarrow wheelchair wheelhouse wheelie whelk wherry whim whimsy whin
whiplash whippet whirligig whirlpool whirlwind whirlybird whiskey whisky whist whit white whiteboard
whitecap whiteout whiting whodunit whole wholesaler whorl wicker wicket widgeon widget widow widower
width wiener wife/wives wigwam wiki wild wildcard wildcat wildebeest wilderness wildfire wildflower
wile willow wimp wimple windbag windbreak windfall windlass windmill window windowpane windowsill
windpipe windscreen windshield windsock windstorm windup wineglass winery wingman/wingmen wingspan
wingtip winning wino wiretap wisdom wisecrack wishbone wisp wisteria wit witch withdrawal withy
witticism wiz wizard woe wok wold wolfhound wolfpack wolverine woman/women womb wombat wonderland
wonk wont wonton wood woodbine woodchuck woodcock woodcut woodcutter woodland woodlot
woodlouse/woodlice woodpecker woodpile woodshed woodsman/woodsmen woodwind woodworker wool woolen
wording wordsmith workaround workbench workbook workbox workday workflow workforce workhorse
workhouse
working workload workman/workmen workout workplace workroom worksheet workshop workspace workstation
worktop
world wormhole wort wrack wraith wrapping wrasse wreath wren wretch wright wrist wristband wristlet
wristwatch writ writing wrongdoer wuss wyvern

xebec xenophobe xylophone

yachtsman/yachtsmen yahoo yam yard yardarm yardbird yardstick yarmulke yarn yarrow yaw yawl yea year
yearbook yearling yearning yeast yen yenta yeoman/yeomen yes yesterday yeti yew yob yoga yoghurt
yogi yogurt yokel yolk youngster youth yoyo yucca yuppie yurt yuzu

zarf zax zealot zebra zebu zed zee zenith zephyr zeppelin zeta ziggurat zillion zinc zine zinnia
zipline zircon zit zither zloty zodiac zoea zombie zoo zookeeper zoologist zucchini zygote
