aardvark abacus abaya abbe abbess abbey abbot abbreviation abdomen abductor aberration ability abode
abolition abomination abortion abrasion abrasive absence absentee absolute absorbent abstraction
absurdity abundance abyss acacia academic academy acai acceleration accelerator acceptance accessory
accident accidental accolade accompaniment accomplice accomplishment accordion accountant
accumulation accuracy accusation acetate achievement acid acknowledgement acknowledgment acme
acolyte acorn acoustic acquaintance acquisition acre acrobat acrobatic acronym acrostic acrylic
action activation active activist activity actor actress actual actuary adage adagio adaptation
addendum/addenda adder addiction addition additive adept adhesive adieu/adieux/adieus adjective
adjunct adjustment admin administration administrator admiral admission admonition adobe adolescent
adoption adoration adult advancement advantage advent adventure adventurer adverb adversary
adversity advert advertisement advisor advisory adze aeon aerial aerie aerobic aerosol affair
affection affidavit affiliate affiliation affinity affirmation affirmative affliction afterglow
afterlife/afterlives aftermath afternoon agar agate agave agency agenda agent aggravation
aggregation aggression aggressor aglet agnostic agony agora agreement ague aide ailment aioli airbag
airfield airhead airing airline airliner airlock airman/airmen airplane airport airship airspace
airstrip airway aisle ait alb albatross albino album alcohol alcoholic alcove alder ale alef
alehouse algebra algorithm alias alibi alien alignment alkali alkyl allegation allegory allergy
alley alliance alligator allocation allotment allotrope allowance allusion almanac almond aloe aloha
alp alpaca alpha alphabet alt altar alteration alternative altitude alto alum alumna/alumnae
alumnus/alumni amah amateur ambassador ambience ambiguity ambition ambulance amen amendment amenity
amethyst amide amigo amine amnesty amoeba/amoebae/amoebas amp ampere ampersand amphibian
amplification amplitude amulet amusement anachronism anaconda anagram analog analogue analogy
analysis/analyses analyst analytic anarchist anatomy ancestor ancestry anchovy ancient ancillary
android anecdote anemone anesthetic angel ani anil animal animation anime animosity anion ankh ankle
anklet annal annexe anniversary annotation announcement annoyance annual annuity anode anole anomaly
anorak ant antacid anteater antelope antenna/antennae/antennas anthem anther anthill anthology anti
antibiotic antibody antic anticipation antidote antique antiquity antler antonym anvil anxiety aorta
apartment aperture apex/apices/apexes aphid aphorism apiary apnea apocalypse apogee apology apostle
apostrophe app apparatus apparition appearance appendage appendix/appendices/appendixes appetite
appetizer apple appliance applicant application appointment appraisal appreciation apprentice
approval approximation apricot apron apse aptitude aqua aqualung aquarium/aquaria/aquariums aquatic
aqueduct aquifer arachnid arbiter arbor arcade archbishop archduke architect architecture archway
area arena argot argument argyle aria aril aristocrat ark armada armadillo armband armchair armful
armhole armload armory armpit armrest army aroma aromatic arrangement arrhythmia arrival arrow
arrowhead arsenal arson arsonist art artery artichoke article artifact artisan artist artwork arum
ascension ascent ascetic ascot ash ashram ashtray aside asp aspect aspen aspic aspiration aspirin
ass assailant assassin assembly assertion assessment assessor asset assignment assistant association
assumption assurance aster asterisk asteroid astronaut astronomer asylum atheist athlete athletic
atlas atmosphere atmospheric atoll atom atrium/atria/atriums atrocity attachment attar attendance
attendant attention attic attitude attorney attraction attribution auctioneer audience auditor auger
auk aunt auntie aura aurora/auroras/aurorae authentication authority authorization auto autograph
automatic automation automaton/automata/automatons automobile autonomy autopsy autumn auxiliary
availability avalanche avatar avenue aversion aviary aviator avocado avocet awakening awl awn awning
axiom axis/axes axle axolotl axon aye azalea azimuth azole

babe baboon bachelor backbone backdrop backflip background backhoe backing backlash backlog backpack
backseat backspace backspin backstop backstroke backup backwater backyard bacterium/bacteria badland
badness bagel bagful bagger bagpipe baguette bailiff bairn bakery balcony ball ballad ballerina
ballet ballistic ballpark ballpoint ballroom balm balsa balsam bamboo banana bandana bandit
bandstand bandwagon bandwidth bane bangle banister banjo banknote bankruptcy banner banquet
banquette banshee bantam banyan baobab bap baptism barbarian barbell barber bard barista baritone
barkeep barmaid barman/barmen barn barnacle barnyard barometer baron baroness barony barrack barrage
barrel barrier barrister barrow bartender basalt baseball baseline basement basilisk basin
basis/bases basket basketball bass bassist bassoon bastion bathhouse bathrobe bathroom bathtub batik
baton batsman/batsmen battalion battery battlefield battleship batwing bauble bawd bayonet bayou
bazaar bazooka beachhead beacon beading beadle beagle beak beaker bean beanbag beanie beanstalk
bearing bearskin beast beating beatnik beau/beaux/beaus beaut beauty beaver beck bedbug bedpan
bedpost bedrock bedroom bedsheet bedside bedspread bedtime bee beech beefsteak beehive beekeeper
beeline beer beet beetle beetroot beggar beginning begonia behavior behaviour beheading behemoth
behest behind being belfry belief bell belle bellhop belonging beloved beluga benchmark benefactor
bent bequest beret berg berk berm berry beryl besom bestseller beta betel betrayal bevel beverage
bevy bey bezel bib bible bicep biddy bidet biennial bier bifocal biggie bighorn bight bigot bigotry
bigwig biker bikini bilby bilge bilingual billboard billing billion billionaire billy binary binding
bio biography biologist biome bionic biopsy biota biped biplane birch bird birdbath birdcage
birdhouse birdie birthday birthmark birthplace biscuit bishop bisque bistro bit bitmap bitter
bittern bivalve bivouac biz blackberry blackbird blackboard blackjack blacklist blackout blacksmith
bladder blade blah blankie blasphemy blessing blimp blini blizzard blob bloc blockage blog blogger
bloke blond blonde blood bloodhound blooper blouse blowgun blowhole blowout blowtorch blue bluebell
blueberry bluebird bluejay blueprint blurb boa boar boardwalk boathouse bobbin bobby bobcat bobsled
bod bodice bodkin body bodyguard bodysuit boffin bogey bogie bohemian bole bolero boll bollard bolus
bombing bombshell bonanza bonbon bonfire bongo bonnet bonsai bonus booby bookcase bookend bookie
booking booklet bookmaker bookshelf/bookshelves bookshop bookstore bookworm boomerang boon boor
bootee booth bootlace bootstrap booty borderline borough borrowing bort bosom boson bosun bot
botanical botanist bothy bottleneck bough bouillon boulder boule boulevard boundary bounty bouquet
bourbon bout boutique bovine bowel bower boxcar boxwood boy boyfriend boyhood bozo bra bracelet
bract brad brae braggart brainstorm brainwave bramble bran brandy brass brat bravo brazier breadbox
breadcrumb breadstick breadth breakable breakage breakdown breakout breakup breakwater breastplate
breath breech brewery briar brickbat bricklayer bride bridegroom bridesmaid briefcase briefing brier
brig brigade brigand brink brioche briquette bris brisket bro brocade broch/brochs brochure brogue
bromide bronco brooch broom broomstick broth brother brouhaha brow brownie brume brunch brunette
brunt brutality brute bub buccaneer buckeye buckskin buddy budgie buffalo/buffaloes/buffalos buffoon
bugbear buggy building bulb bulkhead bull bulldog bullet bulletin bullfrog bullhorn bullock bullseye
bulrush bulwark bumblebee bummer bumpkin bun bungalow bungee bunion bunker bunkhouse bunny bunt
bunting bur bureau/bureaux/bureaus burg burger burgher burglar burglary burgundy burial burka burl
burning burnoose burnout burr burrito burro bursa bursar bus/buses/busses busboy bush bushel
business businessman/businessmen bustard busybody but butler butte butterball buttercup butterfly
buttock buttonhole buyout buzzard buzzword bye bygone bylaw byline byre bystander byte byway byword

cab cabal cabana cabaret cabbage cabbie cabby cabin cabinet caboose cacao cachet cacophony
cactus/cacti/cactuses cad cadaver caddie caddy cadence cadet cadre cafe cafeteria caftan caiman
cairn calamity calculation calculator caldera calendar calf/calves caliber calibration calico
caliper calk calling callus calorie calumny calypso calyx cam camel camellia cameo camera camisole
campfire campground campsite campus canal canape canard canary cancellation cancer candidate candle
candlestick canine canister canker cannery cannibal cannon cannonball canon canopy cant cantaloupe
cantata canteen canto canton cantor canvas canyon capability capacitor capacity cape capital capitol
capon caprice capstan capsule captive captivity captor capybara car carafe caramel carapace carat
caravan caraway carb carbide carbine carbon carboy carbuncle carcass cardigan cardinal caret
caretaker cargo/cargoes/cargos caribou caricature carjacking carload carnation carnival carnivore
carob carom carousel carpal carpenter carpool carport carriage carrot cartel cartilage carton
cartoon cartridge cartwheel carving casement cashbox cashew cashier casing casino cask casket
cassava casserole cassette cassock castanet castaway caste casting castle castor casual casualty cat
catacomb catalyst catamaran cataract catastrophe catcall catchall category caterpillar catfish
cathedral cathode catkin catnap catwalk caucus cauldron cauliflower causeway cavalcade cavalier
cavalry caveat caveman/cavemen cavern cavity cavy cay cedar ceiling celeb celebrant celebration
celebrity celibate cell cellar cellist cello cemetery censer census cent centaur centimeter
centipede century cep ceramic cereal ceremonial ceremony certainty certificate certification
cervix/cervices/cervixes cessation cesspool chaat chad chainsaw chairman/chairmen chaise chalet
chalice chalkboard chamber chambermaid chameleon champagne chancel chancellor chandelier chandler
chap chapel chaperone chaplain chapter character characteristic charade chard chariot charity
charlatan chasm chateau/chateaux/chateaus chattel chauffeur chaw checkbox checkerboard checklist
checkout checkpoint checkup cheddar cheek cheekbone cheerio cheese cheeseburger cheesecake cheetah
chef chemical chemist chemistry cheque cherry chert cherub/cherubim/cherubs chessboard chest
chestnut chevron chick chickadee chicken chickpea chief chieftain chignon child/children childhood
chili/chilies chilli/chillies chimera chimney chimp chimpanzee chin chinchilla chine chino chintz
chipmunk chipset chit chive chloride chock chocolate choice choir chopstick chorale chord chore
chough chow chowder christening chrome chromosome chronology chrysalis chub chum chump chunk church
churchyard churl chute chutney cicada cider cigar cigarette cinder cinema cipher circlet circuit
circular circumstance circus cistern citadel citation citizen citron citrus city civet civilian
civility civilization clade claimant clairvoyant clamshell clan clank claret clarification clarinet
clarion classic classification classified classmate classroom clause clavicle clay claymore cleaning
cleanup clearance clearing cleat clef cleft clergy clergyman/clergymen cleric cliche client cliff
cliffhanger climate clime clinic clipboard clipping clique cloakroom cloche clod cloister closer
closet closing closure cloth clothespin cloudburst clove clover clubhouse coachman/coachmen coal
coalition coalmine coastline coating cob cobblestone cobra cobweb coccyx cockatoo cockerel cockle
cockney cockpit cockroach cocktail cocoa coconut cocoon cod coda codec codex/codices codger codicil
coed coefficient coffee coffer coffin cog cognac cogwheel coho cohort coif coinage coincidence coke
cola colander cold collaboration collaborative collaborator collage colleague collectible collection
collective collector college collie collier collision colloquial cologne colon colonel colonial
colonist colonnade colony colorant coloring colouring colt column coma combatant combination combo
comeback comedian comedy comet comeuppance comic coming comma commandment commando commencement
commentary commercial commitment committee commodity commodore common commoner commonplace commotion
communication communion communist community companion company comparative comparison compartment
compass compatibility compensation competence competency competition competitor compilation
complaint completion complex complexion complexity complication component composite composition
compote comprehensive compression compressor compulsion computation comrade concealment conceit
concentration concept conception concert concerto concession conch/conches/conchs concierge conclave
conclusion concord concourse concussion condensation condiment conditional condo condor conductor
conduit cone confection conference confession confidant confidence configuration confinement
confirmation confluence confusion conga congratulation congress congressman/congressmen conic
conifer conjecture conjunction conker connection connector conqueror conquest conscience conscript
consensus consequence conservative consideration consignment consistency consolation consolidation
consonant conspiracy constable constant constellation constitution constraint construction consul
consulate consultant consultation contagion contamination contemplation contemporary contestant
context continent contingent continuation continuity contraction contractor contradiction
contraption contrary contribution contributor controversy conundrum convenience convent convention
convergence conversation conversion convertible conveyor conviction convoy cookbook cookhouse cookie
cookout coolant cooper cooperative coot copilot copper coppice copse copter copycat copyright
coracle coral cordial corgi corkscrew corm cormorant corn corncob cornea cornet cornfield cornflake
cornice corona coronation coroner coronet corporal corporation corpse corpus/corpora correction
corrective correlation correspondence corridor corrosive corruption corsage corsair corset
cortex/cortices/cortexes cosh cosine cosmetic cosmology costume cot cote coterie cottage cotton
cougar council counselor countdown counterpart countess country countryman/countrymen county coup
coupe couplet coupling coupon courgette courier courtesy courthouse courtier courtroom courtship
courtyard cousin cove coven covenant coverage covering coverlet covert covey coward cowbell cowboy
cowgirl cowhand cowherd cowhide cowl coworker cowpoke cowrie cowshed cowslip cox coxswain coyote
coypu cozy crabapple crackdown crackling crackpot craftsman/craftsmen crag cranberry cranium cranny
crater cravat craving crawdad crayfish crayon crazy creamery creation creative creator creature
creche credential creditor credo creed creek creel creole crepe crescendo crescent cress crevasse
crevice crewman/crewmen cricket cricketer crime criminal crisis/crises criterion/criteria critic
criticism critter croc crock crocodile crocus croft crofter croissant crone crony croquette crossbar
crossbow crossing crossroad crosswalk crossword crotch crotchet croupier crouton crowbar cru
crucible crucifix cruelty cruet cruller crumb crumpet crustacean crutch crux crybaby crypt crystal
cub cubby cubicle cubit cuboid cuckoo cucumber cud cuddler cufflink cuisine culprit cult culture
culvert cupbearer cupboard cupcake cupful cupid cupola cur curative curator curd curfew curio
curiosity curlew curlicue currant currency current curriculum/curricula/curriculums cursor curvature
curveball cusp cuss custard custodian custom customer cutback cuticle cutie cutlass cutlet cutoff
cutout cutthroat cutting cutup cwm cyborg cycad cyclist cyclone cygnet cylinder cymbal cyme cynic
cypher cypress cyst czar

dacha dachshund dad daddy dado daemon daffodil dagger dahlia daily dainty daiquiri dairy dais daisy
dal dale damask dame damper damsel damson dandelion dandy danger daredevil dark darkroom darling
dartboard dashboard database daughter davit day daybed daybreak daytime deacon deadbeat deadline
deadlock deadpan dealing dean dear dearest dearth death deathbed deb debacle debt debtor debutante
decade decaf decal deceit decency deception decibel decimal decision deckchair deckhand declaration
decor decoration decorator dedication deduction deed deejay deep defective defector defence
defendant defense deficiency deficit definition deformity degradation degree deity delegation
deletion deli delicacy delicate delinquent delirium deliverer delivery dell delta delusion dementia
demerit demigod demise demo democracy democrat demolition demon demonstration den denial denim
denizen denominator denotation density dentist denture deodorant department departure dependant
dependence dependency dependent deployment depot depression depth deputy derby derelict derivation
derivative derrick dervish descant descendant descent description designation desk desktop
desperado/desperadoes/desperados despot dessert dessertspoon destination destiny detachment
detection detective detector detention detergent determinant determination deterrent detriment deuce
dev development deviant deviation device devil devotee devotion dewdrop dewlap dhal dhow diabetic
diadem diagnosis/diagnoses diagonal diagram dialect dialog dialogue diameter diamond diaper
diaphragm diarist diary diatom diatribe dictator dictionary dictum diesel difference difficulty
diffusion digestion digestive digging digit dignitary dignity digraph digression dike dilemma dill
dilution dime dimension diminutive dimmer dimple dimwit dinar dinghy dingo/dingoes/dingos dinner
dinosaur dint diocese diode diorama dioxide diploma diplomat dipstick direction directive director
directory dirge dirk dis disability disadvantage disagreement disappearance disappointment disaster
disc disciple disclosure disco discomfort discord discourse discovery discrepancy discus discussion
disease dishcloth dishrag dishwasher disk diskette dismissal disorder disparity dispersal
displacement disposable disposal disposition disruption dissection dissident distaff distinction
distortion distraction distribution distributor district disturbance ditto ditty div diva divan
diversion diversity dividend divinity division divisor divorcee divot doc docket dockhand dockyard
doctrine documentary dodo doe doer doge doggie doggy doghouse dogie dogma dogwood doily doing dojo
doll dollar dollop dolly dolmen dolphin dolt domain dome domestic domicile dominion
domino/dominoes/dominos donation dongle donkey donor donut doodad door doorbell doorframe doorknob
doorman/doormen doormat doorstep doorstop doorway dork dorm dormer dormitory dormouse/dormice dory
dosage dossier doublet doubloon dough doughnut dove dovecote dowager dowel downbeat downfall
downhill downpour downside downtime downtown downturn dowry doyen dozen drachma dragnet dragon
dragonfly dragoon dragster drainpipe drake dram drama dramatic dramatist drapery draught drawback
drawbridge drawing dray dreamland dreg dressing dressmaker drier drinkable dripping driveway droid
dromedary droplet dropout drought drove drover drowning drubbing drugstore druid drumbeat drumstick
drunk drunkard drupe dryad dryer duality ducat duchess duchy duckling duct dud dude due duet duff
duffel duffer dugong dugout duke dukedom dulcimer dumbbell dummy dumpling dumpster dunce dune
dungeon duo duplex duplication durable duration dustbin dustpan duty duvet dweeb dwelling dyad
dynamic dynamo dynasty dyne dyslexic

eagle eaglet ear earache earbud eardrum earful earl earldom earlobe earmuff earning earphone
earpiece earplug earring earthquake earthworm earwig easel easterly eatable eatery eave eccentric
echelon echidna eclair ecologist ecology economist economy ecosystem ecstasy edema edging edible
edict edifice edition editor editorial education educator eel efficiency effigy effort eft eggbeater
eggcup egghead eggnog eggplant eggshell ego egoist egotist egret eider eight eighteen eighteenth
eighth eighty ejection elaboration eland elastic elder elderberry election elector electric
electrician electrode electron electronic elegy element elemental elephant elevation elevator eleven
eleventh elf/elves elimination elite elixir elk ell ellipse ellipsis/ellipses elliptical elm elver
embankment embargo/embargoes embarrassment embassy ember emblem embroidery embryo emcee emerald
emergency emetic emigrant eminence emir emirate emissary emission emo emoji emotion emperor
emphasis/emphases empire employee employment emporium/emporiums/emporia empress emu emulsion
enactment encampment enclave enclosure encoding encore encouragement encryption encyclopedia endgame
ending endive endorsement enemy energy engagement engine engraving enhancement enigma enjoyment
enlargement enmity enormity enquiry enrollment ensemble ensign entanglement enterprise entertainment
enthusiasm enthusiast entitlement entity entourage entrant entree entrepreneur entry envelope
environment envoy enzyme eon epaulet epee epic epicure epidemic epigram epilogue epiphany episode
epistle epitaph epithet epitome epoch/epochs epode epoxy equality equation equator equine equinox
equity equivalence equivalent era erasure erg ermine erne erosion errand erratum/errata error
eruption escalation escalator escapade escapee escarpment espresso esquire essayist essence
essential establishment estate ester estimation estuary eta etching eternity ether ethic etude etui
etymology eucalyptus eulogy eunuch/eunuchs euphemism euro evacuee evaluation evasion eve evening
event evergreen eviction evil evolution ewe ewer exam examination example excavation exception
excess excitement exclamation exclusion exclusive excursion execution executive executor exemption
exertion exhibition existence exodus exotic expanse expansion expat expectation expedient expedition
expense experimentation expert expiration explanation expletive exploration explorer explosion
explosive expo exponent exponential exposition exposure expression expulsion extension extent
exterior external extinction extortion extra extraction extreme extremity extrovert eyeball eyebrow
eyeful eyeglass eyelash eyelet eyelid eyeliner eyepatch eyepiece eyesore eyetooth/eyeteeth
eyewitness eyrie

fable fabric facade facelift facemask facet facial facility facing facsimile fact faction factory
faculty fad failing failure fair fairground fairway fairy fairyland faith faithful fajita fakir
falafel falcon falconer fallacy falsehood falsetto falsity familiar familiarity family famine
fanatic fanboy fandango fane fanfare fang fantasy farce farewell farmhand farmhouse farmland
farmyard faro farrier farthing fascination fastball fastening fat fatality fate fatty faucet faun
fauna favela favorite favourite fay feat featherbed federation fedora fee feeling felicity feline
fellow fellowship felon felony felt female feminist fen fennel fern ferrule ferryman/ferrymen
festival festivity fetlock fetus fever fiance fiancee fiasco/fiascos/fiascoes fiat fiber fibre
fibula fiche fichu fiction fidelity fief fiefdom fieldmouse/fieldmice fiend fiesta fife fifteen
fifteenth fifth fiftieth fifty fig figment figurehead figurine filament filbert filet filing filling
fillip filly fin final finale finalist financial financier finch finding fingernail fingerprint
fingertip finial fink fiord fir firearm fireball firebird firebrand firecracker firefighter firefly
firehouse fireman/firemen fireplace fireside firewall firework firing firkin firmament first firth
fishbowl fisherman/fishermen fishery fishhook fishnet fishtail fissure fist fistful fitter fitting
five fiver fixation fixing fixture fjord flagon flagpole flagship flagstaff flagstone flair flamenco
flamingo/flamingoes/flamingos flammable flan flange flannel flapjack flashback flashlight flask flat
flatbed flatbread flattery flautist flavoring flavouring flea fledgling fleet flier flight flint
flipflop floc floe flogging floodgate floodlight floorboard flooring flora floral floret florin
florist flotilla flowerbed flowering flowerpot flue fluid fluke flume flunky fluoride flutist flux
flyby/flybys flycatcher flyer flyleaf/flyleaves flyover flytrap flywheel foe foghorn fogy foible
folio folk follicle following folly fondant fondue font food foodie foodstuff football footballer
footbridge footfall foothill foothold footing footman/footmen footnote footpath footprint footrest
footstep footstool fop forearm forebear forefather forefinger forefoot/forefeet forefront foreground
forehand forehead foreigner foreleg forelock foreman/foremen forensic forest forester forewarning
foreword forgery forging forklift formal formality formation formula/formulae/formulas formulation
fort forte fortieth fortnight fortress fortune forty forum fossil foundation foundling foundry fount
fountain four foursome fourteen fourth fowl foxglove foxhole foxhound foxtail foxtrot foyer fracas
fractal fraction fragrance frailty framework franc franchise frat fraternity fraud freebie freedom
freeloader freeway freighter frenzy frequency fresco/frescoes/frescos fresher freshman/freshmen
friar friary friction fridge friend friendly friendship frieze frigate fright frippery frivolity
frizz frock frog frogman/frogmen frond frontage frontier frosting fruitcake frump frustration fryer
fuchsia fugitive fugue fulcrum fulfillment fulmar functionality fundamental funeral
fungus/fungi/funguses funk funny fur furlong furlough furnace furnishing furor furrier fury fuselage
fusion futon future fuzzball

gable gadfly gadget gaffe gaffer gaggle gaiety gait gaiter gal gala galaxy gale gallant gallantry
galleon gallery galley gallon galosh gambit gamekeeper gamer gamete gamma gamut gander
ganglion/ganglia gangplank gangster gangway gannet gantry gaol gaper gar garage gardenia gargoyle
garment garnet garret garter gas/gases/gasses gasket gateau/gateaux gatehouse gatekeeper gatepost
gateway gathering gator gaucho gaud gauntlet gauze gavel gavotte gay gazebo gazelle gazette gearbox
gecko/geckos/geckoes geek geezer geisha gelatin gelato gelding gem gemstone gender gene general
generalization generation generator generic genet genie genius genome genre gent gentian
gentleman/gentlemen genus/genera geode geography geologist geometry geranium gerbil germ gerund
getaway getup geum gewgaw geyser gherkin ghetto/ghettoes/ghettos ghoul giant giantess gib gibbet
gibbon giblet gif gig gigabyte gigue gill gimlet gimmick gin ginger gingersnap ginkgo giraffe girl
girlfriend girlhood girth gist gite given gizmo gizzard glacier glade gladiator gland glass glassful
glazier gleaning glebe glen glimmering glob globe globule glossary glossy glowworm glutton glyph
gnat gnome gnu goal goalie goalkeeper goalmouth goalpost goat goatee goatherd goatskin gob gobbet
goblet goblin goby god godchild/godchildren goddess godfather godmother godparent godsend godson
godwit goer gofer going goji gold goldfinch goldfish goldmine goldsmith golem gondola gondolier
goner gong goober good goodbye goodnight goody goofball googly goon goose/geese gooseberry goosebump
gopher gorgon gorilla goshawk gosling gospel gotcha goth gouache goulash gourd gourmand gourmet
governess government governor gown grackle grad gradient graduation grail grain gram grammar gramme
gramophone gran granary grand grandchild/grandchildren granddad granddaughter grandee grandfather
grandma grandmother grandpa grandparent grandson grandstand grange granite granny granola granule
grape grapefruit grapevine graphic grapnel grass grasshopper grassland grating gratuity grave
gravedigger gravel gravestone graveyard gravity gravy great grebe greenhouse greeting gremlin
grenade grey greyhound grid griddle gridiron gridline grief grievance griffin grille grit grizzly
groat grocer grocery groin grommet grotesque grotto/grottoes/grottos groundhog grounding groupie
grouping grove grownup growth groyne grumbling grump gryphon guardian guardrail guava guerrilla
guest guesthouse guidebook guideline guild guilder guillemot guillotine guinea guise guitar
guitarist gulag gulch gulf gullet gully gumball gumbo gumboot gumdrop gumshoe gumtree gunboat
gunman/gunmen gunship gunshot gunsmith gunwale guppy gurney guru gusset guy gym gymkhana
gymnasium/gymnasiums/gymnasia gymnast gyoza gyre gyro gyroscope

habit habitat hacienda hack hackle hackney hacksaw haddock haft hag haggis haiku hailstone hair
hairball hairbrush haircut hairdo hairdresser hairline hairnet hairpin hairspray hairstyle hake
halberd half/halves halftime halfwit halibut hall hallelujah hallmark hallucination hallway
halo/haloes/halos halogen halter halva halyard ham hamburger hamlet hammerhead hammock hamster
hamstring handbag handball handbook handbrake handcart handful handgrip handgun handheld handicraft
handkerchief handout handprint handrail handsaw handset handshake handstand handyman/handymen hangar
hanging hangman/hangmen hangnail hangout hangover hank hankering hankie hanky hansom happening
harbinger hardback hardhat hardship hardwood hare harebell harem harlequin harmonic harmonica
harmony harpist harpsichord harpy hart hashtag hasp hassock hat hatband hatbox hatchback hatchery
hatchet hatchling hatpin hatred hatstand hatter haunch haunting haven haversack haw hawser hawthorn
haycock hayloft hayrick hayride haystack hazel hazelnut headache headband headboard headcount
headdress heading headlamp headland headlight headlock headmaster headphone headrest
headscarf/headscarves headset headstone headwind healing hearing hearse heart heartache heartbeat
heartbreak hearth heath heathen heather heatwave heaven heavy hectare hedgehog hedgerow hedonist
heft heifer height heir heiress heirloom heist helicopter helipad helix/helices/helixes hell hellion
hello helm helmet helot helping hemisphere hemline hemlock hen henchman/henchmen henge henhouse
henna heptagon herb herbal herbalist herbivore herdsman/herdsmen hereafter heresy heretic heritage
hermit hermitage hernia hero/heroes heroine heron herring hesitation hexagon heyday hiatus hibiscus
hick hickory hideaway hideout hiding hierarchy high highbrow highchair highland highness highway
hijacking hill hillock hillside hilltop hilt hind hindrance hinny hinterland hip hippie hippo
hippopotamus/hippopotami/hippopotamuses hippy hipster hireling hiring histogram historian history
hitman/hitmen hoagie hoarding hob hobbit hobby hobbyist hobgoblin hobnail hobo/hoboes/hobos hod
hoedown hogan hogshead holdall holding holdup holidaymaker holly hollyhock hologram holster holt
homage homebody homeland homeowner homepage homer homeroom homestead hometown homicide homily
homonym honcho honey honeybee honeycomb honeydew honeymoon honorary hoodie hoodlum hoofbeat hookah
hookup hooligan hoopoe hooray hopeful horde horizon horizontal hormone hornbill hornet hornpipe
horoscope horror horse horsefly horseman/horsemen horseshoe horsewhip hosanna hospice hospital
hostage hostel hostess hostility hotbed hotcake hotdog hotel hotelier hothead hothouse hotline
hotpot hotshot hotspot hour hourglass houseboat houseboy housefly household housekeeper houseplant
housewife/housewives housing hovel how howdah howitzer hoya hub hubbub hubby hubcap huckleberry
huckster hue hula human humanity humanoid humbug humerus/humeri humidifier humidity hummingbird
hummock humorist humpback hundred hundredth hunk huntress huntsman/huntsmen hurrah hurray hurricane
husband husky hussar hut hutch hyacinth hybrid hydra hydrangea hydrant hydraulic hydrofoil hyena
hymn hymnal hyperlink hyphen hypnotic hypnotist hypocrisy hypocrite hypothesis/hypotheses
hypothetical hyrax

iamb iambic ibex ibis iceberg icebox icecap iceman/icemen icicle icing icon idea ideal idealist
identification identity ideology idiocy idiom idiot idler idol idyll igloo ignition iguana ikon ilk
ill illegal illegality illiterate illness illumination illusion illustration imagination imagining
imam imbalance imitation imitator immersion immigrant immigration immortal immunity imp impala
impasse imperative imperfect impersonation impetus implementation implication impossibility imposter
impostor impression improvement impulse impurity inability inaccuracy inanity inaugural inbox
incantation incarnation incentive inception inchworm incidence incident incidental incision incisor
inclination inclusion income inconsistency inconvenience incubator incumbent incurable incursion
indentation independent indication indicative indicator indie indignity individual inducement
induction industrial industry inequality infamy infant infection inference inferior inferno infidel
infield infinitive infinity infirmary influx informant infrastructure infringement infusion ingenue
ingot ingrate ingredient inhabitant inheritance inhibition iniquity initiative injection injunction
injury injustice inkblot inkjet inkling inkpot inkwell inlet inmate inn inning innkeeper innocent
innovation innuendo/innuendoes/innuendos input inquest inquiry inroad insanity inscription insect
insecurity insertion inset inside insider insight insignia insole inspection inspector inspiration
instability installation instance instant instep instinct institution instruction instructor
instrument insulator insurance intake integer integral integration intellect intellectual
intelligence intensity intent intention interaction intercom interface interference interim interior
interlude intermediary intermediate internal international interpretation interruption intersection
interval intervention intestine intimacy intro introduction introvert intrusion intuition invalid
invariable invasion invention inventor inventory inverse inversion investigation investment investor
invitation invocation involvement ion iota iris ironclad irony irregular irregularity irrigation
irritant island islander isle islet isobar isomer isotope isthmus italic item iteration itinerary
ivory ivy

jabot jacaranda jackal jackass jackboot jackdaw jacket jackhammer jackknife/jackknives jackpot
jackrabbit jag jaguar jailbird jailbreak jalapeno jalopy jamb jamboree janitor jape jarful jargon
jasmine jasper java javelin jawbone jawbreaker jawline jay jaybird jaywalk jaywalker jealousy jean
jeep jelly jellybean jellyfish jenny jerboa jerkin jersey jetliner jetpack jetty jewel jeweler
jeweller jiffy jigger jigsaw jimmy jinn jinx jitney jive job jobber jock joey jogtrot joist jokester
jonquil joss jotting joule journal journalist jowl joy joyride joystick jubilee judgement judgment
judiciary jug jugful juggernaut jugular jujube jukebox julep jumbo jumpshot jumpsuit junco junction
juncture jungle junior juniper junket junkie junkyard junta jurisdiction jurist juror jury justice
justification juvenile

kabob kaftan kaiser kale kaleidoscope kame kamikaze kangaroo kanji karat kart kazoo kea kebab keel
keepsake keg kelp kelpie kelt kelvin kennel kepi kerb kerchief kerfuffle kernel kestrel ketch
ketchup kettle kettledrum keyboard keychain keyhole keynote keypad keystone keystroke keyword khaki
khan kibble kibbutz/kibbutzim kickback kickboxer kickoff kickstand kiddie kiddo kidnapping kidney
kidskin killing killjoy kiln kilo kilobyte kilogram kilometer kilometre kiloton kilowatt kilt kimono
kind kindergarten kindness kinetic king kingdom kingfisher kingmaker kingpin kinship kinsman/kinsmen
kiosk kip kipper kirk kitbag kitchen kitchenette kitten kittiwake kitty kiva kiwi klaxon klutz knack
knap knapsack knave kneecap knickknack knife/knives knighthood knish knob knockout knoll knothole
known knucklehead knur koala koan kob kohlrabi kola kook kookaburra kopek korma kraal krait kraken
kudu kukri kulak kumquat

lab laboratory laburnum labyrinth lac lackey lacuna/lacunas/lacunae lad ladder laddie lady ladybird
ladybug lager laggard lagoon lair laird lake lakeshore lakeside lam lama lambda lambkin lamp
lamppost lamprey lampshade lancet landfall landfill landing landlady landline landlord landmark
landmass landmine landowner landslide lane language lantern lanyard lapdog lapel lapful laptop
lapwing larceny larch larder largo lariat larkspur larva/larvae/larvas larynx lasagna laser lashing
lass lassie lasso/lassoes/lassos lat latchkey latency lateral latex lath lathe latitude latke
latrine latte lattice launching laundromat laundry laureate laurel lav lava lavatory lavender law
lawmaker lawman/lawmen lawn lawnmower lawsuit lawyer laxative layabout layman/laymen layoff layout
layover lea leaflet leakage leaning learning leather leaving lectern ledge ledger lee leek left
leftist leftover lefty leg legacy legality legate legend legging legion legionnaire legislator
legume lei lek lemma lemming lemon lemonade lemur length lens lentil leopard leotard leper
leprechaun lesbian lesion lessee lesson letdown lettuce letup levee leviathan lexicon ley liability
liaison liana liar libation liberal liberty librarian library libretto licence lichen licking lid
lido liege lien lieutenant life/lives lifeboat lifeguard lifejacket lifeline lifesaver lifespan
lifestyle lifetime liftoff ligament ligature lightbulb lighter lighthouse lightweight likelihood
likeness liking lilac lily limb limbo limeade limerick limestone limitation limo limousine limpet
linchpin linden lineage linebacker lineman/linemen linen lineup lingo linguist liniment lining
linkage linnet lintel lion lioness lip lipid lipstick liqueur liquid liquor lira listing litany
liter literacy literal literate literature litre littoral liturgy livelihood liver livery living
lizard llama loach loading loaf/loaves loam loathing lob lobbyist lobe lobo lobster local locale
locality location loch/lochs lockbox locket lockout locksmith lockup loco locomotive locum
locus/loci locust lode lodestar lodging loganberry logarithm logbook loge logic logician login
logjam logo loin loincloth lollipop lolly loner longboat longbow longhorn longing longitude longship
loo loofah lookout lookup loon loony loophole loot loquat lordship loris lorry loss lot lotion
lottery lotto lotus loudmouth loudspeaker lough/loughs loupe lour louse/lice lout louver louvre
lovebird lovely lowbrow lowland loyalist loyalty lozenge luau lubber lubricant luge lugger lullaby
lulu lumberjack lumen luminary lummox lunatic lunchbox luncheon lunchtime lung lupin lupine luster
lustre lute luxury lyceum lychee lynchpin lynx lyre lyrebird lyric lyricist

macaque macaroon macaw mace machete machinist mackerel mackintosh macro madam madcap madhouse
madman/madmen madrigal maelstrom maestro mafia magazine mage magenta maggot magician magistrate
magma magnate magnet magnification magnitude magnolia magnum magpie maharaja mahogany mahout maid
maiden mailbag mailbox mailing mailman/mailmen mailroom main mainframe mainland mainsail mainstay
majesty majority makeover makeshift makeup making mako malady malaise male mall mallard mallet
mallow mama mamba mambo mamma mammal mammoth management manatee mandarin mandible mandolin mandrake
mandrill mane manger mango/mangoes/mangos mangrove manhole manhunt mania maniac manifestation
manifesto/manifestoes/manifestos manifold manipulation mannequin manner mannerism manor manse
mansion manta mantel mantis mantle mantra manual manure manuscript maple mapmaker mapping maraca
marathon mare margarine margin marigold marimba marina marinade marine mariner marionette
marketplace marking marksman/marksmen markup marlin marmalade marmoset marmot marque marquee marquis
marriage married marrow marsh marshmallow marsupial mart marten martin martinet martini mascara
mascot masculine mason masque masseur mast masterpiece masterwork masthead mastiff mastodon matador
matchbook matchbox matchmaker matchstick material math matinee mating matriarch/matriarchs
matrix/matrices/matrixes matron matte mattock mattress maturity matzo mausoleum mauve maven maverick
maw maxi maxim maximum maybe mayday mayfly mayor maypole maze mazurka mead meadow meadowlark meal
mealtime meandering meanie meaning measurement meat meatball meatloaf/meatloaves mechanic mechanism
medal medalist medallion median mediation mediator medic medical medication medicine meditation
medium medlar medley meerkat meeting meg megabyte megalith megaphone megaton megawatt melange melee
melodrama melody melon meltdown member membership membrane meme memento/mementoes/mementos memo
memoir memorandum/memoranda/memorandums memorial memory menagerie menhir menial menorah mentality
menu mercenary merchant mercy meridian meringue merino merl merlin mermaid merman/mermen mesa meson
mesquite messenger messiah metal metallic metamorphosis/metamorphoses metaphor mete meteor meteorite
method methodology metre metric metro metronome metropolis mezzanine mezzo mho miasma mic mica micro
microbe microchip micron microphone microscope midden middle middleman/middlemen midge midi midland
midnight midpoint midriff midterm midway midwife/midwives mien migraine migrant migration mike mil
mile mileage milepost milestone milieu militant military militia milkmaid milkman/milkmen milkshake
millennium/millennia/millenniums millet milligram millimeter milliner million millionaire millionth
millipede millisecond millpond millstone mimosa min minaret mindset minefield mineral mineshaft mini
miniature minibar minibus minim minimum minion miniskirt ministry minivan mink minnow minor minority
minster minstrel minuet minus minute minx miracle mirage miscalculation miscreant miscue misdeed
miser misery misfit misfortune misgiving mishap mishmash misnomer misreading missal missile mission
missionary missive misspelling misstep mister mistral mistress mite miter mitre mitt mitten mixtape
mixture mixup mizzen mnemonic moa moat mobile mobster moccasin mocha mockery mockingbird mockup mod
modal mode modem modern modicum modification module modulus/moduli moggy mogul mojo molar molding
mole molecule molehill moll mollusc mollusk mom moment momma mommy monad monarch/monarchs monarchy
monastery monastic money monger mongoose mongrel moniker monk monochrome monocle monogram monolith
monologue monopoly monorail monotone monsoon monster montage month monthly monument mood moonbeam
moonrise moonstone moonwalk moorhen mooring moorland mope moped moppet moraine moral morality morass
moray morel morgue morn morning moron morrow morsel mortal mortality mortar mortise mortuary mosaic
mosque mosquito/mosquitoes/mosquitos moss mote motel motet moth mothball motif motivation motive
motley motorbike motorboat motorcade motorcycle motorhome motorist motorway motto/mottoes/mottos
moulding mountain mountaineer mounting mouse/mice mousehole mouser mousetrap mousse moustache
mouthful mouthpiece mouthwash movable movement movie mudflat mudguard mudroom mudslide muffin mufti
mugful mugging mugshot mulberry mulch mule mullet mullion multiple multiplication multitude mum
mumbling mummer mummy municipal municipality munition muon mural murmuring murre museum musical
musician musing musk musket musketeer muskrat muslin mussel must mustache mustang mustard mutant
mutation mutineer mutt muttering mutton myna mynah myriad myrtle mystery mystic mystique myth
mythology

naan nabob nacho nadir naiad naif namesake nan nana nanny nape napkin nappy narc narcotic nard
narration narrative narrator narwhal nasal nasturtium nasty nation national nationality native
nativity natural naturalist nature naught nautilus nave navel navigator navvy navy nay naysayer neap
nebula/nebulae/nebulas necessary necessity neckband necklace neckline necktie nectar nectarine neep
negation negative negligee negotiation negotiator neighborhood neighbour nemesis/nemeses nene
neologism neon neophyte nephew nerd nestling neuron neurosis/neuroses neurotic neutral neutrino
neutron newbie newborn newcomer newel newlywed newsboy newscast newsletter newsman/newsmen newspaper
newsreel newsroom newsstand newt newton nexus nib nicety niche nickel niece night nightcap nightclub
nightgown nightie nightingale nightjar nightlight nightmare nightshade nightstand nihilist nimbus
nincompoop nine ninepin nineteen nineteenth ninetieth ninety ninja ninny ninth nipple niqab nirvana
nit nitrate nitre nitwit nob noble nobleman/noblemen nobody nock nocturne node nodule noel noggin
noise noisemaker nomad nomination nominee nonagon nonce noodle nook noon noose noria norm normal
northerly northerner nosebag nosebleed nosedive nosegay nostril nostrum notable notary notation
notebook notecard notepad nothing notification notion nougat nought noun nova/novas/novae novel
novelist novella novelty novice nozzle nuance nub nubbin nucleus/nuclei nude nudist nugget nuisance
null numbat numbering numbskull numeral numerator numeric nun nunnery nuptial nursemaid nursery nut
nutcase nutcracker nuthatch nutmeg nutria nutrient nutshell nylon nymph

oaf oak oar oarlock oarsman/oarsmen oasis/oases oast oat oatcake oath obelisk obi obit obituary
objection objective obligation oblique oblong oboe oboist obol obscenity obscurity observable
observance observation observatory obsession obsessive obstacle obstetrician obstruction ocarina
occupant occupation occurrence ocean ocelot ocher ochre octagon octane octave octet
octopus/octopi/octopuses oculist oddball oddity oddment ode odometer odor odour odyssey offcut
offence offense offensive offering office officer official offshoot ogee ogre ogress ohm oilcan
oilcloth oilfield oilman/oilmen oilskin ointment okapi okra oldie oleander oleo oligarch/oligarchs
olio olive omega omelet omelette omen omission omnibus omnivore one onion onlooker onrush onset
onslaught onus onyx opacity opah opal opening opera operand operation operative operator operetta
opiate opinion opossum opponent opportunity opposite opposition oppression oppressor opsin optic
optician optimist optimization optimum option opus oracle oral orange orangutan oration orator
oratorio oratory orb orbital orc orca orchard orchestra orchid ordeal ordering orderly ordinal
ordinance ordinary ore organ organic organisation organism organist organization oriel orientation
orifice origin original originator oriole ornamental orphanage orrery ort oryx osier osprey ostler
ostrich other otter ottoman oud ounce outage outboard outbreak outburst outcast outcome outcrop
outcry outfall outfield outfielder outflow outgoing outhouse outing outlay outlet outlier outlook
outpost output outrider outrigger outset outside outsider outskirt outtake ouzo oval ovary ovation
oven over overall overbite overcoat overdraft overhead overlord overpass oversight overtone overture
overview ovoid ovule owl owlet ownership oxbow oxcart oxeye oxford oxide oxlip oxtail oxymoron
oyster

pacemaker pachyderm pacifist packet pact paddock paddy padre paean paella pagan pageant pagoda pail
painkiller paintball paintbrush painting pairing paisley pajama pal palace paladin palate palaver
palette palfrey palindrome paling palisade pall pallet palomino palsy pampa pamphlet panacea pancake
pancreas panda pandemic pane panelist pang pangolin pannier panoply panorama panpipe pansy pantheon
panther pantomime pantry pap papa papacy papaw papaya paper paperback paperboy paperclip paperweight
papoose paprika par parable parabola paradigm paradise paradox paragon paragraph parakeet paramedic
parameter paramour parapet parasite parasol parchment parenthesis/parentheses parfait pariah paring
parish parity parka parkway parliament parlor parlour parquet parsec parsnip parson parsonage
partial participant participle particle particular parting partisan partnership partridge pasha
passage passageway passbook passenger passerby/passersby passing passion passive passkey passport
password past pasta pastel pastiche pastille pastime pastor pastoral pastry pasty patchwork pate
patella/patellas/patellae path pathogen pathology pathway patient patina patio patriarch/patriarchs
patriot patrolman/patrolmen patron patsy patty paunch pauper pavement paver pavilion pavlova pawl
pawnbroker pawnshop pawpaw pawprint payable payback paycheck payday payee payload payment payoff
payout payphone payroll pea peacemaker peach peacock peahen peanut peapod pear pearl peasant peat
pebble pec pecan peccary pectin pectoral peculiarity pedant pedestal pedestrian pedicure pedigree
pediment pedlar peeling peephole peerage peewee peewit peke pekoe pelican pellet pelmet pelvis
penalty penance penchant pendant pendulum penguin peninsula penitent penknife/penknives pennant
pennon penny pensioner pentagon pentagram penthouse peon peony peppercorn peppermint pepperoni
peptide percent percentage perception peregrine perennial perfection performance pergola peri peril
perimeter period periodical peripheral periscope perishable periwinkle perjury permission
permutation peroxide perpendicular perplexity persimmon person persona/personas/personae personal
personality perspective persuasion perusal peseta peso pessimist pest pesticide pestilence pestle
petal petard petrel petticoat petunia pew phaeton phage phalanx phantasm phantom pharaoh pharmacist
pharmacy pharynx pheasant phenomenon/phenomena phi phial philosopher philosophy phlox phobia phoenix
phoneme phonograph phony phosphate phosphor photo photon phrasing phylum/phyla physic physical
physician physicist physique pianist piano piazza pic pica piccolo pickaxe picking pickler
pickpocket pickup pictogram pictorial pidgin pie piebald pier piercing piety pigeon piggy piglet
pigment pigpen pigskin pigsty pigtail pika pike piker pilaf pilchard pileup pilgrim pilgrimage
piling pill pillar pillbox pillion pillowcase pimento pimpernel pimple pinafore pinata pinball
pincer pincushion pineapple pinecone pinhead pinhole pink pinkie pinky pinnacle pinprick pinstripe
pint pinto pinup pinwheel pion pipeline pipette pipit pippin pipsqueak piracy piranha pistachio
piste pistil pistol piston pita pitchfork pitchman/pitchmen pitfall pith piton pittance pixel pixie
pizza pizzeria placard placebo placeholder placemat placement placenta placing plaid plain plaint
plaintiff plait planet plantain plantation planting plaque plasma plastic plateau/plateaux/plateaus
plateful platelet platen platform platitude platoon platter platypus plaudit playbill playbook
playboy playground playhouse playlist playmate playoff playpen playroom playtest plaything playtime
playwright plaza plea pleading pleasantry pleasure pleb plebe plebeian plectrum/plectrums/plectra
plenary plexus plight plimsoll plinth plover plowman/plowmen plowshare ploy plughole plugin plum
plumage plural plus pock pocketbook pocketful pockmark podcast podium poem poet poetess poinsettia
poisoning pol polarity polecat polemic policeman/policemen policewoman/policewomen policy politician
polity polka pollen pollock pollster pollutant polo poltergeist polyester polyglot polygon polymath
polymer polynomial polyp pom pomade pome pomegranate pomelo pommel pompom poncho pond pone poniard
pontiff pontoon pony ponytail pooch poodle pope popgun popinjay poplar popover poppy popsicle
populace population populist popup porcelain porch porcupine porkchop porker porpoise porridge
portable portage portal portcullis portent porter portfolio porthole portico/porticoes/porticos
portrait portrayal poser poseur positive positron posse possession possessive possibility possible
possum postbox postcard postcode posterior postern posting postman/postmen postmark postscript
posturing posy potato/potatoes potbelly potency potentate potential potful potholder pothole potion
potluck potpie potpourri potshot pottery potty pouf poultice pounding powerhouse powwow pox
practical practitioner prairie praline pram prankster prat prawn preamble precaution precedent
precept precinct precipice precondition precursor predator predecessor predicament predicate
prediction prefab prefect preference pregnancy prelate preliminary prelude premier premise premium
premonition prep preparation preposition preppy prequel prerequisite preschool prescription presence
presentation preservative preset presidency president pressing preteen pretence pretense pretext
pretzel priest priestess prig primary primate primitive primrose prince princess principal principle
printing printout prion prior priority priory prism prison prisoner private privateer privet privy
prizefight pro probability probable problem proboscis procedure proceeding procession processor
proctor prodigal prodigy product production prof profanity profession professional professor
profusion prognosis/prognoses programme progression progressive prohibition projectile projection
projector prologue prom promo promontory promotion prompting prong pronoun pronunciation propagation
property prophecy prophet proponent proportion proposal proprietor propriety prosecutor
prosthesis/prostheses protection protective protector protege protein protocol proton prototype
protractor proverb province provincial proviso provost prow proxy prude psalm pseudonym psi psyche
psychic psychologist psychology psychosis/psychoses ptarmigan pub public publican publication puck
pudding pueblo puffball puffin pug pugilist pullet pulley pullover pulpit pulsar puma pumice pumpkin
punchline pundit punishment punk punnet punster pup pupa/pupae pupil puppet puppeteer puppy purebred
purist puritan purple purpose purser pursuit purveyor purview pushcart pushover pushpin pushup puss
pussycat pustule putsch putty pygmy pyjama pylon pyramid pyre python pyx

qat quad quadrangle quadrant quadratic quadrille quadruped quagga quagmire quahog qualification
quality qualm quandary quant quantity quantum/quanta quark quart quarterback quarterfinal quarterly
quartet quarto quartz quasar quatrain quay quayside queen quern quesadilla questionnaire quetzal
quiche quickie quicksand quickstep quid quiff quill quin quince quintet quintuplet quire quirk quirt
quisling quiz/quizzes quod quoin quoit quokka quorum quota quotation quotient

rabbi rabbit rabble raccoon racecar racecourse racehorse racetrack raceway racist racket racketeer
raconteur racoon racquet radar radial radian radiation radiator radical radish radius/radii/radiuses
rafter raga ragamuffin ragbag ragdoll ragout railing railway rainbow raincoat raindrop rainfall
rainforest rainmaker rainstorm raisin raja rajah rale rambling ramekin ramie rampart ramrod rand
ranking ranting rapid rapier rapport raptor rapture rarebit rarity rascal rash rasher raspberry
raster ratel rating ratio rationale rattan rattlesnake raven ravine raving ray rayon razor razorback
reaction reactor reading readout reagent real realist reality realm realtor rearrangement rebar
rebellion rebirth rebus rebuttal receipt receptacle reception receptor recess recession recipe
recipient reciprocal recital reckoning recluse recognition recollection recommendation
reconciliation reconstruction recording recourse recovery recreation rectangle rector rectory
recurrence recursion recyclable red redan redbird redcoat redemption redhead redoubt reduction
redundancy redwing redwood reed reefer reeve refectory referendum/referenda/referendums referral
refinement refinery reflection reflector reflex reflexive refraction refreshment refrigerator refuge
refugee refusal regatta regency regent regime regimen regiment region registrar registration
registry regression regular regularity regulation regulator rehearsal rejection rejoicing rejoinder
relation relationship relative relaxation relic relief religion relocation remainder rematch
remembrance reminder remnant remote removal renaissance rendering rendition renegade renewable
renewal rental reopening rep repast repayment repellent repertoire repetition replacement replica
repository representation representative repression reprisal repro reprobate reproduction reproof
reptile reptilian republic republican repulsion reputation requiem requirement requisite resale
resemblance resentment reservation reservoir residence residency resident residual residue
resignation resin resistance resistor resolution resonance resource respite response responsibility
restaurant restoration restraint restriction restroom restructuring resultant resurrection retelling
retention retina retinue retiree retirement retraction retrial retrieval reunion reusable revelation
revelry revenue reverb reverend reverie reversal revision revival revolution revue rewording
reworking rhapsody rhea rheostat rheumatic rhino rhinoceros rhizome rho rhombus rhubarb rhythm ria
rial ribbon ribcage rice rick rickshaw rift rigging rigidity rigmarole rigor rigour rill rime rind
ringleader ringlet ringmaster ringside ringtone rink ripcord riposte riptide rising risotto rissole
rite ritual rivalry river riverbank riverbed riverboat riverside riviera rivulet roach road
roadblock roadhouse roadmap roadside roadster roadway roadwork roan robbery robin robot roc rockery
rockfall rockslide rod rodent rodeo roe roebuck rogue role rollout rollover romantic rondo rood
rooftop rookery rookie roomful roommate rosary rose rosebud rosebush rosehip rosette rosin roster
rostrum rota rotary rotation rotor rotter rotunda rouble roundabout roundel rounder roundup
roundworm routine rowan rowboat rowdy rowlock royal royalist royalty rubberneck rubbing rube ruble
rubric ruby rucksack ruckus rudd rudder rudiment ruff ruffian rug ruling rum rumba rumbling ruminant
rumour rump rumpus runabout runaway rundown rune rung runnel runoff runt runway rupee ruse rusk
russet rustic rustling rutabaga rye

sabbath sabbatical saber sabertooth sable sabot saboteur sabre sac sachet sack sackful sacking
sacrament saddlebag sadist safari safe safety saga sage sago sahib sailboat sailing sailor saint
sake salaam salad salamander salami salary sale salesman/salesmen salient salmon salon saloon salsa
saltbox salutation salve salvo/salvoes/salvos samba samosa samovar sampan sampling samurai sanctuary
sanctum sandal sandbag sandbank sandbar sandbox sandcastle sandlot sandman/sandmen sandpiper sandpit
sandstone sandstorm sandworm sapling sapphire sard sardine sari sarong sash satchel satellite satin
satire satirist satisfaction satrap satsuma satyr saucepan saucer sauna sausage savagery savanna
savannah savant saving savior saviour savory savoury sawbuck sawhorse sawmill sawyer sax saxophone
saying scabbard scad scaffold scaffolding scalar scallion scalpel scamp scandal scapegoat
scapula/scapulas/scapulae scarab scarcity scarecrow scarp scattering scaup scenario scene scepter
sceptic sceptre schema schematic scherzo schism schnitzel scholar scholarship schoolbag schoolbook
schoolboy schoolgirl schoolhouse schoolroom schoolyard schooner schwa science scientist scimitar
scion scissor scolding sconce scone scoreboard scorecard scorpion scoundrel scow scrapbook scraping
scrapyard scratching scree screed screening screenplay screwball screwdriver scribbling scribe scrim
scrimmage scrip scripture scrod scruff scrum scuba scud scullery scullion sculptor scum scut sea
seabed seabird seaboard seafarer seafood seagull seahorse sealant seam seaman/seamen seamstress
seance seaplane seaport searchlight seascape seashell seashore seaside seasoning seatbelt seaway
seaweed sec secant secondary secret secretary secretion sect sector security sedan sedative sedge
sediment sedum seedbed seedling seer seine seismograph seizure selection selector self/selves selfie
sellout seltzer semaphore semblance semester semi semicircle semicolon semifinal seminar seminary
semitone senate senator senior sensation sensibility sensitivity sensor sentiment sentinel sentry
sepal separation separator sepia septet sepulchre sequel sequin sequoia seraph/seraphim/seraphs serf
serge sergeant serial serif serin sermon serpent serum servant serviette serving servo sesame
session setback sett settee setting settlement setup seven seventeen seventh seventy severity sex
sexist sextant sextet sexton shad shading shag shah shale shallot shallow shaman shamrock shandy
shank shanty shard shareholder shark sharp sharper shaving shawl sheaf/sheaves sheath shebang sheen
sheepdog sheepfold sheepskin sheet sheik sheikh shekel shelf/shelves shellac shenanigan sherbet
sheriff sherry shill shilling shim shinbone shindig shipmate shipment shipwright shipyard shire
shirt shiv shoal shoat shoebox shoehorn shoelace shoemaker shoeshine shoestring shogun shooting
shopfront shopkeeper shoreline shortage shortbread shortcake shortcut shortfall shortlist shortstop
shorty shot shotgun showdown showing showman/showmen showpiece showroom shrew shrike shrimp shrine
shrub shrubbery shtick shutdown shutout shuttlecock shyster sib sibilant sibling sibyl sickbay
sickbed sickle sickness sidebar sideboard sideburn sidecar sidekick sideline sideshow sidewalk
siding siege sienna sierra siesta sighting sigil sigma signatory signature signboard signet signing
signpost silicate silicone silk silkworm sill silly silo silversmith sim simian similarity simile
simpleton simplification simulation simulator sine sinecure sinew singlet singleton singsong
singular sinkhole sinking sinus sir siren sirloin sirocco sis siskin sissy sister sitar sitcom
sitting situation six sixpence sixteen sixteenth sixth sixtieth sixty skateboard skeg skein skeleton
skeptic sketchbook skiff skill skillet skinflint skink skit skittle skua skull skullcap sky skylark
skylight skyline skyrocket skyscraper skyway slab slag slalom slat slaying sledgehammer sleepover
sleepwalker sleepyhead sleeve sleigh sleight sleuth slicker slingshot slipcover slipknot slipway
sliver slob sloe slogan sloop sloth slowdown slowpoke slub sludge sluggard slumlord slurry slush
smartphone smarty smattering smew smidgen smiley smith smithy smock smog smokehouse smokestack
smoothie smut snafu snakebite snakeskin snapdragon snapshot snifter snippet snob snobbery snood
snook snoot snout snowbank snowbird snowboard snowdrift snowdrop snowfall snowflake snowman/snowmen
snowmobile snowplow snowshoe snowstorm snuffbox soapbox sobriquet sociable social socialist
socialite society socket soda sofa softball softie softwood softy soiree solarium solemnity solenoid
solicitor solid soliloquy solitaire solitary solitude soloist solstice solute solution solvent
sombrero somebody somersault something son sonar sonata song songbird songbook songsmith songwriter
sonnet soothsayer sophist sophistication sophomore soporific soprano sorbet sorcerer sorceress
sorcery sore sorority sorrel sortie sot sou souffle souk soul soundboard sounding soundtrack soup
sourdough sourpuss southerly southerner southpaw souvenir sovereign sovereignty soviet soybean spa
spacebar spacecraft spaceman/spacemen spaceship spacesuit spacewalk spacing spaniel spanking spanner
sparkplug sparrow spasm spat spate spatula speakeasy spec special specialist specialization
specialty specific specification specimen speck spectacle spectacular spectator specter spectre
spectrum/spectra speculation speech speedboat speedometer speedway spelling spendthrift sphere
sphinx spider spiderweb spiel spigot spillage spindle spine spinet spinnaker spinney spinster spire
spiritual spitfire spittoon spiv spleen splendor splendour spoke spokesman/spokesmen sponsorship
spoonbill spoonful spoor spore sporran sportsman/sportsmen spouse sprag sprat spreadsheet spree
sprig springboard springbok sprinkling sprit sprite sprocket spud spume spyglass squab squad
squadron squeegee squib squid squirrel stabbing staccato stadium/stadia/stadiums stag stagecoach
stagehand staging stair staircase stairway stairwell stakeout stalactite stalagmite stalemate
stallion stalwart stamen stance stanchion standard standby/standbys standing standoff standpoint
standstill stanza starburst starfish stargazer starlet starling starship startup statement
statesman/statesmen statistic statue statuette stature status statute steak steakhouse steamboat
steamroller steamship steed steeple stein stench stepchild/stepchildren stepfather stepladder
stepmother steppe stepson stereo stern sternum steroid stethoscope stevedore steward stewardess
stickleback stickler sticky stigma stile stiletto stilt stimulant stimulus/stimuli stingray stinkbug
stipend stirring stirrup stoa stoat stockade stockbroker stocking stockroom stoic stole
stomach/stomachs stonemason stool stopgap stoplight stopover stoppage stopwatch storefront
storehouse storeroom storey stork story storybook storyteller stoup stout stove stovepipe stovetop
stowaway straight strait stranger stratagem strategy stratum/strata straw strawberry street
streetcar streetlight strength striation stricture stripling striving strobe strongbox stronghold
strongman/strongmen strop strudel stubble stucco student studio stuffing stupa stupidity stupor
sturgeon sty stye stylist stylus/styluses/styli sub subclass subfloor subgroup submarine submission
subordinate subplot subpoena subscript subscription subsection subset subsidiary subsidy substance
substitution substrate subterfuge subtext subtitle subtlety subtotal subtraction suburb subversive
subway success succession successor succulent suckling sudoku suede suet suffering sugarplum
suggestion suitcase suite suitor sulfate sulfide sultan sultana sumac summary summation summer
summit summons sump sunbeam sunbed sunblock sunburn sunburst sundae sundial sundown sundress
sunflower sunhat sunlamp sunrise sunroof sunroom sunscreen sunset sunshade sunspot suntan super
supercar superhero/superheroes superior superman/supermen supermarket
supernova/supernovas/supernovae superpower superstar superstition supervisor supper supplementary
surcharge surd surety surfboard surfeit surgeon surgery surname surplice surplus surrogate
surrounding surtax surveyor survival survivor suspension suspicion sutra swag swain swale
swallowtail swami sward swatch swath sweatband sweatshirt sweatshop swede sweeping sweepstake sweet
sweetbread sweetheart sweetie swelling swift swimsuit swineherd switchback switchboard sword
swordfish swordsman/swordsmen swordtail swot sycamore sycophant syllable syllabus syllogism sylph
symbol symmetry sympathy symphony symposium/symposia/symposiums symptom synagogue synapse syndicate
syndrome synergy synod synonym synopsis/synopses syntax synth synthesis/syntheses synthetic syringe
syrup system syzygy

tabard tabby tabla tableau/tableaux/tableaus tablecloth tablespoon tablet tabletop tabloid taboo
tabor taco tactic tad tadpole tael taffy tagline tailbone tailgate tailing taillight tailpipe
tailspin tailwind taj taka takeaway takeoff takeout takeover taking talc tale talent talisman talkie
talon tam tamale tamarind tambourine tanager tandem tang tangent tangerine tangible tangram tankard
tankful tannery tannin tantrum tapestry tapeworm tapir tapper taproom taproot tarantula tare tariff
tarmac tarn taro tarot tarp tarpaulin tarpon tart tartan tartar taskmaster tassel tasting tater tau
tautology tavern taxicab taxonomy taxpayer tea teabag teacake teaching teacup teahouse teak
teakettle teal teammate teamster teapot teardown teardrop tearoom teasel teaspoon teat teatime
tech/techs techie technician technique technology tectonic teddy teen teenager teepee teff telegram
telethon television telex telltale telly temperament temperature tempest template temple tempo
temporary temptation ten tenancy tenant tench tendency tendon tendril tenement tenet tenner tenon
tenor tenpin tension tentacle tenth tenure tepee tequila terabyte terminal termination terminator
terminology terminus/termini/terminuses termite tern terrain terrapin terrarium terrestrial terrier
terrine territory terror terrorist testament testimony tetra textbook textile thane theater theatre
theatrical theft theist theme theologian theology theorem theorist theory therapist therapy thermal
thermometer thermos thermostat thesaurus/thesauri/thesauruses thesis/theses theta thew thicket
thickness thief/thieves thigh thimble thing thingy third thirteen thirteenth thirtieth thirty
thistle thole thong thorax thorn thoroughfare thought thousand thousandth thrall thrashing threat
three threesome threshold thrift throat throe throne throwaway throwback thrum thrush thruway thug
thumbnail thumbprint thumbtack thunderbolt thunderclap thunderstorm thunk thymus thyroid tiara
tibia/tibias/tibiae tic tidbit tiddler tiebreak tiepin tier tiff tiger tightrope tightwad tigress
tike tiki tilde timber timbre timeline timeout timepiece timeshare timetable timing tincture
tinderbox tine ting tinge tinkerer tinsmith tint tipster tiptop tirade tissue titan titbit tithe
titmouse/titmice tizzy toad toadstool tobacco toccata toddy toecap toehold toenail toff toffee tog
toga toilet toiletry token tolerance tollbooth tollgate tom tomahawk tomato/tomatoes tomb tombola
tomboy tombstone tomcat tome tomorrow tomtit ton tong tonga tongue tonic tonnage tonne tonsil
tonsure toolbar toolbox toolkit toolshed tooth/teeth toothache toothbrush toothpaste toothpick topaz
topcoat tope topee topiary topic topknot topography topology topping topsail topside toque tor torc
toreador tormentor tornado/tornadoes/tornados torpedo/torpedoes torque torrent torso tort torte
tortilla tortoise torus totality tote totem toucan touchdown touchscreen touchstone tough toupee
tourist tournament tourney tourniquet towboat towhead towline town township towpath towrope toxicity
toxin toyshop tracing tracksuit tract tractor trademark tradesman/tradesmen tradition tragedy
trailblazer trainee training trait traitor trajectory tramcar trampoline tramway trance transaction
transcript transept transformation transient transistor transit transition translation translator
transmission transom transparency transportation trapdoor trapeze trapezoid trapping trauma travail
traveller travesty tray treachery treadle treadmill treason treasury treatise treatment treaty
trebuchet tree treehouse treetop trefoil trellis tremolo tremor trencher trendsetter trendy tress
trestle triad trial triangle triathlon tribe tribesman/tribesmen tribunal tribune tributary tribute
trice trickery trickster tricolor tricycle trident trike trillion trilobite trilogy trimaran
trimester trimming trinity trinket trio triplet tripod triptych/triptychs tripwire trireme trivet
troika trolley trombone trope trophy tropic troubadour troublemaker trough troupe trouper trouser
trousseau trout trove trowel truant truce truckle truckload truffle truism truncheon trunk trustee
trusty truth tryout tryst tsar tsetse tsunami tub tuba tube tuber tuff tuffet tugboat tuition tulip
tumbleweed tumbrel tummy tumor tumour tump tumult tun tuna tundra tunic tuning tuple tuque turban
turbine turbo turbot tureen turkey turncoat turning turnip turnkey turnout turnover turnpike
turnstile turntable turquoise turret turtle turtledove turtleneck tush tusk tusker tussock tutorial
tutu tux tuxedo/tuxedos/tuxedoes tweed tween twelfth twelve twentieth twenty twerp twilight twill
twine twinkling twit two twosome tycoon tyke typeface typewriter typhoon typist typo tyranny tyrant
tyre tyro tzar

udder uke ukulele ulcer ulna ultimatum umbel umber umbra umbrella umlaut ump uncertainty uncle
undecided underarm underbelly undercoat underdog undergraduate underground underlay underling
underpass underpinning undershirt underside understanding understudy undertaking undertone undertow
underworld undesirable undoing unfortunate unguent unicorn unicycle uniform union unit unity
universal universe university unkindness unknown untruth unveiling upbeat upbringing updraft
upheaval upkeep upland upper uppercut upright uprising uproar upshot upside upstart upstroke upsurge
upswing uptake uptick urchin urging urn usage username usher usurer utensil uterus/uteruses/uteri
utility utopia utopian utterance uvula

vac vacancy vaccination vaccine vagabond vagary vagrant valance vale valence valentine valet
validation valise valley valuable valuation valve vamp vampire van vandal vane vanguard vanilla
vanity vantage vapor vapour variable variance variant variation variety varlet varmint varsity vase
vassal vat vector veep vegan vegetable vegetarian veggie vehicle veld velocity velour velvet
vendetta vendor venom ventricle venue veranda verandah verb verbal verbena verdict verger
verification verity vernacular verruca verse version verso vertebra/vertebrae vertebrate
vertex/vertices/vertexes vertical vesper vessel vestibule vestige vestment vestry vetch veteran
vexation viaduct vial viand vibe vibration vibrato vicar vicarage vice viceroy vicinity victim
victor victory victual vicuna vid videogame videotape viewing viewpoint vigil vigilante vignette
viking villa village villager villain villainy vinaigrette vine vinegar vineyard vintage vintner
vinyl viol viola violation violet violin violinist viper virago vireo virgin virtue virtuoso virus
visa visage viscosity viscount vise visibility vision visionary visitation visitor visor vista
visual vital vitamin viva vixen vizier vlog vocabulary vocal vocalist vocation vodka vogue voicemail
volcano/volcanoes/volcanos vole volleyball volt voltage volume vortex/vortices/vortexes votary vowel
vroom vulgarity vulnerability vulture

wader wadi wafer wagon wagoner wagtail waif wain wainscot waist waistband waistcoat waistline
waitress wale walkabout walkout walkover walkthrough walkway wallaby wallet walleye wallflower
walnut walrus wand wandering wanderlust wannabe wapiti warden wardrobe ware warehouse warhead
warhorse warlock warlord warmer warmonger warning warpath warranty warren warrior warship wart
warthog washbasin washboard washcloth washout washroom washtub wasp wassail wastebasket wasteland
wastrel watchband watchdog watchman/watchmen watchtower watchword waterbed watercolor waterfall
waterfront waterhole waterline watermark watermelon watershed waterspout waterway watt wattage
wattle waveform wavefront wavelength wavelet waxwing waxwork way wayfarer wayside weakling weakness
weal weapon wearable weatherman/weathermen weaving webcam webcomic webpage website wedding wee week
weekday weekend weekly weeknight weevil weft weighting weir weirdo wellington welly wen wench
werewolf/werewolves westerly western wetland wetsuit whalebone whammy wharf/wharves/wharfs whatnot
wheat wheelbarrow wheelchair wheelhouse wheelie whelk wherefore wherry whim whimsy whin whiplash
whippet whipping whirligig whirlpool whirlwind whirlybird whiskey whisky whispering whist whit white
whiteboard whitecap whiteout whiting whodunit whole wholesaler whorl wicker wicket widgeon widget
widow widower width wiener wife/wives wigwam wiki wild wildcard wildcat wildebeest wilderness
wildfire wildflower wile willow wimp wimple windbag windbreak windfall winding windlass windmill
window windowpane windowsill windpipe windscreen windshield windsock windstorm windup wineglass
winery wingman/wingmen wingspan wingtip winning wino wiretap wiring wisdom wisecrack wishbone wisp
wisteria wit witch withdrawal withy witticism wiz wizard woe wok wold wolfhound wolfpack wolverine
woman/women womb wombat wonderland wonk wont wonton wood woodbine woodchuck woodcock woodcut
woodcutter woodland woodlot woodlouse/woodlice woodpecker woodpile woodshed woodsman/woodsmen
woodwind woodworker wool woolen woollen woolly wording wordsmith workaround workbench workbook
workbox workday workflow workforce workhorse workhouse working workload workman/workmen workout
workplace workroom worksheet workshop workspace workstation worktop world wormhole wort worthy wrack
wraith wrangling wrapping wrasse wreath wren wretch wright wrinkly wrist wristband wristlet
wristwatch writ writing wrongdoer wrongdoing wurst wuss wye wyvern

xebec xenophobe xylophone

yachtsman/yachtsmen yahoo yam yard yardage yardarm yardbird yardstick yarmulke yarn yarrow yaw yawl
yea year yearbook yearling yearning yeast yen yenta yeoman/yeomen yes yesterday yesteryear yeti yew
yob yoga yoghurt yogi yogurt yokel yolk youngster youth yoyo yucca yuletide yuppie yurt yuzu

zarf zax zealot zebra zebu zed zee zenith zephyr zeppelin zeta ziggurat zillion zinc zine zinnia
zipline zircon zit zither zloty zodiac zoea zombie zoo zookeeper zoologist zucchini zygote
