able* achy airy* ample* angry* antsy apt* arty ashy

baggy bald* balky balmy bandy bare* base* batty bawdy beady beefy bendy big bitter* bitty black*
bland* blank* bleak* bleary* blind* blithe* blocky blond bloody* blotchy blowy blue bluff blunt*
blurry boggy bold* bonny bony boozy bossy* bouncy boxy brainy brash* brassy bratty brave* brawny
breezy* brief* bright* briny brisk* bristly brittle broad* broody brown bubbly buggy bulgy bulky
bumpy burly bushy busy*

cagey calm* campy canny* catchy catty chalky chancy chaste* chatty cheap* cheeky* cheery* cheesy
chewy chilly chirpy choosy choppy chubby chummy chunky clammy classy clean* clear* clever* clingy
close* cloudy clumpy clumsy* clunky coarse* cocky* cold* comely comfy cool* corny costly cosy* coy*
cozy* crabby crafty* craggy cranky crass* crazy* creaky creamy creepy* crinkly crisp* crispy croaky
cross* crude* cruel* crumbly crummy crunchy crusty cuddly curly curt* curvy cushy cute*

daffy daft dainty* damp* dandy dank dark* dead deadly deaf dear* deep* deft* dense* dewy dim* dingy
dinky dippy dire* dirty ditzy dizzy* dodgy dorky dotty doughy dour* dowdy downy drab* drafty dreamy*
dreary* dressy drippy droll/drolly droopy drowsy* drunk dry* ducky dull dumb* dumpy dusky dusty

early earthy easy* edgy* eerie empty*

faint* fair* false* fancy fast fat fatty feeble* feisty fickle fiddly fierce* fiery filmy filthy
fine* firm* fishy fit* fizzy flabby flaky flashy flat* fleecy fleet fleshy flighty flimsy* flinty
flirty floppy fluffy fluky foamy foggy fond* foul* foxy frail frank* freaky free* fresh* friendly
frilly frisky* frizzy frosty* frothy fruity frumpy full funky funny* furry fussy* fusty fuzzy*

gabby gamy gassy gaudy* gaunt gauzy gawky gay geeky gentle* germy ghastly ghostly giddy* giggly
glad* glassy glib* glitzy gloomy* glossy glum* godly goofy gory grainy grand* grassy grave* gray
greasy great* greedy* green grey grim* grimy grisly gritty groggy* groovy gross* grotty grouchy
grubby gruff* grumpy* grungy guilty* gummy gushy gusty gutsy

hairy hale hammy handsome* handy* happy* hard* hardy harsh* hasty* haughty* hazy* heady healthy*
hearty* heavy* hefty high* hilly hip hoarse* hoary holy homely hot* huffy* huge* humble* hungry*
hunky husky*

icky icy* idle* iffy inky itchy

jaunty* jazzy jerky* jolly jowly juicy jumpy junky

keen* kind* kindly kinky knobby knotty kooky

lacy lame* lank lanky large* late* lax* lazy* leafy leaky lean leery leggy lengthy lewd* light*
likely limp* lithe* little lively loamy lofty* lonely long loony loopy loose* lordly loud* lousy
lovely low lowly lucky* lumpy lush* lusty*

mad* malty mangy manly marshy mealy mean* measly meaty meek* mellow merry* messy* mighty* mild*
milky minty misty* moist* moldy moody* mossy mouldy mousy mouthy mucky muddy muggy murky mushy musky
musty mute*

narrow* nasty* natty* naughty* near* neat* needy nerdy nervy new* newsy nice* nifty nimble* nippy
noble* noisy* nosy* nude numb* nutty

oaky odd* oily old oozy

pale* paltry pasty patchy peachy peaky pearly peaty peppy perky* pert* pesky petty phony picky
pimply pink pithy* plain* pleasant* plucky* plummy plump plush pointy poky polite* poor* porky
portly posh pouty preachy pretty* prickly prim* prissy proud* pudgy puffy pulpy punchy puny pure*
pushy

quaint* queasy* queer* quick* quiet* quirky

racy rainy rangy rank rapid* rare* rash* raspy ratty raw ready* red reedy remote* rich* ripe* risky
ritzy rocky roomy ropy rosy* rough* round* rowdy* ruddy rude* runny runty rusty

sad* safe* sage* saggy saintly salty sandy sane* sappy sassy saucy* savvy scabby scaly scant scanty*
scarce* scary* scrappy scratchy scrawny scrubby scruffy scummy seamy secure* seedy seemly severe*
sexy shabby* shady shaggy shaky* shallow* shapely sharp* sheer shifty* shiny shoddy* short* showy*
shrewd* shrill/shrilly shy*/shyer/shyest sick sickly silky*
silly silty simple* sincere* sketchy* skimpy skinny slack*
slangy sleazy sleek* sleepy* slick* slight* slim slimy
slinky sloppy* slow* sludgy slushy sly*/slyer/slyest small
smarmy smart* smelly smoggy smoky smooth* smudgy smug* snaky snappy* snarky snazzy sneaky* snide*
snippy snobby snooty snotty snowy snug* soapy soft* soggy soon sooty soppy sore* sorry sound* soupy
sour* spare sparkly sparse* speedy* spicy spiffy spiky spindly spiny splashy spongy spooky* sporty
spotty sprightly springy spry* spunky square* squashy squat squeaky squirmy squishy stale starchy
stark* starry stately staunch* steady* stealthy* steamy steely steep* stern* sticky stiff* still
stingy* stinky stocky stodgy stony* stormy stout* straight strange* streaky stretchy strict* stringy
stripy strong* stubby stuffy stumpy sturdy* suave* subtle* sudsy sulky* sultry sunny supple sure*
surly swampy swanky swarthy sweaty sweet* swift* swirly

tacky tall tame* tangy tardy* tart* tasty tatty taut* tawdry tawny teary teeny tender* tense* terse*
testy* tetchy thick* thin* thirsty* thorny thrifty throaty tidy* tight* tinny tiny tipsy toasty
toothy touchy tough* trashy trendy tricky trim* trite* true trusty tubby twangy tweedy twiggy twisty
twitchy

ugly uneasy* unhappy* unholy unlikely unlucky* unruly untidy*

vague* vain* vast* vile*

wacky wan* warm* warty wary* wavy waxy weak* wealthy weary* weedy weepy weighty weird* wet* wheezy
whiny white wide* wiggly wild* wily wimpy windy wintry wiry wise* wispy witty* wobbly wonky woodsy
woody woolly woozy wordy worldly wormy worthy* wrinkly wry*

yeasty yellow young yucky yummy

zany zesty zingy zippy
