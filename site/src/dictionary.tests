test "the words are sorted, distinct and spelled in lower case letters" {
  // A saved game stops at a word that has been taken out, so the dictionary should only grow.
  expect words.size >= 49_843
  for at, word in words {
    expect shortest <= word.size <= longest
    expect word.bytes.all(letter => letter is 'a'..='z')
    expect at == 0 or words[at - 1] < word
  }
}

test "every word is found" { expect words.all(word => has(word)) }

test "all four lists are there, with their forms" {
  expect has(each("trolls", "crossed", "gruffest", "beneath"))
}

test "other text isn't a word" {
  expect not has(each("", "up", "goa", "goatz", "GOAT", "zzzz", "bake*"))
}

fn missing(listed: Str) -> List<Str> { listed.words().list().filter(word => not has(word)) }

// These lists were written from memory of English, and not from the lists in words/.
test "everyday irregular plurals count" {
  expect missing("""
    calves dwarves elves halves hooves knives leaves lives loaves meatloaves scarves selves sheaves
    shelves thieves wharves wives wolves
    brethren children dice feet forefeet geese lice men mice oxen passersby pence people teeth women
    buffaloes buffalos cargoes cargos dominoes echoes flamingoes haloes heroes mosquitoes mosquitos
    potatoes tomatoes tornadoes tornados torpedoes vetoes volcanoes volcanos zeroes
    algae alumni antennae cacti formulae fungi hippopotami larvae nuclei octopi radii stimuli
    syllabi vertebrae addenda automata bacteria criteria curricula data media memoranda millennia
    phenomena referenda strata
    analyses appendices axes bases crises diagnoses ellipses hypotheses indices matrices oases
    parentheses prognoses theses vertices
    beaux bureaux chateaux cherubim plateaux tableaux
    aircraft deer moose series sheep species buses busses epochs monarchs quizzes stomachs techs
    """)
    == []
}

test "everyday irregular verbs count" {
  expect missing("""
    are been being did does doing done goes going gone had has having was went were
    arisen arose ate awoke awoken bade beaten became began begun bent besought bit bitten bled blew
    blown bore borne bought bound bred broke broken brought built burnt came caught chose chosen
    clung crept daydreamt dealt dove drank drawn dreamt drew driven drove drunk dug dwelled dwelt
    eaten fallen fed fell felt fled flew flown flung forbade forbidden forgave forgiven forgot
    forgotten fought found froze frozen gave given got gotten grew ground grown handwritten heard
    held hid hidden hung kept knelt knew known laid lain lay leant leapt learnt led left lent lit
    lost made meant met misspelt outdid overdid overdoes overdoing paid pled proven ran rang redid
    ridden risen rode rose rung said sang sank sat saw seen sent sewn shaken shod shone shook shorn
    shot shown shrank shrunk slain slept slew slid slung smelt snuck sold sought sown spat sped
    spelt spent spilt spoilt spoke spoken sprang sprung spun stank stole stolen stood strived strode
    strove struck strung stuck stung stunk sung sunk swam swept swollen swore sworn swum swung taken
    taught thought threw thrown told took tore torn trod trodden understood underwent underwrote
    undid undone wept withdrew woke woken won wore worn wound wove woven written wrote wrung
    """)
    == []
}

test "endings that change the spelling count, in British and American" {
  expect missing("""
    ageing aging bingeing binging bused busing canoeing dyeing dying eyeing inputting lying
    mimicking panicked picnicking queueing queuing quizzed singeing skiing torpedoed trafficked
    canceled cancelled dialed dialled fueled fuelled labeled labelled modeling modelling quarreled
    quarrelled signaled signalled traveled traveling travelled travelling
    best better drier elder eldest farther fewer further least less more most shyer slyest worse
    worst basically daily drastically duly frantically fully gaily publicly shrilly truly wholly
    """)
    == []
}

// DISES is misspelled, but no word is ever taken out.
test "the forms of DISS count" { expect missing("diss disses dissed dissing dises") == [] }

// These come from the prose of software manuals, and not from memory.
test "ordinary long words count" {
  expect missing("""
    acceleration adaptive advantageous affirmative anachronism architectural authoritative
    bookkeeping caret chronological collaborative comparative complimentary condensation
    consecutively contamination contradiction contradictory coordination customarily denotation
    digestible discrepancy droppings elaboration enhancement equivalence experimentally exponential
    forecasted fragmentation gif greyed homepage impervious inappropriate inducement infinitive
    insecurity intermittent involuntary lambda mathematically misinformation multiplication
    negligence optimization participation peculiarity placeholder precondition problematic
    prospective redundancy resilience saturation statistically symmetrical terminology unauthorized
    unintentional unresolved validation
    """)
    == []
}

test "a noun that ends in an irregular one has its plural too" {
  lookalikes = ["blouse", "caiman", "human", "ottoman", "shaman", "sis", "talisman"]
  (singular, plural) = each(
    ("man", "men"),
    ("child", "children"),
    ("mouse", "mice"),
    ("louse", "lice"),
    ("knife", "knives"),
    ("wife", "wives"),
    ("loaf", "loaves"),
    ("shelf", "shelves"),
    ("wolf", "wolves"),
    ("sis", "ses"),
  )
  for entry in nouns.words() {
    noun = entry.cut('/').0
    start = noun.strip_suffix(singular) else continue
    expect lookalikes.has(noun) or has("{start}{plural}")
  }
}

// A new word with one of these endings fails here until it's given a plural, or listed as having
// none.
test "a word that ends as nouns do has a plural, unless nobody counts it" {
  uncounted = """
    accordance adherence admiration agriculture ammunition arrogance askance assistance aviation
    avoidance bewilderment brilliance clement coherence cohesion compassion compliance composure
    conservation consumption containment contentment cooperation coordination corrosion couture
    credence decadence deference defiance dejection derision destruction diction diligence
    discretion documentation dominance elation elegance eloquence emergence endurance enforcement
    enlightenment equipment excellence exhaustion exploitation fragmentation fruition furniture
    governance guidance gumption happenstance hibernation ignorance immature impatience importance
    impudence inaction inclement indecision independence inflation information innocence insecure
    insolence insulation isolation legislation leisure litigation locomotion maintenance merriment
    misinformation moderation moisture navigation negligence nonfiction nutrition obedience opulence
    ordnance parlance participation patience perchance percussion permanence persistence pollution
    precedence precision premature preservation prevention probation propulsion providence prudence
    punctuation radiance raiment relevance reliance reluctance resilience reticence revulsion
    salvation sanitation saturation seclusion sedition significance starvation supervision
    surveillance sustenance taxation temperance torsion traction trepidation tuppence turbulence
    unction vegetation vehemence vehement vengeance verdure vigilance violence volition wonderment
    """
  endings = ["tion", "sion", "ment", "ure", "ance", "ence"]
  likely_nouns =
    words.filter(word => 7 <= word.size < longest and endings.any(it => word.ends_with(it)))
  expect likely_nouns.filter(word => not has("{word}s")).join(" ")
    == uncounted.words().list().join(" ")
}

test "a noun or an adjective that's also an everyday verb has its endings" {
  verbs_too = """
    alias apprentice autograph barrel benchmark brainstorm buttonhole carpool cartwheel chaperone
    chauffeur chicken chunk cocoon copyright deadlock disrespect dynamite fingerprint franchise
    furlough honeymoon inconvenience instrument interface journal mothball option pigment plateau
    prototype rendezvous shoehorn sideline somersault soundproof squirrel stomach subpoena trademark
    transition videotape warehouse
    """
  for verb in verbs_too.words() {
    start = verb.trim_suffix("e")
    expect missing("{verb} {start}ed {start}ing") == []
  }
}

test "an irregular word doesn't take the regular ending as well" {
  wrong = "childs gooses oxes sheeps tooths wifes womans bringed catched eated goed runned baddest"
  expect wrong.words().list().filter(word => has(word)) == []
}
