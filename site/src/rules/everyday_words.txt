A I

AD AH AM AN AS AT AW BE BY DO EH EX GO HA HE HI IF IN IS IT MA ME MY NO OF OH OI OK ON OR OW OX PA
SO TO UP US WE

AAH ACE ACT ADD ADS AGE AGO AHA AID AIM AIR ALE ALL AND ANT ANY APE APP ARC ARE ARK ARM ART ASH ASK
ATE AWE AXE BAA BAD BAG BAN BAR BAT BAY BED BEE BEG BET BIB BID BIG BIN BIT BOA BOB BOG BOO BOT BOW
BOX BOY BRA BUD BUG BUN BUS BUT BUY BYE CAB CAN CAP CAR CAT COB COD COG COP COT COW CRY CUB CUE CUP
CUT DAB DAD DAM DAY DEN DEW DID DIE DIG DIM DIN DIP DOE DOG DON DOT DRY DUD DUE DUG DUH DUO DYE EAR
EAT EEK EEL EGG ELF ELK ELM EMU END ERA EVE EWE EWW EYE FAD FAN FAR FAT FED FEE FEW FIB FIG FIN FIR
FIT FIX FLU FLY FOE FOG FOR FOX FRY FUN FUR GAG GAP GAS GEE GEL GEM GET GIG GIN GOD GOO GOT GUM GUN
GUT GUY GYM HAD HAG HAM HAS HAT HAY HEM HEN HER HEY HID HIM HIP HIS HIT HOB HOE HOG HOP HOT HOW HUB
HUE HUG HUH HUM HUT ICE ICY ILL IMP INK INN ION ITS IVY JAB JAM JAR JAW JET JIG JOB JOG JOT JOY JUG
JUT KEG KEY KID KIT LAB LAD LAG LAP LAW LAY LED LEG LET LID LIE LIP LIT LOB LOG LOO LOT LOW LUG MAC
MAD MAN MAP MAT MAX MAY MEN MET MID MIX MOB MOM MOO MOP MOW MUD MUG MUM NAB NAG NAH NAN NAP NET NEW
NIB NIL NIP NIT NOD NOR NOT NOW NUN NUT OAF OAK OAR OAT ODD OFF OIL OLD ONE OOH OPT ORB ORE OUR OUT
OWE OWL OWN PAD PAL PAN PAT PAW PAY PEA PEG PEN PER PET PEW PIE PIG PIN PIP PIT POD POP POT PRO PUB
PUG PUN PUP PUT RAG RAM RAN RAP RAT RAW RAY RED REF REV RIB RID RIG RIM RIP ROB ROD ROT ROW RUB RUG
RUM RUN RUT RYE SAD SAG SAP SAT SAW SAY SEA SEE SET SEW SHE SHH SHY SIN SIP SIR SIT SIX SKI SKY SLY
SOB SOD SON SOW SOY SPA SPY STY SUB SUE SUM SUN TAB TAG TAN TAP TAR TAX TEA TEE TEN THE TIE TIN TIP
TOE TON TOO TOP TOT TOW TOY TRY TUB TUG TUT TWO UGH UPS URN USE VAN VAT VEG VET VIA VOW WAG WAR WAS
WAX WAY WEB WED WEE WET WHO WHY WIG WIN WIT WOE WOK WON WOW YAK YAM YAP YAY YEP YES YET YEW YOU YUM
YUP ZAP ZIP ZOO

ABLE ACED ACES ACHE ACHY ACID ACNE ACRE ACTS ADDS AFAR AGED AGES AHOY AIDS AIMS AIRS AIRY AJAR ALAS
ALES ALLY ALSO AMEN AMID AMMO ANTS APES APPS AQUA ARCH ARCS AREA ARKS ARMS ARMY ARTS ARTY ASKS ATOM
AUNT AUTO AWAY AXED AXES AXLE BABY BACK BAGS BAIL BAIT BAKE BALD BALE BALL BAND BANG BANK BANS BARE
BARK BARN BARS BASE BASH BASK BASS BATH BATS BAWL BAYS BEAD BEAK BEAM BEAN BEAR BEAT BEDS BEEF BEEN
BEEP BEER BEES BEET BEGS BELL BELT BEND BENT BEST BETS BIBS BIDS BIKE BILL BIND BINS BIRD BITE BITS
BLAB BLAH BLED BLEW BLOB BLOG BLOT BLOW BLUE BLUR BOAR BOAS BOAT BOBS BODY BOGS BOIL BOLD BOLT BOMB
BOND BONE BONY BOOK BOOM BOOS BOOT BORE BORN BOSS BOTH BOTS BOWL BOWS BOYS BRAG BRAN BRAS BRAT BRED
BREW BRIM BROW BUDS BUGS BULB BULK BULL BUMP BUNK BUNS BUOY BURN BURP BURY BUSH BUST BUSY BUTS BUYS
BUZZ BYTE CABS CAFE CAGE CAKE CALF CALL CALM CAME CAMP CANE CANS CAPE CAPS CARD CARE CARP CARS CART
CASE CASH CASK CAST CATS CAVE CELL CENT CHAP CHAT CHEF CHEW CHIN CHIP CHOP CHUG CHUM CITY CLAM CLAN
CLAP CLAW CLAY CLIP CLOG CLUB CLUE COAL COAT COAX COBS CODE CODS COGS COIL COIN COLA COLD COMA COMB
COME CONE COOK COOL COPE COPS COPY CORD CORE CORK CORN COST COSY COTS COVE COWS COZY CRAB CRAM CREW
CRIB CROP CROW CUBE CUBS CUES CUFF CULT CUPS CURB CURE CURL CUTE CUTS DABS DADS DAFT DAME DAMP DAMS
DARE DARK DART DASH DATA DATE DAWN DAYS DAZE DEAD DEAF DEAL DEAN DEAR DEBT DECK DEED DEEP DEER DEFY
DELI DEMO DENS DENT DENY DESK DIAL DICE DIED DIES DIET DIGS DIME DIMS DINE DIPS DIRE DIRT DISC DISH
DISK DIVE DOCK DODO DOES DOGS DOLL DOME DONE DONS DOOM DOOR DORM DOSE DOTE DOTS DOVE DOWN DOZE DOZY
DRAB DRAG DRAW DREW DRIP DROP DRUG DRUM DUAL DUCK DUDE DUDS DUEL DUES DUET DUKE DULL DUMB DUMP DUNE
DUNG DUNK DUSK DUST DUTY DYED DYES EACH EARL EARN EARS EASE EAST EASY EATS ECHO EDGE EDGY EDIT EELS
EGGS ELKS ELMS ELSE EMUS ENDS ENVY EPIC ERAS EURO EVEN EVER EVES EVIL EWES EXAM EXIT EYED EYES FACE
FACT FADE FADS FAIL FAIR FAKE FALL FAME FANG FANS FARE FARM FAST FATE FAWN FEAR FEAT FEED FEEL FEES
FEET FELL FELT FEND FERN FIBS FIGS FILE FILL FILM FIND FINE FINS FIRE FIRM FIRS FISH FITS FIVE FIZZ
FLAG FLAN FLAP FLAT FLAW FLEA FLED FLEE FLEW FLEX FLIP FLOP FLOW FOAL FOAM FOES FOGS FOIL FOLD FOLK
FOND FONT FOOD FOOL FOOT FORE FORK FORM FORT FOUL FOUR FOWL FREE FRET FROG FROM FUEL FULL FUME FUND
FURS FURY FUSE FUSS FUZZ GAGS GAIN GALA GALE GAME GANG GAPE GAPS GASH GASP GATE GAVE GAZE GEAR GEEK
GELS GEMS GENE GENT GERM GETS GIFT GIGS GILL GINS GIRL GIVE GLAD GLEE GLOW GLUE GLUM GNAT GNAW GOAL
GOAT GODS GOES GOLD GOLF GONE GOOD GORY GOSH GOWN GRAB GRAM GRAN GRAY GREW GREY GRID GRIM GRIN GRIP
GRIT GROW GRUB GULF GULL GULP GUMS GUNK GUNS GUSH GUST GUTS GUYS GYMS HACK HAGS HAIL HAIR HALF HALL
HALO HALT HAMS HAND HANG HARD HARE HARM HARP HATE HATS HAUL HAVE HAWK HAZE HAZY HEAD HEAL HEAP HEAR
HEAT HEEL HEIR HELD HELL HELM HELP HEMS HENS HERB HERD HERE HERO HERS HIDE HIGH HIKE HILL HIND HINT
HIPS HIRE HISS HITS HIVE HIYA HOAX HOBS HOED HOES HOGS HOLD HOLE HOLY HOME HONK HOOD HOOF HOOK HOOP
HOOT HOPE HOPS HORN HOSE HOST HOUR HOWL HUBS HUES HUFF HUGE HUGS HULA HULK HULL HUMP HUMS HUNG HUNK
HUNT HURL HURT HUSH HUTS HYMN HYPE ICED ICES ICKY ICON IDEA IDLE IDOL IMPS INCH INFO INKS INKY INNS
INTO IONS IRIS IRON ISLE ITCH ITEM JABS JACK JADE JAIL JAMS JARS JAWS JAZZ JEEP JEER JERK JETS JIGS
JINX JOBS JOGS JOIN JOKE JOLT JOTS JOYS JUDO JUGS JUMP JUNK JURY JUST JUTS KART KEEN KEEP KEGS KEPT
KERB KEYS KICK KIDS KILL KILO KILT KIND KING KISS KITE KITS KIWI KNEE KNEW KNIT KNOB KNOT KNOW LABS
LACE LACK LADS LADY LAGS LAID LAIR LAKE LAMB LAME LAMP LAND LANE LAPS LARD LARK LASH LASS LAST LATE
LAVA LAWN LAWS LAYS LAZE LAZY LEAD LEAF LEAK LEAN LEAP LEEK LEFT LEGS LEND LENS LENT LESS LETS LIAR
LICE LICK LIDS LIED LIES LIFE LIFT LIKE LILY LIMB LIME LIMP LINE LINK LINO LION LIPS LISP LIST LIVE
LOAD LOAF LOAN LOBS LOCK LOFT LOGO LOGS LONE LONG LOOK LOOM LOOP LOOS LOOT LORD LOSE LOSS LOST LOTS
LOUD LOVE LOWS LUCK LUGS LUMP LUNG LURE LURK LUSH LUTE LYNX MACS MADE MAGE MAID MAIL MAIN MAKE MALE
MALL MALT MAMA MANE MANY MAPS MARE MARK MASH MASK MASS MAST MATE MATH MATS MAYO MAZE MEAD MEAL MEAN
MEAT MEEK MEET MEGA MELT MEME MEMO MEND MENU MEOW MERE MESH MESS MICE MILD MILE MILK MILL MIME MIND
MINE MINI MINT MISS MIST MITE MITT MOAN MOAT MOBS MOCK MODE MOLD MOLE MOMS MONK MOOD MOON MOOR MOOS
MOPE MOPS MORE MOSS MOST MOTH MOVE MOWN MOWS MUCH MUCK MUGS MULE MUMS MUSE MUSH MUST MUTE MYTH NAAN
NABS NAGS NAIL NAME NAPS NAVY NEAR NEAT NECK NEED NEON NERD NEST NETS NEWS NEWT NEXT NIBS NICE NICK
NINE NIPS NITS NODS NONE NOOB NOOK NOON NOPE NOSE NOSY NOTE NOUN NUMB NUNS NUTS OAFS OAKS OARS OATH
OATS OBEY OBOE ODDS ODOR OGRE OILS OILY OINK OKAY OMEN ONCE ONES ONLY ONTO OOPS OOZE OPAL OPEN OPTS
ORAL ORBS ORCA ORES OUCH OURS OVAL OVEN OVER OWED OWES OWLS OWNS OXEN PACE PACK PACT PADS PAGE PAID
PAIL PAIN PAIR PALE PALM PALS PANE PANG PANS PANT PAPA PARK PART PASS PAST PATH PATS PAVE PAWN PAWS
PAYS PEAK PEAR PEAS PEAT PECK PEEK PEEL PEEP PEER PEGS PELT PENS PERK PEST PETS PEWS PHEW PICK PIER
PIES PIGS PIKE PILE PILL PINE PING PINK PINS PINT PIPE PIPS PITS PITY PLAN PLAY PLEA PLOD PLOP PLOT
PLOW PLUG PLUM PLUS PODS POEM POET POKE POLE POLL POLO POND PONG PONY POOL POOR POPE POPS PORE PORK
PORT POSE POSH POST POTS POUR POUT PRAM PRAY PREY PROD PROM PROP PROS PUBS PUCK PUFF PUGS PUKE PULL
PULP PUMA PUMP PUNS PUNY PUPA PUPS PURE PURR PUSH PUTS QUAD QUID QUIT QUIZ RACE RACK RAFT RAGE RAGS
RAID RAIL RAIN RAKE RAMP RAMS RANG RANK RANT RAPS RARE RASH RATE RATS RAVE RAYS READ REAL REAP REAR
REDO REDS REED REEF REEK REEL REFS REIN RELY RENT REST REVS RIBS RICE RICH RIDE RIDS RIGS RIMS RIND
RING RINK RIOT RIPE RIPS RISE RISK ROAD ROAM ROAR ROBE ROBS ROCK RODE RODS ROLE ROLL ROOF ROOK ROOM
ROOT ROPE ROSE ROSY ROTS ROVE ROWS RUBS RUBY RUDE RUGS RUIN RULE RUMS RUNE RUNG RUNS RUNT RUSH RUST
RUTS RYES SACK SAFE SAGE SAGS SAID SAIL SALE SALT SAME SAND SANE SANG SANK SAPS SASH SAVE SAWN SAWS
SAYS SCAB SCAM SCAN SCAR SCUM SEAL SEAM SEAS SEAT SEED SEEK SEEM SEEN SEEP SEES SELF SELL SEND SENT
SETS SEWN SEWS SHED SHIN SHIP SHOE SHOO SHOP SHOT SHOW SHUT SICK SIDE SIFT SIGH SIGN SILK SILL SING
SINK SINS SIPS SIRS SITE SITS SIZE SKID SKIM SKIN SKIP SKIS SLAB SLAM SLAP SLAY SLED SLID SLIM SLIP
SLIT SLOB SLOG SLOP SLOT SLOW SLUG SLUM SMOG SMUG SNAG SNAP SNIP SNOB SNOT SNOW SNUG SOAK SOAP SOAR
SOBS SOCK SODA SODS SOFA SOFT SOIL SOLD SOLE SOLO SOME SONG SONS SOON SOOT SORE SORT SOUL SOUP SOUR
SOWN SOWS SOYA SPAM SPAN SPAS SPAT SPEC SPED SPEW SPIN SPIT SPOT SPUD SPUN SPUR STAB STAG STAR STAY
STEM STEP STEW STIR STOP STOW STUB STUD STUN SUBS SUCH SUCK SUED SUES SUIT SULK SUMO SUMS SUNG SUNK
SUNS SURE SURF SWAM SWAN SWAP SWAT SWAY SWIM SWUM TABS TACK TACO TACT TAGS TAIL TAKE TALE TALK TALL
TAME TANK TANS TAPE TAPS TARS TART TASK TAXI TEAK TEAL TEAM TEAR TEAS TECH TEEN TEES TELL TEND TENS
TENT TERM TEST TEXT THAN THAT THAW THEM THEN THEY THIN THIS THUD THUG TICK TIDE TIDY TIED TIER TIES
TILE TILL TILT TIME TINS TINT TINY TIPS TIRE TOAD TOED TOES TOFU TOGA TOIL TOLD TOLL TOMB TONE TONG
TONS TOOK TOOL TOOT TOPS TORE TORN TOSS TOTS TOUR TOWN TOWS TOYS TRAM TRAP TRAY TREE TREK TRIM TRIO
TRIP TROD TROT TRUE TUBA TUBE TUBS TUCK TUFT TUGS TUNA TUNE TURF TURN TUSK TUTS TUTU TWIG TWIN TWIT
TWOS TYPE TYPO TYRE UGLY UNDO UNIT UPON URGE URNS USED USER USES VAIN VANS VARY VASE VAST VATS VEAL
VEER VEIL VEIN VENT VERB VERY VEST VETS VIBE VICE VIEW VILE VINE VLOG VOID VOLE VOLT VOTE VOWS WADE
WAFT WAGE WAGS WAIL WAIT WAKE WALK WALL WAND WANT WARD WARM WARN WARP WARS WART WARY WASH WASP WATT
WAVE WAVY WAYS WEAK WEAR WEBS WEED WEEK WEEP WEIR WELD WELL WENT WEPT WERE WEST WETS WHAT WHEN WHIP
WHOA WHOM WICK WIDE WIFE WIGS WILD WILL WILT WIMP WIND WINE WING WINK WINS WIPE WIRE WIRY WISE WISH
WITH WITS WOES WOKE WOKS WOLF WOOD WOOF WOOL WORD WORE WORK WORM WORN WOVE WRAP WREN YAKS YAMS YANK
YAPS YARD YARN YAWN YEAH YEAR YELL YELP YETI YEWS YOGA YOLK YOUR YUCK ZAPS ZERO ZEST ZINC ZIPS ZONE
ZOOM ZOOS

AARGH ABBEY ABIDE ABOUT ABOVE ABUSE ABYSS ACHED ACHES ACHOO ACIDS ACING ACORN ACRES ACTED ACTOR
ACUTE ADAPT ADDED ADDER ADMIT ADOPT ADORE ADULT AFTER AGAIN AGENT AGILE AGING AGONY AGREE AHEAD
AIDED AIMED AIRED AISLE ALARM ALBUM ALERT ALGAE ALIBI ALIEN ALIKE ALIVE ALLEY ALLOW ALONE ALONG
ALOUD ALPHA ALTAR ALTER AMAZE AMBER AMBLE AMEND AMONG AMUSE ANGEL ANGER ANGLE ANGRY ANIME ANKLE
ANNOY ANTIC ANVIL APART APPLE APPLY APRON AREAS ARENA ARGUE ARISE ARMED ARMOR AROMA AROSE ARROW
ASHES ASIDE ASKED ASSET ATLAS ATOMS ATTIC AUDIO AUNTS AUNTY AVOID AWAIT AWAKE AWARD AWARE AWFUL
AWOKE AXLES BACKS BACON BADDY BADGE BADLY BAGEL BAGGY BAILS BAITS BAKED BAKER BAKES BALES BALLS
BANDS BANGS BANJO BANKS BARED BARES BARGE BARKS BARMY BARNS BARON BASED BASES BASIC BASIL BASIN
BASIS BASKS BATCH BATHE BATHS BATON BATTY BAWLS BEACH BEADS BEADY BEAKS BEAMS BEANS BEARD BEARS
BEAST BEATS BEECH BEEPS BEERS BEETS BEGAN BEGIN BEGUN BEIGE BEING BELCH BELLS BELLY BELOW BELTS
BENCH BENDS BENDY BERET BERRY BIBLE BICEP BIKED BIKES BILLS BINDS BINGO BIOME BIRCH BIRDS BIRTH
BISON BITES BLABS BLACK BLADE BLAME BLAND BLANK BLARE BLAST BLAZE BLEAK BLEAT BLEED BLEEP BLEND
BLESS BLIND BLINK BLISS BLITZ BLOBS BLOCK BLOGS BLOND BLOOD BLOOM BLOTS BLOWN BLOWS BLUER BLUES
BLUFF BLUNT BLURB BLURS BLURT BLUSH BOARD BOARS BOAST BOATS BOGGY BOILS BOLTS BOMBS BONDS BONED
BONES BONUS BOOED BOOKS BOOMS BOOST BOOTH BOOTS BORED BORES BOSSY BOUGH BOUND BOWED BOWLS BOXED
BOXES BRACE BRAGS BRAID BRAIN BRAKE BRAND BRASS BRATS BRAVE BRAVO BRAWL BREAD BREAK BREED BREWS
BRIBE BRICK BRIDE BRIEF BRIMS BRING BRISK BROAD BROKE BROOK BROOM BROTH BROWN BROWS BRUSH BRUTE
BUDGE BUGGY BUGLE BUILD BUILT BULBS BULGE BULKY BULLS BULLY BUMPS BUMPY BUNCH BUNKS BUNNY BUOYS
BURNS BURNT BURPS BURST BUSES BUSTS BUYER BYTES CABIN CABLE CACTI CAFES CAGED CAGES CAKED CAKES
CALLS CALMS CAMEL CAMPS CANAL CANDY CANES CANOE CAPED CAPES CARDS CARED CARER CARES CARGO CAROL
CARPS CARRY CARTS CARVE CASED CASES CASKS CASTS CATCH CATER CAUSE CAVED CAVES CEASE CEDAR CELLO
CELLS CENTS CHAIN CHAIR CHALK CHAMP CHANT CHAOS CHAPS CHARM CHART CHASE CHATS CHEAP CHEAT CHECK
CHEEK CHEER CHEFS CHESS CHEST CHEWS CHEWY CHICK CHIEF CHILD CHILI CHILL CHIME CHIMP CHINA CHINS
CHIPS CHIRP CHOIR CHOKE CHOMP CHOPS CHORD CHORE CHOSE CHUCK CHUGS CHUMS CHUNK CHUTE CIDER CIGAR
CIVIL CLAIM CLAMP CLAMS CLANG CLANK CLANS CLAPS CLASH CLASP CLASS CLAWS CLEAN CLEAR CLERK CLICK
CLIFF CLIMB CLING CLIPS CLOAK CLOCK CLOGS CLONE CLOSE CLOTH CLOUD CLOWN CLUBS CLUCK CLUES CLUMP
CLUNG CLUNK COACH COALS COAST COATS COBRA COCKY COCOA CODED CODES COILS COINS COLAS COLDS COLOR
COMAS COMBO COMBS COMES COMET COMFY COMMA CONES COOKS COOLS COPED COPES CORAL CORDS CORES CORGI
CORKS CORNS CORNY COSTS COUCH COUGH COULD COUNT COURT COVER COVES COWER CRABS CRACK CRAFT CRAMP
CRAMS CRANE CRASH CRATE CRAVE CRAWL CRAZY CREAK CREAM CREEP CREPT CRESS CREST CREWS CRIBS CRIED
CRIES CRIME CRISP CROAK CROOK CROPS CROSS CROWD CROWN CROWS CRUDE CRUEL CRUMB CRUSH CRUST CUBED
CUBES CUFFS CULTS CURBS CURED CURES CURLS CURLY CURRY CURSE CURVE CURVY CUTER CYCLE DADDY DAILY
DAIRY DAISY DAMES DANCE DARED DARES DARTS DATED DATES DAWNS DAZED DAZES DEALS DEALT DEANS DEARS
DEATH DEBTS DECAY DECKS DECOY DEEDS DELAY DELIS DEMON DEMOS DENIM DENSE DENTS DEPTH DESKS DEVIL
DIALS DIARY DICED DICES DIETS DIGIT DIMES DIMLY DINED DINER DINES DINGO DINGY DIRTY DISCO DISCS
DISKS DITCH DIVED DIVER DIVES DIZZY DOCKS DODGE DODGY DODOS DOGGY DOLLS DOMES DONOR DOOMS DOORS
DOPEY DORMS DOSED DOSES DOTED DOTES DOTTY DOUBT DOVES DOZED DOZEN DOZES DRAFT DRAGS DRAIN DRAMA
DRANK DRAPE DRAWN DRAWS DREAD DREAM DRESS DRIED DRIER DRIES DRIFT DRILL DRINK DRIPS DRIVE DRONE
DROOL DROOP DROPS DROVE DROWN DRUGS DRUMS DRUNK DRYER DUCKS DUDES DUELS DUETS DUKES DUMMY DUMPS
DUNES DUNKS DUSTS DUSTY DUVET DWARF DWELL DYING EAGER EAGLE EARED EARLS EARLY EARNS EARTH EASED
EASEL EASES EATEN EATER EBONY ECHOS EDGED EDGES EDITS EERIE EIGHT EJECT ELBOW ELDER ELECT ELVES
EMAIL EMBER EMOJI EMPTY ENDED ENEMY ENJOY ENTER ENTRY EQUAL EQUIP ERASE ERODE ERROR ERUPT ESSAY
EUROS EVADE EVENT EVERY EVICT EVILS EXACT EXAMS EXIST EXITS EXPEL EXTRA FABLE FACED FACES FACTS
FADED FADES FAILS FAINT FAIRS FAIRY FAITH FAKED FAKES FALLS FALSE FANCY FANGS FARES FARMS FASTS
FATAL FATES FATTY FAULT FAVOR FAWNS FEARS FEAST FEATS FEEDS FEELS FENCE FENDS FERNS FERRY FETCH
FEVER FEWER FIBER FIBRE FIELD FIEND FIERY FIFTH FIFTY FIGHT FILED FILES FILLS FILMS FILTH FINAL
FINCH FINDS FINED FINER FINES FIRED FIRES FIRMS FIRST FISHY FIVER FIVES FIXED FIXES FIZZY FLAGS
FLAIR FLAKE FLAKY FLAME FLANS FLAPS FLARE FLASH FLASK FLATS FLAWS FLEAS FLEES FLEET FLESH FLICK
FLIES FLING FLINT FLIPS FLIRT FLOAT FLOCK FLOOD FLOOR FLOPS FLOSS FLOUR FLOWN FLOWS FLUFF FLUID
FLUKE FLUNG FLUSH FLUTE FLYER FOALS FOAMS FOAMY FOCUS FOGGY FOILS FOLDS FOLKS FONTS FOODS FOOLS
FOOTY FORCE FORGE FORKS FORMS FORTH FORTS FORTY FOULS FOUND FOURS FOXES FOYER FRAIL FRAME FRAUD
FREAK FREED FREES FRESH FRETS FRIED FRIES FRILL FROGS FRONT FROST FROTH FROWN FROZE FRUIT FUDGE
FUELS FULLY FUMED FUMES FUNDS FUNGI FUNKY FUNNY FURRY FUSED FUSES FUSSY FUZZY GABLE GAINS GALAS
GALES GAMED GAMER GAMES GANGS GAPED GAPES GASES GASPS GATES GAUGE GAUNT GAZED GAZES GEARS GECKO
GEEKS GEEKY GEESE GENES GENIE GENRE GENTS GERMS GHOST GHOUL GIANT GIDDY GIFTS GILLS GIRLS GIVEN
GIVES GIZMO GLADE GLARE GLASS GLAZE GLEAM GLIDE GLINT GLOAT GLOBE GLOOM GLORY GLOVE GLOWS GLUED
GLUES GNATS GNAWS GNOME GOALS GOATS GOING GOLDS GOLFS GOODS GOODY GOOEY GOOFY GOOSE GORGE GOWNS
GRABS GRACE GRADE GRAIN GRAMS GRAND GRANS GRANT GRAPE GRAPH GRASP GRASS GRATE GRAVE GRAVY GRAZE
GREAT GREED GREEN GREET GREYS GRIDS GRIEF GRILL GRIME GRIMY GRIND GRINS GRIPS GRITS GROAN GROOM
GROPE GROSS GROUP GROWL GROWN GROWS GRUBS GRUFF GRUNT GUARD GUESS GUEST GUIDE GUILT GULFS GULLS
GULPS GUMMY GUNGE GUSTS HABIT HACKS HAIKU HAILS HAIRS HAIRY HALLS HALOS HALTS HALVE HANDS HANDY
HANGS HANKY HAPPY HARES HARMS HARPS HARSH HASTE HASTY HATCH HATED HATES HAULS HAUNT HAVOC HAWKS
HAZEL HEADS HEALS HEAPS HEARD HEARS HEART HEATH HEATS HEAVE HEAVY HEDGE HEELS HEFTY HEIRS HELLO
HELMS HELPS HERBS HERDS HERON HIDES HIGHS HIKED HIKER HIKES HILLS HILLY HINGE HINTS HIPPO HIRED
HIRES HITCH HIVES HOARD HOBBY HOIST HOLDS HOLES HOLLY HOMES HONEY HONKS HONOR HOODS HOOFS HOOKS
HOOPS HOOTS HOPED HOPES HORNS HORSE HOSED HOSES HOSTS HOTEL HOUND HOURS HOUSE HOVER HOWLS HUFFS
HULLS HUMAN HUMID HUMOR HUMPS HUNCH HUNKS HUNTS HURLS HURRY HURTS HUSKY HUTCH HYENA HYMNS HYPED
HYPER HYPES ICIER ICING ICONS IDEAL IDEAS IDIOT IDOLS IGLOO IMAGE IMPLY INBOX INDEX INGOT INKED
INLET INNER INPUT IRATE IRONS ISLES ISSUE ITCHY ITEMS IVORY JACKS JADES JAILS JAMMY JAZZY JEANS
JEEPS JEERS JELLY JERKS JETTY JEWEL JOINS JOINT JOKED JOKER JOKES JOLLY JOLTS JOUST JUDGE JUICE
JUICY JUMBO JUMPS JUMPY KARTS KAYAK KEBAB KEEPS KERBS KHAKI KICKS KILLS KILOS KILTS KINDS KINGS
KIOSK KITES KITTY KIWIS KNACK KNEAD KNEED KNEEL KNEES KNELT KNIFE KNITS KNOBS KNOCK KNOTS KNOWN
KNOWS KOALA LABEL LACED LACES LACKS LADLE LAIRS LAKES LAMBS LAMPS LANCE LANDS LANES LANKY LAPEL
LARGE LARKS LARVA LASER LASSO LASTS LATCH LATER LATHE LATTE LAUGH LAVAS LAWNS LAYER LAZED LAZES
LEADS LEAFY LEAKS LEAKY LEANS LEANT LEAPS LEAPT LEARN LEASE LEASH LEAST LEAVE LEDGE LEECH LEEKS
LEFTS LEGAL LEMON LEMUR LENDS LEVEL LEVER LIARS LICKS LIFTS LIGHT LIKED LIKES LILAC LIMBS LIMES
LIMIT LIMPS LINED LINEN LINER LINES LINKS LIONS LISTS LITER LITRE LIVED LIVER LIVES LIVID LLAMA
LOADS LOANS LOBBY LOCAL LOCKS LODGE LOFTS LOGIC LOGIN LOGOS LOLLY LONGS LOOKS LOOMS LOOPS LOOPY
LOOSE LOOTS LORDS LORRY LOSER LOSES LOUSY LOVED LOVER LOVES LOWER LOYAL LUCKY LUMPS LUMPY LUNAR
LUNCH LUNGE LUNGS LURCH LURED LURES LURKS LUTES LYING LYRIC MADAM MADLY MAGES MAGIC MAGMA MAIDS
MAILS MAINS MAJOR MAKER MAKES MALES MALLS MAMAS MANES MANGA MANGO MANIC MANOR MAPLE MARCH MARES
MARKS MARRY MARSH MASKS MASON MASTS MATCH MATED MATES MATHS MAUVE MAYBE MAYOR MAZES MEALS MEANS
MEANT MEATS MEATY MEDAL MEDIA MEDIC MEETS MELON MELTS MEMES MEMOS MENDS MENUS MEOWS MERCY MERGE
MERIT MERRY MESSY METAL METER METRE MIDGE MIGHT MILES MILKS MILKY MILLS MIMED MIMES MIMIC MINCE
MINDS MINED MINER MINES MINOR MINTS MINTY MINUS MISER MISTS MISTY MITES MITTS MIXED MIXER MIXES
MOANS MOATS MOCKS MODEL MODES MOIST MOLDS MOLDY MOLES MOMMY MONEY MONKS MONTH MOODS MOODY MOOED
MOONS MOORS MOOSE MOPED MOPES MORAL MOSSY MOTEL MOTHS MOTOR MOTTO MOULD MOUND MOUNT MOURN MOUSE
MOUTH MOVED MOVES MOVIE MOWED MOWER MUCKS MUCKY MUDDY MULES MUMMY MUNCH MURAL MURKY MUSED MUSES
MUSHY MUSIC MUSTY MUTED MUTES MYTHS NACHO NAILS NAKED NAMED NAMES NANNY NAPPY NASTY NAVEL NEARS
NECKS NEEDS NEEDY NEIGH NEONS NERDS NERDY NERVE NESTS NEVER NEWER NEWLY NEWTS NICER NICKS NIECE
NIGHT NINES NINJA NINTH NIPPY NOBLE NOISE NOISY NOMAD NOOBS NOOKS NOONS NORTH NOSES NOSEY NOTCH
NOTED NOTES NOUNS NOVEL NUDGE NURSE NUTTY NYLON OASIS OATHS OBEYS OBOES OCCUR OCEAN ODDLY ODORS
ODOUR OFFER OFTEN OGRES OILED OINKS OLDEN OLDER OLIVE OMENS ONION OOZED OOZES OPALS OPENS OPERA
OPTED ORBIT ORCAS ORDER ORGAN OTHER OTTER OUGHT OUNCE OUTER OVALS OVENS OWING OWNED OWNER OZONE
PACED PACES PACKS PACTS PAGED PAGES PAILS PAINS PAINT PAIRS PALER PALMS PANDA PANEL PANES PANGS
PANIC PANSY PANTS PAPAS PAPER PARKS PARTS PARTY PASTA PASTE PASTS PASTY PATCH PATHS PATIO PAUSE
PAVED PAVES PAWED PAWNS PEACE PEACH PEAKS PEARL PEARS PECKS PEDAL PEEKS PEELS PEEPS PEERS PELTS
PENCE PENNY PERCH PERIL PERKS PERKY PESKY PESTO PESTS PETAL PETTY PHASE PHONE PHOTO PIANO PICKS
PICKY PIECE PIERS PIGGY PIKES PILED PILES PILLS PILOT PINCH PINED PINES PINGS PINKS PINKY PINTS
PIPED PIPES PITCH PITTA PIVOT PIXEL PIXIE PIZZA PLACE PLAIN PLAIT PLANE PLANK PLANS PLANT PLATE
PLAYS PLEAD PLEAS PLODS PLONK PLOPS PLOTS PLOWS PLUCK PLUGS PLUMP PLUMS POACH POEMS POETS POINT
POISE POKED POKER POKES POLAR POLES POLLS PONDS PONGS POOCH POOLS POPES POPPY PORCH PORED PORES
PORTS POSED POSES POSTS POTTY POUCH POUND POURS POUTS POWER PRAMS PRANK PRAWN PRAYS PRESS PREYS
PRICE PRICK PRIDE PRIME PRINT PRISM PRIZE PROBE PRODS PROMS PROOF PROPS PROUD PROVE PROWL PRUNE
PUCKS PUFFS PUFFY PUKED PUKES PULLS PULSE PUMAS PUMPS PUNCH PUPIL PUPPY PURER PURRS PURSE PUSHY
PUTTY PYLON QUACK QUADS QUAIL QUAKE QUEEN QUERY QUEST QUEUE QUICK QUIDS QUIET QUILL QUILT QUITE
QUITS QUOTE RABBI RACED RACER RACES RACKS RADAR RADIO RAFTS RAGED RAGES RAIDS RAILS RAINS RAINY
RAISE RAKED RAKES RALLY RAMPS RANCH RANGE RANKS RANTS RAPID RARER RATED RATES RATIO RAVED RAVEN
RAVES REACH REACT READS READY REALM REAPS REARS REBEL RECAP REDID REEDS REEFS REEKS REELS REIGN
REINS RELAX RELAY RELIC REMIX RENEW RENTS REPAY REPEL REPLY RESET RESIN RESTS RETRY REUSE RHINO
RHYME RIDER RIDES RIDGE RIFLE RIGHT RIGID RINDS RINGS RINKS RINSE RIOTS RIPEN RIPER RISEN RISES
RISKS RISKY RIVAL RIVER ROADS ROAMS ROARS ROAST ROBES ROBIN ROBOT ROCKS ROCKY RODEO ROGUE ROLES
ROLLS ROMAN ROOFS ROOKS ROOMS ROOMY ROOTS ROPED ROPES ROSES ROUGH ROUND ROUTE ROVED ROVER ROVES
ROWDY ROWED ROWER ROYAL RUDER RUGBY RUINS RULED RULER RULES RUNES RUNGS RUNNY RUNTS RURAL RUSTS
RUSTY SACKS SADLY SAFER SAGES SAGGY SAILS SAINT SALAD SALES SALON SALSA SALTS SALTY SANDS SANDY
SASSY SATIN SAUCE SAUNA SAVED SAVES SAWED SCABS SCALD SCALE SCALP SCALY SCAMS SCANS SCARE SCARF
SCARS SCARY SCENE SCENT SCOFF SCOLD SCONE SCOOP SCOOT SCORE SCOUR SCOUT SCOWL SCRAP SCREW SCRUB
SCRUM SCUBA SCUFF SEALS SEAMS SEATS SEEDS SEEKS SEEMS SEEPS SEIZE SELLS SENDS SENSE SERVE SETUP
SEVEN SEWED SEWER SHACK SHADE SHADY SHAFT SHAKE SHAKY SHALL SHAME SHAPE SHARD SHARE SHARK SHARP
SHAVE SHAWL SHEAR SHEDS SHEEP SHEER SHEET SHELF SHELL SHIED SHIFT SHINE SHINS SHINY SHIPS SHIRT
SHOAL SHOCK SHOES SHONE SHOOK SHOOS SHOOT SHOPS SHORE SHORT SHOTS SHOUT SHOVE SHOWN SHOWS SHRED
SHREW SHRUB SHRUG SHUSH SHYER SHYLY SIDED SIDES SIEGE SIEVE SIFTS SIGHS SIGHT SIGNS SILKS SILKY
SILLS SILLY SINCE SINGS SINKS SIREN SITES SIXES SIXTH SIXTY SIZED SIZES SKATE SKIDS SKIED SKIER
SKIES SKILL SKIMS SKINS SKIPS SKIRT SKIVE SKULL SKUNK SLABS SLACK SLAMS SLANG SLANT SLAPS SLASH
SLATE SLAVE SLAYS SLEDS SLEEK SLEEP SLEET SLEPT SLICE SLICK SLIDE SLIME SLIMY SLING SLIPS SLITS
SLOGS SLOPE SLOPS SLOSH SLOTH SLOTS SLOWS SLUGS SLUMP SLUMS SLUNG SLURP SLUSH SLYLY SMACK SMALL
SMART SMASH SMEAR SMELL SMELT SMILE SMIRK SMOKE SMOKY SNACK SNAGS SNAIL SNAKE SNAPS SNARE SNARL
SNEAK SNEER SNIFF SNIPS SNOBS SNOOP SNORE SNORT SNOUT SNOWS SNOWY SOAKS SOAPS SOAPY SOARS SOBER
SOCKS SODAS SOFAS SOGGY SOILS SOLAR SOLED SOLES SOLID SOLOS SOLVE SONGS SOPPY SORES SORRY SORTS
SOULS SOUND SOUPS SOUTH SOWED SPACE SPADE SPAMS SPANS SPARE SPARK SPASM SPAWN SPEAK SPEAR SPECK
SPECS SPEED SPELL SPELT SPEND SPENT SPEWS SPICE SPICY SPIED SPIES SPIKE SPIKY SPILL SPILT SPINE
SPINS SPIRE SPITE SPITS SPLAT SPLIT SPOIL SPOKE SPOOK SPOON SPORE SPORT SPOTS SPOUT SPRAY SPUDS
SPURS SPURT SQUAD SQUAT SQUID STABS STACK STAFF STAGE STAGS STAIN STAIR STAKE STALE STALK STALL
STAMP STAND STANK STARE STARS START STASH STATE STAYS STEAK STEAL STEAM STEEL STEEP STEER STEMS
STEPS STERN STEWS STICK STIES STIFF STILL STILT STING STINK STIRS STOAT STOCK STOLE STOMP STONE
STONY STOOD STOOL STOOP STOPS STORE STORM STORY STOUT STOVE STOWS STRAP STRAW STRAY STRIP STRUM
STRUT STUBS STUCK STUDS STUDY STUFF STUMP STUNG STUNK STUNS STUNT STYLE SUCKS SUGAR SUING SUITE
SUITS SULKS SULKY SUNNY SUPER SURER SURFS SURGE SUSHI SWAMP SWANS SWAPS SWARM SWATS SWAYS SWEAR
SWEAT SWEEP SWEET SWELL SWEPT SWIFT SWIMS SWINE SWING SWIPE SWIRL SWISH SWOOP SWORD SWORE SWORN
SWUNG SYRUP TABBY TABLE TACKS TACKY TACOS TAILS TAKEN TAKES TALES TALKS TALLY TALON TAMED TAMER
TAMES TANGO TANGY TANKS TAPED TAPER TAPES TARTS TASKS TASTE TASTY TATTY TAUNT TAXED TAXES TAXIS
TEACH TEAMS TEARS TEASE TEDDY TEENS TEENY TEETH TELLS TELLY TEMPO TEMPT TENDS TENSE TENTH TENTS
TERMS TESTS TEXTS THANK THAWS THEFT THEIR THEME THERE THESE THICK THIEF THIGH THING THINK THIRD
THORN THOSE THREE THREW THROB THROW THUDS THUGS THUMB THUMP TIARA TICKS TIDAL TIDES TIERS TIGER
TIGHT TILED TILES TILLS TILTS TIMED TIMER TIMES TIMID TINTS TIRED TIRES TITLE TOADS TOAST TODAY
TOGAS TOILS TOKEN TOLLS TOMBS TONED TONER TONES TONGS TONIC TONNE TOOLS TOOTH TOOTS TOPIC TORCH
TORSO TOTAL TOUCH TOUGH TOURS TOWED TOWEL TOWER TOWNS TOXIC TRACE TRACK TRADE TRAIL TRAIN TRAIT
TRAMP TRAMS TRAPS TRASH TRAYS TREAD TREAT TREES TREKS TREND TRIAL TRIBE TRICK TRIED TRIES TRIMS
TRIOS TRIPE TRIPS TROLL TROOP TROTS TROUT TRUCE TRUCK TRULY TRUNK TRUST TRUTH TUBAS TUBBY TUBES
TUCKS TUFTS TULIP TUMMY TUNAS TUNED TUNES TUNIC TURNS TUSKS TUTOR TUTUS TWANG TWEAK TWEED TWEET
TWICE TWIGS TWINS TWIRL TWIST TWITS TYING TYPED TYPES TYPOS TYRES ULTRA UNCLE UNDER UNDID UNFIT
UNION UNITE UNITS UNLIT UNTIE UNTIL UNZIP UPPER UPSET URBAN URGED URGES USERS USHER USING USUAL
UTTER VAGUE VALID VALUE VALVE VAPOR VASES VAULT VEERS VEGAN VEILS VEINS VENOM VENTS VENUE VERBS
VERGE VERSE VESTS VIBES VICAR VICES VIDEO VIEWS VILLA VINES VINYL VIOLA VIPER VIRUS VISIT VISOR
VITAL VIVID VIXEN VLOGS VOCAL VOICE VOLES VOLTS VOMIT VOTED VOTES VOWED VOWEL VROOM WACKY WADED
WADES WAFER WAFTS WAGER WAGES WAGON WAILS WAIST WAITS WAKES WALKS WALLS WALTZ WANDS WANTS WARDS
WARMS WARNS WARPS WARTS WASPS WASTE WATCH WATER WATTS WAVED WAVES WAXED WAXES WEARS WEARY WEAVE
WEDGE WEEDS WEEDY WEEKS WEEPS WEIGH WEIRD WEIRS WELDS WELLS WELLY WHACK WHALE WHEAT WHEEL WHERE
WHICH WHIFF WHILE WHINE WHIPS WHIRL WHIRR WHISK WHITE WHOLE WHOOP WHOSE WICKS WIDEN WIDER WIDOW
WIDTH WIELD WILLS WILTS WIMPS WIMPY WINCE WINDS WINDY WINES WINGS WINKS WIPED WIPES WIRED WIRES
WISER WISPY WITCH WITTY WIVES WOKEN WOMAN WOMEN WONKY WOODS WOOFS WOOLS WORDS WORKS WORLD WORMS
WORRY WORSE WORST WORTH WOULD WOUND WOVEN WOWED WRAPS WRATH WRECK WRENS WRING WRIST WRITE WRONG
WROTE WRUNG YACHT YANKS YARDS YARNS YAWNS YEARS YEAST YELLS YELPS YESES YETIS YIELD YIKES YODEL
YOLKS YOUNG YOURS YOUTH YUCKY YUMMY ZEBRA ZEROS ZONES ZOOMS

ABACUS ABBEYS ABIDED ABIDES ABLAZE ABOARD ABROAD ABRUPT ABSEIL ABSENT ABSORB ABSURD ABUSED ABUSES
ACCENT ACCEPT ACCESS ACCUSE ACHING ACIDIC ACORNS ACROSS ACTING ACTION ACTIVE ACTORS ACTUAL ADAPTS
ADDERS ADDICT ADDING ADJUST ADMIRE ADMITS ADOPTS ADORED ADORES ADRIFT ADULTS ADVERB ADVERT ADVICE
ADVISE AERIAL AFFAIR AFFECT AFFORD AFLOAT AFRAID AGENCY AGENTS AGREED AGREES AIDING AIMING AIRBAG
AIRBED AIRING AISLES ALARMS ALBUMS ALERTS ALIBIS ALIENS ALIGHT ALLEYS ALLIES ALLOWS ALMOND ALMOST
ALPACA ALTARS ALTERS ALWAYS AMAZED AMAZES AMBERS AMBLED AMBLES AMBUSH AMENDS AMOUNT AMUSED AMUSES
ANCHOR ANGELS ANGERS ANGLED ANGLER ANGLES ANIMAL ANKLES ANNOYS ANNUAL ANORAK ANSWER ANTHEM ANTICS
ANTLER ANVILS ANYHOW ANYONE ANYWAY APPEAL APPEAR APPLES APRONS ARCADE ARCHED ARCHER ARCHES ARCTIC
ARENAS ARGUED ARGUES ARISES ARMIES ARMING ARMORS ARMOUR ARMPIT AROMAS AROUND ARREST ARRIVE ARROWS
ARTERY ARTIST ASCEND ASCENT ASHORE ASKING ASLEEP ASPECT ASPIRE ASSERT ASSESS ASSETS ASSIGN ASSIST
ASSUME ASSURE ASTHMA ASTRAY ATOMIC ATTACH ATTACK ATTAIN ATTEND ATTICS AUBURN AUGUST AUNTIE AUTHOR
AUTISM AUTUMN AVATAR AVENGE AVENUE AVOIDS AWAITS AWAKEN AWARDS AWNING AWOKEN BABBLE BABIES BABOON
BACKED BACKUP BACONS BADDIE BADGER BADGES BAFFLE BAGELS BAGGED BAILED BAKERS BAKERY BAKING BALLAD
BALLET BALLOT BAMBOO BANANA BANDIT BANGED BANGER BANGLE BANISH BANJOS BANKED BANKER BANNED BANNER
BANTER BARBED BARBER BARELY BARGED BARGES BARING BARKED BARLEY BARONS BARRED BARREL BARREN BARROW
BASHED BASHES BASICS BASING BASINS BASKED BASKET BATHED BATHES BATONS BATTED BATTER BATTLE BAUBLE
BAWLED BEACON BEADED BEAGLE BEAKER BEAMED BEANIE BEARDS BEASTS BEATEN BEAUTY BEAVER BECAME BECKON
BECOME BEEPED BEETLE BEFORE BEGGAR BEGGED BEGINS BEHAVE BEHIND BEINGS BELIEF BELLOW BELONG BELTED
BERETS BESIDE BETRAY BETTER BEWARE BEYOND BIASED BIBLES BICEPS BICKER BIGGER BIKING BIKINI BINGOS
BINNED BIOMES BIONIC BIRTHS BISHOP BITING BITTEN BITTER BLADES BLAMED BLAMES BLANKS BLARED BLARES
BLASTS BLAZED BLAZER BLAZES BLEACH BLEATS BLEEDS BLEEPS BLENDS BLIMEY BLINDS BLINKS BLOCKS BLONDE
BLOOMS BLOTCH BLOUSE BLUEST BLUFFS BLUISH BLURRY BLURTS BOARDS BOASTS BOBBED BOBBLE BODIES BOILED
BOILER BOLDER BOLDLY BOLTED BOMBED BOMBER BONDED BONNET BOOING BOOKED BOOMED BOOSTS BOOTED BOOTHS
BORDER BORING BORROW BOSSED BOSSES BOTHER BOTTLE BOTTOM BOUGHS BOUGHT BOUNCE BOUNCY BOUNDS BOUNTY
BOWING BOWLED BOWLER BOXING BRACED BRACES BRAIDS BRAINS BRAINY BRAKED BRAKES BRANCH BRANDS BRAVED
BRAVER BRAVES BRAWLS BREADS BREAKS BREAST BREATH BREEDS BREEZE BREEZY BREWED BRIBED BRIBES BRICKS
BRIDES BRIDGE BRIGHT BRINGS BROKEN BROLLY BRONZE BROOCH BROOKS BROOMS BROWNS BROWSE BRUISE BRUNCH
BRUTAL BRUTES BUBBLE BUBBLY BUCKET BUCKLE BUDGED BUDGES BUDGET BUDGIE BUFFET BUGGED BUGLES BUILDS
BULGED BULGES BULLET BUMPED BUMPER BUNDLE BUNGEE BUNKER BURDEN BURGER BURGLE BURIAL BURIED BURIES
BURNED BURPED BURROW BURSTS BUSHES BUSIER BUSILY BUSTED BUSTLE BUTLER BUTTED BUTTER BUTTON BUYERS
BUYING BUZZED BUZZER BUZZES CABINS CABLES CACKLE CACTUS CAGING CALLED CALMED CALMER CALMLY CAMELS
CAMERA CAMPED CAMPER CANALS CANARY CANCEL CANCER CANDLE CANNED CANNON CANNOT CANOES CANOPY CANVAS
CANYON CAPPED CARBON CAREER CARERS CARING CAROLS CARPET CARROT CARTED CARTON CARVED CARVES CASHED
CASHEW CASING CASINO CASTLE CASUAL CATCHY CATERS CATTLE CAUGHT CAUSED CAUSES CAVERN CAVING CEASED
CEASES CEDARS CELERY CELLAR CELLOS CEMENT CENTER CENTRE CEREAL CHAINS CHAIRS CHALET CHALKS CHAMPS
CHANCE CHANGE CHANTS CHAPEL CHARGE CHARMS CHARTS CHASED CHASES CHATTY CHEATS CHECKS CHEEKS CHEEKY
CHEERS CHEERY CHEESE CHEESY CHERRY CHERUB CHESTS CHEWED CHICKS CHIEFS CHILLI CHILLS CHILLY CHIMED
CHIMES CHIMPS CHINAS CHIRPS CHISEL CHOICE CHOIRS CHOKED CHOKES CHOMPS CHOOSE CHOOSY CHOPPY CHORDS
CHORES CHORUS CHOSEN CHUBBY CHUCKS CHUNKS CHUNKY CHURCH CHUTES CIDERS CIGARS CINEMA CIRCLE CIRCUS
CITIES CITRUS CLAIMS CLAMMY CLAMPS CLANGS CLANKS CLASPS CLASSY CLAUSE CLAWED CLEANS CLEARS CLENCH
CLERKS CLEVER CLICKS CLIENT CLIFFS CLIMBS CLINGS CLINGY CLINIC CLOAKS CLOCKS CLONED CLONES CLOSED
CLOSER CLOSES CLOSET CLOTHS CLOUDS CLOUDY CLOVER CLOWNS CLUCKS CLUMPS CLUMSY CLUNKS CLUTCH COARSE
COASTS COATED COAXED COAXES COBRAS COCOAS COCOON CODING COFFEE COILED COLDER COLDLY COLLAR COLONY
COLORS COLOUR COMBAT COMBED COMBOS COMEDY COMETS COMING COMMAS COMMON CONKER COOKED COOKER COOKIE
COOLED COOLER COPIED COPIES COPING COPPER CORALS CORGIS CORNER CORPSE COSIER COSMIC COSTLY COTTON
COUGHS COUNTS COUNTY COUPLE COUPON COURSE COURTS COUSIN COVERS COWARD COWBOY COWERS COYOTE COZIER
CRACKS CRADLE CRAFTS CRAFTY CRAMPS CRANED CRANES CRANKY CRATER CRATES CRAVED CRAVES CRAWLS CRAYON
CRAZED CREAKS CREAKY CREAMS CREAMY CREASE CREATE CREDIT CREEPS CREEPY CRESTS CRIKEY CRIMES CRINGE
CRISIS CRISPS CRISPY CROAKS CROAKY CROOKS CROUCH CROWDS CROWED CROWNS CRUISE CRUMBS CRUNCH CRUSTS
CRUSTY CRUTCH CRYING CUBING CUBOID CUCKOO CUDDLE CUDDLY CUPPED CURFEW CURING CURLED CURSED CURSES
CURSOR CURTSY CURVED CURVES CUSTOM CUTEST CUTTER CYBORG CYCLED CYCLES CYMBAL DABBED DAFTER DAGGER
DAINTY DAMAGE DAMPEN DAMPER DAMSEL DANCED DANCER DANCES DANGER DANGLE DARING DARKEN DARKER DARTED
DASHED DASHES DATING DAWDLE DAWNED DAZING DAZZLE DEADLY DEAFEN DEALER DEARER DEARLY DEATHS DEBATE
DEBRIS DECADE DECAYS DECENT DECIDE DECKED DECODE DECOYS DEEPEN DEEPER DEEPLY DEFEAT DEFEND DEFIED
DEFIES DEFINE DEFUSE DEGREE DELAYS DELETE DEMAND DEMONS DENIAL DENIED DENIES DENIMS DENTED DEPART
DEPEND DEPTHS DEPUTY DERAIL DERIVE DESERT DESIGN DESIRE DETAIL DETAIN DETECT DETEST DETOUR DEVICE
DEVILS DEVISE DEVOTE DEVOUR DIALED DIAPER DICING DIESEL DIETED DIFFER DIGEST DIGGER DIGITS DILATE
DILUTE DIMMED DIMMER DIMPLE DINERS DINGHY DINGOS DINING DINNER DIPPED DIRECT DISARM DISCOS DISHED
DISHES DISMAL DISMAY DIVERS DIVERT DIVIDE DIVING DOCKED DOCTOR DODGED DODGEM DODGES DOLLAR DOLLOP
DOMINO DONATE DONKEY DONNED DONORS DOODLE DOOMED DOSING DOTING DOTTED DOUBLE DOUBTS DOZENS DOZING
DRAFTS DRAFTY DRAGON DRAINS DRAMAS DRAPED DRAPES DRAWER DREADS DREAMS DREAMT DREAMY DREARY DRENCH
DRIERS DRIEST DRIFTS DRILLS DRINKS DRIVEN DRIVER DRIVES DRONED DRONES DROOLS DROOPS DROOPY DROWNS
DROWSY DRYERS DRYING DUCKED DULLER DUMBER DUMPED DUNKED DURING DUSTED DUSTER DUTIES DUVETS DWARFS
DWELLS DYEING EAGLES EARBUD EARNED EARTHS EARWAX EARWIG EASELS EASIER EASILY EASING EATERS EATING
ECHOED ECHOES ECLAIR EDGING EDIBLE EDITED EDITOR EFFECT EFFORT EGGCUP EIGHTH EIGHTS EIGHTY EITHER
EJECTS ELATED ELBOWS ELDERS ELDEST ELECTS ELEVEN EMAILS EMBERS EMBLEM EMERGE EMOJIS EMPIRE ENABLE
ENDING ENDURE ENERGY ENGAGE ENGINE ENJOYS ENOUGH ENSURE ENTERS ENTIRE ENVIED ENVIES EQUALS EQUIPS
ERASED ERASER ERASES ERODED ERODES ERRAND ERRORS ERUPTS ESCAPE ESSAYS ESTATE EVADED EVADES EVENLY
EVENTS EVICTS EVOLVE EXCEED EXCEPT EXCITE EXCUSE EXHALE EXISTS EXITED EXOTIC EXPAND EXPECT EXPELS
EXPERT EXPIRE EXPORT EXPOSE EXTEND EXTRAS EYEING EYELID FABLED FABLES FABRIC FACING FACTOR FADING
FAILED FAINTS FAIRER FAIRLY FAITHS FAKING FALCON FALLEN FAMILY FAMINE FAMOUS FANNED FARMED FARMER
FASTED FASTEN FASTER FATHER FATTEN FATTER FAULTS FAULTY FAVORS FAVOUR FEARED FEASTS FEEBLE FEELER
FELLOW FEMALE FENCED FENCES FENDED FERRET FESTER FEVERS FEWEST FIBBED FIBRES FIDDLE FIDDLY FIDGET
FIELDS FIENDS FIERCE FIFTHS FIGHTS FIGURE FILING FILLED FILLET FILMED FILTER FILTHY FINALE FINALS
FINDER FINELY FINEST FINGER FINING FINISH FIRING FIRMER FIRMLY FIRSTS FISHED FISHES FITTED FITTER
FIVERS FIXING FIZZED FIZZES FIZZLE FLABBY FLAIRS FLAKED FLAKES FLAMED FLAMES FLARED FLARES FLASHY
FLASKS FLAVOR FLAWED FLEECE FLEETS FLEXED FLEXES FLICKS FLIGHT FLIMSY FLINCH FLINGS FLIRTS FLOATS
FLOCKS FLOODS FLOORS FLOPPY FLORAL FLOURS FLOWED FLOWER FLUENT FLUFFS FLUFFY FLUIDS FLUKES FLUTES
FLYERS FLYING FOAMED FOILED FOLDED FOLDER FOLLOW FOOLED FOOTIE FORBID FORCED FORCES FOREST FORGED
FORGES FORGET FORGOT FORMAL FORMAT FORMED FORMER FOSSIL FOSTER FOUGHT FOULED FOUNDS FOURTH FOYERS
FRAMED FRAMES FRAUDS FRAYED FREAKS FREAKY FREELY FREEZE FRENZY FRIDGE FRIEND FRIGHT FRILLS FRILLY
FRINGE FRIZZY FRONTS FROSTS FROSTY FROTHS FROTHY FROWNS FROZEN FRUITS FRUITY FRYING FULFIL FULLER
FUMBLE FUMING FUNDED FUNGUS FUNNEL FUSING FUSSED FUSSES FUTURE GABLES GADGET GAGGED GAINED GALAXY
GALLON GALLOP GAMBLE GAMERS GAMING GAMMON GANDER GANGED GAPING GARAGE GARDEN GARGLE GARLIC GARTER
GASHES GASKET GASPED GATEAU GATHER GAUGES GAZING GEARED GECKOS GENDER GENIES GENIUS GENRES GENTLE
GENTLY GERBIL GHOSTS GHOULS GIANTS GIFTED GIGGLE GIGGLY GINGER GIVING GIZMOS GLADES GLADLY GLANCE
GLARED GLARES GLAZED GLAZES GLEAMS GLIDED GLIDES GLINTS GLITCH GLOATS GLOBAL GLOBES GLOOMY GLOSSY
GLOVED GLOVES GLOWED GLUING GLUTEN GNAWED GNOMES GOALIE GOBBLE GOBLET GOBLIN GOGGLE GOINGS GOLDEN
GOLFED GOLFER GOODIE GOOGLE GORGES GOSSIP GOTTEN GOVERN GRACED GRACES GRADED GRADES GRAINS GRANNY
GRANTS GRAPES GRAPHS GRASPS GRASSY GRATED GRATES GRAVEL GRAVES GRAZED GRAZES GREASE GREASY GREEDY
GREENS GREETS GRIEVE GRILLS GRIMES GRIMLY GRINDS GRITTY GROANS GROCER GROGGY GROOMS GROOVE GROOVY
GROPED GROPES GROTTY GROUND GROUPS GROWLS GROWTH GRUBBY GRUDGE GRUMPY GRUNTS GUARDS GUESTS GUIDED
GUIDES GUILTY GUITAR GULPED GURGLE GUSHED GUSHES GUTTED GUTTER GUZZLE HABITS HACKED HACKER HAILED
HAIRDO HAIRED HALOES HALTED HALVED HALVES HAMLET HAMMER HAMPER HANDED HANDLE HANGAR HANGED HANGER
HANKIE HAPPEN HARBOR HARDEN HARDER HARDLY HARMED HASSLE HASTEN HATING HATRED HAULED HAUNTS HAVING
HAZARD HAZELS HEADED HEADER HEALED HEALER HEALTH HEAPED HEARSE HEARTS HEARTY HEATED HEATER HEATHS
HEAVED HEAVEN HEAVES HECTIC HEDGES HEELED HEIGHT HELIUM HELLOS HELMET HELPED HELPER HERBAL HERDED
HERMIT HEROES HEROIC HERONS HICCUP HIDDEN HIDING HIGHER HIGHLY HIJACK HIKERS HIKING HINDER HINGED
HINGES HINTED HIPPIE HIPPOS HIRING HISSED HISSES HOARDS HOARSE HOAXES HOBBLE HOCKEY HOEING HOGGED
HOISTS HOLDER HOLLOW HONEST HONEYS HONKED HONORS HONOUR HOODED HOODIE HOOKED HOORAY HOOTED HOOVER
HOOVES HOPING HOPPED HORNED HORNET HORRID HORROR HORSES HOSING HOSTED HOSTEL HOTELS HOTTER HOUNDS
HOURLY HOUSED HOUSES HOVERS HOWLED HUDDLE HUFFED HUGELY HUGGED HUMANE HUMANS HUMBLE HUMMED HUMMUS
HUMOUR HUNGER HUNGRY HUNTED HUNTER HURDLE HURLED HURRAH HURRAY HURTLE HUSHED HUSHES HUSTLE HYENAS
HYPHEN HYPING ICICLE ICIEST IDEALS IDIOTS IGLOOS IGNITE IGNORE IGUANA IMAGES IMMUNE IMPACT IMPORT
INCHED INCHES INCOME INDEED INDOOR INFANT INFECT INFEST INFORM INGOTS INHALE INJURE INJURY INLAND
INLETS INMATE INPUTS INSANE INSECT INSERT INSIDE INSIST INSULT INTACT INTEND INVADE INVENT INVEST
INVITE INWARD IRISES IRONED IRONIC ISLAND ISSUED ISSUES ITALIC ITCHED ITCHES ITSELF JABBED JACKAL
JACKET JAGGED JAGUAR JAILED JAMMED JANGLE JEERED JERKED JERSEY JESTER JEWELS JIGGLE JIGSAW JINGLE
JINXED JINXES JOCKEY JOGGED JOGGER JOINED JOINTS JOKERS JOKING JOLTED JOSTLE JOTTED JOUSTS JOYFUL
JUDGED JUDGES JUGGLE JUICES JUMBLE JUMBOS JUMPED JUMPER JUNGLE JUNIOR JURIES JUTTED KARATE KAYAKS
KEBABS KEENER KEEPER KENNEL KERNEL KETTLE KEYPAD KICKED KIDDED KIDNAP KIDNEY KILLED KILLER KINDER
KINDLY KIOSKS KIPPER KISSED KISSES KITTEN KNEADS KNEELS KNIGHT KNIVES KNOCKS KOALAS LABELS LABOUR
LACING LACKED LADDER LADIES LADLES LAGGED LAGOON LANCES LANDED LAPELS LAPPED LAPTOP LARDER LARGER
LARVAE LASERS LASHED LASHES LASSES LASSOS LASTED LASTLY LATELY LATEST LATHES LATTER LATTES LAUGHS
LAUNCH LAWYER LAYERS LAYING LAYOUT LAZIER LAZILY LAZING LEADER LEAGUE LEAKED LEANED LEAPED LEARNS
LEARNT LEASED LEASES LEAVES LEDGES LEGEND LEGGED LEMONS LEMURS LENGTH LENSES LENTIL LESSER LESSON
LETHAL LETTER LEVELS LEVERS LICKED LIFTED LIGHTS LIKELY LIKING LILACS LILIES LIMITS LIMPED LIMPET
LINEAR LINENS LINERS LINGER LINING LINKED LIPPED LIQUID LISTED LISTEN LITERS LITRES LITTER LITTLE
LIVELY LIVERS LIVING LIZARD LLAMAS LOADED LOANED LOATHE LOAVES LOBBED LOCALS LOCATE LOCKED LOCKER
LOCKET LOCUST LODGED LODGER LODGES LOGGED LOGINS LONELY LONGED LONGER LOOKED LOOMED LOOPED LOOSEN
LOOSER LOOTED LOSERS LOSING LOSSES LOTION LOUDER LOUDLY LOUNGE LOVELY LOVERS LOVING LOWERS LOWEST
LUGGED LUNGED LUNGES LURING LURKED LUXURY LYNXES LYRICS MADAME MADDER MADMAN MAGGOT MAGNET MAGPIE
MAIDEN MAILED MAINLY MAJORS MAKERS MAKING MALLET MAMMAL MANAGE MANGOS MANIAC MANNED MANNER MANORS
MANUAL MANURE MAPLES MAPPED MARBLE MARGIN MARINE MARKED MARKER MARKET MAROON MARROW MARSHY MARVEL
MASCOT MASHED MASHES MASKED MASONS MASSES MASTER MATING MATTER MATURE MAYHEM MAYORS MEADOW MEANER
MEANIE MEASLY MEDALS MEDDLE MEDICS MEDIUM MELLOW MELODY MELONS MELTED MEMBER MEMORY MENACE MENDED
MENTAL MEOWED MERELY MERGED MERGES MERITS MESSED MESSES METALS METEOR METERS METHOD METRES METRIC
MIDAIR MIDDAY MIDDLE MIDGES MIDWAY MIGHTY MILDER MILDLY MILKED MIMICS MIMING MINCED MINCES MINDED
MINERS MINGLE MINING MINION MINORS MINUTE MIRROR MISERY MISHAP MISSED MISSES MISTER MITTEN MIXERS
MIXING MOANED MOBBED MOBILE MOCKED MODELS MODERN MODEST MODIFY MOLDED MOLTEN MOMENT MONKEY MONTHS
MOOING MOORED MOPING MOPPED MORALS MORTAL MOSAIC MOSQUE MOSSES MOSTLY MOTELS MOTHER MOTION MOTIVE
MOTORS MOULDS MOULDY MOUNDS MOUNTS MOURNS MOUSSE MOUTHS MOVIES MOVING MOWERS MOWING MUCKED MUDDLE
MUESLI MUFFIN MUFFLE MUGGED MUMBLE MURALS MURDER MURMUR MUSCLE MUSEUM MUSING MUSSEL MUTANT MUTATE
MUTING MUTINY MUTTER MUTTON MUZZLE MYSELF NABBED NACHOS NAGGED NAILED NAMING NAPKIN NAPPED NARROW
NATION NATIVE NATURE NAVELS NAVIES NEARBY NEARED NEARER NEARLY NEATER NEATLY NECTAR NEEDED NEEDLE
NEIGHS NEPHEW NERVES NESTED NESTLE NETTED NETTLE NEWEST NIBBLE NICELY NICEST NICKED NICKEL NIECES
NIGHTS NIMBLE NINETY NINJAS NINTHS NIPPED NOBLES NOBODY NODDED NOISES NOMADS NOODLE NORMAL NOTICE
NOTING NOUGHT NOVELS NOVICE NOZZLE NUDGED NUDGES NUGGET NUMBER NURSED NURSES NUTMEG NUZZLE OBEYED
OBJECT OBLONG OBSESS OBTAIN OCCUPY OCCURS OCEANS ODDEST ODOURS OFFEND OFFERS OFFICE OILING OINKED
OLDEST OLIVES OMELET ONESIE ONIONS ONLINE ONWARD OOZING OPAQUE OPENED OPENLY OPERAS OPPOSE OPTING
OPTION ORANGE ORBITS ORCHID ORDEAL ORDERS ORGANS ORIGIN ORPHAN OTHERS OTTERS OUNCES OUTFIT OUTING
OUTLAW OUTLET OUTPUT OUTRAN OUTRUN OUTWIT OVERDO OWNERS OWNING OXYGEN OYSTER PACING PACKED PACKET
PADDED PADDLE PAGING PAINED PAINTS PAIRED PALACE PALEST PAMPER PANDAS PANELS PANICS PANTED PANTRY
PAPERS PARADE PARCEL PARDON PARENT PARKED PARROT PARTED PARTLY PASSED PASSES PASTAS PASTED PASTEL
PASTES PASTOR PASTRY PATIOS PATROL PATTED PAUSED PAUSES PAVING PAWING PAYING PEAKED PEANUT PEARLS
PEBBLE PECKED PEDALS PEEKED PEELED PEELER PEEPED PEERED PEGGED PELLET PELTED PELVIS PENCIL PENNED
PEOPLE PEPPER PERILS PERIOD PERISH PERKED PERMIT PERSON PESTER PETALS PETROL PETTED PHASED PHASES
PHOBIA PHONED PHONES PHOTOS PHRASE PIANOS PICKED PICKLE PICKUP PICNIC PIECED PIECES PIERCE PIGEON
PIGLET PIGSTY PILING PILLAR PILLOW PILOTS PIMPLE PINGED PINING PINKER PINKIE PINNED PIPING PIRATE
PISTOL PISTON PITIED PITIES PIVOTS PIXELS PIXIES PIZZAS PLACED PLACES PLAGUE PLAINS PLAITS PLANES
PLANET PLANKS PLANTS PLAQUE PLATED PLATES PLAYED PLAYER PLEADS PLEASE PLEDGE PLENTY PLIERS PLONKS
PLOUGH PLOWED PLUCKS PLUNGE PLURAL POCKET PODIUM POETIC POETRY POINTS POINTY POISED POISES POISON
POKING POLICE POLISH POLITE POLLEN POMPOM PONCHO PONDER PONGED PONIES POODLE POORER POORLY POPPED
PORING PORTAL PORTER POSHER POSING POSTAL POSTED POSTER POTATO POTION POTTED POTTER POUNCE POUNDS
POURED POUTED POWDER POWERS PRAISE PRANCE PRANKS PRAWNS PRAYED PRAYER PREACH PREFER PREFIX PRETTY
PREYED PRICED PRICES PRICEY PRICKS PRIDES PRIEST PRINCE PRINTS PRISMS PRISON PRIZED PRIZES PROBED
PROBES PROFIT PROMPT PROOFS PROPEL PROPER PROVED PROVES PROWLS PRUNED PRUNES PUBLIC PUDDLE PUFFED
PUFFIN PUKING PULLED PULLEY PULSED PULSES PUMPED PUNISH PUPILS PUPPET PURELY PUREST PURPLE PURRED
PURSES PURSUE PUSHED PUSHES PUZZLE PYJAMA PYLONS PYTHON QUACKS QUAILS QUAKED QUAKES QUARRY QUARTZ
QUEASY QUEENS QUESTS QUEUED QUEUES QUICHE QUILLS QUILTS QUIRKY QUIVER QUOTED QUOTES RABBIS RABBIT
RABIES RACERS RACING RACISM RACIST RACKED RACKET RADARS RADIOS RADISH RADIUS RAFFLE RAFTED RAFTER
RAGGED RAGING RAIDED RAIDER RAINED RAISED RAISES RAISIN RAKING RAMBLE RAMMED RANDOM RANGED RANGER
RANGES RANKED RANSOM RANTED RAPIDS RAPPED RAPPER RAPTOR RARELY RAREST RARITY RASCAL RASHES RATHER
RATING RATION RATIOS RATTLE RAVENS RAVINE RAVING REACTS READER REALLY REALMS REAPED REARED REASON
REBELS REBOOT REBORN RECALL RECAPS RECENT RECESS RECIPE RECITE RECKON RECORD REDDER REDOES REDONE
REDUCE REEKED REELED REFILL REFINE REFLEX REFORM REFUEL REFUGE REFUND REFUSE REGAIN REGARD REGION
REGRET REIGNS REJECT REJOIN RELATE RELAYS RELICS RELIED RELIEF RELIES RELOAD REMADE REMAIN REMAKE
REMARK REMEDY REMIND REMOTE REMOVE RENAME RENEWS RENTAL RENTED REPAID REPAIR REPAYS REPEAL REPEAT
REPELS REPLAY REPORT REREAD RESCUE RESENT RESETS RESIGN RESINS RESIST RESORT RESTED RESULT RESUME
RETAIL RETAIN RETELL RETIRE RETOLD RETURN REUSED REUSES REVEAL REVIEW REVISE REVIVE REVOLT REVVED
REWARD REWIND RHINOS RHYMED RHYMES RHYTHM RIBBED RIBBON RICHER RICHES RIDDLE RIDERS RIDGES RIDING
RIFLED RIFLES RIGGED RIGHTS RINGED RINSED RINSES RIOTED RIPENS RIPEST RIPPED RIPPLE RISING RISKED
RITUAL RIVALS RIVERS ROAMED ROARED ROASTS ROBBED ROBBER ROBINS ROBOTS ROCKED ROCKER ROCKET RODENT
RODEOS ROGUES ROLLED ROLLER ROOKIE ROOTED ROPING ROTATE ROTTED ROTTEN ROUNDS ROUTES ROVERS ROVING
ROWERS ROWING ROYALS RUBBED RUBBER RUBBLE RUBIES RUDDER RUDELY RUDEST RUFFLE RUGGED RUINED RULERS
RULING RUMBLE RUMOUR RUNNER RUNWAY RUSHED RUSHES RUSTED RUSTLE SACHET SACKED SACRED SADDEN SADDER
SADDLE SAFARI SAFELY SAFEST SAFETY SAGGED SAILED SAILOR SAINTS SALADS SALAMI SALARY SALIVA SALMON
SALONS SALTED SALUTE SAMOSA SAMPLE SANDAL SANDED SANITY SASHES SATINS SAUCER SAUCES SAUNAS SAVAGE
SAVING SAVORY SAWING SAYING SCALDS SCALED SCALES SCALPS SCARCE SCARED SCARES SCARFS SCENES SCENIC
SCENTS SCHEME SCHOOL SCOFFS SCOLDS SCONES SCOOPS SCOOTS SCORCH SCORED SCORES SCOURS SCOUTS SCOWLS
SCRAPE SCRAPS SCRAWL SCREAM SCREEN SCREWS SCRIPT SCROLL SCRUBS SCRUMS SCUFFS SCULPT SCURRY SEABED
SEALED SEARCH SEASON SEATED SECOND SECRET SECURE SEEING SEEMED SEEPED SEESAW SEIZED SEIZES SELDOM
SELECT SELFIE SELLER SENATE SENDER SENIOR SENSED SENSES SENSOR SENTRY SEQUEL SEQUIN SERENE SERIAL
SERIES SERMON SERVED SERVER SERVES SESAME SETTEE SETTER SETTLE SETUPS SEVENS SEVERE SEWAGE SEWERS
SEWING SHABBY SHACKS SHADED SHADES SHADOW SHAFTS SHAGGY SHAKEN SHAKER SHAKES SHAMED SHAMES SHAPED
SHAPES SHARDS SHARED SHARES SHARKS SHAVED SHAVES SHAWLS SHEARS SHEETS SHELLS SHIELD SHIFTS SHIFTY
SHINED SHINES SHIRTS SHIVER SHOALS SHOCKS SHOOED SHOOTS SHORES SHORTS SHOULD SHOUTS SHOVED SHOVEL
SHOVES SHOWED SHOWER SHRANK SHREDS SHREWS SHRIEK SHRILL SHRIMP SHRINE SHRINK SHRUBS SHRUGS SHRUNK
SHYEST SICKER SICKLY SIDING SIEGES SIEVED SIEVES SIFTED SIGHED SIGHTS SIGNAL SIGNED SILENT SILVER
SIMILE SIMMER SIMPLE SIMPLY SINGER SINGLE SINNED SINNER SIPPED SIRENS SISTER SITCOM SIXTHS SIZING
SIZZLE SKATED SKATER SKATES SKETCH SKEWER SKIERS SKIING SKILLS SKINNY SKIRTS SKIVED SKIVES SKULLS
SKUNKS SLANTS SLATES SLAVES SLAYED SLEDGE SLEEPS SLEEPY SLEEVE SLEIGH SLICED SLICES SLIDER SLIDES
SLIGHT SLIMES SLINGS SLIPPY SLOGAN SLOPED SLOPES SLOPPY SLOTHS SLOUCH SLOWED SLOWER SLOWLY SLUMPS
SLURPS SLUSHY SMACKS SMEARS SMELLS SMELLY SMILED SMILES SMILEY SMIRKS SMOKED SMOKES SMOOTH SMUDGE
SNACKS SNAILS SNAKES SNAPPY SNARED SNARES SNARLS SNATCH SNAZZY SNEAKS SNEAKY SNEERS SNEEZE SNIFFS
SNIPER SNOOPS SNOOTY SNOOZE SNORED SNORES SNORTS SNOTTY SNOUTS SNOWED SNUGLY SOAKED SOARED SOBBED
SOCCER SOCIAL SOCKET SOFTEN SOFTER SOFTLY SOILED SOLEMN SOLIDS SOLVED SOLVES SONNET SOONER SOOTHE
SORBET SORELY SORROW SORTED SOUNDS SOURCE SOWING SPACED SPACES SPADES SPARED SPARES SPARKS SPARSE
SPASMS SPAWNS SPEAKS SPEARS SPECKS SPEECH SPEEDS SPEEDY SPELLS SPENDS SPEWED SPHERE SPHINX SPICED
SPICES SPIDER SPIKED SPIKES SPILLS SPINES SPIRAL SPIRES SPIRIT SPLASH SPLATS SPLITS SPOILS SPOILT
SPOKEN SPOKES SPONGE SPONGY SPOOKS SPOOKY SPOONS SPORES SPORTS SPORTY SPOTTY SPOUSE SPOUTS SPRAIN
SPRANG SPRAWL SPRAYS SPREAD SPRING SPRINT SPRITE SPROUT SPRUNG SPURTS SPYING SQUADS SQUARE SQUASH
SQUATS SQUAWK SQUEAK SQUEAL SQUIDS SQUINT SQUIRM SQUIRT SQUISH STABLE STACKS STAFFS STAGED STAGES
STAINS STAIRS STAKED STAKES STALKS STALLS STAMPS STANCE STANDS STANZA STAPLE STARCH STARED STARES
STARRY STARTS STARVE STATED STATES STATIC STATUE STATUS STAYED STEADY STEAKS STEALS STEAMS STEAMY
STEELS STEERS STENCH STEREO STEWED STICKS STICKY STIFLE STILTS STINGS STINGY STINKS STINKY STITCH
STOATS STOCKS STOLEN STOMPS STONES STOOLS STOOPS STORED STORES STOREY STORMS STORMY STOVES STOWED
STRAIN STRAND STRAPS STRAWS STRAYS STREAK STREAM STREET STRESS STRICT STRIDE STRIKE STRING STRIPE
STRIPS STRIPY STRIVE STROKE STROLL STRONG STRUCK STRUMS STRUNG STRUTS STUDIO STUFFS STUFFY STUMPS
STUMPY STUNTS STUPID STURDY STYLED STYLES SUBMIT SUBTLE SUBURB SUBWAY SUCKED SUDDEN SUDOKU SUFFER
SUFFIX SUGARS SUGARY SUITED SUITES SULKED SULTAN SUMMED SUMMER SUMMIT SUMMON SUNDAE SUNHAT SUNKEN
SUNLIT SUNSET SUNTAN SUPERB SUPPER SUPPLY SURELY SURFED SURFER SURGED SURGES SURVEY SWAMPS SWAMPY
SWARMS SWAYED SWEARS SWEATS SWEATY SWEEPS SWEETS SWELLS SWERVE SWINES SWINGS SWIPED SWIPES SWIRLS
SWIRLY SWITCH SWIVEL SWOOPS SWORDS SYMBOL SYRUPS SYSTEM TABLES TABLET TACKED TACKLE TACTIC TAGGED
TAILED TAILOR TAKING TALENT TALKED TALKER TALLER TALONS TAMING TANGLE TANGOS TANKER TANNED TAPERS
TAPING TAPPED TARGET TARMAC TARRED TARTAN TASSEL TASTED TASTES TATTOO TAUGHT TAUNTS TAVERN TAXING
TEABAG TEACUP TEAMED TEAPOT TEASED TEASES TEMPER TEMPLE TEMPTS TENANT TENDED TENDER TENNER TENNIS
TENSED TENSES TENTHS TERMED TERROR TESTED TESTER TEXTED THANKS THATCH THAWED THEFTS THEIRS THEMED
THEMES THEORY THIGHS THINGS THINGY THINKS THINLY THIRDS THIRST THIRTY THORNS THORNY THOUGH THRASH
THREAD THREAT THREES THRILL THRIVE THROAT THROBS THRONE THROWN THROWS THRUST THUMBS THUMPS TIARAS
TICKED TICKET TICKLE TIDIED TIDIER TIDIES TIDILY TIGERS TIGHTS TILING TILTED TIMBER TIMERS TIMING
TINGLE TINGLY TINIER TINKER TINKLE TINNED TINSEL TINTED TIPPED TIPTOE TIRING TISSUE TITCHY TITLED
TITLES TOASTS TOASTY TOFFEE TOILED TOILET TOKENS TOMATO TOMBOY TONERS TONGUE TONICS TONING TONNES
TONSIL TOOTED TOPICS TOPPED TOPPLE TORSOS TOSSED TOSSES TOTALS TOUCAN TOUCHY TOURED TOWARD TOWELS
TOWERS TOWING TRACED TRACES TRACKS TRADED TRADER TRADES TRAGIC TRAILS TRAINS TRAITS TRAMPS TRANCE
TRAVEL TREADS TREATS TREATY TREBLE TREMOR TRENCH TRENDS TRENDY TRIALS TRIBAL TRIBES TRICKS TRICKY
TRIFLE TRIPLE TRIPOD TRIVIA TROLLS TROOPS TROPHY TROPIC TROUGH TROUTS TROWEL TRUANT TRUCES TRUCKS
TRUDGE TRUNKS TRUSTS TRUSTY TRUTHS TRYING TUBING TUCKED TUGGED TULIPS TUMBLE TUNICS TUNING TUNNEL
TURBAN TURKEY TURNED TURNIP TURRET TURTLE TUTORS TUTTED TUXEDO TWANGS TWEAKS TWEEDS TWEETS TWELVE
TWENTY TWIRLS TWISTS TWISTY TWITCH TYPING TYRANT UGLIER UMPIRE UNABLE UNCLES UNCOOL UNDEAD UNDIES
UNDOES UNDONE UNEASY UNEVEN UNFAIR UNFOLD UNHURT UNIONS UNIQUE UNITED UNITES UNJUST UNKIND UNLESS
UNLIKE UNLOAD UNLOCK UNMADE UNPACK UNPAID UNPLUG UNREAD UNREAL UNRIPE UNROLL UNRULY UNSAFE UNSEEN
UNSURE UNTIDY UNTIED UNTIES UNTOLD UNTRUE UNUSED UNVEIL UNWELL UNWIND UNWISE UNWRAP UNZIPS UPBEAT
UPDATE UPHILL UPLOAD UPROAR UPSETS UPSIDE UPWARD URGENT URGING USABLE USEFUL USHERS UTTERS VACANT
VACUUM VALLEY VALUED VALUES VALVES VANDAL VANISH VANITY VAPORS VAPOUR VARIED VARIES VASTLY VAULTS
VEERED VEGANS VEGGIE VEILED VELVET VENUES VERBAL VERGES VERSES VESSEL VICARS VICTIM VIDEOS VIEWED
VIEWER VIKING VILLAS VIOLAS VIOLET VIOLIN VIPERS VISION VISITS VISORS VISUAL VIXENS VOCALS VOICED
VOICES VOLLEY VOLUME VOMITS VOTING VOWELS VOWING VOYAGE WADDLE WADING WAFERS WAFFLE WAFTED WAGERS
WAGGED WAGONS WAILED WAISTS WAITED WAITER WAKING WALKED WALKER WALLED WALLET WALLOP WALLOW WALNUT
WALRUS WANDER WANTED WARDEN WARMED WARMER WARMLY WARMTH WARNED WARPED WARREN WASHED WASHER WASHES
WASTED WASTES WATERS WATERY WAVING WAXING WEAKEN WEAKER WEAKLY WEALTH WEAPON WEASEL WEAVED WEAVER
WEAVES WEBBED WEBCAM WEDGED WEDGES WEEDED WEEKLY WEIGHS WEIGHT WEIRDO WELDED WELLIE WETTED WETTER
WHACKS WHALER WHALES WHEELS WHEEZE WHIFFS WHILST WHINED WHINES WHINGE WHIRLS WHISKS WHISKY WHITER
WHITES WHOOPS WHOOSH WICKED WICKET WIDELY WIDENS WIDEST WIDOWS WIDTHS WIELDS WIGGLE WIGGLY WIGWAM
WILDER WILDLY WILLED WILLOW WILTED WINCED WINCES WINDOW WINGED WINGER WINKED WINNER WINTER WINTRY
WIPING WIRING WISDOM WISELY WISEST WISHED WISHES WITHER WITHIN WIZARD WOBBLE WOBBLY WOLVES WOMBAT
WONDER WOODED WOODEN WOOFED WOOLEN WOOLLY WORDED WORKED WORKER WORLDS WORSEN WORTHY WOUNDS WREATH
WRECKS WRENCH WRINGS WRISTS WRITER WRITES WRONGS YACHTS YANKED YAPPED YAWNED YEARLY YEASTS YELLED
YELLOW YELPED YIELDS YIPPEE YODELS YOGURT YOUTHS ZAPPED ZEBRAS ZEROES ZIGZAG ZIPPED ZIPPER ZODIAC
ZOMBIE ZOOMED

ABANDON ABIDING ABILITY ABOLISH ABSEILS ABSENCE ABSORBS ABUSING ACCENTS ACCEPTS ACCOUNT ACCUSED
ACCUSES ACHIEVE ACROBAT ACRYLIC ACTIONS ACTRESS ADAPTED ADDICTS ADDRESS ADJUSTS ADMIRAL ADMIRED
ADMIRES ADOPTED ADORING ADVANCE ADVERBS ADVERTS ADVISED ADVISES AERIALS AFFAIRS AFFECTS AFFORDS
AGAINST AGILITY AGROUND AIMLESS AIRBAGS AIRBEDS AIRLINE AIRPORT AIRSHIP ALARMED ALCOHOL ALERTED
ALGEBRA ALLERGY ALLOWED ALMONDS ALPACAS ALREADY ALRIGHT ALTERED AMATEUR AMAZING AMBLING AMENDED
AMNESIA AMONGST AMOUNTS AMUSING ANAGRAM ANALYSE ANALYZE ANCHORS ANCIENT ANGERED ANGLERS ANGLING
ANGRIER ANGRILY ANIMALS ANIMATE ANISEED ANNOYED ANNUALS ANORAKS ANOTHER ANSWERS ANTENNA ANTHEMS
ANTHILL ANTIQUE ANTLERS ANTONYM ANXIETY ANXIOUS ANYBODY ANYMORE ANYTIME ANYWAYS APOLOGY APPEALS
APPEARS APPLAUD APPLIED APPLIES APPOINT APPROVE APRICOT AQUATIC ARCADES ARCHERS ARCHERY ARCHING
ARCHWAY ARGUING ARISING ARMBAND ARMORED ARMOURS ARMPITS ARRANGE ARRESTS ARRIVAL ARRIVED ARRIVES
ARTICLE ARTISTS ARTWORK ASCENDS ASCENTS ASHAMED ASHTRAY ASPECTS ASPIRED ASPIRES ASPIRIN ASSAULT
ASSERTS ASSIGNS ASSISTS ASSUMED ASSUMES ASSURED ASSURES ATHLETE ATLASES ATTACKS ATTAINS ATTEMPT
ATTENDS ATTRACT AUCTION AUNTIES AUTHORS AUTUMNS AVATARS AVENGED AVENGER AVENGES AVENUES AVERAGE
AVOCADO AVOIDED AWAITED AWAKENS AWARDED AWESOME AWFULLY AWKWARD AWNINGS AXOLOTL BABBLED BABBLES
BABOONS BABYISH BABYSAT BABYSIT BACKING BACKUPS BADDIES BADGERS BAFFLED BAFFLES BAGGAGE BAGGING
BAGPIPE BAILING BALANCE BALCONY BALDING BALLADS BALLBOY BALLETS BALLOON BALLOTS BAMBOOS BANANAS
BANDAGE BANDANA BANDITS BANGERS BANGING BANGLES BANKERS BANKING BANNERS BANNING BANQUET BAPTISE
BAPTISM BAPTIZE BARBERS BARCODE BARGAIN BARGING BARKING BARRELS BARRING BARROWS BASHFUL BASHING
BASKETS BASKING BATCHES BATHING BATHMAT BATHTUB BATSMAN BATSMEN BATTERS BATTERY BATTING BATTLED
BATTLES BAUBLES BAWLING BAZOOKA BEACHED BEACHES BEACONS BEADING BEAGLES BEAKERS BEAMING BEANBAG
BEANIES BEARDED BEARING BEASTLY BEATING BEAVERS BECAUSE BECKONS BECOMES BEDDING BEDROOM BEDSIDE
BEDTIME BEECHES BEEHIVE BEEPING BEETLES BEGGARS BEGGING BEHAVED BEHAVES BELCHED BELCHES BELIEFS
BELIEVE BELLIES BELLOWS BELONGS BELOVED BELTING BENCHES BENDING BENEATH BENEFIT BERRIES BESIDES
BETRAYS BETTING BETWEEN BEWARED BEWARES BEWITCH BICKERS BICYCLE BIDDING BIGGEST BIKINIS BILLION
BINDING BINNING BIOLOGY BIRCHES BISCUIT BISHOPS BIZARRE BLABBED BLADDER BLAMING BLANKET BLANKLY
BLARING BLASTED BLAZERS BLAZING BLEATED BLEEPED BLENDED BLENDER BLESSED BLESSES BLINDED BLINDLY
BLINKED BLISTER BLOATED BLOCKED BLOGGED BLOGGER BLONDES BLOOMED BLOSSOM BLOTCHY BLOTTED BLOUSES
BLOWING BLUBBER BLUFFED BLUNDER BLUNTER BLUNTLY BLURRED BLURTED BLUSHED BLUSHES BOARDED BOASTED
BOATING BOBBING BOBBLES BOILERS BOILING BOLDEST BOLLARD BOLTING BOMBERS BOMBING BONDING BONFIRE
BONKERS BONNETS BONUSES BOOKING BOOKLET BOOMING BOOSTED BOOSTER BOOTING BORDERS BOREDOM BORROWS
BOSSIER BOSSING BOTHERS BOTTLED BOTTLES BOTTOMS BOULDER BOUNCED BOUNCER BOUNCES BOUNDED BOUQUET
BOWLERS BOWLING BRACING BRACKET BRAGGED BRAIDED BRAKING BRAMBLE BRANDED BRASSES BRAVELY BRAVERY
BRAVEST BRAVING BREADTH BREASTS BREATHE BREATHS BREEZES BREWING BRIBING BRIDGES BRIEFLY BRISKLY
BRISTLE BRITTLE BROADER BRONZES BROTHER BROUGHT BROWNIE BROWSED BROWSER BROWSES BRUISED BRUISES
BRUSHED BRUSHES BUBBLED BUBBLES BUCKETS BUCKLED BUCKLES BUDDIES BUDDING BUDGETS BUDGIES BUDGING
BUFFALO BUFFETS BUGGIES BUGGING BUILDER BULGING BULLDOG BULLETS BULLIED BULLIES BUMPERS BUMPIER
BUMPING BUNCHED BUNCHES BUNDLED BUNDLES BUNGEES BUNKERS BUNNIES BUNTING BURDENS BURGERS BURGLAR
BURGLED BURGLES BURIALS BURNING BURPING BURRITO BURROWS BURYING BUSIEST BUSTING BUSTLED BUSTLES
BUTCHER BUTLERS BUTTERS BUTTERY BUTTING BUTTONS BUZZARD BUZZERS BUZZING CABBAGE CABINET CACKLED
CACKLES CALCIUM CALLING CALMEST CALMING CALORIE CAMERAS CAMPERS CAMPING CANCELS CANCERS CANDIES
CANDLES CANNONS CANTEEN CANYONS CAPABLE CAPITAL CAPPING CAPSIZE CAPSULE CAPTAIN CAPTION CAPTIVE
CAPTURE CARAMEL CARAVAN CAREERS CAREFUL CARGOES CARPETS CARRIED CARRIER CARRIES CARROTS CARSICK
CARTING CARTONS CARTOON CARVING CASHEWS CASHIER CASHING CASINOS CASTING CASTLES CATCHER CATCHES
CATERED CATFISH CATWALK CAUSING CAUTION CAVEMAN CAVEMEN CAVERNS CEASING CEILING CELLARS CEMENTS
CENTAUR CENTERS CENTRAL CENTRES CENTURY CEREALS CERTAIN CHAINED CHAIRED CHALETS CHALKED CHAMBER
CHANCED CHANCES CHANGED CHANGES CHANNEL CHANTED CHAOTIC CHAPELS CHAPPED CHAPTER CHARADE CHARGED
CHARGER CHARGES CHARIOT CHARITY CHARMED CHARTED CHASING CHATTED CHATTER CHEAPER CHEAPLY CHEATED
CHEATER CHECKED CHECKUP CHEDDAR CHEERED CHEESES CHEETAH CHEMIST CHERUBS CHESSES CHEWIER CHEWING
CHICKEN CHILLED CHIMING CHIMNEY CHIPPED CHIRPED CHISELS CHOICES CHOKING CHOMPED CHOOSES CHOPPED
CHOPPER CHUCKED CHUCKLE CHUGGED CHUTNEY CINEMAS CIRCLED CIRCLES CIRCUIT CITIZEN CLAIMED CLAMBER
CLAMPED CLANGED CLANKED CLAPPED CLASHED CLASHES CLASPED CLASSED CLASSES CLASSIC CLATTER CLAUSES
CLAWING CLEANED CLEANER CLEANLY CLEARED CLEARER CLEARLY CLICKED CLIENTS CLIMATE CLIMBED CLIMBER
CLINICS CLIPPED CLOCKED CLOGGED CLONING CLOSEST CLOSETS CLOSING CLOSURE CLOTHED CLOUDED CLOVERS
CLOWNED CLUCKED CLUNKED CLUSTER CLUTTER COACHED COACHES COASTAL COASTER COATING COAXING COCKPIT
COCONUT COCOONS COFFEES COILING COLDEST COLLARS COLLECT COLLEGE COLLIDE COLONEL COLORED COLOURS
COMBATS COMBINE COMBING COMFORT COMICAL COMMAND COMMENT COMPACT COMPANY COMPARE COMPASS COMPETE
COMPLEX COMPOSE COMPOST CONCEAL CONCEPT CONCERN CONCERT CONFESS CONFIRM CONFUSE CONJURE CONKERS
CONNECT CONQUER CONSENT CONSIST CONSOLE CONSUME CONTACT CONTAIN CONTENT CONTEST CONTEXT CONTROL
CONVERT CONVICT COOKERS COOKIES COOKING COOLERS COOLING COPYCAT COPYING CORNERS CORPSES CORRECT
COSIEST COSTING COSTUME COTTAGE COTTONS COUCHES COUGHED COUNCIL COUNTED COUNTER COUNTRY COUPLES
COUPONS COURAGE COURSES COUSINS COVERED COWARDS COWBOYS COWERED COWGIRL COYOTES CRACKED CRACKER
CRACKLE CRADLED CRADLES CRAFTED CRAMMED CRAMPED CRANING CRASHED CRASHES CRATERS CRAVING CRAWLED
CRAYONS CRAZIER CRAZILY CREAKED CREASED CREASES CREATED CREATES CREATOR CREDITS CREEPER CRICKET
CRIMSON CRINGED CRINGES CRISPER CROAKED CROCHET CROOKED CROPPED CROQUET CROSSED CROSSES CROSSLY
CROWBAR CROWDED CROWING CROWNED CRUELLY CRUELTY CRUISED CRUISES CRUMBLE CRUMBLY CRUMPET CRUMPLE
CRUNCHY CRUSHED CRUSHES CRYBABY CRYSTAL CUBICLE CUBOIDS CUCKOOS CUDDLED CUDDLES CULPRIT CULTURE
CUNNING CUPCAKE CUPPING CURFEWS CURIOUS CURLIER CURLING CURRANT CURRENT CURRIES CURSING CURSORS
CURTAIN CURVING CUSHION CUSTARD CUSTOMS CUTLASS CUTLERY CUTTERS CUTTING CYBORGS CYCLING CYCLIST
CYCLONE CYCLOPS CYMBALS DABBING DADDIES DAFTEST DAGGERS DAIRIES DAISIES DAMAGED DAMAGES DAMPENS
DAMSELS DANCERS DANCING DANGERS DANGLED DANGLES DARKENS DARKEST DARLING DARTING DASHING DAWDLED
DAWDLES DAWNING DAYTIME DAZZLED DAZZLES DEAFENS DEALERS DEALING DEAREST DEBATED DEBATES DECADES
DECAYED DECEIVE DECIDED DECIDES DECIMAL DECKING DECLARE DECLINE DECODED DECODES DEEPENS DEEPEST
DEFEATS DEFENCE DEFENDS DEFENSE DEFIANT DEFINED DEFINES DEFLATE DEFLECT DEFROST DEFUSED DEFUSES
DEFYING DEGREES DELAYED DELETED DELETES DELIGHT DELIVER DEMANDS DENIALS DENSEST DENTING DENTIST
DENYING DEPARTS DEPENDS DEPOSIT DEPRESS DERAILS DERIVED DERIVES DESCEND DESCENT DESERTS DESERVE
DESIGNS DESIRED DESIRES DESKTOP DESPAIR DESPISE DESPITE DESSERT DESTINY DESTROY DETAILS DETAINS
DETECTS DETESTS DETOURS DEVELOP DEVICES DEVIOUS DEVISED DEVISES DEVOTED DEVOTES DEVOURS DIAGRAM
DIALECT DIALING DIAMOND DIAPERS DIARIES DICTATE DIESELS DIETING DIFFERS DIGESTS DIGGERS DIGGING
DILATED DILATES DILEMMA DILUTED DILUTES DIMMING DIMPLES DINGOES DINNERS DIPPING DIRTIED DIRTIER
DISABLE DISARMS DISCARD DISCUSS DISEASE DISGUST DISHING DISLIKE DISMISS DISOBEY DISPLAY DISPOSE
DISRUPT DISTANT DISTURB DITCHED DITCHES DIVERTS DIVIDED DIVIDES DIVORCE DIZZIER DOCKING DOCTORS
DODGEMS DODGING DOGGIES DOLLARS DOLLOPS DOLPHIN DONATED DONATES DONKEYS DONNING DOODLED DOODLES
DOOMING DOORMAT DOORWAY DORMICE DOTTING DOUBLED DOUBLES DOUBTED DRAFTED DRAGGED DRAGONS DRAINED
DRAPING DRASTIC DRAUGHT DRAWERS DRAWING DREADED DREAMED DREAMER DRESSED DRESSER DRESSES DRIBBLE
DRIFTED DRILLED DRIPPED DRIVERS DRIVING DRIZZLE DRONING DROOLED DROOPED DROPLET DROPPED DROUGHT
DROWNED DRUMMED DRUMMER DUCHESS DUCKING DULLEST DUMBEST DUMMIES DUMPING DUNGEON DUNKING DUSTBIN
DUSTERS DUSTIER DUSTING DUSTPAN DWARVES DYNASTY EAGERLY EARACHE EARBUDS EARDRUM EARLIER EARLOBE
EARMUFF EARNEST EARNING EARPLUG EARRING EARWIGS EASIEST EASTERN ECHOING ECLAIRS ECLIPSE ECONOMY
EDITING EDITION EDITORS EDUCATE EFFECTS EFFORTS EGGCUPS EIGHTHS EJECTED ELASTIC ELBOWED ELDERLY
ELECTED ELEGANT ELEMENT ELEVENS EMAILED EMBLEMS EMERALD EMERGED EMERGES EMOTION EMPEROR EMPIRES
EMPRESS EMPTIED EMPTIES ENABLED ENABLES ENCLOSE ENDINGS ENDLESS ENDURED ENDURES ENEMIES ENGAGED
ENGAGES ENGINES ENGRAVE ENJOYED ENLARGE ENQUIRE ENRAGED ENSURED ENSURES ENTERED ENTRIES ENVIOUS
ENVYING EPISODE EQUALED EQUALLY EQUATOR ERASERS ERASING ERODING ERRANDS ERUPTED ESCAPED ESCAPES
ESTATES ETERNAL EVADING EVENING EVICTED EVOLVED EVOLVES EXACTLY EXAMINE EXAMPLE EXCEEDS EXCITED
EXCITES EXCLAIM EXCLUDE EXCUSED EXCUSES EXECUTE EXHALED EXHALES EXHAUST EXHIBIT EXISTED EXITING
EXPANDS EXPECTS EXPERTS EXPIRED EXPIRES EXPLAIN EXPLODE EXPLORE EXPORTS EXPOSED EXPOSES EXPRESS
EXTENDS EXTINCT EXTRACT EXTREME EYEBALL EYEBROW EYELASH EYELIDS FABLING FABRICS FACTORS FACTORY
FAILING FAILURE FAINTED FAINTLY FAIREST FAIRIES FALCONS FALLING FAMINES FANCIED FANCIER FANCIES
FANFARE FANNING FANTASY FARMERS FARMING FARTHER FASHION FASTENS FASTEST FASTING FATHERS FATTENS
FATTEST FAVOURS FEARFUL FEARING FEASTED FEATHER FEATURE FEEDING FEELERS FEELING FELLOWS FEMALES
FENCING FENDING FERRETS FERRIED FERRIES FERTILE FESTERS FESTIVE FETCHED FETCHES FIBBING FICTION
FIDDLED FIDDLES FIDGETS FIDGETY FIELDED FIERCER FIFTEEN FIFTIES FIGHTER FIGURED FIGURES FILLETS
FILLING FILMING FILTERS FINALES FINALLY FINANCE FINCHES FINDERS FINDING FINGERS FIREARM FIREFLY
FIREMAN FIREMEN FIRMEST FIRSTLY FISHING FITNESS FITTEST FITTING FIXTURE FIZZIER FIZZING FIZZLED
FIZZLES FLAGGED FLAKING FLAMING FLANNEL FLAPPED FLARING FLASHED FLASHES FLATTEN FLATTER FLAVORS
FLAVOUR FLAWING FLEECES FLEEING FLEXING FLICKED FLICKER FLIGHTS FLIPPED FLIPPER FLIRTED FLOATED
FLOODED FLOPPED FLORIST FLOSSED FLOSSES FLOWERS FLOWERY FLOWING FLUFFED FLUSHED FLUSHES FLUSTER
FLUTTER FOAMING FOCUSED FOCUSES FOGGIER FOILING FOLDERS FOLDING FOLLOWS FOOLING FOOLISH FOOTAGE
FOOTING FOOTMAN FORCING FOREIGN FORESTS FOREVER FORGAVE FORGETS FORGING FORGIVE FORMATS FORMING
FORMULA FORTIES FORTUNE FORWARD FOSSILS FOSTERS FOULING FOUNDED FOUNDER FOURTHS FRAGILE FRAMING
FRANKLY FRANTIC FREAKED FRECKLE FREEDOM FREEING FREEZER FREEZES FRESHER FRESHLY FRETTED FRIDGES
FRIENDS FRIGHTS FRINGED FRINGES FROSTED FROTHED FROWNED FUELLED FULFILS FULLEST FUMBLED FUMBLES
FUNDING FUNERAL FUNFAIR FUNNELS FUNNIER FURIOUS FURNACE FURTHER FUSSIER FUSSING FUTURES GADGETS
GAGGING GAINING GALLERY GALLONS GALLOPS GAMBLED GAMBLES GANDERS GANGING GARAGES GARBAGE GARDENS
GARGLED GARGLES GARLICS GARMENT GARTERS GASKETS GASPING GATEAUS GATEWAY GATHERS GEARING GECKOES
GENDERS GENERAL GENTLER GENUINE GEOLOGY GERBILS GESTURE GETAWAY GETTING GHASTLY GHERKIN GHOSTLY
GIFTING GIGGLED GIGGLES GINGERS GIRAFFE GLACIER GLANCED GLANCES GLARING GLASSES GLAZING GLEAMED
GLIDING GLIMMER GLIMPSE GLINTED GLISTEN GLITTER GLOATED GLOVING GLOWING GNAWING GOALIES GOBBLED
GOBBLES GOBLETS GOBLINS GODDESS GOGGLES GOLFERS GOLFING GOODBYE GOODIES GOOGLED GOOGLES GORILLA
GOSSIPS GOVERNS GRABBED GRACING GRADING GRADUAL GRAMMAR GRANDMA GRANDPA GRANITE GRANOLA GRANTED
GRAPHIC GRASPED GRASSES GRATING GRAVELS GRAVIES GRAVITY GRAZING GREASED GREASES GREATER GREATLY
GREENER GREETED GREMLIN GRENADE GREYISH GRIEVED GRIEVES GRILLED GRIMACE GRINNED GRIPPED GRITTED
GRIZZLY GROANED GROCERS GROCERY GROOMED GROOVES GROPING GROUCHY GROUNDS GROUPED GROWING GROWLED
GROWNUP GRUDGES GRUMBLE GRUNTED GUARDED GUESSED GUESSES GUIDING GUITARS GULPING GUNFIRE GUNSHOT
GURGLED GURGLES GUSHING GUTTERS GUTTING GUZZLED GUZZLES GYMNAST HABITAT HACKERS HACKING HADDOCK
HAILING HAIRCUT HAIRDOS HAIRIER HAIRPIN HALFWAY HALLWAY HALTING HALVING HAMLETS HAMMERS HAMMOCK
HAMPERS HAMSTER HANDBAG HANDFUL HANDIER HANDING HANDLED HANDLES HANGARS HANGERS HANGING HANGMAN
HANKIES HAPPENS HAPPIER HAPPILY HARBORS HARBOUR HARDENS HARDEST HARMFUL HARMING HARMONY HARNESS
HARPOON HARSHER HARSHLY HARVEST HASHTAG HASSLED HASSLES HASTENS HASTILY HATCHED HATCHES HATCHET
HATEFUL HATREDS HAULING HAUNTED HAZARDS HEADERS HEADING HEADSET HEALERS HEALING HEALTHS HEALTHY
HEAPING HEARING HEARSES HEARTED HEATERS HEATHER HEATING HEAVENS HEAVIER HEAVILY HEAVING HEELING
HEIGHTS HELMETS HELPERS HELPFUL HELPING HERDING HERMITS HEROINE HERSELF HEXAGON HICCUPS HIDEOUS
HIDEOUT HIGHEST HIGHWAY HIJACKS HILLTOP HIMSELF HINDERS HINGING HINTING HIPPIES HISSING HISTORY
HITCHED HITCHES HITTING HOARDED HOBBIES HOBBLED HOBBLES HOGGING HOISTED HOLDERS HOLDING HOLIDAY
HOLLOWS HONESTY HONKING HONORED HONOURS HOODIES HOODING HOOKING HOOTING HOOVERS HOPEFUL HOPPING
HORIZON HORNETS HORNING HORRIFY HORRORS HOSTAGE HOSTELS HOSTILE HOSTING HOTTEST HOUSING HOVERED
HOWEVER HOWLING HUDDLED HUDDLES HUFFING HUGGING HUMMING HUNCHED HUNCHES HUNDRED HUNGERS HUNTERS
HUNTING HURDLED HURDLES HURLING HURRIED HURRIES HURTFUL HURTING HURTLED HURTLES HUSBAND HUSHING
HUSKIES HUSTLED HUSTLES HUTCHES HYGIENE HYPHENS ICEBERG ICICLES IDEALLY IDIOTIC IGNITED IGNITES
IGNORED IGNORES IGUANAS ILLEGAL ILLNESS IMAGINE IMITATE IMMENSE IMPACTS IMPLIED IMPLIES IMPORTS
IMPRESS IMPROVE INBOXES INCHING INCLUDE INCOMES INDEXES INDOORS INFANTS INFECTS INFESTS INFLATE
INFORMS INHALED INHALES INHERIT INITIAL INJURED INJURES INMATES INNINGS INSECTS INSERTS INSIDES
INSISTS INSPECT INSPIRE INSTALL INSTANT INSTEAD INSULTS INTENDS INTENSE INTRUDE INVADED INVADES
INVALID INVENTS INVESTS INVITED INVITES INVOLVE INWARDS IRONING ISLANDS ISOLATE ISSUING ITALICS
ITCHIER ITCHING JABBING JACKALS JACKETS JACKPOT JAGUARS JAILING JAMMING JANGLED JANGLES JANITOR
JARRING JAVELIN JEALOUS JEERING JELLIES JERKING JERSEYS JESTERS JETTIES JEWELRY JIGGLED JIGGLES
JIGSAWS JINGLED JINGLES JINXING JITTERY JOCKEYS JOGGERS JOGGING JOINING JOINTED JOLTING JOSTLED
JOSTLES JOTTING JOURNAL JOURNEY JOUSTED JUBILEE JUDGING JUGGLED JUGGLER JUGGLES JUICIER JUMBLED
JUMBLES JUMPERS JUMPING JUNGLES JUNIORS JUSTICE JUSTIFY JUTTING KARAOKE KEENEST KEEPERS KEEPING
KENNELS KERNELS KESTREL KETCHUP KETTLES KEYHOLE KEYPADS KEYRING KEYWORD KICKING KICKOFF KIDDING
KIDNAPS KIDNEYS KILLERS KILLING KINDEST KINGDOM KIPPERS KISSING KITCHEN KITTENS KITTIES KNEADED
KNEECAP KNEELED KNIGHTS KNITTED KNOBBLY KNOCKED KNOTTED KNOWING KNUCKLE LABELED LABOURS LACKING
LADDERS LADYBUG LAGGING LAGOONS LANDING LANTERN LAPPING LAPTOPS LARDERS LARGELY LARGEST LASAGNE
LASHING LASSOED LASTING LATCHED LATCHES LAUGHED LAUNDRY LAWYERS LAYOUTS LAZIEST LEADERS LEADING
LEAFLET LEAGUES LEAKING LEANING LEAPING LEARNED LEARNER LEASHES LEASING LEATHER LEAVING LECTURE
LEECHES LEGENDS LEISURE LENDING LENGTHS LENGTHY LENTILS LEOPARD LEOTARD LESSONS LETTERS LETTING
LETTUCE LEVELED LIBERTY LIBRARY LICENCE LICENSE LICKING LIFTING LIGHTED LIGHTEN LIGHTER LIGHTLY
LIKABLE LIMITED LIMPETS LIMPING LINGERS LININGS LINKING LIONESS LIQUIDS LISTENS LISTING LITERAL
LITTERS LIZARDS LOADING LOANING LOATHED LOATHES LOBBIES LOBBING LOBSTER LOCALLY LOCATED LOCATES
LOCKERS LOCKETS LOCKING LOCUSTS LODGERS LODGING LOGGING LOGICAL LOLLIES LONGEST LONGING LOOKING
LOOKOUT LOOMING LOOPING LOOSELY LOOSENS LOOSEST LOOTING LORRIES LOTIONS LOTTERY LOUDEST LOUNGED
LOUNGES LOVABLE LOWERED LOYALLY LOYALTY LUCKIER LUCKILY LUGGAGE LUGGING LULLABY LUMPIER LUNATIC
LUNCHES LUNGING LURCHED LURCHES LURKING MACHINE MADDEST MADNESS MAGENTA MAGGOTS MAGICAL MAGNETS
MAGNIFY MAGPIES MAIDENS MAILBOX MAILING MAJESTY MALLETS MAMMALS MAMMOTH MANAGED MANAGER MANAGES
MANGOES MANHOLE MANIACS MANKIND MANNERS MANNING MANSION MANUALS MAPPING MARBLES MARCHED MARCHES
MARGINS MARINES MARKERS MARKETS MARKING MARRIED MARRIES MARSHES MARTIAN MARVELS MASCARA MASCOTS
MASHING MASKING MASSAGE MASSIVE MASTERS MATCHED MATCHES MATTERS MATURED MATURES MAXIMUM MEADOWS
MEANEST MEANIES MEANING MEASLES MEASURE MEDDLED MEDDLES MEDICAL MEDIUMS MEERKAT MEETING MELTING
MEMBERS MENACED MENACES MENDING MENTION MEOWING MERCIES MERCURY MERGING MERMAID MERRIER MERRILY
MESSAGE MESSIER MESSING METEORS METHODS MICROBE MIDWEEK MIDWIFE MILDEST MILEAGE MILKING MILLION
MINCING MINDING MINERAL MINGLED MINGLES MINIBUS MINIMUM MINIONS MINUSES MINUTES MIRACLE MIRRORS
MISHAPS MISLEAD MISREAD MISSILE MISSING MISSION MISTAKE MISTOOK MITTENS MIXTURE MOANING MOBILES
MOCKING MOLDING MOMENTS MOMMIES MONARCH MONGREL MONITOR MONKEYS MONSOON MONSTER MONTHLY MOONLIT
MOORING MOPPING MORNING MORTALS MOSAICS MOSQUES MOTHERS MOTIONS MOTIVES MOTTOES MOULDED MOUNTED
MOURNED MOUSSES MOUTHED MUCKING MUDDIER MUDDLED MUDDLES MUFFINS MUFFLED MUFFLES MUGGING MUMBLED
MUMBLES MUMMIES MUNCHED MUNCHES MURDERS MURMURS MUSCLED MUSCLES MUSEUMS MUSICAL MUSSELS MUSTARD
MUTANTS MUTATED MUTATES MUTTERS MUZZLES MYSTERY NABBING NAGGING NAILING NANNIES NAPKINS NAPPIES
NAPPING NARRATE NARWHAL NASTIER NASTILY NATIONS NATIVES NATURAL NATURES NAUGHTY NEAREST NEARING
NEATEST NECTARS NEEDING NEEDLES NEGLECT NEIGHED NEITHER NEPHEWS NERVOUS NESTING NESTLED NESTLES
NETBALL NETTING NETTLES NEUTRAL NEWBORN NIBBLED NIBBLES NICKELS NICKING NIGHTIE NIGHTLY NIPPING
NODDING NOISIER NOISILY NONSTOP NOODLES NOSTRIL NOTCHES NOTEPAD NOTHING NOTICED NOTICES NOUGHTS
NOVELTY NOVICES NOWHERE NOZZLES NUCLEAR NUDGING NUGGETS NUMBERS NUMERAL NURSERY NURSING NUZZLED
NUZZLES OATMEAL OBEYING OBJECTS OBLONGS OBSERVE OBTAINS OBVIOUS OCTAGON OCTOPUS OFFENCE OFFENDS
OFFERED OFFICER OFFICES OFFLINE OFFSIDE OINKING OMELETS ONESIES ONSTAGE ONWARDS OPENING OPERATE
OPINION OPPOSED OPPOSES OPTIONS ORANGES ORBITED ORCHARD ORCHIDS ORDEALS ORDERED ORDERLY ORGANIC
ORIGAMI ORIGINS ORPHANS OSTRICH OUTBACK OUTCAST OUTCOME OUTDOOR OUTFITS OUTGREW OUTGROW OUTINGS
OUTLAWS OUTLETS OUTLINE OUTPOST OUTPUTS OUTRAGE OUTRUNS OUTSIDE OUTWARD OUTWITS OVERALL OVERARM
OVERDID OVERDUE OVEREAT OVERLAP OYSTERS PACKAGE PACKETS PACKING PADDING PADDLED PADDLES PADDOCK
PADLOCK PAINFUL PAINING PAINTED PAINTER PAIRING PALACES PAMPERS PANCAKE PANICKY PANSIES PANTHER
PANTING PARADED PARADES PARASOL PARCELS PARCHED PARDONS PARENTS PARKING PARROTS PARSLEY PARTIED
PARTIES PARTING PARTNER PASSAGE PASSING PASSIVE PASTELS PASTIES PASTIME PASTING PASTORS PASTURE
PATCHED PATCHES PATHWAY PATIENT PATROLS PATTERN PATTING PAUSING PAYBACK PAYMENT PEACHES PEACOCK
PEAKING PEANUTS PEASANT PEBBLES PECKING PECKISH PEEKING PEELERS PEELING PEEPING PEERING PEGGING
PELICAN PELLETS PELTING PENALTY PENCILS PENGUIN PENNIES PENNING PENSION PENSIVE PEOPLES PEPPERS
PERCENT PERCHED PERCHES PERFECT PERFORM PERFUME PERHAPS PERIODS PERKING PERMITS PERSIST PERSONS
PESTERS PETROLS PETTING PHANTOM PHARAOH PHASING PHOBIAS PHOENIX PHONING PHRASES PHYSICS PIANIST
PICKAXE PICKING PICKLED PICKLES PICKUPS PICNICS PICTURE PIECING PIERCED PIERCES PIGEONS PIGGIES
PIGLETS PIGTAIL PILLARS PILLOWS PILOTED PIMPLES PINBALL PINCHED PINCHES PINGING PINKIES PINKISH
PINNING PIONEER PIRANHA PIRATES PISTOLS PISTONS PITCHED PITCHER PITCHES PITIFUL PITYING PIVOTED
PLACING PLAGUES PLAINER PLAITED PLANETS PLANNED PLANNER PLANTED PLANTER PLAQUES PLASTER PLASTIC
PLATING PLATTER PLAYERS PLAYFUL PLAYING PLAYPEN PLEADED PLEASED PLEASES PLEDGED PLEDGES PLODDED
PLONKED PLOPPED PLOTTED PLOUGHS PLOWING PLUCKED PLUGGED PLUMBER PLUNGED PLUNGES PLURALS POACHED
POACHER POACHES POCKETS PODCAST PODIUMS POINTED POINTER POISING POISONS POLICES POLLUTE POLYGON
POMPOMS PONCHOS PONDERS PONGING POOCHES POODLES POOREST POPCORN POPPIES POPPING POPULAR PORCHES
PORTALS PORTERS PORTION POSHEST POSTAGE POSTBOX POSTERS POSTING POSTMAN POSTMEN POSTURE POTIONS
POTTERS POTTIES POTTING POUCHES POUNCED POUNCES POUNDED POURING POUTING POVERTY POWDERS POWDERY
POWERED PRAISED PRAISES PRANCED PRANCES PRAYERS PRAYING PRECISE PREDICT PREFECT PREFERS PREMIER
PREPARE PRESENT PRESSED PRESSES PRESUME PRETEND PRETZEL PREVENT PREVIEW PREYING PRICING PRICKED
PRICKLE PRICKLY PRIESTS PRIMARY PRINCES PRINTED PRINTER PRISONS PRIVACY PRIVATE PRIZING PROBING
PROBLEM PROCESS PRODDED PRODUCE PRODUCT PROFILE PROFITS PROGRAM PROJECT PROMISE PROMOTE PROMPTS
PRONOUN PROPELS PROPHET PROPOSE PROPPED PROTECT PROTEIN PROTEST PROUDER PROUDLY PROVIDE PROVING
PROVOKE PROWLED PRUNING PUBLISH PUDDING PUDDLES PUFFING PUFFINS PULLEYS PULLING PULSING PUMPING
PUMPKIN PUNCHED PUNCHES PUPPETS PUPPIES PURPLES PURPOSE PURRING PURSUED PURSUES PURSUIT PUSHING
PUTTING PUZZLED PUZZLES PYJAMAS PYRAMID PYTHONS QUACKED QUAKING QUALITY QUARREL QUARTER QUARTET
QUERIED QUERIES QUEUING QUICHES QUICKER QUICKLY QUIETER QUIETLY QUILTED QUIVERS QUIZZED QUIZZES
QUOTING RABBITS RACCOON RACKETS RACKING RACQUET RADIANT RAFFLES RAFTERS RAFTING RAIDERS RAIDING
RAILING RAILWAY RAINBOW RAINING RAISING RAISINS RALLIED RALLIES RAMBLED RAMBLES RAMMING RAMPAGE
RANCHES RANGERS RANGING RANKING RANSOMS RANTING RAPIDLY RAPPERS RAPPING RAPTORS RASCALS RATINGS
RATIONS RATTLED RATTLES RAVINES REACHED REACHES REACTED READERS READILY READING REALISE REALITY
REALIZE REAPING REARING REASONS REBOOTS REBOUND REBUILD REBUILT RECALLS RECEIPT RECEIVE RECIPES
RECITED RECITES RECKONS RECORDS RECOVER RECRUIT RECYCLE REDDEST REDDISH REDHEAD REDOING REDUCED
REDUCES REEKING REELING REFEREE REFILLS REFINED REFINES REFLECT REFORMS REFRESH REFUELS REFUGEE
REFUNDS REFUSAL REFUSED REFUSES REGAINS REGARDS REGIONS REGRETS REGULAR REIGNED REJECTS REJOICE
REJOINS RELATED RELATES RELAXED RELAXES RELEASE RELIEFS RELIEVE RELOADS RELYING REMAINS REMAKES
REMARKS REMATCH REMINDS REMIXED REMIXES REMOTES REMOVAL REMOVED REMOVES RENAMED RENAMES RENEWED
RENTALS RENTING REPAINT REPAIRS REPEALS REPEATS REPLACE REPLAYS REPLICA REPLIED REPLIES REPORTS
REPTILE REQUEST REQUIRE REREADS RESCUED RESCUER RESCUES RESENTS RESERVE RESIGNS RESISTS RESOLVE
RESORTS RESPECT RESPOND RESTART RESTFUL RESTING RESTORE RESULTS RESUMED RESUMES RETAILS RETAINS
RETELLS RETIRED RETIRES RETREAT RETRIED RETRIES RETURNS REUNION REUNITE REUSING REVEALS REVENGE
REVERSE REVIEWS REVISED REVISES REVIVED REVIVES REVOLTS REVOLVE REVVING REWARDS REWINDS REWOUND
REWRITE REWROTE RHOMBUS RHUBARB RHYMING RHYTHMS RIBBONS RIBCAGE RICHEST RICKETY RIDDING RIDDLED
RIDDLES RIFLING RIGGING RINGING RINSING RIOTING RIPENED RIPPING RIPPLED RIPPLES RISKIER RISKING
RISOTTO RITUALS ROAMING ROARING ROASTED ROBBERS ROBBERY ROBBING ROBOTIC ROCKERS ROCKETS ROCKING
RODENTS ROLLERS ROLLING ROMANCE ROOFTOP ROOKIES ROOSTER ROOTING ROSETTE ROTATED ROTATES ROTTING
ROUGHLY ROUNDED ROUNDER ROUTINE ROWBOAT ROYALTY RUBBERS RUBBERY RUBBING RUBBISH RUDDERS RUFFLED
RUFFLES RUINING RUMBLED RUMBLES RUMMAGE RUMOURS RUNAWAY RUNNERS RUNNING RUNWAYS RUSHING RUSTIER
RUSTING RUSTLED RUSTLES SACHETS SACKING SADDENS SADDEST SADDLED SADDLES SADNESS SAFARIS SAGGING
SAILING SAILORS SALMONS SALTIER SALTING SALUTED SALUTES SAMOSAS SAMPLED SAMPLES SAMURAI SANDALS
SANDBOX SANDING SANDPIT SAPLING SARDINE SATCHEL SATISFY SATSUMA SAUCERS SAUSAGE SAVANNA SAVINGS
SAVOURY SAWDUST SAYINGS SCALDED SCALING SCALLOP SCAMMED SCAMPER SCANDAL SCANNED SCANNER SCARIER
SCARING SCARLET SCARVES SCATTER SCENERY SCENTED SCHEMED SCHEMES SCHOLAR SCHOOLS SCIENCE SCOFFED
SCOLDED SCOOPED SCOOTED SCOOTER SCORING SCOURED SCOUTED SCOWLED SCRAPED SCRAPER SCRAPES SCRATCH
SCRAWLS SCRAWNY SCREAMS SCREECH SCREENS SCREWED SCRIPTS SCROLLS SCRUFFY SCRUNCH SCUFFED SCULPTS
SCUTTLE SEABEDS SEABIRD SEAFOOD SEAGULL SEALING SEASICK SEASIDE SEASONS SEATING SEAWEED SECONDS
SECRECY SECRETS SECTION SECURED SECURES SEEKING SEEMING SEEPING SEESAWS SEGMENT SEIZING SELECTS
SELFIES SELFISH SELLERS SELLING SENATES SENATOR SENDERS SENDING SENIORS SENSING SENSORS SEQUELS
SEQUINS SERIALS SERIOUS SERMONS SERPENT SERVANT SERVERS SERVICE SERVING SETTEES SETTERS SETTING
SETTLED SETTLER SETTLES SEVENTH SEVENTY SEVERAL SEVERED SHADING SHADOWS SHADOWY SHAKERS SHAKILY
SHAKING SHALLOW SHAMING SHAMPOO SHAPING SHARING SHARPEN SHARPER SHARPLY SHATTER SHAVING SHEARED
SHELLED SHELTER SHELVED SHERBET SHERIFF SHIELDS SHIFTED SHIMMER SHINGLE SHINIER SHINING SHIPPED
SHIVERS SHOCKED SHOEBOX SHOOING SHOOTER SHOPPED SHOPPER SHORTEN SHORTER SHORTLY SHOTGUN SHOUTED
SHOVELS SHOVING SHOWERS SHOWING SHRIEKS SHRIMPS SHRINES SHRINKS SHRIVEL SHUDDER SHUFFLE SHUSHED
SHUSHES SHUTTER SHUTTLE SHYNESS SIEVING SIFTING SIGHING SIGHTED SIGNALS SIGNING SILENCE SILLIER
SILVERS SILVERY SIMILAR SIMILES SIMMERS SIMPLER SINCERE SINGERS SINGING SINKING SINNERS SINNING
SIPPING SISTERS SITCOMS SITTING SIXTEEN SIXTIES SIZZLED SIZZLES SKATERS SKATING SKEWERS SKIDDED
SKILFUL SKILLED SKIMMED SKINNED SKIPPED SKITTLE SKIVING SKYLINE SLAMMED SLANTED SLAPPED SLASHED
SLASHES SLAVING SLAYING SLEDGED SLEDGES SLEEPER SLEEVED SLEEVES SLEIGHS SLENDER SLICING SLIDERS
SLIDING SLIMIER SLIMMER SLIPPED SLIPPER SLITHER SLITTED SLOBBER SLOGANS SLOGGED SLOPING SLOPPED
SLOSHED SLOSHES SLOTTED SLOWEST SLOWING SLUMBER SLUMPED SLURPED SMACKED SMALLER SMARTER SMARTLY
SMASHED SMASHES SMEARED SMELLED SMILEYS SMILING SMIRKED SMOKING SMOTHER SMUDGED SMUDGES SMUGGLE
SNACKED SNAGGED SNAPPED SNARING SNARLED SNEAKED SNEAKER SNEERED SNEEZED SNEEZES SNIFFED SNIFFLE
SNIGGER SNIPERS SNIPPED SNOOKER SNOOPED SNOOZED SNOOZES SNORING SNORKEL SNORTED SNOWING SNOWMAN
SNOWMEN SNUGGLE SOAKING SOARING SOBBING SOCIETY SOCKETS SOFTENS SOFTEST SOILING SOLDIER SOLVING
SOMEDAY SOMEHOW SOMEONE SONNETS SOONEST SOOTHED SOOTHES SORBETS SORCERY SORROWS SORTING SOUNDED
SOURCES SPACING SPAMMED SPANIEL SPANNED SPANNER SPARING SPARKED SPARKLE SPARKLY SPARROW SPAWNED
SPEAKER SPEARED SPECIAL SPECIES SPEEDED SPELLED SPEWING SPHERES SPICING SPIDERS SPIKING SPILLED
SPINACH SPINNER SPIRALS SPIRITS SPITTED SPOILED SPOILER SPONGES SPONSOR SPOOKED SPORTED SPOTTED
SPOUSES SPOUTED SPRAINS SPRAWLS SPRAYED SPREADS SPRINGS SPRINGY SPRINTS SPRITES SPROUTS SPURTED
SQUARED SQUARES SQUAWKS SQUEAKS SQUEAKY SQUEALS SQUEEZE SQUELCH SQUIDGY SQUINTS SQUIRMS SQUIRTS
SQUISHY STABBED STABLES STACKED STADIUM STAFFED STAGGER STAGING STAINED STAKING STALKED STALLED
STAMINA STAMMER STAMPED STANCES STANZAS STAPLED STAPLER STAPLES STARING STARRED STARTED STARTER
STARTLE STARVED STARVES STASHED STASHES STATELY STATING STATION STATUES STAYING STEALTH STEAMED
STEAMER STEEPER STEEPLE STEEPLY STEERED STENCIL STEPDAD STEPMUM STEPPED STEREOS STERILE STEWARD
STEWING STICKER STIFFEN STIFFER STIFFLY STIFLED STIFLES STINGER STIRRED STIRRUP STOCKED STOMACH
STOMPED STOOPED STOPPED STOPPER STORAGE STOREYS STORIES STORING STORMED STOWING STRAINS STRANDS
STRANGE STRAYED STREAKS STREAMS STREETS STRETCH STRIDES STRIKER STRIKES STRINGS STRIPED STRIPES
STRIVES STROKED STROKES STROLLS STROPPY STUBBED STUBBLE STUDENT STUDIED STUDIES STUDIOS STUFFED
STUMBLE STUMPED STUNNED STUTTER STYLING STYLISH SUBJECT SUBMITS SUBURBS SUBWAYS SUCCEED SUCCESS
SUCKING SUCTION SUFFERS SUGARED SUGGEST SUITING SULKING SULTANA SULTANS SUMMARY SUMMERS SUMMING
SUMMITS SUMMONS SUNBEAM SUNBURN SUNDAES SUNDIAL SUNDOWN SUNHATS SUNNIER SUNRISE SUNROOF SUNSETS
SUNTANS SUPPERS SUPPORT SUPPOSE SUPREME SURFACE SURFERS SURFING SURGEON SURGERY SURGING SURNAME
SURVEYS SURVIVE SUSPECT SUSPEND SUSTAIN SWALLOW SWAMPED SWAPPED SWARMED SWATTED SWAYING SWEATED
SWEATER SWEETEN SWEETER SWEETIE SWEETLY SWELLED SWERVED SWERVES SWIFTLY SWIMMER SWIPING SWIRLED
SWISHED SWISHES SWIVELS SWOLLEN SWOOPED SYMBOLS SYMPTOM SYNONYM SYRINGE SYSTEMS TABBIES TABLETS
TACKING TACKLED TACKLES TACTICS TADPOLE TAGGING TAILING TAILORS TAKEOFF TAKEOUT TALENTS TALKERS
TALKING TALLEST TALLIED TALLIES TANGLED TANGLES TANKERS TANNING TANTRUM TAPERED TAPPING TARGETS
TARRING TARTANS TASSELS TASTIER TASTING TATTOOS TAUNTED TAVERNS TEABAGS TEACAKE TEACHER TEACHES
TEACUPS TEAMING TEAPOTS TEARFUL TEARING TEASING TEATIME TEDDIES TEENAGE TELLIES TELLING TEMPERS
TEMPLES TEMPTED TENANTS TENDING TENNERS TENSING TERMING TERRACE TERRIER TERRIFY TERRORS TESTERS
TESTING TEXTILE TEXTING TEXTURE THANKED THAWING THEATER THEATRE THEMING THERAPY THERMAL THERMOS
THICKEN THICKER THICKLY THIEVES THIMBLE THINKER THINNED THINNER THIRDLY THIRSTS THIRSTY THISTLE
THOUGHT THREADS THREATS THRILLS THRIVED THRIVES THROATS THRONES THROUGH THRUSTS THUDDED THUMPED
THUNDER TICKETS TICKING TICKLED TICKLES TIDIEST TIDYING TIGHTEN TIGHTER TIGHTLY TILTING TIMBERS
TIMEOUT TIMIDLY TIMINGS TINFOIL TINGLED TINGLES TINIEST TINKERS TINKLED TINKLES TINSELS TINTING
TIPPING TIPTOED TIPTOES TISSUES TITANIC TITLING TOASTED TOASTER TOBACCO TODDLER TOENAIL TOFFEES
TOILETS TOILING TOMBOYS TONGUES TONIGHT TONSILS TOOLBOX TOOLKIT TOOTHED TOOTING TOPMOST TOPPING
TOPPLED TOPPLES TORCHES TORMENT TORNADO TORPEDO TORTURE TOSSING TOTALLY TOUCANS TOUCHED TOUCHES
TOUGHER TOURING TOURISM TOURIST TOWARDS TOWERED TRACING TRACKED TRACTOR TRADERS TRADING TRAFFIC
TRAGEDY TRAILED TRAILER TRAINED TRAINER TRAITOR TRAMPED TRAMPLE TRANCES TRAPEZE TRAPPED TRASHES
TRAVELS TREACLE TREASON TREATED TREBLED TREBLES TREETOP TREKKED TREMBLE TREMORS TRIBUTE TRICKED
TRICKLE TRIDENT TRIFLES TRIGGER TRILOGY TRIMMED TRIPLED TRIPLES TRIPLET TRIPODS TRIPPED TRIUMPH
TRODDEN TROLLEY TROOPER TROPICS TROTTED TROUBLE TROUGHS TROUSER TROWELS TRUANTS TRUDGED TRUDGES
TRUFFLE TRUMPET TRUSTED TSUNAMI TUCKING TUGBOAT TUGGING TUMBLED TUMBLES TUMMIES TUNNELS TURBANS
TURBINE TURKEYS TURNING TURNIPS TURRETS TURTLES TUTORED TUTTING TUXEDOS TWANGED TWEAKED TWEETED
TWEEZER TWELFTH TWELVES TWIDDLE TWINKLE TWIRLED TWISTED TWISTER TYPHOON TYPICAL TYRANTS UGLIEST
UKULELE UMPIRED UMPIRES UNAIDED UNARMED UNAWARE UNBLOCK UNCLEAR UNCOVER UNDOING UNDRESS UNEATEN
UNEQUAL UNFOLDS UNHAPPY UNHEARD UNICORN UNIFORM UNITING UNKNOWN UNLEASH UNLOADS UNLOCKS UNLUCKY
UNNAMED UNPACKS UNPLUGS UNRAVEL UNROLLS UNSCREW UNSTUCK UNTYING UNUSUAL UNVEILS UNWINDS UNWOUND
UNWRAPS UPDATED UPDATES UPGRADE UPLOADS UPRIGHT UPROARS UPSIDES UPWARDS URGENCY USELESS USUALLY
UTTERED UTTERLY VACCINE VACUUMS VAGUELY VALLEYS VALUING VAMPIRE VANDALS VANILLA VAPOURS VARIETY
VARIOUS VARYING VAULTED VEERING VEGGIES VEHICLE VEILING VELVETS VENTURE VERDICT VERSION VESSELS
VETERAN VIBRANT VIBRATE VICIOUS VICTIMS VICTORY VIDEOED VIEWERS VIEWING VIKINGS VILLAGE VILLAIN
VINEGAR VINTAGE VIOLENT VIOLETS VIOLINS VIRTUAL VIRUSES VISIBLE VISIONS VISITED VISITOR VITAMIN
VOICING VOLCANO VOLLEYS VOLTAGE VOLUMES VOMITED VOUCHER VOYAGED VOYAGES VULTURE WADDLED WADDLES
WAFFLED WAFFLES WAFTING WAGGING WAILING WAITERS WAITING WALKERS WALKING WALKWAY WALLABY WALLETS
WALLING WALLOPS WALLOWS WALNUTS WALTZED WALTZES WANDERS WANTING WARDENS WARMEST WARMING WARNING
WARPING WARRENS WARRIOR WARSHIP WARTHOG WARTIME WASHERS WASHING WASTING WATCHED WATCHES WATERED
WEAKENS WEAKEST WEALTHY WEAPONS WEARING WEASELS WEATHER WEAVERS WEAVING WEBCAMS WEBPAGE WEBSITE
WEDDING WEDGING WEEDING WEEKDAY WEEKEND WEEPING WEIGHED WEIGHTS WEIRDER WEIRDLY WEIRDOS WELCOME
WELDING WELFARE WELLIES WESTERN WETLAND WETSUIT WETTEST WETTING WHACKED WHALERS WHEELED WHEELIE
WHEEZED WHEEZES WHEREAS WHETHER WHIMPER WHINGED WHINGES WHINING WHIPPED WHIRLED WHIRRED WHISKED
WHISKER WHISPER WHISTLE WHITEST WHIZZED WHIZZES WHOEVER WHOOPED WHOPPER WICKETS WICKING WIDENED
WIELDED WIGGLED WIGGLES WIGWAMS WILDCAT WILDEST WILLING WILLOWS WILTING WINCING WINDIER WINDING
WINDOWS WINGERS WINGING WINKING WINNERS WINNING WINTERS WISDOMS WISHFUL WISHING WITCHES WITHERS
WITHOUT WITNESS WIZARDS WOBBLED WOBBLES WOMBATS WONDERS WOODING WOOFING WOOLLEN WORDING WORKERS
WORKING WORKMAN WORKMEN WORKOUT WORRIED WORRIES WORSENS WORSHIP WOUNDED WRAPPED WRAPPER WREATHS
WRECKED WRESTLE WRIGGLE WRIGGLY WRINKLE WRINKLY WRITERS WRITING WRITTEN WRONGED WRONGLY YANKING
YAPPING YAWNING YELLING YELLOWS YELPING YIELDED YODELED YOGHURT YOGURTS YOUNGER YUMMIER ZAPPING
ZIGZAGS ZILLION ZIPPERS ZIPPING ZOMBIES ZOOMING
