A I

AD AH AM AN AS AT BE BY DO GO HE HI IF IN IS IT MA ME MY NO OF OH ON OR OX PA SO TO UP US WE

ACE ACT ADD ADS AGE AGO AID AIM AIR ALE ALL AND ANT ANY APE ARE ARK ARM ART ASH ASK ATE AXE BAD BAG
BAN BAR BAT BAY BED BEE BEG BET BIB BID BIG BIN BIT BOB BOW BOX BOY BRA BUD BUG BUN BUS BUT BUY CAB
CAN CAP CAR CAT COB COD COG COP COT COW CRY CUB CUE CUP CUT DAB DAD DAM DAY DEN DEW DID DIE DIG DIM
DIP DOG DON DOT DRY DUD DUE DUG DYE EAR EAT EEL EGG ELF ELM END ERA EVE EWE EYE FAD FAN FAR FAT FED
FEE FEW FIB FIG FIN FIR FIT FIX FLU FLY FOE FOG FOR FOX FRY FUN FUR GAG GAP GAS GEL GEM GET GIG GIN
GOD GOT GUM GUN GUT GUY GYM HAD HAG HAM HAS HAT HAY HEM HEN HER HEY HID HIM HIP HIS HIT HOE HOG HOP
HOT HOW HUB HUG HUM HUT ICE ICY ILL IMP INK INN ITS IVY JAB JAM JAR JAW JET JOB JOG JOY JUG KEG KEY
KID KIT LAB LAD LAG LAP LAW LAY LED LEG LET LID LIE LIP LIT LOG LOO LOT LOW MAC MAD MAN MAP MAT MEN
MET MIX MOB MOP MOW MUD MUG MUM NAG NAP NET NEW NIB NIP NIT NOD NOR NOT NOW NUN NUT OAK OAR OAT ODD
OFF OIL OLD ONE OPT ORE OUR OUT OWE OWL OWN PAD PAL PAN PAT PAW PAY PEA PEG PEN PET PEW PIE PIG PIN
PIP PIT POD POP POT PUB PUN PUP PUT RAG RAM RAN RAP RAT RAW RAY RED REF RIB RID RIG RIM RIP ROB ROD
ROT ROW RUB RUG RUM RUN RUT RYE SAD SAG SAP SAT SAW SAY SEA SEE SET SEW SHE SHY SIN SIP SIR SIT SIX
SKI SKY SLY SOB SOD SON SOW SPA SPY STY SUB SUE SUM SUN TAB TAG TAN TAP TAR TAX TEA TEN THE TIE TIN
TIP TOE TON TOO TOP TOT TOW TOY TRY TUB TUG TWO URN USE VAN VAT VEG VET VOW WAG WAR WAS WAX WAY WEB
WED WEE WET WHO WHY WIG WIN WIT WOE WOK WON WOW YAK YES YET YOU ZIP ZOO

ABLE ACES ACHE ACID ACRE ACTS ADDS AGED AGES AIDS AIMS AIRS AJAR ALES ALSO AMEN ANTS APES ARCH AREA
ARKS ARMS ARMY ARTS ASKS ATOM AUNT AWAY AXES BABY BACK BAGS BAIT BAKE BALD BALL BAND BANG BANK BANS
BARE BARK BARN BARS BASE BATH BATS BAYS BEAD BEAK BEAM BEAN BEAR BEAT BEDS BEEF BEEN BEER BEES BEGS
BELL BELT BEND BENT BEST BETS BIBS BIDS BIKE BILL BIND BINS BIRD BITE BITS BLEW BLOW BOAR BOAT BOBS
BODY BOIL BOLD BOLT BONE BONY BOOK BOOT BORE BORN BOSS BOTH BOWL BOWS BOYS BRAS BRAT BRED BRIM BROW
BUDS BUGS BULB BULL BUMP BUNS BUOY BURN BURY BUSH BUSY BUYS CABS CAFE CAGE CAKE CALF CALL CALM CAME
CAMP CANE CANS CAPE CAPS CARD CARE CARS CART CASE CASH CASK CAST CATS CAVE CELL CENT CHAP CHAT CHEF
CHEW CHIN CHIP CHOP CITY CLAN CLAP CLAW CLAY CLIP CLUB CLUE COAL COAT COBS CODE COGS COIL COIN COLA
COLD COMB COME CONE COOK COOL COPE COPS COPY CORD CORE CORK CORN COST COSY COTS COWS CRAB CREW CROP
CROW CUBE CUBS CUES CUPS CURE CURL CUTE CUTS DABS DADS DAME DAMP DAMS DARE DARK DART DASH DATA DATE
DAWN DAYS DEAD DEAF DEAL DEAN DEAR DEBT DECK DEED DEEP DEER DEMO DENS DENT DENY DESK DIAL DICE DIED
DIES DIET DIGS DIMS DINE DIPS DIRE DIRT DISC DISH DIVE DOES DOGS DOLL DOME DONE DONS DOOR DOSE DOTE
DOTS DOVE DOWN DOZE DRAG DRAW DREW DRIP DROP DRUM DUAL DUCK DUDS DUET DUKE DULL DUMP DUNE DUST DUTY
DYED DYES EACH EARN EARS EASE EAST EASY EATS EDGE EDIT EELS EGGS ELMS ELSE ENDS ERAS EVEN EVER EVES
EVIL EWES EXAM EYED EYES FACE FACT FADE FADS FAIL FAIR FAKE FALL FAME FANS FARE FARM FAST FATE FEAR
FEED FEEL FEES FEET FELL FELT FERN FIBS FIGS FILE FILL FILM FIND FINE FINS FIRE FIRM FIRS FISH FITS
FLAG FLAP FLAT FLEA FLED FLEW FLIP FLOW FOAM FOES FOGS FOIL FOLD FOLK FOND FOOD FOOL FOOT FORE FORK
FORM FORT FREE FROG FROM FUEL FULL FURS FUSE GAGS GAIN GALA GALE GAME GANG GAPE GAPS GASP GATE GAVE
GAZE GEAR GELS GEMS GENE GERM GETS GIFT GIGS GINS GIRL GIVE GLAD GLOW GLUE GOAL GOAT GODS GOES GOLD
GOLF GONE GOOD GORY GOSH GOWN GRAB GREW GREY GRID GRIM GRIN GRIP GRIT GROW GULF GULL GUMS GUNS GUTS
GUYS GYMS HAGS HAIL HAIR HALF HALL HALT HAMS HAND HANG HARD HARE HARM HARP HATE HATS HAUL HAVE HAWK
HAZY HEAD HEAL HEAP HEAR HEAT HEEL HEIR HELD HELP HEMS HENS HERB HERD HERE HERO HERS HIDE HIGH HIKE
HILL HINT HIPS HIRE HITS HIVE HOES HOGS HOLD HOLE HOLY HOME HOOD HOOF HOOK HOOP HOPE HOPS HORN HOSE
HOST HOUR HOWL HUBS HUGE HUGS HULL HUMS HUNG HUNT HURT HUTS ICED ICES ICON IDEA IDLE IMPS INCH INKS
INNS INTO IRON ISLE ITEM JABS JADE JAIL JAMS JARS JAWS JETS JOBS JOGS JOIN JOKE JOYS JUGS JUMP JUST
KEEN KEEP KEGS KEPT KEYS KICK KIDS KILL KIND KING KISS KITE KITS KNEE KNEW KNIT KNOT KNOW LABS LACE
LACK LADS LADY LAGS LAID LAIR LAKE LAMB LAME LAMP LAND LANE LAPS LARD LARK LASH LASS LAST LATE LAVA
LAWN LAWS LAYS LAZY LEAD LEAF LEAK LEAN LEAP LEEK LEFT LEGS LEND LENS LENT LESS LETS LIAR LICE LICK
LIDS LIED LIES LIFE LIFT LIKE LILY LIMB LIME LIMP LINE LINK LION LIPS LIST LIVE LOAD LOAF LOAN LOCK
LOFT LOGO LOGS LONE LONG LOOK LOOM LOOP LOOS LOOT LORD LOSE LOSS LOST LOTS LOUD LOVE LUCK LUMP LUNG
LURE LUTE MACS MADE MAID MAIL MAIN MAKE MALE MANE MANY MAPS MARE MARK MASH MASK MAST MATE MATS MAZE
MEAD MEAL MEAN MEAT MEEK MEET MELT MEND MENU MERE MESS MICE MILD MILE MILK MILL MIND MINE MINI MINT
MISS MIST MITE MOAN MOAT MOBS MOLE MOOD MOON MOPS MORE MOSS MOST MOTH MOVE MOWN MOWS MUCH MUGS MULE
MUMS MUSE NAGS NAIL NAME NAPS NEAR NEAT NECK NEED NEON NEST NETS NEWS NEXT NIBS NICE NINE NIPS NITS
NODS NONE NOON NOSE NOTE NOUN NUMB NUNS NUTS OAKS OARS OATH OATS OBEY OILS OILY OMEN ONCE ONES ONLY
ONTO OOPS OPAL OPEN OPTS ORAL ORES OUCH OURS OVEN OWED OWES OWLS OWNS OXEN PACE PACK PACT PADS PAGE
PAID PAIL PAIN PAIR PALE PALM PALS PANE PANG PANS PANT PARK PART PASS PAST PATH PATS PAVE PAWN PAWS
PAYS PEAK PEAR PEAS PEAT PEEL PEEP PEER PEGS PELT PENS PERK PEST PETS PEWS PICK PIER PIES PIGS PIKE
PILE PILL PINE PINK PINS PINT PIPE PIPS PITS PITY PLAN PLAY PLEA PLOT PLUG PLUM PODS POEM POET POKE
POLE POND PONY POOL POOR POPS PORE PORK PORT POSE POSH POST POTS POUR PRAM PRAY PREY PROP PUBS PULL
PUMP PUNS PUPS PURE PUSH PUTS QUIT RACE RACK RAFT RAGE RAGS RAID RAIL RAIN RAKE RAMP RAMS RANG RANK
RANT RAPS RARE RASH RATE RATS RAVE RAYS READ REAL REAP REAR REED REEF REEL REFS REIN RELY RENT REST
RIBS RICE RICH RIDE RIDS RIGS RIMS RIND RING RINK RIOT RIPE RIPS RISE RISK ROAD ROAM ROAR ROBE ROBS
ROCK RODE RODS ROLE ROLL ROOF ROOM ROOT ROPE ROSE ROSY ROTS ROVE ROWS RUBS RUDE RUGS RUIN RULE RUMS
RUNG RUNS RUSH RUST RUTS RYES SACK SAFE SAGE SAGS SAID SAIL SALE SALT SAME SAND SANE SANG SANK SAPS
SASH SAVE SAWS SAYS SCAN SCAR SEAL SEAM SEAS SEAT SEED SEEK SEEM SEEN SEES SELL SEND SENT SETS SEWN
SEWS SHED SHIN SHIP SHOE SHOO SHOP SHOT SHOW SHUT SICK SIDE SIFT SIGH SIGN SILK SING SINK SINS SIPS
SIRS SITE SITS SIZE SKID SKIN SKIP SKIS SLAB SLAM SLAP SLED SLID SLIM SLIP SLIT SLOT SLOW SLUG SNAP
SNIP SNOW SNUG SOAK SOAP SOAR SOBS SOCK SODA SODS SOFA SOFT SOIL SOLD SOLE SOME SONG SONS SOON SOOT
SORE SORT SOUL SOUP SOUR SOWN SOWS SPAN SPAS SPIN SPIT SPOT SPUR STAB STAG STAR STAY STEM STEP STEW
STIR STOP STUD SUBS SUCH SUED SUES SUIT SUMS SUNG SUNK SUNS SURE SWAN SWAP SWAY SWIM TABS TACK TACT
TAGS TAIL TAKE TALE TALK TALL TAME TANK TANS TAPE TAPS TARS TART TASK TAXI TEAM TEAR TEAS TEEN TELL
TEND TENS TENT TERM TEST TEXT THAN THAT THEM THEN THEY THIN THIS THUD TICK TIDE TIDY TIED TIES TILE
TILT TIME TINS TINT TINY TIPS TIRE TOAD TOES TOIL TOLD TOLL TOMB TONE TONS TOOK TOOL TOPS TORE TORN
TOSS TOTS TOUR TOWN TOWS TOYS TRAM TRAP TRAY TREE TRIM TRIO TRIP TROT TRUE TUBE TUBS TUCK TUGS TUNA
TUNE TURN TUSK TWIG TWIN TWOS TYPE TYRE UGLY UNIT UPON URGE URNS USED USER USES VAIN VANS VASE VAST
VATS VEAL VEIL VEIN VENT VERB VERY VEST VETS VICE VIEW VILE VINE VOLE VOLT VOTE VOWS WADE WAGE WAGS
WAIL WAIT WAKE WALK WALL WAND WANT WARD WARM WARN WARS WART WARY WASH WASP WAVE WAVY WAYS WEAK WEAR
WEBS WEED WEEK WEEP WEIR WELD WELL WENT WEPT WERE WEST WETS WHAT WHEN WHIP WICK WIDE WIFE WIGS WILD
WILT WIND WINE WING WINK WINS WIPE WIRE WIRY WISE WISH WITH WITS WOES WOKE WOKS WOLF WOOD WOOL WORD
WORE WORK WORM WORN WRAP WREN YAKS YARD YARN YAWN YEAR YELL YOLK YOUR ZERO ZIPS ZONE ZOOS

ABBEY ABIDE ABOUT ABOVE ABUSE ACHED ACHES ACIDS ACORN ACRES ACTED ACTOR ACUTE ADAPT ADDED ADDER
ADMIT ADOPT ADORE ADULT AFTER AGAIN AGENT AGING AGONY AGREE AHEAD AIDED AIMED AIRED AISLE ALARM
ALBUM ALERT ALIEN ALIKE ALIVE ALLEY ALLOW ALONE ALONG ALOUD ALTAR ALTER AMAZE AMBER AMBLE AMEND
AMONG AMUSE ANGEL ANGER ANGLE ANGRY ANKLE ANNOY ANTIC APART APPLE APPLY APRON AREAS ARENA ARGUE
ARISE ARMED AROMA AROSE ARROW ASHES ASIDE ASKED ASSET ATOMS AUNTS AVOID AWAIT AWAKE AWARD AWARE
AWFUL AWOKE BACKS BACON BADGE BADLY BAITS BAKED BAKER BAKES BALLS BANDS BANGS BANJO BANKS BARED
BARES BARGE BARKS BARNS BARON BASED BASES BASIC BASIN BATHE BATHS BATON BEACH BEADS BEAKS BEAMS
BEANS BEARD BEARS BEAST BEATS BEERS BEGAN BEGIN BEGUN BEING BELLS BELOW BELTS BENCH BENDS BERET
BERRY BIKES BILLS BINDS BINGO BIRDS BIRTH BITES BLACK BLADE BLAME BLAND BLANK BLARE BLAST BLAZE
BLEAK BLEAT BLEED BLEND BLESS BLIND BLINK BLOCK BLOND BLOOD BLOOM BLOWS BLUNT BOARD BOARS BOAST
BOATS BOILS BOLTS BONES BONUS BOOKS BOOTS BORED BORES BOUGH BOWED BOWLS BOXED BOXES BRACE BRAID
BRAIN BRAKE BRAND BRASS BRATS BRAVE BREAD BREAK BREED BRIBE BRICK BRIDE BRIEF BRIMS BRING BRISK
BROAD BROKE BROOM BROWN BROWS BRUSH BRUTE BUILD BUILT BULBS BULLS BUMPS BUMPY BUOYS BURNS BURNT
BURST BUSES BUYER CABIN CABLE CAFES CAGED CAGES CAKES CALLS CALMS CAMEL CAMPS CANAL CANDY CANES
CANOE CAPES CARDS CARED CARER CARES CARGO CAROL CARRY CARTS CARVE CASED CASES CASKS CASTS CATCH
CATER CAUSE CAVES CEASE CEDAR CELLO CELLS CENTS CHAIN CHAIR CHALK CHAMP CHANT CHAOS CHAPS CHARM
CHART CHASE CHATS CHEAP CHEAT CHECK CHEEK CHEER CHEFS CHESS CHEST CHEWS CHIEF CHILD CHIME CHINA
CHINS CHIPS CHOIR CHOKE CHOPS CHORE CHOSE CIDER CIGAR CIVIL CLAIM CLANS CLAPS CLASH CLASP CLASS
CLAWS CLEAN CLEAR CLERK CLICK CLIFF CLIMB CLING CLIPS CLOAK CLOCK CLOSE CLOTH CLOUD CLOWN CLUBS
CLUES COACH COALS COAST COATS COBRA COCOA CODES COILS COINS COLAS COLDS COMBS COMES COMET CONES
COOKS COOLS COPED COPES CORAL CORDS CORES CORKS CORNS COSTS COULD COUNT COURT COVER CRABS CRACK
CRAFT CRANE CRASH CRATE CRAVE CRAWL CRAZY CREAK CREAM CREEP CREPT CREST CREWS CRIED CRIES CRIME
CRISP CROPS CROSS CROWD CROWN CROWS CRUDE CRUEL CRUMB CRUSH CRUST CUBES CURED CURES CURLS CURLY
CURSE CURVE CYCLE DAILY DAIRY DAISY DAMES DANCE DARED DARES DARTS DATED DATES DAWNS DEALS DEALT
DEANS DEATH DEBTS DECKS DEEDS DELAY DEMON DEMOS DENIM DENSE DENTS DEPTH DESKS DEVIL DIALS DIARY
DIETS DIGIT DINED DINER DINES DIRTY DISCO DISCS DITCH DIVED DIVER DIVES DIZZY DOLLS DOMES DONOR
DOORS DOSED DOSES DOTED DOTES DOVES DOZED DOZEN DOZES DRAGS DRAIN DRAMA DRANK DRAPE DRAWN DRAWS
DREAD DREAM DRESS DRIED DRIFT DRILL DRINK DRIPS DRIVE DRONE DROOP DROPS DROVE DROWN DRUMS DRUNK
DUCKS DUETS DUKES DUMPS DUNES DUSTS DUSTY EAGER EAGLE EARLY EARNS EARTH EASED EASEL EASES EATEN
EATER EBONY EDGES EDITS EIGHT ELBOW ELDER ELECT EMPTY ENDED ENEMY ENJOY ENTER ENTRY EQUAL ERASE
ERROR ERUPT ESSAY EVADE EVENT EVERY EXACT EXAMS EXIST EXTRA FABLE FACED FACES FACTS FADED FADES
FAILS FAINT FAIRS FAIRY FAITH FAKED FAKES FALLS FALSE FARES FARMS FATAL FATES FAULT FEARS FEAST
FEEDS FEELS FENCE FERNS FERRY FETCH FEVER FEWER FIBRE FIELD FIEND FIERY FIFTH FIFTY FIGHT FILES
FILLS FILMS FINAL FINDS FINED FINER FINES FIRED FIRES FIRMS FIRST FIXED FIXES FLAGS FLAIR FLAME
FLAPS FLARE FLASH FLASK FLATS FLEAS FLEET FLESH FLIES FLIPS FLOAT FLOCK FLOOD FLOOR FLOUR FLOWN
FLOWS FLUID FLUTE FOAMS FOAMY FOILS FOLDS FOLKS FOODS FOOLS FORCE FORGE FORKS FORMS FORTS FORTY
FOUND FOXES FRAME FREED FREES FRESH FRIED FRIES FROGS FRONT FROST FROWN FROZE FRUIT FUELS FUNNY
FUSED FUSES FUSSY GABLE GAINS GALAS GALES GAMES GANGS GAPED GAPES GASES GASPS GATES GAUNT GAZED
GAZES GEARS GEESE GENES GENIE GERMS GHOST GIANT GIFTS GIRLS GIVEN GIVES GLADE GLARE GLASS GLAZE
GLEAM GLIDE GLOAT GLOBE GLOVE GLOWS GLUED GLUES GOALS GOATS GOING GOOSE GOWNS GRABS GRACE GRADE
GRAIN GRAND GRANT GRAPE GRASP GRASS GRATE GRAVE GRAVY GRAZE GREAT GREEN GREET GRIDS GRIEF GRILL
GRIME GRIND GRINS GRIPS GRITS GROAN GROOM GROPE GROUP GROWL GROWN GROWS GRUNT GUARD GUESS GUEST
GUIDE GULFS GULLS HABIT HAILS HAIRS HAIRY HALLS HALTS HANDS HANDY HANGS HAPPY HARES HARMS HARPS
HARSH HASTE HASTY HATCH HATED HATES HAULS HAUNT HAWKS HEADS HEALS HEAPS HEARD HEARS HEART HEATH
HEATS HEAVE HEAVY HEDGE HEELS HEIRS HELLO HELPS HERBS HERDS HERON HIDES HIKED HIKER HIKES HILLS
HINGE HINTS HIRED HIRES HIVES HOLDS HOLES HOMES HONEY HOODS HOOFS HOOKS HOOPS HOPED HOPES HORNS
HORSE HOSES HOSTS HOTEL HOUND HOURS HOUSE HOVER HOWLS HULLS HUMAN HUMID HUNTS HURRY HURTS ICING
ICONS IDEAL IDEAS IMAGE INGOT INLET INNER INPUT IRATE IRONS ISLES ISSUE ITEMS IVORY JADES JAILS
JEANS JELLY JEWEL JOINS JOINT JOKED JOKES JOLLY JUDGE JUICE JUICY JUMPS KEEPS KICKS KILLS KINDS
KINGS KITES KNEEL KNEES KNELT KNIFE KNITS KNOCK KNOTS KNOWN KNOWS KOALA LABEL LACED LACES LACKS
LADLE LAIRS LAKES LAMBS LAMPS LANDS LANES LAPEL LARGE LARKS LASER LASTS LATER LATHE LAUGH LAVAS
LAWNS LAYER LEADS LEAFY LEAKS LEAKY LEANS LEAPS LEAPT LEARN LEASE LEAST LEAVE LEDGE LEEKS LEFTS
LEGAL LEMON LENDS LEVEL LEVER LIARS LICKS LIFTS LIGHT LIKED LIKES LIMBS LIMES LIMIT LIMPS LINED
LINEN LINER LINES LINKS LIONS LISTS LITRE LIVED LIVER LIVES LOADS LOANS LOBBY LOCAL LOCKS LODGE
LOFTS LOGOS LONGS LOOKS LOOMS LOOPS LOOSE LOOTS LORDS LORRY LOSER LOSES LOVED LOVER LOVES LOWER
LOYAL LUCKY LUMPS LUMPY LUNAR LUNCH LUNGS LURED LURES LUTES MADAM MADLY MAGIC MAIDS MAILS MAINS
MAJOR MAKER MAKES MALES MANES MANGO MANOR MAPLE MARCH MARES MARKS MARRY MASKS MASON MASTS MATCH
MATED MATES MAYBE MAYOR MAZES MEALS MEANS MEANT MEATS MEDAL MEETS MELON MELTS MENDS MENUS MERGE
MERIT MERRY MESSY METAL METER METRE MILES MILKS MILKY MILLS MINDS MINED MINER MINES MINOR MINTS
MISTS MISTY MITES MIXED MIXES MOANS MOATS MODEL MOIST MOLES MONEY MONTH MOODS MOONS MOOSE MORAL
MOTEL MOTHS MOTOR MOTTO MOULD MOUND MOUNT MOUSE MOUTH MOVED MOVES MOVIE MOWED MOWER MUDDY MULES
MUMMY MUSED MUSES MUSHY MUSIC NAILS NAMED NAMES NASTY NEARS NECKS NEEDS NEONS NERVE NESTS NEVER
NEWER NICER NIGHT NINTH NOBLE NOISE NOISY NOONS NORTH NOSES NOTED NOTES NOUNS NOVEL NURSE OATHS
OBEYS OCEAN OFFER OFTEN OILED OLDER OLIVE OMENS ONION OPALS OPENS OPERA OPTED ORBIT ORDER ORGAN
OTHER OTTER OUGHT OUNCE OUTER OVENS OWING OWNED OWNER PACED PACES PACKS PACTS PAGED PAGES PAILS
PAINS PAINT PAIRS PALER PALMS PANEL PANES PANGS PANTS PAPER PARKS PARTS PARTY PASTA PASTE PATHS
PAUSE PAVED PAVES PAWNS PEACE PEACH PEAKS PEARL PEARS PEDAL PEELS PEEPS PEERS PELTS PENNY PERIL
PERKS PESTS PETAL PHASE PHONE PHOTO PIANO PICKS PIECE PIERS PIKES PILED PILES PILLS PILOT PINCH
PINED PINES PINTS PIPES PITCH PLACE PLAIN PLANE PLANK PLANS PLANT PLATE PLAYS PLEAD PLEAS PLOTS
PLUGS PLUMP PLUMS POACH POEMS POETS POINT POISE POKED POKES POLAR POLES PONDS POOLS PORCH PORED
PORES PORTS POSED POSES POSTS POUND POURS POWER PRAMS PRAWN PRAYS PRESS PREYS PRICE PRIDE PRIME
PRINT PRIZE PROBE PROOF PROPS PROUD PROVE PRUNE PULLS PULSE PUMPS PUPIL PUPPY PURSE QUEEN QUICK
QUIET QUITE QUITS QUOTE RACED RACER RACES RACKS RADIO RAFTS RAGED RAGES RAIDS RAILS RAINS RAINY
RAISE RAKED RAKES RAMPS RANGE RANKS RANTS RAPID RATED RATES RATIO RAVED RAVEN RAVES REACH REACT
READS READY REALM REAPS REARS REBEL REEDS REEFS REELS REIGN REINS RELAX RELAY RENTS REPLY RESET
RESIN RESTS RHINO RIDER RIDES RIDGE RIFLE RIGHT RIGID RINDS RINGS RINKS RINSE RIOTS RIPEN RIPER
RISEN RISES RISKS RISKY RIVAL RIVER ROADS ROAMS ROARS ROAST ROBES ROBIN ROBOT ROCKS ROCKY RODEO
ROGUE ROLES ROLLS ROOFS ROOMS ROOTS ROPED ROPES ROSES ROUGH ROUND ROUTE ROVED ROVES ROWED ROYAL
RUDER RUGBY RUINS RULED RULER RULES RUNGS RURAL RUSTS RUSTY SACKS SADLY SAFER SAGES SAILS SAINT
SALAD SALES SALON SALTS SALTY SANDS SANDY SATIN SAUCE SAVED SAVES SAWED SCALE SCANS SCARE SCARF
SCARS SCARY SCENE SCENT SCOLD SCONE SCOOP SCORE SCOUR SCOUT SCOWL SCRAP SEALS SEAMS SEATS SEEDS
SEEKS SEEMS SELLS SENDS SENSE SERVE SEVEN SEWED SEWER SHADE SHADY SHAKE SHAKY SHALL SHAME SHAPE
SHARE SHARK SHARP SHAVE SHEAR SHEDS SHEEP SHEER SHEET SHELF SHELL SHIFT SHINE SHINS SHINY SHIPS
SHIRT SHOCK SHOES SHONE SHOOK SHOOS SHOOT SHOPS SHORE SHORT SHOTS SHOUT SHOVE SHOWN SHOWS SIDED
SIDES SIFTS SIGHS SIGNS SILKS SILLY SINCE SINGS SINKS SIREN SITES SIXTH SIXTY SIZED SIZES SKATE
SKIDS SKIED SKIER SKIES SKILL SKINS SKIPS SKIRT SKULL SLABS SLAMS SLANT SLAPS SLASH SLATE SLAVE
SLEDS SLEEP SLEPT SLICE SLIDE SLIME SLIPS SLITS SLOPE SLOTS SLOWS SLUGS SMALL SMART SMASH SMEAR
SMELL SMILE SMOKE SNACK SNAIL SNAKE SNAPS SNARE SNARL SNEAK SNEER SNIPS SNORE SNORT SNOUT SNOWS
SNOWY SOAKS SOAPS SOAPY SOARS SOBER SOCKS SODAS SOFAS SOILS SOLAR SOLES SOLID SOLVE SONGS SORRY
SORTS SOULS SOUND SOUPS SOUTH SOWED SPACE SPADE SPANS SPARE SPARK SPEAK SPEAR SPEED SPELL SPELT
SPEND SPENT SPICE SPICY SPIED SPIES SPIKE SPIKY SPILL SPILT SPINE SPINS SPIRE SPITE SPITS SPLIT
SPOIL SPOKE SPOON SPORE SPORT SPOTS SPRAY SPURS SPURT SQUAD STABS STACK STAFF STAGE STAGS STAIN
STAIR STAKE STALE STALL STAMP STAND STANK STARE STARS START STATE STAYS STEAK STEAL STEAM STEEL
STEEP STEER STEMS STEPS STERN STEWS STICK STIES STIFF STILL STING STINK STIRS STOAT STOLE STONE
STONY STOOD STOOL STOOP STOPS STORE STORM STORY STOUT STOVE STRAP STRAW STRAY STRIP STUCK STUDS
STUDY STUNG STYLE SUGAR SUING SUITE SUITS SUNNY SUPER SURER SURGE SWANS SWAPS SWARM SWAYS SWEAR
SWEAT SWEEP SWEET SWEPT SWIFT SWIMS SWINE SWING SWIPE SWOOP SWORD SWORE SWORN TABLE TACKS TAILS
TAKEN TAKES TALES TALKS TALON TAMED TAMER TAMES TANGO TANKS TAPED TAPER TAPES TARTS TASKS TASTE
TASTY TAUNT TAXES TAXIS TEACH TEAMS TEARS TEASE TEENS TEETH TELLS TENDS TENSE TENTH TENTS TERMS
TESTS TEXTS THANK THEFT THEIR THEME THERE THESE THICK THIEF THING THINK THIRD THORN THOSE THREE
THREW THROW THUDS THUMB TICKS TIDES TIGER TIGHT TILED TILES TILTS TIMED TIMER TIMES TIMID TINTS
TIRED TIRES TITLE TOADS TOAST TODAY TOILS TOKEN TOLLS TOMBS TONED TONER TONES TONIC TOOLS TOOTH
TOPIC TORCH TORSO TOTAL TOUCH TOUGH TOURS TOWED TOWEL TOWER TOWNS TRACE TRACK TRADE TRAIL TRAIN
TRAIT TRAMP TRAMS TRAPS TRASH TRAYS TREAD TREAT TREES TREND TRIAL TRIBE TRICK TRIED TRIES TRIMS
TRIOS TRIPE TRIPS TROTS TROUT TRUCK TRUNK TRUST TRUTH TUBBY TUBES TUCKS TULIP TUMMY TUNAS TUNED
TUNES TURNS TUSKS TUTOR TWEED TWICE TWIGS TWINS TWIST TYPED TYPES TYRES UNCLE UNDER UNFIT UNION
UNITE UNITS UNLIT UNTIE UNTIL UPPER UPSET URBAN URGED URGES USERS USHER USING USUAL VAGUE VALID
VALUE VASES VEILS VEINS VENTS VERBS VERSE VESTS VICES VIDEO VIEWS VILLA VINES VIOLA VIPER VISIT
VITAL VOICE VOLES VOLTS VOTED VOTES VOWED VOWEL WADED WADES WAFER WAGER WAGES WAGON WAILS WAIST
WAITS WAKES WALKS WALLS WANDS WANTS WARDS WARMS WARNS WARTS WASPS WASTE WATCH WATER WAVED WAVES
WAXES WEARS WEARY WEAVE WEEDS WEEKS WEEPS WEIGH WEIRD WEIRS WELDS WELLS WHALE WHEAT WHEEL WHERE
WHICH WHILE WHINE WHIPS WHITE WHOLE WHOSE WICKS WIDER WIDOW WIELD WILTS WINDS WINDY WINES WINGS
WINKS WIPED WIPES WIRED WIRES WISER WITCH WIVES WOKEN WOMAN WOMEN WOODS WOOLS WORDS WORKS WORLD
WORMS WORRY WORSE WORST WORTH WOULD WOUND WOVEN WRAPS WRECK WRENS WRIST WRITE WRONG WROTE YACHT
YARDS YARNS YAWNS YEARS YEAST YELLS YIELD YOLKS YOUNG YOURS YOUTH YUMMY ZEBRA ZONES

ABBEYS ABIDED ABIDES ABLAZE ABOARD ABROAD ABSENT ABSURD ABUSED ABUSES ACCEPT ACHING ACORNS ACROSS
ACTING ACTION ACTIVE ACTORS ACTUAL ADAPTS ADDERS ADDING ADMIRE ADMITS ADOPTS ADORED ADORES ADRIFT
ADULTS ADVERB ADVERT ADVICE ADVISE AFFORD AFLOAT AFRAID AGENTS AGREED AGREES AIDING AIMING AIRBAG
AIRING AISLES ALARMS ALBUMS ALERTS ALIENS ALIGHT ALLEYS ALLOWS ALMOST ALTARS ALTERS ALWAYS AMAZED
AMAZES AMBERS AMBLED AMBLES AMBUSH AMENDS AMOUNT AMUSED AMUSES ANGELS ANGLES ANIMAL ANKLES ANNOYS
ANSWER ANTHEM ANTICS ANTLER ANYHOW ANYONE ANYWAY APPEAL APPEAR APPLES APRONS ARCADE ARCHED ARCHER
ARCHES ARENAS ARGUED ARGUES ARISES ARMIES ARMING ARMOUR ARMPIT AROMAS AROUND ARREST ARRIVE ARROWS
ARTERY ARTIST ASCEND ASCENT ASHORE ASKING ASLEEP ASPECT ASPIRE ASSERT ASSETS ASSIST ASSURE ASTRAY
ATTACH ATTACK ATTAIN ATTEND AUNTIE AUTHOR AUTUMN AVENUE AVOIDS AWAITS AWAKEN AWARDS AWNING BABIES
BABOON BACKED BACONS BADGER BADGES BAKERS BAKERY BAKING BALLAD BALLET BALLOT BANANA BANDIT BANGED
BANGER BANGLE BANJOS BANKER BANNED BANNER BARBER BARELY BARGES BARING BARKED BARONS BARRED BARREL
BARREN BARROW BASING BASINS BASKET BATHED BATHES BATONS BATTED BATTLE BEACON BEAKER BEAMED BEARDS
BEASTS BEATEN BEAUTY BEAVER BECAME BECOME BEETLE BEFORE BEGGAR BEGGED BEGINS BEHAVE BEHIND BEINGS
BELIEF BELONG BERETS BESIDE BETRAY BETTER BEYOND BIASED BIGGER BINGOS BIRTHS BISHOP BITING BITTEN
BITTER BLADES BLAMED BLAMES BLARED BLARES BLASTS BLAZED BLAZES BLEATS BLEEDS BLENDS BLINKS BLOCKS
BLOOMS BLOUSE BOARDS BOASTS BOBBED BODIES BOILED BOILER BOLDER BOLTED BOOTED BORDER BORING BORROW
BOSSES BOTHER BOTTLE BOTTOM BOUGHS BOUGHT BOUNCE BOWING BOXING BRACED BRACES BRAIDS BRAINS BRAINY
BRAKED BRAKES BRANCH BRANDS BRAVER BREADS BREAKS BREATH BREEDS BREEZE BRIBED BRIBES BRICKS BRIDES
BRIDGE BRIGHT BRINGS BROKEN BROOMS BROWSE BRUISE BRUTES BUBBLE BUCKET BUDGET BUDGIE BUGGED BUILDS
BULLET BUMPED BUNDLE BURDEN BURIED BURIES BURNED BURROW BURSTS BUSHES BUSIER BUTTER BUTTON BUYERS
BUYING CABINS CABLES CAGING CALLED CALMED CALMER CAMELS CAMERA CAMPED CAMPER CANALS CANARY CANCEL
CANDLE CANNON CANNOT CANOES CANVAS CANYON CAPPED CAREER CARERS CARING CAROLS CARPET CARROT CARTED
CARTON CARVED CARVES CASHEW CASING CASTLE CASUAL CATERS CATTLE CAUGHT CAUSED CAUSES CEASED CEASES
CEDARS CELLAR CELLOS CEMENT CENTRE CEREAL CHAINS CHAIRS CHALKS CHAMPS CHANCE CHANGE CHANTS CHAPEL
CHARGE CHARMS CHARTS CHASED CHASES CHEATS CHECKS CHEEKS CHEERS CHEESE CHERRY CHERUB CHESTS CHEWED
CHIEFS CHIMES CHINAS CHOIRS CHOKED CHOKES CHOOSE CHORES CHOSEN CHURCH CIDERS CIGARS CINEMA CIRCLE
CIRCUS CITIES CLAIMS CLASPS CLEANS CLEARS CLERKS CLEVER CLICKS CLIENT CLIFFS CLIMBS CLINGS CLOAKS
CLOCKS CLOSED CLOSER CLOSES CLOSET CLOTHS CLOUDS CLOUDY CLOWNS COARSE COASTS COATED COBRAS COCOAS
COFFEE COLDER COLLAR COLOUR COMBAT COMBED COMEDY COMETS COMING COOKED COOLED COOLER COPIED COPIES
COPING CORALS CORNER COSTLY COTTON COUNTS COUNTY COUPLE COURSE COURTS COUSIN COVERS COWARD CRACKS
CRADLE CRAFTS CRANED CRANES CRATER CRATES CRAVED CRAVES CRAWLS CRAYON CREAKS CREAMS CREAMY CREASE
CREATE CREDIT CREEPS CRESTS CRIMES CRISPS CROWDS CROWED CROWNS CRUISE CRUMBS CRUSTS CRYING CUDDLE
CURING CURLED CURSED CURSES CURVES CYCLED CYCLES DABBED DAGGER DAMAGE DAMPEN DAMSEL DANCED DANCER
DANCES DANGER DANGLE DARING DARKEN DARKER DARTED DASHED DASHES DATING DEADLY DEALER DEARER DEARLY
DEATHS DEBATE DECENT DECIDE DECKED DEEPEN DEEPER DEEPLY DEFEAT DEFEND DEFINE DEGREE DELAYS DELETE
DEMAND DEMONS DENIAL DENIED DENIES DENIMS DENTED DEPART DEPEND DEPTHS DERAIL DERIVE DESERT DESIGN
DESIRE DETAIL DETAIN DETECT DETEST DEVICE DEVILS DEVISE DIALED DIESEL DIGEST DIGITS DILATE DIMMED
DINERS DINING DINNER DIPPED DIRECT DISCOS DISHED DISHES DISMAL DIVERS DIVERT DIVIDE DIVING DOCTOR
DOLLAR DOMINO DONATE DONKEY DONNED DONORS DOSING DOTING DOTTED DOUBLE DOZENS DOZING DRAGON DRAINS
DRAMAS DRAPED DRAPES DRAWER DREADS DREAMS DREAMT DREAMY DREARY DRIFTS DRILLS DRINKS DRIVEN DRIVER
DRIVES DRONED DRONES DROOPS DROWNS DUMPED DURING DUSTED DUSTER DUTIES DYEING EAGLES EARNED EARTHS
EARWIG EASELS EASIER EASILY EASING EATERS EATING EDITED EDITOR EFFORT EITHER ELBOWS ELDEST ELECTS
ELEVEN EMPIRE ENABLE ENDING ENDURE ENERGY ENGINE ENJOYS ENOUGH ENTERS ENTIRE EQUALS ERASED ERASER
ERASES ERRAND ERRORS ERUPTS ESCAPE ESSAYS ESTATE EVADED EVADES EVENTS EXCEPT EXCUSE EXISTS EXPAND
EXPECT EXPERT EYEING EYELID FABLES FABRIC FACING FACTOR FADING FAILED FAINTS FAIRER FAIRLY FAITHS
FAKING FALLEN FAMILY FAMINE FAMOUS FANNED FARMED FARMER FASTEN FASTER FATHER FATTEN FAULTS FEARED
FEASTS FEEBLE FELLOW FEMALE FENCED FENCES FERRET FESTER FEVERS FIBBED FIBRES FIDDLE FIELDS FIENDS
FIERCE FIGHTS FIGURE FILLED FILTER FILTHY FINALS FINELY FINEST FINGER FINING FINISH FIRING FISHED
FISHES FITTED FIXING FLAIRS FLAMES FLARED FLARES FLASKS FLEETS FLIGHT FLOATS FLOCKS FLOODS FLOORS
FLOURS FLOWED FLOWER FLUTES FLYING FOLDED FOLDER FOLLOW FOOLED FORBID FORCED FORCES FOREST FORGED
FORGES FORGET FORMAL FORMED FORMER FOSSIL FOSTER FOUNDS FRAMED FRAMES FREELY FREEZE FRIDGE FRIEND
FRINGE FRONTS FROSTS FROWNS FROZEN FRUITS FRYING FUSING FUTURE GABLES GAGGED GAINED GAMBLE GANDER
GAPING GARAGE GARDEN GARLIC GARTER GASKET GASPED GATHER GAZING GEARED GENDER GENIES GENTLE GENTLY
GHOSTS GIANTS GIGGLE GINGER GIVING GLADES GLANCE GLARED GLARES GLAZED GLAZES GLEAMS GLIDED GLIDES
GLOATS GLOBES GLOOMY GLOVES GLOWED GLUING GOBLIN GOINGS GOLDEN GOLFER GRACED GRACES GRADED GRADES
GRAINS GRANTS GRAPES GRASPS GRASSY GRATED GRATES GRAVEL GRAVES GRAZED GRAZES GREASE GREASY GREEDY
GREENS GREETS GRILLS GRIMES GRINDS GROANS GROCER GROOMS GROPED GROPES GROUND GROUPS GROWLS GRUNTS
GUARDS GUESTS GUIDED GUIDES GUITAR GUTTER HABITS HAILED HALTED HAMLET HAMMER HAMPER HANDED HANDLE
HANGED HANGER HAPPEN HARDER HARDLY HARMED HASTEN HATING HATRED HAULED HAUNTS HAVING HEADED HEADER
HEALED HEALTH HEAPED HEARTS HEARTY HEATED HEATER HEATHS HEAVED HEAVEN HEAVES HEDGES HEIGHT HELMET
HELPED HELPER HERMIT HEROES HERONS HIDDEN HIDING HIGHER HIKERS HIKING HINDER HINGES HINTED HIRING
HOARSE HOLDER HONEST HONEYS HONOUR HOOKED HOPING HOPPED HORNED HORSES HOSTEL HOTELS HOUNDS HOUSES
HOVERS HOWLED HUGGED HUMANE HUMANS HUMBLE HUMMED HUNGER HUNGRY HUNTED HUNTER HURDLE HUSTLE IGNORE
IMAGES IMPACT IMPORT INCHES INCOME INDEED INDOOR INFANT INFECT INFEST INFORM INGOTS INJURE INLAND
INLETS INMATE INPUTS INSANE INSECT INSERT INSIDE INSIST INSULT INTACT INTEND INVENT INVEST INVITE
ISLAND ISSUES ITSELF JABBED JACKET JAMMED JANGLE JERSEY JEWELS JOGGED JOINED JOINTS JOKING JUDGED
JUDGES JUICES JUMPED JUMPER JUNGLE KEEPER KENNEL KERNEL KETTLE KICKED KIDNAP KILLED KINDER KINDLY
KISSED KISSES KITTEN KNEELS KNIGHT KNOCKS KOALAS LABELS LACING LACKED LADDER LADIES LADLES LAGGED
LANDED LAPELS LAPPED LAPTOP LARGER LASERS LASHED LASHES LASSES LASTED LATELY LATEST LATHES LATTER
LAUGHS LAUNCH LAWYER LAYERS LAYING LAYOUT LEADER LEAGUE LEAKED LEANED LEAPED LEARNS LEARNT LEASED
LEASES LEAVES LEDGES LEGEND LEMONS LENGTH LENSES LESSER LESSON LETTER LEVELS LEVERS LICKED LIFTED
LIGHTS LIKELY LIKING LILIES LIMITS LIMPED LINEAR LINENS LINERS LINGER LINING LINKED LISTED LISTEN
LITRES LITTER LITTLE LIVELY LIVERS LIVING LIZARD LOADED LOANED LOAVES LOCATE LOCKED LOCKER LOCKET
LODGED LODGER LODGES LONELY LONGED LONGER LOOKED LOOPED LOOSEN LOSERS LOSING LOSSES LOTION LOUDER
LOUNGE LOVELY LOVERS LOVING LOWERS LOWEST LURING MAGNET MAGPIE MAIDEN MAILED MAINLY MAKERS MAKING
MALLET MANAGE MANGOS MANNED MANNER MANORS MANUAL MAPLES MARBLE MARGIN MARKED MARKER MARKET MARVEL
MASHED MASHES MASONS MASTER MATING MATTER MATURE MAYORS MEADOW MEDALS MEDIUM MELONS MELTED MEMBER
MEMORY MENACE MENDED MENTAL MERELY MERGED MERGES MERITS MESSES METALS METEOR METERS METHOD METRES
MIDDLE MIGHTY MILDER MINDED MINERS MINGLE MINING MINUTE MIRROR MISSED MISSES MITTEN MIXING MOANED
MODELS MODERN MODEST MOMENT MONKEY MONTHS MOPPED MORTAL MOSSES MOSTLY MOTELS MOTHER MOTION MOTORS
MOUNDS MOUNTS MOUTHS MOVIES MOVING MOWERS MOWING MUDDLE MURDER MUSCLE MUSEUM MUSING MUTTER MYSELF
NAGGED NAILED NAMING NAPKIN NAPPED NARROW NATION NATIVE NATURE NEARBY NEARED NEARER NEARLY NEATER
NEATLY NECTAR NEEDED NEEDLE NEPHEW NERVES NESTED NESTLE NETTLE NEWEST NICEST NICKEL NIGHTS NIPPED
NOBODY NODDED NOISES NOODLE NORMAL NOTICE NOTING NOVELS NOVICE NUMBER NURSES OBEYED OBJECT OBTAIN
OCEANS OFFEND OFFERS OFFICE OILING OLDEST OLIVES ONIONS ONLINE OPENED OPERAS OPTING ORANGE ORBITS
ORCHID ORDEAL ORDERS ORGANS ORPHAN OTTERS OUNCES OUTFIT OUTLAW OUTLET OWNERS OWNING OYSTER PACING
PACKED PACKET PADDED PAGING PAINTS PAIRED PALACE PANELS PANTED PANTRY PAPERS PARADE PARCEL PARDON
PARENT PARKED PARROT PARTED PASSED PASSES PASTAS PASTEL PASTES PASTOR PASTRY PATROL PATTED PAUSED
PAUSES PAVING PAYING PEANUT PEARLS PEBBLE PEDALS PEELED PEEPED PEERED PEGGED PELLET PELTED PENCIL
PENNED PEOPLE PEPPER PERILS PERIOD PERMIT PERSON PESTER PETALS PETROL PETTED PHASED PHASES PHONED
PHONES PHOTOS PHRASE PIANOS PICKED PICKLE PICNIC PIECES PIGEON PIGLET PIGSTY PILING PILLAR PILLOW
PILOTS PINING PINNED PIRATE PISTOL PISTON PLACED PLACES PLANES PLANET PLANKS PLANTS PLATED PLATES
PLAYED PLAYER PLEADS PLEASE PLEDGE PLUNGE POCKET POETRY POINTS POISED POISES POISON POKING POLICE
POLISH POLITE PONDER PONIES POODLE POORER POPPED PORING PORTAL PORTER POSING POSTED POSTER POTATO
POTTER POUNCE POUNDS POURED POWDER POWERS PRAISE PRANCE PRAWNS PRAYED PRAYER PREACH PREFER PRETTY
PRICED PRICES PRIDES PRIEST PRINCE PRINTS PRISON PRIZES PROBED PROBES PROOFS PROVED PROVES PRUNED
PRUNES PUDDLE PULLED PULSES PUMPED PUPILS PUPPET PURELY PUREST PURPLE PURSES PUSHED PUSHES PUZZLE
QUEENS QUOTED QUOTES RABBIT RACERS RACING RACKET RADIOS RADISH RAFTER RAGING RAIDED RAIDER RAINED
RAISED RAISES RAISIN RAKING RAMBLE RAMMED RANGED RANGER RANGES RANKED RANSOM RANTED RAPPED RARELY
RAREST RASCAL RASHES RATHER RATING RATION RATIOS RATTLE RAVENS RAVINE RAVING REACTS READER REALLY
REALMS REAPED REARED REASON REBELS RECALL RECENT RECIPE RECORD REDUCE REELED REFILL REFINE REFORM
REFUND REFUSE REGAIN REGARD REGION REGRET REIGNS REJECT RELATE RELAYS RELIED RELIEF RELIES REMAIN
REMARK REMIND REMOTE REMOVE RENAME RENTAL RENTED REPAIR REPEAL REPEAT REPORT RESCUE RESENT RESETS
RESIGN RESINS RESIST RESORT RESTED RESULT RETAIN RETIRE RETURN REVEAL REVIEW REVISE REWARD RHINOS
RIBBON RICHER RIDDLE RIDERS RIDGES RIDING RIFLED RIFLES RIGGED RIGHTS RINSED RINSES RIPENS RIPEST
RIPPED RIPPLE RISING RISKED RIVALS RIVERS ROAMED ROARED ROASTS ROBBED ROBINS ROBOTS ROCKED ROCKER
ROCKET RODENT RODEOS ROGUES ROLLED ROLLER ROOTED ROPING ROTATE ROTTED ROTTEN ROUNDS ROUTES ROVING
ROWING RUBBED RUBBER RUDEST RUINED RULERS RULING RUMOUR RUNNER RUSHED RUSHES RUSTED RUSTLE SACHET
SACRED SADDEN SADDLE SAFELY SAFEST SAFETY SAGGED SAILED SAILOR SAINTS SALADS SALMON SALONS SALTED
SALUTE SAMPLE SANDAL SASHES SATINS SAUCER SAUCES SAVING SAWING SAYING SCALED SCALES SCARCE SCARED
SCARES SCARFS SCENES SCENIC SCENTS SCHEME SCHOOL SCOLDS SCONES SCOOPS SCORED SCORES SCOURS SCOUTS
SCOWLS SCRAPE SCRAPS SCREAM SCREEN SCRIPT SEABED SEALED SEARCH SEASON SEATED SECOND SECRET SECURE
SEEING SEEMED SEESAW SELDOM SELECT SELLER SENIOR SENSED SENSES SENSOR SERENE SERIAL SERIES SERMON
SERVED SERVER SERVES SETTER SETTLE SEVERE SEWAGE SEWERS SEWING SHADED SHADES SHADOW SHAKES SHAMED
SHAMES SHAPED SHAPES SHARED SHARES SHARKS SHAVED SHAVES SHEARS SHEETS SHELLS SHIELD SHIFTS SHINES
SHIRTS SHIVER SHOCKS SHOOED SHOOTS SHORES SHOULD SHOUTS SHOVED SHOVEL SHOVES SHOWED SHOWER SHRINE
SHRINK SIDING SIFTED SIGHED SIGNAL SIGNED SILENT SILVER SIMPLE SINGER SINGLE SINNED SINNER SIPPED
SIRENS SISTER SIZING SKATED SKATER SKATES SKETCH SKEWER SKIERS SKIING SKILLS SKINNY SKIRTS SKULLS
SLANTS SLATES SLAVES SLEDGE SLEEPS SLEEPY SLEEVE SLEIGH SLICED SLICES SLIDES SLIGHT SLOGAN SLOPED
SLOPES SLOWED SLOWER SLOWLY SMEARS SMELLS SMILED SMILES SMOKED SMOKES SMOOTH SNACKS SNAILS SNAKES
SNARED SNARES SNARLS SNEAKS SNEAKY SNEERS SNEEZE SNORED SNORES SNORTS SNOUTS SNOWED SOAKED SOARED
SOBBED SOCIAL SOCKET SOFTEN SOFTER SOILED SOLVED SOLVES SONNET SOONER SOOTHE SORBET SORTED SOUNDS
SOWING SPACED SPACES SPADES SPARED SPARES SPARKS SPARSE SPEAKS SPEARS SPEEDS SPELLS SPENDS SPHERE
SPICES SPIDER SPIKED SPIKES SPILLS SPINES SPIRAL SPIRES SPIRIT SPLASH SPLITS SPOILS SPOKEN SPONGE
SPOONS SPORES SPORTS SPOUSE SPRANG SPRAYS SPREAD SPRING SPRINT SPROUT SPURTS SPYING SQUADS SQUARE
STABLE STACKS STAFFS STAGED STAGES STAINS STAIRS STAKED STAKES STALLS STAMPS STANCE STANDS STAPLE
STARCH STARED STARES STARRY STARTS STARVE STATED STATES STATUE STAYED STEADY STEAKS STEALS STEAMS
STEELS STEERS STEREO STICKS STICKY STIFLE STINGS STINKS STITCH STOATS STOLEN STONES STOOLS STOOPS
STORED STORES STOREY STORMS STORMY STOVES STRAIN STRAND STRAPS STRAWS STRAYS STREAK STREAM STREET
STRESS STRICT STRIDE STRIKE STRING STRIPE STRIPS STRIPY STRIVE STROKE STROLL STRONG STRUCK STUDIO
STURDY STYLES SUDDEN SUFFER SUGARS SUITES SUMMER SUNHAT SUNLIT SUNSET SUNTAN SUPPER SUPPLY SURGED
SURGES SWARMS SWAYED SWEARS SWEATS SWEATY SWEEPS SWEETS SWINES SWINGS SWIPED SWIPES SWITCH SWOOPS
SWORDS SYMBOL SYSTEM TABLES TABLET TACKED TACKLE TAGGED TAILOR TAKING TALENT TALKED TALLER TALONS
TAMING TANGLE TANGOS TANNED TAPERS TAPING TAPPED TARGET TARRED TARTAN TASSEL TASTED TASTES TAUGHT
TAUNTS TAVERN TEABAG TEACUP TEAMED TEAPOT TEASED TEASES TEMPER TEMPLE TENANT TENDED TENDER TENNER
TENNIS TENSED TENSES TERMED TESTED TESTER THANKS THEFTS THEMES THEORY THINGS THINKS THIRST THIRTY
THORNS THOUGH THRASH THREAD THREAT THRIVE THROAT THRONE THROWN THROWS THRUST THUMBS TICKED TICKET
TICKLE TIDIED TIDIES TIGERS TILING TILTED TIMBER TIMERS TIMING TINGLE TINKER TINKLE TINSEL TINTED
TIPPED TIPTOE TIRING TITLES TOASTS TOILED TOILET TOKENS TOMATO TONERS TONGUE TONICS TONING TOPICS
TORSOS TOSSED TOSSES TOTALS TOURED TOWARD TOWELS TOWERS TOWING TRACED TRACES TRACKS TRADED TRADER
TRADES TRAGIC TRAILS TRAINS TRAITS TRAMPS TRANCE TRAVEL TREADS TREATS TREATY TRENCH TRENDS TRIALS
TRIBES TRICKS TRICKY TRIFLE TRIPOD TROUTS TRUCKS TRUDGE TRUNKS TRUSTS TRUTHS TRYING TUCKED TUGGED
TULIPS TUMBLE TUNING TUNNEL TURBAN TURKEY TURNED TURNIP TURTLE TUTORS TWEEDS TWELVE TWENTY TWISTS
TYPING TYRANT UMPIRE UNABLE UNCLES UNEASY UNFAIR UNFOLD UNIONS UNITED UNITES UNKIND UNLESS UNLIKE
UNLOAD UNLOCK UNPACK UNPAID UNREAL UNRIPE UNSAFE UNSEEN UNSURE UNTIDY UNTIED UNTIES UNUSED UNWISE
UPDATE UPLOAD UPROAR UPSETS UPSIDE URGENT URGING USEFUL USHERS VACANT VALLEY VALUED VALUES VANISH
VELVET VERSES VIDEOS VIEWED VILLAS VIOLAS VIOLET VIOLIN VIPERS VISITS VOICES VOLUME VOTING VOWELS
VOWING WADING WAFERS WAGERS WAGGED WAGONS WAILED WAISTS WAITED WAITER WAKING WALKED WALKER WALLET
WALNUT WANDER WANTED WARDEN WARMED WARMER WARMLY WARNED WASHED WASHER WASHES WASTED WASTES WATERS
WAVING WEAKER WEAKLY WEALTH WEAPON WEASEL WEAVER WEAVES WEEDED WEIGHS WEIGHT WELDED WETTED WHALER
WHALES WHEELS WHINED WHINES WHITER WICKED WIDEST WIDOWS WIELDS WILDER WILTED WINDOW WINKED WINNER
WINTER WIPING WIRING WISDOM WISEST WISHED WISHES WITHIN WIZARD WOBBLE WOLVES WONDER WOODED WOODEN
WORKED WORKER WORLDS WOUNDS WREATH WRECKS WRISTS WRITER WRITES YACHTS YAWNED YEARLY YEASTS YELLED
YIELDS YOUTHS ZEBRAS ZIPPED

ABIDING ABUSING ACCEPTS ACCOUNT ACHIEVE ACTIONS ADAPTED ADDRESS ADMIRED ADMIRES ADOPTED ADORING
ADVERBS ADVERTS ADVISED ADVISES AFFORDS AGAINST AIMLESS AIRBAGS AIRLINE AIRPORT AIRSHIP ALARMED
ALERTED ALLOWED ALREADY ALTERED AMAZING AMBLING AMENDED AMOUNTS AMUSING ANCIENT ANIMALS ANISEED
ANNOYED ANOTHER ANSWERS ANTENNA ANTHEMS ANTLERS ANXIOUS APPEALS APPEARS APPLIED APPLIES ARCADES
ARCHERS ARCHING ARGUING ARISING ARMBAND ARMOURS ARMPITS ARRANGE ARRESTS ARRIVED ARRIVES ARTICLE
ARTISTS ASCENDS ASCENTS ASHAMED ASHTRAY ASPECTS ASPIRED ASPIRES ASPIRIN ASSERTS ASSISTS ASSURED
ASSURES ATHLETE ATTACKS ATTAINS ATTEMPT ATTENDS ATTRACT AUNTIES AUTHORS AUTUMNS AVENUES AVOIDED
AWAITED AWAKENS AWARDED AWKWARD AWNINGS BABOONS BACKING BADGERS BALANCE BALLADS BALLETS BALLOON
BALLOTS BANANAS BANDAGE BANDITS BANGERS BANGING BANGLES BANKERS BANNERS BANNING BARBERS BARGAIN
BARKING BARRELS BARRING BARROWS BASKETS BATHING BATTERY BATTING BATTLED BATTLES BEACHES BEACONS
BEAKERS BEAMING BEARDED BEARING BEASTLY BEATING BEAVERS BECAUSE BECOMES BEDROOM BEDSIDE BEDTIME
BEEHIVE BEETLES BEGGARS BEGGING BEHAVED BEHAVES BELIEFS BELIEVE BELONGS BENCHES BENDING BENEATH
BERRIES BESIDES BETRAYS BETTING BETWEEN BIDDING BINDING BISCUIT BISHOPS BLAMING BLANKET BLARING
BLASTED BLAZING BLEATED BLENDED BLENDER BLESSED BLESSES BLINDED BLINKED BLISTER BLOATED BLOCKED
BLOOMED BLOUSES BLOWING BLUSHED BOARDED BOASTED BOBBING BOILERS BOILING BOLDEST BOLTING BONUSES
BOOTING BORDERS BORROWS BOTHERS BOTTLES BOTTOMS BOUNCED BOUNCES BRACING BRACKET BRAKING BRAMBLE
BRASSES BRAVEST BREADTH BREATHE BREATHS BREEZES BRIBING BRIDGES BRISTLE BROADER BROTHER BROUGHT
BROWSED BROWSES BRUISED BRUISES BRUSHED BRUSHES BUBBLED BUBBLES BUCKETS BUDDIES BUDGETS BUDGIES
BUGGING BUILDER BULLETS BUMPING BUNDLED BUNDLES BURDENS BURNING BURROWS BURYING BUSIEST BUTTERS
BUTTONS CABBAGE CABINET CALLING CALMING CAMERAS CAMPERS CAMPING CANCELS CANDIES CANDLES CANNONS
CANTEEN CANYONS CAPABLE CAPITAL CAPPING CAPTAIN CAPTURE CARAMEL CARAVAN CAREERS CAREFUL CARPETS
CARRIED CARRIER CARRIES CARROTS CARTING CARTONS CARTOON CARVING CASHEWS CASHIER CASTING CASTLES
CATCHER CATCHES CATERED CAUSING CAVEMEN CEASING CEILING CELLARS CEMENTS CENTRAL CENTRES CEREALS
CERTAIN CHAINED CHAIRED CHAMBER CHANCES CHANGED CHANGES CHANNEL CHANTED CHAPELS CHAPTER CHARGED
CHARGER CHARGES CHARITY CHARTED CHASING CHATTED CHATTER CHEAPER CHEATED CHECKED CHEERED CHEESES
CHEETAH CHERUBS CHESSES CHEWING CHICKEN CHIMNEY CHIPPED CHIRPED CHOKING CHOOSES CHOPPED CINEMAS
CIRCLES CLAIMED CLAPPED CLASHED CLASHES CLASPED CLASSES CLATTER CLEANED CLEANER CLEARED CLEARER
CLEARLY CLICKED CLIENTS CLIMATE CLIMBED CLIMBER CLIPPED CLOSEST CLOSETS CLOSING CLOSURE CLUSTER
COACHES COASTAL COASTER COATING COFFEES COLDEST COLLARS COLLECT COLLEGE COLOURS COMBATS COMBINE
COMBING COMFORT COMMAND COMMENT COMPANY COMPARE COMPETE CONCEAL CONCERN CONCERT CONFESS CONFUSE
CONNECT CONSENT CONSIST CONTAIN CONTEST CONTROL CONVERT COOKING COOLING COPYING CORNERS CORRECT
COSTING COSTUME COTTAGE COTTONS COUNCIL COUNTED COUNTER COUNTRY COUPLES COURAGE COURSES COUSINS
COVERED COWARDS CRACKED CRACKER CRADLED CRADLES CRAMPED CRANING CRASHED CRASHES CRATERS CRAVING
CRAWLED CRAYONS CREAKED CREASED CREASES CREATED CREATES CREDITS CREEPER CRICKET CROAKED CROSSED
CROSSES CROWNED CRUISED CRUISES CRUSHED CRUSHES CRYSTAL CUDDLED CUDDLES CUPCAKE CURIOUS CURLING
CURSING CURTAIN CUSHION CUSTARD CUTTING CYCLING DABBING DAGGERS DAIRIES DAISIES DAMAGED DAMAGES
DAMPENS DAMSELS DANCERS DANCING DANGLED DANGLES DARKENS DARKEST DARTING DASHING DAYTIME DEALERS
DEALING DEAREST DEBATED DEBATES DECIDED DECIDES DECIMAL DECKING DECLARE DEEPENS DEEPEST DEFEATS
DEFENDS DEFINED DEFINES DEGREES DELAYED DELETED DELETES DELIGHT DELIVER DEMANDS DENIALS DENSEST
DENTING DENTIST DENYING DEPARTS DEPENDS DEPOSIT DERAILS DERIVED DERIVES DESCEND DESCENT DESERTS
DESERVE DESIGNS DESIRED DESIRES DESPAIR DESPISE DESPITE DESSERT DESTROY DETAILS DETAINS DETECTS
DETESTS DEVELOP DEVICES DEVISED DEVISES DIALECT DIALING DIAMOND DIARIES DIESELS DIGESTS DIGGING
DILATED DILATES DIMMING DINNERS DIPPING DISCUSS DISEASE DISLIKE DISPLAY DISTANT DISTURB DITCHES
DIVERTS DIVIDED DIVIDES DOCTORS DOLLARS DOLPHIN DONATED DONATES DONKEYS DONNING DOTTING DOUBLED
DOUBLES DRAGGED DRAGONS DRAINED DRAPING DRAWERS DRAWING DREADED DREAMED DREAMER DRESSED DRESSER
DRESSES DRIFTED DRILLED DRIPPED DRIVERS DRIVING DRONING DROOPED DROPPED DROWNED DRUMMED DRUMMER
DUMPING DUSTBIN DUSTERS DUSTING DUSTPAN EARACHE EARDRUM EARLIER EARNEST EARNING EARRING EARWIGS
EASIEST EASTERN ECONOMY EDITING EDITORS EDUCATE EFFORTS ELASTIC ELDERLY ELECTED ELEGANT ELEMENT
EMOTION EMPIRES EMPTIED EMPTIES ENABLED ENABLES ENDLESS ENDURED ENDURES ENEMIES ENGINES ENJOYED
ENLARGE ENTERED ENTRIES EQUALED ERASERS ERASING ERRANDS ERUPTED ESCAPED ESCAPES ESTATES ETERNAL
EVADING EVENING EXAMINE EXAMPLE EXCUSED EXCUSES EXISTED EXPANDS EXPECTS EXPERTS EXPLAIN EXPLODE
EXPLORE EXPRESS EYEBALL EYEBROW EYELIDS FABRICS FACTORS FACTORY FAILING FAILURE FAINTED FAIREST
FAIRIES FALLING FAMINES FANNING FARMERS FARMING FASHION FASTENS FASTEST FATHERS FATTENS FEARING
FEASTED FEATHER FEATURE FEEDING FEELING FELLOWS FEMALES FENCING FERRETS FERRIES FERTILE FESTERS
FETCHED FETCHES FIBBING FIDDLED FIDDLES FIGURES FILLING FILTERS FINALLY FINANCE FINDING FINGERS
FIREMEN FIRMEST FISHING FITTING FLAPPED FLARING FLASHED FLASHES FLATTEN FLATTER FLAVOUR FLIGHTS
FLIPPED FLOATED FLOODED FLORIST FLOWERS FLOWING FOLDERS FOLDING FOLLOWS FOOLING FOOLISH FOOTMAN
FORCING FOREIGN FORESTS FORGAVE FORGETS FORGING FORMING FORTUNE FOSSILS FOSTERS FOUNDED FRAGILE
FRAMING FREEDOM FREEING FREEZES FRIDGES FRIENDS FRINGES FROWNED FURTHER FUTURES GAGGING GAINING
GALLERY GAMBLED GAMBLES GANDERS GARAGES GARDENS GARLICS GARMENT GARTERS GASKETS GASPING GATHERS
GEARING GENDERS GENERAL GENTLER GENUINE GESTURE GETTING GIGGLED GIGGLES GINGERS GLACIER GLANCED
GLANCES GLARING GLASSES GLAZING GLEAMED GLIDING GLISTEN GLITTER GLOATED GLOWING GOBLINS GOLFERS
GRABBED GRACING GRADING GRAMMAR GRANDMA GRANDPA GRANITE GRANTED GRASPED GRASSES GRATING GRAVELS
GRAVIES GRAZING GREASED GREASES GREATER GREENER GREETED GRILLED GRIMACE GRINNED GRIPPED GROANED
GROCERS GROPING GROUNDS GROWING GROWLED GRUNTED GUARDED GUESSED GUESSES GUIDING GUITARS GUTTERS
HAILING HAIRCUT HAIRPIN HALTING HAMLETS HAMMERS HAMPERS HAMSTER HANDBAG HANDING HANDLED HANDLES
HANGERS HANGING HAPPENS HARBOUR HARDEST HARMING HARVEST HASTENS HATCHED HATCHES HATCHET HATREDS
HAULING HAUNTED HEADERS HEADING HEADSET HEALING HEALTHS HEALTHY HEAPING HEARING HEATERS HEATHER
HEATING HEAVENS HEAVIER HEAVING HEIGHTS HELMETS HELPERS HELPFUL HELPING HERMITS HERSELF HIMSELF
HINDERS HINTING HISTORY HITTING HOLDERS HOLDING HOLIDAY HONOURS HOOKING HOPPING HORNING HOSTAGE
HOSTELS HOSTILE HOTTEST HOVERED HOWEVER HOWLING HUGGING HUMMING HUNDRED HUNGERS HUNTERS HUNTING
HURDLES HURRIED HURRIES HURTING HUSBAND HUSTLED HUSTLES IGNORED IGNORES ILLNESS IMAGINE IMPACTS
IMPORTS IMPRESS IMPROVE INCLUDE INCOMES INDOORS INFANTS INFECTS INFESTS INFLATE INFORMS INHERIT
INJURED INJURES INMATES INSECTS INSERTS INSISTS INSPECT INSPIRE INSTALL INSTEAD INSULTS INTENDS
INTENSE INVENTS INVESTS INVITED INVITES INVOLVE INWARDS ISLANDS ISOLATE JABBING JACKETS JAMMING
JANGLED JANGLES JELLIES JERSEYS JOGGING JOINING JOURNEY JUDGING JUMPERS JUMPING JUNGLES JUSTICE
KEEPERS KEEPING KENNELS KERNELS KESTREL KETTLES KICKING KIDNAPS KILLING KINDEST KISSING KITCHEN
KITTENS KNEELED KNIGHTS KNITTED KNOCKED KNOWING LABELED LACKING LADDERS LAGGING LANDING LANTERN
LAPPING LAPTOPS LARGEST LASHING LASTING LAUGHED LAUNDRY LAWYERS LAYOUTS LEADERS LEADING LEAFLET
LEAGUES LEAKING LEANING LEAPING LEARNED LEARNER LEASING LEATHER LEAVING LECTURE LEGENDS LEISURE
LENDING LENGTHS LESSONS LETTERS LETTING LETTUCE LEVELED LIBRARY LICKING LIFTING LIGHTER LIMITED
LIMPING LINGERS LINKING LISTENS LISTING LITERAL LITTERS LIZARDS LOADING LOANING LOBBIES LOBSTER
LOCATED LOCATES LOCKERS LOCKETS LOCKING LODGERS LODGING LONGEST LONGING LOOKING LOOPING LOOSENS
LORRIES LOTIONS LOUDEST LOUNGES LOWERED LUGGAGE LUNCHES MACHINE MAGICAL MAGNETS MAGPIES MAIDENS
MAILING MALLETS MANAGED MANAGER MANAGES MANNERS MANNING MANSION MARBLES MARCHED MARCHES MARGINS
MARKERS MARKETS MARKING MARRIED MARRIES MARVELS MASHING MASSIVE MASTERS MATCHES MATTERS MEADOWS
MEANING MEASURE MEDICAL MEETING MELTING MEMBERS MENACES MENDING MENTION MERGING MESSAGE METEORS
METHODS MILDEST MILEAGE MILLION MINDING MINERAL MINGLED MINGLES MINUTES MIRACLE MIRRORS MISSING
MISTAKE MITTENS MIXTURE MOANING MOMENTS MONKEYS MONSTER MOPPING MORNING MOTHERS MOTIONS MOUNTED
MUDDLED MUDDLES MUMMIES MURDERS MUSCLES MUSEUMS MUSICAL MUSTARD MUTTERS MYSTERY NAGGING NAILING
NAPKINS NAPPING NATIONS NATURAL NATURES NEAREST NEARING NEATEST NECTARS NEEDING NEEDLES NEITHER
NEPHEWS NERVOUS NESTING NESTLED NESTLES NETTLES NEUTRAL NICKELS NIPPING NODDING NOODLES NOTHING
NOTICED NOTICES NOVICES NUMBERS OATMEAL OBEYING OBJECTS OBSERVE OBTAINS OBVIOUS OFFENDS OFFERED
OFFICES OPENING OPERATE OPINION ORANGES ORCHARD ORCHIDS ORDEALS ORDERED ORPHANS OSTRICH OUTDOOR
OUTFITS OUTLAWS OUTLETS OUTLINE OUTSIDE OYSTERS PACKAGE PACKETS PACKING PADDING PAINFUL PAINTED
PAINTER PAIRING PALACES PANCAKE PANTHER PANTING PARADED PARADES PARCELS PARDONS PARENTS PARKING
PARROTS PARSLEY PARTIES PARTING PARTNER PASSAGE PASSING PASSIVE PASTELS PASTIES PASTIME PASTORS
PASTURE PATIENT PATROLS PATTERN PATTING PAUSING PAYMENT PEACHES PEANUTS PEASANT PEBBLES PEELING
PEEPING PEERING PEGGING PELLETS PELTING PENALTY PENCILS PENGUIN PENNIES PENNING PENSION PENSIVE
PEOPLES PEPPERS PERFECT PERFORM PERHAPS PERIODS PERMITS PERSONS PESTERS PETROLS PETTING PHASING
PHONING PHRASES PICKING PICKLES PICNICS PICTURE PIGEONS PIGLETS PIGTAIL PILLARS PILLOWS PINCHED
PINCHES PINNING PIONEER PIRATES PISTOLS PISTONS PITCHER PITCHES PLACING PLAINER PLANETS PLANNED
PLANNER PLANTED PLANTER PLASTER PLASTIC PLATING PLATTER PLAYERS PLAYING PLEADED PLEASED PLEASES
PLEDGED PLEDGES PLOTTED PLUGGED PLUMBER PLUNGED PLUNGES POACHED POACHES POCKETS POINTED POINTER
POISING POISONS POLICES PONDERS POODLES POOREST POPPING POPULAR PORCHES PORTALS PORTERS POSTAGE
POSTERS POSTING POSTMAN POSTMEN POTTERS POUNCED POUNCES POUNDED POURING POVERTY POWDERS POWERED
PRAISED PRAISES PRANCED PRANCES PRAYERS PRAYING PREDICT PREFERS PREPARE PRESENT PRESSED PRESSES
PRETEND PREVENT PREVIEW PRICING PRIESTS PRINCES PRINTED PRINTER PRISONS PRIVATE PROBING PROBLEM
PRODUCE PRODUCT PROMISE PROTECT PROTEIN PROTEST PROVIDE PROVING PRUNING PUDDING PUDDLES PULLING
PUMPING PUPPETS PUPPIES PUSHING PUTTING PUZZLED PUZZLES QUARTER QUICKLY QUIETER QUOTING RABBITS
RACKETS RAFTERS RAIDERS RAIDING RAILWAY RAINBOW RAINING RAISING RAISINS RAMBLED RAMBLES RAMMING
RANGERS RANGING RANKING RANSOMS RANTING RAPPING RASCALS RATINGS RATIONS RATTLED RATTLES RAVINES
REACHED REACHES REACTED READERS READILY READING REALISE REALITY REAPING REARING REASONS RECALLS
RECEIPT RECEIVE RECIPES RECORDS RECOVER REDUCED REDUCES REELING REFILLS REFINED REFINES REFLECT
REFORMS REFUNDS REFUSED REFUSES REGAINS REGARDS REGIONS REGRETS REGULAR REJECTS RELATED RELATES
RELAXED RELAXES RELEASE RELIEFS RELIEVE RELYING REMAINS REMARKS REMINDS REMOVED REMOVES RENAMED
RENAMES RENTALS RENTING REPAIRS REPEALS REPEATS REPLACE REPLIED REPLIES REPORTS REPTILE REQUEST
REQUIRE RESCUED RESCUES RESENTS RESERVE RESIGNS RESISTS RESOLVE RESORTS RESPECT RESTART RESTFUL
RESTING RESTORE RESULTS RETAINS RETIRED RETIRES RETREAT RETURNS REVEALS REVERSE REVIEWS REVISED
REVISES REWARDS RIBBONS RIDDING RIDDLES RIFLING RIGGING RINGING RINSING RIPENED RIPPING RIPPLED
RIPPLES RISKING ROAMING ROARING ROASTED ROBBING ROCKERS ROCKETS ROCKING RODENTS ROLLERS ROLLING
ROOFTOP ROOSTER ROOTING ROTATED ROTATES ROTTING ROUGHLY ROUTINE RUBBING RUINING RUMOURS RUNNERS
RUNNING RUSHING RUSTING RUSTLED RUSTLES SACHETS SADDENS SADDEST SADDLES SAGGING SAILING SAILORS
SALMONS SALUTED SALUTES SAMPLES SANDALS SANDPIT SARDINE SAUCERS SAUSAGE SCALING SCANNED SCARING
SCARLET SCATTER SCHEMES SCHOLAR SCHOOLS SCIENCE SCOLDED SCOOTER SCORING SCOURED SCOUTED SCOWLED
SCRAPED SCRAPER SCRAPES SCRATCH SCREAMS SCREENS SCRIPTS SEABEDS SEAGULL SEALING SEASICK SEASIDE
SEASONS SEATING SEAWEED SECONDS SECRETS SECTION SEEKING SEEMING SEESAWS SELECTS SELLERS SELLING
SENDING SENSING SENSORS SERIALS SERIOUS SERMONS SERPENT SERVANT SERVERS SERVICE SERVING SETTERS
SETTING SETTLED SETTLES SEVENTH SEVENTY SEVERAL SHADING SHADOWS SHAKING SHALLOW SHAMING SHAPING
SHARING SHARPER SHATTER SHAVING SHEARED SHELTER SHERBET SHIELDS SHIFTED SHINGLE SHINING SHIVERS
SHOCKED SHOOING SHOPPED SHOPPER SHORTEN SHORTER SHOUTED SHOVELS SHOVING SHOWERS SHOWING SHRINES
SHRINKS SIFTING SIGHING SIGNALS SIGNING SILENCE SILVERS SIMILAR SIMPLER SINCERE SINGERS SINGING
SINKING SINNERS SINNING SIPPING SISTERS SITTING SIXTEEN SKATERS SKATING SKEWERS SKIDDED SKIPPED
SLAMMED SLANTED SLAPPED SLASHED SLASHES SLEDGES SLEEVES SLEIGHS SLENDER SLICING SLIDING SLIPPED
SLIPPER SLITHER SLITTED SLOGANS SLOPING SLOWEST SLOWING SMALLER SMARTER SMASHED SMASHES SMEARED
SMELLED SMILING SMOKING SNAPPED SNARING SNARLED SNEAKED SNEAKER SNEERED SNEEZED SNEEZES SNIPPED
SNORING SNORTED SNOWING SNOWMEN SOAKING SOARING SOBBING SOCKETS SOFTENS SOILING SOLDIER SOLVING
SOMEHOW SOMEONE SONNETS SOOTHED SOOTHES SORBETS SORTING SOUNDED SPACING SPANIEL SPANNER SPARING
SPARKED SPARKLE SPARROW SPEAKER SPEARED SPECIAL SPELLED SPHERES SPIDERS SPIKING SPILLED SPINACH
SPIRALS SPIRITS SPITTED SPOILED SPONGES SPORTED SPOTTED SPOUSES SPRAYED SPREADS SPRINGS SPRINTS
SPROUTS SPURTED SQUARES SQUEEZE STABBED STACKED STADIUM STAGGER STAGING STAINED STAKING STALLED
STAMPED STANCES STAPLED STAPLER STAPLES STARING STARTED STARTER STARTLE STARVED STARVES STATELY
STATING STATION STATUES STAYING STEAMED STEAMER STEEPER STEEPLE STEERED STEPPED STEREOS STERILE
STEWARD STICKER STIFLED STIFLES STIRRED STOMACH STOOPED STOPPED STORAGE STOREYS STORIES STORING
STORMED STRAINS STRANDS STRANGE STRAYED STREAKS STREAMS STREETS STRETCH STRIDES STRIKER STRIKES
STRINGS STRIPES STRIVES STROKED STROKES STROLLS STUDENT STUDIED STUDIES STUDIOS STUMBLE SUBJECT
SUCCEED SUFFERS SUGGEST SUMMERS SUNBEAM SUNDIAL SUNHATS SUNRISE SUNSETS SUNTANS SUPPERS SUPPORT
SUPPOSE SURFACE SURGEON SURGING SURNAME SURVIVE SUSPECT SUSPEND SUSTAIN SWALLOW SWAPPED SWARMED
SWAYING SWEATED SWEATER SWEETER SWIPING SWOOPED SYMBOLS SYSTEMS TABLETS TACKING TACKLED TACKLES
TAGGING TAILORS TALENTS TALKING TALLEST TANGLED TANGLES TANNING TAPERED TAPPING TARGETS TARRING
TARTANS TASSELS TASTING TAUNTED TAVERNS TEABAGS TEACHER TEACHES TEACUPS TEAMING TEAPOTS TEARING
TEASING TEATIME TEENAGE TELLING TEMPERS TEMPLES TENANTS TENDING TENNERS TENSING TERMING TERRACE
TESTERS TESTING THANKED THEATRE THIEVES THINNER THIRSTS THIRSTY THISTLE THREADS THREATS THRIVED
THRIVES THROATS THRONES THROUGH THRUSTS THUNDER TICKETS TICKING TICKLED TICKLES TIGHTER TILTING
TIMBERS TINGLED TINGLES TINIEST TINKERS TINKLED TINKLES TINSELS TINTING TIPPING TIPTOES TOASTED
TOASTER TODDLER TOILETS TOILING TONGUES TONIGHT TORCHES TORNADO TOSSING TOUCHED TOUCHES TOURING
TOURIST TOWARDS TOWERED TRACING TRACKED TRACTOR TRADERS TRADING TRAFFIC TRAGEDY TRAILED TRAILER
TRAINED TRAINER TRAITOR TRAMPED TRAMPLE TRANCES TRAPPED TRASHES TRAVELS TREATED TREETOP TREMBLE
TRIBUTE TRICKED TRICKLE TRIFLES TRIMMED TRIPLET TRIPODS TRIPPED TROOPER TROTTED TROUBLE TROUSER
TRUDGED TRUDGES TRUMPET TRUSTED TUCKING TUGGING TUMBLED TUMBLES TUMMIES TUNNELS TURBANS TURKEYS
TURNING TURNIPS TURTLES TWISTED TWISTER TYPICAL TYRANTS UMPIRES UNAWARE UNFOLDS UNHAPPY UNIFORM
UNITING UNKNOWN UNLOADS UNLOCKS UNPACKS UNUSUAL UPDATED UPDATES UPGRADE UPLOADS UPROARS USELESS
VALLEYS VALUING VAMPIRE VARIETY VARIOUS VEHICLE VELVETS VERSION VETERAN VIEWING VILLAGE VINEGAR
VINTAGE VIOLENT VIOLETS VIOLINS VISIBLE VISITED VISITOR VOLCANO VOLTAGE VOLUMES WAGGING WAILING
WAITERS WAITING WALKERS WALKING WALLETS WALNUTS WANDERS WANTING WARDENS WARMEST WARMING WARNING
WARSHIP WARTIME WASHERS WASHING WASTING WATCHED WATCHES WATERED WEAKEST WEALTHY WEAPONS WEARING
WEASELS WEATHER WEAVERS WEAVING WEBSITE WEDDING WEEDING WEEKDAY WEEKEND WEEPING WEIGHED WEIGHTS
WELCOME WELDING WESTERN WETSUIT WETTING WHALERS WHETHER WHINING WHIPPED WHISPER WHISTLE WHOEVER
WIELDED WILDEST WILTING WINDING WINDOWS WINKING WINNERS WINNING WINTERS WISDOMS WISHING WITCHES
WITHOUT WITNESS WIZARDS WOBBLED WOBBLES WONDERS WORKERS WORKING WORRIED WORRIES WOUNDED WRAPPED
WREATHS WRECKED WRESTLE WRITERS WRITING WRITTEN YAWNING YELLING YIELDED ZIPPING
