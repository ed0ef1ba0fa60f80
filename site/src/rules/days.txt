BINGO SWINE SWEETS SEASON BAWLED PHASING SCARING
ORBIT SHOUT HAIRED HEARSE RESIST NESTING TENANTS
WOMEN ACTOR ANGELS REWIND DABBED SPINACH STARRED
SHONE AROSE SANITY SHAPES RANTED ROUTINE PARKING
SHORE GAUNT SILENT LASHES PRAISE SEASIDE HEADSET
POUTS PIERS SHOUTS GRAINS SHADED SLAYING HEATHER
BISON AISLE SHOOED MIDAIR NOISES PERKING SUPPORT
RAIDS ALIKE DIALED RAVINE SEABED MARINES ARMBAND
AWAKE BEGIN SCOOPS SIFTED SADDEN ROUNDER MAGENTA
ALIVE SWIPE STYLED ASPIRE TARGET RIPENED RATINGS
MOIST TEACH TUBING DEFEND REPLAY DEFINED REFUNDS
STOOD SHAKY PELTED RAGING REUSED SEABIRD DEMANDS
BASIS GOATS AMUSES ANTHEM MAKING SANDING SOARING
HASTY PAILS BIASED BEASTS PALACE DADDIES TAPERED
SUITE BORED WALLET DONATE HUMANS LAPPING MINUTES
SCOOP ISSUE REARED REGION OPERAS SPREADS PASTING
SLAYS OTHER ROAMED RAFTED BRAINS SALUTED PROTEST
BOAST SPIED SALTED SHARED THROAT MARRIED SNEERED
RUINS RAISE HOWLED AMAZED ROBBED TAILORS SMEARED
ALONE SWEAT BELLOW MAILED RIBBED SWEETEN RETIRED
MANGO APRON BRIBED SLOWED SHAMED STUDIED TRIDENT
BRAIN GIANT BREATH TAPING ARISES SPIRALS TWEAKED
HEADS LINED HEALTH BREEDS BARKED DEFENSE SUNRISE
TROUT PILOT TIPTOE EARNED SWINES TACKLED SMASHES
RAINY PESTO HAIRDO ROTATE BINGOS SPORTED SLANTED
WROTE MANOR EDITOR PARENT RISING TINIEST TALLIES
WADES ROWED RODENT HEALER BREWED RESTART INMATES
POINT BEGUN SAILOR SEATED TARTAN TIPTOES DREADED
SCOUT RAINS SPARED DOTING MAIDEN REGIONS REREADS
AWARD BOARD BESIDE LINENS PEANUT TABLETS REPLAYS
ASHES BOATS DASHED LASHED PLAYED EARBUDS ANYTIME
SOWED TUTUS BOWLED SUITES HARMED POTTIES DISABLE
AHEAD AUNTS BURPED BARBED AIRBED SPARING STAPLED
ADORE SALTY STOOPS SHAPED ROARED STOREYS PAUSING
MASON LOGIN ASPECT BASKED RUBBED TRACKED RODENTS
TUTOR SOUPS TREATY MAGNET REFUSE HEALERS RESORTS
AIMED SOLID LOWEST SUNSET BLADES EARRING RAIDING
ABIDE BONUS TALENT RATHER EARBUD SAILORS SHOWERS
SATIN POKER BARRED HAMLET SWEATY MASSAGE NESTLED
EXITS ADOPT RAPPER TABLET DRONED RENAMED TRIPLED
POISE PAINS DINING TARRED ODOURS DESIRED LEATHER
SEATS SCOOT PRAYED PAUSED AGENTS TEASING RESISTS
STONY AWARE PARTED ELATED BLAMED AGAINST ASHAMED
ARMED PAPER AMUSED LAPPED DAMPER AUNTIES LARGEST
PLAIT ACUTE MOANED RUMOUR DOSING RUSTING LABELED
SAINT HEATH PARADE SEESAW ABIDES MADDEST ATTENDS
PAUSE HEARD THREAT BEAMED WILLED REACHES GRADING
MEANS GAINS PROPER TUTORS SPIRAL NECTARS STORIES
BEING HOUSE LIFTED BOBBED SWAYED STAGING SLOSHES
AGONY STOOP BAKERY TEAPOT ADMIRE NIPPING DONATED
STOUT MITES DINGOS HEAVES RAISED REWINDS DAMPENS
OPERA HONEY GASKET RAIDER SHEETS TRAINED STRAYED
ARMOR WHEAT ORDEAL HAUNTS SNOUTS PAINTER ARISING
SHINY TOGAS WALLED HOARSE ASKING SORTING REDOING
TOKEN MONEY SUNTAN SETUPS ABSENT STABBED SLOPING
RATED NOMAD PROBES LIMPET SCOUTS MANAGER INTENSE
STEAM TANGO HEATHS REMEDY SHOWED DREAMED ENABLED
PAINT AREAS SHINES MINUTE HEAVED SHAKING LEADING
STORY LEANT BOLTED BASHED SCOOTS TARGETS RAISINS
MAYOR EXACT LADIES HOOKED ADORED RANKING INVENTS
PROBE PLAIN PLAYER PLANET ABIDED REPLICA THICKEN
BUOYS TOAST LOBBED SHADOW REREAD PURPOSE SHAMING
LEADS SPOUT HEAVEN AIRBAG SEWAGE REEKING SALTING
AMUSE ACORN RAISES THEORY SUITED SANDPIT SLASHES
WADED MAYBE ROASTS AMBLED HOUSED REFINED TRAILED
ANNOY TRAYS SWIPED HEARTY RELAYS GREASED RESTORE
SHADY SAWED HALTED HAILED SHOWER ANTHEMS ASPIRED
WAGON MEATY BURNED RAISIN GENIES NOTEPAD PROPOSE
TAMER HEIRS LINEAR PEELER RAPPED SPRINGY DUSTPAN
OWING ALONG REAPED SWEATS ASSIGN GRASPED THEATRE
READS WAITS ARMING RATING LIMPED ENDLESS ROTATES
SHEET OWNED HIDDEN DIETED BATHES STORING RAISING
AGING TOADS ROBINS AMENDS LENTIL GARMENT TOENAIL
IDEAL IMAGE TAUNTS HOUSES DISHED MANAGES ROARING
BARED SHAPE SIDING GIANTS BASKET SEABEDS STAKING
ARISE AGENT ASCENT BADDIE ROTTEN STUBBED POOREST
SUITS SWEET BECAME BATHED EYELID THROATS RAVINES
GOING DAISY MEADOW SHADES BRIBES ANIMATE THICKER
SADLY BREAD SUNHAT DURING EVADES MINUSES HARDEST
MENUS HEARS SACHET PRAYER SATINS SENATOR TOWERED
SNOUT RIOTS BARGED TINIER PLATED MANAGED TRAGEDY
WOMAN EASEL GOINGS ADORES BARONS THREATS GEARING
APART MEATS HERONS HAMPER BEGGAR TALENTS RAPPERS
DEANS MAIDS EVADED SUNLIT TANGOS SHORTEN NAPPING
WAIST SHADE SHINED PERSON DEMAND PAINING MANGOES
ANGEL AGAIN LEAPED STEAMS AISLES REMAINS EARWIGS
BARON BEGAN HEARTS BRIDES BUSHES REWARDS SPOUTED
INGOT LEAST RAIDED TROUTS ORBITS ARRANGE DEFENDS
PEARS TAXIS DENIED SEALED TRUANT STOPPER REGAINS
OILED HOIST HOODED PASTOR REPEAL POSTING SNORTED
