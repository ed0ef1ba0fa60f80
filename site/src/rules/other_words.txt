O

AW AX AY EH EM EN ER EX FA HA HM HO ID LA LO MI MU NU OI OK OP OW PI QI RE TA TI UH UM XI YA YE YO

AAH ABS ADO AFT AHA AIL AIN AIT ALB ALP ALT AMP ANE APP APT ARC ARR ASP ASS AUK AVE AWE AWL AWN AYE
BAA BAH BAP BEY BIO BIS BIZ BOA BOD BOG BOO BOP BOT BRO BUB BUM BUR BYE CAD CAM CAW CAY CEL CHI CIG
CIS COL CON COO COR COS COX COY CRU CUD CUR DAG DAL DAP DEB DIN DIS DOB DOC DOE DOH DOS DUB DUH DUN
DUO EBB ECU EEK EFT EGO EKE ELK ELL EMO EMS EMU EON ERE ERG ERN ERR ETA EWW FAB FAH FAX FAY FEN
FEY FEZ FID FIE FOB FOP FRO FUG GAB GAD GAL GAR GAY GEE GEN GID GIT GNU GOA GOB GOO GUV HAJ HAP HAW
HEH HEP HEW HEX HIE HMM HOB HOD HOI HON HOY HUE HUH ICK IDS IFS ILK INS ION IRE IRK ISM IWI JAG JAY
JIB JIG JOT JOW JUN JUT KAT KEA KEF KEN KIF KIN KIP KOI LAC LAM LAR LAV LAX LEA LEE LEI LEY LIB LIN
LOB LOP LOX LUG LUV LUX LYE MAG MAM MAR MAS MAW MAX MAY MED MEG MEH MEW MIC MID MIL MIN MIR MOA MOD
MOM MOO MOS MOT MUN MUS NAB NAE NAH NAN NAY NEB NEE NIL NIX NOB NON NOS NTH NUB OAF OBA OBI OCH ODE
OFT OHM OHO OHS OIK OLE OOF OOH OPE OPS ORB ORC OUD OVA PAH PAP PAR PAS PAX PEC PED PEE PEP PER PHI
PHO PIC PIX PLY POI POM POO POW POX PRO PRY PSI PUD PUG PUS PYX QUA RAD RAH RAI REC REG REM REP RET
REV RHO RIA ROC ROE RUE SAB SAC SAL SAX SEC SER SHH SIB SIC SIM SIS SKA SOL SOP SOT SOU SOY SUP
SUS TAD TAE TAJ TAM TAO TAT TAU TAW TED TEE TEG TET THO THY TIC TIL TIT TOD TOG TOM TOR TSK TUI TUM
TUN TUT TUX UGH ULU UMP UNI UPS URB UTE VAC VEE VEX VIA VIE VIG VIM VIS VOX WAD WAN WEN WHA WIZ WOO
WOT WRY WYE XIS YAH YAM YAP YAW YAY YEA YEH YEN YEP YEW YIN YIP YOB YON YOW YUK YUM YUP ZAG ZAP ZED
ZEN ZIG ZIT

ABBE ABED ABET ABLY ABUT ACED ACER ACHY ACME ACNE ADZE AEON AERO AFAR AFRO AGAR AGOG AGUE AHAS AHEM
AHOY AIDE AILS AIRY AKIN ALAS ALBA ALBS ALEE ALGA ALIT ALLS ALLY ALMS ALOE ALPS ALTO ALTS ALUM AMID
AMMO AMOK AMPS AMYL ANDS ANEW ANKH ANON ANTE ANTI APED APER APEX APPS APSE AQUA ARCS ARES
ARIA ARID ARTY ARUM ARVO ARYL ASHY ASPS ATES ATOP AUKS AURA AUTO AVER AVES AVID AVOW AWED AWES
AWLS AWNS AWRY AXED AXIL AXIS AXLE AXON AYAH AYES BAAS BABE BACH BADE BAHS BAHT BAIL BALE BALK BALM
BANE BANI BAPS BARB BARD BARF BASH BASK BASS BAST BATE BATT BAUD BAWL BEAU BECK BEEP BEET BERG
BERK BERM BETA BEVY BEYS BIAS BICE BIDE BIER BIFF BIGS BILE BILK BING BIOS BISE BLAB BLAG BLAH BLAT
BLED BLIP BLOB BLOC BLOG BLOT BLUE BLUR BOAS BOCK BODE BODS BOGS BOLA BOLE BOLL BOMB BOND BONG BONK
BOOM BOON BOOR BOOS BOPS BORA BOSH BOSK BOTS BOUT BOXY BOZO BRAD BRAE BRAG BRAN BRAY BREW BRIE
BRIG BRIO BROS BUBO BUBS BUCK BUDO BUFF BULK BUMF BUMS BUNG BUNK BUNT BURG BURL BURP BURR BURS BUSK
BUSS BUST BUTS BUTT BUZZ BYES BYRE BYTE CADS CAFF CALK CAMS CANT CAPO CAPT CARK CARP CATE CAWS CAYS
CECA CEDE CERT CHAD CHAR CHIC CHIS CHIT CHOC CHOW CHUB CHUG CHUM CIAO CIGS CINE CITE CLAD CLAM CLEF
CLEW CLOD CLOG CLOP CLOT CLOY COAX COCA COCK COCO CODA CODS COED COHO COIF COIR COKE COLS COLT COMA
COMP CONK CONS CONY COOP COOS COOT CORF CORM COSH COTE COUP COVE COWL COYS COZY CRAG CRAM CRAW
CRAY CRED CRIB CRUD CRUS CRUX CUDS CUED CUFF CULL CULT CURB CURD CURS CURT CUSP CUSS CYAN CYST CZAR
DACE DADO DAFT DAGS DAIS DALE DANG DANK DARN DAUB DAZE DEBS DEEM DEFT DEFY DELI DELL DEMI DERE
DERV DEVS DEWS DEWY DHOW DIBS DIDO DIFF DIKE DILL DIME DING DINK DINS DINT DIRK DIRL DISK DITZ
DIVA DOBS DOCK DOCS DODO DOER DOFF DOGE DOJO DOLE DOLT DONA DONG DOOM DOPA DOPE DORK DORM DORY DOSH
DOSS DOST DOTH DOUR DOZY DRAB DRAM DRAT DRAY DREE DREG DRUB DRUG DRYS DUBS DUCT DUDE DUEL DUES DUFF
DUGS DULY DUMB DUNG DUNK DUNS DUOS DUPE DUSK DYAD DYER DYNE EARL EAVE EBBS ECHO ECRU ECUS EDDY EDGY
EELY EGAD EGOS EIDE EKED EKES ELAN ELKS ELLS EMIR EMIT EMOS EMUS ENVY EONS EPEE EPIC ERGO ERGS
ERRS ERST ESPY ETAS ETCH ETUI EURO EWER EXEC EXES EXIT EXPO EYER FABS FADO FAFF FAIN FANE FANG FARO
FATS FAUN FAUX FAVE FAWN FAYS FAZE FEAT FEDS FEND FENS FESS FEST FETA FETE FEUD FIAT FIEF FIFE
FILO FINK FIRN FIST FIVE FIZZ FLAB FLAK FLAM FLAN FLAW FLAX FLAY FLEE FLEX FLIT FLOE FLOG FLOP FLUB
FLUE FLUX FOAL FOBS FOCI FOGY FOHN FONT FOPS FORA FORB FORD FOUL FOUR FOWL FOXY FRAG FRAP FRAT FRAY
FRET FROS FUME FUMY FUND FUNK FURL FURN FURY FUSS FUTZ FUZZ GABS GADS GAFF GAGA GAGE GAIT GALL
GALS GAMY GAOL GARB GARS GASH GAWD GAWK GAWP GAYS GEED GEEK GEES GEEZ GELD GELT GENS GENT GHAT GHEE
GIBE GILD GILL GILT GIRD GIRN GIRO GIRT GIST GITE GITS GLAM GLEE GLEN GLIB GLIM GLOB GLOP GLUM
GLUT GNAT GNAW GNUS GOAD GOBS GOER GONG GONK GOOF GOON GOOP GORE GORP GOTH GOUT GRAD GRAM GRAN GRAY
GREP GROG GROK GRUB GRUE GUFF GULP GUNK GURU GUSH GUST GUVS GYBE GYRO GYVE HAAR HACK HAEM HAFT HAJJ
HAKA HAKE HALE HALO HANK HAPS HARK HART HASH HASP HAST HATH HAWS HAYS HAZE HEBE HECK HEED HEFT HELL
HELM HEME HEMP HENT HEST HEWN HEWS HICK HIED HIES HILT HIMS HIND HISS HIYA HOAR HOAX HOBO HOBS HOCK
HODS HOED HOER HOKE HOKI HOLS HONE HONK HONS HOON HOOT HORA HOTS HOVE HOWS HUED HUES HUFF HUHS HULA
HULK HUMP HUNK HURL HUSH HUSK HWYL HYMN HYPE HYPO IAMB IBEX IBID IBIS ICKY IDEM IDES IDLY IDOL IFFY
ILEA ILIA ILKS ILLS ILLY IMAM INFO INKY INLY IONS IOTA IRED IRES IRIS IRKS ISMS ITCH JACK JAGS JAMB
JAPE JAVA JAYS JAZZ JEAN JEEP JEER JEEZ JELL JERK JESS JEST JIBE JIBS JIFF JIGS JILT JINK JINN JINX
JIVE JOCK JOEY JOHN JOKY JOLT JOSH JOSS JOTS JOWL JUDO JUJU JUNK JURY JUTE JUTS KAKA KALE KANA KAON
KART KAYO KEEL KELP KENO KENS KEPI KERB KHAN KILN KILO KILT KINE KINK KINS KIPS KIRK KITH KIWI KNOB
KOAN KOBO KOHL KOLA KOOK KORU KUKU LACS LACY LADE LAIN LAMA LAMS LANK LANT LARI LASE LATH LATS LAUD
LAVE LAVS LAZE LEAR LEAS LEER LEES LEIS LEST LEVY LIBS LIDO LIEF LIEN LIEU LILO LILT LIMN
LIMO LIMY LING LINO LINT LIRA LIRE LISP LITE LOAM LOBE LOBS LOCH LOCI LOCO LODE LOGE LOGY LOIN LOLL
LOON LOPE LOPS LORE LORN LOTI LOUR LOUT LOWS LUAU LUBE LUDO LUFF LUGE LUGS LULL LULU LUNE LURK LUSH
LUXE LYNX LYRE MACE MACH MACK MADS MAGE MAGI MAGS MAIM MALL MALT MAMA MAMS MANA MANS MARA MARL
MARS MART MASS MATH MATT MAUL MAWS MAXI MAYO MAZY MEED MEGA MEGS MELD MEME MEMO MEOW MESA MESH META
METE MEWL MEWS MICA MICS MIDI MIEN MIFF MIKE MILS MILT MIME MINK MINS MINX MIRE MIRY MITT MOCK MODE
MODI MODS MOIL MOLD MOLL MOLT MOMS MONK MONO MOOR MOOS MOOT MOPE MOPY MORN MOSH MOTE MOTS MOUE MUCK
MUDS MUFF MULL MUNG MUON MURK MUSH MUSK MUSS MUST MUTE MUTT MYNA MYTH NAAN NABS NAFF NAIF NANO NAPE
NARC NARK NARY NAVE NAVY NAYS NEAP NEEM NEEP NERD NETT NEVI NEWT NICK NIFF NIGH NITE NOBS NOCK NODE
NOEL NOES NOIR NOOB NOOK NOPE NORM NOSH NOSY NOTS NOUS NOVA NOWT NUBS NUDE NUKE NULL OAFS OBIS OBIT
OBOE ODDS ODES ODIC ODOR OFFS OGEE OGLE OGRE OHED OHMS OHOS OIKS OINK OKAY OKRA OLDS OLEO OLES OLIO
OMIT OMNI ONER ONUS ONYX OOHS OOZE OOZY OPED OPES OPUS ORBS ORCA ORCS ORLE ORTS ORZO OUST OUTS
OUZO OVAL OVER OVUM PACY PALL PALP PAPA PAPS PARA PARE PARR PARS PATE PAUA PAWL PEAL PECK PECS PEED
PEEK PEEN PEES PEKE PELF PELL PEND PENT PEON PEPS PERI PERM PERT PESO PHAT PHEW PHIS PHIZ PICA
PICO PICS PIED PING PINY PION PITA PITH PIXY PLAT PLEB PLOD PLOP PLOW PLOY PLUS POCK POGO POKY
POLL POLO POLY POMP POMS PONE PONG PONS POOH POOP POOS POPE POSY POUF POUT PRAT PREP PRIG PRIM
PROB PROD PROF PROM PROS PROW PSIS PUCE PUCK PUDS PUFF PUGS PUKE PULE PULP PUMA PUNK PUNT PUNY PUPA
PURL PURR PUSS PUTT PUTZ PYRE QUAD QUAY QUID QUIN QUIP QUIZ QUOT RACY RADS RAFF RAGA RALE RAND RANI
RANS RAPT RASE RASP RATA RAZE RAZZ REAM REDO REDS REEK REFT REMS REND REPO REPS RETE RETS REVS RHEA
RHOS RIAL RICK RIFE RIFF RIFT RILE RILL RIME RIMU RITE RIVE ROAN ROES ROIL ROMP ROOD ROOK ROPY ROTA
ROTE ROUE ROUT ROUX RUBE RUBY RUCK RUED RUES RUFF RUMP RUNE RUNT RUSE RUSK SACS SAGA SAGO SAKE SANS
SARI SASS SATE SAWN SCAB SCAD SCAG SCAM SCAT SCOT SCOW SCUD SCUM SEAR SECS SECT SEEP SEER SEGO SELF
SEMI SEPT SERE SERF SETA SETT SHAD SHAG SHAH SHAM SHAY SHES SHEW SHIM SHIV SHOD SHUN SICS
SILD SILL SILO SILT SIMS SINE SIRE SKEW SKIM SKIT SKOL SKUA SLAG SLAT SLAW SLAY SLEW SLOB SLOE SLOG
SLOP SLUB SLUE SLUM SLUR SMEW SMOG SMUG SMUT SNAG SNIT SNOB SNOG SNOT SNUB SOLO SOLS SOMA SOOK SOPS
SOTS SOUK SOUS SOYA SPAE SPAM SPAR SPAT SPAY SPEC SPED SPEW SPIV SPRY SPUD SPUN STAT STET STOW STUB
STUM STUN SUCK SUDS SUER SUET SULK SUMO SUMP SUPS SURD SURF SUSS SWAB SWAG SWAM SWAT SWIG SWIZ SWOT
SWUM SYNC TACO TADS TAEL TAIN TALC TALI TAMP TAMS TANG TARE TARN TARO TARP TATS TAUS TAUT TAWS TAXA
TEAK TEAL TEAT TECH TEDS TEED TEEL TEEM TEES TELE TEMP TERN TERR THAW THEE THEW THOU THRU THUG THUS
TICS TIER TIFF TIKI TILL TINE TING TIRO TITS TIZZ TOCK TOED TOFF TOFU TOGA TOGS TOKE TOLE TOME TOMS
TONG TONY TOOT TOPI TORR TORS TORT TOSH TOTE TOUT TRAD TREK TRET TREY TRIG TRIN TROD TROW TROY TRUG
TSAR TUBA TUFT TULE TUMS TUNS TURF TUSH TUTS TUTU TWAS TWEE TWIT TYKE TYNE TYPO TYRO TZAR ULNA
UMBO UMPS UNDO UNIS UNTO UREA URIC VACS VAGI VAIR VALE VAMP VANE VAPE VARY VEEP VEER VELA VELD VEND
VERT VETO VIAL VIBE VIDE VIED VIES VINO VIOL VISA VISE VITA VIVA VIVO VLOG VOID WACK WADI WADS WAFT
WAIF WAIN WAKA WALE WANE WARE WARP WAST WATT WAXY WEAL WEAN WEDS WEEN WEER WEES WEFT WEKA WELT WEND
WENS WETA WHAM WHEE WHET WHEW WHEY WHIM WHIR WHIT WHIZ WHOA WHOM WHOO WHOP WHUP WHYS WIKI WILE WILL
WILY WIMP WINO WINY WISP WIST WITE WIVE WOAD WOLD WOMB WONK WONT WOOF WOOS WORT WOVE WOWS WRIT WUSS
WYRD YACK YAMS YANG YANK YAPS YAWL YAWP YAWS YEAH YEAS YEET YEGG YELP YENS YEPS YEST YETI YEWS YIPE
YIPS YOBS YOGA YOGI YOKE YORE YORK YOUS YOWL YUAN YUCK YUKS YULE YUPS YURT ZANY ZAPS ZEAL ZEBU ZEDS
ZEIN ZENS ZEST ZETA ZINC ZINE ZING ZITS ZOOM

AARGH ABACK ABAFT ABASE ABASH ABATE ABBES ABBOT ABEAM ABETS ABHOR ABLER ABODE ABORT ABUTS ABUZZ
ABYSS ACHOO ACING ACMES ACNED ACNES ACRID ACRYL ACTIN ADAGE ADDLE ADEPT ADIEU ADIOS ADMAN ADMEN
ADMIN ADMIX ADOBE ADORN ADZED ADZES AEGIS AEONS AERIE AFFIX AFIRE AFOOT AFORE AFOUL AGAPE AGARS
AGATE AGAVE AGGRO AGILE AGLOW AGUES AHEMS AHOYS AIDER AIDES AILED AIMER AIRER AITCH ALACK ALDER
ALEPH ALGAE ALGAL ALIAS ALIBI ALIGN ALKYD ALKYL ALLAY ALLOT ALLOY ALOES ALOFT ALOHA ALOOF ALPHA
ALTOS ALUMS AMASS AMBIT AMENS AMIDE AMIGO AMINE AMINO AMISS AMITY AMMOS AMOUR AMPED AMPLE AMPLY
AMUCK ANDED ANENT ANGST ANIMA ANIME ANION ANISE ANKHS ANNAL ANNEX ANNUL ANNUM ANODE ANONS ANTED
ANTES ANTIS ANTRA ANTSY ANVIL AORTA APACE APERY APHID APING APISH APPAL APSES APSIS APTER APTLY
AQUAS ARBOR ARCED ARDOR AREAL ARGON ARGOT ARIAS ARITH ARMER ARMOR ARRAS ARRAY ARSON
ARTSY ARUMS ASANA ASCOT ASHED ASHEN ASHER ASKER ASKEW ASPEN ASPIC ASSAY ASSEN ASSES ASSOC ASTER
ASTIR ATILT ATLAS ATOLL ATONE ATONY ATOPY ATRIA ATTAR ATTIC AUDAX AUDIO AUDIT AUGER AUGHT AUGUR
AUNTY AURAL AURAS AURIC AUTOS AUXIN AVAIL AVANT AVAST AVENS AVERS AVERT AVGAS AVIAN AVOWS AWASH
AWING AWNED AXIAL AXILS AXING AXIOM AXLES AXONS AYAHS AZURE BAAED BABEL BABES BACCY BADDY BAGEL
BAGGY BAHTS BAILS BAIRN BAIZE BALDS BALDY BALED BALER BALES BALKS BALKY BALLY BALMS BALMY BALSA
BALUN BANAL BANDY BANES BANNS BARBS BARDS BARER BARFS BARGY BARMY BARRE BASAL BASER BASIL BASIS
BASKS BASSO BASTE BATCH BATED BATER BATES BATIK BATTS BATTY BAUDS BAULK BAWLS BAYED
BAYOU BEADY BEANO BEAUS BEAUT BEAUX BEBOP BECKS BEDIM BEECH BEEFS BEEFY BEEPS BEERY BEETS BEFIT
BEFOG BEGAT BEGET BEGOT BEGUM BEIGE BELAY BELCH BELIE BELLE BELLY BEMAN BENDY BENTS BERGS BERKS
BERMS BERTH BERYL BESET BESOM BESOT BESTS BETAS BETEL BEVEL BEVVY BEZEL BHAJI BIBLE BICEP BIDDY
BIDED BIDER BIDES BIDET BIERS BIFFS BIFID BIGHA BIGHT BIGOT BIJOU BIKED BIKER BILBY BILES BILGE
BILKS BILLY BINGE BIOME BIOTA BIPED BIRCH BISON BITER BITTY BLABS BLAGS BLAHS BLANC BLASE
BLATS BLEAR BLEEP BLIMP BLING BLINI BLIPS BLISS BLITZ BLOAT BLOBS BLOCS BLOGS BLOKE BLOOP BLOTS
BLOWN BLOWY BLUED BLUER BLUES BLUET BLUEY BLUFF BLURB BLURS BLURT BLUSH BOBBY BOCCE BOCKS BODED
BODES BODGE BOFFO BOGAN BOGEY BOGGY BOGIE BOGON BOGUS BOING BOKEH BOLAS BOLES BOLLS BOLUS
BOMBS BONCE BONDS BONED BONGO BONGS BONKS BONNY BOOBY BOOED BOOMS BOOMY BOONS BOORS
BOOST BOOTH BOOTY BOOZE BOOZY BORAX BORER BORIC BORNE BORON BOSOM BOSON BOSSY BOSUN BOTCH BOTHY
BOTTY BOUND BOUTS BOWEL BOWER BOWIE BOXEN BOXER BOYER BOZOS BRACT BRADS BRAES BRAGS BRANS BRASH
BRAVO BRAWL BRAWN BRAYS BRAZE BREAM BREVE BREWS BRIAR BRIER BRIGS BRILL BRINE BRINK BRINY BROIL
BRONC BROOD BROOK BROSE BROTH BRUIN BRUIT BRUNT BUCKS BUDDY BUDGE BUFFO BUFFS BUGGY BUGLE BULGE
BULGY BULKS BULKY BULLA BULLY BUMPH BUNCH BUNCO BUNGS BUNKS BUNNY BUNTS BURBS BURGH BURGS BURKA
BURLS BURLY BURPS BURQA BURRO BURRS BURSA BUSBY BUSED BUSHY BUSKS BUSTS BUTCH BUTTE BUTTS
BUTTY BUTYL BUZZY BYERS BYLAW BYRES BYSSI BYTES BYWAY CABAL CABBY CABER CACAO CACHE CACTI
CADDY CADET CADGE CADRE CAECA CAFFS CAGER CAGEY CAIRN CAKED CALKS CALLA CALVE CALYX CAMEO CAMPY
CANED CANER CANNY CANON CANST CANTO CANTS CAPED CAPER CAPON CAPOS CARAT CARBS CARET CARKS CARNY
CAROB CAROM CARPI CARPS CARTE CASTE CATTY CAULK CAVED CAVER CAVIL CAWED CECAL CECUM CEDED CEDER
CEDES CELEB CERED CERTS CHADS CHAFE CHAFF CHARD CHARS CHARY CHASM CHEEP CHEMO CHERT CHEWY CHICK
CHIDE CHILI CHILL CHIMP CHINE CHING CHINK CHINO CHIRP CHIRR CHITS CHIVE CHIVY CHOCK CHOCS CHOMP
CHOOK CHORD CHOUX CHOWS CHUBS CHUCK CHUFF CHUGS CHUMP CHUMS CHUNK CHURL CHURN CHURR CHUTE CHYME
CIAOS CILIA CINCH CIRCA CIRRI CITED CITES CIVET CIVIC CLACK CLADE CLADS CLAMP CLAMS CLANG
CLANK CLAST CLAVE CLAYS CLEAT CLEFS CLEFT CLEWS CLIME CLINK CLODS CLOGS CLOMP CLONE CLONK CLOPS
CLOTS CLOUT CLOVE CLOYS CLUCK CLUED CLUMP CLUNG CLUNK COBLE COCAS COCCI COCKS COCKY COCOS CODAS
CODEC CODED CODER CODEX CODON COEDS COHOS COIFS COKED COKES COKEY COLEY COLIC COLON COLOR COLTS
COMAE COMAS COMBO COMER COMFY COMIC COMMA COMMS COMPO COMPS CONCH CONDO CONED CONGA CONIC CONKS
CONTD COOED COOEE COOPS COOTS COPAY COPER COPRA COPSE CORED CORER CORGI CORKY CORMS CORNY CORPS
COSES COTES COUCH COUGH COUPE COUPS COVED COVEN COVES COVET COVEY COWED COWER COWLS COXED COXES
COYED COYER COYLY COYPU COZEN CRAGS CRAMP CRAMS CRANK CRAPE CRASS CRAWS CRAYS CRAZE CREDO
CREED CREEK CREEL CREME CREPE CRESS CRIBS CRICK CRIER CRIMP CRISS CROAK CROCK CROFT CRONE CRONY
CROOK CROON CROUP CRUDS CRUET CRUFT CRUMP CRURA CRUSE CRYPT CUBED CUBER CUBIC CUBIT CUFFS CUING
CULLS CULPA CULTS CUMIN CUPID CUPPA CURBS CURDS CURER CURIA CURIE CURIO CURRY CURSO CURVY CUSHY
CUSPS CUTER CUTES CUTEY CUTIE CUTUP CYANS CYBER CYCAD CYDER CYNIC CYSTS CZARS DACES DACHA DADDY
DADOS DAFFY DAGGY DALES DALLY DAMPS DANDY DANGS DARER DARKS DARNS DATER DATUM DAUBS DAUNT
DAVIT DAYAN DAZED DAZES DDING DEARS DEARY DEBAR DEBIT DEBUG DEBUT DECAF DECAL DECAY DECOR DECOY
DECRY DEEMS DEEPS DEFAT DEFER DEFOG DEGAS DEICE DEIFY DEIGN DEISM DEIST DEITY DELES DELFT DELIS
DELLS DELTA DELVE DEMIT DEMOB DEMOI DEMUR DEPOT DERBY DETER DETOX DEUCE DEWAR DEWED DEXES
DHOTI DHOWS DICED DICER DICES DICEY DICOT DICTA DIDST DIFFS DIKED DIKER DIKES DILLS DILLY
DIMER DIMES DIMLY DINAR DINGO DINGS DINGY DINKY DINTS DIODE DIPPY DIRER DIRGE DIRKS DIRTS
DISHY DISKS DITSY DITTO DITTY DIVAN DIVAS DIVOT DIVVY DOBRA DOBRO DOCKS DODGE DODGY DODOS DOERS
DOEST DOFFS DOGES DOGGO DOGGY DOGIE DOGMA DOILY DOING DOJOS DOLED DOLES DOLLY DOLOR DOLTS DOMED
DONAS DONGS DOOMS DOOMY DOPAS DOPED DOPER DOPES DOPEY DORKS DORKY DORMS DORSA DOTER DOTTY DOUBT
DOUGH DOUSE DOWDY DOWEL DOWER DOWNS DOWNY DOWRY DOWSE DOYEN DOZER DRABS DRAFT DRAKE DRAMS DRATS
DRAWL DRAYS DREAR DRECK DREGS DRIER DRIES DRILY DROID DROLL DROOL DROSS DRUBS DRUGS DRUID DRUPE
DRYAD DRYER DRYLY DUALS DUCAL DUCAT DUCHY DUCKY DUCTS DUDED DUDES DUELS DUFFS DULLS DULLY DUMBO
DUMMY DUMPY DUNCE DUNGS DUNKS DUNNO DUNNY DUPED DUPER DUPES DUPLE DURST DURUM DUSKS DUSKY DUTCH
DUVET DUXES DWARF DWEEB DWELL DWELT DYADS DYERS DYING EARED EARLS EASER EAVES EBBED ECHOS ECLAT
EDEMA EDGED EDGER EDICT EDIFY EDUCE EERIE EGGED EGGER EGRET EIDER EJECT EKING ELAND ELANS
ELATE ELEGY ELFIN ELIDE ELITE ELOPE ELUDE ELUTE ELVAN ELVEN ELVER ELVES EMAIL EMBED EMBER EMCEE
EMEND EMERY EMIRS EMITS EMMET EMOJI EMOTE ENACT ENDER ENDOW ENDUE ENEMA ENNUI ENROL ENSUE ENVOY
EPEES EPICS EPOCH EPOXY EQUIP EQUIV ERECT ERGOT ERODE ERRED ERUCT ESTER ETHER ETHIC ETHNO ETHOS
ETHYL ETUDE EUROS EVENS EVERT EVICT EVILS EVOKE EWERS EXALT EXCEL EXECS EXERT EXILE EXITS EXPAT
EXPEL EXPOS EXTOL EXUDE EXULT EXURB EYERS EYRES FACER FACET FACTO FADDY FADER FADOS FAERY FAFFS
FAIRE FAKER FAKIE FAKIR FAMED FAMES FANCY FANGS FARAD FARCE FARED FARER FASTS FATED
FATLY FATTY FATWA FAUNA FAUNS FAVES FAVOR FAWNS FAXED FAXES FAYER FAYRE FAZED FAZES FEATS
FECAL FECES FEELY FEIGN FEINT FELLA FELLS FELON FELTS FEMME FEMUR FENDS FERAL FERNY FEROX FERRO
FESTS FETAL FETAS FETED FETES FETID FETUS FEUDS FEYER FIATS FIBER FICHE FICHU FICUS FIEFS FIFED
FIFER FIFES FIGGY FILCH FILED FILER FILET FILLY FILMY FILTH FINCH FINIS FINKS FINNY FIORD FIRER
FIRTH FISHY FISTS FITLY FIVER FIVES FIXER FIZZY FJORD FLABS FLACK FLAIL FLAKE FLAKS FLAKY FLAMY
FLANK FLANS FLAWS FLAYS FLECK FLEER FLEES FLEWS FLICK FLIED FLIER FLING FLINT FLIRT FLITS FLOES
FLOGS FLOPS FLORA FLOSS FLOUT FLUBS FLUES FLUFF FLUKE FLUKY FLUME FLUNG FLUNK FLUSH FLUTY FLYBY
FLYER FOALS FOCAL FOCUS FOGEY FOGGY FOIST FOLIC FOLIO FOLLY FONTS FOOTS FOOTY FORAY FORBS FORDS
FORES FORGO FORMA FORTE FORTH FORUM FOSSA FOULS FOUNT FOURS FOVEA FOWLS FOXED FOYER FRACK FRAGS
FRAIL FRANC FRANK FRAPS FRATS FRAUD FRAYS FREAK FREER FREON FRETS FRIAR FRILL FRISK FRITZ
FRIZZ FROCK FROID FROND FRONS FROSH FROTH FRUMP FRYER FUDGE FUGAL FUGGY FUGUE FULLS FULLY FUMED
FUMES FUNDI FUNDS FUNGI FUNKS FUNKY FURLS FUROR FURRY FURZE FUSEE FUSEL FUSTY FUTON FUZZY GABBY
GAFFE GAFFS GAGES GAILY GAITS GALAH GALEA GALEN GALLS GAMED GAMER GAMIN GAMMA GAMMY GAMUT GANJA
GAOLS GAPER GARBS GARDE GASSY GATED GATOR GAUDY GAUGE GAUSS GAUZE GAUZY GAVEL GAWKS GAWKY GAWPS
GAYER GAZER GECKO GEEKS GEEKY GELDS GELID GEMMY GENET GENII GENRE GENTS GENUS GEODE GEOID GESSO
GETUP GHATS GHOUL GIBED GIBER GIBES GIDDY GILDS GILET GILLS GILTS GIMME GIRDS
GIRLY GIROS GIRTH GIRTS GISMO GISTS GITES GIVER GIZMO GLACE GLADS GLAMS GLAND GLEAN GLEES
GLENS GLINT GLITZ GLOBS GLOMS GLOOM GLOOP GLORY GLOSS GLOWY GLUER GLUEY GLUMS GLUON GLUTS GLYPH
GMAIL GNARL GNASH GNATS GNAWS GNOME GOADS GOATY GODLY GOERS GOFER GOLDS GOLFS GOLLY GONER
GONGS GONKS GONNA GONZO GOODS GOODY GOOEY GOOFS GOOFY GOONS GOOPY GORED GORES GORGE GORPS GORSE
GOTHS GOTTA GOUGE GOURD GOUTS GOUTY GRADS GRAFT GRAIL GRAMS GRANS GRAPH GRAYS GREBE GREED GREPS
GREYS GRIMY GRIOT GRIPE GRIST GROAT GROIN GROKS GROSS GROUT GROVE GRUBS GRUEL GRUES GRUFF GRUME
GRUMP GUANO GUAVA GUFFS GUILD GUILE GUILT GUISE GULAG GULCH GULLY GULPS GUMBO GUMMY GUNGE GUNGY
GUNKS GUNKY GUNNY GUNYA GUPPY GURUS GUSHY GUSSY GUSTO GUSTS GUSTY GUTSY GUTTA GUTTY GUYED GUYER
GYBED GYBES GYROS GYVED GYVES HACKS HADES HADST HAEMS HAFTS HAIKU HAJJI HAKES HALAL HALED
HALER HALES HALLO HALON HALOS HALVE HAMES HAMMY HANGI HANKS HANKY HAPLY HARDS HARDY HARED HAREM
HARKS HARPY HARRY HARTS HASPS HATER HAVEN HAVER HAVES HAVOC HAWED HAYED HAYER HAZED HAZEL HAZER
HAZES HEADY HEEDS HEFTS HEFTY HEIGH HEIST HELIX HELLS HELMS HELOT HELVE HEMPS HENCE HENGE HENNA
HENRY HERBY HERTZ HEWED HEWER HEXED HEXER HEXES HICKS HIDED HIDER HIDEY HIGHS HIGHT HILLY HILTS
HINDS HIPPO HIPPY HIRER HITCH HIVED HOARD HOARY HOBBY HOBOS HOCKS HOCUS HODGE HOERS HOGAN HOICK
HOIST HOITY HOKED HOKES HOKEY HOKUM HOLED HOLEY HOLLY HOMED HOMER HOMEY HONED HONER HONES HONKS
HONOR HOOCH HOODY HOOEY HOOKY HOONS HOOTS HOPER HORAS HORDE HORSY HOSED HOTLY HOTTY HOUGH
HOURI HOVEL HOWDY HUBBY HUFFS HUFFY HUGER HULAS HULKS HULLO HUMOR HUMPH HUMPS HUMPY HUMUS HUNCH
HUNKS HUNKY HURLS HURLY HUSKS HUSKY HUTCH HYDRA HYDRO HYENA HYING HYMNS HYPED HYPER
HYPES HYPOS HYRAX IAMBI IAMBS ICIER ICILY ICTUS IDIOM IDIOT IDLED IDLER IDLES IDOLS IDYLL IGLOO
ILEUM ILIAC ILIUM ILLUS IMAGO IMAMS IMBUE IMPED IMPEL IMPER IMPLY INANE INAPT INBOX INCED INCUR
INDEX INDIE INEPT INERT INFER INFIX INFOS INFRA INGLE INKED INKER INLAY INNIT INSET INSTR INTER
INTRA INTRO INURE IOCTL IONAL IONIC IOTAS IPPON IRING IRKED IRONY ISLET ITCHY IVIED IVIES JABOT
JACKS JADED JAFFA JAGGY JAMBS JAMMY JAPAN JAPED JAPES JAUNT JAWED JAZZY JEEPS JEERS JEEZE JELLO
JELLS JEMMY JENNY JERKS JERKY JERRY JESTS JETTY JIBED JIBES JIFFS JIFFY JIHAD JILTS JIMMY JINGO
JINKS JINNI JINNS JITSU JIVED JIVES JOCKS JOEYS JOHNS JOIST JOKER JOKEY JOLTS JONGG JOULE JOUST
JOWLS JOWLY JOYED JUDOS JULEP JUMBO JUMPY JUNCO JUNKS JUNKY JUNTA JUROR JUSTS JUTES KABOB KALES
KANJI KAONS KAPOK KAPPA KAPUT KARAT KARMA KARTS KAURI KAYAK KAYOS KAZOO KBYTE KEBAB KEELS KEENS
KELPS KENDO KEPIS KERBS KETCH KEYED KEYER KHAKI KHANS KICKY KIDDO KILNS KILOS KILTS KINDA KINES
KINKS KIOSK KIRKS KITED KITER KITHS KITTY KIWIS KLUGE KLUTZ KNACK KNAVE KNEAD KNEED KNELL
KNICK KNISH KNOBS KNOLL KNURL KOANS KOLAS KOOKS KOOKY KORMA KRAAL KRAFT KRILL KRONA KRONE
KUDOS KUDZU KYLIE KYUDO LABOR LACER LADED LADEN LADES LAGER LAIRD LAIRY LAITY LAMAS LAMED
LAMER LAMES LANAI LANCE LANKY LAPIN LAPIS LAPSE LARCH LARDS LARDY LARGO LARVA LASED LASES LASSO
LATCH LATEX LATHS LATTE LAUDS LAVED LAVES LAXER LAXES LAXLY LAYUP LAZED LAZES LEACH LEAFS LEANT
LEASH LEECH LEERS LEERY LEFTY LEGGY LEGIT LEMMA LEMME LEMUR LENTO LEPER LEPTA LETUP LEVEE LEWIS
LEXER LEXES LEXIS LIANA LIANE LIBEL LIBRA LICET LICIT LIDOS LIEGE LIENS LIEUT LIEUX LIFER LIKEN
LIKER LILAC LILLY LILOS LILTS LIMBO LIMED LIMEY LIMNS LIMOS LINGO LINGS LINTS LINTY LIPID LIPPY
LISLE LISPS LITER LITES LITHE LIVEN LIVID LLAMA LLANO LOAFS LOAMS LOAMY LOATH LOBAR LOBED LOBES
LOCHS LOCOS LOCUM LOCUS LODES LOFTY LOGES LOGIA LOGIC LOGIN LOGON LOINS LOLLS LOLLY LONER LOONS
LOONY LOOPY LOPED LOPER LOPES LORES LORIS LOSSY LOTTO LOTUS LOUGH LOUPE LOURS LOUSE LOUSY LOUTS
LOVEY LOWED LOWLY LUAUS LUBED LUBES LUCID LUCKS LUCRE LUDIC LUFFS LUGER LUGES LULLS LULUS
LUMEN LUNGE LUPIN LUPUS LURCH LURER LUREX LURGY LURID LURKS LUSTY LUTED LUXES LYCEE LYING
LYMPH LYNCH LYRES LYRIC LYTIC MACAW MACED MACER MACES MACHO MACRO MAFIA MAFIC MAGES MAGMA MAGUS
MAIMS MAIZE MALAR MALLS MALTS MALTY MAMAS MAMBA MAMBO MAMMA MAMMY MANED MANGA MANGE MANGY MANIA
MANIC MANKY MANLY MANNA MANSE MANTA MARAE MARAS MARDY MARGE MARIA MARLS MARSH MARTS MASER MATAI
MATER MATEY MATHS MATTE MATZO MAULS MAUVE MAVEN MAWED MAXED MAXES MAXIM MAXIS MAYST MAZED MAZER
MEADS MEALY MEANY MEATY MECCA MEDIA MEDIC MEEDS MELDS MELEE MEMES MEMOS MEOWS MERCY MERER MERES
MESAS MESON METED METES METHS METRO MEWED MEWLS MEZZO MICAS MICRO MIDDY MIDGE MIDIS MIDST MIENS
MIFFS MIGHT MIKED MIKES MILCH MILDS MILER MILTS MIMED MIMEO MIMER MIMES MIMIC MINAS MINCE MINGY
MINIM MINIS MINKE MINKS MINTY MINUS MIRED MIRES MIRTH MISDO MISER MISES MITER MITRE MITTS MIXER
MOCHA MOCKS MODAL MODEM MODES MODUS MOGGY MOGUL MOILS MOIRE MOLAL MOLAR MOLDS MOLDY MOLLS MOLLY
MOLTS MOMMA MOMMY MONAD MONKS MONOS MOOCH MOODY MOOED MOORS MOOTS MOPED MOPER MOPES MOPEY
MORAY MOREL MORES MORNS MORON MORPH MOSEY MOSSY MOTES MOTET MOTIF MOUED MOUES MOULT MOURN MOUSY
MOVER MOXIE MUCKS MUCKY MUCUS MUFFS MUFTI MUGGY MULCH MULCT MULED MULLS MULTI MUMBO MUMPS MUNCH
MUNGA MUNGE MUNGS MUONS MURAL MURKS MURKY MURRI MUSER MUSKY MUSSY MUSTS MUSTY MUTED MUTER MUTES
MUTTS MUZAK MUZZY MYNAH MYNAS MYRRH MYTHS NAANS NABOB NACHO NACRE NADIR NAIAD NAIFS NAIVE NAKED
NAMBY NAMER NANNY NAPES NAPPY NARCS NARKS NARKY NASAL NATAL NATCH NATTY NAVAL NAVEL NAVES NAVIG
NAVVY NEAPS NEATH NEEDY NEEPS NEIGH NERDS NERDY NERVY NETTS NEVUS NEWEL NEWLY NEWSY NEWTS NEXUS
NICHE NICKS NIECE NIFFY NIFTY NILLY NIMBI NIMBY NINES NINJA NINNY NIPPY NISEI NITER NITID NITRE
NITRO NIXED NIXES NOBLY NOCKS NODAL NODDY NODES NOELS NOHOW NOIRE NOIRS NOMAD NONES NONGS
NOOBS NOOKS NOOSE NORMS NOSED NOSEY NOTCH NOVAE NOVAS NOWAY NROFF NUBBY NUDER NUDES NUDGE
NUKED NUKES NULLS NUMBS NUTTY NYLON NYMPH OAKED OAKEN OAKUM OARED OASES OASIS OATEN OBESE OBITS
OBOES OCCUR OCHER OCHRE OCKER OCTAL OCTET ODDER ODDLY ODIUM ODORS ODOUR OECUS OFFAL OFFED OGIVE
OGLED OGLER OGLES OGRES OHING OHMIC OILER OINKS OKAPI OKAYS OKRAS OLDEN OLDIE OLEOS OLOGY OMEGA
OMITS ONCER ONERE ONSET OOHED OOMPH OOZED OOZES OPINE OPING OPIUM OPTIC ORALS ORANG ORATE ORBED
ORCAS ORIEL ORRIS ORTHO OSIER OUSTS OUTDO OUTED OUTGO OUTRE OUTTA OUZOS OVALS OVARY OVATE OVERS
OVERT OVOID OVULE OVUMS OWLET OXBOW OXIDE OZONE PACEM PACER PACEY PADDY PADRE PAEAN PAGAN PAGER
PALEA PALED PALES PALLS PALLY PALMY PALPI PALPS PALSY PAMBY PANAX PANDA PANED PANIC PANKY PANSY
PANTO PAPAL PAPAS PAPAW PAPPI PAPPY PARAS PARCH PARED PARER PARES PARKA PARKY PARRY PARSE PASHA
PASSE PASTS PASTY PATCH PATEN PATER PATES PATIO PATSY PATTY PAVER PAWED PAWLS PAXES PAYED PAYEE
PAYER PEAKY PEALS PEATS PEATY PECAN PECKS PEEKS PEENS PEEPY PEEVE PEGGY PEKES PEKOE PENAL PENCE
PENDS PENNE PENTS PEONS PEONY PEPPY PERCH PERKY PERMS PERRY PERTS PESKY PESOS PESTO
PETER PETTY PEWEE PEWIT PHAGE PHEWS PHIAL PHISH PHLOX PHONY PHYLA PICAS PICKY PICOT PIETY PIGGY
PIING PIKED PIKER PILAF PINCE PINEY PINGS PINKS PINKY PINNA PINNY PINON PINTO PINUP
PIONS PIOUS PIPED PIPER PIPET PIPIT PIQUE PISTE PITAS PITHS PITHY PITON PITTA PIVOT PIXEL PIXIE
PIZZA PLAGE PLAID PLAIT PLASH PLASM PLATS PLATY PLAZA PLEAT PLEBE PLEBS PLIED PLIES PLODS PLONK
PLOPS PLOWS PLOYS PLUCK PLUMB PLUME PLUMY PLUNK PLUSH POCKS POCUS PODGY POESY POKER POKEY POLED
POLER POLIO POLKA POLLS POLOS POLYP POLYS POMPS PONES PONGS POOCH POOED POOHS
POOPS POPES POPPA POPPY PORGY PORKS PORKY POSER POSEY POSIT POSSE POTTY POUCH POUFS
POUTS POXES PRANG PRANK PRATE PRATS PRECE PREEN PREPS PRICK PRIED PRIER PRIES PRIGS PRIMP PRION
PRIOR PRISE PRISM PRIVY PRODS PROFS PROLE PROMO PROMS PRONE PRONG PROSE PROSY PROWL PROWS PROXY
PRUDE PSALM PSEUD PSHAW PSYCH PUBIS PUCES PUCKS PUDGY PUFFS PUFFY PUKED PUKES PUKKA
PULED PULES PULPS PULPY PUMAS PUNCH PUNKS PUNKY PUNTS PUPAE PUPAL PUREE PURER PURGE PURIS PURLS
PURRS PUSHY PUSSY PUTTS PUTTY PWNED PYGMY PYLON PYRES PYXES PYXIS PZAZZ QUACK QUADS QUAFF QUAIL
QUAKE QUAKY QUALM QUARK QUART QUASH QUASI QUAYS QUBIT QUEER QUELL QUERN QUERY QUEST QUEUE QUIDS
QUIFF QUILL QUILT QUINE QUINS QUINT QUIPS QUIRE QUIRK QUIRT QUOIN QUOIT QUOLL QUOTA QUOTH RABBI
RABID RADAR RADII RADIX RADON RAGAS RAGGA RAJAH RAKER RALLY RAMIE RANCH RANEE RANGY RARED
RARER RARES RASPS RASPY RATER RATTY RAVEL RAVER RAWER RAWLY RAYED RAYON RAZED RAZES RAZOR READD
REALS REAMS REARM REBAR REBID REBUS REBUT RECAP RECCE RECON RECTI RECTO RECUR REDDY REDID REDLY
REDOX REDYE REEDY REEKS REEVE REFER REFIT REGAL REGEX REHAB REIKI REJIG RELIC RELIT REMAP REMIT
REMIX RENAL RENDS RENEW REORG REPAY REPEL REPOS RERAN RERUN RESAT RESEW RESIT RESOW RETCH RETIE
RETRO RETRY REUSE REVEL REVET REVUE REWED REWET RHEAS RHEME RHEUM RHYME RIALS RICED RICER RICES
RICKS RIDGY RIFER RIFFS RIFTS RIGOR RILED RILES RILLS RIMED RIMES RISER RITES RITZY RIVED RIVEN
RIVES RIVET RIYAL ROACH ROANS ROBED ROGER ROILS ROMAN ROMEO ROMPS RONDO ROODS ROOKS ROOMY ROOST
ROPER ROPEY ROSIN ROTAS ROTOR ROUES ROUGE ROUSE ROUST ROUTS ROVER ROWAN ROWDY ROWEL ROWER RUBES
RUBLE RUCHE RUCKS RUDDY RUFFS RUING RUMBA RUMEN RUMMY RUMOR RUMPS RUNES RUNIC RUNNY RUNTS RUNTY
RUPEE RUSES RUSHY RUSKS RUTTY SABER SABLE SABOT SABRA SABRE SACRA SADES SADHU SAFES SAGAS SAGER
SAGGY SAGOS SAHIB SAITH SAKER SAKES SALLY SALSA SALVE SALVO SAMBA SAMES SAMEY SANER SANGS SAPPY
SARAN SARGE SARIS SARKY SASSY SATAY SATED SATES SATYR SAUCY SAUNA SAUTE SAVER SAVOR SAVOY SAVVY
SAXES SAYER SCABS SCADS SCAGS SCALD SCALP SCALY SCAMP SCAMS SCANT SCAPE SCARP SCATS SCHMO SCHWA
SCION SCOFF SCOOT SCOPE SCORN SCOWS SCRAG SCRAM SCREE SCREW SCRIM SCRIP SCROD SCROG SCRUB SCRUM
SCUBA SCUDS SCUFF SCULL SCUMS SCURF SCUTE SEAMY SEARS SEBUM SECTS SEDAN SEDGE SEDGY SEDUM SEEDY
SEEPS SEERS SEGUE SEINE SEIZE SELFY SEMIS SENNA SENOR SEPAL SEPIA SEPOY SEPTA SERER SERFS
SERGE SERIF SERUM SERVO SETAE SETAL SETTS SETUP SEVER SHACK SHADS SHAFT SHAGS
SHAHS SHALE SHALT SHALY SHAMS SHANK SHARD SHAWL SHAWM SHAYS SHCHI SHEAF SHEEN SHEIK SHEWN SHEWS
SHIED SHIER SHIES SHILL SHIMS SHIRE SHIRK SHIRR SHIVS SHOAL SHOAT SHORN SHOWY SHRED SHREW SHRUB
SHRUG SHUCK SHUNS SHUNT SHUSH SHUTS SHYER SHYLY SIBYL SICKO SICKS SIDLE SIEGE SIEVE SIGHT SIGIL
SIGMA SILKY SILLS SILOS SILTS SILTY SIMON SINES SINEW SINGE SINUS SIRED SIRES SISAL SISES
SITAR SITED SIXER SIXES SIZER SKEET SKEIN SKEWS SKIFF SKIMP SKIMS SKINT SKITE SKITS SKIVE SKOAL
SKUAS SKULK SKUNK SKYEY SLACK SLAGS SLAIN SLAKE SLANG SLATS SLATY SLAWS SLAYS SLEEK SLEET SLEWS
SLICK SLIER SLIMS SLIMY SLING SLINK SLOBS SLOES SLOGS SLOOP SLOPS SLOSH SLOTH SLUED SLUES SLUMP
SLUMS SLUNG SLUNK SLURP SLURS SLUSH SLYER SLYLY SMACK SMELT SMILY SMIRK SMITE SMITH SMOCK SMOGS
SMOKO SMOKY SMOLT SMOTE SMURF SMUTS SNAFU SNAGS SNAKY SNARF SNARK SNICK SNIDE SNIFF SNIPE SNITS
SNOBS SNOGS SNOOD SNOOK SNOOP SNOOT SNOTS SNUBS SNUFF SNUGS SOCIO SOFTY SOGGY SOLED SOLOS SONAR
SONIC SONNY SOOKS SOOTH SOOTY SOPPY SORER SORES SORTA SOUGH SOUKS SOUPY SOURS SOUSE SOWER SPAKE
SPAMS SPANK SPARS SPASM SPATE SPATS SPAWN SPAYS SPECK SPECS SPEWS SPIEL SPIFF SPINY SPIRY
SPIVS SPLAT SPLAY SPOOF SPOOK SPOOL SPOOR SPOUT SPRAT SPREE SPRIG SPROG SPRUE SPUDS SPUME SPUMY
SPUNK SPURN SPUTA SQUAB SQUAT SQUEE SQUIB SQUID STAGY STAID STALK STANE STAPH STARK STASH STATS
STAVE STDIO STEAD STEED STEIN STELE STENO STENT STETS STILE STILT STINT STOCK STOIC STOKE STOMA
STOMP STORK STOUP STOWS STREP STREW STRIA STRIM STROP STRUM STRUT STUBS STUFF STUMP STUMS STUNK
STUNS STUNT STYLI SUAVE SUCKS SUDSY SUEDE SUERS SUETY SULFA SULKS SULKY SULLY SUMAC SUMOS SUMPS
SUNUP SUPPL SUPRA SURFS SURLY SUSHI SWABS SWAGS SWAIN SWAMI SWAMP SWANK SWARD SWART SWASH SWATH
SWATS SWEDE SWELL SWIGS SWILL SWIRL SWISH SWIZZ SWOON SWOTS SWUNG SYLPH SYNCH SYNCS SYNOD SYNTH
SYRUP SYSOP TABBY TABLA TABOO TABOR TACIT TACKY TACOS TAFFY TAGMA TAIGA TAINT TAKER TALKY TALLY
TALUS TAMPS TANGS TANGY TANSY TAPAS TAPIR TARDY TARED TARES TARNS TAROS TAROT TARPS TARRY TARSI
TASER TATER TATTY TAUPE TAWNY TAXED TAXER TAXON TEAKS TEALS TEARY TEATS TECHS TECHY TEDDY
TEEMS TEENY TELCO TELEX TELLY TEMPI TEMPO TEMPS TEMPT TENCH TENET TENON TENOR TEPEE TEPID TERNS
TERRY TERSE TESTY TETRA THANE THAWS THECA THEES THERM THETA THEWS THIGH THINE THINS THOLE THONG
THOUS THROB THROE THRUM THUGS THUMP THUNK THYME TIARA TIBIA TIDAL TIDED TIERS TIFFS TIKIS TILDE
TILER TILLS TILTH TINES TINGE TINGS TINNY TIPSY TITAN TITCH TITHE TITRE TIZZY TOADY TOCKS
TODDY TOFFS TOFUS TOGAS TOITY TOKED TOKES TOMES TONAL TONGS TONNE TOOTS TOPAZ TOPEE TOPER TOPSY
TOQUE TORTE TORTS TORUS TOTED TOTEM TOTES TOUTS TOXIC TOXIN TOYED TRACT TRAGI TRANS TRAWL TREAS
TREED TREKS TRESS TREWS TREYS TRIAD TRICE TRIER TRIGS TRIKE TRILL TRINE TRITE TROLL TROMP TROOP
TROPE TROTH TROVE TROWS TROYS TRUCE TRUED TRUER TRUES TRUGS TRULY TRUMP TRUSS TRYST TSARS TUBAL
TUBAS TUBED TUBER TUFTS TUFTY TULLE TUMID TUMOR TUNER TUNIC TUNNY TUPLE TUQUE TURBO TURFS
TURFY TURPS TURVY TUTTI TUTUS TUXES TWAIN TWANG TWEAK TWEEN TWEER TWEET TWERP TWILL TWINE
TWIRL TWITS TWIXT TYING TYKES TYPOS TYRED TYROS TZARS UDDER UKASE ULCER ULNAE ULNAR ULTRA
UMBEL UMBER UMBOS UMBRA UMIAK UMPED UNARM UNARY UNBAN UNBAR UNBID UNCAP UNCUT UNDID UNDUE UNFED
UNFIX UNIFY UNITY UNJAM UNLAP UNLAY UNLET UNMAN UNMET UNPEG UNPIN UNSAY UNSET UNWED UNZIP
UPEND UPPED URINE USAGE USURP USURY UTERI UTERO UTILE UTTER UVULA VACUA VAGUS VALES VALET VALOR
VALVE VAMPS VANES VAPED VAPES VAPID VAPOR VARIX VASTS VAULT VAUNT VEEPS VEERS VEGAN VEGES VELAR
VELDS VELDT VELUM VENAL VENDS VENOM VENUE VERGE VERSA VERSO VERTS VERVE VETCH VEXED VEXES VIALS
VIAND VIBES VICAR VICED VIGIL VIGOR VILER VILLI VINYL VIOLS VIRAL VIREO VIRUS VISAS VISED VISES
VISOR VISTA VITAE VITRO VIVAS VIVID VIXEN VLOGS VOCAB VOCAL VODKA VOGUE VOIDS VOILA VOILE VOLTE
VOMIT VOTER VOUCH VROOM VYING WACKO WACKS WACKY WADDY WADER WADGE WADIS WAFTS WAGED WAIFS
WAINS WAIVE WAKED WAKEN WALDO WALED WALES WALLY WALTZ WANED WANES WANLY WANNA WARES WAREZ WARPS
WARTY WASHY WATTS WAVER WAXED WAXEN WEALS WEANS WEDGE WEEDY WEENS WEENY WEEPY WEEST WEFTS
WELLY WELTS WENDS WETLY WHACK WHAMS WHARE WHARF WHATS WHEAL WHELK WHELM WHELP WHENS
WHETS WHIFF WHIMS WHINY WHIRL WHIRR WHIRS WHISK WHIST WHITS WHOOP WHOPS WHORL WHOSO WHUPS WIDEN
WIDTH WIGHT WIKIS WILDS WILED WILES WILLS WIMPS WIMPY WINCE WINCH WINED WINOS WIPER WIRER
WISED WISES WISHY WISPS WISPY WITHE WITTY WIVED WIZEN WODGE WOLDS WOLFS WOMBS WONKS WONKY WOODY
WOOED WOOER WOOFS WOOSH WOOZY WORDY WORMY WOWED WRACK WRATH WREAK WREST WRING WRITS WROTH WRUNG
WRYER WRYLY WURST WUSSY XENON XEROX XTERM XYLEM XYLOL YABBY YACKS YAHOO YAKKA YANKS YAWED YAWLS
YEAHS YEARN YEGGS YELPS YESES YETIS YIKES YOBBO YODEL YOGIC YOGIS YOKED YOKEL YOKES YONKS YORKS
YOWLS YUCCA YUCKY YUKKY YURTS ZAPPY ZEBUS ZEROS ZESTS ZESTY ZETAS ZILCH ZINCS ZINES ZINGS ZINGY
ZIPPY ZLOTY ZONAL ZONED ZOOMS ZORCH

ABACUS ABASED ABASER ABASES ABATED ABATER ABATES ABBESS ABBOTS ABBREV ABDUCT ABHORS ABIDER ABJECT
ABJURE ABLATE ABLEST ABLOOM ABODES ABORTS ABOUND ABRADE ABRUPT ABSEIL ABSORB ABUSER ACACIA ACCEDE
ACCENT ACCESS ACCORD ACCOST ACCRUE ACCUSE ACETIC ACHENE ACHIER ACIDIC ACIDLY ACQUIT ACUITY ACUMEN
ACUTER ACUTES ADAGES ADAGIO ADDEND ADDICT ADDLED ADDLES ADDUCE ADDUCT ADEPTS ADHERE ADIEUS ADIEUX
ADIPIC ADJOIN ADJURE ADJUST ADLAND ADMASS ADMINS ADNATE ADOBES ADORER ADORNS ADROIT ADSORB ADVENT
ADWARE ADZING AERATE AERIAL AERIER AERIES AETHER AFFAIR AFFECT AFFINE AFFIRM AFFRAY AFGHAN AFIELD
AFLAME AFRESH AFTERS AGAPES AGATES AGAVES AGEDLY AGEING AGEISM AGEIST AGENCY AGENDA AGHAST AGILER
AGINGS AGLEAM AGONAL AGOUTI AGREER AHCHOO AIDERS AIDFUL AIKIDO AILING AIMERS AINHUM AIRBED AIRBUS
AIRERS AIREST AIRGUN AIRIER AIRILY AIRMAN AIRMEN AIRWAY AISLED AKASHA AKIMBO ALASES ALBEDO ALBEIT
ALBINO ALCOVE ALDERS ALIBIS ALIBLE ALIGNS ALIYAH ALKALI ALKANE ALKENE ALKYDS ALLAYS ALLEGE ALLELE
ALLIED ALLIER ALLIES ALLOTS ALLOYS ALLUDE ALLURE ALMOND ALNICO ALOHAS ALPACA ALPHAS ALPINE ALUMNA
ALUMNI AMAZON AMBLER AMENED AMENER AMERCE AMIDES AMIDST AMIGOS AMINES AMNION AMOEBA AMORAL AMOURS
AMPERE AMPING AMPLER AMPULE AMULET AMUSER ANALOG ANCHOR ANDERS ANDING ANEMIA ANEMIC
ANGERS ANGINA ANGLED ANGLER ANGORA ANGSTS ANIMUS ANIONS ANISES ANKLED ANKLET ANNALS ANNEAL ANNEXE
ANNOCK ANNUAL ANNULI ANNULS ANODES ANODIC ANOINT ANOMIC ANOMIE ANONYM ANORAK ANOXIA ANOXIC ANTHER
ANTRAL ANTRUM ANURAN ANVILS AORIST AORTAS AORTIC APATHY APEMAN APEMEN APEXES APHIDS APIARY
APICAL APICES APIECE APLOMB APNOEA APOGEE APOLAR APOZEM APPALL APPALS APPEND APPLET APPOSE APPROX
APTEST ARABLE ARBORS ARBOUR ARCANA ARCANE ARCHLY ARCING ARCTIC ARDENT ARDORS ARDOUR AREOLE
ARGENT ARGONS ARGOSY ARGOTS ARGUER ARGYLE ARIDLY ARIGHT ARISEN ARISER ARISTO ARMADA ARMERS ARMFUL
ARMLET ARMORS ARMORY AROUSE ARRACK ARRANT ARRAYS ARROYO ARSINE ARSONS ARTFUL ARTIER ASANAS
ASCOTS ASHCAN ASHIER ASHING ASHLAR ASHRAM ASIDES ASKERS ASLANT ASPENS ASPICS ASSAIL ASSAYS ASSENT
ASSESS ASSIGN ASSIZE ASSORT ASSUME ASTERN ASTERS ASTHMA ASTRAL ASTUTE ASYLUM ATAXIA ATAXIC ATOLLS
ATOMIC ATONAL ATONED ATONES ATONIC ATOPIC ATRIAL ATRIUM ATTARS ATTEST ATTICS ATTIRE ATTUNE AUBURN
AUDIOS AUDITS AUGERS AUGHTS AUGITE AUGURS AUGURY AUGUST AURORA AUTEUR AUTISM AUXINS AVAILS AVASTS
AVATAR AVAUNT AVENGE AVERSE AVERTS AVIANS AVIARY AVIATE AVIDLY AVOUCH AVOWAL AVOWED AVOWER AWAKES
AWEIGH AWHILE AWOKEN AWRIER AXEMAN AXEMEN AXILLA AXIOMS AXONAL AZALEA AZURES BAAING BABBLE BABELS
BABIED BABIER BACKER BACKUP BACULA BADDER BADDIE BADGED BADMAN BADMEN BAFFLE BAGELS BAGFUL BAGGED
BAGGER BAGGIE BAILED BAILEE BAILER BAILEY BAILOR BAIRNS BAITED BAITER BALBOA BALDED BALDER BALDLY
BALEEN BALERS BALING BALKED BALLED BALLER BALSAM BALSAS BAMBOO BANDED BANDER BANISH BANKED
BANTAM BANTER BANYAN BANZAI BAOBAB BARBED BARBEL BARBET BARBIE BARDED BARDIC BAREST BARFED BARFLY
BARGED BARHOP BARIUM BARKER BARLEY BARMAN BARMEN BARNED BARNEY BARONY BARQUE BARRES BARRIO BARTER
BARYON BASALT BASELY BASEST BASHED BASHER BASHES BASICS BASIFY BASILS BASKED BASQUE BASSES BASSET
BASSOS BASTED BASTER BASTES BATHER BATHOS BATIKS BATING BATMAN BATMEN BATTEN BATTER BAUBLE BAULKS
BAULKY BAWLED BAWLER BAYING BAYOUS BAZAAR BEACHY BEADED BEADLE BEAGLE BEAKED BEAMER BEANED
BEANIE BEARER BEATER BEAUTS BEBOPS BECALM BECKED BECKON BEDAUB BEDBUG BEDDED BEDDER BEDECK BEDIMS
BEDLAM BEDPAN BEDSIT BEEFED BEEPED BEEPER BEEVES BEFALL BEFELL BEFITS BEFOGS BEFOUL BEGETS BEGONE
BEGUMS BEHALF BEHEAD BEHELD BEHEST BEHOLD BEHOVE BELATE BELAYS BELFRY BELIED BELIER BELIES BELLED
BELLES BELLOW BELTED BELUGA BEMIRE BEMOAN BEMUSE BENDED BENDER BENIGN BENUMB BERATE BEREFT BERTHS
BERYLS BESEEM BESETS BESOMS BESOTS BESTED BESTER BESTIR BESTOW BETAKE BETCHA BETELS BETHEL BETIDE
BETOOK BETTED BETTOR BEVELS BEVIES BEWAIL BEWARE BEZELS BEZOAR BIASES BIBBED BIBLES BICARB BICEPS
BICKER BIDDEN BIDDER BIDETS BIDING BIFACE BIFFED BIFOLD BIGAMY BIGEYE BIGGED BIGGIE BIGHAS BIGHTS
BIGOTS BIGRAM BIGWIG BIJOUX BIKERS BIKING BIKINI BILGED BILGES BILKED BILKER BILLED BILLER BILLET
BILLOW BINARY BINATE BINDER BINDII BINDLE BINGED BINGEN BINGES BINMAN BINMEN BINNED BIOGAS
BIOMES BIONIC BIOPIC BIOPSY BIOTIC BIOTIN BIPEDS BIRDED BIRDER BIRDIE BISECT BISQUE BISTRO BITBLT
BITERS BITMAP BITSER BIZZES BLACKS BLADED BLAHED BLAMER BLAMMO BLANCH BLANKS BLAZER BLAZON BLEACH
BLEAKS BLEARS BLEARY BLEEPS BLENCH BLETCH BLIGHT BLIMEY BLIMPS BLINDS BLINGY BLINIS BLINTZ BLITHE
BLIVET BLOATS BLOBBY BLOCKY BLOGGY BLOKES BLOKEY BLONDE BLONDS BLOODS BLOODY BLOOPS BLOTCH BLOTTO
BLOUSY BLOWER BLOWSY BLOWUP BLOWZY BLUDGE BLUELY BLUEST BLUESY BLUETS BLUFFS BLUING BLUISH BLUNTS
BLURBS BLURRY BLURTS BOATED BOATER BOBBIN BOBBLE BOBCAT BOCCIE BOCKED BODEGA BODGED BODGER BODGES
BODICE BODIED BODILY BODING BODKIN BOFFIN BOGANS BOGEYS BOGGED BOGGLE BOGIES BOGONG BOKKEN
BOLDLY BOLERO BOLTER BOMBED BOMBER BONBON BONCES BONDED BONDER BONGED BONGOS BONIER
BONING BONITO BONKED BONNET BONNIE BONOBO BONSAI BONZES BOODLE BOOGER BOOGIE BOOHOO BOOING
BOOKED BOOKER BOOKIE BOOKSY BOOMED BOOMER BOOSTS BOOTEE BOOTHS BOOTIE BOOZED BOOZER BOOZES BOPPED
BOPPER BORAGE BORANE BORATE BOREAL BORERS BORIDE BORZOI BOSHES BOSOMS BOSOMY BOSONS BOSSED BOSSER
BOTANY BOTFLY BOTNET BOULES BOUNCY BOUNDS BOUNTY BOVINE BOVVER BOWELS BOWERS BOWFIN BOWIES BOWLED
BOWLEG BOWLER BOWMAN BOWMEN BOWSER BOWWOW BOWYER BOXCAR BOXERS BOXFUL BOXIER BOYISH BRACER BRACTS
BRADED BRAISE BRANDY BRANKS BRASSY BRATTY BRAVED BRAVES BRAVOS BRAWLS BRAWNS BRAWNY BRAYED BRAYER
BRAZED BRAZEN BRAZER BRAZES BREACH BREAMS BREAST BREECH BREEZY BREVES BREVET BREWED BREWER BRIBER
BRIDAL BRIDLE BRIEFS BRIERS BRINED BRINER BRINES BRINKS BRISKS BROACH BROADS BROGAN BROGUE BROILS
BROKER BROLGA BROLLY BRONCO BRONCS BRONZE BRONZY BROOCH BROODS BROODY BROOKS BROTHS BROWNS BRUINS
BRUITS BRUNCH BRUNET BRUNTS BRUSHY BRUTAL BRUTED BRUTER BRYONY BUBBLY BUBOES BUCCAL BUCKED BUCKER
BUCKLE BUDDED BUDGED BUDGES BUFFED BUFFER BUFFET BUFFOS BUGLED BUGLER BUGLES BULBED BULBUL
BULGED BULGES BULKED BULKER BULLAE BULLED BUMBAG BUMBLE BUMMED BUMMER BUMPER BUNCHY BUNCOS BUNGED
BUNGEE BUNGLE BUNION BUNKED BUNKER BUNKUM BUNTED BUNTER BUOYED BURBLE BURBOT BUREAU BURGER BURGHS
BURGLE BURIAL BURIER BURKAS BURKHA BURLAP BURLED BURLER BURLEY BURNER BURPED BURQAS BURRED BURROS
BURSAE BURSAR BURSTY BUSBAR BUSBOY BUSHED BUSHEL BUSHER BUSIED BUSIES BUSILY BUSING BUSKED BUSKER
BUSKIN BUSMAN BUSMEN BUSTED BUSTER BUSTLE BUSWAY BUTANE BUTENE BUTLER BUTTED BUTTES BUYOUT BUZZED
BUZZER BUZZES BYGONE BYLAWS BYLINE BYNAME BYPASS BYPATH BYPLAY BYROAD BYSSUS BYWAYS BYWORD CABALA
CABALS CABANA CABBED CABERS CABLED CACAOS CACHED CACHER CACHES CACHET CACKLE CACKLY CACTUS CADDIE
CADENT CADETS CADGED CADGER CADGES CADRES CAECAL CAECUM CAFTAN CAGERS CAGIER CAGILY CAHOOT CAIMAN
CAIRNS CAJOLE CAKING CALICO CALIPH CALKED CALLAS CALLEE CALLER CALLOP CALLOW CALLUS CALMLY CALVED
CALVES CAMBER CAMEOS CAMION CAMMED CAMPUS CANAPE CANARD CANCAN CANCER CANDID CANDOR CANERS CANINE
CANING CANKER CANNED CANNER CANOED CANOLA CANONS CANOPY CANTED CANTER CANTON CANTOR CANTOS CAPERS
CAPITA CAPLET CAPONS CAPSID CAPTOR CARAFE CARATS CARBON CARBOY CARDED CARDER CARDIE CARDIO CAREEN
CARESS CARETS CARHOP CARIES CARKED CARNET CARNIE CAROBS CAROMS CARPAL CARPED CARPEL CARPER
CARPUS CARREL CARTEL CARTER CARVEN CARVER CASABA CASBAH CASEIN CASHED CASHES CASINO CASKED CASKET
CASSIA CASTER CASTES CASTOR CATCHY CATGUT CATION CATKIN CATNAP CATNIP CATTED CAUCUS CAUDAL CAULKS
CAUSAL CAUSER CAVEAT CAVERN CAVERS CAVIAR CAVILS CAVING CAVITY CAVORT CAWING CAYMAN CAYUSE CEDARY
CEDERS CEDING CELEBS CELERY CELLED CENSER CENSOR CENSUS CENTER CENTRA CERING CERISE CERIUM CERMET
CERVIX CESIUM CESSER CHADOR CHAFED CHAFER CHAFES CHAFFS CHAISE CHAKRA CHALET CHALKY CHANCY CHAPPY
CHARAS CHARDS CHARRO CHASER CHASMS CHASTE CHATTY CHEAPO CHEEKY CHEEPS CHEERY CHEESY CHEQUE CHERTS
CHESTY CHEWER CHICER CHICHI CHICKS CHICLE CHICLY CHIDED CHIDES CHILLI CHILLS CHILLY CHIMED CHIMER
CHIMPS CHINES CHINKS CHINOS CHINTZ CHIPPY CHIRAL CHIRPS CHIRPY CHISEL CHITIN CHIVES CHIVVY CHOCCY
CHOCKS CHOICE CHOKER CHOLER CHOMPS CHOOKS CHOOSY CHOPPY CHORAL CHORDS CHOREA CHORED CHORUS CHOWED
CHRISM CHROMA CHROME CHUBBY CHUCKS CHUKKA CHUMMY CHUMPS CHUNKS CHUNKY CHUPPA CHURLS CHURNS CHUTED
CHUTES CHYMES CICADA CILIUM CINDER CIPHER CIRQUE CIRRUS CISTUS CITIED CITING CITRIC CITRON CITRUS
CIVETS CIVICS CLACKS CLADES CLAMMY CLAMOR CLAMPS CLANGS CLANKS CLAQUE CLARET CLASSY CLASTS CLAUSE
CLAVER CLAWED CLAWER CLAYED CLAYEY CLEATS CLEAVE CLEFTS CLENCH CLERGY CLERIC CLEVIS CLEWED CLICHE
CLIMAX CLIMES CLINCH CLINGY CLINIC CLINKS CLIQUE CLIVIA CLOACA CLOCHE CLOMPS CLONAL CLONED CLONER
CLONES CLONKS CLOTHE CLOUTS CLOVEN CLOVER CLOVES CLOYED CLUCKS CLUING CLUMPS CLUMPY CLUMSY CLUNKS
CLUNKY CLUTCH COALED COALER COATER COAXED COAXER COAXES COBALT COBBED COBBER COBBLE COBNUT COBWEB
COCCIS COCCUS COCCYX COCHOA COCKED COCKER COCKLE COCOON CODDED CODDLE CODECS CODERS CODGER CODIFY
CODING CODONS COERCE COEVAL COFFER COFFIN COGENT COGGED COGNAC COHEIR COHERE COHOES COHORT COHOSH
COILED COINED COINER COKING COLDLY COLEUS COLEYS COLICS COLLET COLLIE COLLOQ COLONS
COLONY COLORS COLTER COLUMN COMBER COMBOS COMELY COMERS COMETH COMFIT COMICS COMITY COMMAS COMMIE
COMMIT COMMON COMPED COMPEL COMPLY COMPOS CONCHS CONCUR CONDOR CONDOS CONEYS CONFAB CONFER
CONGAS CONGER CONICS CONIES CONING CONKED CONKER CONMAN CONMEN CONNED CONNER CONSED CONSES CONSUL
CONTRA CONVEX CONVEY CONVOY COOEED COOING COOKER COOKIE COOLLY COOLTH COOPED COOPER COOTIE COPAYS
COPIER COPPED COPPER COPRAS COPSED COPSES COPTER COPULA CORBEL CORDED CORDER CORDON CORERS CORGIS
CORING CORKED CORKER CORNEA CORNED CORNEL CORNET CORONA CORPSE CORPUS CORRAL CORRIE CORSET CORTEX
CORVES COSHED COSHES COSIER COSIGN COSILY COSINE COSMIC COSMOS COSSET COSTAR COSTED COTTAR COTTED
COTTER COUGAR COUGHS COULEE COULIS COUPED COUPES COUPON COVARY COVENS COVERT COVETS COVEYS COVING
COWBOY COWERS COWING COWLED COWMAN COWMEN COWPAT COWPOX COWRIE COXING COYEST COYING COYOTE COYPUS
COZENS COZIER COZIES COZILY CRABBY CRAFTY CRAGGY CRAMPS CRANKS CRANKY CRANNY CRAPES CRATED
CRAVAT CRAVEN CRAVER CRAWLY CRAZED CRAZES CREAKY CRECHE CREDOS CREEDS CREEKS CREELS CREEPY CREMES
CRENEL CREOLE CREPED CREPES CREWED CREWEL CRICKS CRIERS CRIKEY CRIMED CRIMPS CRINGE CRIPES
CRISES CRISIS CRISPY CRITIC CROAKS CROAKY CROCKS CROCUS CROFTS CRONES CROOKS CROONS CROTCH CROUCH
CROUPS CROUPY CRUDDY CRUDER CRUDES CRUELS CRUETS CRUFTS CRUFTY CRUMBY CRUMMY CRUNCH CRUSES CRUSTY
CRUTCH CRUXES CRYPTO CRYPTS CUBBED CUBERS CUBICS CUBING CUBISM CUBIST CUBITS CUBOID CUCKOO CUDDLY
CUDGEL CUEING CUFFED CULLED CULLER CULLET CULPAS CUMBER CUMINS CUMULI CUPFUL CUPIDS CUPOLA CUPPAS
CUPPED CUPRIC CUPULE CURACY CURARE CURATE CURBED CURDED CURDLE CURERS CURFEW CURIAE CURIAL CURIES
CURIOS CURIUM CURLER CURLEW CURSOR CURTER CURTLY CURTSY CURVED CUSPED CUSPID CUSSED CUSSER CUSSES
CUSTOM CUTELY CUTEST CUTESY CUTEYS CUTIES CUTLER CUTLET CUTOFF CUTOUT CUTTER CUTTLE CUTUPS CYANIC
CYBORG CYBRID CYCADS CYCLER CYCLIC CYDERS CYGNET CYMBAL CYNICS CYPHEL CYPHER CYSTIC DABBER DABBLE
DACHAS DACTYL DADOES DAEMON DAFTER DAFTLY DAHLIA DAINTY DAISES DALETH DAMASK DAMMED
DAMPED DAMPER DAMPLY DAMSON DANDER DANDLE DANGED DANISH DANKER DANKLY DAPPER DAPPLE DARERS
DARKED DARKLY DARNED DARNER DARTER DASHER DATERS DATIVE DATUMS DAUBED DAUBER DAUNTS DAVITS DAWDLE
DAWNED DAYBED DAZING DAZZLE DEACON DEADEN DEADER DEAFEN DEAFER DEAFLY DEANED DEARTH DEAVES DEBARK
DEBARS DEBASE DEBITS DEBRIS DEBTOR DEBUGS DEBUNK DEBUTS DECADE DECAFF DECAFS DECALS DECAMP DECANT
DECAYS DECEIT DECILE DECKER DECKLE DECLAW DECOCT DECODE DECORS DECOYS DECREE DEDUCE DEDUCT DEEDED
DEEJAY DEEMED DEFACE DEFAME DEFATS DEFCON DEFECT DEFERS DEFFER DEFIED DEFIER DEFIES DEFILE DEFOGS
DEFORM DEFRAG DEFRAY DEFTER DEFTLY DEFUSE DEICED DEICER DEICES DEIGNS DEISMS DEISTS DEJECT DELFTS
DELINT DELTAS DELUDE DELUGE DELUXE DELVED DELVER DELVES DEMEAN DEMISE DEMIST DEMITS DEMOBS DEMODE
DEMOED DEMOTE DEMURE DEMURS DENARY DENGUE DENIER DENNED DENOTE DENSER DENTAL DENTIL DENTIN DENTIS
DENUDE DEPICT DEPLOY DEPORT DEPOSE DEPOTS DEPUTE DEPUTY DERIDE DERMAL DERMIS DESALT DESCRY DESEED
DESIST DESPOT DETACH DETERS DETOUR DETUNE DEUCED DEUCES DEVEIN DEVKIT DEVOID DEVOTE DEVOUR DEVOUT
DEWARS DEWIER DEWING DEWLAP DEXTER DHARMA DHOTIS DIADEM DIALOG DIAPER DIATOM DIBBLE DICIER DICING
DICKER DICKEY DICOTS DICTUM DIDDLE DIDDLY DIDOES DIETED DIETER DIFFED DIFFER DIGGER DIGRAM
DIKING DIKTAT DILUTE DIMERS DIMITY DIMMER DIMPLE DIMPLY DIMWIT DINARS DINGED DINGHY DINGLE DINGOS
DINGUS DINKER DINKUM DINNED DINTED DIODES DIOXIN DIPOLE DIPPER DIRELY DIREST DIRGED DIRGES
DIRNDL DISANT DISARM DISBAR DISBUD DISCUS DISMAY DISOWN DISPEL DISSED DISTAL DISTIL DISTRO DISUSE
DITHER DITTOS DITZES DIVANS DIVEST DIVINE DIVOTS DOABLE DOBBED DOBBIN DOCENT DOCILE DOCKED DOCKER
DOCKET DODDER DODDLE DODGED DODGEM DODGER DODGES DOFFED DOGDOM DOGGED DOGIES DOGLEG DOGMAS DOGNAP
DOINGS DOLING DOLLED DOLLOP DOLMAN DOLMEN DOLOUR DOMAIN DOMING DONGED DONGLE DONNAS DONUTS DOODAD
DOODAH DOODLE DOOMED DOOPER DOORED DOPANT DOPERS DOPIER DOPING DORIES DORMER DORSAL DORSUM DOSAGE
DOSSED DOSSER DOSSES DOTAGE DOTARD DOTCOM DOTERS DOUBLY DOUBTS DOUGHS DOUGHY DOURER DOURLY
DOUSED DOUSER DOUSES DOVISH DOWELS DOWERS DOWNED DOWNER DOWSED DOWSER DOWSES DOYENS DOZERS DOZIER
DOZILY DRABLY DRAFTS DRAFTY DRAGGY DRAKES DRAPER DRAWEE DRAWLS DRAYED DRECKY DREDGE DREGGY DRENCH
DRESSY DRIERS DRIEST DRIPPY DRIVEL DROGUE DROIDS DROLLS DROLLY DROMOI DROMOS DRONER DRONGO DROOLS
DROOPY DROPSY DROVED DROVER DROVES DROWSE DROWSY DRUDGE DRUGGY DRUIDS DRUNKS DRUPES DRYADS DRYERS
DRYING DRYISH DUALLY DUBBED DUBBER DUBBIN DUCATS DUCKED DUCKER DUCTED DUDING DUELED DUELER DUELLA
DUENNA DUFFED DUFFEL DUFFER DUGOUT DULCET DULLED DULLER DUMBED DUMBER DUMBLY DUMBOS DUMDUM DUMPER
DUNCES DUNGED DUNKED DUNKER DUNNED DUNNER DUPERS DUPING DUPION DUPLET DUPLEX DURESS DURRIE DURUMS
DUSKED DUVETS DWARFS DWEEBS DWELLS DYADIC DYBBUK DYNAMO DYNODE EAGLED EAGLET EARBUD EARFUL EARNER
EARTHY EARWAX EASIES EATERY EBBING ECHOED ECHOER ECHOES ECHOEY ECHOIC ECLAIR ECZEMA EDDIED EDDIES
EDEMAS EDGERS EDGIER EDGILY EDGING EDIBLE EDICTS EDUCED EDUCES EERIER EERILY EFFACE EFFECT EFFETE
EFFIGY EFFLUX EFFUSE EGGCUP EGGING EGGNOG EGOISM EGOIST EGRESS EGRETS EIDERS EIGHTH EIGHTS
EIGHTY EJECTA EJECTS ELANDS ELAPSE ELATED ELATER ELATES ELDERS ELFINS ELFISH ELICIT ELIDED ELIDES
ELITES ELIXIR ELODEA ELOPED ELOPER ELOPES ELUATE ELUDED ELUDES ELUTED ELVERS ELVISH EMAILS EMBALM
EMBANK EMBARK EMBEDS EMBERS EMBLEM EMBODY EMBOLI EMBOSS EMBRYO EMCEED EMCEES EMENDS EMERGE EMETIC
EMIGRE EMOJIS EMOTED EMOTES EMPATH EMPLOY EMPTED EMPTOR ENACTS ENAMEL ENAMOR ENCAGE ENCAMP ENCASE
ENCASH ENCODE ENCORE ENCYST ENDEAR ENDERS ENDIAN ENDIVE ENDOWS ENDUED ENDUES ENDURO ENEMAS ENFOLD
ENGAGE ENGRAM ENGULF ENIGMA ENJOIN ENLACE ENLIST ENMESH ENMITY ENNUIS ENRAGE ENRICH ENROLL ENROLS
ENSIGN ENSUED ENSUES ENSURE ENTAIL ENTICE ENTITY ENTOMB ENTRAP ENTREE ENVIED ENVIER ENVIES ENVOYS
ENZYME EOLIAN EOLITH EPOCHS EQUATE EQUINE EQUIPS EQUITY ERBIUM ERECTS ERGOTS ERMINE ERODED ERODES
ERRANT ERRATA ERRING ERSATZ ERUCTS ESCHEW ESCORT ESCROW ESCUDO ESPIAL ESPIED ESPIES ESPRIT
ESTEEM ESTERS ESTRUS ETALON ETCHED ETCHER ETCHES ETHANE ETHERS ETHICS ETHNIC ETHYLS ETUDES EUCHRE
EULOGY EUNUCH EUREKA EVADER EVENED EVENER EVENLY EVERTS EVICTS EVILER EVILLY EVINCE EVOKED EVOKES
EVOLVE EXACTS EXALTS EXCEED EXCELS EXCESS EXCISE EXCITE EXEMPT EXERTS EXEUNT EXHALE EXHORT EXHUME
EXILED EXILES EXITED EXODUS EXOTIC EXPATS EXPELS EXPEND EXPIRE EXPIRY EXPORT EXPOSE EXTANT EXTEND
EXTENT EXTOLS EXTORT EXTRAS EXUDED EXUDES EXULTS EXURBS EYEFUL EYELET FABBED FABLED FABLER FACADE
FACETS FACIAL FACIES FACILE FACTLY FADERS FAECAL FAECES FAERIE FAFFED FAILLE FAINER FAIRED FAJITA
FAKERS FAKIES FAKIRS FALCON FALLER FALLOW FALSER FALTER FAMISH FANBOY FANDOM FANGED FANOUT
FARADS FARCES FARINA FARING FARROW FASCIA FASTED FATALE FATHOM FATING FATTED FATTER
FATWAS FAUCET FAULTY FAUNAL FAUNAS FAVORS FAVOUR FAWNED FAWNER FAXING FAYEST FAZING FEALTY FECUND
FEDORA FEEBLY FEEDER FEEING FEELER FEIGNS FEIJOA FEINTS FEISTY FELINE FELLAH FELLAS FELLED FELLER
FELONS FELONY FELTED FEMMES FEMURS FENCER FENDED FENDER FENNEL FERRIC FERULE FERVID FERVOR FESCUE
FESSED FESSES FESTAL FETING FETTER FETTLE FEUDAL FEUDED FEWEST FEYEST FEZZED FEZZES FIANCE
FIASCO FIBBER FIBERS FIBRED FIBRIL FIBRIN FIBULA FICHES FICHUS FICKLE FIDDLY FIDGET FIESTA FIFERS
FIFING FIFTHS FIGGED FILERS FILIAL FILING FILLER FILLET FILLIP FILMED FILMIC FILTHS FINALE FINDER
FINERY FINIAL FINITE FINKED FINNED FIORDS FIRERS FIRKIN FIRMED FIRMER FIRMLY FIRSTS FIRTHS FISCAL
FISHER FISTED FITFUL FITTER FIVERS FIXATE FIXERS FIXITY FIZZED FIZZER FIZZES FIZZLE FJORDS FLABBY
FLACKS FLAGON FLAILS FLAKED FLAKER FLAKES FLAMBE FLAMED FLAMEN FLAMER FLANGE FLANKS FLAPPY FLASHY
FLATLY FLATUS FLAUNT FLAVOR FLAWED FLAXEN FLAXES FLAYED FLAYER FLECKS FLEDGE FLEECE FLEECY FLESHY
FLEXED FLEXES FLICKS FLIERS FLIEST FLIMSY FLINCH FLINGS FLINTS FLINTY FLIPPY FLIRTS FLIRTY FLOATY
FLOPPY FLORAL FLORAS FLORET FLORID FLORIN FLOSSY FLOURY FLOUTS FLUENT FLUFFS FLUFFY FLUIDS
FLUKED FLUKES FLUMED FLUMES FLUNKS FLUNKY FLUORO FLURRY FLUTED FLUXED FLUXES FLYBYS FLYERS FLYEST
FLYMAN FLYMEN FLYWAY FOALED FOAMED FOAMER FOBBED FODDER FOETAL FOETID FOETUS FOGDOG FOGEYS FOGGED
FOGIES FOIBLE FOILED FOISTS FOLATE FOLIAR FOLIOS FOLKIE FOLKSY FOMENT FONDER FONDUE
FOOBAR FOODIE FOOTED FOOTER FOOTIE FOOTLE FOOZLE FOPPED FORAGE FORAYS FORCER FORDED FOREGO FORGER
FORGOT FORKED FORKER FORMAE FORMAS FORMAT FORMIC FORTES FORUMS FOUGHT FOULED FOULER FOULLY FOUNTS
FOURTH FOVEAE FOVEAL FOWLED FOWLER FOXIER FOXILY FOXING FOYERS FRACAS FRACKS FRAILS FRAMER FRANCS
FRANKS FRAPPE FRAUDS FRAYED FREAKS FREAKY FREEST FRENCH FRENZY FREONS FRESCO FRIARS FRIARY FRIEZE
FRIGHT FRIGID FRILLS FRILLY FRISKS FRISKY FRIZZY FROCKS FROLIC FRONDS FROSTY FROTHS FROTHY FROWZY
FRUGAL FRUITY FRUMPS FRUMPY FRYERS FTPERS FTPING FUDDLE FUDGED FUDGES FUELED FUGUED FUGUES FUHRER
FULFIL FULLED FULLER FUMBLE FUMIER FUMING FUNDED FUNDER FUNDUS FUNGAL FUNGUS FUNKED FUNNEL FUNNER
FURIES FURLED FURORE FURORS FURRED FURROW FURZES FUSEES FUSION FUSSED FUSSER FUSSES FUTILE FUTONS
FUTZED FUTZES FUZZED FUZZES GABBED GABBLE GABLED GABLER GADDED GADDER GADFLY GADGET GAFFED GAFFER
GAFFES GAGGER GAGGLE GAIETY GAINER GAINLY GAITER GALAXY GALEAE GALENA GALLED GALLEY GALLON GALLOP
GALOOT GALORE GALOSH GAMBIT GAMBOL GAMELY GAMERS GAMEST GAMETE GAMGEE GAMIER GAMIFY GAMINE GAMING
GAMINS GAMMAS GAMMON GAMUTS GANGED GANGER GANGLY GANNET GANTRY GAOLED GAOLER GAPERS GAPPED GARBED
GARBLE GARCON GARGLE GARISH GARNER GARNET GARRET GASBAG GASHED GASHER GASHES GASIFY GASLIT GASMAN
GASMEN GASPER GASSED GASSER GASSES GATEAU GATING GATORS GAUCHE GAUCHO GAUGED GAUGER GAUGES GAUZED
GAUZES GAVELS GAWKED GAWKER GAWPED GAYEST GAZEBO GAZERS GAZUMP GECKOS GEDDIT GEEING GEEKED GEEZER
GEISHA GELCAP GELDED GELLED GEMMED GENERA GENETS GENIAL GENIUS GENNED GENOME GENRES GENTRY GEODES
GEOTAG GERBIL GERUND GETTER GETUPS GEWGAW GEYSER GHETTO GHOULS GIBBER GIBBET GIBBON GIBING GIBLET
GIFTED GIGGED GIGGLY GILDED GILDER GILETS GILLED GILLER GILLIE GIMLET GIMMES GINKGO
GINNED GIRDED GIRDER GIRDLE GIRLIE GIRTED GIRTHS GISMOS GIVENS GIVERS GIVETH GIZMOS GLACES GLACIS
GLADDY GLADLY GLAIVE GLANDS GLASSY GLAZER GLEANS GLIBLY GLIDER GLINTS GLITCH GLITZY GLOBAL GLOBED
GLOOMS GLOOPY GLOPPY GLOSSY GLOVED GLOVER GLOWER GLUERS GLUIER GLUMLY GLUONS GLUTEI GLUTEN GLYCOL
GLYPHS GNARLS GNARLY GNAWED GNAWER GNEISS GNOMES GNOMIC GNOMON GOADED GOALED GOALIE GOATEE GOBBED
GOBBET GOBBLE GOBLET GODSON GOFERS GOGGLE GOITER GOITRE GOLDER GOLFED GONERS GONGED GOOBER
GOODER GOODIE GOODLY GOOFED GOOGLE GOOGLY GOOIER GOOSED GOOSES GOPHER GORGED GORGER GORGES GORGON
GORIER GORILY GORING GORSES GOSHES GOSPEL GOSSIP GOTCHA GOTTEN GOUGED GOUGER GOUGES GOURDE GOURDS
GOVERN GOWNED GRABBY GRADER GRAFTS GRAHAM GRAILS GRAINY GRAMMA GRAMME GRANDS GRANGE GRANNY GRAPHS
GRATER GRATIN GRATIS GRAVED GRAVEN GRAVER GRAVID GRAYED GRAYER GRAZER GREATS GREBES GREEDS GREYED
GREYER GREYLY GRIDED GRIEFS GRIEVE GRILLE GRILSE GRIMED GRIMLY GRIOTS GRIPED GRIPER GRIPES
GRIPPE GRISLY GRITTY GRIVET GROATS GROGGY GROINS GROOVE GROOVY GROTTO GROTTY GROUCH GROUSE
GROUTS GROVEL GROVER GROVES GROWER GROWTH GROYNE GRUBBY GRUDGE GRUELS GRUFFS GRUMES GRUMPS GRUMPY
GRUNGE GRUNGY GUANOS GUAVAS GUFFAW GUIDER GUILDS GUILTS GUILTY GUINEA GUISES GULAGS GULDEN GULLED
GULLET GULLEY GULPED GULPER GUMBOS GUMMED GUNMAN GUNMEN GUNNED GUNNEL GUNNER GUNYAH GURGLE GURNEY
GUSHED GUSHER GUSHES GUSSET GUSTED GUTTED GUVNOR GUYERS GUYING GUZZLE GYBING GYPSUM GYRATE
GYVING HABEAS HACKED HACKER HACKLE HADRON HAFNES HAFTED HAGGIS HAGGLE HAILER HAIRDO HAIRED HAJJES
HAJJIS HALALS HALEST HALIDE HALING HALITE HALLOO HALLOS HALLOW HALOED HALOES HALTER HALVED HALVES
HAMMED HANDER HANGAR HANGUP HANKER HANKIE HANSOM HARASS HARBOR HARDEN HAREMS HARING HARKED HARKEN
HARMER HARPED HARPER HARROW HASHED HASHER HASHES HASPED HASSLE HASTED HASTES HATBOX HATERS
HATPIN HATTED HATTER HAULER HAUNCH HAVENS HAVERS HAVOCS HAWING HAWKED HAWKER HAWSER HAYING HAYMOW
HAZARD HAZELS HAZERS HAZIER HAZILY HAZING HAZMAT HEALER HEARER HEARSE HEARTH HEAVER HECKLE HECTIC
HECTOR HEDGED HEDGER HEEDED HEEHAW HEELED HEELER HEFTED HEGIRA HEIFER HEISTS HELIUM HELLOS HELMED
HELOMA HELOTS HELTER HELVES HEMMED HEMMER HEMPEN HENNAS HEPPER HERALD HERBAL HERDED HERDER HEREAT
HEREBY HEREIN HEREOF HEREON HERESY HERETO HERNIA HEROIC HEROIN HETERO HEWERS HEWING HEXANE
HEXING HEYDAY HIATUS HICCUP HICKEY HIDERS HIEING HIGHLY HIJACK HILTED HINGED HINGER HINTER HIPPED
HIPPER HIPPIE HIPPOS HIRERS HISSED HISSER HISSES HITHER HITTER HIVING HOAGIE HOARDS HOAXED HOAXER
HOAXES HOBBED HOBBIT HOBBLE HOBNOB HOCKED HOCKEY HODGES HOEING HOGANS HOGGED HOGGER HOGNUT HOGTIE
HOICKS HOISTS HOKIER HOKING HOLDUP HOLIER HOLIES HOLING HOLISM HOLIST HOLLER HOLLOW HOMAGE HOMBRE
HOMELY HOMERS HOMEYS HOMIER HOMILY HOMING HOMINY HONCHO HONERS HONING HONKED HONKER HONORS HOODED
HOODIE HOODOO HOOEYS HOOFED HOOFER HOOKAH HOOKER HOOKUP HOOPED HOOPER HOOPLA HOORAY HOOTED HOOTER
HOOVER HOOVES HOPPER HORDED HORDES HORNER HORNET HORRID HORROR HORSED HORSEY HOSIER HOSING HOSTED
HOSTLY HOTBED HOTBOX HOTKEY HOTPOT HOTROD HOTTED HOTTER HOTTIE HOURIS HOURLY HOUSED HOUSER HOVELS
HOWDAH HOWLER HOYDEN HUBBUB HUBCAP HUBRIS HUDDLE HUFFED HUGELY HUGEST HUGGER HULAED HULKED HULLED
HULLER HULLOS HUMBLY HUMBUG HUMERI HUMMER HUMMUS HUMORS HUMOUR HUMPED HUMPHS HUNKER HURLED HURLER
HURRAH HURRAY HURTER HURTLE HUSHED HUSHES HUSKED HUSKER HUSSAR HUTTED HUZZAH HYAENA HYBRID HYDRAS
HYDROS HYENAS HYMNAL HYMNED HYMNIC HYPERS HYPHEN HYPING HYPNIC HYPOED HYSSOP IAMBIC IAMBUS
IBEXES IBIDEM IBISES ICEBOX ICECAP ICEMAN ICEMEN ICICLE ICIEST ICINGS ICKIER ICONIC IDEALS IDEATE
IDIOCY IDIOMS IDIOTS IDLERS IDLEST IDLING IDYLLS IFFIER IGLOOS IGNITE IGUANA ILLUME IMAGED IMAGER
IMAGOS IMBIBE IMBUED IMBUES IMMUNE IMMURE IMPAIR IMPALA IMPALE IMPART IMPEDE IMPELS IMPEND IMPERF
IMPING IMPISH IMPOSE IMPOST IMPUGN IMPURE IMPUTE INANER INANES INBORN INBRED INCANT INCEPT
INCHED INCING INCISE INCITE INCUBI INCURS INDENT INDICT INDIES INDIGO INDITE INDIUM INDUCE INDUCT
INERTS INFAMY INFERS INFILL INFIRM INFLOW INFLUX INFUSE INGEST INHALE INHERE INHOLD INJECT INJURY
INKERS INKIER INKING INKJET INLAID INLAYS INLIER INLINE INMOST INNATE INNERS INNING INROAD INRUSH
INSEAM INSETS INSOLE INSTAL INSTAR INSTEP INSTIL INSURE INTAKE INTENT INTERJ INTERN INTERS INTONE
INTROS INTUIT INURED INURES INVADE INVERT INVOKE INWARD IODATE IODIDE IODINE IODISE IODIZE IONICS
IONISE IONIZE IPECAC IPPONS IRATER IREFUL IRENIC IRIDES IRISES IRITIS IRKING IRONED IRONER IRONIC
IRRUPT ISLETS ISOBAR ISOMER ISPELL ISSUED ISSUER ITALIC ITCHED ITCHES JABBER JABOTS JACKAL JACKED
JACKER JADING JAFFAS JAGGED JAGUAR JAILED JAILER JALOPY JAMBED JAMBES JAMMER JANDAL JANGLY JAPANS
JAPING JARFUL JARGON JARRAH JARRED JASPER JAUNTS JAUNTY JAWING JAZZED JAZZES JEERED JEERER JEJUNA
JEJUNE JELLED JELLOS JENNET JERKED JERKER JERKIN JESTED JESTER JETSAM JETTED JIBBED JIBING JIGGED
JIGGER JIGGLE JIGGLY JIGSAW JIHADS JILTED JILTER JINGLE JINGLY JINKED JINXED JINXES JITNEY JITTER
JIVING JOBBED JOBBER JOCKEY JOCOSE JOCUND JOGGER JOGGLE JOHNNY JOINER JOISTS JOJOBA JOKERS JOKIER
JOKILY JOLTED JOLTER JOSHED JOSHER JOSHES JOSTLE JOTTED JOTTER JOULES JOUNCE JOUNCY JOURNO JOUSTS
JOVIAL JOYFUL JOYING JOYOUS JOYPAD JUBBLY JUDDER JUDGER JUDOKA JUGFUL JUGGED JUGGLE JUGULI JUICED
JUICER JUJUBE JULEPS JUMBLE JUMBOS JUNCOS JUNIOR JUNKED JUNKER JUNKET JUNKIE JUNTAS JURIED JURIES
JURIST JURORS JUSTER JUSTLY JUTTED KABOOM KABUKI KAFTAN KAHUNA KAISER KAKAPO KAOLIN KAPPAS KARAKA
KARATE KARATS KARMAS KARMIC KATIPO KAYAKS KAYOED KAZOOS KBYTES KEBABS KEELED KEELER KEENED KEENER
KEENLY KEGGED KELPED KELVIN KENNED KERNED KETONE KEYERS KEYING KEYPAD KEYPAL KHAKIS KIBBLE KIBITZ
KIBOSH KICKER KIDDED KIDDER KIDDIE KIDDOS KIDNEY KILLER KILNED KILOHM KILTED KILTER KIMONO KINDLE
KINGED KINGLY KINKED KIOSKS KIPPED KIPPER KIRSCH KISMET KISSER KITBAG KITERS KITING KITSCH KITTED
KLAXON KLUDGE KLUGED KLUGES KLUTZY KNACKS KNAVES KNEADS KNELLS KNIFED KNIFES KNIVES KNOBBY KNOLLS
KNOTTY KNOWER KNOWNS KNURLS KOPECK KOPEKS KOSHER KOTUKU KOWHAI KOWTOW KRAALS KRILLS KRONER
KRONOR KRONUR KUCHEN KUDZUS KULAKS KUMARA KVETCH KWANZA KYLIES LABIAL LABILE LABIUM LABORS LABOUR
LACIER LACKEY LACTIC LACUNA LADDED LADDIE LADING LADLED LAGERS LAGOON LAIRDS LAIRED LAMBDA LAMBED
LAMBER LAMELY LAMENT LAMERS LAMEST LAMINA LAMING LAMISH LAMMED LAMPED LAMPER LANAIS LANCED LANCER
LANCES LANCET LANDAU LANDER LANKER LANKLY LAPDOG LAPINS LAPPET LAPSED LAPSER LAPSES LARDED LARDER
LARGES LARGOS LARIAT LARKED LARKER LARVAE LARVAL LARYNX LASHER LASING LASSIE LASSOS LASTLY LATENT
LATHED LATHER LATISH LATTES LAUDED LAUDER LAUDUM LAUREL LAVAGE LAVING LAVISH LAWFUL LAWMAN LAWMEN
LAXEST LAXITY LAYMAN LAYMEN LAYOFF LAYUPS LAZIED LAZIER LAZIES LAZILY LAZING LAZULI LEADED LEADEN
LEAFED LEAKER LEANER LEANLY LEAPER LEASER LEASTS LEAVED LEAVEN LEAVER LEDGER
LEERED LEEWAY LEFTER LEGACY LEGALS LEGATE LEGATO LEGGED LEGION LEGMAN LEGMEN LEGUME LEMMAS LEMONY
LEMURS LENDER LENSED LENSER LENTIL LENTOS LEPERS LEPTIN LEPTON LESION LESSEE LESSEN LESSOR LETHAL
LETUPS LEVEES LEVIED LEVIER LEVIES LEVITY LEXEME LEXERS LIABLE LIAISE LIANAS LIANES
LIBBED LIBELS LIBERA LIBERO LIBRAE LICHEE LICHEN LICKER LIDDED LIEDER LIEFER LIEGES
LIFERS LIFTER LIGAND LIGATE LIGNUM LIKENS LIKEST LILACS LILIED LILTED LIMBED LIMBER LIMBIC LIMBOS
LIMEYS LIMIER LIMING LIMNED LIMPER LIMPET LIMPID LIMPLY LINAGE LINDEN LINEAL LINEUP LINGUA LINKER
LINKUP LINNET LINTED LINTEL LIPASE LIPIDS LIPPED LIQUID LIQUOR LISLES LISPED LISPER LISSOM LITANY
LITCHI LITERS LITHER LITMUS LIVENS LIVERY LIVEST LLAMAS LLANOS LOADER LOAFED LOAFER LOANER LOATHE
LOBBED LOBBER LOBULE LOCALE LOCALS LOCKUP LOCOER LOCUMS LOCUST LOFTED LOFTER LOGGED LOGGER LOGGIA
LOGICS LOGIER LOGINS LOGION LOGJAM LOGOFF LOGONS LOGOUT LOITER LOLCAT LOLLED LOLLER LOLLOP
LONERS LOOFAH LOOKER LOOKUP LOOMED LOONIE LOOPER LOOSED LOOSER LOOSES LOOTED LOOTER LOPING LOPPED
LOPPER LORDED LORDLY LOTTOS LOUCHE LOUDEN LOUDLY LOUGHS LOUPES LOURED LOUSED LOUSES LOUVER LOUVRE
LOVEYS LOWBOY LOWING LOWISH LUBBER LUBING LUCENT LUCKED LUCRES LUFFED LUGGED LUGGER LULLED LUMBAR
LUMBER LUMENS LUMMOX LUMPED LUMPEN LUMPER LUNACY LUNARS LUNATE LUNGED LUNGER LUNGES LUPINE LUPINS
LURKED LURKER LUSHER LUSHES LUSHLY LUSTER LUSTRE LUTEIN LUTING LUXATE LUXURY LYCEUM LYCHEE
LYMPHS LYNXES LYRICS LYRIST LYSINE MACAWS MACHOS MACING MACRON MACROS MADAME MADAMS MADCAP MADDED
MADDEN MADDER MADMAN MADMEN MADRAS MAFIAS MAGGOT MAGICS MAGMAS MAGNUM MAHOUT MAILER MAIMED MAIMER
MAIZES MAJORS MAKEUP MALADY MALICE MALIGN MALLEE MALLOW MALOTI MALTED MAMBAS MAMBOS MAMMAL MAMMON
MANANA MANEGE MANFUL MANGED MANGER MANGES MANGLE MANIAC MANIAS MANICS MANILA MANIOC MANNAS MANQUE
MANSES MANTAS MANTEL MANTES MANTIC MANTID MANTIS MANTLE MANTRA MANUKA MANURE MAPPED MAPPER MARACA
MARAUD MARINA MARINE MARKKA MARKUP MARLED MARLIN MARMOT MAROON MARQUE MARRED MARROW MARSHY MARTED
MARTEN MARTIN MARTYR MASCOT MASERS MASHER MASHUP MASJID MASKED MASKER MASQUE MASSED MASSES MASSIF
MASTED MASTIC MATERS MATEYS MATILY MATINS MATRES MATRIX MATRON MATTED MATTES MATZOH MATZOS MATZOT
MAULED MAULER MAUVES MAVENS MAWING MAXIMA MAXIMS MAXING MAYBES MAYDAY MAYFLY MAYHAP MAYHEM MAYING
MAZIER MAZILY MAZING MEAGER MEAGRE MEANER MEANIE MEANLY MEASLY MECCAS MEDDLE MEDIAE MEDIAL MEDIAN
MEDIAS MEDICO MEDICS MEDLEY MEDUSA MEEKER MEEKLY MEETER MEETLY MEETUP MEGOHM MELDED MELEES MELLOW
MELODY MELTER MEMOIR MENAGE MENDER MENIAL MENINX MENSCH MENSES MENTOR MEOWED MERCER MEREST MERGER
MERINO MERLIN MERMAN MERMEN MESCAL MESHED MESHES MESIAL MESONS MESSED METHYL METIER METING METRIC
METROS METTLE MEWING MEWLED MEWSES MEZZOS MIASMA MICKEY MICRON MICROS MIDAIR MIDDAY MIDDEN MIDGES
MIDRIB MIDSTS MIDWAY MIFFED MIGHTS MIKADO MIKING MILADY MILDEN MILDEW MILDLY MILERS MILIEU
MILKED MILKER MILLED MILLER MILLET MILORD MILTED MILTER MIMICS MIMING MIMOSA MINCED MINCER MINCES
MINDER MINIFY MINIMA MINIMS MINION MINNOW MINORS MINTED MINTER MINUET MINXES MIRAGE MIRIER MIRING
MIRTHS MISCUE MISDID MISERS MISERY MISFIT MISHAP MISHIT MISLAY MISLED MISSAL MISSUS MISTED MISTER
MISTLE MISUSE MITERS MITRED MITRES MIXERS MIZZEN MOANER MOATED MOBBED MOBBER MOBCAP MOBILE MOCHAS
MOCKED MOCKER MODALS MODDED MODDER MODEMS MODIFY MODISH MODULE MODULI MODULO MOGGIE MOGULS MOHAIR
MOIETY MOILED MOIRES MOLARS MOLDED MOLDER MOLTED MOLTEN MOLTER MOMMAS MONADS MONEYS MONGER
MONIES MONISM MONIST MONODY MOOING MOONED MOORED MOOTED MOOTER MOPEDS MOPERS MOPIER MOPILY
MOPING MOPISH MOPOKE MOPPET MORALE MORALS MORASS MORAYS MORBID MORELS MORGUE MORONS MOROSE MORPHS
MORRIS MORROW MORSEL MORTAR MORTEM MOSAIC MOSEYS MOSHED MOSHES MOSQUE MOSSED MOTETS MOTIFS MOTILE
MOTIVE MOTLEY MOTTLE MOUING MOULDS MOULDY MOULTS MOURNS MOUSED MOUSER MOUSES MOUSEY MOUSSE MOUTHY
MOUTON MOVERS MOZZIE MUCKED MUCKER MUCOSA MUCOUS MUESLI MUFFED MUFFIN MUFFLE MUFTIS MUGFUL MUGGED
MUGGER MUGGLE MUKLUK MULCTS MULING MULISH MULLAH MULLED MULLET MUMBLE MUMMED MUMMER MUNGED MUNGER
MUNGES MURALS MURKER MURMUR MUSCAT MUSCLY MUSHED MUSHER MUSHES MUSICS MUSKEG MUSKET MUSKIE MUSKOX
MUSLIN MUSSED MUSSEL MUSSES MUSTER MUTANT MUTATE MUTELY MUTEST MUTING MUTINY MUTTON MUTUAL MUUMUU
MUZZLE MYNAHS MYOPIA MYOPIC MYOSIN MYRIAD MYRRHS MYRTLE MYSTIC MYTHIC MYXOMA NABBED NABOBS NACHOS
NACRES NADIRS NAFFER NAGGER NAIADS NAILER NAIVER NAIVES NAMELY NAMERS NAPALM NAPPER NASALS NATTER
NAUGHT NAUSEA NAVELS NAVIES NEATEN NEBULA NECKED NECKER NEEDER NEGATE NEIGHS NELSON NEOCON NERVED
NESTER NETHER NETTED NETTER NEURAL NEURON NEUTER NEWBIE NEWELS NEWISH NEWTON NIACIN NIBBED NIBBLE
NICELY NICETY NICHED NICHES NICKED NICKER NICKLE NIECES NIGGLE NIGHER NIMBLE NIMBLY NIMBUS NIMROD
NINETY NINJAS NINTHS NIPPER NIPPLE NITRES NITRIC NITROX NITWIT NIXING NOBBLE NOBLER NOBLES NOCKED
NODDLE NODULE NOGGIN NOIRES NOISED NOMADS NONAGE NONARY NONCOM NONFAT NOOSED NOOSES
NORMED NORTHS NOSHED NOSHER NOSHES NOSIER NOSIES NOSILY NOSING NOTARY NOTATE NOTCHY NOTIFY NOTION
NOUGAT NOUGHT NOUNAL NOVENA NOVENE NOWAYS NOWISE NOZZLE NUANCE NUBBIN NUBBLY NUCHAL NUCLEI
NUDELY NUDEST NUDGED NUDGER NUDGES NUDISM NUDIST NUDITY NUGGET NUKING NUMBAT NUMBED NUMBLY NUNCIO
NURSED NURSER NUTATE NUTMEG NUTRIA NUTTED NUTTER NUZZLE NYBBLE NYLONS NYMPHS OAFISH OAKUMS
OARING OBEYER OBLATE OBLIGE OBLONG OBOIST OBSESS OBTUSE OCCULT OCCUPY OCCURS OCELOT OCHRES OCKERS
OCTALS OCTANE OCTANT OCTAVE OCTAVO OCTETS OCTILE OCULAR ODDEST ODDITY ODIOUS ODIUMS ODORED ODOURS
OEDEMA OEUVRE OFFALS OFFING OFFISH OFFSET OGLERS OGLING OGRESS OGRISH OILCAN OILERS OILIER OILMAN
OILMEN OINKED OKAPIS OKAYED OLDIES OLDISH OLEATE OLEFIN OMEGAS OMELET OMENED ONESIE ONRUSH ONSETS
ONSIDE ONUSES ONWARD ONYXES OODLES OOHING OOPSES OOZIER OOZING OPAQUE OPCODE OPENER OPENLY OPIATE
OPINED OPINES OPIOID OPIUMS OPPOSE OPTICS OPTIMA OPTION OPUSES ORACLE ORALLY ORATED ORATES ORATOR
ORBING ORCEIN ORCISH ORDAIN ORDURE ORIBIS ORIELS ORIENT ORIGIN ORIOLE ORISON ORMOLU
ORNATE ORNERY OROGEN OSIERS OSMIUM OSPREY OSSIFY OSTLER OTHERS OTIOSE OTITIS OUCHES OUSTED OUSTER
OUTAGE OUTANG OUTBID OUTBOX OUTCRY OUTDID OUTERS OUTFOX OUTGUN OUTHIT OUTING OUTLAY OUTPUT OUTRAN
OUTRUN OUTSET OUTWIT OVALLY OVATES OVERDO OVERLY OVOIDS OVULAR OVULES OWLETS OWLISH OXALIC OXBOWS
OXCART OXFORD OXIDES OXISOL OXTAIL OXYGEN PABLUM PACERS PACIER PACIFY PACKER PADDLE PADRES PAEANS
PAELLA PAEONY PAGANS PAGERS PAGODA PAINED PAJAMA PAKEHA PALATE PALEAE PALELY PALEST PALING PALISH
PALLED PALLET PALLID PALLOR PALMED PALMER PALPAL PALPUS PALTRY PAMPAS PAMPER PANAMA PANDAN PANDAS
PANDER PANICS PANNED PANTIE PANTOS PANZER PAPACY PAPAWS PAPAYA PAPERY PAPPUS PAPULE PAPYRI
PARERS PARIAH PARING PARISH PARITY PARKAS PARLAY PARLEY PARLOR PARODY PAROLE PARRED PARSEC PARSED
PARSER PARSES PARSON PARTER PARTLY PASCAL PASHAS PASSEL PASSER PASSIM PASTED PASTER PASTIE PASTIS
PATCHY PATENT PATHOS PATINA PATINE PATIOS PATOIS PATRON PATTEN PATTER PAUNCH PAUPER PAVERS PAWING
PAWNED PAWNER PAWPAW PAYDAY PAYEES PAYERS PAYOFF PAYOLA PAYOUT PEACES PEACHY PEAHEN PEAKED PEALED
PEARLY PEBBLY PECANS PECKED PECTIC PECTIN PEDALO PEDANT PEDDLE PEDLAR PEEING PEEKED PEELER
PEENED PEEPBO PEEPER PEEVED PEEVES PEEWEE PEEWIT PEKOES PELMET PELTER PELVIC PELVIS PENDED
PENMAN PENMEN PENNON PENULT PENURY PEPPED PEPSIN PEPTIC PERCHA PERISH PERKED PERMED PERTER PERTLY
PERUKE PERUSE PESETA PESTLE PESTOS PETARD PETERS PETITE PETITS PETREL PETTER PEWEES PEWITS PEWTER
PEYOTE PHAGES PHARMA PHASER PHASIC PHASOR PHENOL PHENOM PHENYL PHIALS PHLEGM PHLOEM PHOBIA
PHOBIC PHOEBE PHONEY PHONIC PHONON PHOOEY PHOTON PHYLUM PHYSIC PHYSIO PIAZZA PICARO PICKAX PICKER
PICKET PICKUP PICOTS PIDDLE PIDDLY PIDGIN PIECED PIECER PIEING PIERCE PIFFLE PIGGED PIGMAN PIGMEN
PIGNUT PIGPEN PIKERS PIKING PILAFS PILERS PILEUP PILFER PILLED PIMPLE PIMPLY PINATA PINCER
PINEAL PINGED PINGER PINIER PINION PINKED PINKER PINKIE PINKLY PINNAE PINONS PINTOS PINUPS
PINYIN PINYON PIPERS PIPING PIPITS PIPPED PIPPIN PIQUED PIQUES PIQUET PIRACY PIROGI PISTES PISTIL
PITHED PITIED PITIER PITIES PITMAN PITONS PITPAN PITTAS PITTED PIVOTS PIXELS PIXIES PIXMAP PIZAZZ
PIZZAS PLACER PLACID PLAGES PLAGUE PLAICE PLAIDS PLAINS PLAINT PLAITS PLANAR PLANED PLANER PLAQUE
PLASHY PLASMA PLATEN PLATER PLATYS PLAZAS PLEATS PLEBBY PLEBES PLENTY PLENUM PLEURA PLEXOR PLEXUS
PLIANT PLIERS PLIGHT PLINTH PLONKS PLOUGH PLOVER PLOWED PLUCKS PLUCKY PLUGIN PLUMBS PLUMED PLUMES
PLUMMY PLUMPS PLUMPY PLUNKS PLURAL PLUSES PLUSHY PLUTON PLYING POCKED PODDED PODIUM POETIC POGROM
POINTE POINTY POKERS POKERY POKEYS POKIER POKIES POLARS POLERS POLICY POLING POLIOS POLITY POLKAS
POLLED POLLEN POLLER POLYPS POMADE POMMEL POMPOM POMPON PONCHO PONDED PONGED
PONGEE PONIED POOHED POOING POOLED POOPED POORLY POOTLE POPGUN POPISH POPLAR POPLIN
POPPAS POPPER POPPET PORKER POROUS PORTED PORTLY POSERS POSEUR POSHER POSIER POSIES POSITS
POSSES POSSUM POSTAL POSTIE POTAGE POTASH POTENT POTFUL POTHER POTION POTPIE POTTED POTTLE POUFFE
POURRI POUTED POUTER POWWOW PRANGS PRANKS PRATED PRATER PRATES PRAXES PRAXIS PREAMP PRECIS PRECUT
PREENS PREFAB PREFIX PRELIM PREMED PREMIX PRENUP PREPAY PREPPY PRESET PRESTO PRETAX PRETER PREWAR
PREYED PRICER PRICEY PRICKS PRIDED PRIERS PRIMAL PRIMED PRIMER PRIMES PRIMLY PRIMPS PRIONS PRIORI
PRIORS PRIORY PRISED PRISER PRISES PRISMS PRISSY PRIVET PRIZED PROBER PROFIT PROLES PROLIX PROLLY
PROMOS PROMPT PRONGS PRONTO PROPEL PROPER PROSED PROSER PROSES PROTEA PROTON PROVEN PROWLS PRUDES
PRUNER PRYING PSALMS PSEUDO PSEUDS PSEUDY PSHAWS PSYCHE PSYCHO PSYCHS PUBBED PUBLIC PUCKER PUDDLY
PUEBLO PUFFED PUFFER PUFFIN PUGGED PUKEKO PUKING PULING PULLER PULLET PULLEY PULPAR PULPED PULPER
PULPIT PULSAR PULSED PULSER PUMICE PUMMEL PUMPER PUNCHY PUNCTA PUNDIT PUNIER PUNISH PUNKER PUNNED
PUNNET PUNTED PUNTER PUPATE PUPPED PURDAH PUREED PUREES PURGED PURGER PURGES PURIFY PURINE PURISM
PURIST PURITY PURLED PURRED PURSED PURSER PURSUE PURVEY PUSHER PUSSES PUTOUT PUTRID PUTSCH PUTTED
PUTTEE PUTTER PUTZES PWNING PYEMIC PYJAMA PYKNIC PYLONS PYLORI PYRENE PYRITE PYROPE PYTHON PYURIA
QUACKS QUAFFS QUAHOG QUAILS QUAINT QUAKED QUAKES QUALMS QUANGO QUANTA QUANTI QUARKS QUARRY QUARTI
QUARTO QUARTS QUARTZ QUASAR QUAVER QUBITS QUEASY QUEERS QUELLS QUENCH QUESTS QUEUED QUEUER QUEUES
QUICHE QUICKS QUIETS QUIFFS QUILLS QUILTS QUINCE QUINES QUINOA QUINSY QUINTS QUIRES QUIRKS QUIRKY
QUIRTS QUIVER QUIZZY QUOINS QUOITS QUOKKA QUOLLS QUORUM QUOTAS QUOTER QWERTY RABBET RABBIS RABBLE
RABIES RACEME RACIAL RACIER RACILY RACISM RACIST RACKED RADARS RADIAL RADIAN RADIUM RADIUS RADULA
RAFFIA RAFFLE RAFTED RAGBAG RAGGED RAGLAN RAGOUT RAGTAG RAILED RAILER RAISER RAISON RAJAHS RAKISH
RAMBLY RAMIES RAMIFY RAMJET RAMPED RAMROD RANCID RANCOR RANDOM RANEES RANKER RANKLE RANKLY RANTER
RAPIDS RAPIER RAPINE RAPPEL RAPPER RAPTLY RAPTOR RAREFY RARING RARITY RASHER RASHLY RASPED RASPER
RASTER RATBAG RATERS RATIFY RATTAN RATTED RATTER RATTLY RAVAGE RAVELS RAVERS RAWEST RAYING
RAZING RAZORS RAZZED RAZZES READDS README REALER REALTY REAMED REAMER REAPER REARER REARMS REBATE
REBIDS REBIND REBOIL REBOOK REBOOT REBORN REBUFF REBUKE REBURY REBUTS RECANT RECAPS RECAST RECCES
RECEDE RECESS RECITE RECKON RECODE RECOIL RECONS RECOOK RECOPY RECOUP RECTOR RECTOS
RECTUS RECURS REDACT REDBUD REDCAP REDDEN REDDER REDEEM REDIAL REDOES REDONE REDRAW REDREW REDYED
REDYES REECHO REEDED REEDIT REEFED REEFER REEKED REELER REEVES REFACE REFERS REFFED REFILE REFILM
REFIND REFIRE REFITS REFLEX REFLUX REFOLD REFUEL REFUGE REFUTE REGALE REGENT REGEXP REGGAE REGIME
REGREW REGROW REHABS REHANG REHASH REHEAR REHEAT REHIRE REHUNG REINED REJIGS REJOIN REKNIT REKNOT
RELAID RELENT RELICS RELICT RELINE RELINK RELISH RELIST RELIVE RELOAD RELOCK REMADE REMAKE REMAND
REMAPS REMEDY REMELT REMISS REMITS REMOLD RENDER RENEGE RENEWS RENNET RENNIN RENOWN RENTER REOPEN
REORGS REPACK REPAID REPAST REPAVE REPAYS REPELS REPENT REPINE REPLAY REPOSE REPOST REPUTE REREAD
RERUNS RESALE RESCAN RESEAL RESEAT RESECT RESEED RESELL RESEND RESEWN RESEWS RESHIP RESHOW RESIDE
RESIFT RESINY RESITS RESIZE RESOLD RESOLE RESORB RESOWN RESOWS RESUME RETAIL RETAKE RETELL RETEST
RETIED RETIES RETILE RETINA RETOLD RETOOK RETOOL RETORT RETROD RETROS RETUNE RETYPE REUSED REUSES
REVAMP REVELS REVERB REVERE REVERS REVERT REVILE REVIVE REVOKE REVOLT REVUES REVVED REWARM REWASH
REWEDS REWIND REWIRE REWORD REWORK REWOVE REWRAP REZONE RHEMES RHESUS RHETOR RHEUMY RHOTIC RHYMED
RHYMER RHYMES RHYTHM RIBALD RIBBED RIBBER RICERS RICHEN RICHES RICHLY RICING RICKED RIDDEN RIDGED
RIFEST RIFFED RIFFLE RIFLER RIFTED RIGGER RIGHTO RIGORS RIGOUR RILING RIMING RIMMED RINDED RINGED
RINGER RINSER RIOTED RIOTER RIPELY RIPOFF RIPPER RIPPLY RIPSAW RISERS RISQUE RITUAL RIVETS RIVING
RIYALS ROADIE ROAMER ROARER ROBBER ROBING ROBUST ROCOCO ROGERS ROILED ROMEOS ROMPED ROMPER RONDEL
RONDOS ROOFED ROOFER ROOKED ROOKIE ROOMED ROOMER ROOSTS ROOTER ROOTSY ROPERS ROPIER ROSARY ROSIER
ROSILY ROSINS ROSTER ROTARY ROTGUT ROTORS ROTTER ROTUND ROUBLE ROUGED ROUGES ROUGHS ROUSED ROUSER
ROUSES ROUSTS ROUTED ROUTER ROVERS ROWANS ROWELS ROWERS ROYALS RUBATI RUBATO RUBBLE RUBIER RUBIES
RUBLES RUBOUT RUBRIC RUCHED RUCHES RUCKED RUCKUS RUDDER RUDELY RUEFUL RUFFED RUFFLE RUFFLY RUFOUS
RUGGED RUGGER RUGRAT RUMBAS RUMBLE RUMENS RUMMER RUMORS RUMPLE RUMPLY RUMPUS RUNLET RUNNEL RUNOFF
RUNWAY RUPEES RUPIAH RUSHER RUSSET RUSTIC RUSTRE RUTTED SABERS SABLES SABOTS SABRAS SABRED SABRES
SACHEM SACKED SACKER SACRAL SACRUM SADDER SADHUS SADISM SADIST SAFARI SAGELY SAGEST SAHARA SAHIBS
SALAAM SALAMI SALARY SALINE SALIVA SALLOW SALOON SALSAS SALTER SALTLY SALUKI SALVED SALVER SALVES
SALVOS SAMBAS SAMOSA SAMPAN SANDED SANDER SANELY SANEST SANITY SAPPED SAPPER SARGES SARNIE SARONG
SASHAY SASHED SASSED SASSES SATEEN SATING SATINY SATIRE SATORI SATRAP SATYRS SAUCED SAUNAS SAUTES
SAVAGE SAVANT SAVERS SAVIOR SAVORS SAVORY SAVOUR SAVOYS SAWFLY SAWLOG SAWYER SAYERS SCABBY SCALAR
SCALDS SCALER SCALPS SCAMPI SCAMPS SCANTS SCANTY SCAPES SCARAB SCARER SCARPS SCATHE SCATTY SCHEMA
SCHISM SCHIST SCHLEP SCHNOZ SCHUSS SCHWAS SCIONS SCOFFS SCONCE SCOOTS SCOPED SCOPES SCORCH
SCORER SCORNS SCOTCH SCRAGS SCRAMS SCRAWL SCREED SCREES SCREWS SCREWY SCRIBE SCRIMP SCRIMS SCRIPS
SCROGS SCROLL SCRUBS SCRUFF SCRUMP SCRUMS SCUBAS SCUFFS SCULLS SCULPT SCUMMY SCURFY SCURRY
SCURVY SCUTES SCUZZY SCYTHE SEALER SEAMAN SEAMED SEAMEN SEAMER SEANCE SEARED SEATER SEAWAY SECANT
SECEDE SECTOR SEDANS SEDATE SEDGES SEDUMS SEEDED SEEDER SEEKER SEEMLY SEEPED SEETHE SEGUED
SEGUES SEINED SEINER SEINES SEISIN SEIZED SEIZER SEIZES SELFED SELFIE SELVES SEMPRE SENARY SENATE
SENDER SENILE SENORA SENORS SENSEI SENTRY SEPALS SEPIAS SEPOYS SEPSES SEPSIS SEPTAL SEPTET SEPTIC
SEPTUM SEQUEL SEQUIN SERAPE SERAPH SEREST SERIFS SERINE SEROUS SERUMS SERVOS SESAME SETTED SETTEE
SETUPS SEVENS SEVERS SEXISM SEXIST SEXTET SEXTON
SHABBY SHACKS SHAFTS SHAGGY SHAKEN SHAKER SHALEY SHALOM SHAMAN SHANDY SHANKS SHANTY SHAPER SHARDS
SHARER SHARIA SHARPS SHAVEN SHAVER SHAWLS SHAWMS SHEATH SHEAVE SHEENS SHEERS SHEIKH SHEIKS
SHEILA SHEKEL SHELVE SHERDS SHERRY SHEWED SHIEST SHIFTY SHILLS SHIMMY SHINED SHINER SHINNY SHIRES
SHIRKS SHIRRS SHIRTY SHOALS SHOATS SHODDY SHOGUN SHOPPE SHORED SHORTS SHORTY SHRANK SHREDS SHREWD
SHREWS SHRIEK SHRIFT SHRIKE SHRILL SHRIMP SHRIVE SHROUD SHRUBS SHRUGS SHRUNK SHTICK SHUCKS SHUNTS
SHYEST SHYING SIBYLS SICCED SICKED SICKEN SICKER SICKIE SICKLE SICKLY SICKOS SIDLED SIDLES SIEGES
SIENNA SIERRA SIESTA SIEVED SIEVES SIFTER SIGHTS SIGILS SIGMAS SIGNER SIGNET SIGNOR SILAGE SILANE
SILICA SILKEN SILTED SIMIAN SIMILE SIMMER SIMONY SIMOOM SIMPER SIMPLY SINEWS SINEWY SINFUL SINGED
SINGES SINGLY SINKER SINTER SIPHON SIPPER SIRING SIRRAH SIRREE SISALS SISKIN SITARS SITCOM SITING
SITTER SIXTHS SIZZLE SKEINS SKEWED SKIBOB SKIFFS SKIMPS SKIMPY SKITES SKIVED SKIVER SKIVES SKIVVY
SKOALS SKULKS SKUNKS SKYCAP SKYING SKYWAY SLACKS SLAKED SLAKES SLALOM SLANGY SLANTY SLATED SLAVED
SLAVER SLAYED SLAYER SLEAZE SLEAZY SLEEKS SLEETS SLEETY SLEUTH SLEWED SLICER SLICKS SLIDER SLIEST
SLIMES SLIMLY SLINGS SLINKS SLINKY SLIPPY SLIVER SLOOPS SLOPPY SLOSHY SLOTHS SLOUCH SLOUGH SLOVEN
SLUDGE SLUDGY SLUICE SLUING SLUMMY SLUMPS SLURPS SLURRY SLUSHY SLYEST SMACKS SMALLS SMARMY SMARTS
SMARTY SMEARY SMELLY SMELTS SMILAX SMILER SMILEY SMIRCH SMIRKS SMITER SMITES SMITHS SMITHY
SMOCKS SMOGGY SMOKER SMOKEY SMOKOS SMOLTS SMOOCH SMUDGE SMUDGY SMUGLY SMURFS SNAFUS SNAKED
SNAPPY SNARER SNARFS SNARKS SNARKY SNARLY SNATCH SNAZZY SNICKS SNIDER SNIFFS SNIFFY SNIPED SNIPER
SNIPES SNIPPY SNITCH SNIVEL SNOBBY SNOODS SNOOKS SNOOPS SNOOPY SNOOTS SNOOTY SNOOZE SNORER SNOTTY
SNUFFS SNUGLY SOAKER SOAPED SOARER SOBERS SOCCER SOCKED SODDED SODDEN SODIUM SOEVER SOFTIE
SOFTLY SOIGNE SOIREE SOLACE SOLDER SOLELY SOLEMN SOLEUS SOLIDI SOLIDS SOLING SOLOED SOLUTE SOLVER
SOMBER SOMBRE SOMITE SONARS SONATA SONICS SOOTHS SOPPED SORDID SORELY SOREST SORREL SORROW SORTER
SORTIE SOUGHS SOUGHT SOUPED SOURCE SOURED SOURER SOURLY SOUSED SOUSES SOVIET SOWERS SPACER SPACEY
SPADED SPADIX SPANKS SPARER SPARKY SPASMS SPATES SPATHE SPATIA SPATIO SPAVIN SPAWNS SPAYED SPECIE
SPECIF SPECKS SPEECH SPEEDO SPEEDY SPEWED SPEWER SPHINX SPICED SPIELS SPIFFS SPIFFY SPIGOT
SPINAL SPINET SPIREA SPIRED SPITED SPITES SPIVVY SPLAKE SPLATS SPLAYS SPLEEN SPLICE SPLIFF SPLINE
SPLINT SPLOSH SPOILT SPOKED SPOKES SPONGY SPOOFS SPOOKS SPOOKY SPOOLS SPOORS SPORED SPORTY SPOTTY
SPOUTS SPRAIN SPRATS SPRAWL SPREED SPREES SPRIER SPRIGS SPRITE SPRITS SPRITZ SPROGS SPRUCE SPRUNG
SPRYER SPRYLY SPUMED SPUMES SPUNKS SPUNKY SPURGE SPURNS SPUTUM SQUABS SQUALL SQUASH SQUATS SQUAWK
SQUEAK SQUEAL SQUEED SQUEES SQUIBS SQUIDS SQUINT SQUIRE SQUIRL SQUIRM SQUIRT SQUISH STABLY STADIA
STAGER STALED STALER STALES STALKS STAMEN STAMIN STANCH STANZA STARER STASIS STATER STATIC STATOR
STATUS STAVED STAVES STAYER STEADS STEAMY STEEDS STEELY STEEPS STEINS STENCH STENOS STENTS STEPPE
STERNS STEROL STEWED STIFFS STIGMA STILES STILLS STILTS STINGY STINKY STINTS STOCKS STOCKY STODGE
STODGY STOGIE STOICS STOKED STOKER STOKES STOLES STOLID STOLON STOMAL STOMPS STOMPY STONED STONER
STOOGE STORER STORKS STOUPS STOUTS STOWED STRAFE STRAIT STRATA STRATI STRAWY STREWN STREWS STRIAE
STRIFE STROBE STRODE STROMA STROPS STROVE STRUMS STRUNG STRUTS STUBBY STUCCO STUDLY STUFFS STUFFY
STUMPS STUMPY STUNTS STUPID STUPOR STYLED STYLER STYLUS STYMIE SUABLE SUAVER SUBBED SUBDUE SUBLET
SUBMIT SUBNET SUBORN SUBSET SUBTLE SUBTLY SUBURB SUBWAY SUCCOR SUCKED SUCKER SUCKLE SUDOKU SUFFIX
SUGARY SUITED SUITOR SULFUR SULKED SULLEN SULTAN SULTRY SUMACS SUMMAT SUMMED SUMMIT SUMMON SUNBED
SUNBOW SUNDAE SUNDER SUNDRY SUNKEN SUNNED SUPERB SUPERS SUPINE SUPPED SUPPLE SURELY SUREST SURETY
SURFED SURFER SURREY SURTAX SURVEY SUSSED SUSSES SUTLER SUTTEE SUTURE SVELTE SWAINS SWAMIS SWAMPS
SWAMPY SWANKS SWANKY SWARDS SWATCH SWATHE SWATHS SWEDES SWELLS SWERVE SWIFTS SWIFTY SWILLS SWINGY
SWIRLS SWIRLY SWISHY SWIVEL SWOONS SWOOSH SYLPHS SYLVAN SYNCED SYNDIC SYNODS SYNTAX SYNTHS SYNTHY
SYPHON SYRUPS SYRUPY SYSOPS SYZYGY TABBED TABLAS TABLED TABOOS TABORS TACKER TACTIC TAGGER TAIGAS
TAILED TAINTS TAIPAN TAKAHE TAKERS TALCUM TALKER TALKIE TALLOW TAMALE TAMELY TAMERS TAMEST TAMMAR
TAMPED TAMPER TAMPON TANDEM TANKED TANKER TANNER TANNIN TANTRA TAPIRS TAPPER TAPPET TARIFF TARING
TARMAC TAROTS TARPON TARSAL TARSUS TARTAR TARTED TARTER TARTLY TASERS TASKED TASTER TATAMI TATERS
TATTED TATTER TATTIE TATTLE TATTOO TAUTEN TAUTER TAUTLY TAWDRY TAXERS TAXIED TAXIES TAXING TAXMAN
TAXMEN TEARED TEASEL TEASER TEATED TEAZEL TEAZLE TECHIE TECHNO TEDIUM TEEING TEEMED TEENSY TEEPEE
TEETER TEETHE TELCOS TELEGA TELLER TELNET TELSON TEMPED TEMPOS TEMPTS TENACE TENDON TENETS TENONS
TENORS TENPIN TENSER TENSOR TENTED TENTER TENTHS TENURE TEPEES TERCEL TERMES TERMLY TERROR TERSER
TESTEE TETCHY TETHER TETRAS TEXTED TEXTER THALLI THANES THATCH THAWED THECAE THEIRS
THEISM THEIST THEMED THENCE THERMO THERMS THESES THESIS THETAS THICKO THIEVE THIGHS THINGY THINLY
THIRDS THOLES THONGS THORAX THORNY THRALL THREES THRESH THRICE THRIFT THRILL THROBS THROES THRONG
THRUMS THRUSH THUMPS THUNKS THUSLY THWACK THWART THYMES THYMOL THYMUS TIARAS TIBIAE TIBIAL TIBIAS
TICKER TIDBIT TIDDLY TIDIER TIDILY TIDING TIEPIN TIERED TIFFED TIGHTS TILDES TILERS TILLED TILLER
TIMBRE TIMELY TINDER TINGED TINGES TINGLY TINIER TINKLY TINNED TINPOT TIPPER TIPPET TIPPEX TIPPLE
TIPTOP TIRADE TISANE TISSUE TITANS TITBIT TITCHY TITHED TITHER TITHES TITIAN TITLED TITRES TITTER
TITTLE TOASTY TOCKED TOCSIN TODDLE TOECAP TOEING TOERAG TOFFEE TOGAED TOGGED TOGGLE TOILER TOKING
TOLLED TOMBED TOMBOY TOMCAT TOMTIT TONGED TONIER TONNER TONNES TONSIL TOOLED TOOTED TOOTER TOOTHY
TOOTLE TOOTSY TOPEES TOPMAN TOPMEN TOPPED TOPPER TOPPLE TOQUES TOROID TORPID TORPOR TORQUE TORRID
TORTES TOSSUP TOTARA TOTEMS TOTING TOTTED TOTTER TOUCAN TOUCHE TOUCHY TOUGHS TOUPEE TOURER
TOUSLE TOUTED TOUTER TOWBAR TOWHEE TOWNEE TOWNIE TOXICS TOXINS TOXOID TOYING TRACER TRACTS
TRAGUS TRANSL TRASHY TRAUMA TRAWLS TREBLE TREMOR TRENDY TRIADS TRIAGE TRIBAL TRICOT TRIERS TRIFID
TRIKES TRILBY TRILLS TRIMLY TRINES TRIODE TRIPLE TRIPLY TRIPOS TRITER TRITON TRIUNE TRIVET TRIVIA
TROIKA TROLLS TROMPE TROMPS TROOPS TROPES TROPHY TROPIC TROPPY TROTHS TROUGH TROUPE TROVES TROWED
TROWEL TRUANT TRUCES TRUEST TRUING TRUISM TRUMPS TRUSTY TRYOUT TRYSTS TSETSE TUBERS TUBFUL TUBING
TUBULE TUCKER TUFTED TUFTER TULLES TUMORS TUMOUR TUMULT TUNDRA TUNERS TUNEUP TUNICA TUNICS TUPELO
TUPLES TUQUES TURBID TURBOS TURBOT TUREEN TURFED TURGID TURNER TURRET TUSHES TUSKED TUSKER TUSSLE
TUTTED TUTTIS TUXEDO TWANGS TWANGY TWEAKS TWEEDY TWEEST TWEETS TWEEZE TWERPS TWIGGY TWILIT
TWILLS TWINED TWINER TWINES TWINGE TWIRLS TWIRLY TWISTY TWITCH TWOFER TYCOON TYMPAN TYPHUS
TYPIFY TYPIST UBUNTU UDDERS UGLIER UGLIFY UGLILY UKASES ULCERS ULSTER ULTIMO ULTRAS UMBELS UMBERS
UMBRAE UMBRAS UMIAKS UMLAUT UMPING UNBANS UNBARS UNBEND UNBENT UNBIND UNBOLT UNBORN UNCAPS UNCIAL
UNCLAD UNCLOG UNCOIL UNCOOL UNCORK UNCURL UNDEAD UNDIES UNDINE UNDOES UNDONE UNDULY UNEASE UNEVEN
UNFELT UNFITS UNFREE UNFURL UNHAND UNHANG UNHIDE UNHOLY UNHOOK UNHUNG UNHURT UNIQUE UNISEX UNISON
UNJUST UNKINK UNLACE UNLAID UNLETS UNLINK UNMADE UNMAKE UNMANS UNMASK UNMESH UNNAIL UNPAIR UNPEGS
UNPICK UNPINS UNPLUG UNREAD UNREEL UNREST UNROLL UNRULY UNSAID UNSAYS UNSEAL UNSEAT UNSENT UNSEWN
UNSHIP UNSHOD UNSNAP UNSOLD UNSTOP UNSUNG UNTICK UNTOLD UNTROD UNTRUE UNTUCK UNVEIL UNWARY
UNWELL UNWEPT UNWIND UNWIRE UNWORN UNWRAP UNYOKE UNZIPS UPBEAT UPCASE UPCAST UPENDS UPHELD UPHILL
UPHOLD UPKEEP UPLAND UPLIFT UPLINK UPPERS UPPING UPPISH UPPITY UPRATE UPREAR UPROOT UPROSE UPSHOT
UPSIZE UPTAKE UPTICK UPTIME UPTOWN UPTURN UPVOTE UPWARD UPWIND URACIL URBANE URCHIN UREMIA UREMIC
URETER URINAL URINES URSINE USABLE USABLY USAGES USURER USURPS UTERUS UTMOST UTOPIA UTTERS UVULAR
UVULAS VACATE VACUUM VAGARY VAGUER VAINER VAINLY VALETS VALISE VALOUR VALUER VALVED VALVES
VAMPED VANDAL VANITY VANNED VAPING VAPORS VAPORY VAPOUR VARIED VARIES VARLET VASSAL VASTER VASTLY
VATTED VAULTS VAUNTS VECTOR VEEJAY VEERED VEGANS VEGGED VEGGES VEGGIE VEILED VEINED VELARS VELDTS
VELLUM VELOUR VENDED VENDOR VENEER VENIAL VENOMS VENOUS VENTED VENTER VENUES VENULE VERBAL VERGED
VERGER VERGES VERIER VERIFY VERILY VERITY VERMIN VERNAL VERSED VERSET VERSOS VERSUS VERTEX VERVES
VESPER VESSEL VESTAL VESTED VESTRY VETOED VETOES VETTED VEXING VIABLE VIABLY VIANDS VICARS VICING
VICTIM VICTOR VICUNA VIEWER VIGILS VIGOUR VIKING VILELY VILEST VILIFY VILLUS VINOUS VINYLS VIRAGO
VIREOS VIRGIN VIRILE VIRTUE VISAED VISAGE VISCID VISCUS VISING VISION VISORS VISTAS VISUAL VITALS
VIVACE VIVIFY VIXENS VIZIER VOCALS VODKAS VOGUES VOICED VOIDED VOILES VOLLEY VOLUTE VOMITS VOODOO
VORTEX VOTARY VOTERS VOTIVE VOYAGE VULGAR WABBIT WACKER WACKOS WADDED WADDLE WADERS
WADGES WAFFLE WAFTED WAGGLE WAGING WAILER WAIVED WAIVER WAIVES WAKENS WAKEUP WALDOS WALING WALKIE
WALLAH WALLED WALLOP WALLOW WALRUS WAMPUM WANGLE WANING WANNER WANTON WAPITI WARBLE WARDED WARDER
WARIER WARILY WARMTH WARPED WARRED WARREN WASABI WASTER WATERY WATTLE WAVERS WAVIER WAXIER WAXING
WAYLAY WEAKEN WEANED WEARER WEAVED WEBBED WEBCAM WEBLOG WEDDED WEDDER WEDGED WEDGES WEDGIE
WEEDER WEEING WEEKLY WEENED WEENIE WEENSY WEEPER WEEPIE WEEVIL WEIRDO WELDER WELKIN WELLED WELLIE
WELTED WELTER WENDED WESTER WETTER WHACKS WHALED WHAMMY WHANAU WHARFS WHEALS WHEEZE WHEEZY WHELKS
WHELMS WHELPS WHENCE WHERES WHERRY WHIFFS WHILED WHILES WHILOM WHILST WHIMSY WHINER WHINGE WHINNY
WHIRLS WHIRLY WHISKS WHISKY WHITED WHITEN WHITES WHOLES WHOLLY WHOOPS WHOOSH WHORLS WICKER WICKET
WIDELY WIDENS WIDGET WIDTHS WIENER WIENIE WIFELY WIGEON WIGGED WIGGLE WIGGLY WIGHTS WIGLET WIGWAG
WIGWAM WILDLY WILFUL WILIER WILILY WILING WILLED WILLOW WIMPED WIMPLE WINCED WINCES WINDED WINDER
WINDUP WINERY WINGED WINGER WINIER WINING WINKER WINKLE WINNOW WINTRY WIPERS WIREDS WIRIER WISELY
WISHER WISING WISPED WITHAL WITHED WITHER WITHES WITTED WITTER WIVING WOBBLY WODGES WOEFUL WOGGLE
WOLFED WOMBAT WOMBLE WONTED WOODSY WOOERS WOOFED WOOFER WOOING WOOLEN WOOLLY WORDED WORKUP WORMED
WORMER WORSEN WORSTS WORTHY WOTCHA WOULDS WOWING WOYLIE WRACKS WRAITH WRASSE WREAKS WRENCH WRESTS
WRETCH WRIGHT WRINGS WRITHE WRONGS WRYEST WURLEY WURSTS WURZEL WUSSES XYLEMS XYLENE XYLOSE YABBER
YABBIE YACKED YAHOOS YAKKED YAMMER YANKED YAPPED YARDED YARNED YARROW YAWING YAWNER YAWPED YAWPER
YEARNS YEASTY YELLOW YELPED YENNED YEOMAN YEOMEN YESSED YIPPED YIPPEE YOBBOS YODELS YOGURT YOKELS
YOKING YOLKED YONDER YORKED YOWLED YUCCAS YUKKED YUPPIE ZANDER ZANIER ZANIES ZAPPED ZAPPER ZEALOT
ZENITH ZENNED ZEPHYR ZEROED ZEROES ZEROTH ZEUGMA ZIGZAG ZINCED ZINGED ZINGER ZINNIA ZIPPER ZIRCON
ZITHER ZLOTYS ZODIAC ZOMBIE ZONING ZONKED ZOOMED ZOSTER ZOUNDS ZYDECO ZYGOTE ZYTHUM

ABALONE ABANDON ABASHED ABASHES ABASING ABATING ABAXIAL ABBREVS ABDOMEN ABDUCTS ABETTED ABETTOR
ABEYANT ABILITY ABIOTIC ABJURED ABJURER ABJURES ABLATED ABLATES ABOLISH ABORTED ABORTER ABOUNDS
ABRADED ABRADER ABRADES ABREAST ABRIDGE ABSCESS ABSCOND ABSEILS ABSENCE ABSENTS ABSINTH ABSOLVE
ABSORBS ABSTAIN ABUBBLE ABUSERS ABUSIVE ABUTTED ABUTTER ABYSMAL ABYSSAL ABYSSES ACACIAS ACADEME
ACADEMY ACCEDED ACCEDES ACCENTS ACCLAIM ACCORDS ACCOSTS ACCRUAL ACCRUED ACCRUES ACCUSAL ACCUSED
ACCUSER ACCUSES ACERBIC ACETATE ACETONE ACHENES ACHIEST ACIDIFY ACIDITY ACOLYTE ACONITE ACQUIRE
ACQUITS ACREAGE ACRIDER ACRIDLY ACROBAT ACRONYM ACRYLIC ACTINGS ACTINIC ACTIVES ACTRESS ACTUALS
ACTUARY ACTUATE ACUMENS ACUTELY ACUTEST ACYCLIC ADAGIOS ADAMANT ADAPTER ADAPTOR ADAXIAL ADDABLE
ADDENDA ADDENDS ADDICTS ADDLING ADDUCED ADDUCER ADDUCES ADDUCTS ADENINE ADENOID ADENOMA ADEPTER
ADEPTLY ADHERED ADHERER ADHERES ADIPOSE ADJOINS ADJOURN ADJUDGE ADJUNCT ADJURED ADJURES ADJUSTS
ADMIRAL ADMIRER ADMIXED ADMIXES ADOPTEE ADOPTER ADORERS ADORNED ADRENAL ADSORBS ADULATE ADULTLY
ADVANCE ADVENTS ADVERSE ADVICES ADVISEE ADVISER ADVISOR AEGISES AEOLIAN AERATED AERATES AERATOR
AERIALS AERIEST AEROBIC AEROGEL AEROSOL AFFABLE AFFABLY AFFAIRS AFFECTS AFFIRMS AFFIXED AFFIXES
AFFLICT AFFRAYS AFFRONT AFGHANI AFGHANS AGAROSE AGEISMS AGEISTS AGELESS AGENDAS AGENDER AGENTED
AGILELY AGILEST AGILITY AGISTER AGITATE AGONIES AGONISE AGONISM AGONIST AGONIZE AGREERS AGROUND
AILERON AILMENT AIRBAND AIRBASE AIRBEDS AIRBOAT AIRCREW AIRDROP AIRFARE AIRFLOW AIRFOIL AIRGUNS
AIRHEAD AIRIEST AIRINGS AIRLESS AIRLIFT AIRLOCK AIRMAIL AIRMASS AIRPLAY AIRSHOW AIRSICK AIRSIDE
AIRTIME AIRWAYS AISLING AITCHES AKASHIC ALANINE ALBEDOS ALBINOS ALBUMEN ALBUMIN ALCHEMY ALCOHOL
ALCOVED ALCOVES ALEMBIC ALERTER ALERTLY ALEWIFE ALFALFA ALGEBRA ALIASED ALIASES ALIBIED ALIENED
ALIENEE ALIENER ALIENOR ALIFORM ALIGHTS ALIGNED ALIGNER ALIMENT ALIMONY ALIQUOT ALIYAHS ALKALIS
ALKANES ALKENES ALLAYED ALLEGED ALLEGES ALLEGRI ALLEGRO ALLELES ALLELIC ALLERGY ALLOVER ALLOXAN
ALLOYED ALLSEED ALLUDED ALLUDES ALLURED ALLURES ALLUVIA ALLYING ALMANAC ALMONDS ALMONER ALMSMAN
ALMSMEN ALOOFLY ALPACAS ALPINES ALRIGHT ALTERER ALUMINA ALUMNAE ALUMNUS ALUNDUM ALVEOLI ALYSSUM
AMALGAM AMASSED AMASSER AMASSES AMATEUR AMATORY AMAZONS AMBIENT AMBLERS AMBROSE AMENDER AMENING
AMENITY AMERCED AMERCES AMIABLE AMIABLY AMITIES AMMETER AMMONIA AMNESIA AMNESIC AMNESTY AMNIONS
AMOEBAE AMOEBAS AMOEBIC AMONGST AMOROUS AMPERES AMPHORA AMPLEST AMPLIFY AMPOULE AMPULES AMPULLA
AMPUTEE AMULETS AMUSERS AMUSIVE AMYLASE AMYLOSE ANAEMIA ANAEMIC ANAGRAM ANALOGS ANALOGY ANALYSE
ANALYST ANALYTE ANALYZE ANAPEST ANARCHY ANATOMY ANCHORS ANCHOVY ANDANTE ANDIRON ANDROID ANEMONE
ANEROID ANGELIC ANGELUS ANGERED ANGINAS ANGLERS ANGLING ANGORAS ANGRIER ANGRILY ANGUISH ANGULAR
ANILINE ANIMATE ANIMISM ANIMIST ANIONIC ANKLETS ANKLING ANNALEN ANNEALS ANNELID ANNEXED ANNEXES
ANNOYER ANNUALS ANNUITY ANNULAR ANNULET ANNULUS ANODISE ANODIZE ANODYNE ANOINTS ANOMALY ANONYMS
ANORAKS ANTACID ANTBIRD ANTEING ANTHERS ANTHILL ANTHRAX ANTIGEN ANTILOG ANTIQUE ANTIWAR ANTONYM
ANTSIER ANURANS ANXIETY ANYBODY ANYMORE ANYTIME ANYWAYS ANYWISE APATITE APELIKE APHASIA APHASIC
APHELIA APHONIC APICALS APISHLY APLENTY APLOMBS APOGEES APOLOGY APOLUNE APOSTLE APOTHEM APOZEMS
APPALLS APPARAT APPAREL APPEASE APPENDS APPLAUD APPLETS APPLIER APPOINT APPOSED APPOSES APPRISE
APPROVE APRICOT APRONED APROPOS APTNESS AQUARIA AQUATIC AQUAVIT AQUEOUS AQUIFER ARABLES ARANEID
ARBITER ARBOURS ARBUTUS ARCADED ARCANUM ARCHAEA ARCHAIC ARCHERY ARCHEST ARCHIVE ARCHWAY ARCLIKE
ARCSINE ARCTICS ARDENCY ARDOURS ARDUOUS AREOLES ARGENTS ARGUERS ARGUSES ARGYLES
ARIDITY ARISTOS ARMADAS ARMFULS ARMHOLE ARMLESS ARMLETS ARMLOAD ARMLOCK ARMOIRE ARMORED ARMORER
ARMOURY ARMREST AROUSAL AROUSED AROUSES ARRAIGN ARRASES ARRAYED ARRAYER ARREARS ARRIVAL ARRIVER
ARROWED ARROYOS ARSENAL ARSENIC ARSINES ARTIEST ARTISAN ARTISTE ARTLESS ARTSIER ARTWORK ARUGULA
ASCARIS ASCETIC ASCRIBE ASEPTIC ASEXUAL ASHCANS ASHIEST ASHLARS ASHRAMS ASININE ASKANCE ASOCIAL
ASPHALT ASPIRER ASSAILS ASSAULT ASSAYED ASSAYER ASSENTS ASSIGNS ASSIZED ASSIZES ASSORTS ASSUAGE
ASSUMED ASSUMER ASSUMES ASSURER ASTANGA ASTHMAS ASTOUND ASTRALS ASTRIDE ASTUTER ASUNDER ASYLUMS
ATARAXY ATAVISM ATAVIST ATAXIAS ATAXICS ATELIER ATHEISM ATHEIST ATHIRST ATHWART ATISHOO ATLASES
ATOMICS ATOMISE ATOMISM ATOMIST ATOMIZE ATONING ATRIUMS ATROPHY ATTACHE ATTESTS ATTIRED ATTIRES
ATTUNED ATTUNES AUBURNS AUCTION AUDAXES AUDIBLE AUDIBLY AUDITED AUDITOR AUGMENT AUGURED AURALLY
AUREOLE AURICLE AURORAE AURORAL AURORAS AUSPICE AUSTERE AUSTRAL AUTARKY AUTISMS AUTOCUE AUTOFIT
AUTOMAT AUTOPSY AVAILED AVARICE AVATARS AVAUNTS AVENGED AVENGER AVENGES AVERAGE AVERRED AVERTED
AVIATED AVIATOR AVIDITY AVIONIC AVOCADO AVOIDER AVOWALS AVOWING AWAKING AWARDEE AWARDER AWESOME
AWFULLY AWRIEST AXEHEAD AXIALLY AXILLAE AXINITE AXOLOTL AXONEME AZALEAS AZIMUTH AZULEJO BABBLED
BABBLER BABBLES BABIEST BABYING BABYISH BABYSAT BABYSIT BACILLI BACKBIT BACKERS BACKHOE BACKLIT
BACKLOG BACKLOT BACKUPS BACONER BACULUM BADDEST BADDIES BADDISH BADGING BADLAND BADNESS BADWARE
BAFFLED BAFFLER BAFFLES BAGFULS BAGGAGE BAGGERS BAGGIER BAGGIES BAGGILY BAGGING BAGPIPE BAGWASH
BAGWORM BAILEES BAILEYS BAILIFF BAILING BAILOUT BAITING BAKINGS BAKLAVA BALBOAS BALCONY BALDEST
BALDIES BALDING BALDRIC BALEENS BALEFUL BALKIER BALKING BALLADE BALLAST BALLBOY BALLERS BALLIER
BALLING BALMIER BALONEY BALSAMS BAMBOOS BANALLY BANDANA BANDBOX BANDEAU BANDIED
BANDIER BANDIES BANDING BANEFUL BANKING BANNOCK BANQUET BANSHEE BANTAMS BANTERS BANYANS BANZAIS
BAOBABS BAPTISE BAPTISM BAPTIST BAPTIZE BARBELL BARBELS BARBETS BARBIES BARBING BARBULE BARCHAN
BARCODE BARDING BARFING BARGEES BARGIED BARGIES BARGING BARHOPS BARISTA BARKEEP BARKERS BARLEYS
BARMAID BARMIER BARMILY BARNEYS BARNFUL BARNING BARONET BAROQUE BARQUES BARRACK BARRAGE BARRENS
BARRIER BARRIOS BARROOM BARTEND BARTERS BARYONS BASALLY BASALTS BASEMAN BASEMEN BASHFUL BASHING
BASHISM BASILAR BASINED BASKING BASQUES BASSETS BASSIST BASSOON BASTERS BASTING BASTION
BATCHED BATCHER BATCHES BATFISH BATHERS BATHMAT BATHTUB BATISTE BATSMAN BATSMEN BATTENS BATTERS
BATTIER BATTLER BATWING BAUBLES BAULKED BAULKER BAUXITE BAWLING BAYONET
BAYSIDE BAZAARS BAZOOKA BEACHED BEACHER BEADIER BEADING BEADLES BEAGLED BEAGLER BEAGLES BEAMERS
BEANBAG BEANERY BEANIES BEANING BEARERS BEARISH BEATBOX BEATERS BEATIFY BEATNIK BECALMS
BECKING BECKONS BECLOUD BEDAUBS BEDBUGS BEDDERS BEDDING BEDECKS BEDEVIL BEDHEAD BEDIGHT BEDIZEN
BEDLAMS BEDLOAD BEDMATE BEDPANS BEDPOST BEDROCK BEDROLL BEDSITS BEDSOCK BEDSORE BEECHEN BEECHER
BEECHES BEEFIER BEEFING BEELINE BEEPERS BEEPING BEERIER BEERMAT BEESWAX BEETLED BEETLER BEFALLS
BEFOULS BEGGARY BEGONES BEGONIA BEGRIME BEGUILE BEGUINE BEHAVER BEHEADS BEHESTS BEHINDS BEHOLDS
BEHOOVE BEHOVED BEHOVES BEJEWEL BELABOR BELATED BELAYED BELCHED BELCHES BELLBOY BELLHOP BELLIED
BELLIES BELLING BELLMAN BELLMEN BELLOWS BELOVED BELTING BELTWAY BELUGAS BELYING BEMIRED BEMIRES
BEMOANS BEMUSED BEMUSES BENCHED BENCHER BENDERS BENDIER BENEFIT BENTHIC BENTHOS BENUMBS BENZENE
BENZINE BENZOIC BENZOIN BEQUEST BERATED BERATES BEREAVE BERRIED BERSERK BERTHED BESEECH BESEEMS
BESIEGE BESMEAR BESOMED BESPEAK BESPOKE BESTIAL BESTING BESTIRS BESTOWS BESTREW BETAINE BETAKEN
BETAKES BETHELS BETHINK BETIDED BETIDES BETIMES BETOKEN BETROTH BETTERS BETTONG BETTORS BETWIXT
BEVELED BEVVIES BEWAILS BEWARED BEWARES BEWITCH BEZIQUE BEZOARS BIASING BIASSED BIASSES BIAXIAL
BIBBING BIBELOT BICARBS BICKERS BICKIES BICYCLE BIDDERS BIDDIES BIFACES BIFFING BIFOCAL BIGGEST
BIGGIES BIGGING BIGGISH BIGHEAD BIGHORN BIGHTED BIGNESS BIGOTED BIGOTRY BIGRAMS BIGWIGS BIKABLE
BIKINIS BILAYER BILBIES BILBOES BILGING BILIARY BILIOUS BILKERS BILKING BILLERS BILLETS BILLIES
BILLING BILLION BILLOWS BILLOWY BIMODAL BIMORPH BINDERS BINDERY BINGING BINNING BINODAL BIOBANK
BIOCHIP BIOCIDE BIODATA BIOFILM BIOFUEL BIOLOGY BIOMASS BIONICS BIOPICS BIOPLAY BIOTECH BIOTINS
BIOTITE BIOTYPE BIPEDAL BIPLANE BIPOLAR BIRCHED BIRCHEN BIRCHES BIRDERS BIRDIED BIRDIES BIRDING
BIRETTA BIRIANI BIRTHED BIRTHER BIRYANI BISECTS BISMUTH BISQUES BISTATE BISTROS BITBLTS BITCOIN
BITMAPS BITONAL BITTERN BITTERS BITTIER BITUMEN BITWISE BIVALVE BIVOUAC BIZARRE BLABBED BLABBER
BLACKED BLACKEN BLACKER BLACKLY BLADDER BLADING BLAGGED BLAHING BLAMERS BLANDER BLANDLY BLANKED
BLANKER BLANKLY BLARNEY BLASTER BLATANT BLATHER BLAZERS BLAZONS BLEAKER BLEAKLY BLEARED BLEATER
BLEEDER BLEEPED BLEEPER BLEMISH BLIGHTS BLIMEYS BLINDER BLINDLY BLINKER BLINTZE BLIPPED BLISSED
BLISSES BLITHER BLITZED BLITZES BLIVETS BLOATER BLOBBED BLOCKER BLOGGED BLOGGER BLOKISH BLONDER
BLONDES BLOODED BLOOMER BLOOPED BLOOPER BLOSSOM BLOTCHY BLOTTED BLOTTER BLOUSED BLOWERS BLOWFLY
BLOWGUN BLOWIER BLOWIES BLOWOUT BLOWUPS BLUBBER BLUDGED BLUDGER BLUDGES BLUEFIN BLUEGUM BLUEISH
BLUFFED BLUFFER BLUFFLY BLUINGS BLUNDER BLUNTED BLUNTER BLUNTLY BLURBED BLURRED BLURTED BLURTER
BLUSHER BLUSHES BLUSTER BOARDER BOASTER BOATERS BOATING BOATMAN BOATMEN BOBBIES BOBBINS BOBBISH
BOBBLED BOBBLES BOBCATS BOBSLED BOBTAIL BOCCIES BOCKING BODEGAS BODGERS BODGING BODICES BODKINS
BODYING BOFFINS BOGBEAN BOGEYED BOGGIER BOGGING BOGGLED BOGGLES BOGLAND BOGYMAN BOGYMEN BOHRIUM
BOLEROS BOLIVAR BOLLARD BOLOGNA BOLSHIE BOLSTER BOLUSES BOMBARD BOMBAST BOMBERS BOMBING
BONANZA BONBONS BONDAGE BONDERS BONDING BONDMAN BONDMEN BONESET BONFIRE BONGING BONIEST BONITOS
BONKERS BONKING BONNETS BONNIER BONOBOS BONSAIS BOOBIES BOOBOOK BOODLED BOODLES BOOGERS
BOOGIED BOOGIES BOOHOOS BOOKEND BOOKERS BOOKIES BOOKING BOOKISH BOOKLET BOOKMAN BOOKMEN BOOLEAN
BOOMBOX BOOMERS BOOMIER BOOMING BOONIES BOORISH BOOSTED BOOSTER BOOTBOY BOOTEES BOOTIES BOOTLEG
BOOZERS BOOZIER BOOZING BOPPERS BOPPING BORANES BORATED BORATES BOREDOM BORIDES BORINGS BOROUGH
BORSCHT BORSTAL BORZOIS BOSOMED BOSONIC BOSSIER BOSSIES BOSSILY BOSSING BOSSISM BOTANIC BOTCHED
BOTCHER BOTCHES BOTNETS BOTTIES BOTTLED BOTTLER BOTULIN BOUDOIR BOULDER BOUNCER BOUNDED BOUNDEN
BOUNDER BOUQUET BOURBON BOURREE BOURSES BOVINES BOWERED BOWFINS BOWLEGS BOWLERS BOWLFUL BOWLINE
BOWLING BOWSERS BOWSHOT BOWWOWS BOWYERS BOXCARS BOXFISH BOXIEST BOXINGS BOXLIKE BOXROOM BOXTOPS
BOXWOOD BOYCOTT BOYHOOD BRACERO BRACERS BRACHIA BRACKEN BRADAWL BRADDED BRADING BRAGGED BRAGGER
BRAIDED BRAIDER BRAILLE BRAINED BRAISED BRAISES BRAMBLY BRANDED BRANDER BRANNED BRASHER
BRASHES BRASHLY BRASSED BRAVADO BRAVELY BRAVERY BRAVING BRAVOED BRAVURA BRAWLED BRAWLER BRAYING
BRAZENS BRAZERS BRAZIER BRAZING BREADED BREAKER BREAKUP BREAMED BREASTS BREATHY BREEDER BREEZED
BREVETS BREVITY BREWERS BREWERY BREWING BREWPUB BRIBERS BRIBERY BRICKED BRICKER BRICKIE BRIDALS
BRIDGED BRIDLED BRIDLES BRIEFED BRIEFER BRIEFLY BRIGADE BRIGAND BRIGHTS BRIMFUL BRIMMED BRINDLE
BRINGER BRINIER BRINIES BRINING BRIOCHE BRISKED BRISKER BRISKET BRISKLY BRISTLY BRITTLE BROADEN
BROADLY BROCADE BROGANS BROGUES BROILED BROILER BROKERS BROKING BROMIDE BROMINE BRONCHI BRONCOS
BRONZED BRONZER BRONZES BROODED BROODER BROOKED BROOMED BROWNED BROWNER BROWNIE BROWNLY
BROWSER BRUISER BRUITED BRUNETS BRUNTED BRUSHER BRUSQUE BRUTING BRUTISH BRUXISM BUBONIC BUCKEYE
BUCKING BUCKLED BUCKLER BUCKLES BUCKRAM BUCKSAW BUCOLIC BUDDIED BUDDING BUDGING BUDWOOD BUDWORM
BUFFALO BUFFERS BUFFETS BUFFING BUFFOON BUGABOO BUGBANE BUGBEAR BUGGIER BUGGIES
BUGLERS BUGLESS BUGLING BUILDUP BUILTIN BULBING BULBLET BULBOUS BULBULS BULGIER BULGING BULIMIA
BULIMIC BULKIER BULKING BULLDOG BULLIED BULLIER BULLIES BULLING BULLION BULLISH BULLOCK BULLPEN
BULRUSH BULWARK BUMBAGS BUMBLED BUMBLER BUMBLES BUMBOAT BUMMERS BUMMEST BUMMING BUMPERS
BUMPIER BUMPKIN BUNCHED BUNCHES BUNCOED BUNDLER BUNGEES BUNGIES BUNGING BUNGLED BUNGLER BUNGLES
BUNIONS BUNKERS BUNKING BUNNIES BUNTERS BUNTING BUOYANT BUOYING BURBLED BURBLER BURBLES BURBOTS
BURDOCK BUREAUS BUREAUX BURGEON BURGERS BURGESS BURGHER BURGLAR BURGLED BURGLES BURIALS BURKHAS
BURLAPS BURLIER BURNERS BURNISH BURNOUS BURNOUT BURNTLY BURPING BURRING BURRITO BURSARS BURSARY
BURSTER BUSBARS BUSBIES BUSBOYS BUSGIRL BUSHELS BUSHIDO BUSHIER BUSHING BUSHMAN BUSHMEN BUSKERS
BUSKING BUSKINS BUSLOAD BUSTARD BUSTERS BUSTIER BUSTING BUSTLED BUSTLES BUSWAYS BUSYING BUTANES
BUTANOL BUTCHER BUTCHES BUTLERS BUTTERY BUTTIES BUTTING BUTTOCK BUTYRIC BUYBACK BUYOUTS
BUZZARD BUZZERS BUZZING BYGONES BYLINED BYLINER BYLINES BYNAMES BYPATHS BYPLAYS BYROADS BYWORDS
CABALAS CABANAS CABARET CABBIES CABBING CABINED CABLING CABOOSE CACHACA CACHETS CACHING CACKLED
CACKLER CACKLES CADAVER CADDIED CADDIES CADDISH CADENCE CADENZA CADGERS CADGING CADMIUM CADUCEI
CAESIUM CAESURA CAFTANS CAGIEST CAGOULE CAHOOTS CAIMANS CAIRNED CAISSON CAITIFF CAJOLED CAJOLER
CAJOLES CALCIFY CALCINE CALCITE CALCIUM CALCULI CALDERA CALIBER CALIBRE CALIPER CALIPHS CALKING
CALLERS CALLOPS CALLOUS CALLOWS CALMEST CALORIC CALORIE CALUMET CALUMNY CALVARY CALVING CALYPSO
CALYXES CAMBERS CAMBIAL CAMBIUM CAMBRIC CAMEOED CAMERAE CAMPHOR CAMPIER CAMPILY CAMWOOD
CANAPES CANARDS CANASTA CANCANS CANCERS CANDIDA CANDIED CANDLED CANDLER CANDOUR CANINES CANINGS
CANKERS CANNERS CANNERY CANNIER CANNILY CANNING CANNULA CANONIC CANONRY CANTATA CANTERS CANTING
CANTONS CANTORS CANVASS CAPABLY CAPERED CAPITOL CAPLETS CAPRICE CAPSIDS CAPSIZE CAPSTAN CAPSULE
CAPTCHA CAPTION CAPTIVE CAPTORS CARAFES CARAVEL CARAWAY CARBIDE CARBINE CARBONS CARBOXY CARBOYS
CARCASE CARCASS CARDERS CARDIAC CARDIAE CARDIES CARDING CARDOON CAREENS CARFARE CARGOES CARHOPS
CARIBOU CARINAS CARIOUS CARJACK CARKING CARLOAD CARMINE CARNAGE CARNETS CARNIED CARNIES CAROLED
CAROLER CAROMED CAROTID CAROTIS CAROUSE CARPALS CARPELS CARPERS CARPING CARPOOL CARPORT CARRELS
CARRION CARROTY CARSICK CARTAGE CARTELS CARTERS CARTFUL CARVERS CARVERY CASABAS CASCADE CASCARA
CASEINS CASHING CASINGS CASINOS CASKETS CASKING CASSAVA CASSIAS CASSOCK CASTERS CASTETH CASTLED
CASTOFF CASTORS CASUALS CASUIST CATALOG CATALPA CATARRH CATBIRD CATBOAT CATCALL CATCHUP CATERER
CATFISH CATGUTS CATHODE CATIONS CATKINS CATLICK CATLIKE CATMINT CATNAPS CATNIPS CATSUIT CATTAIL
CATTERY CATTIER CATTIES CATTILY CATTING CATWALK CAUDATE CAULKED CAULKER CAUSALS CAUSATE CAUSERS
CAUSTIC CAUTION CAVALRY CAVEATS CAVEMAN CAVERNS CAVIARE CAVIARS CAVILED CAVILER CAVINGS CAVORTS
CAYENNE CAYMANS CAYUSES CEDILLA CEILIDH CELESTA CELLING CELLIST CEMENTA CENSERS CENSORS CENSURE
CENTAUR CENTAVO CENTERS CENTIME CENTRED CENTRER CENTRIC CENTRUM CENTURY CERAMIC CEREBRA CERISES
CERMETS CERTIFY CERUMEN CESSION CESSPIT CHADORS CHAFFED CHAFFER CHAFING CHAGRIN CHAISES CHAKRAS
CHALETS CHALICE CHALKED CHALLIS CHAMADE CHAMFER CHAMOIS CHAMPED CHANCED CHANCEL CHANCER CHANCRE
CHANGER CHANSON CHANTER CHANTEY CHANTRY CHAOSES CHAOTIC CHAPATI CHAPEAU CHAPLET CHAPPED CHAPPIE
CHARADE CHARGEE CHARIER CHARILY CHARIOT CHARISM CHARLIE CHARMED CHARMER CHARRED CHARROS CHARTER
CHASERS CHASSIS CHASTEN CHASTER CHATBOT CHATEAU CHATTEL CHEAPEN CHEAPLY CHEATER CHECKER CHECKUP
CHEDDAR CHEEKED CHEEPED CHEERER CHEERIO CHEESED CHEFFED CHELATE CHEMISE CHEMIST CHEQUED CHEQUER
CHEQUES CHERISH CHEROOT CHERVIL CHESTED CHETRUM CHEVIOT CHEVRON CHEWERS CHEWIER CHIANTI CHICANE
CHICEST CHICHAS CHICHIS CHICLES CHICORY CHIDING CHIEFER CHIEFLY CHIFFON CHIGGER CHIGNON CHILDES
CHILIES CHILLED CHILLER CHIMERA CHIMERS CHIMING CHINKED CHINNED CHINTZY CHINWAG CHIPPER CHIPPIE
CHIPSET CHIRRED CHIRRUP CHISELS CHITINS CHIVIED CHIVIES CHLORAL CHOCKED CHOCKER CHOICER CHOICES
CHOIRED CHOISYA CHOKERS CHOLERA CHOLERS CHOLINE CHOMPED CHOMPER CHOOSER CHOPPER CHORALE CHORALS
CHORDAL CHORDED CHOREAS CHORING CHORION CHOROID CHORTLE CHOWDER CHOWING CHRISMS CHROMED CHROMES
CHROMIC CHRONIC CHUCKED CHUCKLE CHUFFED CHUGGED CHUKKAS CHUMMED CHUMPED CHUNDER CHUNKED CHUNTER
CHUPPAH CHUPPOT CHURCHY CHURNED CHURNER CHURRED CHUTING CHUTNEY CICADAS CILIATE CINCHED CINCHES
CINDERS CINGULA CIPHERS CIRCLED CIRCLER CIRCLET CIRCLIP CIRCUIT CIRQUES CISTERN CITABLE CITADEL
CITIZEN CITRATE CITRINE CITRONS CITROUS CITRUSY CIVILLY CIVVIES CLACKED CLAIMER CLAMANT CLAMBER
CLAMMED CLAMORS CLAMOUR CLAMPED CLAMPER CLANGED CLANGER CLANGOR CLANKED CLAPPER CLAQUES CLARETS
CLARIFY CLARION CLARITY CLARTED CLASHER CLASPER CLASSED CLASSER CLASSIC CLASTIC CLAUSAL CLAUSES
CLAVATE CLAVIER CLAWING CLAYIER CLAYING CLAYISH CLEANLY CLEANSE CLEANUP CLEATED CLEAVED CLEAVER
CLEAVES CLEFTED CLEMENT CLERICS CLERKED CLERKLY CLEWING CLICHED CLICHES CLICKER CLICKET CLINGER
CLINICS CLINKED CLINKER CLIPPER CLIQUED CLIQUES CLIQUEY CLIVIAS CLOACAE CLOAKED CLOBBER CLOCHES
CLOCKED CLOCKER CLODDED CLOGGED CLOMPED CLONERS CLONING CLONKED CLOPPED CLOSELY CLOSERS CLOSEUP
CLOSISH CLOTHED CLOTHES CLOTTED CLOTURE CLOUDED CLOUTED CLOVERS CLOWNED CLOYING CLUBBED CLUBBER
CLUCKED CLUMPED CLUNKED CLUNKER CLUTTER COACHED COACHER COALING COARSEN COARSER COASTED COATERS
COAXERS COAXIAL COAXING COBBERS COBBING COBBLED COBBLER COBBLES COBNUTS COBWEBS COCAINE COCHLEA
COCHOAS COCKADE COCKIER COCKILY COCKING COCKLED COCKLES COCKNEY COCKPIT COCONUT COCOONS CODDING
CODDLED CODDLER CODDLES CODEINE CODFISH CODGERS CODICES CODICIL CODLING COEDITS COEQUAL COERCED
COERCER COERCES COEVALS COEXIST COFFERS COFFINS COGENCY COGGING COGNACS COGNATE COHABIT COHEIRS
COHERED COHERER COHERES COHORTS COIFFED COILING COINAGE COINERS COINING COLDISH COLICKY COLITIS
COLLAGE COLLARD COLLATE COLLEEN COLLIDE COLLIED COLLIER COLLIES COLLOID COLLUDE COLOGNE COLONEL
COLONES COLONIC COLORED COLOSSI COLTISH COLUMNS COMAKER COMBERS COMBUST COMEDIC COMFIER COMFITS
COMFREY COMICAL COMINGS COMMEND COMMIES COMMITS COMMODE COMMONS COMMOVE COMMUNE COMMUTE COMPACT
COMPAND COMPASS COMPEER COMPELS COMPERE COMPILE COMPING COMPLEX COMPORT COMPOSE COMPOST COMPOTE
COMPUTE COMRADE CONCAVE CONCEDE CONCEIT CONCEPT CONCHED CONCHIE CONCISE CONCOCT CONCORD CONCURS
CONCUSS CONDEMN CONDIGN CONDOLE CONDONE CONDORS CONDUCE CONDUCT CONDUIT CONDYLE CONFABS
CONFECT CONFERS CONFIDE CONFINE CONFIRM CONFORM CONFUTE CONGAED CONGEAL CONGERS CONGEST CONICAL
CONIFER CONJOIN CONJURE CONKERS CONKING CONNATE CONNING CONNIVE CONNOTE CONQUER CONSIGN CONSING
CONSOLE CONSORT CONSULS CONSULT CONSUME CONTACT CONTEMN CONTEND CONTENT CONTEXT CONTORT CONTOUR
CONTRAS CONTUSE CONVECT CONVENE CONVENT CONVEYS CONVICT CONVOKE CONVOYS COOKERS COOKERY COOKIES
COOKOUT COOLANT COOLERS COOLEST COOLISH COOPERS COOPERY COOPING COOTIES COPEPOD COPIERS COPILOT
COPINGS COPIOUS COPPERS COPPERY COPPICE COPPING COPSING COPTERS COPULAS COPYCAT COPYIST CORACLE
CORBELS CORDAGE CORDIAL CORDING CORDITE CORDONS CORELLA CORKAGE CORKERS CORKIER CORKING CORNCOB
CORNEAL CORNEAS CORNETS CORNETT CORNICE CORNIER CORNILY CORNING CORNROW COROLLA CORONAL CORONAS
CORONER CORONET CORPORA CORPSES CORRALS CORRIES CORRODE CORRUPT CORSAGE CORSAIR CORSETS CORTEGE
COSHING COSIEST COSIGNS COSINES COSPLAY COSSETS COSTARS COSTIVE COTERIE COTINGA COTTARS COTTERS
COTTONY COUCHED COUCHES COUGARS COUGHED COUGHER COULEES COULOMB COUNSEL COUPLED COUPLER COUPLET
COUPONS COURIER COURSED COURSER COURTED COURTER COURTLY COUTURE COVERER COVERTS COVETED COVETER
COWBANE COWBELL COWBIRD COWBOYS COWEDLY COWERED COWFISH COWGIRL COWHAND COWHERD COWHIDE COWLICK
COWLING COWPATS COWPOKE COWRIES COWSHED COWSLIP COXCOMB COYNESS COYOTES COZENED COZIEST CRABBED
CRABBER CRACKLE CRACKLY CRACKUP CRADLER CRAFTED CRAFTER CRAMMED CRAMMER CRAMPER CRAMPON CRANIAL
CRANIUM CRANKED CRANKER CRAPPIE CRASHER CRASSER CRASSLY CRATING CRAVATS CRAVENS
CRAWDAD CRAWLER CRAYOLA CRAZIER CRAZIES CRAZILY CRAZING CREAMED CREAMER CREASER CREATOR CRECHES
CREEDAL CREELED CREMATE CREOLES CREPING CRESSES CRESTED CREVICE CREWELS CREWING CREWMAN
CREWMEN CRIBBED CRIBBER CRICKED CRIMING CRIMPED CRIMPER CRIMSON CRINGED CRINGER CRINGES CRINKLE
CRINKLY CRINOID CRIOLLO CRIPPLE CRISPED CRISPER CRISPLY CRITICS CRITTER CROAKER CROCHET CROCKED
CROCKER CROFTER CRONIES CROOKED CROONED CROONER CROPPED CROPPER CROQUET CROSIER CROSSER CROSSLY
CROUPED CROUTON CROWBAR CROWDED CROWING CROWNER CROZIER CRUCIAL CRUCIFY CRUDDED CRUDELY CRUDEST
CRUDITY CRUELER CRUELLY CRUELTY CRUFTED CRUISER CRULLER CRUMBED CRUMBLE CRUMBLY CRUMPET CRUMPLE
CRUNCHY CRUPPER CRUSADE CRUSHER CRUSTAL CRUSTED CRUZADO CRYBABY CRYINGS CRYONIC CRYPTIC CTENOID
CUBBING CUBICAL CUBICLE CUBISMS CUBISTS CUBITAL CUBITUS CUBOIDS CUCKOOS CUDGELS CUFFING
CUIRASS CUISINE CULLING CULOTTE CULPRIT CULTISM CULTIST CULTURE CULVERT CUMBERS CUMULUS CUNNING
CUPFULS CUPOLAS CUPPING CUPROUS CUPULAE CUPULES CURABLE CURABLY CURACAO CURARES CURATED CURATES
CURATOR CURBING CURDING CURDLED CURDLES CURETTE CURFEWS CURLERS CURLEWS CURLIER CURRANT CURRENT
CURRIED CURRIES CURSIVE CURSORS CURSORY CURTAIL CURTEST CURTSEY CURVIER CURVING CUSHIER CUSPATE
CUSPIDS CUSSING CUSTODY CUSTOMS CUTAWAY CUTBACK CUTICLE CUTLASS CUTLERS CUTLERY CUTLETS CUTOFFS
CUTOUTS CUTTERS CUTWORM CUVETTE CYANATE CYANIDE CYBORGS CYCLIST CYCLOID CYCLONE CYCLOPS CYGNETS
CYMBALS CYNICAL CYPHERS CYPRESS CZARINA CZARISM CZARIST DABBERS DABBEST DABBLED DABBLER DABBLES
DACTYLS DADAISM DADAIST DADDIES DAEMONS DAFFIER DAFTEST DAGGIER DAHLIAS DAILIES DALLIED DALLIER
DALLIES DAMAGER DAMASKS DAMMING DAMPERS DAMPEST DAMPING DAMSONS DANDERS DANDIER
DANDIES DANDIFY DANDILY DANDLED DANDLES DANGERS DANGING DANGLER DANKEST DAPPLED DAPPLES DARESAY
DARINGS DARKING DARKISH DARKLES DARKNET DARLING DARNERS DARNING DARTERS DASHERS DASHIKI DASTARD
DATABLE DATABUS DATASET DATEDLY DATIVES DAUBERS DAUBING DAUNTED DAUPHIN DAWDLED DAWDLER DAWDLES
DAWNING DAYANIM DAYBEDS DAYBOAT DAYBOOK DAYCARE DAYLONG DAYMARE DAYPACK DAYSACK DAYSIDE DAYWORK
DAZEDLY DAZZLED DAZZLER DAZZLES DEACONS DEADENS DEADEST DEADEYE DEADPAN DEAFENS DEAFEST DEALIGN
DEANERY DEANING DEARIES DEARTHS DEATHLY DEBACLE DEBARKS DEBASED DEBASER DEBASES DEBATER
DEBITED DEBOUCH DEBRIDE DEBRIEF DEBTORS DEBUNKS DEBUTED DECADES DECAFFS DECAGON DECAMPS DECANTS
DECAPOD DECAYED DECAYER DECEASE DECEITS DECEIVE DECENCY DECIBEL DECIDER DECILES DECKERS DECKLES
DECLAIM DECLASS DECLAWS DECLINE DECODED DECODER DECODES DECORUM DECOYED DECOYER DECREED DECREES
DECRIED DECRIER DECRIES DECRYPT DEDUCED DEDUCER DEDUCES DEDUCTS DEEDING DEEJAYS DEEMING DEEPISH
DEFACED DEFACER DEFACES DEFAMED DEFAMER DEFAMES DEFAULT DEFECTS DEFENCE DEFENSE DEFFEST DEFIANT
DEFICIT DEFIERS DEFILED DEFILER DEFILES DEFINER DEFLATE DEFLECT DEFLESH DEFOCUS DEFORMS DEFRAGS
DEFRAUD DEFRAYS DEFROCK DEFROST DEFTEST DEFUNCT DEFUSED DEFUSES DEFYING DEGASES DEGAUSS DEGRADE
DEGREED DEICERS DEICIDE DEICING DEICTIC DEIFIED DEIFIES DEIGNED DEISTIC DEITIES DEJECTS DELAYER
DELETER DELICTI DELIMIT DELOUSE DELTOID DELUDED DELUDER DELUDES DELUGED DELUGES DELVERS DELVING
DEMEANS DEMERGE DEMERIT DEMESNE DEMIGOD DEMISED DEMISES DEMISTS DEMOING DEMONIC DEMOTED DEMOTES
DEMOTIC DEMOUNT DEMURER DENGUES DENIERS DENIZEN DENNING DENOTED DENOTER DENOTES DENSELY DENSITY
DENTALS DENTARY DENTILS DENTINE DENTURE DENUDED DENUDER DENUDES DEPAINT DEPICTS DEPLANE DEPLETE
DEPLORE DEPLOYS DEPORTS DEPOSED DEPOSER DEPOSES DEPRAVE DEPRESS DEPRIVE DEPUTED DEPUTES DEQUEUE
DERANGE DERBIES DERIDED DERIDER DERIDES DERRICK DERVISH DESALTS DESCALE DESCANT
DESIRER DESISTS DESKILL DESKTOP DESPOIL DESPOND DESPOTS DESTINE DESTINY DESTOCK DETENTE DETOURS
DETOXED DETOXES DETRACT DETUNED DETUNES DEUCING DEVALUE DEVIANT DEVIATE DEVILED DEVILRY DEVIOUS
DEVISER DEVKITS DEVOICE DEVOLVE DEVOTED DEVOTEE DEVOTES DEVOURS DEWCLAW DEWDROP DEWIEST DEWLAPS
DEXTRAL DHURRIE DIABASE DIADEMS DIAGRAM DIALLED DIALLER DIALYSE DIAMINE DIAPERS DIARIST DIATOMS
DIBASIC DIBBLED DIBBLER DIBBLES DICIEST DICKENS DICKERS DICKEYS DICKIER DICTATE DICTION
DIDDLED DIDDLER DIDDLES DIDDUMS DIEHARD DIETARY DIETERS DIETHYL DIETING DIFFERS DIFFING DIFFUSE
DIGGERS DIGICAM DIGIPAK DIGITAL DIGNIFY DIGNITY DIGOXIN DIGRAPH DIGRESS DIKTATS DILATOR DILEMMA
DILLIES DILUENT DILUTED DILUTER DILUTES DIMMERS DIMMEST DIMMISH DIMNESS DIMPLED DIMPLES DIMWITS
DINETTE DINGBAT DINGIER DINGIES DINGILY DINGING DINGLES DINGOES DINKIER DINKIES DINNING DINTING
DIOCESE DIOPTRE DIORAMA DIOXIDE DIOXINS DIPLOID DIPLOMA DIPOLES DIPPERS DIPPIER DIPTYCH DIRECTS
DIREFUL DIRGING DIRNDLS DIRTIED DIRTIER DIRTIES DIRTILY DISABLE DISARMS DISAVOW DISBAND DISBARS
DISBUDS DISCARD DISCERN DISCOED DISCOID DISCORD DISDAIN DISGUST DISHIER DISHING DISHPAN DISHRAG
DISJOIN DISMAYS DISMISS DISOBEY DISOWNS DISPELS DISPORT DISPOSE DISPUTE DISRATE DISROBE DISRUPT
DISSECT DISSENT DISSING DISTAFF DISTEND DISTILL DISTILS DISTORT DISTROS DISUSED DISUSES DITCHED
DITCHER DITHERS DITTIES DITTOED DIURNAL DIVERGE DIVERSE DIVESTS DIVIDER DIVINED DIVINER DIVINES
DIVINGS DIVISOR DIVORCE DIVULGE DIVVIED DIVVIES DIZZIED DIZZIER DIZZIES DIZZILY DOBBING DOBBINS
DOCENTS DOCKAGE DOCKERS DOCKETS DOCKING DODDERS DODDERY DODGEMS DODGERS DODGIER DODGING DOESKIN
DOFFING DOGCART DOGFISH DOGFOOD DOGGIER DOGGIES DOGGING DOGGISH DOGGONE DOGLEGS DOGLIKE DOGNAPS
DOGSHIP DOGSKIN DOGSLED DOGTROT DOGWOOD DOILIES DOLEFUL DOLLIED DOLLIES DOLLING DOLLOPS DOLMANS
DOLMENS DOLOURS DOLTISH DOMAINS DONGING DONGLES DONNISH DOODADS DOODAHS DOODLED DOODLER DOODLES
DOOMIER DOOMILY DOOMING DOORING DOORMAN DOORMAT DOORMEN DOORWAY DOPIEST DORKIER DORMANT DORMERS
DORMICE DORSALS DOSAGES DOSSERS DOSSIER DOSSING DOTAGES DOTARDS DOTCOMS DOTTIER DOTTILY DOUBLER
DOUBLET DOUBTED DOUBTER DOUGHTY DOUREST DOUSING DOVECOT DOVEISH DOWAGER DOWDIER
DOWDIES DOWDILY DOWELED DOWERED DOWNCUT DOWNERS DOWNIER DOWNING DOWRIES DOWSERS DOWSING DOYENNE
DOZENTH DOZIEST DRABBER DRACHMA DRAFTED DRAFTEE DRAFTER DRAGGER DRAGNET DRAGOON DRAINER DRAPERS
DRAPERY DRASTIC DRATTED DRAUGHT DRAWBAR DRAWEES DRAWLED DRAWLER DRAYING DREADER DREDGED DREDGER
DREDGES DRIBBLE DRIBBLY DRIBLET DRIFTER DRILLER DRINKER DRIVELS DRIZZLE DRIZZLY DROGUES DROLLER
DRONGOS DROOLED DROOLER DROPLET DROPOUT DROPPER DROSSES DROUGHT DROVERS DROVING DROWNER DROWSED
DROWSES DRUBBED DRUBBER DRUDGED DRUDGER DRUDGES DRUGGED DRUGGET DRUGGIE DRUMLIN DRUNKEN DRUNKER
DRUNKLY DRYNESS DRYSUIT DRYWALL DUALISM DUALIST DUALITY DUBBERS DUBBING DUBBINS DUBIETY DUBIOUS
DUCHESS DUCHIES DUCKIER DUCKIES DUCKING DUCTILE DUCTING DUDGEON DUELERS DUELING DUELIST DUELLED
DUELLER DUENESS DUENNAS DUETTED DUFFERS DUFFING DUGOUTS DUKEDOM DULCETS DULCIFY DULLARD DULLEST
DULLING DUMBEST DUMBING DUMDUMS DUMMIED DUMMIES DUMPERS DUMPIER DUMPIES DUNGEON DUNGING DUNKING
DUNNART DUNNEST DUNNIES DUNNING DUNNOCK DUODENA DUOLOGY DUOPOLY DUOTONE DUPLETS DURABLE DURABLY
DURANCE DURRIES DUSKIER DUSKING DUSTIER DUSTILY DUSTMAN DUSTMEN DUTEOUS DUTIFUL DWARFED DWARVES
DWELLER DWINDLE DYBBUKS DYEABLE DYEINGS DYNAMIC DYNAMOS DYNASTY DYNODES EAGERER EAGERLY EAGLETS
EAGLING EARBASH EARBUDS EARFULS EARLDOM EARLIES EARLOBE EARMARK EARMUFF EARNERS EARPLUG EARSHOT
EARTHED EARTHEN EARTHLY EARWORM EASTING EATABLE EATINGS EBONIES ECDYSIS ECHELON ECHINUS ECHOERS
ECHOING ECLAIRS ECLIPSE ECLOGUE ECOCIDE ECOLOGY ECOTONE ECOTOUR ECOTOWN ECSTASY ECTOPIC ECZEMAS
EDAMAME EDDYING EDGIEST EDGINGS EDIBLES EDIFICE EDIFIED EDIFIER EDIFIES EDITION EDUCING EERIEST
EFFACED EFFACER EFFACES EFFECTS EFFENDI EFFUSED EFFUSES EGGCORN EGGCUPS EGGHEAD EGGNOGS EGOISMS
EGOISTS EGOSURF EGOTISM EGOTIST EIDETIC EIGHTHS EJECTED EJECTOR ELAPSED ELAPSES ELASTIN ELATING
ELATION ELBOWED ELECTOR ELECTRO ELEGIAC ELEGIES ELENCHI ELEVATE ELEVENS ELICITS ELIDING ELISION
ELITISM ELITIST ELIXIRS ELLIPSE ELODEAS ELOPING ELUATES ELUDING ELUSIVE ELUTING ELUTION ELYSIAN
EMAILED EMANATE EMBALMS EMBANKS EMBARGO EMBARKS EMBASSY EMBLEMS EMBOLUS EMBOSOM EMBOWER EMBRACE
EMBROIL EMBRYOS EMENDED EMENDER EMERALD EMERGED EMERGES EMERIES EMERITA EMERITI EMETICS EMIGRES
EMINENT EMIRATE EMITTED EMITTER EMOTING EMOTIVE EMPANEL EMPATHY EMPEROR EMPIRIC EMPLACE EMPLANE
EMPLOYS EMPORIA EMPOWER EMPRESS EMPTIER EMPTILY EMPTING EMPTION EMPTIVE EMULATE ENABLER ENACTED
ENAMELS ENAMORS ENAMOUR ENCAGED ENCAGES ENCAMPS ENCASED ENCASES ENCHAIN ENCHANT ENCLAVE ENCLOSE
ENCODED ENCODER ENCODES ENCORED ENCORES ENCRUST ENCRYPT ENCYSTS ENDEARS ENDEMIC ENDGAME ENDINGS
ENDIVES ENDMOST ENDNOTE ENDORSE ENDOWED ENDUING ENDUROS ENDWAYS ENFOLDS ENFORCE ENGAGED ENGAGES
ENGINED ENGORGE ENGRAMS ENGRAVE ENGROSS ENGULFS ENHANCE ENIGMAS ENJOINS ENLACED ENLISTS ENLIVEN
ENNOBLE ENPLANE ENPRINT ENQUEUE ENQUIRE ENQUIRY ENRAGED ENRAGES ENROBED ENROLEE ENROLLS ENSIGNS
ENSLAVE ENSNARE ENSUING ENSURED ENSURER ENSURES ENTAILS ENTENTE ENTERER ENTERIC ENTHRAL ENTHUSE
ENTICED ENTICER ENTICES ENTIRES ENTITLE ENTOMBS ENTRAIN ENTRANT ENTRAPS ENTREAT ENTREES ENTROPY
ENTRUST ENTWINE ENVELOP ENVENOM ENVIERS ENVIOUS ENVIRON ENVYING ENZYMES EPAULET EPAXIAL EPICENE
EPICURE EPIDOTE EPIGRAM EPILATE EPISODE EPISTLE EPITAPH EPITAXY EPITHET EPITOME EPITOPE EPIZOIC
EPOCHAL EPOXIDE EPOXIED EPOXIES EPSILON EPYLLIA EQUABLE EQUABLY EQUALLY EQUATED EQUATES EQUATOR
EQUERRY EQUINES EQUINOX ERASURE ERECTED ERECTER ERECTLY ERECTOR ERELONG EREMITE ERGODIC ERMINED
ERMINES ERODING EROSION EROSIVE ERRANCY ERRANTS ERRATAS ERRATIC ERRATUM ERUCTED
ERUDITE ESCAPEE ESCAPER ESCHEWS ESCORTS ESCROWS ESCUDOS ESPARTO ESPOUSE ESPRITS ESPYING ESQUIRE
ESSAYED ESSAYER ESSENCE ESTEEMS ESTROUS ESTUARY ETCHANT ETCHERS ETCHING ETHANOL ETHERIC ETHICAL
ETHNICS ETHOSES EUCHRED EUCHRES EUGENIC EUNUCHS EUPHONY EUREKAS EUSTACY EVACUEE EVADERS EVASION
EVASIVE EVENEST EVERTED EVICTED EVIDENT EVILEST EVILLER EVINCED EVINCES EVOKING EVOLUTE EVOLVED
EVOLVES EXABYTE EXACTED EXACTER EXACTLY EXALTED EXALTER EXBIBIT EXCEEDS EXCEPTS EXCERPT EXCISED
EXCISES EXCITED EXCITER EXCITES EXCITON EXCITOR EXCLAIM EXCLUDE EXCRETA EXCRETE EXCUSER EXECUTE
EXEGETE EXEMPTS EXERTED EXHALED EXHALES EXHAUST EXHIBIT EXHORTS EXHUMED EXHUMER EXHUMES EXIGENT
EXILING EXITING EXOGAMY EXOTICA EXOTICS EXPANSE EXPENDS EXPENSE EXPIATE EXPIRED EXPIRES EXPLANT
EXPLOIT EXPORTS EXPOSED EXPOSER EXPOSES EXPOSIT EXPOUND EXPUNGE EXTENDS EXTENTS EXTINCT EXTORTS
EXTRACT EXTREMA EXTREME EXTROPY EXTRUDE EXUDATE EXUDING EXULTED EXURBAN EXURBIA EYEABLE EYEFULS
EYEHOLE EYELASH EYELESS EYELETS EYELINE EYESHOT EYESORE EYEWASH FABBING FABLING FACADES FACETED
FACIALS FACINGS FACTION FACTOID FACTUAL FACULTY FADDISH FADDIST FADEDLY FADEOUT FAERIES FAFFING
FAIENCE FAINEST FAINTER FAINTLY FAIRING FAIRISH FAIRWAY FAITHED FAJITAS FALAFEL FALCATE FALCONS
FALLACY FALLERS FALLOFF FALLOUT FALLOWS FALSELY FALSEST FALSIFY FALSITY FALTERS FALUTIN
FAMILIA FANATIC FANBOYS FANCIED FANCIER FANCIES FANCILY FANFARE FANFOLD FANGIRL FANTAIL
FANTASY FANZINE FARAWAY FARINAS FARRAGO FARRIER FARROWS FARTHER FASCIAS FASCISM FASCIST
FASTING FATALES FATALLY FATBACK FATEDLY FATEFUL FATHEAD FATHOMS FATIDIC FATIGUE FATLING FATNESS
FATTEST FATTIER FATTIES FATTING FATUITY FATUOUS FAUCETS FAULTED FAUVISM FAUVIST FAVICON FAVORED
FAVOURS FAWNERS FAWNING FEARFUL FEASTER FEBRILE FEDERAL FEDORAS FEEBLER FEEDBAG FEEDERS FEEDLOT
FEELERS FEIGNED FEIGNER FEIJOAS FEINTED FELINES FELLERS FELLEST FELLING FELTING FEMORAL
FENCERS FENDERS FENDING FENLAND FENNELS FERMENT FERMION FERMIUM FERNERY FERNIER FERRIED FERRITE
FERROUS FERRULE FERULED FERULES FERVENT FERVOUR FESCUES FESSING FESTIVE FESTOON FETCHER FETLOCK
FETTERS FETTLED FETTLES FETUSES FEUDING FEVERED FEWNESS FIANCEE FIANCES FIASCOS FIBBERS FIBRILS
FIBRINS FIBROID FIBROUS FIBULAE FIBULAR FICKLER FICTION FICTIVE FIDDLER FIDGETS FIDGETY FIEFDOM
FIELDED FIELDER FIERCER FIERIER FIERILY FIESTAS FIFTEEN FIFTHLY FIFTIES FIGBIRD FIGGIER FIGGING
FIGHTER FIGMENT FIGURAL FIGURED FIGURER FILBERT FILCHED FILCHES FILINGS FILLERS FILLETS FILLIES
FILLIPS FILMDOM FILMIER FILMING FILMSET FINAGLE FINALES FINCHES FINDERS FINESSE FINIALS FINICAL
FINICKY FINISES FINITES FINKING FINNIER FINNING FIREARM FIREBOX FIREBUG FIREDOG FIREFLY FIRELIT
FIREMAN FIREPIT FIRINGS FIRMING FIRSTLY FISCALS FISHERS FISHERY FISHEYE FISHIER FISHILY FISHNET
FISSILE FISSION FISSURE FISTFUL FISTULA FITMENT FITNESS FITTERS FITTEST FIXABLE FIXATED FIXATES
FIXEDLY FIXINGS FIXTURE FIZZIER FIZZING FIZZLED FIZZLES FLACCID FLACKED FLAGGED FLAGMAN FLAGMEN
FLAGONS FLAILED FLAKERS FLAKIER FLAKING FLAMAGE FLAMBES FLAMERS FLAMING FLANGED FLANGES FLANKED
FLANKER FLANNEL FLAPPER FLAREUP FLASHER FLASKET FLATBED FLATBUG FLATCAR FLATLET FLATTED FLATTOP
FLAUNTS FLAUNTY FLAVORS FLAWING FLAYERS FLAYING FLEABAG FLEAPIT FLECKED FLECKER FLEDGED FLEDGES
FLEECED FLEECER FLEECES FLEEING FLEETED FLEETER FLEETLY FLESHED FLESHER FLESHES FLESHLY FLEURON
FLEXING FLEXION FLEXURE FLICKED FLICKER FLIGHTY FLINGER FLINTED FLIPPER FLIRTED FLIRTER FLITTED
FLITTER FLOATER FLOCKED FLOGGED FLOGGER FLOODER FLOORED FLOORER FLOPPED FLOPPER FLORALS FLORETS
FLORINS FLOSSED FLOSSES FLOTSAM FLOUNCE FLOUNCY FLOURED FLOUTED FLOUTER FLOWERY FLUBBED FLUENCY
FLUENTS FLUFFED FLUIDLY FLUKIER FLUKING FLUMING FLUMMOX FLUNKED FLUNKER FLUSHED FLUSHER FLUSHES
FLUSTER FLUTING FLUTIST FLUTTER FLUVIAL FLUXING FLUXION FLYABLE FLYAWAY FLYBACK FLYBLOW FLYHALF
FLYINGS FLYLEAF FLYNESS FLYOVER FLYPAST FLYTRAP FLYWAYS FOALING FOAMIER FOAMING FOBBING FOCALLY
FOCUSED FOCUSER FOCUSES FODDERS FOGGIER FOGGILY FOGGING FOGHORN FOGYDOM FOGYISH FOIBLES FOILING
FOISTED FOLDOUT FOLIAGE FOLIATE FOLIOED FOLKIES FOLKISH FOLKWAY FOLLIES FOMENTS FONDANT FONDEST
FONDUES FOODIES FOOLERY FOOTAGE FOOTERS FOOTING FOOTMEN FOOTPAD FOOTSIE
FOOZLED FOOZLES FOPPERY FOPPING FOPPISH FORAGED FORAGER FORAGES FORAMEN FORAYED FORAYER FORBADE
FORBEAR FORBIDS FORBORE FORCEPS FORDING FOREARM FOREGUT FORELEG FOREMAN FOREMEN FORESAW FORESEE
FORETOP FOREVER FORFEIT FORFEND FORGERS FORGERY FORGIVE FORGOER FORGOES FORGONE FORKFUL FORKING
FORLORN FORMALS FORMANT FORMATE FORMATS FORMERS FORMULA FORSAKE FORSOOK FORTIES FORTIFY FORWARD
FORWENT FOULARD FOULEST FOULING FOUNDER FOUNDRY FOURTHS FOVEATE FOWLING FOXFIRE FOXHOLE FOXHUNT
FOXIEST FOXTAIL FOXTROT FRACKED FRACKER FRACTAL FRAILER FRAILLY FRAILTY FRAMERS FRANKED FRANKER
FRANKLY FRANTIC FRAPPED FRAPPES FRAUGHT FRAYING FRAZZLE FREAKED FRECKLE FRECKLY FREEBIE FREEMAN
FREEMEN FREESIA FREEWAY FREEZER FREIGHT FRESCOS FRESHEN FRESHER FRESHET FRESHLY FRETFUL FRETSAW
FRETTED FRIABLE FRIARLY FRIEZED FRIEZES FRIGATE FRIGHTS FRILLED FRINGED FRISKED FRISKER
FRISSON FRITTER FRIZZED FRIZZES FRIZZLE FRIZZLY FROCKED FROGGED FROGMAN FROGMEN FROLICS FRONDED
FRONTAL FRONTED FRONTER FROSTED FROTHED FROWARD FROWNER FRUITED FRUSTUM FUCHSIA FUDDLED FUDDLES
FUDGING FUEHRER FUELING FUELLED FUELLER FUGUING FUHRERS FULCRUM FULFILL FULFILS FULLERS FULLEST
FULLING FULLISH FULSOME FUMBLED FUMBLER FUMBLES FUMIEST FUNCTOR FUNDERS FUNDING FUNERAL FUNFAIR
FUNGALS FUNGOID FUNGOUS FUNKIER FUNKING FUNNELS FUNNEST FUNNIER FUNNIES FUNNILY FURBISH FURCULA
FURIOUS FURLING FURLONG FURNACE FURNISH FURORES FURRIER FURRING FURROWS FURTIVE FUSCOUS FUSEBOX
FUSEWAY FUSIBLE FUSIONS FUSSIER FUSSILY FUSSING FUSSPOT FUSTIAN FUSTIER FUSTILY FUTZING FUZZIER
FUZZILY FUZZING GABBIER GABBING GABBLED GABBLER GABBLES GABFEST GABLING GADDERS GADDING GADGETS
GADGETY GAFFERS GAFFING GAGGERS GAGGLED GAGGLES GAINERS GAINFUL GAINSAY GAITERS GALLANT GALLEON
GALLEYS GALLING GALLIUM GALLONS GALLOPS GALLOWS GALOOTS GALUMPH GAMBITS GAMBLER GAMBOLS GAMELAN
GAMEPAD GAMETES GAMETIC GAMIEST GAMINES GAMINGS GAMMONS GANGING GANGLIA GANGSTA GANGWAY GANNETS
GANTLET GAOLERS GAOLING GAPPING GARAGED GARBAGE GARBING GARBLED GARBLER GARBLES GARCONS GARFISH
GARGLED GARGLES GARLAND GARNERS GARNETS GARNISH GAROTTE GARRETS GARROTE GASBAGS GASEOUS GASHEST
GASHING GASOHOL GASPERS GASSERS GASSIER GASSING GASTRIC GATEAUS GATEAUX GATEWAY GAUCHER GAUCHOS
GAUDIER GAUDIES GAUDILY GAUGING GAUNTER GAUNTLY GAUSSES GAUZIER GAUZING GAVOTTE GAWKIER GAWKIES
GAWKILY GAWKING GAWPING GAYNESS GAZANIA GAZEBOS GAZELLE GAZETTE GAZUMPS GEARBOX GECKOES GEEKDOM
GEEKERY GEEKIER GEEKING GEEKISH GEEZERS GELABLE GELATIN GELDING GELLING GEMLIKE GEMMING GENERIC
GENESES GENESIS GENETIC GENLOCK GENNING GENOMES GENOMIC GENTEEL GENTIAN GENTILE GENTLED
GENTLES GEODATA GEODESY GEODUCK GEOLOGY GEOPARK GEOTAGS GERBILS GERMANE GERUNDS GESSOES GESTALT
GESTAPO GESTATE GETAWAY GETTERS GEWGAWS GEYSERS GHASTLY GHERKIN GHETTOS GHILLIE GHOSTED GHOSTLY
GIBBERS GIBBETS GIBBONS GIBBOUS GIBIBIT GIBLETS GIDDIED GIDDIER GIDDIES GIDDILY GIFTING GIGABIT
GIGATON GIGGING GIGGLER GILDERS GILDING GILLIED GILLIES GILLING GILLION GIMBALS GIMLETS
GIMMICK GINGERY GINGHAM GINGIVA GINKGOS GINMILL GINNING GINSENG GIRAFFE
GIRDERS GIRDING GIRDLED GIRDLER GIRDLES GIRLIES GIRLISH GIRTHED GIRTING GIVINGS GIZZARD GLACEED
GLACIAL GLADDED GLADDEN GLADDER GLADDIE GLAIVES GLAMMED GLAMOUR GLASSED GLAZERS GLAZIER
GLEANED GLEANER GLEEFUL GLENOID GLIBBER GLIDERS GLIMMER GLIMPSE GLINTED GLIOSIS GLISTER GLITCHY
GLITZED GLITZES GLOATER GLOBALS GLOBING GLOBOID GLOBOSE GLOBULE GLOCHID GLOOMED GLORIED GLORIES
GLORIFY GLOSSED GLOSSES GLOTTAL GLOTTIS GLOVERS GLOVING GLOWERS GLOWIER GLUCOSE GLUEING GLUIEST
GLUMMER GLUTEAL GLUTENS GLUTEUS GLUTTED GLUTTON GLYCINE GLYCOLS GNARLED GNASHED GNASHES GNAWING
GNOCCHI GNOMISH GNOMONS GNOSTIC GOADING GOALIES GOATEED GOATEES GOATISH GOBBETS GOBBING GOBBLED
GOBBLER GOBBLES GOBLETS GODDESS GODHEAD GODHOOD GODLESS GODLIER GODLIKE GODSEND GODSONS
GOGGLED GOGGLER GOGGLES GOITERS GOITRED GOITRES GOLDEST GOLFING GOLLIES GONDOLA GONGING
GONOLEK GOOBERS GOODBYE GOODERS GOODIES GOODISH GOOFIER GOOFING GOOGLED GOOGLES GOOIEST GOOPIER
GOOSING GOPHERS GORGING GORGONS GORIEST GORILLA GOSHAWK GOSLING GOSPELS GOSSIPS GOSSIPY GOTCHAS
GOTCHER GOUACHE GOUGERS GOUGING GOULASH GOURDES GOURMET GOUTIER GOVERNS GOWNING GRABBER GRACKLE
GRADATE GRADERS GRADUAL GRAFTED GRAFTER GRAHAMS GRAINED GRAINER GRAMMAS GRAMMES GRAMPUS GRANARY
GRANDAM GRANDEE GRANDER GRANDLY GRANGES GRANOLA GRANTEE GRANTER GRANULE GRAPHED GRAPHIC GRAPNEL
GRAPPLE GRASPER GRASSED GRATERS GRATIFY GRATINS GRAVELY GRAVERS GRAVEST GRAVING GRAVITY GRAVLAX
GRAYEST GRAYING GRAYISH GRAZERS GREASER GREATLY GREENED GREENIE GREENLY GREETER GREMLIN GRENADE
GREPPED GREYEST GREYING GREYISH GREYLAG GRIBBLE GRIDDED GRIDDLE GRIEFED GRIEFER GRIEVED GRIEVER
GRIEVES GRIFFIN GRIFFON GRILLER GRILLES GRIMIER GRIMING GRIMMER GRINDER GRINNER GRIPERS
GRIPING GRIPPER GRISTLE GRISTLY GRITTED GRITTER GRIZZLE GRIZZLY GROANER GROCERY GROINED GROKKED
GROMMET GROOMED GROOMER GROOVED GROOVES GROSSED GROSSER GROSSES GROSSLY GROTTOS GROUCHY
GROUPED GROUPER GROUPIE GROUSED GROUSER GROUSES GROUTED GROUTER GROVELS GROVERS GROWERS GROWLER
GROWNUP GROWTHS GROYNES GRUBBED GRUBBER GRUDGED GRUDGER GRUDGES GRUFFED GRUFFER GRUFFLY GRUMBLE
GRUNGES GRUNION GRUNTER GUANINE GUARANI GUARDEE GUARDER GUDGEON GUESSER GUESTED GUFFAWS GUIDERS
GUILDER GUINEAS GULCHES GULDENS GULLETS GULLEYS GULLIED GULLIES GULLING GULPERS GULPING GUMBALL
GUMBOIL GUMBOOT GUMDROP GUMMIER GUMMING GUMSHOE GUMTREE GUNBOAT GUNFIRE GUNKIER GUNNELS GUNNERS
GUNNERY GUNNIES GUNNING GUNSHIP GUNSHOT GUNWALE GUPPIES GURGLED GURGLES GURNARD GURNEYS GUSHERS
GUSHIER GUSHING GUSSETS GUSSIED GUSSIES GUSTIER GUSTILY GUSTING GUTLESS GUTSIER GUTTIER GUTTING
GUVNORS GUYVERS GUZZLED GUZZLER GUZZLES GYMNAST GYMSLIP GYPSITE
GYPSUMS GYRATED GYRATES GYRATOR GZIPPED HABITAT HABITED HABITUE HACKERS HACKING HACKISH HACKLED
HACKLER HACKLES HACKNEY HACKSAW HADDOCK HADRONS HAFNIUM HAFTING HAGFISH HAGGARD HAGGISH HAGGLED
HAGGLER HAGGLES HAHNIUM HAILERS HAIRDOS HAIRIER HAIRNET HALBERD HALCYON HALFWAY HALFWIT HALIBUT
HALIDES HALITES HALLOED HALLOOS HALLOWS HALLWAY HALOGEN HALOING HALTERE HALTERS HALVERS HALVING
HALYARD HAMBURG HAMMIER HAMMING HAMMOCK HANDCAR HANDERS HANDFUL HANDGUN HANDIER HANDILY HANDLER
HANDOUT HANDSAW HANDSET HANGARS HANGDOG HANGMAN HANGMEN HANGOUT HANGUPS HANKERS HANKIES HANSOMS
HAPLESS HAPLOID HAPPIER HAPPILY HAPPING HARBORS HARDENS HARDHAT HARDIER HARDIES HARDILY HARDISH
HARDPAN HARDTOP HARICOT HARKENS HARKING HARMFUL HARMONY HARNESS HARPERS HARPIES
HARPING HARPIST HARPOON HARRIED HARRIER HARRIES HARROWS HARSHEN HARSHER HARSHLY HASHING HASHISH
HASHTAG HASPING HASSLED HASSLER HASSLES HASSOCK HASTIER HASTILY HASTING HATBAND HATCHER HATEFUL
HATLESS HATPINS HATTERS HATTING HAUBERK HAUGHTY HAULAGE HAULERS HAULIER HAUNTER HAUTEUR HAWKERS
HAWKING HAWKISH HAWSERS HAYCOCK HAYLOFT HAYMOWS HAYRICK HAYRIDE HAYSEED HAYWAIN HAYWIRE HAZARDS
HAZIEST HAZINGS HAZMATS HEADAGE HEADBAY HEADCAM HEADIER HEADILY HEADMAN HEADMEN HEADPIN HEADWAY
HEALERS HEARERS HEARKEN HEARSAY HEARSES HEARTED HEARTEN HEARTHS HEATHEN HEAVERS HEAVIES HEAVILY
HECKLED HECKLER HECKLES HECTARE HECTICS HECTORS HEDGERS HEDGING HEEDFUL HEEDING HEEHAWS HEELERS
HEELING HEFTIER HEFTILY HEFTING HEGIRAS HEIFERS HEINOUS HEIRESS HEISTED HELICAL HELICES HELICON
HELIPAD HELLCAT HELLION HELLISH HELLOED HELMING HELOTRY HEMLINE HEMLOCK HEMMERS HEMMING
HENNAED HENPECK HEPARIN HEPATIC HEPPEST HEPTANE HERALDS HERBAGE HERBALS HERBIER HERDERS HERDING
HERETIC HERITOR HERNIAL HERNIAS HEROICS HEROINE HEROINS HEROISM HERRING HESSIAN HETEROS HEXAGON
HEYDAYS HIBACHI HICCUPS HICKEYS HICKORY HIDEOUS HIDEOUT HIDINGS HIGHBOY HIGHERS HIGHEST HIGHISH
HIGHWAY HIJACKS HILLIER HILLING HILLOCK HILLTOP HILTING HINGING HINTERS HIPBATH HIPBONE HIPLESS
HIPNESS HIPPEST HIPPIER HIPPIES HIPPING HIPSTER HIRINGS HIRSUTE HISSING HITCHED HITCHER HITCHES
HITLESS HITTERS HOAGIES HOARDED HOARDER HOARIER HOARSER HOATZIN HOAXERS HOAXING HOBBIES HOBBING
HOBBITS HOBBLED HOBBLER HOBBLES HOBNAIL HOBNOBS HOCKEYS HOCKING HOECAKE HOEDOWN HOGBACK HOGGING
HOGGISH HOGTIED HOGTIES HOGWASH HOGWEED HOICKED HOISTED HOISTER HOKIEST HOLDALL HOLDOUT HOLDUPS
HOLIEST HOLISTS HOLLERS HOLLIES HOLLOWS HOLMIUM HOLSTER HOMAGER HOMAGES HOMBRES HOMBURG HOMEBOY
HOMERED HOMIEST HOMINID HOMONYM HONCHOS HONESTE HONESTY HONEYED HONKERS HONKING HONORED
HONOREE HONORER HOODIES HOODING HOODLUM HOODOOS HOOFERS HOOFING HOOKAHS HOOKERS HOOKUPS HOOPING
HOOPLAS HOORAYS HOOTERS HOOTING HOOVERS HOPEFUL HOPPERS HOPPLED HOPPLES HORDING HORIZON HORMONE
HORNETS HORRIFY HORRORS HORSELY HORSIER HORSING HOSANNA HOSIERS HOSIERY HOSPICE HOSTESS
HOSTING HOSTLER HOTBEDS HOTCAKE HOTFOOT HOTHEAD HOTKEYS HOTLINE HOTLINK HOTLIST HOTNESS HOTPOTS
HOTSHOT HOTSPOT HOTTERS HOTTIES HOTTING HOUNDED HOUNDER HOUSING HOVERER HOWBEIT HOWDAHS HOWLERS
HOYDENS HUBBIES HUBBUBS HUBCAPS HUDDLED HUDDLER HUDDLES HUELESS HUFFIER HUFFILY HUFFING HULAING
HULKING HULLERS HULLING HULLOED HUMANER HUMANLY HUMBLED HUMBLER HUMBLES HUMBUGS HUMDRUM HUMERAL
HUMERUS HUMIDLY HUMIDOR HUMMERS HUMMOCK HUMORAL HUMORED HUMOURS HUMPHED HUMPING HUMUSES HUNCHED
HUNCHES HUNKERS HUNKIER HURDLED HURDLER HURLERS HURLING HURRAHS HURRAYS HURRIER HURTFUL
HURTLED HURTLES HUSHING HUSKERS HUSKIER HUSKIES HUSKILY HUSKING HUSSARS HUSTLER HUTCHED
HUTCHES HUTTING HUZZAHS HYAENAS HYALINE HYBRIDS HYDRANT HYDRATE HYDRIDE HYDROID HYDROUS HYGIENE
HYMNALS HYMNARY HYMNING HYMNODY HYPERON HYPHENS HYPOING HYPOXIA HYPOXIC HYSSOPS IAMBICS ICEBERG
ICEBOAT ICECAPS ICEFALL ICEPACK ICEPICK ICICLES ICINESS ICKIEST ICTUSES IDEALLY IDEATED IDEATES
IDIOTIC IDOLISE IDOLIZE IDYLLIC IFFIEST IGNEOUS IGNITED IGNITER IGNITES IGNOBLE IGNOBLY IGNORER
IGUANAS ILEITIS ILLEGAL ILLICIT ILLOGIC ILLUMED IMAGERS IMAGERY IMAGING IMAGOES IMBIBED IMBIBER
IMBIBES IMBUING IMITATE IMMENSE IMMERSE IMMORAL IMMUNES IMMURED IMMURES IMPAIRS IMPALAS IMPALED
IMPALER IMPALES IMPANEL IMPARTS IMPASSE IMPASTO IMPEACH IMPEDED IMPEDER IMPEDES IMPENDS IMPERIL
IMPETUS IMPIETY IMPINGE IMPIOUS IMPLANT IMPLIED IMPLIES IMPLODE IMPLORE IMPOSED IMPOSER IMPOSES
IMPOSTS IMPOUND IMPREST IMPRINT IMPUGNS IMPULSE IMPURER IMPUTED IMPUTES INANELY INANEST INANITY
INAPTLY INBOARD INBOUND INBOXES INBREED INBUILT INCENSE INCEPTS INCHING INCIPIT INCISED
INCISES INCISOR INCITED INCITER INCITES INCLINE INCOMER INCUBUS INDENTS INDEXED INDEXER INDEXES
INDICAN INDICES INDICTS INDIGOS INDITED INDITES INDRAWN INDUCED INDUCER INDUCES INDUCTS INDULGE
INDWELL INDWELT INEPTLY INERTIA INERTLY INEXACT INFANCY INFARCT INFERNO INFIDEL INFIELD INFILLS
INFIXED INFIXES INFLAME INFLECT INFLICT INFLOWS INFOWAR INFUSED INFUSER INFUSES INGENUE INGESTS
INGOING INGRAIN INGRATE INGRESS INGROWN INHABIT INHALED INHALER INHALES INHERED INHERES INHIBIT
INHUMAN INITIAL INJECTS INJURER INKBLOT INKHORN INKIEST INKLING INKWELL INLIERS INLYING INNARDS
INNINGS INQUEST INQUIRE INQUIRY INROADS INSANER INSEAMS INSHORE INSIDER INSIDES INSIGHT INSIPID
INSOFAR INSOLES INSTALS INSTANT INSTARS INSTATE INSTEPS INSTILL INSTILS INSULAR INSULIN INSURED
INSURER INSURES INSWING INTAKES INTEGER INTENTS INTERIM INTERNS INTIMAL INTONED INTONER INTONES
INTRANS INTROIT INTRUDE INTUITS INURING INVADED INVADER INVADES INVALID INVEIGH INVERSE INVERTS
INVITEE INVITER INVOICE INVOKED INVOKER INVOKES IODIDES IODISED IODISES IODIZED IODIZES IONISED
IONISER IONISES IONIZED IONIZER IONIZES IPECACS IRATELY IRATEST IRENICS IRIDIUM IRKSOME IRONERS
IRONIES IRONING IRRUPTS ISOBARS ISODINE ISOMERS ISOSPIN ISOTOPE ISOTOPY ISSUANT ISSUERS ISSUING
ISTHMUS ITALICS ITCHIER ITCHILY ITCHING ITEMISE ITEMIZE ITERATE IVORIES JABBERS JACKALS JACKASS
JACKDAW JACKERS JACKING JACKPOT JACUZZI JADEDLY JADEITE JAGGIER JAGGIES JAGGING JAGUARS JAILERS
JAILING JAMBING JAMMERS JAMMIER JANDALS JANGLER JANITOR JARFULS JARRING JASMINE JASPERS JAUNTED
JAVELIN JAWBONE JAWLESS JAWLINE JAYBIRD JAYWALK JAZZIER JAZZING JAZZMEN JEALOUS JEERING JEJUNUM
JELLIED JELLING JEMMIED JEMMIES JENNETS JENNIES JERKIER JERKIES JERKILY JERKING JERKINS JESTERS
JESTING JETPORT JETSAMS JETTIES JETTING JEWELED JEWELER JEWELRY JIBBING JIFFIES JIGGERS JIGGERY
JIGGING JIGGLED JIGGLES JIGSAWS JILTING JIMMIED JIMMIES JINGLED JINGLER JINGLES JINKING JINXING
JITNEYS JITTERS JITTERY JOBBERS JOBBERY JOBBING JOBLESS JOCKEYS JOCULAR JOGGERS JOGGLED JOGGLER
JOGGLES JOINERS JOINERY JOINTED JOINTER JOINTLY JOISTED JOKIEST JOLLIED JOLLIER JOLLIES JOLLILY
JOLLITY JOLTERS JOLTING JONQUIL JOSHERS JOSHING JOSTLED JOSTLES JOTTERS JOTTING JOUNCED JOUNCES
JOURNAL JOURNOS JOUSTED JOUSTER JOWLIER JOYLESS JOYRIDE JOYRODE JUBILEE JUDDERS JUDOKAS JUGFULS
JUGGING JUGGLED JUGGLER JUGGLES JUGULAR JUICERS JUICIER JUICILY JUICING JUJITSU JUJUBES JUKEBOX
JUMBLED JUMBLES JUMPIER JUMPILY JUNIORS JUNIPER JUNKERS JUNKETS JUNKIER JUNKIES JUNKING JURIDIC
JURISTS JURYING JURYMAN JURYMEN JUSSIVE JUSTEST JUSTIFY JUTTING KABUKIS KADDISH KAFTANS KAHAWAI
KAHUNAS KAISERS KARAKUL KARAOKE KARTING KATSURA KATYDID KAYAKED KAYOING KEELING KEENEST KEENING
KEGGING KELPERS KELPING KELVINS KENNING KERATIN KERNING KETCHES KETCHUP KETONES KETONIC KETOSIS
KEYHOLE KEYLESS KEYNOTE KEYPADS KEYPALS KEYRING KEYWORD KIBBLED KIBBLES KIBBUTZ KIBIBIT KICKERS
KICKIER KICKOFF KIDDERS KIDDIES KIDDING KIDDISH KIDLESS KIDNEYS KIDSKIN KILLERS KILLJOY KILNING
KILOBIT KILOTON KIMONOS KINDLED KINDLER KINDLES KINDRED KINESES KINESIS KINETIC KINFOLK KINGDOM
KINGING KINGLET KINGPIN KINKING KINSHIP KINSMAN KINSMEN KIPPERS KIPPING KISMETS
KISSERS KISSOFF KITSCHY KITTIES KITTING KIWIANA KLAXONS KLUDGED KLUDGER KLUDGES KLUDGEY KLUTZES
KNACKER KNAVERY KNAVISH KNEADED KNEADER KNEECAP KNEEING KNEELER KNELLED KNICKER KNIFING KNISHES
KNITTER KNOBBLY KNOCKER KNOLLED KNOTTED KNUCKLE KNURLED KOOKIER KOOKILY KOPECKS KOSHERS KOWTOWS
KRYPTON KUCHENS KULTARR KUMQUAT KWANZAS LABELLA LABIALS LABORED LABORER LABOURS LACIEST LACKEYS
LACONIC LACQUER LACTATE LACTEAL LACTOSE LACUNAE LACUNAS LADDIES LADDING LADDISH LADINGS LADLING
LADYBUG LAGGARD LAGOONS LAIRING LAISSEZ LAITIES LAMBADA LAMBDAS LAMBENT LAMBING LAMBKIN LAMELLA
LAMENTS LAMINAE LAMINAR LAMMING LAMPING LAMPOON LAMPREY LANCERS LANCETS LANCING LANDAUS LANDERS
LANGUID LANGUOR LANKEST LANKIER LANOLIN LANYARD LAPDOGS LAPPETS LAPSING LAPWING LARCENY LARCHES
LARDERS LARDIER LARDING LARGELY LARGESS LARGISH LARIATS LARKERS LARKING LASAGNA LASAGNE LASSIES
LASSOED LASSOER LASTAGE LATCHED LATCHES LATENCY LATENTS LATERAL LATESTS LATEXES LATHERS LATHERY
LATHING LATICES LATRINE LATTICE LAUDING LAUGHER LAUNDER LAURELS LAVAGES LAWLESS LAWSUIT LAXNESS
LAYAWAY LAYERED LAYETTE LAYOFFS LAYOVER LAZIEST LAZYING LEACHED LEACHES LEADENS LEAFAGE LEAFIER
LEAFING LEAGUED LEAGUER LEAKAGE LEAKERS LEAKIER LEANEST LEAPERS LEASERS LEASHED LEASHES LEAVENS
LEAVERS LECTERN LEDGERS LEECHED LEECHES LEERIER LEERING LEEWARD LEEWAYS
LEFTEST LEFTIES LEFTISH LEFTISM LEFTIST LEGALES LEGALLY LEGATED LEGATEE LEGATES LEGATOS LEGGIER
LEGGIES LEGGING LEGHORN LEGIBLE LEGIBLY LEGIONS LEGLESS LEGROOM LEGUMES LEGWORK LEMMING LENDERS
LENGTHY LENIENT LENSERS LENSING LENTILS LEONINE LEOPARD LEOTARD LEPROSY LEPROUS LEPTONS LESBIAN
LESIONS LESSEES LESSENS LESSORS LETDOWN LETHALS LEUCOMA LEVELER LEVELLY LEVERED LEVIERS LEVYING
LEXEMES LEXICAL LEXICON LIAISED LIAISES LIAISON LIBBING LIBELED LIBELER LIBERAL
LIBERTY LIBITUM LICENCE LICENSE LICHENS LICITLY LIDDING LIDLESS LIEFEST LIFTERS LIFTOFF
LIGANDS LIGATED LIGATES LIGHTED LIGHTEN LIGHTLY LIGNITE LIKABLE LIKENED LIKINGS LILTING LIMBERS
LIMBOED LIMEADE LIMEPIT LIMIEST LIMITER LIMNING LIMPEST LIMPETS LINAGES LINDENS LINEAGE LINEMAN
LINEMEN LINEUPS LINGOES LINGUAL LININGS LINKAGE LINKERS LINKMAN LINKMEN LINKUPS LINNETS LINSEED
LINTELS LINTIER LINTIES LINTING LIONESS LIONISE LIONIZE LIPLESS LIPLIKE LIPPIER LIPPING LIPREAD
LIQUEFY LIQUEUR LIQUIDS LIQUORS LISPERS LISPING LISSOME LITCHIS LITHELY LITHEST LITHIUM LITOTES
LITTLER LITTLES LITURGY LIVABLE LIVENED LIVERED LIVIDLY LIVINGS LOADERS LOAFERS LOAFING LOAMIER
LOANERS LOATHED LOATHER LOATHES LOBBERS LOBBIED LOBBING LOBULAR LOBULES LOCALES LOCALLY LOCATER
LOCATOR LOCKJAW LOCKNUT LOCKOUT LOCKUPS LOCOING LOCUSTS LOFTIER LOFTILY LOFTING LOGBOOK LOGFILE
LOGGERS LOGGIAS LOGGING LOGICAL LOGIEST LOGJAMS LOGOFFS LOGOUTS LOITERS LOLCATS LOLLIES
LOLLING LOLLOPS LONGBOW LONGDOG LONGISH LOOFAHS LOOKERS LOOKISM LOOKIST LOOKOUT LOOKUPS LOOMING
LOONIER LOONIES LOOPIER LOOSELY LOOSEST LOOSING LOOTERS LOOTING LOPPERS LOPPIER LOPPING LORDING
LORISES LOSABLE LOSINGS LOSSIER LOTTERY LOTUSES LOUNGED LOUNGER LOURING LOUSIER LOUSILY LOUSING
LOUTISH LOUVERS LOUVRED LOUVRES LOVABLE LOVABLY LOVINGS LOWBORN LOWBOYS LOWBROW LOWDOWN LOWLAND
LOWLIER LOWLIFE LOWNESS LOYALER LOYALLY LOYALTY LOZENGE LUBBERS LUCIDLY LUCKIER LUCKIES LUCKILY
LUCKING LUFFING LUGGERS LUGGING LUGHOLE LUGSAIL LUGWORM LULLABY LULLING LUMBAGO LUMBARS LUMBERS
LUMPIER LUMPING LUMPISH LUNATIC LUNCHED LUNCHER LUNETTE LUNGFUL LUNGING LUPINES LUPUSES LURCHED
LURCHER LURCHES LURGIES LURIDLY LURKERS LURKING LUSHEST LUSTIER LUSTILY LUSTRAL
LUSTRED LUSTRES LUXATED LYCEUMS LYCHEES LYINGLY LYNCHED LYNCHER LYNCHES LYRICAL MACABRE MACADAM
MACAQUE MACHETE MACRAME MACRONS MACUMBA MADCAPS MADDENS MADDERS MADDEST MADDING MADNESS MADRASA
MAESTRI MAESTRO MAFIOSI MAFIOSO MAGENTA MAGGOTS MAGGOTY MAGNATE MAGNETO MAGNIFY MAGNUMS MAHATMA
MAHOUTS MAILBAG MAILBOX MAILERS MAILLOT MAILMAN MAILMEN MAIMERS MAIMING MAINTOP MAITRES MAJESTY
MAJEURE MAJORED MAJORLY MAKABLE MAKEUPS MAKINGS MALAISE MALARIA MALEFIC MALICES MALIGNS MALLARD
MALLEES MALLOWS MALTEDS MALTIER MALTING MALTOSE MALWARE MAMBOED MAMMALS MAMMARY MAMMIES MAMMOTH
MANACLE MANAKIN MANANAS MANATEE MANDALA MANDATE MANDREL MANGERS MANGIER MANGLED MANGLER MANGLES
MANGOES MANGOLD MANHOLE MANHOOD MANHUNT MANIACS MANIKIN MANILAS MANILLA MANILLE MANIOCS MANIPLE
MANKIND MANLIER MANLIKE MANNISH MANNOSE MANSARD MANTELS MANTIDS MANTLED MANTLES MANTOES MANTRAP
MANTRAS MANUALS MANUMIT MANURED MANURER MANURES MAPPERS MAPPING MARABOU MARACAS MARAUDS MARBLED
MARBLER MARCHER MARIMBA MARINAS MARINER MARINES MARITAL MARKKAA MARKUPS MARLING MARLINS MARMOTS
MAROONS MARQUEE MARQUES MARQUIS MARRING MARROWS MARSHAL MARSHES MARTENS MARTIAL MARTIAN MARTING
MARTINI MARTINS MARTYRS MASCARA MASCOTS MASHERS MASHUPS MASJIDS MASKERS MASKING MASONED MASONIC
MASONRY MASQUER MASQUES MASSAGE MASSEUR MASSIFS MASSING MASTERY MASTICS MASTIFF MASTING MASTOID
MATADOR MATCHED MATCHER MATINEE MATINGS MATRONS MATSURI MATTING MATTOCK MATURED MATURER MATURES
MATZOHS MATZOTH MAUDLIN MAULERS MAULING MAUNDER MAWKISH MAXILLA MAXIMAL MAXIMUM MAXWELL MAYDAYS
MAYHEMS MAYORAL MAYPOLE MAZIEST MAZURKA MEALIER MEALIES MEANDER MEANEST MEANIES MEASLES MEATAXE
MEATIER MEBIBIT MEDDLED MEDDLER MEDDLES MEDIALS MEDIANS MEDIATE MEDICOS MEDIUMS MEDLEYS MEDULLA
MEDUSAE MEDUSAS MEEKEST MEERKAT MEGABIT MEGATON MEGOHMS MEIOSES MEIOSIS MEIOTIC MELANGE MELANIN
MELDING MELLOWS MELODIC MEMENTO MEMETIC MEMOIRS MENACED MENAGES MENDERS MENFOLK MENIALS MENISCI
MENORAH MENTHOL MENTORS MEOWING MERCERS MERCIES MERCURY MERGERS MERINOS MERITED MERMAID MERRIER
MERRILY MESCALS MESHING MESSIAH MESSIER MESSILY MESSING MESTIZO METALED METERED METHANE METHYLS
METIERS METISES METRICS METTLED METTLES MEWLING MIASMAL MIASMAS MICKEYS MICROBE MICRONS MIDDAYS
MIDDENS MIDDIES MIDDLED MIDDLER MIDDLES MIDLAND MIDLIFE MIDLINE MIDMOST MIDPAIN MIDRIBS
MIDRIFF MIDSHIP MIDSIZE MIDSPAN MIDTERM MIDTOWN MIDWAYS MIDWEEK MIDWIFE MIDYEAR MIFFING MIGRANT
MIGRATE MIKADOS MILDEWS MILDEWY MILFOIL MILIEUS MILIEUX MILITIA MILKERS MILKIER MILKING MILKMAN
MILKMEN MILKSOP MILLAGE MILLERS MILLETS MILLING MILREIS MILTERS MILTING MIMESIS MIMETIC MIMICRY
MIMOSAS MINARET MINCERS MINCING MINDERS MINDFUL MINDSET MINIBAR MINIBUS MINICAB MINICAM MINICAR
MINIMAL MINIMAX MINIMUM MININGS MINIONS MINIVAN MINIVER MINNOWS MINORED MINSTER MINTAGE MINTERS
MINTIER MINTING MINUEND MINUETS MINUSES MINUTED MINUTER MINUTIA MIRAGED MIRAGES MIRIEST MISCALL
MISCAST MISCODE MISCUED MISCUES MISDEAL MISDEED MISDIAL MISDOES MISDONE MISERLY MISFILE MISFIRE
MISFITS MISHAPS MISHEAR MISHITS MISLAID MISLAYS MISLEAD MISNAME MISPLAY MISREAD MISRULE MISSALS
MISSILE MISSION MISSIVE MISSTEP MISTERS MISTIER MISTILY MISTIME MISTING MISTOOK MISTRAL MISTYPE
MISUSED MISUSER MISUSES MITERED MITOGEN MITOSES MITOSIS MITOTIC MITRING MIXABLE MIZZENS MOANERS
MOATING MOBBING MOBCAPS MOBILES MOBILIS MOBSTER MOCKERS MOCKERY MOCKING MODALLY MODDERS MODDING
MODELED MODELER MODERNS MODESTY MODICUM MODULAR MODULES MODULUS MOGGIES MOHAIRS MOILING MOISTEN
MOISTER MOISTLY MOLDERS MOLDIER MOLDING MOLLIES MOLLIFY MOLLUSC MOLLUSK MOLTERS MOLTING
MOMENTA MOMMIES MONADIC MONARCH MONEYED MONGERS MONGREL MONIKER MONISMS MONISTS MONITOR
MONKERY MONKISH MONOCLE MONOCOT MONODIC MONOECY MONOMER MONSOON MONTAGE MONTHLY MOOCHED MOOCHER
MOOCHES MOODIER MOODILY MOONING MOONLIT MOONSET MOORHEN MOORING MOOTING MOPIEST MOPPETS MORAINE
MORALES MORALLY MORDANT MOREISH MORGUES MOROCCO MORONIC MORPHED MORPHIA MORROWS MORSELS MORTALS
MORTARS MORTEMS MORTICE MORTIFY MORTISE MOSAICS MOSEYED MOSHING MOSQUES MOSSIER MOSSIES MOSSING
MOTILES MOTIVED MOTIVES MOTLEYS MOTLIER MOTORED MOTTLED MOTTLER MOTTLES MOTTOES MOULDED MOULDER
MOULTED MOULTER MOUNDED MOUNTER MOURNED MOURNER MOUSERS MOUSIER MOUSING MOUSSED MOUSSES MOUTHED
MOUTHER MOVABLE MOVABLY MOVINGS MOZZIES MUCKIER MUCKING MUCOSAE MUCOSAL MUCOSES MUCUSES MUDBANK
MUDDIED MUDDIER MUDDIES MUDDILY MUDDLER MUDFLAP MUDFLAT MUDPACK MUDROOM MUEZZIN MUFFING MUFFINS
MUFFLED MUFFLER MUFFLES MUGFULS MUGGERS MUGGIER MUGGING MUGGINS MUGGLES MUGSHOT MUGWUMP MUKLUKS
MULCHED MULCHES MULCTED MULGARA MULLAHS MULLEIN MULLETS MULLING MULLION MUMBLED MUMBLER MUMBLES
MUMMERS MUMMERY MUMMIFY MUMMING MUNCHED MUNCHER MUNCHES MUNDANE MUNGERS MUNGING MURKEST MURKIER
MURKILY MURMURS MURRAIN MUSCATS MUSCLED MUSETTE MUSHERS MUSHIER MUSHING MUSINGS MUSKEGS MUSKETS
MUSKIER MUSKIES MUSKRAT MUSLINS MUSSELS MUSSIER MUSSING MUSTANG MUSTERS MUSTIER MUSTILY MUTABLE
MUTABLY MUTAGEN MUTANTS MUTATED MUTATES MUTATOR MUTEDLY MUTTONS MUTUALS MUUMUUS MUZZILY MUZZLED
MUZZLER MUZZLES MYALGIA MYALGIC MYOPIAS MYOPICS MYRIADS MYRTLES MYSTICS MYSTIFY MYXOMAS NABBING
NACELLE NAFFEST NAGGERS NAGWARE NAIVELY NAIVEST NAIVETE NAIVETY NAKEDLY NANDINA NANNIED NANNIES
NANOBOT NAPALMS NAPHTHA NAPLESS NAPPERS NAPPIER NAPPIES NARKIER NARRATE NARROWS NARWHAL NASALLY
NASCENT NASTIER NASTIES NASTILY NATIVES NATTERS NATTIER NATTILY NATURED NAUGHTS NAUGHTY NAUSEAS
NAVALLY NAVVIES NEATENS NEBULAE NEBULAR NEBULAS NECKING NECKLET NECKTIE NECROSE NECTARY NEEDFUL
NEEDIER NEEDLED NEEDLER NEGATED NEGATES NEGATOR NEGLECT NEIGHED NELSONS NEMATIC NEMESES NEMESIS
NEOCONS NEONATE NEPHRON NERDIER NERDISH NERVIER NERVING NERVURE NESTLER NETBALL NETBOOK NETIZEN
NETTERS NETTING NETTLED NETWORK NEUROMA NEURONE NEURONS NEUTERS NEUTRON NEWBIES NEWBORN NEWLINE
NEWNESS NEWSBOY NEWSIER NEWSIES NEWSMAN NEWSMEN NEWTONS NEXUSES NIACINS NIBBING NIBBLED NIBBLER
NIBBLES NICHING NICKERS NICKING NICKLES NIFTIER NIFTIES NIFTILY NIGGLED NIGGLER NIGGLES NIGHEST
NIGHTER NIGHTIE NIGHTLY NILLING NIMBLER NIMRODS NINEPIN NINNIES NIOBIUM NIPPERS NIPPIER NIPPLES
NIRVANA NITINOL NITPICK NITRATE NITRIDE NITRIFY NITRITE NITROUS NITWITS NOBBIER NOBBLED NOBBLER
NOBBLES NOBLEST NOCKING NODALLY NODDLED NODDLES NODULAR NODULES NOGGINS NOIRISH NOISIER NOISILY
NOISING NOISOME NOMADIC NOMINAL NOMINEE NONACID NONAGES NONAGON NONCOMS NONFOOD NONPLUS NONSKID
NONSLIP NONSTOP NONSUCH NONSUIT NONUSER NONZERO NOODLED NOONDAY NOONGAR NOOSING NORMALS NORMING
NORTHER NOSEBAG NOSEGAY NOSHERS NOSHERY NOSHING NOSIEST NOSTRIL NOSTRUM NOTABLE NOTABLY NOTATED
NOTATES NOTCHED NOTCHES NOTELET NOTEPAD NOTIONS NOTWORK NOUGATS NOUGHTS NOURISH NOUVEAU NOVELLA
NOVELLY NOVELTY NOVENAE NOVENAS NOWHERE NOXIOUS NOZZLES NUANCED NUANCES NUBBIER NUBBINS NUCLEAR
NUCLEIC NUCLEON NUCLEUS NUCLIDE NUDGING NUDISMS NUDISTS NUGGETS NULLIFY NULLITY NUMBATS NUMBEST
NUMBING NUMERAL NUMERIC NUNCIOS NUNNERY NUPTIAL NURSERS NURSERY NURSING NURTURE NUTATED NUTATES
NUTCASE NUTMEAT NUTMEGS NUTPICK NUTRIAS NUTTERS NUTTIER NUTTING NUZZLED NUZZLER NUZZLES NYBBLES
NYMPHAL OAKWOOD OARLOCK OARSMAN OARSMEN OATCAKE OBELISK OBESITY OBLATES OBLIGED
OBLIGER OBLIGES OBLIQUE OBLONGS OBLOQUY OBOISTS OBSCENE OBSCURE OBSEQUY OBTRUDE OBTUSER OBTUSUS
OBVERSE OBVIATE OCARINA OCCLUDE OCCULTS OCEANIC OCELOTS OCTAGON OCTANES OCTAVES OCTAVOS OCTOPOD
OCTOPUS OCULARS OCULIST ODDBALL ODDMENT ODDNESS ODOROUS ODOURED ODYSSEY OEDEMAS OEDIPAL OESTRUS
OEUVRES OFFBEAT OFFCUTS OFFENCE OFFENSE OFFERER OFFHAND OFFICER OFFICIO OFFINGS OFFLINE OFFLOAD
OFFSETS OFFSIDE OFTENER OGREISH OILBIRD OILCANS OILIEST OILSEED OILSKIN OINKING OKAYING OLDNESS
OLDSTER OLIVINE OMELETS OMENING OMICRON OMINOUS OMITTED OMNIBUS ONBOARD ONEFOLD ONENESS
ONEROUS ONESELF ONESIES ONETIME ONGOING ONSHORE ONSTAGE ONWARDS OOLITIC OOZIEST OPACIFY OPACITY
OPAQUED OPAQUER OPAQUES OPCODES OPENERS OPENEST OPERADI OPERAND OPERANT OPIATED OPIATES OPINING
OPIOIDS OPOSSUM OPPOSED OPPOSER OPPOSES OPPRESS OPTICAL OPTIMAL OPTIMUM OPTIONS OPULENT ORACLES
ORANGEY ORATING ORATION ORATORS ORATORY ORBITAL ORBITED ORBITER ORDAINS ORDERER ORDERLY ORDINAL
ORDURES OREBODY OREGANO ORGANDY ORGANIC ORGANZA ORIENTS ORIFICE ORIGAMI ORIGINS ORIOLES
ORISONS ORMOLUS OROGENS OROGENY OROTUND ORPHISM ORRISES OSMOSES OSMOSIS OSMOTIC OSPREYS OSSEOUS
OSTLERS OTTOMAN OURSELF OUSTERS OUSTING OUTAGES OUTANGS OUTBACK OUTBIDS OUTBRED OUTCAST OUTCOME
OUTCROP OUTDOES OUTDONE OUTDRAW OUTDREW OUTFACE OUTFALL OUTFLOW OUTGOES OUTGREW OUTGRIP OUTGROW
OUTGUNS OUTHITS OUTINGS OUTLAID OUTLAND OUTLAST OUTLAYS OUTLIER OUTLIVE OUTLOOK OUTPACE OUTPLAY
OUTPOST OUTPUTS OUTRACE OUTRAGE OUTRANK OUTRUNS OUTSAIL OUTSELL OUTSETS OUTSHOT OUTSIZE OUTSOLD
OUTSOLE OUTSTAY OUTTAKE OUTVOTE OUTWARD OUTWEAR OUTWITH OUTWITS OUTWORE OUTWORK OUTWORN OVARIAN
OVARIES OVATION OVERACT OVERAGE OVERALL OVERARM OVERATE OVERAWE OVERBID OVERBUY OVERDID OVERDUB
OVERDUE OVEREAT OVERFED OVERFLY OVERHIT OVERJOY OVERLAP OVERLAY OVERLIE OVERMAN OVERPAY OVERRAN
OVERRUN OVERSAW OVERSEA OVERSEE OVERTAX OVERTLY OVERUSE OVIDUCT OVIFORM OVULATE OXALATE OXBLOOD
OXCARTS OXFORDS OXIDANT OXIDASE OXIDISE OXIDIZE OXISOLS OXTAILS OXYMORA PABULUM PACEMAN PACIEST
PACIFIC PACKERS PADDIES PADDLED PADDLER PADDLES PADDOCK PADLOCK PAELLAS PAGEANT PAGEBOY PAGEFUL
PAGODAS PAILFUL PAINING PAISLEY PAJAMAS PALADIN PALATAL PALATES PALAVER PALAZZI PALAZZO PALETTE
PALFREY PALINGS PALLETS PALLING PALLORS PALMATE PALMIER PALMING PALMIST PALMTOP PALPATE PALSIED
PALSIES PALUDAL PAMPERS PANACEA PANACHE PANAMAS PANDERS PANELED PANICKY PANNIER PANNING PANOPLY
PANSIES PANTIES PANTILE PANTOUM PAPALLY PAPAYAS PAPERED PAPERER PAPILLA PAPOOSE PAPPIES
PAPPOSE PAPRIKA PAPULAE PAPULAR PAPULES PAPYRUS PARABLE PARADER PARADOX PARAGON PARAPET PARAPOD
PARASOL PARBOIL PARCHED PARCHES PARDNER PARESES PARESIS PARFAIT PARIAHS PARINGS PARKERS PARKIER
PARKWAY PARLAYS PARLEYS PARLORS PARLOUR PARLOUS PAROLED PAROLEE PAROLES PARQUET PARRIED PARRIES
PARRING PARSECS PARSERS PARSING PARSNIP PARSONS PARTAKE PARTERS PARTIAL PARTIED PARTIER PARTITE
PARTOOK PARTWAY PARVENU PASCALS PASCHAL PASSELS PASSERS PASSION PASSKEY PASTERN PASTIER PASTING
PATBALL PATCHED PATCHER PATCHES PATELLA PATENCY PATENTS PATHWAY PATINAE PATINAS PATRIOT PATRONS
PATROON PATSIES PATTENS PATTERS PATTIES PAUCITY PAUNCHY PAUPERS PAVINGS PAVLOVA PAWNING PAWPAWS
PAYABLE PAYBACK PAYDAYS PAYLOAD PAYOFFS PAYOUTS PAYROLL PAYSLIP PAYWALL PAYWARE PEACHED PEACOCK
PEAFOWL PEAHENS PEAKING PEALING PEARLED PEARLER PEATIER PEBBLED PEBIBIT PECCARY PECKING
PECKISH PECTINS PEDALED PEDALOS PEDANTS PEDDLED PEDDLER PEDDLES PEDICAB PEDICEL PEDICLE PEDLARS
PEEKING PEELERS PEENING PEEPERS PEERAGE PEERESS PEEVERS PEEVING PEEVISH PEEWEES PEEWITS PEGGIES
PELAGIC PELICAN PELMETS PELOTON PELVICS PENALLY PENANCE PENATES PENDANT PENDENT PENDING
PENNANT PENNONS PENTIUM PENUCHE PEONAGE PEONIES PEOPLED PEPPERY PEPPIER PEPPING PEPSINS PEPTICS
PEPTIDE PERCALE PERCENT PERCEPT PERCHED PERCHES PERCUSS PERFIDY PERFUME PERGOLA PERIDIA PERIDOT
PERIGEE PERILED PERINEA PERIWIG PERJURE PERJURY PERKIER PERKILY PERKING PERLITE PERMING PERMUTE
PERPLEX PERSIST PERSONA PERSPEX PERTAIN PERTEST PERTURB PERUKES PERUSAL PERUSED PERUSER PERUSES
PERVADE PESETAS PESKIER PESKILY PESSARY PESTLED PESTLES PETALED PETARDS PETASUS PETCOCK
PETERED PETIOLE PETITES PETRELS PETRIFY PETTERS PETTIER PETTIES PETTILY PETTISH PETUNIA PEWTERS
PEYOTES PFENNIG PHAETON PHALANX PHANTOM PHARAOH PHARMAS PHARYNX PHASERS PHASORS
PHENOLS PHENOMS PHILTER PHILTRE PHISHED PHISHER PHLEGMS PHLOEMS PHOBIAS PHOBICS PHOEBES PHOENIX
PHONEME PHONICS PHONIED PHONIER PHONIES PHOOEYS PHOTOED PHOTONS PHRASAL PHRASED PHRENIC PHYSICS
PHYSIOS PIANISM PIANIST PIANOLA PIASTER PIASTRE PIAZZAS PIBROCH PICADOR PICANTE PICAROS PICCOLO
PICKAXE PICKERS PICKETS PICKIER PICKLED PICKOFF PICKUPS PIDDLED PIDDLES PIDGINS PIEBALD PIECING
PIERCED PIERCER PIERCES PIETIES PIFFLED PIFFLES PIGGERY PIGGIER PIGGIES PIGGING PIGGISH PIGMENT
PIGNUTS PIGPENS PIGSKIN PIKELET PIKEMAN PIKEMEN PILAFFS PILEUPS PILFERS PILGRIM PILINGS PILLAGE
PILLBOX PILLING PILLION PILLOCK PILLORY PILOTED PIMENTO PIMPLED PIMPLES PINATAS PINBALL
PINCERS PINCHER PINGING PINHEAD PINHOLE PINIEST PINIONS PINKEST PINKEYE PINKIES PINKING PINKISH
PINNACE PINNATE PINNIES PINTAIL PINTUCK PINYONS PIOUSLY PIPETTE PIPPING PIPPINS PIQUANT PIQUING
PIRAGUA PIRANHA PIRATED PIROGUE PISMIRE PISTILS PISTOLE PITAPAT PITCHED PITEOUS PITFALL
PITHEAD PITHIER PITHILY PITHING PITIERS PITIFUL PITPANS PITTING PITYING PIVOTAL PIVOTED PIXMAPS
PIZZAZZ PLACARD PLACATE PLACEBO PLACERS PLACKET PLAGUED PLAGUER PLAGUES PLAIDED PLAINED PLAINLY
PLAINTS PLAITED PLAITER PLANERS PLANING PLANKED PLANTAR PLANULA PLAQUES PLASHED PLASHES PLASMAS
PLASMID PLATEAU PLATENS PLATERS PLATOON PLATTED PLAUDIT PLAYACT PLAYBOY PLAYFUL PLAYOFF PLAYPEN
PLEADER PLEASER PLEATED PLEATER PLECTRA PLEDGEE PLEDGER PLENARY PLENISH PLENUMS PLESSOR PLEURAE
PLEURAL PLIABLE PLIANCY PLIGHTS PLINTHS PLODDED PLODDER PLONKED PLONKER PLOPPED PLOSIVE PLOTTER
PLOUGHS PLOVERS PLOWING PLOWMAN PLOWMEN PLUCKED PLUCKER PLUGGER PLUGINS PLUMAGE PLUMBED PLUMERY
PLUMIER PLUMING PLUMMER PLUMMET PLUMOSE PLUMPED PLUMPER PLUMPLY PLUNDER PLUNGER PLUNKED PLUNKER
PLURALS PLUSHER PLUSHES PLUSHLY PLUTONS PLUVIAL PLYWOOD POACHER POCHARD POCKING PODCAST PODDING
PODGIER PODIUMS POESIES POETESS POETICS POGROMS POKIEST POLEAXE POLECAT POLEMIC POLENTA POLICED
POLITER POLITIC POLKAED POLLACK POLLARD POLLENS POLLING POLLUTE POLYGON POLYMER POMADED POMADES
POMMELS POMPANO POMPOMS POMPOUS PONCHOS PONDING PONGEES PONGING PONIARD PONTAGE
PONTIFF PONTOON PONYING POOCHED POOCHES POOHING POOLING POOPING POORBOY POPCORN POPGUNS POPLARS
POPLINS POPOVER POPPERS POPPETS POPPIES POPSOCK POPSTER PORCINE PORGIES PORKERS PORKIER PORKIES
PORTAGE PORTEND PORTENT PORTICO PORTING PORTION PORTRAY POSEURS POSHEST POSIEST POSITED
POSSESS POSSUMS POSTALS POSTBAG POSTBOX POSTDOC POSTFIX POSTIES POSTURE POSTWAR POTABLE POTENCY
POTENTS POTFULS POTHEAD POTHERB POTHERS POTHOLE POTHOOK POTIONS POTLUCK POTOROO POTPIES POTSHOT
POTTAGE POTTERY POTTIER POTTIES POTTING POTTLES POUCHED POUCHES POUFFES POULTRY POUNAMU POUNDER
POURRIS POUTERS POUTING POWDERY POWWOWS PRAETOR PRAIRIE PRAISER PRALINE PRANCER PRANGED PRATERS
PRATING PRATTLE PRAWNED PRAWNER PREACHY PRECAST PRECEDE PRECEPT PRECESS PRECISE PRECODE PRECOOK
PREDATE PREDAWN PREEMIE PREEMPT PREENED PREENER PREFABS PREFACE PREFECT PREFORM PREGAME PREHEAT
PRELACY PRELATE PRELIMS PRELOAD PRELUDE PREMEDS PREMIER PREMISE PREMISS PREMIUM PRENUPS PREPACK
PREPAID PREPAYS PREPEND PREPLAN PREPOSE PREPPED PREQUEL PRESAGE PRESETS PRESIDE PRESORT
PRESSER PRESSIE PRESTOS PRESUME PRETEEN PRETERM PRETEST PRETEXT PRETZEL PREVAIL PREYING PREZZIE
PRICERS PRICIER PRICKED PRICKER PRICKLE PRICKLY PRIDING PRIMACY PRIMARY PRIMATE PRIMERS
PRIMING PRIMMER PRIMPED PRIMULA PRIORLY PRISERS PRISING PRITHEE PRIVACY PRIVETS PRIVIER PRIVIES
PRIVILY PRIZING PROBATE PROBITY PROCEED PROCESS PROCTOR PROCURE PRODDED PRODIGY PROFANE PROFESS
PROFFER PROFILE PROFITS PROFUSE PROGENY PROGRAM PROJECT PROLATE PROLINE PROLONG PROMOTE PROMPTS
PRONATE PRONELY PRONGED PRONOUN PROOFED PROOFER PROPANE PROPELS PROPHET PROPOSE PROPPED PRORATE
PROSAIC PROSIER PROSODY PROSOMA PROSOME PROSPER PROTEAN PROTEAS PROTEGE PROTIST PROTONS PROUDER
PROUDLY PROVENE PROVERB PROVISO PROVOKE PROVOST PROWESS PROWLED PROWLER PROXIED PROXIES PRUDENT
PRUDERY PRUDISH PRUNERS PRUSSIC PSALTER PSEUDOS PSIONIC PSYCHED PSYCHES PSYCHIC PSYCHOS PTYALIN
PUBBING PUBERTY PUBLICS PUBLISH PUCKERS PUCKERY PUCKISH PUDDLED PUDDLER PUDGIER PUEBLOS
PUERILE PUFFERS PUFFERY PUFFIER PUFFING PUFFINS PUGGIER PUGGING PULLERS PULLETS PULLEYS PULLOUT
PULPIER PULPING PULPITS PULSARS PULSATE PULSING PUMICED PUMICES PUMMELS PUMPERS PUMPKIN PUNCHED
PUNCHER PUNCHES PUNCTUM PUNDITS PUNGENT PUNIEST PUNKEST PUNKIER PUNKIES PUNNETS PUNNING PUNSTER
PUNTERS PUNTING PUPATED PUPATES PUPPING PURDAHS PURGERS PURGING PURINES PURISMS PURISTS PURITAN
PURLIEU PURLING PURLOIN PURPLED PURPLER PURPLES PURPORT PURPOSE PURRING PURSERS PURSING PURSUED
PURSUER PURSUES PURSUIT PURVEYS PURVIEW PUSHERS PUSHFUL PUSHIER PUSHILY PUSHPIN PUSHPIT PUSHROD
PUSSIER PUSSIES PUSTULE PUTAMEN PUTOUTS PUTREFY PUTTEES PUTTERS PUTTIED PUTTIES PUZZLER PYAEMIA
PYAEMIC PYGMIES PYJAMAS PYLORIC PYLORUS PYRAMID PYREXIA PYRITES PYROSIS PYRRHIC PYRUVIC PYTHONS
PYXIDES PYXIDIA QUACKED QUADRAT QUADRIC QUAFFED QUAFFER QUAHOGS QUAILED QUAKIER QUAKING QUALIFY
QUALITY QUANGOS QUANTUM QUARREL QUARTET QUARTIC QUARTOS QUASARS QUASHED QUASHES QUAVERS QUAVERY
QUEENED QUEENLY QUEERED QUEERER QUEERLY QUELLED QUELLER QUERIED QUERIER QUERIES QUESTED QUESTER
QUEUERS QUEUING QUIBBLE QUICHES QUICKEN QUICKER QUIESCE QUIETED QUIETEN QUIETLY QUIETUS
QUILLED QUILTED QUILTER QUINARY QUINCES QUININE QUINTET QUINTIC QUIPPED QUIPPER QUIRKED QUIRTED
QUITTED QUITTER QUIVERS QUIVERY QUIZZED QUIZZER QUIZZES QUOINED QUOITED QUONDAM QUORATE QUORUMS
QWERTYS RABBETS RABBLES RABIDLY RACCOON RACEMES RACEWAY RACIEST RACINGS RACISMS RACISTS RACKETY
RACKING RACQUET RADDLED RADIALS RADIANS RADIANT RADIATE RADICAL RADICES RADIOED RADULAE RADULAR
RAFFISH RAFFLED RAFFLES RAFTING RAGBAGS RAGGEDY RAGGING RAGLANS RAGOUTS RAGTAGS RAGTIME RAGWEED
RAGWORM RAGWORT RAILAGE RAILBED RAILBUS RAILCAR RAILING RAILMAN RAILMEN RAIMENT RAINIER RAISERS
RALLIED RALLIES RAMBLER RAMEKIN RAMJETS RAMPAGE RAMPANT RAMPART RAMPING RAMRODS RANCHED RANCHER
RANCHES RANCOUR RANDOMS RANGIER RANKERS RANKEST RANKISH RANKISM RANKLED RANKLES RANSACK
RANTERS RAPIDER RAPIDLY RAPIERS RAPINES RAPPELS RAPPERS RAPPORT RAPTORS RAPTURE RAREBIT RASHERS
RASHEST RASPIER RASPING RASTERS RATBAGS RATCHET RATLIKE RATLINE RATTAIL RATTANS RATTERS RATTIER
RATTING RATTLER RATTRAP RAUCOUS RAVAGED RAVAGER RAVAGES RAVELED RAVENED RAVINED RAVINGS
RAVIOLI RAWHIDE RAWNESS RAZZING REACTOR READAPT READDED READIED READIER READIES READMIT READOPT
READOUT REAGENT REALEST REALIGN REALISM REALIST REALIZE REAMERS REAMING REAPERS REAPPLY REARERS
REARMED REBATED REBATES REBINDS REBIRTH REBOILS REBOOKS REBOOTS REBOUND REBRAND REBUFFS REBUILD
REBUILT REBUKED REBUKER REBUKES REBUSES RECANTS RECASTS RECEDED RECEDES RECENCY RECHECK RECITAL
RECITED RECITER RECITES RECKONS RECLAIM RECLINE RECLUSE RECODED RECODES RECOILS RECOLOR RECOOKS
RECOUNT RECOUPS RECROSS RECRUIT RECTIFY RECTORS RECTORY RECYCLE REDACTS REDBACK REDBIRD
REDCAPS REDCOAT REDDENS REDDEST REDDISH REDEEMS REDFISH REDHEAD REDIALS REDNESS REDOING
REDOUBT REDOUND REDRAFT REDRAWN REDRAWS REDRESS REDRILL REDUCER REDWING REDWOOD REEDIER REEDING
REEDITS REEFERS REEFING REEKING REELECT REELERS REENACT REENTER REENTRY REEQUIP REEVING REFACED
REFACES REFEREE REFFING REFILED REFILES REFILMS REFINER REFIRED REFIRES REFLATE REFLOAT REFOCUS
REFOLDS REFORGE REFRACT REFRAIN REFRAME REFRESH REFRIED REFRIES REFROZE REFUELS REFUGEE REFUGES
REFUSAL REFUSER REFUTED REFUTER REFUTES REGALED REGALES REGALIA REGALLY REGATTA REGAUGE REGENCY
REGENTS REGEXPS REGGAES REGIMEN REGIMES REGNANT REGRADE REGRESS REGRIND REGROUP REGROWN REGROWS
REHANGS REHEARD REHEARS REHEATS REHIRED REHIRES REHOUSE REIGNED REINING REISSUE REJOICE REJOINS
REJUDGE RELABEL RELAPSE RELATER RELATOR RELAXER RELAYED RELEARN RELENTS RELIANT RELIGHT RELINED
RELINES RELISTS RELIVED RELIVES RELLENO RELOADS RELOCKS REMAKES REMANDS REMARRY REMATCH REMELTS
REMIXED REMIXES REMNANT REMODEL REMOLDS REMORSE REMOTER REMOTES REMOULD REMOUNT REMOVAL REMOVER
RENDERS RENDING RENEGED RENEGER RENEGES RENEGUE RENEWAL RENEWED RENTERS REOCCUR REOPENS REORDER
REORGED REPACKS REPAINT REPAPER REPASTS REPAVED REPAVES REPENTS REPINED REPINES REPLANT REPLAYS
REPLETE REPLICA REPLIER REPOSED REPOSES REPOSTS REPRESS REPRICE REPRINT REPRISE REPROOF REPROVE
REPTOID REPULSE REPUTED REPUTES REQUIEM REQUITE REREADS REROUTE RESALES RESCALE RESCANS RESCIND
RESCUER RESEALS RESEATS RESEEDS RESELLS RESENDS RESEWED RESHAPE RESHIPS RESIDED RESIDES RESIDUA
RESIDUE RESIFTS RESINED RESIZED RESIZES RESOLED RESOLES RESORBS RESOUND RESOWED RESPELL RESPIRE
RESPITE RESPOND RESPRAY RESTAFF RESTATE RESTIVE RESTOCK RESTUDY RESTYLE RESUMED RESUMES RESURGE
RETAILS RETAKEN RETAKES RETCHED RETCHES RETEACH RETELLS RETESTS RETHINK RETICLE RETINAL RETINAS
RETINOL RETINUE RETIRAL RETIREE RETIRER RETITLE RETOOLS RETORTS RETOUCH RETRACE RETRACT RETRAIN
RETREAD RETRIAL RETRIED RETRIES RETRUDE RETSINA RETUNED RETUNES RETYING RETYPED RETYPES REUNIFY
REUNION REUNITE REUSING REVALUE REVAMPS REVELED REVELER REVELRY REVENGE REVENUE REVERBS REVERED
REVERES REVERIE REVERTS REVILED REVILER REVILES REVISER REVISIT REVIVAL REVIVED REVIVER REVIVES
REVOKED REVOKER REVOKES REVOLTS REVOLVE REVVING REWARMS REWEAVE REWEIGH REWINDS REWIRED REWIRES
REWORDS REWORKS REWOUND REWOVEN REWRAPS REWRITE REWROTE REZONED REZONES RHENIUM RHETORS RHIZOME
RHODIUM RHOMBIC RHOMBUS RHUBARB RHYMERS RHYMING RHYTHMS RIBBERS RIBBING RIBCAGE RICHEST RICKETS
RICKETY RICKING RICOTTA RIDABLE RIDDLED RIDGIER RIDGING RIFFAGE RIFFING RIFFLED RIFFLES RIFLERS
RIFTING RIGGERS RIGHTED RIGHTEN RIGHTER RIGHTLY RIGIDLY RIGOURS RIMLESS RIMMING RINGERS RINGGIT
RINGLET RIOTERS RIOTING RIOTOUS RIPCORD RIPOFFS RIPOSTE RIPPERS RIPPLET RIPSAWS RIPSTOP RIPTIDE
RISIBLE RISINGS RISKIER RISKILY RISOTTO RISSOLE RITUALS RITZIER RIVALED RIVALRY RIVETED RIVETER
RIVIERA RIVULET ROACHED ROACHES ROADBED ROADIES ROADMAP ROADWAY ROAMERS ROARERS ROASTER ROBBERS
ROBBERY ROBOTIC ROCKERY ROCKIER ROEBUCK ROGUERY ROGUISH ROILING ROISTER ROLLICK ROLLMOP
ROMAINE ROMANCE ROMPERS ROMPING RONDELS ROOFERS ROOFING ROOIBOS ROOKERY ROOKIES ROOKING
ROOMERS ROOMFUL ROOMIER ROOMING ROOSTED ROOTERS ROOTKIT ROOTLET ROPIEST RORQUAL ROSACEA ROSEATE
ROSEBAY ROSEBUD ROSETTE ROSIEST ROSINED ROSTERS ROSTRUM ROTATOR ROTIFER ROTTERS ROTUNDA ROUBLES
ROUGHED ROUGHEN ROUGHER ROUGING ROUNDED ROUNDEL ROUNDER ROUNDLY ROUNDUP ROUSERS ROUSING ROUSTED
ROUTERS ROUTING ROWBOAT ROWDIER ROWDIES ROWDILY ROWELED ROWLOCK ROYALLY ROYALTY RUBATOS RUBBERS
RUBBERY RUBBISH RUBDOWN RUBELLA RUBIEST RUBRICS RUCHING RUCKING RUCKMAN RUCTION RUDDERS RUDDIER
RUFFIAN RUFFING RUFFLED RUFFLES RUGRATS RUINOUS RULINGS RUMBAED RUMBLED RUMBLES RUMMAGE RUMMEST
RUMMIER RUMMIES RUMORED RUMPLED RUMPLES RUNAWAY RUNDOWN RUNLETS RUNNELS RUNNIER RUNOFFS RUNTIER
RUNTIME RUNWAYS RUPIAHS RUPTURE RURALLY RUSHERS RUSHIER RUSSETS RUSTICS RUSTIER RUSTLER RUSTRES
RUTTIER RUTTING SACHEMS SACKFUL SACKING SADDLED SADDLER SADISMS SADISTS SADNESS SAFARIS SAFFRON
SAGGIER SAGUARO SAINTED SAINTLY SALAAMS SALABLE SALAMIS SALIENT SALINES SALLIED SALLIES SALOONS
SALSIFY SALTBOX SALTERS SALTEST SALTIER SALTINE SALTING SALTISH SALUKIS SALUTER SALVAGE SALVERS
SALVING SALVOES SAMBAED SAMOSAS SAMOVAR SAMPANS SAMPLED SAMPLER SAMURAI SANCTUM SANDBAG SANDBAR
SANDBOX SANDERS SANDFLY SANDHOG SANDIER SANDING SANDLOT SANDMAN SANDMEN SANGRIA SAPIENS SAPIENT
SAPLESS SAPLING SAPPERS SAPPIER SAPPING SAPWOOD SARCASM SARCOID SARCOMA SARKIER SARNIES SARONGS
SASHAYS SASSIER SASSILY SASSING SATANIC SATCHEL SATIATE SATIETY SATIRES SATIRIC SATISFY SATRAPS
SATRAPY SATSUMA SATYRIC SAUCIER SAUCILY SAUCING SAUNAED SAUNTER SAURIAN SAUTEED SAVABLE SAVAGED
SAVAGER SAVAGES SAVANNA SAVANTS SAVELOY SAVINGS SAVIORS SAVIOUR SAVORED SAVOURS SAVOURY SAVVIED
SAVVIER SAVVIES SAWBUCK SAWDUST SAWFISH SAWLIKE SAWLOGS SAWMILL SAWYERS SAXHORN SAYINGS SCABBED
SCABIES SCAGGED SCALARS SCALDED SCALDER SCALENE SCALERS SCALIER SCALLOP SCALPED SCALPEL SCALPER
SCAMMED SCAMMER SCAMPER SCANDAL SCANNER SCANTED SCANTER SCANTLY SCAPULA SCARABS SCARCER SCARFED
SCARIER SCARIFY SCARILY SCARPED SCARPER SCARRED SCARVES SCATHED SCATTED SCENERY SCENTED SCEPTER
SCEPTIC SCEPTRE SCHEMAS SCHEMED SCHEMER SCHERZI SCHERZO SCHISMS SCHLEPS SCHLOCK SCHMOES
SCHMUCK SCHNOOK SCIATIC SCISSOR SCOFFED SCOFFER SCOLDER SCONCES SCOOPED SCOOPER SCOOTED SCOPING
SCORERS SCORNED SCORNER SCOTCHS SCOURER SCOURGE SCOUTER SCOWLER SCRAGGY SCRAPIE SCRAPPY SCRAWLS
SCRAWLY SCRAWNY SCREECH SCREEDS SCREWED SCREWER SCRIBAL SCRIBED SCRIBER SCRIBES SCRIMPS SCROLLS
SCROOGE SCRUBBY SCRUFFS SCRUFFY SCRUMPS SCRUMPY SCRUNCH SCRUPLE SCUBAED SCUDDED
SCUFFED SCUFFLE SCULLED SCULLER SCULPTS SCUMMED SCUPPER SCUTTLE SCYTHED SCYTHES SEABIRD
SEAFOOD SEALANT SEALERS SEAMERS SEAMIER SEAMING SEANCES SEAPORT SEARING SEAWALL SEAWARD SEAWAYS
SECANTS SECEDED SECEDER SECEDES SECLUDE SECRECY SECRETE SECTARY SECTORS SECULAR SECURED SECURER
SECURES SEDATED SEDATER SEDATES SEDGIER SEEDBED SEEDERS SEEDIER SEEDING
SEEDPOD SEEINGS SEEKERS SEEPAGE SEEPING SEETHED SEETHES SEGMENT SEGUING SEINERS SEINING SEISMAL
SEISMIC SEIZERS SEIZING SEIZURE SELFIES SELFING SELFISH SELLOFF SELLOUT SELTZER SELVAGE SEMINAL
SEMINAR SEMIPRO SEMIRAW SENATES SENATOR SENDERS SENDOFF SENIORS SENORAS SENSATE SENSORY SENSUAL
SEPTATE SEPTETS SEPTICS SEQUELA SEQUELS SEQUENT SEQUINS SEQUOIA SERAPES SERAPHS SERENER SERFDOM
SERRATE SERRIED SERRIES SERVERY SERVILE SESAMES SESSILE SESSION SESTINA SETBACK SETTEES SETTLER
SEVERED SEVERER SEXFOIL SEXISMS SEXISTS SEXTANT SEXTETS
SEXTONS SHACKED SHACKLE SHADIER SHADILY SHADOWY SHAFTED SHAKERS SHAKEUP SHAKIER
SHAKILY SHALIER SHALLOT SHAMANS SHAMBLE SHAMMED SHAMMER SHAMPOO SHANKED SHAPELY SHAPERS SHARERS
SHARIAH SHARKED SHARPED SHARPEN SHARPIE SHARPLY SHAVERS SHAWLED SHEARER SHEATHE SHEATHS SHEAVED
SHEAVES SHEBANG SHEBEEN SHEERED SHEERER SHEERLY SHEETED SHEIKHS SHEILAS SHEKELS SHELLAC SHELLED
SHELLER SHELVED SHELVER SHELVES SHERIFF SHEWING SHIATSU SHIFTER SHILLED SHIMMED SHIMMER SHINDIG
SHINERS SHINIER SHINNED SHIPMAN SHIPMEN SHIPPED SHIPPER SHIRKED SHIRKER SHIRRED SHIRTED SHIVERY
SHOALED SHOCKER SHOEBOX SHOEING SHOGUNS SHOOFLY SHOOTER SHOPMAN SHOPMEN SHOPPES SHORING SHORTED
SHORTIE SHORTLY SHOTGUN SHOTTED SHOUTER SHOWBIZ SHOWERY SHOWIER SHOWILY SHOWMAN SHOWMEN SHOWOFF
SHRIEKS SHRIFTS SHRIKES SHRILLS SHRILLY SHRIMPS SHRIVED SHRIVEL SHRIVEN SHRIVES SHROUDS SHRUBBY
SHTICKS SHUCKED SHUDDER SHUFFLE SHUNNED SHUNTED SHUNTER SHUSHED SHUSHES SHUTEYE SHUTOFF SHUTOUT
SHUTTER SHUTTLE SHYNESS SHYSTER SIBLING SICCING SICKBAY SICKBED SICKENS SICKEST SICKIES SICKING
SICKISH SICKLES SICKOUT SIDEARM SIDEBAR SIDECAR SIDEDLY SIDEMAN SIDEMEN SIDINGS SIDLING SIERRAS
SIESTAS SIEVING SIFTERS SIGHTED SIGHTER SIGHTLY SIGMOID SIGNAGE SIGNERS SIGNETS SIGNIFY SIGNORA
SIGNORE SIGNORI SIGNORS SILAGES SILANES SILENTS SILICON SILKIER SILKILY SILLIER SILLIES SILTIER
SILTING SILVERY SIMIANS SIMILES SIMMERS SIMPERS SIMPLES SIMPLEX SINGLED SINGLES SINGLET SINKERS
SINLESS SINUOUS SINUSES SIPHONS SIPPERS SIRLOIN SIROCCO SITCOMS SITTERS SITUATE
SIXFOLD SIXTHLY SIXTIES SIZABLE SIZZLED SIZZLER SIZZLES SKEETER SKELTER SKEPTIC SKETCHY SKEWING
SKIABLE SKIBOBS SKIDPAN SKIFFLE SKILFUL SKILLED SKILLET SKIMMED SKIMMER SKIMPED SKINFUL SKINNED
SKIPPER SKIRTED SKITING SKITTER SKITTLE SKIVERS SKIVING SKIWEAR SKULKED SKULKER SKUNKED SKYCAPS
SKYDIVE SKYHOOK SKYJACK SKYLARK SKYLESS SKYLINE SKYSAIL SKYWARD SLABBED SLACKED SLACKEN SLACKER
SLACKLY SLAGGED SLAKING SLALOMS SLAMMER SLANDER SLASHER SLATHER SLATING SLATTED SLAVERS
SLAVERY SLAVING SLAVISH SLAYERS SLAYING SLEAZES SLEDDED SLEDDER SLEDGED SLEEKED SLEEKER SLEEKLY
SLEEPER SLEETED SLEEVED SLEIGHT SLEUTHS SLEWING SLICERS SLICKED SLICKER SLICKLY SLIDERS SLIGHTS
SLIMIER SLIMMED SLIMMER SLINGER SLIPWAY SLITTER SLIVERS SLOBBED SLOBBER SLOGGED SLOGGER SLOPPED
SLOSHED SLOSHES SLOTTED SLOUCHY SLOUGHS SLOVENS SLOWISH SLUGGED SLUGGER SLUICED SLUICES SLUMBER
SLUMDOG SLUMMED SLUMMER SLUMPED SLURPED SLURRED SLUSHED SLUSHES SLYNESS SMACKED SMACKER SMARTED
SMARTEN SMARTLY SMASHER SMASHUP SMEARER SMELLER SMELTED SMELTER SMIDGEN SMILEYS SMILIER SMILIES
SMIRKED SMITING SMITTEN SMOCKED SMOKERS SMOKIER SMOKILY SMOLDER SMOOCHY SMOOTHS SMOTHER SMUDGED
SMUDGES SMUGGER SMUGGLE SMUTTED SNACKED SNAFFLE SNAGGED SNAILED SNAKIER SNAKING SNAPPER SNARFED
SNARLER SNEERER SNEEZER SNICKED SNICKER SNIDELY SNIDEST SNIFFED SNIFFER SNIFFLE SNIFTER SNIGGER
SNIPERS SNIPING SNIPPET SNIVELS SNOGGED SNOGGER SNOOKER SNOOPED SNOOPER SNOOZED SNOOZES SNORERS
SNORKEL SNORTER SNOUTED SNOWCAT SNOWIER SNOWMAN SNUBBED SNUBBER SNUFFED SNUFFER SNUFFLE SNUFFLY
SNUGGED SNUGGER SNUGGLE SOAPBOX SOAPIER SOAPILY SOAPING SOBERED SOBERER SOBERLY SOCIALS SOCIETY
SOCKEYE SOCKING SOFTEST SOFTIES SOGGIER SOGGILY SOIGNEE SOIREES SOJOURN SOLACED SOLACES
SOLARIA SOLDERS SOLICIT SOLIDER SOLIDLY SOLIDUS SOLOING SOLOIST SOLUBLE SOLUTES SOLVENT SOLVERS
SOMALIA SOMATIC SOMEDAY SOMEWAY SOMITES SONATAS SONNIES SOONEST SOONISH SOOTHER SOOTIER SOPHISM
SOPHIST SOPPIER SOPPING SOPRANO SORCERY SORGHUM SORRELS SORRIER SORRILY SORROWS SORTERS SORTIED
SORTIES SOTTISH SOUFFLE SOUGHED SOULFUL SOUNDER SOUNDLY SOUPCON SOUPIER SOUPING SOURCED SOURCES
SOUREST SOURING SOURISH SOUSING SOUTHER SOVIETS SOYBEAN SOZZLED SPACERS SPACIAL SPACIER SPADING
SPAMBOT SPAMMED SPAMMER SPAMMIE SPANDEX SPANGLE SPANGLY SPANKED SPANKER SPANNED SPARELY SPARERS
SPAREST SPARKLY SPARRED SPARSER SPARTAN SPATHES SPATIAL SPATTED SPATTER SPATULA SPAVINS SPAWNED
SPAWNER SPAYING SPECIES SPECIFY SPECKED SPECKLE SPECTER SPECTRA SPECTRE SPEEDED SPEEDER SPEEDOS
SPEEDUP SPELLER SPENDER SPEWERS SPEWING SPHAGNA SPHERIC SPICIER SPICILY SPICING SPICULE SPIDERY
SPIELED SPIFFED SPIGOTS SPIKIER SPILLER SPINALS SPINDLE SPINDLY SPINETS SPINIER SPINNER SPINNEY
SPINOSE SPINOUS SPIRAEA SPIREAS SPITING SPITTER SPITTLE SPITTLY SPLASHY SPLAYED SPLEENS SPLENIC
SPLICED SPLICER SPLICES SPLIFFS SPLINED SPLINES SPLINTS SPLODGE SPLOTCH SPLURGE SPOILER SPONGED
SPONGER SPONSOR SPOOFED SPOOFER SPOOKED SPOOLED SPOOLER SPOONED SPOORED SPORING SPORRAN SPORTER
SPOTLIT SPOTTER SPOUSAL SPOUTED SPOUTER SPRAINS SPRAWLS SPRAYER SPRIEST SPRINGY SPRITES SPRUCED
SPRUCER SPRUCES SPRYEST SPUDDED SPUMIER SPUMING SPUMONI SPURGES SPURNED SPURNER SPURRED SPUTNIK
SPUTTER SPYHOLE SPYWARE SQUALID SQUALLS SQUALLY SQUALOR SQUARED SQUARER SQUASHY SQUATLY SQUAWKS
SQUEAKS SQUEAKY SQUEALS SQUELCH SQUIDGY SQUIFFY SQUINTS SQUIRED SQUIRES SQUIRMS SQUIRMY SQUIRTS
SQUISHY STABBER STABLED STABLER STABLES STACKER STAFFED STAFFER STAGIER STAIDER STAIDLY STAINER
STAITHE STALELY STALEST STALING STALKED STALKER STAMENS STAMINA STAMMER STAMPER STANDBY STANDEE
STANDER STANNIC STANZAS STARCHY STARDOM STARERS STARKER STARKLY STARLET STARLIT STARRED STARTUP
STASHED STASHES STATANT STATICS STATISM STATIST STATORS STATUED STATURE STATUTE STAUNCH STAVING
STAYERS STEALER STEALTH STEELED STEEPED STEEPEN STEEPLY STEERER STEEVES STELLAR STEMMED STENCIL
STEPDAD STEPMOM STEPMUM STEPPER STEPPES STEPSON STERNAL STERNER STERNLY STERNUM STEROID STEROLS
STETSON STETTED STEWING STHENIC STIBINE STICKLE STICKUP STIFFED STIFFEN STIFFER STIFFLY STIFLER
STIGMAS STILLED STILLER STILTED STIMULI STINGER STINKER STINTED STINTER STIPEND STIPPLE STIPULE
STIRRER STIRRUP STOCKED STOCKER STOGIES STOICAL STOKERS STOKING STOLONS STOMATA STOMPED STOMPER
STONERS STONIER STONILY STONING STOOGES STOPGAP STOPOFF STOPPER STOPPLE STORIED STORMER STOUTEN
STOUTER STOUTLY STOWAGE STOWING STRAFED STRAFES STRAITS STRATUM STRATUS STRAWED STRAYER STREAKY
STREWED STREWER STREWTH STRIATE STRIDER STRINGY STRIPED STRIPER STRIPEY STRIVED STRIVEN STRIVER
STROBES STROPHE STROPPY STRUDEL STUBBED STUBBLE STUBBLY STUDDED STUDIER STUFFED STUFFER STUMERS
STUMMED STUMPED STUMPER STUNNED STUNNER STUNTED STUPEFY STUPIDS STUPORS STUTTER STYLERS STYLING
STYLISE STYLISH STYLIST STYLIZE STYMIED STYMIES STYPTIC STYRENE SUASION SUAVELY SUAVEST SUAVITY
SUBACID SUBAQUA SUBAREA SUBBING SUBCELL SUBDUCT SUBDUED SUBDUER SUBDUES SUBEDIT SUBERYL SUBFACE
SUBFUSC SUBHEAD SUBJOIN SUBLATE SUBLETS SUBLIME SUBMITS SUBNETS SUBORNS SUBOVAL SUBPART SUBPLOT
SUBSALE SUBSETS SUBSIDE SUBSIDY SUBSIST SUBSOIL SUBSUME SUBTASK SUBTEEN SUBTEND SUBTEST SUBTEXT
SUBTLER SUBTYPE SUBUNIT SUBURBS SUBVERT SUBWAYS SUBZERO SUCCESS SUCCORS SUCCOUR SUCCUMB
SUCKERS SUCKING SUCKLED SUCKLER SUCKLES SUCROSE SUCTION SUDSIER SUFFICE SUFFUSE SUGARED SUICIDE
SUITING SUITORS SULFATE SULFIDE SULFURS SULKIER SULKIES SULKILY SULKING SULLIED SULLIES SULPHUR
SULTANA SULTANS SUMMAND SUMMARY SUMMERY SUMMING SUMMITS SUMMONS SUNBATH SUNBEDS SUNBELT SUNBIRD
SUNBOWS SUNBURN SUNDAES SUNDECK SUNDERS SUNDOWN SUNFISH SUNLAMP SUNLESS SUNNIER SUNNING SUNROOF
SUNSPOT SUNTRAP SUPPING SUPPLER SUPREME SUPREMO SURFEIT SURFERS SURFING SURGERY SURLIER SURLILY
SURMISE SURPASS SURPLUS SURREAL SURREYS SURTOUT SURVEYS SUSPIRE SUSSING SUTLERS SUTURED SUTURES
SVELTER SWABBED SWADDLE SWAGGED SWAGGER SWAMPED SWANKED SWANKER SWANNED SWAPPER SWARDED SWARMER
SWARTHY SWASHED SWASHES SWATHED SWATHES SWATTED SWATTER SWEARER SWEEPER SWEETEN SWEETIE SWEETLY
SWELLED SWELLER SWELTER SWERVED SWERVES SWIFTER SWIFTIE SWIFTLY SWIGGED SWIGGER SWILLED SWIMMER
SWINDLE SWINGER SWINISH SWIRLED SWISHED SWISHER SWISHES SWIVELS SWIZZES SWIZZLE SWOLLEN SWOONED
SWOTTED SYLLABI SYLPHIC SYMLINK SYMPTOM SYNAPSE SYNCING SYNCOPE SYNDICS SYNERGY SYNFUEL SYNGAMY
SYNODAL SYNODIC SYNONYM SYNTAGM SYNTYPE SYRINGE SYSTOLE TABBIES TABBING TABLEAU TABLIER TABLING
TABLOID TABOOED TABULAR TACHYON TACITLY TACKERS TACKIER TACKLER TACTFUL TACTICS TACTILE TACTUAL
TADPOLE TAFFETA TAFFIES TAGETES TAGGERS TAGMATA TAILING TAINTED TAIPANS TAKEOFF TAKEOUT TAKINGS
TALKERS TALKIER TALKIES TALLBOY TALLIED TALLIER TALLIES TALLISH TALLOWY TALLYHO TALONED TALUSES
TAMABLE TAMALES TAMARIN TAMPERS TAMPING TAMPONS TANAGER TANBARK TANDEMS TANGELO TANGENT TANGIER
TANGOED TANKAGE TANKARD TANKERS TANKFUL TANKING TANKINI TANNERS TANNERY TANNEST TANNINS TANSIES
TANTRAS TANTRUM TAPERER TAPIOCA TAPLESS TAPPERS TAPPETS TAPROOM TAPROOT TAPSTER TARBALL TARDIER
TARDILY TARIFFS TARMACS TARNISH TARPONS TARRIED TARRIER TARRIES TARSALS TARTARE TARTARS TARTEST
TARTING TARWEED TASERED TASKBAR TASKING TASTERS TASTIER TASTILY TATAMIS TATTERS
TATTIER TATTIES TATTING TATTLED TATTLER TATTLES TATTOOS TAUNTER TAUTENS TAUTEST TAVERNA TAWNIER
TAXABLE TAXABLY TAXICAB TAXIING TAXINGS TAXIWAY TEACAKE TEARFUL TEARGAS TEARIER TEAROOM TEASELS
TEASERS TEASHOP TEBIBIT TECHIES TEDDIES TEDIOUS TEEMING TEENIER TEEPEES TEETERS TEETHED TEETHES
TEKTITE TELECOM TELEFAX TELEOST TELEXED TELEXES TELLERS TELLIES TELNETS TELSONS TEMBLOR TEMPERA
TEMPEST TEMPING TEMPTED TEMPTER TEMPURA TENABLE TENABLY TENACES TENANCY TENDERS TENDONS TENDRIL
TENFOLD TENONED TENPINS TENSELY TENSEST TENSILE TENSION TENSITY TENSORS TENTHLY TENTING TENUITY
TENUOUS TENURED TENURES TEPIDLY TEQUILA TERABIT TERBIUM TERMINI TERMISM TERMITE TERNARY TERRAIN
TERRIER TERRIES TERRIFY TERRINE TERRORS TERSELY TERSEST TERTIAN TESSERA TESTATE TESTEES TESTIER
TESTIFY TESTILY TETANIC TETANUS TETHERS TETRODE TEXTERS TEXTILE TEXTING TEXTUAL TEXTURE THALAMI
THALLUS THAWING THEATER THECATE THEISMS THEISTS THEMING THEOREM THERAPY THEREAT THEREBY THEREIN
THEREOF THEREON THERETO THERMAL THERMIC THERMOS THEURGY THIAMIN THICKEN THICKER THICKET THICKLY
THICKOS THIEVED THIMBLE THINKER THINNED THIRDLY THITHER THONGED THORIUM THORNED THOUGHT THRALLS
THREADY THRIFTS THRIFTY THRILLS THROATY THROMBI THRONED THRONGS THROWER THRUWAY THUDDED THULIUM
THUMBED THUMPED THUMPER THWACKS THWARTS THYMINE THYROID THYSELF TICKERS TICKETY TICKLER TIDALLY
TIDBITS TIDDLER TIDEWAY TIDIEST TIDINGS TIDYING TIEBACK TIEPINS TIFFING TIGHTEN TIGHTLY TIGRESS
TILLAGE TILLERS TILLING TILTERS TIMBREL TIMBRES TIMEOUT TIMIDER TIMIDLY TIMINGS TIMOTHY TIMPANI
TINFOIL TINGING TINNIER TINNILY TINNING TINTYPE TINWARE TIPPERS TIPPETS TIPPLED TIPPLER TIPPLES
TIPSIER TIPSILY TIPSTER TIPTOED TIPTOPS TIRADES TIREDER TIREDLY TISSUES TITANIC TITBITS TITCHES
TITHERS TITHING TITLING TITLIST TITMICE TITRATE TITTERS TITTLED TITTLES TITULAR TIZZIES
TOADIED TOADIES TOBACCO TOBYMAN TOBYMEN TOCCATA TOCKING TOCSINS TODDIES TODDLED TODDLES TOECAPS
TOEHOLD TOENAIL TOERAGS TOFFEES TOGGING TOGGLED TOGGLES TOHEROA TOILERS TOLLING TOLLWAY TOLUENE
TOMBING TOMBOLA TOMBOYS TOMCATS TOMFOOL TOMTITS TONALLY TONEARM TONGING TONGUED TONIEST TONNAGE
TONSILS TONSURE TOOLBAR TOOLBOX TOOLING TOOLKIT TOOLTIP TOOTERS TOOTHED TOOTING TOOTLED TOOTLES
TOOTSIE TOPAZES TOPCOAT TOPIARY TOPICAL TOPKNOT TOPMAST TOPMOST TOPPERS TOPPING TOPPLED
TOPPLES TOPSAIL TOPSIDE TOPSOIL TOPSPIN TORCHED TORMENT TOROIDS TORPEDO TORPORS TORQUED TORQUES
TORRENT TORSION TORTONI TORTURE TORUSES TOSSUPS TOSTADA TOSTADO TOTALED TOTALLY TOTEMIC
TOTTERS TOTTING TOUCANS TOUCHER TOUGHED TOUGHEN TOUGHER TOUGHIE TOUGHLY TOUPEES TOURERS TOURISM
TOURNEY TOUSLED TOUSLES TOUTING TOWBARS TOWBOAT TOWELED TOWHEAD TOWHEES TOWLINE TOWNEES TOWNIES
TOWPATH TOWROPE TOXEMIA TOXOIDS TOYSHOP TRACERS TRACERY TRACHEA TRACKER TRADUCE TRAINEE
TRAIPSE TRAMCAR TRAMMED TRAMMEL TRAMPER TRAMWAY TRANCHE TRANSIT TRANSOM TRAPEZE TRAPPER
TRASHED TRAUMAS TRAVAIL TRAWLED TRAWLER TREACLE TREACLY TREADLE TREASON TREBLED TREBLES TREEING
TREFOIL TREKKED TREKKER TRELLIS TREMBLY TREMOLO TREMORS TRENDED TRESSES TRESTLE TRIABLE TRIADIC
TRIAGED TRIAGES TRIALED TRIBUNE TRICEPS TRICKER TRIDENT TRIFFID TRIFLED TRIFLER TRIGGED TRIGGER
TRIGRAM TRILLED TRILOGY TRIMMER TRINARY TRINITY TRINKET TRIODES TRIOLET TRIPLED TRIPLES TRIPLEX
TRIPPER TRIREME TRISECT TRISHAW TRISOMY TRITELY TRITEST TRITIUM TRITONS TRIUMPH TRIVETS TRIVIAL
TRIVIUM TROCHEE TRODDEN TROIKAS TROLLED TROLLEY TROMPED TROOPED TROPICS TROPISM TROTTER
TROUGHS TROUNCE TROUPED TROUPER TROUPES TROWELS TROWING TRUANCY TRUANTS TRUCKED TRUCKER TRUCKLE
TRUFFLE TRUISMS TRUMPED TRUNDLE TRUNKED TRUSSED TRUSSES TRUSTEE TRYINGS TRYOUTS TRYPSIN TRYSTED
TSARINA TSARIST TSETSES TSUNAMI TUATARA TUBBIER TUBFULS TUBULAR TUBULES TUCKERS TUFTERS TUFTING
TUGBOAT TUITION TUMBLER TUMBREL TUMIDLY TUMOURS TUMULTS TUMULUS TUNABLE TUNDISH TUNDRAS TUNEAGE
TUNEFUL TUNEUPS TUNICAE TUNINGS TUNNIES TURBINE TURBOTS TUREENS TURFIER TURFING TURMOIL TURNERS
TURNKEY TURNOFF TURNOUT TURRETS TUSKERS TUSKING TUSSLED TUSSLES TUSSOCK TUTORED TUTTING TUXEDOS
TWADDLE TWANGED TWEAKED TWEAKER TWEETED TWEETER TWEEZED TWEEZER TWEEZES TWELFTH TWELVES
TWIDDLE TWIDDLY TWIGGED TWILLED TWINERS TWINGED TWINGES TWINING TWINKLE TWINKLY TWINNED TWINSET
TWIRLED TWIRLER TWISTOR TWITCHY TWITTED TWITTER TWOFERS TWOFOLD TWOSOME TYCOONS TYMPANI TYPESET
TYPHOID TYPHOON TYPISTS TYRANNY TZARINA TZIGANE UFOLOGY UGLIEST UKULELE ULSTERS ULTISOL ULULATE
UMBONAL UMBONES UMBRAGE UMLAUTS UMPIRED UMPTEEN UNAIDED UNAIRED UNALIKE UNALIVE UNARMED UNASKED
UNBAKED UNBENDS UNBINDS UNBLOCK UNBOLTS UNBOSOM UNBOUND UNBOWED UNCANNY UNCARED UNCASED UNCHAIN
UNCHECK UNCIALS UNCIVIL UNCLASP UNCLEAN UNCLEAR UNCLOAK UNCLOGS UNCOILS UNCORKS UNCOUTH UNCOVER
UNCROSS UNCTION UNCURED UNCURLS UNDATED UNDERGO UNDINES UNDOING UNDRESS UNDYING UNEARTH UNEATEN
UNEQUAL UNFAZED UNFIRED UNFIXED UNFIXES UNFROCK UNFROZE UNFUNNY UNFURLS UNFUSSY UNGLUED UNGODLY
UNGUENT UNHANDS UNHANDY UNHEARD UNHIDES UNHINGE UNHITCH UNHOOKS UNHORSE UNIBODY UNICAST UNICITY
UNICORN UNIDEAL UNIFACE UNIFIED UNIFIER UNIFIES UNIQUER UNISONS UNITARY UNITIES UNITIVE UNITIZE
UNJADED UNKEMPT UNLACED UNLACES UNLADEN UNLATCH UNLEARN UNLEASH UNLINED UNLINKS UNLIVED UNLOOSE
UNLOVED UNLUCKY UNMAKES UNMANLY UNMASKS UNMATCH UNMEANT UNMIXED UNMORAL UNMOUNT UNMOVED UNMUNCH
UNNAMED UNNERVE UNOAKED UNOILED UNOWNED UNPAGED UNPAIRS UNPAVED UNPICKS UNPLUGS UNPOSED UNPROUD
UNQUIET UNQUOTE UNRATED UNRAVEL UNREADY UNREELS UNRIPER UNROLLS UNRULED UNSAFER UNSAVED UNSCREW
UNSEALS UNSEATS UNSHARP UNSHIPS UNSHORN UNSIZED UNSLUNG UNSMART UNSNAPS UNSNARL
UNSOUND UNSPENT UNSTICK UNSTOPS UNSTRAP UNSTUCK UNTAKEN UNTAMED UNTAXED UNTICKS UNTILED UNTRIED
UNTRUER UNTRULY UNTRUTH UNTWIST UNTYING UNTYPED UNTYRED UNVEILS UNWAGED UNWEARY UNWINDS UNWIRED
UNWISER UNWOUND UNWOVEN UNWRAPS UNYOKED UNYOKES UPBEATS UPBRAID UPCASED UPCASES UPCASTS UPCHUCK
UPCOAST UPCURVE UPCYCLE UPDATER UPDRAFT UPENDED UPFRONT UPHILLS UPHOLDS UPKEEPS UPLANDS UPLIFTS
UPLINKS UPRAISE UPRATED UPREARS UPRIGHT UPRIVER UPROOTS UPSCALE UPSHOTS UPSIDES UPSILON UPSTAGE
UPSTART UPSTATE UPSURGE UPSWEPT UPSWING UPTAKES UPTEMPO UPTICKS UPTIGHT UPTREND UPTURNS UPVOTED
UPVOTES UPWARDS URACILS URAEMIA URAEMIC URANIUM URBANER URCHINS URETERS URETHRA URGENCY URGINGS
URINALS URINARY URINATE UROGRAM UROLOGY USEABLE USEABLY USHERED USUALLY USURERS USURIES USURPED
USURPER UTENSIL UTERINE UTILISE UTILITY UTILIZE UTOPIAN UTOPIAS UTTERED UTTERLY UVEITIS UVULARS
VACANCY VACATED VACATES VACCINE VACUITY VACUOLE VACUOUS VACUUMS VAGRANT
VAGUELY VAGUEST VAINEST VALANCE VALENCE VALENCY VALETED VALIANT VALIDLY VALISES VALLATE VALUATE
VALUERS VALVING VAMOOSE VAMPING VANDALS VANILLA VANNING VANTAGE VAPIDLY VAPOURS VAPOURY VAQUERO
VARIANT VARIATE VARICES VARIOLA VARLETS VARMINT VARNISH VARSITY VARYING VASSALS VASTEST VATTING
VAULTED VAULTER VAUNTED VECTORS VEEJAYS VEERING VEGETAL VEGGIES VEGGING VEILING VEINING VELLUMS
VELOURS VELVETY VENALLY VENDING VENDORS VENEERS VENISON VENTAIL VENTERS VENTING VENTRAL VENTURE
VENTURI VENULES VERANDA VERBALS VERBENA VERBOSE VERDANT VERDICT VERDURE VERGERS VERGING VERIEST
VERNIER VERRUCA VERSETS VERSIFY VERSING VERTIGO VESICAL VESICLE VESPERS VESSELS VESTALS VESTIGE
VESTING VESTURE VETCHES VETOING VETTING VEXEDLY VIADUCT VIALFUL VIBRANT VIBRATE VIBRATO VICEROY
VICIOUS VICTIMS VICTORS VICTORY VICTUAL VICUNAS VIDEOED VIEWERS VIKINGS VILLAIN VILLEIN VINTNER
VIOLATE VIOLIST VIRAGOS VIRALLY VIRGINS VIRGULE VIRTUAL VIRTUES VIRUSES VISAGES VISAING VISCERA
VISCOSE VISCOUS VISIBLY VISIONS VISORED VISUALS VITALLY VITAMIN VITIATE VITRIFY VITRINE VITRIOL
VITTLES VIVARIA VIVENDI VIVIDER VIVIDLY VIZIERS VOCABLE VOCALIC VOCALLY VOCODED VOCODER VOGUISH
VOICING VOIDING VOLLEYS VOLTAIC VOLUBLE VOLUBLY VOLUTED VOLUTES VOMITED VOODOOS VOUCHED VOUCHER
VOUCHES VOYAGED VOYAGER VOYAGES VROOMED VULPINE VULTURE WABBITS WACKEST WACKIER WADDING
WADDLED WADDLES WAFFLED WAFFLER WAFFLES WAFTERS WAFTING WAGERED WAGERER WAGGERY WAGGISH WAGGLED
WAGGLES WAGONER WAGTAIL WAIFISH WAILERS WAISTED WAIVERS WAIVING WAKEFUL WAKENED WAKINGS WALDOES
WALKIES WALKOUT WALKWAY WALLABY WALLAHS WALLEYE WALLIES WALLING WALLOPS WALLOWS WALTZED WALTZER
WALTZES WANGLED WANGLER WANGLES WANNABE WANNESS WANNEST WANTONS WAPITIS WARATAH WARBLED WARBLER
WARBLES WARDERS WARDING WARFARE WARHEAD WARIEST WARLESS WARLIKE WARLOCK WARLORD WARMERS WARMISH
WARPATH WARPING WARRANT WARRENS WARRING WARRIOR WARTHOG WARTIER WASHDAY WASHIER WASHOUT WASHRAG
WASHTUB WASPISH WASSAIL WASTAGE WASTERS WASTREL WATCHER WATTAGE WATTLED WATTLES WAVELET WAVERED
WAVERER WAVIEST WAXBILL WAXIEST WAXWING WAXWORK WAYBILL WAYLAID WAYLAYS WAYMARK WAYSIDE WAYWARD
WEAKENS WEAKISH WEANERS WEANING WEARERS WEARIED WEARIER WEARIES WEARILY WEBBING WEBCAMS WEBCAST
WEBFEET WEBFOOT WEBINAR WEBLOGS WEBMAIL WEBPAGE WEDGIES WEDGING WEDLOCK WEEBILL WEEDERS WEEDIER
WEENIER WEENIES WEENING WEEPERS WEEPIER WEEPIES WEEPILY WEEVILS WEIGHTY WEIRDER WEIRDIE WEIRDLY
WEIRDOS WELDERS WELFARE WELLIES WELLING WELTERS WELTING WENDING
WETLAND WETNESS WETTERS WETTEST WETWARE WHACKED WHACKER WHALING WHAMMED WHARFIE WHARVES WHATNOT
WHATSIT WHEATEN WHEEDLE WHEELED WHEELER WHEELIE WHEEZED WHEEZES WHELKED WHELMED WHELPED WHEREAS
WHEREAT WHEREBY WHEREIN WHEREOF WHEREON WHERETO WHETTED WHIFFED WHILING WHIMPER WHINERS WHINGED
WHINGER WHINGES WHINIER WHIPPER WHIPPET WHIPSAW WHIRLED WHIRRED WHISKED WHISKER WHISKEY WHISKYS
WHITELY WHITENS WHITEST WHITHER WHITING WHITISH WHITTLE WHIZKID WHIZZED WHIZZES WHOOPED WHOOPEE
WHOOPER WHOPPED WHOPPER WHORLED WHUPPED WICKERS WICKETS WICKING WICKIUP WIDENED WIDENER WIDGEON
WIDGETS WIDOWED WIDOWER WIELDER WIENERS WIENIES WIGGING WIGGLED WIGGLER WIGGLES WIGLETS WIGWAGS
WIGWAMS WILDCAT WILDING WILIEST WILLFUL WILLING WILLOWS WILLOWY WIMPIER WIMPING WIMPISH
WIMPLED WIMPLES WINCHED WINCHER WINCHES WINCING WINDBAG WINDERS WINDIER WINDILY WINDROW WINDUPS
WINGERS WINGING WINGMAN WINGMEN WINGNUT WINGTIP WINIEST WINKERS WINKLED WINKLER WINKLES WINNOWS
WINSOME WIREMAN WIREMEN WIRETAP WIRIEST WIRINGS WISEGUY WISHERS WISHFUL WISPIER WISTFUL WITCHED
WITHERS WITHING WITLESS WITTERS WITTIER WITTILY WITTING WIZENED WOGGLES WOLFING WOLFISH WOLFRAM
WOMANLY WOMBATS WOMBLES WONKIER WONTING WOODCUT WOODIER WOODIES WOODING WOODLOT WOODMAN WOODMEN
WOOFERS WOOFING WOOLENS WOOLLEN WOOMERA WOOSHED WOOSHES WOOZIER WOOZILY WORDAGE WORDIER WORDILY
WORDING WORKDAY WORKMAN WORKMEN WORKOUT WORKSHY WORKTOP WORKUPS WORLDLY WORMIER WORMING WORRIER
WORSENS WORSHIP WORSTED WOULDST WOUNDER WOYLIES WRACKED WRAITHS WRANGLE WRAPPER WRASSES WREAKED
WREAKER WREATHE WRECKER WRESTED WRESTER WRIGGLE WRIGGLY WRIGHTS WRINGER WRINKLE WRINKLY WRITHED
WRITHES WRONGED WRONGER WRONGLY WROUGHT WRYNESS WURRUNG WURZELS WUSSIER WUSSIES XEROXED XEROXES
YABBIED YABBIES YACHTED YACKING YAKKING YAMMERS YANKING YAPPING YARDAGE YARDARM YARDMAN YARDMEN
YARNING YARROWS YASHMAK YAWNERS YAWPERS YEARNED YEASTED YELLOWS YELLOWY YELPING YENNING YESHIVA
YESSING YIELDER YIPPING YOBBISM YOBIBIT YODELED YODELER YOGHURT YOGOURT YOGURTS YORKING YOUNGER
YOWLING YTTRIUM YUCKIER YUKKING YUMMIER YUPPIES YUPPIFY ZANIEST ZAPPERS ZAPPIER ZAPPING ZEALOTS
ZEALOUS ZEBIBIT ZENITHS ZEOLITE ZEPHYRS ZEROING ZESTFUL ZESTIER ZIGZAGS ZILLION ZINCKED ZINGERS
ZINGIER ZINGING ZINNIAS ZIPLESS ZIPPERS ZIPPIER ZIRCONS ZITHERS ZLOTIES ZODIACS ZOMBIES ZONALLY
ZOOLOGY ZOOMING ZYGOTES ZYGOTIC ZYMURGY
