O

AX AY EM EN ER FA HM HO ID LA LO MI MU NU OP PI QI RE TA TI UH UM XI YA YE YO

ABS ADO AFT AIL AIN AIT ALB ALP ALT AMP ANE APT ARR ASP ASS AUK AVE AWL AWN AYE BAH BAP BEY BIO BIS
BIZ BOD BOP BRO BUB BUM BUR CAD CAM CAW CAY CEL CHI CIG CIS COL CON COO COR COS COX COY CRU CUD CUR
DAG DAL DAP DEB DIS DOB DOC DOH DOS DUB DUN EBB ECU EFT EGO EKE ELL EMO EMS EON ERE ERG ERN ERR ETA
FAB FAH FAX FAY FEN FEY FEZ FID FIE FOB FOP FRO FUG GAB GAD GAL GAR GAY GEN GID GIT GNU GOA GOB GUV
HAJ HAP HAW HEH HEP HEW HEX HIE HMM HOD HOI HON HOY ICK IDS IFS ILK INS IRE IRK ISM IWI JAG JAY JIB
JOW JUN KAT KEA KEF KEN KIF KIN KIP KOI LAC LAM LAR LAV LAX LEA LEE LEI LEY LIB LIN LOP LOX LUV LUX
LYE MAG MAM MAR MAS MAW MED MEG MEH MEW MIC MIL MIN MIR MOA MOD MOS MOT MUN MUS NAE NAY NEB NEE NIX
NOB NON NOS NTH NUB OBA OBI OCH ODE OFT OHM OHO OHS OIK OLE OOF OPE OPS ORC OUD OVA PAH PAP PAR PAS
PAX PEC PED PEE PEP PHI PHO PIC PIX PLY POI POM POO POW POX PRY PSI PUD PUS PYX QUA RAD RAH RAI REC
REG REM REP RET RHO RIA ROC ROE RUE SAB SAC SAL SAX SEC SER SIB SIC SIM SIS SKA SOL SOP SOT SOU SUP
SUS TAD TAE TAJ TAM TAO TAT TAU TAW TED TEG TET THO THY TIC TIL TIT TOD TOG TOM TOR TSK TUI TUM TUN
TUX ULU UMP UNI URB UTE VAC VEE VEX VIE VIG VIM VIS VOX WAD WAN WEN WHA WIZ WOO WOT WRY WYE XIS YAH
YAW YEA YEH YEN YIN YIP YOB YON YOW YUK ZAG ZED ZEN ZIG ZIT

ABBE ABED ABET ABLY ABUT ACER ACME ADZE AEON AERO AFRO AGAR AGOG AGUE AHAS AHEM AIDE AILS AKIN ALBA
ALBS ALEE ALGA ALIT ALLS ALMS ALOE ALPS ALTO ALTS ALUM AMOK AMPS AMYL ANDS ANEW ANKH ANON ANTE ANTI
APED APER APEX APSE ARES ARIA ARID ARUM ARVO ARYL ASHY ASPS ATES ATOP AUKS AURA AVER AVES AVID AVOW
AWED AWES AWLS AWNS AWRY AXIL AXIS AXON AYAH AYES BAAS BABE BACH BADE BAHS BAHT BALK BALM BANE BANI
BAPS BARB BARD BARF BAST BATE BATT BAUD BEAU BECK BERG BERK BERM BETA BEVY BEYS BIAS BICE BIDE BIER
BIFF BIGS BILE BILK BING BIOS BISE BLAG BLAT BLIP BLOC BOCK BODE BODS BOLA BOLE BOLL BONG BONK BOON
BOOR BOPS BORA BOSH BOSK BOUT BOXY BOZO BRAD BRAE BRAY BRIE BRIG BRIO BROS BUBO BUBS BUCK BUDO BUFF
BUMF BUMS BUNG BUNT BURG BURL BURR BURS BUSK BUSS BUTT BYES BYRE CADS CAFF CALK CAMS CANT CAPO CAPT
CARK CATE CAWS CAYS CECA CEDE CERT CHAD CHAR CHIC CHIS CHIT CHOC CHOW CHUB CIAO CIGS CINE CITE CLAD
CLEF CLEW CLOD CLOP CLOT CLOY COCA COCK COCO CODA COED COHO COIF COIR COKE COLS COLT COMP CONK CONS
CONY COOP COOS COOT CORF CORM COSH COTE COUP COWL COYS CRAG CRAW CRAY CRED CRUD CRUS CRUX CUDS CUED
CULL CURD CURS CURT CUSP CUSS CYAN CYST CZAR DACE DADO DAGS DAIS DALE DANG DANK DARN DAUB DEBS DEEM
DEFT DELL DEMI DERE DERV DEVS DEWS DEWY DHOW DIBS DIDO DIFF DIKE DILL DING DINK DINS DINT DIRK DIRL
DITZ DIVA DOBS DOCS DOER DOFF DOGE DOJO DOLE DOLT DONA DONG DOPA DOPE DORK DORY DOSH DOSS DOST DOTH
DOUR DRAM DRAT DRAY DREE DREG DRUB DRYS DUBS DUCT DUFF DUGS DULY DUNS DUOS DUPE DYAD DYER DYNE EAVE
EBBS ECRU ECUS EDDY EELY EGAD EGOS EIDE EKED EKES ELAN ELLS EMIR EMIT EMOS EONS EPEE ERGO ERGS ERRS
ERST ESPY ETAS ETCH ETUI EWER EXEC EXES EXPO EYER FABS FADO FAFF FAIN FANE FARO FATS FAUN FAUX FAVE
FAYS FAZE FEDS FENS FESS FEST FETA FETE FEUD FIAT FIEF FIFE FILO FINK FIRN FIST FLAB FLAK FLAM FLAX
FLAY FLIT FLOE FLOG FLUB FLUE FLUX FOBS FOCI FOGY FOHN FOPS FORA FORB FORD FOXY FRAG FRAP FRAT FRAY
FROS FUMY FUNK FURL FURN FUTZ GABS GADS GAFF GAGA GAGE GAIT GALL GALS GAMY GAOL GARB GARS GAWD GAWK
GAWP GAYS GEED GEES GEEZ GELD GELT GENS GHAT GHEE GIBE GILD GILT GIRD GIRN GIRO GIRT GIST GITE GITS
GLAM GLEN GLIB GLIM GLOB GLOP GLUT GNUS GOAD GOBS GOER GONG GONK GOOF GOON GOOP GORE GORP GOTH GOUT
GRAD GREP GROG GROK GRUE GUFF GURU GUVS GYBE GYRO GYVE HAAR HAEM HAFT HAJJ HAKA HAKE HALE HANK HAPS
HARK HART HASH HASP HAST HATH HAWS HAYS HEBE HECK HEED HEFT HEME HEMP HENT HEST HEWN HEWS HICK HIED
HIES HILT HIMS HOAR HOBO HOCK HODS HOER HOKE HOKI HOLS HONE HONS HOON HORA HOTS HOVE HOWS HUED HUHS
HUSK HWYL HYPO IAMB IBEX IBID IBIS IDEM IDES IDLY IFFY ILEA ILIA ILKS ILLS ILLY IMAM INLY IOTA IRED
IRES IRKS ISMS JAGS JAMB JAPE JAVA JAYS JEAN JEEZ JELL JESS JEST JIBE JIBS JIFF JILT JINK JINN JIVE
JOCK JOEY JOHN JOKY JOSH JOSS JOWL JUJU JUTE KAKA KALE KANA KAON KAYO KEEL KELP KENO KENS KEPI KHAN
KILN KINE KINK KINS KIPS KIRK KITH KOAN KOBO KOHL KOLA KOOK KORU KUKU LACS LACY LADE LAIN LAMA LAMS
LANK LANT LARI LASE LATH LATS LAUD LAVE LAVS LEAR LEAS LEER LEES LEIS LEST LEVY LIBS LIDO LIEF LIEN
LIEU LILO LILT LIMN LIMO LIMY LING LINT LIRA LIRE LITE LOAM LOBE LOCH LOCI LOCO LODE LOGE LOGY LOIN
LOLL LOON LOPE LOPS LORE LORN LOTI LOUR LOUT LUAU LUBE LUDO LUFF LUGE LULL LULU LUNE LUXE LYRE MACE
MACH MACK MADS MAGI MAGS MAIM MAMS MANA MANS MARA MARL MARS MART MATT MAUL MAWS MAXI MAZY MEED MEGS
MELD MESA META METE MEWL MEWS MICA MICS MIDI MIEN MIFF MIKE MILS MILT MINK MINS MINX MIRE MIRY MODI
MODS MOIL MOLL MOLT MONO MOOT MOPY MORN MOSH MOTE MOTS MOUE MUDS MUFF MULL MUNG MUON MURK MUSK MUSS
MUTT MYNA NAFF NAIF NANO NAPE NARC NARK NARY NAVE NAYS NEAP NEEM NEEP NETT NEVI NIFF NIGH NITE NOBS
NOCK NODE NOEL NOES NOIR NORM NOSH NOTS NOUS NOVA NOWT NUBS NUDE NUKE NULL OBIS OBIT ODES ODIC OFFS
OGEE OGLE OHED OHMS OHOS OIKS OKRA OLDS OLEO OLES OLIO OMIT OMNI ONER ONUS ONYX OOHS OOZY OPED OPES
OPUS ORCS ORLE ORTS ORZO OUST OUTS OUZO OVUM PACY PALL PALP PAPS PARA PARE PARR PARS PATE PAUA PAWL
PEAL PECS PEED PEEN PEES PEKE PELF PELL PEND PENT PEON PEPS PERI PERM PERT PESO PHAT PHIS PHIZ PICA
PICO PICS PIED PINY PION PITA PITH PIXY PLAT PLEB PLOY POCK POGO POKY POLY POMP POMS PONE PONS POOH
POOP POOS POSY POUF PRAT PREP PRIG PRIM PROB PROF PROW PSIS PUCE PUDS PULE PUNK PUNT PURL PUSS PUTT
PUTZ PYRE QUAY QUIN QUIP QUOT RACY RADS RAFF RAGA RALE RAND RANI RANS RAPT RASE RASP RATA RAZE RAZZ
REAM REFT REMS REND REPO REPS RETE RETS RHEA RHOS RIAL RICK RIFE RIFF RIFT RILE RILL RIME RIMU RITE
RIVE ROAN ROES ROIL ROMP ROOD ROPY ROTA ROTE ROUE ROUT ROUX RUBE RUCK RUED RUES RUFF RUMP RUSE RUSK
SACS SAGA SAGO SAKE SANS SARI SASS SATE SCAD SCAG SCAT SCOT SCOW SCUD SEAR SECS SECT SEER SEGO SEMI
SEPT SERE SERF SETA SETT SHAD SHAG SHAH SHAM SHAY SHES SHEW SHIM SHIV SHOD SHUN SICS SILD SILO SILT
SIMS SINE SIRE SKEW SKIT SKOL SKUA SLAG SLAT SLAW SLEW SLOE SLUB SLUE SLUR SMEW SMUT SNIT SNOG SNUB
SOLS SOMA SOOK SOPS SOTS SOUK SOUS SPAE SPAR SPAY SPIV SPRY STAT STET STUM SUDS SUER SUET SUMP SUPS
SURD SUSS SWAB SWAG SWIG SWIZ SWOT SYNC TADS TAEL TAIN TALC TALI TAMP TAMS TANG TARE TARN TARO TARP
TATS TAUS TAUT TAWS TAXA TEAT TEDS TEED TEEL TEEM TELE TEMP TERN TERR THEE THEW THOU THRU THUS TICS
TIFF TIKI TINE TING TIRO TITS TIZZ TOCK TOFF TOGS TOKE TOLE TOME TOMS TONY TOPI TORR TORS TORT TOSH
TOTE TOUT TRAD TRET TREY TRIG TRIN TROW TROY TRUG TSAR TULE TUMS TUNS TUSH TWAS TWEE TYKE TYNE TYRO
TZAR ULNA UMBO UMPS UNIS UNTO UREA URIC VACS VAGI VAIR VALE VAMP VANE VAPE VEEP VELA VELD VEND VERT
VETO VIAL VIDE VIED VIES VINO VIOL VISA VISE VITA VIVA VIVO WACK WADI WADS WAIF WAIN WAKA WALE WANE
WARE WAST WAXY WEAL WEAN WEDS WEEN WEER WEES WEFT WEKA WELT WEND WENS WETA WHAM WHEE WHET WHEW WHEY
WHIM WHIR WHIT WHIZ WHOO WHOP WHUP WHYS WIKI WILE WILY WINO WINY WISP WIST WITE WIVE WOAD WOLD WOMB
WONK WONT WOOS WORT WOWS WRIT WUSS WYRD YACK YANG YAWL YAWP YAWS YEAS YEET YEGG YENS YEPS YEST YIPE
YIPS YOBS YOGI YOKE YORE YORK YOUS YOWL YUAN YUKS YULE YUPS YURT ZANY ZEAL ZEBU ZEDS ZEIN ZENS ZETA
ZINE ZING ZITS

ABACK ABAFT ABASE ABASH ABATE ABBES ABBOT ABEAM ABETS ABHOR ABLER ABODE ABORT ABUTS ABUZZ ACMES
ACNED ACNES ACRID ACRYL ACTIN ADAGE ADDLE ADEPT ADIEU ADIOS ADMAN ADMEN ADMIN ADMIX ADOBE ADORN
ADZED ADZES AEGIS AEONS AERIE AFFIX AFIRE AFOOT AFORE AFOUL AGAPE AGARS AGATE AGAVE AGGRO AGLOW
AGUES AHEMS AHOYS AIDER AIDES AILED AIMER AIRER AITCH ALACK ALDER ALEPH ALGAL ALIAS ALIGN ALKYD
ALKYL ALLAY ALLOT ALLOY ALOES ALOFT ALOHA ALOOF ALTOS ALUMS AMASS AMBIT AMENS AMIDE AMIGO AMINE
AMINO AMISS AMITY AMMOS AMOUR AMPED AMPLE AMPLY AMUCK ANDED ANENT ANGST ANIMA ANION ANISE ANKHS
ANNAL ANNEX ANNUL ANNUM ANODE ANONS ANTED ANTES ANTIS ANTRA ANTSY AORTA APACE APERY APHID APING
APISH APPAL APSES APSIS APTER APTLY AQUAS ARBOR ARCED ARDOR AREAL ARGON ARGOT ARIAS ARITH ARMER
ARRAS ARRAY ARSON ARTSY ARUMS ASANA ASCOT ASHED ASHEN ASHER ASKER ASKEW ASPEN ASPIC ASSAY ASSEN
ASSES ASSOC ASTER ASTIR ATILT ATOLL ATONE ATONY ATOPY ATRIA ATTAR AUDAX AUDIT AUGER AUGHT AUGUR
AURAL AURAS AURIC AUTOS AUXIN AVAIL AVANT AVAST AVENS AVERS AVERT AVGAS AVIAN AVOWS AWASH AWING
AWNED AXIAL AXILS AXING AXIOM AXONS AYAHS AZURE BAAED BABEL BABES BACCY BAHTS BAIRN BAIZE BALDS
BALDY BALED BALER BALKS BALKY BALLY BALMS BALMY BALSA BALUN BANAL BANDY BANES BANNS BARBS BARDS
BARER BARFS BARGY BARRE BASAL BASER BASSO BASTE BATED BATER BATES BATIK BATTS BAUDS BAULK BAYED
BAYOU BEANO BEAUS BEAUT BEAUX BEBOP BECKS BEDIM BEEFS BEEFY BEERY BEFIT BEFOG BEGAT BEGET BEGOT
BEGUM BELAY BELIE BELLE BEMAN BENTS BERGS BERKS BERMS BERTH BERYL BESET BESOM BESOT BESTS BETAS
BETEL BEVEL BEVVY BEZEL BHAJI BIDDY BIDED BIDER BIDES BIDET BIERS BIFFS BIFID BIGHA BIGHT BIGOT
BIJOU BIKER BILBY BILES BILGE BILKS BILLY BINGE BIOTA BIPED BITER BITTY BLAGS BLAHS BLANC BLASE
BLATS BLEAR BLIMP BLING BLINI BLIPS BLOAT BLOCS BLOKE BLOOP BLOWY BLUED BLUET BLUEY BOBBY BOCCE
BOCKS BODED BODES BODGE BOFFO BOGAN BOGEY BOGIE BOGON BOGUS BOING BOKEH BOLAS BOLES BOLLS BOLUS
BONCE BONGO BONGS BONKS BONNY BOOBY BOOMY BOONS BOORS BOOTY BOOZE BOOZY BORAX BORER BORIC BORNE
BORON BOSOM BOSON BOSUN BOTCH BOTHY BOTTY BOUTS BOWEL BOWER BOWIE BOXEN BOXER BOYER BOZOS BRACT
BRADS BRAES BRANS BRASH BRAWN BRAYS BRAZE BREAM BREVE BRIAR BRIER BRIGS BRILL BRINE BRINK BRINY
BROIL BRONC BROOD BROSE BRUIN BRUIT BRUNT BUCKS BUDDY BUFFO BUFFS BULGY BULKS BULLA BUMPH BUNCO
BUNGS BUNTS BURBS BURGH BURGS BURKA BURLS BURLY BURQA BURRO BURRS BURSA BUSBY BUSED BUSHY BUSKS
BUTCH BUTTE BUTTS BUTTY BUTYL BUZZY BYERS BYLAW BYRES BYSSI BYWAY CABAL CABBY CABER CACAO CACHE
CADDY CADET CADGE CADRE CAECA CAFFS CAGER CAGEY CAIRN CALKS CALLA CALVE CALYX CAMEO CAMPY CANED
CANER CANNY CANON CANST CANTO CANTS CAPER CAPON CAPOS CARAT CARBS CARET CARKS CARNY CAROB CAROM
CARPI CARTE CASTE CATTY CAULK CAVER CAVIL CAWED CECAL CECUM CEDED CEDER CEDES CELEB CERED CERTS
CHADS CHAFE CHAFF CHARD CHARS CHARY CHASM CHEEP CHEMO CHERT CHIDE CHINE CHING CHINK CHINO CHIRR
CHITS CHIVE CHIVY CHOCK CHOCS CHOOK CHOUX CHOWS CHUBS CHUFF CHUMP CHURL CHURN CHURR CHYME CIAOS
CILIA CINCH CIRCA CIRRI CITED CITES CIVET CIVIC CLACK CLADE CLADS CLAST CLAVE CLAYS CLEAT CLEFS
CLEFT CLEWS CLIME CLINK CLODS CLOMP CLONK CLOPS CLOTS CLOUT CLOVE CLOYS CLUED COBLE COCAS COCCI
COCKS COCOS CODAS CODEC CODER CODEX CODON COEDS COHOS COIFS COKED COKES COKEY COLEY COLIC COLON
COLTS COMAE COMER COMIC COMMS COMPO COMPS CONCH CONDO CONED CONGA CONIC CONKS CONTD COOED COOEE
COOPS COOTS COPAY COPER COPRA COPSE CORED CORER CORKY CORMS CORPS COSES COTES COUPE COUPS COVED
COVEN COVET COVEY COWED COWLS COXED COXES COYED COYER COYLY COYPU COZEN CRAGS CRANK CRAPE CRASS
CRAWS CRAYS CRAZE CREDO CREED CREEK CREEL CREME CREPE CRICK CRIER CRIMP CRISS CROCK CROFT CRONE
CRONY CROON CROUP CRUDS CRUET CRUFT CRUMP CRURA CRUSE CRYPT CUBER CUBIC CUBIT CUING CULLS CULPA
CUMIN CUPID CUPPA CURDS CURER CURIA CURIE CURIO CURSO CUSHY CUSPS CUTES CUTEY CUTIE CUTUP CYANS
CYBER CYCAD CYDER CYNIC CYSTS CZARS DACES DACHA DADOS DAFFY DAGGY DALES DALLY DAMPS DANDY DANGS
DARER DARKS DARNS DATER DATUM DAUBS DAUNT DAVIT DAYAN DDING DEARY DEBAR DEBIT DEBUG DEBUT DECAF
DECAL DECOR DECRY DEEMS DEEPS DEFAT DEFER DEFOG DEGAS DEICE DEIFY DEIGN DEISM DEIST DEITY DELES
DELFT DELLS DELTA DELVE DEMIT DEMOB DEMOI DEMUR DEPOT DERBY DETER DETOX DEUCE DEWAR DEWED DEXES
DHOTI DHOWS DICER DICEY DICOT DICTA DIDST DIFFS DIKED DIKER DIKES DILLS DILLY DIMER DINAR DINGS
DINKY DINTS DIODE DIPPY DIRER DIRGE DIRKS DIRTS DISHY DITSY DITTO DITTY DIVAN DIVAS DIVOT DIVVY
DOBRA DOBRO DOERS DOEST DOFFS DOGES DOGGO DOGIE DOGMA DOILY DOING DOJOS DOLED DOLES DOLLY DOLOR
DOLTS DOMED DONAS DONGS DOOMY DOPAS DOPED DOPER DOPES DORKS DORKY DORSA DOTER DOUGH DOUSE DOWDY
DOWEL DOWER DOWNS DOWNY DOWRY DOWSE DOYEN DOZER DRABS DRAKE DRAMS DRATS DRAWL DRAYS DREAR DRECK
DREGS DRILY DROID DROLL DROSS DRUBS DRUID DRUPE DRYAD DRYLY DUALS DUCAL DUCAT DUCHY DUCKY DUCTS
DUDED DUFFS DULLS DULLY DUMBO DUMPY DUNCE DUNGS DUNNO DUNNY DUPED DUPER DUPES DUPLE DURST DURUM
DUSKS DUSKY DUTCH DUXES DWEEB DWELT DYADS DYERS EASER EAVES EBBED ECLAT EDEMA EDGER EDICT EDIFY
EDUCE EGGED EGGER EGRET EIDER EKING ELAND ELANS ELATE ELEGY ELFIN ELIDE ELITE ELOPE ELUDE ELUTE
ELVAN ELVEN ELVER EMBED EMCEE EMEND EMERY EMIRS EMITS EMMET EMOTE ENACT ENDER ENDOW ENDUE ENEMA
ENNUI ENROL ENSUE ENVOY EPEES EPICS EPOCH EPOXY EQUIV ERECT ERGOT ERRED ERUCT ESTER ETHER ETHIC
ETHNO ETHOS ETHYL ETUDE EVENS EVERT EVOKE EWERS EXALT EXCEL EXECS EXERT EXILE EXPAT EXPOS EXTOL
EXUDE EXULT EXURB EYERS EYRES FACER FACET FACTO FADDY FADER FADOS FAERY FAFFS FAIRE FAKER FAKIE
FAKIR FAMED FAMES FARAD FARCE FARED FARER FATED FATLY FATWA FAUNA FAUNS FAVES FAXED FAXES FAYER
FAYRE FAZED FAZES FECAL FECES FEELY FEIGN FEINT FELLA FELLS FELON FELTS FEMME FEMUR FERAL FERNY
FEROX FERRO FESTS FETAL FETAS FETED FETES FETID FETUS FEUDS FEYER FIATS FICHE FICHU FICUS FIEFS
FIFED FIFER FIFES FIGGY FILCH FILER FILET FILLY FILMY FINIS FINKS FINNY FIORD FIRER FIRTH FISTS
FITLY FIXER FJORD FLABS FLACK FLAIL FLAKS FLAMY FLANK FLAYS FLECK FLEER FLEWS FLIED FLIER FLITS
FLOES FLOGS FLORA FLOUT FLUBS FLUES FLUKY FLUME FLUNK FLUTY FLYBY FOCAL FOGEY FOIST FOLIC FOLIO
FOLLY FOOTS FORAY FORBS FORDS FORES FORGO FORMA FORTE FORUM FOSSA FOUNT FOVEA FOWLS FOXED FRACK
FRAGS FRANC FRANK FRAPS FRATS FRAYS FREER FREON FRIAR FRISK FRITZ FRIZZ FROCK FROID FROND FRONS
FROSH FRUMP FRYER FUGAL FUGGY FUGUE FULLS FUNDI FUNKS FURLS FUROR FURZE FUSEE FUSEL FUSTY FUTON
GABBY GAFFE GAFFS GAGES GAILY GAITS GALAH GALEA GALEN GALLS GAMIN GAMMA GAMMY GAMUT GANJA GAOLS
GAPER GARBS GARDE GASSY GATED GATOR GAUDY GAUSS GAUZE GAUZY GAVEL GAWKS GAWKY GAWPS GAYER GAZER
GELDS GELID GEMMY GENET GENII GENUS GEODE GEOID GESSO GETUP GHATS GIBED GIBER GIBES GILDS GILET
GILTS GIMME GIRDS GIRLY GIROS GIRTH GIRTS GISMO GISTS GITES GIVER GLACE GLADS GLAMS GLAND GLEAN
GLEES GLENS GLITZ GLOBS GLOMS GLOOP GLOSS GLOWY GLUER GLUEY GLUMS GLUON GLUTS GLYPH GMAIL GNARL
GNASH GOADS GOATY GODLY GOERS GOFER GOLLY GONER GONGS GONKS GONNA GONZO GOOFS GOONS GOOPY GORED
GORES GORPS GORSE GOTHS GOTTA GOUGE GOURD GOUTS GOUTY GRADS GRAFT GRAIL GRAYS GREBE GREPS GRIOT
GRIPE GRIST GROAT GROIN GROKS GROUT GROVE GRUEL GRUES GRUME GRUMP GUANO GUAVA GUFFS GUILD GUILE
GUISE GULAG GULCH GULLY GUMBO GUNGY GUNKS GUNKY GUNNY GUNYA GUPPY GURUS GUSHY GUSSY GUSTO GUSTY
GUTSY GUTTA GUTTY GUYED GUYER GYBED GYBES GYROS GYVED GYVES HADES HADST HAEMS HAFTS HAJJI HAKES
HALAL HALED HALER HALES HALLO HALON HAMES HAMMY HANGI HANKS HAPLY HARDS HARDY HARED HAREM HARKS
HARPY HARRY HARTS HASPS HATER HAVEN HAVER HAVES HAWED HAYED HAYER HAZED HAZER HAZES HEADY HEEDS
HEFTS HEIGH HEIST HELIX HELLS HELOT HELVE HEMPS HENCE HENGE HENNA HENRY HERBY HERTZ HEWED HEWER
HEXED HEXER HEXES HICKS HIDED HIDER HIDEY HIGHT HILTS HINDS HIPPY HIRER HIVED HOARY HOBOS HOCKS
HOCUS HODGE HOERS HOGAN HOICK HOITY HOKED HOKES HOKEY HOKUM HOLED HOLEY HOMED HOMER HOMEY HONED
HONER HONES HOOCH HOODY HOOEY HOOKY HOONS HOPER HORAS HORDE HORSY HOTLY HOTTY HOUGH HOURI HOVEL
HOWDY HUBBY HUFFY HUGER HULAS HULKS HULLO HUMPH HUMPY HUMUS HUNKY HURLY HUSKS HYDRA HYDRO HYING
HYPOS HYRAX IAMBI IAMBS ICILY ICTUS IDIOM IDLED IDLER IDLES IDYLL ILEUM ILIAC ILIUM ILLUS IMAGO
IMAMS IMBUE IMPED IMPEL IMPER INANE INAPT INCED INCUR INDIE INEPT INERT INFER INFIX INFOS INFRA
INGLE INKER INLAY INNIT INSET INSTR INTER INTRA INTRO INURE IOCTL IONAL IONIC IOTAS IPPON IRING
IRKED IRONY ISLET IVIED IVIES JABOT JADED JAFFA JAGGY JAMBS JAPAN JAPED JAPES JAUNT JAWED JEEZE
JELLO JELLS JEMMY JENNY JERKY JERRY JESTS JIBED JIBES JIFFS JIFFY JIHAD JILTS JIMMY JINGO JINKS
JINNI JINNS JITSU JIVED JIVES JOCKS JOEYS JOHNS JOIST JOKEY JONGG JOULE JOWLS JOWLY JOYED JUDOS
JULEP JUNCO JUNKS JUNKY JUNTA JUROR JUSTS JUTES KABOB KALES KANJI KAONS KAPOK KAPPA KAPUT KARAT
KARMA KAURI KAYOS KAZOO KBYTE KEELS KEENS KELPS KENDO KEPIS KETCH KEYED KEYER KHANS KICKY KIDDO
KILNS KINDA KINES KINKS KIRKS KITED KITER KITHS KLUGE KLUTZ KNAVE KNELL KNICK KNISH KNOLL KNURL
KOANS KOLAS KOOKS KOOKY KORMA KRAAL KRAFT KRILL KRONA KRONE KUDOS KUDZU KYLIE KYUDO LABOR LACER
LADED LADEN LADES LAGER LAIRD LAIRY LAITY LAMAS LAMED LAMER LAMES LANAI LAPIN LAPIS LAPSE LARCH
LARDS LARDY LARGO LASED LASES LATEX LATHS LAUDS LAVED LAVES LAXER LAXES LAXLY LAYUP LEACH LEAFS
LEERS LEERY LEFTY LEGGY LEGIT LEMMA LEMME LENTO LEPER LEPTA LETUP LEVEE LEWIS LEXER LEXES LEXIS
LIANA LIANE LIBEL LIBRA LICET LICIT LIDOS LIEGE LIENS LIEUT LIEUX LIFER LIKEN LIKER LILLY LILOS
LILTS LIMBO LIMED LIMEY LIMNS LIMOS LINGO LINGS LINTS LINTY LIPID LIPPY LISLE LISPS LITES LITHE
LIVEN LLANO LOAFS LOAMS LOAMY LOATH LOBAR LOBED LOBES LOCHS LOCOS LOCUM LOCUS LODES LOFTY LOGES
LOGIA LOGON LOINS LOLLS LONER LOONS LOONY LOPED LOPER LOPES LORES LORIS LOSSY LOTTO LOTUS LOUGH
LOUPE LOURS LOUSE LOUTS LOVEY LOWED LOWLY LUAUS LUBED LUBES LUCID LUCKS LUCRE LUDIC LUFFS LUGER
LUGES LULLS LULUS LUMEN LUPIN LUPUS LURER LUREX LURGY LURID LUSTY LUTED LUXES LYCEE LYMPH LYNCH
LYRES LYTIC MACAW MACED MACER MACES MACHO MACRO MAFIA MAFIC MAGUS MAIMS MAIZE MALAR MALTS MALTY
MAMBA MAMBO MAMMA MAMMY MANED MANGE MANGY MANIA MANKY MANLY MANNA MANSE MANTA MARAE MARAS MARDY
MARGE MARIA MARLS MARTS MASER MATAI MATER MATEY MATTE MATZO MAULS MAVEN MAWED MAXED MAXES MAXIM
MAXIS MAYST MAZED MAZER MEADS MEALY MEANY MECCA MEEDS MELDS MELEE MERER MERES MESAS MESON METED
METES METHS METRO MEWED MEWLS MEZZO MICAS MICRO MIDDY MIDIS MIDST MIENS MIFFS MIKED MIKES MILCH
MILDS MILER MILTS MIMEO MIMER MINAS MINGY MINIM MINIS MINKE MINKS MIRED MIRES MIRTH MISDO MISES
MITER MITRE MOCHA MODAL MODEM MODUS MOGGY MOGUL MOILS MOIRE MOLAL MOLAR MOLLS MOLLY MOLTS MOMMA
MONAD MONOS MOOCH MOOTS MOPER MOPEY MORAY MOREL MORES MORNS MORON MORPH MOSEY MOTES MOTET MOTIF
MOUED MOUES MOULT MOUSY MOVER MOXIE MUCUS MUFFS MUFTI MUGGY MULCH MULCT MULED MULLS MULTI MUMBO
MUMPS MUNGA MUNGE MUNGS MUONS MURKS MURRI MUSER MUSKY MUSSY MUSTS MUTER MUTTS MUZAK MUZZY MYNAH
MYNAS MYRRH NAANS NABOB NACRE NADIR NAIAD NAIFS NAIVE NAMBY NAMER NAPES NARCS NARKS NARKY NASAL
NATAL NATCH NATTY NAVAL NAVES NAVIG NAVVY NEAPS NEATH NEEPS NERVY NETTS NEVUS NEWEL NEWSY NEXUS
NICHE NIFFY NIFTY NILLY NIMBI NIMBY NINNY NISEI NITER NITID NITRE NITRO NIXED NIXES NOBLY NOCKS
NODAL NODDY NODES NOELS NOHOW NOIRE NOIRS NONES NONGS NOOSE NORMS NOSED NOVAE NOVAS NOWAY NROFF
NUBBY NUDER NUDES NUKED NUKES NULLS NUMBS NYMPH OAKED OAKEN OAKUM OARED OASES OATEN OBESE OBITS
OCHER OCHRE OCKER OCTAL OCTET ODDER ODIUM OECUS OFFAL OFFED OGIVE OGLED OGLER OGLES OHING OHMIC
OILER OKAPI OKAYS OKRAS OLDIE OLEOS OLOGY OMEGA OMITS ONCER ONERE ONSET OOHED OOMPH OPINE OPING
OPIUM OPTIC ORALS ORANG ORATE ORBED ORIEL ORRIS ORTHO OSIER OUSTS OUTDO OUTED OUTGO OUTRE OUTTA
OUZOS OVARY OVATE OVERS OVERT OVOID OVULE OVUMS OWLET OXBOW OXIDE PACEM PACER PACEY PADDY PADRE
PAEAN PAGAN PAGER PALEA PALED PALES PALLS PALLY PALMY PALPI PALPS PALSY PAMBY PANAX PANED PANKY
PANTO PAPAL PAPAW PAPPI PAPPY PARAS PARCH PARED PARER PARES PARKA PARKY PARRY PARSE PASHA PASSE
PATEN PATER PATES PATSY PATTY PAVER PAWLS PAXES PAYED PAYEE PAYER PEAKY PEALS PEATS PEATY PECAN
PEENS PEEPY PEEVE PEGGY PEKES PEKOE PENAL PENDS PENNE PENTS PEONS PEONY PEPPY PERMS PERRY PERTS
PESOS PETER PEWEE PEWIT PHAGE PHEWS PHIAL PHISH PHLOX PHONY PHYLA PICAS PICOT PIETY PIING PIKED
PIKER PILAF PINCE PINEY PINNA PINNY PINON PINTO PINUP PIONS PIOUS PIPER PIPET PIPIT PIQUE PISTE
PITAS PITHS PITHY PITON PLAGE PLAID PLASH PLASM PLATS PLATY PLAZA PLEAT PLEBE PLEBS PLIED PLIES
PLOYS PLUMB PLUME PLUMY PLUNK PLUSH POCKS POCUS PODGY POESY POKEY POLED POLER POLIO POLKA POLOS
POLYP POLYS POMPS PONES POOED POOHS POOPS POPPA PORGY PORKS PORKY POSER POSEY POSIT POSSE POUFS
POXES PRANG PRATE PRATS PRECE PREEN PREPS PRIED PRIER PRIES PRIGS PRIMP PRION PRIOR PRISE PRIVY
PROFS PROLE PROMO PRONE PRONG PROSE PROSY PROWS PROXY PRUDE PSALM PSEUD PSHAW PSYCH PUBIS PUCES
PUDGY PUKKA PULED PULES PULPS PULPY PUNKS PUNKY PUNTS PUPAE PUPAL PUREE PURGE PURIS PURLS PUSSY
PUTTS PWNED PYGMY PYRES PYXES PYXIS PZAZZ QUAFF QUAKY QUALM QUARK QUART QUASH QUASI QUAYS QUBIT
QUEER QUELL QUERN QUIFF QUINE QUINS QUINT QUIPS QUIRE QUIRK QUIRT QUOIN QUOIT QUOLL QUOTA QUOTH
RABID RADII RADIX RADON RAGAS RAGGA RAJAH RAKER RAMIE RANEE RANGY RARED RARES RASPS RASPY RATER
RATTY RAVEL RAVER RAWER RAWLY RAYED RAYON RAZED RAZES RAZOR READD REALS REAMS REARM REBAR REBID
REBUS REBUT RECCE RECON RECTI RECTO RECUR REDDY REDLY REDOX REDYE REEDY REEVE REFER REFIT REGAL
REGEX REHAB REIKI REJIG RELIT REMAP REMIT RENAL RENDS REORG REPOS RERAN RERUN RESAT RESEW RESIT
RESOW RETCH RETIE RETRO REVEL REVET REVUE REWED REWET RHEAS RHEME RHEUM RIALS RICED RICER RICES
RICKS RIDGY RIFER RIFFS RIFTS RIGOR RILED RILES RILLS RIMED RIMES RISER RITES RITZY RIVED RIVEN
RIVES RIVET RIYAL ROACH ROANS ROBED ROGER ROILS ROMEO ROMPS RONDO ROODS ROOST ROPER ROPEY ROSIN
ROTAS ROTOR ROUES ROUGE ROUSE ROUST ROUTS ROWAN ROWEL RUBES RUBLE RUCHE RUCKS RUDDY RUFFS RUING
RUMBA RUMEN RUMMY RUMOR RUMPS RUNIC RUNTY RUPEE RUSES RUSHY RUSKS RUTTY SABER SABLE SABOT SABRA
SABRE SACRA SADES SADHU SAFES SAGAS SAGER SAGOS SAHIB SAITH SAKER SAKES SALLY SALVE SALVO SAMBA
SAMES SAMEY SANER SANGS SAPPY SARAN SARGE SARIS SARKY SATAY SATED SATES SATYR SAUCY SAUTE SAVER
SAVOR SAVOY SAVVY SAXES SAYER SCADS SCAGS SCAMP SCANT SCAPE SCARP SCATS SCHMO SCHWA SCION SCOPE
SCORN SCOWS SCRAG SCRAM SCREE SCRIM SCRIP SCROD SCROG SCUDS SCULL SCUMS SCURF SCUTE SEAMY SEARS
SEBUM SECTS SEDAN SEDGE SEDGY SEDUM SEEDY SEERS SEGUE SEINE SELFY SEMIS SENNA SENOR SEPAL SEPIA
SEPOY SEPTA SERER SERFS SERGE SERIF SERUM SERVO SETAE SETAL SETTS SEVER SHADS SHAGS SHAHS SHALE
SHALT SHALY SHAMS SHANK SHAWM SHAYS SHCHI SHEAF SHEEN SHEIK SHEWN SHEWS SHIER SHIES SHILL SHIMS
SHIRE SHIRK SHIRR SHIVS SHOAT SHORN SHOWY SHUCK SHUNS SHUNT SHUTS SIBYL SICKO SICKS SIDLE SIGIL
SIGMA SILOS SILTS SILTY SIMON SINES SINEW SINGE SINUS SIRED SIRES SISAL SISES SITAR SITED SIXER
SIZER SKEET SKEIN SKEWS SKIFF SKIMP SKINT SKITE SKITS SKOAL SKUAS SKULK SKYEY SLAGS SLAIN SLAKE
SLATS SLATY SLAWS SLEWS SLIER SLIMS SLINK SLOBS SLOES SLOOP SLUED SLUES SLUNK SLURS SLYER SMILY
SMITE SMITH SMOCK SMOGS SMOKO SMOLT SMOTE SMURF SMUTS SNAFU SNAKY SNARF SNARK SNICK SNIDE SNIPE
SNITS SNOGS SNOOD SNOOK SNOOT SNOTS SNUBS SNUFF SNUGS SOCIO SOFTY SONAR SONIC SONNY SOOKS SOOTH
SOOTY SORER SORTA SOUGH SOUKS SOUPY SOURS SOUSE SOWER SPAKE SPANK SPARS SPATE SPATS SPAYS SPIEL
SPIFF SPINY SPIRY SPIVS SPLAY SPOOF SPOOL SPOOR SPRAT SPREE SPRIG SPROG SPRUE SPUME SPUMY SPUNK
SPURN SPUTA SQUAB SQUEE SQUIB STAGY STAID STANE STAPH STARK STATS STAVE STDIO STEAD STEED STEIN
STELE STENO STENT STETS STILE STINT STOIC STOKE STOMA STORK STOUP STREP STREW STRIA STRIM STROP
STUMS STYLI SUAVE SUDSY SUEDE SUERS SUETY SULFA SULLY SUMAC SUMOS SUMPS SUNUP SUPPL SUPRA SURLY
SWABS SWAGS SWAIN SWAMI SWANK SWARD SWART SWASH SWATH SWEDE SWIGS SWILL SWIZZ SWOON SWOTS SYLPH
SYNCH SYNCS SYNOD SYNTH SYSOP TABLA TABOO TABOR TACIT TAFFY TAGMA TAIGA TAINT TAKER TALKY TALUS
TAMPS TANGS TANSY TAPAS TAPIR TARDY TARED TARES TARNS TAROS TAROT TARPS TARRY TARSI TASER TATER
TAUPE TAWNY TAXER TAXON TEAKS TEALS TEARY TEATS TECHS TECHY TEEMS TELCO TELEX TEMPI TEMPS TENCH
TENET TENON TENOR TEPEE TEPID TERNS TERRY TERSE TESTY TETRA THANE THECA THEES THERM THETA THEWS
THINE THINS THOLE THONG THOUS THROE THRUM THUNK THYME TIBIA TIDED TIFFS TIKIS TILDE TILER TILTH
TINES TINGE TINGS TINNY TIPSY TITAN TITCH TITHE TITRE TIZZY TOADY TOCKS TODDY TOFFS TOFUS TOITY
TOKED TOKES TOMES TONAL TOPAZ TOPEE TOPER TOPSY TOQUE TORTE TORTS TORUS TOTED TOTEM TOTES TOUTS
TOXIN TOYED TRACT TRAGI TRANS TRAWL TREAS TREED TRESS TREWS TREYS TRIAD TRICE TRIER TRIGS TRIKE
TRILL TRINE TRITE TROMP TROPE TROTH TROVE TROWS TROYS TRUED TRUER TRUES TRUGS TRUMP TRUSS TRYST
TSARS TUBAL TUBED TUBER TUFTY TULLE TUMID TUMOR TUNER TUNNY TUPLE TUQUE TURBO TURFS TURFY TURPS
TURVY TUTTI TUXES TWAIN TWEEN TWEER TWERP TWILL TWINE TWIXT TYKES TYRED TYROS TZARS UDDER UKASE
ULCER ULNAE ULNAR UMBEL UMBER UMBOS UMBRA UMIAK UMPED UNARM UNARY UNBAN UNBAR UNBID UNCAP UNCUT
UNDUE UNFED UNFIX UNIFY UNITY UNJAM UNLAP UNLAY UNLET UNMAN UNMET UNPEG UNPIN UNSAY UNSET UNWED
UPEND UPPED URINE USAGE USURP USURY UTERI UTERO UTILE UVULA VACUA VAGUS VALES VALET VALOR VAMPS
VANES VAPED VAPES VAPID VARIX VASTS VAUNT VEEPS VEGES VELAR VELDS VELDT VELUM VENAL VENDS VERSA
VERSO VERTS VERVE VETCH VEXED VEXES VIALS VIAND VICED VIGIL VIGOR VILER VILLI VIOLS VIRAL VIREO
VISAS VISED VISES VISTA VITAE VITRO VIVAS VOCAB VODKA VOGUE VOIDS VOILA VOILE VOLTE VOTER VOUCH
VYING WACKO WACKS WADDY WADER WADGE WADIS WAGED WAIFS WAINS WAIVE WAKED WAKEN WALDO WALED WALES
WALLY WANED WANES WANLY WANNA WARES WAREZ WARTY WASHY WAVER WAXEN WEALS WEANS WEENS WEENY WEEPY
WEEST WEFTS WELTS WENDS WETLY WHAMS WHARE WHARF WHATS WHEAL WHELK WHELM WHELP WHENS WHETS WHIMS
WHINY WHIRS WHIST WHITS WHOPS WHORL WHOSO WHUPS WIGHT WIKIS WILDS WILED WILES WINCH WINED WINOS
WIPER WIRER WISED WISES WISHY WISPS WITHE WIVED WIZEN WODGE WOLDS WOLFS WOMBS WONKS WOODY WOOED
WOOER WOOSH WOOZY WORDY WORMY WRACK WREAK WREST WRITS WROTH WRYER WRYLY WURST WUSSY XENON XEROX
XTERM XYLEM XYLOL YABBY YACKS YAHOO YAKKA YAWED YAWLS YEAHS YEARN YEGGS YOBBO YOGIC YOGIS YOKED
YOKEL YOKES YONKS YORKS YOWLS YUCCA YUKKY YURTS ZAPPY ZEBUS ZESTS ZESTY ZETAS ZILCH ZINCS ZINES
ZINGS ZINGY ZIPPY ZLOTY ZONAL ZONED ZORCH

ABASED ABASER ABASES ABATED ABATER ABATES ABBESS ABBOTS ABBREV ABDUCT ABHORS ABIDER ABJECT ABJURE
ABLATE ABLEST ABLOOM ABODES ABORTS ABOUND ABRADE ABUSER ACACIA ACCEDE ACCORD ACCOST ACCRUE ACETIC
ACHENE ACHIER ACIDLY ACQUIT ACUITY ACUMEN ACUTER ACUTES ADAGES ADAGIO ADDEND ADDLED ADDLES ADDUCE
ADDUCT ADEPTS ADHERE ADIEUS ADIEUX ADIPIC ADJOIN ADJURE ADLAND ADMASS ADMINS ADNATE ADOBES ADORER
ADORNS ADROIT ADSORB ADVENT ADWARE ADZING AERATE AERIER AERIES AETHER AFFINE AFFIRM AFFRAY AFGHAN
AFIELD AFLAME AFRESH AFTERS AGAPES AGATES AGAVES AGEDLY AGEING AGEISM AGEIST AGENDA AGHAST AGILER
AGINGS AGLEAM AGONAL AGOUTI AGREER AHCHOO AIDERS AIDFUL AIKIDO AILING AIMERS AINHUM AIRBUS AIRERS
AIREST AIRGUN AIRIER AIRILY AIRMAN AIRMEN AIRWAY AISLED AKASHA AKIMBO ALASES ALBEDO ALBEIT ALBINO
ALCOVE ALDERS ALIBLE ALIGNS ALIYAH ALKALI ALKANE ALKENE ALKYDS ALLAYS ALLEGE ALLELE ALLIED ALLIER
ALLOTS ALLOYS ALLUDE ALLURE ALNICO ALOHAS ALPHAS ALPINE ALUMNA ALUMNI AMAZON AMBLER AMENED AMENER
AMERCE AMIDES AMIDST AMIGOS AMINES AMNION AMOEBA AMORAL AMOURS AMPERE AMPING AMPLER AMPULE AMULET
AMUSER ANALOG ANDERS ANDING ANEMIA ANEMIC ANGINA ANGORA ANGSTS ANIMUS ANIONS ANISES ANKLED ANKLET
ANNALS ANNEAL ANNEXE ANNOCK ANNULI ANNULS ANODES ANODIC ANOINT ANOMIC ANOMIE ANONYM ANOXIA ANOXIC
ANTHER ANTRAL ANTRUM ANURAN AORIST AORTAS AORTIC APATHY APEMAN APEMEN APEXES APHIDS APIARY APICAL
APICES APIECE APLOMB APNOEA APOGEE APOLAR APOZEM APPALL APPALS APPEND APPLET APPOSE APPROX APTEST
ARABLE ARBORS ARBOUR ARCANA ARCANE ARCHLY ARCING ARDENT ARDORS ARDOUR AREOLE ARGENT ARGONS ARGOSY
ARGOTS ARGUER ARGYLE ARIDLY ARIGHT ARISEN ARISER ARISTO ARMADA ARMERS ARMFUL ARMLET ARMORY AROUSE
ARRACK ARRANT ARRAYS ARROYO ARSINE ARSONS ARTFUL ARTIER ASANAS ASCOTS ASHCAN ASHIER ASHING ASHLAR
ASHRAM ASIDES ASKERS ASLANT ASPENS ASPICS ASSAIL ASSAYS ASSENT ASSIZE ASSORT ASTERN ASTERS ASTRAL
ASTUTE ASYLUM ATAXIA ATAXIC ATOLLS ATONAL ATONED ATONES ATONIC ATOPIC ATRIAL ATRIUM ATTARS ATTEST
ATTIRE ATTUNE AUDIOS AUDITS AUGERS AUGHTS AUGITE AUGURS AUGURY AURORA AUTEUR AUXINS AVAILS AVASTS
AVAUNT AVERSE AVERTS AVIANS AVIARY AVIATE AVIDLY AVOUCH AVOWAL AVOWED AVOWER AWAKES AWEIGH AWHILE
AWRIER AXEMAN AXEMEN AXILLA AXIOMS AXONAL AZALEA AZURES BAAING BABELS BABIED BABIER BACKER BACULA
BADDER BADGED BADMAN BADMEN BAGFUL BAGGER BAGGIE BAILEE BAILER BAILEY BAILOR BAIRNS BAITED BAITER
BALBOA BALDED BALDER BALDLY BALEEN BALERS BALING BALKED BALLED BALLER BALSAM BALSAS BANDED BANDER
BANTAM BANYAN BANZAI BAOBAB BARBEL BARBET BARBIE BARDED BARDIC BAREST BARFED BARFLY BARHOP BARIUM
BARKER BARMAN BARMEN BARNED BARNEY BARONY BARQUE BARRES BARRIO BARTER BARYON BASALT BASELY BASEST
BASHER BASIFY BASILS BASQUE BASSES BASSET BASSOS BASTED BASTER BASTES BATHER BATHOS BATIKS BATING
BATMAN BATMEN BATTEN BAULKS BAULKY BAWLER BAYING BAYOUS BAZAAR BEACHY BEADLE BEAKED BEAMER BEANED
BEARER BEATER BEAUTS BEBOPS BECALM BECKED BEDAUB BEDBUG BEDDED BEDDER BEDECK BEDIMS BEDLAM BEDPAN
BEDSIT BEEFED BEEPER BEEVES BEFALL BEFELL BEFITS BEFOGS BEFOUL BEGETS BEGONE BEGUMS BEHALF BEHEAD
BEHELD BEHEST BEHOLD BEHOVE BELATE BELAYS BELFRY BELIED BELIER BELIES BELLED BELLES BELUGA BEMIRE
BEMOAN BEMUSE BENDED BENDER BENIGN BENUMB BERATE BEREFT BERTHS BERYLS BESEEM BESETS BESOMS BESOTS
BESTED BESTER BESTIR BESTOW BETAKE BETCHA BETELS BETHEL BETIDE BETOOK BETTED BETTOR BEVELS BEVIES
BEWAIL BEZELS BEZOAR BIASES BIBBED BICARB BIDDEN BIDDER BIDETS BIDING BIFACE BIFFED BIFOLD BIGAMY
BIGEYE BIGGED BIGGIE BIGHAS BIGHTS BIGOTS BIGRAM BIGWIG BIJOUX BIKERS BILGED BILGES BILKED BILKER
BILLED BILLER BILLET BILLOW BINARY BINATE BINDER BINDII BINDLE BINGED BINGEN BINGES BINMAN BINMEN
BIOGAS BIOPIC BIOPSY BIOTIC BIOTIN BIPEDS BIRDED BIRDER BIRDIE BISECT BISQUE BISTRO BITBLT BITERS
BITMAP BITSER BIZZES BLACKS BLADED BLAHED BLAMER BLAMMO BLANCH BLAZON BLEAKS BLEARS BLEARY BLENCH
BLETCH BLIGHT BLIMPS BLINGY BLINIS BLINTZ BLITHE BLIVET BLOATS BLOBBY BLOCKY BLOGGY BLOKES BLOKEY
BLONDS BLOODS BLOODY BLOOPS BLOTTO BLOUSY BLOWER BLOWSY BLOWUP BLOWZY BLUDGE BLUELY BLUESY BLUETS
BLUING BLUNTS BLURBS BOATED BOATER BOBBIN BOBCAT BOCCIE BOCKED BODEGA BODGED BODGER BODGES BODICE
BODIED BODILY BODING BODKIN BOFFIN BOGANS BOGEYS BOGGED BOGGLE BOGIES BOGONG BOKKEN BOLERO BOLTER
BONBON BONCES BONDER BONGED BONGOS BONIER BONING BONITO BONKED BONNIE BONOBO BONSAI BONZES BOODLE
BOOGER BOOGIE BOOHOO BOOKER BOOKIE BOOKSY BOOMER BOOTEE BOOTIE BOOZED BOOZER BOOZES BOPPED BOPPER
BORAGE BORANE BORATE BOREAL BORERS BORIDE BORZOI BOSHES BOSOMS BOSOMY BOSONS BOSSER BOTANY BOTFLY
BOTNET BOULES BOVINE BOVVER BOWELS BOWERS BOWFIN BOWIES BOWLEG BOWMAN BOWMEN BOWSER BOWWOW BOWYER
BOXCAR BOXERS BOXFUL BOXIER BOYISH BRACER BRACTS BRADED BRAISE BRANDY BRANKS BRASSY BRATTY BRAVOS
BRAWNS BRAWNY BRAYED BRAYER BRAZED BRAZEN BRAZER BRAZES BREACH BREAMS BREECH BREVES BREVET BREWER
BRIBER BRIDAL BRIDLE BRIEFS BRIERS BRINED BRINER BRINES BRINKS BRISKS BROACH BROADS BROGAN BROGUE
BROILS BROKER BROLGA BRONCO BRONCS BRONZY BROODS BROODY BROTHS BRUINS BRUITS BRUNET BRUNTS BRUSHY
BRUTED BRUTER BRYONY BUBOES BUCCAL BUCKED BUCKER BUDDED BUFFED BUFFER BUFFOS BUGLED BUGLER BULBED
BULBUL BULKED BULKER BULLAE BULLED BUMBAG BUMBLE BUMMED BUMMER BUNCHY BUNCOS BUNGED BUNGLE BUNION
BUNKED BUNKUM BUNTED BUNTER BUOYED BURBLE BURBOT BUREAU BURGHS BURIER BURKAS BURKHA BURLAP BURLED
BURLER BURLEY BURNER BURQAS BURRED BURROS BURSAE BURSAR BURSTY BUSBAR BUSBOY BUSHED BUSHEL BUSHER
BUSIED BUSIES BUSING BUSKED BUSKER BUSKIN BUSMAN BUSMEN BUSTER BUSWAY BUTANE BUTENE BUTTES BUYOUT
BYGONE BYLAWS BYLINE BYNAME BYPASS BYPATH BYPLAY BYROAD BYSSUS BYWAYS BYWORD CABALA CABALS CABANA
CABBED CABERS CABLED CACAOS CACHED CACHER CACHES CACHET CACKLY CADDIE CADENT CADETS CADGED CADGER
CADGES CADRES CAECAL CAECUM CAFTAN CAGERS CAGIER CAGILY CAHOOT CAIMAN CAIRNS CAJOLE CAKING CALICO
CALIPH CALKED CALLAS CALLEE CALLER CALLOP CALLOW CALLUS CALVED CALVES CAMBER CAMEOS CAMION CAMMED
CAMPUS CANAPE CANARD CANCAN CANDID CANDOR CANERS CANINE CANING CANKER CANNER CANOED CANOLA CANONS
CANTED CANTER CANTON CANTOR CANTOS CAPERS CAPITA CAPLET CAPONS CAPSID CAPTOR CARAFE CARATS CARBOY
CARDED CARDER CARDIE CARDIO CAREEN CARESS CARETS CARHOP CARIES CARKED CARNET CARNIE CAROBS CAROMS
CARPAL CARPED CARPEL CARPER CARPUS CARREL CARTEL CARTER CARVEN CARVER CASABA CASBAH CASEIN CASHES
CASKED CASKET CASSIA CASTER CASTES CASTOR CATGUT CATION CATKIN CATNAP CATNIP CATTED CAUCUS CAUDAL
CAULKS CAUSAL CAUSER CAVEAT CAVERS CAVIAR CAVILS CAVITY CAVORT CAWING CAYMAN CAYUSE CEDARY CEDERS
CEDING CELEBS CELLED CENSER CENSOR CENSUS CENTRA CERING CERISE CERIUM CERMET CERVIX CESIUM CESSER
CHADOR CHAFED CHAFER CHAFES CHAFFS CHAISE CHAKRA CHALKY CHANCY CHAPPY CHARAS CHARDS CHARRO CHASER
CHASMS CHASTE CHEAPO CHEEPS CHEQUE CHERTS CHESTY CHEWER CHICER CHICHI CHICLE CHICLY CHIDED CHIDES
CHIMER CHINES CHINKS CHINOS CHINTZ CHIPPY CHIRAL CHIRPY CHITIN CHIVES CHIVVY CHOCCY CHOCKS CHOKER
CHOLER CHOOKS CHORAL CHOREA CHORED CHOWED CHRISM CHROMA CHROME CHUKKA CHUMMY CHUMPS CHUPPA CHURLS
CHURNS CHUTED CHYMES CICADA CILIUM CINDER CIPHER CIRQUE CIRRUS CISTUS CITIED CITING CITRIC CITRON
CIVETS CIVICS CLACKS CLADES CLAMOR CLAQUE CLARET CLASTS CLAVER CLAWER CLAYED CLAYEY CLEATS CLEAVE
CLEFTS CLERGY CLERIC CLEVIS CLEWED CLICHE CLIMAX CLIMES CLINCH CLINKS CLIQUE CLIVIA CLOACA CLOCHE
CLOMPS CLONAL CLONER CLONKS CLOTHE CLOUTS CLOVEN CLOVES CLOYED CLUING CLUMPY CLUNKY COALED COALER
COATER COAXER COBALT COBBED COBBER COBBLE COBNUT COBWEB COCCIS COCCUS COCCYX COCHOA COCKED COCKER
COCKLE CODDED CODDLE CODECS CODERS CODGER CODIFY CODONS COERCE COEVAL COFFER COFFIN COGENT COGGED
COGNAC COHEIR COHERE COHOES COHORT COHOSH COINED COINER COKING COLEUS COLEYS COLICS COLLET COLLIE
COLLOQ COLONS COLTER COLUMN COMBER COMELY COMERS COMETH COMFIT COMICS COMITY COMMIE COMMIT COMPED
COMPEL COMPLY COMPOS CONCHS CONCUR CONDOR CONDOS CONEYS CONFAB CONFER CONGAS CONGER CONICS CONIES
CONING CONKED CONMAN CONMEN CONNED CONNER CONSED CONSES CONSUL CONTRA CONVEX CONVEY CONVOY COOEED
COOING COOLLY COOLTH COOPED COOPER COOTIE COPAYS COPIER COPPED COPRAS COPSED COPSES COPTER COPULA
CORBEL CORDED CORDER CORDON CORERS CORING CORKED CORKER CORNEA CORNED CORNEL CORNET CORONA CORPUS
CORRAL CORRIE CORSET CORTEX CORVES COSHED COSHES COSIGN COSILY COSINE COSMOS COSSET COSTAR COSTED
COTTAR COTTED COTTER COUGAR COULEE COULIS COUPED COUPES COVARY COVENS COVERT COVETS COVEYS COVING
COWING COWLED COWMAN COWMEN COWPAT COWPOX COWRIE COXING COYEST COYING COYPUS COZENS COZIES COZILY
CRABBY CRAGGY CRANKS CRANNY CRAPES CRATED CRAVAT CRAVEN CRAVER CRAWLY CRAZES CRECHE CREDOS CREEDS
CREEKS CREELS CREMES CRENEL CREOLE CREPED CREPES CREWED CREWEL CRICKS CRIERS CRIMED CRIMPS CRIPES
CRISES CRITIC CROCKS CROCUS CROFTS CRONES CROONS CROTCH CROUPS CROUPY CRUDDY CRUDER CRUDES CRUELS
CRUETS CRUFTS CRUFTY CRUMBY CRUMMY CRUSES CRUXES CRYPTO CRYPTS CUBBED CUBERS CUBICS CUBISM CUBIST
CUBITS CUDGEL CUEING CUFFED CULLED CULLER CULLET CULPAS CUMBER CUMINS CUMULI CUPFUL CUPIDS CUPOLA
CUPPAS CUPRIC CUPULE CURACY CURARE CURATE CURBED CURDED CURDLE CURERS CURIAE CURIAL CURIES CURIOS
CURIUM CURLER CURLEW CURTER CURTLY CUSPED CUSPID CUSSED CUSSER CUSSES CUTELY CUTESY CUTEYS CUTIES
CUTLER CUTLET CUTOFF CUTOUT CUTTLE CUTUPS CYANIC CYBRID CYCADS CYCLER CYCLIC CYDERS CYGNET CYNICS
CYPHEL CYPHER CYSTIC DABBER DABBLE DACHAS DACTYL DADOES DAEMON DAFTLY DAHLIA DAISES DALETH DAMASK
DAMMED DAMPED DAMPLY DAMSON DANDER DANDLE DANGED DANISH DANKER DANKLY DAPPER DAPPLE DARERS DARKED
DARKLY DARNED DARNER DARTER DASHER DATERS DATIVE DATUMS DAUBED DAUBER DAUNTS DAVITS DAYBED DEACON
DEADEN DEADER DEAFER DEAFLY DEANED DEARTH DEAVES DEBARK DEBARS DEBASE DEBITS DEBTOR DEBUGS DEBUNK
DEBUTS DECAFF DECAFS DECALS DECAMP DECANT DECEIT DECILE DECKER DECKLE DECLAW DECOCT DECORS DECREE
DEDUCE DEDUCT DEEDED DEEJAY DEEMED DEFACE DEFAME DEFATS DEFCON DEFECT DEFERS DEFFER DEFIER DEFILE
DEFOGS DEFORM DEFRAG DEFRAY DEFTER DEFTLY DEICED DEICER DEICES DEIGNS DEISMS DEISTS DEJECT DELFTS
DELINT DELTAS DELUDE DELUGE DELUXE DELVED DELVER DELVES DEMEAN DEMISE DEMIST DEMITS DEMOBS DEMODE
DEMOED DEMOTE DEMURE DEMURS DENARY DENGUE DENIER DENNED DENOTE DENSER DENTAL DENTIL DENTIN DENTIS
DENUDE DEPICT DEPLOY DEPORT DEPOSE DEPOTS DEPUTE DERIDE DERMAL DERMIS DESALT DESCRY DESEED DESIST
DESPOT DETACH DETERS DETUNE DEUCED DEUCES DEVEIN DEVKIT DEVOID DEVOUT DEWARS DEWIER DEWING DEWLAP
DEXTER DHARMA DHOTIS DIADEM DIALOG DIATOM DIBBLE DICIER DICKER DICKEY DICOTS DICTUM DIDDLE DIDDLY
DIDOES DIETER DIFFED DIGRAM DIKING DIKTAT DIMERS DIMITY DIMPLY DIMWIT DINARS DINGED DINGLE DINGUS
DINKER DINKUM DINNED DINTED DIODES DIOXIN DIPOLE DIPPER DIRELY DIREST DIRGED DIRGES DIRNDL DISANT
DISBAR DISBUD DISCUS DISOWN DISPEL DISSED DISTAL DISTIL DISTRO DISUSE DITHER DITTOS DITZES DIVANS
DIVEST DIVINE DIVOTS DOABLE DOBBED DOBBIN DOCENT DOCILE DOCKER DOCKET DODDER DODDLE DODGER DOFFED
DOGDOM DOGGED DOGIES DOGLEG DOGMAS DOGNAP DOINGS DOLING DOLLED DOLMAN DOLMEN DOLOUR DOMAIN DOMING
DONGED DONGLE DONNAS DONUTS DOODAD DOODAH DOOPER DOORED DOPANT DOPERS DOPIER DOPING DORIES DORMER
DORSAL DORSUM DOSAGE DOSSED DOSSER DOSSES DOTAGE DOTARD DOTCOM DOTERS DOUBLY DOUGHS DOUGHY DOURER
DOURLY DOUSED DOUSER DOUSES DOVISH DOWELS DOWERS DOWNED DOWNER DOWSED DOWSER DOWSES DOYENS DOZERS
DOZIER DOZILY DRABLY DRAGGY DRAKES DRAPER DRAWEE DRAWLS DRAYED DRECKY DREDGE DREGGY DRESSY DRIPPY
DRIVEL DROGUE DROIDS DROLLS DROLLY DROMOI DROMOS DRONER DRONGO DROPSY DROVED DROVER DROVES DROWSE
DRUDGE DRUGGY DRUIDS DRUNKS DRUPES DRYADS DRYISH DUALLY DUBBED DUBBER DUBBIN DUCATS DUCKER DUCTED
DUDING DUELED DUELER DUELLA DUENNA DUFFED DUFFEL DUFFER DUGOUT DULCET DULLED DUMBED DUMBLY DUMBOS
DUMDUM DUMPER DUNCES DUNGED DUNKER DUNNED DUNNER DUPERS DUPING DUPION DUPLET DUPLEX DURESS DURRIE
DURUMS DUSKED DWEEBS DYADIC DYBBUK DYNAMO DYNODE EAGLED EAGLET EARFUL EARNER EARTHY EASIES EATERY
EBBING ECHOER ECHOEY ECHOIC ECZEMA EDDIED EDDIES EDEMAS EDGERS EDGIER EDGILY EDICTS EDUCED EDUCES
EERIER EERILY EFFACE EFFETE EFFIGY EFFLUX EFFUSE EGGING EGGNOG EGOISM EGOIST EGRESS EGRETS EIDERS
EJECTA ELANDS ELAPSE ELATER ELATES ELFINS ELFISH ELICIT ELIDED ELIDES ELITES ELIXIR ELODEA ELOPED
ELOPER ELOPES ELUATE ELUDED ELUDES ELUTED ELVERS ELVISH EMBALM EMBANK EMBARK EMBEDS EMBODY EMBOLI
EMBOSS EMBRYO EMCEED EMCEES EMENDS EMETIC EMIGRE EMOTED EMOTES EMPATH EMPLOY EMPTED EMPTOR ENACTS
ENAMEL ENAMOR ENCAGE ENCAMP ENCASE ENCASH ENCODE ENCORE ENCYST ENDEAR ENDERS ENDIAN ENDIVE ENDOWS
ENDUED ENDUES ENDURO ENEMAS ENFOLD ENGRAM ENGULF ENIGMA ENJOIN ENLACE ENLIST ENMESH ENMITY ENNUIS
ENRAGE ENRICH ENROLL ENROLS ENSIGN ENSUED ENSUES ENTAIL ENTICE ENTITY ENTOMB ENTRAP ENTREE ENVIER
ENVOYS ENZYME EOLIAN EOLITH EPOCHS EQUATE EQUINE EQUITY ERBIUM ERECTS ERGOTS ERMINE ERRANT ERRATA
ERRING ERSATZ ERUCTS ESCHEW ESCORT ESCROW ESCUDO ESPIAL ESPIED ESPIES ESPRIT ESTEEM ESTERS ESTRUS
ETALON ETCHED ETCHER ETCHES ETHANE ETHERS ETHICS ETHNIC ETHYLS ETUDES EUCHRE EULOGY EUNUCH EUREKA
EVADER EVENED EVENER EVERTS EVILER EVILLY EVINCE EVOKED EVOKES EXACTS EXALTS EXCELS EXCESS EXCISE
EXEMPT EXERTS EXEUNT EXHORT EXHUME EXILED EXILES EXODUS EXPATS EXPEND EXPIRY EXTANT EXTENT EXTOLS
EXTORT EXUDED EXUDES EXULTS EXURBS EYEFUL EYELET FABBED FABLER FACADE FACETS FACIAL FACIES FACILE
FACTLY FADERS FAECAL FAECES FAERIE FAFFED FAILLE FAINER FAIRED FAJITA FAKERS FAKIES FAKIRS FALLER
FALLOW FALSER FALTER FAMISH FANBOY FANDOM FANGED FANOUT FARADS FARCES FARINA FARING FARROW FASCIA
FATALE FATHOM FATING FATTED FATWAS FAUCET FAUNAL FAUNAS FAWNED FAWNER FAXING FAYEST FAZING FEALTY
FECUND FEDORA FEEBLY FEEDER FEEING FEIGNS FEIJOA FEINTS FEISTY FELINE FELLAH FELLAS FELLED FELLER
FELONS FELONY FELTED FEMMES FEMURS FENCER FENDER FENNEL FERRIC FERULE FERVID FERVOR FESCUE FESSED
FESSES FESTAL FETING FETTER FETTLE FEUDAL FEUDED FEYEST FEZZED FEZZES FIANCE FIASCO FIBBER FIBERS
FIBRED FIBRIL FIBRIN FIBULA FICHES FICHUS FICKLE FIESTA FIFERS FIFING FIGGED FILERS FILIAL FILLER
FILLIP FILMIC FILTHS FINERY FINIAL FINITE FINKED FINNED FIORDS FIRERS FIRKIN FIRMED FIRTHS FISCAL
FISHER FISTED FITFUL FIXATE FIXERS FIXITY FIZZER FJORDS FLACKS FLAGON FLAILS FLAKER FLAMBE FLAMEN
FLAMER FLANGE FLANKS FLAPPY FLATLY FLATUS FLAUNT FLAXEN FLAXES FLAYED FLAYER FLECKS FLEDGE FLEECY
FLESHY FLIERS FLIEST FLINTS FLINTY FLIPPY FLIRTY FLOATY FLORAS FLORET FLORID FLORIN FLOSSY FLOURY
FLOUTS FLUKED FLUMED FLUMES FLUNKS FLUNKY FLUORO FLURRY FLUTED FLUXED FLUXES FLYBYS FLYEST FLYMAN
FLYMEN FLYWAY FOALED FOAMER FOBBED FODDER FOETAL FOETID FOETUS FOGDOG FOGEYS FOGGED FOGIES FOIBLE
FOISTS FOLATE FOLIAR FOLIOS FOLKIE FOLKSY FOMENT FONDER FONDUE FOOBAR FOODIE FOOTED FOOTER FOOTLE
FOOZLE FOPPED FORAGE FORAYS FORCER FORDED FOREGO FORGER FORKED FORKER FORMAE FORMAS FORMIC FORTES
FORUMS FOULER FOULLY FOUNTS FOVEAE FOVEAL FOWLED FOWLER FOXIER FOXILY FOXING FRACAS FRACKS FRAILS
FRAMER FRANCS FRANKS FRAPPE FREEST FRENCH FREONS FRESCO FRIARS FRIARY FRIEZE FRIGID FRISKS FRISKY
FROCKS FROLIC FRONDS FROWZY FRUGAL FRUMPS FRUMPY FRYERS FTPERS FTPING FUDDLE FUDGED FUDGES FUELED
FUGUED FUGUES FUHRER FULLED FUMIER FUNDER FUNDUS FUNGAL FUNKED FUNNER FURIES FURLED FURORE FURORS
FURRED FURROW FURZES FUSEES FUSION FUSSER FUTILE FUTONS FUTZED FUTZES FUZZED FUZZES GABBED GABBLE
GABLED GABLER GADDED GADDER GADFLY GAFFED GAFFER GAFFES GAGGER GAGGLE GAIETY GAINER GAINLY GAITER
GALEAE GALENA GALLED GALLEY GALOOT GALORE GALOSH GAMBIT GAMBOL GAMELY GAMEST GAMETE GAMGEE GAMIER
GAMIFY GAMINE GAMINS GAMMAS GAMUTS GANGER GANGLY GANNET GANTRY GAOLED GAOLER GAPERS GAPPED GARBED
GARBLE GARCON GARISH GARNER GARNET GARRET GASBAG GASHED GASHER GASIFY GASLIT GASMAN GASMEN GASPER
GASSED GASSER GASSES GATING GATORS GAUCHE GAUCHO GAUGED GAUGER GAUZED GAUZES GAVELS GAWKED GAWKER
GAWPED GAYEST GAZEBO GAZERS GAZUMP GEDDIT GEEING GEEKED GEEZER GEISHA GELCAP GELDED GELLED GEMMED
GENERA GENETS GENIAL GENNED GENOME GENTRY GEODES GEOTAG GERUND GETTER GETUPS GEWGAW GEYSER GHETTO
GIBBER GIBBET GIBBON GIBING GIBLET GIGGED GILDED GILDER GILETS GILLED GILLER GILLIE GIMLET GIMMES
GINKGO GINNED GIRDED GIRDER GIRDLE GIRLIE GIRTED GIRTHS GISMOS GIVENS GIVERS GIVETH GLACES GLACIS
GLADDY GLAIVE GLANDS GLASSY GLAZER GLEANS GLIBLY GLIDER GLITZY GLOBED GLOOMS GLOOPY GLOPPY GLOVER
GLOWER GLUERS GLUIER GLUMLY GLUONS GLUTEI GLYCOL GLYPHS GNARLS GNARLY GNAWER GNEISS GNOMIC GNOMON
GOADED GOALED GOATEE GOBBED GOBBET GODSON GOFERS GOITER GOITRE GOLDER GONERS GONGED GOOBER GOODER
GOODLY GOOFED GOOGLY GOOIER GOOSED GOOSES GOPHER GORGED GORGER GORGON GORIER GORILY GORING GORSES
GOSHES GOSPEL GOTCHA GOUGED GOUGER GOUGES GOURDE GOURDS GOWNED GRABBY GRADER GRAFTS GRAHAM GRAILS
GRAINY GRAMMA GRAMME GRANDS GRANGE GRATER GRATIN GRATIS GRAVED GRAVEN GRAVER GRAVID GRAYED GRAYER
GRAZER GREATS GREBES GREEDS GREYED GREYER GREYLY GRIDED GRIEFS GRILLE GRILSE GRIMED GRIOTS GRIPED
GRIPER GRIPES GRIPPE GRISLY GRIVET GROATS GROINS GROTTO GROUCH GROUSE GROUTS GROVEL GROVER GROVES
GROWER GROYNE GRUELS GRUFFS GRUMES GRUMPS GRUNGE GRUNGY GUANOS GUAVAS GUFFAW GUIDER GUILDS GUILTS
GUINEA GUISES GULAGS GULDEN GULLED GULLET GULLEY GULPER GUMBOS GUMMED GUNMAN GUNMEN GUNNED GUNNEL
GUNNER GUNYAH GURNEY GUSHER GUSSET GUSTED GUVNOR GUYERS GUYING GYBING GYPSUM GYRATE GYVING HABEAS
HACKLE HADRON HAFNES HAFTED HAGGIS HAGGLE HAILER HAJJES HAJJIS HALALS HALEST HALIDE HALING HALITE
HALLOO HALLOS HALLOW HALOED HALTER HAMMED HANDER HANGUP HANKER HANSOM HARASS HAREMS HARING HARKED
HARKEN HARMER HARPED HARPER HARROW HASHED HASHER HASHES HASPED HASTED HASTES HATBOX HATERS HATPIN
HATTED HATTER HAULER HAUNCH HAVENS HAVERS HAVOCS HAWING HAWKED HAWKER HAWSER HAYING HAYMOW HAZERS
HAZIER HAZILY HAZING HAZMAT HEARER HEARTH HEAVER HECKLE HECTOR HEDGED HEDGER HEEDED HEEHAW HEELER
HEFTED HEGIRA HEIFER HEISTS HELMED HELOMA HELOTS HELTER HELVES HEMMED HEMMER HEMPEN HENNAS HEPPER
HERALD HERDER HEREAT HEREBY HEREIN HEREOF HEREON HERESY HERETO HERNIA HEROIN HETERO HEWERS HEWING
HEXANE HEXING HEYDAY HIATUS HICKEY HIDERS HIEING HILTED HINGER HINTER HIPPED HIPPER HIRERS HISSER
HITHER HITTER HIVING HOAGIE HOAXED HOAXER HOBBED HOBBIT HOBNOB HOCKED HODGES HOGANS HOGGER HOGNUT
HOGTIE HOICKS HOKIER HOKING HOLDUP HOLIER HOLIES HOLING HOLISM HOLIST HOLLER HOMAGE HOMBRE HOMELY
HOMERS HOMEYS HOMIER HOMILY HOMING HOMINY HONCHO HONERS HONING HONKER HOODOO HOOEYS HOOFED HOOFER
HOOKAH HOOKER HOOKUP HOOPED HOOPER HOOPLA HOOTER HOPPER HORDED HORDES HORNER HORSED HORSEY HOSIER
HOSTLY HOTBED HOTBOX HOTKEY HOTPOT HOTROD HOTTED HOTTIE HOURIS HOUSER HOVELS HOWDAH HOWLER HOYDEN
HUBBUB HUBCAP HUBRIS HUGEST HUGGER HULAED HULKED HULLED HULLER HULLOS HUMBLY HUMBUG HUMERI HUMMER
HUMORS HUMPED HUMPHS HUNKER HURLER HURTER HUSKED HUSKER HUSSAR HUTTED HUZZAH HYAENA HYBRID HYDRAS
HYDROS HYMNAL HYMNED HYMNIC HYPERS HYPNIC HYPOED HYSSOP IAMBIC IAMBUS IBEXES IBIDEM IBISES ICEBOX
ICECAP ICEMAN ICEMEN ICINGS ICKIER ICONIC IDEATE IDIOCY IDIOMS IDLERS IDLEST IDLING IDYLLS IFFIER
ILLUME IMAGED IMAGER IMAGOS IMBIBE IMBUED IMBUES IMMURE IMPAIR IMPALA IMPALE IMPART IMPEDE IMPELS
IMPEND IMPERF IMPING IMPISH IMPOSE IMPOST IMPUGN IMPURE IMPUTE INANER INANES INBORN INBRED INCANT
INCEPT INCING INCISE INCITE INCUBI INCURS INDENT INDICT INDIES INDIGO INDITE INDIUM INDUCE INDUCT
INERTS INFAMY INFERS INFILL INFIRM INFLOW INFLUX INFUSE INGEST INHERE INHOLD INJECT INKERS INKIER
INKING INKJET INLAID INLAYS INLIER INLINE INMOST INNATE INNERS INNING INROAD INRUSH INSEAM INSETS
INSOLE INSTAL INSTAR INSTEP INSTIL INSURE INTAKE INTENT INTERJ INTERN INTERS INTONE INTROS INTUIT
INURED INURES INVERT INVOKE IODATE IODIDE IODINE IODISE IODIZE IONICS IONISE IONIZE IPECAC IPPONS
IRATER IREFUL IRENIC IRIDES IRITIS IRKING IRONER IRRUPT ISLETS ISOBAR ISOMER ISPELL ISSUER JABBER
JABOTS JACKED JACKER JADING JAFFAS JAILER JALOPY JAMBED JAMBES JAMMER JANDAL JANGLY JAPANS JAPING
JARFUL JARGON JARRAH JARRED JASPER JAUNTS JAUNTY JAWING JAZZED JAZZES JEERER JEJUNA JEJUNE JELLED
JELLOS JENNET JERKER JERKIN JESTED JETSAM JETTED JIBBED JIBING JIGGED JIGGER JIGGLY JIHADS JILTED
JILTER JINGLY JINKED JITNEY JITTER JIVING JOBBED JOBBER JOCOSE JOCUND JOGGLE JOHNNY JOINER JOISTS
JOJOBA JOKIER JOKILY JOLTER JOSHED JOSHER JOSHES JOTTER JOULES JOUNCE JOUNCY JOURNO JOVIAL JOYING
JOYOUS JOYPAD JUBBLY JUDDER JUDGER JUDOKA JUGFUL JUGGED JUGULI JUICED JUICER JUJUBE JULEPS JUNCOS
JUNKED JUNKER JUNKET JUNKIE JUNTAS JURIED JURIST JURORS JUSTER JUSTLY KABOOM KABUKI KAFTAN KAHUNA
KAISER KAKAPO KAOLIN KAPPAS KARAKA KARATS KARMAS KARMIC KATIPO KAYOED KAZOOS KBYTES KEELED KEELER
KEENED KEENLY KEGGED KELPED KELVIN KENNED KERNED KETONE KEYERS KEYING KEYPAL KHAKIS KIBBLE KIBITZ
KIBOSH KICKER KIDDER KIDDIE KIDDOS KILNED KILOHM KILTED KILTER KIMONO KINDLE KINGED KINGLY KINKED
KIPPED KIRSCH KISMET KISSER KITBAG KITERS KITING KITSCH KITTED KLAXON KLUDGE KLUGED KLUGES KLUTZY
KNACKS KNAVES KNELLS KNIFED KNIFES KNOBBY KNOLLS KNOTTY KNOWER KNOWNS KNURLS KOPECK KOPEKS KOSHER
KOTUKU KOWHAI KOWTOW KRAALS KRILLS KRONER KRONOR KRONUR KUCHEN KUDZUS KULAKS KUMARA KVETCH KWANZA
KYLIES LABIAL LABILE LABIUM LABORS LACIER LACKEY LACTIC LACUNA LADDED LADDIE LADING LADLED LAGERS
LAIRDS LAIRED LAMBDA LAMBED LAMBER LAMELY LAMENT LAMERS LAMEST LAMINA LAMING LAMISH LAMMED LAMPED
LAMPER LANAIS LANCED LANCER LANCET LANDAU LANDER LANKER LANKLY LAPDOG LAPINS LAPPET LAPSED LAPSER
LAPSES LARDED LARGES LARGOS LARIAT LARKED LARKER LARVAL LARYNX LASHER LASING LASSIE LATENT LATHED
LATHER LATISH LAUDED LAUDER LAUDUM LAUREL LAVAGE LAVING LAVISH LAWFUL LAWMAN LAWMEN LAXEST LAXITY
LAYMAN LAYMEN LAYOFF LAYUPS LAZIED LAZIES LAZULI LEADED LEADEN LEAFED LEAKER LEANER LEANLY LEAPER
LEASER LEASTS LEAVED LEAVEN LEAVER LEDGER LEERED LEEWAY LEFTER LEGACY LEGALS LEGATE LEGATO LEGION
LEGMAN LEGMEN LEGUME LEMMAS LEMONY LENDER LENSED LENSER LENTOS LEPERS LEPTIN LEPTON LESION LESSEE
LESSEN LESSOR LETUPS LEVEES LEVIED LEVIER LEVIES LEVITY LEXEME LEXERS LIABLE LIAISE LIANAS LIANES
LIBBED LIBELS LIBERA LIBERO LIBRAE LICHEE LICHEN LICKER LIDDED LIEDER LIEFER LIEGES LIFERS LIFTER
LIGAND LIGATE LIGNUM LIKENS LIKEST LILIED LILTED LIMBED LIMBER LIMBIC LIMBOS LIMEYS LIMIER LIMING
LIMNED LIMPER LIMPID LIMPLY LINAGE LINDEN LINEAL LINEUP LINGUA LINKER LINKUP LINNET LINTED LINTEL
LIPASE LIPIDS LIQUOR LISLES LISPED LISPER LISSOM LITANY LITCHI LITHER LITMUS LIVENS LIVERY LIVEST
LLANOS LOADER LOAFED LOAFER LOANER LOBBER LOBULE LOCALE LOCKUP LOCOER LOCUMS LOFTED LOFTER LOGGER
LOGGIA LOGICS LOGIER LOGION LOGJAM LOGOFF LOGONS LOGOUT LOITER LOLCAT LOLLED LOLLER LOLLOP LONERS
LOOFAH LOOKER LOOKUP LOONIE LOOPER LOOSED LOOSES LOOTER LOPING LOPPED LOPPER LORDED LORDLY LOTTOS
LOUCHE LOUDEN LOUGHS LOUPES LOURED LOUSED LOUSES LOUVER LOUVRE LOVEYS LOWBOY LOWING LOWISH LUBBER
LUBING LUCENT LUCKED LUCRES LUFFED LUGGER LULLED LUMBAR LUMBER LUMENS LUMMOX LUMPED LUMPEN LUMPER
LUNACY LUNARS LUNATE LUNGER LUPINE LUPINS LURKER LUSHER LUSHES LUSHLY LUSTER LUSTRE LUTEIN LUTING
LUXATE LYCEUM LYCHEE LYMPHS LYRIST LYSINE MACAWS MACHOS MACING MACRON MACROS MADAMS MADCAP MADDED
MADDEN MADMEN MADRAS MAFIAS MAGICS MAGMAS MAGNUM MAHOUT MAILER MAIMED MAIMER MAIZES MAKEUP MALADY
MALICE MALIGN MALLEE MALLOW MALOTI MALTED MAMBAS MAMBOS MAMMON MANANA MANEGE MANFUL MANGED MANGER
MANGES MANGLE MANIAS MANICS MANILA MANIOC MANNAS MANQUE MANSES MANTAS MANTEL MANTES MANTIC MANTID
MANTIS MANTLE MANTRA MANUKA MAPPER MARACA MARAUD MARINA MARKKA MARKUP MARLED MARLIN MARMOT MARQUE
MARRED MARTED MARTEN MARTIN MARTYR MASERS MASHER MASHUP MASJID MASKER MASQUE MASSED MASSIF MASTED
MASTIC MATERS MATEYS MATILY MATINS MATRES MATRIX MATRON MATTED MATTES MATZOH MATZOS MATZOT MAULED
MAULER MAUVES MAVENS MAWING MAXIMA MAXIMS MAXING MAYBES MAYDAY MAYFLY MAYHAP MAYING MAZIER MAZILY
MAZING MEAGER MEAGRE MEANLY MECCAS MEDIAE MEDIAL MEDIAN MEDIAS MEDICO MEDLEY MEDUSA MEEKER MEEKLY
MEETER MEETLY MEETUP MEGOHM MELDED MELEES MELTER MEMOIR MENAGE MENDER MENIAL MENINX MENSCH MENSES
MENTOR MERCER MEREST MERGER MERINO MERLIN MERMAN MERMEN MESCAL MESHED MESHES MESIAL MESONS METHYL
METIER METING METROS METTLE MEWING MEWLED MEWSES MEZZOS MIASMA MICKEY MICRON MICROS MIDDEN MIDRIB
MIDSTS MIFFED MIGHTS MIKADO MIKING MILADY MILDEN MILDEW MILERS MILIEU MILKER MILLED MILLER MILLET
MILORD MILTED MILTER MIMOSA MINCER MINDER MINIFY MINIMA MINIMS MINNOW MINTED MINTER MINUET MINXES
MIRAGE MIRIER MIRING MIRTHS MISCUE MISDID MISERS MISFIT MISHIT MISLAY MISLED MISSAL MISSUS MISTED
MISTLE MISUSE MITERS MITRED MITRES MIZZEN MOANER MOATED MOBBER MOBCAP MOCHAS MOCKER MODALS MODDED
MODDER MODEMS MODISH MODULE MODULI MODULO MOGGIE MOGULS MOHAIR MOIETY MOILED MOIRES MOLARS MOLDER
MOLTED MOLTER MOMMAS MONADS MONEYS MONGER MONIES MONISM MONIST MONODY MOONED MOOTED MOOTER MOPEDS
MOPERS MOPIER MOPILY MOPISH MOPOKE MOPPET MORALE MORASS MORAYS MORBID MORELS MORGUE MORONS MOROSE
MORPHS MORRIS MORROW MORSEL MORTAR MORTEM MOSEYS MOSHED MOSHES MOSSED MOTETS MOTIFS MOTILE MOTLEY
MOTTLE MOUING MOULTS MOUSED MOUSER MOUSES MOUSEY MOUTHY MOUTON MOVERS MOZZIE MUCKER MUCOSA MUCOUS
MUFFED MUFTIS MUGFUL MUGGER MUGGLE MUKLUK MULCTS MULING MULISH MULLAH MULLED MULLET MUMMED MUMMER
MUNGED MUNGER MUNGES MURKER MUSCAT MUSCLY MUSHED MUSHER MUSHES MUSICS MUSKEG MUSKET MUSKIE MUSKOX
MUSLIN MUSSED MUSSES MUSTER MUTELY MUTEST MUTUAL MUUMUU MYNAHS MYOPIA MYOPIC MYOSIN MYRIAD MYRRHS
MYRTLE MYSTIC MYTHIC MYXOMA NABOBS NACRES NADIRS NAFFER NAGGER NAIADS NAILER NAIVER NAIVES NAMELY
NAMERS NAPALM NAPPER NASALS NATTER NAUGHT NAUSEA NEATEN NEBULA NECKED NECKER NEEDER NEGATE NELSON
NEOCON NERVED NESTER NETHER NETTER NEURAL NEURON NEUTER NEWBIE NEWELS NEWISH NEWTON NIACIN NIBBED
NICETY NICHED NICHES NICKER NICKLE NIGGLE NIGHER NIMBLY NIMBUS NIMROD NIPPER NIPPLE NITRES NITRIC
NITROX NITWIT NIXING NOBBLE NOBLER NOCKED NODDLE NODULE NOGGIN NOIRES NOISED NONAGE NONARY NONCOM
NONFAT NOOSED NOOSES NORMED NORTHS NOSHED NOSHER NOSHES NOSIER NOSIES NOSILY NOSING NOTARY NOTATE
NOTCHY NOTIFY NOTION NOUGAT NOUNAL NOVENA NOVENE NOWAYS NOWISE NUANCE NUBBIN NUBBLY NUCHAL NUCLEI
NUDELY NUDEST NUDGER NUDISM NUDIST NUDITY NUKING NUMBAT NUMBED NUMBLY NUNCIO NURSER NUTATE NUTRIA
NUTTED NUTTER NYBBLE NYLONS NYMPHS OAFISH OAKUMS OARING OBEYER OBLATE OBLIGE OBOIST OBTUSE OCCULT
OCELOT OCHRES OCKERS OCTALS OCTANE OCTANT OCTAVE OCTAVO OCTETS OCTILE OCULAR ODDITY ODIOUS ODIUMS
ODORED OEDEMA OEUVRE OFFALS OFFING OFFISH OFFSET OGLERS OGLING OGRESS OGRISH OILCAN OILERS OILIER
OILMAN OILMEN OKAPIS OKAYED OLDIES OLDISH OLEATE OLEFIN OMEGAS OMENED ONRUSH ONSETS ONSIDE ONUSES
ONYXES OODLES OOHING OOPSES OOZIER OPCODE OPENER OPIATE OPINED OPINES OPIOID OPIUMS OPTICS OPTIMA
OPUSES ORACLE ORALLY ORATED ORATES ORATOR ORBING ORCEIN ORCISH ORDAIN ORDURE ORIBIS ORIELS ORIENT
ORIOLE ORISON ORMOLU ORNATE ORNERY OROGEN OSIERS OSMIUM OSPREY OSSIFY OSTLER OTIOSE OTITIS OUCHES
OUSTED OUSTER OUTAGE OUTANG OUTBID OUTBOX OUTCRY OUTDID OUTERS OUTFOX OUTGUN OUTHIT OUTLAY OUTSET
OVALLY OVATES OVERLY OVOIDS OVULAR OVULES OWLETS OWLISH OXALIC OXBOWS OXCART OXFORD OXIDES OXISOL
OXTAIL PABLUM PACERS PACIER PACIFY PACKER PADRES PAEANS PAELLA PAEONY PAGANS PAGERS PAGODA PAJAMA
PAKEHA PALATE PALEAE PALELY PALING PALISH PALLED PALLET PALLID PALLOR PALMED PALMER PALPAL PALPUS
PALTRY PAMPAS PANAMA PANDAN PANDER PANNED PANTIE PANTOS PANZER PAPACY PAPAWS PAPAYA PAPERY PAPPUS
PAPULE PAPYRI PARERS PARIAH PARING PARISH PARITY PARKAS PARLAY PARLEY PARLOR PARODY PAROLE PARRED
PARSEC PARSED PARSER PARSES PARSON PARTER PASCAL PASHAS PASSEL PASSER PASSIM PASTER PASTIE PASTIS
PATCHY PATENT PATHOS PATINA PATINE PATOIS PATRON PATTEN PATTER PAUNCH PAUPER PAVERS PAWNED PAWNER
PAWPAW PAYDAY PAYEES PAYERS PAYOFF PAYOLA PAYOUT PEACES PEACHY PEAHEN PEALED PEARLY PEBBLY PECANS
PECTIC PECTIN PEDALO PEDANT PEDDLE PEDLAR PEEING PEENED PEEPBO PEEPER PEEVED PEEVES PEEWEE PEEWIT
PEKOES PELMET PELTER PELVIC PENDED PENMAN PENMEN PENNON PENULT PENURY PEPPED PEPSIN PEPTIC PERCHA
PERMED PERTER PERTLY PERUKE PERUSE PESETA PESTLE PESTOS PETARD PETERS PETITE PETITS PETREL PETTER
PEWEES PEWITS PEWTER PEYOTE PHAGES PHARMA PHASER PHASIC PHASOR PHENOL PHENOM PHENYL PHIALS PHLEGM
PHLOEM PHOBIC PHOEBE PHONEY PHONIC PHONON PHOOEY PHOTON PHYLUM PHYSIC PHYSIO PIAZZA PICARO PICKAX
PICKER PICKET PICOTS PIDDLE PIDDLY PIDGIN PIECER PIEING PIFFLE PIGGED PIGMAN PIGMEN PIGNUT PIGPEN
PIKERS PIKING PILAFS PILERS PILEUP PILFER PILLED PIMPLY PINATA PINCER PINEAL PINGER PINIER PINION
PINKED PINKLY PINNAE PINONS PINTOS PINUPS PINYIN PINYON PIPERS PIPITS PIPPED PIPPIN PIQUED PIQUES
PIQUET PIRACY PIROGI PISTES PISTIL PITHED PITIER PITMAN PITONS PITPAN PITTAS PITTED PIXMAP PIZAZZ
PLACER PLACID PLAGES PLAICE PLAIDS PLAINT PLANAR PLANED PLANER PLASHY PLASMA PLATEN PLATER PLATYS
PLAZAS PLEATS PLEBBY PLEBES PLENUM PLEURA PLEXOR PLEXUS PLIANT PLIGHT PLINTH PLOVER PLUCKY PLUGIN
PLUMBS PLUMED PLUMES PLUMMY PLUMPS PLUMPY PLUNKS PLUSES PLUSHY PLUTON PLYING POCKED PODDED POGROM
POINTE POKERS POKERY POKEYS POKIER POKIES POLARS POLERS POLICY POLING POLIOS POLITY POLKAS POLLED
POLLER POLYPS POMADE POMMEL POMPON PONDED PONGEE PONIED POOHED POOING POOLED POOPED POOTLE POPGUN
POPISH POPLAR POPLIN POPPAS POPPER POPPET PORKER POROUS PORTED PORTLY POSERS POSEUR POSIER POSIES
POSITS POSSES POSSUM POSTIE POTAGE POTASH POTENT POTFUL POTHER POTPIE POTTLE POUFFE POURRI POUTER
POWWOW PRANGS PRATED PRATER PRATES PRAXES PRAXIS PREAMP PRECIS PRECUT PREENS PREFAB PRELIM PREMED
PREMIX PRENUP PREPAY PREPPY PRESET PRESTO PRETAX PRETER PREWAR PRICER PRIDED PRIERS PRIMAL PRIMED
PRIMER PRIMES PRIMLY PRIMPS PRIONS PRIORI PRIORS PRIORY PRISED PRISER PRISES PRISSY PRIVET PROBER
PROLES PROLIX PROLLY PROMOS PRONGS PRONTO PROSED PROSER PROSES PROTEA PROTON PROVEN PRUDES PRUNER
PRYING PSALMS PSEUDO PSEUDS PSEUDY PSHAWS PSYCHE PSYCHO PSYCHS PUBBED PUCKER PUDDLY PUEBLO PUFFER
PUGGED PUKEKO PULING PULLER PULLET PULPAR PULPED PULPER PULPIT PULSAR PULSER PUMICE PUMMEL PUMPER
PUNCHY PUNCTA PUNDIT PUNIER PUNKER PUNNED PUNNET PUNTED PUNTER PUPATE PUPPED PURDAH PUREED PUREES
PURGED PURGER PURGES PURIFY PURINE PURISM PURIST PURITY PURLED PURSED PURSER PURVEY PUSHER PUSSES
PUTOUT PUTRID PUTSCH PUTTED PUTTEE PUTTER PUTZES PWNING PYEMIC PYKNIC PYLORI PYRENE PYRITE PYROPE
PYURIA QUAFFS QUAHOG QUAINT QUALMS QUANGO QUANTA QUANTI QUARKS QUARTI QUARTO QUARTS QUASAR QUAVER
QUBITS QUEERS QUELLS QUENCH QUEUER QUICKS QUIETS QUIFFS QUINCE QUINES QUINOA QUINSY QUINTS QUIRES
QUIRKS QUIRTS QUIZZY QUOINS QUOITS QUOKKA QUOLLS QUORUM QUOTAS QUOTER QWERTY RABBET RABBLE RACEME
RACIAL RACIER RACILY RADIAL RADIAN RADIUM RADULA RAFFIA RAGBAG RAGLAN RAGOUT RAGTAG RAILED RAILER
RAISER RAISON RAJAHS RAKISH RAMBLY RAMIES RAMIFY RAMJET RAMPED RAMROD RANCID RANCOR RANEES RANKER
RANKLE RANKLY RANTER RAPIER RAPINE RAPPEL RAPTLY RAREFY RARING RASHER RASHLY RASPED RASPER RASTER
RATBAG RATERS RATIFY RATTAN RATTED RATTER RATTLY RAVAGE RAVELS RAVERS RAWEST RAYING RAZING RAZORS
RAZZED RAZZES READDS README REALER REALTY REAMED REAMER REAPER REARER REARMS REBATE REBIDS REBIND
REBOIL REBOOK REBUFF REBUKE REBURY REBUTS RECANT RECAST RECCES RECEDE RECODE RECOIL RECONS RECOOK
RECOPY RECOUP RECTOR RECTOS RECTUS RECURS REDACT REDBUD REDCAP REDDEN REDEEM REDIAL REDRAW REDREW
REDYED REDYES REECHO REEDED REEDIT REEFED REEFER REELER REEVES REFACE REFERS REFFED REFILE REFILM
REFIND REFIRE REFITS REFLUX REFOLD REFUTE REGALE REGENT REGEXP REGGAE REGIME REGREW REGROW REHABS
REHANG REHASH REHEAR REHEAT REHIRE REHUNG REINED REJIGS REKNIT REKNOT RELAID RELENT RELICT RELINE
RELINK RELISH RELIST RELIVE RELOCK REMAND REMAPS REMELT REMISS REMITS REMOLD RENDER RENEGE RENNET
RENNIN RENOWN RENTER REOPEN REORGS REPACK REPAST REPAVE REPENT REPINE REPOSE REPOST REPUTE RERUNS
RESALE RESCAN RESEAL RESEAT RESECT RESEED RESELL RESEND RESEWN RESEWS RESHIP RESHOW RESIDE RESIFT
RESINY RESITS RESIZE RESOLD RESOLE RESORB RESOWN RESOWS RETAKE RETEST RETIED RETIES RETILE RETINA
RETOOK RETOOL RETORT RETROD RETROS RETUNE RETYPE REVAMP REVELS REVERB REVERE REVERS REVERT REVILE
REVOKE REVUES REWARM REWASH REWEDS REWIRE REWORD REWORK REWOVE REWRAP REZONE RHEMES RHESUS RHETOR
RHEUMY RHOTIC RHYMER RIBALD RIBBER RICERS RICHEN RICHLY RICING RICKED RIDDEN RIDGED RIFEST RIFFED
RIFFLE RIFLER RIFTED RIGGER RIGHTO RIGORS RIGOUR RILING RIMING RIMMED RINDED RINGER RINSER RIOTER
RIPELY RIPOFF RIPPER RIPPLY RIPSAW RISERS RISQUE RIVETS RIVING RIYALS ROADIE ROAMER ROARER ROBING
ROBUST ROCOCO ROGERS ROILED ROMEOS ROMPED ROMPER RONDEL RONDOS ROOFED ROOFER ROOKED ROOMED ROOMER
ROOSTS ROOTER ROOTSY ROPERS ROPIER ROSARY ROSIER ROSILY ROSINS ROSTER ROTARY ROTGUT ROTORS ROTTER
ROTUND ROUBLE ROUGED ROUGES ROUGHS ROUSED ROUSER ROUSES ROUSTS ROUTED ROUTER ROWANS ROWELS RUBATI
RUBATO RUBIER RUBLES RUBOUT RUBRIC RUCHED RUCHES RUCKED RUCKUS RUEFUL RUFFED RUFFLY RUFOUS RUGGER
RUGRAT RUMBAS RUMENS RUMMER RUMORS RUMPLE RUMPLY RUMPUS RUNLET RUNNEL RUNOFF RUPEES RUPIAH RUSHER
RUSSET RUSTIC RUSTRE RUTTED SABERS SABLES SABOTS SABRAS SABRED SABRES SACHEM SACKER SACRAL SACRUM
SADHUS SADISM SADIST SAGELY SAGEST SAHARA SAHIBS SALAAM SALINE SALLOW SALOON SALSAS SALTER SALTLY
SALUKI SALVED SALVER SALVES SALVOS SAMBAS SAMPAN SANDER SANELY SANEST SAPPED SAPPER SARGES SARNIE
SARONG SASHAY SASHED SASSED SASSES SATEEN SATING SATINY SATIRE SATORI SATRAP SATYRS SAUCED SAUTES
SAVANT SAVERS SAVIOR SAVORS SAVOUR SAVOYS SAWFLY SAWLOG SAWYER SAYERS SCABBY SCALAR SCALER SCAMPI
SCAMPS SCANTS SCANTY SCAPES SCARAB SCARER SCARPS SCATHE SCATTY SCHEMA SCHISM SCHIST SCHLEP SCHNOZ
SCHUSS SCHWAS SCIONS SCONCE SCOPED SCOPES SCORER SCORNS SCOTCH SCRAGS SCRAMS SCREED SCREES SCREWY
SCRIBE SCRIMP SCRIMS SCRIPS SCROGS SCRUFF SCRUMP SCUBAS SCULLS SCUMMY SCURFY SCURVY SCUTES SCUZZY
SCYTHE SEALER SEAMAN SEAMED SEAMEN SEAMER SEANCE SEARED SEATER SEAWAY SECANT SECEDE SECTOR SEDANS
SEDATE SEDGES SEDUMS SEEDED SEEDER SEEKER SEEMLY SEETHE SEGUED SEGUES SEINED SEINER SEINES SEISIN
SEIZER SELFED SELVES SEMPRE SENARY SENILE SENORA SENORS SENSEI SEPALS SEPIAS SEPOYS SEPSES SEPSIS
SEPTAL SEPTET SEPTIC SEPTUM SERAPE SERAPH SEREST SERIFS SERINE SEROUS SERUMS SERVOS SETTED SEVERS
SEXISM SEXIST SEXTET SEXTON SHALEY SHALOM SHAMAN SHANDY SHANKS SHANTY SHAPER SHARER SHARIA SHARPS
SHAVEN SHAVER SHAWMS SHEATH SHEAVE SHEENS SHEERS SHEIKH SHEIKS SHEILA SHEKEL SHELVE SHERDS SHERRY
SHEWED SHIEST SHILLS SHIMMY SHINER SHINNY SHIRES SHIRKS SHIRRS SHIRTY SHOATS SHODDY SHOGUN SHOPPE
SHORED SHORTY SHREWD SHRIFT SHRIKE SHRIVE SHROUD SHTICK SHUCKS SHUNTS SHYING SIBYLS SICCED SICKED
SICKEN SICKIE SICKLE SICKOS SIDLED SIDLES SIENNA SIERRA SIESTA SIFTER SIGILS SIGMAS SIGNER SIGNET
SIGNOR SILAGE SILANE SILICA SILKEN SILTED SIMIAN SIMONY SIMOOM SIMPER SINEWS SINEWY SINFUL SINGED
SINGES SINGLY SINKER SINTER SIPHON SIPPER SIRING SIRRAH SIRREE SISALS SISKIN SITARS SITING SITTER
SKEINS SKEWED SKIBOB SKIFFS SKIMPS SKIMPY SKITES SKIVER SKIVVY SKOALS SKULKS SKYCAP SKYING SKYWAY
SLACKS SLAKED SLAKES SLALOM SLANGY SLANTY SLATED SLAVED SLAVER SLAYER SLEAZE SLEAZY SLEEKS SLEETS
SLEETY SLEUTH SLEWED SLICER SLICKS SLIEST SLIMLY SLINKS SLINKY SLIVER SLOOPS SLOSHY SLOUGH SLOVEN
SLUDGE SLUDGY SLUICE SLUING SLUMMY SLURRY SLYEST SMALLS SMARMY SMARTS SMARTY SMEARY SMELTS SMILAX
SMILER SMIRCH SMITER SMITES SMITHS SMITHY SMOCKS SMOGGY SMOKER SMOKEY SMOKOS SMOLTS SMOOCH SMUDGY
SMUGLY SMURFS SNAFUS SNAKED SNARER SNARFS SNARKS SNARKY SNARLY SNICKS SNIDER SNIFFY SNIPED SNIPES
SNIPPY SNITCH SNIVEL SNOBBY SNOODS SNOOKS SNOOPY SNOOTS SNORER SNUFFS SOAKER SOAPED SOARER SOBERS
SOCKED SODDED SODDEN SODIUM SOEVER SOFTIE SOIGNE SOIREE SOLACE SOLDER SOLELY SOLEUS SOLIDI SOLING
SOLOED SOLUTE SOLVER SOMBER SOMBRE SOMITE SONARS SONATA SONICS SOOTHS SOPPED SORDID SOREST SORREL
SORTER SORTIE SOUGHS SOUGHT SOUPED SOURED SOURER SOURLY SOUSED SOUSES SOVIET SOWERS SPACER SPACEY
SPADED SPADIX SPANKS SPARER SPARKY SPATES SPATHE SPATIA SPATIO SPAVIN SPAYED SPECIE SPECIF SPEEDO
SPEWER SPIELS SPIFFS SPIFFY SPIGOT SPINAL SPINET SPIREA SPIRED SPITED SPITES SPIVVY SPLAKE SPLAYS
SPLEEN SPLICE SPLIFF SPLINE SPLINT SPLOSH SPOKED SPOOFS SPOOLS SPOORS SPORED SPRATS SPREED SPREES
SPRIER SPRIGS SPRITS SPRITZ SPROGS SPRUCE SPRYER SPRYLY SPUMED SPUMES SPUNKS SPUNKY SPURGE SPURNS
SPUTUM SQUABS SQUALL SQUEED SQUEES SQUIBS SQUIRE SQUIRL STABLY STADIA STAGER STALED STALER STALES
STAMEN STAMIN STANCH STARER STASIS STATER STATOR STAVED STAVES STAYER STEADS STEEDS STEELY STEEPS
STEINS STENOS STENTS STEPPE STERNS STEROL STIFFS STIGMA STILES STILLS STINTS STOCKY STODGE STODGY
STOGIE STOICS STOKED STOKER STOKES STOLES STOLID STOLON STOMAL STOMPY STONED STONER STOOGE STORER
STORKS STOUPS STOUTS STRAFE STRAIT STRATA STRATI STRAWY STREWN STREWS STRIAE STRIFE STROBE STRODE
STROMA STROPS STROVE STUBBY STUCCO STUDLY STUPOR STYLER STYLUS STYMIE SUABLE SUAVER SUBBED SUBDUE
SUBLET SUBNET SUBORN SUBSET SUBTLY SUCCOR SUCKER SUCKLE SUITOR SULFUR SULLEN SULTRY SUMACS SUMMAT
SUNBED SUNBOW SUNDER SUNDRY SUNNED SUPERS SUPINE SUPPED SUPPLE SUREST SURETY SURREY SURTAX SUSSED
SUSSES SUTLER SUTTEE SUTURE SVELTE SWAINS SWAMIS SWANKS SWANKY SWARDS SWATCH SWATHE SWATHS SWEDES
SWIFTS SWIFTY SWILLS SWINGY SWISHY SWOONS SWOOSH SYLPHS SYLVAN SYNCED SYNDIC SYNODS SYNTAX SYNTHS
SYNTHY SYPHON SYRUPY SYSOPS SYZYGY TABBED TABLAS TABLED TABOOS TABORS TACKER TAGGER TAIGAS TAINTS
TAIPAN TAKAHE TAKERS TALCUM TALKIE TALLOW TAMALE TAMELY TAMERS TAMEST TAMMAR TAMPED TAMPER TAMPON
TANDEM TANKED TANNER TANNIN TANTRA TAPIRS TAPPER TAPPET TARIFF TARING TAROTS TARPON TARSAL TARSUS
TARTAR TARTED TARTER TARTLY TASERS TASKED TASTER TATAMI TATERS TATTED TATTER TATTIE TATTLE TAUTEN
TAUTER TAUTLY TAWDRY TAXERS TAXIED TAXIES TAXMAN TAXMEN TEARED TEASEL TEASER TEATED TEAZEL TEAZLE
TECHIE TECHNO TEDIUM TEEING TEEMED TEENSY TEEPEE TEETER TEETHE TELCOS TELEGA TELLER TELNET TELSON
TEMPED TEMPOS TENACE TENDON TENETS TENONS TENORS TENPIN TENSER TENSOR TENTED TENTER TENURE TEPEES
TERCEL TERMES TERMLY TERSER TESTEE TETCHY TETHER TETRAS TEXTER THALLI THANES THECAE THEISM THEIST
THENCE THERMO THERMS THESES THESIS THETAS THICKO THIEVE THOLES THONGS THORAX THRALL THRESH THRICE
THRIFT THROES THRONG THRUMS THRUSH THUNKS THUSLY THWACK THWART THYMES THYMOL THYMUS TIBIAE TIBIAL
TIBIAS TICKER TIDBIT TIDDLY TIDING TIEPIN TIERED TIFFED TILDES TILERS TILLED TILLER TIMBRE TIMELY
TINDER TINGED TINGES TINKLY TINPOT TIPPER TIPPET TIPPEX TIPPLE TIPTOP TIRADE TISANE TITANS TITBIT
TITHED TITHER TITHES TITIAN TITRES TITTER TITTLE TOCKED TOCSIN TODDLE TOECAP TOEING TOERAG TOGAED
TOGGED TOGGLE TOILER TOKING TOLLED TOMBED TOMCAT TOMTIT TONGED TONIER TONNER TOOLED TOOTER TOOTHY
TOOTLE TOOTSY TOPEES TOPMAN TOPMEN TOPPER TOQUES TOROID TORPID TORPOR TORQUE TORRID TORTES TOSSUP
TOTARA TOTEMS TOTING TOTTED TOTTER TOUCHE TOUGHS TOUPEE TOURER TOUSLE TOUTED TOUTER TOWBAR TOWHEE
TOWNEE TOWNIE TOXICS TOXINS TOXOID TOYING TRACER TRACTS TRAGUS TRANSL TRASHY TRAUMA TRAWLS TRIADS
TRIAGE TRICOT TRIERS TRIFID TRIKES TRILBY TRILLS TRIMLY TRINES TRIODE TRIPLY TRIPOS TRITER TRITON
TRIUNE TRIVET TROIKA TROMPE TROMPS TROPES TROPPY TROTHS TROUPE TROVES TROWED TRUEST TRUING TRUISM
TRUMPS TRYOUT TRYSTS TSETSE TUBERS TUBFUL TUBULE TUCKER TUFTED TUFTER TULLES TUMORS TUMOUR TUMULT
TUNDRA TUNERS TUNEUP TUNICA TUPELO TUPLES TUQUES TURBID TURBOS TURBOT TUREEN TURFED TURGID TURNER
TUSHES TUSKED TUSKER TUSSLE TUTTIS TWANGY TWEEDY TWEEST TWEEZE TWERPS TWIGGY TWILIT TWILLS TWINED
TWINER TWINES TWINGE TWIRLY TWOFER TYCOON TYMPAN TYPHUS TYPIFY TYPIST UBUNTU UDDERS UGLIFY UGLILY
UKASES ULCERS ULSTER ULTIMO ULTRAS UMBELS UMBERS UMBRAE UMBRAS UMIAKS UMLAUT UMPING UNBANS UNBARS
UNBEND UNBENT UNBIND UNBOLT UNBORN UNCAPS UNCIAL UNCLAD UNCLOG UNCOIL UNCORK UNCURL UNDINE UNDULY
UNEASE UNFELT UNFITS UNFREE UNFURL UNHAND UNHANG UNHIDE UNHOLY UNHOOK UNHUNG UNISEX UNISON UNKINK
UNLACE UNLAID UNLETS UNLINK UNMAKE UNMANS UNMASK UNMESH UNNAIL UNPAIR UNPEGS UNPICK UNPINS UNREEL
UNREST UNSAID UNSAYS UNSEAL UNSEAT UNSENT UNSEWN UNSHIP UNSHOD UNSNAP UNSOLD UNSTOP UNSUNG UNTICK
UNTROD UNTUCK UNWARY UNWEPT UNWIRE UNWORN UNYOKE UPCASE UPCAST UPENDS UPHELD UPHOLD UPKEEP UPLAND
UPLIFT UPLINK UPPERS UPPING UPPISH UPPITY UPRATE UPREAR UPROOT UPROSE UPSHOT UPSIZE UPTAKE UPTICK
UPTIME UPTOWN UPTURN UPVOTE UPWIND URACIL URBANE URCHIN UREMIA UREMIC URETER URINAL URINES URSINE
USABLY USAGES USURER USURPS UTERUS UTMOST UTOPIA UVULAR UVULAS VACATE VAGARY VAGUER VAINER VAINLY
VALETS VALISE VALOUR VALUER VALVED VAMPED VANNED VAPING VAPORY VARLET VASSAL VASTER VATTED VAUNTS
VECTOR VEEJAY VEGGED VEGGES VEINED VELARS VELDTS VELLUM VELOUR VENDED VENDOR VENEER VENIAL VENOMS
VENOUS VENTED VENTER VENULE VERGED VERGER VERIER VERIFY VERILY VERITY VERMIN VERNAL VERSED VERSET
VERSOS VERSUS VERTEX VERVES VESPER VESTAL VESTED VESTRY VETOED VETOES VETTED VEXING VIABLE VIABLY
VIANDS VICING VICTOR VICUNA VIGILS VIGOUR VILELY VILEST VILIFY VILLUS VINOUS VINYLS VIRAGO VIREOS
VIRGIN VIRILE VIRTUE VISAED VISAGE VISCID VISCUS VISING VISTAS VITALS VIVACE VIVIFY VIZIER VODKAS
VOGUES VOIDED VOILES VOLUTE VOODOO VORTEX VOTARY VOTERS VOTIVE VULGAR WABBIT WACKER WACKOS WADDED
WADERS WADGES WAGGLE WAGING WAILER WAIVED WAIVER WAIVES WAKENS WAKEUP WALDOS WALING WALKIE WALLAH
WAMPUM WANGLE WANING WANNER WANTON WAPITI WARBLE WARDED WARDER WARIER WARILY WARRED WASABI WASTER
WATTLE WAVERS WAVIER WAXIER WAYLAY WEANED WEARER WEBLOG WEDDED WEDDER WEDGIE WEEDER WEEING WEENED
WEENIE WEENSY WEEPER WEEPIE WEEVIL WELDER WELKIN WELLED WELTED WELTER WENDED WESTER WHALED WHAMMY
WHANAU WHARFS WHEALS WHEEZY WHELKS WHELMS WHELPS WHENCE WHERES WHERRY WHILED WHILES WHILOM WHIMSY
WHINER WHINNY WHIRLY WHITED WHITEN WHOLES WHOLLY WHORLS WICKER WIDGET WIENER WIENIE WIFELY WIGEON
WIGGED WIGHTS WIGLET WIGWAG WILFUL WILIER WILILY WILING WIMPED WIMPLE WINDED WINDER WINDUP WINERY
WINIER WINING WINKER WINKLE WINNOW WIPERS WIREDS WIRIER WISHER WISING WISPED WITHAL WITHED WITHES
WITTED WITTER WIVING WODGES WOEFUL WOGGLE WOLFED WOMBLE WONTED WOODSY WOOERS WOOFER WOOING WORKUP
WORMED WORMER WORSTS WOTCHA WOULDS WOWING WOYLIE WRACKS WRAITH WRASSE WREAKS WRESTS WRETCH WRIGHT
WRITHE WRYEST WURLEY WURSTS WURZEL WUSSES XYLEMS XYLENE XYLOSE YABBER YABBIE YACKED YAHOOS YAKKED
YAMMER YARDED YARNED YARROW YAWING YAWNER YAWPED YAWPER YEARNS YEASTY YENNED YEOMAN YEOMEN YESSED
YIPPED YOBBOS YOKELS YOKING YOLKED YONDER YORKED YOWLED YUCCAS YUKKED YUPPIE ZANDER ZANIER ZANIES
ZAPPER ZEALOT ZENITH ZENNED ZEPHYR ZEROED ZEROTH ZEUGMA ZINCED ZINGED ZINGER ZINNIA ZIRCON ZITHER
ZLOTYS ZONING ZONKED ZOSTER ZOUNDS ZYDECO ZYGOTE ZYTHUM

ABALONE ABASHED ABASHES ABASING ABATING ABAXIAL ABBREVS ABDOMEN ABDUCTS ABETTED ABETTOR ABEYANT
ABIOTIC ABJURED ABJURER ABJURES ABLATED ABLATES ABORTED ABORTER ABOUNDS ABRADED ABRADER ABRADES
ABREAST ABRIDGE ABSCESS ABSCOND ABSENTS ABSINTH ABSOLVE ABSTAIN ABUBBLE ABUSERS ABUSIVE ABUTTED
ABUTTER ABYSMAL ABYSSAL ABYSSES ACACIAS ACADEME ACADEMY ACCEDED ACCEDES ACCLAIM ACCORDS ACCOSTS
ACCRUAL ACCRUED ACCRUES ACCUSAL ACCUSER ACERBIC ACETATE ACETONE ACHENES ACHIEST ACIDIFY ACIDITY
ACOLYTE ACONITE ACQUIRE ACQUITS ACREAGE ACRIDER ACRIDLY ACRONYM ACTINGS ACTINIC ACTIVES ACTUALS
ACTUARY ACTUATE ACUMENS ACUTELY ACUTEST ACYCLIC ADAGIOS ADAMANT ADAPTER ADAPTOR ADAXIAL ADDABLE
ADDENDA ADDENDS ADDLING ADDUCED ADDUCER ADDUCES ADDUCTS ADENINE ADENOID ADENOMA ADEPTER ADEPTLY
ADHERED ADHERER ADHERES ADIPOSE ADJOINS ADJOURN ADJUDGE ADJUNCT ADJURED ADJURES ADMIRER ADMIXED
ADMIXES ADOPTEE ADOPTER ADORERS ADORNED ADRENAL ADSORBS ADULATE ADULTLY ADVENTS ADVERSE ADVICES
ADVISEE ADVISER ADVISOR AEGISES AEOLIAN AERATED AERATES AERATOR AERIEST AEROBIC AEROGEL AEROSOL
AFFABLE AFFABLY AFFIRMS AFFIXED AFFIXES AFFLICT AFFRAYS AFFRONT AFGHANI AFGHANS AGAROSE AGEISMS
AGEISTS AGELESS AGENDAS AGENDER AGENTED AGILELY AGILEST AGISTER AGITATE AGONIES AGONISE AGONISM
AGONIST AGONIZE AGREERS AILERON AILMENT AIRBAND AIRBASE AIRBOAT AIRCREW AIRDROP AIRFARE AIRFLOW
AIRFOIL AIRGUNS AIRHEAD AIRIEST AIRINGS AIRLESS AIRLIFT AIRLOCK AIRMAIL AIRMASS AIRPLAY AIRSHOW
AIRSICK AIRSIDE AIRTIME AIRWAYS AISLING AITCHES AKASHIC ALANINE ALBEDOS ALBINOS ALBUMEN ALBUMIN
ALCHEMY ALCOVED ALCOVES ALEMBIC ALERTER ALERTLY ALEWIFE ALFALFA ALIASED ALIASES ALIBIED ALIENED
ALIENEE ALIENER ALIENOR ALIFORM ALIGHTS ALIGNED ALIGNER ALIMENT ALIMONY ALIQUOT ALIYAHS ALKALIS
ALKANES ALKENES ALLAYED ALLEGED ALLEGES ALLEGRI ALLEGRO ALLELES ALLELIC ALLOVER ALLOXAN ALLOYED
ALLSEED ALLUDED ALLUDES ALLURED ALLURES ALLUVIA ALLYING ALMANAC ALMONER ALMSMAN ALMSMEN ALOOFLY
ALPINES ALTERER ALUMINA ALUMNAE ALUMNUS ALUNDUM ALVEOLI ALYSSUM AMALGAM AMASSED AMASSER AMASSES
AMATORY AMAZONS AMBIENT AMBLERS AMBROSE AMENDER AMENING AMENITY AMERCED AMERCES AMIABLE AMIABLY
AMITIES AMMETER AMMONIA AMNESIC AMNESTY AMNIONS AMOEBAE AMOEBAS AMOEBIC AMOROUS AMPERES AMPHORA
AMPLEST AMPLIFY AMPOULE AMPULES AMPULLA AMPUTEE AMULETS AMUSERS AMUSIVE AMYLASE AMYLOSE ANAEMIA
ANAEMIC ANALOGS ANALOGY ANALYST ANALYTE ANAPEST ANARCHY ANATOMY ANCHOVY ANDANTE ANDIRON ANDROID
ANEMONE ANEROID ANGELIC ANGELUS ANGINAS ANGORAS ANGUISH ANGULAR ANILINE ANIMISM ANIMIST ANIONIC
ANKLETS ANKLING ANNALEN ANNEALS ANNELID ANNEXED ANNEXES ANNOYER ANNUITY ANNULAR ANNULET ANNULUS
ANODISE ANODIZE ANODYNE ANOINTS ANOMALY ANONYMS ANTACID ANTBIRD ANTEING ANTHERS ANTHRAX ANTIGEN
ANTILOG ANTIWAR ANTSIER ANURANS ANYWISE APATITE APELIKE APHASIA APHASIC APHELIA APHONIC APICALS
APISHLY APLENTY APLOMBS APOGEES APOLUNE APOSTLE APOTHEM APOZEMS APPALLS APPARAT APPAREL APPEASE
APPENDS APPLETS APPLIER APPOSED APPOSES APPRISE APRONED APROPOS APTNESS AQUARIA AQUAVIT AQUEOUS
AQUIFER ARABLES ARANEID ARBITER ARBOURS ARBUTUS ARCADED ARCANUM ARCHAEA ARCHAIC ARCHEST ARCHIVE
ARCLIKE ARCSINE ARCTICS ARDENCY ARDOURS ARDUOUS AREOLES ARGENTS ARGUERS ARGUSES ARGYLES ARIDITY
ARISTOS ARMADAS ARMFULS ARMHOLE ARMLESS ARMLETS ARMLOAD ARMLOCK ARMOIRE ARMORER ARMOURY ARMREST
AROUSAL AROUSED AROUSES ARRAIGN ARRASES ARRAYED ARRAYER ARREARS ARRIVER ARROWED ARROYOS ARSENAL
ARSENIC ARSINES ARTIEST ARTISAN ARTISTE ARTLESS ARTSIER ARUGULA ASCARIS ASCETIC ASCRIBE ASEPTIC
ASEXUAL ASHCANS ASHIEST ASHLARS ASHRAMS ASININE ASKANCE ASOCIAL ASPHALT ASPIRER ASSAILS ASSAYED
ASSAYER ASSENTS ASSIZED ASSIZES ASSORTS ASSUAGE ASSUMER ASSURER ASTANGA ASTHMAS ASTOUND ASTRALS
ASTRIDE ASTUTER ASUNDER ASYLUMS ATARAXY ATAVISM ATAVIST ATAXIAS ATAXICS ATELIER ATHEISM ATHEIST
ATHIRST ATHWART ATISHOO ATOMICS ATOMISE ATOMISM ATOMIST ATOMIZE ATONING ATRIUMS ATROPHY ATTACHE
ATTESTS ATTIRED ATTIRES ATTUNED ATTUNES AUBURNS AUDAXES AUDIBLE AUDIBLY AUDITED AUDITOR AUGMENT
AUGURED AURALLY AUREOLE AURICLE AURORAE AURORAL AURORAS AUSPICE AUSTERE AUSTRAL AUTARKY AUTISMS
AUTOCUE AUTOFIT AUTOMAT AUTOPSY AVAILED AVARICE AVAUNTS AVERRED AVERTED AVIATED AVIATOR AVIDITY
AVIONIC AVOIDER AVOWALS AVOWING AWAKING AWARDEE AWARDER AWRIEST AXEHEAD AXIALLY AXILLAE AXINITE
AXONEME AZALEAS AZIMUTH AZULEJO BABBLER BABIEST BABYING BACILLI BACKBIT BACKERS BACKHOE BACKLIT
BACKLOG BACKLOT BACONER BACULUM BADDEST BADDISH BADGING BADLAND BADNESS BADWARE BAFFLER BAGFULS
BAGGERS BAGGIER BAGGIES BAGGILY BAGWASH BAGWORM BAILEES BAILEYS BAILIFF BAILOUT BAITING BAKINGS
BAKLAVA BALBOAS BALDEST BALDIES BALDRIC BALEENS BALEFUL BALKIER BALKING BALLADE BALLAST BALLERS
BALLIER BALLING BALMIER BALONEY BALSAMS BANALLY BANDBOX BANDEAU BANDIED BANDIER BANDIES BANDING
BANEFUL BANNOCK BANSHEE BANTAMS BANTERS BANYANS BANZAIS BAOBABS BAPTIST BARBELL BARBELS BARBETS
BARBIES BARBING BARBULE BARCHAN BARDING BARFING BARGEES BARGIED BARGIES BARHOPS BARISTA BARKEEP
BARKERS BARLEYS BARMAID BARMIER BARMILY BARNEYS BARNFUL BARNING BARONET BAROQUE BARQUES BARRACK
BARRAGE BARRENS BARRIER BARRIOS BARROOM BARTEND BARTERS BARYONS BASALLY BASALTS BASEMAN BASEMEN
BASHISM BASILAR BASINED BASQUES BASSETS BASSIST BASSOON BASTERS BASTING BASTION BATCHED BATCHER
BATFISH BATHERS BATISTE BATTENS BATTIER BATTLER BATWING BAULKED BAULKER BAUXITE BAYONET BAYSIDE
BAZAARS BEACHER BEADIER BEADLES BEAGLED BEAGLER BEAMERS BEANERY BEANING BEARERS BEARISH BEATBOX
BEATERS BEATIFY BEATNIK BECALMS BECKING BECLOUD BEDAUBS BEDBUGS BEDDERS BEDECKS BEDEVIL BEDHEAD
BEDIGHT BEDIZEN BEDLAMS BEDLOAD BEDMATE BEDPANS BEDPOST BEDROCK BEDROLL BEDSITS BEDSOCK BEDSORE
BEECHEN BEECHER BEEFIER BEEFING BEELINE BEEPERS BEERIER BEERMAT BEESWAX BEETLED BEETLER BEFALLS
BEFOULS BEGGARY BEGONES BEGONIA BEGRIME BEGUILE BEGUINE BEHAVER BEHEADS BEHESTS BEHINDS BEHOLDS
BEHOOVE BEHOVED BEHOVES BEJEWEL BELABOR BELATED BELAYED BELLBOY BELLHOP BELLIED BELLING BELLMAN
BELLMEN BELTWAY BELUGAS BELYING BEMIRED BEMIRES BEMOANS BEMUSED BEMUSES BENCHED BENCHER BENDERS
BENDIER BENTHIC BENTHOS BENUMBS BENZENE BENZINE BENZOIC BENZOIN BEQUEST BERATED BERATES BEREAVE
BERRIED BERSERK BERTHED BESEECH BESEEMS BESIEGE BESMEAR BESOMED BESPEAK BESPOKE BESTIAL BESTING
BESTIRS BESTOWS BESTREW BETAINE BETAKEN BETAKES BETHELS BETHINK BETIDED BETIDES BETIMES BETOKEN
BETROTH BETTERS BETTONG BETTORS BETWIXT BEVELED BEVVIES BEWAILS BEZIQUE BEZOARS BIASING BIASSED
BIASSES BIAXIAL BIBBING BIBELOT BICARBS BICKIES BIDDERS BIDDIES BIFACES BIFFING BIFOCAL BIGGIES
BIGGING BIGGISH BIGHEAD BIGHORN BIGHTED BIGNESS BIGOTED BIGOTRY BIGRAMS BIGWIGS BIKABLE BILAYER
BILBIES BILBOES BILGING BILIARY BILIOUS BILKERS BILKING BILLERS BILLETS BILLIES BILLING BILLOWS
BILLOWY BIMODAL BIMORPH BINDERS BINDERY BINGING BINODAL BIOBANK BIOCHIP BIOCIDE BIODATA BIOFILM
BIOFUEL BIOMASS BIONICS BIOPICS BIOPLAY BIOTECH BIOTINS BIOTITE BIOTYPE BIPEDAL BIPLANE BIPOLAR
BIRCHED BIRCHEN BIRDERS BIRDIED BIRDIES BIRDING BIRETTA BIRIANI BIRTHED BIRTHER BIRYANI BISECTS
BISMUTH BISQUES BISTATE BISTROS BITBLTS BITCOIN BITMAPS BITONAL BITTERN BITTERS BITTIER BITUMEN
BITWISE BIVALVE BIVOUAC BLABBER BLACKED BLACKEN BLACKER BLACKLY BLADING BLAGGED BLAHING BLAMERS
BLANDER BLANDLY BLANKED BLANKER BLARNEY BLASTER BLATANT BLATHER BLAZONS BLEAKER BLEAKLY BLEARED
BLEATER BLEEDER BLEEPER BLEMISH BLIGHTS BLIMEYS BLINDER BLINKER BLINTZE BLIPPED BLISSED BLISSES
BLITHER BLITZED BLITZES BLIVETS BLOATER BLOBBED BLOCKER BLOKISH BLONDER BLOODED BLOOMER BLOOPED
BLOOPER BLOTTER BLOUSED BLOWERS BLOWFLY BLOWGUN BLOWIER BLOWIES BLOWOUT BLOWUPS BLUDGED BLUDGER
BLUDGES BLUEFIN BLUEGUM BLUEISH BLUFFER BLUFFLY BLUINGS BLUNTED BLURBED BLURTER BLUSHER BLUSTER
BOARDER BOASTER BOATERS BOATMAN BOATMEN BOBBIES BOBBINS BOBBISH BOBBLED BOBCATS BOBSLED BOBTAIL
BOCCIES BOCKING BODEGAS BODGERS BODGING BODICES BODKINS BODYING BOFFINS BOGBEAN BOGEYED BOGGIER
BOGGING BOGGLED BOGGLES BOGLAND BOGYMAN BOGYMEN BOHRIUM BOLEROS BOLIVAR BOLOGNA BOLSHIE BOLSTER
BOLUSES BOMBARD BOMBAST BONANZA BONBONS BONDAGE BONDERS BONDMAN BONDMEN BONESET BONGING BONIEST
BONITOS BONKING BONNIER BONOBOS BONSAIS BOOBIES BOOBOOK BOODLED BOODLES BOOGERS BOOGIED BOOGIES
BOOHOOS BOOKEND BOOKERS BOOKIES BOOKISH BOOKMAN BOOKMEN BOOLEAN BOOMBOX BOOMERS BOOMIER BOONIES
BOORISH BOOTBOY BOOTEES BOOTIES BOOTLEG BOOZERS BOOZIER BOOZING BOPPERS BOPPING BORANES BORATED
BORATES BORIDES BORINGS BOROUGH BORSCHT BORSTAL BORZOIS BOSOMED BOSONIC BOSSIES BOSSILY BOSSISM
BOTANIC BOTCHED BOTCHER BOTCHES BOTNETS BOTTIES BOTTLER BOTULIN BOUDOIR BOUNDEN BOUNDER BOURBON
BOURREE BOURSES BOVINES BOWERED BOWFINS BOWLEGS BOWLFUL BOWLINE BOWSERS BOWSHOT BOWWOWS BOWYERS
BOXCARS BOXFISH BOXIEST BOXINGS BOXLIKE BOXROOM BOXTOPS BOXWOOD BOYCOTT BOYHOOD BRACERO BRACERS
BRACHIA BRACKEN BRADAWL BRADDED BRADING BRAGGER BRAIDER BRAILLE BRAINED BRAISED BRAISES BRAMBLY
BRANDER BRANNED BRASHER BRASHES BRASHLY BRASSED BRAVADO BRAVOED BRAVURA BRAWLED BRAWLER BRAYING
BRAZENS BRAZERS BRAZIER BRAZING BREADED BREAKER BREAKUP BREAMED BREATHY BREEDER BREEZED BREVETS
BREVITY BREWERS BREWERY BREWPUB BRIBERS BRIBERY BRICKED BRICKER BRICKIE BRIDALS BRIDGED BRIDLED
BRIDLES BRIEFED BRIEFER BRIGADE BRIGAND BRIGHTS BRIMFUL BRIMMED BRINDLE BRINGER BRINIER BRINIES
BRINING BRIOCHE BRISKED BRISKER BRISKET BRISTLY BROADEN BROADLY BROCADE BROGANS BROGUES BROILED
BROILER BROKERS BROKING BROMIDE BROMINE BRONCHI BRONCOS BRONZED BRONZER BROODED BROODER BROOKED
BROOMED BROWNED BROWNER BROWNLY BRUISER BRUITED BRUNETS BRUNTED BRUSHER BRUSQUE BRUTING BRUTISH
BRUXISM BUBONIC BUCKEYE BUCKING BUCKLER BUCKRAM BUCKSAW BUCOLIC BUDDIED BUDWOOD BUDWORM BUFFERS
BUFFING BUFFOON BUGABOO BUGBANE BUGBEAR BUGGIER BUGLERS BUGLESS BUGLING BUILDUP BUILTIN BULBING
BULBLET BULBOUS BULBULS BULGIER BULIMIA BULIMIC BULKIER BULKING BULLIER BULLING BULLION BULLISH
BULLOCK BULLPEN BULRUSH BULWARK BUMBAGS BUMBLED BUMBLER BUMBLES BUMBOAT BUMMERS BUMMEST BUMMING
BUMPKIN BUNCOED BUNDLER BUNGIES BUNGING BUNGLED BUNGLER BUNGLES BUNIONS BUNKING BUNTERS BUOYANT
BUOYING BURBLED BURBLER BURBLES BURBOTS BURDOCK BUREAUS BUREAUX BURGEON BURGESS BURGHER BURKHAS
BURLAPS BURLIER BURNERS BURNISH BURNOUS BURNOUT BURNTLY BURRING BURSARS BURSARY BURSTER BUSBARS
BUSBIES BUSBOYS BUSGIRL BUSHELS BUSHIDO BUSHIER BUSHING BUSHMAN BUSHMEN BUSKERS BUSKING BUSKINS
BUSLOAD BUSTARD BUSTERS BUSTIER BUSWAYS BUSYING BUTANES BUTANOL BUTCHES BUTTIES BUTTOCK BUTYRIC
BUYBACK BUYOUTS BYGONES BYLINED BYLINER BYLINES BYNAMES BYPATHS BYPLAYS BYROADS BYWORDS CABALAS
CABANAS CABARET CABBIES CABBING CABINED CABLING CABOOSE CACHACA CACHETS CACHING CACKLER CADAVER
CADDIED CADDIES CADDISH CADENCE CADENZA CADGERS CADGING CADMIUM CADUCEI CAESIUM CAESURA CAFTANS
CAGIEST CAGOULE CAHOOTS CAIMANS CAIRNED CAISSON CAITIFF CAJOLED CAJOLER CAJOLES CALCIFY CALCINE
CALCITE CALCULI CALDERA CALIBER CALIBRE CALIPER CALIPHS CALKING CALLERS CALLOPS CALLOUS CALLOWS
CALORIC CALUMET CALUMNY CALVARY CALVING CALYPSO CALYXES CAMBERS CAMBIAL CAMBIUM CAMBRIC CAMEOED
CAMERAE CAMPHOR CAMPIER CAMPILY CAMWOOD CANAPES CANARDS CANASTA CANCANS CANDIDA CANDIED CANDLED
CANDLER CANDOUR CANINES CANINGS CANKERS CANNERS CANNERY CANNIER CANNILY CANNING CANNULA CANONIC
CANONRY CANTATA CANTERS CANTING CANTONS CANTORS CANVASS CAPABLY CAPERED CAPITOL CAPLETS CAPRICE
CAPSIDS CAPSTAN CAPTCHA CAPTORS CARAFES CARAVEL CARAWAY CARBIDE CARBINE CARBONS CARBOXY CARBOYS
CARCASE CARCASS CARDERS CARDIAC CARDIAE CARDIES CARDING CARDOON CAREENS CARFARE CARHOPS CARIBOU
CARINAS CARIOUS CARJACK CARKING CARLOAD CARMINE CARNAGE CARNETS CARNIED CARNIES CAROLED CAROLER
CAROMED CAROTID CAROTIS CAROUSE CARPALS CARPELS CARPERS CARPING CARPOOL CARPORT CARRELS CARRION
CARROTY CARTAGE CARTELS CARTERS CARTFUL CARVERS CARVERY CASABAS CASCADE CASCARA CASEINS CASINGS
CASKETS CASKING CASSAVA CASSIAS CASSOCK CASTERS CASTETH CASTLED CASTOFF CASTORS CASUALS CASUIST
CATALOG CATALPA CATARRH CATBIRD CATBOAT CATCALL CATCHUP CATERER CATGUTS CATHODE CATIONS CATKINS
CATLICK CATLIKE CATMINT CATNAPS CATNIPS CATSUIT CATTAIL CATTERY CATTIER CATTIES CATTILY CATTING
CAUDATE CAULKED CAULKER CAUSALS CAUSATE CAUSERS CAUSTIC CAVALRY CAVEATS CAVIARE CAVIARS CAVILED
CAVILER CAVINGS CAVORTS CAYENNE CAYMANS CAYUSES CEDILLA CEILIDH CELESTA CELLING CELLIST CEMENTA
CENSERS CENSORS CENSURE CENTAVO CENTIME CENTRED CENTRER CENTRIC CENTRUM CERAMIC CEREBRA CERISES
CERMETS CERTIFY CERUMEN CESSION CESSPIT CHADORS CHAFFED CHAFFER CHAFING CHAGRIN CHAISES CHAKRAS
CHALICE CHALLIS CHAMADE CHAMFER CHAMOIS CHAMPED CHANCEL CHANCER CHANCRE CHANGER CHANSON CHANTER
CHANTEY CHANTRY CHAOSES CHAPATI CHAPEAU CHAPLET CHAPPIE CHARGEE CHARIER CHARILY CHARISM CHARLIE
CHARMER CHARRED CHARROS CHARTER CHASERS CHASSIS CHASTEN CHASTER CHATBOT CHATEAU CHATTEL CHEAPEN
CHECKER CHEEKED CHEEPED CHEERER CHEERIO CHEESED CHEFFED CHELATE CHEMISE CHEQUED CHEQUER CHEQUES
CHERISH CHEROOT CHERVIL CHESTED CHETRUM CHEVIOT CHEVRON CHEWERS CHIANTI CHICANE CHICEST CHICHAS
CHICHIS CHICLES CHICORY CHIDING CHIEFER CHIEFLY CHIFFON CHIGGER CHIGNON CHILDES CHILIES CHILLER
CHIMERA CHIMERS CHINKED CHINNED CHINTZY CHINWAG CHIPPER CHIPPIE CHIPSET CHIRRED CHIRRUP CHITINS
CHIVIED CHIVIES CHLORAL CHOCKED CHOCKER CHOICER CHOIRED CHOISYA CHOKERS CHOLERA CHOLERS CHOLINE
CHOMPER CHOOSER CHORALE CHORALS CHORDAL CHORDED CHOREAS CHORING CHORION CHOROID CHORTLE CHOWDER
CHOWING CHRISMS CHROMED CHROMES CHROMIC CHRONIC CHUFFED CHUKKAS CHUMMED CHUMPED CHUNDER CHUNKED
CHUNTER CHUPPAH CHUPPOT CHURCHY CHURNED CHURNER CHURRED CHUTING CICADAS CILIATE CINCHED CINCHES
CINDERS CINGULA CIPHERS CIRCLER CIRCLET CIRCLIP CIRQUES CISTERN CITABLE CITADEL CITRATE CITRINE
CITRONS CITROUS CITRUSY CIVILLY CIVVIES CLACKED CLAIMER CLAMANT CLAMMED CLAMORS CLAMOUR CLAMPER
CLANGER CLANGOR CLAPPER CLAQUES CLARETS CLARIFY CLARION CLARITY CLARTED CLASHER CLASPER CLASSER
CLASTIC CLAUSAL CLAVATE CLAVIER CLAYIER CLAYING CLAYISH CLEANSE CLEANUP CLEATED CLEAVED CLEAVER
CLEAVES CLEFTED CLEMENT CLERICS CLERKED CLERKLY CLEWING CLICHED CLICHES CLICKER CLICKET CLINGER
CLINKED CLINKER CLIPPER CLIQUED CLIQUES CLIQUEY CLIVIAS CLOACAE CLOAKED CLOBBER CLOCHES CLOCKER
CLODDED CLOMPED CLONERS CLONKED CLOPPED CLOSELY CLOSERS CLOSEUP CLOSISH CLOTHES CLOTTED CLOTURE
CLOUTED CLOYING CLUBBED CLUBBER CLUMPED CLUNKER COACHER COALING COARSEN COARSER COASTED COATERS
COAXERS COAXIAL COBBERS COBBING COBBLED COBBLER COBBLES COBNUTS COBWEBS COCAINE COCHLEA COCHOAS
COCKADE COCKIER COCKILY COCKING COCKLED COCKLES COCKNEY CODDING CODDLED CODDLER CODDLES CODEINE
CODFISH CODGERS CODICES CODICIL CODLING COEDITS COEQUAL COERCED COERCER COERCES COEVALS COEXIST
COFFERS COFFINS COGENCY COGGING COGNACS COGNATE COHABIT COHEIRS COHERED COHERER COHERES COHORTS
COIFFED COINAGE COINERS COINING COLDISH COLICKY COLITIS COLLAGE COLLARD COLLATE COLLEEN COLLIED
COLLIER COLLIES COLLOID COLLUDE COLOGNE COLONES COLONIC COLOSSI COLTISH COLUMNS COMAKER COMBERS
COMBUST COMEDIC COMFIER COMFITS COMFREY COMINGS COMMEND COMMIES COMMITS COMMODE COMMONS COMMOVE
COMMUNE COMMUTE COMPAND COMPEER COMPELS COMPERE COMPILE COMPING COMPORT COMPOTE COMPUTE COMRADE
CONCAVE CONCEDE CONCEIT CONCHED CONCHIE CONCISE CONCOCT CONCORD CONCURS CONCUSS CONDEMN CONDIGN
CONDOLE CONDONE CONDORS CONDUCE CONDUCT CONDUIT CONDYLE CONFABS CONFECT CONFERS CONFIDE CONFINE
CONFORM CONFUTE CONGAED CONGEAL CONGERS CONGEST CONICAL CONIFER CONJOIN CONKING CONNATE CONNING
CONNIVE CONNOTE CONSIGN CONSING CONSORT CONSULS CONSULT CONTEMN CONTEND CONTORT CONTOUR CONTRAS
CONTUSE CONVECT CONVENE CONVENT CONVEYS CONVOKE CONVOYS COOKERY COOKOUT COOLANT COOLEST COOLISH
COOPERS COOPERY COOPING COOTIES COPEPOD COPIERS COPILOT COPINGS COPIOUS COPPERS COPPERY COPPICE
COPPING COPSING COPTERS COPULAS COPYIST CORACLE CORBELS CORDAGE CORDIAL CORDING CORDITE CORDONS
CORELLA CORKAGE CORKERS CORKIER CORKING CORNCOB CORNEAL CORNEAS CORNETS CORNETT CORNICE CORNIER
CORNILY CORNING CORNROW COROLLA CORONAL CORONAS CORONER CORONET CORPORA CORRALS CORRIES CORRODE
CORRUPT CORSAGE CORSAIR CORSETS CORTEGE COSHING COSIGNS COSINES COSPLAY COSSETS COSTARS COSTIVE
COTERIE COTINGA COTTARS COTTERS COTTONY COUCHED COUGARS COUGHER COULEES COULOMB COUNSEL COUPLED
COUPLER COUPLET COURIER COURSED COURSER COURTED COURTER COURTLY COUTURE COVERER COVERTS COVETED
COVETER COWBANE COWBELL COWBIRD COWEDLY COWFISH COWHAND COWHERD COWHIDE COWLICK COWLING COWPATS
COWPOKE COWRIES COWSHED COWSLIP COXCOMB COYNESS COZENED COZIEST CRABBED CRABBER CRACKLY CRACKUP
CRADLER CRAFTER CRAMMER CRAMPER CRAMPON CRANIAL CRANIUM CRANKED CRANKER CRAPPIE CRASHER CRASSER
CRASSLY CRATING CRAVATS CRAVENS CRAWDAD CRAWLER CRAYOLA CRAZIES CRAZING CREAMED CREAMER CREASER
CRECHES CREEDAL CREELED CREMATE CREOLES CREPING CRESSES CRESTED CREVICE CREWELS CREWING CREWMAN
CREWMEN CRIBBED CRIBBER CRICKED CRIMING CRIMPED CRIMPER CRINGER CRINKLE CRINKLY CRINOID CRIOLLO
CRIPPLE CRISPED CRISPLY CRITICS CRITTER CROAKER CROCKED CROCKER CROFTER CRONIES CROONED CROONER
CROPPER CROSIER CROSSER CROUPED CROUTON CROWNER CROZIER CRUCIAL CRUCIFY CRUDDED CRUDELY CRUDEST
CRUDITY CRUELER CRUFTED CRUISER CRULLER CRUMBED CRUPPER CRUSADE CRUSHER CRUSTAL CRUSTED CRUZADO
CRYINGS CRYONIC CRYPTIC CTENOID CUBBING CUBICAL CUBISMS CUBISTS CUBITAL CUBITUS CUDGELS CUFFING
CUIRASS CUISINE CULLING CULOTTE CULTISM CULTIST CULVERT CUMBERS CUMULUS CUPFULS CUPOLAS CUPROUS
CUPULAE CUPULES CURABLE CURABLY CURACAO CURARES CURATED CURATES CURATOR CURBING CURDING CURDLED
CURDLES CURETTE CURLERS CURLEWS CURRIED CURSIVE CURSORY CURTAIL CURTEST CURTSEY CURVIER CUSHIER
CUSPATE CUSPIDS CUSSING CUSTODY CUTAWAY CUTBACK CUTICLE CUTLERS CUTLETS CUTOFFS CUTOUTS CUTWORM
CUVETTE CYANATE CYANIDE CYCLOID CYGNETS CYNICAL CYPHERS CYPRESS CZARINA CZARISM CZARIST DABBERS
DABBEST DABBLED DABBLER DABBLES DACTYLS DADAISM DADAIST DAEMONS DAFFIER DAGGIER DAHLIAS DAILIES
DALLIED DALLIER DALLIES DAMAGER DAMASKS DAMMING DAMPERS DAMPEST DAMPING DAMSONS DANDERS DANDIER
DANDIES DANDIFY DANDILY DANDLED DANDLES DANGING DANGLER DANKEST DAPPLED DAPPLES DARESAY DARINGS
DARKING DARKISH DARKLES DARKNET DARNERS DARNING DARTERS DASHERS DASHIKI DASTARD DATABLE DATABUS
DATASET DATEDLY DATIVES DAUBERS DAUBING DAUNTED DAUPHIN DAWDLER DAYANIM DAYBEDS DAYBOAT DAYBOOK
DAYCARE DAYLONG DAYMARE DAYPACK DAYSACK DAYSIDE DAYWORK DAZEDLY DAZZLER DEACONS DEADENS DEADEST
DEADEYE DEADPAN DEAFEST DEALIGN DEANERY DEANING DEARIES DEARTHS DEATHLY DEBACLE DEBARKS DEBASED
DEBASER DEBASES DEBATER DEBITED DEBOUCH DEBRIDE DEBRIEF DEBTORS DEBUNKS DEBUTED DECAFFS DECAGON
DECAMPS DECANTS DECAPOD DECAYER DECEASE DECEITS DECENCY DECIBEL DECIDER DECILES DECKERS DECKLES
DECLAIM DECLASS DECLAWS DECODER DECORUM DECOYED DECOYER DECREED DECREES DECRIED DECRIER DECRIES
DECRYPT DEDUCED DEDUCER DEDUCES DEDUCTS DEEDING DEEJAYS DEEMING DEEPISH DEFACED DEFACER DEFACES
DEFAMED DEFAMER DEFAMES DEFAULT DEFECTS DEFFEST DEFICIT DEFIERS DEFILED DEFILER DEFILES DEFINER
DEFLESH DEFOCUS DEFORMS DEFRAGS DEFRAUD DEFRAYS DEFROCK DEFTEST DEFUNCT DEGASES DEGAUSS DEGRADE
DEGREED DEICERS DEICIDE DEICING DEICTIC DEIFIED DEIFIES DEIGNED DEISTIC DEITIES DEJECTS DELAYER
DELETER DELICTI DELIMIT DELOUSE DELTOID DELUDED DELUDER DELUDES DELUGED DELUGES DELVERS DELVING
DEMEANS DEMERGE DEMERIT DEMESNE DEMIGOD DEMISED DEMISES DEMISTS DEMOING DEMONIC DEMOTED DEMOTES
DEMOTIC DEMOUNT DEMURER DENGUES DENIERS DENIZEN DENNING DENOTED DENOTER DENOTES DENSELY DENSITY
DENTALS DENTARY DENTILS DENTINE DENTURE DENUDED DENUDER DENUDES DEPAINT DEPICTS DEPLANE DEPLETE
DEPLORE DEPLOYS DEPORTS DEPOSED DEPOSER DEPOSES DEPRAVE DEPRIVE DEPUTED DEPUTES DEQUEUE DERANGE
DERBIES DERIDED DERIDER DERIDES DERRICK DERVISH DESALTS DESCALE DESCANT DESIRER DESISTS DESKILL
DESPOIL DESPOND DESPOTS DESTINE DESTOCK DETENTE DETOXED DETOXES DETRACT DETUNED DETUNES DEUCING
DEVALUE DEVIANT DEVIATE DEVILED DEVILRY DEVISER DEVKITS DEVOICE DEVOLVE DEVOTEE DEWCLAW DEWDROP
DEWIEST DEWLAPS DEXTRAL DHURRIE DIABASE DIADEMS DIALLED DIALLER DIALYSE DIAMINE DIARIST DIATOMS
DIBASIC DIBBLED DIBBLER DIBBLES DICIEST DICKENS DICKERS DICKEYS DICKIER DICTION DIDDLED DIDDLER
DIDDLES DIDDUMS DIEHARD DIETARY DIETERS DIETHYL DIFFING DIFFUSE DIGICAM DIGIPAK DIGITAL DIGNIFY
DIGNITY DIGOXIN DIGRAPH DIGRESS DIKTATS DILATOR DILLIES DILUENT DILUTER DIMMERS DIMMEST DIMMISH
DIMNESS DIMPLED DIMWITS DINETTE DINGBAT DINGIER DINGIES DINGILY DINGING DINGLES DINKIER DINKIES
DINNING DINTING DIOCESE DIOPTRE DIORAMA DIOXIDE DIOXINS DIPLOID DIPLOMA DIPOLES DIPPERS DIPPIER
DIPTYCH DIRECTS DIREFUL DIRGING DIRNDLS DIRTIES DIRTILY DISAVOW DISBAND DISBARS DISBUDS DISCERN
DISCOED DISCOID DISCORD DISDAIN DISHIER DISHPAN DISHRAG DISJOIN DISMAYS DISOWNS DISPELS DISPORT
DISPUTE DISRATE DISROBE DISSECT DISSENT DISSING DISTAFF DISTEND DISTILL DISTILS DISTORT DISTROS
DISUSED DISUSES DITCHER DITHERS DITTIES DITTOED DIURNAL DIVERGE DIVERSE DIVESTS DIVIDER DIVINED
DIVINER DIVINES DIVINGS DIVISOR DIVULGE DIVVIED DIVVIES DIZZIED DIZZIES DIZZILY DOBBING DOBBINS
DOCENTS DOCKAGE DOCKERS DOCKETS DODDERS DODDERY DODGERS DODGIER DOESKIN DOFFING DOGCART DOGFISH
DOGFOOD DOGGIER DOGGING DOGGISH DOGGONE DOGLEGS DOGLIKE DOGNAPS DOGSHIP DOGSKIN DOGSLED DOGTROT
DOGWOOD DOILIES DOLEFUL DOLLIED DOLLIES DOLLING DOLMANS DOLMENS DOLOURS DOLTISH DOMAINS DONGING
DONGLES DONNISH DOODADS DOODAHS DOODLER DOOMIER DOOMILY DOORING DOORMAN DOORMEN DOPIEST DORKIER
DORMANT DORMERS DORSALS DOSAGES DOSSERS DOSSIER DOSSING DOTAGES DOTARDS DOTCOMS DOTTIER DOTTILY
DOUBLER DOUBLET DOUBTER DOUGHTY DOUREST DOUSING DOVECOT DOVEISH DOWAGER DOWDIER DOWDIES DOWDILY
DOWELED DOWERED DOWNCUT DOWNERS DOWNIER DOWNING DOWRIES DOWSERS DOWSING DOYENNE DOZENTH DOZIEST
DRABBER DRACHMA DRAFTEE DRAFTER DRAGGER DRAGNET DRAGOON DRAINER DRAPERS DRAPERY DRATTED DRAWBAR
DRAWEES DRAWLED DRAWLER DRAYING DREADER DREDGED DREDGER DREDGES DRIBBLY DRIBLET DRIFTER DRILLER
DRINKER DRIVELS DRIZZLY DROGUES DROLLER DRONGOS DROOLER DROPOUT DROPPER DROSSES DROVERS DROVING
DROWNER DROWSED DROWSES DRUBBED DRUBBER DRUDGED DRUDGER DRUDGES DRUGGED DRUGGET DRUGGIE DRUMLIN
DRUNKEN DRUNKER DRUNKLY DRYNESS DRYSUIT DRYWALL DUALISM DUALIST DUALITY DUBBERS DUBBING DUBBINS
DUBIETY DUBIOUS DUCHIES DUCKIER DUCKIES DUCTILE DUCTING DUDGEON DUELERS DUELING DUELIST DUELLED
DUELLER DUENESS DUENNAS DUETTED DUFFERS DUFFING DUGOUTS DUKEDOM DULCETS DULCIFY DULLARD DULLING
DUMBING DUMDUMS DUMMIED DUMPERS DUMPIER DUMPIES DUNGING DUNNART DUNNEST DUNNIES DUNNING DUNNOCK
DUODENA DUOLOGY DUOPOLY DUOTONE DUPLETS DURABLE DURABLY DURANCE DURRIES DUSKIER DUSKING DUSTILY
DUSTMAN DUSTMEN DUTEOUS DUTIFUL DWARFED DWELLER DWINDLE DYBBUKS DYEABLE DYEINGS DYNAMIC DYNAMOS
DYNODES EAGERER EAGLETS EAGLING EARBASH EARFULS EARLDOM EARLIES EARMARK EARNERS EARSHOT EARTHED
EARTHEN EARTHLY EARWORM EASTING EATABLE EATINGS EBONIES ECDYSIS ECHELON ECHINUS ECHOERS ECLOGUE
ECOCIDE ECOLOGY ECOTONE ECOTOUR ECOTOWN ECSTASY ECTOPIC ECZEMAS EDAMAME EDDYING EDGIEST EDGINGS
EDIBLES EDIFICE EDIFIED EDIFIER EDIFIES EDUCING EERIEST EFFACED EFFACER EFFACES EFFENDI EFFUSED
EFFUSES EGGCORN EGGHEAD EGGNOGS EGOISMS EGOISTS EGOSURF EGOTISM EGOTIST EIDETIC EJECTOR ELAPSED
ELAPSES ELASTIN ELATING ELATION ELECTOR ELECTRO ELEGIAC ELEGIES ELENCHI ELEVATE ELICITS ELIDING
ELISION ELITISM ELITIST ELIXIRS ELLIPSE ELODEAS ELOPING ELUATES ELUDING ELUSIVE ELUTING ELUTION
ELYSIAN EMANATE EMBALMS EMBANKS EMBARGO EMBARKS EMBASSY EMBOLUS EMBOSOM EMBOWER EMBRACE EMBROIL
EMBRYOS EMENDED EMENDER EMERIES EMERITA EMERITI EMETICS EMIGRES EMINENT EMIRATE EMITTED EMITTER
EMOTING EMOTIVE EMPANEL EMPATHY EMPIRIC EMPLACE EMPLANE EMPLOYS EMPORIA EMPOWER EMPTIER EMPTILY
EMPTING EMPTION EMPTIVE EMULATE ENABLER ENACTED ENAMELS ENAMORS ENAMOUR ENCAGED ENCAGES ENCAMPS
ENCASED ENCASES ENCHAIN ENCHANT ENCLAVE ENCODED ENCODER ENCODES ENCORED ENCORES ENCRUST ENCRYPT
ENCYSTS ENDEARS ENDEMIC ENDGAME ENDIVES ENDMOST ENDNOTE ENDORSE ENDOWED ENDUING ENDUROS ENDWAYS
ENFOLDS ENFORCE ENGINED ENGORGE ENGRAMS ENGROSS ENGULFS ENHANCE ENIGMAS ENJOINS ENLACED ENLISTS
ENLIVEN ENNOBLE ENPLANE ENPRINT ENQUEUE ENQUIRY ENRAGES ENROBED ENROLEE ENROLLS ENSIGNS ENSLAVE
ENSNARE ENSUING ENSURER ENTAILS ENTENTE ENTERER ENTERIC ENTHRAL ENTHUSE ENTICED ENTICER ENTICES
ENTIRES ENTITLE ENTOMBS ENTRAIN ENTRANT ENTRAPS ENTREAT ENTREES ENTROPY ENTRUST ENTWINE ENVELOP
ENVENOM ENVIERS ENVIRON ENZYMES EPAULET EPAXIAL EPICENE EPICURE EPIDOTE EPIGRAM EPILATE EPISTLE
EPITAPH EPITAXY EPITHET EPITOME EPITOPE EPIZOIC EPOCHAL EPOXIDE EPOXIED EPOXIES EPSILON EPYLLIA
EQUABLE EQUABLY EQUATED EQUATES EQUERRY EQUINES EQUINOX ERASURE ERECTED ERECTER ERECTLY ERECTOR
ERELONG EREMITE ERGODIC ERMINED ERMINES EROSION EROSIVE ERRANCY ERRANTS ERRATAS ERRATIC ERRATUM
ERUCTED ERUDITE ESCAPEE ESCAPER ESCHEWS ESCORTS ESCROWS ESCUDOS ESPARTO ESPOUSE ESPRITS ESPYING
ESQUIRE ESSAYED ESSAYER ESSENCE ESTEEMS ESTROUS ESTUARY ETCHANT ETCHERS ETCHING ETHANOL ETHERIC
ETHICAL ETHNICS ETHOSES EUCHRED EUCHRES EUGENIC EUNUCHS EUPHONY EUREKAS EUSTACY EVACUEE EVADERS
EVASION EVASIVE EVENEST EVERTED EVIDENT EVILEST EVILLER EVINCED EVINCES EVOKING EVOLUTE EXABYTE
EXACTED EXACTER EXALTED EXALTER EXBIBIT EXCEPTS EXCERPT EXCISED EXCISES EXCITER EXCITON EXCITOR
EXCRETA EXCRETE EXCUSER EXEGETE EXEMPTS EXERTED EXHORTS EXHUMED EXHUMER EXHUMES EXIGENT EXILING
EXOGAMY EXOTICA EXOTICS EXPANSE EXPENDS EXPENSE EXPIATE EXPLANT EXPLOIT EXPOSER EXPOSIT EXPOUND
EXPUNGE EXTENTS EXTORTS EXTREMA EXTROPY EXTRUDE EXUDATE EXUDING EXULTED EXURBAN EXURBIA EYEABLE
EYEFULS EYEHOLE EYELESS EYELETS EYELINE EYESHOT EYESORE EYEWASH FABBING FACADES FACETED FACIALS
FACINGS FACTION FACTOID FACTUAL FACULTY FADDISH FADDIST FADEDLY FADEOUT FAERIES FAFFING FAIENCE
FAINEST FAINTER FAIRING FAIRISH FAIRWAY FAITHED FAJITAS FALAFEL FALCATE FALLACY FALLERS FALLOFF
FALLOUT FALLOWS FALSELY FALSEST FALSIFY FALSITY FALTERS FALUTIN FAMILIA FANATIC FANBOYS FANCILY
FANFOLD FANGIRL FANTAIL FANZINE FARAWAY FARINAS FARRAGO FARRIER FARROWS FASCIAS FASCISM FASCIST
FATALES FATALLY FATBACK FATEDLY FATEFUL FATHEAD FATHOMS FATIDIC FATIGUE FATLING FATNESS FATTIER
FATTIES FATTING FATUITY FATUOUS FAUCETS FAULTED FAUVISM FAUVIST FAVICON FAVORED FAWNERS FAWNING
FEASTER FEBRILE FEDERAL FEDORAS FEEBLER FEEDBAG FEEDERS FEEDLOT FEIGNED FEIGNER FEIJOAS FEINTED
FELINES FELLERS FELLEST FELLING FELTING FEMORAL FENCERS FENDERS FENLAND FENNELS FERMENT FERMION
FERMIUM FERNERY FERNIER FERRITE FERROUS FERRULE FERULED FERULES FERVENT FERVOUR FESCUES FESSING
FESTOON FETCHER FETLOCK FETTERS FETTLED FETTLES FETUSES FEUDING FEVERED FEWNESS FIANCEE FIANCES
FIASCOS FIBBERS FIBRILS FIBRINS FIBROID FIBROUS FIBULAE FIBULAR FICKLER FICTIVE FIDDLER FIEFDOM
FIELDER FIERIER FIERILY FIESTAS FIFTHLY FIGBIRD FIGGIER FIGGING FIGMENT FIGURAL FIGURER FILBERT
FILCHED FILCHES FILINGS FILLERS FILLIES FILLIPS FILMDOM FILMIER FILMSET FINAGLE FINESSE FINIALS
FINICAL FINICKY FINISES FINITES FINKING FINNIER FINNING FIREBOX FIREBUG FIREDOG FIRELIT FIREPIT
FIRINGS FIRMING FISCALS FISHERS FISHERY FISHEYE FISHIER FISHILY FISHNET FISSILE FISSION FISSURE
FISTFUL FISTULA FITMENT FITTERS FIXABLE FIXATED FIXATES FIXEDLY FIXINGS FLACCID FLACKED FLAGMAN
FLAGMEN FLAGONS FLAILED FLAKERS FLAKIER FLAMAGE FLAMBES FLAMERS FLANGED FLANGES FLANKED FLANKER
FLAPPER FLAREUP FLASHER FLASKET FLATBED FLATBUG FLATCAR FLATLET FLATTED FLATTOP FLAUNTS FLAUNTY
FLAYERS FLAYING FLEABAG FLEAPIT FLECKED FLECKER FLEDGED FLEDGES FLEECED FLEECER FLEETED FLEETER
FLEETLY FLESHED FLESHER FLESHES FLESHLY FLEURON FLEXION FLEXURE FLIGHTY FLINGER FLINTED FLIRTER
FLITTED FLITTER FLOATER FLOCKED FLOGGED FLOGGER FLOODER FLOORED FLOORER FLOPPER FLORALS FLORETS
FLORINS FLOTSAM FLOUNCE FLOUNCY FLOURED FLOUTED FLOUTER FLUBBED FLUENCY FLUENTS FLUIDLY FLUKIER
FLUKING FLUMING FLUMMOX FLUNKED FLUNKER FLUSHER FLUTING FLUTIST FLUVIAL FLUXING FLUXION FLYABLE
FLYAWAY FLYBACK FLYBLOW FLYHALF FLYINGS FLYLEAF FLYNESS FLYOVER FLYPAST FLYTRAP FLYWAYS FOALING
FOAMIER FOBBING FOCALLY FOCUSER FODDERS FOGGILY FOGGING FOGHORN FOGYDOM FOGYISH FOIBLES FOISTED
FOLDOUT FOLIAGE FOLIATE FOLIOED FOLKIES FOLKISH FOLKWAY FOLLIES FOMENTS FONDANT FONDEST FONDUES
FOODIES FOOLERY FOOTERS FOOTMEN FOOTPAD FOOTSIE FOOZLED FOOZLES FOPPERY FOPPING FOPPISH FORAGED
FORAGER FORAGES FORAMEN FORAYED FORAYER FORBADE FORBEAR FORBIDS FORBORE FORCEPS FORDING FOREARM
FOREGUT FORELEG FOREMAN FOREMEN FORESAW FORESEE FORETOP FORFEIT FORFEND FORGERS FORGERY FORGOER
FORGOES FORGONE FORKFUL FORKING FORLORN FORMALS FORMANT FORMATE FORMERS FORSAKE FORSOOK FORTIFY
FORWENT FOULARD FOULEST FOUNDRY FOVEATE FOWLING FOXFIRE FOXHOLE FOXHUNT FOXIEST FOXTAIL FOXTROT
FRACKED FRACKER FRACTAL FRAILER FRAILLY FRAILTY FRAMERS FRANKED FRANKER FRAPPED FRAPPES FRAUGHT
FRAYING FRAZZLE FRECKLY FREEBIE FREEMAN FREEMEN FREESIA FREEWAY FREIGHT FRESCOS FRESHEN FRESHET
FRETFUL FRETSAW FRIABLE FRIARLY FRIEZED FRIEZES FRIGATE FRILLED FRISKED FRISKER FRISSON FRITTER
FRIZZED FRIZZES FRIZZLE FRIZZLY FROCKED FROGGED FROGMAN FROGMEN FROLICS FRONDED FRONTAL FRONTED
FRONTER FROWARD FROWNER FRUITED FRUSTUM FUCHSIA FUDDLED FUDDLES FUDGING FUEHRER FUELING FUELLER
FUGUING FUHRERS FULCRUM FULFILL FULLERS FULLING FULLISH FULSOME FUMBLER FUMIEST FUNCTOR FUNDERS
FUNGALS FUNGOID FUNGOUS FUNKIER FUNKING FUNNEST FUNNIES FUNNILY FURBISH FURCULA FURLING FURLONG
FURNISH FURORES FURRIER FURRING FURROWS FURTIVE FUSCOUS FUSEBOX FUSEWAY FUSIBLE FUSIONS FUSSILY
FUSSPOT FUSTIAN FUSTIER FUSTILY FUTZING FUZZIER FUZZILY FUZZING GABBIER GABBING GABBLED GABBLER
GABBLES GABFEST GABLING GADDERS GADDING GADGETY GAFFERS GAFFING GAGGERS GAGGLED GAGGLES GAINERS
GAINFUL GAINSAY GAITERS GALLANT GALLEON GALLEYS GALLING GALLIUM GALLOWS GALOOTS GALUMPH GAMBITS
GAMBLER GAMBOLS GAMELAN GAMEPAD GAMETES GAMETIC GAMIEST GAMINES GAMINGS GAMMONS GANGLIA GANGSTA
GANGWAY GANNETS GANTLET GAOLERS GAOLING GAPPING GARAGED GARBING GARBLED GARBLER GARBLES GARCONS
GARFISH GARLAND GARNERS GARNETS GARNISH GAROTTE GARRETS GARROTE GASBAGS GASEOUS GASHEST GASHING
GASOHOL GASPERS GASSERS GASSIER GASSING GASTRIC GATEAUX GAUCHER GAUCHOS GAUDIER GAUDIES GAUDILY
GAUGING GAUNTER GAUNTLY GAUSSES GAUZIER GAUZING GAVOTTE GAWKIER GAWKIES GAWKILY GAWKING GAWPING
GAYNESS GAZANIA GAZEBOS GAZELLE GAZETTE GAZUMPS GEARBOX GEEKDOM GEEKERY GEEKIER GEEKING GEEKISH
GEEZERS GELABLE GELATIN GELDING GELLING GEMLIKE GEMMING GENERIC GENESES GENESIS GENETIC GENLOCK
GENNING GENOMES GENOMIC GENTEEL GENTIAN GENTILE GENTLED GENTLES GEODATA GEODESY GEODUCK GEOPARK
GEOTAGS GERMANE GERUNDS GESSOES GESTALT GESTAPO GESTATE GETTERS GEWGAWS GEYSERS GHETTOS GHILLIE
GHOSTED GIBBERS GIBBETS GIBBONS GIBBOUS GIBIBIT GIBLETS GIDDIED GIDDIER GIDDIES GIDDILY GIGABIT
GIGATON GIGGING GIGGLER GILDERS GILDING GILLIED GILLIES GILLING GILLION GIMBALS GIMLETS GIMMICK
GINGERY GINGHAM GINGIVA GINKGOS GINMILL GINNING GINSENG GIRDERS GIRDING GIRDLED GIRDLER GIRDLES
GIRLIES GIRLISH GIRTHED GIRTING GIVINGS GIZZARD GLACEED GLACIAL GLADDED GLADDEN GLADDER GLADDIE
GLAIVES GLAMMED GLAMOUR GLASSED GLAZERS GLAZIER GLEANED GLEANER GLEEFUL GLENOID GLIBBER GLIDERS
GLIOSIS GLISTER GLITCHY GLITZED GLITZES GLOATER GLOBALS GLOBING GLOBOID GLOBOSE GLOBULE GLOCHID
GLOOMED GLORIED GLORIES GLORIFY GLOSSED GLOSSES GLOTTAL GLOTTIS GLOVERS GLOWERS GLOWIER GLUCOSE
GLUEING GLUIEST GLUMMER GLUTEAL GLUTENS GLUTEUS GLUTTED GLUTTON GLYCINE GLYCOLS GNARLED GNASHED
GNASHES GNOCCHI GNOMISH GNOMONS GNOSTIC GOADING GOATEED GOATEES GOATISH GOBBETS GOBBING GOBBLER
GODHEAD GODHOOD GODLESS GODLIER GODLIKE GODSEND GODSONS GOGGLED GOGGLER GOITERS GOITRED GOITRES
GOLDEST GOLLIES GONDOLA GONGING GONOLEK GOOBERS GOODERS GOODISH GOOFIER GOOFING GOOIEST GOOPIER
GOOSING GOPHERS GORGING GORGONS GORIEST GOSHAWK GOSLING GOSPELS GOSSIPY GOTCHAS GOTCHER GOUACHE
GOUGERS GOUGING GOULASH GOURDES GOURMET GOUTIER GOWNING GRABBER GRACKLE GRADATE GRADERS GRAFTED
GRAFTER GRAHAMS GRAINED GRAINER GRAMMAS GRAMMES GRAMPUS GRANARY GRANDAM GRANDEE GRANDER GRANDLY
GRANGES GRANTEE GRANTER GRANULE GRAPHED GRAPNEL GRAPPLE GRASPER GRASSED GRATERS GRATIFY GRATINS
GRAVELY GRAVERS GRAVEST GRAVING GRAVLAX GRAYEST GRAYING GRAYISH GRAZERS GREASER GREENED GREENIE
GREENLY GREETER GREPPED GREYEST GREYING GREYLAG GRIBBLE GRIDDED GRIDDLE GRIEFED GRIEFER GRIEVER
GRIFFIN GRIFFON GRILLER GRILLES GRIMIER GRIMING GRIMMER GRINDER GRINNER GRIPERS GRIPING GRIPPER
GRISTLE GRISTLY GRITTER GRIZZLE GROANER GROINED GROKKED GROMMET GROOMER GROOVED GROSSED GROSSER
GROSSES GROSSLY GROTTOS GROUPER GROUPIE GROUSED GROUSER GROUSES GROUTED GROUTER GROVELS GROVERS
GROWERS GROWLER GROWTHS GROYNES GRUBBED GRUBBER GRUDGED GRUDGER GRUFFED GRUFFER GRUFFLY GRUNGES
GRUNION GRUNTER GUANINE GUARANI GUARDEE GUARDER GUDGEON GUESSER GUESTED GUFFAWS GUIDERS GUILDER
GUINEAS GULCHES GULDENS GULLETS GULLEYS GULLIED GULLIES GULLING GULPERS GUMBALL GUMBOIL GUMBOOT
GUMDROP GUMMIER GUMMING GUMSHOE GUMTREE GUNBOAT GUNKIER GUNNELS GUNNERS GUNNERY GUNNIES GUNNING
GUNSHIP GUNWALE GUPPIES GURNARD GURNEYS GUSHERS GUSHIER GUSSETS GUSSIED GUSSIES GUSTIER GUSTILY
GUSTING GUTLESS GUTSIER GUTTIER GUVNORS GUYVERS GUZZLER GYMSLIP GYPSITE GYPSUMS GYRATED GYRATES
GYRATOR GZIPPED HABITED HABITUE HACKISH HACKLED HACKLER HACKLES HACKNEY HACKSAW HADRONS HAFNIUM
HAFTING HAGFISH HAGGARD HAGGISH HAGGLED HAGGLER HAGGLES HAHNIUM HAILERS HAIRNET HALBERD HALCYON
HALFWIT HALIBUT HALIDES HALITES HALLOED HALLOOS HALLOWS HALOGEN HALOING HALTERE HALTERS HALVERS
HALYARD HAMBURG HAMMIER HAMMING HANDCAR HANDERS HANDGUN HANDILY HANDLER HANDOUT HANDSAW HANDSET
HANGDOG HANGMEN HANGOUT HANGUPS HANKERS HANSOMS HAPLESS HAPLOID HAPPING HARDHAT HARDIER HARDIES
HARDILY HARDISH HARDPAN HARDTOP HARICOT HARKENS HARKING HARPERS HARPIES HARPING HARPIST HARRIED
HARRIER HARRIES HARROWS HARSHEN HASHING HASHISH HASPING HASSLER HASSOCK HASTIER HASTING HATBAND
HATCHER HATLESS HATPINS HATTERS HATTING HAUBERK HAUGHTY HAULAGE HAULERS HAULIER HAUNTER HAUTEUR
HAWKERS HAWKING HAWKISH HAWSERS HAYCOCK HAYLOFT HAYMOWS HAYRICK HAYRIDE HAYSEED HAYWAIN HAYWIRE
HAZIEST HAZINGS HAZMATS HEADAGE HEADBAY HEADCAM HEADIER HEADILY HEADMAN HEADMEN HEADPIN HEADWAY
HEARERS HEARKEN HEARSAY HEARTEN HEARTHS HEATHEN HEAVERS HEAVIES HECKLED HECKLER HECKLES HECTARE
HECTICS HECTORS HEDGERS HEDGING HEEDFUL HEEDING HEEHAWS HEELERS HEFTIER HEFTILY HEFTING HEGIRAS
HEIFERS HEINOUS HEIRESS HEISTED HELICAL HELICES HELICON HELIPAD HELLCAT HELLION HELLISH HELLOED
HELMING HELOTRY HEMLINE HEMLOCK HEMMERS HEMMING HENNAED HENPECK HEPARIN HEPATIC HEPPEST HEPTANE
HERALDS HERBAGE HERBALS HERBIER HERDERS HERETIC HERITOR HERNIAL HERNIAS HEROICS HEROINS HEROISM
HERRING HESSIAN HETEROS HEYDAYS HIBACHI HICKEYS HICKORY HIDINGS HIGHBOY HIGHERS HIGHISH HILLIER
HILLING HILLOCK HILTING HINTERS HIPBATH HIPBONE HIPLESS HIPNESS HIPPEST HIPPIER HIPPING HIPSTER
HIRINGS HIRSUTE HITCHER HITLESS HITTERS HOAGIES HOARDER HOARIER HOARSER HOATZIN HOAXERS HOAXING
HOBBING HOBBITS HOBBLER HOBNAIL HOBNOBS HOCKEYS HOCKING HOECAKE HOEDOWN HOGBACK HOGGISH HOGTIED
HOGTIES HOGWASH HOGWEED HOICKED HOISTER HOKIEST HOLDALL HOLDOUT HOLDUPS HOLIEST HOLISTS HOLLERS
HOLLIES HOLMIUM HOLSTER HOMAGER HOMAGES HOMBRES HOMBURG HOMEBOY HOMERED HOMIEST HOMINID HOMONYM
HONCHOS HONESTE HONEYED HONKERS HONOREE HONORER HOODLUM HOODOOS HOOFERS HOOFING HOOKAHS HOOKERS
HOOKUPS HOOPING HOOPLAS HOORAYS HOOTERS HOPPERS HOPPLED HOPPLES HORDING HORMONE HORSELY HORSIER
HORSING HOSANNA HOSIERS HOSIERY HOSPICE HOSTESS HOSTLER HOTBEDS HOTCAKE HOTFOOT HOTHEAD HOTKEYS
HOTLINE HOTLINK HOTLIST HOTNESS HOTPOTS HOTSHOT HOTSPOT HOTTERS HOTTIES HOTTING HOUNDED HOUNDER
HOVERER HOWBEIT HOWDAHS HOWLERS HOYDENS HUBBIES HUBBUBS HUBCAPS HUDDLER HUELESS HUFFIER HUFFILY
HULAING HULKING HULLERS HULLING HULLOED HUMANER HUMANLY HUMBLED HUMBLER HUMBLES HUMBUGS HUMDRUM
HUMERAL HUMERUS HUMIDLY HUMIDOR HUMMERS HUMMOCK HUMORAL HUMORED HUMOURS HUMPHED HUMPING HUMUSES
HUNKERS HUNKIER HURDLER HURLERS HURRAHS HURRAYS HURRIER HUSKERS HUSKIER HUSKILY HUSKING HUSSARS
HUSTLER HUTCHED HUTTING HUZZAHS HYAENAS HYALINE HYBRIDS HYDRANT HYDRATE HYDRIDE HYDROID HYDROUS
HYMNALS HYMNARY HYMNING HYMNODY HYPERON HYPOING HYPOXIA HYPOXIC HYSSOPS IAMBICS ICEBOAT ICECAPS
ICEFALL ICEPACK ICEPICK ICINESS ICKIEST ICTUSES IDEATED IDEATES IDOLISE IDOLIZE IDYLLIC IFFIEST
IGNEOUS IGNITER IGNOBLE IGNOBLY IGNORER ILEITIS ILLICIT ILLOGIC ILLUMED IMAGERS IMAGERY IMAGING
IMAGOES IMBIBED IMBIBER IMBIBES IMBUING IMMERSE IMMORAL IMMUNES IMMURED IMMURES IMPAIRS IMPALAS
IMPALED IMPALER IMPALES IMPANEL IMPARTS IMPASSE IMPASTO IMPEACH IMPEDED IMPEDER IMPEDES IMPENDS
IMPERIL IMPETUS IMPIETY IMPINGE IMPIOUS IMPLANT IMPLODE IMPLORE IMPOSED IMPOSER IMPOSES IMPOSTS
IMPOUND IMPREST IMPRINT IMPUGNS IMPULSE IMPURER IMPUTED IMPUTES INANELY INANEST INANITY INAPTLY
INBOARD INBOUND INBREED INBUILT INCENSE INCEPTS INCIPIT INCISED INCISES INCISOR INCITED INCITER
INCITES INCLINE INCOMER INCUBUS INDENTS INDEXED INDEXER INDICAN INDICES INDICTS INDIGOS INDITED
INDITES INDRAWN INDUCED INDUCER INDUCES INDUCTS INDULGE INDWELL INDWELT INEPTLY INERTIA INERTLY
INEXACT INFANCY INFARCT INFERNO INFIDEL INFIELD INFILLS INFIXED INFIXES INFLAME INFLECT INFLICT
INFLOWS INFOWAR INFUSED INFUSER INFUSES INGENUE INGESTS INGOING INGRAIN INGRATE INGRESS INGROWN
INHABIT INHALER INHERED INHERES INHIBIT INHUMAN INJECTS INJURER INKBLOT INKHORN INKIEST INKLING
INKWELL INLIERS INLYING INNARDS INQUEST INQUIRE INQUIRY INROADS INSANER INSEAMS INSHORE INSIDER
INSIGHT INSIPID INSOFAR INSOLES INSTALS INSTARS INSTATE INSTEPS INSTILL INSTILS INSULAR INSULIN
INSURED INSURER INSURES INSWING INTAKES INTEGER INTENTS INTERIM INTERNS INTIMAL INTONED INTONER
INTONES INTRANS INTROIT INTUITS INURING INVADER INVEIGH INVERSE INVERTS INVITEE INVITER INVOICE
INVOKED INVOKER INVOKES IODIDES IODISED IODISES IODIZED IODIZES IONISED IONISER IONISES IONIZED
IONIZER IONIZES IPECACS IRATELY IRATEST IRENICS IRIDIUM IRKSOME IRONERS IRONIES IRRUPTS ISOBARS
ISODINE ISOMERS ISOSPIN ISOTOPE ISOTOPY ISSUANT ISSUERS ISTHMUS ITCHILY ITEMISE ITEMIZE ITERATE
IVORIES JABBERS JACKASS JACKDAW JACKERS JACKING JACUZZI JADEDLY JADEITE JAGGIER JAGGIES JAGGING
JAILERS JAMBING JAMMERS JAMMIER JANDALS JANGLER JARFULS JASMINE JASPERS JAUNTED JAWBONE JAWLESS
JAWLINE JAYBIRD JAYWALK JAZZIER JAZZING JAZZMEN JEJUNUM JELLIED JELLING JEMMIED JEMMIES JENNETS
JENNIES JERKIER JERKIES JERKILY JERKINS JESTING JETPORT JETSAMS JETTING JEWELED JEWELER JIBBING
JIFFIES JIGGERS JIGGERY JIGGING JILTING JIMMIED JIMMIES JINGLER JINKING JITNEYS JITTERS JOBBERS
JOBBERY JOBBING JOBLESS JOCULAR JOGGLED JOGGLER JOGGLES JOINERS JOINERY JOINTER JOINTLY JOISTED
JOKIEST JOLLIED JOLLIER JOLLIES JOLLILY JOLLITY JOLTERS JONQUIL JOSHERS JOSHING JOTTERS JOUNCED
JOUNCES JOURNOS JOUSTER JOWLIER JOYLESS JOYRIDE JOYRODE JUDDERS JUDOKAS JUGFULS JUGGING JUGULAR
JUICERS JUICILY JUICING JUJITSU JUJUBES JUKEBOX JUMPIER JUMPILY JUNIPER JUNKERS JUNKETS JUNKIER
JUNKIES JUNKING JURIDIC JURISTS JURYING JURYMAN JURYMEN JUSSIVE JUSTEST KABUKIS KADDISH KAFTANS
KAHAWAI KAHUNAS KAISERS KARAKUL KARTING KATSURA KATYDID KAYAKED KAYOING KEELING KEENING KEGGING
KELPERS KELPING KELVINS KENNING KERATIN KERNING KETCHES KETONES KETONIC KETOSIS KEYLESS KEYNOTE
KEYPALS KIBBLED KIBBLES KIBBUTZ KIBIBIT KICKERS KICKIER KIDDERS KIDDIES KIDDISH KIDLESS KIDSKIN
KILLJOY KILNING KILOBIT KILOTON KIMONOS KINDLED KINDLER KINDLES KINDRED KINESES KINESIS KINETIC
KINFOLK KINGING KINGLET KINGPIN KINKING KINSHIP KINSMAN KINSMEN KIPPING KISMETS KISSERS KISSOFF
KITSCHY KITTING KIWIANA KLAXONS KLUDGED KLUDGER KLUDGES KLUDGEY KLUTZES KNACKER KNAVERY KNAVISH
KNEADER KNEEING KNEELER KNELLED KNICKER KNIFING KNISHES KNITTER KNOCKER KNOLLED KNURLED KOOKIER
KOOKILY KOPECKS KOSHERS KOWTOWS KRYPTON KUCHENS KULTARR KUMQUAT KWANZAS LABELLA LABIALS LABORED
LABORER LACIEST LACKEYS LACONIC LACQUER LACTATE LACTEAL LACTOSE LACUNAE LACUNAS LADDIES LADDING
LADDISH LADINGS LADLING LAGGARD LAIRING LAISSEZ LAITIES LAMBADA LAMBDAS LAMBENT LAMBING LAMBKIN
LAMELLA LAMENTS LAMINAE LAMINAR LAMMING LAMPING LAMPOON LAMPREY LANCERS LANCETS LANCING LANDAUS
LANDERS LANGUID LANGUOR LANKEST LANKIER LANOLIN LANYARD LAPDOGS LAPPETS LAPSING LAPWING LARCENY
LARCHES LARDIER LARDING LARGESS LARGISH LARIATS LARKERS LARKING LASAGNA LASSIES LASSOER LASTAGE
LATENCY LATENTS LATERAL LATESTS LATEXES LATHERS LATHERY LATHING LATICES LATRINE LATTICE LAUDING
LAUGHER LAUNDER LAURELS LAVAGES LAWLESS LAWSUIT LAXNESS LAYAWAY LAYERED LAYETTE LAYOFFS LAYOVER
LAZYING LEACHED LEACHES LEADENS LEAFAGE LEAFIER LEAFING LEAGUED LEAGUER LEAKAGE LEAKERS LEAKIER
LEANEST LEAPERS LEASERS LEASHED LEAVENS LEAVERS LECTERN LEDGERS LEECHED LEERIER LEERING LEEWARD
LEEWAYS LEFTEST LEFTIES LEFTISH LEFTISM LEFTIST LEGALES LEGALLY LEGATED LEGATEE LEGATES LEGATOS
LEGGIER LEGGIES LEGGING LEGHORN LEGIBLE LEGIBLY LEGIONS LEGLESS LEGROOM LEGUMES LEGWORK LEMMING
LENDERS LENIENT LENSERS LENSING LEONINE LEPROSY LEPROUS LEPTONS LESBIAN LESIONS LESSEES LESSENS
LESSORS LETDOWN LETHALS LEUCOMA LEVELER LEVELLY LEVERED LEVIERS LEVYING LEXEMES LEXICAL LEXICON
LIAISED LIAISES LIAISON LIBBING LIBELED LIBELER LIBERAL LIBITUM LICHENS LICITLY LIDDING LIDLESS
LIEFEST LIFTERS LIFTOFF LIGANDS LIGATED LIGATES LIGNITE LIKENED LIKINGS LILTING LIMBERS LIMBOED
LIMEADE LIMEPIT LIMIEST LIMITER LIMNING LIMPEST LINAGES LINDENS LINEAGE LINEMAN LINEMEN LINEUPS
LINGOES LINGUAL LINKAGE LINKERS LINKMAN LINKMEN LINKUPS LINNETS LINSEED LINTELS LINTIER LINTIES
LINTING LIONISE LIONIZE LIPLESS LIPLIKE LIPPIER LIPPING LIPREAD LIQUEFY LIQUEUR LIQUORS LISPERS
LISPING LISSOME LITCHIS LITHELY LITHEST LITHIUM LITOTES LITTLER LITTLES LITURGY LIVABLE LIVENED
LIVERED LIVIDLY LIVINGS LOADERS LOAFERS LOAFING LOAMIER LOANERS LOATHER LOBBERS LOBBIED LOBULAR
LOBULES LOCALES LOCATER LOCATOR LOCKJAW LOCKNUT LOCKOUT LOCKUPS LOCOING LOFTIER LOFTILY LOFTING
LOGBOOK LOGFILE LOGGERS LOGGIAS LOGIEST LOGJAMS LOGOFFS LOGOUTS LOITERS LOLCATS LOLLING LOLLOPS
LONGBOW LONGDOG LONGISH LOOFAHS LOOKERS LOOKISM LOOKIST LOOKUPS LOONIER LOONIES LOOPIER LOOSING
LOOTERS LOPPERS LOPPIER LOPPING LORDING LORISES LOSABLE LOSINGS LOSSIER LOTUSES LOUNGER LOURING
LOUSIER LOUSILY LOUSING LOUTISH LOUVERS LOUVRED LOUVRES LOVABLY LOVINGS LOWBORN LOWBOYS LOWBROW
LOWDOWN LOWLAND LOWLIER LOWLIFE LOWNESS LOYALER LOZENGE LUBBERS LUCIDLY LUCKIES LUCKING LUFFING
LUGGERS LUGHOLE LUGSAIL LUGWORM LULLING LUMBAGO LUMBARS LUMBERS LUMPING LUMPISH LUNCHED LUNCHER
LUNETTE LUNGFUL LUPINES LUPUSES LURCHER LURGIES LURIDLY LURKERS LUSHEST LUSTIER LUSTILY LUSTRAL
LUSTRED LUSTRES LUXATED LYCEUMS LYCHEES LYINGLY LYNCHED LYNCHER LYNCHES LYRICAL MACABRE MACADAM
MACAQUE MACHETE MACRAME MACRONS MACUMBA MADCAPS MADDENS MADDERS MADDING MADRASA MAESTRI MAESTRO
MAFIOSI MAFIOSO MAGGOTY MAGNATE MAGNETO MAGNUMS MAHATMA MAHOUTS MAILBAG MAILERS MAILLOT MAILMAN
MAILMEN MAIMERS MAIMING MAINTOP MAITRES MAJEURE MAJORED MAJORLY MAKABLE MAKEUPS MAKINGS MALAISE
MALARIA MALEFIC MALICES MALIGNS MALLARD MALLEES MALLOWS MALTEDS MALTIER MALTING MALTOSE MALWARE
MAMBOED MAMMARY MAMMIES MANACLE MANAKIN MANANAS MANATEE MANDALA MANDATE MANDREL MANGERS MANGIER
MANGLED MANGLER MANGLES MANGOLD MANHOOD MANHUNT MANIKIN MANILAS MANILLA MANILLE MANIOCS MANIPLE
MANLIER MANLIKE MANNISH MANNOSE MANSARD MANTELS MANTIDS MANTLED MANTLES MANTOES MANTRAP MANTRAS
MANUMIT MANURED MANURER MANURES MAPPERS MARABOU MARACAS MARAUDS MARBLED MARBLER MARCHER MARIMBA
MARINAS MARINER MARITAL MARKKAA MARKUPS MARLING MARLINS MARMOTS MAROONS MARQUEE MARQUES MARQUIS
MARRING MARROWS MARSHAL MARTENS MARTIAL MARTING MARTINI MARTINS MARTYRS MASHERS MASHUPS MASJIDS
MASKERS MASONED MASONIC MASONRY MASQUER MASQUES MASSEUR MASSIFS MASSING MASTERY MASTICS MASTIFF
MASTING MASTOID MATADOR MATCHER MATINEE MATINGS MATRONS MATSURI MATTING MATTOCK MATURER MATZOHS
MATZOTH MAUDLIN MAULERS MAULING MAUNDER MAWKISH MAXILLA MAXIMAL MAXWELL MAYDAYS MAYHEMS MAYORAL
MAYPOLE MAZIEST MAZURKA MEALIER MEALIES MEANDER MEATAXE MEATIER MEBIBIT MEDDLER MEDIALS MEDIANS
MEDIATE MEDICOS MEDLEYS MEDULLA MEDUSAE MEDUSAS MEEKEST MEGABIT MEGATON MEGOHMS MEIOSES MEIOSIS
MEIOTIC MELANGE MELANIN MELDING MELLOWS MELODIC MEMENTO MEMETIC MEMOIRS MENAGES MENDERS MENFOLK
MENIALS MENISCI MENORAH MENTHOL MENTORS MERCERS MERGERS MERINOS MERITED MESCALS MESHING MESSIAH
MESSILY MESTIZO METALED METERED METHANE METHYLS METIERS METISES METRICS METTLED METTLES MEWLING
MIASMAL MIASMAS MICKEYS MICRONS MIDDAYS MIDDENS MIDDIES MIDDLED MIDDLER MIDDLES MIDLAND MIDLIFE
MIDLINE MIDMOST MIDPAIN MIDRIBS MIDRIFF MIDSHIP MIDSIZE MIDSPAN MIDTERM MIDTOWN MIDWAYS MIDYEAR
MIFFING MIGRANT MIGRATE MIKADOS MILDEWS MILDEWY MILFOIL MILIEUS MILIEUX MILITIA MILKERS MILKIER
MILKMAN MILKMEN MILKSOP MILLAGE MILLERS MILLETS MILLING MILREIS MILTERS MILTING MIMESIS MIMETIC
MIMICRY MIMOSAS MINARET MINCERS MINDERS MINDFUL MINDSET MINIBAR MINICAB MINICAM MINICAR MINIMAL
MINIMAX MININGS MINIVAN MINIVER MINNOWS MINORED MINSTER MINTAGE MINTERS MINTIER MINTING MINUEND
MINUETS MINUTED MINUTER MINUTIA MIRAGED MIRAGES MIRIEST MISCALL MISCAST MISCODE MISCUED MISCUES
MISDEAL MISDEED MISDIAL MISDOES MISDONE MISERLY MISFILE MISFIRE MISFITS MISHEAR MISHITS MISLAID
MISLAYS MISNAME MISPLAY MISRULE MISSALS MISSIVE MISSTEP MISTERS MISTIER MISTILY MISTIME MISTING
MISTRAL MISTYPE MISUSED MISUSER MISUSES MITERED MITOGEN MITOSES MITOSIS MITOTIC MITRING MIXABLE
MIZZENS MOANERS MOATING MOBBING MOBCAPS MOBILIS MOBSTER MOCKERS MOCKERY MODALLY MODDERS MODDING
MODELED MODELER MODERNS MODESTY MODICUM MODULAR MODULES MODULUS MOGGIES MOHAIRS MOILING MOISTEN
MOISTER MOISTLY MOLDERS MOLDIER MOLLIES MOLLIFY MOLLUSC MOLLUSK MOLTERS MOLTING MOMENTA MONADIC
MONEYED MONGERS MONIKER MONISMS MONISTS MONKERY MONKISH MONOCLE MONOCOT MONODIC MONOECY MONOMER
MONTAGE MOOCHED MOOCHER MOOCHES MOODIER MOODILY MOONING MOONSET MOORHEN MOOTING MOPIEST MOPPETS
MORAINE MORALES MORALLY MORDANT MOREISH MORGUES MOROCCO MORONIC MORPHED MORPHIA MORROWS MORSELS
MORTARS MORTEMS MORTICE MORTIFY MORTISE MOSEYED MOSHING MOSSIER MOSSIES MOSSING MOTILES MOTIVED
MOTLEYS MOTLIER MOTORED MOTTLED MOTTLER MOTTLES MOULDER MOULTED MOULTER MOUNDED MOUNTER MOURNER
MOUSERS MOUSIER MOUSING MOUSSED MOUTHER MOVABLE MOVABLY MOVINGS MOZZIES MUCKIER MUCOSAE MUCOSAL
MUCOSES MUCUSES MUDBANK MUDDIED MUDDIES MUDDILY MUDDLER MUDFLAP MUDFLAT MUDPACK MUDROOM MUEZZIN
MUFFING MUFFLER MUGFULS MUGGERS MUGGIER MUGGINS MUGGLES MUGSHOT MUGWUMP MUKLUKS MULCHED MULCHES
MULCTED MULGARA MULLAHS MULLEIN MULLETS MULLING MULLION MUMBLER MUMMERS MUMMERY MUMMIFY MUMMING
MUNCHER MUNDANE MUNGERS MUNGING MURKEST MURKIER MURKILY MURRAIN MUSCATS MUSETTE MUSHERS MUSHIER
MUSHING MUSINGS MUSKEGS MUSKETS MUSKIER MUSKIES MUSKRAT MUSLINS MUSSIER MUSSING MUSTANG MUSTERS
MUSTIER MUSTILY MUTABLE MUTABLY MUTAGEN MUTATOR MUTEDLY MUTTONS MUTUALS MUUMUUS MUZZILY MUZZLED
MUZZLER MYALGIA MYALGIC MYOPIAS MYOPICS MYRIADS MYRTLES MYSTICS MYSTIFY MYXOMAS NACELLE NAFFEST
NAGGERS NAGWARE NAIVELY NAIVEST NAIVETE NAIVETY NAKEDLY NANDINA NANNIED NANOBOT NAPALMS NAPHTHA
NAPLESS NAPPERS NAPPIER NARKIER NARROWS NASALLY NASCENT NASTIES NATTERS NATTIER NATTILY NATURED
NAUGHTS NAUSEAS NAVALLY NAVVIES NEATENS NEBULAE NEBULAR NEBULAS NECKING NECKLET NECKTIE NECROSE
NECTARY NEEDFUL NEEDIER NEEDLED NEEDLER NEGATED NEGATES NEGATOR NELSONS NEMATIC NEMESES NEMESIS
NEOCONS NEONATE NEPHRON NERDIER NERDISH NERVIER NERVING NERVURE NESTLER NETBOOK NETIZEN NETTERS
NETTLED NETWORK NEUROMA NEURONE NEURONS NEUTERS NEUTRON NEWBIES NEWLINE NEWNESS NEWSBOY NEWSIER
NEWSIES NEWSMAN NEWSMEN NEWTONS NEXUSES NIACINS NIBBING NIBBLER NICHING NICKERS NICKLES NIFTIER
NIFTIES NIFTILY NIGGLED NIGGLER NIGGLES NIGHEST NIGHTER NILLING NIMBLER NIMRODS NINEPIN NINNIES
NIOBIUM NIPPERS NIPPIER NIPPLES NIRVANA NITINOL NITPICK NITRATE NITRIDE NITRIFY NITRITE NITROUS
NITWITS NOBBIER NOBBLED NOBBLER NOBBLES NOBLEST NOCKING NODALLY NODDLED NODDLES NODULAR NODULES
NOGGINS NOIRISH NOISING NOISOME NOMADIC NOMINAL NOMINEE NONACID NONAGES NONAGON NONCOMS NONFOOD
NONPLUS NONSKID NONSLIP NONSUCH NONSUIT NONUSER NONZERO NOODLED NOONDAY NOONGAR NOOSING NORMALS
NORMING NORTHER NOSEBAG NOSEGAY NOSHERS NOSHERY NOSHING NOSIEST NOSTRUM NOTABLE NOTABLY NOTATED
NOTATES NOTCHED NOTELET NOTIONS NOTWORK NOUGATS NOURISH NOUVEAU NOVELLA NOVELLY NOVENAE NOVENAS
NOXIOUS NUANCED NUANCES NUBBIER NUBBINS NUCLEIC NUCLEON NUCLEUS NUCLIDE NUDISMS NUDISTS NULLIFY
NULLITY NUMBATS NUMBEST NUMBING NUMERIC NUNCIOS NUNNERY NUPTIAL NURSERS NURTURE NUTATED NUTATES
NUTCASE NUTMEAT NUTMEGS NUTPICK NUTRIAS NUTTERS NUTTIER NUTTING NUZZLER NYBBLES NYMPHAL OAKWOOD
OARLOCK OARSMAN OARSMEN OATCAKE OBELISK OBESITY OBLATES OBLIGED OBLIGER OBLIGES OBLIQUE OBLOQUY
OBOISTS OBSCENE OBSCURE OBSEQUY OBTRUDE OBTUSER OBTUSUS OBVERSE OBVIATE OCARINA OCCLUDE OCCULTS
OCEANIC OCELOTS OCTANES OCTAVES OCTAVOS OCTOPOD OCULARS OCULIST ODDBALL ODDMENT ODDNESS ODOROUS
ODOURED ODYSSEY OEDEMAS OEDIPAL OESTRUS OEUVRES OFFBEAT OFFCUTS OFFENSE OFFERER OFFHAND OFFICIO
OFFINGS OFFLOAD OFFSETS OFTENER OGREISH OILBIRD OILCANS OILIEST OILSEED OILSKIN OKAYING OLDNESS
OLDSTER OLIVINE OMENING OMICRON OMINOUS OMITTED OMNIBUS ONBOARD ONEFOLD ONENESS ONEROUS ONESELF
ONETIME ONGOING ONSHORE OOLITIC OOZIEST OPACIFY OPACITY OPAQUED OPAQUER OPAQUES OPCODES OPENERS
OPENEST OPERADI OPERAND OPERANT OPIATED OPIATES OPINING OPIOIDS OPOSSUM OPPOSER OPPRESS OPTICAL
OPTIMAL OPTIMUM OPULENT ORACLES ORANGEY ORATING ORATION ORATORS ORATORY ORBITAL ORBITER ORDAINS
ORDERER ORDINAL ORDURES OREBODY OREGANO ORGANDY ORGANZA ORIENTS ORIFICE ORIOLES ORISONS ORMOLUS
OROGENS OROGENY OROTUND ORPHISM ORRISES OSMOSES OSMOSIS OSMOTIC OSPREYS OSSEOUS OSTLERS OTTOMAN
OURSELF OUSTERS OUSTING OUTAGES OUTANGS OUTBIDS OUTBRED OUTCROP OUTDOES OUTDONE OUTDRAW OUTDREW
OUTFACE OUTFALL OUTFLOW OUTGOES OUTGRIP OUTGUNS OUTHITS OUTLAID OUTLAND OUTLAST OUTLAYS OUTLIER
OUTLIVE OUTLOOK OUTPACE OUTPLAY OUTRACE OUTRANK OUTSAIL OUTSELL OUTSETS OUTSHOT OUTSIZE OUTSOLD
OUTSOLE OUTSTAY OUTTAKE OUTVOTE OUTWEAR OUTWITH OUTWORE OUTWORK OUTWORN OVARIAN OVARIES OVATION
OVERACT OVERAGE OVERATE OVERAWE OVERBID OVERBUY OVERDUB OVERFED OVERFLY OVERHIT OVERJOY OVERLAY
OVERLIE OVERMAN OVERPAY OVERRAN OVERRUN OVERSAW OVERSEA OVERSEE OVERTAX OVERTLY OVERUSE OVIDUCT
OVIFORM OVULATE OXALATE OXBLOOD OXCARTS OXFORDS OXIDANT OXIDASE OXIDISE OXIDIZE OXISOLS OXTAILS
OXYMORA PABULUM PACEMAN PACIEST PACIFIC PACKERS PADDIES PADDLER PAELLAS PAGEANT PAGEBOY PAGEFUL
PAGODAS PAILFUL PAISLEY PAJAMAS PALADIN PALATAL PALATES PALAVER PALAZZI PALAZZO PALETTE PALFREY
PALINGS PALLETS PALLING PALLORS PALMATE PALMIER PALMING PALMIST PALMTOP PALPATE PALSIED PALSIES
PALUDAL PANACEA PANACHE PANAMAS PANDERS PANELED PANNIER PANNING PANOPLY PANTIES PANTILE PANTOUM
PAPALLY PAPAYAS PAPERED PAPERER PAPILLA PAPOOSE PAPPIES PAPPOSE PAPRIKA PAPULAE PAPULAR PAPULES
PAPYRUS PARABLE PARADER PARADOX PARAGON PARAPET PARAPOD PARBOIL PARCHES PARDNER PARESES PARESIS
PARFAIT PARIAHS PARINGS PARKERS PARKIER PARKWAY PARLAYS PARLEYS PARLORS PARLOUR PARLOUS PAROLED
PAROLEE PAROLES PARQUET PARRIED PARRIES PARRING PARSECS PARSERS PARSING PARSNIP PARSONS PARTAKE
PARTERS PARTIAL PARTIER PARTITE PARTOOK PARTWAY PARVENU PASCALS PASCHAL PASSELS PASSERS PASSION
PASSKEY PASTERN PASTIER PATBALL PATCHER PATELLA PATENCY PATENTS PATINAE PATINAS PATRIOT PATRONS
PATROON PATSIES PATTENS PATTERS PATTIES PAUCITY PAUNCHY PAUPERS PAVINGS PAVLOVA PAWNING PAWPAWS
PAYABLE PAYDAYS PAYLOAD PAYOFFS PAYOUTS PAYROLL PAYSLIP PAYWALL PAYWARE PEACHED PEAFOWL PEAHENS
PEALING PEARLED PEARLER PEATIER PEBBLED PEBIBIT PECCARY PECTINS PEDALED PEDALOS PEDANTS PEDDLED
PEDDLER PEDDLES PEDICAB PEDICEL PEDICLE PEDLARS PEENING PEEPERS PEERAGE PEERESS PEEVERS PEEVING
PEEVISH PEEWEES PEEWITS PEGGIES PELAGIC PELMETS PELOTON PELVICS PENALLY PENANCE PENATES PENDANT
PENDENT PENDING PENNANT PENNONS PENTIUM PENUCHE PEONAGE PEONIES PEOPLED PEPPERY PEPPIER PEPPING
PEPSINS PEPTICS PEPTIDE PERCALE PERCEPT PERCUSS PERFIDY PERGOLA PERIDIA PERIDOT PERIGEE PERILED
PERINEA PERIWIG PERJURE PERJURY PERKIER PERKILY PERLITE PERMING PERMUTE PERPLEX PERSONA PERSPEX
PERTAIN PERTEST PERTURB PERUKES PERUSAL PERUSED PERUSER PERUSES PERVADE PESETAS PESKIER PESKILY
PESSARY PESTLED PESTLES PETALED PETARDS PETASUS PETCOCK PETERED PETIOLE PETITES PETRELS PETRIFY
PETTERS PETTIER PETTIES PETTILY PETTISH PETUNIA PEWTERS PEYOTES PFENNIG PHAETON PHALANX PHARMAS
PHARYNX PHASERS PHASORS PHENOLS PHENOMS PHILTER PHILTRE PHISHED PHISHER PHLEGMS PHLOEMS PHOBICS
PHOEBES PHONEME PHONICS PHONIED PHONIER PHONIES PHOOEYS PHOTOED PHOTONS PHRASAL PHRASED PHRENIC
PHYSIOS PIANISM PIANOLA PIASTER PIASTRE PIAZZAS PIBROCH PICADOR PICANTE PICAROS PICCOLO PICKERS
PICKETS PICKIER PICKOFF PIDDLED PIDDLES PIDGINS PIEBALD PIERCER PIETIES PIFFLED PIFFLES PIGGERY
PIGGIER PIGGING PIGGISH PIGMENT PIGNUTS PIGPENS PIGSKIN PIKELET PIKEMAN PIKEMEN PILAFFS PILEUPS
PILFERS PILGRIM PILINGS PILLAGE PILLBOX PILLING PILLION PILLOCK PILLORY PIMENTO PIMPLED PINATAS
PINCERS PINCHER PINHEAD PINHOLE PINIEST PINIONS PINKEST PINKEYE PINKING PINNACE PINNATE PINNIES
PINTAIL PINTUCK PINYONS PIOUSLY PIPETTE PIPPING PIPPINS PIQUANT PIQUING PIRAGUA PIRATED PIROGUE
PISMIRE PISTILS PISTOLE PITAPAT PITEOUS PITFALL PITHEAD PITHIER PITHILY PITHING PITIERS PITPANS
PITTING PIVOTAL PIXMAPS PIZZAZZ PLACARD PLACATE PLACEBO PLACERS PLACKET PLAGUED PLAGUER PLAIDED
PLAINED PLAINLY PLAINTS PLAITER PLANERS PLANING PLANKED PLANTAR PLANULA PLASHED PLASHES PLASMAS
PLASMID PLATEAU PLATENS PLATERS PLATOON PLATTED PLAUDIT PLAYACT PLAYBOY PLAYOFF PLEADER PLEASER
PLEATED PLEATER PLECTRA PLEDGEE PLEDGER PLENARY PLENISH PLENUMS PLESSOR PLEURAE PLEURAL PLIABLE
PLIANCY PLIGHTS PLINTHS PLODDER PLONKER PLOSIVE PLOTTER PLOVERS PLOWMAN PLOWMEN PLUCKER PLUGGER
PLUGINS PLUMAGE PLUMBED PLUMERY PLUMIER PLUMING PLUMMER PLUMMET PLUMOSE PLUMPED PLUMPER PLUMPLY
PLUNDER PLUNGER PLUNKED PLUNKER PLUSHER PLUSHES PLUSHLY PLUTONS PLUVIAL PLYWOOD POCHARD POCKING
PODDING PODGIER POESIES POETESS POETICS POGROMS POKIEST POLEAXE POLECAT POLEMIC POLENTA POLICED
POLITER POLITIC POLKAED POLLACK POLLARD POLLENS POLLING POLYMER POMADED POMADES POMMELS POMPANO
POMPOUS PONDING PONGEES PONIARD PONTAGE PONTIFF PONTOON PONYING POOCHED POOHING POOLING POOPING
POORBOY POPGUNS POPLARS POPLINS POPOVER POPPERS POPPETS POPSOCK POPSTER PORCINE PORGIES PORKERS
PORKIER PORKIES PORTAGE PORTEND PORTENT PORTICO PORTING PORTRAY POSEURS POSIEST POSITED POSSESS
POSSUMS POSTALS POSTBAG POSTDOC POSTFIX POSTIES POSTWAR POTABLE POTENCY POTENTS POTFULS POTHEAD
POTHERB POTHERS POTHOLE POTHOOK POTLUCK POTOROO POTPIES POTSHOT POTTAGE POTTERY POTTIER POTTLES
POUCHED POUFFES POULTRY POUNAMU POUNDER POURRIS POUTERS POWWOWS PRAETOR PRAIRIE PRAISER PRALINE
PRANCER PRANGED PRATERS PRATING PRATTLE PRAWNED PRAWNER PREACHY PRECAST PRECEDE PRECEPT PRECESS
PRECODE PRECOOK PREDATE PREDAWN PREEMIE PREEMPT PREENED PREENER PREFABS PREFACE PREFORM PREGAME
PREHEAT PRELACY PRELATE PRELIMS PRELOAD PRELUDE PREMEDS PREMISE PREMISS PREMIUM PRENUPS PREPACK
PREPAID PREPAYS PREPEND PREPLAN PREPOSE PREPPED PREQUEL PRESAGE PRESETS PRESIDE PRESORT PRESSER
PRESSIE PRESTOS PRETEEN PRETERM PRETEST PRETEXT PREVAIL PREZZIE PRICERS PRICIER PRICKER PRIDING
PRIMACY PRIMATE PRIMERS PRIMING PRIMMER PRIMPED PRIMULA PRIORLY PRISERS PRISING PRITHEE PRIVETS
PRIVIER PRIVIES PRIVILY PROBATE PROBITY PROCEED PROCTOR PROCURE PRODIGY PROFANE PROFESS PROFFER
PROFUSE PROGENY PROLATE PROLINE PROLONG PRONATE PRONELY PRONGED PROOFED PROOFER PROPANE PRORATE
PROSAIC PROSIER PROSODY PROSOMA PROSOME PROSPER PROTEAN PROTEAS PROTEGE PROTIST PROTONS PROVENE
PROVERB PROVISO PROVOST PROWESS PROWLER PROXIED PROXIES PRUDENT PRUDERY PRUDISH PRUNERS PRUSSIC
PSALTER PSEUDOS PSIONIC PSYCHED PSYCHES PSYCHIC PSYCHOS PTYALIN PUBBING PUBERTY PUBLICS PUCKERS
PUCKERY PUCKISH PUDDLED PUDDLER PUDGIER PUEBLOS PUERILE PUFFERS PUFFERY PUFFIER PUGGIER PUGGING
PULLERS PULLETS PULLOUT PULPIER PULPING PULPITS PULSARS PULSATE PUMICED PUMICES PUMMELS PUMPERS
PUNCHER PUNCTUM PUNDITS PUNGENT PUNIEST PUNKEST PUNKIER PUNKIES PUNNETS PUNNING PUNSTER PUNTERS
PUNTING PUPATED PUPATES PUPPING PURDAHS PURGERS PURGING PURINES PURISMS PURISTS PURITAN PURLIEU
PURLING PURLOIN PURPLED PURPLER PURPORT PURSERS PURSING PURSUER PURVEYS PURVIEW PUSHERS PUSHFUL
PUSHIER PUSHILY PUSHPIN PUSHPIT PUSHROD PUSSIER PUSSIES PUSTULE PUTAMEN PUTOUTS PUTREFY PUTTEES
PUTTERS PUTTIED PUTTIES PUZZLER PYAEMIA PYAEMIC PYGMIES PYLORIC PYLORUS PYREXIA PYRITES PYROSIS
PYRRHIC PYRUVIC PYXIDES PYXIDIA QUADRAT QUADRIC QUAFFED QUAFFER QUAHOGS QUAILED QUAKIER QUALIFY
QUANGOS QUANTUM QUARTIC QUARTOS QUASARS QUASHED QUASHES QUAVERS QUAVERY QUEENED QUEENLY QUEERED
QUEERER QUEERLY QUELLED QUELLER QUERIER QUESTED QUESTER QUEUERS QUIBBLE QUICKEN QUIESCE QUIETED
QUIETEN QUIETUS QUILLED QUILTER QUINARY QUINCES QUININE QUINTET QUINTIC QUIPPED QUIPPER QUIRKED
QUIRTED QUITTED QUITTER QUIVERY QUIZZER QUOINED QUOITED QUONDAM QUORATE QUORUMS QWERTYS RABBETS
RABBLES RABIDLY RACEMES RACEWAY RACIEST RACINGS RACISMS RACISTS RACKETY RADDLED RADIALS RADIANS
RADIATE RADICAL RADICES RADIOED RADULAE RADULAR RAFFISH RAFFLED RAGBAGS RAGGEDY RAGGING RAGLANS
RAGOUTS RAGTAGS RAGTIME RAGWEED RAGWORM RAGWORT RAILAGE RAILBED RAILBUS RAILCAR RAILMAN RAILMEN
RAIMENT RAINIER RAISERS RAMBLER RAMEKIN RAMJETS RAMPANT RAMPART RAMPING RAMRODS RANCHED RANCHER
RANCOUR RANDOMS RANGIER RANKERS RANKEST RANKISH RANKISM RANKLED RANKLES RANSACK RANTERS RAPIDER
RAPIERS RAPINES RAPPELS RAPPORT RAPTURE RAREBIT RASHERS RASHEST RASPIER RASPING RASTERS RATBAGS
RATCHET RATLIKE RATLINE RATTAIL RATTANS RATTERS RATTIER RATTING RATTLER RATTRAP RAUCOUS RAVAGED
RAVAGER RAVAGES RAVELED RAVENED RAVINED RAVINGS RAVIOLI RAWHIDE RAWNESS RAZZING REACTOR READAPT
READDED READIED READIER READIES READMIT READOPT READOUT REAGENT REALEST REALIGN REALISM REALIST
REAMERS REAMING REAPERS REAPPLY REARERS REARMED REBATED REBATES REBINDS REBIRTH REBOILS REBOOKS
REBRAND REBUFFS REBUKED REBUKER REBUKES REBUSES RECANTS RECASTS RECEDED RECEDES RECENCY RECHECK
RECITAL RECITER RECLAIM RECLINE RECLUSE RECODED RECODES RECOILS RECOLOR RECOOKS RECOUNT RECOUPS
RECROSS RECTIFY RECTORS RECTORY REDACTS REDBACK REDBIRD REDCAPS REDCOAT REDDENS REDEEMS REDFISH
REDIALS REDNESS REDOUBT REDOUND REDRAFT REDRAWN REDRAWS REDRESS REDRILL REDUCER REDWING REDWOOD
REEDIER REEDING REEDITS REEFERS REEFING REELECT REELERS REENACT REENTER REENTRY REEQUIP REEVING
REFACED REFACES REFFING REFILED REFILES REFILMS REFINER REFIRED REFIRES REFLATE REFLOAT REFOCUS
REFOLDS REFORGE REFRACT REFRAIN REFRAME REFRIED REFRIES REFROZE REFUGES REFUSER REFUTED REFUTER
REFUTES REGALED REGALES REGALIA REGALLY REGATTA REGAUGE REGENCY REGENTS REGEXPS REGGAES REGIMEN
REGIMES REGNANT REGRADE REGRESS REGRIND REGROUP REGROWN REGROWS REHANGS REHEARD REHEARS REHEATS
REHIRED REHIRES REHOUSE REINING REISSUE REJUDGE RELABEL RELAPSE RELATER RELATOR RELAXER RELAYED
RELEARN RELENTS RELIANT RELIGHT RELINED RELINES RELISTS RELIVED RELIVES RELLENO RELOCKS REMANDS
REMARRY REMELTS REMNANT REMODEL REMOLDS REMORSE REMOTER REMOULD REMOUNT REMOVER RENDERS RENDING
RENEGED RENEGER RENEGES RENEGUE RENEWAL RENTERS REOCCUR REOPENS REORDER REORGED REPACKS REPAPER
REPASTS REPAVED REPAVES REPENTS REPINED REPINES REPLANT REPLETE REPLIER REPOSED REPOSES REPOSTS
REPRESS REPRICE REPRINT REPRISE REPROOF REPROVE REPTOID REPULSE REPUTED REPUTES REQUIEM REQUITE
REROUTE RESALES RESCALE RESCANS RESCIND RESEALS RESEATS RESEEDS RESELLS RESENDS RESEWED RESHAPE
RESHIPS RESIDED RESIDES RESIDUA RESIDUE RESIFTS RESINED RESIZED RESIZES RESOLED RESOLES RESORBS
RESOUND RESOWED RESPELL RESPIRE RESPITE RESPRAY RESTAFF RESTATE RESTIVE RESTOCK RESTUDY RESTYLE
RESURGE RETAKEN RETAKES RETCHED RETCHES RETEACH RETESTS RETHINK RETICLE RETINAL RETINAS RETINOL
RETINUE RETIRAL RETIREE RETIRER RETITLE RETOOLS RETORTS RETOUCH RETRACE RETRACT RETRAIN RETREAD
RETRIAL RETRUDE RETSINA RETUNED RETUNES RETYING RETYPED RETYPES REUNIFY REVALUE REVAMPS REVELED
REVELER REVELRY REVENUE REVERBS REVERED REVERES REVERIE REVERTS REVILED REVILER REVILES REVISER
REVISIT REVIVAL REVIVER REVOKED REVOKER REVOKES REWARMS REWEAVE REWEIGH REWIRED REWIRES REWORDS
REWORKS REWOVEN REWRAPS REZONED REZONES RHENIUM RHETORS RHIZOME RHODIUM RHOMBIC RHYMERS RIBBERS
RIBBING RICKETS RICKING RICOTTA RIDABLE RIDGIER RIDGING RIFFAGE RIFFING RIFFLED RIFFLES RIFLERS
RIFTING RIGGERS RIGHTED RIGHTEN RIGHTER RIGHTLY RIGIDLY RIGOURS RIMLESS RIMMING RINGERS RINGGIT
RINGLET RIOTERS RIOTOUS RIPCORD RIPOFFS RIPOSTE RIPPERS RIPPLET RIPSAWS RIPSTOP RIPTIDE RISIBLE
RISINGS RISKILY RISSOLE RITZIER RIVALED RIVALRY RIVETED RIVETER RIVIERA RIVULET ROACHED ROACHES
ROADBED ROADIES ROADMAP ROADWAY ROAMERS ROARERS ROASTER ROCKERY ROCKIER ROEBUCK ROGUERY ROGUISH
ROILING ROISTER ROLLICK ROLLMOP ROMAINE ROMPERS ROMPING RONDELS ROOFERS ROOFING ROOIBOS ROOKERY
ROOKING ROOMERS ROOMFUL ROOMIER ROOMING ROOSTED ROOTERS ROOTKIT ROOTLET ROPIEST RORQUAL ROSACEA
ROSEATE ROSEBAY ROSEBUD ROSIEST ROSINED ROSTERS ROSTRUM ROTATOR ROTIFER ROTTERS ROTUNDA ROUBLES
ROUGHED ROUGHEN ROUGHER ROUGING ROUNDEL ROUNDLY ROUNDUP ROUSERS ROUSING ROUSTED ROUTERS ROUTING
ROWDIER ROWDIES ROWDILY ROWELED ROWLOCK ROYALLY RUBATOS RUBDOWN RUBELLA RUBIEST RUBRICS RUCHING
RUCKING RUCKMAN RUCTION RUDDIER RUFFIAN RUFFING RUGRATS RUINOUS RULINGS RUMBAED RUMMEST RUMMIER
RUMMIES RUMORED RUMPLED RUMPLES RUNDOWN RUNLETS RUNNELS RUNNIER RUNOFFS RUNTIER RUNTIME RUPIAHS
RUPTURE RURALLY RUSHERS RUSHIER RUSSETS RUSTICS RUSTLER RUSTRES RUTTIER RUTTING SACHEMS SACKFUL
SADDLER SADISMS SADISTS SAFFRON SAGGIER SAGUARO SAINTED SAINTLY SALAAMS SALABLE SALAMIS SALIENT
SALINES SALLIED SALLIES SALOONS SALSIFY SALTBOX SALTERS SALTEST SALTINE SALTISH SALUKIS SALUTER
SALVAGE SALVERS SALVING SALVOES SAMBAED SAMOVAR SAMPANS SAMPLER SANCTUM SANDBAG SANDBAR SANDERS
SANDFLY SANDHOG SANDIER SANDLOT SANDMAN SANDMEN SANGRIA SAPIENS SAPIENT SAPLESS SAPPERS SAPPIER
SAPPING SAPWOOD SARCASM SARCOID SARCOMA SARKIER SARNIES SARONGS SASHAYS SASSIER SASSILY SASSING
SATANIC SATIATE SATIETY SATIRES SATIRIC SATRAPS SATRAPY SATYRIC SAUCIER SAUCILY SAUCING SAUNAED
SAUNTER SAURIAN SAUTEED SAVABLE SAVAGED SAVAGER SAVAGES SAVANTS SAVELOY SAVIORS SAVIOUR SAVORED
SAVOURS SAVVIED SAVVIER SAVVIES SAWBUCK SAWFISH SAWLIKE SAWLOGS SAWMILL SAWYERS SAXHORN SCABBED
SCABIES SCAGGED SCALARS SCALDER SCALENE SCALERS SCALIER SCALPED SCALPEL SCALPER SCAMMER SCANTED
SCANTER SCANTLY SCAPULA SCARABS SCARCER SCARFED SCARIFY SCARILY SCARPED SCARPER SCARRED SCATHED
SCATTED SCEPTER SCEPTIC SCEPTRE SCHEMAS SCHEMER SCHERZI SCHERZO SCHISMS SCHLEPS SCHLOCK SCHMOES
SCHMUCK SCHNOOK SCIATIC SCISSOR SCOFFER SCOLDER SCONCES SCOOPER SCOPING SCORERS SCORNED SCORNER
SCOTCHS SCOURER SCOURGE SCOUTER SCOWLER SCRAGGY SCRAPIE SCRAPPY SCRAWLY SCREEDS SCREWER SCRIBAL
SCRIBED SCRIBER SCRIBES SCRIMPS SCROOGE SCRUBBY SCRUFFS SCRUMPS SCRUMPY SCRUPLE SCUBAED SCUDDED
SCUFFLE SCULLED SCULLER SCUMMED SCUPPER SCYTHED SCYTHES SEALANT SEALERS SEAMERS SEAMIER SEAMING
SEANCES SEAPORT SEARING SEAWALL SEAWARD SEAWAYS SECANTS SECEDED SECEDER SECEDES SECLUDE SECRETE
SECTARY SECTORS SECULAR SECURER SEDATED SEDATER SEDATES SEDGIER SEEDBED SEEDERS SEEDIER SEEDING
SEEDPOD SEEINGS SEEKERS SEEPAGE SEETHED SEETHES SEGUING SEINERS SEINING SEISMAL SEISMIC SEIZERS
SEIZURE SELFING SELLOFF SELLOUT SELTZER SELVAGE SEMINAL SEMINAR SEMIPRO SEMIRAW SENDOFF SENORAS
SENSATE SENSORY SENSUAL SEPTATE SEPTETS SEPTICS SEQUELA SEQUENT SEQUOIA SERAPES SERAPHS SERENER
SERFDOM SERRATE SERRIED SERRIES SERVERY SERVILE SESAMES SESSILE SESSION SESTINA SETBACK SEVERER
SEXFOIL SEXISMS SEXISTS SEXTANT SEXTETS SEXTONS SHACKED SHACKLE SHADIER SHADILY SHAFTED SHAKEUP
SHAKIER SHALIER SHALLOT SHAMANS SHAMBLE SHAMMED SHAMMER SHANKED SHAPELY SHAPERS SHARERS SHARIAH
SHARKED SHARPED SHARPIE SHAVERS SHAWLED SHEARER SHEATHE SHEATHS SHEAVED SHEAVES SHEBANG SHEBEEN
SHEERED SHEERER SHEERLY SHEETED SHEIKHS SHEILAS SHEKELS SHELLAC SHELLER SHELVER SHELVES SHEWING
SHIATSU SHIFTER SHILLED SHIMMED SHINDIG SHINERS SHINNED SHIPMAN SHIPMEN SHIPPER SHIRKED SHIRKER
SHIRRED SHIRTED SHIVERY SHOALED SHOCKER SHOEING SHOGUNS SHOOFLY SHOPMAN SHOPMEN SHOPPES SHORING
SHORTED SHORTIE SHOTTED SHOUTER SHOWBIZ SHOWERY SHOWIER SHOWILY SHOWMAN SHOWMEN SHOWOFF SHRIFTS
SHRIKES SHRILLS SHRILLY SHRIVED SHRIVEN SHRIVES SHROUDS SHRUBBY SHTICKS SHUCKED SHUNNED SHUNTED
SHUNTER SHUTEYE SHUTOFF SHUTOUT SHYSTER SIBLING SICCING SICKBAY SICKBED SICKENS SICKEST SICKIES
SICKING SICKISH SICKLES SICKOUT SIDEARM SIDEBAR SIDECAR SIDEDLY SIDEMAN SIDEMEN SIDINGS SIDLING
SIERRAS SIESTAS SIFTERS SIGHTER SIGHTLY SIGMOID SIGNAGE SIGNERS SIGNETS SIGNIFY SIGNORA SIGNORE
SIGNORI SIGNORS SILAGES SILANES SILENTS SILICON SILKIER SILKILY SILLIES SILTIER SILTING SIMIANS
SIMPERS SIMPLES SIMPLEX SINGLED SINGLES SINGLET SINKERS SINLESS SINUOUS SINUSES SIPHONS SIPPERS
SIRLOIN SIROCCO SITTERS SITUATE SIXFOLD SIXTHLY SIZABLE SIZZLER SKEETER SKELTER SKEPTIC SKETCHY
SKEWING SKIABLE SKIBOBS SKIDPAN SKIFFLE SKILLET SKIMMER SKIMPED SKINFUL SKIPPER SKIRTED SKITING
SKITTER SKIVERS SKIWEAR SKULKED SKULKER SKUNKED SKYCAPS SKYDIVE SKYHOOK SKYJACK SKYLARK SKYLESS
SKYSAIL SKYWARD SLABBED SLACKED SLACKEN SLACKER SLACKLY SLAGGED SLAKING SLALOMS SLAMMER SLANDER
SLASHER SLATHER SLATING SLATTED SLAVERS SLAVERY SLAVISH SLAYERS SLEAZES SLEDDED SLEDDER SLEEKED
SLEEKER SLEEKLY SLEETED SLEIGHT SLEUTHS SLEWING SLICERS SLICKED SLICKER SLICKLY SLIGHTS SLIMMED
SLINGER SLIPWAY SLITTER SLIVERS SLOBBED SLOGGER SLOUCHY SLOUGHS SLOVENS SLOWISH SLUGGED SLUGGER
SLUICED SLUICES SLUMDOG SLUMMED SLUMMER SLURRED SLUSHED SLUSHES SLYNESS SMACKER SMARTED SMARTEN
SMASHER SMASHUP SMEARER SMELLER SMELTED SMELTER SMIDGEN SMILIER SMILIES SMITING SMITTEN SMOCKED
SMOKERS SMOKIER SMOKILY SMOLDER SMOOCHY SMOOTHS SMUGGER SMUTTED SNAFFLE SNAILED SNAKIER SNAKING
SNAPPER SNARFED SNARLER SNEERER SNEEZER SNICKED SNICKER SNIDELY SNIDEST SNIFFER SNIFTER SNIPING
SNIPPET SNIVELS SNOGGED SNOGGER SNOOPER SNORERS SNORTER SNOUTED SNOWCAT SNOWIER SNUBBED SNUBBER
SNUFFED SNUFFER SNUFFLE SNUFFLY SNUGGED SNUGGER SOAPBOX SOAPIER SOAPILY SOAPING SOBERED SOBERER
SOBERLY SOCIALS SOCKEYE SOCKING SOFTIES SOGGIER SOGGILY SOIGNEE SOIREES SOJOURN SOLACED SOLACES
SOLARIA SOLDERS SOLICIT SOLIDER SOLIDLY SOLIDUS SOLOING SOLOIST SOLUBLE SOLUTES SOLVENT SOLVERS
SOMALIA SOMATIC SOMEWAY SOMITES SONATAS SONNIES SOONISH SOOTHER SOOTIER SOPHISM SOPHIST SOPPIER
SOPPING SOPRANO SORGHUM SORRELS SORRIER SORRILY SORTERS SORTIED SORTIES SOTTISH SOUFFLE SOUGHED
SOULFUL SOUNDER SOUNDLY SOUPCON SOUPIER SOUPING SOURCED SOUREST SOURING SOURISH SOUSING SOUTHER
SOVIETS SOYBEAN SOZZLED SPACERS SPACIAL SPACIER SPADING SPAMBOT SPAMMER SPAMMIE SPANDEX SPANGLE
SPANGLY SPANKED SPANKER SPARELY SPARERS SPAREST SPARRED SPARSER SPARTAN SPATHES SPATIAL SPATTED
SPATTER SPATULA SPAVINS SPAWNER SPAYING SPECIFY SPECKED SPECKLE SPECTER SPECTRA SPECTRE SPEEDER
SPEEDOS SPEEDUP SPELLER SPENDER SPEWERS SPHAGNA SPHERIC SPICIER SPICILY SPICULE SPIDERY SPIELED
SPIFFED SPIGOTS SPIKIER SPILLER SPINALS SPINDLE SPINDLY SPINETS SPINIER SPINNEY SPINOSE SPINOUS
SPIRAEA SPIREAS SPITING SPITTER SPITTLE SPITTLY SPLASHY SPLAYED SPLEENS SPLENIC SPLICED SPLICER
SPLICES SPLIFFS SPLINED SPLINES SPLINTS SPLODGE SPLOTCH SPLURGE SPONGED SPONGER SPOOFED SPOOFER
SPOOLED SPOOLER SPOONED SPOORED SPORING SPORRAN SPORTER SPOTLIT SPOTTER SPOUSAL SPOUTER SPRAYER
SPRIEST SPRUCED SPRUCER SPRUCES SPRYEST SPUDDED SPUMIER SPUMING SPUMONI SPURGES SPURNED SPURNER
SPURRED SPUTNIK SPUTTER SPYHOLE SPYWARE SQUALID SQUALLS SQUALLY SQUALOR SQUARER SQUASHY SQUATLY
SQUIFFY SQUIRED SQUIRES SQUIRMY STABBER STABLED STABLER STACKER STAFFER STAGIER STAIDER STAIDLY
STAINER STAITHE STALELY STALEST STALING STALKER STAMENS STAMPER STANDBY STANDEE STANDER STANNIC
STARCHY STARDOM STARERS STARKER STARKLY STARLET STARLIT STARTUP STATANT STATICS STATISM STATIST
STATORS STATUED STATURE STATUTE STAUNCH STAVING STAYERS STEALER STEELED STEEPED STEEPEN STEERER
STEEVES STELLAR STEMMED STEPMOM STEPPER STEPPES STEPSON STERNAL STERNER STERNLY STERNUM STEROID
STEROLS STETSON STETTED STHENIC STIBINE STICKLE STICKUP STIFFED STIFLER STIGMAS STILLED STILLER
STILTED STIMULI STINKER STINTED STINTER STIPEND STIPPLE STIPULE STIRRER STOCKER STOGIES STOICAL
STOKERS STOKING STOLONS STOMATA STOMPER STONERS STONIER STONILY STONING STOOGES STOPGAP STOPOFF
STOPPLE STORIED STORMER STOUTEN STOUTER STOUTLY STOWAGE STRAFED STRAFES STRAITS STRATUM STRATUS
STRAWED STRAYER STREAKY STREWED STREWER STREWTH STRIATE STRIDER STRINGY STRIPER STRIPEY STRIVED
STRIVEN STRIVER STROBES STROPHE STRUDEL STUBBLY STUDDED STUDIER STUFFER STUMERS STUMMED STUMPER
STUNNER STUNTED STUPEFY STUPIDS STUPORS STYLERS STYLISE STYLIST STYLIZE STYMIED STYMIES STYPTIC
STYRENE SUASION SUAVELY SUAVEST SUAVITY SUBACID SUBAQUA SUBAREA SUBBING SUBCELL SUBDUCT SUBDUED
SUBDUER SUBDUES SUBEDIT SUBERYL SUBFACE SUBFUSC SUBHEAD SUBJOIN SUBLATE SUBLETS SUBLIME SUBNETS
SUBORNS SUBOVAL SUBPART SUBPLOT SUBSALE SUBSETS SUBSIDE SUBSIDY SUBSIST SUBSOIL SUBSUME SUBTASK
SUBTEEN SUBTEND SUBTEST SUBTEXT SUBTLER SUBTYPE SUBUNIT SUBVERT SUBZERO SUCCORS SUCCOUR SUCCUMB
SUCKERS SUCKLED SUCKLER SUCKLES SUCROSE SUDSIER SUFFICE SUFFUSE SUICIDE SUITORS SULFATE SULFIDE
SULFURS SULKIER SULKIES SULKILY SULLIED SULLIES SULPHUR SUMMAND SUMMERY SUNBATH SUNBEDS SUNBELT
SUNBIRD SUNBOWS SUNDECK SUNDERS SUNFISH SUNLAMP SUNLESS SUNNING SUNSPOT SUNTRAP SUPPING SUPPLER
SUPREMO SURFEIT SURLIER SURLILY SURMISE SURPASS SURPLUS SURREAL SURREYS SURTOUT SUSPIRE SUSSING
SUTLERS SUTURED SUTURES SVELTER SWABBED SWADDLE SWAGGED SWAGGER SWANKED SWANKER SWANNED SWAPPER
SWARDED SWARMER SWARTHY SWASHED SWASHES SWATHED SWATHES SWATTER SWEARER SWEEPER SWELLER SWELTER
SWIFTER SWIFTIE SWIGGED SWIGGER SWILLED SWINDLE SWINGER SWINISH SWISHER SWIZZES SWIZZLE SWOONED
SWOTTED SYLLABI SYLPHIC SYMLINK SYNAPSE SYNCING SYNCOPE SYNDICS SYNERGY SYNFUEL SYNGAMY SYNODAL
SYNODIC SYNTAGM SYNTYPE SYSTOLE TABBING TABLEAU TABLIER TABLING TABLOID TABOOED TABULAR TACHYON
TACITLY TACKERS TACKIER TACKLER TACTFUL TACTILE TACTUAL TAFFETA TAFFIES TAGETES TAGGERS TAGMATA
TAINTED TAIPANS TAKINGS TALKIER TALKIES TALLBOY TALLIER TALLISH TALLOWY TALLYHO TALONED TALUSES
TAMABLE TAMALES TAMARIN TAMPERS TAMPING TAMPONS TANAGER TANBARK TANDEMS TANGELO TANGENT TANGIER
TANGOED TANKAGE TANKARD TANKFUL TANKING TANKINI TANNERS TANNERY TANNEST TANNINS TANSIES TANTRAS
TAPERER TAPIOCA TAPLESS TAPPERS TAPPETS TAPROOM TAPROOT TAPSTER TARBALL TARDIER TARDILY TARIFFS
TARMACS TARNISH TARPONS TARRIED TARRIER TARRIES TARSALS TARTARE TARTARS TARTEST TARTING TARWEED
TASERED TASKBAR TASKING TASTERS TASTILY TATAMIS TATTERS TATTIER TATTIES TATTING TATTLED TATTLER
TATTLES TAUNTER TAUTENS TAUTEST TAVERNA TAWNIER TAXABLE TAXABLY TAXICAB TAXIING TAXINGS TAXIWAY
TEARGAS TEARIER TEAROOM TEASELS TEASERS TEASHOP TEBIBIT TECHIES TEDIOUS TEEMING TEENIER TEEPEES
TEETERS TEETHED TEETHES TEKTITE TELECOM TELEFAX TELEOST TELEXED TELEXES TELLERS TELNETS TELSONS
TEMBLOR TEMPERA TEMPEST TEMPING TEMPTER TEMPURA TENABLE TENABLY TENACES TENANCY TENDERS TENDONS
TENDRIL TENFOLD TENONED TENPINS TENSELY TENSEST TENSILE TENSION TENSITY TENSORS TENTHLY TENTING
TENUITY TENUOUS TENURED TENURES TEPIDLY TEQUILA TERABIT TERBIUM TERMINI TERMISM TERMITE TERNARY
TERRAIN TERRIES TERRINE TERSELY TERSEST TERTIAN TESSERA TESTATE TESTEES TESTIER TESTIFY TESTILY
TETANIC TETANUS TETHERS TETRODE TEXTERS TEXTUAL THALAMI THALLUS THECATE THEISMS THEISTS THEOREM
THEREAT THEREBY THEREIN THEREOF THEREON THERETO THERMIC THEURGY THIAMIN THICKET THICKOS THIEVED
THITHER THONGED THORIUM THORNED THRALLS THREADY THRIFTS THRIFTY THROATY THROMBI THRONED THRONGS
THROWER THRUWAY THULIUM THUMBED THUMPER THWACKS THWARTS THYMINE THYROID THYSELF TICKERS TICKETY
TICKLER TIDALLY TIDBITS TIDDLER TIDEWAY TIDINGS TIEBACK TIEPINS TIFFING TIGRESS TILLAGE TILLERS
TILLING TILTERS TIMBREL TIMBRES TIMIDER TIMOTHY TIMPANI TINGING TINNIER TINNILY TINNING TINTYPE
TINWARE TIPPERS TIPPETS TIPPLED TIPPLER TIPPLES TIPSIER TIPSILY TIPSTER TIPTOPS TIRADES TIREDER
TIREDLY TITBITS TITCHES TITHERS TITHING TITLIST TITMICE TITRATE TITTERS TITTLED TITTLES TITULAR
TIZZIES TOADIED TOADIES TOBYMAN TOBYMEN TOCCATA TOCKING TOCSINS TODDIES TODDLED TODDLES TOECAPS
TOEHOLD TOERAGS TOGGING TOGGLED TOGGLES TOHEROA TOILERS TOLLING TOLLWAY TOLUENE TOMBING TOMBOLA
TOMCATS TOMFOOL TOMTITS TONALLY TONEARM TONGING TONGUED TONIEST TONNAGE TONSURE TOOLBAR TOOLING
TOOLTIP TOOTERS TOOTLED TOOTLES TOOTSIE TOPAZES TOPCOAT TOPIARY TOPICAL TOPKNOT TOPMAST TOPPERS
TOPSAIL TOPSIDE TOPSOIL TOPSPIN TORCHED TOROIDS TORPORS TORQUED TORQUES TORRENT TORSION TORTONI
TORUSES TOSSUPS TOSTADA TOSTADO TOTALED TOTEMIC TOTTERS TOTTING TOUCHER TOUGHED TOUGHEN TOUGHIE
TOUGHLY TOUPEES TOURERS TOURNEY TOUSLED TOUSLES TOUTING TOWBARS TOWBOAT TOWELED TOWHEAD TOWHEES
TOWLINE TOWNEES TOWNIES TOWPATH TOWROPE TOXEMIA TOXOIDS TOYSHOP TRACERS TRACERY TRACHEA TRACKER
TRADUCE TRAINEE TRAIPSE TRAMCAR TRAMMED TRAMMEL TRAMPER TRAMWAY TRANCHE TRANSIT TRANSOM TRAPPER
TRASHED TRAUMAS TRAVAIL TRAWLED TRAWLER TREACLY TREADLE TREEING TREFOIL TREKKER TRELLIS TREMBLY
TREMOLO TRENDED TRESSES TRESTLE TRIABLE TRIADIC TRIAGED TRIAGES TRIALED TRIBUNE TRICEPS TRICKER
TRIFFID TRIFLED TRIFLER TRIGGED TRIGRAM TRILLED TRIMMER TRINARY TRINITY TRINKET TRIODES TRIOLET
TRIPLEX TRIPPER TRIREME TRISECT TRISHAW TRISOMY TRITELY TRITEST TRITIUM TRITONS TRIVETS TRIVIAL
TRIVIUM TROCHEE TROIKAS TROLLED TROMPED TROOPED TROPISM TROTTER TROUNCE TROUPED TROUPER TROUPES
TROWING TRUANCY TRUCKED TRUCKER TRUCKLE TRUISMS TRUMPED TRUNDLE TRUNKED TRUSSED TRUSSES TRUSTEE
TRYINGS TRYOUTS TRYPSIN TRYSTED TSARINA TSARIST TSETSES TUATARA TUBBIER TUBFULS TUBULAR TUBULES
TUCKERS TUFTERS TUFTING TUITION TUMBLER TUMBREL TUMIDLY TUMOURS TUMULTS TUMULUS TUNABLE TUNDISH
TUNDRAS TUNEAGE TUNEFUL TUNEUPS TUNICAE TUNINGS TUNNIES TURBOTS TUREENS TURFIER TURFING TURMOIL
TURNERS TURNKEY TURNOFF TURNOUT TUSKERS TUSKING TUSSLED TUSSLES TUSSOCK TWADDLE TWEAKER TWEETER
TWEEZED TWEEZES TWIDDLY TWIGGED TWILLED TWINERS TWINGED TWINGES TWINING TWINKLY TWINNED TWINSET
TWIRLER TWISTOR TWITCHY TWITTED TWITTER TWOFERS TWOFOLD TWOSOME TYCOONS TYMPANI TYPESET TYPHOID
TYPISTS TYRANNY TZARINA TZIGANE UFOLOGY ULSTERS ULTISOL ULULATE UMBONAL UMBONES UMBRAGE UMLAUTS
UMPTEEN UNAIRED UNALIKE UNALIVE UNASKED UNBAKED UNBENDS UNBINDS UNBOLTS UNBOSOM UNBOUND UNBOWED
UNCANNY UNCARED UNCASED UNCHAIN UNCHECK UNCIALS UNCIVIL UNCLASP UNCLEAN UNCLOAK UNCLOGS UNCOILS
UNCORKS UNCOUTH UNCROSS UNCTION UNCURED UNCURLS UNDATED UNDERGO UNDINES UNDYING UNEARTH UNFAZED
UNFIRED UNFIXED UNFIXES UNFROCK UNFROZE UNFUNNY UNFURLS UNFUSSY UNGLUED UNGODLY UNGUENT UNHANDS
UNHANDY UNHIDES UNHINGE UNHITCH UNHOOKS UNHORSE UNIBODY UNICAST UNICITY UNIDEAL UNIFACE UNIFIED
UNIFIER UNIFIES UNIQUER UNISONS UNITARY UNITIES UNITIVE UNITIZE UNJADED UNKEMPT UNLACED UNLACES
UNLADEN UNLATCH UNLEARN UNLINED UNLINKS UNLIVED UNLOOSE UNLOVED UNMAKES UNMANLY UNMASKS UNMATCH
UNMEANT UNMIXED UNMORAL UNMOUNT UNMOVED UNMUNCH UNNERVE UNOAKED UNOILED UNOWNED UNPAGED UNPAIRS
UNPAVED UNPICKS UNPOSED UNPROUD UNQUIET UNQUOTE UNRATED UNREADY UNREELS UNRIPER UNRULED UNSAFER
UNSAVED UNSEALS UNSEATS UNSHARP UNSHIPS UNSHORN UNSIZED UNSLUNG UNSMART UNSNAPS UNSNARL UNSOUND
UNSPENT UNSTICK UNSTOPS UNSTRAP UNTAKEN UNTAMED UNTAXED UNTICKS UNTILED UNTRIED UNTRUER UNTRULY
UNTRUTH UNTWIST UNTYPED UNTYRED UNWAGED UNWEARY UNWIRED UNWISER UNWOVEN UNYOKED UNYOKES UPBEATS
UPBRAID UPCASED UPCASES UPCASTS UPCHUCK UPCOAST UPCURVE UPCYCLE UPDATER UPDRAFT UPENDED UPFRONT
UPHILLS UPHOLDS UPKEEPS UPLANDS UPLIFTS UPLINKS UPRAISE UPRATED UPREARS UPRIVER UPROOTS UPSCALE
UPSHOTS UPSILON UPSTAGE UPSTART UPSTATE UPSURGE UPSWEPT UPSWING UPTAKES UPTEMPO UPTICKS UPTIGHT
UPTREND UPTURNS UPVOTED UPVOTES URACILS URAEMIA URAEMIC URANIUM URBANER URCHINS URETERS URETHRA
URGINGS URINALS URINARY URINATE UROGRAM UROLOGY USEABLE USEABLY USHERED USURERS USURIES USURPED
USURPER UTENSIL UTERINE UTILISE UTILITY UTILIZE UTOPIAN UTOPIAS UVEITIS UVULARS VACANCY VACATED
VACATES VACUITY VACUOLE VACUOUS VAGRANT VAGUEST VAINEST VALANCE VALENCE VALENCY VALETED VALIANT
VALIDLY VALISES VALLATE VALUATE VALUERS VALVING VAMOOSE VAMPING VANNING VANTAGE VAPIDLY VAPOURY
VAQUERO VARIANT VARIATE VARICES VARIOLA VARLETS VARMINT VARNISH VARSITY VASSALS VASTEST VATTING
VAULTER VAUNTED VECTORS VEEJAYS VEGETAL VEGGING VEINING VELLUMS VELOURS VELVETY VENALLY VENDING
VENDORS VENEERS VENISON VENTAIL VENTERS VENTING VENTRAL VENTURI VENULES VERANDA VERBALS VERBENA
VERBOSE VERDANT VERDURE VERGERS VERGING VERIEST VERNIER VERRUCA VERSETS VERSIFY VERSING VERTIGO
VESICAL VESICLE VESPERS VESTALS VESTIGE VESTING VESTURE VETCHES VETOING VETTING VEXEDLY VIADUCT
VIALFUL VIBRATO VICEROY VICTORS VICTUAL VICUNAS VILLEIN VINTNER VIOLATE VIOLIST VIRAGOS VIRALLY
VIRGINS VIRGULE VIRTUES VISAGES VISAING VISCERA VISCOSE VISCOUS VISIBLY VISORED VISUALS VITALLY
VITIATE VITRIFY VITRINE VITRIOL VITTLES VIVARIA VIVENDI VIVIDER VIVIDLY VIZIERS VOCABLE VOCALIC
VOCALLY VOCODED VOCODER VOGUISH VOIDING VOLTAIC VOLUBLE VOLUBLY VOLUTED VOLUTES VOODOOS VOUCHED
VOUCHES VOYAGER VROOMED VULPINE WABBITS WACKEST WACKIER WADDING WAFFLER WAFTERS WAGERED WAGERER
WAGGERY WAGGISH WAGGLED WAGGLES WAGONER WAGTAIL WAIFISH WAILERS WAISTED WAIVERS WAIVING WAKEFUL
WAKENED WAKINGS WALDOES WALKIES WALKOUT WALLAHS WALLEYE WALLIES WALTZER WANGLED WANGLER WANGLES
WANNABE WANNESS WANNEST WANTONS WAPITIS WARATAH WARBLED WARBLER WARBLES WARDERS WARDING WARFARE
WARHEAD WARIEST WARLESS WARLIKE WARLOCK WARLORD WARMERS WARMISH WARPATH WARRANT WARRING WARTIER
WASHDAY WASHIER WASHOUT WASHRAG WASHTUB WASPISH WASSAIL WASTAGE WASTERS WASTREL WATCHER WATTAGE
WATTLED WATTLES WAVELET WAVERED WAVERER WAVIEST WAXBILL WAXIEST WAXWING WAXWORK WAYBILL WAYLAID
WAYLAYS WAYMARK WAYSIDE WAYWARD WEAKISH WEANERS WEANING WEARERS WEARIED WEARIER WEARIES WEARILY
WEBBING WEBCAST WEBFEET WEBFOOT WEBINAR WEBLOGS WEBMAIL WEDGIES WEDLOCK WEEBILL WEEDERS WEEDIER
WEENIER WEENIES WEENING WEEPERS WEEPIER WEEPIES WEEPILY WEEVILS WEIGHTY WEIRDIE WELDERS WELLING
WELTERS WELTING WENDING WETNESS WETTERS WETWARE WHACKER WHALING WHAMMED WHARFIE WHARVES WHATNOT
WHATSIT WHEATEN WHEEDLE WHEELER WHELKED WHELMED WHELPED WHEREAT WHEREBY WHEREIN WHEREOF WHEREON
WHERETO WHETTED WHIFFED WHILING WHINERS WHINGER WHINIER WHIPPER WHIPPET WHIPSAW WHISKEY WHISKYS
WHITELY WHITENS WHITHER WHITING WHITISH WHITTLE WHIZKID WHOOPEE WHOOPER WHOPPED WHORLED WHUPPED
WICKERS WICKIUP WIDENER WIDGEON WIDGETS WIDOWED WIDOWER WIELDER WIENERS WIENIES WIGGING WIGGLER
WIGLETS WIGWAGS WILDING WILIEST WILLFUL WILLOWY WIMPIER WIMPING WIMPISH WIMPLED WIMPLES WINCHED
WINCHER WINCHES WINDBAG WINDERS WINDILY WINDROW WINDUPS WINGMAN WINGMEN WINGNUT WINGTIP WINIEST
WINKERS WINKLED WINKLER WINKLES WINNOWS WINSOME WIREMAN WIREMEN WIRETAP WIRIEST WIRINGS WISEGUY
WISHERS WISPIER WISTFUL WITCHED WITHING WITLESS WITTERS WITTIER WITTILY WITTING WIZENED WOGGLES
WOLFING WOLFISH WOLFRAM WOMANLY WOMBLES WONKIER WONTING WOODCUT WOODIER WOODIES WOODLOT WOODMAN
WOODMEN WOOFERS WOOLENS WOOMERA WOOSHED WOOSHES WOOZIER WOOZILY WORDAGE WORDIER WORDILY WORKDAY
WORKSHY WORKTOP WORKUPS WORLDLY WORMIER WORMING WORRIER WORSTED WOULDST WOUNDER WOYLIES WRACKED
WRAITHS WRANGLE WRASSES WREAKED WREAKER WREATHE WRECKER WRESTED WRESTER WRIGHTS WRINGER WRITHED
WRITHES WRONGER WROUGHT WRYNESS WURRUNG WURZELS WUSSIER WUSSIES XEROXED XEROXES YABBIED YABBIES
YACHTED YACKING YAKKING YAMMERS YARDAGE YARDARM YARDMAN YARDMEN YARNING YARROWS YASHMAK YAWNERS
YAWPERS YEARNED YEASTED YELLOWY YENNING YESHIVA YESSING YIELDER YIPPING YOBBISM YOBIBIT YODELER
YOGOURT YORKING YOWLING YTTRIUM YUCKIER YUKKING YUPPIES YUPPIFY ZANIEST ZAPPERS ZAPPIER ZEALOTS
ZEALOUS ZEBIBIT ZENITHS ZEOLITE ZEPHYRS ZEROING ZESTFUL ZESTIER ZINCKED ZINGERS ZINGIER ZINGING
ZINNIAS ZIPLESS ZIPPIER ZIRCONS ZITHERS ZLOTIES ZODIACS ZONALLY ZOOLOGY ZYGOTES ZYGOTIC ZYMURGY
