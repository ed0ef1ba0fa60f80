ABASE 3
ABASED 5
ABASING 4
ABEAM 5
ABETS 3
ABIDE 3
ABIDED 5
ABIDES 5
ABLATES 4
ABRADE 5
ABRIDGE 4
ABSENT 4
ABUTS 3
ACORN 3
ACTIN 2
ACTIONS 5
ACTOR 3
ACUTE 2
ACUTES 5
ADAGE 4
ADAGES 5
ADDEND 5
ADDENDS 5
ADDLED 5
ADHERE 5
ADLAND 5
ADMAN 4
ADMEN 3
ADMIN 3
ADMIRE 3
ADMIX 3
ADMIXES 4
ADOPT 4
ADORE 2
ADORED 5
ADORES 5
ADVENTS 4
ADVERB 5
ADVERBS 4
ADVERSE 5
ADVICES 5
ADWARE 5
AFIELD 4
AFIRE 2
AFLAME 5
AFORE 3
AGAIN 3
AGAINST 3
AGATE 4
AGATES 4
AGEIST 4
AGEISTS 4
AGENT 3
AGENTS 3
AGING 2
AGINGS 5
AGLEAM 4
AGLOW 5
AGONY 4
AGUES 3
AHEAD 3
AHEMS 3
AILMENT 4
AIMED 2
AIMER 2
AIMERS 3
AIRBAG 5
AIRBAND 4
AIRBASE 4
AIRBED 4
AIRBEDS 4
AIRGUN 4
AIRGUNS 5
AIRMAN 3
AIRMEN 3
AIRSIDE 4
AISLE 3
AISLED 4
AISLES 5
AITCH 2
ALBEIT 5
ALIAS 3
ALIEN 3
ALIENS 5
ALIGHTS 5
ALIKE 4
ALIMENT 4
ALIVE 4
ALLIED 4
ALONE 4
ALONG 4
ALPINE 4
AMAZED 5
AMBIENT 4
AMBIT 3
AMBLED 4
AMEND 3
AMENDS 3
AMENS 3
AMIDE 2
AMIDES 3
AMINE 2
AMINES 3
AMISS 4
AMOUR 4
AMPING 4
AMULET 5
AMULETS 5
AMUSE 3
AMUSED 4
AMUSER 5
AMUSES 5
ANENT 4
ANGEL 4
ANGELS 4
ANIMATE 3
ANIMIST 3
ANNOY 5
ANODISE 4
ANTBIRD 5
ANTHEM 3
ANTHEMS 4
ANTHER 4
ANTHERS 5
ANTIS 2
ANYTIME 4
APART 3
APEMAN 4
APEMEN 4
APING 2
APOSTLE 5
APPEND 4
APPENDS 5
APPLETS 5
APPRISE 5
APRON 3
APTER 2
AREAL 2
AREAS 2
ARGOT 3
ARGOTS 5
ARIGHT 5
ARISE 2
ARISEN 3
ARISES 5
ARISING 5
ARMBAND 3
ARMED 3
ARMING 3
ARMLET 5
ARMOR 4
AROSE 2
ARRANGE 4
ARSINE 3
ARSINES 4
ARUMS 4
ASCENT 4
ASCOT 3
ASHAMED 5
ASHED 3
ASHEN 3
ASHER 2
ASHES 3
ASHIER 5
ASHING 5
ASIDE 3
ASIDES 5
ASKING 5
ASPECT 5
ASPEN 2
ASPIRE 5
ASPIRED 4
ASPIRES 5
ASSAY 2
ASSENT 4
ASSET 3
ASSIGN 5
ASTERN 4
ASTIR 2
ASTRIDE 4
ASUNDER 5
ATILT 2
ATONE 4
ATONED 4
ATONES 4
ATONY 4
ATTAR 2
ATTENDS 4
ATTIRED 5
ATTUNED 5
ATTUNES 5
AUGHT 4
AUNTIES 4
AUNTS 3
AVAST 3
AVIAN 2
AVOWED 5
AWAIT 3
AWAKE 2
AWARD 2
AWARE 2
AWHILE 5
AWING 2
AWNED 4
AWOKE 3
AXEMAN 4
BADDIE 3
BADMEN 3
BAILED 3
BAIRN 3
BAIRNS 5
BAITED 3
BAITS 5
BAKERY 5
BALDED 3
BALLED 4
BANDED 3
BARBED 3
BARBET 4
BARDED 3
BARED 5
BARFED 4
BARGED 4
BARKED 4
BARNED 3
BARON 3
BARONS 5
BARRED 4
BASEST 5
BASHED 3
BASHER 4
BASHES 4
BASIN 4
BASIS 5
BASKED 3
BASKET 4
BATHED 4
BATHER 5
BATHES 4
BATON 4
BAWLED 4
BEADED 3
BEADLE 4
BEAMED 4
BEAMER 5
BEANED 3
BEASTS 5
BEAUTS 5
BECALM 5
BECAME 5
BEDBUG 3
BEDIMS 3
BEDPAN 3
BEDSIT 3
BEFITS 5
BEGAN 5
BEGGAR 5
BEGIN 4
BEGUN 5
BEHEAD 4
BEHEST 5
BEHOLD 4
BEING 4
BELAYS 4
BELIED 4
BELIES 4
BELLOW 5
BELTED 5
BENDED 4
BESIDE 3
BESTIR 4
BETAKE 5
BETIDE 4
BEWAIL 4
BIASED 3
BIASES 3
BIBBED 3
BIDDEN 3
BIFOLD 5
BIGOT 2
BIGOTS 4
BILGED 4
BILLED 4
BINGO 3
BINGOS 5
BIOTA 2
BIRDED 3
BISON 3
BLADED 3
BLADES 3
BLAHED 4
BLAMED 4
BLARED 4
BLOAT 5
BOARD 4
BOAST 5
BOATED 5
BOATS 5
BOBBED 3
BOGAN 4
BOGON 4
BOGUS 5
BOILED 4
BOING 3
BOLTED 4
BONGO 4
BONUS 4
BORAGE 5
BORAX 4
BOREAL 5
BORED 5
BORIDE 3
BOSHES 5
BOUND 5
BOUTS 5
BOWELS 5
BOWLED 4
BOWLEG 5
BRADED 3
BRAIN 3
BRAINS 5
BRAYED 4
BRAYER 5
BREAD 5
BREADS 3
BREAMS 4
BREATH 5
BREEDS 4
BREVES 5
BREWED 5
BRIBED 3
BRIBES 3
BRIDES 3
BRINED 3
BRUNET 4
BRUTED 3
BUOYS 5
BURNED 3
BURPED 3
BURSAE 4
BUSHED 4
BUSHES 5
BUSIED 3
CONIES 3
COWMEN 3
DABBED 3
DADDIES 3
DADOES 3
DADOS 3
DAEMON 4
DAEMONS 4
DAISES 3
DAISY 2
DALLIES 4
DAMPEN 4
DAMPENS 4
DAMPER 3
DAMPERS 5
DAMPEST 3
DANDIES 3
DASHED 3
DAYBED 3
DAYBEDS 3
DAYSIDE 3
DEADER 3
DEANED 3
DEANS 2
DEARIES 4
DEBITED 3
DEBITS 3
DEBTOR 3
DEBTORS 3
DECANT 4
DECANTS 4
DEFEND 3
DEFENDS 4
DEFENSE 5
DEFINED 3
DEFINER 4
DEIFIED 4
DEMAND 3
DEMANDS 3
DEMEAN 4
DEMEANS 4
DENIED 3
DENOTED 5
DENOTER 3
DENTIS 3
DENUDE 3
DENUDES 5
DEPUTED 3
DERIDED 4
DERIDER 4
DESIRED 3
DESIRER 4
DEVEIN 3
DIALED 3
DIDOES 5
DIEHARD 3
DIETED 3
DIETER 4
DIETERS 4
DIGITS 3
DIGRAM 3
DINGOS 3
DINING 3
DIOPTRE 4
DIRTIES 4
DISABLE 3
DISHED 4
DISOWN 4
DISPORT 4
DISRATE 4
DISROBE 4
DOABLE 3
DOBRA 3
DOCENT 3
DOCENTS 3
DOINGS 3
DONAS 3
DONATE 3
DONATED 4
DONATES 3
DOORMEN 3
DOPANT 4
DOPER 3
DOPIER 4
DOPIEST 4
DOPING 4
DORIES 4
DOSAGE 4
DOSING 3
DOSSIER 4
DOTAGE 4
DOTAGES 4
DOTING 4
DOTTIER 4
DOUREST 3
DOUSER 4
DOWNED 4
DOWRIES 4
DOZIEST 4
DRAYED 3
DRAYS 2
DREADED 3
DREAMED 3
DREAMER 4
DRONED 3
DRYSUIT 5
DUDING 5
DUELIST 5
DUPING 5
DURING 4
DUSKIER 5
DUSTIER 4
DUSTMAN 4
DUSTPAN 3
DYNODE 4
EARACHE 3
EARBASH 3
EARBUD 3
EARBUDS 4
EARDRUM 4
EARLIES 4
EARNED 3
EARNEST 3
EARRING 4
EARSHOT 3
EARTH 2
EARTHEN 3
EARTHS 3
EARTHY 3
EARWIGS 5
EASEL 3
EASELS 3
EASIES 3
EASIEST 4
EASTING 4
EATABLE 4
EAVES 3
EDGINGS 4
EDITOR 4
EDITORS 5
ELATED 3
ELEVENS 4
ELFIN 2
EMEND 2
EMENDED 5
EMENDS 3
EMIRATE 3
ENABLED 4
ENCAGED 4
ENCASED 4
ENDEAR 3
ENDEARS 3
ENDGAME 4
ENDLESS 3
ENDORSE 4
ENDUED 3
ENLACED 4
ENRAGED 4
ENSUED 3
ENSURED 4
ERASING 4
ERASURE 4
ERRATAS 4
EVADED 4
EVADER 3
EVADERS 3
EVADES 3
EVENEST 3
EXACT 2
EXACTED 4
EXACTS 3
EXALTER 4
EXITS 3
EXPAT 3
EXTENDS 4
EXTENTS 4
EYEABLE 4
EYELASH 4
EYELID 4
EYEWASH 3
GAINS 3
GAINSAY 4
GAITS 3
GALEA 2
GAMELAN 4
GAMEST 3
GAMETE 4
GAMETES 4
GAMIEST 4
GAMIN 3
GAMINE 4
GAMINES 3
GAMINS 4
GAMUT 4
GARMENT 4
GASKET 3
GASLIT 4
GASMEN 3
GATING 4
GAUNT 3
GAYEST 3
GEARING 3
GENIE 2
GENIES 3
GIANT 2
GIANTS 3
GLAIVES 4
GLARING 4
GLEANED 3
GOADING 5
GOADS 3
GOATS 3
GOING 2
GOINGS 3
GORING 4
GOUTS 3
GRADING 4
GRAIN 3
GRAINED 3
GRAINS 4
GRAINY 5
GRANTEE 3
GRASPED 4
GRATIN 4
GRATINS 3
GRAVIES 3
GREASED 3
GREENED 3
GROAN 2
GROAT 3
GROINED 3
GROUNDS 4
GUSTO 3
HADES 2
HAEMS 2
HAFTED 4
HAILED 4
HAIRDO 4
HAIRED 3
HALED 3
HALEST 3
HALIDE 4
HALITE 5
HALTED 4
HALTERE 5
HAMES 2
HAMLET 5
HAMPER 4
HANDER 3
HANDERS 5
HANDSET 5
HARDEST 4
HARED 3
HAREM 3
HAREMS 3
HARMED 3
HARMER 4
HASHED 3
HASHER 3
HASHES 3
HASPED 3
HASTEN 3
HASTIER 4
HASTY 4
HATER 2
HATERS 3
HATRED 3
HATREDS 4
HAUNTS 4
HAWED 3
HAWING 5
HAYSEED 5
HEADIER 5
HEADS 2
HEADSET 5
HEADY 3
HEALER 4
HEALERS 5
HEALTH 4
HEARD 3
HEARER 4
HEARERS 5
HEARS 2
HEARSE 3
HEART 2
HEARTED 5
HEARTEN 5
HEARTS 3
HEARTY 3
HEATER 3
HEATERS 4
HEATH 3
HEATHER 5
HEATHS 3
HEAVED 5
HEAVEN 5
HEAVER 4
HEAVERS 5
HEAVES 4
HEELER 5
HEIRS 2
HELOT 2
HEREAT 3
HEREON 4
HERETO 3
HEROIN 4
HEROINS 4
HERON 2
HERONS 3
HEWERS 3
HEWING 4
HIDDEN 5
HILTED 5
HIRED 3
HITHER 3
HOARD 4
HOARSE 3
HOARSER 4
HOARY 5
HOIST 4
HOKEY 4
HOLDER 5
HOMEY 4
HONER 2
HONERS 3
HONESTE 4
HONEY 3
HOODED 5
HOOFED 5
HOOKED 5
HORAS 3
HOSIER 3
HOTKEY 3
HOUSE 2
HOUSED 4
HOUSES 5
HOWLED 4
HOWLER 3
HULAED 5
HUMANS 5
IDEAL 4
IMAGE 5
IMPALES 5
IMPENDS 4
INAPT 4
INBOX 4
INDENTS 4
INGOT 4
INGRAIN 5
INGRATE 5
INLAY 3
INLET 5
INMATES 3
INPUT 3
INQUEST 5
INSEAMS 4
INSET 3
INSTATE 4
INTAKES 4
INTENDS 4
INTENSE 5
INTENTS 5
INTONED 5
INTONES 5
INVENTS 5
IRATE 4
ISLET 3
ISSUE 2
LABELED 4
LABORED 5
LACIEST 3
LACTOSE 5
LADDIE 4
LADDIES 3
LADED 3
LADIES 3
LADING 3
LADLED 3
LAIRDS 3
LAIRED 3
LAITY 2
LAMED 3
LAMENT 3
LAMEST 3
LAPIN 3
LAPINS 3
LAPIS 3
LAPPED 3
LAPPET 3
LAPPETS 4
LAPPING 5
LAPSING 5
LAPWING 5
LARDED 3
LARGEST 3
LARKED 3
LASED 2
LASHED 3
LASHES 4
LASING 3
LASTAGE 4
LATENT 4
LATHED 3
LAUDS 3
LAWLESS 4
LAZIED 4
LAZIES 3
LAZIEST 3
LEACHED 4
LEADING 5
LEADS 2
LEAFING 5
LEANS 3
LEANT 2
LEAPED 3
LEAPING 4
LEARNED 3
LEAST 2
LEASTS 3
LEATHER 3
LEAVED 3
LEFTISH 4
LEGATE 3
LEGATED 3
LEGATES 4
LEGION 5
LEGIT 2
LENTIL 3
LENTILS 4
LENTO 2
LENTOS 3
LEPTA 3
LEPTIN 3
LEVIED 3
LEVIER 3
LIANE 2
LIANES 3
LIBELED 5
LIBERA 3
LIBRAE 3
LIENS 2
LIFTED 3
LIGATED 3
LILIED 3
LILTED 3
LIMED 2
LIMPED 4
LIMPET 3
LIMPID 5
LINAGE 3
LINAGES 5
LINEAGE 5
LINEAR 3
LINED 2
LINENS 3
LINKAGE 5
LINNET 3
LINNETS 5
LIPREAD 4
LITHE 2
LITHEST 4
LOAFED 3
LOANER 4
LOATHE 3
LOATHED 5
LOATHER 4
LOBBED 3
LOFTED 3
LOGIN 5
LOGON 5
LOONIE 5
LOSABLE 4
LOURED 5
LOWED 2
LOWEST 3
LUSTIER 3
LUTEIN 3
MADDEN 4
MADDENS 4
MADDEST 5
MADMEN 4
MAGENTA 4
MAGNATE 4
MAGNET 5
MAGNETS 3
MAIDEN 3
MAIDENS 3
MAIDS 2
MAILED 3
MAIMED 3
MAINS 3
MAITRES 3
MAIZE 2
MAKING 5
MALICE 4
MALICES 5
MALTED 4
MALTEDS 5
MANAGED 5
MANAGER 5
MANAGES 4
MANATEE 5
MANDATE 5
MANED 2
MANGO 3
MANGOES 4
MANNOSE 5
MANOR 3
MANTA 3
MANTES 5
MANTID 4
MANTIDS 3
MANTOES 3
MAPPER 3
MARAE 2
MARINE 3
MARINES 3
MARRIED 3
MARTED 3
MARTEN 4
MARTENS 3
MASHED 5
MASON 3
MASONED 4
MASSAGE 5
MASTING 3
MATEY 2
MATINEE 3
MATINS 5
MAULED 4
MAWED 2
MAWING 5
MAXIS 3
MAYBE 3
MAYOR 4
MAZIEST 3
MEADOW 5
MEADS 2
MEANS 2
MEANT 2
MEANY 3
MEATS 2
MEATY 2
MEDIAL 3
MEDIALS 4
MEGATON 4
MENAGES 4
MENUS 3
MERELY 4
MESAS 2
MESON 2
MIDAIR 3
MIDDEN 4
MIDDENS 4
MIDIS 3
MIDRIB 4
MIDSPAN 4
MIDYEAR 4
MIENS 3
MILADY 4
MIMED 2
MINARET 3
MINDSET 3
MINTAGE 3
MINUSES 4
MINUTE 5
MINUTED 4
MINUTES 3
MIRAGED 4
MISCUES 5
MISDEAL 4
MISDO 3
MISHEAR 3
MISLEAD 4
MISUSED 5
MISUSER 5
MISUSES 5
MITES 3
MOANED 4
MOANER 4
MOANERS 3
MOIST 4
MONAD 3
MONEY 2
MORAINE 3
MORAY 4
MOUND 4
MUSHED 5
MUSINGS 5
MUSSIER 5
MUSTIER 4
NAPPING 4
NEAREST 3
NEATEST 3
NECTAR 3
NECTARS 3
NESTING 3
NESTLED 3
NEWTON 3
NIBBED 3
NINEPIN 4
NIPPING 4
NITWITS 5
NOISES 3
NOMAD 2
NONAGES 4
NOSEBAG 4
NOSIES 3
NOSIEST 5
NOSING 3
NOTATE 3
NOTATED 3
NOTATES 3
NOTEPAD 3
NOTION 4
NOWAY 2
NOWISE 3
NUTATE 3
NUTATES 3
NUTCASE 4
OARED 2
OATEN 3
ODORED 4
ODOUR 3
ODOURS 3
OILED 5
ONSET 3
ONSIDE 3
OPERA 2
OPERAS 4
OPINE 3
OPING 3
ORANG 2
ORATE 2
ORATED 4
ORATES 3
ORBED 2
ORBIT 2
ORBITS 3
ORDEAL 5
ORIBIS 4
ORIENT 3
ORIOLE 5
ORNATE 4
OSPREY 3
OTHER 3
OUTCRY 5
OUTDO 2
OUTGO 4
OVERT 4
OWING 3
OWLET 4
OWNED 3
PAELLA 4
PAILS 4
PAINING 4
PAINS 3
PAINT 2
PAINTER 5
PAIRING 3
PALACE 4
PALATE 4
PALEAE 3
PALLED 3
PALLET 4
PALPAL 4
PALTRY 4
PANDER 4
PANTIE 5
PANTIES 5
PANTING 5
PANTO 3
PAPER 3
PAPERY 4
PARADE 4
PARED 2
PARENT 5
PARINGS 3
PARKING 4
PARLAY 4
PARODY 5
PAROLE 3
PARTED 4
PARTER 5
PARTING 4
PASTIE 3
PASTING 4
PASTOR 5
PASTURE 5
PATEN 3
PATENT 5
PATER 2
PATINE 5
PATTEN 5
PAUPERS 5
PAUSE 3
PAUSED 4
PAUSES 5
PAUSING 4
PAWNING 5
PEAKING 5
PEALED 3
PEANUT 5
PEANUTS 5
PEARS 2
PEATS 3
PEELER 3
PELMET 5
PELTED 4
PERKING 5
PERSON 5
PERTAIN 5
PERTEST 5
PESETA 3
PESTO 4
PHASER 4
PHASING 4
PHIAL 4
PIANISM 3
PIERS 3
PIGNUTS 5
PILOT 3
PINGING 5
PINKING 5
PINNA 3
PINNING 5
PINON 3
PINTO 2
PINUP 2
PIPPING 5
PIRATE 5
PITAS 3
PITON 2
PITPANS 5
PLAICE 5
PLAID 4
PLAIN 3
PLAINT 5
PLAINTS 5
PLAIT 3
PLANED 3
PLANET 4
PLATED 3
PLAYED 3
PLAYER 3
PLAYING 5
PLEAT 4
PLEATS 3
PLIANT 5
PLUGINS 5
POINT 2
POISE 3
POKER 3
POLIO 4
POOREST 4
POPPERS 5
POPSTER 4
PORTED 5
PORTEND 4
PORTENT 5
PORTING 5
POSIT 3
POSITED 4
POSTING 5
POSTURE 4
POTENTS 5
POTHERS 4
POTTIER 5
POTTIES 5
POUTS 5
POWER 3
PRAISE 4
PRATED 4
PRATER 5
PRATING 4
PRAYED 4
PRAYER 4
PRAYING 4
PREPAY 4
PRESTOS 4
PRETEST 5
PRIDING 4
PRIMING 4
PRION 3
PROBE 3
PROBES 5
PROFUSE 5
PROPER 5
PROPOSE 5
PROSOME 5
PROSPER 5
PROTEA 5
PROTEAS 4
PROTEST 4
PROTIST 5
PROTONS 5
PULPED 3
PULSATE 5
PUPATE 5
PUPATES 5
PURPORT 4
PURPOSE 4
PUSHING 5
RACEME 4
RACEMES 4
RACIER 3
RACIEST 3
RADICES 3
RADIOED 4
RADON 2
RAFTED 3
RAGAS 3
RAGBAG 5
RAGING 4
RAGTIME 5
RAGWEED 3
RAIDED 3
RAIDER 3
RAIDERS 3
RAIDING 5
RAIDS 3
RAILAGE 4
RAILBED 3
RAILED 3
RAILMEN 4
RAIMENT 4
RAINS 3
RAINY 3
RAISE 3
RAISED 3
RAISES 3
RAISIN 4
RAISING 4
RAISINS 5
RAISON 3
RAMJETS 4
RAMPING 5
RAMROD 4
RAMRODS 4
RANGIER 4
RANGING 5
RANKING 5
RANKLED 4
RANTED 3
RANTING 5
RAPIDER 3
RAPINE 3
RAPINES 3
RAPPED 3
RAPPER 3
RAPPERS 4
RAPPING 5
RAPPORT 4
RAREBIT 5
RAREFY 3
RARING 4
RASHEST 3
RASPING 4
RATBAG 5
RATED 2
RATHER 3
RATING 4
RATINGS 4
RATION 3
RATIONS 4
RATLIKE 4
RATLINE 4
RATTAN 3
RATTIER 5
RAVELED 5
RAVENED 3
RAVINE 3
RAVINED 4
RAVINES 4
RAWEST 3
RAYED 2
RAYON 2
REACHED 4
REACHES 4
REACTED 4
REACTOR 4
READD 2
READDED 5
READDS 3
READIED 4
READIER 3
README 3
READMIT 3
READOPT 3
READS 2
REAGENT 3
REALEST 3
REALISM 5
REALTY 3
REAMED 3
REAMER 3
REAMERS 3
REAPED 3
REAPPLY 4
REARED 3
REARING 4
REARMED 3
REBATED 4
REBIND 3
REBINDS 3
REBRAND 5
REDACT 3
REDACTS 3
REDBACK 4
REDBIRD 4
REDBUD 3
REDCAP 3
REDCAPS 3
REDCOAT 4
REDDEN 3
REDFISH 5
REDHEAD 5
REDOING 4
REDONE 3
REDOX 2
REDRAW 3
REDRAWS 3
REDWING 4
REDWOOD 5
REDYED 5
REDYES 4
REEDITS 4
REEKING 4
REELING 4
REFACED 4
REFACES 4
REFILED 5
REFIND 3
REFINED 4
REFIRED 4
REFIT 3
REFITS 5
REFLATE 5
REFOLD 3
REFRAIN 4
REFUND 4
REFUNDS 5
REFUSE 5
REGAINS 4
REGALED 3
REGION 3
REGIONS 4
REGRIND 4
REHANG 5
REHASH 3
REHEAR 3
REHEARD 3
REHEARS 3
REHIRED 4
REINED 3
RELAPSE 4
RELATED 4
RELAYED 5
RELAYS 3
RELINED 5
REMADE 3
REMAIN 3
REMAINS 4
REMAND 3
REMANDS 4
REMEDY 4
REMNANT 5
RENAMED 3
RENDING 4
REPAINT 3
REPAPER 5
REPAST 3
REPASTS 3
REPEAL 4
REPEALS 4
REPINED 4
REPLAY 3
REPLAYS 3
REPLICA 4
REREAD 3
REREADS 4
RESAT 2
RESEAT 3
RESEATS 3
RESEED 4
RESHAPE 5
RESIFT 5
RESIFTS 4
RESINED 5
RESIST 4
RESISTS 4
RESIT 3
RESITS 4
RESORT 3
RESORTS 3
RESOWED 4
RESPITE 3
RESTART 4
RESTATE 3
RESTORE 4
RETINAL 4
RETIRED 3
RETRUDE 4
REUSED 4
REWARD 3
REWARDS 3
REWED 3
REWEDS 4
REWIND 3
REWINDS 4
REWIRED 4
RIBBED 3
RIDABLE 3
RIDDEN 3
RIDING 5
RIFEST 5
RIMED 2
RINGLET 5
RINSING 5
RIOTS 4
RIPENED 4
RIPOFFS 4
RIPOSTE 3
RIPPER 3
RIPPERS 5
RIPSAW 3
RIPSAWS 4
RIPSTOP 4
RIPTIDE 3
RISING 5
RISINGS 5
RISKING 5
ROACHED 4
ROACHES 4
ROADBED 4
ROADS 3
ROAMED 3
ROAMER 4
ROAMERS 4
ROARED 3
ROARER 4
ROARING 4
ROAST 3
ROASTS 3
ROBBED 3
ROBED 2
ROBIN 2
ROBINS 3
ROBUST 3
RODENT 3
RODENTS 4
ROILED 3
ROPIEST 3
ROSEATE 3
ROSEBUD 4
ROSIEST 3
ROTAS 3
ROTATE 3
ROTATED 5
ROTATES 4
ROTGUT 3
ROTORS 4
ROTTEN 4
ROUNDED 4
ROUNDER 5
ROUSED 5
ROUST 3
ROUSTED 5
ROUSTS 3
ROUTED 4
ROUTINE 5
ROUTS 3
ROWAN 2
ROWANS 3
ROWDIES 4
ROWED 2
ROWING 4
RUBBED 3
RUING 4
RUINS 4
RUMBA 2
RUMORS 4
RUMOUR 4
RUMOURS 5
RUNTIER 5
RUSTING 5
SACHET 4
SACHETS 4
SADDEN 4
SADIST 4
SADLY 3
SAGELY 5
SAILOR 4
SAILORS 5
SAINT 2
SAINTED 5
SAINTS 4
SAITH 2
SALINE 3
SALLIED 4
SALTED 4
SALTINE 5
SALTING 4
SALTY 2
SALUTED 4
SAMEY 3
SANDING 5
SANDLOT 5
SANDPIT 4
SANITY 5
SAPIENS 3
SAPLESS 5
SAPPER 3
SAPPERS 4
SAPPIER 4
SAPPING 4
SASHED 3
SATAY 2
SATEEN 3
SATIN 2
SATING 5
SATINS 4
SATINY 5
SATIRE 3
SATIRES 3
SATRAP 3
SAUTE 2
SAUTEED 5
SAUTES 3
SAWED 2
SCANTY 4
SCARING 4
SCARPED 4
SCARRED 5
SCATHE 4
SCATHED 5
SCOOP 3
SCOOPS 5
SCOOT 3
SCOOTS 5
SCOPING 5
SCOUT 3
SCOUTER 5
SCOUTS 4
SCRAPIE 4
SEABED 3
SEABEDS 3
SEABIRD 4
SEALANT 5
SEALED 3
SEAMED 3
SEAMY 3
SEAPORT 4
SEARED 4
SEARING 5
SEASIDE 3
SEASON 3
SEASONS 4
SEATED 4
SEATING 4
SEATS 2
SEAWARD 5
SEAWAY 5
SECANT 3
SECANTS 4
SEDGIER 5
SEEDING 5
SEESAW 3
SEETHE 5
SEINE 5
SEINED 3
SEINES 4
SENATOR 4
SENDING 4
SENILE 4
SENORA 4
SENORAS 5
SENSATE 4
SENSEI 4
SEPTA 2
SEPTAL 3
SERAPE 3
SERAPES 4
SETUP 2
SETUPS 3
SEWAGE 4
SHADE 2
SHADED 3
SHADES 3
SHADING 5
SHADOW 4
SHADY 2
SHAHS 3
SHAKING 5
SHAKY 2
SHALEY 3
SHALY 2
SHAME 3
SHAMED 3
SHAMING 5
SHANTY 4
SHAPE 3
SHAPED 3
SHAPER 3
SHAPERS 4
SHAPES 3
SHAPING 4
SHARED 3
SHARKED 5
SHAYS 2
SHEARED 4
SHEATH 4
SHEATHS 5
SHEAVED 5
SHEERED 4
SHEET 4
SHEETS 4
SHEWED 4
SHIED 3
SHIER 3
SHIES 2
SHIEST 3
SHINE 4
SHINED 5
SHINER 5
SHINERS 4
SHINES 4
SHINNED 5
SHINY 5
SHIPMAN 5
SHIRE 3
SHIRES 3
SHIRTED 3
SHOALED 4
SHOAT 2
SHOATS 5
SHONE 4
SHOOED 5
SHOOT 3
SHORE 3
SHORED 4
SHORTEN 5
SHORTER 5
SHOUT 3
SHOUTED 5
SHOUTS 4
SHOWED 4
SHOWER 3
SHOWERS 5
SIDEARM 4
SIDEBAR 4
SIDECAR 4
SIDEMAN 5
SIDING 3
SIERRA 3
SIERRAS 4
SIFTED 3
SIFTING 4
SIGNAGE 5
SIGNET 4
SIGNETS 4
SIGNOR 3
SILENT 3
SILTED 3
SILTING 5
SILTY 3
SINEW 5
SINEWS 3
SINGLED 5
SINGLET 4
SINLESS 4
SINUS 2
SINUSES 4
SIPPER 3
SIPPERS 4
SIRING 3
SITAR 3
SITARS 3
SITING 3
SITTING 5
SKATING 4
SKIABLE 4
SKIDPAN 5
SKITING 5
SLABBED 4
SLAKING 5
SLANTED 4
SLASHED 4
SLASHES 4
SLATED 4
SLATING 4
SLATY 2
SLAYED 4
SLAYING 5
SLAYS 3
SLEETED 4
SLEWED 4
SLOPING 5
SLOSHES 4
SLOWED 5
SLUING 5
SMASHES 5
SMEARED 3
SMELTED 4
SMITE 3
SMITES 3
SNAKING 5
SNEERED 3
SNOOD 4
SNOOT 3
SNORTED 5
SNOUT 3
SNOUTS 4
SOAKING 5
SOAPED 4
SOAPIER 4
SOARED 4
SOARING 5
SODDEN 5
SOFTIES 4
SOFTY 5
SOLED 4
SOLEUS 3
SOLID 5
SOMITES 4
SORBETS 4
SOREST 3
SORTA 4
SORTIED 3
SORTIES 3
SORTING 5
SOUGH 4
SOUNDER 3
SOUPIER 5
SOUPS 3
SOUPY 3
SOURED 5
SOUREST 4
SOUSE 2
SOUSED 4
SOUSES 5
SOUTHER 5
SOWED 3
SOWING 5
SPACEY 5
SPACIER 4
SPADED 4
SPADING 4
SPANKER 5
SPARED 3
SPARELY 5
SPAREST 3
SPARING 4
SPARKED 4
SPATHE 4
SPATHES 3
SPAYING 4
SPAYS 2
SPEARED 4
SPEEDER 4
SPENDER 3
SPEWED 4
SPEWER 5
SPIED 3
SPIGOTS 4
SPINACH 5
SPINAL 4
SPINALS 5
SPINET 4
SPINETS 3
SPINOSE 4
SPIRAL 3
SPIRALS 4
SPIREA 3
SPIREAS 3
SPITED 3
SPITING 4
SPLAY 2
SPLAYED 5
SPORED 4
SPORTED 5
SPORTER 5
SPOUT 2
SPOUTED 5
SPOUTS 3
SPRAYED 4
SPREAD 3
SPREADS 4
SPRINGY 5
SPRYEST 5
SPUMED 3
SPURNED 3
STABBED 5
STABLED 4
STAGIER 5
STAGING 4
STAIDER 3
STAINED 5
STAIR 3
STAIRS 3
STAKING 4
STANDEE 4
STAPLED 5
STARING 4
STARLET 4
STARRED 4
STARTUP 4
STATING 4
STATION 5
STATOR 3
STATUED 5
STAYERS 5
STAYS 2
STEAM 2
STEAMER 4
STEAMS 3
STEELED 4
STEEPEN 5
STENO 2
STENOS 3
STEPSON 4
STIPEND 5
STIRRED 3
STOAT 4
STOKING 5
STONIER 4
STONING 4
STONY 4
STOOD 3
STOOP 2
STOOPS 4
STOPGAP 5
STOPPER 5
STORAGE 4
STOREYS 4
STORIED 3
STORIES 3
STORING 5
STORY 5
STOUPS 3
STOUT 3
STOUTS 4
STOWAGE 4
STOWING 5
STRAWY 5
STRAYED 5
STRAYER 4
STREWED 4
STRINGY 5
STUBBED 4
STUDIED 3
STYLED 5
SUABLE 3
SUBEDIT 3
SUBLATE 4
SUBLET 3
SUBLETS 3
SUBMITS 3
SUBNET 3
SUBNETS 3
SUBPART 4
SUBSET 3
SUBSETS 3
SUBSIDE 3
SUBSIST 3
SUBTEND 4
SUBTEST 3
SUITE 2
SUITED 3
SUITES 3
SUITING 5
SUITORS 4
SUITS 2
SUNBELT 4
SUNHAT 4
SUNLESS 4
SUNLIT 4
SUNRISE 3
SUNSET 3
SUNSPOT 4
SUNTAN 5
SUNTRAP 4
SUPINE 3
SUPPED 3
SUPPORT 5
SURFEIT 3
SURMISE 3
SUSPIRE 3
SWAIN 2
SWAINS 4
SWARMED 4
SWASHED 4
SWATHE 3
SWATHES 4
SWAYED 4
SWEAT 2
SWEATS 3
SWEATY 4
SWEET 3
SWEETEN 4
SWEETS 3
SWINE 5
SWINES 3
SWIPE 4
SWIPED 3
SWIPES 3
TABBED 3
TABLED 3
TABLET 4
TABLETS 4
TABOR 2
TABORS 3
TACKLED 4
TACTILE 4
TAILOR 3
TAILORS 3
TAINT 2
TAINTED 3
TAINTS 3
TALENT 3
TALENTS 3
TALKIER 4
TALLEST 4
TALLIED 5
TALLIER 4
TALLIES 5
TALUSES 5
TAMARIN 5
TAMER 2
TANGELO 5
TANGENT 4
TANGO 2
TANGOS 4
TANKING 4
TANNEST 3
TAPERED 3
TAPERER 4
TAPING 4
TAPPERS 4
TAPPET 4
TAPPETS 4
TARDY 2
TARGET 3
TARGETS 3
TARING 3
TAROT 2
TAROTS 3
TARRED 3
TARRIED 4
TARRING 4
TARSI 2
TARSUS 4
TARTAN 4
TARTAR 5
TARTEST 3
TARWEED 3
TASERED 3
TASKING 4
TAUNTED 3
TAUNTS 4
TAXIS 2
TAXMEN 3
TAXON 2
TEACH 2
TEAPOT 3
TEAPOTS 3
TEARED 3
TEARGAS 4
TEARIER 5
TEARING 4
TEASE 3
TEASHOP 4
TEASING 4
TECHNO 4
TELNET 4
TELNETS 4
TEMPERA 4
TENANT 3
TENANTS 3
TENDONS 5
TENON 2
TENOR 2
TENORS 3
TENPINS 5
TENSING 5
TENSION 5
TENSOR 3
TESTATE 4
TETRODE 3
THANE 2
THANES 3
THAWING 5
THEATRE 4
THEORY 3
THEREAT 4
THERETO 5
THICKEN 5
THICKER 4
THREADY 3
THREAT 3
THREATS 3
THROAT 3
THROATS 3
THROATY 4
TICKLED 5
TIDING 5
TIDINGS 5
TINIER 5
TINIEST 5
TINPOT 3
TINTYPE 3
TIPPERS 4
TIPPET 5
TIPPETS 4
TIPTOE 4
TIPTOED 4
TIPTOES 4
TIPTOP 5
TIPTOPS 4
TIRADE 3
TIRADES 3
TIREDER 4
TIRING 4
TITAN 2
TITANS 3
TITHING 5
TOADS 3
TOADY 4
TOAST 3
TOASTER 3
TODAY 4
TODDIES 3
TOECAP 4
TOECAPS 4
TOENAIL 4
TOERAG 3
TOERAGS 3
TOGAS 3
TOILER 4
TOILERS 4
TOKEN 2
TONIER 3
TONIEST 4
TONSILS 4
TOPER 3
TOPMAST 4
TOPPERS 4
TOPSAIL 4
TOPSIDE 3
TOPSOIL 4
TOPSPIN 4
TORSION 3
TOSSUP 3
TOUSLED 3
TOUTS 2
TOWELED 4
TOWERED 3
TOWLINE 4
TOWNIE 4
TOWNIES 5
TRACKED 3
TRADUCE 3
TRAGEDY 4
TRAILED 4
TRAINED 4
TRAINEE 5
TRAINER 5
TRAYS 3
TREADLE 3
TREATY 3
TREEING 5
TRIABLE 4
TRIAGE 4
TRIAGED 5
TRIAGES 4
TRIALED 4
TRICKED 4
TRIDENT 5
TRIGRAM 5
TRILLED 5
TRIODES 3
TRIPLED 5
TRIREME 5
TROUT 2
TROUTS 3
TROWING 4
TRUANT 3
TRUCKED 4
TRUING 4
TRYOUT 3
TUBING 4
TUNICA 3
TURBAN 3
TURBOT 3
TUSKING 4
TUTOR 3
TUTORS 4
TUTUS 3
TWAIN 2
TWEAKED 3
TWINSET 5
WADED 4
WADES 3
WAGON 5
WAIST 5
WAITS 5
WALLED 4
WALLET 5
WANED 3
WEBLOG 3
WHEAT 5
WHILED 3
WILLED 5
WINED 3
WISED 3
WOMAN 4
WOMEN 3
WOOER 3
WOWED 2
WROTE 3
YAWPED 3
