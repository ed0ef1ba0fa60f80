// This is a family game. The words that it leaves out are named here, and nowhere in the page, so
// that they can't come back if the list is added to or built again.
import ./words { is_word }

const swear_words = """
  ARSE BALLSED BALLSES BALLSY BASTARD BITCH BOLLIX BOLLOCK BUGGER BUGGERY BUMHOLE CRAP CUNT DAMMIT
  DAMN DICK DOUCHE EFF FART FRIG FUCK GODDAMN HELLUVA PISS PISSOIR SCUMBAG SHIT SODDING TOSSER TURD
  TWAT WANK WAZOO
  """

const slurs = """
  BEANER BIMBO CISSY CRETIN DIPSO FATSO FLOOZY GIMP GIPSY GRINGO GYP GYPSTER GYPSY HARELIP HARLOT
  HUNKIES HUSSY KRAUT LIBBER LUBRA MIDGET MONGOL MONGS PAPIST PINKO POMMIE POMMY PONCE POONCE POPERY
  REDNECK ROOINEK SCHIZO SHEENY SISSY SLAPPER SLUT TRANNIE TROLLOP TWINK WELSH WENCH WHORE
  """

const sexual_words = """
  ANAL ANUS AREOLA AREOLAE AREOLAR BAWD BOINK BONER BOOB BRALESS BROTHEL BUSTY BUXOM CAMGIRL CARNAL
  COITAL COITUS CONDOM CUCKOLD DEBAUCH DESEX EROTIC EROTICA FALSIE FANNY FELLATE FETISH FONDLE
  GENITAL GIGOLO GLANDES GLANS GONAD GONADAL GROPER HERPES HOMOSEX HORNY HYMEN INCEST KINKY LABIA
  LECH LECHERY LEWD LIBIDO LOLITA LUST LUSTFUL MOLEST NONCE NOOKIE NOOKY NUBILE NYMPHET NYMPHO
  ONANISM ORGASM ORGY PECKER PENILE PENIS PERV PERVERT PHALLI PHALLIC PHALLUS PIMP PORN PORNIFY
  PORNO PREPUCE PRIAPIC PUBES PUBIC PUDENDA QUICKIE RANDY RAUNCHY RAVISH RECTAL RECTUM ROGERED
  SCROTA SCROTAL SCROTUM SEDUCE SEMEN SEX SEXLESS SEXPOT SEXT SEXUAL SEXUATE SHAGGED SMEGMA SMUTTY
  SODOMY SPERM SUCCUBI TARTY TESTES TESTIS TITTY TOPLESS TOYBOY TWERK UNSEX VAGINA VAGINAE VAGINAL
  VOYEUR VULVA VULVAE WILLY
  """

// These only look like one of those with an ending.
const lookalikes = """
  BEANERY BOOBIES BOOBY BUSTIER CRAPES DICKER DICKERS DICKIER LUSTER LUSTIER LUSTILY LUSTY PIMPLY
  TWINKLY
  """

// This errs on the side of too many, since most of them aren't words anyway.
fn with_every_ending(word: Str) -> List<Text> {
  (front, last) = (word[..word.size - 1], word[word.size - 1..])
  var stems: List<Text> = [word, "{word}{last}"], forms: List<Text> = [word]
  if last == "E" { stems.push(front) }
  if last == "Y" { stems.push("{front}I") }
  for stem in stems {
    for ending in "S ES ED ING ER ERS EST LY Y IER IEST IES ILY".words() {
      forms.push("{stem}{ending}")
    }
  }

  forms
}

test "no rude word counts, whatever its ending" {
  rude = "{swear_words} {slurs} {sexual_words}"
  forms = rude.words().list().flat_map(word => with_every_ending(word))
  innocent = lookalikes.words().list()
  expect forms.filter(form => is_word(form) and not innocent.has(form)) == []
}

test "a word with a common innocent meaning still counts" {
  innocent = "ASS ASSES CHINK CHINKS COCK GAY HOE PRICK PRICKED PUSSY SOD TIT {lookalikes}"
  expect innocent.words().list().filter(word => not is_word(word)) == []
}
