// Users store the English keys. If a test here has to change, they have to rebuild their indexes.
import codec
import sha256
import soundkeys { Rule, Rules, english }
import ../src/rows

const english_table: Str = embed "../english.rules"

fn english_rows() -> List<Rule> {
  var parsed = List<Rule>()
  for line in english_table.lines() {
    if rows.parse(line) is some(rule) { parsed.push(rule) }
  }

  parsed
}

// Names and all of their keys, in the order of the rows that they're here for.
const stored = """
  Katharine:KA0ARAN/KATARAN/KA0RAN/KA0ARANA/KATRAN/KATARANA/KA0RANA/KATRANA
  Margaret:MARGARAT/MARGRAT Le:LA Clarke:KLARK/KLARKA Dante:DANT/DANTA
  Jones:JANS/ANS/JANAS/HANS/ANAS/HANAS Jameson:JAMASAN/AMASAN/JAMSAN/HAMASAN/AMSAN/HAMSAN
  Moseley:MASALA/MASLA Catherine:KA0ARAN/KATARAN/KA0RAN/KA0ARANA/KATRAN/KATARANA/KA0RANA/KATRANA
  Ivy:AVA Otto:ATA Ulrich:ALRAC/ALRAK/ALRAX Noble:NABAL/NABLA Stables:STABALS/STABLAS
  Andre:ANDAR/ANDRA Lamb:LAM/LAMB Combs:KAMS/KAMBS Holcombe:HALKAM/HALKAMB/HALKAMA/HALKAMBA
  Combes:KAMS/KAMBS/KAMAS/KAMBAS Petrovic:PATRAVAK/PATRAVAC Cecil:SASAL/CASAL/SACAL/CACAL
  Lucy:LASA/LACA Cook:KAK Ricci:RAKSA/RACA Bacchus:BAKCAS/BAKAS/BAKXAS Christie:KRASTA Chloe:KLA
  Church:CARC/KARC/CARK/KARK/XARX Marcia:MARXA/MARSA/MARCA Lucio:LAXA/LASA/LACA
  Horowicz:HARAC/HARAWAC/HARATS/HARAVAC/HARAWATS/HARAVATS Lindsay:LANDSA/LANSA
  Schmid:XMAD/SMAD/XMAT/SMAT Rodgers:RAJARS Djokovic:JAKAVAK/JAKAVAC Brandt:BRANT Ford:FARD/FART
  George:JARJ/GARJ/JARG/JARJA/GARG/GARJA/JARGA/GARGA Gilbert:JALBART/GALBART Gordon:GARDAN
  Maggio:MAGA/MAJA Wright:RAT Vaughan:VAN/VAFAN/VAKAN Gough:GA/GAF/GAK Leigh:LA/LAG Ghosh:GAX
  Gnagy:NAJA/NAGA Gagnon:GAGNAN/GANAN Guy:GA/GWA Guinn:GAN/GWAN Hague:HAG/HAGA Hall:HAL
  Graham:GRAHAM/GRAM Kohn:KAN Jung:JANG/ANG/HANG Khan:KAN/HAN Knight:NAT/KNAT
  Holmes:HALMS/HAMS/HALMAS/HAMAS Falk:FALK/FAK Castillo:KASTALA/KASTA
  MacIntyre:MAKANTAR/MASANTAR/MAKANTARA/MASANTARA Macy:MAKA/MASA MacGee:MAGA
  McIntyre:MAKANTAR/MAKANTARA McGee:MAGA Thompson:TAMSAN Campbell:KAMBAL Compton:KAMTAN
  Sappho:SAFA Pfeiffer:FAFAR Stephens:STAVANS/STAFANS Stepphens:STAVANS/STAFANS
  Shepherd:XAPARD/XAPART Phillips:FALAPS Psaltis:SALTAS Iqbal:AKBAL Quinn:KWAN/KAN
  Jacques:JAKS/AKS/JAKAS/HAKS/AKAS/HAKAS Roque:RAK/RAKA Perham:PARAM Sean:XAN Seann:XAN
  Sciarra:SARA/XARA Schmidt:XMAT/SMAT Fischer:FAXAR/FASKAR Shaw:XA Szabo:SABA/XABA
  Castle:KASAL/KASLA Castles:KASALS/KASLAS Johnston:JANSTAN/ANSTAN/JANSAN/HANSTAN/ANSAN/HANSAN
  Mitchell:MACAL Thomas:TAMAS Smith:SMA0/SMAT Horatio:HARAXA/HARATA Tschudi:CADA
  Matthews:MA0AS/MATAS Romanov:RAMANAV/RAMANAF Bower:BAR/BAWAR/BAVAR
  Kowalski:KALSKA/KAWALSKA/KAVALSKA Wagner:WAGNAR/VAGNAR Nowhere:NAHAR/NAR/NAHR/NAHARA/NARA/NAHRA
  Whyte:WAT/WATA Cartwright:KARTRAT Xavier:SAVAR/XAVAR Foxx:FAKS
  Thibodeaux:0ABADA/TABADA/0ABADAKS/TABADAKS Cox:KAKS Zimmer:SAMAR/TSAMAR Zhang:JANG/XANG
  Rizzo:RASA/RATSA
  """

pub fn names() -> List<Text> { stored.words().map(entry => "{entry.cut(':').0}") }

// The entries above that these rules no longer give, with what they give instead.
fn changed_by(rules: Rules) -> List<Text> {
  var changed = List<Text>()
  for entry in stored.words() {
    (name, _) = entry.cut(':')
    now = "{name}:{rules.keys(name).ranked.join("/")}"
    if now != entry { changed.push(now) }
  }

  changed
}

test "each name has the keys that were stored for it" {
  expect changed_by(english) == [] and changed_by(Rules.new(english_rows())) == []
}

// So a new row needs a name above, and can't then be lost unnoticed.
test "each row decides one of those names" {
  set_time_limit(120s)
  all = english_rows()
  for index, rule in all {
    is_needed = not changed_by(Rules.new(all[..index] + all[index + 1..])).is_empty()
    expect (rule, is_needed) == (rule, true)
  }
}

// No list of names would notice every edit to a set of letters or to a language tag.
test "no row has changed, apart from its spacing and its comment" {
  // The digest was taken with silence as the empty sound.
  all = "{english_rows()}".replace(`symbols: "-"`, `symbols: ""`)
  expect codec.hex(sha256.sha256(all))[..16] == "9969f0bec7dd9a29"
}
