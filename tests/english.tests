import soundkeys { Index, english }
import ./stored_keys

// With three dots after them if some were cut off.
fn keys_of(name: Str) -> Text {
  keys = english.keys(name)
  keys.ranked.join(" ") + if keys.is_cut_off { " ..." } else { "" }
}

// Users store these keys, so a change here means that they have to rebuild their indexes.
test keys_of {
  "Smith"        => "SMA0 SMAT"
  "Schmidt"      => "XMAT SMAT"
  "Knight"       => "NAT KNAT"
  "O'Brien"      => "ABRAN"
  "McCarthy"     => "MAKAR0A MAKARTA"
  "Wagner"       => "WAGNAR VAGNAR"
  "Jaworski"     => "JARSKA ARSKA JAWARSKA HARSKA AVARSKA"
  "Muñoz"        => "MANAS MANATS"
  "Иванов"       => "иванов"

  // README.md names these, where it speaks of changed keys and of doubled consonants.
  "Philipp Hall" => "FALAFAL"
  "Sean N."      => "XAN"
  "Seanna"       => "SANA"
  "Walssh"       => "WALSX VALSX"
  "Walsh"        => "WALX VALX"
}

fn sound_alike(a: Str, b: Str) -> Bool {
  Set.of(english.keys(a).ranked).has_any(Set.of(english.keys(b).ranked))
}

// All the names in a group have to find each other.
const alike = """
  Smith Smyth Smythe Schmidt Schmitt Schmid, Meyer Meier Mayer Maier Myer, Clark Clarke,
  Thompson Thomson Tomson, Stephens Stevens, Catherine Kathryn Katharine, Knight Night Nite,
  Wright Right Rite, Cartwright Cartright, Lee Leigh Li Lea, Hughes Hewes, Reid Reed Read Reade,
  Stewart Stuart, Lewis Louis, Bauer Bower, Cohen Coen Kohn, Graham Graeme, Sean Shawn Shaun,
  McDonald MacDonald, McIntyre MacIntyre Mackintire, McGee Magee, McGuire Maguire,
  McLaughlin McLachlan, Gough Goff, Vaughan Vaughn Von, Haigh Hague Haig, Rogers Rodgers,
  Geoffrey Jeffrey, Phillips Filips, Nichols Nickels, Fisher Fischer, Schofield Scofield,
  Schwartz Schwarz Swartz, Schultz Schulz Shults, Snyder Schneider, Weiss Wise Vice,
  Young Jung, Johansen Yohansen, Jimenez Gimenez, Juarez Huarez, Castillo Castiyo,
  Vasquez Vazquez Vaskes, Kowalski Kovalsky, Jankowski Yankovsky, Romanov Romanoff,
  Horowitz Horowicz, Petrovic Petrovich, Ricci Ritchie Richie, Thibodeaux Tibodo, Noble Nobel,
  Castle Cassel, Lamb Lam, Holmes Homes, Campbell Cambell, Lindsay Linsey, Johnston Johnson,
  Shepherd Sheppard, Dixon Dickson, Cox Cocks, Fox Foxx, Matthews Mathews, Marcia Marsha, Guinn Gwynn,
  Moseley Mosley, Pfeiffer Fifer, Rhodes Roads, Khan Kahn, Whyte White Wight, Xavier Zavier,
  Müller Mueller Muller, Sørensen Sorenson, Strauß Strauss, Christie Kristy, Quinn Kwin
  """

test "spellings that sound alike share a key" {
  for group in alike.split(',') {
    names = group.words().list()
    for a in names {
      expect names.filter(b => not sound_alike(a, b)).map(b => "{a} {b}") == []
    }
  }
}

test "a name is found whether or not a consonant is doubled" {
  set_time_limit(120s)
  for letter in "bcdfghjklmnpqrstvwxz".chars {
    for start in ["Ba", "Be", "Bi", "Bo", "Bu"] {
      // This w is part of the vowel, as in Shaw, so a second one is a sound of its own.
      if letter == 'w' and start is "Ba" | "Be" | "Bo" { continue }
      for end in ["", "a", "e", "i", "o", "u", "y", "s", "on", "er"] {
        doubled = "{start}{letter}{letter}{end}"
        expect (doubled, sound_alike(doubled, "{start}{letter}{end}")) == (doubled, true)
      }
    }
  }
}

// The stored names reach every row, and so will those for any row that's added.
test "a name is found with a consonant doubled after a vowel, whichever row reads it" {
  vowels = "aeiouy"
  var missed = List<Text>()
  for name in stored_keys.names() + alike.replace(",", "").words().map(word => "{word}") {
    if not name.is_ascii() { continue }
    for at in 1..name.size {
      // English doubles just the first letter of ch, ph and th.
      rest = name[at + 1..]
      is_group =
        name[at..].starts_with("ch") or name[at..].starts_with("ph") or name[at..].starts_with("th")
      is_alone = rest.is_empty() or vowels.has(rest[0])

      // A w is part of the vowel before it, as in Shaw.
      is_consonant = not vowels.has(name[at]) and name[at] != 'w'
      if is_consonant and vowels.has(name[at - 1].lower_ascii()) and (is_alone or is_group) {
        doubled = name[..at + 1] + name[at..]
        if not sound_alike(doubled, name) { missed.push(doubled) }
      }
    }
  }

  // README.md gives this limit. Mending these would change keys that people have stored.
  expect missed == ["Maccy", "Castless"]
}

fn found_by(heard: Str) -> List<Int> {
  var index = Index.new(english)
  for at, name in ["Sapphire", "Seann", "Sappho", "Apphia", "Shepherd"] { index.file(at + 1, name) }
  index.search(heard).ranked.map(found => found.id)
}

test found_by {
  "Saphire"   => [1]
  "Safire"    => [1]
  "Sean"      => [2]
  "Shawn"     => [2]
  "Sapho"     => [3]
  "Aphia"     => [4]
  "Shepphard" => [5]
}

test "names that sound different share none" {
  names = """
    Smith Jones Taylor Brown Williams Wilson Johnson Davies Robinson Wright Thompson Evans Walker
    White Roberts Green Hall Wood Jackson Clark Patel Khan Lewis James Phillips Mason Mitchell Rose
    Rodriguez Cox Alexander Garcia Campbell Martin Miller Nguyen Lee Kim Tate Todd Nunn Ng
    """.words()
    .list()

  for a in names { expect names.filter(b => sound_alike(a, b)) == [a] }
}

test "capitals and punctuation never affect the keys" {
  spelling = each("O'NEILL-SMITH", "o’neill smith", "O. Neil-l (Smit'h)", "ONeillSmith!")
  expect english.keys(spelling) == english.keys("oneillsmith")
}

test "every short name gets keys that aren't empty, and are made of the table's sounds" {
  set_time_limit(120s)
  letters = "abcdefghijklmnopqrstuvwxyz ".char_list()
  for a in letters[..26] {
    for b in letters {
      for c in letters {
        keys = english.keys("{a}{b}{c}").ranked
        expect not keys.is_empty()
        expect keys.all(key => key != "" and key == key.upper_ascii())
      }
    }
  }
}

test "a very long name that branches all the way still gets its best keys" {
  keys = english.keys("Jachighze".repeat(1000), 2)
  expect keys.is_cut_off and keys.ranked.size == 2
  expect keys.ranked[0] == "JACAS" + "AJACAS".repeat(999)
}
