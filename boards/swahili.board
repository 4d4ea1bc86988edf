# A Swahili board. A verb is built in order: who, then when, then the stem.
#   ni + na + taka = ninataka (I want)      si + taka + (a to i) = sitaki (I don't want)

scan 1s
delay 300ms
rounds 2

page mwanzo {
  group "Nafsi" {  # who
    button "ni" prefix open wakati
    button "u"  prefix open wakati
    button "a"  prefix open wakati
    button "tu" prefix open wakati
    button "si" prefix open vitenzi
    button "ha" prefix open vitenzi
  }
  button "Vitu" open vitu
  group "Haraka" {  # quick words
    button "ndiyo"
    button "hapana"
    button "nisaidie"
    button "tafadhali"
    button "asante sana"
  }
  group "Mwisho" {  # endings
    button "-i"  ending "a" to "i"
    button "-e"  ending "a" to "e"
    button "-ia" ending "a" to "ia"
    button "-wa" ending "a" to "wa"
    button "-ni" suffix "ni"
    button "?"   suffix
  }
  button "Tendua" undo
  button "Herufi" go herufi
}

page wakati {  # when
  button "na" prefix open vitenzi
  button "ta" prefix open vitenzi
  button "li" prefix open vitenzi
  button "me" prefix open vitenzi
  button "Tendua" undo
}

page vitenzi {  # verbs
  group "Hisia" { button "taka" button "penda" button "hitaji" button "choka" button "umwa" }
  group "Matendo" { button "kwenda" button "kula" button "lala" button "soma" button "pika" }
  group "Yambwa" {  # the object goes before the stem, so the page stays
    button "ku" prefix stay
    button "m"  prefix stay
    button "ni" prefix stay
  }
  button "Tendua" undo
}

page vitu {  # things, people and places
  group "Chakula" { button "maji" button "chai" button "ugali" button "uji" }
  group "Watu" { button "mama" button "baba" button "rafiki" button "daktari" }
  group "Mahali" { button "nyumba" button "shule" button "soko" button "choo" }
  button "Tendua" undo
}

page herufi {  # letters
  group "a e i o u" {
    button "a" prefix  button "e" prefix  button "i" prefix  button "o" prefix  button "u" prefix
  }
  group "n k m w l" {
    button "n" prefix  button "k" prefix  button "m" prefix  button "w" prefix  button "l" prefix
  }
  group "t h s y z" {
    button "t" prefix  button "h" prefix  button "s" prefix  button "y" prefix  button "z" prefix
  }
  group "b r d g p" {
    button "b" prefix  button "r" prefix  button "d" prefix  button "g" prefix  button "p" prefix
  }
  group "j f c v '" {
    button "j" prefix  button "f" prefix  button "c" prefix  button "v" prefix  button "'" prefix
  }
  button "Nafasi" space
  button "Rudi" space go mwanzo
  button "Tendua" undo
}
