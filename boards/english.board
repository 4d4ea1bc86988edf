# An English board. A word is chosen first, and then given its ending.

scan 1.2s
delay 400ms

page home {
  group "Who" { button "I" button "you" button "we" button "the" button "my" }
  button "Doing" open verbs
  button "Things" open things
  group "Endings" {
    # The first ending that fits is used, and "" fits any word.
    button "-s"   ending "go" to "goes" or "ay" to "ays" or "y" to "ies" or "" to "s"
    button "-ing" ending "e" to "ing" or "" to "ing"
    button "-ed"  ending "make" to "made" or "go" to "went" or "feel" to "felt"
                      or "e" to "ed" or "" to "ed"
    button "."    suffix
    button "?"    suffix
  }
  group "Quick" { button "yes" button "no" button "please" button "thank you" }
  button "Undo" undo
  button "Spell" go letters
}

page verbs {
  group "Feel" { button "want" button "need" button "like" button "feel" }
  group "Do" { button "go" button "make" button "help" button "play" }
  group "Small" {  # A verb usually follows these, so the page stays.
    button "am"  word stay
    button "are" word stay
    button "not" word stay
    button "to"  word stay
  }
  button "Back" close
  button "Undo" undo
}

page things {
  group "Food" { button "water" button "tea" button "banana" button "porridge" }
  group "People" { button "mother" button "friend" button "baby" button "doctor" }
  group "Feelings" { button "happy" button "well" button "tired" button "un-" prefix "un" stay }
  button "Undo" undo
}

page letters {
  group "e t a o i" {
    button "e" prefix  button "t" prefix  button "a" prefix  button "o" prefix  button "i" prefix
  }
  group "n s h r d" {
    button "n" prefix  button "s" prefix  button "h" prefix  button "r" prefix  button "d" prefix
  }
  group "l c u m w" {
    button "l" prefix  button "c" prefix  button "u" prefix  button "m" prefix  button "w" prefix
  }
  group "f g y p b" {
    button "f" prefix  button "g" prefix  button "y" prefix  button "p" prefix  button "b" prefix
  }
  group "v k j x q z" {
    button "v" prefix  button "k" prefix  button "j" prefix
    button "x" prefix  button "q" prefix  button "z" prefix
  }
  button "Space" space
  button "Done" space go home
  button "Undo" undo
}
