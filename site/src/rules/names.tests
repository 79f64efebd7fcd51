import random
import ./pantry { Cupboard, Snack }
import ./roles { Role }
import ./setup { Setup }

const gaps: List<Text> = [" ", "  ", "\t", "\u{a0}", "\u{2003}", " \u{200b} ", " \u{200d} "]

const unseen = "\u{ad}\u{200b}\u{200d}\u{2060}\u{3164}\u{fe0f}"
const turning = "\u{61c}\u{200f}\u{202b}\u{202e}\u{2067}\u{2068}"

test "no spacing or unseen character makes a name, or makes it a different one" {
  var extras: List<Text> = [""]
  for char in "{unseen}{turning}".chars { extras.push("{char}") }
  (gap, extra) = (gaps[each(0..gaps.size)], extras[each(0..extras.size)])
  odd = each("{extra}{gap}Jo Bo", "J{extra}o{gap}Bo", "Jo{gap}{extra} Bo", "Jo Bo{gap}{extra}")
  (first, second) = each((odd, Text("Jo Bo")), (Text("Jo Bo"), odd))
  var choices = Setup {}
  expect choices.add_player("{extra}{gap}{extra}") fails NameProblem.blank
  choices.add_player(first)
  expect choices.add_player(second) fails NameProblem.taken
  for mark in turning.chars { expect not choices.names[0].contains("{mark}") }
}

test "a name that needs its joiners and accents is kept as it was typed" {
  names: List<Text> = [
    "Zoe",
    "Zoë",
    "Jo Bo",
    "JoBo",
    "👩\u{200d}🚀",
    "❤\u{fe0f}",
    "علی\u{200c}رضا",
    "שרה",
  ]
  var choices = Setup {}
  for name in names { choices.add_player(name) }
  expect choices.names == names
}

test "no case, spacing or unseen character gets Nobody, You or I to the table" (seed: u32) {
  var rng = random.new(seed), fillers: List<Text> = gaps, typed = ""
  for char in "{unseen}{turning}".chars { fillers.push("{char}") }
  for letter in each("nobody", "you", "i").chars {
    while rng.chance(0.4) { typed.add(fillers[rng.below(fillers.size)]) }
    typed.add(if rng.chance(0.5) { "{letter}".upper_ascii() } else { "{letter}" })
  }

  while rng.chance(0.4) { typed.add(fillers[rng.below(fillers.size)]) }
  var choices = Setup {}
  expect choices.add_player(typed) fails NameProblem.reserved
  expect choices.names.is_empty()
}

test "colors, snacks, roles and names that only contain those words are allowed" {
  names = Cupboard.all.map(it => Text(it.label))
    + Snack.all.map(it => Text(it.name))
    + Role.all.map(it => Text(it.title))
    + ["Yo", "Lou You", "Youssef", "Nobody Jr", "Yoü", "Ivy", "Di", "Henry I"]
  for name in names {
    var choices = Setup {}
    choices.add_player(name)
    expect choices.names == [name]
  }
}
