import ./problems { BadLine }
import ./samples { pantry_of }

// Each name's key, and how its ingredient is drawn.
fn entries(contents: Str) -> List<Text> {
  pantry_of(contents).meanings.map((key, meaning) => match meaning {
    :counted(name) => "{key}={name.drawn}"
    :left_out => "-{key}"
  })
}

test "each kind of line is read, and lines add up" {
  text = "Tomato: passata\n5 spice, 7 up\n-: salt\n~: Ripe\ntomato: purée\n-: water\n~: el."
  expect entries(text).join(", ")
    == "tomato=tomato, passata=tomato, 5 spice=5 spice, 7 up=7 up, -salt, purée=tomato, -water"
  expect pantry_of(text).fillers == Set.of(["ripe", "el"])
}

test "a pantry is read like recipes" {
  expect entries("\u{feff}# ours\r\n\r\n Za’atar., ：zatar；mix (dry: 1, 2).")
    == ["za'atar=za’atar", "zatar=za’atar", "mix (dry: 1, 2)=za’atar"]
  expect entries("egg\ntomato:") fails BadLine { number: 2, problem: :no_ingredients }
  expect entries("egg (raw") fails BadLine { number: 1, problem: :open_bracket }
}

test "a name may be repeated, and its ingredient is drawn as first typed" {
  expect entries("za’atar\nza'atar: zatar, za‘atar\nZa'atar: zatar\n-: salt, salt").join(", ")
    == "za'atar=za’atar, zatar=za’atar, -salt"
}

test "a title is exactly one name" {
  title = each("", " . ", "onion, leek", "onion; leek", "onion: leek", "-, ~")
  expect entries("egg\n{title}: scallion") fails BadLine { number: 2, problem: :bad_title }
}

test "a filler is one word" {
  expect entries("~: ripe, very\u{a0}ripe") fails BadLine {
    number: 1,
    problem: :long_filler("very ripe"),
  }
}

test "a name has one meaning, whichever line comes first" {
  lines = ["onion: Scallion", "leek: scallion", "scallion: spring onion", "-: scallion"]
  for first in lines {
    for second in lines.filter(other => other != first) {
      expect entries("{first}\n{second}") fails BadLine {
        number: 2,
        problem: :clash("scallion", _),
      }
    }
  }

  expect entries(each("scallion\n-: scallion", "onion: scallion\nscallion")) fails BadLine {
    number: 2,
    problem: :clash("scallion", _),
  }
}
