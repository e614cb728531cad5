import ./fixtures { small_farm }
import ./sample

fn new_crop(answers: List<Text>) -> Crop { crop_from(answers, small_farm().rules, none) }

test "only a name is needed" {
  expect new_crop(["flax", "", "", "", "", "", "", ""])
    == Crop { name: "flax", key: 'F', family: "flax" }
}

test "a family is the same however it's capitalized" {
  expect new_crop(["Radish", "r", "BRASSICA", "2", "80.5", "$90", "51 - 2", "99"]) == Crop {
    name: "Radish",
    key: 'R',
    family: "brassica",
    wait: 2,
    need: 80.5,
    margin: 90,
    harvest: Harvest { first: 51, last: 2 },
    max_run: 99,
  }
}

test "a bad answer is refused at its own question" {
  (question, answer) = each(
    (0, ""),
    (0, "WHEAT"),
    (0, "a\u{202e}b"),
    (1, "W"),
    (1, "?"),
    (1, "AB"),
    (3, "-1"),
    (3, "100"),
    (3, "1.5"),
    (4, "12,5"),
    (4, "-1"),
    (4, "1.234"),
    (4, "1000001"),
    (5, "lots"),
    (5, "100001"),
    (6, "0"),
    (6, "30-53"),
    (6, "30-"),
    (7, "0"),
    (7, "100"),
    (7, "1.5"),
  )

  var answers: List<Text> = ["Flax", "", "", "", "", "", "", ""]
  answers[question] = answer
  expect new_crop(answers) fails mistake and mistake.question == question
}

test "saving a crop's form untouched changes nothing" {
  rules = sample.sample_farm(2027).rules
  for id, crop in rules.crops {
    expect crop_from(questions(rules, id).map(question => question.answer), rules, id) == crop
  }
}
