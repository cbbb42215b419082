import ./examples { date, swimmer }

test "an age goes up on the birthday itself" {
  expect age_on(date("15/6/1977"), date("14/6/2027")) == 49
  expect age_on(date("15/6/1977"), date("15/6/2027")) == 50
  expect age_on(date("31/12/1977"), date("31/12/2027")) == 50
  expect age_on(date("1/1/1978"), date("31/12/2027")) == 49
}

test "a birthday on 29 February counts from 1 March in other years" {
  expect age_on(date("29/2/1980"), date("28/2/2027")) == 46
  expect age_on(date("29/2/1980"), date("1/3/2027")) == 47
  expect age_on(date("29/2/1980"), date("29/2/2028")) == 48
}

expect age_on(date("1/1/2028"), date("31/12/2027")) == -1

test "the squad is listed by name, whatever the case" {
  swimmers = ["Zed", "de Silva", "Ann"].map(name => swimmer(name, none, 30, [0, 0, 0, 0]))
  expect Squad { age_date: date("31/12/2027"), swimmers }.by_name() == [2, 1, 0]
}
