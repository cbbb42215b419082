import ./examples { club_meet, swimmer }

test "nobody can be listed twice" {
  var club = club_meet()
  twin = swimmer("ANN", none, 31, [0, 0, 0, 30])
  expect club.add_swimmer(twin) fails NameTaken { .. }
  expect club.replace_swimmer(1, twin) fails NameTaken { .. }
  expect club == club_meet()
  expect Meet.from_json(club.to_json().replace("Bob", " ann")) fails NameTaken { .. }

  club.replace_swimmer(0, twin)
  expect club.squad.swimmers[0] == twin
}

test "a meet reads back as it was saved" {
  expect Meet.from_json(club_meet().to_json()) == club_meet()
}
