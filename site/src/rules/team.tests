expect Team("FRIEND").word() == "FRIEND"
expect Team("FRIEND").carrier().shirt() == "F"
expect Team("GEESE").row.map(child => child.number) == [1, 1, 2, 1, 3]
expect not Team { ..Team("EARTH"), ball: 3 }.has_scored()
expect Team { ..Team("EARTH"), ball: 4 }.has_scored()
