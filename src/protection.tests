import ./samples { about, life_plus_70, on, painting }

test "protection runs to the end of its last year" {
  work = painting(["1956-01-02"])
  expect work.is_protected(life_plus_70, on("2026-12-31"))
  expect not work.is_protected(life_plus_70, on("2027-01-01"))
  expect work.free_from(life_plus_70) == on("2027-01-01")
}

test "an uncertain death is read as late as it could be" {
  expect painting(["195X"]).free_from(life_plus_70) == on("2030-01-01")
  expect painting(["..1650"]).free_from(life_plus_70) == on("1721-01-01")
  expect painting([each("1850..", "unknown", "9990")]).free_from(life_plus_70) is none
}

test "a joint work is counted from its last author's death" {
  expect painting(["1900", "1960", "1930"]).free_from(life_plus_70) == on("2031-01-01")
  expect painting(["1900", "unknown"]).is_protected(life_plus_70, on("9999-12-31"))
}

test "a work that no period covers stays protected" {
  design = Work { ..painting(["1500"]), kind: :design }
  anonymous = Work { ..painting([]), created: about("1500") }
  expect each(design, anonymous).is_protected(life_plus_70, on("9999-12-31"))
  expect painting(["1500"]).free_from([]) is none
}

test "when several periods cover a work, the one that ends last counts" {
  periods = [
    Period { kind: :artwork, years: 120, after: :creation, anonymous: true },
    Period { kind: :artwork, years: 95, after: :publication, anonymous: true },
  ]
  work = Work { ..painting([]), created: about("1900"), published: about("1901") }
  expect work.free_from(periods) == on("2021-01-01")
  expect Work { ..work, published: about("1950") }.free_from(periods) == on("2046-01-01")
  expect Work { ..work, published: dates.unknown }.free_from(periods) is none
}
