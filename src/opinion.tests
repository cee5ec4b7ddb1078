fn Opinion.after_many(self, seconds: Int, deed: Deed, joules_to_me: Size = 0) -> Opinion {
  var opinion = self
  for _ in 0..seconds { opinion = opinion.after(deed, joules_to_me) }
  opinion
}

test "a passenger is found out sooner in a small group" {
  (among, seconds) = each((2, 30), (10, 150))
  expect Opinion {}.after_many(seconds - 1, :sat_in(among)).verdict() is :neutral
  expect Opinion {}.after_many(seconds, :sat_in(among)).verdict() is :passenger
}

test "a long turn makes amends for any amount of sitting in" {
  worst = Opinion {}.after_many(10_000, :sat_in(2))
  expect worst.after_many(16, :pulled).verdict() is :neutral
  expect worst.after_many(25, :pulled, 100).verdict() is :friend
}

test "a friend has to have sheltered the judge, and to do a share" {
  expect Opinion {}.after_many(100, :pulled).verdict() is :neutral
  expect Opinion {}.after_many(15, :pulled, 100).verdict() is :friend
  expect Opinion {}.after_many(200, :sat_in(10), 100).verdict() is :passenger
}

test "a second of a lead-out takes up to a second of credit, and adds no debt" {
  (before, after) = each((22_000, 21_000), (1_000, 0), (400, 0), (0, 0), (-3_000, -3_000))
  expect Opinion { turn_credit: before }.after(:led_out, 0).turn_credit == after
}

test "a refund is exact, up to the limit on credit" {
  (before, taken, added) =
    each((0, 9_400, 9_400), (29_000, 4_000, 1_000), (30_000, 1, 0), (-13_000, 45_000, 43_000))
  var opinion = Opinion { turn_credit: before, sheltered_me: 7 }
  expect opinion.refund(taken) == added
  expect opinion == Opinion { turn_credit: before + added, sheltered_me: 7 }
}
