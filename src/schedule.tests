const early = Scope { first: 10, last: 19, min_age: 20, max_age: 59 }

test "a rule is in force from its first month and age to its last" {
  var schedule = empty<Int>()
  expect schedule.add(early, 1)
  expect schedule.add(Scope { ..early, first: 20, last: 29 }, 2)
  expect schedule.add(Scope { ..early, min_age: 60, max_age: 64 }, 3)

  expect schedule.in_force(each(10, 19), each(20, 59)) == 1
  expect schedule.in_force(20, 20) == 2
  expect schedule.in_force(19, 60) == 3
  expect schedule.in_force(9, 20) is none
  expect schedule.in_force(10, 19) is none
  expect schedule.in_force(20, 60) is none
}

test "a rule is refused just when it shares a month and an age with another" {
  first = each(9, 10, 19, 20)
  min_age = each(19, 20, 59, 60)
  var schedule = empty<Int>()
  expect schedule.add(early, 1)

  is_shared = first is 10 | 19 and min_age is 20 | 59
  expect schedule.add(Scope { first, last: first, min_age, max_age: min_age }, 2) == not is_shared
  expect schedule.rules.size == if is_shared { 1 } else { 2 }
}
