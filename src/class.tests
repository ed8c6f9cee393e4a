import json

const bea = 1
const cy = 2

// Ann painted No. 1 and No. 2, and Bea painted No. 3. Cy only judges.
fn small_class() -> Class {
  var class = Class.new()
  for name in ["Ann", "Bea", "Cy"] { _ = class.join(name) }
  _ = class.enter("Ann", "Heron")
  _ = class.enter("Ann", "Reeds")
  _ = class.enter("Bea", "Pears")
  class
}

test "a pair has one ballot for each judge, whichever way round it's asked" {
  var class = small_class()
  expect class.issue(Question.of(cy, 1, 2)) == 1
  expect class.issue(Question.of(bea, 1, 2)) == 2
  expect class.issue(Question.of(cy, 2, 1)) == 1
}

test "a ballot counts once, however often it comes back" {
  var class = small_class()
  ballot = class.issue(Question.of(cy, 1, 3))
  expect class.votes().is_empty()
  expect class.record(ballot, 3)
  expect not class.record(ballot, 3)
  expect class.record(ballot, 1) fails :answered_otherwise(1)
  expect class.votes() == [Vote { winner: 3, loser: 1 }]

  class.erase(ballot)
  expect class.record(ballot, 1)
  expect class.votes() == [Vote { winner: 1, loser: 3 }]
}

test "a withdrawn painting's votes don't count, even if they come back late" {
  var class = small_class()
  _ = class.record(class.issue(Question.of(cy, 1, 2)), 2)
  _ = class.record(class.issue(Question.of(cy, 1, 3)), 1)
  late = class.issue(Question.of(cy, 2, 3))
  class.withdraw(3)
  expect class.record(late, 3)
  expect class.votes() == [Vote { winner: 2, loser: 1 }]
}

test "a restored painting's votes count again, except against one that's still withdrawn" {
  var class = small_class()
  _ = class.record(class.issue(Question.of(cy, 1, 3)), 1)
  late = class.issue(Question.of(cy, 2, 3))
  for number in [1, 3] { class.withdraw(number) }
  _ = class.record(late, 3)

  class.restore(3)
  expect class.votes() == [Vote { winner: 3, loser: 2 }]
  class.restore(1)
  expect class.votes() == [Vote { winner: 1, loser: 3 }, Vote { winner: 3, loser: 2 }]
}

test "a mistyped choice is refused" {
  var class = small_class()
  ballot = class.issue(Question.of(cy, 1, 3))
  expect class.record(ballot, 2) fails :not_on_ballot(1, 2)
  expect class.record(each(Int.min_value(), 0, 2), 1) fails :unknown_ballot(_)
  expect class.erase(each(0, 2)) fails :unknown_ballot(_)
}

test "a file from the first release is written back with nothing away or void" {
  var class = small_class()
  _ = class.record(class.issue(Question.of(bea, 1, 2)), 2)
  _ = class.issue(Question.of(cy, 1, 3))
  class.leave("Cy")
  class.withdraw(3)
  saved = `{"students":[{"name":"Ann","has_left":false},{"name":"Bea","has_left":false},`
    + `{"name":"Cy","has_left":true}],`
    + `"paintings":[{"painter":0,"title":"Heron","is_withdrawn":false},`
    + `{"painter":0,"title":"Reeds","is_withdrawn":false},`
    + `{"painter":1,"title":"Pears","is_withdrawn":true}],`
    + `"ballots":[{"question":{"low":1,"high":2,"judge":1},"choice":2},`
    + `{"question":{"low":1,"high":3,"judge":2}}]}`

  expect json.decode_saved<Class>(saved) == class
  expect json.encode(class)
    == saved
      .replace(`"is_withdrawn":false`, `"is_withdrawn":false,"is_away":false`)
      .replace(`"is_withdrawn":true`, `"is_withdrawn":true,"is_away":false`)
      .replace(`"choice":2`, `"choice":2,"is_void":false`)
      .replace(`"judge":2}`, `"judge":2},"is_void":false`)
}

test "a file that was edited to break a rule isn't read" {
  var class = small_class()
  _ = class.record(class.issue(Question.of(cy, 1, 2)), 1)
  _ = class.issue(Question.of(bea, 1, 2))
  saved = json.encode(class)
  expect json.decode_saved<Class>(saved) == class

  (before, after) = each(
    (`"judge":1`, `"judge":0`),                                    // Ann judges her own paintings.
    (`"judge":1`, `"judge":2`),                                    // Cy has the same pair twice.
    (`"low":1,"high":2,"judge":1`, `"low":2,"high":1,"judge":2`),  // So he does here.
    (`"judge":1`, `"judge":3`),
    (`"high":2`, `"high":4`),
    (`"choice":1`, `"choice":3`),
  )

  expect json.try_decode<Class>(saved.replace(before, after)) is none
}

// Ballot 1 asks Bea about No. 2, which is hers.
const with_void_ballot = `{"students":[{"name":"Ann"},{"name":"Bea"}],`
  + `"paintings":[{"painter":0,"title":"Heron"},{"painter":1,"title":"Fog"}],`
  + `"ballots":[{"question":{"low":1,"high":2,"judge":1},"is_void":true}]}`

test "a void ballot takes no choice, even after it's erased" {
  var class = json.decode_saved<Class>(with_void_ballot)
  if each(false, true) { class.erase(1) }
  expect class.record(1, each(1, 2)) fails :void_ballot(1)
}

test "in a file, just the ballots on their judges' own paintings are void, and they're blank" {
  (before, after) = each(
    (`,"is_void":true`, ""),
    (`"is_void":true`, `"is_void":true,"choice":1`),
    (`"painter":1`, `"painter":0`),
  )

  expect json.try_decode<Class>(with_void_ballot.replace(before, after)) is none
}
