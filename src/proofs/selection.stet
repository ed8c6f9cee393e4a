// The counting and comparing behind the selection's proofs.
part of selection

// However the places are filled, if they're shared fairly, they go to these paintings.
proof fn sure_paintings_hang(class: Class, entered: [PaintingNumber], hanging: [PaintingNumber]) {
  require every number in entered { class.paintings.get(number - 1)?.is_withdrawn == false }
  require hanging.size == min(20, entered.size), is_rising(hanging)
  require every number in hanging { entered.has(number) }
  require is_shared_fairly(class.paintings, entered, hanging)
  claim every number in entered {
    if entered.size <= 20 or (is_only_entry(class, number) and entrants(class).size <= 20) {
      hanging.has(number)
    }
  }

  pigeonhole(hanging, number => number, entered)
  if entered.size > 20 and entrants(class).size <= 20 {
    // If nobody has two places, the twenty go to twenty entrants, which is all of them.
    prove every number in entered { has_entry(class, class.paintings[number - 1].painter) }
    painters = hanging.map(number => class.paintings[number - 1].painter)
    if painters.all_distinct(id => id) { pigeonhole(painters, id => id, entrants(class)) }

    prove every number in entered {
      entrants(class).has(class.paintings[number - 1].painter)
        and any hung in hanging { same_painter(class.paintings, hung, number) }
    }
  }
}

proof fn same_size(found: Set<StudentId>, listed: [StudentId]) {
  require listed.all_distinct(id => id), every id: Int { found.has(id) == listed.has(id) }
  claim found.size == listed.size

  pigeonhole(found.keys(), id => id, listed)
  pigeonhole(listed, id => id, found.keys())
}

// Whatever the marks are, the same paintings lead, and the same ones are awaited.
pub proof fn same_standing(a: Class, b: Class) {
  require differ_only_in_marks(a, b)
  claim a.entered() == b.entered() and a.votes() == b.votes()
  claim current_leaders(a) == current_leaders(b)
  claim if awaited(a, current_leaders(a)) returns in_a
      and awaited(b, current_leaders(b)) returns in_b {
    every number: Int { in_a.has(number) == in_b.has(number) }
  }

  same_votes(a, b)
  same_awaited(a, b, current_leaders(a))
}

proof fn same_votes(a: Class, b: Class) {
  require differ_only_in_marks(a, b)
  claim a.entered() == b.entered() and a.votes() == b.votes()
}

proof fn same_awaited(a: Class, b: Class, hanging: [PaintingNumber]) {
  require differ_only_in_marks(a, b), a.entered() == b.entered(), a.votes() == b.votes()
  claim if awaited(a, hanging) returns in_a and awaited(b, hanging) returns in_b {
    every number: Int { in_a.has(number) == in_b.has(number) }
  }

  prove every id: Int { has_entry(a, id) == has_entry(b, id) }
  prove entrants(a) == entrants(b)
  prove every number: Int { is_only_entry(a, number) == is_only_entry(b, number) }
  prove every ahead: Set<PaintingNumber> {
    every number: Int {
      leaves_no_place(a, ahead, number) == leaves_no_place(b, ahead, number)
    }
  } by {
    same_crowding(a, b, ahead)
  }
}

proof fn same_crowding(a: Class, b: Class, ahead: Set<PaintingNumber>) {
  require differ_only_in_marks(a, b), entrants(a) == entrants(b)
  claim every number: Int {
    leaves_no_place(a, ahead, number) == leaves_no_place(b, ahead, number)
  }

  // Each list has the other's painters, so they're the same size.
  pigeonhole(painters_among(a, ahead), id => id, painters_among(b, ahead))
  pigeonhole(painters_among(b, ahead), id => id, painters_among(a, ahead))
}
