// The counting that the selection's own proofs use.
part of selection

// However the places are filled, if they're shared fairly, they go to these paintings.
proof fn sure_paintings_hang(class: Class, entered: [PaintingNumber], hanging: [PaintingNumber]) {
  require every number in entered { class.paintings.get(number - 1)?.is_withdrawn == false }
  require hanging.size == min(20, entered.size), is_rising(hanging)
  require every number in hanging { entered.has(number) }
  require is_shared_fairly(class.paintings, entered, hanging)
  claim every number in entered {
    if entered.size <= 20 or (is_only_entry(class, number) and entrants(class).size <= 20) {
      hanging.has(number)
    }
  }

  pigeonhole(hanging, number => number, entered)
  if entered.size > 20 and entrants(class).size <= 20 {
    // If nobody has two places, the twenty go to twenty entrants, which is all of them.
    prove every number in entered { has_entry(class, class.paintings[number - 1].painter) }
    painters = hanging.map(number => class.paintings[number - 1].painter)
    if painters.all_distinct(id => id) { pigeonhole(painters, id => id, entrants(class)) }

    prove every number in entered {
      entrants(class).has(class.paintings[number - 1].painter)
        and any hung in hanging { same_painter(class.paintings, hung, number) }
    }
  }
}

proof fn same_size(found: Set<StudentId>, listed: [StudentId]) {
  require listed.all_distinct(id => id), every id: Int { found.has(id) == listed.has(id) }
  claim found.size == listed.size

  pigeonhole(found.keys(), id => id, listed)
  pigeonhole(listed, id => id, found.keys())
}
