// What each command does to a class, and the text that it prints. Nothing here uses a port.
import ./class { Class, PaintingNumber }
import ./names { Name }
import ./selection

pub fn join(edit class: Class, students: [Name]) -> Text {
  var report = ""
  for name in students {
    is_new = class.join(name)
    report.add(if is_new { "{name} joined.\n" } else { "{name} is in the class already.\n" })
  }

  report
}

pub fn leave(edit class: Class, student: Str) -> Text {
  class.leave(student)
  "{student} gets no more ballots.\n"
}

pub fn enter(edit class: Class, student: Str, titles: [Name]) -> Text {
  var report = ""
  for title in titles {
    (number, is_new) = class.enter(student, title)
    report.add("{title} {if is_new { "is" } else { "was already entered as" }} No. {number}.\n")
  }

  report
}

pub fn withdraw(edit class: Class, number: PaintingNumber) -> Text {
  class.withdraw(number)
  "Withdrew {caption(class, number)}"
}

pub fn list(class: Class) -> Text { captions(class, class.entered()) }

pub fn select(class: Class) -> Text {
  hanging = selection.select(class)
  heading = "The exhibition: {hanging.size.with_noun("painting")}, in the order they were entered"
  "{heading}\n\n{captions(class, hanging)}"
}

fn captions(class: Class, numbers: [PaintingNumber]) -> Text {
  numbers.map(number => caption(class, number)).join("")
}

fn caption(class: Class, number: PaintingNumber) -> Text {
  painting = class.paintings[number - 1]
  "No. {number}: {painting.title}, by {class.students[painting.painter].name}\n"
}
