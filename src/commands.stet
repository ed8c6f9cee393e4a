// What each command does to a class, and the text that it prints. Nothing here uses a port.
import ./class { Class }
import ./names { Name }

pub fn join(edit class: Class, students: [Name]) -> Text {
  var report = ""
  for name in students {
    is_new = class.join(name)
    report.add(if is_new { "{name} joined.\n" } else { "{name} is in the class already.\n" })
  }

  report
}

pub fn enter(edit class: Class, student: Str, titles: [Name]) -> Text {
  var report = ""
  for title in titles {
    (number, is_new) = class.enter(student, title)
    report.add("{title} {if is_new { "is" } else { "was already entered as" }} No. {number}.\n")
  }

  report
}

pub fn list(class: Class) -> Text {
  var report = ""
  for index, painting in class.paintings {
    report.add("No. {index + 1}: {painting.title}, by {class.students[painting.painter].name}\n")
  }

  report
}
