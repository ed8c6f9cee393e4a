// All that's remembered about a class from week to week.
import json { Json }
import ./names { Name }

// A student's position in `Class.students`.
pub type StudentId = Int

// The number that's pinned to a painting. The first is 1, and none is used twice.
pub type PaintingNumber = Int

pub data Student { name: Name }
pub data Painting { painter: StudentId, title: Name }

pub type Class {
  pub readonly students: List<Student> = [],
  pub readonly paintings: List<Painting> = [],
}
  claim every painting in @paintings { 0 <= painting.painter < @students.size }

pub Class is Json { is_saved = true }

pub type Refusal = unknown_student(Text)

pub Refusal is Shown {
  fn text(self) -> Text {
    match self {
      :unknown_student(name) => "{name} hasn't joined the class"
    }
  }
}

pub fn Class.new() -> Class { Class {} }

fn Class.find_student(self, name: Str) -> StudentId? {
  @students.find_where(student => names.is_same(student.name, name))
}

pub fn Class.student_named(self, name: Str) -> StudentId {
  @find_student(name) else fail Refusal.unknown_student(name)
}

// Returns false if the student was in the class already.
pub fn Class.join(edit self, name: Name) -> Bool {
  if @find_student(name) is not none { return false }
  @students.push(Student { name })
  true
}

// Returns the painting's number, and whether it's new. Entering it again changes nothing.
pub fn Class.enter(edit self, student: Str, title: Name) -> (PaintingNumber, Bool) {
  painter = @student_named(student)
  earlier = @paintings.find_where(painting => {
    painting.painter == painter and names.is_same(painting.title, title)
  })

  if earlier is some(index) { return (index + 1, false) }
  @paintings.push(Painting { painter, title })
  (@paintings.size, true)
}
