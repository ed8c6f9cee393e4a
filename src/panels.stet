// Works out who is judging a round, from the names that the organizer typed.
import ./class { Class, Student, StudentId }
import ./names { Name }

pub type Attendance =
  | named(List<Name>)    // just these judges, even if they have left the class
  | all_but(List<Name>)  // everyone who hasn't left, apart from these

// The judges that one sheet of slips is for.
pub data Panel {
  judges: List<StudentId>,
  per_judge: Int,   // how many ballots each one gets
  are_named: Bool,  // If so, they may be only part of the evening's round.
}

pub fn Panel.of(class: Class, attendance: Attendance, per_judge: Int) -> Panel {
  claim succeeds or fails :unknown_student(_)
  claim if succeeds {
    every id, student in class.students { result.judges.has(id) == attends(student, attendance) }
  }

  claim if succeeds {
    result.judges.all_distinct(id => id)
      and every id in result.judges { 0 <= id < class.students.size }
  }

  claim if succeeds {
    result.per_judge == per_judge and result.are_named == (attendance is :named(_))
  }

  everyone = List.filled_by(class.students.size, id => id)
  match attendance {
    :named(typed) => {
      named = typed.map(name => class.student_named(name))
      Panel { judges: everyone.filter(id => named.has(id)), per_judge, are_named: true }
    }
    :all_but(typed) => {
      absent = typed.map(name => class.student_named(name))
      judges = everyone.filter(id => not class.students[id].has_left and not absent.has(id))
      Panel { judges, per_judge, are_named: false }
    }
  }
}

spec fn attends(student: Student, attendance: Attendance) -> Bool {
  match attendance {
    :named(judges) => is_among(judges, student.name)
    :all_but(absent) => not student.has_left and not is_among(absent, student.name)
  }
}

spec fn is_among(typed: [Name], name: Name) -> Bool {
  any spelling in typed { names.key(spelling) == names.key(name) }
}
