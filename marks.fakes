// Gives the tests of marks and of rosters a plain way to compare marks.

pub fn passes_for(marks: Marks, wanted: Marks) -> Bool {
  List.filled_by(column_count, at => at).all(at => wanted[at] == 0 or wanted[at] == marks[at])
}
