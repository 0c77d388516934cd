// Why no chance is lost with the rows that are left out.
part of summary

proof fn nobody_ends_where_they_did_not_apply(sheet: Worksheet, picks: [Bool], at: Int) {
  claim picks.get(at) == true or meaning.ends_at(sheet, picks, at) == 0
}
