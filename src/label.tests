test "the labels that NOTES.md lists" {
  (kind, names) = each(
    (Kind.date, "Date,Reading date,Day"),
    (Kind.storage, "Storage,Storage level,Corrected storage"),
    (Kind.rain, "Rain,Rainfall,Precip,Precipitation"),
    (Kind.target, "Target,Target storage"),
    (Kind.lower, "Lower,Lower band"),
  )
  for name in names.split(',') {
    expect parse(name) == Label { kind, unit: "" }
    expect begins_with_rain(name) == (kind == :rain) and may_mention_rain(name) == (kind == :rain)
  }
}
