import ./helpers { january, sales }

// Each row's line, and its note, or else why it has none.
fn summary(file: Str) -> List<Text> {
  read(file).map(row => match row.verdict {
    :passed(sale) => "{row.line}: {sale.landing.note}"
    :skipped => "{row.line} repeats"
    :refused(reason) => "{row.line}: {reason}"
  })
}

test "a file is read with or without a byte order mark, whatever ends its lines" {
  rows = sales([
    "A1,2027-01-04,pd-340,COD,400",
    "A1,2027-01-04,PD 340,Hake,50",
    ",,,,",
    "a1 ,2027-01-04,PD340,Cod,400",
    "",
    `"B7, part 2",2027-01-05,PD 12,Cod,100`,
  ])
  lines = each(rows[..], rows.trim()).replace("\n", each("\n", "\r\n", "\r"))
  file = "{each("", "\u{feff}")}{lines}"
  expect summary(file) == ["2: A1", "3: A1", "5 repeats", "7: B7, part 2"]

  landing = Landing { note: "A1", date: january(4), kilograms: 400 }
  expect read(file)[0].verdict is :passed(sale)
    and (sale.landing, sale.registration, sale.species) == (landing, "pd-340", "COD")
}

test "headings can have other capitals, quotes and blank cells, but no other words or order" {
  expect summary("\u{feff}\"NOTE\", date ,Registration,Species,Kilograms,,\nA1,2027-01-04,P,C,1,,")
    == ["2: A1"]
  expect summary(",,\n\n{sales([])}").is_empty()

  wrong = each(
    "",
    "A1,2027-01-04,PD 340,Cod,400",
    "Note,Date,Boat,Species,Kilograms",
    "Date,Note,Registration,Species,Kilograms",
    "Note,Date,Registration,Species",
    "Note,Date,Registration,Species,Kilograms,Price",
    "Note;Date;Registration;Species;Kilograms",
    "\"Note,Date,Registration,Species,Kilograms",
  )
  expect read(wrong) fails e
    and e.message
      == "The file has to begin with these headings: Note,Date,Registration,Species,Kilograms"
}

test "a file in another encoding is refused" {
  expect read(concat([sales([]), [0xe9], ",2027-01-04,PD 340,Cod,400"])) fails e
    and e.message.contains("CSV UTF-8")
}

test "each value that doesn't fit has its reason" {
  (row, word) = each(
    (",2027-01-04,PD 1,Cod,10", "1 to 40"),
    ("12345678901234567890123456789012345678901,2027-01-04,PD 1,Cod,10", "1 to 40"),
    ("A1,2027-02-30,PD 1,Cod,10", "date"),
    ("A1,01/13/2027,PD 1,Cod,10", "date"),
    ("A1,2027-01-04, ,Cod,10", "registration"),
    ("A1,2027-01-04,PD 1,,10", "species"),
    ("A1,2027-01-04,PD 1,Cod", "has 4"),
    ("A1,2027-01-04,PD 1,Cod,1,200", "has 6"),
  )
  expect read(sales([row]))[0].verdict is :refused(reason) and reason.contains(word)
}

test "any date is read in either form, and is the same in both" (date: time.Date) {
  day_first = "{date.day.zero_pad(2)}/{date.month.zero_pad(2)}/{date.year.zero_pad(4)}"
  (first, second): (Text, Text) = each((day_first, "{date}"), ("{date}", day_first))
  rows = read(sales(["A1,{first},PD 1,Cod,10", "A1,{second},PD 1,Cod,10"]))
  expect rows[0].verdict is :passed(sale) and sale.landing.date == date
  expect rows[1].verdict is :skipped
}

test "a date with slashes is a real one, with two digits, two digits and four" {
  wrong = each(
    "29/02/2027",
    "00/01/2027",
    "04/00/2027",
    "4/01/2027",
    "04/1/2027",
    "004/01/2027",
    "04/01/27",
    "04/01/02027",
    "+4/01/2027",
    "04/01/+027",
    "04/ 1/2027",
    "2027/01/04",
    "04-01-2027",
    "04/01",
    "04/01/2027/",
    "04/01/2027 09:00",
    "//",
    "/04/2027-01",
    "04T09:00:00Z/01/2027",
  )
  expect summary(sales(["A1,{wrong},PD 1,Cod,10"])) == ["2: {date_rule}"]
}

test "a weight is whole kilograms, from 1 to 10,000,000" {
  for weight in ["1", " 10000000 "] {
    expect summary(sales(["A1,2027-01-04,PD 1,Cod,{weight}"])) == ["2: A1"]
  }

  wrong = each("", "0", "-5", "12.5", `"1,200"`, "1e3", "10000001", "99999999999999999999999")
  expect summary(sales(["A1,2027-01-04,PD 1,Cod,{wrong}"]))
    == ["2: The weight has to be whole kilograms, from 1 to 10000000."]
}

test "a row is a repeat only if all five of its values match" {
  rows = read(sales([
    "A1,2027-01-04,PD 1,Sea bass,10",
    "A2,2027-01-04,PD 1,Sea bass,10",
    "A1,2027-01-05,PD 1,Sea bass,10",
    "A1,2027-01-04,PD 2,Sea bass,10",
    "A1,2027-01-04,PD 1,Seabass,10",
    "A1,2027-01-04,PD 1,Sea bass,11",
    " a1, 2027-01-04,p.d.1,SEA  BASS,010",
  ]))
  expect rows.filter(row => row.verdict is :skipped).map(row => row.line) == [8]
}

test "a row that can't be read is a repeat too, unless it's damaged" {
  (first, second, is_repeat) = each(
    ("A1,2027-01-04,PD 1,Cod,0", "a1,04/01/2027,pd1,COD,00", true),
    ("A1,2027-01-04,PD 1,Cod,0", "A1,2027-01-04,PD 1,Cod,10000001", false),
    ("A1,2027-01-04,PD 1,Cod,ten", "A1,2027-01-04,PD 1,Cod,ten", true),
    ("A1,2027-01-04,PD 1,Cod,ten", "A1,2027-01-04,PD 1,Cod,TEN", false),
    ("A1,2027-01-04,PD 1,Cod", "A1, 2027-01-04,PD 1,Cod", true),
    ("A1,2027-01-04,PD 1,Cod", "a1,2027-01-04,PD 1,Cod", false),
    ("A\"1,2027-01-04,PD 1,Cod,10", "A\"1,2027-01-04,PD 1,Cod,10", false),
  )
  rows = read(sales([first, second]))
  expect rows[0].verdict is :refused(_) and (rows[1].verdict is :skipped) == is_repeat
}

test "a missing note isn't a repeat of note 0" {
  expect summary(sales(["0,2027-01-04,PD 1,Cod,10", ",2027-01-04,PD 1,Cod,10"]))
    == ["2: 0", "3: {note_rule}"]
}

test "a damaged row costs only its own line, and a line break in a cell is counted" {
  expect summary(sales([
    "\"A\n1\",2027-01-04,PD 1,Cod,10",
    "A\"2,2027-01-04,PD 1,Cod,10",
    "\"A3,2027-01-04,PD 1,Cod,10",
    "A4,2027-01-04,PD 1,Cod,10",
  ])).map(it => it.first_bytes(25))
    == ["2: A\n1", "4: This row can't be read", "5: This row can't be read", "6: A4"]
}

test "a file has up to 5,000 rows, not counting blank ones" {
  rows = List.filled_by(5_001, i => "N{i},2027-01-04,PD 1,Cod,10\n,,,,")
  expect read(sales(rows[1..])).size == 5_000
  expect read(sales(rows)) fails e and e.message.contains("up to 5,000 rows")
}

test "whatever a spreadsheet has in its notes is read back" (notes: List<Text>) {
  var sheet = csv.Writer.for_programs(',')
  sheet.write_row(headings)
  for i, note in notes {
    sheet.write_row([note, "2027-01-04", "PD 1", "Cod", "{i + 1}"])
  }

  read_back = read(sheet.take_text()).map(row => match row.verdict {
    :passed(sale) => some(copy sale.landing.note)
    else => none
  })

  expect read_back == notes.map(note => read_note(note))
}

type Piece = Int where 0 <= it <= 7

test "whatever follows the headings, each row is listed once and in order" (pieces: List<Piece>) {
  texts = ["A1,2027-01-04,PD 1,Cod,10", "\n", "\r\n", "\r", "\"", ",", " ", "é"]
  lines = read(sales([pieces.map(piece => texts[piece]).join("")])).map(row => row.line)
  expect lines.all(line => line >= 2) and every i in 1..lines.size { lines[i - 1] < lines[i] }
}
