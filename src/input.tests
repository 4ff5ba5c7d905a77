import random
import unicode
import ./csv_files { Files, from_lines, limit_heading }

fn read_files(files: Files, with_limits: Bool = true) -> Region {
  read(files.roads, files.shelters, files.households, files.scenarios, with_limits)
}

fn complaint(files: Files) -> Text {
  _ = read_files(files) catch e { return "{e.file.name} {e.mistake.line}: {e.mistake.message}" }
  "accepted"
}

test "the files are linked by name, whatever its case" {
  expect read_files(
    from_lines(
      roads: "Quay,Dock,Hill,1.5\nLane,HILL,Farm,2",
      shelters: "Hall,hill,1,2,3,4,5",
      households: "Ash,Farm,5,4,3,2,1",
      scenarios: "flood,lane\ncalm,\nFlood,Quay\nflood,Quay",
    )
  )
    == Region {
      places: ["Dock", "Hill", "Farm"],
      roads: [
        Road { name: "Quay", from: 0, to: 1, meters: 1500 },
        Road { name: "Lane", from: 1, to: 2, meters: 2000 },
      ],
      shelters: [
        Shelter {
          name: "Hall",
          place: 1,
          capacity: Counts { standard: 1, accessible: 2, powered: 3, both: 4, pets: 5 },
        },
      ],
      households: [
        Household {
          name: "Ash",
          place: 2,
          people: Counts { standard: 5, accessible: 4, powered: 3, both: 2, pets: 1 },
        },
      ],
      scenarios: [
        Scenario { name: "flood", closed_roads: Set.of([0, 1]) },
        Scenario { name: "calm", closed_roads: Set() },
      ],
    }
}

test "a name that's repeated is refused" {
  expect complaint(from_lines(roads: "A,x,y,1\na,y,z,1")) == `roads 3: road "a" is listed twice`
  twice = "A,Hill,1,0,0,0,0\nA,Dock,1,0,0,0,0"
  expect complaint(from_lines(shelters: twice)) == `shelters 3: shelter "A" is listed twice`
  expect complaint(from_lines(households: twice)) == `households 3: household "A" is listed twice`
}

test "a name that's unknown is refused" {
  lost = "A,Hil,1,0,0,0,0"
  expect complaint(from_lines(shelters: lost)) == `shelters 2: no road starts or ends at "Hil"`
  expect complaint(from_lines(households: lost)) == `households 2: no road starts or ends at "Hil"`
  expect complaint(from_lines(scenarios: "flood,Key")) == `scenarios 2: there's no road "Key"`
}

test "a household needs a person, and a run needs a scenario" {
  expect complaint(from_lines(households: "A,Hill,0,0,0,0,2"))
    == `households 2: household "A" has no people`
  expect complaint(from_lines(scenarios: "")) == "scenarios 1: no scenario follows the header"
}

test "any text is read or refused, without a panic" (rows: Text) {
  _ = complaint(from_lines(roads: rows))
  _ = complaint(from_lines(households: "A,Hill,{rows}"))
  _ = complaint(from_lines(scenarios: rows))
}

test "a space that only looks the same doesn't split a scenario or a place" {
  region = read_files(
    from_lines(
      roads: "Quay,Dock,Old Town,1\nLane,Old\u{a0}Town,Hill,2",
      scenarios: "river flood,Quay\nriver\u{a0}flood,Lane",
    )
  )

  expect region.scenarios == [Scenario { name: "river flood", closed_roads: Set.of([0, 1]) }]
  expect region.places == ["Dock", "Old Town", "Hill"]
}

// Types a name again, with differences that a reader can't see or wouldn't count.
fn retyped(edit rng: random.Rng, name: Str) -> Text {
  spaces = [" ", "  ", "\t", "\r\n", "\u{a0}", "\u{202f}", "\u{3000}"]
  unseen = ["\u{ad}", "\u{200b}", "\u{200d}", "\u{200e}", "\u{202c}", "\u{2060}", "\u{feff}"]
  alike: List<List<Str>> = [
    ["i", "I", "ı", "İ", "I\u{307}", "i\u{307}"],
    ["'", "‘", "’"],
    ["-", "\u{2010}", "\u{2011}", "\u{2012}", "\u{2013}", "\u{2014}"],
  ]

  var text = ""
  for c in " {name} ".chars {
    if rng.below(4) == 0 { text.add(unseen[rng.below(unseen.size)]) }
    var letter = if rng.below(2) == 0 { "{c}" } else { unicode.nfd(unicode.upper("{c}")) }
    if alike.first_where(forms => forms.has("{c}")) is some(forms) {
      letter = forms[rng.below(forms.size)]
    }

    text.add(if c == ' ' { spaces[rng.below(spaces.size)] } else { letter })
  }

  "\"{text}\""
}

test "names that read alike are one name, in every file, and no others are" (seed: u64) {
  var rng = random.new(seed)
  names = [
    "Old Town",
    "OldTown",
    "Old Tówn",
    "Old Town 2",
    "Old-Town",
    "Old'Town",
    "Old_Town",
    "Old\u{2015}Town",
    "Old`Town",
    "Işık",
    "Isık",
    "Işík",
    "Iżmir",
    "Izmir",
  ]
  var roads = "road,from,to,km", closures = "{retyped(edit rng, "scenario")},closed_road"
  var rows = "place,standard,accessible,powered,both,pets,shelter,household"
  for at, name in names {
    typed = List.filled_by(7, _ => retyped(edit rng, name))
    roads.add("\n{typed[0]},{typed[1]},{typed[2]},1")
    rows.add("\n{typed[3]},1,0,0,0,0,S{at},H{at}")
    closures.add("\n{typed[4]},{typed[5]}\n{typed[6]},{retyped(edit rng, "")}")
  }

  region = read(roads, rows, rows, closures)
  expect region.places.size == names.size and region.scenarios.size == names.size
  for at in 0..names.size {
    expect region.roads[at].from == at and region.roads[at].to == at
    expect region.shelters[at].place == at and region.households[at].place == at
    expect region.scenarios[at].closed_roads == Set.of([at])
  }

  for name in names {
    both = List.filled_by(2, _ => retyped(edit rng, name))
    twice = both.map(typed => "{typed},Hill,1,0,0,0,0").join("\n")
    expect complaint(from_lines(households: twice)).ends_with("is listed twice")
    expect complaint(from_lines(shelters: twice)).ends_with("is listed twice")
    expect complaint(from_lines(roads: both.map(typed => "{typed},x,y,1").join("\n")))
      .ends_with("is listed twice")
  }
}

// Three roads, and this whole scenarios file.
fn with_closures(scenarios: Str) -> Files {
  Files { ..from_lines(roads: "A,x,y,1\nB,x,y,1\nC,x,y,1"), scenarios }
}

test "a second road in the next cell isn't left open" {
  // A spreadsheet pads the header to the width of the longest row.
  expect complaint(with_closures("scenario,closed_road,\ncalm,,\nflood,A,B"))
    == `scenarios 3: "B" has no heading; give each closed road a row of its own`
}

test "wherever a scenario's row lists roads, they're closed or the row is refused" (seed: u64) {
  var rng = random.new(seed)
  roads = ["A", "B", "C"]

  // Some programs export a first column of row numbers, with no heading.
  (corner, row_number) = each(("", ""), (",", "1,"))
  var headings = ["scenario", "closed_road"] + List.filled(rng.below(4), "")
  rng.shuffle(edit headings[1..])

  var cells: List<Text> = ["flood"], listed = Set<Int>(), has_stray = false
  for heading in headings[1..] {
    road = rng.below(2 * roads.size)
    cells.push(roads.get(road) else " ")
    if road >= roads.size { continue }
    listed.add(road)
    has_stray = has_stray or heading == ""
  }

  text = "{corner}{headings.join(",")}\n{row_number}{cells.join(",")}"
  if has_stray {
    expect complaint(with_closures(text)).starts_with("scenarios 2: ")
  } else {
    expect read_files(with_closures(text)).scenarios[0].closed_roads == listed
  }
}

// One shelter, whose header and row go on with these.
fn with_columns(headings: Str, cells: Str) -> Files {
  from_lines(shelters: "Hall,Hill,1,0,0,0,0,{cells}", more_headings: ",{headings}")
}

test "a shelter has a limit on extra beds only if there's a column for it" {
  expect read_files(with_columns("max_extra_beds", "0")).shelters[0].max_extra_beds == 0
  expect read_files(with_columns("note, Max_Extra_Beds", "x, 12")).shelters[0].max_extra_beds == 12
  expect read_files(with_columns("note", "12")).shelters[0].max_extra_beds is none
}

test "a bad limit is refused like any other count, and so is a second one" {
  cell = each("", "-1", "1.5", "many", "4294967296")
  expect complaint(with_columns("max_extra_beds", cell))
    == "shelters 2: \"max_extra_beds\" must be a whole number from 0 to 4294967295, not \"{cell}\""
  expect complaint(with_columns("max_extra_beds,max_extra_beds", "1,1"))
    == `shelters 1: two columns are named "max_extra_beds"`
}

test "limits are ignored unless they're asked for" {
  (headings, cells) = each(
    ("max_extra_beds", "3"),
    ("max_extra_beds", ""),
    ("max_extra_beds,max_extra_beds", "1,many"),
  )

  expect read_files(with_columns(headings, cells), with_limits: false)
    == read_files(with_columns("note", ""))
}

// Types a heading again, in any case, and with anything or nothing to part its words.
fn reworded(edit rng: random.Rng, heading: Str) -> Text {
  gaps = ["", "", "", " ", "_", "-", " - ", "__", "\u{a0}"]
  var text = ""
  for c in "_{heading}".chars {
    if c != '_' {
      text.add(if rng.below(2) == 0 { "{c}" } else { unicode.upper("{c}") })
    }

    text.add(gaps[rng.below(gaps.size)])
  }

  text
}

// Rewords each heading of one file.
fn with_reworded_header(edit rng: random.Rng, text: Str) -> Text {
  (header, rows) = text.cut('\n')
  "{header.split(',').map(heading => reworded(edit rng, heading)).join(",")}\n{rows else ""}"
}

test "every column is read, whatever its heading's case, spaces, hyphens and underscores" (
  seed: u64,
) {
  var rng = random.new(seed)
  usual = from_lines(
    roads: "Quay,Dock,Hill,1",
    shelters: "Hall,Hill,1,2,3,4,5,6",
    households: "Ash,Dock,5,4,3,2,1",
    scenarios: "flood,Quay",
    more_headings: limit_heading,
  )

  typed = Files {
    roads: with_reworded_header(edit rng, usual.roads),
    shelters: with_reworded_header(edit rng, usual.shelters),
    households: with_reworded_header(edit rng, usual.households),
    scenarios: with_reworded_header(edit rng, usual.scenarios),
  }

  expect read_files(typed) == read_files(usual)

  twice = "{reworded(edit rng, limit_column)},{reworded(edit rng, limit_column)}"
  expect complaint(with_columns(twice, "1,1"))
    == `shelters 1: two columns are named "max_extra_beds"`
}

test "no column that looks like more closed roads is ignored" (seed: u64) {
  var rng = random.new(seed)
  further = reworded(edit rng, "closed_road") + each("2", "s", "_b", " (other)")
  var headings: List<Text> = ["scenario", reworded(edit rng, "closed_road"), further]
  rng.shuffle(edit headings)

  // It's refused at the header's line, whatever the rows have.
  rows = each("", "A,A,A", "A")
  expect complaint(with_closures("\n{headings.join(",")}\n{rows}"))
    == "scenarios 2: \"{unicode.trim(further)}\" wouldn't be read; each closed road needs its own row"
}

test "other headings are still ignored, and only the scenarios file has closed roads" {
  heading = each("closed", "road_closed", "why closed_road", "scenario_2", "-", "_")
  expect read_files(
    with_closures("scenario,closed_road,{heading}\nflood,A,B")
  ).scenarios[0].closed_roads == Set.of([0])
  expect read_files(with_columns("closed_road_2,max_extra_beds_2", "x,1"))
    == read_files(with_columns("note", ""))
}
