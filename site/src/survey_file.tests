import ./change { changed }
import ./deal { opening_deal }
import ./helpers { choice_of, kestrel_file, loaded, outcome, quotable, worn_at, worn_by }
import ./proposal { Proposal }
import ./savings { savings }
import ./survey { finding_of }
import ./work_order { work_orders }

const top = "Aircraft,MSN 2044,Kestrel Air\nStation,Side,Part,Class,Condition\n"
const one_seat = "83,left,Swift slimline,Economy,sound\n"

fn refusal_of(text: Str) -> Refusal {
  _ = read_survey(text) catch refusal { return refusal }
  panic("it was loaded")
}

fn faults(text: Str) -> List<(Int, Fault)> {
  :bad_lines(listed, _) = refusal_of(text) else panic("no line was bad")
  listed.map(it => (it.number, it.fault))
}

test "the first deal's survey runs from nose to tail, and loads in either order" {
  lines = survey_file(opening_deal).lines().map(it => Text(it))
  expect lines.size == 62
  expect [0, 1, 2, 6, 61].map(at => lines[at]) == [
    "Aircraft,MSN 1412,Meridian Airways",
    "Station,Side,Part,Class,Condition",
    "0,left,Lavatory,,sound",
    "124,left,Heron recliner,Business,sound",
    "1092,right,Hot galley,,sound",
  ]

  deal = loaded(opening_deal, lines.join("\n"))
  expect outcome(deal) == ([10, 36, 7, 8], 431_950, 16) and deal.wishes == opening_deal.wishes
  expect loaded(opening_deal, (lines[..2] + lines[2..].reversed()).join("\n")) == deal
}

test "a surveyed cabin is quoted from where its units stand" {
  packed = changed(loaded(opening_deal, kestrel_file()), :start_as_returned)
  expect packed.wishes.in_order().map(((_, it)) => "{it.rows} {it.model.name} {it.pitch}")
    == ["30 swift 29"]
  expect outcome(packed) == ([34, 26, 0, 0], 89_520, 7)

  aligned = changed(packed, :align_rows(true))
  expect outcome(aligned) == ([60, 0, 0, 0], 0, 0)

  worn = worn_at(worn_at(aligned, :left, [88]), :right, [88])
  expect outcome(worn) == ([58, 0, 2, 2], 38_240, 5)
  expect Proposal(worn).refit.after.units.count(it => it.station == 88) == 2
}

test "capitals, spaces, empty trailing cells, blank lines and any line ending are ignored" {
  lines = [
    "\u{feff}",
    ` aircraft , "MSN 2044" ,Kestrel Air,,`,
    ",,,,",
    "STATION,side, Part ,Class,Condition,",
    "  ",
    "+83.00,\u{a0}LEFT,swift SLIMLINE,economy, Worn Out ,, ",
    "0,right,accessible lav",
    "",
  ]
  plain = "{top}0,right,Accessible lav,,sound\n83,left,Swift slimline,Economy,worn out"
  expect read_survey(lines.join(each("\n", "\r\n", "\r"))) == read_survey(plain)
  expect read_survey(plain).worn == Set.of([Place { station: 83, side: :left }])
}

test "each kind of bad unit is refused, by its line's number" {
  cases: List<(Text, Fault)> = [
    (",left,Wardrobe", :missing(:station)),
    ("0", :missing(:side)),
    ("0,left", :missing(:part)),
    ("200,left,Swift slimline,,sound", :missing(:class)),
    ("0,left,Wardrobe,,sound,,spare", :extra("spare")),
    ("nose,left,Wardrobe", :unknown(:station, "nose")),
    ("99999999999999999999,left,Wardrobe", :unknown(:station, "99999999999999999999")),
    ("0,port,Wardrobe", :unknown(:side, "port")),
    ("0,left,Swift", :unknown(:part, "Swift")),
    ("200,left,Swift slimline,Coach", :unknown(:class, "Coach")),
    ("0,left,Wardrobe,,tired", :unknown(:condition, "tired")),
    ("0.01,left,Wardrobe", :not_whole("0.01")),
    ("0,left,Wardrobe,Economy", :fixture_with_class),
    ("-9,left,Swift slimline,Economy,worn out", :misfit(:outside_doors)),
    (`0,left,"Wardrobe`, :bad_quotes),
  ]
  for (line, fault) in cases { expect faults("{top}\n{line}\n{one_seat}") == [(4, fault)] }
}

test "the aircraft and the headings come first, and are whole" {
  rest = "\nStation,Side,Part,Class,Condition\n{one_seat}"
  expect faults("Aircraft, ,Kite{rest}") == [(1, :missing(:serial))]
  expect faults("Aircraft,MSN 1{rest}") == [(1, :missing(:airline))]
  expect faults("Aircraft,MSN 1,Kite,Air{rest}") == [(1, :extra("Air"))]
  expect faults(rest) == [(2, :not_aircraft), (3, :not_headings)]
  expect faults("Aircraft,MSN 1,Kite\nSide,Station,Part,Class,Condition\n{one_seat}")
    == [(2, :not_headings)]
}

test "a survey with no seats is refused" {
  expect refusal_of(each("", "Aircraft,MSN 1,Kite", top, "{top}0,left,Wardrobe")) == :no_seats
}

test "only a good line's unit can be overlapped" {
  text = "{top}83,left,Swift slimline,Economy,tired\n90,left,Swift slimline,Economy\n{one_seat}70,left,Wardrobe\n62,left,Wardrobe"
  expect faults(text).map(it => it.0) == [3, 5, 6, 7]
  expect faults("{top}{one_seat}100,left,Swift slimline,Economy\n110,left,Swift slimline,Economy")
      .map(it => it.0)
    == [4]
}

test "the first ten bad lines are listed, and the rest are counted" {
  bad = each(10, 11, 500)
  :bad_lines(listed, unlisted) =
    refusal_of(top + one_seat.repeat(1 + bad)) else panic("no line was bad")
  expect listed.map(it => it.number) == List.filled_by(10, i => i + 4)
  expect unlisted == bad - 10
}

test "a cabin over the passenger limit, with its rows touching, is still a survey" {
  var text = Text(top)
  for station in 76..=1034 by 22 {
    if 442 < station < 530 { continue }
    for side in Side.all { text.add("{station},{side.name},Swift slimline,Economy\n") }
  }

  expect read_survey(text).airframe.returned_cabin().usable_seats() == 40 * 6
}

test "a name can't run as a formula, and an accented one is marked for Excel" {
  deal = loaded(
    opening_deal,
    "Aircraft,=1+1,\"Aérea, S.A.\"\nStation,Side,Part,Class,Condition\n{one_seat}",
  )
  expect (deal.airframe.serial(), deal.airframe.airline()) == ("=1+1", "Aérea, S.A.")
  expect survey_file(deal).starts_with("\u{feff}") and survey_file(deal).contains("'=1+1")
  expect loaded(opening_deal, survey_file(deal)) == deal
}

test "any names are loaded as they were downloaded" (serial: Name, airline: Name) {
  findings = read_survey(top + one_seat).airframe.returned_cabin().units.map(finding_of)
  survey = Survey.of(serial, airline, findings) else panic("it was refused")
  again = read_survey(survey_file(changed(opening_deal, choice_of(:surveyed(survey))))).airframe
  expect unicode.trim(again.serial()) == unicode.trim(serial)
  expect unicode.trim(again.airline()) == unicode.trim(airline)
}

test "downloading a survey and loading it again changes no figure" (start: Deal, wear: List<Bool>) {
  // A generated survey's rows aren't numbered, as a loaded one's are.
  numbered = if start.airframe is :surveyed(_) { loaded(start, survey_file(start)) } else { start }
  deal = quotable(Deal { ..numbered, worn: worn_by(wear, numbered.returned_cabin()) })
  again = loaded(deal, survey_file(deal))
  (before, after) = (Proposal(deal), Proposal(again))
  expect after.refit.before.from_nose() == before.refit.before.from_nose()
  expect after.refit.after == before.refit.after and after.quote == before.quote
  expect work_orders(after.refit) == work_orders(before.refit)
  expect savings(again) == savings(deal)
  expect survey_file(again) == survey_file(deal)
}

test "no text makes the reader panic" (lines: List<List<Text>>) {
  _ = read_survey(each("", top) + lines.map(it => it.join(",")).join("\n")) catch _ { return }
}
