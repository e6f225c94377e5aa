import ./aircraft { Place, Side }
import ./deal { opening_deal }
import ./fleet { built_in }
import ./helpers { deal_for, full_deal, with_unknown_names }

type Airline = fjord | kite | tern
type Step = add(Airline) | remove_first | remove_last

test "an undamaged list reads back as it was saved, whatever was added and removed" (
  steps: List<Step>,
) {
  var list = Shortlist()
  for step in steps {
    match step {
      :add(airline) => list.add(Deal { ..full_deal(), customer: airline.name })
      :remove_first => list.remove(list.entries.first()?.number else continue)
      :remove_last => list.remove(list.entries.last()?.number else continue)
    }
  }

  expect read_shortlist(json.encode(list)) == list
}

type Damage =
  | bad_pitch
  | unknown_seat
  | repeated_name
  | deal_of(json.Sample)
  | no_deal
  | bad_number
  | all_of(json.Sample)

type Counter = kept | missing | spoiled

fn damaged(entry: Entry, damage: Damage) -> Text {
  text = json.encode(entry)
  match damage {
    :bad_pitch => text.replace(`"pitch":30`, `"pitch":99`)
    :unknown_seat => text.replace("linnet", "dodo")
    :repeated_name => text.replace(`"pitch":30`, `"pitch":30,"pitch":30`)
    :deal_of(junk) => json.fill(`{"number": ?, "deal": ?}`, entry.number, junk.tree())
    :no_deal => json.fill(`{"number": ?}`, entry.number)
    :bad_number => json.fill(`{"number": "two", "deal": ?}`, entry.deal)
    :all_of(junk) => json.encode([junk.tree()])
  }
}

test "whichever options are damaged, and however, the rest are read and no number comes again" (
  damages: List<Damage?>,
  counter: Counter,
) {
  var texts = List<Text>(), whole = List<Entry>(), highest = 0
  for i, damage in damages {
    // The gaps are where options have been removed.
    entry = Entry { number: 2 * i + 1, deal: deal_for("Airline {i}") }
    texts.push(damage.map(it => damaged(entry, it)) else json.encode(entry))
    if damage is none { whole.push(entry) }
    if damage is not some(:bad_number | :all_of(_)) { highest = entry.number }
  }

  ending = match counter {
    :kept => ",\"last_number\":{2 * damages.size}"
    :missing => ""
    :spoiled => ",\"last_number\":\"many\""
  }

  found = read_shortlist("\{\"entries\":[{texts.join(",")}]{ending}}")
  expect found?.entries == whole and found?.left_out == damages.count(it => it is not none)

  // The damaged options' numbers are remembered through a save.
  var list = read_shortlist(json.encode(found)) else panic("it didn't read back")
  list.add(deal_for("Newcomer"))
  next = if counter == :kept { 2 * damages.size + 1 } else { highest + 1 }
  expect list.entries == whole + [Entry { number: next, deal: deal_for("Newcomer") }]
}

// Reads a list that has a sound option and then this one.
fn read_beside_another(option: Str) -> Shortlist? {
  read_shortlist("\{\"entries\":[{json.encode(Entry { number: 1, deal: opening_deal })},{option}]}")
}

test "an option with an unknown name anywhere in it is counted as damaged, and loses no other" {
  text = json.encode(Entry { number: 2, deal: full_deal() })
  expect read_beside_another(text)?.entries.size == 2
  for spoiled in with_unknown_names(text) {
    list = read_beside_another(spoiled)
    expect list?.entries.map(it => it.number) == [1] and list?.left_out == 1
  }
}

test "an option is read just if a unit stands at each of its marks" {
  for airframe in built_in + [full_deal().airframe] {
    places = airframe.returned_cabin().units.map(unit => unit.place())
    for station in 0..=130 {
      for side in Side.all {
        place = Place { station, side }
        deal = Deal { ..opening_deal, airframe, worn: Set.of([places[0], place]) }
        list = read_beside_another(json.encode(Entry { number: 2, deal }))
        expect list?.left_out == if places.has(place) { 0 } else { 1 }
      }
    }
  }
}

test "whichever name in a list is unknown, no option goes or changes unless that's reported" {
  var list = Shortlist()
  for deal in [opening_deal, full_deal()] { list.add(deal) }
  for spoiled in with_unknown_names(json.encode(list)) {
    found = read_shortlist(spoiled) else continue
    expect found.entries.all(it => list.entries.has(it))
      and found.entries.size + found.left_out == 2
  }
}
