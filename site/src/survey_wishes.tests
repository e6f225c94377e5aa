import ./helpers { seat, section, survey_of, wardrobe }
import ./survey { Finding }

fn guessed(findings: [Finding]) -> Wishes { wishes_like(survey_of(findings).cabin) }

test "a class starts from its front unit's model, left first, and on a tie its closest rows" {
  wishes = guessed([
    seat(100, :right, :swift), seat(100, :left, :linnet), seat(135, :left, :plover),
    seat(600, :right), seat(633, :right), seat(300, :left, :heron, :first), wardrobe(424, :right),
  ])
  expect wishes == Wishes(
    [(:first, section(:heron, 36, 1)), (:economy, section(:linnet, 33, 4))],
    [(:middle, :right, :wardrobe)],
  )
}

// A row's distance from the one ahead, and how far one of its units lags behind the other.
type Distance = Int where 32 <= it <= 36
type Lag = Int where 0 <= it <= 10
data UnevenRow { distance: Distance, front: Side, lag: Lag? }

test "rows whose sides are uneven, or missing, are counted once, at their commonest distance" (
  first: UnevenRow,
  rest: List<UnevenRow>,
) {
  // This many fit behind the wing.
  rows = [first] + rest[..min(rest.size, 12)]
  var findings = List<Finding>(), station = 530
  for row in rows {
    station += row.distance
    for side in Side.all {
      lag = if side == row.front { 0 } else { row.lag else continue }
      findings.push(seat(station + lag, side))
    }
  }

  var pitch = 28, most = 0
  for distance in 32..=36 {
    times = rows[1..].count(it => it.distance == distance)
    if times > most { (pitch, most) = (min(distance, 34), times) }
  }

  wished = guessed(findings).sections[:economy]
  expect wished.rows == rows.size and wished.pitch == pitch
}

test "units are one row if they're of one class, and side by side for as little as an inch" {
  (station, class, rows) = each((121, Class.economy, 1), (122, :economy, 2), (121, :premium, 2))
  wishes = guessed([seat(100, :right), seat(station, :left, class: class)])
  expect wishes.sections.values().sum(it => Int(it.rows)) == rows
}

test "a class starts within the limits on pitch and rows" {
  expect guessed([seat(100, :left), seat(600, :left)]).sections[:economy] == section(:swift, 34, 2)

  touching = List.filled_by(17, i => 76 + 22 * i) + [484] + List.filled_by(23, i => 530 + 22 * i)
  expect guessed(touching.map(it => seat(it, :left))).sections[:economy] == section(:swift, 28, 40)
}

test "staggered sides are paired off from the nose" {
  staggered = List.filled_by(44, i => seat(530 + 11 * i, Side.all[i % 2]))
  expect guessed(staggered).sections[:economy] == section(:swift, 28, 22)
}
