import ../rules/air
import ./specimen { specimen_of }

// Each stone is given as its id and its grams, and has two rings and a path of 100 waypoints.
pub fn tray_of(stones: [(StoneId, Size)], marked: StoneId? = none) -> SavedTray {
  SavedTray {
    stones: stones.map(((id, grams)) => {
      var stone = copy specimen_of(id, 5000, [(5000, grams * 200 - 1), (7000, grams * 800)]).stone
      for k in reverse 0..97 {
        _ = stone.pass_through(air.Place { east: 0, height: k * 70 }, 0)
      }

      SavedStone { id, number: id, stone }
    }),
    marked,
  }
}

pub fn tray_with_light_mark() -> SavedTray {
  tray_of([(20, 300), (71, 5), (44, 250), (2, 200), (99, 150)], marked: 71)
}

// This is the text that people's browsers hold, so it has to stay readable.
const one_stone = `{"id":7,"number":9,"stone":{"mass":30,`
  + `"layers":[{"ice":"clear","mass":30,"from":0,"to":1}],`
  + `"path":[{"place":{"east":-12,"height":5000},"frozen":30}]}}`

fn text_of(stones: [Text]) -> Text { `{"stones":[` + stones.join(",") + `],"marked":7}` }

test "a saved tray is read, and written back the same" {
  saved = json.decode<SavedTray>(text_of([one_stone]))
  expect saved.marked == 7 and saved.stones.map(one => (one.number, one.stone.mass)) == [(9, 30)]
  expect json.encode(saved) == text_of([one_stone])
}

test "a tray can't be read if it or one of its stones breaks a rule" {
  (good, bad) = each(
    (`"marked":7`, `"marked":8`),
    (`{"mass":30`, `{"mass":31`),
    (`"frozen":30`, `"frozen":29`),
    (":30", ":0"),
    (":30", ":-30"),
    ("clear", "white"),
    (`"to":1`, `"to":2`),
    (`"from":0`, `"from":5`),
    (`{"ice":"clear","mass":30,"from":0,"to":1}`, ""),
    (`{"place":{"east":-12,"height":5000},"frozen":30}`, ""),
    ("5000", "2999"),
    ("-12", "-100001"),
    (":7}", ":7"),
  )
  expect json.try_decode<SavedTray>(text_of([one_stone]).replace(good, bad)) is none
}

test "a tray can't be read if it has a stone twice, or has six" {
  six = List.filled_by(6, k => one_stone.replace(`"id":7`, `"id":` + "{7 + k}"))
  expect json.try_decode<SavedTray>(text_of(six[..5])) is not none
  expect json.try_decode<SavedTray>(text_of(six)) is none
  expect json.try_decode<SavedTray>(text_of([one_stone, one_stone])) is none
}

test "new ids keep the order of the old ones, however far apart those were" {
  saved = tray_of([(5, 1), (Int.max_value(), 1), (-3, 1), (Int.min_value(), 1)])
  expect saved.specimens(0).map(specimen => specimen.id) == [-2, -1, -3, -4]
}
