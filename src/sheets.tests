// Returns the frames of a sheet with these cues, which are separated by commas.
fn frames_of(cues: Str) -> Text {
  parse("passes key\n{cues.replace(", ", "\n")}\n").frames.map(shown => "{shown}").join(" ")
}

expect frames_of("hold a/1 2, hold b/3 1") == "a/1 a/1 b/3"

expect frames_of("hold a/1 1, hold b/1 1, hold c/1 1, repeat 2 3 2")
  == "a/1 b/1 c/1 b/1 c/1 b/1 c/1"

// A `replace` reaches repeated frames, but not the pose's other takes or the cues below it.
expect frames_of("hold a/1 1, hold a/2 1, repeat 1 1 1, replace a/1 b/1, hold a/1 1")
  == "b/1 a/2 b/1 a/1"

test "comments and blank lines are skipped, and kept in the text" {
  text = "# The walk\n\npasses key rim  # no fill yet\n  hold a/1 2 # on twos\n"
  sheet = parse(text)
  expect sheet.passes == ["key", "rim"] and sheet.frames.size == 2 and sheet.text == text
}

test "a bad cue is refused with its line" {
  (cue, problem) = each(
    ("hold a 1", Problem.cue),
    ("hold a/1 0", Problem.cue),
    ("passes rim", Problem.cue),
    ("repeat 0 1 1", Problem.cue),
    ("repeat 2 1 1", Problem.range),
    ("repeat 1 3 1", Problem.range),
    ("replace a/2 a/1", Problem.absent),
    ("hold a/1 9998", Problem.too_long),
    ("repeat 1 2 4999", Problem.too_long),
  )
  refusal = parse("passes key\nhold a/1 2\n{cue}\n") catch e {
    expect e == BadSheet { line_number: 3, problem }
    return
  }

  panic("{refusal.frames.size} frames were accepted")
}

fn passes_line(count: Size) -> Text { "passes {List.filled_by(count, i => "p{i}").join(" ")}" }

expect parse(
  "{each("hold a/1 1", "passes", "passes key key", "passes a.b")}\nhold a/1 1"
) fails BadSheet { line_number: 1, problem: :passes }

expect parse("{passes_line(17)}\nhold a/1 1") fails BadSheet { line_number: 1, problem: :passes }
expect parse("{passes_line(16)}\nhold a/1 9999").frames.size == 9999
expect parse(each("", "passes key\n")) fails BadSheet { problem: :empty, .. }
expect parse("\n".repeat(20_001)) fails BadSheet { problem: :too_long, .. }

type Small = Int where 1 <= it <= 3
type Edit = hold(Small, Small) | repeat(Small, Small, Small) | replace(Small, Small)

test "a sheet's frames match a plain model, in which each is a digit" (edits: List<Edit>) {
  var text = "passes key\nhold p/1 1\n", model = "1"
  for step in edits {
    match step {
      :hold(number, count) => {
        text.add("hold p/{number} {count}\n")
        model.add("{number}".repeat(count))
      }
      :repeat(first, length, times) => {
        last = first + length - 1
        if last > model.size { continue }
        text.add("repeat {first} {last} {times}\n")
        model.add(model[first - 1..last].repeat(times))
      }
      :replace(from, to) => {
        if not model.contains("{from}") { continue }
        text.add("replace p/{from} p/{to}\n")
        model = model.replace("{from}", "{to}")
      }
    }
  }

  expect parse(text).frames.map(shown => "{shown.number}").join("") == model
}

test "a search finds a frame wherever it starts" {
  sheet = parse("passes key\nhold a/1 2\nhold b/1 1\nhold a/1 1\n")
  expect sheet.find_frame(each(0..6), shown => shown.pose == "b") == 2
  expect sheet.find_frame(each(0..6), shown => shown.pose == "c") is none
  expect sheet.find_frame(2, shown => shown.pose == "a") == 3
}
