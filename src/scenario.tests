import random
import unicode
import ./model

// Why a scenario is refused if this is its third line.
fn complaint(line: Str) -> Text {
  _ = parse("source depot\nlink depot ash\n{line}\n") catch e {
    expect e.line_number == 3
    return e.reason
  }

  "none"
}

test "links go both ways, once, and the script is sorted" {
  scenario = parse("""
    # A triangle.
    source depot
    tolerate 1

    link depot ash birch
      link birch ash depot
    at 7 order night  rate
    at 2 order day#2
    at 7 order last
    """)
  expect scenario.names.keys() == ["depot", "ash", "birch"]
  expect scenario == Scenario {
    names: Set.of(["depot", "ash", "birch"]),
    neighbors: [[1, 2], [0, 2], [0, 1]],
    plain_count: 1,
    script: [
      Cue { tick: 2, action: :issue("day#2") },
      Cue { tick: 7, action: :issue("night rate") },
      Cue { tick: 7, action: :issue("last") },
    ],
  }
}

test "the source and the number of liars have to be stated" {
  expect parse("") fails Invalid { reason: "there's no `source` line", .. }
  expect parse("source depot") fails Invalid { reason: "there's no `tolerate` line", .. }
  expect parse("link a b") fails Invalid { reason: "expected `source NAME` first", .. }
}

test "a bad line is explained" {
  expect complaint("source ash") == "`source` is given twice"
  expect complaint("tolerate -1") == "`-1` isn't a number from 0 to 4294967295"
  expect complaint("at 4294967296 order x") == "`4294967296` isn't a number from 0 to 4294967295"
  expect complaint("link ash") == "expected `link NAME NEIGHBOR...`"
  expect complaint("link ash ash") == "`ash` can't be its own neighbor"
  expect complaint("link ash elm # far") == "`#` isn't a name: use ASCII letters, digits, - and _"
  expect complaint("at 0 order \u{1b}[2J") == "U+001B isn't allowed in a line"
  expect complaint("at 0 order \u{10fe80}") == "the tariff has U+10FE80, which can't be seen"
  expect complaint("at 0 order").starts_with("expected `at TICK order TARIFF`")
  expect complaint("tolerate") == "expected `tolerate COUNT`"
  expect complaint("loss 1 2") == "expected `loss PERCENT`"
  expect complaint("liar ash alters").starts_with("expected `liar METER`, then `silent`")
  expect complaint("hello").starts_with("expected `tolerate`, `link`")
}

test "a restart is an outage that ends" {
  scenario = parse("source s\ntolerate 0\nloss 99\nlink s a\nat 4294967295 restart a for 1")
  expect scenario.loss_percent == 99
  expect scenario.script == [
    Cue { tick: 4294967295, action: :begin_outage(1) },
    Cue { tick: 4294967296, action: :end_outage(1) },
  ]
}

test "a bad loss or restart is explained" {
  expect complaint("loss 100") == "`100` isn't a number from 0 to 99"
  expect complaint("at 1 restart elm for 2") == "`elm` isn't in any link above"
  expect complaint("at 1 restart depot for 2") == "`depot` is the source, not a meter"
}

test "only a loss may have a sign" {
  (word, percent) = each(("+20", 20), ("-0", 0))
  expect parse("source s\ntolerate 0\nloss {word}").loss_percent == percent
  expect complaint("loss -1") == "`-1` isn't a number from 0 to 99"

  line = each(
    "tolerate {word}",
    "vouch {word}",
    "liar ash invents {word} free",
    "at {word} order peak",
    "at 0 restart ash for {word}",
  )
  expect complaint(line).starts_with("`{word}` isn't a number from ")
}

test "each liar has one way of lying" {
  text = """
    source s
    tolerate 1
    link s a b c
    liar a silent
    liar b alters peak 1c
    liar c invents 9 free power
    """
  expect parse(text).liars == [
    Liar { id: 1, lie: :silent },
    Liar { id: 2, lie: :alters("peak 1c") },
    Liar { id: 3, lie: :invents(Order { number: 9, tariff: "free power" }) },
  ]
  expect parse("{text}\nliar b silent") fails Invalid { reason: "`b` is already a liar", .. }
  expect complaint("liar depot silent") == "`depot` is the source, not a meter"
}

test "no kind of statement takes a comment after it" (seed: u64) {
  comment = each(" #", " # a note", "\t#note", "  ## 2", "#", "# a note", "##\t2")
  lines = model.random_plan(seed).scenario().lines().map(line => "{line}")
  for at in 0..lines.size {
    var commented = copy lines
    commented[at] += comment
    expect parse(commented.join("\n")) fails Invalid { line_number: some(number), .. }
      and number == at + 1
  }
}

test "a tariff is refused unless each # in it is inside a word" {
  statement = each("at 0 order", "liar ash alters", "liar ash invents 1")
  words =
    List.filled_by(each(1..=3), _ => each("day", "band#2", "a##b", "band#", "a#b#", "#", "#2"))
  reason = complaint("{statement} {words.join(" ")}\ntolerate 0")
  is_tariff = words.all(word => word is "day" | "band#2" | "a##b")
  expect reason == if is_tariff { "none" } else { "a comment needs a line of its own" }
}

test "vouching is off unless it's asked for, anywhere after the source" {
  expect parse("source s\ntolerate 0").vouch_limit is none
  expect parse("source s\nvouch 1\ntolerate 0").vouch_limit == 1
  expect parse("source s\ntolerate 0\nat 0 order x\nvouch 4294967295").vouch_limit == 4294967295
  expect parse("vouch 1\nsource s") fails Invalid { reason: "expected `source NAME` first", .. }
  expect parse("source s\nvouch 1\nvouch 1") fails Invalid { reason: "`vouch` is given twice", .. }
}

test "a bad limit is explained" {
  word = each("0", "-1", "+1", "1.5", "4294967296", "all")
  expect complaint("vouch {word}") == "`{word}` isn't a number from 1 to 4294967295"
  expect complaint(each("vouch", "vouch 1 2")) == "expected `vouch LIMIT`"
}

const three_meters = "source s\ntolerate 2\nlink s a b at\nliar b silent\n"

test "meters can be given counts of their own, on any number of lines" {
  expect parse(three_meters).own_counts.is_empty()
  scenario = parse("{three_meters}tolerate 0 at at b\ntolerate 2 at a")
  expect scenario.plain_count == 2 and scenario.own_counts == Map.of_pairs([(1, 2), (2, 0), (3, 0)])
}

test "a bad count of a meter's own is explained" {
  (lines, reason) = each(
    ("tolerate 3 at a", "`3` isn't a number from 0 to 2"),
    ("tolerate -1 at a", "`-1` isn't a number from 0 to 2"),
    ("tolerate 0 at", "expected `tolerate COUNT at METER...`"),
    ("tolerate 0 at a c\nlink a c", "`c` isn't in any link above"),
    ("tolerate 0 at s", "`s` is the source, not a meter"),
    ("tolerate 0 at a b a", "`a` already has a count of its own"),
    ("tolerate 0 a", "`tolerate` is given twice"),
  )
  expect parse(three_meters + lines) fails Invalid { reason: given, line_number: some(5) }
    and given == reason
}

test "a meter is named once in all, even with the plain count" {
  expect parse("{three_meters}tolerate 2 at a\ntolerate 2 at a") fails Invalid {
    reason: "`a` already has a count of its own",
    line_number: some(6),
  }
}

test "the plain count has to be above a meter's own" {
  expect complaint(each("tolerate 0 at ash", "tolerate 0 at ash\ntolerate 1"))
    == "expected a plain `tolerate COUNT` above"
  expect parse("tolerate 0 at ash\nsource depot") fails Invalid {
    reason: "expected a plain `tolerate COUNT` above",
    line_number: some(1),
  }
}

// These ranges are written out from Unicode's tables, so that they share nothing with the parser.
fn is_bad_in_a_line(code: Int) -> Bool {
  code is 0..=8 | 0xb..=0x1f | 0x7f..=0x9f | 0x2028 | 0x2029
}

fn is_odd_space(code: Int) -> Bool {
  code is 0xa0 | 0x1680 | 0x2000..=0x200a | 0x202f | 0x205f | 0x3000
}

fn is_ignorable(code: Int) -> Bool {
  code is 0xad | 0x34f | 0x61c | 0x115f | 0x1160 | 0x17b4 | 0x17b5 | 0x180b..=0x180f
    or code is 0x200b..=0x200f | 0x202a..=0x202e | 0x2060..=0x206f | 0x3164 | 0xfe00..=0xfe0f
    or code is 0xfeff | 0xffa0 | 0xfff0..=0xfff8 | 0x1bca0..=0x1bca3 | 0x1d173..=0x1d17a
    or code is 0xe0000..=0xe0fff
}

fn label(code: Int) -> Text { "U+{code.hex(4).upper_ascii()}" }

test "no line has a character that could hide a statement, wherever it's put" (seed: u64) {
  var rng = random.new(seed)
  lines =
    "# A note.\n\n{model.random_plan(seed).scenario()}# The end.".lines().map(line => "{line}")
  for code in 0..=0x2029 {
    if not is_bad_in_a_line(code) { continue }
    char = Char.of(u32(code)) else panic("surrogates come later")
    at = rng.below(lines.size)
    place = rng.below(lines[at].size + 1)
    var marked = lines.map(line => if rng.below(2) == 0 { line } else { "{line}\r" })
    marked[at].insert(place, "{char}")
    if marked[at] == "{lines[at]}\r" {
      expect parse(marked.join("\n")) == parse(lines.join("\n"))
    } else {
      expect parse(marked.join("\n")) fails Invalid { reason, line_number: some(number) }
        and number == at + 1
        and reason.contains(label(code))
    }
  }
}

test "only a line's last character may be a carriage return" {
  line = each("", "# A note.", "at 0 order peak")
  expect complaint("{line}\r\ntolerate 0") == "none"
  expect complaint("{line}{each("\r\r", "\r ", "\r\t")}") == "U+000D isn't allowed in a line"
}

// The tariff of a scenario whose third line is this statement.
fn tariff_of(line: Str) -> Text {
  match parse("source depot\nlink depot ash\n{line}\ntolerate 0") {
    Scenario { script: [Cue { action: :issue(tariff), .. }], .. } => tariff
    Scenario { liars: [Liar { lie: :alters(tariff), .. }], .. } => tariff
    Scenario { liars: [Liar { lie: :invents(order), .. }], .. } => order.tariff
    else => panic("the line has no tariff")
  }
}

// Those of Unicode's planes that have more than ideographs and private characters.
const planes: List<Int> = [0, 1, 14]

test "a tariff has only characters that can be seen, and one spelling of each" {
  set_time_limit(120s)
  statement = each("at 0 order", "liar ash alters", "liar ash invents 1")
  for plane in planes {
    for code in max(plane << 16, 0x21)..(plane + 1) << 16 {
      char = Char.of(u32(code)) else continue
      if is_bad_in_a_line(code) { continue }
      if is_odd_space(code) or is_ignorable(code) {
        for tariff in ["{char}", "{char}free", "fr{char}ee", "free{char}", "free {char}"] {
          expect complaint("{statement} {tariff}").contains(label(code))
        }

        expect complaint("# A{char}note.{char}\ntolerate 0") == "none"
      } else {
        apart = unicode.nfd("({char})")
        expect tariff_of("{statement} ({char})") == unicode.nfc(apart)
        if apart != "({char})" {
          expect tariff_of("{statement} {apart}") == unicode.nfc(apart)
        }
      }
    }
  }
}

test "other tariffs that look alike stay different" {
  tariff =
    each("free", "Free", "fr\u{435}e", "\u{ff46}ree", "\u{fb01}xed", "m\u{b2}", "free\u{2800}")
  expect tariff_of("at 0 order {tariff}") == tariff
}
