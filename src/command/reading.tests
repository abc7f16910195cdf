// The text that the command accepts as a scenario, and how it refuses the rest.
import server/scenarios
import ../main { expect_refusal, expect_report, expect_summary, square }

with scenarios

test "a comment after a tariff is refused" {
  two_liars = """
    source depot
    tolerate 1
    link depot ash birch
    link elm ash birch
    liar ash alters free # hacked in May
    liar birch alters free # hacked in June
    at 0 order peak
    """
  expect_refusal(two_liars, "line 5: a comment needs a line of its own")
  expect_refusal(
    "source depot\ntolerate 1\nlink depot ash\nat 0 order day #2\n",
    "line 4: a comment needs a line of its own",
  )
}

test "a comment that touches a tariff is refused" {
  input = "{square}liar ash alters free# hacked in May\nliar birch alters free\n"
  expect_refusal(input, "line 6: a comment needs a line of its own")
}

test "a # inside a word is part of the tariff" {
  expect_report(
    """
      source depot
      tolerate 0
        # The sign inside a word is part of the tariff.
      at 0 order band#2
      """,
    """
          0  depot issues order 1 "band#2"

      Real order 1 "band#2": accepted by 0 of 0 honest meters.
      Settled at tick 10.
      Messages: 0 kept, 0 redundant, 0 with a loop, 0 with a false last hop, 0 lost.
      """,
  )
}

test "a character that can't be seen is refused, and doesn't hide a break-in" {
  (liars, reason) = each(
    (
      "liar ash alters free\u{a0}# hacked in May\nliar birch alters free\n",
      "line 6: the tariff has U+00A0, which can't be seen",
    ),
    (
      "liar ash alters free\nliar birch alters free\u{200b}\n",
      "line 7: the tariff has U+200B, which can't be seen",
    ),
    (
      "liar ash alters free\n# The second one.\rliar birch alters free\n",
      "line 7: U+000D isn't allowed in a line",
    ),
    ("liar ash alters free\u{c}liar birch alters free\n", "line 6: U+000C isn't allowed in a line"),
  )
  expect_refusal(square + liars, reason)
}

test "a character that no line may have is named before the line's other faults" {
  expect_refusal(
    "source depot\ntolerate 1\nlink depot ash\nat 0 order peak\u{a0}# note\u{2028}\n",
    "line 4: U+2028 isn't allowed in a line",
  )
}

test "two ways to write an accent tell the same lie" {
  expect_summary(
    "{square}liar ash alters caf\u{e9}\nliar birch alters cafe\u{301}\n",
    """
      This network has 2 liars, but its meters tolerate only 1.
      Real order 1 "peak 31c": accepted by 0 of 1 honest meter.
        With no route: cedar
      Forged order 1 "caf\u{e9}": accepted by 1 of 1 honest meter.
      """,
    exit_code: 1,
  )
}

test "a byte-order mark, tabs, CR LF and a pasted comment are fine" {
  input = "\u{feff}source depot\r\ntolerate 1\r\n# Pasted\u{a0}from a\u{200b} page#\r\n"
    + "link\tdepot ash birch\r\nlink elm ash birch\r\nat 0 order band#2\t0,31 €\r"
  expect_summary(input, `Real order 1 "band#2 0,31 €": accepted by 3 of 3 honest meters.`)
}
