// Reads the text that describes a network and what happens to it. README.md gives the format.
import unicode
import ./liar { Liar, Lie }
import ./meter { Order, VouchLimit }
import ./routes { NodeId, source }

// A network that lost every message would never settle.
const max_loss_percent = 99

pub type LossPercent = Int where 0 <= it <= max_loss_percent

pub type Action = issue(tariff: Text) | begin_outage(NodeId) | end_outage(NodeId)

pub data Cue { tick: Size, action: Action }

pub data Scenario {
  names: Set<Text> = Set(),  // This and `neighbors` are in order of id, so the source is first.
  neighbors: List<List<NodeId>> = [],
  plain_count: u32 = 0,
  own_counts: Map<NodeId, u32> = Map(),  // For these meters, it replaces the plain count.
  vouch_limit: VouchLimit? = none,
  liars: List<Liar> = [],
  loss_percent: LossPercent = 0,
  script: List<Cue> = [],  // Sorted by tick, and in the text's order within a tick.
}

pub data Invalid { reason: Text, line_number: Int? = none }

pub spec fn restarts_under_way(script: [Cue], id: NodeId) -> Int {
  script.count(cue => cue.action == :begin_outage(id))
    - script.count(cue => cue.action == :end_outage(id))
}

pub spec fn ends_each_restart(script: [Cue]) -> Bool {
  every id: NodeId { restarts_under_way(script, id) == 0 }
}

// The events of tick 0.
pub fn Scenario.opening(self) -> [Cue] {
  @script[..@script.find_where(cue => cue.tick > 0) else @script.size]
}

// Whether the meter is down once all of tick 0's events are over.
pub fn Scenario.starts_down(self, id: NodeId) -> Bool {
  opening = @opening()
  opening.count(cue => cue.action == :begin_outage(id))
    > opening.count(cue => cue.action == :end_outage(id))
}

pub fn parse(text: Str) -> Scenario {
  claim if succeeds { ends_each_restart(result.script) }

  var scenario = Scenario {}, keywords_seen = Set<Text>()
  for index, line in split_lines(text) {
    scenario.add_line(line, edit keywords_seen) catch e {
      fail Invalid { ..e, line_number: index + 1 }
    }
  }

  for keyword in ["source", "tolerate"] {
    if not keywords_seen.has(keyword) { fail Invalid { reason: "there's no `{keyword}` line" } }
  }

  scenario.script.sort_by(cue => cue.tick)
  scenario
}

// Each line loses one carriage return at its end, and no more. `Str.lines` would leave the last
// line's, and that couldn't be told from the first of two.
fn split_lines(text: Str) -> List<Str> {
  text.trim_prefix("\u{feff}").split('\n').map(line => line.trim_suffix("\r"))
}

// An editor may show such a character as the end of a line, or not at all.
fn may_hide_a_statement(char: Char) -> Bool {
  char != '\t' and unicode.category(char) is :control | :line_separator | :paragraph_separator
}

fn code_point(char: Char) -> Text { "U+{Int(char).hex(4).upper_ascii()}" }

fn Scenario.add_line(edit self, line: Str, edit keywords_seen: Set<Text>) {
  if line.chars.first_where(may_hide_a_statement) is some(char) {
    fail Invalid { reason: "{code_point(char)} isn't allowed in a line" }
  }

  words = line.words().list()
  keyword = words.first() else return
  if keyword.starts_with("#") { return }
  @add_statement(words, is_keyword_new: keywords_seen.add(keyword))
}

fn Scenario.add_statement(edit self, words: [Str], is_keyword_new: Bool) {
  claim if succeeds and ends_each_restart(old @script) { ends_each_restart(@script) }

  match words {
    ["tolerate", count, "at", ..] => {
      if is_keyword_new {
        fail Invalid { reason: "expected a plain `tolerate COUNT` above" }
      }

      @add_own_counts(count, words[3..])
    }
    ["source" | "tolerate" | "loss" | "vouch", ..] if not is_keyword_new => fail Invalid {
      reason: "`{words[0]}` is given twice",
    }
    ["source", name] => _ = @find_or_add_node(name)
    _ if @names.is_empty() => fail Invalid { reason: "expected `source NAME` first" }
    ["tolerate", count] => @plain_count = parse_number(count)
    ["loss", percent] => @loss_percent = parse_loss(percent)
    ["vouch", limit] => @vouch_limit = VouchLimit(parse_number(limit, least: 1))
    ["link", name, _, ..] => for other in words[2..] { @add_link(name, other) }
    ["liar", name, "silent"] => @add_liar(name, :silent)
    ["liar", name, "alters", _, ..] => @add_liar(name, :alters(parse_tariff(words[3..])))
    ["liar", name, "invents", number, _, ..] => {
      order = Order { number: parse_number(number), tariff: parse_tariff(words[4..]) }
      @add_liar(name, :invents(order))
    }
    ["at", tick, "order", _, ..] => @add_cue(tick, :issue(parse_tariff(words[3..])))
    ["at", tick, "restart", name, "for", ticks] => @add_restart(tick, name, ticks)
    else => fail Invalid { reason: "expected {expected_form(words[0])}" }
  }
}

table expected_form(keyword: Str) -> Str {
  "tolerate" => "`tolerate COUNT`"
  "loss"     => "`loss PERCENT`"
  "vouch"    => "`vouch LIMIT`"
  "link"     => "`link NAME NEIGHBOR...`"
  "liar"     => "`liar METER`, then `silent`, `alters TARIFF` or `invents NUMBER TARIFF`"
  "at"       => "`at TICK order TARIFF` or `at TICK restart METER for TICKS`"
  else       => "`tolerate`, `link`, `loss`, `vouch`, `liar` or `at`"
}

fn Scenario.find_or_add_node(edit self, name: Str) -> NodeId {
  if @names.position(name) is some(id) { return id }
  if not name.bytes.all(byte => byte.is_letter() or byte.is_digit() or byte is '-' | '_') {
    fail Invalid { reason: "`{name}` isn't a name: use ASCII letters, digits, - and _" }
  }

  @names.add(name)
  @neighbors.push([])
  @names.size - 1
}

fn Scenario.find_meter(self, name: Str) -> NodeId {
  id = @names.position(name) else fail Invalid { reason: "`{name}` isn't in any link above" }
  if id == source {
    fail Invalid { reason: "`{name}` is the source, not a meter" }
  }

  id
}

fn Scenario.add_link(edit self, name: Str, other_name: Str) {
  if name == other_name {
    fail Invalid { reason: "`{name}` can't be its own neighbor" }
  }

  id = @find_or_add_node(name)
  other = @find_or_add_node(other_name)
  @neighbors[id].push_unique(other)
  @neighbors[other].push_unique(id)
}

fn Scenario.add_own_counts(edit self, word: Str, names: [Str]) {
  if names.is_empty() {
    fail Invalid { reason: "expected `tolerate COUNT at METER...`" }
  }

  count = parse_number(word, most: @plain_count)
  for name in names {
    id = @find_meter(name)
    if @own_counts.has(id) {
      fail Invalid { reason: "`{name}` already has a count of its own" }
    }

    @own_counts[id] = count
  }
}

fn Scenario.add_liar(edit self, name: Str, take lie: Lie) {
  id = @find_meter(name)
  if @liars.any(liar => liar.id == id) { fail Invalid { reason: "`{name}` is already a liar" } }
  @liars.push(Liar { id, lie })
}

fn Scenario.add_cue(edit self, tick: Str, take action: Action) {
  @script.push(Cue { tick: parse_number(tick), action })
}

fn Scenario.add_restart(edit self, tick: Str, name: Str, ticks_off: Str) {
  id = @find_meter(name)
  end: Size = parse_number(tick) + parse_number(ticks_off)
  @add_cue(tick, :begin_outage(id))
  @script.push(Cue { tick: end, action: :end_outage(id) })
}

// Plain digits, with no sign.
fn parse_number(word: Str, least: u32 = 0, most: u32 = u32.max_value()) -> u32 {
  check_range(word, word.parse_digits(10), least, most)
}

// A loss is the only number that may have a sign, as in `loss +20`.
fn parse_loss(word: Str) -> LossPercent {
  LossPercent(check_range(word, word.to_int(), 0, max_loss_percent))
}

fn check_range(word: Str, parsed: Int?, least: u32, most: u32) -> u32 {
  if parsed is some(number) and least <= number <= most { return u32(number) }
  fail Invalid { reason: "`{word}` isn't a number from {least} to {most}" }
}

// Liars help each other only if their tariffs are equal, so a difference that the scenario's author
// can't see would hide a break-in.
fn parse_tariff(words: [Str]) -> Text {
  tariff = words.join(" ")
  if tariff.chars.first_where(is_unseen) is some(char) {
    fail Invalid { reason: "the tariff has {code_point(char)}, which can't be seen" }
  }

  if words.any(word => word.starts_with("#") or word.ends_with("#")) {
    fail Invalid { reason: "a comment needs a line of its own" }
  }

  unicode.nfc(tariff)
}

fn is_unseen(char: Char) -> Bool {
  (char.is_space() and char != ' ')
    or unicode.is_default_ignorable(char)
    or char.is_unsafe_to_print()
}
