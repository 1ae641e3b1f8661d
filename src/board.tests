import random
import ./samples { NameNumber, any_spelling, table_of }

const uneven = `{"name": "uneven", "noise": 2, "shares": {"town": 3, "total": 1}}`
const valid = `
  {
    "minimum_noise": 1.5,
    "funding_thresholds": [500, 50, 500],
    "targets": {"average_error": {"town": 4}, "town_bias": 0.5, "wrong_side_percent": 1},
    "settings": [{"name": "uneven", "noise": 2, "shares": {"town": 3, "total": 1}}]
  }
  `

// The tables that a board is read against. Their levels are total, perhaps county, and town.
const just_towns = "town,population\na,1\n"
const with_counties = "county,town,population\na,b,1\n"

fn read(text: Str, towns: Str = just_towns) -> Board { parse(text, table_of(towns)) }

fn refusal(text: Str, towns: Str = just_towns) -> Text {
  _ = read(text, towns) catch e { return e.message }
  "accepted"
}

test "a board is read, with its shares in the table's order" {
  board = read(valid)
  expect board.minimum_noise == 1.5
  expect board.thresholds == [50, 500]
  expect board.town_sizes == [1, 10, 100, 1000, 10_000]
  expect board.targets == [
    Target { measure: :average_error(1), limit: 4 },
    Target { measure: :town_bias, limit: 0.5 },
    Target { measure: :wrong_side, limit: 1 },
  ]
  expect board.settings[0].scales == [8, 2.667]
}

test "a board that doesn't make sense is refused" {
  expect refusal(valid.replace(uneven, "")) == "there are no settings"
  expect refusal(valid.replace(uneven, "{uneven}, {uneven}"))
    == "each setting needs a name of its own"
  expect refusal(valid.replace(`"uneven"`, `" "`)) == "each setting needs a name of its own"
  expect refusal(valid.replace(`, "total": 1`, "")) == "uneven has no share for total"
  expect refusal(valid.replace(`"town": 3`, `"town": 3, "city": 3`))
    == "the table has no level named city"
  expect refusal(valid.replace(`"town": 4`, `"city": 4`)) == "the table has no level named city"
  expect refusal(valid.replace(`"town": 3`, `"town": 5000`))
    == "uneven would give total a noise of over 10,000"
  expect refusal(valid.replace("500, 50, 500", ""))
    == "the target wrong_side_percent needs funding_thresholds"
  targets = `"average_error": {"town": 4}, "town_bias": 0.5, "wrong_side_percent": 1`
  expect refusal(valid.replace(targets, "")) == "there are no targets"
}

// Otherwise the report could recommend a name that it also rules out.
test "two names that would be printed alike are refused" {
  twins = [`a\u0001`, each(`a\u0002`, `a\ufffd`)].map(name => uneven.replace("uneven", name))
  expect refusal(valid.replace(uneven, twins.join(", "))) == "each setting needs a name of its own"
}

test "settings are accepted just when a reader can tell their names apart" (
  first: NameNumber,
  other: NameNumber,
  seed: Int,
) {
  var rng = random.new(seed)
  second = each(first, other)
  names: List<Text> = [any_spelling(first, edit rng), "between", any_spelling(second, edit rng)]
  settings = names.map(name => uneven.replace(`"uneven"`, json.encode(name)))
  expect refusal(valid.replace(uneven, settings.join(", ")))
    == if first == second { "each setting needs a name of its own" } else { "accepted" }
}

test "a name that shows nothing is refused" {
  expect refusal(valid.replace("uneven", each(`\u00ad`, `\u200e`, ` \ufe0f `)))
    == "each setting needs a name of its own"
}

test "a faulty field is refused by name" {
  expect refusal(valid.replace(`"minimum_noise": 1.5,`, "")).contains("minimum_noise")
  expect refusal(valid.replace("1.5", each("0", "-1", "10001", "1.5004"))).contains("minimum_noise")
  expect refusal(valid.replace("1.5,", `1.5, "minimum_noise": 1,`)).contains("minimum_noise")
}

test "a faulty share, threshold or target is refused by name" {
  expect refusal(valid.replace(`"town": 3`, `"town": 0`)).contains("shares")
  expect refusal(valid.replace(`"town": 3`, `"town": 3, "town": 1`)).contains("shares")
  expect refusal(valid.replace("500, 50", "0, 50")).contains("funding_thresholds")
  expect refusal(valid.replace("0.5", "0")).contains("town_bias")
  expect refusal(valid.replace("town_bias", "town_bais")).contains("town_bais")
}

fn with_search(fields: Str) -> Text {
  valid.replace(`"settings"`, "\"search\": {fields}, \"settings\"")
}

fn search_in(fields: Str) -> Search { read(with_search(fields)).search else panic("there is one") }

test "a search's fields are all optional" {
  expect read(valid).search is none
  expect search_in(`{}`) is Search { count: 19, runs: 10_000, seed: 0, .. }
  search = search_in(`{"step": 2, "shares": {"town": [7, 12]}, "runs": 4294967295, "seed": -3}`)
  expect search is Search { count: 3, runs: 4_294_967_295, seed: -3, .. }
  expect search.divisions.shares(search.divisions.first()) == [88, 12]
}

test "a faulty field of a search is refused by name" {
  expect refusal(with_search(each("null", "[]", "true"))).contains("search")
  expect refusal(with_search("\{\"step\": {each("0", "-5", "3", "200", "2.5", "null")}}"))
    .contains("step")
  expect refusal(with_search("\{\"runs\": {each("0", "4294967296", "null")}}")).contains("runs")
  expect refusal(with_search("\{\"seed\": {each("0.5", "9223372036854775808")}}")).contains("seed")
}

test "a faulty range is refused" {
  ends = each("[0, 50]", "[1, 101]", "[51, 50]", "[50]", "[5, 50, 60]", "[5, 50.5]", "50", "null")
  expect refusal(with_search("\{\"shares\": \{\"town\": {ends}}}")).contains("search.shares")
}

test "an unknown or repeated field or level of a search is refused" {
  expect refusal(with_search(`{"steps": 5}`)).contains("steps")
  expect refusal(with_search(`{"step": 5, "step": 5}`)).contains("step")
  expect refusal(with_search(`{"shares": {"town": [5, 9], "town": [5, 9]}}`)).contains("shares")
  expect refusal(with_search(`{"shares": {"city": [5, 9]}}`)) == "the table has no level named city"
}

test "only a search keeps the names of its settings to itself" {
  name = each("found", "noisiest")
  spelling = each("", " ", `\u200b`) + name
  expect refusal(with_search(`{}`).replace("uneven", spelling))
    == "no setting may be named {name}, since the search adds its own"
  expect refusal(valid.replace("uneven", spelling)) == "accepted"
  expect refusal(with_search(`{}`).replace("uneven", name.upper_ascii())) == "accepted"
}

fn board_ending(rest: Str) -> Text {
  `{"minimum_noise": 1, "targets": {"town_bias": 1}` + rest + "}"
}

test "only a board with a search may have no settings" {
  expect read(board_ending(`, "search": {}` + each("", `, "settings": []`))).settings.is_empty()
  expect refusal(board_ending("")) == `"settings": is needed`
  expect refusal(board_ending(`, "settings": []`)) == "there are no settings"
  expect refusal(board_ending(`, "search": {}, "settings": null`)).contains("settings")
}

test "a search with no division is refused" {
  search = each(`{"step": 100}`, `{"shares": {"total": [1, 45], "town": [1, 54]}}`)
  expect refusal(with_search(search))
    == "the search has no division that fits its step, its shares and the limit on noise"
}

test "a search may have 100,000 divisions, and no more" {
  set_time_limit(120s)
  table = table_of("a,b,c,d,town,population\na,b,c,d,e,1\n")
  tens = `"a": [1, 10], "b": [1, 10], "c": [1, 10], "d": [1, 10], "total": [1, 10]`
  text = with_search("\{\"step\": 1, \"shares\": \{{tens}}}")
    .replace(`"total": 1}`, `"total": 1, "a": 1, "b": 1, "c": 1, "d": 1}`)
  expect parse(text, table).search?.count == 100_000
  expect parse(text.replace(`"d": [1, 10]`, `"d": [1, 11]`), table) fails Invalid {
    message: "the search has over 100,000 divisions, so raise step or narrow shares",
  }
}

fn with_exact(levels: Str, rest: Str) -> Text {
  board_ending(", \"exact_levels\": {levels}, {rest}")
}

// A board whose one setting has these shares.
fn exact_board(levels: Str, shares: Str) -> Text {
  setting = "\{\"name\": \"ours\", \"noise\": 2, \"shares\": {shares}}"
  with_exact(levels, "\"settings\": [{setting}]")
}

fn scales_in(text: Str) -> List<Scale?> { read(text, with_counties).settings[0].scales }

test "exact levels come in any order, and the rest divide all the noise" {
  expect scales_in(exact_board(`["total"]`, `{"county": 1, "town": 3}`)) == [none, 8, 2.667]
  levels = each(`["total", "county"]`, `["county", "total"]`)
  expect scales_in(exact_board(levels, `{"town": 3}`)) == [none, none, 2]
}

test "a level above an exact one is exact, and takes no share" {
  text = exact_board(`["county"]`, `{"town": 3}`)
  expect read(text, with_counties).exact.count == 2 and scales_in(text) == [none, none, 2]
  expect refusal(exact_board(`["county"]`, `{"total": 1, "town": 3}`), with_counties)
    == "ours can't have a share for total, which is exact"
}

test "exact levels have to be a list of names" {
  levels = each("null", `"total"`, "[0]", "[null]", `[["total"]]`, `{"total": true}`, "true")
  expect refusal(exact_board(levels, `{"total": 1, "county": 1, "town": 1}`), with_counties)
    .contains("exact_levels")
}

test "an unknown, repeated or lowest level can't be exact" {
  shares = `{"county": 1, "town": 1}`
  expect refusal(exact_board(`["total", "Total"]`, shares), with_counties)
    == "the table has no level named Total"
  expect refusal(exact_board(`["total", "county", "total"]`, shares), with_counties)
    == "exact_levels has total twice"
  expect refusal(exact_board(`["town"]`, `{"total": 1, "county": 1}`), with_counties)
    == "the lowest level, town, can't be exact, since nobody would be protected"
}

test "just the levels that aren't exact have a share" {
  expect refusal(exact_board(`["total", "county"]`, `{"county": 1}`), with_counties)
    == "ours can't have a share for county, which is exact"
  expect refusal(exact_board(`["total"]`, `{"county": 0, "town": 1}`), with_counties)
    .contains("shares")
  expect refusal(exact_board(`["total"]`, `{"town": 1}`), with_counties)
    == "ours has no share for county"
}

// Fair shares and ranges, and those that are faulty in each way.
const written_shares: List<Text> = [
  "1",
  "0",
  "-1",
  "0.5",
  "4294967296",
  "null",
  "false",
  `"exact"`,
  "\{}",
  "[5, 90]",
  "[0, 0]",
  "[0, 50]",
  "[1, 101]",
  "[60, 50]",
  "[]",
]

test "whatever is written for an exact level, the refusal says that it's exact" {
  level = each("total", "county")
  share = "\"{level}\": {written_shares[each(0..written_shares.size)]}"
  fair = `{"name": "fair", "noise": 2, "shares": {"town": 1}}`
  ours = `{"name": "ours", "noise": 2, "shares": {"town": 1, ?}}`.replace("?", share)
  expect refusal(with_exact(`["county"]`, "\"settings\": [{fair}, {ours}]"), with_counties)
    == "ours can't have a share for {level}, which is exact"
  search = `"search": {"shares": {?}}`.replace("?", share)
  expect refusal(with_exact(`["county"]`, search), with_counties)
    == "the search can't have a share for {level}, which is exact"
}

test "a share for any other level is judged as if none were exact" {
  share = "\"town\": {written_shares[each(0..written_shares.size)]}"
  expect refusal(exact_board(`["total"]`, "\{{share}, \"county\": 1}"), with_counties)
    == refusal(exact_board("[]", "\{{share}, \"county\": 1, \"total\": 1}"), with_counties)
  search = `"search": {"shares": {?}}`.replace("?", share)
  expect refusal(with_exact(`["total"]`, search), with_counties)
    == refusal(with_exact("[]", search), with_counties)
}

// Each fault is a piece of `faultless`, what takes its place, and part of the refusal.
const faults: List<(Text, Text, Text)> = [
  (`"minimum_noise": 1`, `"minimum_noise": 0`, "minimum_noise"),
  (`"name": "b"`, `"name": "a"`, "each setting needs a name of its own"),
  (`"name": "c"`, `"name": "found"`, "no setting may be named found"),
  ("[5]", "[]", "needs funding_thresholds"),
  (`["total"]`, `["total", "total"]`, "exact_levels has total twice"),
  (`{"town": 9}`, `{"city": 9}`, "no level named city"),
  (`"county": 2, `, "", "a has no share for county"),
  (`"county": 3`, `"total": 3`, "b can't have a share for total"),
  (`"county": 4`, `"county": 40000`, "c would give town a noise of over"),
  (`"shares": {}`, `"shares": {"total": [5, 5]}`, "the search can't have a share for total"),
  (`"step": 5`, `"step": 100`, "the search has no division"),
]

const faultless = `
  {
    "exact_levels": ["total"],
    "search": {"step": 5, "shares": {}},
    "settings": [
      {"name": "a", "noise": 1, "shares": {"county": 2, "town": 1}},
      {"name": "b", "noise": 1, "shares": {"county": 3, "town": 1}},
      {"name": "c", "noise": 1, "shares": {"county": 4, "town": 1}}
    ],
    "targets": {"average_error": {"town": 9}, "wrong_side_percent": 9},
    "funding_thresholds": [5],
    "minimum_noise": 1
  }
  `

test "a board with several faults is refused for the first of these" {
  var text = Text(faultless)
  expect refusal(text, with_counties) == "accepted"
  for (before, after, message) in faults.reversed() {
    text = text.replace(before, after)
    expect refusal(text, with_counties).contains(message)
  }
}

test "a share that can't be read gives way to a fault in the exact levels or their shares" {
  text = faultless.replace(`"county": 2`, `"county": 0`)
  expect refusal(text.replace(`"name": "b"`, `"name": "a"`), with_counties).contains("at least 1")
  expect refusal(text.replace(`["total"]`, `["town"]`), with_counties).contains("the lowest level")
  expect refusal(text.replace(`"county": 3`, `"total": 3`), with_counties)
    == "b can't have a share for total, which is exact"
}

test "but a fault that comes before it in the JSON doesn't" {
  text = faultless.replace(`"step": 5`, `"step": 3`).replace(`"county": 3`, `"total": 0`)
  expect refusal(text, with_counties).contains("must divide 100")
}
