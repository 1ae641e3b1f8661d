import random
import ./samples { NameNumber, any_spelling, table_of }

const uneven = `{"name": "uneven", "noise": 2, "shares": {"town": 3, "total": 1}}`
const valid = `
  {
    "minimum_noise": 1.5,
    "funding_thresholds": [500, 50, 500],
    "targets": {"average_error": {"town": 4}, "town_bias": 0.5, "wrong_side_percent": 1},
    "settings": [{"name": "uneven", "noise": 2, "shares": {"town": 3, "total": 1}}]
  }
  `

fn read(text: Str) -> Board { parse(text, table_of("town,population\na,1\n")) }

test "a board is read, with its shares in the table's order" {
  board = read(valid)
  expect board.minimum_noise == 1.5
  expect board.thresholds == [50, 500]
  expect board.town_sizes == [1, 10, 100, 1000, 10_000]
  expect board.targets == [
    Target { measure: :average_error(1), limit: 4 },
    Target { measure: :town_bias, limit: 0.5 },
    Target { measure: :wrong_side, limit: 1 },
  ]
  expect board.settings[0].scales == [8, 2.667]
}

fn refusal(before: Str, after: Str) -> Text {
  _ = read(valid.replace(before, after)) catch e { return e.message }
  "accepted"
}

test "a board that doesn't make sense is refused" {
  expect refusal(uneven, "") == "there are no settings"
  expect refusal(uneven, "{uneven}, {uneven}") == "each setting needs a name of its own"
  expect refusal(`"uneven"`, `" "`) == "each setting needs a name of its own"
  expect refusal(`, "total": 1`, "") == "uneven has no share for total"
  expect refusal(`"town": 3`, `"town": 3, "city": 3`) == "the table has no level named city"
  expect refusal(`"town": 4`, `"city": 4`) == "the table has no level named city"
  expect refusal(`"town": 3`, `"town": 5000`) == "uneven would give total a noise of over 10,000"
  expect refusal("500, 50, 500", "") == "the target wrong_side_percent needs funding_thresholds"
  expect refusal(`"average_error": {"town": 4}, "town_bias": 0.5, "wrong_side_percent": 1`, "")
    == "there are no targets"
}

// Otherwise the report could recommend a name that it also rules out.
test "two names that would be printed alike are refused" {
  twins = [`a\u0001`, each(`a\u0002`, `a\ufffd`)].map(name => uneven.replace("uneven", name))
  expect refusal(uneven, twins.join(", ")) == "each setting needs a name of its own"
}

test "settings are accepted just when a reader can tell their names apart" (
  first: NameNumber,
  other: NameNumber,
  seed: Int,
) {
  var rng = random.new(seed)
  second = each(first, other)
  names: List<Text> = [any_spelling(first, edit rng), "between", any_spelling(second, edit rng)]
  settings = names.map(name => uneven.replace(`"uneven"`, json.encode(name)))
  expect refusal(uneven, settings.join(", "))
    == if first == second { "each setting needs a name of its own" } else { "accepted" }
}

test "a name that shows nothing is refused" {
  expect refusal("uneven", each(`\u00ad`, `\u200e`, ` \ufe0f `))
    == "each setting needs a name of its own"
}

test "a faulty field is refused by name" {
  expect refusal(`"minimum_noise": 1.5,`, "").contains("minimum_noise")
  expect refusal("1.5", each("0", "-1", "10001", "1.5004")).contains("minimum_noise")
  expect refusal("1.5,", `1.5, "minimum_noise": 1,`).contains("minimum_noise")
}

test "a faulty share, threshold or target is refused by name" {
  expect refusal(`"town": 3`, `"town": 0`).contains("shares")
  expect refusal(`"town": 3`, `"town": 3, "town": 1`).contains("shares")
  expect refusal("500, 50", "0, 50").contains("funding_thresholds")
  expect refusal("0.5", "0").contains("town_bias")
  expect refusal("town_bias", "town_bais").contains("town_bais")
}

fn with_search(fields: Str) -> Text {
  valid.replace(`"settings"`, "\"search\": {fields}, \"settings\"")
}

fn search_in(fields: Str) -> Search { read(with_search(fields)).search else panic("there is one") }

fn search_refusal(fields: Str) -> Text { refusal(valid, with_search(fields)) }

test "a search's fields are all optional" {
  expect read(valid).search is none
  expect search_in(`{}`) is Search { count: 19, runs: 10_000, seed: 0, .. }
  search = search_in(`{"step": 2, "shares": {"town": [7, 12]}, "runs": 4294967295, "seed": -3}`)
  expect search is Search { count: 3, runs: 4_294_967_295, seed: -3, .. }
  expect search.divisions.shares(search.divisions.first()) == [88, 12]
}

test "a faulty field of a search is refused by name" {
  expect search_refusal(each("null", "[]", "true")).contains("search")
  expect search_refusal("\{\"step\": {each("0", "-5", "3", "200", "2.5", "null")}}")
    .contains("step")
  expect search_refusal("\{\"runs\": {each("0", "4294967296", "null")}}").contains("runs")
  expect search_refusal("\{\"seed\": {each("0.5", "9223372036854775808")}}").contains("seed")
}

test "a faulty range is refused" {
  ends = each("[0, 50]", "[1, 101]", "[51, 50]", "[50]", "[5, 50, 60]", "[5, 50.5]", "50", "null")
  expect search_refusal("\{\"shares\": \{\"town\": {ends}}}").contains("search.shares")
}

test "an unknown or repeated field or level of a search is refused" {
  expect search_refusal(`{"steps": 5}`).contains("steps")
  expect search_refusal(`{"step": 5, "step": 5}`).contains("step")
  expect search_refusal(`{"shares": {"town": [5, 9], "town": [5, 9]}}`).contains("shares")
  expect search_refusal(`{"shares": {"city": [5, 9]}}`) == "the table has no level named city"
}

test "only a search keeps the names of its settings to itself" {
  name = each("found", "noisiest")
  spelling = each("", " ", `\u200b`) + name
  expect refusal(valid, with_search(`{}`).replace("uneven", spelling))
    == "no setting may be named {name}, since the search adds its own"
  expect refusal("uneven", spelling) == "accepted"
  expect refusal(valid, with_search(`{}`).replace("uneven", name.upper_ascii())) == "accepted"
}

fn board_ending(rest: Str) -> Text {
  `{"minimum_noise": 1, "targets": {"town_bias": 1}` + rest + "}"
}

test "only a board with a search may have no settings" {
  expect read(board_ending(`, "search": {}` + each("", `, "settings": []`))).settings.is_empty()
  expect refusal(valid, board_ending("")) == `"settings": is needed`
  expect refusal(valid, board_ending(`, "settings": []`)) == "there are no settings"
  expect refusal(valid, board_ending(`, "search": {}, "settings": null`)).contains("settings")
}

test "a search with no division is refused" {
  expect search_refusal(each(`{"step": 100}`, `{"shares": {"total": [1, 45], "town": [1, 54]}}`))
    == "the search has no division that fits its step, its shares and the limit on noise"
}

test "a search may have 100,000 divisions, and no more" {
  set_time_limit(120s)
  table = table_of("a,b,c,d,town,population\na,b,c,d,e,1\n")
  tens = `"a": [1, 10], "b": [1, 10], "c": [1, 10], "d": [1, 10], "total": [1, 10]`
  text = with_search("\{\"step\": 1, \"shares\": \{{tens}}}")
    .replace(`"total": 1}`, `"total": 1, "a": 1, "b": 1, "c": 1, "d": 1}`)
  expect parse(text, table).search?.count == 100_000
  expect parse(text.replace(`"d": [1, 10]`, `"d": [1, 11]`), table) fails Invalid {
    message: "the search has over 100,000 divisions, so raise step or narrow shares",
  }
}

// A board whose one setting has these shares, for the levels total, county and town.
fn exact_board(levels: Str, shares: Str) -> Board {
  setting = "\{\"name\": \"ours\", \"noise\": 2, \"shares\": {shares}}"
  text = board_ending(", \"exact_levels\": {levels}, \"settings\": [{setting}]")
  parse(text, table_of("county,town,population\na,b,1\n"))
}

fn exact_refusal(levels: Str, shares: Str) -> Text {
  _ = exact_board(levels, shares) catch e { return e.message }
  "accepted"
}

test "exact levels come in any order, and the rest divide all the noise" {
  expect exact_board(`["total"]`, `{"county": 1, "town": 3}`).settings[0].scales == [none, 8, 2.667]
  levels = each(`["total", "county"]`, `["county", "total"]`)
  expect exact_board(levels, `{"town": 3}`).settings[0].scales == [none, none, 2]
}

test "a level above an exact one is exact, and takes no share" {
  expect exact_board(`["county"]`, `{"town": 3}`).settings[0].scales == [none, none, 2]
  expect exact_refusal(`["county"]`, `{"total": 1, "town": 3}`)
    == "ours can't have a share for total, which is exact"
}

test "exact levels have to be a list of names" {
  levels = each("null", `"total"`, "[0]", "[null]", `[["total"]]`, `{"total": true}`, "true")
  expect exact_refusal(levels, `{"total": 1, "county": 1, "town": 1}`).contains("exact_levels")
}

test "an unknown, repeated or lowest level can't be exact" {
  shares = `{"county": 1, "town": 1}`
  expect exact_refusal(`["total", "Total"]`, shares) == "the table has no level named Total"
  expect exact_refusal(`["total", "county", "total"]`, shares) == "exact_levels has total twice"
  expect exact_refusal(`["town"]`, `{"total": 1, "county": 1}`)
    == "the lowest level, town, can't be exact, since nobody would be protected"
}

test "just the levels that aren't exact have a share" {
  expect exact_refusal(`["total", "county"]`, `{"county": 1}`)
    == "ours can't have a share for county, which is exact"
  expect exact_refusal(`["total"]`, `{"county": 0, "town": 1}`).contains("shares")
  expect exact_refusal(`["total"]`, `{"town": 1}`) == "ours has no share for county"
}

// Fair shares and ranges, and those that are faulty in each way.
const written_shares: List<Text> = [
  "1",
  "0",
  "-1",
  "0.5",
  "4294967296",
  "null",
  "false",
  `"exact"`,
  "\{}",
  "[5, 90]",
  "[0, 0]",
  "[0, 50]",
  "[1, 101]",
  "[60, 50]",
  "[]",
]

// `?` stands for a level and what's written for it.
fn share_refusal(exact: Str, rest: Str, level: Str, written: Str) -> Text {
  text = board_ending(", \"exact_levels\": {exact}, {rest.replace("?", "\"{level}\": {written}")}")
  _ = parse(text, table_of("county,town,population\na,b,1\n")) catch e { return e.message }
  "accepted"
}

test "whatever is written for an exact level, the refusal says that it's exact" {
  (level, written) = (each("total", "county"), written_shares[each(0..written_shares.size)])
  fair = `{"name": "fair", "noise": 2, "shares": {"town": 1}}`
  ours = `{"name": "ours", "noise": 2, "shares": {"town": 1, ?}}`
  expect share_refusal(`["county"]`, "\"settings\": [{fair}, {ours}]", level, written)
    == "ours can't have a share for {level}, which is exact"
  expect share_refusal(`["county"]`, `"search": {"shares": {?}}`, level, written)
    == "the search can't have a share for {level}, which is exact"
}

test "a share for any other level is judged as if none were exact" {
  written = written_shares[each(0..written_shares.size)]
  ours = `"settings": [{"name": "ours", "noise": 2, "shares": {?, "county": 1, "total": 1}}]`
  expect share_refusal(`["total"]`, ours.replace(`, "total": 1`, ""), "town", written)
    == share_refusal("[]", ours, "town", written)
  search = `"search": {"shares": {?}}`
  expect share_refusal(`["total"]`, search, "town", written)
    == share_refusal("[]", search, "town", written)
}
