# Prints a made-up national table: about 100,000 towns in 3,000 counties and 50 states. The sizes of
# counties and of towns are both log-normal. It has its own generator, so every awk prints the same.
function uniform() {
  seed = seed * 16807 % 2147483647
  return seed / 2147483647
}

function log_normal(median, spread,    radius) {
  radius = sqrt(-2 * log(uniform()))
  return median * exp(spread * radius * cos(6.283185307 * uniform()))
}

function pick(words, count) { return words[1 + int(count * uniform())] }

function new_name(parent,    name) {
  do {
    name = pick(starts, start_count)
    if (uniform() < 0.5) name = name tolower(pick(starts, start_count))
    name = name pick(ends, end_count)
  } while ((parent, name) in used)
  used[parent, name] = 1
  return name
}

BEGIN {
  seed = 20270108
  start_count = split("Ash Bel Brook Cor Dun El Fair Glen Har Iron Kings Lake Mill Nor Oak Pine" \
    " Red Stan Thorn Up Wes Wood", starts)
  end_count = split("burg dale field ford haven port ridge ton ville wood", ends)
  for (i = 0; i < 50; i++) states[i] = new_name("")

  print "state,county,town,population"
  for (i = 0; i < 3000; i++) {
    state = states[int(50 * (i / 3000) ^ 1.3)]
    county = state "," new_name(state) " County"
    towns = 1 + int(log_normal(22, 0.9))
    if (towns > 600) towns = 600
    for (; towns > 0; towns--) {
      name = new_name(county)
      printf "%s,%s,%d\n", county, name, log_normal(200, 2.33)
    }
  }
}
