// Simulates and counts one batch of a family in 16-bit lanes.
part of job

// Returns a bit for each setting that's worth trying in 16-bit lanes. A draw's average size is
// about a twentieth of its reach, and a family's have to add up to less than 2^16.
fn narrow_settings(subject: Subject) -> u8 {
  var settings: u8 = 0
  if subject.family.depth == 0 { return 0 }
  for setting, reach in subject.block.group.decks[subject.family.depth].reaches {
    if reach is some(size) and subject.truths.size * size < 1 << 20 { settings |= 1 << setting }
  }

  settings
}

// Returns a bit for each of the `seats` that it finished.
simd fn Worker.run_narrow(
  edit self,
  subject: Subject,
  seats: u8,
  batch: Size,
  wanted: u64,
  edit dice: BatchDice,
) -> u8 {
  simd512.enable()
  (size, depth) = (subject.truths.size, subject.family.depth)
  shared = subject.block.group.decks[depth]
  edit slots = @slots[..size]
  shared.draw(edit dice, edit slots, edit @draw_sums)
  rolls = SplitRolls([dice[0].roll(), dice[1].roll()])

  for seat in Seats(seats) {
    reach = shared.reaches[seat] else panic("the setting is in the deck")
    parent = @held[depth - 1].short_errors(Spot { place: subject.family.parent, batch, seat })
    @searches[seat].start(slots, reach, @draw_sums[seat], parent)
  }

  var done =
    narrow.find_cuts(edit @searches, seats, edit slots, subject.by_size, subject.error_limit)
  for seat in Seats(done) {
    var distances: Unsigned = [0; batch_size]
    adds_up = @searches[seat].apply(seat, edit slots, rolls, edit distances)
    counted = if adds_up { wanted } else { 0 }
    if counted != u64.max_value() { take_back(seat, edit slots, edit distances, counted) }
    if not adds_up {
      done &= ~(1 << seat)
      continue
    }

    setting = subject.block.group.first + seat
    if subject.family.is_owned {
      var distance: u32 = 0
      for k in 0..batch_size { distance = distance +% distances[k] }
      @sums.add(Figure { setting, kind: :distance(depth) }, distance)
    }

    if subject.is_towns {
      count_crossings(
        edit @sums,
        setting,
        seat,
        slots,
        subject.nears,
        @searches[seat].error_bound,
        wanted,
      )
    } else {
      edit held = @held[depth]
      for i, each in slots {
        held.set_short(Spot { place: i, batch, seat }, each.rows[seat])
      }
    }
  }

  done
}

// Takes the lanes that aren't `counted` back out of the sums.
inline fn take_back(seat: Seat, edit slots: [Slot], edit distances: Unsigned, counted: u64) {
  var spare: Short = [0; batch_size]
  for k in 0..batch_size {
    spare[k] = if (counted >> k) & 1 == 1 { 0 } else { -1 }
  }

  for k in 0..batch_size { distances[k] &= ~u16.wrap(spare[k]) }
  for edit each in slots {
    var errors: Short = [0; batch_size]
    for k in 0..batch_size { errors[k] = each.rows[seat][k] & spare[k] }
    edit net = each.nets[seat]
    for k in 0..lane_count { net[k] = net[k] -% errors[k] -% errors[lane_count + k] }
  }
}

inline fn count_crossings(
  edit sums: Sums,
  setting: Size,
  seat: Seat,
  slots: [Slot],
  nears: [Near],
  bound: Int,
  wanted: u64,
) {
  for near in nears {
    if near.distance > bound { break }
    row = slots[Int(near.position)].rows[seat]
    funded = masks.bitmask_x64(k => row[k] >= near.gap)
    truly_funded = 0 -% u64(near.counter & 1)
    sums.add(
      Figure { setting, kind: :crossed(near.counter) },
      ((funded ^ truly_funded) & wanted).count_ones(),
    )
  }
}

// Adds a block's nets for the first `size` slots to the job's.
inline fn Worker.collect_nets(edit self, subject: Subject, size: Size) {
  for i, each in @slots[..size] {
    nets = add_lanes(each.nets)
    for seat in 0..subject.block.group.size {
      @sums.add(
        Figure { setting: subject.block.group.first + seat, kind: :net(subject.family.start + i) },
        nets[seat],
      )
    }
  }
}

// Returns the sum of each row.
inline fn add_lanes(rows: [Half; group_size]) -> [i32; group_size] {
  var pairs = [[u32(0); 16]; group_size]
  for seat in 0..group_size {
    for k in 0..16 {
      pairs[seat][k] = u32.wrap(i32(rows[seat][2 * k]) + rows[seat][2 * k + 1])
    }
  }

  var total = [u32(0); 16], sums = [i32(0); group_size]
  for column in deck.transpose(pairs) {
    for k in 0..16 { total[k] = total[k] +% column[k] }
  }

  for seat in 0..group_size {
    sums[seat] = i32.wrap(total[seat] +% total[group_size + seat])
  }

  sums
}
