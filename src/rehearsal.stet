// Tries the afternoon out, to find which ladles my moments leave and where her own stripes can go.
part of kitchen

spec fn lines_of(cues: [Cue]) -> [Line] { cues.map(cue => line_of(cue)) }

spec fn are_mine_in_order(lines: [Line]) -> Bool {
  lines.size > 0 and every at, line in lines {
    line.cause is :mine(_) and (at == 0 or lines[at - 1].at <= line.at)
  }
}

spec fn has_lived(kitchen: Kitchen, lines: [Line]) -> Bool {
  lines_told(kitchen.events) == lines
    and follows_my_lines(kitchen)
    and kitchen.pours.size > 0
    and lines.last() is some(last)
    and is_in_time_for(kitchen, last.at)
}

// Runs the afternoon as far as my last moment.
fn rehearse(cues: [Cue], take quiet_times: List<Int>, seed: Int) -> Kitchen {
  proved require are_mine_in_order(lines_of(cues))
  claim has_lived(result, lines_of(cues))

  var kitchen = Kitchen.new(cues[0].at, quiet_times, seed)
  for at in 0..cues.size {
    invariant is_in_time_for(kitchen, cues[max(at - 1, 0)].at)
      and (at == 0 or kitchen.pours.size > 0)

    kitchen.carry_on_until_due(cues[at..])
    kitchen.attend(cues[at..])
  }

  kitchen
}

fn Kitchen.my_events(self) -> List<Event> { @events.filter(event => event.cause != :hers) }

fn Kitchen.ladles_taken(self) -> List<Int> { @my_events().map(event => event.ladles) }

// Returns the first of my moments that her own stripes got in the way of. `alone` has the ladles
// that each takes without them.
fn Kitchen.first_hindered(self, alone: [Int]) -> Int? {
  for at, event in @my_events() {
    is_short = event.ladles < alone[at]
    if event.cause == :mine(:hurry) {
      covers_hers = event.ladles == 1 and @pours[event.stripe - 1].manner == :quiet
      if covers_hers or (is_short and event.stripe == stripe_count - 1) { return at }
    } else if is_short {
      return at
    }
  }

  none
}

// Returns how many ladles each of my moments takes without her own stripes, and promises them. One
// that was saved for a later moment, and then left over, goes to a wait if that costs no moment a
// ladle.
fn share_ladles(edit cues: List<Cue>, seed: Int) -> List<Int> {
  proved require are_mine_in_order(lines_of(cues))
  claim lines_of(cues) == lines_of(old cues)

  first_try = rehearse(cues, [], seed)
  var taken = first_try.ladles_taken()
  for at in 0..cues.size { cues[at].is_promised = taken[at] > 0 }
  for wait in first_try.passed_over {
    if taken.sum() == stripe_count { break }
    cues[wait].is_promised = true
    taken[wait] = 1
    if rehearse(cues, [], seed).ladles_taken() != taken {
      cues[wait].is_promised = false
      taken[wait] = 0
    }
  }

  taken
}

// Fits her own stripes round my moments. The plan can only guess at that, since each stripe changes
// how long the later ones take to set, so it's tried in the steamer until it works.
fn arrange(day: Afternoon, seed: Int) -> Kitchen {
  proved require afternoon.is_in_order(day)
  claim has_lived(result, lines_written(day))

  var cues = plan.cues(day)
  wanted = cues.map(cue => plan.ladles_wanted(cue.cause))
  roomy = rehearse(cues, plan.quiet_times(plan.lulls_after(day, wanted)), seed)
  if roomy.ladles_taken() == wanted or roomy.ladles_taken().sum() == stripe_count { return roomy }

  alone = share_ladles(edit cues, seed)
  var lulls = plan.lulls_after(day, alone)
  loop {
    kitchen = rehearse(cues, plan.quiet_times(lulls), seed)
    hindered = kitchen.first_hindered(alone) else return kitchen
    plan.put_off(edit lulls, hindered)
  }
}
