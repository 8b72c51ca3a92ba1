// Tries the afternoon out, to find which ladles my moments leave and where her own stripes can go.
part of kitchen

spec fn lines_of(cues: [Cue]) -> [Line] { cues.map(cue => line_of(cue)) }

spec fn are_mine_in_order(lines: [Line]) -> Bool {
  lines.size > 0 and every at, line in lines {
    line.cause is :mine(_) and (at == 0 or lines[at - 1].at <= line.at)
  }
}

spec fn has_lived(kitchen: Kitchen, lines: [Line]) -> Bool {
  lines_told(kitchen.events) == lines
    and follows_my_lines(kitchen)
    and kitchen.pours.size > 0
    and lines.last() is some(last)
    and is_in_time_for(kitchen, last.at)
}

// Runs the afternoon as far as my last moment.
fn rehearse(cues: [Cue], take quiet_times: List<Int>, seed: Int) -> Kitchen {
  proved require are_mine_in_order(lines_of(cues))
  claim has_lived(result, lines_of(cues))

  var kitchen = Kitchen.new(cues[0].at, quiet_times, seed)
  for at in 0..cues.size {
    invariant is_in_time_for(kitchen, cues[max(at - 1, 0)].at)
      and (at == 0 or kitchen.pours.size > 0)

    kitchen.carry_on_until_due(cues[at..])
    kitchen.attend(cues[at..])
  }

  kitchen
}

fn Kitchen.my_events(self) -> List<Event> { @events.filter(event => event.cause != :hers) }

fn Kitchen.ladles_taken(self) -> List<Int> { @my_events().map(event => event.ladles) }

// Returns the first of my moments that her own stripes got in the way of. `alone` is the same
// afternoon without them.
fn Kitchen.first_hindered(self, alone: Kitchen) -> Int? {
  taken_alone = alone.ladles_taken()
  for at, event in @my_events() {
    if @went_short.has(at) and not alone.went_short.has(at) { return at }
    if event.cause == :mine(:hurry) {
      if event.ladles == 1 and @pours[event.stripe - 1].manner == :quiet { return at }
    } else if event.ladles < taken_alone[at] {
      return at
    }
  }

  none
}

// Runs my moments without her own stripes, and promises them the ladles that they take. One that
// was saved for a later moment, and then left over, goes to a wait if that costs no moment a ladle.
fn share_ladles(edit cues: List<Cue>, seed: Int) -> Kitchen {
  proved require are_mine_in_order(lines_of(cues))
  claim lines_of(cues) == lines_of(old cues) and has_lived(result, lines_of(cues))

  var best = rehearse(cues, [], seed)
  for at, taken in best.ladles_taken() { cues[at].is_promised = taken > 0 }
  for at in 0..cues.size {
    var hoped = best.ladles_taken()
    if hoped.sum() == stripe_count or not best.went_short.has(at) { continue }
    hoped[at] = 1
    cues[at].is_promised = true
    trial = rehearse(cues, [], seed)
    if trial.ladles_taken() == hoped and trial.first_hindered(best) is none {
      best = trial
    } else {
      cues[at].is_promised = false
    }
  }

  best
}

// Fits her own stripes round my moments. The plan can only guess at that, since each stripe changes
// how long the later ones take to set, so it's tried in the steamer until it works.
fn arrange(day: Afternoon, seed: Int) -> Kitchen {
  proved require afternoon.is_in_order(day)
  claim has_lived(result, lines_written(day))

  var cues = plan.cues(day)
  wanted = cues.map(cue => plan.ladles_wanted(cue.cause))
  roomy = rehearse(cues, plan.quiet_times(plan.lulls_after(day, wanted)), seed)
  if roomy.ladles_taken() == wanted or roomy.ladles_taken().sum() == stripe_count { return roomy }

  alone = share_ladles(edit cues, seed)
  if alone.ladles_left() == 0 { return alone }

  var lulls = plan.lulls_after(day, alone.ladles_taken())
  loop {
    kitchen = rehearse(cues, plan.quiet_times(lulls), seed)
    hindered = kitchen.first_hindered(alone) else return kitchen
    plan.put_off(edit lulls, hindered)
  }
}
