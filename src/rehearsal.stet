// Tries the afternoon out, to find which ladles my moments leave and where her own stripes can go.
part of kitchen

spec fn lines_of(cues: [Cue]) -> [Line] { cues.map(cue => line_of(cue)) }

spec fn are_mine_in_order(lines: [Line]) -> Bool {
  lines.size > 0 and every at, line in lines {
    line.cause is :mine(_) and (at == 0 or lines[at - 1].at <= line.at)
  }
}

spec fn has_lived(kitchen: Kitchen, lines: [Line]) -> Bool {
  lines_told(kitchen.events) == lines
    and follows_my_lines(kitchen)
    and kitchen.pours.size > 0
    and lines.last() is some(last)
    and is_in_time_for(kitchen, last.at)
}

// The moments before `next` have happened, and no others of mine.
spec fn has_reached(kitchen: Kitchen, cues: [Cue], next: Int) -> Bool {
  lines_told(kitchen.events) == lines_of(cues)[..next]
    and follows_my_lines(kitchen)
    and (next == 0 or kitchen.pours.size > 0)
    and (is_in_time_for(kitchen, cues[max(next - 1, 0)].at)
      or (next < cues.size and is_in_time_for(kitchen, cues[next].at)))
}

// Runs the afternoon as far as my last moment.
fn rehearse(cues: [Cue], take quiet_times: List<Int>, seed: Int) -> Kitchen {
  proved require are_mine_in_order(lines_of(cues))
  claim has_lived(result, lines_of(cues))

  var kitchen = Kitchen.new(cues[0].at, quiet_times, seed)
  for at in 0..cues.size {
    invariant is_in_time_for(kitchen, cues[max(at - 1, 0)].at)
      and (at == 0 or kitchen.pours.size > 0)

    kitchen.carry_on_until_due(cues[at..])
    kitchen.attend(cues[at..])
  }

  kitchen
}

fn Kitchen.my_events(self) -> List<Event> { @events.filter(event => event.cause != :hers) }

fn Kitchen.ladles_taken(self) -> List<Int> { @my_events().map(event => event.ladles) }

// Returns the first of my moments that her own stripes got in the way of. `alone` is the same
// afternoon without them.
fn Kitchen.first_hindered(self, alone: Kitchen) -> Int? {
  taken_alone = alone.ladles_taken()
  for at, event in @my_events() {
    if @went_short.has(at) and not alone.went_short.has(at) { return at }
    if event.cause == :mine(:hurry) {
      if event.ladles == 1 and @pours[event.stripe - 1].manner == :quiet { return at }
    } else if event.ladles < taken_alone[at] {
      return at
    }
  }

  none
}

// Runs on from one of my moments to the last, and gives up as soon as one doesn't take the ladles
// that were hoped.
fn try_from(start: Kitchen, cues: [Cue], first: Int, hoped: [Int]) -> Kitchen? {
  proved require are_mine_in_order(lines_of(cues)) and 0 <= first < cues.size
  proved require has_reached(start, cues, first)
  claim if result is some(kitchen) { has_lived(kitchen, lines_of(cues)) }

  var kitchen = start
  for at in first..cues.size {
    invariant has_reached(kitchen, cues, at)

    kitchen.carry_on_until_due(cues[at..])
    kitchen.attend(cues[at..])
    if kitchen.ladles_taken()[at] != hoped[at] { return none }
  }

  kitchen
}

// Promises my moments the ladles that they take in `alone`, which is without her own stripes. One
// that was saved for a later moment, and then left over, goes to a wait if that costs no moment a
// ladle. Returns the afternoon as it then goes.
fn share_ladles(edit cues: List<Cue>, take alone: Kitchen, seed: Int) -> Kitchen {
  proved require are_mine_in_order(lines_of(cues)) and has_lived(alone, lines_of(cues))
  claim lines_of(cues) == lines_of(old cues) and has_lived(result, lines_of(cues))

  var best = alone
  for at, taken in best.ladles_taken() { cues[at].is_promised = taken > 0 }

  // A promise changes nothing before its own moment, so every trial starts from there.
  var so_far = Kitchen.new(cues[0].at, [], seed)
  for at in 0..cues.size {
    invariant has_reached(so_far, cues, at)

    if best.ladles_left() == 0 or best.went_short.all(short => short < at) { break }
    so_far.carry_on_until_due(cues[at..])
    if best.went_short.has(at) {
      var hoped = best.ladles_taken()
      hoped[at] = 1
      cues[at].is_promised = true
      if try_from(so_far, cues, at, hoped) is some(trial) and trial.first_hindered(best) is none {
        best = trial
      } else {
        cues[at].is_promised = false
      }
    }

    so_far.attend(cues[at..])
  }

  best
}

// Fits her own stripes round my moments. The plan can only guess at that, since each stripe changes
// how long the later ones take to set, so it's tried in the steamer until it works.
fn arrange(day: Afternoon, seed: Int) -> Kitchen {
  proved require afternoon.is_in_order(day)
  claim has_lived(result, lines_written(day))

  var cues = plan.cues(day)
  wanted = cues.map(cue => plan.ladles_wanted(cue.cause))
  roomy = rehearse(cues, plan.quiet_times(plan.lulls_after(day, wanted)), seed)
  if roomy.ladles_taken() == wanted or roomy.ladles_taken().sum() == stripe_count { return roomy }

  has_quiet_stripes = roomy.pours.any(pour => pour.manner == :quiet)
  alone =
    share_ladles(edit cues, if has_quiet_stripes { rehearse(cues, [], seed) } else { roomy }, seed)
  if alone.ladles_left() == 0 { return alone }

  var lulls = plan.lulls_after(day, alone.ladles_taken())
  loop {
    kitchen = rehearse(cues, plan.quiet_times(lulls), seed)
    hindered = kitchen.first_hindered(alone) else return kitchen
    plan.put_off(edit lulls, hindered)
  }
}
